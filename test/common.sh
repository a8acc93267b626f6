# What the scripts here share. Each reads this with `.`, and it isn't a test by itself.

# The options of demo/record.py that describe the tower. A script may set them.
tower=

# Prints a made-up recording of the tower: record DAY [OPTION...]
record() { python3 "$(dirname "$0")/../demo/record.py" "$@" $tower; }

# Saves this many ordinary days as day1.csv, day2.csv and so on.
record_days() {
  for day in $(seq "$1"); do record "$day" > "day$day.csv"; done
}
