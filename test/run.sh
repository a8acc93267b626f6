#!/bin/sh
# Tests the output and exit codes of the built program, $PROGRAM. It runs in an empty folder.
set -eu
. "$(dirname "$0")/common.sh"

# Runs a command, saves what it prints in the files out and err, and checks its exit code.
expect_exit() {
  expected_code=$1
  shift
  code=0
  "$@" > out 2> err || code=$?
  if [ "$code" != "$expected_code" ]; then
    echo "$*: expected exit code $expected_code, but got $code: $(cat err)"
    exit 1
  fi
}

expect_text() {
  grep -qF -- "$2" "$1" || { echo "expected '$2' in $1, but got: $(cat "$1")"; exit 1; }
}

record_days 6
record 8 --damage 10 > after.csv

# This is README.md's example.
expect_exit 0 "$PROGRAM" compare --after after.csv day*.csv
expect_text out 'CHANGED: 3 of 11 sway patterns moved beyond normal variation.'
expect_text out 'Look first at floors 8 to 12.'

expect_exit 0 "$PROGRAM" patterns day1.csv
expect_text out 'cannot tell whether the building is safe'
awk '/^Frequency/ { ok = $3 > 0.41 && $3 < 0.43 && $4 > 0.50 && $4 < 0.52 } END { exit !ok }' out

# A pipe can only be read once, and an endless one is refused at its first mistake.
grep -v '^day1.csv' out | tail -n +2 > from_file
cat day1.csv | expect_exit 0 "$PROGRAM" patterns /dev/stdin
grep -v '^/dev/stdin' out | tail -n +2 | cmp - from_file
{ echo time,4x; yes 1,1; } | expect_exit 2 "$PROGRAM" patterns /dev/stdin
expect_text err 'line 3'
{ echo time,4x; seq -f %.0f,bad 1 inf; } | expect_exit 2 "$PROGRAM" patterns /dev/stdin
expect_text err 'line 2: a reading'

# --ignore may name a channel that only a pipe has, but not one that no recording has.
sed '1s/$/,2x/; 2,$s/$/,0/' after.csv > extra.csv
cat extra.csv | expect_exit 0 "$PROGRAM" compare --ignore 2x --after /dev/stdin day*.csv
cat after.csv | expect_exit 2 "$PROGRAM" compare --ignore 12X --after /dev/stdin day*.csv
expect_text err '--ignore 12X'

# Failed channels are found in pipes too, even one whose bad readings come before that's known.
awk -F, -v OFS=, 'NR > 1 { $6 = 7 } 1' day6.csv > stuck.csv
awk -F, -v OFS=, 'NR > 1 { $6 = "broken" } 1' after.csv > broken.csv
through_pipes() {
  cat broken.csv | {
    cat stuck.csv | "$PROGRAM" compare "$@" --after /dev/fd/3 day[1-5].csv /dev/stdin
  } 3<&0
}
expect_exit 0 through_pipes --ignore 20x
mv out ignoring
expect_exit 0 through_pipes
expect_text out 'Sensor 20x was set aside: it is stuck in /dev/stdin.'
grep -Ev '^(Sensor|Line|Damage) ' out | cmp - ignoring
{ echo time,4x; yes 1,1; } | expect_exit 2 "$PROGRAM" compare --after /dev/stdin
expect_text err 'line 3'

expect_exit 2 "$PROGRAM" patterns missing.csv
expect_text err 'no such file or folder'

expect_exit 0 "$PROGRAM" --help
expect_text out usage
