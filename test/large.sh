#!/bin/sh
# Runs four hours of 40 channels, about 200 MB, through the built program. It's one ten-minute
# recording, repeated after a gap each time, with each channel under four names.
set -eu
. "$(dirname "$0")/common.sh"

record 1 --minutes 10 > short.csv
awk '
  NR == 1 {
    count = split($0, names, ",")
    printf "time"
    for (copy = 1; copy <= 4; copy++) for (i = 2; i <= count; i++) printf ",%s%d", names[i], copy
    print ""
    next
  }
  { cells = substr($0, index($0, ",")); rows[NR - 2] = cells cells cells cells }
  END {
    for (part = 0; part < 24; part++)
      for (row = 0; row < NR - 1; row++) printf "%.2f%s\n", part * 700 + row / 50, rows[row]
  }
' short.csv > long.csv

"$PROGRAM" patterns long.csv > out
rm long.csv
cat out
grep -Eq '^long.csv +235.4 +23 +0$' out
awk '/^Frequency/ { ok = $3 > 0.41 && $3 < 0.43 && $4 > 0.50 && $4 < 0.52 } END { exit !ok }' out
