#!/bin/sh
# Weakens one story of the README's tower, and checks which floors the report names first. A story
# that's next to a sensor is the hardest to place.
set -eu
. "$(dirname "$0")/common.sh"

failed=0
expect_first() {
  record 8 --damage "$1" --loss "$2" > after.csv
  "$PROGRAM" compare --after after.csv day*.csv > out
  named=$(sed -En 's/^(Look first at|As a weak lead,) floors ([0-9]+ to [0-9]+).*/\2/p' out)
  if [ "$named" != "$3" ]; then
    echo "story $1 lost $2%: expected floors $3 first, but got '$named'"
    failed=1
  fi
}

record_days 6

expect_first 8 40 '4 to 8'
expect_first 9 40 '8 to 12'
expect_first 12 40 '8 to 12'
expect_first 16 40 '12 to 16'
expect_first 16 60 '12 to 16'
expect_first 20 40 '16 to 20'

# The same tower, with a podium of heavy floors.
tower='--odd-floors 1 2 3 4 5'
record_days 6

expect_first 3 40 '0 to 4'
expect_first 6 40 '4 to 8'
expect_first 9 40 '8 to 12'
exit $failed
