#!/bin/sh
# Softens every story of a tower with two sensors, to which several patterns look alike.
set -eu
. "$(dirname "$0")/common.sh"

tower='--sensors 10 20'
record_days 6

# A loss of 40% slows each of the 11 patterns by 23%.
record 8 --damage $(seq 20) --loss 40 > even.csv
"$PROGRAM" compare --after even.csv day*.csv | tee out
test "$(grep -Ec ' -2[234]\.[0-9]% .* SLOWER' out)" = 11
test "$(grep -Ec 'floors [0-9]|SOFTER' out)" = 0

# Story 4 has lost 92% in all.
record 8 --damage $(seq 20) 4 4 4 4 --loss 40 > story4.csv
"$PROGRAM" compare --after story4.csv day*.csv | tee out
grep -q '^Look first at floors 0 to 10' out
