#!/bin/sh
# A square tower's two directions mix differently each day, so slight damage is easily lost. Checks
# that the order of the earlier files doesn't decide that.
set -eu
. "$(dirname "$0")/common.sh"

tower=--square

report() { "$PROGRAM" compare --after after.csv $(printf 'day%s.csv ' "$@") | grep -v '^day'; }

record_days 6
record 13 --damage 10 --loss 20 > after.csv

report 1 2 3 4 5 6 > forward
report 6 5 4 3 2 1 | diff forward -
report 3 6 1 5 2 4 | diff forward -
