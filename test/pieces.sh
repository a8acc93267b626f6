#!/bin/sh
# Gives the built program, $PROGRAM, a later recording in pieces: through pipes, and in more files
# than it may have open. It runs in an empty folder.
set -eu
. "$(dirname "$0")/common.sh"

# Cuts after.csv into files of $2 rows, whose names begin with $1.
cut_up() {
  awk -v stem="$1" -v rows="$2" '
    NR == 1 { header = $0; next }
    (NR - 2) % rows == 0 {
      close(name)
      name = sprintf("%s%04d.csv", stem, ++count)
      print header > name
    }
    { print > name }
  ' after.csv
}

# Checks that the report on standard input is the whole recording's, apart from this name.
expect_whole() { sed "s|^$1 (after)|after.csv (after)|" | tr -s ' ' | diff whole -; }

expect_refusal() {
  message=$1
  shift
  code=0
  "$PROGRAM" compare "$@" day*.csv > out 2> err || code=$?
  if [ "$code" != 2 ] || [ -s out ] || ! grep -qF -- "$message" err; then
    echo "$*: expected '$message', but got exit code $code: $(cat err)"
    exit 1
  fi
}

record_days 3
record 8 --damage 10 > after.csv
"$PROGRAM" compare --after after.csv day*.csv | tr -s ' ' > whole
grep -q '^CHANGED' whole

# Five minutes are too short by themselves.
cut_up p 15000
expect_refusal 'p0001.csv: it needs 4 quiet windows' --after p0001.csv
"$PROGRAM" compare $(printf -- '--after %s ' p*.csv) day*.csv |
  expect_whole 'p0001.csv to p0004.csv'

# Any piece may be a pipe, and one writer may fill several in turn.
mkfifo first last
timeout 60 sh -c 'cat p0001.csv > first; head -c -1 p0004.csv > last' &
cat p0003.csv |
  "$PROGRAM" compare --after first --after p0002.csv --after /dev/stdin --after last day*.csv |
  expect_whole 'first to last'
wait

# Standard input may be a file too.
"$PROGRAM" compare --after p0001.csv --after /dev/stdin --after p0003.csv --after p0004.csv \
  day*.csv < p0002.csv | expect_whole 'p0001.csv to p0004.csv'

# A pipe that's given twice has nothing the second time, and an endless one isn't read to its end.
cat after.csv | expect_refusal '/dev/stdin: line 1' --after /dev/stdin --after /dev/stdin
{ echo time,4x; seq -f %.0f,1 1000 inf; } |
  expect_refusal '/dev/stdin: it has to have' --after p0001.csv --after /dev/stdin
{ head -n 1 after.csv; yes "$(tail -n 1 after.csv)"; } |
  expect_refusal '/dev/stdin: line 3' --after p0001.csv --after /dev/stdin

# Ten minutes are enough for an earlier recording, but a piece mustn't pass as one, even by a pipe.
cut_up half 30000
expect_refusal 'half0002.csv is given as an earlier recording, but begins just' --after half*.csv
cat half0002.csv | expect_refusal 'half0002.csv is given as an earlier recording, but is the same' \
  --after half0001.csv --after /dev/stdin half0002.csv
cat half0001.csv | expect_refusal '/dev/stdin is given as an earlier recording, but is the same' \
  --after half0001.csv --after half0002.csv /dev/stdin

cut_up q 20
(
  ulimit -n 64
  "$PROGRAM" compare $(printf -- '--after %s ' q*.csv) day*.csv
) | expect_whole 'q0001.csv to q3000.csv'
