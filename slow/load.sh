#!/bin/sh
# Times each build on a large comparison: slow/load.sh FOLDER tmp/old tmp/sway
#
# It has 13 recordings, each an hour of 60 channels at 100 Hz, and in the last one the story below
# floor 17 has half its stiffness. Making them takes a few minutes and 2 GB, so FOLDER keeps them.
# It fails if the builds' reports differ, or don't name that story.
set -eu

folder=$1
shift
tower="--minutes 60 --rate 100 --floors 40 --lines x y z --sensors $(seq -s ' ' 2 2 40)"
record="python3 '$(dirname "$0")/../demo/record.py' $tower"
if [ ! -f "$folder/made" ]; then
  mkdir -p "$folder"
  {
    for day in $(seq 12); do echo "$record -- $day > '$folder/day$day.csv'"; done
    echo "$record --damage 17 --loss 50 -- 13 > '$folder/after.csv'"
  } | xargs -d '\n' -n 1 -P "$(nproc)" sh -c
  touch "$folder/made"
fi

python3 - "$folder" "$@" <<'END'
import os, pathlib, statistics, subprocess, sys, time

folder = pathlib.Path(sys.argv[1])
arguments = ["compare", "--after", folder / "after.csv", *sorted(folder.glob("day*.csv"))]
reports = set()
for program in sys.argv[2:]:
    seconds, peaks = [], []
    while len(seconds) < 3 or sum(seconds) < 5:
        start = time.perf_counter()
        child = subprocess.Popen([program, *arguments], stdout=subprocess.PIPE, text=True)
        reports.add(child.stdout.read())
        peaks.append(os.wait4(child.pid, 0)[2].ru_maxrss / 1024)
        seconds.append(time.perf_counter() - start)
    print(f"{program}: {statistics.median(seconds):.3f} s, {statistics.median(peaks):.0f} MB")
if len(reports) > 1:
    sys.exit("the reports differ")
if "Look first at floors 16 to 18" not in reports.pop():
    sys.exit("the weak story isn't named first")
END
