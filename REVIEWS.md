# Reviews

## 2027-01-09, at a21a853

Three bugs were found. Below, `sway` is the built program and `record` is `python3 demo/record.py`.
Unless a case makes its own, `day1.csv` to `day6.csv` and `after.csv` are those of README.md.

### Bugs, worst first

**1. Pieces of the later recording pass as earlier recordings too, and hide the damage.** In a
folder with just the six days and these two pieces:

    head -n 30001 after.csv > p1.csv; sed 2,30001d after.csv > p2.csv
    sway compare --after p1.csv --after p2.csv *.csv

- Right: a refusal, with exit code 2. NOTES.md says that a recording "that's given twice is
  refused", and here the very same paths are given twice. The same slip with one file is refused, as
  "after.csv and after.csv are the same recording".
- Seen: exit code 0, and "No change beyond normal variation was measured". Giving just `p1.csv`
  twice does the same. With `day*.csv` for `*.csv`, it's CHANGED, at floors 8 to 12. Pieces whose
  times are written as dates are refused.

**2. A badly weakened top story gets its sound sensors set aside, and then the wrong floors named.**

    T="--rate 100 --floors 8 --sensors 2 4 6 8 --taper 3"
    for day in 1 2 3 4 5 6; do record $day $T > day$day.csv; done
    record 8 $T --damage 8 --loss 90 > after.csv
    sway compare --after after.csv day*.csv

- Right: floors 6 to 8 first, or no floors, by rule 7 of NOTES.md. The tower has no core, and the
  damage is below its top sensor. With `--keep 8x --keep 8y`, floors 6 to 8 are named.
- Seen: 8x and 8y are set aside as disagreeing, and the report says "Look first at floors 2 to 4,
  then 0 to 2". It does warn that damage near the top may be missed. Days 9 to 11 get wrong floors
  too, as do days 8 to 15 of `--floors 12 --sensors 3 6 9 12 --taper 2` with `--damage 12 --loss
  95`. On 300 drawn towers, each with one drawn story weakened, it happened 3 times at a loss of
  90%, and 7 times at 95%. README.md says that a sound sensor may be blamed, but not that this sends
  the engineer to other floors.

**3. A bad line in a piped piece can hang the program, with no message.** With bug 1's pieces:

    sed '3s/^[^,]*/x/' p1.csv > bad.csv; mkfifo f1 f2
    (cat bad.csv > f1 && cat p2.csv > f2) &
    sway compare --after f1 --after f2 day*.csv

- Right: exit code 2, and `f1: line 3: …`, as when the second piece is a plain file. Any piece may
  be a pipe, and the same writer works with `p1.csv` for `bad.csv`.
- Seen: the writer ends on a broken pipe, and `sway` had printed nothing when it was stopped after
  30 s.

### For the owner to decide

These follow README.md or NOTES.md, or are left open by them, but could hurt a user. Each was seen.

- `--after p*.csv` makes the second piece an earlier recording. With bug 1's undated pieces, the
  damaged tower gets "No change". So does a trimmed copy of an undated earlier file, as the later
  one.
- Without `--quake`, one dated file from after the earthquake among the earlier ones gives "No
  change" for the damaged tower. So does a 20-minute first piece from before it, followed a day
  later by five minutes from after it.
- If `--quake` is repeated, as for an aftershock, all but the last are silently dropped. A file from
  between the two was then used as an earlier one, and gave "No change" with no reminder.
- A piece at half the rate of the others adds nothing, and isn't named or refused. The only signs
  are the table's minutes and its 7,499 gaps.
- A row that's lost at a join is a gap (the open question in NOTES.md). So twenty one-minute pieces
  that each lack their last row are refused, as having no windows.
- On a sound tower, "Look first at floors 16 to 20" comes of a roof sensor that reads 10% high, and
  of sensors that all clip at 0.3. README.md doesn't mention clipping.
- A sound tower is CHANGED, with no floors named, if one sensor only hisses in one piece of four, or
  there's a hum at 0.3 Hz. So were 4 of 30 six-minute recordings.
- With a very stiff core, a story whose frame lost 90% gave "No change" in 15 of 20 runs.

### What else was tried

- 250 drawn recordings of up to 70 minutes, many with gaps or malformed cells, cut into as many as
  31 pieces, with CR LF, byte order marks and pipes. Each gave the whole file's report or refusal,
  and none panicked. 40,000 pieces of one row took under 1 s.
- Pieces that are empty, missing, a folder, cut short or out of order. A link, an odd file name, a
  full disk, the program's own output, the edges of `--quake`, and `--max-hz` from 0.3 to 20.
  Offsets, drift, an aftershock, a dead line and swapped columns. Nothing more turned up.
- The 300 drawn towers had 6 to 40 floors, and losses of 0% to 95%. Apart from bug 2, wrong floors
  came first once in the 1,500 runs with damage. 26 of the 300 ordinary days were CHANGED, and none
  named floors. Those towers came from a simulator that isn't in the repository.
- With every story damaged and two sensors on every floor, 60 floors took up to 6 s, and 100 floors
  up to 37 s.

## 2027-01-09, at 394f55c

This review looked where the one above didn't, and found three more bugs. `sway` and `record` are as
above, and each case runs in bash, in an empty folder.

### Bugs, worst first

**1. With few sensors, a tower that softened all over gets the wrong floors named.** This is
README.md's tower of "20 floors, sensors on 2", and every story loses 40%:

    T="--sensors 10 20"
    for day in 1 2 3 4 5 6; do record $day $T > day$day.csv; done
    record 8 $T --damage $(seq 20) --loss 40 > even.csv
    record 8 $T --damage $(seq 20) 4 4 4 4 --loss 40 > story4.csv
    sway compare --after even.csv day*.csv
    sway compare --after story4.csv day*.csv

- Right: for `even.csv`, every pattern is SLOWER by about 23%, as `sway patterns even.csv` shows,
  and no floors are named. NOTES.md says that "even softening singles out no floor". In
  `story4.csv`, story 4 has lost 92%, so it's floors 0 to 10 first, or no floors, by rule 7.
- Seen: for `even.csv`, "Look first at floors 0 to 10, then 10 to 20", with 0 to 10 (y) at +511%.
  Five patterns are called FASTER, by 25% to 68%. Days 9 to 11 get floors named too, and a loss of
  37% doesn't. For `story4.csv`, it's "Look first at floors 10 to 20", and 0 to 10 is at +0.0% in
  both lines. Days 9 to 12 of that case begin with the right floors.
- Even softening also gets floors named with `--sensors 7 14 20` at a loss of 70%, and with
  `--floors 12 --sensors 6 12` at 55%. The example's five sensors were right up to 70%.

**2. Sound sensors on a tower that twists are set aside, and the comparison is refused.** Here two
lines on opposite walls each see the sway, one plus the twist and one minus it:

    twist() { record "$@" --rate 100 --lines x z --taper 5 |
      awk -F, -v OFS=, 'NR>1 {for (i=2; i<7; i++) {x=$i; z=$(i+5); $i=x+z; $(i+5)=x-z}} 1'; }
    for day in 1 2 3 4 5 6; do twist $day > day$day.csv; done
    twist 8 --damage 10 > after.csv
    sway compare --after after.csv day*.csv

- Right: CHANGED, at floors 8 to 12, as it is with `--keep` for all ten channels. No sensor has
  failed, and every file has the same sensors at the same scale.
- Seen: exit code 2, and "over half of the 10 channels would be set aside: 12x disagrees with its
  line in day4.csv, …". Ordinary days 7 to 10, as the later recording, are refused too. README.md
  tells of sound sensors being blamed for heavy damage or for others' faults, and there's neither.
- Of 18 sound towers with true torsion, two had one to three sound sensors set aside, in 10 and in 6
  of 10 comparisons. Those towers came from the simulator below.

**3. The order of the earlier files changes the headline.** This is README.md's example "with x and
y at one frequency":

    for day in 1 2 3 4 5 6; do record $day --square > day$day.csv; done
    record 13 --square --damage 10 --loss 20 > after.csv
    sway compare --after after.csv day{1..6}.csv
    sway compare --after after.csv day{6..1}.csv

- Right: the same findings from both. README.md says that "the earlier files may come in any order".
- Seen: the first is CHANGED, with "Look first at floors 8 to 12" and 16 usual patterns. The second
  is "No change beyond normal variation was measured", with 13. The order decided the headline for 5
  of days 8 to 15. It's slight damage that's affected: with `--damage 19 --loss 40`, no order that
  was tried changed the headline or the first floors.

### For the owner to decide

- A sensor that flickers in its last digit for the first five minutes of an eight-minute later
  recording isn't named or set aside. The recording is refused for having 3 quiet windows, though
  `--ignore` for that channel gives the right floors.
- On the drawn towers below, about one ordinary day in seven was CHANGED, where README.md's table
  has at most one in ten. Five of the 600 had a sound ground or basement sensor set aside.
- On one simulated square tower, a story that lost 40% in one direction was named with 10 or 100
  earlier recordings of ten minutes. With 1,000, two of three runs said "No change". The demo's
  square tower was right in all 32 runs with 365.

### What else was tried

- 600 drawn towers of 5 to 40 floors, with torsion, coupled directions, lines on opposite walls,
  ground and basement sensors, and 3 to 20 earlier recordings. Their simulator isn't in the
  repository. Even softening got floors named 16 times, which is bug 1. One weakened story got wrong
  floors once in about 2,400 runs, and that was the first review's bug 2. None panicked.
- 150 respellings of one file, with exponents, signs, padding, shuffled columns, and dates that
  cross a new year and change their zone. Each gave the same report.
- Readings scaled from 1e-300 to 1e99, copied channels, pure sines, ramps, floors from -32768 to
  32767, lines with different top sensors, and a later recording at 20 to 128 rows a second.
- Files that are compressed, in UTF-16, padded with NULs, or cut short or replaced during a run.
  Nothing more turned up.
- A 24-hour recording with uneven times took 2 s and 0.7 GB, 360 channels took 3 s and 0.8 GB, and
  1,000 earlier recordings took under 3 s.
