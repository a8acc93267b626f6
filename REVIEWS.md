# Reviews

## 2027-01-09, at a21a853

Three bugs were found. Below, `sway` is the built program and `record` is `python3 demo/record.py`.
Unless a case makes its own, `day1.csv` to `day6.csv` and `after.csv` are those of README.md.

### Bugs, worst first

**1. Pieces of the later recording pass as earlier recordings too, and hide the damage.** In a
folder with just the six days and these two pieces:

    head -n 30001 after.csv > p1.csv; sed 2,30001d after.csv > p2.csv
    sway compare --after p1.csv --after p2.csv *.csv

- Right: a refusal, with exit code 2. NOTES.md says that a recording "that's given twice is
  refused", and here the very same paths are given twice. The same slip with one file is refused, as
  "after.csv and after.csv are the same recording".
- Seen: exit code 0, and "No change beyond normal variation was measured". Giving just `p1.csv`
  twice does the same. With `day*.csv` for `*.csv`, it's CHANGED, at floors 8 to 12. Pieces whose
  times are written as dates are refused.

**2. A badly weakened top story gets its sound sensors set aside, and then the wrong floors named.**

    T="--rate 100 --floors 8 --sensors 2 4 6 8 --taper 3"
    for day in 1 2 3 4 5 6; do record $day $T > day$day.csv; done
    record 8 $T --damage 8 --loss 90 > after.csv
    sway compare --after after.csv day*.csv

- Right: floors 6 to 8 first, or no floors, by rule 7 of NOTES.md. The tower has no core, and the
  damage is below its top sensor. With `--keep 8x --keep 8y`, floors 6 to 8 are named.
- Seen: 8x and 8y are set aside as disagreeing, and the report says "Look first at floors 2 to 4,
  then 0 to 2". It does warn that damage near the top may be missed. Days 9 to 11 get wrong floors
  too, as do days 8 to 15 of `--floors 12 --sensors 3 6 9 12 --taper 2` with `--damage 12 --loss
  95`. On 300 drawn towers, each with one drawn story weakened, it happened 3 times at a loss of
  90%, and 7 times at 95%. README.md says that a sound sensor may be blamed, but not that this sends
  the engineer to other floors.

**3. A bad line in a piped piece can hang the program, with no message.** With bug 1's pieces:

    sed '3s/^[^,]*/x/' p1.csv > bad.csv; mkfifo f1 f2
    (cat bad.csv > f1 && cat p2.csv > f2) &
    sway compare --after f1 --after f2 day*.csv

- Right: exit code 2, and `f1: line 3: …`, as when the second piece is a plain file. Any piece may
  be a pipe, and the same writer works with `p1.csv` for `bad.csv`.
- Seen: the writer ends on a broken pipe, and `sway` had printed nothing when it was stopped after
  30 s.

### For the owner to decide

These follow README.md or NOTES.md, or are left open by them, but could hurt a user. Each was seen.

- `--after p*.csv` makes the second piece an earlier recording. With bug 1's undated pieces, the
  damaged tower gets "No change". So does a trimmed copy of an undated earlier file, as the later
  one.
- Without `--quake`, one dated file from after the earthquake among the earlier ones gives "No
  change" for the damaged tower. So does a 20-minute first piece from before it, followed a day
  later by five minutes from after it.
- If `--quake` is repeated, as for an aftershock, all but the last are silently dropped. A file from
  between the two was then used as an earlier one, and gave "No change" with no reminder.
- A piece at half the rate of the others adds nothing, and isn't named or refused. The only signs
  are the table's minutes and its 7,499 gaps.
- A row that's lost at a join is a gap (the open question in NOTES.md). So twenty one-minute pieces
  that each lack their last row are refused, as having no windows.
- On a sound tower, "Look first at floors 16 to 20" comes of a roof sensor that reads 10% high, and
  of sensors that all clip at 0.3. README.md doesn't mention clipping.
- A sound tower is CHANGED, with no floors named, if one sensor only hisses in one piece of four, or
  there's a hum at 0.3 Hz. So were 4 of 30 six-minute recordings.
- With a very stiff core, a story whose frame lost 90% gave "No change" in 15 of 20 runs.

### What else was tried

- 250 drawn recordings of up to 70 minutes, many with gaps or malformed cells, cut into as many as
  31 pieces, with CR LF, byte order marks and pipes. Each gave the whole file's report or refusal,
  and none panicked. 40,000 pieces of one row took under 1 s.
- Pieces that are empty, missing, a folder, cut short or out of order. A link, an odd file name, a
  full disk, the program's own output, the edges of `--quake`, and `--max-hz` from 0.3 to 20.
  Offsets, drift, an aftershock, a dead line and swapped columns. Nothing more turned up.
- The 300 drawn towers had 6 to 40 floors, and losses of 0% to 95%. Apart from bug 2, wrong floors
  came first once in the 1,500 runs with damage. 26 of the 300 ordinary days were CHANGED, and none
  named floors. Those towers came from a simulator that isn't in the repository.
- With every story damaged and two sensors on every floor, 60 floors took up to 6 s, and 100 floors
  up to 37 s.
