# sway

Finds a tower's natural sway patterns in recordings from its floor sensors, and compares them before
and after an earthquake. It reports the changes that are beyond normal variation, and the floors
that an engineer should look at first. **It cannot tell that a building is safe.**

## Running it

    stet build -o tmp/sway

To try it, make up six ordinary days, and one with a weakened story below floor 10:

    for day in 1 2 3 4 5 6; do python3 demo/record.py $day > tmp/day$day.csv; done
    python3 demo/record.py 8 --damage 10 > tmp/after.csv

    tmp/sway patterns tmp/day1.csv
    tmp/sway compare --after tmp/after.csv tmp/day*.csv

The comparison begins with its findings, and goes on to a table of patterns and one of floors:

    CHANGED: 3 of 11 sway patterns moved beyond normal variation.
    Look first at floors 8 to 12.
    That assumes no stiff core (see --core), and no damage above the top sensor.

- `compare --after` can be repeated, if the later recording is in several files (see below).
- `compare --quake 2027-01-09T02:00:00Z` gives the earthquake's time, as a date or in seconds from
  1970 UTC. Every earlier recording then has to end strictly before it, and the later one has to
  begin strictly after it. Give it if you can, since a misfiled recording can hide damage.
  It can be repeated, as for an aftershock, and every time has to hold, in any order.
- `compare --core` says that the tower has a stiff core. The report has the same headline, but names
  no floors and has no table of them, as they'd often be the wrong ones.
- `--ignore 12x` leaves out a broken channel. At least one of the files has to have it.
- `compare --keep 12x` never sets that channel aside (see below), and can be repeated. At least one
  of the files has to have it, and it can't also be ignored.
- `--max-hz 3` sets the fastest sway to look for, which is otherwise 100 divided by the top sensor's
  floor, and at most 5.

The exit code is 0 if a report was written, **whatever it says**, 2 if the input was refused, and 3
if the report couldn't be written.

## Recordings

    time,4x,8x,4y,8y
    0.00,0.0012,-0.0031,0.0007,0.0015
    0.02,0.0010,,0.0009,0.0011

- `time` is in seconds, or is written like `2027-01-09T02:00:00.02Z`.
- A recording lasts from its first row's time to its last row's, and is *dated* if its first time is
  written as a date. `compare` refuses two dated recordings that share an instant, and a dated
  earlier one that doesn't end before a dated later one begins. The earlier files may come in any
  order. Neither that nor their names change a report, apart from its table of recordings and the
  file that's named for a failed sensor.
- **Without `--quake`, undated files are only checked for copies and stray pieces** (see below).
  With it, every recording counts as dated, and seconds count from 1970 UTC. So files that each
  count from 0, as the demo's do, then overlap.
- A channel's name is its floor, with the ground as 0, and then a name for its line of sensors,
  which are above each other and point the same way. All have to use one unit.
- A blank or `NaN` reading is a gap, and so is a step in time of over 1.5 times the usual one.
- Don't fill a gap with zeros, the last reading or a number such as -9999. A window is left out if
  a sensor repeats one reading for seconds, but an odd number may pass for sway, or get the sensor
  set aside.
- A recording needs four quiet windows with no gap in them. A window is up to 85 s for sway up to
  5 Hz, and 210 s for sway up to 2 Hz. Twenty minutes or more in all is much better.
- A comparison needs three earlier recordings. Ten or more, from different weather, are much better.
- A much shorter later recording is used, but the findings end with a warning. Six minutes against
  twenty flagged a quarter to a third of ordinary days.

## A later recording in pieces

If the logger starts a new file every few minutes, give `--after` before each piece, in order:

    tmp/sway compare --after p1.csv --after p2.csv --after p3.csv --after p4.csv tmp/day*.csv

The pieces make one recording, named `p1.csv to p4.csv`. It has one row in the table of recordings,
and its sensors are judged over the whole of it. Earlier recordings and `patterns` take one file
each, so `--after p*.csv` gives all but the first piece as earlier recordings, where they'd hide
damage. Unless there's another reason to refuse, an earlier file is therefore refused, dated or not,
if it's one of the pieces or a copy of one, or if it begins 0 to 60 s after the later one ends.

**Some slips can't be told** if the files are undated and there's no `--quake`:

- A piece with no `--after` of its own, if it begins over 60 s after the later recording ends, if it
  comes before or between the pieces that were given, or if each piece counts its time from 0.
- A copy of a piece that was trimmed, joined to another or had its readings changed.
- Any other recording from after the earthquake that's among the earlier ones.

The rules for pieces are:

- A join isn't a gap, so a window carries on across it. But a step of over 1.5 times the usual one
  is a gap there as anywhere else, as when a piece was left out, and the table counts it.
- Each piece has its own header, with the same channels in the same order as the first, and its
  first time has to be later than the last time before it.
- A piece may have one row, or only its header, and needn't end in a line feed. Any may be a pipe.
- A piece that breaks these rules, or can't be read, is refused by its own name. A mistake in a line
  has the line's number within that piece, as in `p2.csv: line 3`.

## Failed sensors

`compare` looks for failed channels in all of its recordings, and *sets them aside*. `patterns`
doesn't. There are four reasons:

- It **has no column** in a recording, though another has it.
- It **is stuck**, or **has too many blanks**, so that `patterns` would refuse the recording and
  advise `--ignore` for it.
- It **disagrees with its line**, by the rule below.

The report, or the refusal, is then what `--ignore` gives for those channels. But a "No change"
headline becomes INCONCLUSIVE, and the findings name the sensors:

    INCONCLUSIVE: no change was measured, but not every sensor could be used.
    Give --quake to check that each recording is on the right side of the earthquake.
    Sensor 20x was set aside: it is stuck in after.csv.
    Line x has lost its top sensor, so damage near the top may be missed.
    Damage can break a sensor or look like a fault, so have each one checked.

There's one exception. **If a line's top sensor disagrees in the later recording, no floors are
named,** and there's no table of them. A story that lost most of its stiffness can make the sound
sensor above it disagree, and the sensors that are left would then blame lower floors. The
recordings can't tell that from a fault, so a top sensor that really has failed costs the floors
too. After CHANGED, the report says this, unless `--core` gives its own line:

    No floors are singled out, as a top sensor disagrees. Heavy damage just below it can do that.

A line's top sensor is its highest channel that isn't ignored. So floors are still named if that one
is stuck and the one below it disagrees.

Once the sensor has been checked, `--keep` brings the floors back if it's sound, and `--ignore` does
if it's broken.

If over half of the channels that aren't ignored would be set aside, the comparison is refused, and
each is named. Once a technician has found a sensor sound, give `--keep` for it. It's then used, or
refused if it's stuck or lacks readings, and no other is blamed in its place.

**The rule.** In a line with three or more channels left, a sensor disagrees if it's noisy or out of
proportion:

- It's *noisy* if under half of its movement is in step with another sensor of the line, and the
  rest is over 2.5 times as loud, at a typical frequency, as in the line's typical swaying sensor.
- It's *out of proportion* if it clashes with over half of the others, unless they all clash as
  much. Two sensors clash if their ratio in the line's slowest sway is reversed, or is off by over
  1.5 times from its median in the earlier recordings. That's on top of what a soft story could do,
  going by how much the sway has slowed, and it has to be beyond chance too.

In this trial on the example tower, one floor's sensor failed in one direction or both. Each figure
is from 100 runs, with six earlier recordings. The first three columns say how often just the failed
channels were set aside, and the last how often the first floors named were **right / none /
wrong**, with the fault in the later recording. One run in five has it in a top sensor, and none
are named if that's caught. `slow/faults.py tmp/sway` repeats it.

| Fault | In the later recording | And a story lost 50% | In an earlier one, and a story lost 50% | Floors named |
|-|-:|-:|-:|-:|
| Reversed | 100% | 100% | 100% | 80% / 20% / 0% |
| Double scale | 100% | 100% | 100% | 80% / 20% / 0% |
| Half scale | 100% | 97% | 100% | 80% / 20% / 0% |
| 1,000 times the scale | 100% | 100% | 100% | 80% / 20% / 0% |
| -9999 once a minute | 100% | 100% | 100% | 80% / 20% / 0% |
| Only noise, at its usual level | 100% | 100% | 100% | 80% / 20% / 0% |
| Noise added, at 3 times its level | 100% | 100% | 100% | 80% / 20% / 0% |
| Noise added, at 1.5 times its level | 100% | 100% | 100% | 80% / 20% / 0% |
| Reads 30% high | 0% | 0% | 0% | 97% / 1% / 2% |

No sound sensor was set aside in those 2,700 runs, or in any run of the table under "How far to
trust it". Heavier damage can look like a fault: in exact shapes of drawn towers, a story that lost
90% got a sound sensor blamed 3% to 5% of the time, and one that lost 80% under 1%.

**What it misses.** A sensor that's missed is still used, and looks like a new shape. On a sound
tower, it can give CHANGED and get floors flagged, as a roof sensor does if it reads 10% high.

- A small error of scale, under about 1.5 times either way. Damage widens that, so a double or half
  scale is often missed if the slowest sway has slowed by much more than a tenth.
- Any disagreement in a line of two, or a fault that half or more of a line has alike, such as -9999
  in the same rows. If most of a line is reversed, its sound sensors are the ones that are blamed.
- A reversal or a wrong scale that's in every recording, or in a sensor that hardly sways, as on the
  ground. If it's in most of the earlier recordings, the channel is right, but a sound file may be
  named.
- A hum or a slow drift on top of the sway, unless it's loud at most frequencies.
- Anything in a recording that's refused for another reason, such as showing no pattern.

## How it works

Rows are filtered and downsampled as they're read, and only the windows are kept. Every channel is
then correlated with every other at 128 delays: blocks of samples go through a Fourier transform,
and each frequency takes a SIMD matrix product. Stochastic subspace identification (SSI-COV) turns
the correlations into frequencies and shapes. A normal range is the 99% prediction interval of the
earlier recordings.

To a few sensors, several patterns have the same shape. So the slowing that a line's patterns share
is found first, and they're paired with the usual ones as if it were undone.

To place a change, a model of floors and springs is fitted to each line's usual patterns. Its floors
weigh the same, unless the patterns clearly say otherwise. Each story of it is weakened in turn,
alone and along with others, to see which best accounts for the later frequencies and shapes. A span
of floors is *placed* if no account that spares it comes close, and only placed spans are named. So
a span can be above its normal range in the table, and not be marked SOFTER.

## Speed

On four cores with AVX-512, comparing 13 recordings of an hour of 60 channels at 100 Hz (2.1 GB,
in the system's cache) takes 0.2 to 0.3 s and 33 MB of memory. With AVX2 it takes about twice as
long. `slow/load.sh tmp/load tmp/sway` repeats it. Some recordings are slower:

- Cells of over eight characters, or with an exponent, take several times as long to read.
- After a gap, or with uneven times, the rest of a file is read by one core. A file whose first rows
  mislead about its rate is read twice.
- If the floors don't weigh the same, the model is fitted twice, which takes some 25 ms more for 60
  floors.
- A few pieces take no longer than one file. Cutting the later hour into 3,600 adds 0.1 s and 35 MB.
- A pipe is read by one core, and all of the pipes are kept whole in memory.
- Recordings are read again for each channel that's stuck, has too many blanks or disagrees. Two
  reversed channels take 0.9 s in all, and 20 that are stuck in one earlier file take 2 s. That time
  is taken again for each earlier file that they're stuck in, unless they're stuck in the later one.

## How far to trust it

**Proved**

These are proved of the steps that do the work, and start from numbers that have already been read.
Three things are only tested throughout: reading numbers, times and blanks from a file's text;
passing each option, and each step's results, on to the next step; and the report's wording and
layout.

- **No averaged window crosses a gap.** A window is made of its own rows alone, even across pieces.
  None of those rows lacks a reading, or comes over 1.5 times the recording's median step after the
  one before. That each window was cut at its proved place is checked on every call. The filter's
  arithmetic, that a delayed copy stops at its window's end, and leaving out loud or stuck windows
  are only tested.
- **Each row keeps its own time and readings.** It counts as incomplete if, and only if, it lacks a
  reading for a channel that's used.
- **No piece is dropped.** What's proved is that, unless the recording is refused, the list of files
  to read has every piece, in order. Reading each one's own header, and all of its rows, is only
  tested.
- **Patterns pair one to one.** Each later pattern is compared with one usual pattern, or is kept as
  unpaired. No pattern of an earlier recording is part of two usual ones. Two that fit each other
  are never both left unpaired. What fits, and which fits best, are only tested.
- **A pattern is flagged if, and only if, it's outside its normal range.** That range holds all of
  the earlier values, of which there are at least three. The pattern's row in the report uses that
  same value and range, except that a MISSING one has none to show. Working out the values, how wide
  a range is, and that rounding never hides which side of it a figure is on are only tested.
- **A span of floors is flagged if, and only if, it's placed and above its normal range.** A weak
  lead is always a placed span too. That the placed spans are the damaged ones, and that the
  findings name them, are only tested.
- **A report begins with CHANGED if, and only if, something is flagged,** with `--core` or without.
- **No floors are named with `--core`, or if a top sensor is set aside as disagreeing in the later
  recording.** What's proved is that the usual way of naming a span is never used. That nothing else
  names floors, and which sensor is above which, are only tested.
- **No report uses dated recordings that overlap,** or a dated earlier one that doesn't end before a
  dated later one begins. With `--quake`, that goes for all recordings, and none is from the wrong
  side of any of its times. That check refuses nothing else. Telling whether a file is dated is only
  tested.
- **No report uses an earlier recording that begins 0 to 60 s after the later one ends,** or that
  has the very patterns of a piece that was surveyed by itself. That each piece with a copy among
  the earlier files is surveyed so is only tested.
- **A sensor that's set aside gets a line in the report,** which then never begins with "No change".
- **Sensors that are set aside are treated as ignored.** None was given to `--keep`, and they're at
  most half of the channels that aren't ignored. That the later recording's figures leave them out
  is checked on every call. Finding the failed sensors, and that an ignored channel's readings have
  no effect, are only tested.
- **Every report ends with the warning** that it can't tell whether the building is safe. That no
  other line reads as an all-clear is only tested.

**Tested**

- The correlations match a plain version to 1e-5 of the channels' levels. That's tested from a
  file's text, at 50 to 200 rows a second and with up to 60 channels, with gaps of each kind, and
  both in order and on several cores.
- The fast forms of the parser, the filter, the singular vectors, the eigenvalues and the model of
  floors match plain ones. Reading a file on several cores matches reading it in order.
- Pieces give the same windows, report or refusal as one file with all of their rows, wherever it's
  cut, apart from the names. That's tried with pipes, and with 3,000 pieces.
- The frequencies and shapes of simulated towers match the textbook's, and noise has no patterns.
  They're the same at any rate, and a square tower's mixing doesn't move its frequencies.
- A sensor that keeps freezing is stuck. A report doesn't say that no change was measured if a whole
  line of sensors has lost its sway.
- For each reason, in the later recording or an earlier one, the whole report is what `--ignore`
  gives, apart from the headline, the added lines and the floors that a top sensor takes out. No
  sound sensor is blamed on drawn towers with a story that lost up to 60%, and none in place of a
  kept one.
- The order and the names of the earlier recordings change nothing else in a report, on drawn square
  towers, and with failed sensors of each kind in two of the files.
- An `--ignore` is accepted just if one of the given files has that channel.
- On towers of drawn heights, sensor spacings and tapers, the first floors named hold the weakened
  story. Poor recordings name that story or no floors, and even softening names none. On a few fixed
  towers, two damaged spans are both named.
- With a podium, a setback, a plant floor, or floors of drawn weights, the weakened story is named
  first, or no floors are. Even softening names none.
- With two or three sensors, an even loss of 15% to 80% slows every pattern alike and names no
  floors. A story that's weakened as well is named first, or no floors are.

**Where recordings can't place a change, the report names no floors.** It then says that the change
may be anywhere, or that none was measured. That's likely when one story is a small part of a tall
tower, when only one or two patterns a direction are found, or when the damage is above the top
sensor. It never means that the floors are sound.

**Even softening can hide a weak story.** Once a whole line has slowed, a span is only named if it
stands well out from the rest: by 5% after an even loss of 40%, and by 13% after one of 70%. The
recordings can't tell less than that from even softening, so no floors are named. On 452 drawn
towers, half of them with two sensors a direction, the first floors named were:

| Damage | Right | None | Wrong |
|-|-:|-:|-:|
| Every story lost 20%, 35%, 45%, 60% or 70% | | 100% | 0% |
| Every story lost 80% | | 99.6% | 0.4% |
| Every story lost 45%, in one direction | | 99.8% | 0.2% |
| Every story lost 40%, and one lost 70% | 94% | 6% | 0% |
| Every story lost 40%, and one lost 92% | 99% | 1% | 0% |
| Every story lost 20%, and one lost 92% | 99% | 0.4% | 0.4% |
| One story lost 95% | 95% | 4% | 1% |

Their simulator isn't in the repository. Beside a story that lost most of its stiffness, higher
patterns take new shapes, so the table may set them against the wrong usual ones, or call them
FASTER. Sound floors may also be named after the first.

In this trial, each story of a simulated tower was weakened in turn, and there were six earlier
recordings of 20 minutes. The last two columns say how often the first floors named, to look at or
as a weak lead, were **right / none / wrong**. Each tower had 30 ordinary days, and one run for each
story and loss, or four for the example. `slow/rates.py tmp/sway` repeats it.

| Tower | Ordinary day flagged | With floors flagged | Story lost 40% | Story lost 60% |
|-|-:|-:|-:|-:|
| 20 floors, sensors on 5 (the example) | 3% | 0% | 100% / 0% / 0% | 100% / 0% / 0% |
| 20 floors, sensors on 2 | 0% | 0% | 100% / 0% / 0% | 100% / 0% / 0% |
| 12 floors, sensors on all | 0% | 0% | 100% / 0% / 0% | 100% / 0% / 0% |
| 12 floors, sensors on 4 | 0% | 0% | 100% / 0% / 0% | 100% / 0% / 0% |
| The same, with x and y at one frequency | 0% | 0% | 100% / 0% / 0% | 100% / 0% / 0% |
| The example, with x and y at one frequency | 3% | 0% | 100% / 0% / 0% | 100% / 0% / 0% |
| 24 floors, sensors on 5, base 3 times as stiff | 3% | 0% | 100% / 0% / 0% | 100% / 0% / 0% |
| 40 floors, sensors on 6 | 3% | 0% | 98% / 2% / 0% | 100% / 0% / 0% |
| 60 floors, sensors on 6, base twice as stiff | 10% | 0% | 25% / 75% / 0% | 93% / 7% / 0% |
| The example, with floors 1 to 5 three times as heavy | 3% | 0% | 100% / 0% / 0% | 100% / 0% / 0% |
| The example, with floor 10 three times as heavy | 0% | 0% | 100% / 0% / 0% | 100% / 0% / 0% |
| The example, with floors 1 to 12 twice as heavy | 0% | 0% | 100% / 0% / 0% | 100% / 0% / 0% |

Wrong floors are rare, but not ruled out. On drawn towers with poor recordings, they were named
first about once in 10,000 runs, and once in 1,000 if the sensors also saw the tower twist. When a
story above the top sensor lost 90%, floors below it were named in about one run in five.

**Not tried on a real building.** The model assumes that the tower bends story by story, as a frame
does. With a stiff core, it mostly names no floors, but named wrong ones in up to 9% of simulated
runs, and in up to 25% when a story lost 90%. In the owner's trials of the stiffest core, 24 of the
63 reports that named floors began with wrong ones. So give `--core` for such a tower.
