# sway

After an earthquake, the staff of a high-rise want to know whether the building moves differently.
`sway` finds the tower's natural sway patterns in recordings from its floor sensors, and compares a
later recording with several from before the earthquake. It reports the changes that are beyond
normal variation, and the floors that an engineer should look at first.

**It cannot tell that a building is safe,** and it hasn't been tried on a real one. Read the
[limits](#limits) before you rely on a report.

## Running a comparison

Run these commands in this folder. They build the program, make up six ordinary days and one with a
weakened story below floor 10, and compare them. Making up the recordings needs Python 3.

    stet build -o tmp/sway
    for day in 1 2 3 4 5 6; do python3 demo/record.py $day > tmp/day$day.csv; done
    python3 demo/record.py 8 --damage 10 > tmp/after.csv
    tmp/sway compare --after tmp/after.csv tmp/day*.csv

The report begins with its findings:

    CHANGED: 3 of 11 sway patterns moved beyond normal variation.
    Look first at floors 8 to 12.
    That assumes no stiff core (see --core), and no damage above the top sensor.

Tables of the patterns, the floors and the recordings follow. The first line begins in one of three
ways:

- **CHANGED** means that a pattern or a span of floors is outside its normal range. A span is the
  stories between two sensors, or between the ground and the lowest one.
- **No change** means that nothing was outside its range, which doesn't rule out damage.
- **INCONCLUSIVE** means that no change was found, but that some sway or some sensor couldn't be
  compared.

The exit code is 0 if a report was written, **whatever it says**. It's 2 if the input was refused,
and 3 if the report couldn't be written.

To list the patterns of one recording, run `tmp/sway patterns tmp/day1.csv`.

### Options

The first four are only for `compare`. You can repeat `--after`, `--quake`, `--keep` and `--ignore`.

- `--after FILE` gives the later recording, or one of its pieces.
- `--quake 2027-01-09T02:00:00Z` gives the earthquake's time, as a date or in seconds from 1970 UTC.
  Every earlier recording then has to end strictly before it, and the later one has to begin
  strictly after it. Give it if you can, since a misfiled recording can hide damage. If you add an
  aftershock's time, both have to hold.
- `--core` says that the tower has a stiff core. The report has the same headline, but names no
  floors and has no table of them, as they'd often be the wrong ones.
- `--keep 12x` stops that channel from being set aside as failed. One of the files has to have it,
  and it can't also be ignored.
- `--ignore 12x` leaves out a broken channel. One of the files has to have it.
- `--max-hz 3` sets the fastest sway to look for. Without it, that's 100 divided by the top sensor's
  floor, and at most 5.

### Recordings

A recording is a CSV file from a quiet time, with a column for each channel:

    time,4x,8x,4y,8y
    0.00,0.0012,-0.0031,0.0007,0.0015
    0.02,0.0010,,0.0009,0.0011

- A channel's name is its floor, with the ground as 0, and then a name for its *line* of sensors,
  which are above each other and point the same way. All have to use one unit.
- `time` is in seconds, or is written like `2027-01-09T02:00:00.02Z`. A recording is *dated* if its
  first time is written as a date. Dated recordings mustn't overlap, and the earlier ones have to
  end before the later one begins.
- With `--quake`, every recording counts as dated, and seconds count from 1970 UTC. So files that
  each count from 0, as the example's do, then overlap and are refused.
- A blank or `NaN` reading is a gap, and so is a step in time of over 1.5 times the usual one. Leave
  a gap blank, and don't fill it with zeros, the last reading or a number such as -9999.
- A recording needs four quiet windows with no gap in them. A window is up to 85 s for sway up to
  5 Hz, and 210 s for sway up to 2 Hz. Twenty minutes or more in all is much better.
- A comparison needs three earlier recordings, which may come in any order. Ten or more, from
  different weather, are much better.

If the logger starts a new file every few minutes, give `--after` before each *piece* of the later
recording, in order:

    tmp/sway compare --after p1.csv --after p2.csv --after p3.csv tmp/day*.csv

The pieces make one recording, named `p1.csv to p3.csv`. Each has its own header, with the same
channels in the same order, and any may be a pipe. Don't write `--after p*.csv`, which gives all but
the first piece as earlier recordings, where they'd hide damage. To catch that, an earlier file is
refused if it's a piece or a copy of one, or if it begins 0 to 60 s after the later recording ends.

### Failed sensors

`compare` *sets a channel aside* if, in any of the recordings, it has no column, is stuck, has too
many blanks, or disagrees with its line by being noisy or out of proportion. The report is then what
`--ignore` gives for those channels. But "No change" becomes INCONCLUSIVE, and the findings name
them:

    Sensor 20x was set aside: it is stuck in after.csv.
    Line x has lost its top sensor, so damage near the top may be missed.
    Damage can break a sensor or look like a fault, so have each one checked.

If over half of the channels that aren't ignored would be set aside, the comparison is refused.

**If a line's top sensor disagrees in the later recording, no floors are named.** A story that lost
most of its stiffness can make the sound sensor above it disagree, and the other sensors would then
blame lower floors. Once the sensor has been checked, `--keep` brings the floors back if it's sound,
and `--ignore` does if it's broken.

## Limits

The figures here come from simulated towers. [TRIALS.md](TRIALS.md) has the tables, and the speed.

### What a report can't tell

- **It hasn't been tried on a real building.** The model assumes that the tower bends story by
  story, as a frame does.
- **A stiff core can get the wrong floors named,** so give `--core` for such a tower. That happened
  in up to 9% of runs, and in up to 25% when a story lost 90%. In the owner's trials of the stiffest
  core, 24 of the 63 reports that named floors began with wrong ones. A very stiff core can also
  hide a badly weakened story, so that no change is measured.
- **A report that names no floors doesn't mean that they're sound.** The recordings often can't
  place a change when one story is a small part of a tall tower, when only one or two patterns a
  direction are found, or when the damage is above the top sensor.
- **Wrong floors are rare, but not ruled out.** With poor recordings they were named first about
  once in 10,000 runs, and once in 1,000 if the sensors also saw the tower twist. When a story above
  the top sensor lost 90%, floors below it were named in about one run in five.
- Beside a story that lost most of its stiffness, higher patterns take new shapes. The table may
  then set them against the wrong usual ones, or call them FASTER, and sound floors may be named
  after the first.
- **Even softening can hide a weak story.** Once a whole line has slowed, a span is only named if it
  stands well out from the rest: by 5% after an even loss of 40%, and by 13% after one of 70%.
- An ordinary day is sometimes CHANGED. That was up to one day in ten on the towers of TRIALS.md,
  and about one in seven on drawn towers that twist.
- A much shorter later recording is used with a warning, and varies more. Six minutes against twenty
  flagged a quarter to a third of ordinary days.

### Sensors

- **On a tower that twists, sound sensors can be set aside, or the comparison refused.** `--keep`
  gives the right report.
- Heavy damage can look like a fault. In exact shapes of drawn towers, a story that lost 90% got a
  sound sensor blamed 3% to 5% of the time, and one that lost 80% under 1%.
- A top sensor that really has failed, by disagreeing in the later recording, costs the report its
  floors too, since the recordings can't tell that from damage.
- A line's top sensor is its highest channel that isn't ignored. So floors are still named if that
  one is stuck and the one below it disagrees.
- **Sensors that clip can get sound floors named.**
- A sensor that flickers in its last digit can get a short recording refused, without being named.
- An odd number that fills a gap may pass for sway, or get the sensor set aside.

A failed sensor that's missed is still used, and looks like a new shape. On a sound tower it can
give CHANGED and get floors named, as a roof sensor does if it reads 10% high. These are missed:

- An error of scale is missed if it's under about 1.5 times either way. Damage widens that, so a
  double or half scale is often missed if the slowest sway has slowed by much more than a tenth.
- No disagreement is seen in a line of two, or if half or more of a line has the same fault, such as
  -9999 in the same rows. If most of a line is reversed, its sound sensors are blamed.
- A reversal or a wrong scale is missed if it's in every recording, or in a sensor that hardly
  sways, as on the ground. If it's in most of the earlier recordings, the right channel is set
  aside, but a sound file may be named.
- A hum or a slow drift on top of the sway is missed, unless it's loud at most frequencies.
- Nothing is found in a recording that's refused for another reason, such as showing no pattern.

### Files and options

- **Without `--quake`, undated files are only checked for copies and stray pieces.** So a recording
  from after the earthquake can pass as an earlier one, and hide the damage. So can a copy of a
  piece that was trimmed, joined to another or had its readings changed.
- An undated piece that lacks its own `--after` can pass too. That happens if it begins over 60 s
  after the later recording ends, if it comes before or between the pieces that were given, or if
  each piece counts its time from 0.
- A piece at half the others' rate adds only gaps.
- A last line that lacks cells refuses the whole recording.
- A bad line in a piped piece can hang the program, if one writer feeds the pipes in turn.
- A repeated `--max-hz` keeps only the last.

## What is proved

A proof covers every input. These rules are proved of the steps that do the work, starting from
numbers that have already been read. Three things are only tested throughout: reading numbers, times
and blanks from a file's text; passing each option, and each step's results, on to the next step;
and the report's wording and layout.

- **No averaged window crosses a gap.** A window is made of its own rows alone, even across pieces.
  None of those rows lacks a reading, or comes over 1.5 times the recording's median step after the
  one before. That each window was cut at its proved place is checked on every call. The filter's
  arithmetic, that a delayed copy stops at its window's end, and leaving out loud or stuck windows
  are only tested.
- **Each row keeps its own time and readings.** It counts as incomplete if, and only if, it lacks a
  reading for a channel that's used.
- **No piece is dropped.** What's proved is that, unless the recording is refused, the list of files
  to read has every piece, in order. Reading each one's own header, and all of its rows, is only
  tested.
- **Patterns pair one to one.** Each later pattern is compared with one usual pattern, or is kept as
  unpaired. No pattern of an earlier recording is part of two usual ones. Two that fit each other
  are never both left unpaired. What fits, and which fits best, are only tested.
- **A pattern is flagged if, and only if, it's outside its normal range.** That range holds all of
  the earlier values, of which there are at least three. The pattern's row in the report uses that
  same value and range, except that a MISSING one has none to show. Working out the values, how wide
  a range is, and that rounding never hides which side of it a figure is on are only tested.
- **A span of floors is flagged if, and only if, it's placed and above its normal range.** A weak
  lead is always a placed span too. That the placed spans are the damaged ones, and that the
  findings name them, are only tested.
- **A report begins with CHANGED if, and only if, something is flagged,** with `--core` or without.
- **No floors are named with `--core`, or if a top sensor is set aside as disagreeing in the later
  recording.** What's proved is that the usual way of naming a span is never used. That nothing else
  names floors, and which sensor is above which, are only tested.
- **No report uses dated recordings that overlap,** or a dated earlier one that doesn't end before a
  dated later one begins. With `--quake`, that goes for all recordings, and none is from the wrong
  side of any of its times. That check refuses nothing else. Telling whether a file is dated is only
  tested.
- **No report uses an earlier recording that begins 0 to 60 s after the later one ends,** or that
  has the very patterns of a piece that was surveyed by itself. That each piece with a copy among
  the earlier files is surveyed so is only tested.
- **A sensor that's set aside gets a line in the report,** which then never begins with "No change".
- **Sensors that are set aside are treated as ignored.** None was given to `--keep`, and they're at
  most half of the channels that aren't ignored. That the later recording's figures leave them out
  is checked on every call. Finding the failed sensors, and that an ignored channel's readings have
  no effect, are only tested.
- **Every report ends with the warning** that it can't tell whether the building is safe. That no
  other line reads as an all-clear is only tested.

## What is only tested

A test covers the cases that it tries, many of which are drawn at random.

- The correlations match a plain version to 1e-5 of the channels' levels. That's tested from a
  file's text, at 50 to 200 rows a second and with up to 60 channels, with gaps of each kind, and
  both in order and on several cores.
- The fast forms of the parser, the filter, the singular vectors, the eigenvalues and the model of
  floors match plain ones. Reading a file on several cores matches reading it in order.
- Pieces give the same windows, report or refusal as one file with all of their rows, wherever it's
  cut, apart from the names. That's tried with pipes, and with 3,000 pieces.
- The frequencies and shapes of simulated towers match the textbook's, and noise has no patterns.
  They're the same at any rate, and a square tower's mixing doesn't move its frequencies.
- A sensor that keeps freezing is stuck. A report doesn't say that no change was measured if a whole
  line of sensors has lost its sway.
- For each reason, in the later recording or an earlier one, the whole report is what `--ignore`
  gives, apart from the headline, the added lines and the floors that a top sensor takes out. No
  sound sensor is blamed on drawn towers with a story that lost up to 60%, and none in place of a
  kept one.
- The order and the names of the earlier recordings change nothing else in a report, on drawn square
  towers, and with failed sensors of each kind in two of the files.
- An `--ignore` is accepted just if one of the given files has that channel.
- On towers of drawn heights, sensor spacings and tapers, the first floors named hold the weakened
  story. Poor recordings name that story or no floors, and even softening names none. On a few fixed
  towers, two damaged spans are both named.
- With a podium, a setback, a plant floor, or floors of drawn weights, the weakened story is named
  first, or no floors are. Even softening names none.
- With two or three sensors, an even loss of 15% to 80% slows every pattern alike and names no
  floors. A story that's weakened as well is named first, or no floors are.

## How it works

Rows are filtered and downsampled as they're read, and only the windows are kept. Every channel is
then correlated with every other at 128 delays: blocks of samples go through a Fourier transform,
and each frequency takes a SIMD matrix product. Stochastic subspace identification (SSI-COV) turns
the correlations into frequencies and shapes. A normal range is the 99% prediction interval of the
earlier recordings.

To a few sensors, several patterns have the same shape. So the slowing that a line's patterns share
is found first, and they're paired with the usual ones as if it were undone.

To place a change, a model of floors and springs is fitted to each line's usual patterns. Its floors
weigh the same, unless the patterns clearly say otherwise. Each story of it is weakened in turn,
alone and along with others, to see which best accounts for the later frequencies and shapes. A span
of floors is *placed* if no account that spares it comes close, and only placed spans are named. So
a span can be above its normal range in the table, and not be marked SOFTER.

[NOTES.md](NOTES.md) has the rules that must always hold, and the finer ones that aren't given here.
To check a change, run `stet prove --thorough` and then `stet test --thorough --scripts`.

In src/, a comparison goes through these modules in turn. Each module's tests are beside it, and
those of the whole command are in src/command/, by subject.

| Step | Modules |
|-|-|
| Open the files, and set failed channels aside | `input`, `piece`, `screening`, `agreement` |
| Turn each recording into a survey of its patterns | `crew`, `source`, `digest`, `correlation`, `extraction` |
| Refuse misfiled recordings, and find the usual patterns | `filing`, `baseline` |
| Pair the patterns, and judge each one's change | `comparison`, `slowing`, `pairing`, `change` |
| Place the change among the floors | `floors`, `model`, `damage` |
| Put it in words | `report` |
