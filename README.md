# sway

Finds a tower's natural sway patterns in recordings from its floor sensors, and compares them before
and after an earthquake. It reports the changes that are beyond normal variation, and the floors
that an engineer should look at first. **It cannot tell that a building is safe.**

## Running it

    stet build -o tmp/sway

To try it, make up six ordinary days, and one with a weakened story below floor 10:

    for day in 1 2 3 4 5 6; do python3 demo/record.py $day > tmp/day$day.csv; done
    python3 demo/record.py 8 --damage 10 > tmp/after.csv

    tmp/sway patterns tmp/day1.csv
    tmp/sway compare --after tmp/after.csv tmp/day*.csv

The comparison begins with its findings, and goes on to a table of patterns and one of floors:

    CHANGED: 3 of 11 sway patterns moved beyond normal variation.
    Look first at floors 8 to 12.

`--ignore 12x` leaves out a broken channel. `--max-hz 3` sets the fastest sway to look for, which is
otherwise 100 divided by the top sensor's floor, and at most 5. The exit code is 0 if a report was
written, **whatever it says**, 2 if the input was refused, and 3 if the report couldn't be written.

## Recordings

    time,4x,8x,4y,8y
    0.00,0.0012,-0.0031,0.0007,0.0015
    0.02,0.0010,,0.0009,0.0011

- `time` is in seconds, or is written like `2027-01-09T02:00:00.02Z`.
- A channel's name is its floor, with the ground as 0, and then a name for its line of sensors,
  which are above each other and point the same way. All have to use one unit.
- A blank or `NaN` reading is a gap, and so is a step in time of over 1.5 times the usual one.
- A recording needs four quiet windows with no gap in them. A window is up to 85 s for sway up to
  5 Hz, and 210 s for sway up to 2 Hz. Twenty minutes or more in all is much better.
- A comparison needs three earlier recordings. Ten or more, from different weather, are much better.

## How it works

Rows are filtered and downsampled as they're read, and only the windows are kept. Every channel is
then correlated with every other at 128 delays: blocks of samples go through a Fourier transform,
and each frequency takes a SIMD matrix product. Stochastic subspace identification (SSI-COV) turns
the correlations into frequencies and shapes. A normal range is the 99% prediction interval of the
earlier recordings.

To place a change, a model of floors and springs is fitted to each line's usual patterns. Each story
of it is weakened in turn, alone and along with others, to see which best accounts for the later
frequencies and shapes. A span of floors is *placed* if no account that spares it comes close, and
only placed spans are named. So a span can be above its normal range in the table, and not be marked
SOFTER.

## Speed

On four cores with AVX-512, comparing 13 recordings of an hour of 60 channels at 100 Hz (2.1 GB,
in the system's cache) takes 0.2 to 0.3 s and 33 MB of memory. With AVX2 it takes about twice as
long. `slow/load.sh tmp/load tmp/sway` repeats it. Some recordings are slower:

- Cells of over eight characters, or with an exponent, take several times as long to read.
- After a gap, or with uneven times, the rest of a file is read by one core. A file whose first rows
  mislead about its rate is read twice.
- A pipe is read by one core, and is kept whole in memory.

## How far to trust it

**Proved**

- No window is placed over a row that's marked incomplete, or a step in time of over 1.5 times the
  usual one. That the averaged windows begin at those places is checked on every call. Recording the
  rows' marks and steps, finding the usual step, and that a window's samples come from its own rows
  are only tested.
- Each pattern pairs with at most one earlier pattern, and no earlier one is used twice. Two that
  fit each other are never both left unpaired. What fits, and which fits best, are only tested.
- A pattern or a span of floors is flagged only if its later value is beyond every one of its three
  or more earlier values. Working out those values, that real changes do get flagged, and putting
  the flags into words are only tested.
- A span is flagged, or chosen as the weak lead, only if it's marked as placed. That the mark goes
  to the floors that are really damaged is only tested.
- Every report's text ends with the warning that it can't tell whether the building is safe. That
  no other line reads as an all-clear is only tested.

**Tested**

- The correlations match a plain version to 1e-5 of the channels' levels. The filter is tested
  separately.
- The fast forms of the parser, the filter, the singular vectors, the eigenvalues and the model of
  floors match plain ones. Reading a file in pieces on several cores matches reading it in order.
- The frequencies and shapes of simulated towers match the textbook's, and noise has no patterns.
- On towers of drawn heights, sensor spacings and tapers, the first floors named hold the weakened
  story. Poor recordings name that story or no floors, and even softening names none. On a few fixed
  towers, two damaged spans are both named.

**Where recordings can't place a change, the report names no floors.** It then says that the change
may be anywhere, or that none was measured. That's likely when one story is a small part of a tall
tower, when only one or two patterns a direction are found, or when the damage is above the top
sensor. It never means that the floors are sound.

In this trial, each story of a simulated tower was weakened in turn, and there were six earlier
recordings of 20 minutes. The last two columns say how often the first floors named, to look at or
as a weak lead, were **right / none / wrong**. Each tower had 30 ordinary days, and one run for each
story and loss, or four for the example. `slow/rates.py tmp/sway` repeats it.

| Tower | Ordinary day flagged | With floors flagged | Story lost 40% | Story lost 60% |
|-|-:|-:|-:|-:|
| 20 floors, sensors on 5 (the example) | 3% | 0% | 100% / 0% / 0% | 100% / 0% / 0% |
| 20 floors, sensors on 2 | 0% | 0% | 100% / 0% / 0% | 100% / 0% / 0% |
| 12 floors, sensors on all | 0% | 0% | 100% / 0% / 0% | 100% / 0% / 0% |
| 12 floors, sensors on 4 | 0% | 0% | 100% / 0% / 0% | 100% / 0% / 0% |
| The same, with x and y at one frequency | 0% | 0% | 100% / 0% / 0% | 100% / 0% / 0% |
| 24 floors, sensors on 5, base 3 times as stiff | 3% | 0% | 100% / 0% / 0% | 100% / 0% / 0% |
| 40 floors, sensors on 6 | 7% | 0% | 98% / 2% / 0% | 100% / 0% / 0% |
| 60 floors, sensors on 6, base twice as stiff | 10% | 0% | 25% / 75% / 0% | 93% / 7% / 0% |

**Not tried on a real building.** The model assumes that floors weigh the same and that the tower
bends story by story, as a frame does. With a stiff core, it mostly names no floors, and now and
then wrong ones. A sensor that was moved or recalibrated looks like a new shape, and can get sound
floors flagged.
