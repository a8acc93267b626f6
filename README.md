# sway

Finds a tower's natural sway patterns in recordings from its floor sensors, and compares them before
and after an earthquake. It reports the changes that are beyond normal variation, and the floors
that an engineer should look at first. **It cannot tell that a building is safe.**

## Running it

    stet build -o tmp/sway

To try it, make up six ordinary days, and one with a weakened story below floor 10:

    for day in 1 2 3 4 5 6; do python3 demo/record.py $day > tmp/day$day.csv; done
    python3 demo/record.py 8 --damage 10 > tmp/after.csv

    tmp/sway patterns tmp/day1.csv
    tmp/sway compare --after tmp/after.csv tmp/day*.csv

The comparison begins with its findings, and goes on to a table of patterns and one of floors:

    CHANGED: 3 of 11 sway patterns moved beyond normal variation.
    Look first at floors 8 to 12.

`--ignore 12x` leaves out a broken channel. `--max-hz 3` sets the fastest sway to look for, which is
otherwise 100 divided by the top sensor's floor, and at most 5. The exit code is 0 if a report was
written, **whatever it says**, 2 if the input was refused, and 3 if the report couldn't be written.

## Recordings

    time,4x,8x,4y,8y
    0.00,0.0012,-0.0031,0.0007,0.0015
    0.02,0.0010,,0.0009,0.0011

- `time` is in seconds, or is written like `2027-01-09T02:00:00.02Z`.
- A channel's name is its floor, with the ground as 0, and then a name for its line of sensors,
  which are above each other and point the same way. All have to use one unit.
- A blank or `NaN` reading is a gap, and so is a step in time of over 1.5 times the usual one.
- A recording needs four quiet windows with no gap in them. A window is up to 85 s for sway up to
  5 Hz, and 210 s for sway up to 2 Hz. Twenty minutes or more in all is much better.
- A comparison needs three earlier recordings. Ten or more, from different weather, are much better.

## How it works

Each window is filtered and downsampled. One SIMD matrix product then correlates every channel with
every other at 128 delays. Stochastic subspace identification (SSI-COV) turns the correlations into
frequencies and shapes. A normal range is the 99% prediction interval of the earlier recordings.
Floors are ranked by how much more they bend under the load above them than they used to.

On four cores, six hours of 40 channels at 100 Hz (670 MB) take 1.3 s and 0.8 GB of memory.

## How far to trust it

**Proved**

- No averaging window has a row that's marked incomplete, or a step in time of over 1.5 times the
  usual one. Marking the rows and finding the usual step are only tested.
- Each pattern pairs with at most one earlier pattern, and no earlier one is used twice. Two that
  fit each other are never both left unpaired. What fits, and which fits best, are only tested.
- A pattern or a span of floors is flagged only if its later value is beyond every one of its three
  or more earlier values. Working out those values, that real changes do get flagged, and putting
  the flags into words are only tested.
- Every report's text ends with the warning that it can't tell whether the building is safe. That
  no other line reads as an all-clear is only tested.

**Tested**

- The correlations match a plain version to 1e-5 of the channels' levels. The filter is tested
  separately.
- The frequencies and shapes of simulated towers match the textbook's, noise has no patterns, and a
  weakened story is found.

**Not tried on a real building.** Ranking floors assumes that they weigh the same and that the tower
bends story by story, as a frame does. A stiff core makes the ranking less reliable, and nothing
above the top sensor is ranked. A sensor that was moved or recalibrated looks like a new shape.

In a one-off trial, one story of a simulated tower lost 30% of its stiffness, and there were six
earlier recordings. These are shares of 96 runs:

| Tower | Ordinary day flagged | Damage flagged | Right floors flagged first | Wrong ones |
|-|-:|-:|-:|-:|
| 12 floors, sensors on all | 5% | 100% | 100% | 0% |
| 12 floors, sensors on 4 | 9% | 100% | 81% | 1% |
| The same, with x and y at exactly one frequency | 43% | 100% | 54% | 18% |
| 40 floors, sensors on 6 | 18% | 43% | 29% | 4% |
