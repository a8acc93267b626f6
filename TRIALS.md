# Trials

These figures come from simulated towers, and the gate doesn't measure them again. README.md has the
limits that they show. The example tower is that of README.md's first comparison.

## One weakened story

In this trial, each story of a simulated tower was weakened in turn, and there were six earlier
recordings of 20 minutes. The last two columns say how often the first floors named, to look at or
as a weak lead, were **right / none / wrong**. Each tower had 30 ordinary days, and one run for each
story and loss, or four for the example. `slow/rates.py tmp/sway` repeats it.

| Tower | Ordinary day flagged | With floors flagged | Story lost 40% | Story lost 60% |
|-|-:|-:|-:|-:|
| 20 floors, sensors on 5 (the example) | 3% | 0% | 100% / 0% / 0% | 100% / 0% / 0% |
| 20 floors, sensors on 2 | 0% | 0% | 100% / 0% / 0% | 100% / 0% / 0% |
| 12 floors, sensors on all | 0% | 0% | 100% / 0% / 0% | 100% / 0% / 0% |
| 12 floors, sensors on 4 | 0% | 0% | 100% / 0% / 0% | 100% / 0% / 0% |
| The same, with x and y at one frequency | 0% | 0% | 100% / 0% / 0% | 100% / 0% / 0% |
| The example, with x and y at one frequency | 3% | 0% | 100% / 0% / 0% | 100% / 0% / 0% |
| 24 floors, sensors on 5, base 3 times as stiff | 3% | 0% | 100% / 0% / 0% | 100% / 0% / 0% |
| 40 floors, sensors on 6 | 3% | 0% | 98% / 2% / 0% | 100% / 0% / 0% |
| 60 floors, sensors on 6, base twice as stiff | 10% | 0% | 25% / 75% / 0% | 93% / 7% / 0% |
| The example, with floors 1 to 5 three times as heavy | 3% | 0% | 100% / 0% / 0% | 100% / 0% / 0% |
| The example, with floor 10 three times as heavy | 0% | 0% | 100% / 0% / 0% | 100% / 0% / 0% |
| The example, with floors 1 to 12 twice as heavy | 0% | 0% | 100% / 0% / 0% | 100% / 0% / 0% |

## Even softening

This trial had 452 drawn towers, and half of them had two sensors a direction. The table says how
often the first floors named were right or wrong. Their simulator isn't in the repository.

| Damage | Right | None | Wrong |
|-|-:|-:|-:|
| Every story lost 20%, 35%, 45%, 60% or 70% | | 100% | 0% |
| Every story lost 80% | | 99.6% | 0.4% |
| Every story lost 45%, in one direction | | 99.8% | 0.2% |
| Every story lost 40%, and one lost 70% | 94% | 6% | 0% |
| Every story lost 40%, and one lost 92% | 99% | 1% | 0% |
| Every story lost 20%, and one lost 92% | 99% | 0.4% | 0.4% |
| One story lost 95% | 95% | 4% | 1% |

## Failed sensors

In this trial on the example tower, one floor's sensor failed in one direction or both. Each figure
is from 100 runs, with six earlier recordings. The first three columns say how often just the failed
channels were set aside, and the last how often the first floors named were **right / none /
wrong**, with the fault in the later recording. One run in five has it in a top sensor, and none
are named if that's caught. `slow/faults.py tmp/sway` repeats it.

| Fault | In the later recording | And a story lost 50% | In an earlier one, and a story lost 50% | Floors named |
|-|-:|-:|-:|-:|
| Reversed | 100% | 100% | 100% | 80% / 20% / 0% |
| Double scale | 100% | 100% | 100% | 80% / 20% / 0% |
| Half scale | 100% | 97% | 100% | 80% / 20% / 0% |
| 1,000 times the scale | 100% | 100% | 100% | 80% / 20% / 0% |
| -9999 once a minute | 100% | 100% | 100% | 80% / 20% / 0% |
| Only noise, at its usual level | 100% | 100% | 100% | 80% / 20% / 0% |
| Noise added, at 3 times its level | 100% | 100% | 100% | 80% / 20% / 0% |
| Noise added, at 1.5 times its level | 100% | 100% | 100% | 80% / 20% / 0% |
| Reads 30% high | 0% | 0% | 0% | 97% / 1% / 2% |

No sound sensor was set aside in those 2,700 runs, or in any run of the first table above.

## Speed

On four cores with AVX-512, comparing 13 recordings of an hour of 60 channels at 100 Hz (2.1 GB,
in the system's cache) takes 0.2 to 0.4 s and 33 MB of memory. With AVX2 it takes about twice as
long. `slow/load.sh tmp/load tmp/sway` repeats it. Some recordings are slower:

- Cells of over eight characters, or with an exponent, take several times as long to read.
- After a gap, or with uneven times, the rest of a file is read by one core. A file whose first rows
  mislead about its rate is read twice.
- If the floors don't weigh the same, the model is fitted twice, which takes some 25 ms more for 60
  floors.
- A few pieces take no longer than one file. Cutting the later hour into 3,600 adds 0.1 s and 35 MB.
- A pipe is read by one core, and all of the pipes are kept whole in memory.
- Recordings are read again for each channel that's stuck, has too many blanks or disagrees. One
  that's stuck in any or all of the 12 earlier files makes the comparison take about twice as long.
  Two reversed channels, or 20 that are stuck in one file, make it about three times as long.
