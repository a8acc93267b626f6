# Notes

## Rules that must always hold

1. The correlations are those of a plain, slow calculation, to within a small tolerance. A Fourier
   transform may be used, so long as that holds.
2. No averaging window crosses a gap in a recording.
3. Each sway pattern pairs with at most one earlier pattern, and no earlier pattern is used twice.
4. A change is flagged only if it's beyond the spread of the earlier recordings. That goes for
   floors too.
5. The report never declares a building safe.
6. A recording that can't be used is refused with the reason, and never passes for "no change".
7. One badly weakened story doesn't send the engineer first to other floors. Where the recordings
   can't place a change, no floors are named. This assumes no stiff core, and no damage above the
   top sensor.
8. No report uses a misfiled recording: one that's on the wrong side of any `--quake`, a piece of
   the later recording that's given as an earlier one too, two dated ones that overlap, or a dated
   earlier one that doesn't end before a dated later one begins. With `--quake`, all count as dated.
9. No floors are named with `--core`, or while a top sensor is set aside as disagreeing in the later
   recording. Neither ever costs a CHANGED headline.
10. A report is what `--ignore` gives for the sensors that were set aside, apart from rule 9, except
    that it names each of them and then never begins with "No change". None of them is kept or
    ignored, and they're at most half of the channels that aren't ignored.
11. No piece of the later recording is silently dropped. The pieces give what one file with all of
    their rows would give, apart from the names, or one of them is refused by its own name.
12. The same earlier recordings give the same findings in any order. Neither their order nor their
    names change a report, apart from its table of recordings and the file named for a failed
    sensor.

## Other rules that a user would notice

- A normal range is widened to hold every earlier value, and reaches at least 1% in frequency, 5
  points in shape and 5% in flexibility.
- A figure that's outside its normal range gets as many more digits as it takes to show that, and so
  does the range.
- A window is left out, and counted, if a channel is stuck in it or has over four times its median
  level. A recording that's loud most of the time isn't noticed.
- A channel is stuck in a window if it's frozen for over 5% of it. It's frozen while it gives one
  reading for about four cycles of `--max-hz` or longer, which is 0.8 s at 5 Hz. So a sensor whose
  movement is under about half of its last digit is stuck too.
- A recording is refused if a line is malformed, its times don't rise, its rate varies by over 0.2%
  or is under 2.5 times `--max-hz`, a channel that's used is stuck in half of its windows, or it
  shows no pattern.
- If blanks leave too few windows, the channel that spoils the most is named, unless every channel's
  own blanks leave too few.
- A file that changes while it's being read may be refused.
- A join between pieces isn't a gap, so a window carries on across it, unless the step in time there
  is one. A piece may have one row, or only its header, and needn't end in a line feed.
- A piece that can't be read is refused by its own name, and a mistake has the line's number within
  that piece. Sensors are judged over all of the pieces together.
- Pieces' headers are compared by their channels, ignored ones included, and not by their spelling.
  A piece that's missing, or has a wrong header, is refused before any mistake below a header.
- A piece that begins too early is refused like any row that does, with its line's number. A piece
  with no header at all is refused too.
- A recording in pieces is dated if the first of its rows is, whichever piece that's in. Its name
  has the first and last pieces that were given, even if they have no rows.
- Compared recordings may have their channels in any order, and different rates. One that's given
  twice is refused.
- An earlier file is a copy of a piece if it has the same first readings and the very same patterns,
  in the channels that are used. So its spelling, its order of columns and its clock don't matter.
- A channel is set aside as stuck, or for its blanks, if `patterns` would refuse the recording and
  advise `--ignore` for it. `patterns` itself sets nothing aside.
- Channels with no column are set aside first. Then come those that a refusal would name, one at a
  time, starting with the later recording. Those that disagree come last, once every recording can
  be used. So a channel stays if its blanks only did harm along with those of one that has gone.
- Among the faults of the earlier recordings, a stuck channel goes before one with blanks, and
  otherwise they go by line and rising floor. The first given file that has that fault is named.
- A recording whose channels are all stuck, or each have too many blanks, is refused, and none of
  them is set aside.
- A malformed reading doesn't set its channel aside, but is passed over if something else does. So
  `compare` reads a pipe on past one, and stops only at a bad time or a wrong number of cells.
- If over half of the channels have failed, that's the refusal, whatever else is wrong with the
  recordings. It names each of them.
- Disagreement is only judged in a line with three or more channels left. A sensor is noisy if under
  half of its movement is in step with another of the line, and the rest is over 2.5 times as loud,
  at a typical frequency, as in the line's typical swaying sensor.
- A sensor is out of proportion if it clashes with over half of the others, unless they all clash as
  much. Two sensors clash if their ratio in the line's slowest sway is reversed, or is off by over
  1.5 times from its median in the earlier recordings. That's on top of what a soft story could do,
  going by how much the sway has slowed, and it has to be beyond chance too.
- A line is judged for proportion only in recordings whose slowest sway is within about 0.6 to 1.6
  times the usual frequency. With an even number of earlier recordings, the later one breaks a tie
  over what's usual.
- A kept channel that's stuck or lacks readings gets its recording refused. If one disagrees, the
  rest of its line is judged as if it had been set aside.
- If the top sensor disagrees in any one line, no floors are named in any, and there's no table of
  them. That goes by the recording that its line in the report names, so floors are still named if
  it had already been set aside for what it did in an earlier one.
- A `--keep` that no file has is refused before any mistake below a header, even with a pipe.
- An `--ignore` that no file has is refused before any mistake below a header. If one of the files
  is a pipe, it's refused once they've all been found usable. One that isn't a channel's name at
  all, such as `roof`, is refused as a wrong command line, which doesn't repeat the name.
- A recording lasts from its first row's time to its last row's, and two overlap if they share an
  instant. A stray piece is the reason for a refusal only if there's no other.
- Times are compared to the microsecond, and only once every recording has been found usable. A
  refusal gives one misfiling: an overlap if there is one, and otherwise the first file that's on
  the wrong side, starting with the later one.
- The later recording is called much shorter if it gave under half as many minutes as each earlier
  one.
- A recording shows at most about 22 patterns, in all of its lines together. Sway that's well above
  `--max-hz` doesn't count toward that, whatever the recording's rate.
- A pattern has 0.1% to 15% damping, so a machine's steady hum isn't one. Damping is never flagged,
  as it varies too much.
- A pattern is compared only if three of the earlier recordings have it, and at least half of them,
  and it's below 95% of `--max-hz`. Other patterns of the later recording are listed, not flagged.
- Two patterns fit if their shapes are at least half alike, and their frequencies are within about a
  factor of two. Between earlier recordings, it's about 15%. It's 10% if the usual pattern's sway is
  still found at its frequency, and the later one's was found at its own before.
- If a line's patterns have clearly slowed together, by over 5%, they're paired as if that were
  undone, and none is paired with a usual one that's over 3% slower. One that has come down from
  above `--max-hz` counts as found before. A line hasn't slowed if its slowest sway is where it was.
- A pattern that's not found is flagged only if every earlier recording had it, and it can't have
  merged with one within 3% of its frequency.
- If nothing is flagged, and no pattern could be compared in a line of sensors that usually shows
  one, the report is INCONCLUSIVE. Such a line is named, whatever else was found.
- Where two directions share a frequency, each mix of them that's seen often counts as a usual
  pattern. So an ordinary day may have several that "couldn't be found".
- Mixing between patterns within 10% of each other's frequency doesn't count as a new shape.
- If any pattern is SLOWER, one that seems over 5% faster has no say in which floors are named.
- A span of floors is judged against the rest of the tower, in each line by itself. So a line needs
  two spans, and even softening singles out no floor.
- A change is placed in a span if the best account of the patterns that spares the span is 400 times
  less likely. A span isn't placed while a worse one in its line is in doubt.
- In a line that has slowed together, a span isn't placed unless it has softened by a fifth as much,
  in logarithms.
- The table of floors lists the placed spans first, and otherwise the most softened.
- A line with no sensor at or below floor 0 starts at the ground, which is taken to be still.
- If patterns changed but no span is flagged, the most softened of the placed spans is named as a
  weak lead.
