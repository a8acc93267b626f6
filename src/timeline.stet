// Finds a recording's sampling rate and its gaps, and fits averaging windows between the gaps.
import ./recording { Micros, Row }

// The rows first..end, each of which comes `step` after the row before it. The last is at `time`.
// A recording's first row has a step of 0.
pub data Run { first: Size, end: Size, step: Int, time: Micros, is_complete: Bool }

// All of a recording's rows, in order. With a steady clock, a few runs hold hours of them. Only
// proofs keep the `rows` themselves.
pub type Timeline {
  pub readonly runs: List<Run> = [],
  pub readonly size: Size = 0,
  pub readonly rows: ProofOnly<List<Row>> = proof_only([]),
}
  claim follow_each_other(@runs, @size)

  // The runs have each row's own step and mark.
  claim @rows.size == @size and every run in @runs { run.describes(@rows) }

  // The times rise, so the first row is a run by itself.
  claim every run in @runs {
    if run.first == 0 { run.end == 1 } else { run.step > 0 }
  }

spec fn Run.describes(self, rows: [Row]) -> Bool {
  @first < @end <= rows.size and rows[@end - 1].time == @time and every i in @first..@end {
    rows[i].is_complete == @is_complete and step_before(rows, i) == @step
  }
}

spec fn step_before(rows: [Row], i: Int) -> Int {
  if 0 < i < rows.size { rows[i].time - rows[i - 1].time } else { 0 }
}

spec fn follow_each_other(runs: [Run], size: Int) -> Bool {
  (if runs.is_empty() { size == 0 } else { runs[0].first == 0 and runs[runs.size - 1].end == size })
    and every run in runs { run.first < run.end <= size }
    and every i in 1..runs.size { runs[i - 1].end == runs[i].first }
    and every j in 0..runs.size {
      every i in 0..j { runs[i].end <= runs[j].first }
    }
}

// `usual_step` is the median time between rows, in microseconds. `rate` is in rows a second.
pub data Timing { usual_step: Int, rate: F64, gaps: Int }

// The rows first..end.
pub data Stretch { first: Size, end: Size }

// A recording lasts from its first row's time to its last row's, and both instants are part of it.
pub data Period { first: Micros, last: Micros }

pub fn Timeline.new() -> Timeline { Timeline {} }

// Adds the rows of a later part of the recording.
pub fn Timeline.extend(edit self, later: Timeline) {
  claim @rows == old @rows + later.rows

  for i, run in later.runs {
    invariant @rows == old @rows + later.rows[..later.rows_before(i)]

    step = if run.first == 0 { @step_to(run.time) } else { run.step }
    last = Row { time: run.time, is_complete: run.is_complete }
    @add_run(run.end - run.first, step, last, proof_only(later.rows[run.first..run.end]))
  }
}

pub fn Timeline.step_to(self, time: Micros) -> Int {
  claim result == if @size == 0 { 0 } else { time - @rows[@size - 1].time }

  if @runs.last() is some(run) { time - run.time } else { 0 }
}

// Adds rows that have the same step and the same mark.
pub fn Timeline.add(edit self, rows: [Row]) {
  require not rows.is_empty()
  proved require are_alike(rows, @step_to(rows[0].time), rows[0].is_complete)

  claim @rows == old @rows + rows

  @add_run(rows.size, @step_to(rows[0].time), rows[rows.size - 1], proof_only(rows))
}

pub spec fn are_alike(rows: [Row], step: Int, is_complete: Bool) -> Bool {
  every row in rows { row.is_complete == is_complete }
    and every i in 1..rows.size { rows[i].time - rows[i - 1].time == step }
}

fn Timeline.add_run(edit self, count: Size, step: Int, last: Row, rows: ProofOnly<List<Row>>) {
  require count > 0, if @size == 0 { count == 1 } else { step > 0 }
  proved require rows.size == count and rows[count - 1] == last
  proved require step == @step_to(rows[0].time) and are_alike(rows, step, last.is_complete)

  claim @rows == old @rows + rows

  end = @size + count
  if edit @runs.last() is some(run) and run.step == step and run.is_complete == last.is_complete {
    (run.end, run.time) = (end, last.time)
  } else {
    @runs.push(Run { first: @size, end, step, time: last.time, is_complete: last.is_complete })
  }

  @size = end
  @rows = proof_only(@rows + rows)
}

pub fn Timeline.time_of(self, row: Size) -> Int {
  require row < @size

  run = @runs[@runs.partition_point(it => it.end <= row)]
  run.time - (run.end - 1 - row) * run.step
}

pub fn Timeline.period(self) -> Period {
  require @size > 0

  claim result.first == @rows[0].time and result.last == @rows[@size - 1].time

  Period { first: @runs[0].time, last: @runs[@runs.size - 1].time }
}

// Returns none if there are too few rows to have a rate.
pub fn Timeline.timing(self) -> Timing? {
  claim (result is none) == (@size < 2)
  claim if result is some(it) { @is_median_step(it.usual_step) }

  if @size < 2 { return none }
  usual_step = @median_step()

  // Times are often rounded, so the rate comes from the mean step and not from the median.
  var regular_steps = 0, regular_time = 0, gaps = 0
  for i in 1..@runs.size {
    (run, count) = (@runs[i], @runs[i].end - @runs[i].first)
    has_jumps = is_jump(run.step, usual_step)
    if not has_jumps {
      regular_steps += count
      regular_time += count * run.step
    }

    if (has_jumps or not run.is_complete) and @runs[i - 1].is_complete { gaps += 1 }
    if has_jumps and run.is_complete { gaps += count - 1 }
  }

  Timing { usual_step, rate: 1e6 * F64(regular_steps) / F64(regular_time), gaps }
}

// At least half of the steps are no longer than this one, and more than half are no shorter.
pub spec fn Timeline.is_median_step(self, step: Int) -> Bool {
  2 * steps_up_to(@rows, @size, step) >= @size - 1
    and 2 * steps_up_to(@rows, @size, step - 1) < @size - 1
}

// How many of the steps between the first `end` rows are no longer than `limit`.
spec fn steps_up_to(rows: [Row], end: Int, limit: Int) -> Int {
  range_list(1, end).count(i => step_before(rows, i) <= limit)
}

fn Timeline.median_step(self) -> Int {
  require @size >= 2

  claim @is_median_step(result)

  var steps = @runs[1..].map(run => (run.step, Size(run.end - run.first))), passed = 0
  steps.sort_by_int(it => it.0)
  for i, (step, count) in steps {
    invariant passed == steps[..i].sum(it => it.1) and passed <= (@size - 2) / 2

    passed += count
    if passed > (@size - 2) / 2 {
      proof count_by_runs(self, @runs.size, step)
      proof count_by_runs(self, @runs.size, step - 1)
      prove counted_up_to(steps, step) == rows_up_to(@runs[1..], step)
      prove counted_up_to(steps, step - 1) == rows_up_to(@runs[1..], step - 1)
      prove counted_up_to(steps[..i + 1], step) == passed
      prove counted_up_to(steps, step) >= passed
      prove counted_up_to(steps[i..], step - 1) == 0
      prove counted_up_to(steps, step - 1) <= (@size - 2) / 2
      return step
    }
  }

  panic("there's a step")
}

spec fn counted_up_to(steps: [(Int, Size)], limit: Int) -> Int {
  steps.sum(it => if it.0 <= limit { it.1 } else { 0 })
}

spec fn rows_up_to(runs: [Run], limit: Int) -> Int {
  runs.sum(run => if run.step <= limit { run.end - run.first } else { 0 })
}

proof fn count_by_runs(timeline: Timeline, count: Int, limit: Int) {
  require 1 <= count <= timeline.runs.size

  claim rows_up_to(timeline.runs[1..count], limit)
    == steps_up_to(timeline.rows, timeline.runs[count - 1].end, limit)

  if count > 1 {
    count_by_runs(timeline, count - 1, limit)
    run = timeline.runs[count - 1]
    prove range_list(run.first, run.end).count(i => step_before(timeline.rows, i) <= limit)
      == if run.step <= limit { run.end - run.first } else { 0 }
  }
}

// A lost row doubles a step, and jitter only changes it a little, so the line is drawn halfway.
pub inline fn is_jump(step: Int, usual_step: Int) -> Bool { step - usual_step > usual_step / 2 }

// Says that the rows in start..end lack no reading, and that no row comes more than one and a half
// usual steps after the one before it.
pub spec fn Timeline.has_no_gap(self, start: Int, end: Int, usual_step: Int) -> Bool {
  0 <= start <= end <= @rows.size
    and every i in start..end { @rows[i].is_complete }
    and every i in start + 1..end { 2 * (@rows[i].time - @rows[i - 1].time) <= 3 * usual_step }
}

// Returns the first row of each window of `length` rows.
pub fn Timeline.window_starts(self, length: Size, usual_step: Int) -> List<Size> {
  require length > 0, usual_step > 0

  // No window crosses a gap, and no row is in two windows.
  claim every start in result { @has_no_gap(start, start + length, usual_step) }
  claim every i in 1..result.size { result[i - 1] + length <= result[i] }

  // No room for another window is left unused.
  claim every free in 0..@size {
    if @has_no_gap(free, free + length, usual_step) {
      result.any(start => free - length < start <= free)
    }
  }

  var starts = List<Size>(), start: Size = 0
  for i, run in @runs {
    invariant start <= @rows_before(i) < start + length
    invariant @are_placed(starts, start, length, usual_step)

    if not run.is_complete {
      start = run.end
    } else if length > 1 and is_jump(run.step, usual_step) {
      start = run.end - 1
    }

    while start + length <= run.end {
      invariant if length == 1 {
        run.first <= start and (run.is_complete or start == run.end)
      } else {
        @has_no_gap(start, run.end, usual_step)
      }

      starts.push(start)
      start += length
    }
  }

  starts
}

// How many windows there would be, if the only rows that lacked readings were those of `blanks`.
pub fn Timeline.room_beside(self, blanks: [Stretch], length: Size, usual_step: Int) -> Int {
  // A window can begin with the row after a jump, and one of a single row can't cross it.
  jumps = @runs.filter(run => length > 1 and is_jump(run.step, usual_step))
  gaps = jumps.map(run => Stretch { first: run.first, end: run.end - 1 }) + blanks
  var count = 0, start = 0
  for gap in gaps.sorted_by(it => it.first) {
    count += max(gap.first - start, 0) / length
    start = max(start, gap.end)
  }

  count + (@size - start) / length
}

spec fn Timeline.rows_before(self, run: Int) -> Int {
  if 0 <= run < @runs.size { @runs[run].first } else { @size }
}

// What `window_starts` claims, of the rows before `end`.
spec fn Timeline.are_placed(self, starts: [Size], end: Int, length: Int, usual_step: Int) -> Bool {
  every start in starts {
    start + length <= end and @has_no_gap(start, start + length, usual_step)
  }
    and every i in 1..starts.size { starts[i - 1] + length <= starts[i] }
    and every free in 0..end {
      if @has_no_gap(free, free + length, usual_step) {
        starts.any(start => free - length < start <= free)
      }
    }
}
