type Event = on_time | jittered | after_lost_row | incomplete
type Length = Int where 1 <= it <= 4

fn rows_at(times: [i32]) -> List<Row> { times.map(time => Row { time, is_complete: true }) }

fn Timeline.of(rows: [Row]) -> Timeline {
  var timeline = Timeline.new()
  for row in rows { timeline.add([row]) }
  timeline
}

fn timing_of(rows: [Row]) -> Timing? { Timeline.of(rows).timing() }

fn window_starts(rows: [Row], length: Size, usual_step: Int) -> List<Size> {
  Timeline.of(rows).window_starts(length, usual_step)
}

test "windows start again after each gap" {
  var rows = rows_at([0, 10, 20, 30, 40, 60, 70, 80, 90, 100, 110, 120, 130])
  rows[9].is_complete = false
  expect window_starts(rows, 3, 10) == [0, 5, 10]
  expect window_starts(rows, 2, 10) == [0, 2, 5, 7, 10]
  expect window_starts(rows, 6, 10) == []
  expect timing_of(rows) == Timing { usual_step: 10, rate: 100_000.0, gaps: 2 }
}

test "each unbroken stretch has as many windows as fit" (events: List<Event>, length: Length) {
  var rows = List<Row>(), stretches: List<Int> = [0], time: i32 = 0
  for event in events {
    time += match event {
      :on_time | :incomplete => 10
      :jittered => 15
      :after_lost_row => 16
    }

    rows.push(Row { time, is_complete: event != :incomplete })
    if event is :after_lost_row | :incomplete { stretches.push(0) }
    if event != :incomplete { stretches[stretches.size - 1] += 1 }
  }

  count = stretches.sum(size => size / length)
  expect window_starts(rows, length, 10).size == count

  var blanks = List<Stretch>()
  for i, row in rows {
    if not row.is_complete { blanks.push(Stretch { first: i, end: i + 1 }) }
  }

  expect Timeline.of(rows).room_beside(blanks, length, 10) == count
}

test "times that are rounded to milliseconds still give the rate" {
  rows = rows_at(List.filled_by(12_801, i => i32(1000 * ((i * 1000 + 64) / 128))))
  timing = timing_of(rows) else panic("there are rows")
  expect timing.rate.is_near(128.0, 1e-6) and timing.gaps == 0
}

test "fewer than two rows have no rate" {
  expect timing_of([]) is none and timing_of(rows_at([5])) is none
}

// The plain version looks at every row.
fn plain_timing(rows: [Row]) -> Timing? {
  if rows.size < 2 { return none }
  var steps = List.filled_by(rows.size - 1, i => rows[i + 1].time - rows[i].time)
  steps.sort_by_int(step => step)
  usual_step = steps[(steps.size - 1) / 2]

  // Times are often rounded, so the rate comes from the mean step and not from the median.
  regular = steps[..steps.partition_point(step => not is_jump(step, usual_step))]
  rate = 1e6 * F64(regular.size) / F64(regular.sum())

  var gaps = 0
  for i in 1..rows.size {
    is_cut = not rows[i].is_complete or is_jump(rows[i].time - rows[i - 1].time, usual_step)
    if is_cut and rows[i - 1].is_complete { gaps += 1 }
  }

  Timing { usual_step, rate, gaps }
}

type Step = Int where 1 <= it <= 4

test "runs give the plain version's timing, even if they're joined from two parts" (
  steps: List<(Step, Bool)>,
  cut: u8,
) {
  var rows = List<Row>(), time: i32 = -5
  for (step, is_complete) in steps {
    time += i32(step)
    rows.push(Row { time, is_complete })
  }

  middle = Int(cut) % (rows.size + 1)
  var joined = Timeline.of(rows[..middle])
  joined.extend(Timeline.of(rows[middle..]))
  expect joined.runs == Timeline.of(rows).runs and joined.size == rows.size
  expect joined.timing() == plain_timing(rows)
  for i, row in rows { expect joined.time_of(i) == row.time }
}
