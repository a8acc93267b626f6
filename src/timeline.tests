type Event = on_time | jittered | after_lost_row | incomplete
type Length = Int where 1 <= it <= 4

fn rows_at(times: [i32]) -> List<Row> { times.map(time => Row { time, is_complete: true }) }

test "windows start again after each gap" {
  var rows = rows_at([0, 10, 20, 30, 40, 60, 70, 80, 90, 100, 110, 120, 130])
  rows[9].is_complete = false
  expect window_starts(rows, 3, 10) == [0, 5, 10]
  expect window_starts(rows, 2, 10) == [0, 2, 5, 7, 10]
  expect window_starts(rows, 6, 10) == []
  expect timing_of(rows) == Timing { usual_step: 10, rate: 100_000.0, gaps: 2 }
}

test "each unbroken stretch has as many windows as fit" (events: List<Event>, length: Length) {
  var rows = List<Row>(), stretches: List<Int> = [0], time: i32 = 0
  for event in events {
    time += match event {
      :on_time | :incomplete => 10
      :jittered => 15
      :after_lost_row => 16
    }

    rows.push(Row { time, is_complete: event != :incomplete })
    if event is :after_lost_row | :incomplete { stretches.push(0) }
    if event != :incomplete { stretches[stretches.size - 1] += 1 }
  }

  expect window_starts(rows, length, 10).size == stretches.sum(size => size / length)
}

test "times that are rounded to milliseconds still give the rate" {
  rows = rows_at(List.filled_by(12_801, i => i32(1000 * ((i * 1000 + 64) / 128))))
  timing = timing_of(rows) else panic("there are rows")
  expect timing.rate.is_near(128.0, 1e-6) and timing.gaps == 0
}

test "fewer than two rows have no rate" {
  expect timing_of([]) is none and timing_of(rows_at([5])) is none
}
