// The level that's left of a signal that's recorded at 100 Hz and brought down to 12.5 Hz.
fn level_of(signal: fn(F64) -> F64) -> F64 {
  Window.of(List.filled_by(rows_per_window(8), row => signal(F64(row) / 100.0)), 1, 8).levels[0]
}

fn gain_at(hz: F64) -> F64 {
  level_of(seconds => 2.0.sqrt() * (2.0 * pi * hz * seconds).cos())
}

test "sway passes the filter" {
  expect (gain_at(each(0.2, 1.0, 3.3, 5.0)) - 1.0).abs() < 0.01
}

test "machinery that would fold onto sway is filtered out" {
  expect gain_at(each(7.5, 11.0, 24.7, 49.0)) < 0.001
}

test "an offset and a drift are removed" {
  expect level_of(seconds => 9.81 + 0.01 * seconds) < 1e-12
  expect level_of(_ => 9.81) == 0.0
}

test rows_per_sample {
  100.0, 5.0  => 8
  99.999, 5.0 => 8
  20.0, 5.0   => 1
  10.0, 5.0   => none
}
