import ./tower { Tower }
import ./whole { Recording }

fn found_in(recording: Recording, max_hz: F64 = 5.0) -> List<Pattern> {
  patterns_in(recording.correlations(max_hz), max_hz)
}

test "a tower's patterns are the textbook ones, and there are no others" {
  tower = Tower {}
  found = found_in(tower.record(12, each(1, 2)), 4.0)
  expect found.size == 7
  for i, it in found {
    (number, (line, lowest_hz)) = (i / 2 + 1, tower.lines[i % 2])
    expect (it.hz / tower.exact_hz(lowest_hz, number) - 1.0).abs() < 0.015
    expect 0.003 < it.damping < 0.04

    moving = tower.sensors.map(floor => tower.exact_shape(number, floor))
    still = moving.map(_ => 0.0)
    shape = pattern.unit_shape(if line == "x" { moving + still } else { still + moving })
    expect math.dot(it.shape, shape).powi(2) > 0.98
  }
}

test "one sensor on the roof still gives the frequencies" {
  tower = Tower { sensors: [12], lines: [("x", 0.9)] }
  found = found_in(tower.record(10, 3))
  expect found.size == 3
  for i, it in found {
    expect (it.hz / tower.exact_hz(0.9, i + 1) - 1.0).abs() < 0.015
  }
}

test "noise has no patterns" {
  tower = Tower { noise: 1000.0, sensors: each([12], [4, 8, 12]), lines: [("x", 0.55)] }
  expect found_in(tower.record(6, each(1, 2))).is_empty()
}

test "a machine's steady hum isn't a pattern" {
  var recording = Tower { sensors: [6, 12], lines: [("x", 0.9)] }.record(10, 4)
  without = found_in(recording)
  for i, row in recording.rows {
    recording.readings[2 * i] += 10.0 * (tau * 1.7 * F64(row.time) / 1e6).sin()
  }

  found = found_in(recording)
  expect found.size == without.size and found.all(it => (it.hz - 1.7).abs() > 0.5)
}
