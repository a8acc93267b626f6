import random
import ./tower { Tower }
import ./whole { Recording }
import ./made_up

fn found_in(recording: Recording, max_hz: F64 = 5.0) -> List<Pattern> {
  patterns_in(recording.correlations(max_hz), max_hz)
}

test "a tower's patterns are the textbook ones, and there are no others" {
  tower = Tower {}
  found = found_in(tower.record(12, each(1, 2)), 4.0)
  expect found.size == 7
  for i, it in found {
    (number, (line, lowest_hz)) = (i / 2 + 1, tower.lines[i % 2])
    expect (it.hz / tower.exact_hz(lowest_hz, number) - 1.0).abs() < 0.015
    expect 0.003 < it.damping < 0.04

    moving = tower.sensors.map(floor => tower.exact_shape(number, floor))
    still = moving.map(_ => 0.0)
    shape = pattern.unit_shape(if line == "x" { moving + still } else { still + moving })
    expect math.dot(it.shape, shape).powi(2) > 0.98
  }
}

test "one sensor on the roof still gives the frequencies" {
  tower = Tower { sensors: [12], lines: [("x", 0.9)] }
  found = found_in(tower.record(10, 3))
  expect found.size == 3
  for i, it in found {
    expect (it.hz / tower.exact_hz(0.9, i + 1) - 1.0).abs() < 0.015
  }
}

test "noise has no patterns" {
  tower = Tower { noise: 1000.0, sensors: each([12], [4, 8, 12]), lines: [("x", 0.55)] }
  expect found_in(tower.record(6, each(1, 2))).is_empty()
}

test "a machine's steady hum isn't a pattern" {
  var recording = Tower { sensors: [6, 12], lines: [("x", 0.9)] }.record(10, 4)
  without = found_in(recording)
  for i, row in recording.rows {
    recording.readings[2 * i] += 10.0 * (tau * 1.7 * F64(row.time) / 1e6).sin()
  }

  found = found_in(recording)
  expect found.size == without.size and found.all(it => (it.hz - 1.7).abs() > 0.5)
}

// Each of the tower's textbook patterns that a recording at this rate can hold, lowest first.
fn Tower.patterns_below(self, hz: F64) -> List<Pattern> {
  var all = List<Pattern>()
  for (line, lowest_hz) in @lines {
    for number in 1..=@floors {
      shape = @lines.flat_map(((other, _)) => {
        @sensors.map(floor => if other == line { @exact_shape(number, floor) } else { 0.0 })
      })

      all.push(Pattern {
        hz: @exact_hz(lowest_hz, number),
        damping: 0.015,
        shape: pattern.unit_shape(shape),
      })
    }
  }

  all.filter(it => it.hz < hz).sorted_by(it => it.hz)
}

// What a very long recording would give, if each pattern were as strong as any other.
fn correlations_of(patterns: [Pattern], rate: F64) -> Correlations {
  channels = patterns[0].shape.size
  var rng = random.new(1)
  var values = List.filled_by(channels * lags * channels, _ => F32(0.001 * rng.normal()))
  for it in patterns {
    for lag in 0..lags {
      angle = tau * it.hz * F64(lag) / rate
      swing = (-it.damping * angle).exp() * (angle * (1.0 - it.damping.powi(2)).sqrt()).cos()
      for early, first in it.shape {
        for late, edit value in values.chunk(early * lags + lag, channels) {
          value += F32(swing * first * it.shape[late])
        }
      }
    }
  }

  coverage = made_up.coverage_of(600)
  Correlations { values, scales: List.filled(channels, 1.0), rate, coverage }
}

// A sample is a whole number of rows, so there are from 2.5 to 5 in a cycle of the fastest sway.
// The margins are half of the least normal range in frequency, and the whole of it in shape.
test "the same patterns are found at every rate, whatever faster sway comes with it" {
  set_time_limit(120s)
  lines: List<(Text, F64)> = [("x", 0.42), ("y", 0.51), ("z", 0.68)]
  tower = Tower { floors: 20, sensors: [4, 8, 12, 16, 20], lines: copy lines[..each(1..=3)] }
  rate = 12.5 + F64(each(0..=12))
  found = patterns_in(correlations_of(tower.patterns_below(rate / 2.0), rate), 5.0)

  wanted = tower.patterns_below(5.0)
  expect found.size == wanted.size
  for exact in wanted {
    expect found.any(it => it.detuning(exact) < 0.005 and it.unexplained_by([exact]) < 0.05)
  }
}
