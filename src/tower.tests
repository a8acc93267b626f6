// A simulated tower for the tests: floors joined by springs, shaken by a random wind. It's
// stepped through time, so it shares no mathematics with the code that it tests.
import math { pi }
import random
import ./channel { Channel }
import ./pattern { Pattern }
import ./recording { Row }
import ./whole { Recording }

const steps_per_row = 4

pub data Tower {
  floors: Size = 12,
  sensors: List<Size> = [3, 6, 9, 12],
  lines: List<(Text, F64)> = [("x", 0.55), ("y", 0.62)],  // each direction's lowest frequency
  stiffness: F64 = 1.0,  // scales every story, as the weather does
  taper: F64 = 1.0,  // how many times stiffer the lowest story is than the highest
  damage: List<(Size, F64)> = [],  // the share of its stiffness that the story below a floor keeps
  weights: List<(Size, F64)> = [],  // how many times heavier a floor is than the usual one
  noise: F64 = 0.1,  // of the sensors, as a share of the roof's movement
  rate: Size = 25,  // rows a second
}

// The textbook frequency and shape of an undamaged tower's pattern. The lowest is number 1.
pub fn Tower.exact_hz(self, lowest_hz: F64, number: Int) -> F64 {
  lowest_hz * (@wave_number(number) / 2.0).sin() / (@wave_number(1) / 2.0).sin()
}

pub fn Tower.exact_shape(self, number: Int, floor: Int) -> F64 {
  (@wave_number(number) * F64(floor)).sin()
}

fn Tower.wave_number(self, number: Int) -> F64 { pi * F64(2 * number - 1) / F64(2 * @floors + 1) }

// The stiffness of the story below each floor. `lowest_hz` holds if they're all like the highest.
pub fn Tower.springs(self, lowest_hz: F64) -> List<F64> {
  spring = (pi * lowest_hz / (@wave_number(1) / 2.0).sin()).powi(2) * @stiffness
  var springs = List.filled_by(@floors + 1, floor => {
    spring * (1.0 + (@taper - 1.0) * F64(@floors - floor) / F64(@floors - 1))
  })

  for (floor, share) in @damage { springs[floor] *= share }
  springs
}

fn Tower.masses(self) -> List<F64> {
  var masses = List.filled(@floors + 1, 1.0)
  for (floor, share) in @weights { masses[floor] *= share }
  masses
}

// The lowest patterns of the first line, by Stodola's iteration: load each floor by its own
// movement, see how the tower bends, and take out the patterns that were found before.
pub fn Tower.exact_patterns(self, count: Size) -> List<Pattern> {
  (springs, masses) = (@springs(@lines[0].1), @masses())
  var shapes = List<List<F64>>(), patterns = List<Pattern>()
  for _ in 0..count {
    var shape = List.filled_by(@floors + 1, floor => F64(floor).sqrt()), length = 1.0
    for _ in 0..100 {
      var shear = math.dot(masses, shape)
      for floor in 1..=@floors {
        load = masses[floor] * shape[floor]
        shape[floor] = shape[floor - 1] + shear / springs[floor]
        shear -= load
      }

      for lower in shapes {
        along = weighted_dot(masses, shape, lower)
        for floor, movement in lower { shape[floor] -= along * movement }
      }

      length = weighted_dot(masses, shape, shape).sqrt()
      for edit movement in shape { movement /= length }
    }

    seen = pattern.unit_shape(@sensors.map(floor => shape[floor]))
    patterns.push(Pattern { hz: 1.0 / (2.0 * pi * length.sqrt()), damping: 0.02, shape: seen })
    shapes.push(shape)
  }

  patterns
}

fn weighted_dot(masses: [F64], first: [F64], second: [F64]) -> F64 {
  var sum = 0.0
  for floor, mass in masses { sum += mass * first[floor] * second[floor] }
  sum
}

pub fn Tower.record(self, minutes: Size, seed: Int) -> Recording {
  count = minutes * 60 * @rate
  var rng = random.new(seed), channels = List<Channel>(), series = List<List<F64>>()
  for (line, lowest_hz) in @lines {
    for floor in @sensors { channels.push(Channel { floor: i16(floor), line }) }
    series.append(@shake(lowest_hz, count, edit rng))
  }

  Recording {
    channels,
    rows: List.filled_by(count, i => Row { time: i * 1_000_000 / @rate, is_complete: true }),
    readings: List.filled_by(count * series.size, k => series[k % series.size][k / series.size]),
  }
}

// Returns each sensor's accelerations in one direction.
fn Tower.shake(self, lowest_hz: F64, count: Size, edit rng: random.Rng) -> List<List<F64>> {
  (springs, masses) = (@springs(lowest_hz), @masses())

  // Index 0 is the ground. Damping is 1.5% to 3% over the first five patterns.
  dt = 1.0 / F64(@rate * steps_per_row)
  (drag, friction) = (0.025 * 2.0 * pi * lowest_hz, 0.005 / (2.0 * pi * lowest_hz))
  var places = List.filled(@floors + 1, 0.0), speeds = copy places, pulls = copy places
  var series = List.filled(@sensors.size, List<F64>())
  for _ in 0..count {
    for floor in 1..=@floors { speeds[floor] += rng.float() - 0.5 }
    for _ in 0..steps_per_row {
      var above = 0.0
      for floor in reverse 1..@floors + 1 {
        drift = places[floor] - places[floor - 1] + friction * (speeds[floor] - speeds[floor - 1])
        pulls[floor] = (above - springs[floor] * drift) / masses[floor] - drag * speeds[floor]
        above = springs[floor] * drift
      }

      for floor in 1..=@floors {
        speeds[floor] += pulls[floor] * dt
        places[floor] += speeds[floor] * dt
      }
    }

    for i, floor in @sensors { series[i].push(pulls[floor]) }
  }

  roof = series[series.size - 1]
  hiss = @noise * (math.dot(roof, roof) / F64(count)).sqrt()
  for edit readings in series {
    for edit reading in readings { reading += hiss * rng.normal() }
  }

  series
}

pub fn Tower.csv(self, minutes: Size, seed: Int) -> Text {
  recording = @record(minutes, seed)
  var text = "time,{recording.channels.map(channel => "{channel}").join(",")}\n"
  for i, row in recording.rows {
    text.add("{F64(row.time) / 1e6}")
    for reading in recording.readings.chunk(i, recording.channels.size) {
      text.add(",{Int(1000.0 * reading)}")
    }

    text.add("\n")
  }

  text
}
