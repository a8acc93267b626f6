import math
import random
import ./tower { Tower }

fn frame_of(tower: Tower) -> Frame {
  springs = tower.springs(tower.lines[0].1)
  Frame {
    stories: springs[1..].map(spring => Story {
      mass: 1.0,
      flexibility: math.tau.powi(2) / spring,
    }),
    sensors: tower.sensors.map(floor => Size(floor - 1)),
  }
}

test "an even tower has all the textbook's patterns, however poor the guess" {
  tower = Tower {}
  rank = each(0..12)
  found = frame_of(tower).pattern(rank, each(0.001, 2.0, 1000.0))
  expect (found.hz / tower.exact_hz(0.55, rank + 1) - 1.0).abs() < 1e-9

  shape = tower.sensors.map(floor => tower.exact_shape(rank + 1, floor))
  expect (math.dot(found.shape, shape) / math.dot(shape, shape).sqrt() - 1.0).abs() < 1e-9
}

test "a tapered tower with a weak story has the patterns that Stodola's iteration finds" {
  tower = Tower { taper: 3.0, damage: [(each(1, 7, 12), each(0.1, 0.6))] }
  for rank, exact in tower.exact_patterns(4) {
    found = frame_of(tower).pattern(rank, 1.0)
    expect found.detuning(exact) < 1e-6 and found.likeness(exact) > 1.0 - 1e-6
  }
}

test "a floor that's four times as heavy sways half as fast" {
  frame = Frame { stories: [Story { mass: 4.0, flexibility: 1.0 }], sensors: [0] }
  expect (frame.pattern(0, 3.0).hz - 0.5).abs() < 1e-9
}

// The plain version finds one pattern at a time.
fn Frame.plain_pattern(self, rank: Size, near_hz: F64) -> Pattern {
  var movements = List.filled(@stories.size, 0.0)
  var low = 0.0, high = F64.infinity(), square = near_hz * near_hz
  for _ in 0..max_tries {
    (slower, correction) = @plain_shake(square, edit movements)
    if slower > rank { high = square } else { low = square }

    is_toward = slower == if correction > 0.0 { rank } else { rank + 1 }
    if is_toward and correction.abs() < precision * square { break }
    if high - low < precision * square { break }
    square = if is_toward and low < square + correction < high {
      square + correction
    } else {
      min((low + high) / 2.0, 2.0 * square)
    }
  }

  shape = @sensors.map(position => movements[position])
  length = math.dot(shape, shape).sqrt()
  Pattern { hz: square.sqrt(), damping: 0.0, shape: shape.map(movement => movement / length) }
}

fn Frame.plain_shake(self, square_hz: F64, edit movements: [F64]) -> (Size, F64) {
  var shear = 1.0, movement = 0.0, inertia = 0.0, slower: Size = 0
  for i, story in @stories {
    below = movement
    movement += story.flexibility * shear
    if (movement < 0.0) != (below < 0.0) { slower += 1 }
    shear -= square_hz * story.mass * movement
    inertia += story.mass * movement * movement
    movements[i] = movement
  }

  if shear * movement < 0.0 { slower += 1 }
  (slower, shear * movement / inertia)
}

test "patterns that are found side by side are the plain version's" (seed: u16) {
  var rng = random.new(seed)
  stories =
    List.filled_by(12, _ => Story { mass: 1.0 + rng.float(), flexibility: 1.0 + rng.float() })
  frame = Frame { stories, sensors: [0, 4, 11] }
  wanted = List.filled_by(1 + Int(seed) % 11, _ => (Size(rng.below(9)), (3.0 * rng.normal()).exp()))
  found = frame.patterns(wanted)
  expect found.size == wanted.size
  for i, (rank, near_hz) in wanted {
    plain = frame.plain_pattern(rank, near_hz)
    expect found[i].detuning(plain) < 1e-11 and math.dot(found[i].shape, plain.shape) > 1.0 - 1e-11
  }
}
