// A model of a tower in one direction: floors that are joined by springs, on ground that's still.
import math
import ./pattern { Pattern }

// The search for a frequency ends when it's known to this share.
const precision = 1e-12
const max_tries = 100

// `mass` is that of the floor on top of the story. `flexibility` is how far the story bends under a
// unit of shear, in units that make a frequency come out in hertz.
pub data Story { mass: F64, flexibility: F64 }

// The stories go from the bottom up. `sensors` has the positions of those with a sensor on top.
pub data Frame { stories: List<Story>, sensors: List<Size> }

// `slower` counts the patterns that are slower than the shaking. `correction` is what to add to the
// square of its frequency, to come nearer to a pattern's.
data Shaking { slower: Size, correction: F64 }

// The pattern that has `rank` slower ones, as the sensors see it. Its sign is the one that moves
// the lowest story forward, so a small change to the frame never flips it. `near_hz` is a guess.
pub fn Frame.pattern(self, rank: Size, near_hz: F64) -> Pattern {
  require rank < @stories.size

  var movements = List.filled(@stories.size, 0.0)
  var low = 0.0, high = F64.infinity(), square = near_hz * near_hz
  for _ in 0..max_tries {
    Shaking { slower, correction } = @shake(square, edit movements)
    if slower > rank { high = square } else { low = square }

    // The correction may lead to another pattern, and then it's safer to halve the range.
    is_toward = slower == if correction > 0.0 { rank } else { rank + 1 }
    if is_toward and correction.abs() < precision * square { break }
    if high - low < precision * square { break }
    square = if is_toward and low < square + correction < high {
      square + correction
    } else {
      min((low + high) / 2.0, 2.0 * square)
    }
  }

  shape = @sensors.map(position => movements[position])
  length = math.dot(shape, shape).sqrt()
  Pattern { hz: square.sqrt(), damping: 0.0, shape: shape.map(movement => movement / length) }
}

// Holzer's method: going up from the ground, each floor's inertia takes some of the shear. At a
// pattern's frequency, none is left above the roof.
fn Frame.shake(self, square_hz: F64, edit movements: [F64]) -> Shaking {
  var shear = 1.0, movement = 0.0, inertia = 0.0, slower: Size = 0
  for i, story in @stories {
    below = movement
    movement += story.flexibility * shear
    if (movement < 0.0) != (below < 0.0) { slower += 1 }
    shear -= square_hz * story.mass * movement
    inertia += story.mass * movement * movement
    movements[i] = movement
  }

  if shear * movement < 0.0 { slower += 1 }
  Shaking { slower, correction: shear * movement / inertia }
}
