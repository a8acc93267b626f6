// A model of a tower in one direction: floors that are joined by springs, on ground that's still.
import ./pattern { Pattern }

// The search for a frequency ends when it's known to this share.
const precision = 1e-12
const max_tries = 100

// `mass` is that of the floor on top of the story. `flexibility` is how far the story bends under a
// unit of shear, in units that make a frequency come out in hertz.
pub data Story { mass: F64, flexibility: F64 }

// The stories go from the bottom up. `sensors` has the positions of those with a sensor on top.
pub data Frame { stories: List<Story>, sensors: List<Size> }

// A vector holds one number of each of this many patterns, which are worked out side by side.
pub const lanes = 8

pub type Lanes = [F64; lanes]

// Some patterns' frequencies, and their shapes, which have an item for each sensor.
pub data Sways { hz: Lanes, shape: List<Lanes> }

// `slower` counts the patterns that are slower than the shaking. `correction` is what to add to the
// square of its frequency, to come nearer to a pattern's.
data Shaking { slower: Lanes, correction: Lanes }

// The pattern that has `rank` slower ones, as the sensors see it. Its sign is the one that moves
// the lowest story forward, so a small change to the frame never flips it. `near_hz` is a guess.
pub fn Frame.pattern(self, rank: Size, near_hz: F64) -> Pattern { @patterns([(rank, near_hz)])[0] }

// The same for each of several ranks and guesses.
pub fn Frame.patterns(self, wanted: [(Size, F64)]) -> List<Pattern> {
  require wanted.all(it => it.0 < @stories.size)

  var found = List<Pattern>()
  for part in wanted.chunks(lanes) {
    sways = @sways(in_lanes(part, it => F64(it.0)), in_lanes(part, it => it.1))
    for k in 0..part.size {
      found.push(Pattern { hz: sways.hz[k], damping: 0.0, shape: sways.shape.map(it => it[k]) })
    }
  }

  found
}

// Spare lanes repeat the last item, so they take no longer than it does.
pub inline fn in_lanes<T>(items: [T], value_of: fn(T) -> F64) -> Lanes {
  require 1 <= items.size <= lanes

  var values = [0.0; lanes]
  for k in 0..lanes { values[k] = value_of(items[min(k, items.size - 1)]) }
  values
}

// A lane that has found its pattern stays at that frequency while the others go on.
pub simd fn Frame.sways(self, ranks: Lanes, near_hz: Lanes) -> Sways {
  var movements = List.filled(@stories.size, [0.0; lanes])
  var low = [0.0; lanes], high = [F64.infinity(); lanes], square = [0.0; lanes]
  for k in 0..lanes { square[k] = near_hz[k] * near_hz[k] }
  for _ in 0..max_tries {
    Shaking { slower, correction } = @shake(square, edit movements)
    var searching = 0
    for k in 0..lanes {
      high[k] = if slower[k] > ranks[k] { square[k] } else { high[k] }
      low[k] = if slower[k] > ranks[k] { low[k] } else { square[k] }

      // The correction may lead to another pattern, and then it's safer to halve the range.
      is_toward = slower[k] == if correction[k] > 0.0 { ranks[k] } else { ranks[k] + 1.0 }
      enough = precision * square[k]
      is_found = (is_toward & (correction[k].abs() < enough)) | (high[k] - low[k] < enough)
      corrected = square[k] + correction[k]
      is_safe = is_toward & (low[k] < corrected) & (corrected < high[k])
      next = if is_safe { corrected } else { min((low[k] + high[k]) / 2.0, 2.0 * square[k]) }
      square[k] = if is_found { square[k] } else { next }
      searching |= if is_found { 0 } else { 1 }
    }

    if searching == 0 { break }
  }

  var shape = @sensors.map(position => movements[position]), scale = [0.0; lanes]
  for movement in shape {
    for k in 0..lanes { scale[k] += movement[k] * movement[k] }
  }

  for k in 0..lanes {
    (scale[k], square[k]) = (1.0 / scale[k].sqrt(), square[k].sqrt())
  }

  for edit movement in shape {
    for k in 0..lanes { movement[k] *= scale[k] }
  }

  Sways { hz: square, shape }
}

// Holzer's method: going up from the ground, each floor's inertia takes some of the shear. At a
// pattern's frequency, none is left above the roof.
inline fn Frame.shake(self, square_hz: Lanes, edit movements: [Lanes]) -> Shaking {
  require movements.size == @stories.size

  var shear = [1.0; lanes], movement = [0.0; lanes], inertia = [0.0; lanes], slower = [0.0; lanes]
  for i, story in @stories {
    for k in 0..lanes {
      below = movement[k]
      movement[k] = story.flexibility.mul_add(shear[k], below)
      slower[k] += if (movement[k] < 0.0) != (below < 0.0) { 1.0 } else { 0.0 }
      shear[k] = (square_hz[k] * -story.mass).mul_add(movement[k], shear[k])
      inertia[k] += story.mass * movement[k] * movement[k]
    }

    movements[i] = movement
  }

  var correction = [0.0; lanes]
  for k in 0..lanes {
    slower[k] += if shear[k] * movement[k] < 0.0 { 1.0 } else { 0.0 }
    correction[k] = shear[k] * movement[k] / inertia[k]
  }

  Shaking { slower, correction }
}
