import math
import ./channel { Channel }

// A shape that's nearly a mix of others differs from them mostly by noise, so it adds no direction.
const min_novelty = 0.2

// A pattern with less of its movement in a line says nothing about that line.
pub const min_telling_share = 0.1

// Two patterns this close in frequency, as in a square tower, may be found as one.
pub const merging_detuning = 0.03

// What's found is then a mix of their shapes, with at most this much left over.
pub const merging_remainder = 0.5

// A natural way for the tower to sway. `damping` is a share of critical damping. `shape` says how
// far each channel moves. It has length 1, and its overall sign means nothing.
pub data Pattern { hz: F64, damping: F64, shape: List<F64> }

// The modal assurance criterion: 1 for the same shape, and 0 for two with nothing in common.
pub fn Pattern.likeness(self, other: Pattern) -> F64 { math.dot(@shape, other.shape).powi(2) }

// How far apart two frequencies are. For near ones, it's their difference as a share of either.
pub fn Pattern.detuning(self, other: Pattern) -> F64 { (@hz / other.hz).ln().abs() }

// How much of the movement is in one line of sensors, from 0 to 1.
pub fn Pattern.share_in(self, line: Str, channels: [Channel]) -> F64 {
  math.sum_of_pairs(channels, @shape, (it, part) => if it.line == line { part * part } else { 0.0 })
}

// The same pattern, with the sign that's nearer to the other's.
pub fn Pattern.facing(self, other: Pattern) -> Pattern {
  sign = 1.0.copysign(math.dot(@shape, other.shape))
  Pattern { ..self, shape: @shape.map(movement => sign * movement) }
}

// `hz` is the change in the logarithm of the frequency.
pub data Difference { hz: F64, shape: List<F64> }

pub fn Pattern.change_from(self, other: Pattern) -> Difference {
  Difference {
    hz: (@hz / other.hz).ln(),
    shape: List.filled_by(@shape.size, i => @shape[i] - other.shape[i]),
  }
}

// Lists the frequency's change and then the shape's, each divided by its unit.
pub fn Difference.in_units(self, hz: F64, shape: F64) -> List<F64> {
  List.filled_by(1 + @shape.size, i => if i == 0 { @hz / hz } else { @shape[i - 1] / shape })
}

// The length of the part of the shape that no mix of the others' shapes gives, from 0 to 1.
pub fn Pattern.unexplained_by(self, others: [Pattern]) -> F64 {
  var axes = List<List<F64>>()
  for other in others {
    rest = without(other.shape, axes)
    if math.dot(rest, rest) >= min_novelty { axes.push(unit_shape(rest)) }
  }

  rest = without(@shape, axes)
  math.dot(rest, rest).sqrt()
}

// Says that the pattern is a mix of the known ones that have its frequency.
pub fn Pattern.is_among(self, known: [Pattern]) -> Bool {
  @unexplained_by(known.filter(it => it.detuning(self) <= merging_detuning)) <= merging_remainder
}

fn without(shape: [F64], axes: [List<F64>]) -> List<F64> {
  var rest = copy shape
  for axis in axes {
    along = math.dot(rest, axis)
    for i, item in axis { rest[i] -= along * item }
  }

  rest
}

pub fn average(patterns: [Pattern]) -> Pattern {
  require not patterns.is_empty()

  var shape = List.filled(patterns[0].shape.size, 0.0)
  for pattern in patterns {
    sign = 1.0.copysign(math.dot(pattern.shape, shape))
    for i, item in pattern.shape { shape[i] += sign * item }
  }

  Pattern {
    hz: math.sum_of(patterns, pattern => pattern.hz) / F64(patterns.size),
    damping: math.sum_of(patterns, pattern => pattern.damping) / F64(patterns.size),
    shape: unit_shape(shape),
  }
}

// Scales a shape to length 1, with its largest movement positive.
pub fn unit_shape(shape: [F64]) -> List<F64> {
  largest = shape.max_by(item => item.abs()) else panic("a recording has a channel")
  scaled = shape.map(item => item / largest)
  length = math.dot(scaled, scaled).sqrt()
  scaled.map(item => item / length)
}

test "shapes of opposite signs don't cancel in an average" {
  mean = average([
    Pattern { hz: 1.0, damping: 0.01, shape: [0.0, 1.0] },
    Pattern { hz: 2.0, damping: 0.03, shape: [0.0, -1.0] },
  ])

  expect mean == Pattern { hz: 1.5, damping: 0.02, shape: [0.0, 1.0] }
}
