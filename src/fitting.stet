// Finds the numbers that make a model fit best, by least squares.
import math

const max_steps = 30

// A slope is worked out from a change this small.
const nudge = 1e-6

// A step that takes less than this off the misfit is the last.
const min_gain = 0.01

// With this much caution a step is too short to matter, so none is left that goes downhill.
const max_caution = 1e4

// `misfit` is the sum of the squares of the errors that the values leave.
pub data Fit { values: List<F64>, misfit: F64 }

// Goes downhill from `start`, by Levenberg and Marquardt's method. `errors_of` always returns as
// many errors, each in units of its own noise. A step that makes one of them NaN isn't taken.
pub fn least_squares(start: [F64], errors_of: fn([F64]) -> List<F64>) -> Fit {
  var values = copy start, errors = errors_of(start), caution = 1e-3
  for _ in 0..max_steps {
    slopes = List.filled_by(values.size, i => {
      var nudged = copy values
      nudged[i] += nudge
      moved = errors_of(nudged)
      List.filled_by(errors.size, k => (moved[k] - errors[k]) / nudge)
    })

    before = math.dot(errors, errors)
    while caution < max_caution {
      if step(values, errors, slopes, caution) is some(tried) {
        left = errors_of(tried)
        if math.dot(left, left) <= before {
          values = tried
          errors = left
          caution /= 10.0
          break
        }
      }

      caution = max(10.0 * caution, 0.01)
    }

    if not (before - math.dot(errors, errors) >= min_gain) { break }
  }

  Fit { values, misfit: math.dot(errors, errors) }
}

// With more caution, the step is shorter and closer to straight downhill. The small constant keeps
// a value that has no effect where it is.
fn step(values: [F64], errors: [F64], slopes: [List<F64>], caution: F64) -> List<F64>? {
  var gram = slopes.map(row => slopes.map(column => math.dot(row, column)))
  for i, edit row in gram { row[i] += caution * row[i] + 1e-6 }
  moves = try solve(gram, slopes.map(row => List.filled(1, math.dot(row, errors))))
  List.filled_by(values.size, i => values[i] - moves[i][0])
}

// Solves gram * x = right by Gauss-Jordan elimination. A Gram matrix needs no pivoting.
pub simd fn solve(take gram: List<List<F64>>, take right: List<List<F64>>) -> List<List<F64>>? {
  for k in 0..gram.size {
    pivot = gram[k][k]
    if pivot < 1e-9 { return none }
    for edit item in gram[k] { item /= pivot }
    for edit item in right[k] { item /= pivot }
    for row in 0..gram.size {
      if row == k { continue }
      factor = gram[row][k]
      gram.edit_two(
        row,
        k,
        (edit target, edit source) => subtract(edit target[k..], factor, source[k..]),
      )
      right.edit_two(row, k, (edit target, edit source) => subtract(edit target, factor, source))
    }
  }

  right
}

inline fn subtract(edit row: [F64], factor: F64, other: [F64]) {
  require row.size == other.size

  for i, edit item in row { item -= factor * other[i] }
}
