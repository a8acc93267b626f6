// The largest singular values of a matrix and their left vectors, by subspace iteration.
import math
import random
import ./matrix { Matrix, View }

pub const count = 3 * matrix.tile_columns

// Each round trip through the matrix shrinks what's left of the smaller singular vectors.
const round_trips = 2

// The products are in F32, so there's no use in making vectors more orthogonal than this.
const max_cosine = 1e-7
const max_sweeps = 100

// The vector has length 1, unless the value is 0.
pub data Singular { value: F64, vector: List<F64> }

// Returns `count` of them, largest first. The last few are rough if the values level off there.
pub fn leading(source: Matrix) -> List<Singular> {
  require source.rows >= count, source.columns >= count

  var rng = random.new(1)  // The seed is fixed, so the same recording gives the same report.
  start = Matrix.filled_by(source.columns, count, (_, _) => F32(rng.normal()))
  var left = decompose(matrix.product(source.view(), start.view()))
  for _ in 0..round_trips {
    right = apply(source.view().transposed(), left)
    left = apply(source.view(), right)
  }

  left
}

fn apply(source: View, basis: [Singular]) -> List<Singular> {
  columns = Matrix.filled_by(source.columns, count, (row, column) => F32(basis[column].vector[row]))
  decompose(matrix.product(source, columns.view()))
}

// One-sided Jacobi: rotates pairs of columns until all are orthogonal.
fn decompose(tall: Matrix) -> List<Singular> {
  var columns = List.filled_by(tall.columns, column => {
    List.filled_by(tall.rows, row => F64(tall.at(row, column)))
  })

  // A column whose square is this small is only rounding, and has no direction of its own.
  negligible = math.sum_of(columns, column => math.dot(column, column)) * F64.epsilon()
  var sweeps = 0
  while sweep(edit columns, negligible) {
    sweeps += 1
    if sweeps > max_sweeps { panic("Jacobi rotations converge in a few sweeps") }
  }

  var singulars = columns.map(column => {
    square = math.dot(column, column)
    if square <= negligible { return Singular { value: 0.0, vector: column.map(_ => 0.0) } }
    Singular { value: square.sqrt(), vector: column.map(item => item / square.sqrt()) }
  })

  singulars.sort_by(singular => -singular.value)
  singulars
}

// Returns true if it rotated any pair.
fn sweep(edit columns: [List<F64>], negligible: F64) -> Bool {
  var squares = columns.map(column => math.dot(column, column)), has_rotated = false
  for j in 1..columns.size {
    for i in 0..j {
      overlap = math.dot(columns[i], columns[j])
      if min(squares[i], squares[j]) <= negligible { continue }
      if overlap.abs() <= max_cosine * (squares[i] * squares[j]).sqrt() { continue }

      ratio = (squares[j] - squares[i]) / (2.0 * overlap)
      tangent = 1.0.copysign(ratio) / (ratio.abs() + ratio.hypot(1.0))
      columns.edit_two(i, j, (edit first, edit second) => rotate(edit first, edit second, tangent))
      squares[i] -= tangent * overlap
      squares[j] += tangent * overlap
      has_rotated = true
    }
  }

  has_rotated
}

simd fn rotate(edit first: [F64], edit second: [F64], tangent: F64) {
  require first.size == second.size

  cosine = 1.0 / tangent.hypot(1.0)
  sine = cosine * tangent
  for k in 0..first.size {
    (first[k], second[k]) =
      (cosine * first[k] - sine * second[k], sine * first[k] + cosine * second[k])
  }
}
