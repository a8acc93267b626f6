// The largest singular values of a matrix and their left vectors, by subspace iteration.
import math
import random
import ./matrix { Row, Square }

pub const count = matrix.width

// Each round trip through the matrix shrinks what's left of the smaller singular vectors.
const round_trips = 2

// The products are in F32, so there's no use in making vectors more orthogonal than this.
const max_cosine = 1e-7
const max_sweeps = 100

// `values` are the largest first, and `vectors` has a column for each. A column has length 1,
// unless its value is 0.
pub data Basis { values: List<F64>, vectors: List<Row> }

data Singular { value: F64, vector: List<F64> }

// A tall matrix times `inverse` has orthonormal columns, and those times `triangle` give it back.
// Both have zeros for a column that has no direction of its own.
data Factors { triangle: Square, inverse: Square }

// Where the iteration starts. The seed is fixed, so the same recording gives the same report.
pub fn random_start(size: Size) -> List<Row> {
  var rng = random.new(1)
  matrix.rows_by(size, () => F32(rng.normal()))
}

// Returns `count` of them. The last few are rough if the values level off there. `apply` replaces
// rows with their product with the matrix, or with its transpose if it's passed true.
pub fn leading(take start: List<Row>, apply: fn(edit List<Row>, Bool)) -> Basis {
  require start.size >= count

  apply(edit start, false)
  for step in 0..2 * round_trips {
    matrix.multiply(edit start, factors_of(start).inverse)
    apply(edit start, step % 2 == 0)
  }

  // The small triangle has the tall matrix's values, and its vectors say how to mix the columns.
  Factors { triangle, inverse } = factors_of(start)
  singulars = decompose(List.filled_by(count, column => triangle.map(row => row[column])))
  var mix = matrix.zeros
  for i, edit row in mix {
    for j, singular in singulars { row[j] = math.dot(inverse[i], singular.vector) }
  }

  matrix.multiply(edit start, mix)
  Basis { values: singulars.map(it => it.value), vectors: start }
}

// Cholesky's method, on the products of the columns.
fn factors_of(tall: [Row]) -> Factors {
  var factors = Factors { triangle: matrix.gram(tall), inverse: matrix.zeros }
  factor(edit factors.triangle, edit factors.inverse)
  factors
}

simd fn factor(edit triangle: [[F64; count]], edit inverse: [[F64; count]]) {
  require triangle.size <= count, inverse.size == triangle.size

  var total = 0.0
  for i, row in triangle { total += row[i] }

  for i in 0..triangle.size {
    pivot = triangle[i][i]
    inverse[i][i] = if pivot > total * F64.epsilon() { 1.0 / pivot.sqrt() } else { 0.0 }
    triangle[i][..i].fill(0.0)
    for edit item in triangle[i] { item *= inverse[i][i] }
    row = copy triangle[i]
    for below in i + 1..triangle.size { subtract(edit triangle[below], row[below], row) }
  }

  for i in reverse 0..triangle.size {
    var row = inverse[i]
    for below in i + 1..triangle.size {
      subtract(edit row, triangle[i][below] * inverse[i][i], inverse[below])
    }

    inverse[i] = row
  }
}

inline fn subtract(edit row: [F64; count], times: F64, other: [F64; count]) {
  for k in 0..count { row[k] -= times * other[k] }
}

// One-sided Jacobi: rotates pairs of columns until all are orthogonal.
fn decompose(take columns: List<List<F64>>) -> List<Singular> {
  // A column whose square is this small is only rounding, and has no direction of its own.
  negligible = math.sum_of(columns, column => math.dot(column, column)) * F64.epsilon()
  var sweeps = 0
  while sweep(edit columns, negligible) {
    sweeps += 1
    if sweeps > max_sweeps { panic("Jacobi rotations converge in a few sweeps") }
  }

  var singulars = columns.map(column => {
    square = math.dot(column, column)
    if square <= negligible { return Singular { value: 0.0, vector: column.map(_ => 0.0) } }
    Singular { value: square.sqrt(), vector: column.map(item => item / square.sqrt()) }
  })

  singulars.sort_by(singular => -singular.value)
  singulars
}

// Returns true if it rotated any pair.
fn sweep(edit columns: [List<F64>], negligible: F64) -> Bool {
  var squares = columns.map(column => math.dot(column, column)), has_rotated = false
  for j in 1..columns.size {
    for i in 0..j {
      overlap = math.dot(columns[i], columns[j])
      if min(squares[i], squares[j]) <= negligible { continue }
      if overlap.abs() <= max_cosine * (squares[i] * squares[j]).sqrt() { continue }

      ratio = (squares[j] - squares[i]) / (2.0 * overlap)
      tangent = 1.0.copysign(ratio) / (ratio.abs() + ratio.hypot(1.0))
      columns.edit_two(i, j, (edit first, edit second) => rotate(edit first, edit second, tangent))
      squares[i] -= tangent * overlap
      squares[j] += tangent * overlap
      has_rotated = true
    }
  }

  has_rotated
}

simd fn rotate(edit first: [F64], edit second: [F64], tangent: F64) {
  require first.size == second.size

  cosine = 1.0 / tangent.hypot(1.0)
  sine = cosine * tangent
  for k in 0..first.size {
    (first[k], second[k]) =
      (cosine * first[k] - sine * second[k], sine * first[k] + cosine * second[k])
  }
}
