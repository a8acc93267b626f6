// Eigenvalues and eigenvectors of a small real matrix that needn't be symmetric, by the shifted QR
// algorithm. It's begun in real numbers, and finished in complex ones.
import math
import ./complex { Complex }
import ./matrix
import ./triangle { Reduced }

const zero = Complex { re: 0.0 }
const one = Complex { re: 1.0 }
const max_steps = 300
const steps_between_nudges = 10

// The vector has length 1.
pub data Eigenpair { value: Complex, vector: List<Complex> }

// The original matrix is always basis * items * basis^H. Both are stored row by row.
type Schur { size: Size, items: List<Complex>, basis: List<Complex> }

// A unitary mix of two neighboring rows or columns, the first of which is `at`.
data Rotation { at: Size, cosine: Complex, sine: Complex }

// Returns the pairs whose values are wanted, or none if the iteration doesn't settle.
pub fn eigenpairs(rows: [List<F64>], is_wanted: fn(Complex) -> Bool) -> List<Eigenpair>? {
  require rows.size <= triangle.max_size

  size = rows.size
  var real = Reduced { size, items: matrix.zeros, axes: matrix.zeros }
  for i, row in rows {
    real.items[i][..size].copy_from(row)
    real.axes[i][i] = 1.0
  }

  total = math.sum_of(rows, row => math.dot(row, row)).sqrt()
  negligible = max(F64.epsilon() * total, F64.smallest_normal())
  real.reduce(negligible)

  var schur = Schur {
    size,
    items: List.filled(size * size, zero),
    basis: List.filled(size * size, zero),
  }

  for i in 0..size {
    for j in 0..size {
      schur.items[i * size + j].re = real.items[i][j]
      schur.basis[i * size + j].re = real.axes[j][i]
    }
  }

  for last in reverse 1..size {
    if not schur.split_off(last, negligible) { return none }
  }

  var pairs = List<Eigenpair>()
  for k in 0..size {
    if is_wanted(schur.at(k, k)) { pairs.push(schur.eigenpair(k, negligible)) }
  }

  pairs
}

fn length(vector: [Complex]) -> F64 { math.sum_of(vector, item => item.norm()).sqrt() }

fn Schur.at(self, row: Size, column: Size) -> Complex { @items[row * @size + column] }

// The rotation that turns (keep, clear) into (r, 0).
fn Rotation.clearing(at: Size, keep: Complex, clear: Complex) -> Rotation {
  radius = (keep.norm() + clear.norm()).sqrt()
  if radius == 0.0 { return Rotation { at, cosine: one, sine: zero } }
  Rotation { at, cosine: keep / radius, sine: clear / radius }
}

fn Schur.rotate(edit self, rotation: Rotation) {
  Rotation { at, cosine, sine } = rotation
  for upper in at * @size..(at + 1) * @size {
    (a, b) = (@items[upper], @items[upper + @size])
    @items[upper] = cosine.conjugate() * a + sine.conjugate() * b
    @items[upper + @size] = cosine * b - sine * a
  }

  rotate_columns(edit @items, @size, rotation)
  rotate_columns(edit @basis, @size, rotation)
}

fn rotate_columns(edit items: [Complex], size: Size, rotation: Rotation) {
  Rotation { at, cosine, sine } = rotation
  for row in 0..size {
    left = row * size + at
    (a, b) = (items[left], items[left + 1])
    items[left] = cosine * a + sine * b
    items[left + 1] = cosine.conjugate() * b - sine.conjugate() * a
  }
}

// Makes an item zero, by rotating its row with the one above.
fn Schur.clear(edit self, row: Size, column: Size) {
  @rotate(Rotation.clearing(row - 1, @at(row - 1, column), @at(row, column)))
  @items[row * @size + column] = zero
}

// Takes QR steps until row `last` has nothing left of its diagonal. Returns false if it gives up.
fn Schur.split_off(edit self, last: Size, negligible: F64) -> Bool {
  for step in 0..max_steps {
    var first = last
    while first > 0 and @at(first, first - 1).abs() > negligible { first -= 1 }
    if first > 0 { @items[first * @size + first - 1] = zero }
    if first == last { return true }

    // A matrix such as a rotation of the axes would otherwise cycle forever.
    is_stalled = (step + 1) % steps_between_nudges == 0
    nudge = if is_stalled { Complex.polar(@at(last, last - 1).abs(), F64(step)) } else { zero }
    shift = @wilkinson_shift(last) + nudge
    @rotate(Rotation.clearing(first, @at(first, first) - shift, @at(first + 1, first)))
    for row in first + 2..=last { @clear(row, row - 2) }
  }

  false
}

// The eigenvalue of the 2 by 2 block that ends at `last` that's nearer to its last item.
fn Schur.wilkinson_shift(self, last: Size) -> Complex {
  half = (@at(last - 1, last - 1) - @at(last, last)) / 2.0
  root = (half * half + @at(last - 1, last) * @at(last, last - 1)).sqrt()
  @at(last, last)
    + if (half + root).norm() < (half - root).norm() { half + root } else { half - root }
}

// Solves the triangular matrix from row k upward, and then goes back to the original axes.
fn Schur.eigenpair(self, k: Size, negligible: F64) -> Eigenpair {
  value = @at(k, k)
  var solved = List.filled(k + 1, one)
  for row in reverse 0..k {
    var sum = zero
    for column in row + 1..=k { sum += @at(row, column) * solved[column] }

    // A repeated eigenvalue would divide by zero, so it's treated as a rounding error apart.
    distance = value - @at(row, row)
    solved[row] = if distance.abs() > negligible { sum / distance } else { sum / negligible }
  }

  vector = List.filled_by(@size, row => {
    var sum = zero
    for column, weight in solved { sum += @basis[row * @size + column] * weight }
    sum
  })

  scale = length(vector)
  Eigenpair { value, vector: vector.map(item => item / scale) }
}
