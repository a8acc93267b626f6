// Reflects a small real matrix until it's nearly triangular, by Francis's double-shift QR
// algorithm. That's most of the work of finding its eigenvalues, and it takes no complex numbers.
import ./matrix { Square, width }

// A reflection mixes three rows, and may reach one past the last.
pub const max_size = width - 1

// The iteration stops at a block that takes more steps than this, and leaves it to the caller.
const max_steps = 20

// The original matrix is always axes^T * items * axes. Below the diagonal, only the items next to
// it aren't zero, and seldom two of those in a row.
pub data Reduced { size: Size, items: Square, axes: Square }

// Items no larger than `negligible` next to the diagonal are taken as zero.
pub simd fn Reduced.reduce(edit self, negligible: F64) {
  require @size <= max_size

  for column in 0..@size {
    var last = @size - 1
    while last > column + 1 {
      first = max(last - 2, column + 1)
      @clear(first, column, @size)
      last = first
    }
  }

  var end = @size, steps = 0
  while end > 2 {
    var first = end - 1
    while first > 0 and @items[first][first - 1].abs() > negligible { first -= 1 }
    if first > 0 { @items[first][first - 1] = 0.0 }
    if end - first <= 2 or steps == max_steps {
      (end, steps) = (first, 0)
    } else {
      @chase(first, end)
      steps += 1
    }
  }
}

// One step on the block first..end, with the eigenvalues of its last two rows as the shifts.
inline fn Reduced.chase(edit self, first: Size, end: Size) {
  (a, b) = (@items[end - 2][end - 2], @items[end - 2][end - 1])
  (c, d) = (@items[end - 1][end - 2], @items[end - 1][end - 1])
  (corner, below) = (@items[first][first], @items[first + 1][first])
  x = (corner - a) * (corner - d) - b * c + @items[first][first + 1] * below
  y = below * (corner + @items[first + 1][first + 1] - a - d)
  @reflect(first, x, y, below * @items[first + 2][first + 1], min(first + 4, end))
  for row in first + 1..end - 1 { @clear(row, row - 1, min(row + 4, end)) }
}

// Makes a column zero in the two rows after `at`.
inline fn Reduced.clear(edit self, at: Size, column: Size, rows: Size) {
  @reflect(at, @items[at][column], @items[at + 1][column], @items[at + 2][column], rows)
  (@items[at + 1][column], @items[at + 2][column]) = (0.0, 0.0)
}

// Applies the reflection that turns (x, y, z) into (r, 0, 0) to the three rows and columns from
// `at`. Those columns are zero after the first `rows` rows.
inline fn Reduced.reflect(edit self, at: Size, x: F64, y: F64, z: F64, rows: Size) {
  require at + 3 <= width, rows <= width

  if y * y + z * z < F64.smallest_normal() { return }
  length = (x * x + y * y + z * z).sqrt().copysign(x)
  (scale, second, third) = ((x + length) / length, y / (x + length), z / (x + length))
  reflect_rows(edit @items[at..at + 3], @size, scale, second, third)
  reflect_rows(edit @axes[at..at + 3], @size, scale, second, third)
  for edit row in @items[..rows] {
    along = scale * third.mul_add(row[at + 2], second.mul_add(row[at + 1], row[at]))
    row[at] -= along
    row[at + 1] -= along * second
    row[at + 2] -= along * third
  }
}

// Only the columns before `end` have anything in them.
inline fn reflect_rows(edit rows: [[F64; width]], end: Size, scale: F64, second: F64, third: F64) {
  require rows.size == 3, end <= width

  for part in 0..(end + 7) / 8 {
    var along = [0.0; 8]
    at = 8 * part
    for k in 0..8 { along[k] = second.mul_add(rows[1][at + k], rows[0][at + k]) }
    for k in 0..8 { along[k] = scale * third.mul_add(rows[2][at + k], along[k]) }
    for k in 0..8 { rows[0][at + k] -= along[k] }
    for k in 0..8 { rows[1][at + k] -= along[k] * second }
    for k in 0..8 { rows[2][at + k] -= along[k] * third }
  }
}
