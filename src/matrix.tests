import random

type Side = Int where 0 <= it <= 20
type Tiles = Int where 0 <= it <= 3

fn random_matrix(edit rng: random.Rng, rows: Size, columns: Size) -> Matrix {
  Matrix.filled_by(rows, columns, (_, _) => F32(rng.normal()))
}

test "the product matches a plain one" (rows: Side, depth: Side, tiles: Tiles, seed: u16) {
  var rng = random.new(seed)
  left = random_matrix(edit rng, rows, depth)
  right = random_matrix(edit rng, depth, tiles * tile_columns)
  flipped = Matrix.filled_by(depth, rows, (row, column) => left.at(column, row))

  result = product(left.view(), right.view())
  expect result.rows == rows and result.columns == right.columns
  expect product(flipped.view().transposed(), right.view()) == result
  for row in 0..rows {
    for column in 0..right.columns {
      var plain = 0.0
      for k in 0..depth { plain += F64(left.at(row, k)) * F64(right.at(k, column)) }
      expect (F64(result.at(row, column)) - plain).abs() <= 1e-4
    }
  }
}

test "rows may overlap" {
  ramp = List.filled_by(17, i => F32(i))
  ones = Matrix.filled_by(1, 2, (_, _) => 1.0)
  result = product(ones.view(), View { items: ramp, rows: 2, columns: 16, row_step: 1 })
  expect result.items == List.filled_by(16, i => F32(2 * i + 1))
}
