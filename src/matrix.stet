// Matrices of F32, and the SIMD product that does nearly all of the program's arithmetic.

// A tile of the product takes 12 of AVX2's 16 registers, which leaves room for its operands.
const tile_rows = 6
pub const tile_columns = 16

// The items are stored row by row.
pub data Matrix { rows: Size, columns: Size, items: List<F32> }

// A matrix whose item (row, column) is items[row * row_step + column * column_step]. Its rows may
// overlap, so a recording can stand for all of its delayed copies without being copied.
pub data View { items: [F32], rows: Size, columns: Size, row_step: Size, column_step: Size = 1 }

pub fn Matrix.filled_by(rows: Size, columns: Size, item: fn(Size, Size) -> F32) -> Matrix {
  var items = List<F32>()
  items.reserve(rows * columns)
  for row in 0..rows {
    for column in 0..columns { items.push(item(row, column)) }
  }

  Matrix { rows, columns, items }
}

pub fn Matrix.at(self, row: Size, column: Size) -> F32 { @items[row * @columns + column] }

pub fn Matrix.view(self) -> View {
  View { items: @items, rows: @rows, columns: @columns, row_step: @columns }
}

pub fn View.transposed(self) -> View {
  View {
    items: @items,
    rows: @columns,
    columns: @rows,
    row_step: @column_step,
    column_step: @row_step,
  }
}

// The rows of `right` are loaded as vectors, so each has to be contiguous and fill whole tiles.
pub simd fn product(left: View, right: View) -> Matrix {
  require left.columns == right.rows
  require right.column_step == 1, right.columns % tile_columns == 0

  var items = List.filled(left.rows * right.columns, F32(0))
  for top in 0..left.rows by tile_rows {
    band = pack_band(left, top)
    for first in 0..right.columns by tile_columns {
      tile = product_tile(band, right, first)
      for row in 0..tile_rows {
        if top + row < left.rows {
          start = (top + row) * right.columns + first
          edit lanes = items[start..start + tile_columns]
          for k in 0..tile_columns { lanes[k] = tile[row][k] }
        }
      }
    }
  }

  Matrix { rows: left.rows, columns: right.columns, items }
}

// Copies one tile's worth of rows, column by column, which is the order that the product reads them
// in. Rows below the bottom of the matrix are zeros.
fn pack_band(left: View, top: Size) -> List<[F32; tile_rows]> {
  var band = List.filled(left.columns, [F32(0); tile_rows])
  for column, edit factors in band {
    for row in 0..min(tile_rows, left.rows - top) {
      factors[row] = left.items[(top + row) * left.row_step + column * left.column_step]
    }
  }

  band
}

inline fn product_tile(
  band: [[F32; tile_rows]],
  right: View,
  first: Size,
) -> [[F32; tile_columns]; tile_rows] {
  var sums = [[F32(0); tile_columns]; tile_rows], at = first
  for factors in band {
    lanes = right.items[at..at + tile_columns]
    for row in 0..tile_rows {
      for k in 0..tile_columns { sums[row][k] = factors[row].mul_add(lanes[k], sums[row][k]) }
    }

    at += right.row_step
  }

  sums
}
