// Tall matrices of 48 columns, and their SIMD products. The items are kept in F32, but the products
// are worked out in F64, so that a column with little in it isn't lost beside a large one.

pub const width = 48

const tile_rows = 8
const tile_columns = 16

// This many rows are widened to F64 at a time, which keeps them in the nearest cache.
const band_rows = 4 * tile_rows

pub type Row = [F32; width]
pub type Square = [[F64; width]; width]

pub const zeros: Square = [[0.0; width]; width]

type Band = [[F64; width]; band_rows]
type Tile = [[F64; tile_columns]; tile_rows]

// Item (i, j) is the dot product of column i of `left` and column j of `right`.
pub simd fn column_products(left: [Row], right: [Row]) -> Square {
  require left.size == right.size

  var sums = zeros, first: Band = [[0.0; width]; band_rows], second = copy first
  for start in 0..left.size by band_rows {
    widen(left[start..], edit first)
    widen(right[start..], edit second)
    for top in 0..width by tile_rows {
      for side in 0..width by tile_columns { add_tile(edit sums, top, side, first, second) }
    }
  }

  sums
}

// The same as `column_products(rows, rows)`, which is symmetric.
pub simd fn gram(rows: [Row]) -> Square {
  var sums = zeros, band: Band = [[0.0; width]; band_rows]
  for start in 0..rows.size by band_rows {
    widen(rows[start..], edit band)
    for side in 0..width by tile_columns {
      for top in 0..side + tile_columns by tile_rows { add_tile(edit sums, top, side, band, band) }
    }
  }

  for i in 1..width {
    for j in 0..i { sums[i][j] = sums[j][i] }
  }

  sums
}

// Replaces the matrix with its product with `mix`.
pub simd fn multiply(edit rows: [Row], mix: Square) {
  // A triangular matrix's zeros are skipped.
  var depths = [0; width / tile_columns], band: Band = [[0.0; width]; band_rows]
  for i, edit depth in depths {
    depth = 1 + (mix.find_last_where(row => row.chunk(i, tile_columns).any(it => it != 0.0)) else 0)
  }

  for start in 0..rows.size by band_rows {
    widen(rows[start..], edit band)
    for top in 0..band_rows by tile_rows {
      for side in 0..width by tile_columns {
        var tile: Tile = [[0.0; tile_columns]; tile_rows]
        for depth in 0..depths[side / tile_columns] {
          add_outer(edit tile, row => band[top + row][depth], mix[depth], side)
        }

        for row in 0..tile_rows {
          if start + top + row < rows.size {
            edit items = rows[start + top + row]
            for k in 0..tile_columns { items[side + k] = F32(tile[row][k]) }
          }
        }
      }
    }
  }
}

// Copies the first rows, and pads them with zeros if there are too few.
inline fn widen(rows: [Row], edit band: Band) {
  for i, row in rows.first_items(band_rows) {
    for k in 0..width { band[i][k] = F64(row[k]) }
  }

  for i in min(rows.size, band_rows)..band_rows { band[i] = [0.0; width] }
}

inline fn add_tile(edit sums: Square, top: Size, side: Size, left: Band, right: Band) {
  require top + tile_rows <= width, side + tile_columns <= width

  var tile: Tile = [[0.0; tile_columns]; tile_rows]
  for depth in 0..band_rows {
    add_outer(edit tile, row => left[depth][top + row], right[depth], side)
  }

  for row in 0..tile_rows {
    for k in 0..tile_columns { sums[top + row][side + k] += tile[row][k] }
  }
}

inline fn add_outer(edit tile: Tile, factor_of: fn(Size) -> F64, items: [F64; width], side: Size) {
  require side + tile_columns <= width

  for row in 0..tile_rows {
    factor = factor_of(row)
    for k in 0..tile_columns { tile[row][k] = factor.mul_add(items[side + k], tile[row][k]) }
  }
}
