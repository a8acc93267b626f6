// Tall matrices of 48 columns, and their SIMD products. The items are kept in F32, but the products
// are worked out in F64, so that a column with little in it isn't lost beside a large one.

pub const width = 48

const tile_rows = 8
const tile_columns = 16

// This many rows are widened to F64 at a time, which keeps them in the nearest cache.
const band_rows = 4 * tile_rows

// A core takes this many rows at a time. It's fixed, so that sums are the same on any number of
// cores.
const part_rows = 15 * band_rows

pub type Row = [F32; width]
pub type Square = [[F64; width]; width]

pub const zeros: Square = [[0.0; width]; width]

type Wide = [F64; width]
type Band = [Wide; band_rows]

// Each row is in two halves, which stay in registers.
type Tile = [[F64; 8]; 2 * tile_rows]

pub fn rows_by(size: Size, item: fn() -> F32) -> List<Row> {
  var rows = List.filled(size, [F32(0); width])
  for edit row in rows {
    for edit it in row { it = item() }
  }

  rows
}

// Item (i, j) is the dot product of column i of `left` and column j of `right`.
pub fn column_products(left: [Row], right: [Row]) -> Square {
  require left.size == right.size

  products_in_parts(left, right, false)
}

// The same as `column_products(rows, rows)`, which is symmetric.
pub fn gram(rows: [Row]) -> Square {
  var sums = products_in_parts(rows, rows, true)
  for i, row in copy sums[..] {
    for j in i + 1..width { sums[j][i] = row[j] }
  }

  sums
}

fn products_in_parts(left: [Row], right: [Row], is_symmetric: Bool) -> Square {
  var parts = List.filled(left.size.ceil_div(part_rows), zeros), total = zeros
  parts.parallel_each((i, edit sums) => {
    add_products(
      edit sums,
      left.chunk_up_to(i, part_rows),
      right.chunk_up_to(i, part_rows),
      is_symmetric,
    )
  })

  for sums in parts {
    for i, row in sums[..] {
      for k in 0..width { total[i][k] += row[k] }
    }
  }

  total
}

// Tiles that are below the diagonal of a symmetric result are skipped.
simd fn add_products(edit sums: Square, left: [Row], right: [Row], is_symmetric: Bool) {
  var bands = List.filled(if is_symmetric { 1 } else { 2 }, [[0.0; width]; band_rows])
  for start in 0..left.size by band_rows {
    for i, edit band in bands {
      widen(if i == 0 { left[start..] } else { right[start..] }, edit band)
    }

    for side in 0..width by tile_columns {
      for top in 0..(if is_symmetric { side + tile_columns } else { width }) by tile_rows {
        add_tile(edit sums, top, side, bands[0], bands[bands.size - 1])
      }
    }
  }
}

// Replaces the matrix with its product with `mix`.
pub fn multiply(edit rows: [Row], mix: Square) {
  // A triangular matrix's zeros are skipped.
  depths = List.filled_by(width / tile_columns, i => {
    1 + (mix.find_last_where(row => row.chunk(i, tile_columns).any(it => it != 0.0)) else 0)
  })

  rows.parallel_chunks(part_rows, (_, edit part) => multiply_part(edit part, mix, depths))
}

simd fn multiply_part(edit rows: [Row], mix: Square, depths: [Int]) {
  var band: Band = [[0.0; width]; band_rows]
  for start in 0..rows.size by band_rows {
    widen(rows[start..], edit band)
    for top in 0..band_rows by tile_rows {
      for side in 0..width by tile_columns {
        var tile: Tile = [[0.0; 8]; 2 * tile_rows]
        for depth in 0..depths[side / tile_columns] {
          add_outer(edit tile, row => band[top + row][depth], mix[depth], side)
        }

        for row in 0..tile_rows {
          if start + top + row < rows.size {
            edit items = rows[start + top + row]
            for k in 0..8 { items[side + k] = F32(tile[2 * row][k]) }
            for k in 0..8 { items[side + 8 + k] = F32(tile[2 * row + 1][k]) }
          }
        }
      }
    }
  }
}

// Copies the first rows, and pads them with zeros if there are too few.
inline fn widen(rows: [Row], edit band: Band) {
  for i, row in rows.first_items(band_rows) {
    for k in 0..width { band[i][k] = F64(row[k]) }
  }

  for i in min(rows.size, band_rows)..band_rows { band[i] = [0.0; width] }
}

simd fn add_tile(edit sums: Square, top: Size, side: Size, left: [Wide], right: [Wide]) {
  require top + tile_rows <= width, side + tile_columns <= width, left.size == right.size

  var tile: Tile = [[0.0; 8]; 2 * tile_rows]
  for depth in 0..left.size {
    add_outer(edit tile, row => left[depth][top + row], right[depth], side)
  }

  for row in 0..tile_rows {
    edit items = sums[top + row]
    for k in 0..8 { items[side + k] += tile[2 * row][k] }
    for k in 0..8 { items[side + 8 + k] += tile[2 * row + 1][k] }
  }
}

inline fn add_outer(edit tile: Tile, factor_of: fn(Size) -> F64, items: Wide, side: Size) {
  require side + tile_columns <= width

  for row in 0..tile_rows {
    factor = factor_of(row)
    for i in 2 * row..2 * row + 2 {
      for k in 0..8 {
        tile[i][k] = factor.mul_add(items[side + i % 2 * 8 + k], tile[i][k])
      }
    }
  }
}
