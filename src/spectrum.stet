// Matrices of signals, kept as one complex matrix for each frequency. Correlating two of them at
// all delays then takes one small SIMD matrix product for each frequency.
import parallel
import ./fourier { Wave, lanes }

const tile_rows = 4

// The items are stored row by row, and each row is padded to a whole number of waves.
pub data Matrix { rows: Size, columns: Size, waves: List<Wave> }

// The signals have twice as many samples as there are matrices.
pub type Spectrum = List<Matrix>

pub fn zeros(frequencies: Size, rows: Size, columns: Size) -> Spectrum {
  parallel.filled_by(frequencies, _ => {
    Matrix { rows, columns, waves: List.filled(rows * columns.ceil_div(lanes), Wave {}) }
  })
}

// Makes the transforms of a matrix of signals, one after another and row by row. `fill` gets a row
// and the first of 16 columns, and writes their signals in the form that `fourier.forward` takes.
pub inline fn transform(
  edit waves: [Wave],
  frequencies: Size,
  columns: Size,
  fill: pure fn(Size, Size, edit [Wave]),
) {
  groups = columns.ceil_div(lanes)
  waves.parallel_chunks(groups * frequencies, (start, edit row) => {
    for group in 0..groups {
      edit signals = row.chunk(group, frequencies)
      fill(start / row.size, group * lanes, edit signals)
      fourier.forward(edit signals)
    }
  })
}

// Picks one frequency's matrix out of those transforms.
pub simd fn at_frequency(transforms: [Wave], frequencies: Size, frequency: Size) -> List<Wave> {
  List.filled_by(transforms.size / frequencies, i => transforms[i * frequencies + frequency])
}

// Passes one row's signals to `use`, 16 columns at a time. They're `source.size` times too large.
pub inline fn each_signal(source: [Matrix], row: Size, use: fn(Size, [Wave])) {
  groups = source[0].columns.ceil_div(lanes)
  var signals = List.filled(source.size, Wave {})
  for group in 0..groups {
    for k, matrix in source { signals[k] = matrix.waves[row * groups + group] }
    fourier.backward(edit signals)
    use(group * lanes, signals)
  }
}

pub fn Matrix.transposed(self) -> Matrix {
  (groups, new_groups) = (@columns.ceil_div(lanes), @rows.ceil_div(lanes))
  var waves = List.filled(@columns * new_groups, Wave {})
  for column in 0..@columns {
    for group, edit wave in waves.chunk(column, new_groups) {
      for k in 0..min(lanes, @rows - group * lanes) {
        source = @waves[(group * lanes + k) * groups + column / lanes]
        (wave.re[k], wave.im[k]) = (source.re[column % lanes], source.im[column % lanes])
      }
    }
  }

  Matrix { rows: @columns, columns: @rows, waves }
}

// Adds the product of `left`'s conjugate transpose and `right`. Those are the waves of matrices
// that have one height, and as many columns as this has rows and columns.
pub simd fn Matrix.add_product(edit self, left: [Wave], right: [Wave]) {
  (left_groups, groups) = (@rows.ceil_div(lanes), @columns.ceil_div(lanes))
  for top in 0..@rows by tile_rows {
    for group in 0..groups {
      tile = product_tile(left, left_groups, top, right, groups, group)
      for row in 0..tile_rows {
        if top + row < @rows {
          edit sum = @waves[(top + row) * groups + group]
          for k in 0..lanes {
            sum.re[k] += tile[row].re[k]
            sum.im[k] += tile[row].im[k]
          }
        }
      }
    }
  }
}

inline fn product_tile(
  left: [Wave],
  left_groups: Size,
  top: Size,
  right: [Wave],
  groups: Size,
  group: Size,
) -> [Wave; tile_rows] {
  var sums = [Wave {}; tile_rows], left_at = top / lanes, at = group
  first = top / tile_rows % (lanes / tile_rows) * tile_rows
  while at < right.size {
    (factors, wave) = (left[left_at], right[at])
    for row in 0..tile_rows {
      (re, im) = (factors.re[first + row], factors.im[first + row])
      for k in 0..lanes {
        sums[row].re[k] = im.mul_add(wave.im[k], re.mul_add(wave.re[k], sums[row].re[k]))
        sums[row].im[k] = im.mul_add(-wave.re[k], re.mul_add(wave.im[k], sums[row].im[k]))
      }
    }

    left_at += left_groups
    at += groups
  }

  sums
}
