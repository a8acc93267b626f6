// The block Hankel matrix of the correlations. Block (i, j) holds those at lag i + j + 1, since lag
// 0 has the sensors' noise in it. The matrix is never built: a product with it is a correlation
// over the lags, which takes one small product for each frequency.
import parallel
import ./correlation { Correlations, lags }
import ./fourier { Wave, lanes }
import ./matrix { Row }
import ./spectrum { Matrix, Spectrum }

pub const block_rows = lags / 2

// `across` is the spectrum of the correlations with a row for each early channel, and `down` has
// one for each late channel. The others are room for 16 columns of a product's second factor, and
// of its result.
pub type Hankel { across: Spectrum, down: Spectrum, factor: List<Wave>, product: Spectrum }

pub fn Hankel.of(correlations: Correlations) -> Hankel {
  channels = correlations.scales.size
  across = spectrum_of(correlations)
  Hankel {
    down: parallel.map(across, it => it.transposed()),
    across,
    factor: List.filled(channels * block_rows, Wave {}),
    product: spectrum.zeros(block_rows, channels, lanes),
  }
}

fn spectrum_of(correlations: Correlations) -> Spectrum {
  channels = correlations.scales.size
  var transforms = List.filled(channels * channels.ceil_div(lanes) * block_rows, Wave {})
  spectrum.transform(edit transforms, block_rows, channels, (early, first, edit waves) => {
    load_lags(correlations, early, first, edit waves)
  })

  parallel.filled_by(block_rows, k => {
    Matrix {
      rows: channels,
      columns: channels,
      waves: spectrum.at_frequency(transforms, block_rows, k),
    }
  })
}

simd fn load_lags(correlations: Correlations, early: Size, first: Size, edit waves: [Wave]) {
  for lag, edit wave in waves {
    fourier.load(edit wave.re, correlations.row(early, lag)[first..])
    fourier.load(edit wave.im, correlations.row(early, lag + block_rows)[first..])
  }
}

// The matrix's rows go block by block, but `apply` takes and gives them channel by channel.
pub fn by_channel(rows: [Row]) -> List<Row> { transposed(rows, block_rows) }

pub fn by_block(rows: [Row]) -> List<Row> { transposed(rows, rows.size / block_rows) }

fn transposed(rows: [Row], parts: Size) -> List<Row> {
  List.filled_by(rows.size, i => rows[i % parts * (rows.size / parts) + i / parts])
}

// Replaces `rows` with the product of this matrix, or of its transpose, and them.
pub fn Hankel.apply(edit self, edit rows: [Row], is_transposed: Bool) {
  require rows.size == block_rows * @across[0].rows

  for first in 0..matrix.width by lanes { @apply_to_columns(edit rows, first, is_transposed) }
}

fn Hankel.apply_to_columns(edit self, edit rows: [Row], first: Size, is_transposed: Bool) {
  spectrum.transform(edit @factor, block_rows, lanes, (channel, _, edit waves) => {
    load_blocks(rows.chunk(channel, block_rows), first, edit waves)
  })

  (left, right) = (if is_transposed { @down[..] } else { @across[..] }, @factor[..])
  @product.parallel_each((k, edit product) => {
    product.waves.fill(Wave {})
    product.add_product(left[k].waves, spectrum.at_frequency(right, block_rows, k))
  })

  rows.parallel_chunks(block_rows, (start, edit blocks) => {
    spectrum.each_signal(@product, start / block_rows, (_, waves) => {
      store_blocks(waves, first, edit blocks)
    })
  })
}

simd fn load_blocks(blocks: [Row], first: Size, edit waves: [Wave]) {
  require blocks.size == waves.size, first + lanes <= matrix.width

  for i, edit wave in waves {
    for k in 0..lanes { (wave.re[k], wave.im[k]) = (blocks[i][first + k], 0.0) }
  }
}

// Block i is at delay -1 - i, which has wrapped around to the end and changed sign.
simd fn store_blocks(waves: [Wave], first: Size, edit blocks: [Row]) {
  require blocks.size == block_rows, waves.size == block_rows, first + lanes <= matrix.width

  for i, edit items in blocks {
    wave = waves[block_rows - 1 - i]
    for k in 0..lanes { items[first + k] = wave.im[k] * (-1.0 / block_rows) }
  }
}
