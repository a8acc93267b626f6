// The block Hankel matrix of the correlations. Block (i, j) holds those at lag i + j + 1, since lag
// 0 has the sensors' noise in it. The matrix is never built: a product with it is a correlation
// over the lags, which takes one small product for each frequency.
import ./correlation { Correlations, lags }
import ./fourier { lanes }
import ./matrix { Row }
import ./spectrum { Spectrum }

pub const block_rows = lags / 2

// `across` is the spectrum of the correlations with a row for each early channel, and `down` has
// one for each late channel. `work` is room for the other factor of a product.
pub type Hankel { across: Spectrum, down: Spectrum, work: Spectrum }

pub fn Hankel.of(correlations: Correlations) -> Hankel {
  channels = correlations.scales.size
  var across = spectrum.zeros(block_rows, channels, channels)
  spectrum.set_signals(edit across, channels, (early, first, edit waves) => {
    for lag, edit wave in waves {
      fourier.load(edit wave.re, correlations.row(early, lag)[first..])
      fourier.load(edit wave.im, correlations.row(early, lag + block_rows)[first..])
    }
  })

  down = across.map(it => it.transposed())
  Hankel { across, down, work: spectrum.zeros(block_rows, channels, matrix.width) }
}

// Replaces `rows` with the product of this matrix, or of its transpose, and them.
pub simd fn Hankel.apply(edit self, edit rows: [Row], is_transposed: Bool) {
  channels = @work[0].rows
  spectrum.set_signals(edit @work, channels, (channel, first, edit waves) => {
    for block, edit wave in waves {
      fourier.load(edit wave.re, rows[block * channels + channel][first..])
      wave.im = [0.0; lanes]
    }
  })

  factors = if is_transposed { @down[..] } else { @across[..] }
  @work.parallel_each((k, edit product) => {
    right = copy product.waves
    product.waves.fill(fourier.Wave {})
    product.add_product(factors[k].waves, right)
  })

  // Block i is at delay -1 - i, which has wrapped around to the end and changed sign.
  spectrum.each_signal(@work, (channel, first, waves) => {
    for block in 0..block_rows {
      edit items = rows[block * channels + channel][first..first + lanes]
      wave = waves[block_rows - 1 - block]
      for k in 0..lanes { items[k] = wave.im[k] * (-1.0 / block_rows) }
    }
  })
}
