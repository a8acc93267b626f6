// Keeps sway that's faster than is wanted out of the models, which only have room for so many
// poles.
//
// A sample is a whole number of rows, so the samples may come up to twice as fast as is needed, and
// hold twice as many patterns. To leave those out, the Hankel matrix's blocks of columns are mixed
// by a low-pass filter. Any mix of its columns has the same frequencies and shapes in it.
import math { pi }
import ./hankel { block_rows }
import ./matrix { Row }
import ./window { samples_per_cycle }

// The filter cuts off at this many times the fastest sway that's wanted.
const cutoff = 1.125

// Samples that come at most this many times as fast as is needed are left as they are.
const spare_rate = 1.1

// The first and last blocks fade over this many lags, or fast sway would leak in at their edges.
const fade_lags = 6

type Weights = [[F32; block_rows]; block_rows]

pub type Band { weights: Weights, transposed: Weights }

// Returns none if samples at this rate hold little above `max_hz`.
pub fn Band.of(rate: F64, max_hz: F64) -> Band? {
  if rate <= spare_rate * samples_per_cycle * max_hz { return none }

  turn = 2.0 * pi * cutoff * max_hz / rate
  sinc = List.filled_by(block_rows, i => {
    if i == 0 { 1.0 } else { (turn * F64(i)).sin() / (turn * F64(i)) }
  })

  var weights: Weights = [[F32(0); block_rows]; block_rows], transposed = weights
  for i in 0..block_rows {
    from_edge = min(min(i + 1, block_rows - i), fade_lags)
    fade = (pi / 2.0 * F64(from_edge) / fade_lags).sin().powi(2)
    for j in 0..block_rows {
      weights[i][j] = F32(fade * sinc[(i - j).abs()])
      transposed[j][i] = weights[i][j]
    }
  }

  Band { weights, transposed }
}

// Replaces `rows`, which go channel by channel, with the product of the filter's matrix, or of its
// transpose, and them.
pub fn Band.apply(self, edit rows: [Row], is_transposed: Bool) {
  weights = if is_transposed { @transposed[..] } else { @weights[..] }
  rows.parallel_chunks(block_rows, (_, edit blocks) => mix(edit blocks, weights))
}

simd fn mix(edit blocks: [Row], weights: [[F32; block_rows]]) {
  require blocks.size == block_rows, weights.size == block_rows

  before = copy blocks
  for i, edit block in blocks {
    var sum = [F32(0); matrix.width]
    for j, items in before {
      for k in 0..matrix.width { sum[k] = weights[i][j].mul_add(items[k], sum[k]) }
    }

    block = sum
  }
}
