import random
import ./made_up

test "the products are those of the matrix that's written out" {
  set_time_limit(120s)
  var rng = random.new(1)
  (channels, is_transposed) = (each(1, 3, 17), each(false, true))
  correlations = Correlations {
    values: List.filled_by(channels * lags * channels, _ => F32(rng.normal())),
    scales: List.filled(channels, 1.0),
    rate: 12.5,
    coverage: made_up.coverage_of(600),
  }

  size = block_rows * channels
  before = matrix.rows_by(size, () => F32(rng.normal()))
  var hankel = Hankel.of(correlations), after = by_channel(before)
  hankel.apply(edit after, is_transposed)

  for i, found in by_block(after) {
    var plain = [0.0; matrix.width]
    for j, factors in before {
      (row, column) = if is_transposed { (j, i) } else { (i, j) }
      lag = row / channels + column / channels + 1
      item = correlations.at(column % channels, row % channels, lag)
      for k in 0..matrix.width { plain[k] += item * F64(factors[k]) }
    }

    for k, sum in plain { expect (F64(found[k]) - sum).abs() <= 1e-4 }
  }
}
