import ./made_up

// The exact correlations of these patterns, with no noise, and with unequal scales.
fn ringing(patterns: [Pattern]) -> Correlations {
  scales: List<F64> = [1.0, 4.0]
  values = List.filled_by(2 * correlation.lags * 2, k => {
    (early, lag, late) = (k / 2 / correlation.lags, k / 2 % correlation.lags, k % 2)
    math.sum_of(patterns, it => {
      angle = tau * it.hz * F64(lag) / 12.5
      swing = (-it.damping * angle).exp() * (angle * (1.0 - it.damping.powi(2)).sqrt()).cos()
      swing * it.shape[early] / scales[early] * it.shape[late] / scales[late]
    })
  })

  coverage = made_up.coverage_of(600)
  Correlations { values: values.map(it => F32(it)), scales, rate: 12.5, coverage }
}

test "the model of the right order has the exact patterns" {
  patterns = [
    Pattern { hz: 0.4, damping: 0.02, shape: [0.6, 0.8] },
    Pattern { hz: 1.3, damping: 0.05, shape: [0.8, -0.6] },
  ]

  // Below 5 Hz, the columns are filtered.
  max_hz = each(5.0, 2.6)
  found = find(ringing(patterns), max_hz)
    .filter(pole => pole.order == 2)
    .sorted_by(pole => pole.pattern.hz)
  expect found.size == 2
  for i, pole in found {
    expect pole.pattern.detuning(patterns[i]) < 1e-5
    expect (pole.pattern.damping - patterns[i].damping).abs() < 1e-5
    expect pole.pattern.likeness(patterns[i]) > 0.99999 and pole.in_step > 0.99999
  }
}

test "correlations of zero have no poles" { expect find(ringing([]), 5.0).is_empty() }
