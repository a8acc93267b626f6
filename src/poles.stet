// Fits models of several sizes to the correlations, and lists each model's oscillations, or poles.
// The method is covariance-driven stochastic subspace identification (SSI-COV).
//
// Correlations die away as a free tower's sway does. So a few singular vectors span a matrix of
// them, and the matrix that moves those vectors on by one lag has the patterns as its eigenvectors.
import math { tau }
import parallel
import ./complex { Complex }
import ./correlation { Correlations }
import ./eigen { Eigenpair }
import ./fitting
import ./matrix { Matrix }
import ./pattern { Pattern }
import ./svd { Singular }

const block_rows = correlation.lags / 2

// A model of order n has 2n states, which is room for n poles.
const max_order = 22

// `strength` is the pole's size in the correlations. `in_step` is the share of its movement in
// which all floors reach their extremes together, from 0.5 to 1.
pub data Pole { pattern: Pattern, order: Size, strength: F64, in_step: F64 }

pub fn find(correlations: Correlations) -> List<Pole> {
  basis = svd.leading(hankel(correlations))
  orders = min(max_order, basis.count(singular => singular.value > 0.0) / 2)
  models = parallel.filled_by(orders, i => poles_of(basis[..2 * (i + 1)], correlations))
  models.flat_map(poles => copy poles)
}

// Block (i, j) holds the correlations at lag i + j + 1. Lag 0 has the sensors' noise in it.
fn hankel(correlations: Correlations) -> Matrix {
  channels = correlations.scales.size
  Matrix.filled_by(block_rows * channels, block_rows * channels, (row, column) => {
    F32(correlations.at(column % channels, row % channels, row / channels + column / channels + 1))
  })
}

// A model that can't be solved has no poles, which counts against the patterns of the others.
fn poles_of(states: [Singular], correlations: Correlations) -> List<Pole> {
  step = transition(states, correlations.scales.size) else return []
  pairs = eigen.eigenpairs(step) else return []
  pairs.filter_map(pair => {
    // Each oscillation is a pair of conjugates, so one half will do.
    if pair.value.im <= 0.0 { return none }

    (decay, turn) = (-pair.value.abs().ln(), pair.value.angle())
    (shape, in_step) = try real_shape(pair, states, correlations.scales)
    hz = decay.hypot(turn) * correlations.rate / tau
    Pole {
      pattern: Pattern { hz, damping: decay / decay.hypot(turn), shape },
      order: states.size / 2,
      strength: size_of(pair, states),
      in_step,
    }
  })
}

// The matrix that best takes each block of the vectors to the next, by least squares.
fn transition(states: [Singular], channels: Size) -> List<List<F64>>? {
  overlap = (block_rows - 1) * channels
  fitting.solve(
    states.map(row => states.map(it => math.dot(row.vector[..overlap], it.vector[..overlap]))),
    states.map(row => states.map(it => math.dot(row.vector[..overlap], it.vector[channels..]))),
  )
}

// The singular value that the pole would have by itself.
fn size_of(pair: Eigenpair, states: [Singular]) -> F64 {
  slack = math.sum_of_pairs(pair.vector, states, (part, it) => part.norm() / (it.value * it.value))
  1.0 / slack.sqrt()
}

// The shape at the moment of its largest movement, and the share of the movement that this shows.
fn real_shape(pair: Eigenpair, states: [Singular], scales: [F64]) -> (List<F64>, F64)? {
  var movement = List.filled(scales.size, Complex { re: 0.0 }), squares = Complex { re: 0.0 }
  for channel, edit item in movement {
    for k, state in states { item += pair.vector[k] * state.vector[channel] }
    squares += item * item
  }

  total = math.sum_of(movement, item => item.norm())
  if total == 0.0 { return none }

  to_peak = Complex.polar(1.0, -squares.angle() / 2.0)
  shape = List.filled_by(scales.size, channel => (movement[channel] * to_peak).re * scales[channel])
  (pattern.unit_shape(shape), (1.0 + squares.abs() / total) / 2.0)
}
