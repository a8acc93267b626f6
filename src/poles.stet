// Fits models of several sizes to the correlations, and lists each model's oscillations, or poles.
// The method is covariance-driven stochastic subspace identification (SSI-COV).
//
// Correlations die away as a free tower's sway does. So a few singular vectors span a matrix of
// them, and the matrix that moves those vectors on by one lag has the patterns as its eigenvectors.
import math { tau }
import parallel
import ./band { Band }
import ./complex { Complex }
import ./correlation { Correlations }
import ./eigen { Eigenpair }
import ./fitting
import ./hankel { Hankel }
import ./matrix { Square }
import ./pattern { Pattern }
import ./svd { Basis }

// A model of order n has 2n states, which is room for n poles.
const max_order = 22

// `strength` is the pole's size in the correlations. `in_step` is the share of its movement in
// which all floors reach their extremes together, from 0.5 to 1.
pub data Pole { pattern: Pattern, order: Size, strength: F64, in_step: F64 }

// The dot products of the vectors' blocks with the same blocks and with the next ones. A smaller
// model uses their top left corners.
data Overlaps { same: Square, next: Square }

// The models spend their poles on sway up to about `max_hz`.
pub fn find(correlations: Correlations, max_hz: F64) -> List<Pole> {
  channels = correlations.scales.size
  basis = basis_of(correlations, max_hz)
  early = basis.vectors[..basis.vectors.size - channels]
  overlaps = Overlaps {
    same: matrix.gram(early),
    next: matrix.column_products(early, basis.vectors[channels..]),
  }

  orders = min(max_order, basis.values.count(value => value > 0.0) / 2)
  parallel.filled_by(orders, i => poles_of(i + 1, basis, overlaps, correlations)).flatten()
}

fn basis_of(correlations: Correlations, max_hz: F64) -> Basis {
  start = hankel.by_channel(svd.random_start(hankel.block_rows * correlations.scales.size))
  var source = Hankel.of(correlations)
  filter = Band.of(correlations.rate, max_hz)
  found = svd.leading(start, (edit rows, is_transposed) => {
    if filter is some(it) and not is_transposed { it.apply(edit rows, false) }
    source.apply(edit rows, is_transposed)
    if filter is some(it) and is_transposed { it.apply(edit rows, true) }
  })

  Basis { values: found.values, vectors: hankel.by_block(found.vectors) }
}

// A model that can't be solved has no poles, which counts against the patterns of the others.
fn poles_of(
  order: Size,
  basis: Basis,
  overlaps: Overlaps,
  correlations: Correlations,
) -> List<Pole> {
  step = transition(overlaps, 2 * order) else return []

  // Each oscillation is a pair of conjugates, so one half will do.
  pairs = eigen.eigenpairs(step, value => value.im > 0.0) else return []
  pairs.filter_map(pair => {
    (decay, turn) = (-pair.value.abs().ln(), pair.value.angle())
    (shape, in_step) = try real_shape(pair, basis, correlations.scales)
    hz = decay.hypot(turn) * correlations.rate / tau
    Pole {
      pattern: Pattern { hz, damping: decay / decay.hypot(turn), shape },
      order,
      strength: size_of(pair, basis.values[..2 * order]),
      in_step,
    }
  })
}

// The matrix that best takes each block of the vectors to the next, by least squares.
fn transition(overlaps: Overlaps, states: Size) -> List<List<F64>>? {
  fitting.solve(
    overlaps.same[..states].map(row => copy row[..states]),
    overlaps.next[..states].map(row => copy row[..states]),
  )
}

// The singular value that the pole would have by itself.
fn size_of(pair: Eigenpair, values: [F64]) -> F64 {
  slack = math.sum_of_pairs(pair.vector, values, (part, value) => part.norm() / (value * value))
  1.0 / slack.sqrt()
}

// The shape at the moment of its largest movement, and the share of the movement that this shows.
fn real_shape(pair: Eigenpair, basis: Basis, scales: [F64]) -> (List<F64>, F64)? {
  var movement = List.filled(scales.size, Complex { re: 0.0 }), squares = Complex { re: 0.0 }
  for channel, edit item in movement {
    for k, part in pair.vector { item += part * F64(basis.vectors[channel][k]) }
    squares += item * item
  }

  total = math.sum_of(movement, item => item.norm())
  if total == 0.0 { return none }

  to_peak = Complex.polar(1.0, -squares.angle() / 2.0)
  shape = List.filled_by(scales.size, channel => (movement[channel] * to_peak).re * scales[channel])
  (pattern.unit_shape(shape), (1.0 + squares.abs() / total) / 2.0)
}
