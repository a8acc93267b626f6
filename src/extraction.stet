// Picks the tower's dominant sway patterns from the poles of all the models. A real pattern comes
// up in model after model, and stands out as a peak in the spectrum. A pole that fits noise
// doesn't.
import math { tau }
import ./correlation { Correlations, lags }
import ./pattern { Pattern }
import ./poles { Pole }
import ./statistics

// A structure's damping is a few percent. A machine's hum has next to none, and noise has a lot.
const min_damping = 0.001
const max_damping = 0.15
const min_in_step = 0.7

// Poles of different models that are this close are one pattern, if enough models have it.
const same_detuning = 0.015
const same_likeness = 0.9
const min_models = 5

// A peak has to be this many times as high as the spectrum on both sides of it.
const min_prominence = 2.0

// A pole only echoes stronger patterns beside it if their shapes explain this much of its own.
const echo_likeness = 0.7

// Returns the patterns up to `max_hz`, lowest first.
pub fn patterns_in(correlations: Correlations, max_hz: F64) -> List<Pattern> {
  var candidates = poles.find(correlations, max_hz).filter(pole => is_plausible(pole))
  candidates.sort_by(pole => -pole.strength)

  var found = List<Pattern>()
  for seed in candidates {
    agreed = consensus(seed, candidates) else continue
    if agreed.damping < min_damping or is_echo(agreed, found, correlations) { continue }
    if is_peak(agreed, correlations) { found.push(agreed) }
  }

  found.filter(it => it.hz <= max_hz).sorted_by(it => it.hz)
}

fn is_plausible(pole: Pole) -> Bool {
  0.0 < pole.pattern.damping <= max_damping and pole.in_step >= min_in_step
}

// Combines each model's strongest pole near the seed. A large model tends to split a pattern in
// two, so the frequency and the damping are medians.
fn consensus(seed: Pole, strongest_first: [Pole]) -> Pattern? {
  var orders = Set<Size>(), members = List<Pattern>()
  for pole in strongest_first {
    // This is a quicker test, and rules out nearly all that the next one does.
    if (pole.pattern.hz - seed.pattern.hz).abs() > 2.0 * same_detuning * seed.pattern.hz {
      continue
    }

    if pole.pattern.detuning(seed.pattern) > same_detuning or orders.has(pole.order) { continue }
    if pole.pattern.likeness(seed.pattern) < same_likeness { continue }
    orders.add(pole.order)
    members.push(pole.pattern)
  }

  if members.size < min_models { return none }
  Pattern {
    hz: statistics.median(members.map(member => member.hz)),
    damping: statistics.median(members.map(member => member.damping)),
    shape: pattern.average(members).shape,
  }
}

// How far a peak reaches on each side, in hertz. It's blurred by damping and by the limit on lags.
fn peak_reach(candidate: Pattern, correlations: Correlations) -> F64 {
  max(1.5 * correlations.rate / lags, 3.0 * candidate.damping * candidate.hz)
}

fn is_echo(candidate: Pattern, stronger: [Pattern], correlations: Correlations) -> Bool {
  beside = stronger.filter(it => (it.hz - candidate.hz).abs() < peak_reach(it, correlations))
  math.sum_of(beside, it => it.likeness(candidate)) > echo_likeness
}

fn is_peak(candidate: Pattern, correlations: Correlations) -> Bool {
  along = autocorrelation(candidate.shape, correlations)
  turn = tau * candidate.hz / correlations.rate
  reach = tau * peak_reach(candidate, correlations) / correlations.rate
  sides = max(power(along, max(turn - reach, 0.0)), power(along, turn + reach))
  power(along, turn) > min_prominence * sides.abs()
}

// The correlation, at each lag, of the part of the movement that has this shape. Its scale is
// arbitrary.
simd fn autocorrelation(shape: [F64], correlations: Correlations) -> List<F64> {
  channels = shape.size
  weights = pattern.unit_shape(List.filled_by(channels, i => shape[i] / correlations.scales[i]))
  var sums = List.filled(lags * channels, F32(0))
  for early, weight in weights {
    (factor, values) = (F32(weight), correlations.values.chunk(early, sums.size))
    for k, edit sum in sums { sum = factor.mul_add(values[k], sum) }
  }

  List.filled_by(
    lags,
    lag => math.sum_of_pairs(weights, sums.chunk(lag, channels), (a, b) => a * F64(b)),
  )
}

// The spectrum at `turn` radians a sample.
fn power(along: [F64], turn: F64) -> F64 {
  var sum = along[0]
  for lag in 1..lags {
    sum += 2.0 * correlation.taper(lag) * along[lag] * (turn * F64(lag)).cos()
  }

  sum
}
