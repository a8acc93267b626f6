// A quantity that's measured in the earlier recordings and once after the earthquake. Every flag in
// the report comes from here.
import math

pub const min_earlier = 3

// Two-sided 99% points of Student's t, for 2 degrees of freedom and up. The last serves for more.
const student_t = [
  9.925, 5.841, 4.604, 4.032, 3.707, 3.499, 3.355, 3.250, 3.169, 3.106, 3.055, 3.012, 2.977, 2.947,
  2.921, 2.898, 2.878, 2.861, 2.845, 2.831, 2.819, 2.807, 2.797, 2.787, 2.779, 2.771, 2.763, 2.756,
]

// The normal range is low..high.
pub type Measure {
  pub readonly earlier: List<F64>,
  pub readonly later: F64,
  pub readonly mean: F64,
  pub readonly low: F64,
  pub readonly high: F64,
}
  claim @earlier.size >= min_earlier
  claim every value in @earlier { @low <= value <= @high }

// The normal range is the 99% prediction interval for one more recording. It's widened to hold
// every earlier value, and to reach `min_margin` from the mean, as a few values may agree by luck.
pub fn Measure.of(earlier: [F64], later: F64, min_margin: F64) -> Measure {
  require earlier.size >= min_earlier, earlier.all(value => value.is_finite())

  claim identical(result.later, later) and identical(result.earlier, earlier)

  count = F64(earlier.size)
  mean = math.sum(earlier) / count
  deviation = (math.sum_of(earlier, value => (value - mean).powi(2)) / (count - 1.0)).sqrt()
  t = student_t[min(earlier.size - min_earlier, student_t.size - 1)]
  margin = max(t * deviation * (1.0 + 1.0 / count).sqrt(), min_margin)

  var low = mean - margin, high = mean + margin
  for value in earlier {
    if not (low <= value) { low = value }
    if not (value <= high) { high = value }
  }

  Measure { earlier, later, mean, low, high }
}

pub spec fn Measure.is_above_all(self) -> Bool {
  every value in @earlier { @later > value }
}

pub spec fn Measure.is_below_all(self) -> Bool {
  every value in @earlier { @later < value }
}

pub fn Measure.has_risen(self) -> Bool {
  claim if result { @is_above_all() }

  @later > @high
}

pub fn Measure.has_fallen(self) -> Bool {
  claim if result { @is_below_all() }

  @later < @low
}

test "the normal range is the prediction interval" {
  measure = Measure.of([9.0, 10.0, 11.0], 30.0, 0.1)
  expect measure.mean == 10.0 and measure.low.round_to(2) == -1.46
  expect measure.high.round_to(2) == 21.46 and measure.has_risen() and not measure.has_fallen()
}

test "equal values still have a margin, whose edge isn't a change" {
  expect not Measure.of([2.0, 2.0, 2.0], 1.5, 0.5).has_fallen()
  expect Measure.of([2.0, 2.0, 2.0], 1.49, 0.5).has_fallen()
}

test "a rare earlier value is still normal" {
  expect not Measure.of(List.filled(99, 1.0) + [5.0], 5.0, 0.0).has_risen()
}
