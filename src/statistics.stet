// Of an even number of values, this is the lower of the middle two.
pub fn median(values: [F64]) -> F64 {
  require not values.is_empty()

  values.sorted_by(value => value)[(values.size - 1) / 2]
}

expect median([3.0, 1.0, 2.0]) == 2.0 and median([4.0, 1.0]) == 1.0
