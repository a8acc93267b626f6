import random

type Order = Int where 0 <= it <= 12

fn solved(rows: [List<F64>]) -> List<Eigenpair> {
  eigenpairs(rows, _ => true) else panic("it didn't settle")
}

fn is_eigenpair(rows: [List<F64>], pair: Eigenpair) -> Bool {
  for i, row in rows {
    var sum = zero
    for j, item in row { sum += pair.vector[j] * item }
    if not ((sum - pair.value * pair.vector[i]).abs() < 1e-10) { return false }
  }

  length(pair.vector).is_near(1.0, 1e-12)
}

test "each pair solves its equation, and the values add up to the trace" (size: Order, seed: u16) {
  var rng = random.new(seed)
  rows = List.filled_by(size, _ => List.filled_by(size, _ => rng.normal()))
  pairs = solved(rows)
  expect pairs.size == size and pairs.all(pair => is_eigenpair(rows, pair))

  var rest = zero
  for i, pair in pairs { rest += pair.value - Complex { re: rows[i][i] } }
  expect rest.abs() < 1e-10
}

test "every 3 by 3 matrix of zeros and ones is solved, repeated values and all" {
  for bits in 0..512 {
    rows = List.filled_by(3, i => List.filled_by(3, j => F64((bits >> (3 * i + j)) & 1)))
    expect solved(rows).all(pair => is_eigenpair(rows, pair))
  }
}

test "a quarter turn has the values i and -i" {
  heights = solved([[0.0, -1.0], [1.0, 0.0]]).map(pair => pair.value.im.round_to(12))
  expect heights.sorted_by(height => height) == [-1.0, 1.0]
}

// The plain version is in complex numbers all the way.
fn plain_values(rows: [List<F64>]) -> List<Complex> {
  size = rows.size
  items = rows.flat_map(row => row.map(re => Complex { re }))
  var schur = Schur { size, items, basis: List.filled(size * size, zero) }
  for column in 0..size {
    for row in reverse column + 2..size { schur.clear(row, column) }
  }

  for last in reverse 1..size { expect schur.split_off(last, 1e-15) }
  List.filled_by(size, k => schur.at(k, k))
}

test "the values are the plain version's, up to the largest size" {
  size = each(5, 44, triangle.max_size)
  var rng = random.new(size)
  rows = List.filled_by(size, _ => List.filled_by(size, _ => rng.normal()))
  pairs = solved(rows)
  expect pairs.size == size and pairs.all(pair => is_eigenpair(rows, pair))
  for value in plain_values(rows) { expect pairs.any(pair => (pair.value - value).abs() < 1e-10) }
}
