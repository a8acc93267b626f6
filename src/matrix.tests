import math
import random

type Height = Int where 0 <= it <= 70

fn noise(rows: Size, edit rng: random.Rng) -> List<Row> { rows_by(rows, () => F32(rng.normal())) }

test "the products of columns match plain ones" (rows: Height, seed: u16) {
  var rng = random.new(seed)
  (left, right) = (noise(rows, edit rng), noise(rows, edit rng))
  products = column_products(left, right)
  for i in 0..width {
    for j in 0..width {
      plain = math.sum_of_pairs(left, right, (a, b) => F64(a[i]) * F64(b[j]))
      expect (products[i][j] - plain).abs() <= 1e-12
    }
  }

  expect gram(left) == column_products(left, left)
}

test "the product with a full or a triangular square matches a plain one" (
  rows: Height,
  is_triangular: Bool,
  seed: u16,
) {
  var rng = random.new(seed), mix = zeros
  for i, edit row in mix {
    for edit item in row[if is_triangular { i } else { 0 }..] { item = rng.normal() }
  }

  before = noise(rows, edit rng)
  var after = copy before
  multiply(edit after, mix)
  for i, row in before {
    for j in 0..width {
      plain = math.sum_of_pairs(row, mix, (item, factors) => F64(item) * factors[j])
      expect (F64(after[i][j]) - plain).abs() <= 1e-5
    }
  }
}

test "a matrix of several parts is covered once" {
  var rows = List.filled(2 * part_rows + 5, [F32(1); width])
  expect gram(rows) == [[F64(rows.size); width]; width]
  multiply(edit rows, [[0.5; width]; width])
  expect rows.all(row => row == [F32(24); width])
}
