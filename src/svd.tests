import math { pi }

// Sampled sines of different frequencies are orthonormal.
fn wave(size: Size, number: Int, at: Int) -> F64 {
  (2.0 / F64(size + 1)).sqrt() * (pi * F64((number + 1) * (at + 1)) / F64(size + 1)).sin()
}

fn with_values(values: [F64]) -> Matrix {
  Matrix.filled_by(70, 90, (row, column) => {
    var sum = 0.0
    for k, value in values { sum += value * wave(70, k, row) * wave(90, k, column) }
    F32(sum)
  })
}

test "known singular values and vectors are found" {
  values = List.filled_by(each(1, 5, 70), k => 100.0 * 0.8.powi(k))
  found = leading(with_values(values))
  for k, value in values.first_items(30) {
    expect (found[k].value - value).abs() < 1e-4
    expect math.dot(found[k].vector, List.filled_by(70, row => wave(70, k, row))).abs() > 0.9999
  }

  expect found[min(values.size, count)..].all(rest => rest.value < 1e-4)
}

test "a matrix of zeros or of ones has no more values than its rank" {
  item = each(0.0, 1.0)
  found = leading(Matrix.filled_by(64, 64, (_, _) => F32(item)))
  expect (found[0].value - 64.0 * item).abs() < 1e-4 and found[1].value < 1e-4
}
