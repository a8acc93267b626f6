import math { pi }

// Sampled sines of different frequencies are orthonormal.
fn wave(size: Size, number: Int, at: Int) -> F64 {
  (2.0 / F64(size + 1)).sqrt() * (pi * F64((number + 1) * (at + 1)) / F64(size + 1)).sin()
}

type Dense = List<List<F64>>

fn dense(rows: Size, columns: Size, item: fn(Size, Size) -> F64) -> Dense {
  List.filled_by(rows, row => List.filled_by(columns, column => F64(F32(item(row, column)))))
}

fn with_values(values: [F64]) -> Dense {
  dense(70, 90, (row, column) => {
    var sum = 0.0
    for k, value in values { sum += value * wave(70, k, row) * wave(90, k, column) }
    sum
  })
}

fn transposed(source: Dense) -> Dense {
  dense(source[0].size, source.size, (row, column) => source[column][row])
}

fn column_of(rows: [Row], column: Size) -> List<F64> { rows.map(row => F64(row[column])) }

fn leading_of(source: Dense) -> List<Singular> {
  basis = leading(random_start(source[0].size), (edit rows, is_transposed) => {
    columns = List.filled_by(count, k => column_of(rows, k))
    rows = (if is_transposed { transposed(source) } else { copy source }).map(line => {
      var row = [F32(0); count]
      for k, column in columns { row[k] = F32(math.dot(line, column)) }
      row
    })
  })

  List.filled_by(count, k => Singular {
    value: basis.values[k],
    vector: column_of(basis.vectors, k),
  })
}

// The plain version rotates the tall columns themselves after each product.
fn plain_leading(source: Dense) -> List<Singular> {
  start = random_start(source[0].size)
  var found = List.filled_by(count, k => Singular { value: 1.0, vector: column_of(start, k) })
  for factor in [source, transposed(source), source, transposed(source), source] {
    found = decompose(found.map(it => factor.map(line => math.dot(line, it.vector))))
  }

  found
}

test "even the rough values and vectors are the plain version's" {
  var rng = random.new(each(1, 2))
  source = dense(80, 80, (_, _) => rng.normal())
  plain = plain_leading(source)
  for k, found in leading_of(source) {
    expect (found.value - plain[k].value).abs() < 1e-5
    expect (math.dot(found.vector, plain[k].vector).abs() - 1.0).abs() < 1e-6
  }
}

test "known singular values and vectors are found" {
  values = List.filled_by(each(1, 5, 70), k => 100.0 * 0.8.powi(k))
  found = leading_of(with_values(values))
  for k, value in values.first_items(30) {
    expect (found[k].value - value).abs() < 1e-4
    expect math.dot(found[k].vector, List.filled_by(70, row => wave(70, k, row))).abs() > 0.9999
  }

  expect found[min(values.size, count)..].all(rest => rest.value < 1e-4)
}

test "a matrix of zeros or of ones has no more values than its rank" {
  item = each(0.0, 1.0)
  found = leading_of(dense(64, 64, (_, _) => item))
  expect (found[0].value - 64.0 * item).abs() < 1e-4 and found[1].value < 1e-4
}
