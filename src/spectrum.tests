import random

type Side = Int where 1 <= it <= 35
type Height = Int where 0 <= it <= 5

// Signals of four samples, row by row.
fn noise(count: Size, edit rng: random.Rng) -> List<List<F32>> {
  List.filled_by(count, _ => List.filled_by(4, _ => F32(rng.normal())))
}

fn transforms_of(signals: [List<F32>], rows: Size, columns: Size) -> List<Wave> {
  var result = List.filled(2 * rows * columns.ceil_div(lanes), Wave {})
  transform(edit result, 2, columns, (row, first, edit waves) => {
    for t, edit wave in waves {
      for k in 0..min(lanes, columns - first) {
        signal = signals[row * columns + first + k]
        (wave.re[k], wave.im[k]) = (signal[t], signal[t + 2])
      }
    }
  })

  result
}

test "the products correlate every column with every other" (
  rows: Side,
  columns: Side,
  height: Height,
  seed: u16,
) {
  var rng = random.new(seed)
  (early, late) = (noise(height * rows, edit rng), noise(height * columns, edit rng))
  (left, right) = (transforms_of(early, height, rows), transforms_of(late, height, columns))
  var sums = zeros(2, rows, columns), checked = 0
  for k, edit sum in sums {
    sum.add_product(at_frequency(left, 2, k), at_frequency(right, 2, k))
  }

  for row in 0..rows {
    each_signal(sums, row, (first, waves) => {
      for k in 0..min(lanes, columns - first) {
        for lag, found in [waves[0].re[k], waves[1].re[k], waves[0].im[k], waves[1].im[k]] {
          var plain = 0.0
          for i in 0..height {
            for t, x in early[i * rows + row] {
              y = late[i * columns + first + k][(t + lag) % 4]
              plain += F64(x) * F64(if t + lag < 4 { y } else { -y })
            }
          }

          expect (F64(found) / 2.0 - plain).abs() <= 1e-4
          checked += 1
        }
      }
    })
  }

  expect checked == 4 * rows * columns
}
