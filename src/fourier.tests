import random

fn noise(size: Size, edit rng: random.Rng) -> List<Wave> {
  var waves = List.filled(size, Wave {})
  for edit wave in waves {
    for k in 0..lanes {
      (wave.re[k], wave.im[k]) = (F32(rng.normal()), F32(rng.normal()))
    }
  }

  waves
}

fn signal(waves: [Wave], lane: Size) -> List<F64> {
  waves.map(wave => F64(wave.re[lane])) + waves.map(wave => F64(wave.im[lane]))
}

test "a product of spectra is a convolution that changes sign as it wraps" (seed: u16) {
  var rng = random.new(seed)
  size = 1 << each(0..8)
  lane = Int(seed) % lanes
  var first = noise(size, edit rng), second = noise(size, edit rng)
  (xs, ys) = (signal(first, lane), signal(second, lane))

  forward(edit first)
  forward(edit second)
  for i, edit wave in first {
    (a, b, c, d) = (wave.re[lane], wave.im[lane], second[i].re[lane], second[i].im[lane])
    (wave.re[lane], wave.im[lane]) = (a * c - b * d, a * d + b * c)
  }

  backward(edit first)
  for t, found in signal(first, lane) {
    var plain = 0.0
    for u, x in xs {
      plain += x * if u <= t { ys[t - u] } else { -ys[t - u + ys.size] }
    }

    expect (found / F64(size) - plain).abs() < 1e-4
  }
}
