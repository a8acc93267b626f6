// The Fourier transform of 16 real signals side by side, one in each lane of a vector.
//
// A signal of 2n samples is a polynomial, and its spectrum is its value at the n roots of z^n = i.
// There, sample t + n counts as i times sample t. So the first half of a signal goes in as the real
// parts and the second half as the imaginary parts, and no frequency is a special case. A product
// of spectra is a convolution in which what passes the end comes back with its sign changed.
import math { pi }

pub const lanes = 16
const max_size = 128

pub type Lanes = [F32; lanes]

// A complex number for each signal.
pub data Wave { re: Lanes = [0.0; lanes], im: Lanes = [0.0; lanes] }

data Root { re: F32, im: F32 }

// Part 1 is the whole problem, and part k splits into 2k and 2k + 1, whose roots are those of
// z^half = roots[k] and of z^half = -roots[k].
const roots = List.filled_by(max_size, part => {
  Root { re: F32(angle_of(part).cos()), im: F32(angle_of(part).sin()) }
})

fn angle_of(part: Size) -> F64 {
  if part <= 1 { pi / 4.0 } else { (angle_of(part / 2) + pi * F64(part % 2)) / 2.0 }
}

// Fills the lanes with the first items, and with zeros if there are too few.
pub inline fn load(edit target: Lanes, items: [F32]) {
  if items.size >= lanes {
    for k in 0..lanes { target[k] = items[k] }
  } else {
    for k in 0..lanes {
      target[k] = if k < items.size { items[k] } else { 0.0 }
    }
  }
}

// The frequencies come out in a scrambled order, which is the same for all signals of one size.
pub simd fn forward(edit waves: [Wave]) {
  require waves.size.is_power_of_two(), waves.size <= max_size

  // Two rounds of splitting are done at once, which halves the loads and stores.
  var parts = 1, size = waves.size
  while size >= 4 {
    quarter = size / 4
    for k in parts..2 * parts {
      (whole, low, high) = (roots[k], roots[2 * k], roots[2 * k + 1])
      for at in (k - parts) * size..(k - parts) * size + quarter {
        (a, c) = split(waves[at], waves[at + 2 * quarter], whole)
        (b, d) = split(waves[at + quarter], waves[at + 3 * quarter], whole)
        (waves[at], waves[at + quarter]) = split(a, b, low)
        (waves[at + 2 * quarter], waves[at + 3 * quarter]) = split(c, d, high)
      }
    }

    (parts, size) = (4 * parts, quarter)
  }

  if size == 2 {
    for k in 0..parts {
      (waves[2 * k], waves[2 * k + 1]) = split(waves[2 * k], waves[2 * k + 1], roots[parts + k])
    }
  }
}

// Undoes `forward`, but leaves the signals `waves.size` times as large.
pub simd fn backward(edit waves: [Wave]) {
  require waves.size.is_power_of_two(), waves.size <= max_size

  var parts = waves.size, size = 1
  while parts >= 4 {
    quarter = size
    (parts, size) = (parts / 4, 4 * size)
    for k in parts..2 * parts {
      (whole, low, high) = (roots[k], roots[2 * k], roots[2 * k + 1])
      for at in (k - parts) * size..(k - parts) * size + quarter {
        (a, b) = join(waves[at], waves[at + quarter], low)
        (c, d) = join(waves[at + 2 * quarter], waves[at + 3 * quarter], high)
        (waves[at], waves[at + 2 * quarter]) = join(a, c, whole)
        (waves[at + quarter], waves[at + 3 * quarter]) = join(b, d, whole)
      }
    }
  }

  if parts == 2 {
    for at in 0..size {
      (waves[at], waves[at + size]) = join(waves[at], waves[at + size], roots[1])
    }
  }
}

// Returns a + root * b and a - root * b.
inline fn split(a: Wave, b: Wave, root: Root) -> (Wave, Wave) {
  var sum = Wave {}, difference = Wave {}
  for k in 0..lanes {
    re = b.re[k].mul_add(root.re, -(b.im[k] * root.im))
    im = b.re[k].mul_add(root.im, b.im[k] * root.re)
    (sum.re[k], sum.im[k]) = (a.re[k] + re, a.im[k] + im)
    (difference.re[k], difference.im[k]) = (a.re[k] - re, a.im[k] - im)
  }

  (sum, difference)
}

// Returns a + b and (a - b) / root.
inline fn join(a: Wave, b: Wave, root: Root) -> (Wave, Wave) {
  var sum = Wave {}, turned = Wave {}
  for k in 0..lanes {
    (re, im) = (a.re[k] - b.re[k], a.im[k] - b.im[k])
    (sum.re[k], sum.im[k]) = (a.re[k] + b.re[k], a.im[k] + b.im[k])
    turned.re[k] = re.mul_add(root.re, im * root.im)
    turned.im[k] = im.mul_add(root.re, -(re * root.im))
  }

  (sum, turned)
}
