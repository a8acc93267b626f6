// Reads short decimal numbers with vectors, such as 12, -0.5 or .25, exactly as `to_float` would.
//
// Each comes as a word, which has its last eight characters, with the very last as the lowest byte.
// A *flag* is the lowest bit of a byte. Taking 1 from some flags sets all the bits below the first.
import masks

// How many numbers are read at once, which is two of the widest vectors.
pub const lanes = 16

// The size of a word that doesn't end with a number of its format. It makes a row's sum negative.
pub const no_size = -(1 << 32)

// How many bits of a word its number takes up, or `no_size`.
type Bits = Int where no_size <= it <= 72

const every_byte: u64 = 0x0101_0101_0101_0101
const powers_of_ten: [Power; 8] = [1.0, 1e1, 1e2, 1e3, 1e4, 1e5, 1e6, 1e7]

type Power = F64 where 1.0 <= it <= 1e7
type Words = [u64; 8]

// Where the points are in eight columns, which is usually the same from row to row. `zeros` has the
// characters of a number that's all zeros, and `limits` how far each may differ from that.
// `fractions` has the bits below the point, and `needed` flags the bytes that can't be left out.
pub data Formats {
  zeros: Words = [0; 8],
  limits: Words = [0; 8],
  fractions: Words = [0; 8],
  needed: Words = [0; 8],
  divisors: [Power; 8] = [1.0; 8],
}

// Eight numbers, each as its digits and what to divide them by.
data Decimals { digits: Words, divisors: [F64; 8], sizes: [Bits; 8] }

pub inline fn learn_formats(words: [u64], edit formats: [Formats]) {
  require words.size == 8 * formats.size

  for i, edit it in formats {
    var chars = [u8(0); 64]
    for k in 0..8 { chars.store_le64(8 * k, words[8 * i + k]) }
    others = flags(k => chars[k] -% '0' > 9)
    points = flags(k => chars[k] == '.')
    for k in 0..8 {
      // A point needs a digit after it, or a point alone would pass for a number.
      point = points[k] & ~(others[k] -% 1) & ~1
      it.zeros[k] = (every_byte * '0') -% (point <<% 1)
      it.limits[k] = (every_byte * 9) ^ point ^ (point <<% 3)
      it.fractions[k] = point -% 1
      it.needed[k] = if point == 0 { 1 } else { point | (point -% 1) }
      it.divisors[k] = powers_of_ten[((point -% 1) & every_byte).count_ones() & 7]
    }
  }
}

// Reads the number that each word ends with, if it has the word's format. `sizes` gets how many
// bits it takes up. So a cell is that number if it has that size, and is otherwise longer. Returns
// the sum of the first `count` sizes.
pub inline fn read_numbers(
  words: [u64],
  formats: [Formats],
  count: Size,
  edit numbers: [[F64; lanes]],
  edit sizes: [[Int; lanes]],
) -> Int {
  require words.size == lanes * numbers.size, formats.size == 2 * numbers.size
  require sizes.size == numbers.size

  claim every group in numbers {
    every number in group { not number.is_nan() }
  }

  var total = 0
  for group in 0..numbers.size {
    at = group * lanes
    first = cut_out(words[at..at + 8], formats[2 * group])
    second = cut_out(words[at + 8..at + 16], formats[2 * group + 1])
    (lower, higher) = (first.values(), second.values())
    for k in 0..8 {
      (numbers[group][k], sizes[group][k]) = (lower[k], first.sizes[k])
    }

    for k in 0..8 {
      (numbers[group][8 + k], sizes[group][8 + k]) = (higher[k], second.sizes[k])
    }

    var sum = 0
    for k in 0..8 {
      low = if k < count - at { first.sizes[k] } else { 0 }
      high = if 8 + k < count - at { second.sizes[k] } else { 0 }
      sum += low + high
    }

    total += sum
  }

  total
}

inline fn cut_out(words: [u64], formats: Formats) -> Decimals {
  require words.size == 8

  claim every it in result.divisors { 1.0 <= it.abs() <= 1e7 }

  // This turns each digit into its value, and the point into a zero.
  var chars = [u8(0); 64], limits = [u8(0); 64]
  for k in 0..8 { chars.store_le64(8 * k, words[k] ^ formats.zeros[k]) }
  for k in 0..8 { limits.store_le64(8 * k, formats.limits[k]) }
  stops = flags(k => chars[k] > limits[k])
  signs = flags(k => chars[k] == '-' ^ '0')

  var digits = [u64(0); 8], divisors = [0.0; 8], sizes = [Bits(0); 8]
  for k in 0..8 {
    below = stops[k] -% 1
    (number, fraction) = (below & ~stops[k], formats.fractions[k])
    kept = chars.load_le64(8 * k) & number
    digits[k] = (kept & fraction) | ((kept >> 8) & ~fraction)

    is_negative = signs[k] & (below ^ stops[k]) != 0
    divisors[k] = if is_negative { -formats.divisors[k] } else { formats.divisors[k] }
    size = if is_negative { number.count_ones() + 8 } else { number.count_ones() }
    sizes[k] = if stops[k] & formats.needed[k] == 0 { size } else { no_size }
  }

  Decimals { digits, divisors, sizes }
}

inline fn flags(is_set: fn(masks.Lane64) -> Bool) -> Words {
  var bytes = [u8(0); 64], words = [u64(0); 8]
  for k in 0..64 {
    bytes[k] = if is_set(k) { 1 } else { 0 }
  }

  for k in 0..8 { words[k] = bytes.load_le64(8 * k) }
  words
}

// Joins the digits in pairs, fours and eights. The lowest byte has the last digit.
inline fn Decimals.values(self) -> [F64; 8] {
  proved require every it in @divisors { 1.0 <= it.abs() <= 1e7 }

  claim every number in result { not number.is_nan() }

  var bytes = [u8(0); 64], pairs = [i16(0); 32], fours = [i32(0); 16]
  for k in 0..8 { bytes.store_le64(8 * k, @digits[k]) }
  for k in 0..32 {
    both = bytes.load_le16(2 * k)
    pairs[k] = i16((both & 0xff) + (both >> 8) * 10)
  }

  for k in 0..16 { fours[k] = i32(pairs[2 * k]) + i32(pairs[2 * k + 1]) * 100 }
  for k in 0..16 { bytes.store_le32(4 * k, u32(fours[k])) }

  // Both numbers are exact, so the quotient is the nearest F64.
  var numbers = [0.0; 8]
  for k in 0..8 {
    both = bytes.load_le64(8 * k)
    numbers[k] = F64(Int((both & 0xffff_ffff) + (both >> 32) * 10_000)) / @divisors[k]
  }

  numbers
}
