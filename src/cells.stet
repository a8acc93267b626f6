// Splits lines of CSV into cells, and reads the short decimal numbers among them with vectors.
//
// A cell's *word* is the eight bytes that end where it ends, so its last character is the top byte.
import masks

pub const lanes = 8

// The text is read a block at a time, so it needs this many bytes before and after its lines.
pub const margin = 80
const block_bytes = 64

// This many cells of a block are copied without asking whether it has them, which saves a branch.
const usual_cells = 10

const every_byte: u64 = 0x0101_0101_0101_0101
const point = u64('.' ^ '0')
const minus = u64('-' ^ '0')
const powers_of_ten = [1.0, 1e1, 1e2, 1e3, 1e4, 1e5, 1e6, 1e7]

// The line is text[start..end], without its LF or CR LF, and its cells are words[first..][..cells].
pub data Line { start: Size, end: Size, first: Size, cells: Size }

// The lists are kept from one call to the next, and `words` has spare ones at its end.
pub data Cells { words: List<u64> = [], lines: List<Line> = [] }

// Splits text[from..to], which ends with a line feed.
pub simd fn Cells.split(edit self, text: [u8], from: Size, to: Size) {
  require margin <= from < to <= text.size - margin

  @words.grow_to(to - from + 2 * block_bytes, 0)
  @lines.clear()
  edit words = @words[..]
  var count: Size = 0, start = from, first: Size = 0
  for at in from..to by block_bytes {
    block = text[at - 8..at + block_bytes]
    var feeds = masks.bitmask_x64(k => block[8 + k] == '\n')
    ends = feeds | masks.bitmask_x64(k => block[8 + k] == ',')

    edit found = words[count..count + block_bytes]
    var left = ends
    for i in 0..usual_cells {
      found[i] = block.load_le64(left.trailing_zeros())
      left &= left -% 1
    }

    if left != 0 {
      for i in usual_cells..ends.count_ones() {
        found[i] = block.load_le64(left.trailing_zeros())
        left &= left -% 1
      }
    }

    while feeds != 0 and start < to {
      feed = at + feeds.trailing_zeros()
      next = count + (ends & (feeds ^ (feeds -% 1))).count_ones()
      var end = feed
      if end > start and text[end - 1] == '\r' {
        end -= 1
        words[next - 1] = text.load_le64(end - 8)
      }

      @lines.push(Line { start, end, first, cells: next - first })
      (start, first) = (feed + 1, next)
      feeds &= feeds -% 1
    }

    count += ends.count_ones()
  }
}

// Reads the number that each word ends with, such as 12, -0.5 or .25, exactly as `to_float` would.
// `sizes` gets how many bytes it takes up, or -1 if there's none. So a cell is that number if it
// has that size, and is otherwise longer. Returns the sum of the first `count` sizes.
pub inline fn read_numbers(
  words: [u64],
  count: Size,
  edit numbers: [[F64; lanes]],
  edit sizes: [[Int; lanes]],
) -> Int {
  require words.size == lanes * numbers.size, sizes.size == numbers.size

  var totals = [0; lanes]
  for group in 0..numbers.size {
    (values, lengths) = read_group(words[group * lanes..group * lanes + lanes])
    numbers[group] = values
    sizes[group] = lengths
    for k in 0..lanes {
      totals[k] +%= if k < count - group * lanes { lengths[k] } else { 0 }
    }
  }

  var total = 0
  for k in 0..lanes { total +%= totals[k] }
  total
}

inline fn read_group(words: [u64]) -> ([F64; lanes], [Int; lanes]) {
  require words.size == lanes

  // This turns each digit into its value, and `others` is zero in just those bytes.
  var chars = [u64(0); lanes], bytes = [u8(0); 8 * lanes], others = [u64(0); lanes]
  for k in 0..lanes { chars[k] = words[k] ^ (every_byte * '0') }
  for k in 0..lanes { bytes.store_le64(8 * k, chars[k]) }
  for k in 0..8 * lanes { bytes[k] = bytes[k].saturating_sub(9) }
  for k in 0..lanes { others[k] = bytes.load_le64(8 * k) }

  var digits = [u64(0); lanes], divisors = [0.0; lanes], sizes = [0; lanes]
  for k in 0..lanes {
    // The last digits are a fraction if a point comes before them. Lengths are in bits.
    fraction = u64(others[k].leading_zeros()) & 56
    has_point = (chars[k] <<% Int(fraction)) >> 56 == point
    before_point = if has_point { (u64.max_value() >> 8) >> Int(fraction) } else { 0 }
    stops = if has_point { others[k] & before_point } else { others[k] }
    length = u64(stops.leading_zeros()) & 120
    outside = if length < 64 { u64.max_value() >> Int(length) } else { 0 }
    is_negative = (if length < 64 { chars[k] <<% Int(length) } else { 0 }) >> 56 == minus

    inside = chars[k] & ~outside
    after_point = if has_point { ~(u64.max_value() >> Int(fraction)) } else { u64.max_value() }
    digits[k] = (inside & after_point) | ((inside & before_point) <<% 8)
    power = if has_point { powers_of_ten[Int(fraction >> 3)] } else { 1.0 }
    divisors[k] = if is_negative { -power } else { power }
    size = Int.wrap(length >> 3)
    has_digits = size > if has_point { 1 } else { 0 }
    sizes[k] = if not has_digits { -1 } else if is_negative { size +% 1 } else { size }
  }

  // Both numbers are exact, so the quotient is the nearest F64.
  var numbers = whole_numbers(digits)
  for k in 0..lanes { numbers[k] /= divisors[k] }
  (numbers, sizes)
}

// Joins the digits in pairs, fours and eights. The lowest byte has the first digit.
inline fn whole_numbers(digits: [u64; lanes]) -> [F64; lanes] {
  var bytes = [u8(0); 8 * lanes], pairs = [i16(0); 4 * lanes], fours = [i32(0); 2 * lanes]
  for k in 0..lanes { bytes.store_le64(8 * k, digits[k]) }
  for k in 0..4 * lanes { pairs[k] = i16(bytes[2 * k]) * 10 + i16(bytes[2 * k + 1]) }
  for k in 0..2 * lanes { fours[k] = i32(pairs[2 * k]) * 100 + i32(pairs[2 * k + 1]) }
  for k in 0..2 * lanes { bytes.store_le32(4 * k, u32.wrap(fours[k])) }

  var numbers = [0.0; lanes]
  for k in 0..lanes {
    both = bytes.load_le64(8 * k)
    numbers[k] = F64(Int((both & 0xffff_ffff) * 10_000 + (both >> 32)))
  }

  numbers
}
