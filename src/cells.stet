// Splits lines of CSV into cells, and reads the short decimal numbers among them with vectors.
//
// A cell's *word* is the eight bytes that end where it ends, with its last character as the lowest.
import masks

// How many cells are read at once, which is two of the widest vectors.
pub const lanes = 16

// A block and the eight bytes before it fill one vector, as do eight of its cells' words. A sheet
// has a block for each lane of a vector.
const block_bytes = 56
const sheet_blocks = 8
const sheet_bytes = sheet_blocks * block_bytes

// The text is read a sheet at a time, so it needs this many bytes before and after its lines.
pub const margin = sheet_bytes

const every_byte: u64 = 0x0101_0101_0101_0101
const powers_of_ten = [1.0, 1e1, 1e2, 1e3, 1e4, 1e5, 1e6, 1e7]
const tens: [i8; 64] = alternating()

fn alternating() -> [i8; 64] {
  var all = [i8(1); 64]
  for k in 0..32 { all[2 * k + 1] = 10 }
  all
}

type Words = [u64; 8]

// The line is text[start..end], without its LF or CR LF, and its cells are words[first..][..cells].
pub data Line { start: Size, end: Size, first: Size, cells: Size }

// For each block, these have a bit for each byte that ends a cell, for each that ends a line, and
// for each cell after the eighth. `places` has a byte for where each of the first eight ends.
data Sheet {
  ends: Words = [0; 8],
  feeds: Words = [0; 8],
  extra: Words = [0; 8],
  places: Words = [0; 8],
}

// The lists are kept from one call to the next, and `words` has spare ones at its end.
pub type Cells {
  pub readonly words: List<u64> = [],
  pub readonly lines: List<Line> = [],
  sheets: List<Sheet> = [],
}

pub fn Cells.new() -> Cells { Cells {} }

// Splits text[from..to], which ends with a line feed.
pub simd fn Cells.split(edit self, text: [u8], from: Size, to: Size) {
  require margin <= from < to <= text.size - margin

  count = (to - from).ceil_div(sheet_bytes)
  @sheets.grow_to(count, Sheet {})
  @words.grow_to(count * sheet_bytes + lanes, 0)
  @lines.clear()

  // Each loop runs over all the sheets, so that none waits for what the one before has just stored.
  edit sheets = @sheets[..count]
  for i, edit sheet in sheets {
    sheet.mark(text[from + i * sheet_bytes - 8..][..sheet_bytes + 8])
  }

  for edit sheet in sheets { sheet.find_places() }

  edit words = @words[..]
  var found: Size = 0, start = from, first: Size = 0
  for i, sheet in sheets {
    at = from + i * sheet_bytes
    before =
      sheet.copy_words(text[at - 8..at + sheet_bytes], edit words[found..found + sheet_bytes + 8])

    var blocks = masks.bitmask_x16(k => k < sheet_blocks and sheet.feeds[k % sheet_blocks] != 0)
    while blocks != 0 {
      block = blocks.trailing_zeros() % sheet_blocks
      var feeds = sheet.feeds[block]
      while feeds != 0 and start < to {
        feed = at + block * block_bytes + feeds.trailing_zeros()
        next = found + before[block] + (sheet.ends[block] & (feeds ^ (feeds -% 1))).count_ones()
        var end = feed
        if text[end - 1] == '\r' {
          end -= 1
          words[next - 1] = text.load_be64(end - 8)
        }

        @lines.push(Line { start, end, first, cells: next - first })
        (start, first) = (feed + 1, next)
        feeds &= feeds -% 1
      }

      blocks &= blocks -% 1
    }

    found += before[sheet_blocks]
  }
}

// `text` begins eight bytes before the sheet.
inline fn Sheet.mark(edit self, text: [u8]) {
  require text.size == sheet_bytes + 8

  for block in 0..sheet_blocks {
    bytes = text[block * block_bytes..block * block_bytes + 64]
    @feeds[block] = masks.bitmask_x64(k => bytes[k] == '\n')
    @ends[block] = masks.bitmask_x64(k => bytes[k] == ',')
  }
}

inline fn Sheet.find_places(edit self) {
  var left = [u64(0); 8], places = [u64(0); 8]
  for k in 0..8 { @feeds[k] >>= 8 }
  for k in 0..8 { left[k] = (@ends[k] >> 8) | @feeds[k] }
  @ends = left
  for cell in 0..8 {
    for k in 0..8 {
      below = left[k] -% 1
      places[k] |= u64((below & ~left[k]).count_ones()) <<% (8 * cell)
      left[k] &= below
    }
  }

  (@extra, @places) = (left, places)
}

// Returns how many words come before each block's, and then how many there are in all.
inline fn Sheet.copy_words(self, text: [u8], edit words: [u64]) -> [Size; sheet_blocks + 1] {
  require text.size == sheet_bytes + 8, words.size == sheet_bytes + 8

  var before = [Size(0); sheet_blocks + 1], count = 0
  for block in 0..sheet_blocks {
    var bytes = [u8(0); 64], places = [u8(0); 64], picked = [u8(0); 64]
    for k in 0..64 { bytes[k] = text[block * block_bytes + k] }
    for k in 0..8 { places.store_le64(8 * k, @places[block]) }
    for k in 0..64 {
      picked[k] = bytes[Int((places[k / 8 * 9] +% u8(7 - k % 8)) & 63)]
    }

    edit target = words[count..count + block_bytes]
    for k in 0..8 { target[k] = picked.load_le64(8 * k) }

    var extra = @extra[block], cell = 8
    while extra != 0 {
      target[cell] = text.load_be64(block * block_bytes + extra.trailing_zeros())
      extra &= extra -% 1
      cell += 1
    }

    count += @ends[block].count_ones()
    before[block + 1] = count
  }

  before
}

// Reads the number that each word ends with, such as 12, -0.5 or .25, exactly as `to_float` would.
// `sizes` gets how many bits it takes up, or -8 if there's none. So a cell is that number if it has
// that size, and is otherwise longer. Returns the sum of the first `count` sizes.
pub inline fn read_numbers(
  words: [u64],
  count: Size,
  edit numbers: [[F64; lanes]],
  edit sizes: [[Int; lanes]],
) -> Int {
  require words.size == lanes * numbers.size, sizes.size == numbers.size

  // Only the last group has lanes that mustn't count, so each group's are added one turn late.
  var totals = [0; 8], low = [0; 8], high = [0; 8]
  for group in 0..numbers.size {
    for k in 0..8 { totals[k] +%= low[k] +% high[k] }
    at = group * lanes
    (first, second) = (cut_out(words[at..at + 8]), cut_out(words[at + 8..at + 16]))
    (low, high) = (first.sizes, second.sizes)
    (lower, higher) = (first.values(), second.values())
    for k in 0..8 { (numbers[group][k], sizes[group][k]) = (lower[k], low[k]) }
    for k in 0..8 {
      (numbers[group][8 + k], sizes[group][8 + k]) = (higher[k], high[k])
    }
  }

  in_last = count - (numbers.size - 1) * lanes
  for k in 0..8 {
    totals[k] +%= if k < in_last { low[k] } else { 0 }
  }

  for k in 0..8 {
    totals[k] +%= if 8 + k < in_last { high[k] } else { 0 }
  }

  var total = 0
  for k in 0..8 { total +%= totals[k] }
  total
}

// Eight numbers, each as its digits and what to divide them by.
data Decimals { digits: Words, divisors: [F64; 8], sizes: [Int; 8] }

// A flag is the lowest bit of a byte. Taking 1 from some flags sets all the bits below the first.
inline fn cut_out(words: [u64]) -> Decimals {
  require words.size == 8

  // This turns each digit into its value.
  var chars = [u8(0); 64]
  for k in 0..8 { chars.store_le64(8 * k, words[k] ^ (every_byte * '0')) }
  others = flags(k => chars[k] > 9)
  points = flags(k => chars[k] == '.' ^ '0')
  signs = flags(k => chars[k] == '-' ^ '0')

  var digits = [u64(0); 8], divisors = [0.0; 8], sizes = [0; 8]
  for k in 0..8 {
    point = points[k] & ~(others[k] -% 1)
    stops = others[k] ^ point
    (fraction, number) = (point -% 1, (stops -% 1) & ~stops)
    kept = chars.load_le64(8 * k) & number
    digits[k] = (kept & fraction) | ((kept >> 8) & ~fraction)

    is_negative = signs[k] & ((number <<% 8) | 1) != 0
    power = powers_of_ten[(fraction & every_byte).count_ones() & 7]
    divisors[k] = if is_negative { -power } else { power }
    size = if is_negative { number.count_ones() + 8 } else { number.count_ones() }
    sizes[k] = if others[k] & 1 == 0 { size } else { -8 }
  }

  Decimals { digits, divisors, sizes }
}

inline fn flags(is_set: fn(masks.Lane64) -> Bool) -> Words {
  var bytes = [u8(0); 64], words = [u64(0); 8]
  for k in 0..64 {
    bytes[k] = if is_set(k) { 1 } else { 0 }
  }

  for k in 0..8 { words[k] = bytes.load_le64(8 * k) }
  words
}

// Joins the digits in pairs, fours and eights. The lowest byte has the last digit.
inline fn Decimals.values(self) -> [F64; 8] {
  var bytes = [u8(0); 64], pairs = [i16(0); 32], fours = [i32(0); 16]
  for k in 0..8 { bytes.store_le64(8 * k, @digits[k]) }
  for k in 0..32 {
    pairs[k] = i16(
      (i32(bytes[2 * k]) * i32(tens[2 * k]) + i32(bytes[2 * k + 1]) * i32(tens[2 * k + 1])).clamp(
        -32768,
        32767,
      )
    )
  }

  for k in 0..16 { fours[k] = i32(pairs[2 * k]) + i32(pairs[2 * k + 1]) * 100 }
  for k in 0..16 { bytes.store_le32(4 * k, u32.wrap(fours[k])) }

  // Both numbers are exact, so the quotient is the nearest F64.
  var numbers = [0.0; 8]
  for k in 0..8 {
    both = bytes.load_le64(8 * k)
    numbers[k] = F64(Int((both & 0xffff_ffff) + (both >> 32) * 10_000)) / @divisors[k]
  }

  numbers
}
