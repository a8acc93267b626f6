// Splits lines of CSV into cells, with vectors.
//
// A cell's *word* is the eight bytes that end where it ends, with its last character as the lowest.
import masks
import ./decimals { lanes }

// A block and the eight bytes before it fill one vector, as do eight of its cells' words. A sheet
// has a block for each lane of a vector.
const block_bytes = 56
const sheet_blocks = 8
const sheet_bytes = sheet_blocks * block_bytes

// The text is read a sheet at a time, so it needs this many bytes before and after its lines.
pub const margin = sheet_bytes

type Words = [u64; 8]

// The line is text[start..end], without its LF or CR LF, and its cells are words[first..][..cells].
pub data Line { start: Size, end: Size, first: Size, cells: Size }

// For each block, these have a bit for each byte that ends a cell, for each that ends a line, and
// for each cell after the eighth. `places` has a byte for where each of the first eight ends.
data Sheet {
  ends: Words = [0; 8],
  feeds: Words = [0; 8],
  extra: Words = [0; 8],
  places: Words = [0; 8],
}

// The lists are kept from one call to the next, and `words` has spare ones at its end.
pub type Cells {
  pub readonly words: List<u64> = [],
  pub readonly lines: List<Line> = [],
  sheets: List<Sheet> = [],
}

pub fn Cells.new() -> Cells { Cells {} }

// Splits text[from..to], which ends with a line feed.
pub simd fn Cells.split(edit self, text: [u8], from: Size, to: Size) {
  require margin <= from < to <= text.size - margin

  count = (to - from).ceil_div(sheet_bytes)
  @sheets.grow_to(count, Sheet {})
  @words.grow_to(count * sheet_bytes + lanes, 0)
  @lines.clear()

  // Each loop runs over all the sheets, so that none waits for what the one before has just stored.
  edit sheets = @sheets[..count]
  for i, edit sheet in sheets {
    sheet.mark(text[from + i * sheet_bytes - 8..][..sheet_bytes + 8])
  }

  for edit sheet in sheets { sheet.find_places() }

  edit words = @words[..]
  var found: Size = 0, start = from, first: Size = 0
  for i, sheet in sheets {
    at = from + i * sheet_bytes
    before =
      sheet.copy_words(text[at - 8..at + sheet_bytes], edit words[found..found + sheet_bytes + 8])

    var blocks = masks.bitmask_x16(k => k < sheet_blocks and sheet.feeds[k % sheet_blocks] != 0)
    while blocks != 0 {
      block = blocks.trailing_zeros() % sheet_blocks
      var feeds = sheet.feeds[block]
      while feeds != 0 and start < to {
        feed = at + block * block_bytes + feeds.trailing_zeros()
        next = found + before[block] + (sheet.ends[block] & (feeds ^ (feeds -% 1))).count_ones()
        var end = feed
        if text[end - 1] == '\r' {
          end -= 1
          words[next - 1] = text.load_be64(end - 8)
        }

        @lines.push(Line { start, end, first, cells: next - first })
        (start, first) = (feed + 1, next)
        feeds &= feeds -% 1
      }

      blocks &= blocks -% 1
    }

    found += before[sheet_blocks]
  }
}

// `text` begins eight bytes before the sheet.
inline fn Sheet.mark(edit self, text: [u8]) {
  require text.size == sheet_bytes + 8

  for block in 0..sheet_blocks {
    bytes = text[block * block_bytes..block * block_bytes + 64]
    @feeds[block] = masks.bitmask_x64(k => bytes[k] == '\n')
    @ends[block] = masks.bitmask_x64(k => bytes[k] == ',')
  }
}

inline fn Sheet.find_places(edit self) {
  var left = [u64(0); 8], places = [u64(0); 8]
  for k in 0..8 { @feeds[k] >>= 8 }
  for k in 0..8 { left[k] = (@ends[k] >> 8) | @feeds[k] }
  @ends = left
  for cell in 0..8 {
    for k in 0..8 {
      below = left[k] -% 1
      places[k] |= u64((below & ~left[k]).count_ones()) <<% (8 * cell)
      left[k] &= below
    }
  }

  (@extra, @places) = (left, places)
}

// Returns how many words come before each block's, and then how many there are in all.
inline fn Sheet.copy_words(self, text: [u8], edit words: [u64]) -> [Size; sheet_blocks + 1] {
  require text.size == sheet_bytes + 8, words.size == sheet_bytes + 8

  var before = [Size(0); sheet_blocks + 1], count = 0
  for block in 0..sheet_blocks {
    var bytes = [u8(0); 64], places = [u8(0); 64], picked = [u8(0); 64]
    for k in 0..64 { bytes[k] = text[block * block_bytes + k] }
    for k in 0..8 { places.store_le64(8 * k, @places[block]) }
    for k in 0..64 {
      picked[k] = bytes[Int((places[k / 8 * 9] +% u8(7 - k % 8)) & 63)]
    }

    edit target = words[count..count + block_bytes]
    for k in 0..8 { target[k] = picked.load_le64(8 * k) }

    var extra = @extra[block], cell = 8
    while extra != 0 {
      target[cell] = text.load_be64(block * block_bytes + extra.trailing_zeros())
      extra &= extra -% 1
      cell += 1
    }

    count += @ends[block].count_ones()
    before[block + 1] = count
  }

  before
}
