// Reads a recording from CSV. The header is `time` and then the channels' names, and each row has a
// time and a reading for each channel.
import masks
import time
import ./cells { Cells, margin }
import ./channel { Channel }
import ./decimals { Formats, lanes }

// Sums of squares of larger readings could overflow.
const max_reading = 1e100
const max_seconds = 1e12

// Lines are taken about this many bytes at a time, so that their cells stay in the nearest cache.
const batch_bytes = 8192

// Once a row's points aren't where they were, they're looked for in each of this many rows.
const learning_rows = 64

const byte_order_mark = "\u{feff}"

// A time in microseconds. It may count from 1970 or from any other moment.
pub type Micros = Int where -1_000_000_000_000_000_000 <= it <= 1_000_000_000_000_000_000

// A row is complete if every channel has a reading in it.
pub data Row { time: Micros, is_complete: Bool }

// The numbers in 16 columns of a row.
pub type Group = [F64; lanes]

// `columns` has each channel's column, where the time is column 0. `is_used` says of each column
// whether it has to be read.
pub data Layout { channels: List<Channel>, columns: List<Size>, is_used: List<Bool> }

pub fn Layout.groups(self) -> Size { @is_used.size.ceil_div(lanes) }

// Says that each row is marked complete if, and only if, it lacks no reading that's used.
pub spec fn Layout.are_marked(self, rows: [Row], groups: [Group]) -> Bool {
  rows.size * @groups() <= groups.size and every i, row in rows {
    row.is_complete == @lacks_none(groups[i * @groups()..(i + 1) * @groups()])
  }
}

// `numbers` has the groups of one row.
pub spec fn Layout.lacks_none(self, numbers: [Group]) -> Bool {
  @is_used.size <= lanes * numbers.size and every column in 1..@is_used.size {
    not (@is_used[column] and numbers[column / lanes][column % lanes].is_nan())
  }
}

pub proof fn both_are_marked(
  layout: Layout,
  rows: [Row],
  groups: [Group],
  more_rows: [Row],
  more_groups: [Group],
) {
  require layout.are_marked(rows, groups), layout.are_marked(more_rows, more_groups)
  require groups.size == rows.size * layout.groups()

  claim layout.are_marked(rows + more_rows, groups + more_groups)
}

pub table Mistake  | message: Str {
  no_time_column   | "the header has to begin with the column \"time\""
  bad_channel      | "a channel's name is a floor and then a direction, such as 12x"
  repeated_channel | "two channels have the same name"
  no_channels      | "there are no channels to use"
  too_few_cells    | "the row has fewer cells than the header"
  too_many_cells   | "the row has more cells than the header"
  bad_time         | "a time is a number of seconds, or is written like 2027-01-09T02:00:00.01Z"
  time_not_later   | "the time isn't later than that of the row before"
  bad_reading      | "a reading is a number from -1e100 to 1e100, or blank or NaN if it's missing"
}

pub data BadLine { line_number: Int, mistake: Mistake }

pub BadLine is Shown {
  fn text(self) -> Text { "line {@line_number}: {@mistake.message}" }
}

// Takes the lines below the header in chunks, and passes on a few rows at a time. With the rows
// come their groups, in which a missing reading is a NaN, and a column that isn't used has any
// number.
pub type Parser {
  pub readonly layout: Layout,
  lines_done: Int = 1,
  last_time: Micros?,
  pending: List<u8> = List.filled(margin, 0),  // a margin, and then what's left of the last chunk
  cells: Cells = Cells.new(),
  formats: List<Formats>,
  rows_to_learn: Size = 1,
  sizes: List<[Int; lanes]>,
  rows: List<Row> = [],
  groups: List<Group> = [],
}
  claim @sizes.size == @layout.groups()

pub fn Parser.new(layout: Layout, last_time: Micros? = none) -> Parser {
  formats = List.filled(2 * layout.groups(), Formats {})
  Parser { layout, last_time, formats, sizes: List.filled(layout.groups(), [0; lanes]) }
}

// Most lines are parsed where they are. Those too near the chunk's ends are copied first. A line
// waits until its line feed has come.
pub fn Parser.add(edit self, chunk: [u8], use: fn([Row], [Group])) {
  var rest = chunk
  if chunk.size > 2 * margin and chunk[margin..chunk.size - margin].find('\n') is some(first) {
    last = chunk[..chunk.size - margin].find_last('\n') else panic("there's one")
    @pending.extend(chunk[..=margin + first])
    @parse_pending(use)
    @parse(chunk, margin + first + 1, last + 1, use)
    rest = chunk[last + 1..]
  }

  if rest.find_last('\n') is some(last) {
    @pending.extend(rest[..=last])
    @parse_pending(use)
    rest = rest[last + 1..]
  }

  @pending.extend(rest)
}

fn Parser.parse_pending(edit self, use: fn([Row], [Group])) {
  var text = replace(edit @pending, [])
  text.grow_by(margin, 0)
  @parse(text, margin, text.size - margin, use)
  text.truncate(margin)
  @pending = text
}

fn Parser.parse(edit self, text: [u8], from: Size, to: Size, use: fn([Row], [Group])) {
  var start = from
  while start < to {
    target = min(start + batch_bytes, to - 1)
    end = target + text[target..to].find_or_end('\n') + 1
    @cells.split(text, start, end)
    @read_rows(text)
    use(@rows, @groups[..@rows.size * @sizes.size])
    start = end
  }
}

simd fn Parser.read_rows(edit self, text: [u8]) {
  claim if succeeds { @layout.are_marked(@rows, @groups) }

  (columns, width) = (@layout.is_used.size, @sizes.size)
  @rows.clear()
  for line in @cells.lines {
    invariant @layout.are_marked(@rows, @groups) and @sizes.size == width

    @lines_done += 1
    if line.cells != columns {
      refuse_unless_blank(text[line.start..line.end], @layout, @last_time) catch mistake {
        fail BadLine { line_number: @lines_done, mistake }
      }

      continue
    }

    if @groups.size < (@rows.size + 1) * width { @groups.grow_by(width, [0.0; lanes]) }
    edit numbers = @groups.chunk(@rows.size, width)
    words = @cells.words[line.first..line.first + width * lanes]
    var bits = 0

    // A row that doesn't fit the remembered formats is read again with its own.
    loop {
      is_learning = @rows_to_learn > 0
      if is_learning {
        decimals.learn_formats(words, edit @formats)
        @rows_to_learn -= 1
      }

      bits = decimals.read_numbers(words, @formats, columns, edit numbers, edit @sizes)
      if bits >= 0 or is_learning { break }
      @rows_to_learn = learning_rows
    }

    explained = bits / 8 + columns - 1
    row = {
      if explained == line.end - line.start {
        Row { time: next_time(micros_of(numbers[0][0]), @last_time), is_complete: true }
      } else {
        // A format that came from a blank or a whole number fits the end of every later cell.
        if @lines_done % learning_rows == 0 { @rows_to_learn = max(@rows_to_learn, 1) }
        mend_row(text[line.start..line.end], explained, @layout, @last_time, @sizes, edit numbers)
      }
    } catch mistake {
      fail BadLine { line_number: @lines_done, mistake }
    }

    @last_time = row.time
    @rows.push(row)
  }
}

// Reads the cells that the vectors couldn't, until all of the line's bytes are explained.
fn mend_row(
  line: [u8],
  explained: Int,
  layout: Layout,
  last_time: Micros?,
  sizes: [[Int; lanes]],
  edit numbers: [Group],
) -> Row {
  proved require layout.lacks_none(numbers)

  claim if succeeds { result.is_complete == layout.lacks_none(numbers) }

  var end: Size = line.find_or_end(',')
  at = if end == sizes[0][0] / 8 { micros_of(numbers[0][0]) } else { time_in(line) }
  var row = Row { time: next_time(at, last_time), is_complete: true }
  var unexplained = line.size - explained - (end - sizes[0][0] / 8), column: Size = 1
  while unexplained > 0 {
    invariant every later in column..layout.is_used.size {
      not (layout.is_used[later] and numbers[later / lanes][later % lanes].is_nan())
    }

    start = end + 1
    end = cell_end(line, start)
    surplus = end - start - sizes[column / lanes][column % lanes] / 8
    if surplus > 0 and layout.is_used[column] {
      reading = parse_reading(line[start..end].trim())
      numbers[column / lanes][column % lanes] = reading
      if reading.is_nan() { row.is_complete = false }
    }

    unexplained -= surplus
    column += 1
  }

  row
}

inline fn cell_end(line: [u8], start: Size) -> Size {
  if start + 16 <= line.size {
    commas = masks.bitmask_x16(k => line[start + k] == ',')
    if commas != 0 { return start + commas.trailing_zeros() }
  }

  start + line[start..].find_or_end(',')
}

// The line has the wrong number of cells, but a mistake in one of them comes first.
fn refuse_unless_blank(line: [u8], layout: Layout, last_time: Micros?) {
  if line.trim().is_empty() { return }
  found = line.split(',').list()
  _ = next_time(time_in(line), last_time)
  for column in 1..min(found.size, layout.is_used.size) {
    if layout.is_used[column] { _ = parse_reading(found[column].trim()) }
  }

  fail if found.size < layout.is_used.size { Mistake.too_few_cells } else { Mistake.too_many_cells }
}

inline fn next_time(parsed: Micros?, last_time: Micros?) -> Micros {
  at = parsed else fail Mistake.bad_time
  if last_time is some(before) and at <= before { fail Mistake.time_not_later }
  at
}

pub fn Layout.of(header: [u8], ignored: [Channel]) -> Layout {
  parse_header(header, ignored) catch mistake { fail BadLine { line_number: 1, mistake } }
}

// The channels are sorted by line and floor, so the order of a file's columns doesn't matter.
fn parse_header(header: [u8], ignored: [Channel]) -> Layout {
  // Every channel's column is read, so none of its missing readings is overlooked.
  claim if succeeds {
    every column in result.columns { 1 <= column < result.is_used.size and result.is_used[column] }
  }

  text = header.utf8() else fail Mistake.no_time_column
  names = text.trim_prefix(byte_order_mark).split(',').map(name => name.trim().trim_chars("\""))
  if not names[0].equals_no_case_ascii("time") { fail Mistake.no_time_column }

  columns = names[1..].map(name => Channel.parse(name) else fail Mistake.bad_channel)
  if Set.of(columns).size < columns.size { fail Mistake.repeated_channel }

  var channels = columns.filter(channel => not ignored.has(channel))
  if channels.is_empty() { fail Mistake.no_channels }
  channels.sort_by(channel => (channel.line[..], channel.floor))
  Layout {
    channels,
    columns: channels.map(channel => 1 + (columns.find(channel) else panic("it came from there"))),
    is_used: [true] + columns.map(channel => not ignored.has(channel)),
  }
}

pub fn time_in(line: [u8]) -> Micros? { parse_time(line.cut(',').0.trim()) }

pub fn parse_time(cell: [u8]) -> Micros? {
  micros_of(cell.to_float() else return Micros.of((try time.parse(cell)).micros()))
}

inline fn micros_of(seconds: F64) -> Micros? {
  if seconds.abs() <= max_seconds { Micros.of(try (seconds * 1e6).round().to_int()) } else { none }
}

fn parse_reading(cell: [u8]) -> F64 {
  // A blank is a missing reading, and never a zero.
  claim if cell.is_empty() { succeeds and result.is_nan() }

  if cell.to_float() is some(reading) and reading.abs() <= max_reading { return reading }
  if cell.is_empty() or cell.equals_no_case_ascii("nan") { return F64.nan() }
  fail Mistake.bad_reading
}
