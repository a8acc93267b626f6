// Reads a recording from CSV. The header is `time` and then the channels' names, and each row has a
// time and a reading for each channel.
import parallel
import time
import ./channel { Channel }

// Sums of squares of larger readings could overflow.
const max_reading = 1e100
const max_seconds = 1e12
const pieces_per_batch = 32
const byte_order_mark = "\u{feff}"

// A time in microseconds. It may count from 1970 or from any other moment.
pub type Micros = Int where -1_000_000_000_000_000_000 <= it <= 1_000_000_000_000_000_000

// A row is complete if every channel has a reading in it.
pub data Row { time: Micros, is_complete: Bool }

// `readings` has a number for each channel, row by row. One that's missing is a NaN.
pub data Recording { channels: List<Channel>, rows: List<Row> = [], readings: List<F64> = [] }

pub table Mistake  | message: Str {
  no_time_column   | "the header has to begin with the column \"time\""
  bad_channel      | "a channel's name is a floor and then a direction, such as 12x"
  repeated_channel | "two channels have the same name"
  no_channels      | "there are no channels to use"
  too_few_cells    | "the row has fewer cells than the header"
  too_many_cells   | "the row has more cells than the header"
  bad_time         | "a time is a number of seconds, or is written like 2027-01-09T02:00:00.01Z"
  time_not_later   | "the time isn't later than that of the row before"
  bad_reading      | "a reading is a number from -1e100 to 1e100, or blank or NaN if it's missing"
}

pub data BadLine { line_number: Int, mistake: Mistake }

pub BadLine is Shown {
  fn text(self) -> Text { "line {@line_number}: {@mistake.message}" }
}

// For each column after the time, `places` has its position in `channels`, or none to ignore it.
data Layout { channels: List<Channel>, places: List<Size?> }

// Takes a file in chunks, and parses a batch of its lines at a time. `layout` is none until the
// header has come.
pub type Parser {
  ignored: List<Channel>,
  batch_bytes: Size,
  pending: List<u8> = [],
  lines_done: Int = 0,
  layout: Layout? = none,
  recording: Recording = Recording { channels: [] },
}

// The rows of some whole lines, and how many lines those were, counting blank ones.
data Piece { recording: Recording, lines: Int }

pub fn Parser.new(ignored: [Channel], batch_bytes: Size = 1 << 22) -> Parser {
  Parser { ignored: copy ignored, batch_bytes }
}

pub fn Parser.add(edit self, chunk: [u8]) {
  if @pending.size + chunk.size >= @batch_bytes and chunk.find_last('\n') is some(end) {
    @pending.extend(chunk[..end])
    @parse_pending()
    @pending.extend(chunk[end + 1..])
  } else {
    @pending.extend(chunk)
  }
}

// The channels are sorted by line and floor, so the order of a file's columns doesn't matter.
pub fn Parser.finish(take self) -> Recording {
  var parser = take self
  parser.parse_pending()
  take parser.recording
}

fn Parser.parse_pending(edit self) {
  var start = 0
  if @layout is none {
    header = @pending[..@pending.find_or_end('\n')]
    layout = parse_header(header, @ignored) catch mistake {
      fail BadLine { line_number: 1, mistake }
    }

    @recording.channels = layout.channels
    @layout = layout
    @lines_done = 1
    start = header.size + 1
  }

  if @layout is some(layout) and start <= @pending.size {
    last_time = @recording.rows.last()?.time
    pieces = parse_on_all_cores(@pending[start..], layout, last_time)
      else [parse_lines(@pending[start..], layout, last_time, @lines_done)]
    for piece in pieces {
      @recording.rows.extend(piece.recording.rows)
      @recording.readings.extend(piece.recording.readings)
      @lines_done += piece.lines
    }
  }

  @pending.clear()
}

// Returns none if anything is wrong. A piece doesn't know its line numbers or the time before it,
// so the caller then parses the lines in order, to find the first mistake.
fn parse_on_all_cores(lines: [u8], layout: Layout, last_time: Micros?) -> List<Piece>? {
  var bounds = List<(Size, Size)>(), start: Size = 0
  while start <= lines.size {
    target = min(start + lines.size / pieces_per_batch, lines.size)
    end = target + lines[target..].find_or_end('\n')
    bounds.push((start, end))
    start = end + 1
  }

  pieces = parallel.map(
    bounds,
    ((from, to)) => parse_lines(lines[from..to], layout, none, 0),
  ) catch _ {
    return none
  }

  var latest = last_time
  for piece in pieces {
    first = piece.recording.rows.first() else continue
    if not is_later(first.time, latest) { return none }
    latest = piece.recording.rows.last()?.time
  }

  pieces
}

fn parse_lines(lines: [u8], layout: Layout, last_time: Micros?, lines_before: Int) -> Piece {
  var recording = Recording { channels: layout.channels }, count = 0
  for line in lines.split('\n') {
    count += 1
    if line.trim().is_empty() { continue }
    recording.add_row(
      line,
      layout.places,
      recording.rows.last()?.time else last_time,
    ) catch mistake {
      fail BadLine { line_number: lines_before + count, mistake }
    }
  }

  Piece { recording, lines: count }
}

fn is_later(at: Micros, last_time: Micros?) -> Bool {
  if last_time is some(before) { at > before } else { true }
}

fn parse_header(header: [u8], ignored: [Channel]) -> Layout {
  text = header.utf8() else fail Mistake.no_time_column
  names = text.trim_prefix(byte_order_mark).split(',').map(name => name.trim().trim_chars("\""))
  if not names[0].equals_no_case_ascii("time") { fail Mistake.no_time_column }

  columns = names[1..].map(name => Channel.parse(name) else fail Mistake.bad_channel)
  if Set.of(columns).size < columns.size { fail Mistake.repeated_channel }

  var channels = columns.filter(channel => not ignored.has(channel))
  if channels.is_empty() { fail Mistake.no_channels }
  channels.sort_by(channel => (channel.line[..], channel.floor))
  Layout { channels, places: columns.map(channel => channels.find(channel)) }
}

fn Recording.add_row(edit self, line: [u8], places: [Size?], last_time: Micros?) {
  var cells = line.split(',')
  at = parse_time((cells.next() else fail Mistake.too_few_cells).trim()) else fail Mistake.bad_time
  if not is_later(at, last_time) { fail Mistake.time_not_later }

  start = @readings.size
  @readings.grow_by(@channels.size, 0.0)
  for place in places {
    cell = cells.next() else fail Mistake.too_few_cells
    if place is some(channel) { @readings[start + channel] = parse_reading(cell.trim()) }
  }

  if cells.next() is not none { fail Mistake.too_many_cells }
  @rows.push(Row { time: at, is_complete: not @readings[start..].any(it => it.is_nan()) })
}

fn parse_time(cell: [u8]) -> Micros? {
  seconds = cell.to_float() else return Micros.of((try time.parse(cell)).micros())
  if seconds.abs() <= max_seconds { Micros.of(try (seconds * 1e6).round().to_int()) } else { none }
}

fn parse_reading(cell: [u8]) -> F64 {
  if cell.to_float() is some(reading) and reading.abs() <= max_reading { return reading }
  if cell.is_empty() or cell.equals_no_case_ascii("nan") { return F64.nan() }
  fail Mistake.bad_reading
}
