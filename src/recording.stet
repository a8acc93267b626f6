// Reads a recording from CSV. The header is `time` and then the channels' names, and each row has a
// time and a reading for each channel.
import time
import ./channel { Channel }

// Sums of squares of larger readings could overflow.
const max_reading = 1e100
const max_seconds = 1e12
const byte_order_mark = "\u{feff}"

// A time in microseconds. It may count from 1970 or from any other moment.
pub type Micros = Int where -1_000_000_000_000_000_000 <= it <= 1_000_000_000_000_000_000

// A row is complete if every channel has a reading in it.
pub data Row { time: Micros, is_complete: Bool }

// `readings` has a number for each channel, row by row. One that's missing is a NaN.
pub data Recording { channels: List<Channel>, rows: List<Row> = [], readings: List<F64> = [] }

pub table Mistake  | message: Str {
  no_time_column   | "the header has to begin with the column \"time\""
  bad_channel      | "a channel's name is a floor and then a direction, such as 12x"
  repeated_channel | "two channels have the same name"
  no_channels      | "there are no channels to use"
  too_few_cells    | "the row has fewer cells than the header"
  too_many_cells   | "the row has more cells than the header"
  bad_time         | "a time is a number of seconds, or is written like 2027-01-09T02:00:00.01Z"
  time_not_later   | "the time isn't later than that of the row before"
  bad_reading      | "a reading is a number from -1e100 to 1e100, or blank or NaN if it's missing"
}

pub data BadLine { line_number: Int, mistake: Mistake }

pub BadLine is Shown {
  fn text(self) -> Text { "line {@line_number}: {@mistake.message}" }
}

// For each column after the time, `places` has its position in `channels`, or none to ignore it.
data Layout { channels: List<Channel>, places: List<Size?> }

// The channels are sorted by line and floor, so the order of a file's columns doesn't matter.
pub fn parse(csv: [u8], ignored: [Channel] = []) -> Recording {
  (header, body) = csv.cut('\n')
  layout = parse_header(header, ignored) catch mistake { fail BadLine { line_number: 1, mistake } }
  var recording = Recording { channels: layout.channels }, line_number = 1
  for line in (body else []).split('\n') {
    line_number += 1
    if line.trim().is_empty() { continue }
    recording.add_row(line, layout.places) catch mistake { fail BadLine { line_number, mistake } }
  }

  recording
}

fn parse_header(header: [u8], ignored: [Channel]) -> Layout {
  text = header.utf8() else fail Mistake.no_time_column
  names = text.trim_prefix(byte_order_mark).split(',').map(name => name.trim().trim_chars("\""))
  if not names[0].equals_no_case_ascii("time") { fail Mistake.no_time_column }

  columns = names[1..].map(name => Channel.parse(name) else fail Mistake.bad_channel)
  if Set.of(columns).size < columns.size { fail Mistake.repeated_channel }

  var channels = columns.filter(channel => not ignored.has(channel))
  if channels.is_empty() { fail Mistake.no_channels }
  channels.sort_by(channel => (channel.line[..], channel.floor))
  Layout { channels, places: columns.map(channel => channels.find(channel)) }
}

fn Recording.add_row(edit self, line: [u8], places: [Size?]) {
  var cells = line.split(',')
  at = parse_time((cells.next() else fail Mistake.too_few_cells).trim()) else fail Mistake.bad_time
  if @rows.last() is some(before) and at <= before.time { fail Mistake.time_not_later }

  start = @readings.size
  @readings.grow_by(@channels.size, 0.0)
  for place in places {
    cell = cells.next() else fail Mistake.too_few_cells
    if place is some(channel) { @readings[start + channel] = parse_reading(cell.trim()) }
  }

  if cells.next() is not none { fail Mistake.too_many_cells }
  @rows.push(Row { time: at, is_complete: not @readings[start..].any(it => it.is_nan()) })
}

fn parse_time(cell: [u8]) -> Micros? {
  seconds = cell.to_float() else return Micros.of((try time.parse(cell)).micros())
  if seconds.abs() <= max_seconds { Micros.of(try (seconds * 1e6).round().to_int()) } else { none }
}

fn parse_reading(cell: [u8]) -> F64 {
  if cell.to_float() is some(reading) and reading.abs() <= max_reading { return reading }
  if cell.is_empty() or cell.equals_no_case_ascii("nan") { return F64.nan() }
  fail Mistake.bad_reading
}
