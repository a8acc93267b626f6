// The recordings that were given. Each can be surveyed more than once, even if it came by a pipe.
import cli
import io
import ./channel { Channel }
import ./correlation { Unusable }
import ./crew
import ./fault { Fault }
import ./recording { Layout }
import ./segment { BadFile, Pipe, Segment }
import ./source { Source }
import ./survey { Hertz, NoPatterns, Survey }

// At most this many files are open at once.
const open_files = 64

// Why there's no report, in the user's words. It has a `fault` if it advises ignoring a channel.
// If one of several recordings is refused, `position` says which.
pub data Refusal { message: Text, fault: Fault? = none, position: Size = 0 }

// The files of one recording, in order. The user knows them as its pieces.
pub type Files = List<cli.File> where it.size > 0

// A file whose header has been read. It's on disk unless it has a `pipe`.
pub data Opened { file: cli.File, layout: Layout, first_row: List<u8>, pipe: Pipe? }

pub type Content = readable(List<Opened>) | unreadable(Refusal)

// `channels` has all that the header names, even those that are ignored.
pub data Input { name: Text, channels: List<Channel>, content: Content }

// Reads the header of each file, or the whole of a pipe. A bad reading ends a pipe early if its
// channel `is_needed`, so those channels mustn't be ignored later.
pub fn Input.open(files: Files, is_needed: fn(Channel) -> Bool) -> Input {
  // Unless the recording is refused, it has each piece that was given, in order.
  claim if result.content is :readable(opened) {
    opened.size == files.size and every i, it in opened { identical(it.file, files[i]) }
  }

  var name = "{files[0].text()}", opened = List<Opened>()
  if files.size > 1 { name.add(" to {files[files.size - 1].text()}") }
  for file in files {
    next = Opened.of(file, opened.first()?.layout, is_needed) catch failure {
      message = if failure is io.Error(e) { "{e.unquoted()}" } else { "{file.text()}: {failure}" }
      return Input { name, channels: [], content: :unreadable(Refusal { message }) }
    }

    opened.push(next)
  }

  Input { name, channels: opened[0].layout.channels, content: :readable(opened) }
}

data OtherHeader {}

OtherHeader is Shown {
  fn text(self) -> Text {
    "it has to have the first piece's channels, in the same order"
  }
}

// The header is checked first, since a pipe may never end.
fn Opened.of(file: cli.File, wanted: Layout?, is_needed: fn(Channel) -> Bool) -> Opened {
  var reader = io.reader(file.path())
  header = reader.read_until('\n') else []
  layout = Layout.of(header, [])
  if wanted is some(first) and layout != first { fail OtherHeader {} }
  if reader.size() is none {
    pipe = Pipe.read(header, reader, is_needed)
    row = pipe.rows.value.split('\n').first_where(line => not line.trim().is_empty())
    return Opened { file, layout, first_row: copy (row else []), pipe }
  }

  var first_row = List<u8>()
  while first_row.trim().is_empty() { first_row = reader.read_until('\n') else break }
  Opened { file, layout, first_row, pipe: none }
}

// The readings of the first row, in the order of the channels and however they're spelled.
fn Opened.first_readings(self, ignored: [Channel]) -> List<F64> {
  cells = @first_row.split(',').list()
  var readings = List<F64>()
  for i, channel in @layout.channels {
    if ignored.has(channel) { continue }
    cell = cells.get(@layout.columns[i]) else continue
    if cell.trim().to_float() is some(reading) and not reading.is_nan() { readings.push(reading) }
  }

  readings
}

pub fn Input.is_readable(self) -> Bool { @content is not :unreadable(_) }

pub fn Input.is_on_disk(self) -> Bool {
  @content is :readable(files) and files.all(it => it.pipe is none)
}

// Each channel that any of the files has, once.
pub fn channels_in(inputs: [Input]) -> List<Channel> {
  Set.of(inputs.flat_map(it => copy it.channels)).keys()
}

fn Input.source(self, ignored: [Channel], max_hz: Hertz?) -> Source {
  // What's surveyed has a segment for each piece, in order.
  claim if succeeds {
    @content is :readable(files)
      and result.segments.size == files.size
      and every i, it in result.segments { it.name == files[i].file.text() }
  }

  match @content {
    :readable(files) => {
      // There may be more pieces than the system lets a program have open.
      segments = files.map(it => it.segment(ignored, stays_open: files.size == 1))
      Source.new(@name, segments, max_hz)
    }
    :unreadable(refusal) => fail copy refusal
  }
}

fn Opened.segment(self, ignored: [Channel], stays_open: Bool) -> Segment {
  if @pipe is some(pipe) { return Segment.of_pipe(@file.text(), pipe, ignored) }
  Segment.open(@file.text(), @file.path(), ignored, stays_open)
}

fn Input.survey_in_order(self, ignored: [Channel], max_hz: Hertz?) -> Survey {
  @source(ignored, max_hz).survey() catch failure {
    fail match failure {
      Refusal(it) => it
      io.Error(e) => Refusal { message: "{e.unquoted()}" }
      BadFile(it) => Refusal { message: "{it}" }
      Unusable(it) => Refusal { message: "{@name}: {it}", fault: @fault_in(it) }
      else => Refusal { message: "{@name}: {failure}" }
    }
  }
}

fn Input.fault_in(self, unusable: Unusable) -> Fault? {
  match unusable {
    :stuck(channel) => Fault { channel, reason: :stuck, file: @name }
    :patchy(channel) => Fault { channel, reason: :patchy, file: @name }
    else => none
  }
}

// Opens the first files, up to one that's refused.
fn open_ahead(inputs: [Input], ignored: [Channel], max_hz: Hertz?) -> List<Source> {
  var sources = List<Source>()
  for it in inputs.first_items(open_files) {
    sources.push(it.source(ignored, max_hz) catch _ { return sources })
  }

  sources
}

// The first file that can't be used is the one that's refused.
pub fn survey_all(inputs: [Input], ignored: [Channel], max_hz: Hertz?) -> List<Survey> {
  var surveys = List<Survey>()
  while surveys.size < inputs.size {
    rest = inputs[surveys.size..]
    found = crew.survey_all(open_ahead(rest, ignored, max_hz))
    {
      if found.is_empty() { surveys.push(rest[0].survey_in_order(ignored, max_hz)) }
      for i, it in found {
        surveys.push(it else rest[i].survey_in_order(ignored, max_hz))
      }
    } catch refusal {
      fail Refusal { ..refusal, position: surveys.size }
    }
  }

  surveys
}

// Surveys by itself each piece of `later` that may be one of the `earlier` recordings too. That's
// slow, so it's only done for a piece that begins with the same readings as one of them.
pub fn survey_twin_pieces(
  later: Input,
  earlier: [Input],
  ignored: [Channel],
  max_hz: Hertz?,
) -> List<Survey> {
  if later.files().size == 1 { return [] }

  beginnings = earlier.flat_map(it => it.files().map(file => file.first_readings(ignored)))
  later.files().filter_map(it => {
    if not beginnings.has(it.first_readings(ignored)) { return none }
    it.survey_alone(ignored, max_hz)
  })
}

// The file has been read before, as a piece. Returns none if it's no recording by itself.
fn Opened.survey_alone(self, ignored: [Channel], max_hz: Hertz?) -> Survey? {
  name = @file.text()
  some(Source.new(name, [@segment(ignored, stays_open: true)], max_hz).survey()) catch failure {
    if failure is Unusable(_) | NoPatterns(_) { return none }
    fail Refusal { message: "{segment.changed(name)}" }
  }
}

fn Input.files(self) -> [Opened] {
  if @content is :readable(files) { files } else { [] }
}
