// The recordings that were given. Each can be surveyed more than once, even if it came by a pipe.
import cli
import io
import ./channel { Channel }
import ./correlation { Unusable }
import ./crew
import ./fault { Fault }
import ./recording { Layout }
import ./segment { BadFile, Pipe, Segment }
import ./source { Source }
import ./survey { Hertz, Survey }

// At most this many files are open at once.
const open_files = 64

// Why there's no report, in the user's words. It has a `fault` if it advises ignoring a channel.
pub data Refusal { message: Text, fault: Fault? = none }

// The files of one recording, in order. The user knows them as its pieces.
pub type Files = List<cli.File> where it.size > 0

// A file whose header has been read. It's on disk unless it has a `pipe`.
pub data Opened { file: cli.File, layout: Layout, pipe: Pipe? }

pub type Content = readable(List<Opened>) | unreadable(Refusal)

// `channels` has all that the header names, even those that are ignored.
pub data Input { name: Text, channels: List<Channel>, content: Content }

// Reads the header of each file, or the whole of a pipe. A bad reading ends a pipe early if its
// channel `is_needed`, so those channels mustn't be ignored later.
pub fn Input.open(files: Files, is_needed: fn(Channel) -> Bool) -> Input {
  // Unless the recording is refused, it has each piece that was given, in order.
  claim if result.content is :readable(opened) {
    opened.size == files.size and every i, it in opened { identical(it.file, files[i]) }
  }

  var name = "{files[0].text()}", opened = List<Opened>()
  if files.size > 1 { name.add(" to {files[files.size - 1].text()}") }
  for file in files {
    next = Opened.of(file, opened.first()?.layout, is_needed) catch failure {
      message = if failure is io.Error(e) { "{e.unquoted()}" } else { "{file.text()}: {failure}" }
      return Input { name, channels: [], content: :unreadable(Refusal { message }) }
    }

    opened.push(next)
  }

  Input { name, channels: opened[0].layout.channels, content: :readable(opened) }
}

data OtherHeader {}

OtherHeader is Shown {
  fn text(self) -> Text {
    "it has to have the first piece's channels, in the same order"
  }
}

// The header is checked first, since a pipe may never end.
fn Opened.of(file: cli.File, wanted: Layout?, is_needed: fn(Channel) -> Bool) -> Opened {
  var reader = io.reader(file.path())
  header = reader.read_until('\n') else []
  layout = Layout.of(header, [])
  if wanted is some(first) and layout != first { fail OtherHeader {} }
  if reader.size() is not none { return Opened { file, layout, pipe: none } }
  Opened { file, layout, pipe: Pipe.read(header, reader, is_needed) }
}

pub fn Input.is_readable(self) -> Bool { @content is not :unreadable(_) }

pub fn Input.is_on_disk(self) -> Bool {
  @content is :readable(files) and files.all(it => it.pipe is none)
}

// Each channel that any of the files has, once.
pub fn channels_in(inputs: [Input]) -> List<Channel> {
  Set.of(inputs.flat_map(it => copy it.channels)).keys()
}

fn Input.source(self, ignored: [Channel], max_hz: Hertz?) -> Source {
  // What's surveyed has a segment for each piece, in order.
  claim if succeeds {
    @content is :readable(files)
      and result.segments.size == files.size
      and every i, it in result.segments { it.name == files[i].file.text() }
  }

  match @content {
    :readable(files) => {
      // There may be more pieces than the system lets a program have open.
      segments = files.map(it => it.segment(ignored, stays_open: files.size == 1))
      Source.new(@name, segments, max_hz)
    }
    :unreadable(refusal) => fail copy refusal
  }
}

fn Opened.segment(self, ignored: [Channel], stays_open: Bool) -> Segment {
  if @pipe is some(pipe) { return Segment.of_pipe(@file.text(), pipe, ignored) }
  Segment.open(@file.text(), @file.path(), ignored, stays_open)
}

fn Input.survey_in_order(self, ignored: [Channel], max_hz: Hertz?) -> Survey {
  @source(ignored, max_hz).survey() catch failure {
    fail match failure {
      Refusal(it) => it
      io.Error(e) => Refusal { message: "{e.unquoted()}" }
      BadFile(it) => Refusal { message: "{it}" }
      Unusable(it) => Refusal { message: "{@name}: {it}", fault: @fault_in(it) }
      else => Refusal { message: "{@name}: {failure}" }
    }
  }
}

fn Input.fault_in(self, unusable: Unusable) -> Fault? {
  match unusable {
    :stuck(channel) => Fault { channel, reason: :stuck, file: @name }
    :patchy(channel) => Fault { channel, reason: :patchy, file: @name }
    else => none
  }
}

// Opens the first files, up to one that's refused.
fn open_ahead(inputs: [Input], ignored: [Channel], max_hz: Hertz?) -> List<Source> {
  var sources = List<Source>()
  for it in inputs.first_items(open_files) {
    sources.push(it.source(ignored, max_hz) catch _ { return sources })
  }

  sources
}

// The first file that can't be used is the one that's refused.
pub fn survey_all(inputs: [Input], ignored: [Channel], max_hz: Hertz?) -> List<Survey> {
  var surveys = List<Survey>()
  while surveys.size < inputs.size {
    rest = inputs[surveys.size..]
    found = crew.survey_all(open_ahead(rest, ignored, max_hz))
    if found.is_empty() { surveys.push(rest[0].survey_in_order(ignored, max_hz)) }
    for i, it in found {
      surveys.push(it else rest[i].survey_in_order(ignored, max_hz))
    }
  }

  surveys
}
