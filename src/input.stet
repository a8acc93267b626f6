// The files that were given. Each can be surveyed more than once, even if it's a pipe.
import io
import ./channel { Channel }
import ./correlation { Unusable }
import ./crew
import ./fault { Fault }
import ./recording { Layout }
import ./segment { BadFile, Pipe, Segment }
import ./source { Source }
import ./survey { Hertz, Survey }

// At most this many files are open at once.
const open_files = 64

// Why there's no report, in the user's words. It has a `fault` if it advises ignoring a channel.
pub data Refusal { message: Text, fault: Fault? = none }

pub type Content = on_disk | piped(Pipe) | unreadable(Refusal)

// `channels` has all that the header names, even those that are ignored.
pub data Input { name: Text, path: Path, channels: List<Channel>, content: Content }

// Reads the header of a file, or the whole of a pipe. A bad reading ends a pipe early if its
// channel `is_needed`, so those channels mustn't be ignored later.
pub fn Input.open(name: Str, path: Path, is_needed: fn(Channel) -> Bool) -> Input {
  {
    var reader = io.reader(path)
    header = reader.read_until('\n') else []
    channels = Layout.of(header, []).channels
    if reader.size() is not none { return Input { name, path, channels, content: :on_disk } }
    Input { name, path, channels, content: :piped(Pipe.read(header, reader, is_needed)) }
  } catch failure {
    message = if failure is io.Error(e) { "{e.unquoted()}" } else { "{name}: {failure}" }
    Input { name, path, channels: [], content: :unreadable(Refusal { message }) }
  }
}

pub fn Input.is_readable(self) -> Bool { @content is not :unreadable(_) }

// Each channel that any of the files has, once.
pub fn channels_in(inputs: [Input]) -> List<Channel> {
  Set.of(inputs.flat_map(it => copy it.channels)).keys()
}

fn Input.source(self, ignored: [Channel], max_hz: Hertz?) -> Source {
  rows = match @content {
    :on_disk => Segment.open(@name, @path, ignored)
    :piped(pipe) => Segment.of_pipe(@name, pipe, ignored)
    :unreadable(refusal) => fail copy refusal
  }

  Source.new(@name, [rows], max_hz)
}

fn Input.survey_in_order(self, ignored: [Channel], max_hz: Hertz?) -> Survey {
  @source(ignored, max_hz).survey() catch failure {
    fail match failure {
      Refusal(it) => it
      io.Error(e) => Refusal { message: "{e.unquoted()}" }
      BadFile(it) => Refusal { message: "{it}" }
      Unusable(it) => Refusal { message: "{@name}: {it}", fault: @fault_in(it) }
      else => Refusal { message: "{@name}: {failure}" }
    }
  }
}

fn Input.fault_in(self, unusable: Unusable) -> Fault? {
  match unusable {
    :stuck(channel) => Fault { channel, reason: :stuck, file: @name }
    :patchy(channel) => Fault { channel, reason: :patchy, file: @name }
    else => none
  }
}

// Opens the first files, up to one that's refused.
fn open_ahead(inputs: [Input], ignored: [Channel], max_hz: Hertz?) -> List<Source> {
  var sources = List<Source>()
  for it in inputs.first_items(open_files) {
    sources.push(it.source(ignored, max_hz) catch _ { return sources })
  }

  sources
}

// The first file that can't be used is the one that's refused.
pub fn survey_all(inputs: [Input], ignored: [Channel], max_hz: Hertz?) -> List<Survey> {
  var surveys = List<Survey>()
  while surveys.size < inputs.size {
    rest = inputs[surveys.size..]
    found = crew.survey_all(open_ahead(rest, ignored, max_hz))
    if found.is_empty() { surveys.push(rest[0].survey_in_order(ignored, max_hz)) }
    for i, it in found {
      surveys.push(it else rest[i].survey_in_order(ignored, max_hz))
    }
  }

  surveys
}
