// The recordings that were given. Each can be surveyed more than once, even if it came by a pipe.
import cli
import io
import ./channel { Channel }
import ./correlation { Unusable }
import ./crew
import ./fault { Fault }
import ./piece { BadFile, Piece }
import ./source { Source }
import ./survey { Hertz, NoPatterns, Survey }

// At most this many recordings are open at once.
const max_open = 64

// Why there's no report, in the user's words. It has a `fault` if it advises ignoring a channel.
// If one of several recordings is refused, `position` says which.
pub data Refusal { message: Text, fault: Fault? = none, position: Size = 0 }

// The file of each of a recording's pieces, in order.
pub type PieceFiles = List<cli.File> where it.size > 0

pub type Content = readable(List<Piece>) | unreadable(Refusal)

// `channels` has all that the header names, even those that are ignored.
pub data Input { name: Text, channels: List<Channel>, content: Content }

// Reads the header of each piece, or the whole of a pipe. A bad reading ends a pipe early if its
// channel `is_needed`, so those channels mustn't be ignored later.
pub fn Input.open(files: PieceFiles, is_needed: fn(Channel) -> Bool) -> Input {
  // Unless the recording is refused, it has each piece that was given, in order.
  claim if result.content is :readable(pieces) {
    pieces.size == files.size and every i, it in pieces { identical(it.file, files[i]) }
  }

  var name = "{files[0].text()}", pieces = List<Piece>()
  if files.size > 1 { name.add(" to {files[files.size - 1].text()}") }
  for file in files {
    next = Piece.of(file, pieces.first()?.layout, is_needed) catch failure {
      message = if failure is io.Error(e) { "{e.unquoted()}" } else { "{file.text()}: {failure}" }
      return Input { name, channels: [], content: :unreadable(Refusal { message }) }
    }

    pieces.push(next)
  }

  Input { name, channels: pieces[0].layout.channels, content: :readable(pieces) }
}

pub fn Input.is_readable(self) -> Bool { @content is not :unreadable(_) }

pub fn Input.is_on_disk(self) -> Bool {
  @content is :readable(pieces) and pieces.all(it => it.pipe is none)
}

// Each channel that any of the recordings has, once.
pub fn channels_in(inputs: [Input]) -> List<Channel> {
  Set.of(inputs.flat_map(it => copy it.channels)).keys()
}

fn Input.source(self, ignored: [Channel], max_hz: Hertz?) -> Source {
  // What's surveyed has the rows of each piece, in order.
  claim if succeeds {
    @content is :readable(pieces)
      and result.pieces.size == pieces.size
      and every i, it in result.pieces { it.name == pieces[i].file.text() }
  }

  match @content {
    :readable(pieces) => {
      // There may be more pieces than the system lets a program have open.
      Source.new(@name, pieces.map(it => it.rows(ignored, stays_open: pieces.size == 1)), max_hz)
    }
    :unreadable(refusal) => fail copy refusal
  }
}

fn Input.survey_in_order(self, ignored: [Channel], max_hz: Hertz?) -> Survey {
  @source(ignored, max_hz).survey() catch failure {
    fail match failure {
      Refusal(it) => it
      io.Error(e) => Refusal { message: "{e.unquoted()}" }
      BadFile(it) => Refusal { message: "{it}" }
      Unusable(it) => @refusal_for(it)
      else => Refusal { message: "{@name}: {failure}" }
    }
  }
}

fn Input.refusal_for(self, unusable: Unusable) -> Refusal {
  Refusal { message: "{@name}: {unusable}", fault: @fault_in(unusable) }
}

fn Input.fault_in(self, unusable: Unusable) -> Fault? {
  match unusable {
    :stuck(channel) => Fault { channel, reason: :stuck, file: @name }
    :patchy(channel) => Fault { channel, reason: :patchy, file: @name }
    else => none
  }
}

// Opens the first recordings, up to one that's refused.
fn open_ahead(inputs: [Input], ignored: [Channel], max_hz: Hertz?) -> List<Source> {
  var sources = List<Source>()
  for it in inputs.first_items(max_open) {
    sources.push(it.source(ignored, max_hz) catch _ { return sources })
  }

  sources
}

// The first recording that can't be used is the one that's refused.
pub fn survey_all(inputs: [Input], ignored: [Channel], max_hz: Hertz?) -> List<Survey> {
  var surveys = List<Survey>()
  while surveys.size < inputs.size {
    rest = inputs[surveys.size..]
    found = crew.survey_all(open_ahead(rest, ignored, max_hz))
    {
      if found.is_empty() { surveys.push(rest[0].survey_in_order(ignored, max_hz)) }
      for i, it in found {
        match it {
          :surveyed(survey) => surveys.push(survey)
          :unusable(reason) => fail rest[i].refusal_for(reason)
          :unknown => surveys.push(rest[i].survey_in_order(ignored, max_hz))
        }
      }
    } catch refusal {
      fail Refusal { ..refusal, position: surveys.size }
    }
  }

  surveys
}

// Surveys by itself each piece of `later` that may be one of the `earlier` recordings too. That's
// slow, so it's only done for a piece that begins with the same readings as one of them.
pub fn survey_suspect_pieces(
  later: Input,
  earlier: [Input],
  ignored: [Channel],
  max_hz: Hertz?,
) -> List<Survey> {
  if later.pieces().size == 1 { return [] }

  beginnings = earlier.flat_map(it => it.pieces().map(whole => whole.first_readings(ignored)))
  later.pieces().filter_map(it => {
    if not beginnings.has(it.first_readings(ignored)) { return none }
    survey_alone(it, ignored, max_hz)
  })
}

// The piece has been read before. Returns none if it's no recording by itself.
fn survey_alone(alone: Piece, ignored: [Channel], max_hz: Hertz?) -> Survey? {
  name = alone.file.text()
  some(Source.new(name, [alone.rows(ignored, stays_open: true)], max_hz).survey()) catch failure {
    if failure is Unusable(_) | NoPatterns(_) { return none }
    fail Refusal { message: "{piece.changed(name)}" }
  }
}

fn Input.pieces(self) -> [Piece] {
  if @content is :readable(pieces) { pieces } else { [] }
}
