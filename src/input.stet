// The recordings that were given. Each can be surveyed more than once, even if it came by a pipe.
import cli
import io
import ./channel { Channel }
import ./correlation { Unusable }
import ./crew
import ./fault { Side }
import ./piece { BadFile, Piece }
import ./source { Source }
import ./survey { Hertz, NoPatterns, Survey }

// At most this many recordings are open at once.
const max_open = 64

// Why there's no report, in the user's words.
pub data Refusal { message: Text }

// The file of each of a recording's pieces, in order.
pub type PieceFiles = List<cli.File> where it.size > 0

pub type Content = readable(List<Piece>) | unreadable(Refusal)

// `channels` has all that the header names, even those that are ignored.
pub data Input { name: Text, channels: List<Channel>, content: Content }

// The recordings of a comparison, as they were given and once they've been surveyed.
pub data Inputs { earlier: List<Input>, later: Input }
pub data Surveys { earlier: List<Survey>, later: Survey }

// A recording that can't be used. It has `unusable` if it could be read to its end.
pub data Refused { input: Input, refusal: Refusal, unusable: Unusable? = none }

// This has the later recording, or if that can be used, each earlier one that can't.
pub data Unsurveyed { side: Side, refused: List<Refused> }

type Attempt = surveyed(Survey) | refused(Refused)

// Reads the header of each piece, or the whole of a pipe. A bad reading ends a pipe early if its
// channel `is_needed`, so those channels mustn't be ignored later.
pub fn Input.open(files: PieceFiles, is_needed: fn(Channel) -> Bool) -> Input {
  // Unless the recording is refused, it has each piece that was given, in order.
  claim if result.content is :readable(pieces) {
    pieces.size == files.size and every i, it in pieces { identical(it.file, files[i]) }
  }

  var name = "{files[0].text()}", pieces = List<Piece>()
  if files.size > 1 { name.add(" to {files[files.size - 1].text()}") }
  for file in files {
    next = Piece.of(file, pieces.first()?.layout, is_needed) catch failure {
      message = if failure is io.Error(e) { "{e.unquoted()}" } else { "{file.text()}: {failure}" }
      return Input { name, channels: [], content: :unreadable(Refusal { message }) }
    }

    pieces.push(next)
  }

  Input { name, channels: pieces[0].layout.channels, content: :readable(pieces) }
}

pub fn Input.is_readable(self) -> Bool { @content is not :unreadable(_) }

pub fn Input.lacks(self, channel: Channel) -> Bool { @is_readable() and not @channels.has(channel) }

pub fn Input.is_on_disk(self) -> Bool {
  @content is :readable(pieces) and pieces.all(it => it.pipe is none)
}

pub fn Inputs.all(self) -> List<Input> { [@later] + @earlier }

// Each channel that any of the recordings has, once.
pub fn channels_in(inputs: [Input]) -> List<Channel> {
  Set.of(inputs.flat_map(it => copy it.channels)).keys()
}

fn Input.source(self, ignored: [Channel], max_hz: Hertz?) -> Source {
  // What's surveyed has the rows of each piece, in order.
  claim if succeeds {
    @content is :readable(pieces)
      and result.pieces.size == pieces.size
      and every i, it in result.pieces { it.name == pieces[i].file.text() }
  }

  match @content {
    :readable(pieces) => {
      // There may be more pieces than the system lets a program have open.
      Source.new(@name, pieces.map(it => it.rows(ignored, stays_open: pieces.size == 1)), max_hz)
    }
    :unreadable(refusal) => fail copy refusal
  }
}

// Finishes what the cores left undone.
fn Input.attempt(self, outcome: crew.Outcome, ignored: [Channel], max_hz: Hertz?) -> Attempt {
  match outcome {
    :surveyed(survey) => :surveyed(survey)
    :unusable(reason) => :refused(@refused_as(reason))
    :unknown => Attempt.surveyed(@source(ignored, max_hz).survey()) catch failure {
      message = match failure {
        Unusable(reason) => return :refused(@refused_as(reason))
        Refusal(it) => it.message
        io.Error(e) => "{e.unquoted()}"
        BadFile(it) => "{it}"
        else => "{@name}: {failure}"
      }

      :refused(Refused { input: self, refusal: Refusal { message } })
    }
  }
}

fn Input.refused_as(self, unusable: Unusable) -> Refused {
  Refused { input: self, refusal: Refusal { message: "{@name}: {unusable}" }, unusable }
}

// Opens the first recordings, up to one that's refused.
fn open_ahead(inputs: [Input], ignored: [Channel], max_hz: Hertz?) -> List<Source> {
  var sources = List<Source>()
  for it in inputs.first_items(max_open) {
    sources.push(it.source(ignored, max_hz) catch _ { return sources })
  }

  sources
}

// Tries each recording, but stops if one of the first `vital` is refused.
fn attempt_all(inputs: [Input], vital: Size, ignored: [Channel], max_hz: Hertz?) -> List<Attempt> {
  var attempts = List<Attempt>()
  while attempts.size < inputs.size {
    sources = open_ahead(inputs[attempts.size..], ignored, max_hz)
    var outcomes = crew.survey_all(sources, max(vital - attempts.size, 0))
    if outcomes.is_empty() { outcomes.push(:unknown) }
    for outcome in outcomes {
      attempts.push(inputs[attempts.size].attempt(outcome, ignored, max_hz))
      if attempts.size <= vital and attempts.last() is some(:refused(_)) { return attempts }
    }
  }

  attempts
}

pub fn Input.survey(self, ignored: [Channel], max_hz: Hertz?) -> Survey {
  match attempt_all([self], vital: 1, ignored, max_hz)[0] {
    :surveyed(survey) => survey
    :refused(it) => fail copy it.refusal
  }
}

// The cores take all of the recordings as one job, so that none of them waits for the later one.
pub fn survey_all(inputs: Inputs, ignored: [Channel], max_hz: Hertz?) -> Surveys {
  attempts = attempt_all([inputs.later] + inputs.earlier, vital: 1, ignored, max_hz)
  later = match attempts[0] {
    :surveyed(survey) => survey
    :refused(it) => fail Unsurveyed { side: :later, refused: [it] }
  }

  refused = refused_in(attempts)
  if not refused.is_empty() { fail Unsurveyed { side: :earlier, refused } }
  Surveys { earlier: attempts[1..].filter_map(it => it.survey()), later }
}

// Those of the recordings that can't be used, in their order.
pub fn refused_of(inputs: [Input], ignored: [Channel], max_hz: Hertz?) -> List<Refused> {
  refused_in(attempt_all(inputs, vital: 0, ignored, max_hz))
}

fn refused_in(attempts: [Attempt]) -> List<Refused> {
  attempts.filter_map(attempt => if attempt is :refused(it) { some(copy it) } else { none })
}

fn Attempt.survey(self) -> Survey? {
  if self is :surveyed(survey) { survey } else { none }
}

// Surveys by itself each piece of the later recording that may be an earlier one too. That's
// slow, so it's only done for a piece that begins with the same readings as one of them.
pub fn survey_suspect_pieces(inputs: Inputs, ignored: [Channel], max_hz: Hertz?) -> List<Survey> {
  Inputs { earlier, later } = inputs
  if later.pieces().size == 1 { return [] }

  beginnings = earlier.flat_map(it => it.pieces().map(whole => whole.first_readings(ignored)))
  later.pieces().filter_map(it => {
    if not beginnings.has(it.first_readings(ignored)) { return none }
    survey_alone(it, ignored, max_hz)
  })
}

// The piece has been read before. Returns none if it's no recording by itself.
fn survey_alone(alone: Piece, ignored: [Channel], max_hz: Hertz?) -> Survey? {
  name = alone.file.text()
  some(Source.new(name, [alone.rows(ignored, stays_open: true)], max_hz).survey()) catch failure {
    if failure is Unusable(_) | NoPatterns(_) { return none }
    fail Refusal { message: "{piece.changed(name)}" }
  }
}

fn Input.pieces(self) -> [Piece] {
  if @content is :readable(pieces) { pieces } else { [] }
}
