// The recordings that were given. Each can be surveyed more than once, even if it came by a pipe.
import cli
import io
import ./channel { Channel }
import ./correlation { Unusable }
import ./crew
import ./fault { Fault }
import ./piece { BadFile, Piece }
import ./source { Source }
import ./survey { Hertz, NoPatterns, Survey }

// At most this many recordings are open at once.
const max_open = 64

// Why there's no report, in the user's words. It has a `fault` if it advises ignoring a channel.
pub data Refusal { message: Text, fault: Fault? = none }

// The file of each of a recording's pieces, in order.
pub type PieceFiles = List<cli.File> where it.size > 0

// There may be thousands of pieces, so copies of an input share them.
pub type Content = readable(Frozen<List<Piece>>) | unreadable(Refusal)

// `channels` has all that the header names, even those that are ignored.
pub data Input { name: Text, channels: List<Channel>, content: Content }

// The recordings of a comparison, as they were given and once they've been surveyed.
pub data Inputs { earlier: List<Input>, later: Input }
pub data Surveys { earlier: List<Survey>, later: Survey }

// The later recording's refusal, or else those of some earlier ones, by their positions.
pub type Unsurveyed = later(Refusal) | earlier(Map<Size, Refusal>)

type Attempt = surveyed(Survey) | refused(Refusal)

// Reads the header of each piece, or the whole of a pipe. A bad reading ends a pipe early if its
// channel `is_needed`, so those channels mustn't be ignored later.
pub fn Input.open(files: PieceFiles, is_needed: fn(Channel) -> Bool) -> Input {
  // Unless the recording is refused, it has each piece that was given, in order.
  claim if result.content is :readable(pieces) {
    pieces.size == files.size and every i, it in pieces { identical(it.file, files[i]) }
  }

  var name = "{files[0].text()}", pieces = List<Piece>()
  if files.size > 1 { name.add(" to {files[files.size - 1].text()}") }
  for file in files {
    next = Piece.of(file, pieces.first()?.layout, is_needed) catch failure {
      message = if failure is io.Error(e) { "{e.unquoted()}" } else { "{file.text()}: {failure}" }
      return Input { name, channels: [], content: :unreadable(Refusal { message }) }
    }

    pieces.push(next)
  }

  Input { name, channels: pieces[0].layout.channels, content: :readable(Frozen.of(pieces)) }
}

pub fn Input.is_readable(self) -> Bool { @content is not :unreadable(_) }

pub fn Input.is_on_disk(self) -> Bool {
  @content is :readable(pieces) and pieces.all(it => it.pipe is none)
}

// The later recording is first.
pub fn Inputs.all(self) -> List<Input> { [@later] + @earlier }

// Each channel that any of the recordings has, once.
pub fn channels_in(inputs: [Input]) -> List<Channel> {
  Set.of(inputs.flat_map(it => copy it.channels)).keys()
}

fn Input.source(self, ignored: [Channel], max_hz: Hertz?) -> Source {
  // What's surveyed has the rows of each piece, in order.
  claim if succeeds {
    @content is :readable(pieces)
      and result.pieces.size == pieces.size
      and every i, it in result.pieces { it.name == pieces[i].file.text() }
  }

  match @content {
    :readable(pieces) => {
      // There may be more pieces than the system lets a program have open.
      Source.new(@name, pieces.map(it => it.rows(ignored, stays_open: pieces.size == 1)), max_hz)
    }
    :unreadable(refusal) => fail copy refusal
  }
}

// Finishes what the cores left undone.
fn Input.attempt(self, outcome: crew.Outcome, ignored: [Channel], max_hz: Hertz?) -> Attempt {
  match outcome {
    :surveyed(survey) => :surveyed(survey)
    :unusable(reason) => :refused(@refusal_for(reason))
    :unknown => Attempt.surveyed(@survey_in_order(ignored, max_hz)) catch it { :refused(it) }
  }
}

fn Input.survey_in_order(self, ignored: [Channel], max_hz: Hertz?) -> Survey {
  @source(ignored, max_hz).survey() catch failure {
    fail match failure {
      Refusal(it) => it
      io.Error(e) => Refusal { message: "{e.unquoted()}" }
      BadFile(it) => Refusal { message: "{it}" }
      Unusable(it) => @refusal_for(it)
      else => Refusal { message: "{@name}: {failure}" }
    }
  }
}

fn Input.refusal_for(self, unusable: Unusable) -> Refusal {
  fault: Fault? = match unusable {
    :stuck(channel) => Fault { channel, reason: :stuck, file: @name }
    :patchy(channel) => Fault { channel, reason: :patchy, file: @name }
    else => none
  }

  Refusal { message: "{@name}: {unusable}", fault }
}

// Opens the first recordings, up to one that's refused.
fn open_ahead(inputs: [Input], ignored: [Channel], max_hz: Hertz?) -> List<Source> {
  var sources = List<Source>()
  for it in inputs.first_items(max_open) {
    sources.push(it.source(ignored, max_hz) catch _ { return sources })
  }

  sources
}

// Tries each recording, but stops if one of the first `vital` is refused.
fn attempt_all(inputs: [Input], vital: Size, ignored: [Channel], max_hz: Hertz?) -> List<Attempt> {
  var attempts = List<Attempt>()
  while attempts.size < inputs.size {
    sources = open_ahead(inputs[attempts.size..], ignored, max_hz)
    var outcomes = crew.survey_all(sources, max(vital - attempts.size, 0))
    if outcomes.is_empty() { outcomes.push(:unknown) }
    for outcome in outcomes {
      attempts.push(inputs[attempts.size].attempt(outcome, ignored, max_hz))
      if attempts.size <= vital and attempts.last() is some(:refused(_)) { return attempts }
    }
  }

  attempts
}

pub fn Input.survey(self, ignored: [Channel], max_hz: Hertz?) -> Survey {
  match attempt_all([self], vital: 1, ignored, max_hz)[0] {
    :surveyed(survey) => survey
    :refused(it) => fail copy it
  }
}

pub fn Input.refusal(self, ignored: [Channel], max_hz: Hertz?) -> Refusal? {
  _ = @survey(ignored, max_hz) catch refusal { return refusal }
  none
}

// The earlier recordings at the positions in `read_first`, which rise, are read before the rest,
// and if the refusal of one `is_enough`, no others are. The later recording comes next, and its
// refusal is always enough. Otherwise each earlier recording is read, so that the failure has every
// refusal.
pub fn survey_all(
  inputs: Inputs,
  ignored: [Channel],
  max_hz: Hertz?,
  read_first: [Size],
  is_enough: fn(Refusal) -> Bool,
) -> Surveys {
  first = attempt_all(read_first.map(it => inputs.earlier[it]), vital: 0, ignored, max_hz)
  refusals = refusals_in(first, i => read_first[i])
  if refusals.any((_, it) => is_enough(it)) { fail Unsurveyed.earlier(refusals) }

  // The cores take the rest as one job, so that none of them waits for the later recording.
  var rest: List<Input> = [inputs.later]
  for position, it in inputs.earlier {
    if not read_first.has(position) { rest.push(it) }
  }

  var attempts = attempt_all(rest, vital: 1, ignored, max_hz)
  later = match attempts.remove(0) {
    :surveyed(survey) => survey
    :refused(refusal) => fail Unsurveyed.later(refusal)
  }

  for i, position in read_first { attempts.insert(position, first[i]) }
  earlier = attempts.map(it => {
    :surveyed(survey) = it else fail Unsurveyed.earlier(refusals_in(attempts, i => i))
    copy survey
  })

  Surveys { earlier, later }
}

fn refusals_in(attempts: [Attempt], position_of: fn(Size) -> Size) -> Map<Size, Refusal> {
  var refusals = Map<Size, Refusal>()
  for i, it in attempts {
    if it is :refused(refusal) { refusals[position_of(i)] = refusal }
  }

  refusals
}

// Surveys by itself each piece of the later recording that may be an earlier one too. That's
// slow, so it's only done for a piece that begins with the same readings as one of them.
pub fn survey_suspect_pieces(inputs: Inputs, ignored: [Channel], max_hz: Hertz?) -> List<Survey> {
  Inputs { earlier, later } = inputs
  if later.pieces().size == 1 { return [] }

  beginnings = earlier.flat_map(it => it.pieces().map(whole => whole.first_readings(ignored)))
  later.pieces().filter_map(it => {
    if not beginnings.has(it.first_readings(ignored)) { return none }
    survey_alone(it, ignored, max_hz)
  })
}

// The piece has been read before. Returns none if it's no recording by itself.
fn survey_alone(alone: Piece, ignored: [Channel], max_hz: Hertz?) -> Survey? {
  name = alone.file.text()
  some(Source.new(name, [alone.rows(ignored, stays_open: true)], max_hz).survey()) catch failure {
    if failure is Unusable(_) | NoPatterns(_) { return none }
    fail Refusal { message: "{piece.changed(name)}" }
  }
}

fn Input.pieces(self) -> [Piece] {
  if @content is :readable(pieces) { pieces } else { [] }
}
