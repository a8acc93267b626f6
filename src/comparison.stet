// Compares the patterns after the earthquake with those of the earlier recordings.
import ./baseline { Track }
import ./floors { Span }
import ./measure { Measure }
import ./pairing
import ./pattern { Pattern }
import ./survey { Survey }

// This follows a pattern that has lost a third of its frequency. Beyond that, it's missing.
const max_detuning = 0.41

// However well the earlier recordings agree, smaller changes than these are within normal.
const min_frequency_margin = 0.01
const min_shape_margin = 0.05

// `presence` is 1 for a recording that has the pattern, and 0 for one that doesn't.
pub data Change { usual: Pattern, presence: Measure, shift: Shift? }

// `shape` is the share of the movement that the usual shape doesn't explain.
pub data Shift { hz: Measure, shape: Measure }

// `unpaired` has the later patterns that have no usual one to be compared with.
pub data Comparison { changes: List<Change>, unpaired: List<Pattern>, spans: List<Span> }

pub type Mismatch =
  | too_few
  | channels(name: Text)
  | repeated(first: Text, second: Text)
  | no_baseline

pub Mismatch is Shown {
  fn text(self) -> Text {
    match self {
      :too_few => "it takes {measure.min_earlier} earlier recordings to know the normal variation"
      :channels(name) => {
        "{name} has other channels than the later recording: leave out the odd ones with --ignore"
      }
      :repeated(first, second) => "{first} and {second} are the same recording"
      :no_baseline => "the earlier recordings have no sway pattern in common"
    }
  }
}

pub table Flag | words: Str {
  missing      | "MISSING"
  slower       | "SLOWER"
  faster       | "FASTER"
  reshaped     | "NEW SHAPE"
}

// The spans to inspect, in order.
pub fn Comparison.flagged_spans(self) -> List<Span> {
  claim every span in result { span.softening.is_above_all() }

  @spans.filter(span => span.softening.has_risen())
}

pub fn Change.flags(self) -> List<Flag> {
  // A flag means that the later recording is beyond every earlier one.
  claim every flag in result { is_beyond_spread(self, flag) }

  var flags = List<Flag>()
  if @presence.has_fallen() { flags.push(:missing) }
  if @shift is some(shift) {
    if shift.hz.has_fallen() { flags.push(:slower) }
    if shift.hz.has_risen() { flags.push(:faster) }
    if shift.shape.has_risen() { flags.push(:reshaped) }
  }

  flags
}

spec fn is_beyond_spread(change: Change, flag: Flag) -> Bool {
  match flag {
    :missing => change.presence.is_below_all()
    :slower => change.shift is some(shift) and shift.hz.is_below_all()
    :faster => change.shift is some(shift) and shift.hz.is_above_all()
    :reshaped => change.shift is some(shift) and shift.shape.is_above_all()
  }
}

pub fn compare(earlier: [Survey], later: Survey) -> Comparison {
  check_comparable(earlier, later)
  tracks = baseline.tracks_through(earlier.map(survey => survey.patterns), later.max_hz)
  if tracks.is_empty() { fail Mismatch.no_baseline }

  pairs = pairing.pair(tracks.map(track => track.usual()), later.patterns, max_detuning)
  var partners = List<Pattern?>.filled(tracks.size, none), unpaired = List<Pattern>()
  for position, found in later.patterns {
    match pairs.first_where(pair => pair.later == position) {
      some(pair) => partners[pair.earlier] = found
      none => unpaired.push(found)
    }
  }

  changes = List.filled_by(tracks.size, i => change_of(tracks[i], partners[i]))
  Comparison { changes, unpaired, spans: floors.spans_of(later.channels, tracks, partners) }
}

// A repeated earlier recording would shrink the spread, and a later one among them would hide in
// it.
fn check_comparable(earlier: [Survey], later: Survey) {
  if earlier.size < measure.min_earlier { fail Mismatch.too_few }
  for i, survey in earlier {
    if survey.channels != later.channels { fail Mismatch.channels(survey.name) }
    if survey.patterns == later.patterns { fail Mismatch.repeated(survey.name, later.name) }
    if earlier[..i].first_where(other => other.patterns == survey.patterns) is some(twin) {
      fail Mismatch.repeated(twin.name, survey.name)
    }
  }
}

fn change_of(track: Track, partner: Pattern?) -> Change {
  Change {
    usual: track.usual(),
    presence: Measure.of(track.sightings.map(it => presence_of(it)), presence_of(partner), 0.0),
    shift: partner.map(found => shift_of(track.seen(), found)),
  }
}

fn presence_of(sighting: Pattern?) -> F64 {
  if sighting is none { 0.0 } else { 1.0 }
}

fn shift_of(seen: [Pattern], found: Pattern) -> Shift {
  usual = pattern.average(seen)

  // Each earlier shape is set against the others only, as the later one has no part in the average.
  strays =
    List.filled_by(seen.size, i => stray(seen[i], pattern.average(seen[..i] + seen[i + 1..])))
  Shift {
    hz: Measure.of(seen.map(it => it.hz), found.hz, min_frequency_margin * usual.hz),
    shape: Measure.of(strays, stray(found, usual), min_shape_margin),
  }
}

// Rounding can take a likeness just over 1.
fn stray(found: Pattern, usual: Pattern) -> F64 { max(1.0 - found.likeness(usual), 0.0).sqrt() }
