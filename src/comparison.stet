// Compares the patterns after the earthquake with those of the earlier recordings.
import ./baseline { Baseline }
import ./channel { Channel }
import ./filing
import ./floors { Span }
import ./measure { Measure }
import ./pairing { Matching, Reach, is_sighting_of, times_in }
import ./pattern { Pattern, min_telling_share }
import ./recording { Micros }
import ./slowing
import ./survey { Survey }
import ./track { Track }

// However well the earlier recordings agree, smaller changes than these are within normal.
const min_frequency_margin = 0.01
const min_shape_margin = 0.05

// The weather never makes a pattern this many times as fast.
const max_credible_rise = 1.05

// How the pattern of a `track` differs in its later `partner`. `presence` is 1 for a recording that
// has the pattern or one it may have merged with, or else 0.
pub data Change {
  track: Track,
  partner: Pattern?,
  usual: Pattern,
  presence: Measure,
  shift: Shift?,
}

// `shape` is the share of the movement that the usual shape and its neighbors don't explain.
pub data Shift { hz: Measure, shape: Measure }

// `unpaired` has the later patterns that have no usual one to be compared with. `lost_lines` has
// the lines of sensors that usually show sway, and in which nothing could be compared.
pub data Comparison {
  changes: List<Change>,
  unpaired: List<Pattern>,
  lost_lines: List<Text>,
  spans: List<Span>,
}

pub type Mismatch =
  | too_few
  | channels(name: Text)
  | repeated(first: Text, second: Text)
  | repeated_in_time(first: Text, second: Text)
  | no_baseline

pub Mismatch is Shown {
  fn text(self) -> Text {
    match self {
      :too_few => "it takes {measure.min_earlier} earlier recordings to know the normal variation"
      :channels(name) => {
        "{name} has other channels than the later recording: leave out the odd ones with --ignore"
      }
      :repeated(first, second) => "{first} and {second} are the same recording"
      :repeated_in_time(first, second) => "{first} and {second} are the same recording, and overlap"
      :no_baseline => "the earlier recordings have no sway pattern in common"
    }
  }
}

pub table Flag | words: Str {
  missing      | "MISSING"
  slower       | "SLOWER"
  faster       | "FASTER"
  reshaped     | "NEW SHAPE"
}

// The spans to inspect, in order.
pub fn Comparison.flagged_spans(self) -> List<Span> {
  claim every span in result { span.is_placed and span.softening.is_above_all() }
  claim identical(
    result,
    @spans.filter(it => it.is_placed and it.softening.later > it.softening.high),
  )

  @spans.filter(span => span.is_flagged())
}

// The span to suggest when none is flagged.
pub fn Comparison.weak_lead(self) -> Span? {
  claim if result is some(span) { span.is_placed }

  copy @spans.first_where(span => span.is_placed)
}

pub fn Change.flags(self) -> List<Flag> {
  // A flag means that the later recording is beyond every earlier one.
  claim every flag in result { is_beyond_spread(self, flag) }

  // There's a flag just when the later recording is outside the normal range.
  claim every flag: Flag { result.has(flag) == is_outside_range(self, flag) }

  var flags = List<Flag>()
  if @presence.has_fallen() { flags.push(:missing) }
  if @shift is some(shift) {
    if shift.hz.has_fallen() { flags.push(:slower) }
    if shift.hz.has_risen() { flags.push(:faster) }
    if shift.shape.has_risen() { flags.push(:reshaped) }
  }

  flags
}

spec fn is_beyond_spread(change: Change, flag: Flag) -> Bool {
  match flag {
    :missing => change.presence.is_below_all()
    :slower => change.shift is some(shift) and shift.hz.is_below_all()
    :faster => change.shift is some(shift) and shift.hz.is_above_all()
    :reshaped => change.shift is some(shift) and shift.shape.is_above_all()
  }
}

pub spec fn is_outside_range(change: Change, flag: Flag) -> Bool {
  match flag {
    :missing => change.presence.later < change.presence.low
    :slower => change.shift is some(shift) and shift.hz.later < shift.hz.low
    :faster => change.shift is some(shift) and shift.hz.later > shift.hz.high
    :reshaped => change.shift is some(shift) and shift.shape.later > shift.shape.high
  }
}

// `quakes` has any times of earthquakes that the user gave.
pub fn compare(earlier: [Survey], later: Survey, quakes: [Micros] = []) -> Comparison {
  // Each later pattern is compared with one usual pattern, or is listed as unpaired.
  claim if succeeds {
    every wanted: Pattern {
      result.changes.count(it => is_sighting_of(it.partner, wanted))
          + times_in(result.unpaired, wanted)
        == times_in(later.patterns, wanted)
    }
  }

  // No earlier pattern is used twice.
  claim if succeeds {
    every index, patterns in baseline.days_of(earlier) {
      every wanted: Pattern {
        baseline.times_tracked(result.changes.map(it => it.track), index, wanted)
          <= times_in(patterns, wanted)
      }
    }
  }

  claim if succeeds {
    every change in result.changes { change.has_own_frequencies() }
  }

  // A usual pattern and a later one that fit are never both left over.
  claim if succeeds {
    every change in result.changes {
      every found in result.unpaired {
        change.partner is not none
          or not pairing.fits(change.usual, found, reach_between(earlier, later))
      }
    }
  }

  claim if succeeds {
    filing.is_right(earlier, later, quakes) and filing.has_no_piece(earlier, later)
  }

  check_comparable(earlier, later, quakes)
  filing.check(earlier, later, quakes)
  Baseline { tracks, known } = Baseline.of(earlier, later.max_hz)
  if tracks.is_empty() { fail Mismatch.no_baseline }
  filing.check_pieces(earlier, later)

  usual = tracks.map(track => track.usual())
  slowings = slowing.by_channel(later.channels, usual, later.patterns, known)
  reach = Reach.to_later(later, tracks, known, slowings)
  Matching { partners, unpaired } = pairing.match_up(usual, later.patterns, reach)
  changes = List.filled_by(tracks.size, i => change_of(tracks[i], partners[i], later.patterns))
  lost_lines = channel.lines_of(later.channels).filter(it => is_lost(it, later.channels, changes))
  spans = floors.spans_of(later.channels, tracks, credible_partners(changes), slowings)
  Comparison { changes, unpaired, lost_lines, spans }
}

// How far apart a usual pattern and a later one may be, and still fit.
spec fn reach_between(earlier: [Survey], later: Survey) -> Reach {
  Baseline { tracks, known } = Baseline.of(earlier, later.max_hz)
  usual = tracks.map(track => track.usual())
  Reach.to_later(
    later,
    tracks,
    known,
    slowing.by_channel(later.channels, usual, later.patterns, known),
  )
}

// Where patterns have slowed, a partner that's much faster is a higher pattern that only looks like
// the usual one. It would point to the wrong floors.
fn credible_partners(changes: [Change]) -> List<Pattern?> {
  has_slowed = changes.any(it => it.flags().has(:slower))
  changes.map(it => {
    found = try it.partner
    if has_slowed and found.hz > max_credible_rise * it.usual.hz { none } else { some(found) }
  })
}

// The usual share has to be well above the least, so that a line isn't lost by chance.
fn is_lost(line: Str, channels: [Channel], changes: [Change]) -> Bool {
  changes.any(it => it.usual.share_in(line, channels) >= 2.0 * min_telling_share)
    and not changes.any(
      it => it.partner is some(found) and found.share_in(line, channels) >= min_telling_share
    )
}

// Says that the frequencies that are compared are those of the track and of its partner.
spec fn Change.has_own_frequencies(self) -> Bool {
  some(found) = @partner else return @shift is none
  @shift is some(shift)
    and identical(shift.hz.later, found.hz)
    and identical(shift.hz.earlier, @track.seen().map(it => it.hz))
}

// A repeated earlier recording would shrink the spread, and the later one would hide in it.
fn check_comparable(earlier: [Survey], later: Survey, quakes: [Micros]) {
  if earlier.size < measure.min_earlier { fail Mismatch.too_few }
  for i, survey in earlier {
    if survey.channels != later.channels { fail Mismatch.channels(survey.name) }
    if survey.patterns == later.patterns { fail repetition(survey, later, quakes) }
    if earlier[..i].first_where(other => other.patterns == survey.patterns) is some(twin) {
      fail repetition(twin, survey, quakes)
    }
  }
}

fn repetition(first: Survey, second: Survey, quakes: [Micros]) -> Mismatch {
  if filing.overlap(first, second, quakes) {
    :repeated_in_time(first.name, second.name)
  } else {
    :repeated(first.name, second.name)
  }
}

fn change_of(track: Track, partner: Pattern?, all_later: [Pattern]) -> Change {
  claim identical(result.track, track) and identical(result.partner, partner)
  claim result.has_own_frequencies() and identical(result.usual, track.usual())

  may_have_merged = track.is_in_place(all_later)
  seen = track.sightings.map(sighting => one_if(sighting is not none))
  Change {
    track,
    partner,
    usual: track.usual(),
    presence: Measure.of(seen, one_if(partner is not none or may_have_merged), 0.0),
    shift: partner.map(found => shift_of(track.seen(), found, track.neighbors)),
  }
}

fn one_if(is_true: Bool) -> F64 {
  if is_true { 1.0 } else { 0.0 }
}

fn shift_of(seen: [Pattern], found: Pattern, neighbors: [Pattern]) -> Shift {
  usual = pattern.average(seen)

  // Each earlier shape is set against the others only, as the later one has no part in the average.
  strays = List.filled_by(seen.size, i => {
    seen[i].unexplained_by([pattern.average(seen[..i] + seen[i + 1..])] + neighbors)
  })

  Shift {
    hz: Measure.of(seen.map(it => it.hz), found.hz, min_frequency_margin * usual.hz),
    shape: Measure.of(strays, found.unexplained_by([usual] + neighbors), min_shape_margin),
  }
}
