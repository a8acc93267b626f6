// Judges how one usual pattern has changed in the later recording.
import ./measure { Measure }
import ./pattern { Pattern }
import ./track { Track }

// However well the earlier recordings agree, smaller changes than these are within normal.
const min_frequency_margin = 0.01
const min_shape_margin = 0.05

// How the pattern of a `track` differs in its later `partner`. `presence` is 1 for a recording that
// has the pattern or one it may have merged with, or else 0.
pub data Change {
  track: Track,
  partner: Pattern?,
  usual: Pattern,
  presence: Measure,
  shift: Shift?,
}

// `shape` is the share of the movement that the usual shape and its neighbors don't explain.
pub data Shift { hz: Measure, shape: Measure }

pub table Flag | words: Str {
  missing      | "MISSING"
  slower       | "SLOWER"
  faster       | "FASTER"
  reshaped     | "NEW SHAPE"
}

pub fn Change.of(track: Track, partner: Pattern?, all_later: [Pattern]) -> Change {
  claim identical(result.track, track) and identical(result.partner, partner)
  claim result.has_own_frequencies() and identical(result.usual, track.usual())

  may_have_merged = track.is_in_place(all_later)
  seen = track.sightings.map(sighting => one_if(sighting is not none))
  Change {
    track,
    partner,
    usual: track.usual(),
    presence: Measure.of(seen, one_if(partner is not none or may_have_merged), 0.0),
    shift: partner.map(found => shift_of(track.seen(), found, track.neighbors)),
  }
}

fn one_if(is_true: Bool) -> F64 {
  if is_true { 1.0 } else { 0.0 }
}

fn shift_of(seen: [Pattern], found: Pattern, neighbors: [Pattern]) -> Shift {
  usual = pattern.average(seen)

  // Each earlier shape is set against the others only, as the later one has no part in the average.
  strays = List.filled_by(seen.size, i => {
    seen[i].unexplained_by([pattern.average(seen[..i] + seen[i + 1..])] + neighbors)
  })

  Shift {
    hz: Measure.of(seen.map(it => it.hz), found.hz, min_frequency_margin * usual.hz),
    shape: Measure.of(strays, found.unexplained_by([usual] + neighbors), min_shape_margin),
  }
}

// Says that the frequencies that are compared are those of the track and of its partner.
pub spec fn Change.has_own_frequencies(self) -> Bool {
  some(found) = @partner else return @shift is none
  @shift is some(shift)
    and identical(shift.hz.later, found.hz)
    and identical(shift.hz.earlier, @track.seen().map(it => it.hz))
}

pub fn Change.flags(self) -> List<Flag> {
  // A flag means that the later recording is beyond every earlier one.
  claim every flag in result { is_beyond_spread(self, flag) }

  // There's a flag just when the later recording is outside the normal range.
  claim every flag: Flag { result.has(flag) == is_outside_range(self, flag) }

  var flags = List<Flag>()
  if @presence.has_fallen() { flags.push(:missing) }
  if @shift is some(shift) {
    if shift.hz.has_fallen() { flags.push(:slower) }
    if shift.hz.has_risen() { flags.push(:faster) }
    if shift.shape.has_risen() { flags.push(:reshaped) }
  }

  flags
}

spec fn is_beyond_spread(change: Change, flag: Flag) -> Bool {
  match flag {
    :missing => change.presence.is_below_all()
    :slower => change.shift is some(shift) and shift.hz.is_below_all()
    :faster => change.shift is some(shift) and shift.hz.is_above_all()
    :reshaped => change.shift is some(shift) and shift.shape.is_above_all()
  }
}

pub spec fn is_outside_range(change: Change, flag: Flag) -> Bool {
  match flag {
    :missing => change.presence.later < change.presence.low
    :slower => change.shift is some(shift) and shift.hz.later < shift.hz.low
    :faster => change.shift is some(shift) and shift.hz.later > shift.hz.high
    :reshaped => change.shift is some(shift) and shift.shape.later > shift.shape.high
  }
}
