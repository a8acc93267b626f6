// Finds the spans of floors that have softened more than the rest of the tower. Each line of
// sensors is judged by itself, against a model of the tower that's fitted to its usual patterns.
import math
import parallel
import ./change { Change }
import ./channel { Channel }
import ./damage
import ./measure { Measure }
import ./model { Model, Sightings }
import ./pattern { Pattern, min_telling_share }
import ./track { Track }

// However well the earlier recordings agree, a smaller rise in flexibility is within normal.
const min_margin = 0.05

// Patterns that have slowed aren't measured just as they were. So a span that has softened by less
// than this share of its line's slowing can't be told from even softening.
const min_slowing_share = 0.2

// The weather never makes a pattern this many times as fast.
const max_credible_rise = 1.05

// The stories between two sensors of a line, or between the ground and its lowest sensor.
// `softening` is the logarithm of how many times more flexible they are than usual. Unless the span
// `is_placed`, other floors may be what softened, so it mustn't be named.
pub data Span { line: Text, lower: i16, upper: i16, softening: Measure, is_placed: Bool }

pub fn Span.is_flagged(self) -> Bool {
  claim result == (@is_placed and @softening.later > @softening.high)
  claim if result { @is_placed and @softening.is_above_all() }

  @is_placed and @softening.has_risen()
}

// A line's floors from the bottom up, each with its channel's position. The ground has no channel.
data Stack { floors: List<i16>, channels: List<Size?> }

// `slowings` has that of each channel's line. Returns the spans that can be judged, with the placed
// ones first, and otherwise the most softened.
pub fn spans_of(channels: [Channel], changes: [Change], slowings: [F64]) -> List<Span> {
  spans_between(channels, changes.map(it => it.track), credible_partners(changes), slowings)
}

// Where patterns have slowed, a partner that's much faster is a higher pattern that only looks like
// the usual one. It would point to the wrong floors.
fn credible_partners(changes: [Change]) -> List<Pattern?> {
  has_slowed = changes.any(it => it.flags().has(:slower))
  changes.map(it => {
    found = try it.partner
    if has_slowed and found.hz > max_credible_rise * it.usual.hz { none } else { some(found) }
  })
}

// `partners` has the later pattern of each track.
fn spans_between(
  channels: [Channel],
  tracks: [Track],
  partners: [Pattern?],
  slowings: [F64],
) -> List<Span> {
  require tracks.size == partners.size, slowings.size == channels.size

  lines = channel.lines_of(channels)
  spans = parallel.map(lines, line => {
    slowing =
      slowings[channels.find_where(it => it.line == line) else panic("a line has a channel")]
    Stack.of(line, channels).spans(line, tracks, partners, slowing) else []
  })

  spans.flatten().sorted_by(span => (not span.is_placed, -span.softening.later))
}

// The channels of a line are sorted by floor.
fn Stack.of(line: Str, channels: [Channel]) -> Stack {
  var stack = Stack { floors: [], channels: [] }
  for position, channel in channels {
    if channel.line != line { continue }
    if stack.floors.is_empty() and channel.floor > 0 {
      stack = Stack { floors: [0], channels: [none] }
    }

    stack.floors.push(channel.floor)
    stack.channels.push(position)
  }

  stack
}

// Returns none if there's no second span to judge against, or too little to judge by.
fn Stack.spans(
  self,
  line: Str,
  tracks: [Track],
  partners: [Pattern?],
  slowing: F64,
) -> List<Span>? {
  if @floors.size < 3 { return none }

  recordings = (try tracks.first()).sightings.size
  earlier = List.filled_by(recordings, i => @view(tracks.map(track => track.sightings[i])))
  sensors = @floors.last_items(@channels.count(channel => channel is not none))
  model = try Model.of(sensors, @view(tracks.map(track => some(track.usual()))), earlier)
  findings = try damage.assess(model, earlier, @view(partners))

  // What's below a sensor on the ground floor or lower isn't a span.
  var spans = List<Span>()
  for i, it in findings.last_items(@floors.size - 1) {
    if it.earlier.size < measure.min_earlier { return none }
    if not (it.later.is_finite() and it.earlier.all(value => value.is_finite())) { return none }
    spans.push(Span {
      line,
      lower: @floors[i],
      upper: @floors[i + 1],
      softening: Measure.of(it.earlier, it.later, min_margin),
      is_placed: it.is_placed and it.later >= min_slowing_share * slowing,
    })
  }

  spans
}

// The patterns as this line's sensors see them.
fn Stack.view(self, patterns: [Pattern?]) -> Sightings {
  patterns.map(sighting => {
    found = try sighting
    movements = @channels.filter_map(channel => found.shape[try channel])
    if math.dot(movements, movements) < min_telling_share { return none }
    some(Pattern { ..found, shape: pattern.unit_shape(movements) })
  })
}
