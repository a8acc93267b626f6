// Finds the stretches of floors that have softened more than the rest of the tower.
//
// In each pattern, the stories between two sensors carry the inertia of all that's above them, and
// bend under it. The bend for each unit of that force is their flexibility, which damage raises.
// Weather changes every story alike, so each span is judged against the median span of its line.
import math
import ./baseline { Track }
import ./channel { Channel }
import ./measure { Measure }
import ./pattern { Pattern }
import ./statistics

// However well the earlier recordings agree, a smaller rise in flexibility is within normal.
const min_margin = 0.05

// A pattern with less of its movement in a line says nothing about that line.
const min_share = 0.1

// The stories between two sensors of a line, or between the ground and its lowest sensor.
// `softening` is the logarithm of how many times more flexible they are than usual.
pub data Span { line: Text, lower: i16, upper: i16, softening: Measure }

// A line's floors from the bottom up, each with its channel's position. The ground has no channel.
data Stack { floors: List<i16>, channels: List<Size?> }

// `partners` has the later pattern of each track. Returns the spans that can be judged, with the
// most softened first.
pub fn spans_of(channels: [Channel], tracks: [Track], partners: [Pattern?]) -> List<Span> {
  require tracks.size == partners.size

  usual = tracks.map(track => track.usual())
  recordings = tracks.first()?.sightings.size else 0
  var spans = List<Span>()
  for line in Set.of(channels.map(channel => channel.line)) {
    stack = Stack.of(line, channels)
    later = stack.softening(usual, partners) else continue
    earlier = List
      .filled_by(recordings, i => tracks.map(track => track.sightings[i]))
      .filter_map(sightings => stack.softening(usual, sightings))
    if earlier.size < measure.min_earlier { continue }

    for i, value in later {
      softening = Measure.of(earlier.map(values => values[i]), value, min_margin)
      spans.push(Span { line, lower: stack.floors[i], upper: stack.floors[i + 1], softening })
    }
  }

  spans.sorted_by(span => -span.softening.later)
}

// The channels of a line are sorted by floor.
fn Stack.of(line: Str, channels: [Channel]) -> Stack {
  var stack = Stack { floors: [], channels: [] }
  for position, channel in channels {
    if channel.line != line { continue }
    if stack.floors.is_empty() and channel.floor > 0 {
      stack = Stack { floors: [0], channels: [none] }
    }

    stack.floors.push(channel.floor)
    stack.channels.push(position)
  }

  stack
}

// Each span's softening in one recording, from the usual patterns that it shows. Returns none if
// there's no second span to judge against, or if some span doesn't bend in any of those patterns.
fn Stack.softening(self, usual: [Pattern], sightings: [Pattern?]) -> List<F64>? {
  if @floors.size < 3 { return none }

  // Waves shorten as the frequency rises. Those that the sensors are too far apart to follow would
  // put the damage in the wrong span.
  lowest = try usual.first_where(it => @shows(it))
  max_hz = lowest.hz * F64(@floors.size - 1)
  var before = List<Pattern>(), now = List<Pattern>()
  for i, sighting in sightings {
    if sighting is some(found) and usual[i].hz <= max_hz and @shows(usual[i]) and @shows(found) {
      before.push(usual[i])
      now.push(found)
    }
  }

  rises = List.filled_by(@floors.size - 1, span => {
    (@flexibility(span, now) / @flexibility(span, before)).ln()
  })

  if not rises.all(rise => rise.is_finite()) { return none }
  middle = statistics.median(rises)
  rises.map(rise => rise - middle)
}

fn Stack.movements(self, pattern: Pattern) -> List<F64> {
  @channels.map(channel => if channel is some(position) { pattern.shape[position] } else { 0.0 })
}

fn Stack.shows(self, pattern: Pattern) -> Bool {
  math.sum_of(@movements(pattern), movement => movement * movement) >= min_share
}

// The ratio of a span's bend to its shear force, as an RMS over the patterns.
fn Stack.flexibility(self, span: Size, patterns: [Pattern]) -> F64 {
  var bends = 0.0, shears = 0.0
  for pattern in patterns {
    movements = @movements(pattern)
    var carried = 0.0
    for level in span + 1..@floors.size { carried += @mass(level) * movements[level] }

    bends += (movements[span + 1] - movements[span]).powi(2)
    shears += (pattern.hz.powi(2) * carried).powi(2)
  }

  (bends / shears).sqrt()
}

// Floors are taken to weigh the same, and each moves with its nearest sensor.
fn Stack.mass(self, level: Size) -> F64 {
  above = if level + 1 < @floors.size { F64(@floors[level + 1]) } else { F64(@floors[level]) + 1.0 }
  (above - F64(@floors[level - 1])) / 2.0
}
