// Finds how much the patterns of each line of sensors have slowed together.
//
// To a few sensors, several patterns look alike. Once the whole tower has softened, the look-alike
// that's nearest to a pattern's usual frequency is a higher one that has come down. So patterns are
// paired as if their slowing were undone. Every slowing here is the logarithm of a ratio.
import math
import ./channel { Channel }
import ./pattern { Pattern }

// The weather can slow a tower by up to this much, which brings no other pattern near.
pub const min_slowing = 0.05

// A pattern belongs to a line if this much of its movement is there.
const min_home_share = 0.3

// Patterns this near in shape and frequency are one.
const same_distance = 0.05

// A usual pattern counts as lost if no later one is nearer than this.
const max_distance = 0.4

// A slowing has to bring the usual patterns this much nearer to later ones, in all.
const min_gain = 0.1

// A slowing is even if this share of the later patterns have it, to within this share of it.
const even_share = 0.75
const even_tolerance = 0.04

// How a later pattern differs from a usual one.
data Offset { slowing: F64, unlikeness: F64 }

// Returns the slowing of each channel's line, which is 0 unless it's clear. The patterns go lowest
// first. `known` has all the patterns of the earlier recordings.
pub fn by_channel(
  channels: [Channel],
  usual: [Pattern],
  later: [Pattern],
  known: [Pattern],
) -> List<F64> {
  var slowings = List.filled(channels.size, 0.0)
  for line in channel.lines_of(channels) {
    slowest = later.first_where(it => it.share_in(line, channels) >= min_home_share) else continue
    if slowest.is_among(known) { continue }
    found = of_line(seen_by(line, channels, usual), seen_by(line, channels, later)) else continue
    for i, channel in channels {
      if channel.line == line { slowings[i] = found }
    }
  }

  slowings
}

// A square tower's directions come in a new mix each day, or in several. So the other lines'
// movements are left out, and mixes that are then one pattern count once.
fn seen_by(line: Str, channels: [Channel], patterns: [Pattern]) -> List<Pattern> {
  var seen = List<Pattern>()
  for it in patterns.filter(it => it.share_in(line, channels) >= min_home_share) {
    var shape = copy it.shape
    for i, channel in channels {
      if channel.line != line { shape[i] = 0.0 }
    }

    own = Pattern { ..it, shape: pattern.unit_shape(shape) }
    if not seen.any(other => offset_of(own, other).distance(0.0) <= same_distance) {
      seen.push(own)
    }
  }

  seen
}

fn of_line(usual: [Pattern], later: [Pattern]) -> F64? {
  offsets = usual.map(it => later.map(found => offset_of(found, it)))
  best = try best_fit(offsets, F64.infinity())
  if is_even(best, usual, later) { return best }

  // A weak story's patterns may fit a large slowing by chance. But the slowest that was found is
  // taken for the next usual one up, and the whole tower has slowed no more than that.
  slowest = try offsets.map(it => it[0].slowing).first_where(it => it >= -min_slowing)
  best_fit(offsets, slowest + min_slowing)
}

fn offset_of(found: Pattern, usual: Pattern) -> Offset {
  Offset { slowing: (usual.hz / found.hz).ln(), unlikeness: 1.0 - usual.likeness(found) }
}

// How far apart the two patterns are, once this slowing is undone.
fn Offset.distance(self, slowing: F64) -> F64 { @unlikeness + (@slowing - slowing).abs() }

// `offsets` has a list for each usual pattern. Returns none if no slowing clearly helps.
fn best_fit(offsets: [List<Offset>], most: F64) -> F64? {
  tries = offsets.flatten()
    .filter(it => it.unlikeness < max_distance and min_slowing <= it.slowing <= most)
  best = (try tries.min_by(it => misfit(offsets, it.slowing))).slowing
  if misfit(offsets, best) + min_gain < misfit(offsets, 0.0) { best } else { none }
}

fn misfit(offsets: [List<Offset>], slowing: F64) -> F64 {
  math.sum_of(offsets, of_one => {
    var nearest = max_distance
    for it in of_one { nearest = min(nearest, it.distance(slowing)) }
    nearest
  })
}

// Later patterns that came down from above the usual ones say nothing, and one alone fits anything.
fn is_even(slowing: F64, usual: [Pattern], later: [Pattern]) -> Bool {
  tolerance = even_tolerance * slowing
  known = later.filter(it => offset_of(it, usual[usual.size - 1]).slowing >= slowing - tolerance)
  fitting = known.count(found => {
    usual
      .map(it => offset_of(found, it))
      .any(it => it.unlikeness < max_distance and (it.slowing - slowing).abs() <= tolerance)
  })

  fitting >= 2 and F64(fitting) >= even_share * F64(known.size)
}
