// Decides which earlier pattern each later one is.
import math
import ./pattern { Pattern }
import ./slowing { min_slowing }
import ./survey { Survey }
import ./track { Track }

// Two patterns of one frequency can mix, as in a square tower. A mix is still half like one.
const min_likeness = 0.5

// Weather and load move a frequency by a few percent, and never by this much.
const weather_detuning = 0.15

// This follows a pattern that has lost half of its frequency, on top of what its whole line has.
// Beyond that, it's missing.
const damage_detuning = 0.7

// Two settled patterns are only paired if their frequencies are this close.
const settled_detuning = 0.1

// A pattern whose line has slowed may be at most this many times as fast as it was.
const max_quickening = 1.03

// How far apart the frequencies of a pair may be. An earlier pattern is `settled` if its sway is
// still found at its frequency, and a later one if there was such sway at its frequency before. Two
// of those that are far apart are left over from mixing, and only happen to look alike.
// Frequencies are compared with any `slowings` undone. Those are by channel.
pub type Reach { max_detuning: F64, settled: List<Pattern> = [], slowings: List<F64>? = none }

// From one earlier recording to another.
pub fn Reach.between_days() -> Reach { Reach { max_detuning: weather_detuning } }

// From the tracks to the later recording. `known` has all the patterns of the earlier ones. A
// pattern that has come down from above the fastest sway that they could show was presumably there
// too.
pub fn Reach.to_later(later: Survey, tracks: [Track], known: [Pattern], slowings: [F64]) -> Reach {
  reach = Reach { max_detuning: damage_detuning, slowings: copy slowings }
  restored = later.patterns.map(it => reach.restored(it))
  staying = tracks.filter(track => track.is_in_place(restored)).map(track => track.usual())
  familiar = later.patterns.filter(it => {
    found = reach.restored(it)
    found.hz > later.max_hz or found.is_among(known)
  })

  Reach { ..reach, settled: staying + familiar }
}

// A pattern has each line's slowing, as far as its movement is in that line.
fn Reach.slowing_of(self, later: Pattern) -> F64 {
  slowings = @slowings else return 0.0
  math.sum_of_pairs(slowings, later.shape, (slowing, part) => slowing * part * part)
}

fn Reach.detuning(self, earlier: Pattern, later: Pattern) -> F64 {
  ((earlier.hz / later.hz).ln() - @slowing_of(later)).abs()
}

// The later pattern as it would be if its line hadn't slowed.
fn Reach.restored(self, later: Pattern) -> Pattern {
  Pattern { ..later, hz: later.hz * @slowing_of(later).exp() }
}

// The positions of two patterns in their lists.
data Pair { earlier: Size, later: Size }

spec fn is_one_to_one(pairs: [Pair]) -> Bool {
  every j in 0..pairs.size {
    every i in 0..j {
      pairs[i].earlier != pairs[j].earlier and pairs[i].later != pairs[j].later
    }
  }
}

// `partners` has the later pattern of each earlier one, and `unpaired` has the other later ones.
pub data Matching { partners: List<Pattern?>, unpaired: List<Pattern> }

// These count copies, so they also tell apart two patterns that happen to be equal.
pub spec fn times_in(patterns: [Pattern], wanted: Pattern) -> Int {
  patterns.count(it => identical(it, wanted))
}

pub spec fn is_sighting_of(sighting: Pattern?, wanted: Pattern) -> Bool {
  sighting is some(it) and identical(it, wanted)
}

pub fn match_up(earlier: [Pattern], later: [Pattern], reach: Reach) -> Matching {
  claim result.partners.size == earlier.size
  claim every i, partner in result.partners {
    if partner is some(it) { fits(earlier[i], it, reach) }
  }

  // Each later pattern is the partner of one earlier pattern, or is unpaired. None is lost.
  claim every wanted: Pattern {
    result.partners.count(it => is_sighting_of(it, wanted)) + times_in(result.unpaired, wanted)
      == times_in(later, wanted)
  }

  // Two patterns that fit are never both left over.
  claim every i, partner in result.partners {
    every found in result.unpaired { partner is not none or not fits(earlier[i], found, reach) }
  }

  pairs = pair(earlier, later, reach)
  var partners = List<Pattern?>.filled(earlier.size, none), unpaired = List<Pattern>()
  for position, found in later {
    invariant partners.size == earlier.size
    invariant every it in pairs {
      if it.later < position { partners[it.earlier] is not none }
    }

    invariant every left in unpaired {
      every i in 0..earlier.size {
        if fits(earlier[i], left, reach) { pairs.any(it => it.earlier == i) }
      }
    }

    invariant every it in pairs {
      if it.later >= position { partners[it.earlier] is none }
    }

    invariant every wanted: Pattern {
      partners.count(it => is_sighting_of(it, wanted)) + times_in(unpaired, wanted)
        == times_in(later[..position], wanted)
    }

    match pairs.first_where(it => it.later == position) {
      some(it) => partners[it.earlier] = found
      none => unpaired.push(found)
    }
  }

  Matching { partners, unpaired }
}

// Pairs the closest patterns first, by shape and frequency together, so that two patterns that have
// traded places in frequency keep their partners.
fn pair(earlier: [Pattern], later: [Pattern], reach: Reach) -> List<Pair> {
  claim is_one_to_one(result)
  claim every it in result { it.earlier < earlier.size and it.later < later.size }
  claim every it in result { fits(earlier[it.earlier], later[it.later], reach) }

  // Two patterns that fit are never both left without a partner.
  claim every i in 0..earlier.size {
    every j in 0..later.size {
      if fits(earlier[i], later[j], reach) { result.any(it => it.earlier == i or it.later == j) }
    }
  }

  candidates = fitting_pairs(earlier, later, reach)
  choose(candidates.sorted_by(it => distance(earlier[it.earlier], later[it.later], reach)))
}

fn fitting_pairs(earlier: [Pattern], later: [Pattern], reach: Reach) -> List<Pair> {
  var pairs = List<Pair>()
  for i, first in earlier {
    invariant every a in 0..i {
      every b in 0..later.size {
        if fits(earlier[a], later[b], reach) { pairs.has(Pair { earlier: a, later: b }) }
      }
    }

    for j, second in later {
      if fits(first, second, reach) { pairs.push(Pair { earlier: i, later: j }) }
    }
  }

  pairs
}

pub fn fits(first: Pattern, second: Pattern, reach: Reach) -> Bool {
  if reach.slowing_of(second) >= min_slowing and second.hz > max_quickening * first.hz {
    return false
  }

  are_settled = reach.settled.has(first) and reach.settled.has(second)
  first.likeness(second) >= min_likeness
    and reach.detuning(first, second)
      <= if are_settled { settled_detuning } else { reach.max_detuning }
}

fn distance(first: Pattern, second: Pattern, reach: Reach) -> F64 {
  1.0 - first.likeness(second) + reach.detuning(first, second)
}

fn choose(best_first: [Pair]) -> List<Pair> {
  claim is_one_to_one(result)
  claim every chosen in result { best_first.has(chosen) }

  // A candidate is only passed over if one of its patterns has a partner.
  claim every candidate in best_first {
    result.any(chosen => chosen.earlier == candidate.earlier or chosen.later == candidate.later)
  }

  var pairs = List<Pair>()
  for candidate in best_first {
    if not pairs.any(it => it.earlier == candidate.earlier or it.later == candidate.later) {
      pairs.push(candidate)
    }
  }

  pairs
}
