// Decides whether the surveyed recordings can be compared: there are enough of them, and each was
// given once, and in its right place.
import ./baseline { Baseline }
import ./measure
import ./recording { Micros }
import ./survey { Survey }

// A file that begins at most this long after the later recording ends is taken for its next piece.
const max_join_micros = 60_000_000

// `quakes` has any times of earthquakes that the user gave. With one, every recording counts as
// dated. `suspect_pieces` has a survey of each piece of `later` that an earlier file may be a copy
// of.
pub data Recordings {
  earlier: List<Survey>,
  later: Survey,
  quakes: List<Micros> = [],
  suspect_pieces: List<Survey> = [],
}

pub type Misfiled =
  | too_few
  | channels(name: Text)
  | repeated(first: Text, second: Text)
  | repeated_in_time(first: Text, second: Text)
  | overlap(first: Text, second: Text)
  | not_before_quake(name: Text)
  | not_after_quake(name: Text)
  | out_of_order(earlier: Text, later: Text)
  | no_baseline
  | is_piece(earlier: Text, piece: Text)
  | follows(earlier: Text, later: Text)

pub Misfiled is Shown {
  fn text(self) -> Text {
    match self {
      :too_few => "it takes {measure.min_earlier} earlier recordings to know the normal variation"
      :channels(name) => {
        "{name} has other channels than the later recording: leave out the odd ones with --ignore"
      }
      :repeated(first, second) => "{first} and {second} are the same recording"
      :repeated_in_time(first, second) => "{first} and {second} are the same recording, and overlap"
      :overlap(first, second) => "{first} and {second} overlap in time"
      :not_before_quake(name) => {
        "{name} is given as an earlier recording, but doesn't end before the earthquake"
      }
      :not_after_quake(name) => {
        "{name} is given as the later recording, but doesn't begin after the earthquake"
      }
      :out_of_order(earlier, later) => {
        "{earlier} is given as an earlier recording, but was made after {later}"
      }
      :no_baseline => "the earlier recordings have no sway pattern in common"
      :is_piece(earlier, piece) => {
        "{earlier} is given as an earlier recording, but is the same as the piece {piece}"
      }
      :follows(earlier, later) => {
        "{earlier} is given as an earlier recording, but begins just after {later} ends: "
          + "give --after before each piece"
      }
    }
  }
}

// Returns the baseline, unless there's a reason to refuse. The first that's found is the one that's
// given. A baseline needs recordings with the same channels, so it's made after they're checked. A
// stray piece is only inferred, and so it's the reason only if there's no plainer one.
pub fn baseline_of(given: Recordings) -> Baseline {
  claim if succeeds {
    given.are_well_filed() and identical(result, Baseline.of(given.earlier, given.later.max_hz))
  }

  Recordings { earlier, later, quakes, suspect_pieces } = given
  check_comparable(earlier, later, quakes)
  check_times(earlier, later, quakes)
  usual = Baseline.of(earlier, later.max_hz)
  if usual.tracks.is_empty() { fail Misfiled.no_baseline }
  check_pieces(earlier, later, suspect_pieces)
  usual
}

// A repeated earlier recording would shrink the spread, and the later one would hide in it.
fn check_comparable(earlier: [Survey], later: Survey, quakes: [Micros]) {
  if earlier.size < measure.min_earlier { fail Misfiled.too_few }
  for i, survey in earlier {
    if survey.channels != later.channels { fail Misfiled.channels(survey.name) }
    if survey.patterns == later.patterns { fail repetition(survey, later, quakes) }
    if earlier[..i].first_where(other => other.patterns == survey.patterns) is some(twin) {
      fail repetition(twin, survey, quakes)
    }
  }
}

fn repetition(first: Survey, second: Survey, quakes: [Micros]) -> Misfiled {
  if overlap(first, second, quakes) {
    :repeated_in_time(first.name, second.name)
  } else {
    :repeated(first.name, second.name)
  }
}

// The earlier recordings may come in any order.
fn check_times(earlier: [Survey], later: Survey, quakes: [Micros]) {
  claim succeeds == is_right(earlier, later, quakes)

  for i, survey in earlier {
    if overlap(survey, later, quakes) { fail Misfiled.overlap(survey.name, later.name) }
    if earlier[..i].first_where(other => overlap(other, survey, quakes)) is some(other) {
      fail Misfiled.overlap(other.name, survey.name)
    }
  }

  if not quakes.is_empty() {
    if quakes.any(time => later.begins() <= time) { fail Misfiled.not_after_quake(later.name) }
    for survey in earlier {
      if quakes.any(time => survey.ends() >= time) { fail Misfiled.not_before_quake(survey.name) }
    }
  } else if later.is_dated {
    for survey in earlier {
      if survey.is_dated and survey.ends() >= later.begins() {
        fail Misfiled.out_of_order(survey.name, later.name)
      }
    }
  }
}

// A piece of the later recording would widen the normal range until it held the damage.
fn check_pieces(earlier: [Survey], later: Survey, pieces: [Survey]) {
  claim succeeds == has_no_piece(earlier, later, pieces)

  for survey in earlier {
    if pieces.first_where(it => it.patterns == survey.patterns) is some(piece) {
      fail Misfiled.is_piece(survey.name, piece.name)
    }

    if 0 <= survey.begins() - later.ends() <= max_join_micros {
      fail Misfiled.follows(survey.name, later.name)
    }
  }
}

fn overlap(one: Survey, other: Survey, quakes: [Micros]) -> Bool {
  claim result == share_an_instant(one, other, quakes)

  (start, end) = (max(one.begins(), other.begins()), min(one.ends(), other.ends()))
  prove (start <= end) == (lasts_through(one, start) and lasts_through(other, start))
  start <= end and (not quakes.is_empty() or (one.is_dated and other.is_dated))
}

pub spec fn Recordings.are_well_filed(self) -> Bool {
  is_right(@earlier, @later, @quakes) and has_no_piece(@earlier, @later, @suspect_pieces)
}

spec fn is_right(earlier: [Survey], later: Survey, quakes: [Micros]) -> Bool {
  are_apart(earlier, later, quakes)
    and are_in_order(earlier, later, quakes)
    and every time in quakes { are_on_their_sides(earlier, later, time) }
}

// Says that no earlier recording sways just as a piece does, or begins in the minute after the
// later one ends, dated or not.
spec fn has_no_piece(earlier: [Survey], later: Survey, pieces: [Survey]) -> Bool {
  every survey in earlier {
    (begins, end) = (survey.coverage.period.first, later.coverage.period.last)
    (begins < end or begins > end + 60 * 1_000_000)
      and every piece in pieces { piece.patterns != survey.patterns }
  }
}

// Says that no instant is in two dated recordings.
spec fn are_apart(earlier: [Survey], later: Survey, quakes: [Micros]) -> Bool {
  every i, survey in earlier {
    not share_an_instant(survey, later, quakes)
      and every j in 0..i { not share_an_instant(earlier[j], survey, quakes) }
  }
}

// Says that each dated earlier recording ends before a dated later one begins.
spec fn are_in_order(earlier: [Survey], later: Survey, quakes: [Micros]) -> Bool {
  every survey in earlier {
    if counts_as_dated(survey, quakes) and counts_as_dated(later, quakes) {
      survey.coverage.period.last < later.coverage.period.first
    }
  }
}

// Says that the earlier recordings end before the earthquake, and the later one begins after it.
spec fn are_on_their_sides(earlier: [Survey], later: Survey, quake: Micros) -> Bool {
  quake < later.coverage.period.first
    and every survey in earlier { survey.coverage.period.last < quake }
}

spec fn share_an_instant(one: Survey, other: Survey, quakes: [Micros]) -> Bool {
  counts_as_dated(one, quakes) and counts_as_dated(other, quakes) and any instant: Int {
    lasts_through(one, instant) and lasts_through(other, instant)
  }
}

spec fn lasts_through(survey: Survey, instant: Int) -> Bool {
  survey.coverage.period.first <= instant <= survey.coverage.period.last
}

spec fn counts_as_dated(survey: Survey, quakes: [Micros]) -> Bool {
  survey.is_dated or not quakes.is_empty()
}
