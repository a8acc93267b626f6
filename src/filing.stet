// Tells whether each recording was given in its right place, mostly by their times. `quakes` has
// any times of earthquakes that the user gave. With one, every recording counts as dated.
import ./recording { Micros }
import ./survey { Survey }

// A file that begins at most this long after the later recording ends is taken for its next piece.
const max_join_micros = 60_000_000

pub type Misfiled =
  | overlap(first: Text, second: Text)
  | not_before_quake(name: Text)
  | not_after_quake(name: Text)
  | out_of_order(earlier: Text, later: Text)
  | is_piece(earlier: Text, piece: Text)
  | follows(earlier: Text, later: Text)

pub Misfiled is Shown {
  fn text(self) -> Text {
    match self {
      :overlap(first, second) => "{first} and {second} overlap in time"
      :not_before_quake(name) => {
        "{name} is given as an earlier recording, but doesn't end before the earthquake"
      }
      :not_after_quake(name) => {
        "{name} is given as the later recording, but doesn't begin after the earthquake"
      }
      :out_of_order(earlier, later) => {
        "{earlier} is given as an earlier recording, but was made after {later}"
      }
      :is_piece(earlier, piece) => {
        "{earlier} is given as an earlier recording, but is the same as the piece {piece}"
      }
      :follows(earlier, later) => {
        "{earlier} is given as an earlier recording, but begins just after {later} ends: "
          + "give --after before each piece"
      }
    }
  }
}

// The earlier recordings may come in any order.
pub fn check(earlier: [Survey], later: Survey, quakes: [Micros]) {
  claim succeeds == is_right(earlier, later, quakes)

  for i, survey in earlier {
    if overlap(survey, later, quakes) { fail Misfiled.overlap(survey.name, later.name) }
    if earlier[..i].first_where(other => overlap(other, survey, quakes)) is some(other) {
      fail Misfiled.overlap(other.name, survey.name)
    }
  }

  if not quakes.is_empty() {
    if quakes.any(time => later.begins() <= time) { fail Misfiled.not_after_quake(later.name) }
    for survey in earlier {
      if quakes.any(time => survey.ends() >= time) { fail Misfiled.not_before_quake(survey.name) }
    }
  } else if later.is_dated {
    for survey in earlier {
      if survey.is_dated and survey.ends() >= later.begins() {
        fail Misfiled.out_of_order(survey.name, later.name)
      }
    }
  }
}

// A piece of the later recording would widen the normal range until it held the damage.
pub fn check_pieces(earlier: [Survey], later: Survey) {
  claim succeeds == has_no_piece(earlier, later)

  for survey in earlier {
    if later.pieces.first_where(it => it.patterns == survey.patterns) is some(piece) {
      fail Misfiled.is_piece(survey.name, piece.name)
    }

    if 0 <= survey.begins() - later.ends() <= max_join_micros {
      fail Misfiled.follows(survey.name, later.name)
    }
  }
}

pub fn overlap(one: Survey, other: Survey, quakes: [Micros]) -> Bool {
  claim result == share_an_instant(one, other, quakes)

  (start, end) = (max(one.begins(), other.begins()), min(one.ends(), other.ends()))
  prove (start <= end) == (lasts_through(one, start) and lasts_through(other, start))
  start <= end and (not quakes.is_empty() or (one.is_dated and other.is_dated))
}

pub spec fn is_right(earlier: [Survey], later: Survey, quakes: [Micros]) -> Bool {
  are_apart(earlier, later, quakes)
    and are_in_order(earlier, later, quakes)
    and every time in quakes { are_on_their_sides(earlier, later, time) }
}

// Says that no earlier recording sways just as a piece does, or begins in the minute after the
// later one ends, dated or not.
pub spec fn has_no_piece(earlier: [Survey], later: Survey) -> Bool {
  every survey in earlier {
    (begins, end) = (survey.coverage.period.first, later.coverage.period.last)
    (begins < end or begins > end + 60 * 1_000_000)
      and every piece in later.pieces { piece.patterns != survey.patterns }
  }
}

// Says that no instant is in two dated recordings.
spec fn are_apart(earlier: [Survey], later: Survey, quakes: [Micros]) -> Bool {
  every i, survey in earlier {
    not share_an_instant(survey, later, quakes)
      and every j in 0..i { not share_an_instant(earlier[j], survey, quakes) }
  }
}

// Says that each dated earlier recording ends before a dated later one begins.
spec fn are_in_order(earlier: [Survey], later: Survey, quakes: [Micros]) -> Bool {
  every survey in earlier {
    if counts_as_dated(survey, quakes) and counts_as_dated(later, quakes) {
      survey.coverage.period.last < later.coverage.period.first
    }
  }
}

// Says that the earlier recordings end before the earthquake, and the later one begins after it.
spec fn are_on_their_sides(earlier: [Survey], later: Survey, quake: Micros) -> Bool {
  quake < later.coverage.period.first
    and every survey in earlier { survey.coverage.period.last < quake }
}

spec fn share_an_instant(one: Survey, other: Survey, quakes: [Micros]) -> Bool {
  counts_as_dated(one, quakes) and counts_as_dated(other, quakes) and any instant: Int {
    lasts_through(one, instant) and lasts_through(other, instant)
  }
}

spec fn lasts_through(survey: Survey, instant: Int) -> Bool {
  survey.coverage.period.first <= instant <= survey.coverage.period.last
}

spec fn counts_as_dated(survey: Survey, quakes: [Micros]) -> Bool {
  survey.is_dated or not quakes.is_empty()
}
