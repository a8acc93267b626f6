// Goes by the recordings' times to tell whether each was given in its right place. `quake` is the
// earthquake's time, if the user gave it. With it, every recording counts as dated.
import ./recording { Micros }
import ./survey { Survey }

pub type Misfiled =
  | overlap(first: Text, second: Text)
  | not_before_quake(name: Text)
  | not_after_quake(name: Text)
  | out_of_order(earlier: Text, later: Text)

pub Misfiled is Shown {
  fn text(self) -> Text {
    match self {
      :overlap(first, second) => "{first} and {second} overlap in time"
      :not_before_quake(name) => {
        "{name} is given as an earlier recording, but doesn't end before the earthquake"
      }
      :not_after_quake(name) => {
        "{name} is given as the later recording, but doesn't begin after the earthquake"
      }
      :out_of_order(earlier, later) => {
        "{earlier} is given as an earlier recording, but was made after {later}"
      }
    }
  }
}

// The earlier recordings may come in any order.
pub fn check(earlier: [Survey], later: Survey, quake: Micros?) {
  claim succeeds == is_right(earlier, later, quake)

  for i, survey in earlier {
    if overlap(survey, later, quake) { fail Misfiled.overlap(survey.name, later.name) }
    if earlier[..i].first_where(other => overlap(other, survey, quake)) is some(other) {
      fail Misfiled.overlap(other.name, survey.name)
    }
  }

  if quake is some(time) {
    if later.begins() <= time { fail Misfiled.not_after_quake(later.name) }
    for survey in earlier {
      if survey.ends() >= time { fail Misfiled.not_before_quake(survey.name) }
    }
  } else if later.is_dated {
    for survey in earlier {
      if survey.is_dated and survey.ends() >= later.begins() {
        fail Misfiled.out_of_order(survey.name, later.name)
      }
    }
  }
}

pub fn overlap(one: Survey, other: Survey, quake: Micros?) -> Bool {
  claim result == share_an_instant(one, other, quake)

  (start, end) = (max(one.begins(), other.begins()), min(one.ends(), other.ends()))
  prove (start <= end) == (lasts_through(one, start) and lasts_through(other, start))
  start <= end and (quake is not none or (one.is_dated and other.is_dated))
}

pub spec fn is_right(earlier: [Survey], later: Survey, quake: Micros?) -> Bool {
  are_apart(earlier, later, quake)
    and are_in_order(earlier, later, quake)
    and if quake is some(time) { are_on_their_sides(earlier, later, time) }
}

// Says that no instant is in two dated recordings.
spec fn are_apart(earlier: [Survey], later: Survey, quake: Micros?) -> Bool {
  every i, survey in earlier {
    not share_an_instant(survey, later, quake)
      and every j in 0..i { not share_an_instant(earlier[j], survey, quake) }
  }
}

// Says that each dated earlier recording ends before a dated later one begins.
spec fn are_in_order(earlier: [Survey], later: Survey, quake: Micros?) -> Bool {
  every survey in earlier {
    if counts_as_dated(survey, quake) and counts_as_dated(later, quake) {
      survey.coverage.period.last < later.coverage.period.first
    }
  }
}

// Says that the earlier recordings end before the earthquake, and the later one begins after it.
spec fn are_on_their_sides(earlier: [Survey], later: Survey, quake: Micros) -> Bool {
  quake < later.coverage.period.first
    and every survey in earlier { survey.coverage.period.last < quake }
}

spec fn share_an_instant(one: Survey, other: Survey, quake: Micros?) -> Bool {
  counts_as_dated(one, quake) and counts_as_dated(other, quake) and any instant: Int {
    lasts_through(one, instant) and lasts_through(other, instant)
  }
}

spec fn lasts_through(survey: Survey, instant: Int) -> Bool {
  survey.coverage.period.first <= instant <= survey.coverage.period.last
}

spec fn counts_as_dated(survey: Survey, quake: Micros?) -> Bool {
  survey.is_dated or quake is not none
}
