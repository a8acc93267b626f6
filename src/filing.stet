// Goes by the recordings' times to tell whether each was given in its right place.
import ./survey { Survey }

pub type Misfiled = overlap(first: Text, second: Text) | out_of_order(earlier: Text, later: Text)

pub Misfiled is Shown {
  fn text(self) -> Text {
    match self {
      :overlap(first, second) => "{first} and {second} overlap in time"
      :out_of_order(earlier, later) => {
        "{earlier} is given as an earlier recording, but was made after {later}"
      }
    }
  }
}

// The earlier recordings may come in any order.
pub fn check(earlier: [Survey], later: Survey) {
  claim succeeds == (are_apart(earlier, later) and are_in_order(earlier, later))

  for i, survey in earlier {
    if overlap(survey, later) { fail Misfiled.overlap(survey.name, later.name) }
    if earlier[..i].first_where(other => overlap(other, survey)) is some(other) {
      fail Misfiled.overlap(other.name, survey.name)
    }
  }

  for survey in earlier {
    if survey.is_dated and later.is_dated and survey.ends() >= later.begins() {
      fail Misfiled.out_of_order(survey.name, later.name)
    }
  }
}

pub fn overlap(one: Survey, other: Survey) -> Bool {
  claim result == share_an_instant(one, other)

  start = max(one.begins(), other.begins())
  prove (start <= min(one.ends(), other.ends()))
    == (lasts_through(one, start) and lasts_through(other, start))
  one.is_dated and other.is_dated and start <= min(one.ends(), other.ends())
}

// Says that no instant is in two dated recordings.
pub spec fn are_apart(earlier: [Survey], later: Survey) -> Bool {
  every i, survey in earlier {
    not share_an_instant(survey, later)
      and every j in 0..i { not share_an_instant(earlier[j], survey) }
  }
}

spec fn share_an_instant(first: Survey, second: Survey) -> Bool {
  first.is_dated and second.is_dated and any instant: Int {
    lasts_through(first, instant) and lasts_through(second, instant)
  }
}

spec fn lasts_through(survey: Survey, instant: Int) -> Bool {
  survey.coverage.period.first <= instant <= survey.coverage.period.last
}

// Says that each dated earlier recording ends before a dated later one begins.
pub spec fn are_in_order(earlier: [Survey], later: Survey) -> Bool {
  every survey in earlier {
    if survey.is_dated and later.is_dated {
      survey.coverage.period.last < later.coverage.period.first
    }
  }
}
