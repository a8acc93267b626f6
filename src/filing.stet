// Goes by the recordings' times to tell whether each was given in its right place.
import ./survey { Survey }

// Says that no instant is in two dated recordings.
pub spec fn are_apart(earlier: [Survey], later: Survey) -> Bool {
  every i, survey in earlier {
    not share_an_instant(survey, later)
      and every j in 0..i { not share_an_instant(earlier[j], survey) }
  }
}

spec fn share_an_instant(first: Survey, second: Survey) -> Bool {
  first.is_dated and second.is_dated and any instant: Int {
    lasts_through(first, instant) and lasts_through(second, instant)
  }
}

spec fn lasts_through(survey: Survey, instant: Int) -> Bool {
  survey.coverage.period.first <= instant <= survey.coverage.period.last
}

// Says that each dated earlier recording ends before a dated later one begins.
pub spec fn are_in_order(earlier: [Survey], later: Survey) -> Bool {
  every survey in earlier {
    if survey.is_dated and later.is_dated {
      survey.coverage.period.last < later.coverage.period.first
    }
  }
}
