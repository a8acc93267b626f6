// Compares the patterns after the earthquake with those of the earlier recordings.
import ./baseline { Baseline }
import ./change { Change }
import ./channel { Channel }
import ./filing { Recordings }
import ./floors { Span }
import ./pairing { Matching, Reach, is_sighting_of, times_in }
import ./pattern { Pattern, min_telling_share }
import ./slowing
import ./survey { Survey }

// `unpaired` has the later patterns that have no usual one to be compared with. `lost_lines` has
// the lines of sensors that usually show sway, and in which nothing could be compared.
pub data Comparison {
  changes: List<Change>,
  unpaired: List<Pattern>,
  lost_lines: List<Text>,
  spans: List<Span>,
}

// The spans to inspect, in order.
pub fn Comparison.flagged_spans(self) -> List<Span> {
  claim every span in result { span.is_placed and span.softening.is_above_all() }
  claim identical(
    result,
    @spans.filter(it => it.is_placed and it.softening.later > it.softening.high),
  )

  @spans.filter(span => span.is_flagged())
}

// The span to suggest when none is flagged.
pub fn Comparison.weak_lead(self) -> Span? {
  claim if result is some(span) { span.is_placed }

  copy @spans.first_where(span => span.is_placed)
}

pub fn compare(given: Recordings) -> Comparison {
  // Each later pattern is compared with one usual pattern, or is listed as unpaired.
  claim if succeeds {
    every wanted: Pattern {
      result.changes.count(it => is_sighting_of(it.partner, wanted))
          + times_in(result.unpaired, wanted)
        == times_in(given.later.patterns, wanted)
    }
  }

  // No earlier pattern is used twice.
  claim if succeeds {
    every index, patterns in baseline.days_of(given.earlier) {
      every wanted: Pattern {
        baseline.times_tracked(result.changes.map(it => it.track), index, wanted)
          <= times_in(patterns, wanted)
      }
    }
  }

  claim if succeeds {
    every change in result.changes { change.has_own_frequencies() }
  }

  // A usual pattern and a later one that fit are never both left over.
  claim if succeeds {
    every change in result.changes {
      every found in result.unpaired {
        change.partner is not none
          or not pairing.fits(change.usual, found, reach_between(given.earlier, given.later))
      }
    }
  }

  claim if succeeds { given.are_well_filed() }

  Baseline { tracks, known } = filing.baseline_of(given)
  later = given.later
  usual = tracks.map(track => track.usual())
  slowings = slowing.by_channel(later.channels, usual, later.patterns, known)
  reach = Reach.to_later(later, tracks, known, slowings)
  Matching { partners, unpaired } = pairing.match_up(usual, later.patterns, reach)
  changes = List.filled_by(tracks.size, i => Change.of(tracks[i], partners[i], later.patterns))
  lost_lines = channel.lines_of(later.channels).filter(it => is_lost(it, later.channels, changes))
  spans = floors.spans_of(later.channels, changes, slowings)
  Comparison { changes, unpaired, lost_lines, spans }
}

// How far apart a usual pattern and a later one may be, and still fit.
spec fn reach_between(earlier: [Survey], later: Survey) -> Reach {
  Baseline { tracks, known } = Baseline.of(earlier, later.max_hz)
  usual = tracks.map(track => track.usual())
  Reach.to_later(
    later,
    tracks,
    known,
    slowing.by_channel(later.channels, usual, later.patterns, known),
  )
}

// The usual share has to be well above the least, so that a line isn't lost by chance.
fn is_lost(line: Str, channels: [Channel], changes: [Change]) -> Bool {
  changes.any(it => it.usual.share_in(line, channels) >= 2.0 * min_telling_share)
    and not changes.any(
      it => it.partner is some(found) and found.share_in(line, channels) >= min_telling_share
    )
}
