// Everything that's kept of one recording.
import ./channel { Channel }
import ./correlation { Correlations, Coverage }
import ./extraction
import ./pattern { Pattern }
import ./profile { Profile }
import ./recording { Layout, Micros }

pub type Hertz = F64 where 0.01 <= it <= 1000.0, "must be from 0.01 to 1000"

// Each pattern's shape has a number for each of `channels`. A recording `is_dated` if its first
// time is written as a date. Otherwise its times may count from any moment.
pub data Survey {
  name: Text,
  is_dated: Bool,
  channels: List<Channel>,
  coverage: Coverage,
  max_hz: F64,
  patterns: List<Pattern>,
  profiles: List<Profile> = [],  // of the lines whose sensors share some sway
}

pub data NoPatterns { max_hz: F64 }

pub NoPatterns is Shown {
  fn text(self) -> Text {
    "no sway pattern stands out of the noise below {@max_hz.to_fixed(2)} Hz"
  }
}

pub fn Survey.of(
  name: Str,
  is_dated: Bool,
  layout: Layout,
  correlations: Correlations,
  max_hz: F64,
) -> Survey {
  patterns = extraction.patterns_in(correlations, max_hz)
  if patterns.is_empty() { fail NoPatterns { max_hz } }
  Survey {
    name,
    is_dated,
    channels: layout.channels,
    coverage: correlations.coverage,
    max_hz,
    patterns,
    profiles: channel.lines_of(layout.channels)
      .filter_map(line => Profile.of(line, layout.channels, correlations, max_hz)),
  }
}

pub fn Survey.begins(self) -> Micros { @coverage.period.first }

pub fn Survey.ends(self) -> Micros { @coverage.period.last }

// A tower of n floors sways at about 10 / n Hz, and has about five patterns a direction below ten
// times that.
pub fn usual_max_hz(channels: [Channel]) -> F64 {
  top = channels.map(channel => channel.floor).max() else panic("a recording has a channel")
  if top <= 20 { 5.0 } else { 100.0 / F64(top) }
}

expect usual_max_hz([Channel { floor: -1, line: "x" }]) == 5.0
expect usual_max_hz([Channel { floor: 50, line: "x" }, Channel { floor: 9, line: "y" }]) == 2.0
