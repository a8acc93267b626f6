// Patterns and surveys that tests make up, with no rows behind them.
import ./channel { Channel }
import ./correlation { Coverage }
import ./pattern { Pattern }
import ./survey { Survey }
import ./timeline { Period }

// A pattern of two channels, whose shape points this many degrees from the first.
pub fn toward(degrees: F64, hz: F64) -> Pattern {
  Pattern { hz, damping: 0.02, shape: [degrees.to_radians().cos(), degrees.to_radians().sin()] }
}

// An undated recording of the channels 5x and 10x.
pub fn survey_of(name: Str, patterns: [Pattern], seconds: Size = 1200) -> Survey {
  Survey {
    name,
    is_dated: false,
    channels: [Channel { floor: 5, line: "x" }, Channel { floor: 10, line: "x" }],
    coverage: coverage_of(seconds),
    max_hz: 5.0,
    patterns: copy patterns,
  }
}

pub fn coverage_of(seconds: Size) -> Coverage {
  period = Period { first: 0, last: seconds * 1_000_000 }
  Coverage { period, seconds: F64(seconds), gaps: 2, windows: 7, skipped_windows: 1 }
}
