// Why a channel has failed.
import ./channel { Channel }

pub table Reason | words: Str {
  no_column      | "has no column"
  stuck          | "is stuck"
  patchy         | "has too many blanks"
  disagreed      | "disagrees with its line"  // in an earlier recording
  disagrees      | "disagrees with its line"  // in the later one
}

// `file` is the name of a recording that shows it.
pub data Fault { channel: Channel, reason: Reason, file: Text }

// By line, and then by rising floor.
pub fn in_order(faults: [Fault]) -> List<Fault> {
  faults.sorted_by(it => (it.channel.line[..], it.channel.floor))
}
