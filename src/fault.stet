// Why a channel has failed.
import ./channel { Channel }

// Of several faults, the one whose reason comes first here is set aside first.
pub table Reason | words: Str {
  no_column      | "has no column"
  stuck          | "is stuck"
  patchy         | "has too many blanks"
  disagrees      | "disagrees with its line"  // in the later recording
  disagreed      | "disagrees with its line"  // in an earlier one
}

// `file` is the name of a recording that shows it.
pub data Fault { channel: Channel, reason: Reason, file: Text }

// The one to set aside first. It's the same channel and reason in any order of the faults.
pub fn foremost(faults: [Fault]) -> Fault? {
  copy faults.min_by(it => (Int(it.reason), it.channel.line[..], it.channel.floor))
}

// By line, and then by rising floor.
pub fn in_order(faults: [Fault]) -> List<Fault> {
  faults.sorted_by(it => (it.channel.line[..], it.channel.floor))
}
