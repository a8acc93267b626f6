// Why a channel has failed.
import ./channel { Channel }

// Of several faults, the one whose reason comes first here is set aside first.
pub table Reason | words: Str {
  no_column      | "has no column"
  stuck          | "is stuck"
  patchy         | "has too many blanks"
  disagrees      | "disagrees with its line"
}

// A recording is the later one, or one of the earlier ones.
pub type Side = later | earlier

// `file` is the name of a recording that shows it, and `side` is that recording's.
pub data Fault { channel: Channel, reason: Reason, file: Text, side: Side }

// The one to set aside first. Of two with one reason, that's the later recording's. The order of
// the faults only decides which file it names.
pub fn foremost(faults: [Fault]) -> Fault? {
  copy faults.min_by(it => (Int(it.reason), Int(it.side), it.channel.line[..], it.channel.floor))
}

// By line, and then by rising floor.
pub fn in_order(faults: [Fault]) -> List<Fault> {
  faults.sorted_by(it => (it.channel.line[..], it.channel.floor))
}
