// Why a channel has failed.
import ./channel { Channel }

// A recording is the later one, or one of the earlier ones.
pub type Side = later | earlier

// A channel that disagrees in the later recording may be sound, and on a damaged story.
pub type Reason = no_column | stuck | patchy | disagrees(Side)

pub table words_of(reason: Reason) -> Str {
  :no_column    => "has no column"
  :stuck        => "is stuck"
  :patchy       => "has too many blanks"
  :disagrees(_) => "disagrees with its line"
}

// Of several faults, the one with the lowest rank is set aside first.
table rank_of(reason: Reason) -> Int {
  :no_column           => 0
  :stuck               => 1
  :patchy              => 2
  :disagrees(:later)   => 3
  :disagrees(:earlier) => 4
}

// `file` is the name of a recording that shows it.
pub data Fault { channel: Channel, reason: Reason, file: Text }

// The one to set aside first. It's the same channel and reason in any order of the faults.
pub fn foremost(faults: [Fault]) -> Fault? {
  copy faults.min_by(it => (rank_of(it.reason), it.channel.line[..], it.channel.floor))
}

// The faults of the top sensors, by line. A line's top sensor is its highest channel that isn't
// ignored, so it's the highest of those that are `used` or have a fault.
pub fn in_top_sensors(faults: [Fault], used: [Channel]) -> List<Fault> {
  all = used + faults.map(it => it.channel)
  in_order(faults.filter(it => not all.any(other => other.is_above(it.channel))))
}

// By line, and then by rising floor.
pub fn in_order(faults: [Fault]) -> List<Fault> {
  faults.sorted_by(it => (it.channel.line[..], it.channel.floor))
}
