// Finds a sensor that disagrees with its line.
//
// Damage changes the shape of the slowest sway least, and only as far as it slows that sway. So a
// sensor that's far out of proportion in it has failed.
import ./channel { Channel }
import ./fault { Fault, Side }
import ./measure
import ./profile { Profile, Sensor }
import ./statistics
import ./survey { Survey }

// Of two sensors, either could be the wrong one.
const min_sensors = 3

// A noisy sensor hisses over this many times as loudly as the line's typical one.
const max_hiss = 2.5

// Two sensors clash if their proportion is off by over this factor, and this many standard errors.
const max_factor = 1.5
const max_errors = 4.0

// Sway that's further from the usual frequency may be another pattern's.
const max_slowest_detuning = 0.5

// One recording of a line.
data Day { file: Text, profile: Profile, side: Side }

// How far a lower sensor usually moves, as a share of an upper one's movement.
data Proportion { lower: Size, upper: Size, share: F64, error: F64 }

// A channel that's `kept` isn't returned. But if it disagrees, the others are judged without it, so
// that none is blamed in its place.
pub fn first_fault(earlier: [Survey], later: Survey, kept: [Channel]) -> Fault? {
  claim if result is some(found) { not kept.has(found.channel) }

  if earlier.any(it => it.channels != later.channels) { return none }
  for line in channel.lines_of(later.channels) {
    var days = earlier.filter_map(it => Day.of(line, it, :earlier))
    if Day.of(line, later, :later) is some(day) { days.insert(0, day) }
    while suspect_in(days) is some(found) {
      if not kept.has(found.channel) { return found }
      for edit day in days {
        day.profile.sensors.retain(it => it.channel != found.channel)
      }
    }
  }

  none
}

fn Day.of(line: Str, survey: Survey, side: Side) -> Day? {
  profile = try survey.profiles.first_where(it => it.sensors[0].channel.line == line)
  Day { file: survey.name, profile, side }
}

fn suspect_in(days: [Day]) -> Fault? {
  if (try days.first()).profile.sensors.size < min_sensors { return none }
  if fault.foremost(days.filter_map(day => day.fault(try noisy(day.profile.sensors)))) is some(it) {
    return it
  }

  earlier_hz = days.filter(day => day.side == :earlier).map(day => day.profile.hz)
  if earlier_hz.is_empty() { return none }
  usual_hz = statistics.median(earlier_hz)
  alike = days.filter(day => (day.profile.hz / usual_hz).ln().abs() <= max_slowest_detuning)
  usual = try usual_proportions(alike)
  fault.foremost(alike.filter_map(day => day.fault(try misfit(day.profile, usual, usual_hz))))
}

fn Day.fault(self, channel: Channel) -> Fault {
  Fault { channel, reason: :disagrees(@side), file: @file }
}

// A sensor near the ground has little but hiss, and so does a whole line on a calm day. So it's
// only noisy if it's louder than those that mostly sway.
fn noisy(sensors: [Sensor]) -> Channel? {
  swaying = sensors.filter(it => it.shared >= 0.5).map(it => it.hiss)
  if swaying.is_empty() { return none }

  // Of two, the louder is the typical one, as hiss includes some sway that no other sensor shares.
  limit = max_hiss * swaying.sorted_by(hiss => hiss)[swaying.size / 2]
  (try sensors.first_where(it => it.shared < 0.5 and it.hiss > limit)).channel
}

// These are the medians of the earlier recordings, and the later one only breaks a tie. Returns
// none if there are too few.
fn usual_proportions(days: [Day]) -> List<Proportion>? {
  earlier = days.filter(day => day.side == :earlier)
  voters = if earlier.size % 2 == 1 { earlier[..] } else { days }
  if voters.size < measure.min_earlier { return none }

  var usual = List<Proportion>()
  for upper in 0..voters[0].profile.sensors.size {
    for lower in 0..upper {
      pairs = voters.map(day => (day.profile.sensors[lower], day.profile.sensors[upper]))
      share = statistics.median(pairs.map(((low, high)) => low.movement / high.movement))
      error = statistics.median(pairs.map(((low, high)) => low.error / high.movement.abs()))
      usual.push(Proportion { lower, upper, share, error })
    }
  }

  usual
}

// The sensor that clashes with the most others, if that's over half of them and not all are as bad.
fn misfit(today: Profile, usual: [Proportion], usual_hz: F64) -> Channel? {
  stiffness = min((today.hz / usual_hz).powi(2), 1.0)
  var clashes = List.filled(today.sensors.size, 0)
  for it in usual {
    if it.is_broken_by(today.sensors[it.lower], today.sensors[it.upper], stiffness) {
      clashes[it.lower] += 1
      clashes[it.upper] += 1
    }
  }

  worst = try clashes.find_max_by(count => count)
  if 2 * clashes[worst] < clashes.size or clashes.all(count => count == clashes[worst]) {
    return none
  }

  today.sensors[worst].channel
}

// `stiffness` is the share that the tower seems to have kept. What it lost moves both sensors if
// it's below them, and only the upper one if it's between them. Those give the range of the lower
// one's movement. Nothing is divided by a movement, since a dead sensor has none.
fn Proportion.is_broken_by(self, lower: Sensor, upper: Sensor, stiffness: F64) -> Bool {
  (share, reach) = (@share.abs(), upper.movement.abs())
  least = stiffness * share * reach
  most = max(share * reach, least + (1.0 - stiffness) * reach)
  slack = max_errors * lower.error.hypot(share * upper.error).hypot(@error * reach)
  found = lower.movement * 1.0.copysign(@share * upper.movement)
  found < min(least / max_factor, least - slack) or found > max(most * max_factor, most + slack)
}
