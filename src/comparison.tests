import random
import ./change { Flag }
import ./channel { Channel }
import ./made_up { survey_of, toward }
import ./report
import ./tower { Tower }

// Five recordings of two patterns. The first varies by 1% and the second by 5%.
fn usual_days() -> List<Survey> {
  List.filled_by(5, day => {
    off = F64(day - 2) / 2.0
    survey_of("day{day}", [toward(60.0 + off, 1.0 + 0.01 * off), toward(-30.0, 3.0 + 0.15 * off)])
  })
}

fn compared(earlier: [Survey], later: Survey) -> Comparison {
  compare(Recordings { earlier, later })
}

fn flags_after(patterns: [Pattern], earlier: [Survey]) -> List<List<Flag>> {
  compared(earlier, survey_of("after", patterns)).changes.map(change => change.flags())
}

test "a drop is flagged in a steady pattern, and not in one that often varies as much" {
  expect flags_after([toward(60.0, 0.95), toward(-30.0, 2.85)], usual_days()) == [[:slower], []]
}

test "a rise and a new shape are flagged, and a flipped sign isn't" {
  expect flags_after([toward(240.0, 1.1), toward(-20.0, 3.0)], usual_days())
    == [[:faster], [:reshaped]]
}

test "a missing pattern is flagged only if every earlier recording has it" {
  var earlier = usual_days()
  expect flags_after([toward(60.0, 1.0)], earlier) == [[], [:missing]]

  earlier[0].patterns.truncate(1)
  expect flags_after([toward(60.0, 1.0)], earlier) == [[], []]
}

test "a second pattern like a usual one is left unpaired" {
  result = compared(usual_days(), survey_of("after", [toward(60.0, 0.9), toward(60.0, 1.0)]))
  expect result.unpaired == [toward(60.0, 0.9)] and result.changes[0].flags().is_empty()
}

test "a later recording that's like an earlier one is never flagged" (
  noise: [(i8, i8); 4],
  day: u8,
) {
  earlier = List.filled_by(4, i => {
    (turn, shift) = noise[i]
    survey_of("day{i}", [toward(F64(turn) / 10.0, 1.0 + F64(shift) / 2000.0 + F64(i) * 1e-6)])
  })

  twin = Pattern { ..earlier[Int(day) % 4].patterns[0], damping: 0.03 }
  expect flags_after([twin], earlier) == [[]]
}

test "recordings that can't be compared are refused" {
  days = usual_days()
  after = survey_of("after", [toward(60.0, 1.0)])
  expect compared(days[..2], after) fails :too_few
  expect compared(days, days[3]) fails :repeated("day3", "day3")
  expect compared(days + [days[1]], after) fails :repeated("day1", "day1")
  expect compared(days, Survey { ..after, channels: after.channels.reversed() }) fails :channels(
    "day0"
  )

  strangers = List.filled_by(3, i => survey_of("day{i}", [toward(0.0, F64(i + 1))]))
  expect compared(strangers, after) fails :no_baseline
}

// A square tower's two directions, x and y, with two floors each. The mix turns x toward y.
fn square(degrees: F64, hz: F64, floors: [F64] = [0.6, 0.8]) -> Pattern {
  mix = toward(degrees, hz).shape
  Pattern { hz, damping: 0.02, shape: mix.flat_map(part => floors.map(floor => part * floor)) }
}

test "a square tower's patterns may mix or merge, but a new shape up its height is flagged" {
  channels = ["5x", "10x", "5y", "10y"].filter_map(name => Channel.parse(name))
  earlier = List.filled_by(3, day => {
    off = F64(day) / 1000.0
    Survey { ..survey_of("day", [square(0.0, 1.0 + off), square(90.0, 1.01 + off)]), channels }
  })

  for (patterns, flags) in square_cases() {
    changes = compared(earlier, Survey { ..survey_of("after", patterns), channels }).changes
    expect changes.map(change => change.flags()) == flags
  }
}

fn square_cases() -> List<(List<Pattern>, List<List<Flag>>)> {
  [
    ([square(30.0, 1.0), square(120.0, 1.01)], [[], []]),
    ([square(30.0, 1.0)], [[], []]),
    ([square(30.0, 1.0, [0.8, 0.6]), square(120.0, 1.01)], [[:reshaped], []]),
    ([square(0.0, 0.6), square(90.0, 1.01)], [[:slower], []]),
  ]
}

test "a wholly different shape at the usual frequency doesn't pass for a merged pattern" {
  expect flags_after([toward(-60.0, 1.0), toward(-30.0, 3.0)], usual_days()) == [[:missing], []]
}

test "a later pattern that fits two usual ones is compared with the nearer one only" {
  earlier = List.filled_by(3, day => {
    survey_of("day", [toward(60.0, 1.0 + F64(day) / 1000.0), toward(60.0, 1.3)])
  })

  result = compared(earlier, survey_of("after", [toward(60.0, 1.25)]))
  expect result.changes.map(change => change.shift?.hz.later) == [none, 1.25]
  expect result.unpaired.is_empty()
}

// Five sensors on 20 floors can hardly tell the fifth pattern from the sixth.
test "a square tower's leftover pattern isn't paired with a faster one that looks like it" {
  channels = ["5x", "10x", "5y", "10y"].filter_map(name => Channel.parse(name))
  earlier = List.filled_by(3, day => {
    off = F64(day) / 1000.0
    patterns = [square(0.0, 3.7 + off), square(90.0, 3.7 + off), square(0.0, 4.5 + off)]
    Survey { ..survey_of("day", patterns + [square(80.0, 4.5)].first_items(day % 2)), channels }
  })

  patterns = [square(0.0, 3.7), square(0.0, 4.5), square(90.0, 4.5)]
  changes = compared(earlier, Survey { ..survey_of("after", patterns), channels }).changes
  expect changes.map(change => change.flags()) == [[], [], []]
}

// A day of a square tower with these patterns in each direction. At each frequency, the directions
// are found in some mix, and in all but the first day may be found as one.
fn mixed_day(each_way: [Pattern], day: Int, edit rng: random.Rng) -> Survey {
  var patterns = List<Pattern>()
  for it in each_way {
    (hz, degrees) = (it.hz * (1.0 + 0.004 * rng.float()), 180.0 * rng.float())
    patterns.push(square(degrees, hz, it.shape))
    if day == 0 or rng.below(2) > 0 {
      patterns.push(square(degrees + 60.0 + 60.0 * rng.float(), hz, it.shape))
    }
  }

  floors = each_way[0].shape.size
  channels = List.filled_by(2 * floors, i => {
    Channel { floor: i16(1 + i % floors), line: if i < floors { "x" } else { "y" } }
  })

  Survey { ..survey_of("day{day}", patterns), channels }
}

type Spacing = Int where 3 <= it <= 6
type Sensors = Int where 2 <= it <= 5

test "however a square tower's directions mix, its frequencies are flagged just if they moved" (
  spacing: Spacing,
  sensors: Sensors,
  seed: u16,
  has_softened: Bool,
) {
  set_time_limit(120s)
  expect flags_a_frequency(spacing, sensors, seed, has_softened) == has_softened
}

// By chance, one line has little of the slowest sway on these days, and none of the fastest.
test "a square tower hasn't slowed because its patterns were found in the other line" {
  expect not flags_a_frequency(4, 2, each(307, 12_049, 12_421, 13_146, 13_547), false)
}

fn flags_a_frequency(spacing: Spacing, sensors: Sensors, seed: Int, has_softened: Bool) -> Bool {
  tower = Tower {
    floors: spacing * sensors,
    sensors: List.filled_by(sensors, i => Size((i + 1) * spacing)),
  }

  var rng = random.new(seed)
  usual = tower.exact_patterns(sensors + 1)
  earlier = List.filled_by(6, day => mixed_day(usual, day, edit rng))
  now = usual.map(it => Pattern { ..it, hz: if has_softened { 0.85 * it.hz } else { it.hz } })
  flags = compared(earlier, mixed_day(now, 6, edit rng)).changes.flat_map(it => it.flags())
  flags.any(flag => flag is :slower | :faster)
}

test "a leftover pattern isn't paired with one that's too near --max-hz to have a track" {
  var rng = random.new(1)
  usual = Tower { floors: 16, sensors: [4, 8, 12, 16] }.exact_patterns(5)
  earlier = List.filled_by(6, day => mixed_day(usual, day, edit rng))
  flags = compared(earlier, mixed_day(usual, 6, edit rng)).changes.flat_map(it => it.flags())
  expect usual[4].hz > 4.75 and not flags.has(:faster)
}

// The table of recordings is last, but for the caution.
fn report_above_recordings(earlier: [Survey], later: Survey) -> Text {
  given = Recordings { earlier, later }
  report.of_comparison(compare(given), given).cut_text("\nRecording  ").0
}

test "the earlier recordings give the same report in any order, and under any names" (
  spacing: Spacing,
  sensors: Sensors,
  seed: u16,
  are_tied: Bool,
) {
  set_time_limit(120s)
  tower = Tower {
    floors: spacing * sensors,
    sensors: List.filled_by(sensors, i => Size((i + 1) * spacing)),
  }

  var rng = random.new(seed)
  usual = tower.exact_patterns(3)
  var earlier = List.filled_by(6, day => mixed_day(usual, if are_tied { 0 } else { day }, edit rng))
  if are_tied {
    for edit day in earlier {
      for i, edit it in day.patterns { it.hz = usual[i / 2].hz }
    }
  }

  later = mixed_day(Tower { ..tower, damage: [(2, 0.8)] }.exact_patterns(3), 6, edit rng)
  expected = report_above_recordings(earlier, later)
  rng.shuffle(edit earlier)
  for i, edit day in earlier { day.name = "{i}" }
  expect report_above_recordings(earlier, later) == expected
}
