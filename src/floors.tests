import ./tower { Tower }

// The exact lowest pattern of equal floors on stories of these stiffnesses, by Stodola's iteration:
// load each floor by its own movement, and see how the tower bends.
fn lowest_pattern(stories: [F64]) -> Pattern {
  var shape = List.filled(stories.size, 1.0), roof = 1.0
  for _ in 0..100 {
    var bent = List<F64>()
    roof = 0.0
    for i, stiffness in stories {
      roof += math.sum(shape[i..]) / stiffness
      bent.push(roof)
    }

    shape = bent.map(movement => movement / roof)
  }

  Pattern { hz: 1.0 / roof.sqrt(), damping: 0.02, shape: pattern.unit_shape(shape) }
}

fn spans_after(stories: [F64]) -> List<Span> {
  channels = List.filled_by(stories.size, i => Channel { floor: i16(i + 1), line: "x" })
  sightings: List<Pattern?> = List.filled_by(3, day => {
    some(lowest_pattern(List.filled(stories.size, 1.0 + 0.03 * F64(day))))
  })

  spans_between(channels, [Track { sightings }], [lowest_pattern(stories)], channels.map(_ => 0.0))
}

test "a story that loses a fifth of its stiffness is a quarter more flexible, and comes first" {
  weak = each(0..5)
  spans = spans_after(List.filled_by(5, i => if i == weak { 0.8 } else { 1.0 }))
  expect spans[0].lower == weak and spans[0].upper == weak + 1
  expect (spans[0].softening.later.exp() - 1.25).abs() < 1e-6
  expect spans.map(span => span.softening.has_risen()) == [true, false, false, false, false]
  expect spans[0].is_flagged()
}

test "the worse of two damaged stories comes first" {
  spans = spans_after([1.0, 0.8, 1.0, 0.5, 1.0]).filter(span => span.is_flagged())
  expect spans.map(span => Int(span.upper)) == [4, 2]
}

test "a tower that softens evenly has no floor singled out" {
  expect not spans_after(List.filled(5, 0.7)).any(span => span.softening.has_risen())
}

test "one sensor, or a pattern that's gone, says nothing about floors" {
  expect spans_after([0.5]).is_empty()

  channels = [Channel { floor: 1, line: "x" }, Channel { floor: 2, line: "x" }]
  track = Track { sightings: List.filled(3, some(lowest_pattern([1.0, 1.0]))) }
  expect spans_between(channels, [track], [none], channels.map(_ => 0.0)).is_empty()
}

// A line whose sensors are on these floors, and stand on every second story of a tower of eight.
fn spans_on(floors: [i16], damage: [(Size, F64)]) -> List<Span> {
  tower = Tower { floors: 8, sensors: [2, 4, 6, 8] }
  tracks = tower.exact_patterns(3).map(it => Track { sightings: List.filled(3, some(copy it)) })
  later = Tower { ..tower, damage: copy damage }.exact_patterns(3).map(it => some(copy it))
  spans_between(
    floors.map(floor => Channel { floor, line: "x" }),
    tracks,
    later,
    floors.map(_ => 0.0),
  )
}

test "with a sensor in the basement, the spans start there, and softer soil isn't blamed on them" {
  spans = spans_on([-2, 0, 2, 4], [(5, 0.5)])
  expect spans.size == 3 and spans[0].lower == 0 and spans[0].upper == 2 and spans[0].is_flagged()
  expect not spans_on([-2, 0, 2, 4], [(1, 0.5)]).any(span => span.is_placed)
}

test "any shapes on any floors give numbers, or no spans" (floors: [i16; 3], noise: [[i8; 4]; 8]) {
  set_time_limit(120s)
  channels = Set.of(floors).keys().sorted().map(floor => Channel { floor, line: "x" })
  patterns: List<Pattern?> = List.filled_by(8, i => {
    hz = F64(1 + 2 * (i / 4)) * (1.0 + F64(noise[i][3]) / 300.0)
    shape = pattern.unit_shape(List.filled_by(channels.size, k => F64(noise[i][k]) + F64(k) + 0.5))
    some(Pattern { hz, damping: 0.02, shape })
  })

  tracks = [Track { sightings: patterns[..3] }, Track { sightings: patterns[4..7] }]
  spans = spans_between(channels, tracks, [patterns[3], patterns[7]], channels.map(_ => 0.0))
  expect spans.all(span => span.softening.later.is_finite() and span.softening.high.is_finite())
}

test "a line starts at the ground, or at its sensor there or below" {
  channels = ["-2x", "5x", "3y", "9y"].filter_map(name => Channel.parse(name))
  expect Stack.of("x", channels) == Stack { floors: [-2, 5], channels: [0, 1] }
  expect Stack.of("y", channels) == Stack { floors: [0, 3, 9], channels: [none, 2, 3] }
}
