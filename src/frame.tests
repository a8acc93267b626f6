import ./tower { Tower }

fn frame_of(tower: Tower) -> Frame {
  springs = tower.springs(tower.lines[0].1)
  Frame {
    stories: springs[1..].map(spring => Story {
      mass: 1.0,
      flexibility: math.tau.powi(2) / spring,
    }),
    sensors: tower.sensors.map(floor => Size(floor - 1)),
  }
}

test "an even tower has all the textbook's patterns, however poor the guess" {
  tower = Tower {}
  rank = each(0..12)
  found = frame_of(tower).pattern(rank, each(0.001, 2.0, 1000.0))
  expect (found.hz / tower.exact_hz(0.55, rank + 1) - 1.0).abs() < 1e-9

  shape = tower.sensors.map(floor => tower.exact_shape(rank + 1, floor))
  expect (math.dot(found.shape, shape) / math.dot(shape, shape).sqrt() - 1.0).abs() < 1e-9
}

test "a tapered tower with a weak story has the patterns that Stodola's iteration finds" {
  tower = Tower { taper: 3.0, damage: [(each(1, 7, 12), each(0.1, 0.6))] }
  for rank, exact in tower.exact_patterns(4) {
    found = frame_of(tower).pattern(rank, 1.0)
    expect found.detuning(exact) < 1e-6 and found.likeness(exact) > 1.0 - 1e-6
  }
}

test "a floor that's four times as heavy sways half as fast" {
  frame = Frame { stories: [Story { mass: 4.0, flexibility: 1.0 }], sensors: [0] }
  expect (frame.pattern(0, 3.0).hz - 0.5).abs() < 1e-9
}
