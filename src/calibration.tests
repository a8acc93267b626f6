import ./tower { Tower }

fn calibrated(tower: Tower, usual: [Pattern]) -> Calibration {
  floors = tower.sensors.map(floor => i16(floor))
  calibrate(floors, usual.map(it => some(copy it))) else panic("a tower has a frame")
}

fn Calibration.ranks(self) -> List<Size> { @matches.map(it => it.rank) }

test "a tower that's stiffer lower down gets a frame that is too" {
  tower = Tower { floors: 20, sensors: [4, 8, 12, 16, 20], taper: each(1.0, 3.0) }
  result = calibrated(tower, tower.exact_patterns(5))
  expect result.ranks() == [0, 1, 2, 3, 4]

  springs = tower.springs(0.55)
  for i, story in result.frame.stories[..18] {
    expect (story.flexibility * springs[i + 1] / math.tau.powi(2) - 1.0).abs() < 0.1
  }
}

test "a podium gets heavier floors, and an even tower doesn't" {
  times = each(1.0, 3.0)
  tower = Tower { weights: [(1, times), (2, times), (3, times), (4, times)] }
  result = calibrated(tower, tower.exact_patterns(5))
  expect result.ranks() == [0, 1, 2, 3, 4]

  ratio = result.frame.stories[1].mass / result.frame.stories[8].mass
  expect if times == 1.0 { ratio == 1.0 } else { (ratio / times - 1.0).abs() < 0.2 }
}

test "the floors above the top sensor are found" {
  tower = Tower { floors: each(12, 15, 20) }
  stories = calibrated(tower, tower.exact_patterns(4)).frame.stories
  expect (math.sum_of(stories, story => story.mass) - F64(tower.floors)).abs() < 0.5
}

test "patterns keep their ranks when others weren't found" {
  patterns = Tower {}.exact_patterns(5)
  expect calibrated(Tower {}, [patterns[1], patterns[2], patterns[4]]).ranks() == [1, 2, 4]
}

test "a twist, which has a sway's shape at another frequency, is left out" {
  var patterns = Tower {}.exact_patterns(3)
  patterns.insert(1, Pattern { ..patterns[0], hz: 1.6 * patterns[0].hz })
  expect calibrated(Tower {}, patterns).matches.map(it => it.position) == [0, 2, 3]
  expect calibrate([3, 6], [none]) is none
}

test "nor is a twist taken in by making up weights" {
  tower = Tower { floors: 9, sensors: [2, 4, 9], taper: 2.0 }
  sways = tower.exact_patterns(3)
  patterns = (sways + sways.map(it => Pattern { ..it, hz: 1.8 * it.hz })).sorted_by(it => it.hz)
  expect calibrated(tower, patterns).matches.map(it => patterns[it.position]) == sways
}

test "a sensor on the ground floor stands on soil, which may be rigid or soft" {
  // The tower's lowest story plays the soil.
  tower = Tower { floors: 13, sensors: [1, 5, 9, 13], damage: [(1, each(1000.0, 0.5))] }
  result = calibrated(Tower { sensors: [0, 4, 8, 12] }, tower.exact_patterns(4))
  expect result.ranks() == [0, 1, 2, 3] and result.frame.sensors == [0, 4, 8, 12]
}

test "the frame stays small, however high the floors are numbered" {
  layout = Layout.of([-32768, 1, 2, 32767])
  expect layout.heights.size <= story_budget + 4 and math.sum(layout.heights).round() == 65536.0
}
