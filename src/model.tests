import ./tower { Tower }

fn sightings_of(tower: Tower) -> Sightings { tower.exact_patterns(4).map(it => some(copy it)) }

fn model_from(earlier: [Sightings]) -> Model {
  Model.of([3, 6, 9, 12], sightings_of(Tower {}), earlier) else panic("a tower has a frame")
}

fn Model.misfit(self, sightings: Sightings, changed: Frame, shift: F64 = 0.0) -> F64 {
  errors = @errors(sightings, changed, shift)
  math.dot(errors, errors)
}

test "the true change leaves nothing unexplained, and the next story's leaves much" {
  model = model_from(List.filled(3, sightings_of(Tower {})))
  later = sightings_of(Tower { damage: [(6, 0.5)], stiffness: 1.1 })
  var right = copy model.frame, wrong = copy model.frame
  right.stories[5].flexibility *= 2.0
  wrong.stories[6].flexibility *= 2.0
  expect model.misfit(later, right, 1.1.ln() / 2.0) < 1e-6
  expect model.misfit(later, wrong, 1.1.ln() / 2.0) > 100.0
}

test "weather isn't noise, and a pattern that wanders alone is trusted least" {
  var earlier = [0.9, 1.0, 1.1].map(stiffness => sightings_of(Tower { stiffness }))
  expect model_from(earlier).modes.all(mode => mode.hz_noise < 1.01 * min_noise)

  if edit earlier[0][2] is some(found) { found.hz *= 1.05 }
  expect model_from(earlier).modes.find_max_by(mode => mode.hz_noise) == 2
}

test "a pattern that's far off counts for little more than one that's clearly off" {
  (clear, wild) = (with_heavy_tails([10.0, 0.0, 0.0]), with_heavy_tails([1000.0, 0.0, 0.0]))
  expect clear[0] < wild[0] < 3.0 * clear[0]
}

test "a recording with none of the patterns has no shift and no errors" {
  model = model_from(List.filled(3, sightings_of(Tower {})))
  nothing: Sightings = List.filled(4, none)
  expect model.typical_shift(nothing) is none and model.errors(nothing, model.frame, 0.0).is_empty()
}
