import ./tower { Tower }

fn sightings_of(tower: Tower) -> Sightings { tower.exact_patterns(4).map(it => some(copy it)) }

fn model_from(earlier: [Sightings]) -> Model {
  Model.of([3, 6, 9, 12], sightings_of(Tower {}), earlier) else panic("a tower has a frame")
}

// The search begins from the frequencies of another frame, as it does in a fit.
fn Model.errors(self, sightings: Sightings, changed: Frame, shift: F64) -> List<F64> {
  evidence = @evidence(sightings)
  var guesses = List<Lanes>(), other = copy @frame
  other.stories[0].flexibility *= 30.0
  _ = evidence.errors(other, 0.0, edit guesses)
  evidence.errors(changed, shift, edit guesses)
}

fn Model.misfit(self, sightings: Sightings, changed: Frame, shift: F64 = 0.0) -> F64 {
  errors = @errors(sightings, changed, shift)
  math.dot(errors, errors)
}

test "the true change leaves nothing unexplained, and the next story's leaves much" {
  model = model_from(List.filled(3, sightings_of(Tower {})))
  later = sightings_of(Tower { damage: [(6, 0.5)], stiffness: 1.1 })
  var right = copy model.frame, wrong = copy model.frame
  right.stories[5].flexibility *= 2.0
  wrong.stories[6].flexibility *= 2.0
  expect model.misfit(later, right, 1.1.ln() / 2.0) < 1e-6
  expect model.misfit(later, wrong, 1.1.ln() / 2.0) > 100.0
}

test "weather isn't noise, and a pattern that wanders alone is trusted least" {
  var earlier = [0.9, 1.0, 1.1].map(stiffness => sightings_of(Tower { stiffness }))
  expect model_from(earlier).modes.all(mode => mode.hz_noise < 1.01 * min_noise)

  if edit earlier[0][2] is some(found) { found.hz *= 1.05 }
  expect model_from(earlier).modes.find_max_by(mode => mode.hz_noise) == 2
}

test "a pattern that's far off counts for little more than one that's clearly off" {
  (clear, wild) = (10.0 * tail_weight(1e2, 2), 1000.0 * tail_weight(1e6, 2))
  expect clear < wild < 3.0 * clear
}

test "a recording with none of the patterns has no shift and no errors" {
  model = model_from(List.filled(3, sightings_of(Tower {})))
  nothing: Sightings = List.filled(4, none)
  expect model.typical_shift(nothing) is none and model.errors(nothing, model.frame, 0.0).is_empty()
}

// The plain version takes one pattern at a time.
fn Model.plain_errors(self, sightings: Sightings, changed: Frame, shift: F64) -> List<F64> {
  var all = List<F64>()
  for mode in @modes {
    found = sightings[mode.position] else continue
    predicted = changed.pattern(mode.rank, mode.modeled.hz)
    expected = predicted.change_from(mode.modeled)
    var left = found.facing(predicted).change_from(mode.usual)
    reshaping = (math.dot(left.shape, left.shape) / F64(left.shape.size)).sqrt()

    left.hz -= expected.hz + shift
    for i, edit movement in left.shape { movement -= expected.shape[i] }
    errors = left.in_units(mode.hz_noise, mode.shape_noise.hypot(model_error * reshaping))
    all.append(with_heavy_tails(errors))
  }

  all
}

fn with_heavy_tails(take errors: List<F64>) -> List<F64> {
  squares = math.dot(errors, errors)
  if squares == 0.0 { return errors }

  misfit = (tail_freedom + F64(errors.size - 1)) * (squares / tail_freedom).log1p()
  for edit error in errors { error *= (misfit / squares).sqrt() }
  errors
}

test "the errors are the plain version's, with more patterns than a vector holds or with some unseen" {
  tower = Tower { floors: 20, sensors: List.filled_by(10, i => Size(2 * i + 2)) }
  usual = tower.exact_patterns(10).map(it => some(copy it))
  floors = tower.sensors.map(floor => i16(floor))
  model = Model.of(floors, usual, List.filled(3, usual)) else panic("a tower has a frame")
  expect model.modes.size > lanes

  var later = Tower { ..tower, damage: [(6, 0.5)] }.exact_patterns(10).map(it => some(copy it))
  for position in 0..each(0, 4) { later[2 * position] = none }
  var changed = copy model.frame
  changed.stories[9].flexibility *= 1.5
  (found, plain) = (model.errors(later, changed, 0.01), model.plain_errors(later, changed, 0.01))
  expect found.size == plain.size
  for i, error in found { expect (error - plain[i]).abs() < 1e-9 }
}
