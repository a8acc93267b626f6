// Says how well a change to the tower accounts for what one line of sensors recorded.
//
// The frame is only roughly the tower. So its patterns aren't compared with the recording's, but
// the way that they change is compared with the way that the recording differs from the usual.
import math
import ./calibration
import ./frame { Frame }
import ./pattern { Difference, Pattern }
import ./statistics

// However well the earlier recordings agree, a frequency or a movement is this uncertain.
const min_noise = 0.001

// A few recordings say little about one pattern's noise, so that of all the patterns counts as this
// many more. Shapes need less of that, as each has several movements.
const pooled_hz_weight = 4.0
const pooled_shape_weight = 1.0

// The frame may be wrong about a change of shape by this share of it.
const model_error = 0.05

// The degrees of freedom of each pattern's errors, as Student's t. With so few, one pattern that's
// badly measured or wrongly paired can't outweigh the rest.
const tail_freedom = 6.0

// What one recording showed of each usual pattern.
pub type Sightings = List<Pattern?>

// One of the usual patterns, with the frame's version of it and how much it varies by chance.
data Mode {
  position: Size,
  rank: Size,
  usual: Pattern,
  modeled: Pattern,
  hz_noise: F64 = 0.0,
  shape_noise: F64 = 0.0,
}

pub type Model { pub readonly frame: Frame, modes: List<Mode> }

// `floors` has the sensors' floors, of which there are at least two. Returns none if no frame sways
// as they usually do.
pub fn Model.of(floors: [i16], usual: Sightings, earlier: [Sightings]) -> Model? {
  calibrated = try calibration.calibrate(floors, usual)
  var modes = calibrated.matches.map(it => {
    found = usual[it.position] else panic("only a pattern that's there is matched")
    modeled = calibrated.frame.pattern(it.rank, found.hz)
    Mode { position: it.position, rank: it.rank, usual: found.facing(modeled), modeled }
  })

  measure_noise(edit modes, earlier)
  Model { frame: calibrated.frame, modes }
}

fn Mode.change_in(self, sightings: Sightings) -> Difference? {
  (try sightings[@position]).facing(@usual).change_from(@usual)
}

// Weather moves every frequency alike, so only what a frequency does apart from the others is
// noise.
fn measure_noise(edit modes: [Mode], earlier: [Sightings]) {
  var hz_squares = List.filled(modes.size, List<F64>()), shape_squares = copy hz_squares
  for sightings in earlier {
    shifts = modes.filter_map(mode => mode.change_in(sightings)?.hz)
    count = F64(shifts.size)
    for i, mode in modes {
      change = mode.change_in(sightings) else continue
      own = change.hz - math.sum(shifts) / count
      hz_squares[i].push(own * own * count / max(count - 1.0, 1.0))
      shape_squares[i].push(math.dot(change.shape, change.shape) / F64(change.shape.size - 1))
    }
  }

  for i, edit mode in modes {
    mode.hz_noise = noise_of(hz_squares[i], hz_squares, pooled_hz_weight)
    mode.shape_noise = noise_of(shape_squares[i], shape_squares, pooled_shape_weight)
  }
}

// The squares are of distances from their own mean, so each list has one less degree of freedom.
fn noise_of(squares: [F64], all: [List<F64>], pooled_weight: F64) -> F64 {
  pooled = math.sum_of(all, it => math.sum(it)) / max(math.sum_of(all, it => freedom_of(it)), 1.0)
  variance = (math.sum(squares) + pooled_weight * pooled) / (freedom_of(squares) + pooled_weight)
  variance.sqrt().hypot(min_noise)
}

fn freedom_of(squares: [F64]) -> F64 { F64(max(squares.size - 1, 0)) }

// The median change in the logarithm of a frequency, or none if no modeled pattern was found.
pub fn Model.typical_shift(self, sightings: Sightings) -> F64? {
  shifts = @modes.filter_map(mode => mode.change_in(sightings)?.hz)
  if shifts.is_empty() { none } else { statistics.median(shifts) }
}

// What's left unexplained if the frame has become `changed`, and the weather has added `shift` to
// the logarithm of every frequency. The sum of the squares is -2 times the log of the likelihood.
pub fn Model.errors(self, sightings: Sightings, changed: Frame, shift: F64) -> List<F64> {
  var all = List<F64>()
  for mode in @modes {
    found = sightings[mode.position] else continue
    predicted = changed.pattern(mode.rank, mode.modeled.hz)
    expected = predicted.change_from(mode.modeled)
    var left = found.facing(predicted).change_from(mode.usual)
    reshaping = (math.dot(left.shape, left.shape) / F64(left.shape.size)).sqrt()

    left.hz -= expected.hz + shift
    for i, edit movement in left.shape { movement -= expected.shape[i] }
    errors = left.in_units(mode.hz_noise, mode.shape_noise.hypot(model_error * reshaping))
    all.append(with_heavy_tails(errors))
  }

  all
}

// A shape has length 1, so one of a pattern's errors follows from the others.
fn with_heavy_tails(take errors: List<F64>) -> List<F64> {
  squares = math.dot(errors, errors)
  if squares == 0.0 { return errors }

  misfit = (tail_freedom + F64(errors.size - 1)) * (squares / tail_freedom).log1p()
  for edit error in errors { error *= (misfit / squares).sqrt() }
  errors
}
