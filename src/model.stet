// Says how well a change to the tower accounts for what one line of sensors recorded.
//
// The frame is only roughly the tower. So its patterns aren't compared with the recording's, but
// the way that they change is compared with the way that the recording differs from the usual.
import math
import ./calibration
import ./frame { Frame, Lanes, Sways, in_lanes, lanes }
import ./pattern { Difference, Pattern }
import ./statistics

// However well the earlier recordings agree, a frequency or a movement is this uncertain.
const min_noise = 0.001

// A few recordings say little about one pattern's noise, so that of all the patterns counts as this
// many more. Shapes need less of that, as each has several movements.
const pooled_hz_weight = 4.0
const pooled_shape_weight = 1.0

// The frame may be wrong about a change of shape by this share of it.
const model_error = 0.05

// The degrees of freedom of each pattern's errors, as Student's t. With so few, one pattern that's
// badly measured or wrongly paired can't outweigh the rest.
const tail_freedom = 6.0

// What one recording showed of each usual pattern.
pub type Sightings = List<Pattern?>

// One of the usual patterns, with the frame's version of it and how much it varies by chance.
data Mode {
  position: Size,
  rank: Size,
  usual: Pattern,
  modeled: Pattern,
  hz_noise: F64 = 0.0,
  shape_noise: F64 = 0.0,
}

pub type Model { pub readonly frame: Frame, modes: List<Mode> }

// `floors` has the sensors' floors, of which there are at least two. Returns none if no frame sways
// as they usually do.
pub fn Model.of(floors: [i16], usual: Sightings, earlier: [Sightings]) -> Model? {
  calibrated = try calibration.calibrate(floors, usual)
  var modes = calibrated.matches.map(it => {
    found = usual[it.position] else panic("only a pattern that's there is matched")
    modeled = calibrated.frame.pattern(it.rank, found.hz)
    Mode { position: it.position, rank: it.rank, usual: found.facing(modeled), modeled }
  })

  measure_noise(edit modes, earlier)
  Model { frame: calibrated.frame, modes }
}

fn Mode.change_in(self, sightings: Sightings) -> Difference? {
  (try sightings[@position]).facing(@usual).change_from(@usual)
}

// Weather moves every frequency alike, so only what a frequency does apart from the others is
// noise.
fn measure_noise(edit modes: [Mode], earlier: [Sightings]) {
  var hz_squares = List.filled(modes.size, List<F64>()), shape_squares = copy hz_squares
  for sightings in earlier {
    shifts = modes.filter_map(mode => mode.change_in(sightings)?.hz)
    count = F64(shifts.size)
    for i, mode in modes {
      change = mode.change_in(sightings) else continue
      own = change.hz - math.sum(shifts) / count
      hz_squares[i].push(own * own * count / max(count - 1.0, 1.0))
      shape_squares[i].push(math.dot(change.shape, change.shape) / F64(change.shape.size - 1))
    }
  }

  for i, edit mode in modes {
    mode.hz_noise = noise_of(hz_squares[i], hz_squares, pooled_hz_weight)
    mode.shape_noise = noise_of(shape_squares[i], shape_squares, pooled_shape_weight)
  }
}

// The squares are of distances from their own mean, so each list has one less degree of freedom.
fn noise_of(squares: [F64], all: [List<F64>], pooled_weight: F64) -> F64 {
  pooled = math.sum_of(all, it => math.sum(it)) / max(math.sum_of(all, it => freedom_of(it)), 1.0)
  variance = (math.sum(squares) + pooled_weight * pooled) / (freedom_of(squares) + pooled_weight)
  variance.sqrt().hypot(min_noise)
}

fn freedom_of(squares: [F64]) -> F64 { F64(max(squares.size - 1, 0)) }

// The median change in the logarithm of a frequency, or none if no modeled pattern was found.
pub fn Model.typical_shift(self, sightings: Sightings) -> F64? {
  shifts = @modes.filter_map(mode => mode.change_in(sightings)?.hz)
  if shifts.is_empty() { none } else { statistics.median(shifts) }
}

// Up to eight of the modeled patterns that one recording has, with a lane for each. `hz_change` is
// how the logarithm of its frequency differs from the usual.
data Bundle {
  count: Size,
  ranks: Lanes,
  modeled_hz: Lanes,
  hz_change: Lanes,
  hz_noise: Lanes,
  shape_noise: Lanes,
  sensors: List<Movements>,
}

data Movements { found: Lanes, usual: Lanes, modeled: Lanes }

// One recording, laid out to be set against many changed frames.
pub type Evidence { bundles: List<Bundle> }

pub fn Model.evidence(self, sightings: Sightings) -> Evidence {
  seen = @modes.filter_map(mode => (copy mode, copy (try sightings[mode.position])))
  Evidence {
    bundles: seen.chunks(lanes).map(part => Bundle {
      count: part.size,
      ranks: in_lanes(part, ((mode, _)) => F64(mode.rank)),
      modeled_hz: in_lanes(part, ((mode, _)) => mode.modeled.hz),
      hz_change: in_lanes(part, ((mode, found)) => (found.hz / mode.usual.hz).ln()),
      hz_noise: in_lanes(part, ((mode, _)) => mode.hz_noise),
      shape_noise: in_lanes(part, ((mode, _)) => mode.shape_noise),
      sensors: List.filled_by(@frame.sensors.size, i => Movements {
        found: in_lanes(part, ((_, found)) => found.shape[i]),
        usual: in_lanes(part, ((mode, _)) => mode.usual.shape[i]),
        modeled: in_lanes(part, ((mode, _)) => mode.modeled.shape[i]),
      }),
    }),
  }
}

// What's left unexplained if the frame has become `changed`, and the weather has added `shift` to
// the logarithm of every frequency. The sum of the squares is -2 times the log of the likelihood.
// The search for the frequencies begins at `guesses`, which keeps them for the next call.
pub fn Evidence.errors(self, changed: Frame, shift: F64, edit guesses: List<Lanes>) -> List<F64> {
  if guesses.is_empty() { guesses = @bundles.map(bundle => bundle.modeled_hz) }

  var all = List<F64>()
  for i, bundle in @bundles { bundle.add_errors(changed, shift, edit guesses[i], edit all) }
  all
}

simd fn Bundle.add_errors(
  self,
  changed: Frame,
  shift: F64,
  edit guess: Lanes,
  edit all: List<F64>,
) {
  Sways { hz, shape } = changed.sways(@ranks, guess)
  if hz.all(it => it.is_finite() and it > 0.0) { guess = hz }

  var left = take shape, sign = [0.0; lanes], reshaping = [0.0; lanes], squares = [0.0; lanes]
  for i, it in @sensors {
    for k in 0..lanes { sign[k] += it.found[k] * left[i][k] }
  }

  for k in 0..lanes { sign[k] = 1.0.copysign(sign[k]) }
  for i, it in @sensors {
    edit movement = left[i]
    for k in 0..lanes {
      change = sign[k] * it.found[k] - it.usual[k]
      movement[k] = change - (movement[k] - it.modeled[k])
      reshaping[k] += change * change
      squares[k] += movement[k] * movement[k]
    }
  }

  start = all.size
  all.grow_by(@count * (1 + left.size), 0.0)
  for k in 0..@count {
    hz_error = (@hz_change[k] - ((hz[k] / @modeled_hz[k]).ln() + shift)) / @hz_noise[k]
    variance = @shape_noise[k].powi(2) + model_error.powi(2) * reshaping[k] / F64(left.size)
    weight = tail_weight(hz_error * hz_error + squares[k] / variance, left.size)
    shape_weight = weight / variance.sqrt()

    edit errors = all[start..].chunk(k, 1 + left.size)
    errors[0] = weight * hz_error
    for i, movement in left { errors[1 + i] = shape_weight * movement[k] }
  }
}

// What to scale a pattern's errors by. A shape has length 1, so one of them follows from the
// others, and they have as many degrees of freedom as there are sensors.
fn tail_weight(squares: F64, sensors: Size) -> F64 {
  if squares == 0.0 { return 1.0 }
  ((tail_freedom + F64(sensors)) * (squares / tail_freedom).log1p() / squares).sqrt()
}
