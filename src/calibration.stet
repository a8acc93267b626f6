// Builds a frame that sways as one line of sensors usually does. The patterns tell how stiff each
// story is and how much of the tower is above the top sensor. Floors are taken to weigh the same,
// unless the patterns tell otherwise.
import math
import ./fitting
import ./frame { Frame, Story }
import ./pattern { Pattern }

// In a taller tower, each of the frame's stories stands for several, so that fitting stays quick.
const story_budget = 64

// However high the tower goes above the top sensor, that part is this many of the frame's stories.
const crown_stories = 4

// How closely a frame can be expected to match a real pattern.
const hz_tolerance = 0.01
const shape_tolerance = 0.02

// A pattern is left out if it makes any be off by more than this many tolerances, as an RMS.
const max_mismatch = 2.5

// How much the logarithm of flexibility is expected to differ from one story to the next. The soil
// under a sensor on the ground floor or below may be quite unlike a story.
const story_variation = 0.2
const soil_variation = 3.0

// How much the logarithm of a floor's weight is expected to differ from the next floor's, and from
// the usual one.
const weight_step = 0.4
const weight_variation = 1.0

// Floors get weights of their own if that takes this much off the misfit.
const weights_cost = 8.0

// A pattern that's left out counts as this much misfit.
const unmatched_cost = 15.0

// A pattern that's this like a lower one may be its twist, and may only add this much misfit.
const twist_likeness = 0.95
const twist_allowance = 3.0

// A usual pattern may come after this many of the frame's that the recordings don't show.
const max_unseen = 2

// The usual pattern at `position` is the frame's pattern of this `rank`.
pub data Match { position: Size, rank: Size }

pub data Calibration { frame: Frame, matches: List<Match>, misfit: F64 }

// The frame's stories up to the top sensor, with the number of real ones that each stands for.
data Layout { heights: List<F64>, sensors: List<Size>, has_soil: Bool, has_weights: Bool = false }

// `floors` has the sensors' floors, from the bottom up, and `usual` has the patterns as they see
// them, lowest first. Those that no frame can have along with the lower ones, such as a twist, get
// no match. Returns none if no pattern does.
pub fn calibrate(floors: [i16], usual: [Pattern?]) -> Calibration? {
  layout = Layout.of(floors)
  even = try fit_frame(layout, usual)
  if even.misfit <= weights_cost { return even }
  weighted = fit_frame(Layout { ..layout, has_weights: true }, usual) else return even
  if weighted.misfit + weights_cost < even.misfit { weighted } else { even }
}

// Takes the patterns one at a time, and keeps each that the frame can be made to have too.
fn fit_frame(layout: Layout, usual: [Pattern?]) -> Calibration? {
  var values = List<F64>(), matches = List<Match>(), misfit = 0.0
  for position, sighting in usual {
    found = sighting else continue
    (rank, start) = match matches.last() {
      some(last) => (next_rank(layout.frame(values), last.rank, found), copy values)
      none => layout.first_guess(found)
    }

    tried = matches + [Match { position, rank }]
    fit = fitting.least_squares(start, trial => {
      mismatches(layout.frame(trial), tried, usual).flat_map(errors => copy errors)
        + layout.oddities(trial)
    })

    // With odd enough weights a frame can have almost any pattern, even a twist.
    may_be_twist = matches.any(it => it.pattern_in(usual).likeness(found) >= twist_likeness)
    allowance = if may_be_twist { twist_allowance } else { unmatched_cost }
    if layout.has_weights and fit.misfit > misfit + allowance { continue }
    if mismatches(layout.frame(fit.values), tried, usual).all(errors => is_tolerable(errors)) {
      values = fit.values
      matches = tried
      misfit = fit.misfit
    }
  }

  if matches.is_empty() { return none }
  unmatched = usual.count(it => it is not none) - matches.size
  Calibration {
    frame: layout.frame(values),
    matches,
    misfit: misfit + unmatched_cost * F64(unmatched),
  }
}

fn Layout.of(floors: [i16]) -> Layout {
  has_soil = floors[0] <= 0
  var below = if has_soil { Int(floors[0]) - 1 } else { 0 }
  grouping = (Int(floors[floors.size - 1]) - below).ceil_div(story_budget)
  var layout = Layout { heights: [], sensors: [], has_soil }
  for floor in floors {
    count = (Int(floor) - below).ceil_div(grouping)
    layout.heights.grow_by(count, F64(Int(floor) - below) / F64(count))
    layout.sensors.push(layout.heights.size - 1)
    below = Int(floor)
  }

  layout
}

// `values` has the logarithm of each story's flexibility, and then the number of floors above the
// top sensor. If that's negative, the roof is lighter than a floor. If the layout `has_weights`,
// the logarithm of each floor's weight follows.
fn Layout.frame(self, values: [F64]) -> Frame {
  top = @heights.size - 1
  crown = values[top + 1]
  heights =
    @heights + List.filled(if crown > 0.0 { crown_stories } else { 0 }, crown / crown_stories)
  var stories = List.filled_by(heights.size, i => Story {
    mass: (heights[i] + if i + 1 < heights.size { heights[i + 1] } else { 1.0 }) / 2.0,
    flexibility: heights[i] * values[min(i, top)].exp(),
  })

  if @has_weights {
    for i, edit story in stories { story.mass *= values[top + 2 + min(i, top)].exp() }
  }

  if crown < 0.0 { stories[top].mass *= crown.exp() }
  Frame { stories, sensors: @sensors }
}

// A few sensors can't tell every story's stiffness. These errors choose the plainest of the frames
// that fit: one whose stiffness changes gradually, and that ends near the top sensor.
fn Layout.oddities(self, values: [F64]) -> List<F64> {
  var errors: List<F64> = [values[@heights.size] / (math.sum(@heights) / 4.0)]
  for i in 1..@heights.size {
    variation = if @has_soil and i == 1 { soil_variation } else { story_variation }
    errors.push((values[i] - values[i - 1]) / variation)
  }

  weights = values[@heights.size + 1..]
  for i, weight in weights {
    errors.push(weight / weight_variation)
    if i > 0 { errors.push((weight - weights[i - 1]) / weight_step) }
  }

  errors
}

// The rank of the lowest usual pattern, and the values of an even frame that has its frequency.
fn Layout.first_guess(self, lowest: Pattern) -> (Size, List<F64>) {
  var values = List.filled(@heights.size + 1 + if @has_weights { @heights.size } else { 0 }, 0.0)
  if @has_soil { values[0] = -soil_variation }
  even = @frame(values)

  // To a few sensors, two ranks may look alike. The lower is then the likelier.
  guesses = List.filled_by(min(1 + max_unseen, @heights.size), rank => even.pattern(rank, 1.0))
  rank = least(guesses.size, it => 0.05 * F64(it) - guesses[it].likeness(lowest))
  for edit value in values[..@heights.size] { value += 2.0 * (guesses[rank].hz / lowest.hz).ln() }
  (rank, values)
}

// Two patterns may have one rank, as when a square tower's two directions mix.
fn next_rank(frame: Frame, last: Size, found: Pattern) -> Size {
  top = frame.sensors[frame.sensors.size - 1]
  least(min(last + 1 + max_unseen, top) + 1, rank => {
    modeled = frame.pattern(rank, found.hz)
    2.0 * modeled.detuning(found) - modeled.likeness(found)
  })
}

fn least(ranks: Size, distance: fn(Size) -> F64) -> Size {
  List.filled_by(ranks, rank => distance(rank)).find_min_by(it => it) else panic("there's a story")
}

// How far each matched pattern is from the frame's, in tolerances.
fn mismatches(frame: Frame, matches: [Match], usual: [Pattern?]) -> List<List<F64>> {
  modeled = frame.patterns(matches.map(it => (it.rank, it.pattern_in(usual).hz)))
  List.filled_by(matches.size, i => {
    change = matches[i].pattern_in(usual).facing(modeled[i]).change_from(modeled[i])
    change.in_units(hz_tolerance, shape_tolerance)
  })
}

fn Match.pattern_in(self, usual: [Pattern?]) -> read Pattern {
  usual[@position] else panic("only a pattern that's there is matched")
}

fn is_tolerable(errors: [F64]) -> Bool {
  (math.dot(errors, errors) / F64(errors.size)).sqrt() <= max_mismatch
}
