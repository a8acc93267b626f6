// Where the report sends the engineer, on towers of many kinds. These tests know only which stories
// were weakened and what the report says, so they hold for any way of ranking floors.
import random
import ./channel { Channel }
import ./comparison { Comparison }
import ./filing { Recordings }
import ./made_up { survey_of }
import ./pattern { Pattern }
import ./report
import ./survey { Survey }
import ./tower { Tower }

type SpanSize = Int where 2 <= it <= 6
type SpanSizes = List<SpanSize> where 3 <= it.size <= 6
type Taper = Int where 1 <= it <= 3
type Loss = Int where 40 <= it <= 70

// `spans` has the number of stories below each sensor, from the bottom up.
data Design { spans: SpanSizes, taper: Taper, seed: u16 }

fn Design.tower(self) -> Tower {
  sensors = List.filled_by(@spans.size, i => Size(@spans[..i + 1].sum(it => Int(it))))
  Tower { floors: sensors[sensors.size - 1], sensors, taper: F64(@taper) }
}

// What a day's recording shows of the patterns. With a `blur` of 1, it's about as exact as an hour.
fn blurred_day(patterns: [Pattern], tower: Tower, blur: F64, edit rng: random.Rng) -> Survey {
  weather = 1.0 + 0.005 * rng.normal()
  found = patterns.map(it => Pattern {
    hz: it.hz * weather * (1.0 + 0.001 * blur * rng.normal()),
    damping: it.damping,
    shape: pattern.unit_shape(it.shape.map(movement => movement + 0.003 * blur * rng.normal())),
  })

  channels = tower.sensors.map(floor => Channel { floor: i16(floor), line: "x" })
  Survey { ..survey_of("day", found), channels, max_hz: 100.0 }
}

// The floors that the report names, in its order, whether to look at first or as a weak lead.
fn named(before: Tower, after: Tower, seed: Int, blur: F64 = 1.0, count: Size = 5) -> List<Text> {
  (usual, found) = (before.exact_patterns(count), after.exact_patterns(count))
  named_in(compare_days(before, usual, found, seed, blur).1)
}

// Compares one day of the `found` patterns with six of the `usual` ones, and adds the report.
fn compare_days(
  tower: Tower,
  usual: [Pattern],
  found: [Pattern],
  seed: Int,
  blur: F64 = 1.0,
) -> (Comparison, Text) {
  var rng = random.new(seed)
  earlier = List.filled_by(6, _ => blurred_day(usual, tower, blur, edit rng))
  later = blurred_day(found, tower, blur, edit rng)
  given = Recordings { earlier, later }
  compared = comparison.compare(given)
  (compared, report.of_comparison(compared, given))
}

fn named_in(text: Str) -> List<Text> {
  for line in text.lines() {
    if line.strip_prefix("Look first at floors ") is some(rest) {
      return rest.trim_suffix(".").split_text(", then ").map(floors => "{floors}")
    }

    if line.strip_prefix("As a weak lead, floors ") is some(rest) {
      return [rest.trim_suffix(" softened most.")]
    }
  }

  []
}

fn Tower.floors_around(self, story: Int) -> Text {
  lower = @sensors.last_where(floor => floor < story) else 0
  upper = @sensors.first_where(floor => floor >= story) else panic("a sensor is above the story")
  "{lower} to {upper}"
}

fn Tower.weakened(self, stories: [Int], loss: Int) -> Tower {
  Tower { ..self, damage: stories.map(story => (Size(story), 1.0 - F64(loss) / 100.0)) }
}

test "the first floors named hold the weakened story" (design: Design, pick: u8, loss: Loss) {
  set_time_limit(120s)
  tower = design.tower()
  story = 1 + Int(pick) % tower.floors
  first = named(tower, tower.weakened([story], loss), design.seed).first()
  expect first == tower.floors_around(story) or (first is none and story == tower.floors)
}

test "poor recordings name the weakened story first, or no floors" (
  design: Design,
  pick: u8,
  loss: Loss,
  poverty: u8,
) {
  set_time_limit(120s)
  tower = design.tower()
  story = 1 + Int(pick) % tower.floors
  (blur, count) = (F64(2 + Int(poverty) % 7), 1 + Int(poverty) % 3)
  first = named(tower, tower.weakened([story], loss), design.seed, blur, count).first()
  expect first is none or first == tower.floors_around(story)
}

test "a story above the top sensor isn't blamed on the floors below" {
  tower = Tower { floors: 20, sensors: [4, 8, 12, 16] }
  expect named(tower, tower.weakened([each(17..21)], each(40, 60)), 1).is_empty()
}

test "an ordinary day, or even softening, names no floors" (design: Design, is_softer: Bool) {
  set_time_limit(120s)
  tower = design.tower()
  after = Tower { ..tower, stiffness: if is_softer { 0.8 } else { 1.0 } }
  expect named(tower, after, design.seed).is_empty()
}

test "two damaged spans are both named, and no others" {
  tower = Tower { floors: 20, sensors: [4, 8, 12, 16, 20], taper: each(1.0, 2.0) }
  stories = each([3, 14], [8, 9], [5, 16], [12, 18])
  expect named(tower, tower.weakened(stories, 50), 1).sorted()
    == stories.map(story => tower.floors_around(story)).sorted()
}

test "a stiffened story doesn't make the others look weak" {
  tower = Tower { floors: 20, sensors: [4, 8, 12, 16, 20] }
  expect named(tower, Tower { ..tower, damage: [(each(1, 8, 13), 2.0)] }, 1).is_empty()
}

type Weights = uneven | plant_floor | heavy_roof | light_roof | podium | setback | lighter_upward

// The floors first..=last weigh this many times as much as the others.
fn Tower.with_weight(self, first: Int, last: Int, times: F64) -> Tower {
  Tower { ..self, weights: List.filled_by(last + 1 - first, i => (Size(first + i), times)) }
}

fn Design.weighted(self, weights: Weights) -> Tower {
  var rng = random.new(@seed)
  tower = @tower()
  (top, floor) = (tower.floors, 1 + rng.below(tower.floors))
  match weights {
    :uneven => Tower {
      ..tower,
      weights: List.filled_by(top, i => (Size(i + 1), 0.5 + 1.5 * rng.float())),
    }
    :plant_floor => tower.with_weight(floor, floor, 2.0 + rng.float())
    :heavy_roof => tower.with_weight(top, top, 3.0)
    :light_roof => tower.with_weight(top, top, 0.4)
    :podium => tower.with_weight(1, 1 + floor / 3, 3.0)
    :setback => tower.with_weight(floor, top, 0.5)
    :lighter_upward => Tower {
      ..tower,
      weights: List.filled_by(top, i => (Size(i + 1), 2.0 - F64(i) / F64(top))),
    }
  }
}

test "whatever the floors weigh, the weakened story is named first, or no floors are" (
  design: Design,
  weights: Weights,
  pick: u8,
  loss: Loss,
  poverty: u8?,
) {
  set_time_limit(120s)
  tower = design.weighted(weights)
  story = 1 + Int(pick) % tower.floors
  (blur, count) = poverty.map(it => (F64(2 + Int(it) % 7), 1 + Int(it) % 3)) else (1.0, 5)
  first = named(tower, tower.weakened([story], loss), design.seed, blur, count).first()
  expect first is none or first == tower.floors_around(story)
}

test "whatever the floors weigh, an ordinary day or even softening names none" (
  design: Design,
  weights: Weights,
  is_softer: Bool,
) {
  set_time_limit(120s)
  tower = design.weighted(weights)
  after = Tower { ..tower, stiffness: if is_softer { 0.8 } else { 1.0 } }
  expect named(tower, after, design.seed).is_empty()
}

test "whatever the floors weigh, good recordings place each story below the top one" {
  set_time_limit(120s)
  tower = Design { spans: [3, 4, 3, 4], taper: 2, seed: 1 }.weighted(each(Weights.all))
  story = each(1..14)
  expect named(tower, tower.weakened([story], 50), 1).first() == tower.floors_around(story)
}

fn tower_with(sensors: List<Size>, taper: F64) -> Tower {
  Tower { floors: sensors[sensors.size - 1], sensors, taper }
}

// A frame whose floors all weigh the same blames other floors for each of these.
test "a plant floor, a podium or a setback doesn't mislead" {
  (tower, story, loss, seed) = each(
    (tower_with([3, 8, 10], 3.0).with_weight(7, 7, 2.0), 7, 46, 20_901),
    (tower_with([4, 7, 13, 18, 23], 3.0).with_weight(5, 5, 3.0), 5, 58, 21_389),
    (tower_with([6, 10, 14, 17, 21], 1.0).with_weight(1, 7, 3.0), 5, 43, 20_341),
    (tower_with([6, 12, 14, 16, 21, 27], 3.0).with_weight(1, 7, 3.0), 12, 56, 21_806),
    (tower_with([6, 10, 14, 16], 2.0).with_weight(13, 16, 0.5), 5, 56, 20_056),
    (tower_with([4, 9, 14, 18, 24], 2.0).with_weight(12, 24, 0.5), 1, 48, 22_333),
  )

  expect named(tower, tower.weakened([story], loss), seed).first() == tower.floors_around(story)
}

type LongSpan = Int where 4 <= it <= 12
type FewSpans = List<LongSpan> where 2 <= it.size <= 3
type EvenLoss = Int where 15 <= it <= 80

// A tower with so few sensors that several of its patterns look alike.
data Sparse { spans: FewSpans, taper: Taper, seed: u16 }

fn Sparse.tower(self) -> Tower {
  sensors = List.filled_by(@spans.size, i => Size(@spans[..i + 1].sum(it => Int(it))))
  tower_with(sensors, F64(@taper))
}

fn Tower.softened(self, loss: Int) -> Tower { Tower { ..self, stiffness: 1.0 - F64(loss) / 100.0 } }

// A recording shows the patterns up to 5 Hz, so more of them come into view as the tower softens.
fn Tower.patterns_in_view(self) -> List<Pattern> {
  @exact_patterns(min(@floors, 12)).filter(it => it.hz <= 5.0)
}

test "with few sensors, even softening slows every pattern alike, and names no floors" (
  design: Sparse,
  loss: EvenLoss,
  is_slowest_unseen: Bool,
) {
  set_time_limit(120s)
  tower = design.tower()
  found = tower.softened(loss).patterns_in_view()[Int(is_slowest_unseen)..]
  (compared, text) = compare_days(tower, tower.patterns_in_view(), found, design.seed)
  expect named_in(text).is_empty()

  kept = (1.0 - F64(loss) / 100.0).sqrt()
  for change in compared.changes[Int(is_slowest_unseen)..] {
    expect change.flags().has(:slower)
    expect change.shift is some(it) and (it.hz.later / it.hz.mean / kept - 1.0).abs() < 0.03
  }
}

test "with few sensors and even softening, a weakened story is named first, or no floors are" (
  design: Sparse,
  even_loss: EvenLoss,
  pick: u8,
  loss: Loss,
) {
  set_time_limit(120s)
  tower = design.tower()
  story = 1 + Int(pick) % tower.floors
  found = tower.weakened([story], loss).softened(even_loss).patterns_in_view()
  first = named_in(compare_days(tower, tower.patterns_in_view(), found, design.seed).1).first()
  expect first is none or first == tower.floors_around(story)
}

// Patterns that have slowed a lot aren't measured just as they were. Here they're about 1% off.
test "heavy even softening names no floors, even if it isn't measured quite evenly" {
  tower = tower_with([8, 15], each(1.0, 3.0))
  var found = tower.softened(each(60, 70, 80)).patterns_in_view()
  (usual, error) = (tower.patterns_in_view(), each(-0.01, 0.01))
  for edit it in found {
    it.hz *= 1.0 + error * (it.hz / 2.0).powi(2)
    it.shape = pattern.unit_shape([it.shape[0] + 2.0 * error] + it.shape[1..])
  }

  expect named_in(compare_days(tower, usual, found, 1).1).is_empty()
}

test "a story that's weakened on top of even softening is still named" {
  tower = tower_with([10, 20], 1.0)
  story = each(1, 4, 9, 12, 16)
  found = tower.weakened([story], 70).softened(40).patterns_in_view()
  text = compare_days(tower, tower.patterns_in_view(), found, 1).1
  expect named_in(text).first() == tower.floors_around(story)
}

// The top story's own sway has a new shape, so the third pattern looks more like the usual second.
test "a look-alike from above doesn't get sound floors named for a badly weakened story" {
  tower = Tower { ..tower_with([5, 8], 1.0), lines: [("x", 1.2)] }
  found = tower.weakened([8], each(90, 95)).patterns_in_view()
  first = named_in(compare_days(tower, tower.patterns_in_view(), found, 1).1).first()
  expect first is none or first == "5 to 8"
}
