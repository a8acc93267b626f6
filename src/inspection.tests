// Where the report sends the engineer, on towers of many kinds. These tests know only which stories
// were weakened and what the report says, so they hold for any way of ranking floors.
import random
import ./channel { Channel }
import ./comparison
import ./correlation { Coverage }
import ./pattern { Pattern }
import ./report
import ./survey { Survey }
import ./tower { Tower }

type SpanSize = Int where 2 <= it <= 6
type SpanSizes = List<SpanSize> where 3 <= it.size <= 6
type Taper = Int where 1 <= it <= 3
type Loss = Int where 40 <= it <= 70

// `spans` has the number of stories below each sensor, from the bottom up.
data Design { spans: SpanSizes, taper: Taper, seed: u16 }

fn Design.tower(self) -> Tower {
  sensors = List.filled_by(@spans.size, i => Size(@spans[..i + 1].sum(it => Int(it))))
  Tower { floors: sensors[sensors.size - 1], sensors, taper: F64(@taper) }
}

// What a day's recording shows of the patterns. With a `blur` of 1, it's about as exact as an hour.
fn survey_of(patterns: [Pattern], tower: Tower, blur: F64, edit rng: random.Rng) -> Survey {
  weather = 1.0 + 0.005 * rng.normal()
  Survey {
    name: "day",
    channels: tower.sensors.map(floor => Channel { floor: i16(floor), line: "x" }),
    coverage: Coverage { seconds: 3600.0, gaps: 0, windows: 40, skipped_windows: 0 },
    max_hz: 100.0,
    patterns: patterns.map(it => Pattern {
      hz: it.hz * weather * (1.0 + 0.001 * blur * rng.normal()),
      damping: it.damping,
      shape: pattern.unit_shape(it.shape.map(movement => movement + 0.003 * blur * rng.normal())),
    }),
  }
}

// The floors that the report names, in its order, whether to look at first or as a weak lead.
fn named(before: Tower, after: Tower, seed: Int, blur: F64 = 1.0, count: Size = 5) -> List<Text> {
  var rng = random.new(seed)
  usual = before.exact_patterns(count)
  earlier = List.filled_by(6, _ => survey_of(usual, before, blur, edit rng))
  later = survey_of(after.exact_patterns(count), after, blur, edit rng)
  for line in report.of_comparison(comparison.compare(earlier, later), earlier, later).lines() {
    if line.strip_prefix("Look first at floors ") is some(rest) {
      return rest.trim_suffix(".").split_text(", then ").map(floors => "{floors}")
    }

    if line.strip_prefix("As a weak lead, floors ") is some(rest) {
      return [rest.trim_suffix(" softened most.")]
    }
  }

  []
}

fn Tower.floors_around(self, story: Int) -> Text {
  lower = @sensors.last_where(floor => floor < story) else 0
  upper = @sensors.first_where(floor => floor >= story) else panic("a sensor is above the story")
  "{lower} to {upper}"
}

fn Tower.weakened(self, stories: [Int], loss: Int) -> Tower {
  Tower { ..self, damage: stories.map(story => (Size(story), 1.0 - F64(loss) / 100.0)) }
}

test "the first floors named hold the weakened story" (design: Design, pick: u8, loss: Loss) {
  set_time_limit(120s)
  tower = design.tower()
  story = 1 + Int(pick) % tower.floors
  first = named(tower, tower.weakened([story], loss), design.seed).first()
  expect first == tower.floors_around(story) or (first is none and story == tower.floors)
}

test "poor recordings name the weakened story first, or no floors" (
  design: Design,
  pick: u8,
  loss: Loss,
  poverty: u8,
) {
  set_time_limit(120s)
  tower = design.tower()
  story = 1 + Int(pick) % tower.floors
  (blur, count) = (F64(2 + Int(poverty) % 7), 1 + Int(poverty) % 3)
  first = named(tower, tower.weakened([story], loss), design.seed, blur, count).first()
  expect first is none or first == tower.floors_around(story)
}

test "a story above the top sensor isn't blamed on the floors below" {
  tower = Tower { floors: 20, sensors: [4, 8, 12, 16] }
  expect named(tower, tower.weakened([each(17..21)], each(40, 60)), 1).is_empty()
}

test "an ordinary day, or even softening, names no floors" (design: Design, is_softer: Bool) {
  set_time_limit(120s)
  tower = design.tower()
  after = Tower { ..tower, stiffness: if is_softer { 0.8 } else { 1.0 } }
  expect named(tower, after, design.seed).is_empty()
}

test "two damaged spans are both named, and no others" {
  tower = Tower { floors: 20, sensors: [4, 8, 12, 16, 20], taper: each(1.0, 2.0) }
  stories = each([3, 14], [8, 9], [5, 16], [12, 18])
  expect named(tower, tower.weakened(stories, 50), 1).sorted()
    == stories.map(story => tower.floors_around(story)).sorted()
}

test "a stiffened story doesn't make the others look weak" {
  tower = Tower { floors: 20, sensors: [4, 8, 12, 16, 20] }
  expect named(tower, Tower { ..tower, damage: [(each(1, 8, 13), 2.0)] }, 1).is_empty()
}
