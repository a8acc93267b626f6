import random
import ./made_up { survey_of }
import ./tower { Tower }

// A day of five sensors in their usual proportions, each of which reads with its own gain.
fn day_with(name: Str, gains: [F64], hz: F64 = 1.0) -> Survey {
  sensors = List.filled_by(gains.size, i => Sensor {
    channel: Channel { floor: i16(4 * i + 4), line: "x" },
    shared: 0.9,
    hiss: 0.1 * gains[i].abs(),
    movement: gains[i] * (0.3 * F64(i + 1)).sin(),
    error: 0.005 * gains[i].abs(),
  })

  survey_with(name, Profile { sensors, hz })
}

fn survey_with(name: Str, profile: Profile) -> Survey {
  Survey {
    ..survey_of(name, []),
    channels: profile.sensors.map(it => it.channel),
    profiles: [profile],
  }
}

// The later recording, which is named 0, and then the earlier ones.
fn sound_days(sensors: Size = 5, count: Size = 4) -> List<Survey> {
  List.filled_by(count, i => day_with("{i}", List.filled(sensors, F64(1 - 2 * i))))
}

fn blamed(surveys: [Survey], kept: [Int] = []) -> Text {
  channels = kept.map(floor => Channel { floor: i16(floor), line: "x" })
  first_fault(surveys[1..], surveys[0], channels).map(it => "{it.channel} in {it.file}") else "none"
}

fn blamed_later(gains: [F64], kept: [Int] = [], hz: F64 = 1.0) -> Text {
  blamed([day_with("0", gains, hz)] + sound_days(gains.size)[1..], kept)
}

test "a sensor that's reversed, dead or far off scale is blamed in any recording" {
  (sensors, count, gain) = (each(3, 4, 5), each(4, 5), each(-1.0, 0.0, 0.5, 2.0, 1e6, -1e-6))
  for day in 0..count {
    for odd in 0..sensors {
      var days = sound_days(sensors, count)
      days[day] = day_with("{day}", List.filled_by(sensors, i => if i == odd { gain } else { 1.0 }))
      expect blamed(days) == "{4 * odd + 4}x in {day}"
      expect blamed(days, [4 * odd + 4]) == "none"
    }
  }
}

test "nothing is blamed for a small error, in a line of two, or in an even split" {
  expect blamed(sound_days()) == "none"
  expect blamed_later([1.0, 1.0, each(0.7, 1.4), 1.0]) == "none"
  expect blamed_later([1.0, -1.0]) == "none"
  expect blamed_later([1.0, -1.0, 1.0, -1.0]) == "none"
}

test "slower sway excuses what a soft story could do, but not a reversal" {
  expect blamed_later([1.8, 1.1, 1.0, 1.0, 1.0]) == "4x in 0"
  expect blamed_later([1.8, 1.1, 1.0, 1.0, 1.0], hz: 0.85) == "none"
  expect blamed_later([-1.8, 1.1, 1.0, 1.0, 1.0], hz: 0.85) == "4x in 0"
}

test "sway at the frequency of another pattern isn't judged" {
  expect blamed_later([1.0, 1.0, -1.0], hz: 3.0) == "none"
}

test "the later recording breaks a tie between the earlier ones" {
  var days = sound_days(3, 5)
  gain = each(0.4, 2.5)
  for day in [2, 4] { days[day] = day_with("{day}", [1.0, gain, 1.0]) }
  expect blamed(days) == "8x in 2"
}

test "a second failed sensor is found beside a kept one, and no sound one is" {
  expect blamed_later([1.0, -1.0, 1.0, -1.0, 1.0], [8]) == "16x in 0"
  expect blamed_later([1.0, -1.0, 1.0, -1.0, 1.0], [8, 16]) == "none"

  // 8x clashes with 4x and 12x, which is most of the others until 4x is left out.
  expect blamed_later([-1.0, 1.3, 0.8, 1.0]) == "4x in 0"
  expect blamed_later([-1.0, 1.3, 0.8, 1.0], [4]) == "none"
}

test "a sensor is noisy if it shares under half, and hisses over 2.5 times as loudly as the rest" {
  (shared, hiss) = (each(0.49, 0.5), each(0.25, 0.26))
  var days = sound_days()
  edit sensor = days[0].profiles[0].sensors[1]
  (sensor.shared, sensor.hiss) = (shared, hiss)
  expect blamed(days) == if shared == 0.49 and hiss == 0.26 { "8x in 0" } else { "none" }
}

fn recorded_day(tower: Tower, seed: Int) -> Survey {
  recording = tower.record(6, seed)
  found = Profile.of("x", recording.channels, recording.correlations(5.0), 5.0)
  survey_with("{seed}", found else panic("the tower sways"))
}

// A sensor on floor 0 has nothing but its own noise.
fn drawn_days(seed: Int) -> List<Survey> {
  var rng = random.new(seed)
  (count, spacing) = (3 + rng.below(4), 1 + rng.below(3))
  floors = count * spacing + rng.below(2)
  tower = Tower {
    floors,
    sensors: List.filled_by(count + 1, i => Size(i * spacing)).split_off(rng.below(2)),
    lines: [("x", 0.5)],
    taper: 1.0 + rng.float(),
    weights: [(1 + rng.below(floors), 1.0 + 2.0 * rng.float())],
    noise: 0.3 * rng.float(),
  }

  damaged = Tower { ..tower, damage: [(1 + rng.below(floors), 0.4 + 0.6 * rng.float())] }
  List.filled_by(4, i => recorded_day(if i == 0 { damaged } else { tower }, 4 * seed + i))
}

test "no sound sensor is blamed on a drawn tower, with a story that lost up to 60%" (seed: u16) {
  set_time_limit(120s)
  expect blamed(drawn_days(seed)) == "none"
}

test "a ground sensor isn't blamed for seeming to sway by chance" {
  expect blamed(drawn_days(150)) == "none"
}

test "a sensor beside a weak story isn't blamed for sway that it doesn't share" {
  expect blamed(drawn_days(each(3087, 57687, 64942))) == "none"
}

type Gain = sound | reversed | doubled | hissing

test "the same sensor is blamed whatever the order of the earlier recordings" (
  troubles: [(u8, Gain); 6],
  seed: u16,
) {
  var days = sound_days(3, 6), rng = random.new(seed)
  for i, (pick, gain) in troubles {
    edit sensor = days[i].profiles[0].sensors[Int(pick) % 3]
    match gain {
      :sound => {}
      :reversed => sensor.movement *= -1.0
      :doubled => sensor.movement *= 2.0
      :hissing => (sensor.shared, sensor.hiss) = (0.1, 10.0 * sensor.hiss)
    }
  }

  expected = first_fault(days[1..], days[0], []).map(it => (copy it.channel, it.reason))
  rng.shuffle(edit days[1..])
  expect first_fault(days[1..], days[0], []).map(it => (copy it.channel, it.reason)) == expected
}
