import random
import ./tower { Tower }
import ./whole { Recording }

fn recorded() -> Recording { Tower {}.record(6, 1) }

fn profile_of(recording: Recording, line: Str = "x") -> Profile {
  found = Profile.of(line, recording.channels, recording.correlations(5.0), 5.0)
  found else panic("the line sways")
}

// The tower has eight channels, of which line x has the first four.
fn changed(take recording: Recording, channel: Size, reading: fn(F64) -> F64) -> Recording {
  for at in channel..recording.readings.size by 8 {
    recording.readings[at] = reading(recording.readings[at])
  }

  recording
}

fn is_near(found: F64, expected: F64, share: F64) -> Bool { (found / expected - 1.0).abs() < share }

test "a line's slowest sway has the textbook's frequency and shape" {
  (line, hz) = Tower {}.lines[each(0, 1)]
  Profile { sensors, hz: found } = profile_of(recorded(), line)
  expect is_near(found, hz, 0.02)
  expect sensors.map(it => "{it.channel}") == [3, 6, 9, 12].map(floor => "{floor}{line}")
  for it in sensors {
    exact = Tower {}.exact_shape(1, it.channel.floor) / Tower {}.exact_shape(1, 12)
    expect is_near(it.movement / sensors[3].movement, exact, 0.05)
    expect it.error < 0.1 * it.movement.abs() and it.shared > 0.5
  }
}

test "a sensor's scale and sign change only its own figures" {
  gain = each(-1.0, 0.001, -1e6)
  (sound, scaled) = (profile_of(recorded()), profile_of(changed(recorded(), 1, it => gain * it)))
  expect is_near(scaled.hz, sound.hz, 1e-4)
  for i, it in scaled.sensors {
    (before, factor) = (sound.sensors[i], if i == 1 { gain } else { 1.0 })
    turn = scaled.sensors[0].movement / sound.sensors[0].movement
    expect is_near(it.movement, turn * factor * before.movement, 1e-3)
    expect is_near(it.hiss, factor.abs() * before.hiss, 1e-3)
    expect is_near(it.shared, before.shared, 1e-3)
  }
}

test "a sensor that's mostly noise shares little, whether that's white or one tone" {
  var rng = random.new(2), row = 0.0
  sound = profile_of(recorded()).sensors[2]
  level = 5.0 * recorded().correlations(5.0).scales[2]
  white = profile_of(changed(recorded(), 2, it => it + level * rng.normal())).sensors[2]
  tone = profile_of(changed(recorded(), 2, it => {
    row += 1.0
    it + level * row.sin()
  })).sensors[2]

  expect white.shared < 0.2 and white.hiss > 4.0 * sound.hiss
  expect tone.shared < 0.2 and is_near(tone.hiss, sound.hiss, 0.2)
}

test "a line that only hisses has no profile" {
  hissing = Tower { noise: 1000.0 }.record(6, 1)
  expect Profile.of("x", hissing.channels, hissing.correlations(5.0), 5.0) is none
}
