import random
import ./channel { Channel }
import ./whole { Recording }

// `readings` has a number for each channel, row by row. A false start comes first.
fn Window.of(readings: [F64], channels: Size, stride: Size) -> Window {
  source = Recording {
    channels: List.filled_by(channels, i => Channel { floor: i16(i), line: "x" }),
    readings: copy readings,
  }

  var filter = Filter.new(stride, source.layout().groups())
  for row in 0..100 { _ = filter.add(source.groups_of(row)) }
  filter.restart()
  for row in 0..rows_per_window(stride) { _ = filter.add(source.groups_of(row)) }
  filter.finish(0, source.layout())
}

// The plain version takes one channel at a time, and uses every tap.
fn plain_series(readings: [F64], channels: Size, channel: Size, stride: Size) -> List<F64> {
  taps = low_pass(stride)
  raw = List.filled_by(
    rows_per_window(stride),
    row => readings[row * channels + channel] - readings[channel],
  )
  var series = List.filled_by(window_samples, i => math.dot(taps, raw[i * stride..][..taps.size]))
  remove_trend(edit series)
  series
}

fn remove_trend(edit series: [F64]) {
  middle = F64(series.size - 1) / 2.0
  ramp = List.filled_by(series.size, i => F64(i) - middle)
  mean = math.sum(series) / F64(series.size)
  slope = math.dot(series, ramp) / math.dot(ramp, ramp)
  for i, edit sample in series { sample -= mean + slope * ramp[i] }
}

test "the samples are the plain version's, for odd and even strides" {
  set_time_limit(120s)
  (stride, channels) = each((1, 2), (2, 8), (3, 1), (4, 9), (7, 1), (16, 2))
  var rng = random.new(stride)
  readings = List.filled_by(rows_per_window(stride) * channels, i => {
    (50.0 + 0.001 * F64(i) + rng.normal()) * 1e10.powi(i % channels)
  })

  found = Window.of(readings, channels, stride)
  for channel, level in found.levels {
    plain = plain_series(readings, channels, channel, stride)
    expect (level / (math.dot(plain, plain) / window_samples).sqrt() - 1.0).abs() < 1e-12
    for t, sample in plain {
      expect (F64(found.samples[t * channels + channel]) - sample / level).abs() < 1e-6
    }
  }
}

// The level that's left of a signal that's recorded at 100 Hz and brought down to 12.5 Hz.
fn level_of(signal: fn(F64) -> F64) -> F64 {
  Window.of(List.filled_by(rows_per_window(8), row => signal(F64(row) / 100.0)), 1, 8).levels[0]
}

fn gain_at(hz: F64) -> F64 {
  level_of(seconds => 2.0.sqrt() * (2.0 * pi * hz * seconds).cos())
}

test "sway passes the filter" {
  expect (gain_at(each(0.2, 1.0, 3.3, 5.0)) - 1.0).abs() < 0.01
}

test "machinery that would fold onto sway is filtered out" {
  expect gain_at(each(7.5, 11.0, 24.7, 49.0)) < 0.001
}

test "an offset and a drift are removed" {
  expect level_of(seconds => 9.81 + 0.01 * seconds) < 1e-12
  expect level_of(_ => 9.81) == 0.0
}

test "a sensor that never moves, or only flickers once, is stuck" {
  stride = each(1, 2, 8)
  rows = rows_per_window(stride)
  var readings = List.filled(rows, 0.25)
  expect Window.of(readings, 1, stride).levels[0] == 0.0

  readings[each(stride, rows / 2, rows - 1 - 3 * stride, rows - 1)] = 0.5
  expect Window.of(readings, 1, stride).levels[0] == 0.0
}

test rows_per_sample {
  100.0, 5.0  => 8
  99.999, 5.0 => 8
  20.0, 5.0   => 1
  10.0, 5.0   => none
}

type Stride = Int where 1 <= it <= 5
type Spell = Int where 12 <= it <= 1000

// `spell` is in samples, and 12 of them take about a second.
test "a sensor is stuck if it's frozen for a tenth of the window, in spells of any length" (
  stride: Stride,
  spell: Spell,
  start: u16,
  victim: u8,
  gives_zeros: Bool,
) {
  set_time_limit(120s)
  (channels, rows, length) = (17, rows_per_window(stride), spell * stride)
  var rng = random.new(start)
  var readings = List.filled_by(rows * channels, _ => 9.81 + rng.normal())

  spells = (rows / 10).ceil_div(length)
  room = (rows - 1) / spells
  for i in 0..spells {
    first = 1 + i * room + Int(start) % (room - length)
    for row in first..first + length {
      at = row * channels + Int(victim) % channels
      readings[at] = if gives_zeros { 0.0 } else { readings[at - channels] }
    }
  }

  for channel, level in Window.of(readings, channels, stride).levels {
    expect (level == 0.0) == (channel == Int(victim) % channels)
  }
}

test "a coarse sensor that often repeats a reading isn't stuck, nor is one that froze briefly" {
  stride = each(1, 2, 8)
  var rng = random.new(each(1..=5))
  var readings = List.filled_by(rows_per_window(stride), _ => 0.7 * rng.normal())
  expect Window.of(readings.map(it => it.round()), 1, stride).levels[0] > 0.0

  readings[500 * stride..530 * stride].fill(0.0)
  expect Window.of(readings, 1, stride).levels[0] > 0.0
}
