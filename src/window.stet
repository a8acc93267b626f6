// Turns a stretch of raw rows into a window: a fixed number of samples, at a rate that suits sway.
import math { pi }
import ./fourier
import ./recording { Recording }
import ./timeline { Timeline }

pub const window_samples = 1024

// The filter is flat up to 0.4 of the new rate, and takes 60 dB off all that would fold below it.
pub const samples_per_cycle = 2.5
const filter_samples = 28

// `levels` has each channel's RMS. `samples` has a number for each channel, sample by sample, as a
// share of its level. Some zeros follow, so that a vector can be loaded from anywhere in a sample.
pub data Window { samples: List<F32>, levels: List<F64> }

// How many rows make one sample, or none if the rate is too low to show `max_hz`.
pub fn rows_per_sample(rate: F64, max_hz: F64) -> Size? {
  // The margin keeps a clock that's a little slow from changing the answer.
  Size.of(try (rate / (samples_per_cycle * max_hz) + 0.01).to_int(1, Int.max_value()))
}

// This includes the rows that the filter reads on both sides of the samples.
pub fn rows_per_window(stride: Size) -> Size { (window_samples - 1 + filter_samples) * stride + 1 }

// A sinc filter with a Blackman taper, which cuts off at half of the new rate.
fn low_pass(stride: Size) -> List<F64> {
  half = filter_samples * stride / 2
  taps = List.filled_by(2 * half + 1, i => {
    phase = pi * F64(i - half) / F64(stride)
    angle = pi * F64(i - half) / F64(half)
    sinc = if i == half { 1.0 } else { phase.sin() / phase }
    sinc * (0.42 + 0.5 * angle.cos() + 0.08 * (2.0 * angle).cos())
  })

  total = math.sum(taps)
  taps.map(tap => tap / total)
}

// All that's averaged comes through here, and the filter sees only the window's own rows.
pub fn Window.cut(
  recording: Recording,
  rows: Timeline,
  start: Size,
  stride: Size,
  usual_step: Int,
) -> Window {
  proved require rows.has_no_gap(start, start + rows_per_window(stride), usual_step)

  channels = recording.channels.size
  end = start + rows_per_window(stride)
  Window.of(recording.readings[start * channels..end * channels], channels, stride)
}

fn Window.of(readings: [F64], channels: Size, stride: Size) -> Window {
  taps = low_pass(stride)
  var samples = List.filled(window_samples * channels + fourier.lanes, F32(0)), levels = List<F64>()
  for channel in 0..channels {
    // Counting from the first reading makes a stuck sensor's level exactly zero.
    raw = List.filled_by(rows_per_window(stride), row => {
      readings[row * channels + channel] - readings[channel]
    })

    var series = List.filled_by(window_samples, i => math.dot(taps, raw[i * stride..][..taps.size]))
    remove_trend(edit series)
    level = (math.dot(series, series) / window_samples).sqrt()
    levels.push(level)
    if level == 0.0 { continue }
    for i, sample in series { samples[i * channels + channel] = F32(sample / level) }
  }

  Window { samples, levels }
}

// Subtracts the straight line that fits best, which is a sensor's offset and drift.
fn remove_trend(edit series: [F64]) {
  middle = F64(series.size - 1) / 2.0
  ramp = List.filled_by(series.size, i => F64(i) - middle)
  mean = math.sum(series) / F64(series.size)
  slope = math.dot(series, ramp) / math.dot(ramp, ramp)
  for i, edit sample in series { sample -= mean + slope * ramp[i] }
}
