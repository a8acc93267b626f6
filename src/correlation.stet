// Correlates every channel with delayed copies of every other, averaged over the quiet windows.
import parallel
import ./channel { Channel }
import ./matrix { Matrix, View }
import ./recording { Recording, Row }
import ./statistics
import ./timeline { Timing }
import ./window { Window, window_samples }

pub const lags = 128
pub const min_windows = 4

// A window isn't quiet if a channel's level is more than this many times its median level.
const max_loudness = 4.0

// The share by which a window's rate may differ from the recording's.
const rate_tolerance = 0.002

// The sum is split into a fixed number of parts, so that it's the same on any number of cores.
const sum_parts = 8

// How much of a recording was used.
pub data Coverage { seconds: F64, gaps: Int, windows: Size, skipped_windows: Size }

// Each channel is divided by its scale, so that a floor that moves little counts like any other.
// `rate` is in samples a second, and a lag is one sample.
pub data Correlations { values: List<F64>, scales: List<F64>, rate: F64, coverage: Coverage }

pub type Unusable =
  | no_rows
  | rate_too_low(rate: F64)
  | rate_unsteady
  | stuck(Channel)
  | patchy(Channel)
  | too_short(windows: Size, window_seconds: F64)

pub Unusable is Shown {
  fn text(self) -> Text {
    match self {
      :no_rows => "it has fewer than two rows"
      :rate_too_low(rate) => {
        highest = (rate / window.samples_per_cycle).to_fixed(2)
        "{rate.to_fixed(2)} rows a second only show sway up to {highest} Hz: lower --max-hz"
      }
      :rate_unsteady => "its sampling rate isn't steady"
      :stuck(channel) => "channel {channel} is stuck: leave it out with --ignore {channel}"
      :patchy(channel) => {
        "channel {channel} lacks too many readings: leave it out with --ignore {channel}"
      }
      :too_short(windows, seconds) => {
        "it needs {min_windows} quiet windows of {seconds.to_fixed(0)} s with no gap in them, and "
          + "has {windows}"
      }
    }
  }
}

// The mean of channel `early` times channel `late`, where `late` is read `lag` samples later.
pub fn Correlations.at(self, early: Size, late: Size, lag: Size) -> F64 {
  @values[(early * lags + lag) * @scales.size + late]
}

pub fn correlate(recording: Recording, max_hz: F64) -> Correlations {
  timing = timeline.timing_of(recording.rows) else fail Unusable.no_rows
  stride = window.rows_per_sample(timing.rate, max_hz) else fail Unusable.rate_too_low(timing.rate)
  length = window.rows_per_window(stride)
  window_seconds = F64(length - 1) / timing.rate

  starts = timeline.window_starts(recording.rows, length, timing.usual_step)
  if starts.size < min_windows and channel_to_blame(recording, length, timing) is some(patchy) {
    fail Unusable.patchy(patchy)
  }

  for start in starts {
    seconds = F64(recording.rows[start + length - 1].time - recording.rows[start].time) / 1e6
    if (seconds / window_seconds - 1.0).abs() > rate_tolerance { fail Unusable.rate_unsteady }
  }

  var windows =
    parallel.map(starts, start => Window.cut(recording, start, stride, timing.usual_step))
  if windows.is_empty() { fail Unusable.too_short(0, window_seconds) }

  scales = median_levels(windows)
  if scales.find(0.0) is some(stuck) { fail Unusable.stuck(recording.channels[stuck]) }

  windows.retain(candidate => is_quiet(candidate, scales))
  if windows.size < min_windows { fail Unusable.too_short(windows.size, window_seconds) }

  coverage = Coverage {
    seconds: F64(windows.size) * window_seconds,
    gaps: timing.gaps,
    windows: windows.size,
    skipped_windows: starts.size - windows.size,
  }

  Correlations {
    values: average(windows, scales),
    scales,
    rate: timing.rate / F64(stride),
    coverage,
  }
}

// The channel that lacks the most readings, if there would be enough windows with none lacking.
fn channel_to_blame(recording: Recording, length: Size, timing: Timing) -> Channel? {
  filled = recording.rows.map(row => Row { ..row, is_complete: true })
  if timeline.window_starts(filled, length, timing.usual_step).size < min_windows { return none }

  var lacking = List.filled(recording.channels.size, 0)
  for k, reading in recording.readings {
    if reading.is_nan() { lacking[k % lacking.size] += 1 }
  }

  recording.channels[try lacking.find_max_by(count => count)]
}

fn median_levels(windows: [Window]) -> List<F64> {
  List.filled_by(windows[0].levels.size, channel => {
    statistics.median(windows.map(it => it.levels[channel]))
  })
}

// An aftershock or a knock would outweigh all the quiet time, and a stuck sensor would bend shapes.
fn is_quiet(candidate: Window, scales: [F64]) -> Bool {
  for channel, level in candidate.levels {
    if level == 0.0 or level > max_loudness * scales[channel] { return false }
  }

  true
}

// Each window is summed in F32, and the windows are added together in F64.
fn average(windows: [Window], scales: [F64]) -> List<F64> {
  channels = scales.size
  var sums = parallel.fold(
    windows.size,
    sum_parts,
    List.filled(channels * lags * channels, 0.0),
    (edit total, i) => {
      for k, sum in lagged_products(windows[i], scales).items { total[k] += F64(sum) }
    },
    (edit total, take part) => {
      for k, sum in part { total[k] += sum }
    },
  )

  for k, edit sum in sums {
    lag = k / channels % lags
    sum /= F64(windows.size * (window_samples - lag))
  }

  sums
}

// In the window's samples, the numbers that follow sample t are its copies at every delay. So
// overlapping rows make one product of all the pairs of channels at all the lags. The zeros at the
// end keep a delayed copy from reaching past the window.
fn lagged_products(source: Window, scales: [F64]) -> Matrix {
  channels = scales.size
  var items = List.filled((window_samples + lags) * channels, F32(0))
  for t in 0..window_samples {
    for c, scale in scales {
      items[t * channels + c] = F32(source.samples[t * channels + c] / scale)
    }
  }

  now = View { items, rows: window_samples, columns: channels, row_step: channels }
  delayed = View { items, rows: window_samples, columns: lags * channels, row_step: channels }
  matrix.product(now.transposed(), delayed)
}
