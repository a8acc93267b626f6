// Correlates every channel with delayed copies of every other, averaged over the quiet windows.
import ./channel { Channel }
import ./digest { Cutting, Digest }
import ./fourier { Wave, lanes }
import ./spectrum { Spectrum }
import ./statistics
import ./timeline { Period, Timing }
import ./window { Window, window_samples }

pub const lags = 128
pub const min_windows = 4

// A window isn't quiet if a channel's level is more than this many times its median level.
const max_loudness = 4.0

// The share by which a window's rate may differ from the recording's.
const rate_tolerance = 0.002

const window_blocks = window_samples / lags

// This many windows go into one matrix product, and at most `max_summed` into one running sum.
const batch_windows = 3
const max_summed = 256

// When a recording was made, and how much of it was used.
pub data Coverage { period: Period, seconds: F64, gaps: Int, windows: Size, skipped_windows: Size }

// Each channel is divided by its scale, so that a floor that moves little counts like any other.
// `rate` is in samples a second, and a lag is one sample.
pub data Correlations { values: List<F32>, scales: List<F64>, rate: F64, coverage: Coverage }

pub type Unusable =
  | no_rows
  | rate_too_low(rate: F64)
  | rate_unsteady
  | stuck(Channel)
  | all_stuck
  | patchy(Channel)
  | too_short(windows: Size, window_seconds: F64)

pub Unusable is Shown {
  fn text(self) -> Text {
    match self {
      :no_rows => "it has fewer than two rows"
      :rate_too_low(rate) => {
        highest = (rate / window.samples_per_cycle).to_fixed(2)
        "{rate.to_fixed(2)} rows a second only show sway up to {highest} Hz: lower --max-hz"
      }
      :rate_unsteady => "its sampling rate isn't steady"
      :stuck(channel) => "channel {channel} is stuck: leave it out with --ignore {channel}"
      :all_stuck => "all of its channels are stuck"
      :patchy(channel) => {
        "channel {channel} lacks too many readings: leave it out with --ignore {channel}"
      }
      :too_short(windows, seconds) => {
        "it needs {min_windows} quiet windows of {seconds.to_fixed(0)} s with no gap in them, and "
          + "has {windows}"
      }
    }
  }
}

// The mean of channel `early` times channel `late`, where `late` is read `lag` samples later.
pub fn Correlations.at(self, early: Size, late: Size, lag: Size) -> F64 {
  F64(@row(early, lag)[late])
}

// The same, for each late channel.
pub inline fn Correlations.row(self, early: Size, lag: Size) -> [F32] {
  @values.chunk(early * lags + lag, @scales.size)
}

// A lag's weight in a spectrum. This is Parzen's taper, which keeps a strong peak from making
// ripples.
pub fn taper(lag: Int) -> F64 {
  x = F64(lag) / lags
  if x <= 0.5 { 1.0 - 6.0 * x * x * (1.0 - x) } else { 2.0 * (1.0 - x).powi(3) }
}

pub fn correlate(take recording: Digest, max_hz: F64) -> Correlations {
  rows = recording.timeline
  timing = rows.timing() else fail Unusable.no_rows
  stride = window.rows_per_sample(timing.rate, max_hz) else fail Unusable.rate_too_low(timing.rate)
  length = window.rows_per_window(stride)
  window_seconds = F64(length - 1) / timing.rate

  starts = rows.window_starts(length, timing.usual_step)
  if starts.size < min_windows and channel_to_blame(recording, length, timing) is some(patchy) {
    fail Unusable.patchy(patchy)
  }

  for start in starts {
    seconds = F64(rows.time_of(start + length - 1) - rows.time_of(start)) / 1e6
    if (seconds / window_seconds - 1.0).abs() > rate_tolerance { fail Unusable.rate_unsteady }
  }

  channels = recording.layout.channels
  cutting = Cutting { stride, usual_step: timing.usual_step }
  spec whole = recording
  var windows = recording.into_windows(starts, cutting)
  if windows.is_empty() { fail Unusable.too_short(0, window_seconds) }

  scales = median_levels(windows)
  if scales.all(scale => scale == 0.0) { fail Unusable.all_stuck }
  if scales.find(0.0) is some(stuck) { fail Unusable.stuck(channels[stuck]) }

  windows.retain(candidate => is_quiet(candidate, scales))
  if windows.size < min_windows { fail Unusable.too_short(windows.size, window_seconds) }

  coverage = Coverage {
    period: rows.period(),
    seconds: F64(windows.size) * window_seconds,
    gaps: timing.gaps,
    windows: windows.size,
    skipped_windows: starts.size - windows.size,
  }

  Correlations {
    values: average_unbroken(windows, scales, cutting, proof_only(whole)),
    scales,
    rate: timing.rate / F64(stride),
    coverage,
  }
}

// The channel whose blanks leave room for the fewest windows, if another's leave room for enough.
fn channel_to_blame(recording: Digest, length: Size, timing: Timing) -> Channel? {
  rooms = recording.blanks.map(it => recording.timeline.room_beside(it, length, timing.usual_step))
  if rooms.all(room => room < min_windows) { return none }
  recording.layout.channels[try rooms.find_min_by(room => room)]
}

fn median_levels(windows: [Window]) -> List<F64> {
  List.filled_by(windows[0].levels.size, channel => {
    statistics.median(windows.map(it => it.levels[channel]))
  })
}

// An aftershock or a knock would outweigh all the quiet time, and a stuck sensor would bend shapes.
fn is_quiet(candidate: Window, scales: [F64]) -> Bool {
  for channel, level in candidate.levels {
    if level == 0.0 or level > max_loudness * scales[channel] { return false }
  }

  true
}

// No averaged window crosses a gap, going by the recording's own median step.
fn average_unbroken(
  take windows: List<Window>,
  scales: [F64],
  cutting: Cutting,
  whole: ProofOnly<Digest>,
) -> List<F32> {
  proved require whole.timeline.is_median_step(cutting.usual_step)
  proved require every it in windows { whole.has_unbroken(it, cutting) }

  count = windows.size
  average(windows, scales, count)
}

// The means of the products, if there are `count` windows in all. Adding them up by halves keeps
// F32's errors from piling up.
fn average(take windows: List<Window>, scales: [F64], count: Size) -> List<F32> {
  if windows.size > max_summed {
    later = windows.split_off(windows.size / 2)
    var means = average(windows, scales, count)
    for k, mean in average(later, scales, count) { means[k] += mean }
    return means
  }

  channels = scales.size
  products = cross_spectrum(windows, scales)
  shares = List.filled_by(lags, lag => F32(1.0 / F64(count * (window_samples - lag) * lags)))
  var means = List.filled(channels * lags * channels, F32(0))
  means.parallel_chunks(lags * channels, (start, edit part) => {
    spectrum.each_signal(products, start / part.size, (first, waves) => {
      store_lags(waves, shares, first, edit part)
    })
  })

  means
}

simd fn store_lags(waves: [Wave], shares: [F32], first: Size, edit means: [F32]) {
  channels = means.size / lags
  for lag, wave in waves {
    edit row = means.chunk(lag, channels)[first..]
    if row.size >= lanes {
      for k in 0..lanes { row[k] = wave.re[k] * shares[lag] }
    } else {
      for k, edit mean in row { mean = wave.re[k] * shares[lag] }
    }
  }
}

// A window is cut into blocks of `lags` samples. A block's delayed copies lie within it and the
// next block, so the product of the blocks with those pairs has all the pairs of channels at all
// the lags.
fn cross_spectrum(take windows: List<Window>, scales: [F64]) -> Spectrum {
  channels = scales.size
  var products = spectrum.zeros(lags, channels, channels)
  groups = channels.ceil_div(lanes)
  var room = List.filled(batch_windows * window_blocks * groups * lags, Wave {})
  while not windows.is_empty() {
    batch = windows.split_off(max(windows.size - batch_windows, 0))
    edit blocks = room[..batch.size * window_blocks * groups * lags]
    spectrum.transform(edit blocks, lags, channels, (row, first, edit waves) => {
      fill_block(batch[row / window_blocks], scales, row % window_blocks, first, edit waves)
    })

    products.parallel_each((k, edit product) => {
      now = spectrum.at_frequency(blocks, lags, k)
      product.add_product(now, with_next_blocks(now, groups))
    })
  }

  products
}

// Writes one block of 16 channels, each divided by its scale, as the first half of a signal.
simd fn fill_block(source: Window, scales: [F64], block: Size, first: Size, edit waves: [Wave]) {
  var gains = [F32(0); lanes]
  for k in 0..min(lanes, scales.size - first) {
    gains[k] = F32(source.levels[first + k] / scales[first + k])
  }

  for t, edit wave in waves {
    samples = source.samples[(block * lags + t) * scales.size + first..][..lanes]
    for k in 0..lanes { (wave.re[k], wave.im[k]) = (gains[k] * samples[k], 0.0) }
  }
}

// Makes the next block the second half of each block's signal, which multiplies it by i. The last
// block of a window gets none, so that no delayed copy reaches past the window.
simd fn with_next_blocks(blocks: [Wave], groups: Size) -> List<Wave> {
  var pairs = copy blocks
  for start in 0..blocks.size by window_blocks * groups {
    for at in start..start + (window_blocks - 1) * groups {
      edit pair = pairs[at]
      next = blocks[at + groups]
      for k in 0..lanes {
        (pair.re[k], pair.im[k]) = (pair.re[k] - next.im[k], pair.im[k] + next.re[k])
      }
    }
  }

  pairs
}
