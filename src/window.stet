// Turns rows into windows as they're read. A window is a fixed number of samples, at a rate that
// suits sway.
import math { pi }
import ./cells { lanes }
import ./fourier
import ./recording { Group, Layout }

pub const window_samples = 1024

// The filter is flat up to 0.4 of the new rate, and takes 60 dB off all that would fold below it.
pub const samples_per_cycle = 2.5
const filter_samples = 28

const half_filter = filter_samples / 2

// Sums are kept for the samples on both sides of a window too, so that its edges are no special
// case.
const series_size = window_samples + 2 * filter_samples

// It begins at row `start`. `levels` has each channel's RMS. `samples` has a number for each
// channel, sample by sample, as a share of its level. Some zeros follow, so that a vector can be
// loaded from anywhere in a sample.
pub data Window { start: Size, samples: List<F32>, levels: List<F64> }

// How many rows make one sample, or none if the rate is too low to show `max_hz`.
pub fn rows_per_sample(rate: F64, max_hz: F64) -> Size? {
  // The margin keeps a clock that's a little slow from changing the answer.
  Size.of(try (rate / (samples_per_cycle * max_hz) + 0.01).to_int(1, Int.max_value()))
}

// This includes the rows that the filter reads on both sides of the samples.
pub fn rows_per_window(stride: Size) -> Size { (window_samples - 1 + filter_samples) * stride + 1 }

// The filter takes a block of `stride` rows at a time, and adds it to the 28 samples that it
// reaches. The filter is symmetric, so two rows that mirror each other in a block are taken
// together: `even` has the weights of their sum in the first 14 samples, and `odd` those of their
// difference.
type Weights = [F64; half_filter]

// Makes one window after another. `origin` is the window's first row, and the others count from it,
// which makes a stuck sensor's level exactly zero. `rows` says how many it has had. `block` and
// `series` have a part for each group of columns.
pub type Filter {
  pub readonly stride: Size,
  pub readonly rows: Size = 0,
  phase: Size = 0,  // the next row's place in its block
  blocks: Size = 0,
  center: F64,
  evens: List<Weights>,
  odds: List<Weights>,
  origin: List<Group>,
  block: List<Group>,
  sums: List<[Group; half_filter]> = List.filled(2, [[0.0; lanes]; half_filter]),
  series: List<[Group; series_size]>,
}

pub fn Filter.new(stride: Size, groups: Size) -> Filter {
  require stride > 0

  taps = low_pass(stride)
  var evens = List.filled(stride / 2, [0.0; half_filter]), odds = copy evens
  for pair in 0..stride / 2 {
    for i in 0..half_filter {
      (near, far) = (taps[(i + 1) * stride - 1 - pair], taps[i * stride + 1 + pair])

      // The middle row of a block is its own mirror image, and so is counted twice.
      evens[pair][i] = (near + far) / if 2 * (pair + 1) == stride { 4.0 } else { 2.0 }
      odds[pair][i] = (near - far) / 2.0
    }
  }

  odds.truncate((stride - 1) / 2)
  Filter {
    stride,
    center: taps[half_filter * stride],
    evens,
    odds,
    origin: List.filled(groups, [0.0; lanes]),
    block: List.filled(groups * stride, [0.0; lanes]),
    series: List.filled(groups, [[0.0; lanes]; series_size]),
  }
}

// A sinc filter with a Blackman taper, which cuts off at half of the new rate.
fn low_pass(stride: Size) -> List<F64> {
  half = filter_samples * stride / 2
  taps = List.filled_by(2 * half + 1, i => {
    phase = pi * F64(i - half) / F64(stride)
    angle = pi * F64(i - half) / F64(half)
    sinc = if i == half { 1.0 } else { phase.sin() / phase }
    sinc * (0.42 + 0.5 * angle.cos() + 0.08 * (2.0 * angle).cos())
  })

  total = math.sum(taps)
  taps.map(tap => tap / total)
}

// Forgets the rows so far, so that the next one begins a window.
pub fn Filter.restart(edit self) { (@rows, @phase, @blocks) = (0, 0, 0) }

pub inline fn Filter.is_full(self) -> Bool { @rows == rows_per_window(@stride) }

pub inline fn Filter.add(edit self, row: [Group]) {
  require row.size == @origin.size

  if @rows == 0 { @origin.copy_from(row) }
  edit slots = @block.chunk(@phase, row.size)
  for group, origin in @origin {
    for k in 0..lanes { slots[group][k] = row[group][k] - origin[k] }
  }

  @rows += 1
  @phase += 1
  if @phase == @stride { @add_block() }
}

simd fn Filter.add_block(edit self) {
  (groups, last) = (@series.size, @block.size - @series.size)
  for group, edit series in @series {
    rows = @block[group..=last + group]
    weigh(rows, groups, @evens, (a, b) => a + b, edit @sums[0])
    weigh(rows, groups, @odds, (a, b) => a - b, edit @sums[1])
    spread(@sums[0], @sums[1], edit series[@blocks..@blocks + filter_samples])

    // A block's first row is on a zero of the sinc for all but one of the samples.
    edit middle = series[@blocks + half_filter - 1]
    for k in 0..lanes { middle[k] += @center * @block[group][k] }
  }

  @phase = 0
  @blocks += 1
}

// Folds every `step`th row after the first with its mirror image, and adds them up with each of 14
// weights. The sums are in halves of a group, which stay in registers.
inline fn weigh(
  rows: [Group],
  step: Size,
  weights: [Weights],
  fold: fn(F64, F64) -> F64,
  edit results: [Group; half_filter],
) {
  var low = [[0.0; 8]; half_filter], high = [[0.0; 8]; half_filter]
  var early: Int = step, late: Int = rows.size - 1
  for factors in weights {
    (first, second) = (rows[early], rows[late])
    var lower = [0.0; 8], higher = [0.0; 8]
    for k in 0..8 { lower[k] = fold(first[k], second[k]) }
    for k in 0..8 { higher[k] = fold(first[8 + k], second[8 + k]) }
    for i in 0..half_filter {
      for k in 0..8 { low[i][k] = factors[i].mul_add(lower[k], low[i][k]) }
      for k in 0..8 { high[i][k] = factors[i].mul_add(higher[k], high[i][k]) }
    }

    early += step
    late -= step
  }

  for i in 0..half_filter {
    for k in 0..8 { results[i][k] = low[i][k] }
    for k in 0..8 { results[i][8 + k] = high[i][k] }
  }
}

// Adds a block to the samples that it reaches, the last of which is new.
inline fn spread(evens: [Group; half_filter], odds: [Group; half_filter], edit sums: [Group]) {
  require sums.size == filter_samples

  sums[filter_samples - 1] = [0.0; lanes]
  for i in 0..half_filter {
    for k in 0..lanes { sums[i][k] += evens[i][k] + odds[i][k] }
    for k in 0..lanes { sums[filter_samples - 1 - i][k] += evens[i][k] - odds[i][k] }
  }
}

// Returns the window that has been filled, and restarts.
pub simd fn Filter.finish(edit self, start: Size, layout: Layout) -> Window {
  require @is_full()

  channels = layout.columns.size
  var group_levels = List<Group>()
  for edit series in @series {
    group_levels.push(normalize(edit series[filter_samples - 1..][..window_samples]))
  }

  var samples = List.filled(window_samples * channels + fourier.lanes, F32(0))
  for t in 0..window_samples {
    edit sample = samples.chunk(t, channels)
    for channel, column in layout.columns {
      sample[channel] = F32(@series[column / lanes][filter_samples - 1 + t][column % lanes])
    }
  }

  @restart()
  Window { start, samples, levels: layout.columns.map(it => group_levels[it / lanes][it % lanes]) }
}

// Subtracts the straight line that fits best, which is a sensor's offset and drift. Then divides
// what's left by its RMS, and returns that.
inline fn normalize(edit series: [Group]) -> Group {
  size = F64(window_samples)
  middle = (size - 1.0) / 2.0
  var mean = [0.0; lanes], slope = [0.0; lanes], level = [0.0; lanes], gain = [0.0; lanes]
  for t, sample in series {
    for k in 0..lanes { mean[k] += sample[k] }
    for k in 0..lanes { slope[k] += sample[k] * (F64(t) - middle) }
  }

  for k in 0..lanes { mean[k] /= size }
  for k in 0..lanes { slope[k] /= size * (size * size - 1.0) / 12.0 }
  for t, edit sample in series {
    for k in 0..lanes { sample[k] -= mean[k] + slope[k] * (F64(t) - middle) }
    for k in 0..lanes { level[k] += sample[k] * sample[k] }
  }

  for k in 0..lanes { level[k] = (level[k] / size).sqrt() }
  for k in 0..lanes {
    gain[k] = if level[k] == 0.0 { 0.0 } else { 1.0 / level[k] }
  }

  for edit sample in series {
    for k in 0..lanes { sample[k] *= gain[k] }
  }

  level
}
