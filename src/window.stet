// Turns rows into windows as they're read. A window is a fixed number of samples, at a rate that
// suits sway.
part window_proofs

import math { pi }
import ./decimals { lanes }
import ./fourier
import ./recording { Group, Layout }

pub const window_samples = 1024

// The filter is flat up to 0.4 of the new rate, and takes 60 dB off all that would fold below it.
pub const samples_per_cycle = 2.5
const filter_samples = 28

// A sensor is frozen while it gives one reading for at least this many samples, which a coarse one
// seldom does by chance. It's stuck in a window if that adds up to more than `max_frozen` samples.
const min_spell = 10.0
const max_frozen = 0.05 * window_samples

const half_filter = filter_samples / 2
const tile_samples = half_filter / 2

// Sums are kept for the samples on both sides of a window too, so that its edges are no special
// case.
const series_size = window_samples + 2 * filter_samples

// It begins at row `start`. `levels` has each channel's RMS, or zero if it's stuck. `samples` has a
// number for each channel, sample by sample, as a share of its level. Some zeros follow, so that a
// vector can be loaded from anywhere in a sample.
pub data Window { start: Size, samples: List<F32>, levels: List<F64> }

// `numbers` has the groups of all of a recording's rows. Says that the samples and the levels are a
// function of just one window's worth of them, from row `start` on.
pub spec fn Window.is_cut_from(self, numbers: [Group], stride: Size, layout: Layout) -> Bool {
  from = @start * layout.groups()
  to = from + window_rows(stride) * layout.groups()
  0 <= from <= to <= numbers.size
    and are_made_of(@samples, @levels, numbers[from..to], stride, layout)
}

pub spec fn are_made_of(
  samples: [F32],
  levels: [F64],
  groups: [Group],
  stride: Size,
  layout: Layout,
) -> Bool {
  opaque

  signal_of_rows(groups, stride, layout.groups(), layout) is some(signal)
    and identical(samples, signal.samples)
    and identical(levels, signal.levels)
}

// How many rows make one sample, or none if the rate is too low to show `max_hz`.
pub fn rows_per_sample(rate: F64, max_hz: F64) -> Size? {
  // The margin keeps a clock that's a little slow from changing the answer.
  Size.of(try (rate / (samples_per_cycle * max_hz) + 0.01).to_int(1, Int.max_value()))
}

// This includes the rows that the filter reads on both sides of the samples.
pub fn rows_per_window(stride: Size) -> Size {
  claim result == window_rows(stride)

  (window_samples - 1 + filter_samples) * stride + 1
}

// The same for proofs, where it can't overflow.
pub spec fn window_rows(stride: Int) -> Int { (window_samples - 1 + filter_samples) * stride + 1 }

// The filter takes a block of `stride` rows at a time, and adds it to the 28 samples that it
// reaches. The filter is symmetric, so two rows that mirror each other in a block are taken
// together, for two samples that do. For each such pair of rows, `evens` has the weights of their
// sum in seven of the first 14 samples, and `odds` those of their difference.
data Tile { evens: List<[F64; tile_samples]>, odds: List<[F64; tile_samples]> }

data Weights { center: F64, tiles: [Tile; 2] }

// What the blocks so far add up to, for one group of columns.
data Sums { series: List<Group>, freezes: Freezes = Freezes {} }

// `held` is the latest block's first row. `spell` counts the latest blocks that have only repeated
// a reading, and `frozen` all the blocks of spells that were long enough.
data Freezes {
  held: Group = [0.0; lanes],
  spell: Group = [0.0; lanes],
  frozen: Group = [0.0; lanes],
}

// Makes one window after another. `origin` is the window's first row, and the others count from it,
// so that a large offset costs no precision. `rows` says how many it has had. Each list has a
// part for each of the `width` groups of columns. Only proofs keep `taken`, the rows' groups.
pub type Filter {
  pub readonly stride: Size,
  pub readonly width: Size,
  pub readonly rows: Size = 0,
  phase: Size = 0,  // the next row's place in its block
  weights: Weights,
  origin: List<Group>,
  block: List<Group>,
  sums: List<Sums>,
  pub readonly taken: ProofOnly<List<Group>> = proof_only([]),
}
  claim @phase < @stride and @phase == @rows % @stride and @width > 0
  claim @taken.size == @rows * @width and @origin.size == @width and @block.size == @stride * @width
  claim @sums.size == @width

  // All that it holds comes from the rows that it has taken since it restarted.
  claim weights_for(@stride) is some(weights) and identical(@weights, weights)
  claim if @rows > 0 { identical(@origin, @taken[..@width]) }
  claim holds_last(@block, centered(@taken, @width), @phase * @width)
  claim are_sums_of(@sums, centered(@taken, @width)[..(@rows - @phase) * @width], @stride, @width)

pub fn Filter.new(stride: Size, width: Size) -> Filter {
  require stride > 0, width > 0

  claim result.stride == stride and result.width == width and result.rows == 0

  var sums = List.filled(width, Sums { series: [] })
  for edit it in sums { it.series.reserve(series_size) }
  clear(edit sums)
  Filter {
    stride,
    width,
    weights: Weights.of(stride),
    origin: List.filled(width, [0.0; lanes]),
    block: List.filled(width * stride, [0.0; lanes]),
    sums,
  }
}

fn clear(edit sums: [Sums]) {
  claim identical(sums, cleared(sums.size))

  for edit it in sums {
    it.series.clear()
    it.series.grow_by(filter_samples - 1, [0.0; lanes])
    it.freezes = Freezes {}
  }
}

fn Weights.of(stride: Size) -> Weights {
  taps = low_pass(stride)
  Weights {
    center: taps[half_filter * stride],
    tiles: [Tile.of(taps, stride, 0), Tile.of(taps, stride, tile_samples)],
  }
}

fn Tile.of(taps: [F64], stride: Size, first: Size) -> Tile {
  var evens = List.filled(stride / 2, [0.0; tile_samples]), odds = copy evens
  for pair in 0..stride / 2 {
    for i in 0..tile_samples {
      start = (first + i) * stride
      (near, far) = (taps[start + stride - 1 - pair], taps[start + 1 + pair])

      // The middle row of a block is its own mirror image, and so is counted twice.
      evens[pair][i] = (near + far) / if 2 * (pair + 1) == stride { 4.0 } else { 2.0 }
      odds[pair][i] = (near - far) / 2.0
    }
  }

  odds.truncate((stride - 1) / 2)
  Tile { evens, odds }
}

// A sinc filter with a Blackman taper, which cuts off at half of the new rate.
fn low_pass(stride: Size) -> List<F64> {
  half = filter_samples * stride / 2
  taps = List.filled_by(2 * half + 1, i => {
    phase = pi * F64(i - half) / F64(stride)
    angle = pi * F64(i - half) / F64(half)
    sinc = if i == half { 1.0 } else { phase.sin() / phase }
    sinc * (0.42 + 0.5 * angle.cos() + 0.08 * (2.0 * angle).cos())
  })

  total = math.sum(taps)
  taps.map(tap => tap / total)
}

// Forgets the rows so far, so that the next one begins a window.
pub fn Filter.restart(edit self) {
  claim @rows == 0 and @stride == old @stride and @width == old @width

  // Between close gaps, no block gets as far as the sums.
  if @rows >= @stride { clear(edit @sums) }
  (@rows, @phase, @taken) = (0, 0, proof_only([]))
}

pub inline fn Filter.is_full(self) -> Bool { @rows == rows_per_window(@stride) }

// Takes the groups of some rows, up to the end of a block or a window. Returns how many rows it
// took.
pub simd fn Filter.add(edit self, numbers: [Group]) -> Size {
  claim @rows == old @rows + result and @stride == old @stride and @width == old @width
  claim result * @width <= numbers.size
  claim identical(@taken, old @taken + numbers[..result * @width])

  if @rows == 0 { @origin.copy_from(numbers[..@width]) }

  count = min(numbers.size / @width, min(@stride - @phase, rows_per_window(@stride) - @rows))
  spec before = centered(@taken, @width)
  spec done = (@rows - @phase) * @width
  subtract(numbers, @origin, edit @block[@phase * @width..(@phase + count) * @width])
  @taken = proof_only(@taken + numbers[..count * @width])
  spec after = centered(@taken, @width)
  prove identical(after[..before.size], before)
  prove identical(after[..done], before[..done])
  prove identical(after[before.size..], @block[@phase * @width..(@phase + count) * @width])
  @rows += count
  @phase += count
  if @phase == @stride {
    spec sums = @sums
    add_block(@block, @weights, edit @sums)
    prove with_block(sums, @block, @weights) is some(it) and identical(it, @sums)
    @phase = 0
  }

  count
}

inline fn subtract(numbers: [Group], origin: [Group], edit slots: [Group]) {
  require origin.size > 0, slots.size <= numbers.size

  claim every at in 0..slots.size {
    identical(slots[at], difference(numbers[at], origin[at % origin.size]))
  }

  for group, it in origin {
    first = copy it
    for at in group..slots.size by origin.size {
      invariant at % origin.size == group
      invariant every i in 0..slots.size {
        if i % origin.size < group or (i % origin.size == group and i < at) {
          identical(slots[i], difference(numbers[i], origin[i % origin.size]))
        }
      }

      slots[at] = difference(numbers[at], first)
    }
  }
}

inline fn difference(reading: Group, origin: Group) -> Group {
  var result = [0.0; lanes]
  for k in 0..lanes { result[k] = reading[k] - origin[k] }
  result
}

simd fn add_block(block: [Group], weights: Weights, edit all: [Sums]) {
  (width, last) = (all.size, block.size - all.size)
  for group, edit it in all {
    rows = block[group..=last + group]
    it.freezes.add(rows, width)
    it.series.push([0.0; lanes])
    edit sums = it.series[it.series.size - filter_samples..]

    // A block's first row is on a zero of the sinc for all but one of these samples.
    for k in 0..lanes { sums[half_filter - 1][k] += weights.center * rows[0][k] }
    add_tile(
      rows,
      width,
      weights.tiles[0],
      edit sums[..tile_samples],
      edit sums[3 * tile_samples..],
    )
    edit inner = sums[tile_samples..3 * tile_samples]
    add_tile(rows, width, weights.tiles[1], edit inner[..tile_samples], edit inner[tile_samples..])
  }
}

// The block is every `step`th row.
inline fn Freezes.add(edit self, rows: [Group], step: Size) {
  var moved = [0.0; lanes]
  for at in 0..rows.size by step {
    for k in 0..lanes { moved[k] += (rows[at][k] - @held[k]).abs() }
  }

  @held = rows[0]
  for k in 0..lanes {
    spell = if moved[k] == 0.0 { @spell[k] + 1.0 } else { 0.0 }
    @frozen[k] += if spell > min_spell { 1.0 } else if spell == min_spell { spell } else { 0.0 }
    @spell[k] = spell
  }
}

// Folds every `step`th row after the first with its mirror image. Each sum is in two halves, which
// stay in registers.
simd fn add_tile(rows: [Group], step: Size, tile: Tile, edit early: [Group], edit late: [Group]) {
  require early.size == tile_samples, late.size == tile_samples

  var evens = [[0.0; 8]; 2 * tile_samples], odds = [[0.0; 8]; 2 * tile_samples]
  add_weighted(edit evens, rows, step, tile.evens, (a, b) => a + b)
  add_weighted(edit odds, rows, step, tile.odds, (a, b) => a - b)
  for i in 0..tile_samples {
    for half in 0..2 {
      var sum = [0.0; 8], difference = [0.0; 8]
      for k in 0..8 { sum[k] = evens[2 * i + half][k] + odds[2 * i + half][k] }
      for k in 0..8 {
        difference[k] = evens[2 * i + half][k] - odds[2 * i + half][k]
      }

      for k in 0..8 { early[i][8 * half + k] += sum[k] }
      for k in 0..8 { late[tile_samples - 1 - i][8 * half + k] += difference[k] }
    }
  }
}

inline fn add_weighted(
  edit sums: [[F64; 8]; 2 * tile_samples],
  rows: [Group],
  step: Size,
  weights: [[F64; tile_samples]],
  fold: fn(F64, F64) -> F64,
) {
  var near: Int = step, far: Int = rows.size - 1
  for factors in weights {
    (first, second) = (rows[near], rows[far])
    var low = [0.0; 8], high = [0.0; 8]
    for k in 0..8 { low[k] = fold(first[k], second[k]) }
    for k in 0..8 { high[k] = fold(first[8 + k], second[8 + k]) }
    for i in 0..tile_samples {
      for k in 0..8 { sums[2 * i][k] = factors[i].mul_add(low[k], sums[2 * i][k]) }
      for k in 0..8 {
        sums[2 * i + 1][k] = factors[i].mul_add(high[k], sums[2 * i + 1][k])
      }
    }

    near += step
    far -= step
  }
}

// Returns the window that has been filled, and restarts.
pub fn Filter.finish(edit self, start: Size, layout: Layout) -> Window {
  require @is_full()
  proved require @width == layout.groups()

  claim result.start == start
    and are_made_of(result.samples, result.levels, old @taken, @stride, layout)
  claim @rows == 0 and @stride == old @stride and @width == old @width

  signal = signal_of(edit @sums, layout)
  clear(edit @sums)
  (@rows, @phase, @taken) = (0, 0, proof_only([]))
  Window { start, samples: take signal.samples, levels: take signal.levels }
}

data Signal { samples: List<F32>, levels: List<F64> }

simd fn signal_of(edit sums: [Sums], layout: Layout) -> Signal {
  channels = layout.columns.size
  var group_levels = List<Group>()
  for edit it in sums {
    var levels = detrend(edit it.series[filter_samples - 1..][..window_samples])
    for k, edit level in levels {
      if it.freezes.frozen[k] > max_frozen { level = 0.0 }
    }

    group_levels.push(levels)
  }

  var gains = copy group_levels
  for edit group in gains {
    for edit it in group {
      it = if it == 0.0 { 0.0 } else { 1.0 / it }
    }
  }

  var samples = List.filled(window_samples * channels + fourier.lanes, F32(0))
  var row = List.filled(sums.size * lanes, F32(0))
  for t in 0..window_samples {
    for group, it in sums {
      edit part = row.chunk(group, lanes)
      for k in 0..lanes {
        part[k] = F32(it.series[filter_samples - 1 + t][k] * gains[group][k])
      }
    }

    edit sample = samples.chunk(t, channels)
    for channel, column in layout.columns { sample[channel] = row[column] }
  }

  Signal { samples, levels: layout.columns.map(it => group_levels[it / lanes][it % lanes]) }
}

// Subtracts the straight line that fits best, which is a sensor's offset and drift. Returns the RMS
// of what's left.
inline fn detrend(edit series: [Group]) -> Group {
  size = F64(window_samples)
  middle = (size - 1.0) / 2.0
  var mean = [0.0; lanes], slope = [0.0; lanes], level = [0.0; lanes]
  for t, sample in series {
    for k in 0..lanes { mean[k] += sample[k] }
    for k in 0..lanes { slope[k] += sample[k] * (F64(t) - middle) }
  }

  for k in 0..lanes { mean[k] /= size }
  for k in 0..lanes { slope[k] /= size * (size * size - 1.0) / 12.0 }
  for t, edit sample in series {
    for k in 0..lanes { sample[k] -= mean[k] + slope[k] * (F64(t) - middle) }
    for k in 0..lanes { level[k] += sample[k] * sample[k] }
  }

  for k in 0..lanes { level[k] = (level[k] / size).sqrt() }
  level
}
