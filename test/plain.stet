// The plain, slow calculation, from a file's text to its correlations. It's written from README.md
// and NOTES.md, and shares no code with the program.
import math { pi }

const samples = 1024
const lags = 128

// `columns` has the readings of each channel, in the order of `names`. A blank one is a NaN.
data Table { micros: List<Int>, columns: List<List<F64>> }

// `windows` has each channel's samples in each window.
pub data Plain { windows: List<List<List<F64>>> }

// Every window is taken to be quiet.
pub fn Plain.of(csv: Str, names: [Text], stride: Size) -> Plain {
  table = parse(csv, names)
  taps = low_pass(stride)
  starts = window_starts(table, (samples - 1) * stride + taps.size)
  Plain {
    windows: table.columns.map(readings => {
      starts.map(start => {
        detrended(List.filled_by(samples, t => {
          math.dot(taps, readings[start + t * stride..][..taps.size])
        }))
      })
    }),
  }
}

fn parse(csv: Str, names: [Text]) -> Table {
  lines = csv.lines()
  header = lines[0].split(',').list()
  places = names.map(name => header.find(name) else panic("the header has each name"))
  var table = Table { micros: [], columns: List.filled(names.size, []) }
  for line in lines[1..] {
    cells = line.split(',').list()
    table.micros.push(Int((1e6 * (cells[0].to_float() else panic("a row has a time"))).round()))
    for i, place in places {
      table.columns[i].push(cells[place].to_float() else F64.nan())
    }
  }

  table
}

fn window_starts(table: Table, length: Size) -> List<Size> {
  steps = List.filled_by(table.micros.size - 1, i => table.micros[i + 1] - table.micros[i])
  usual = steps.sorted()[(steps.size - 1) / 2]
  var starts = List<Size>(), unbroken = 0
  for row in 0..table.micros.size {
    if row > 0 and 2 * steps[row - 1] > 3 * usual { unbroken = 0 }
    unbroken = if table.columns.any(it => it[row].is_nan()) { 0 } else { unbroken + 1 }
    if unbroken == length {
      starts.push(row + 1 - length)
      unbroken = 0
    }
  }

  starts
}

// A sinc that reaches 14 samples each way, with a Blackman taper.
fn low_pass(stride: Size) -> List<F64> {
  taps = List.filled_by(28 * stride + 1, i => {
    x = pi * (F64(i) / F64(stride) - 14.0)
    sinc = if i == 14 * stride { 1.0 } else { x.sin() / x }
    sinc * (0.42 + 0.5 * (x / 14.0).cos() + 0.08 * (x / 7.0).cos())
  })

  total = math.sum(taps)
  taps.map(tap => tap / total)
}

fn detrended(series: [F64]) -> List<F64> {
  ramp = List.filled_by(samples, t => F64(t) - 511.5)
  (mean, slope) = (math.sum(series) / samples, math.dot(series, ramp) / math.dot(ramp, ramp))
  List.filled_by(samples, t => series[t] - mean - slope * ramp[t])
}

// The mean of channel `early` times channel `late`, read `lag` samples later.
fn Plain.at(self, early: Size, late: Size, lag: Size) -> F64 {
  var sum = 0.0
  for w, first in @windows[early] {
    sum += math.dot(first[..samples - lag], @windows[late][w][lag..])
  }

  sum / F64(@windows[early].size * (samples - lag))
}

// The worst difference from `found`, as a share of the two channels' levels. It's infinite for a
// NaN.
pub fn Plain.worst_error(self, found: fn(Size, Size, Size) -> F64) -> F64 {
  levels = List.filled_by(@windows.size, channel => @at(channel, channel, 0).sqrt())
  var worst = 0.0
  for early, first in levels {
    for late, second in levels {
      for lag in 0..lags {
        error = (found(early, late, lag) - @at(early, late, lag)).abs() / (first * second)
        worst = if error.is_nan() { F64.infinity() } else { max(worst, error) }
      }
    }
  }

  worst
}
