import random
import ./recording { Row }
import ./whole { Recording }

// At this rate and the usual 5 Hz, a row is a sample, and the filter leaves it as it is.
const step = 80_000
const length = 1052
const margin = 14

// Each channel has an offset and a scale of its own, and echoes the one before it, 3 rows later.
fn noise(channels: Size, rows: Size, seed: Int) -> Recording {
  var rng = random.new(seed), plain = List<F64>()
  for i in 0..rows * channels {
    echo = if i % channels > 0 and i >= 3 * channels { plain[i - 3 * channels - 1] } else { 0.0 }
    plain.push(rng.normal() + echo)
  }

  Recording {
    channels: List.filled_by(channels, i => Channel { floor: i16(i + 1), line: "x" }),
    rows: List.filled_by(rows, i => Row { time: i * step, is_complete: true }),
    readings: List.filled_by(plain.size, i => 9.81 + plain[i] * 0.1.powi(i % channels % 7)),
  }
}

// One channel's samples in one window, less their regression line.
fn plain_series(recording: Recording, start: Size, channel: Size) -> List<F64> {
  ys = List.filled_by(1024, t => {
    recording.readings[(start + margin + t) * recording.channels.size + channel]
  })

  var mean = 0.0, covariance = 0.0, variance = 0.0
  for y in ys { mean += y / 1024.0 }
  for t, y in ys {
    covariance += (F64(t) - 511.5) * (y - mean)
    variance += (F64(t) - 511.5).powi(2)
  }

  List.filled_by(1024, t => ys[t] - mean - covariance / variance * (F64(t) - 511.5))
}

// The worst difference from the plain correlations of these windows, as a share of the two levels.
fn worst_error(result: Correlations, recording: Recording, starts: [Size]) -> F64 {
  channels = recording.channels.size
  series = List.filled_by(channels, c => starts.map(start => plain_series(recording, start, c)))
  var worst = 0.0
  for early in 0..channels {
    for late in 0..channels {
      for lag in 0..lags {
        var sum = 0.0, count = 0.0
        for w, first in series[early] {
          second = series[late][w]
          for t in 0..1024 - lag {
            sum += first[t] * second[t + lag]
            count += 1.0
          }
        }

        plain = sum / count / (result.scales[early] * result.scales[late])
        worst = max(worst, (result.at(early, late, lag) - plain).abs())
      }
    }
  }

  worst
}

test "the correlations match a plain version" {
  recording = noise(each(1, 2, 3, 7), 4 * length + 100, 1)
  starts = List.filled_by(4, i => Size(i * length))
  expect worst_error(recording.correlations(5.0), recording, starts) <= 1e-5
}

test "so do those of several vectors of channels, and of more windows than one sum takes" {
  set_time_limit(120s)
  (channels, windows) = each((17, 5), (1, max_summed + 3))
  recording = noise(channels, windows * length, 1)
  starts = List.filled_by(windows, i => Size(i * length))
  expect worst_error(recording.correlations(5.0), recording, starts) <= 1e-5
}

test "an echo shows up at its lag, in one direction" {
  result = noise(2, 4 * length, 2).correlations(5.0)
  expect result.at(0, 1, 3) > 0.6 and result.at(1, 0, 3).abs() < 0.1
}

test "nothing is averaged across a jump in time or a missing reading" {
  var recording = noise(2, 5 * length + 501, 3)
  for i in 500..recording.rows.size { recording.rows[i].time += step }
  for i in 0..2 * 500 { recording.readings[i] += 1e6 }
  missing = 500 + 3 * length - 1
  recording.rows[missing].is_complete = false
  recording.readings[2 * missing] = F64.nan()

  result = recording.correlations(5.0)
  expect result.coverage.gaps == 2 and result.coverage.windows == 4
  starts: List<Size> = [500, 500 + length, missing + 1, missing + 1 + length]
  expect worst_error(result, recording, starts) <= 1e-5
}

test "a loud window and a stuck one are left out" {
  var recording = noise(2, 6 * length, 4)
  recording.readings[2 * (length + 300)] = 1e4
  for row in 3 * length..4 * length { recording.readings[2 * row + 1] = 7.0 }

  result = recording.correlations(5.0)
  expect result.coverage.skipped_windows == 2
  expect worst_error(result, recording, [0, 2 * length, 4 * length, 5 * length]) <= 1e-5
}

test "recordings that can't be used are refused" {
  expect noise(2, 1, 5).correlations(5.0) fails :no_rows
  expect noise(2, 100, 5).correlations(5.0) fails :too_short(0, _)
  expect noise(2, 4 * length - 1, 5).correlations(5.0) fails :too_short(3, _)
  expect noise(2, 4 * length, 5).correlations(6.0) fails :rate_too_low(_)

  var stuck = noise(2, 4 * length, 5)
  for row in 0..stuck.rows.size { stuck.readings[2 * row + 1] = 0.25 }
  expect stuck.correlations(5.0) fails :stuck(Channel { floor: 2, .. })

  var patchy = noise(2, 4 * length, 5)
  for row in 0..patchy.rows.size by 500 {
    patchy.readings[2 * row + 1] = F64.nan()
    patchy.rows[row].is_complete = false
  }

  expect patchy.correlations(5.0) fails :patchy(Channel { floor: 2, .. })

  var slowing = noise(2, 4 * length, 5)
  for i in 0..length { slowing.rows[3 * length + i].time += i * step / 10 }
  expect slowing.correlations(4.0) fails :rate_unsteady
}

test "no one channel is blamed if they're all stuck" {
  var frozen = noise(2, 4 * length, 5)
  frozen.readings.fill(0.25)
  _ = frozen.correlations(5.0) catch e {
    expect "{e}" == "all of its channels are stuck"
    return
  }

  panic("it's refused")
}

// A late start lacks more readings than scattered blanks do, and yet leaves room for four windows.
type Health = sound | starts_late | scattered_blanks | dead

fn Health.lacks(self, row: Int) -> Bool {
  match self {
    :sound => false
    :starts_late => row < 700
    :scattered_blanks => row % 1000 == 999
    :dead => true
  }
}

// What the logger lacks, every channel does.
test "a channel is blamed for gaps just when leaving out such channels would mend the recording" (
  sensors: [Health; 3],
  logger: Health,
  has_jump: Bool,
) {
  set_time_limit(120s)
  var recording = noise(3, 5 * length, 6)
  for row, edit it in recording.rows {
    if has_jump and row >= 700 + 2 * length { it.time += step }
    for channel, health in sensors {
      if health.lacks(row) or logger.lacks(row) {
        recording.readings[3 * row + channel] = F64.nan()
        it.is_complete = false
      }
    }
  }

  is_usable = sensors[..].map(it => it is :sound | :starts_late and logger is :sound | :starts_late)
  if not is_usable.has(false) {
    expect recording.correlations(5.0).coverage.windows >= min_windows
  } else if not is_usable.has(true) {
    expect recording.correlations(5.0) fails :too_short(0, _)
  } else {
    blamed = recording.channels[is_usable.find(false) else panic("one can't be used")]
    _ = recording.correlations(5.0) catch e {
      expect "{e}" == "{Unusable.patchy(blamed)}"
      return
    }

    panic("it's refused")
  }
}
