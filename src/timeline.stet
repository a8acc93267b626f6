// Finds a recording's sampling rate and its gaps, and fits averaging windows between the gaps.
import ./recording { Row }

// `usual_step` is the median time between rows, in microseconds. `rate` is in rows a second.
pub data Timing { usual_step: Int, rate: F64, gaps: Int }

// Returns none if there are too few rows to have a rate.
pub fn timing_of(rows: [Row]) -> Timing? {
  if rows.size < 2 { return none }
  var steps = List.filled_by(rows.size - 1, i => rows[i + 1].time - rows[i].time)
  steps.sort_by_int(step => step)
  usual_step = steps[(steps.size - 1) / 2]

  // Times are often rounded, so the rate comes from the mean step and not from the median.
  regular = steps[..steps.partition_point(step => not is_jump(step, usual_step))]
  rate = 1e6 * F64(regular.size) / F64(regular.sum())

  var gaps = 0
  for i in 1..rows.size {
    is_cut = not rows[i].is_complete or is_jump(rows[i].time - rows[i - 1].time, usual_step)
    if is_cut and rows[i - 1].is_complete { gaps += 1 }
  }

  Timing { usual_step, rate, gaps }
}

// A lost row doubles a step, and jitter only changes it a little, so the line is drawn halfway.
fn is_jump(step: Int, usual_step: Int) -> Bool { step - usual_step > usual_step / 2 }

// Says that the rows in start..end lack no reading, and that no row comes more than one and a half
// usual steps after the one before it.
pub spec fn has_no_gap(rows: [Row], start: Int, end: Int, usual_step: Int) -> Bool {
  0 <= start <= end <= rows.size
    and every i in start..end { rows[i].is_complete }
    and every i in start + 1..end { 2 * (rows[i].time - rows[i - 1].time) <= 3 * usual_step }
}

// Returns the first row of each window of `length` rows.
pub fn window_starts(rows: [Row], length: Size, usual_step: Int) -> List<Size> {
  require length > 0, usual_step > 0

  // No window crosses a gap, and no row is in two windows.
  claim every start in result { has_no_gap(rows, start, start + length, usual_step) }
  claim every i in 1..result.size { result[i - 1] + length <= result[i] }

  // No room for another window is left unused.
  claim every free in 0..rows.size {
    if has_no_gap(rows, free, free + length, usual_step) {
      result.any(start => free - length < start <= free)
    }
  }

  var starts = List<Size>(), start: Size = 0
  for i, row in rows {
    invariant start <= i < start + length and has_no_gap(rows, start, i, usual_step)
    invariant every free in 0..start {
      if has_no_gap(rows, free, free + length, usual_step) {
        starts.any(earlier => free - length < earlier <= free)
      }
    }

    if not row.is_complete {
      start = i + 1
    } else if i > start and is_jump(row.time - rows[i - 1].time, usual_step) {
      start = i
    }

    if i + 1 - start == length {
      starts.push(start)
      start = i + 1
    }
  }

  starts
}
