import random
import sim
import time
import ./segment { Pipe }
import ./timeline { Period }
import ./tower { Tower }

// At this rate and the usual 5 Hz, a row is a sample.
const step_ms = 80
const length = 1052

type Event = lost_row | long_gap | blank_reading | blank_line | same_time | bad_cell
type Events = List<Event> where it.size <= 2

// Rows grow longer as it goes on, so a search for one has to jump more than once.
fn source_with(events: [(Int, Event)]) -> Source {
  var rng = random.new(1), csv = "", ms = 0
  for row in 0..5 * length + 300 {
    event = events.first_where(it => it.0 == row)?.1
    ms += step_ms * match event {
      some(:lost_row) => 2
      some(:long_gap) => length
      some(:same_time) => 0
      else => 1
    }

    reading = match event {
      some(:blank_reading) => ""
      some(:bad_cell) => "?"
      else => rng.normal().to_fixed(2 + row / length)
    }

    csv.add("{F64(ms) / 1000.0},{reading}\n{if event == :blank_line { "\n" } else { "" }}")
  }

  source_of(csv)
}

// `csv` has the lines below the header.
fn source_of(csv: Str) -> Source {
  pipe = Pipe { header: copy "time,1x".bytes, rows: Frozen.of(copy csv.bytes) }
  Source.new("a.csv", Segment.of_pipe("a.csv", pipe, []), 5.0)
}

fn Source.pieces(self) -> List<Piece?> { List.filled_by(@piece_count(1), i => @piece(i, 1)) }

fn Source.in_pieces(self) -> Digest { @joined(@pieces()) }

fn contents(
  take digest: Digest,
) -> (List<timeline.Run>, List<List<timeline.Stretch>>, List<window.Window>) {
  (runs, blanks) = (copy digest.timeline.runs, copy digest.blanks)
  starts = digest.timeline.window_starts(length, 1000 * step_ms)
  (runs, blanks, digest.into_windows(starts, Cutting { stride: 1, usual_step: 1000 * step_ms }))
}

test "a file with no gaps is read in pieces that all fit together" {
  source = source_with([])
  var end = 0, count = 0
  for it in source.pieces() {
    piece = it else break
    expect piece.from == end and (piece.can_be_followed() or piece.is_last)
    (end, count) = (piece.to, count + 1)
  }

  expect end == source.size and count >= 5
}

test "pieces give what reading in order gives, wherever the gaps and mistakes are" (
  events: Events,
) {
  set_time_limit(120s)
  placed = events.map(it => ((3 + Sim.below(3)) * length + sim.one_of([-1, 0, 1, 200]), it))
  source = source_with(placed)
  in_order = source.digest(source.guess) catch _ {
    expect source.in_pieces() fails recording.BadLine { .. }
    return
  }

  expect contents(source.in_pieces()) == contents(in_order)
}

// The first and last rows lack a reading, so they're in no window.
test "a survey lasts from the first row to the last, and is dated if the first time is a date" {
  set_time_limit(120s)
  (is_first_dated, are_others_dated) = (each(false, true), each(false, true))
  var csv = " \r\n".repeat(each(0, head_bytes / 3 - 2, head_bytes))
  tower = Tower { floors: 6, sensors: [6], lines: [("x", 1.1)] }
  readings = [F64.nan()] + tower.record(6, 1).readings + [F64.nan()]
  for row, reading in readings {
    ms = 7000 + 40 * row
    is_dated = if row == 0 { is_first_dated } else { are_others_dated }
    csv.add(if is_dated { time.format(Moment.from_ms(ms)) } else { "{F64(ms) / 1000.0}" })
    csv.add(",{reading.to_fixed(3)}\n")
  }

  source = source_of(csv + "\n")
  found = source.survey()
  expect found.is_dated == is_first_dated
  expect found.coverage.period == Period { first: 7_000_000, last: 367_040_000 }
  expect source.survey_from(source.pieces()) == found
}
