import random
import sim
import time
import ./piece { BadFile, Pipe }
import ./timeline { Period }
import ./tower { Tower }

// At this rate and the usual 5 Hz, a row is a sample.
const step_ms = 80
const length = 1052

type Event = lost_row | long_gap | blank_reading | blank_line | same_time | bad_cell
type Events = List<Event> where it.size <= 2

// Rows grow longer as it goes on, so a search for one has to jump more than once.
fn rows_with(events: [(Int, Event)]) -> Text {
  var rng = random.new(1), csv = "", ms = 0
  for row in 0..5 * length + 300 {
    event = events.first_where(it => it.0 == row)?.1
    ms += step_ms * match event {
      some(:lost_row) => 2
      some(:long_gap) => length
      some(:same_time) => 0
      else => 1
    }

    reading = match event {
      some(:blank_reading) => ""
      some(:bad_cell) => "?"
      else => rng.normal().to_fixed(2 + row / length)
    }

    csv.add("{F64(ms) / 1000.0},{reading}\n{if event == :blank_line { "\n" } else { "" }}")
  }

  csv
}

fn source_with(events: [(Int, Event)]) -> Source { source_of([rows_with(events)]) }

// Each of `pieces` has the lines below a header. They're named 0.csv, 1.csv and so on.
fn source_of(pieces: [Text]) -> Source {
  Source.new(
    "all",
    List.filled_by(pieces.size, i => piece_of("{i}.csv", "time,1x", pieces[i])),
    5.0,
  )
}

fn piece_of(name: Str, header: Str, rows: Str) -> PieceRows {
  PieceRows.of_pipe(name, Pipe { header: copy header.bytes, rows: Frozen.of(copy rows.bytes) }, [])
}

fn Source.portions(self) -> List<Portion?> {
  List.filled_by(@portion_count(1), i => @portion(i, 1))
}

fn Source.in_portions(self) -> Digest { @joined(@portions()) }

fn contents(
  take digest: Digest,
) -> (List<timeline.Run>, List<List<timeline.Stretch>>, List<window.Window>) {
  (runs, blanks) = (copy digest.timeline.runs, copy digest.blanks)
  starts = digest.timeline.window_starts(length, 1000 * step_ms)
  (runs, blanks, digest.into_windows(starts, Cutting { stride: 1, usual_step: 1000 * step_ms }))
}

test "a recording with no gaps is read in portions that all fit together" {
  source = source_with([])
  var end = 0, count = 0
  for it in source.portions() {
    portion = it else break
    expect portion.from == end and (portion.can_be_followed() or portion.is_last)
    (end, count) = (portion.to, count + 1)
  }

  expect end == source.size and count >= 5
}

test "portions give what reading in order gives, wherever the gaps and mistakes are" (
  events: Events,
) {
  set_time_limit(120s)
  placed = events.map(it => ((3 + Sim.below(3)) * length + sim.one_of([-1, 0, 1, 200]), it))
  source = source_with(placed)
  in_order = source.digest(source.guess) catch _ {
    expect source.in_portions() fails BadFile { .. }
    return
  }

  expect contents(source.in_portions()) == contents(in_order)
}

// The first and last rows lack a reading, so they're in no window.
test "a survey lasts from the first row to the last, and is dated if the first time is a date" {
  set_time_limit(120s)
  (is_first_dated, are_others_dated) = (each(false, true), each(false, true))
  var csv = " \r\n".repeat(each(0, head_bytes / 3 - 2, head_bytes))
  tower = Tower { floors: 6, sensors: [6], lines: [("x", 1.1)] }
  readings = [F64.nan()] + tower.record(6, 1).readings + [F64.nan()]
  for row, reading in readings {
    ms = 7000 + 40 * row
    is_dated = if row == 0 { is_first_dated } else { are_others_dated }
    csv.add(if is_dated { time.format(Moment.from_ms(ms)) } else { "{F64(ms) / 1000.0}" })
    csv.add(",{reading.to_fixed(3)}\n")
  }

  source = source_of([csv + "\n"])
  found = source.survey()
  expect found.is_dated == is_first_dated
  expect found.coverage.period == Period { first: 7_000_000, last: 367_040_000 }
  expect source.survey_from(source.portions()) == found
}

// Begins a new piece at each of these lines.
fn cut_at(lines: [Str], cuts: [Int], ending: Str) -> List<Text> {
  ends = [0] + cuts.sorted() + [lines.size]
  List.filled_by(cuts.size + 1, i => lines[ends[i]..ends[i + 1]].join("\n") + ending)
}

fn near_a_window() -> Int { Sim.below(6) * length + sim.one_of([0, 1, 2, 200, 299]) }

test "pieces give what one file with all of their rows gives, wherever it's cut" (events: Events) {
  set_time_limit(120s)
  rows = rows_with(events.map(it => (3 * length + near_a_window() % (2 * length), it)))
  cuts = List.filled_by(Sim.below(12), _ => near_a_window())
  pieces = cut_at(rows.lines(), cuts, sim.one_of(["", "\n", "\r\n"]))
  (whole, source) = (source_of([rows]), source_of(pieces))
  expected = whole.digest(whole.guess) catch _ {
    expect source.digest(source.guess) fails BadFile { .. }
    expect source.in_portions() fails BadFile { .. }
    return
  }

  found = contents(source.digest(source.guess))
  expect found == contents(expected) and found == contents(source.in_portions())
}

test "the cores share a recording whose pieces are shorter than a window" {
  rows = rows_with([])
  source = source_of(cut_at(rows.lines(), List.filled_by(21, i => i * length / 4), "\n"))
  portions = source.portions().filter_map(it => copy it)
  expect portions.size >= 5 and portions.all(it => it.can_be_followed() or it.is_last)
}

test "a mistake is given by its own piece and line, in the head or beyond it" {
  (event, row) = (each(Event.same_time, Event.bad_cell), each(10, 4 * length))
  rows_before = each(0, 1, 7)
  rows = rows_with([(row, event)])
  pieces = cut_at(rows.lines(), [2, row - rows_before, row - rows_before, row + 1], "")
  mistake: recording.Mistake = if event == :same_time { :time_not_later } else { :bad_reading }
  _ = source_of(pieces).survey() catch BadFile(it) {
    expect it == BadFile { name: "3.csv", reason: "line {2 + rows_before}: {mistake.message}" }
    return
  }

  panic("the mistake was missed")
}

test "a recording is dated by its first row, whichever piece that's in" {
  (date, number) = ("1970-01-01T00:00:05Z,1", "5,1")
  expect source_of(["", "\n", date, "6,1"]).is_dated()
  expect not source_of(["", "\n", number, "1970-01-01T00:00:06Z,1"]).is_dated()
}

test "no piece is read by another's header" {
  pieces: List<PieceRows> = [
    piece_of("0.csv", "time,1x,2x", ""),
    piece_of("1.csv", "time,2x,1x", ""),
  ]
  expect Source.new("all", pieces, 5.0) fails BadFile { name: "1.csv", .. }
}
