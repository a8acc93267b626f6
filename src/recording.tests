import sim
import ./whole { Recording }

fn parse(csv: [u8], ignored: [Channel] = [], chunk_bytes: Size = 1 << 20) -> Recording {
  (header, lines) = csv.cut('\n')
  layout = Layout.of(header, ignored)
  var parser = Parser.new(layout), result = Recording { channels: layout.channels }
  for chunk in (lines else "").chunks(chunk_bytes) {
    parser.add(chunk, (rows, groups) => result.extend(layout, rows, groups))
  }

  parser.add("\n", (rows, groups) => result.extend(layout, rows, groups))
  result
}

// The plain version takes one cell at a time, from left to right.
fn plain_parse(csv: [u8], ignored: [Channel]) -> Recording {
  lines = csv.split('\n').list()
  layout = Layout.of(lines[0], ignored)
  var result = Recording { channels: layout.channels }
  for i in 1..lines.size {
    if lines[i].trim().is_empty() { continue }
    result.add_row(lines[i], layout) catch mistake { fail BadLine { line_number: i + 1, mistake } }
  }

  result
}

fn Recording.add_row(edit self, line: [u8], layout: Layout) {
  var parts = line.split(',')
  at = parse_time((parts.next() else fail Mistake.too_few_cells).trim()) else fail Mistake.bad_time
  if @rows.last() is some(before) and at <= before.time { fail Mistake.time_not_later }

  start = @readings.size
  @readings.grow_by(@channels.size, 0.0)
  for column in 1..layout.is_used.size {
    cell = parts.next() else fail Mistake.too_few_cells
    if layout.columns.find(column) is some(channel) {
      @readings[start + channel] = parse_reading(cell.trim())
    }
  }

  if parts.next() is not none { fail Mistake.too_many_cells }
  @rows.push(Row { time: at, is_complete: not @readings[start..].any(it => it.is_nan()) })
}

test "channels are sorted by line and floor, along with their readings" {
  recording = parse("time,10x,2y,2x\n0,1,2,3\n0.01,4,5e-1,-6\n")
  expect recording.channels.map(channel => "{channel}") == ["2x", "10x", "2y"]
  expect recording.readings == [3.0, 1.0, 2.0, -6.0, 4.0, 0.5]
  expect recording.rows.map(row => Int(row.time)) == [0, 10_000]
}

test "a spreadsheet's export is read" {
  recording = parse("\u{feff}\"Time\", \"1x\"\r\n1970-01-01T00:00:02.5Z, 7\r\n\r\n3,8")
  expect recording.readings == [7.0, 8.0]
  expect recording.rows.map(row => Int(row.time)) == [2_500_000, 3_000_000]
}

test "a missing reading leaves its row incomplete, unless its channel is ignored" {
  csv = "time,1x,2x\n0,1,2\n1,1,\n2,NaN,2\n"
  expect parse(csv).rows.map(row => row.is_complete) == [true, false, false]

  without = parse(csv, [Channel { floor: 2, line: "x" }])
  expect without.rows.map(row => row.is_complete) == [true, true, false]
  expect without.channels == [Channel { floor: 1, line: "x" }]
}

fn refusal(csv: Str) -> (Int, Mistake)? {
  _ = parse(csv) catch bad { return (bad.line_number, bad.mistake) }
  none
}

test refusal {
  ""                      => (1, :no_time_column)
  "0,1,2"                 => (1, :no_time_column)
  "time"                  => (1, :no_channels)
  "time,roof"             => (1, :bad_channel)
  "time,1x,01x"           => (1, :repeated_channel)
  "time,1x\n0"            => (2, :too_few_cells)
  "time,1x\n0,1,2"        => (2, :too_many_cells)
  "time,1x\nnoon,1"       => (2, :bad_time)
  "time,1x\n1e13,1"       => (2, :bad_time)
  "time,1x\n1,1\n\n1,1"   => (4, :time_not_later)
  "time,1x\n1,1\n0,1"     => (3, :time_not_later)
  "time,1x\n0,inf"        => (2, :bad_reading)
  "time,1x\n0,1e101"      => (2, :bad_reading)
  "time,1x\n0,1\n1,1.2.3" => (3, :bad_reading)
}

type Kind = row | blank | same_time | bad_cell
type Small = Int where 1 <= it <= 40

test "chunks don't change the rows or the first mistake" (lines: List<Kind>, chunk_bytes: Small) {
  var csv = "time,1x", readings = List<F64>(), first_bad: BadLine? = none
  for i, line in [Kind.row] + lines {
    if line is :row { readings.push(F64(i)) }
    csv.add(match line {
      :row | :same_time => "\n{readings.size},{i}"
      :blank => "\n"
      :bad_cell => "\n9999,?"
    })

    if first_bad is none and line is :same_time | :bad_cell {
      mistake: Mistake = if line is :same_time { :time_not_later } else { :bad_reading }
      first_bad = BadLine { line_number: i + 2, mistake }
    }
  }

  recording = parse(csv, [], chunk_bytes) catch bad {
    expect first_bad == bad
    return
  }

  expect first_bad is none and recording.readings == readings
}

fn any_digits(most: Int) -> Text {
  List.filled_by(Sim.below(most + 1), _ => "{Sim.below(10)}").join("")
}

fn any_reading() -> Text {
  if Sim.below(12) == 0 {
    return sim.one_of(["", " ", "NaN", " 1.5", "+2", "-1e-05", "7 ", "3\r"])
  }

  sim.one_of(["", "-"]) + sim.one_of([
    "{Sim.below(10)}{any_digits(3)}.{any_digits(6)}",
    ".5{any_digits(8)}",
    "1{any_digits(9)}",
  ])
}

// Lines of many lengths, of which about one in `rarity` has a byte changed.
fn any_csv(columns: Int, lines: Int, rarity: Int) -> List<u8> {
  var csv = copy "time".bytes
  for column in 0..columns { csv.extend(",{columns - column}x") }
  for i in 0..lines {
    csv.extend(sim.one_of(["\n", "\n", "\r\n", "\n \n"]))
    start = csv.size
    date = "1970-01-01T00:{(i / 60).zero_pad(2)}:{(i % 60).zero_pad(2)}Z"
    csv.extend(sim.one_of(["{i}", "{i}.{any_digits(9)}", date]))
    for _ in 0..columns { csv.extend(",{any_reading()}") }
    if Sim.below(rarity) == 0 {
      csv[start + Sim.below(csv.size - start)] = sim.one_of(copy ",.-/: \n\ré\0".bytes)
    }
  }

  csv
}

test "any lines give the plain version's rows, or its mistake" (columns: Small, size: u8, cut: u8) {
  set_time_limit(120s)
  csv = any_csv(columns, Int(size) % 50, 1 + Int(cut) % 60)
  ignored = List.filled(Int(columns > 1 and size % 2 == 0), Channel { floor: 1, line: "x" })
  chunk_bytes = 1 + Int(cut) * Int(cut)
  plain = plain_parse(csv, ignored) catch bad {
    _ = parse(csv, ignored, chunk_bytes) catch found {
      expect found == bad
      return
    }

    panic("a mistake was missed")
  }

  found = parse(csv, ignored, chunk_bytes)
  expect found.rows == plain.rows
  expect found.readings.map(it => it.bits()) == plain.readings.map(it => it.bits())
}

// The other rows are all read by the vectors, so nothing else sends this one to `mend_row`.
test "a missing reading among regular ones marks just its row, in any column" {
  set_time_limit(120s)
  (usual, missing) = (each("7", "-0.1234", "12345678"), each("", " ", "NaN", "nan"))
  (columns, ending) = each((1, "\n"), (15, "\r\n"), (16, "\n"), (60, "\n"), (60, "\r\n"))
  var csv = "time" + List.filled_by(columns, i => ",{i + 1}x").join("")
  for row in 0..3 * columns {
    csv.add("{ending}{row}")
    for column in 0..columns {
      csv.add(",{if row == 3 * column + 1 { missing } else { usual }}")
    }
  }

  found = parse(csv + ending)
  expect found.rows.map(row => row.is_complete) == List.filled_by(3 * columns, row => row % 3 != 1)
  for at, reading in found.readings {
    expect reading.is_nan() == (at / columns == 3 * (at % columns) + 1)
  }
}
