fn parse(csv: [u8], ignored: [Channel] = []) -> Recording {
  var parser = Parser.new(ignored)
  parser.add(csv)
  parser.finish()
}

test "channels are sorted by line and floor, along with their readings" {
  recording = parse("time,10x,2y,2x\n0,1,2,3\n0.01,4,5e-1,-6\n")
  expect recording.channels.map(channel => "{channel}") == ["2x", "10x", "2y"]
  expect recording.readings == [3.0, 1.0, 2.0, -6.0, 4.0, 0.5]
  expect recording.rows.map(row => Int(row.time)) == [0, 10_000]
}

test "a spreadsheet's export is read" {
  recording = parse("\u{feff}\"Time\", \"1x\"\r\n1970-01-01T00:00:02.5Z, 7\r\n\r\n3,8")
  expect recording.readings == [7.0, 8.0]
  expect recording.rows.map(row => Int(row.time)) == [2_500_000, 3_000_000]
}

test "a missing reading leaves its row incomplete, unless its channel is ignored" {
  csv = "time,1x,2x\n0,1,2\n1,1,\n2,NaN,2\n"
  expect parse(csv).rows.map(row => row.is_complete) == [true, false, false]

  without = parse(csv, [Channel { floor: 2, line: "x" }])
  expect without.rows.map(row => row.is_complete) == [true, true, false]
  expect without.channels == [Channel { floor: 1, line: "x" }]
}

fn refusal(csv: Str) -> (Int, Mistake)? {
  _ = parse(csv) catch bad { return (bad.line_number, bad.mistake) }
  none
}

test refusal {
  ""                      => (1, :no_time_column)
  "0,1,2"                 => (1, :no_time_column)
  "time"                  => (1, :no_channels)
  "time,roof"             => (1, :bad_channel)
  "time,1x,01x"           => (1, :repeated_channel)
  "time,1x\n0"            => (2, :too_few_cells)
  "time,1x\n0,1,2"        => (2, :too_many_cells)
  "time,1x\nnoon,1"       => (2, :bad_time)
  "time,1x\n1e13,1"       => (2, :bad_time)
  "time,1x\n1,1\n\n1,1"   => (4, :time_not_later)
  "time,1x\n1,1\n0,1"     => (3, :time_not_later)
  "time,1x\n0,inf"        => (2, :bad_reading)
  "time,1x\n0,1e101"      => (2, :bad_reading)
  "time,1x\n0,1\n1,1.2.3" => (3, :bad_reading)
}

type Line = row | blank | same_time | bad_cell
type Small = Int where 1 <= it <= 40

test "chunks and batches don't change the rows or the first mistake" (
  lines: List<Line>,
  chunk_bytes: Small,
  batch_bytes: Small,
) {
  var csv = "time,1x", readings = List<F64>(), first_bad: BadLine? = none
  for i, line in [Line.row] + lines {
    if line is :row { readings.push(F64(i)) }
    csv.add(match line {
      :row | :same_time => "\n{readings.size},{i}"
      :blank => "\n"
      :bad_cell => "\n9999,?"
    })

    if first_bad is none and line is :same_time | :bad_cell {
      mistake: Mistake = if line is :same_time { :time_not_later } else { :bad_reading }
      first_bad = BadLine { line_number: i + 2, mistake }
    }
  }

  var parser = Parser.new([], batch_bytes)
  recording = {
    for chunk in csv.bytes.chunks(chunk_bytes) { parser.add(chunk) }
    parser.finish()
  } catch bad {
    expect first_bad == bad
    return
  }

  expect first_bad is none and recording.readings == readings
}
