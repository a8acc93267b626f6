// Recordings that were given in the wrong place, going by their times or by their rows.
import time
import server/scenarios { CommandResult, read_file, write_file }
import ./csv { Csv, four_sensors, slow_rows, two_sensors }
import ./tool {
  compare_slow, expect_refusal, four_files, refused, two_o_clock, with_tool, write_four_sensor_days,
  write_slow_days,
}

// Saves a damaged recording as p1.csv and p2.csv, each of which is long enough to be used alone.
// The second begins 60 s after the first ends.
fn write_long_pieces(is_dated: Bool = false) {
  day = two_sensors(6, 0.5, 2 * slow_rows)
  day.cut(0, slow_rows).starting_at(20_000, is_dated).save("p1.csv")
  day.cut(slow_rows, 2 * slow_rows).starting_at(20_000 + slow_rows + 59, is_dated).save("p2.csv")
}

const both_pieces = "--after p1.csv --after p2.csv"

test "a recording from after the earthquake can't be among the earlier ones" with scenarios {
  with_tool(() => {
    write_slow_days()
    two_sensors(6, 0.5).starting_at(two_o_clock + 9000, is_dated: true).save("next.csv")
    expect compare_slow("--after late.csv a.csv next.csv b.csv c.csv")
      == refused("next.csv is given as an earlier recording, but was made after late.csv")
  })
}

test "a trimmed copy of an earlier recording can't be the later one" with scenarios {
  with_tool(() => {
    write_slow_days()
    whole = two_sensors(6, rows: slow_rows + 600).starting_at(two_o_clock, is_dated: true)
    whole.save("whole.csv")
    whole.cut(600, slow_rows + 600).save("trimmed.csv")
    expect compare_slow("--after trimmed.csv a.csv b.csv whole.csv")
      == refused("whole.csv and trimmed.csv overlap in time")
  })
}

test "dated recordings overlap if they share one instant" with scenarios {
  with_tool(() => {
    write_slow_days()
    expect compare_slow("--after early.csv a.csv b.csv late.csv")
      == refused("late.csv and early.csv overlap in time")
    expect compare_slow("--after c.csv late.csv a.csv early.csv")
      == refused("late.csv and early.csv overlap in time")
    expect compare_slow("--after late.csv a.csv b.csv late.csv")
      == refused("late.csv and late.csv are the same recording, and overlap")
  })
}

test "dated recordings in their right places are compared, in any order" with scenarios {
  with_tool(() => {
    write_slow_days()
    two_sensors(6).starting_at(two_o_clock - 2 * slow_rows, is_dated: true).save("1.csv")
    two_sensors(7).starting_at(two_o_clock - slow_rows, is_dated: true).save("2.csv")
    two_sensors(8).starting_at(two_o_clock).save("undated.csv")
    report = compare_slow("--after late.csv 2.csv a.csv undated.csv 1.csv").stdout
    expect report.starts_with("CHANGED")
  })
}

test "undated recordings may overlap, unless there's --quake" with scenarios {
  with_tool(() => {
    write_slow_days()
    two_sensors(6).starting_at(1000).save("d.csv")
    files = "--after late.csv a.csv c.csv d.csv"
    expect compare_slow(files).stdout.starts_with("CHANGED")
    expect compare_slow("--quake 20000 {files}") == refused("a.csv and d.csv overlap in time")
  })
}

test "--quake has to be strictly between the earlier recordings and the later one" with scenarios {
  set_time_limit(120s)
  with_tool(() => {
    write_slow_days()
    files = "--after late.csv b.csv c.csv a.csv"
    for quake in ["2027-01-09T01:59:59Z", "14207.000001", "2027-01-09T02:59:59.999999+01:00"] {
      expect compare_slow("--quake {quake} {files}").stdout.starts_with("CHANGED")
    }

    for quake in ["14207", "1970-01-01T03:56:47Z", "10000"] {
      expect compare_slow("--quake {quake} {files}")
        == refused("c.csv is given as an earlier recording, but doesn't end before the earthquake")
    }

    for quake in ["2027-01-09T02:00:00Z", "{two_o_clock}", "2030-01-01T00:00:00Z"] {
      expect compare_slow("--quake {quake} {files}") == refused(
        "late.csv is given as the later recording, but doesn't begin after the earthquake"
      )
    }
  })
}

test "an aftershock's --quake doesn't replace the earthquake's" with scenarios {
  with_tool(() => {
    write_slow_days()
    write_long_pieces()
    expect compare_slow("--quake 14207 --quake 19999 {both_pieces} a.csv b.csv c.csv")
      == refused("c.csv is given as an earlier recording, but doesn't end before the earthquake")
    expect compare_slow("--quake 20000 --quake 14208 {both_pieces} a.csv b.csv c.csv") == refused(
      "p1.csv to p2.csv is given as the later recording, but doesn't begin after the earthquake"
    )

    expect compare_slow("--quake 19999 --quake 14208 {both_pieces} c.csv a.csv b.csv").stdout
      .starts_with("CHANGED")
  })
}

// The earlier recordings end at 14,207 s, and the later one begins at 20,000 s.
test "several times of --quake are accepted just if each one is, in any order" with scenarios {
  set_time_limit(120s)
  with_tool(() => {
    write_slow_days()
    two_sensors(6).starting_at(20_000).save("now.csv")
    times = ["14207", "1970-01-01T03:56:48Z", "19999.999999", "20000", "noon"]
    alone = times.map(it => compare_slow("--quake {it} {four_files}"))
    expect alone.map(it => it.exit_code) == [2, 0, 0, 2, 2]

    others: List<(List<Int>, List<Int>)> = [([1], []), ([], [2]), ([2], [1]), ([1, 1], [2])]
    for (before, after) in others {
      for odd, expected in alone {
        options = (before + [odd] + after).map(it => "--quake {times[it]}")
        expect compare_slow("{options.join(" ")} {four_files}") == expected
      }
    }
  })
}

fn is_piece(earlier: Str, piece: Str) -> CommandResult {
  refused("{earlier} is given as an earlier recording, but is the same as the piece {piece}")
}

fn follows(earlier: Str, later: Str) -> CommandResult {
  refused(
    "{earlier} is given as an earlier recording, but begins just after {later} ends: "
      + "give --after before each piece"
  )
}

test "a piece can't be an earlier recording too, and nor can a copy of it" with scenarios {
  with_tool(() => {
    write_slow_days()
    write_long_pieces()
    write_file("copy.csv", read_file("p1.csv") else "?")
    expect compare_slow("{both_pieces} a.csv b.csv c.csv p2.csv") == is_piece("p2.csv", "p2.csv")
    expect compare_slow("{both_pieces} a.csv b.csv c.csv copy.csv")
      == is_piece("copy.csv", "p1.csv")
  })
}

test "a copy of a piece is refused even if the next piece is short, once there are enough files"
    with scenarios {
  with_tool(() => {
    write_slow_days()
    day = two_sensors(6, 0.5, slow_rows + 1052)
    pieces = day.save_pieces([slow_rows])
    write_file("copy.csv", copy_of(day.cut(0, slow_rows), 9000, :swapped_columns))
    expect compare_slow("{pieces} a.csv b.csv c.csv copy.csv") == is_piece("copy.csv", "p1.csv")
    expect compare_slow("{pieces} copy.csv a.csv")
      == refused("it takes 3 earlier recordings to know the normal variation")
    expect compare_slow("--after p1.csv a.csv b.csv c.csv a.csv")
      == refused("a.csv and a.csv are the same recording")
  })
}

test "a piece that lacks its --after can't be an earlier recording" with scenarios {
  with_tool(() => {
    write_slow_days()
    write_long_pieces()
    expect compare_slow("--after p1.csv p2.csv a.csv b.csv c.csv") == follows("p2.csv", "p1.csv")
  })
}

type Copying = exact | crlf | unended | blank_lines | swapped_columns | from_zero | as_dates

fn copy_of(day: Csv, first_second: Int, copying: Copying) -> Text {
  piece = day.starting_at(first_second)
  match copying {
    :exact => piece.text()
    :crlf => "\u{feff}" + piece.text().replace("\n", "\r\n")
    :unended => piece.text().trim_end()
    :blank_lines => piece.text().replace("20x\n", "20x\n\n \n")
    :swapped_columns => {
      rows: List<List<Text>> = piece.rows.map(row => [row[0], "{row[2]}.0", " {row[1]}"])
      Csv { channels: piece.channels.reversed(), rows }.text()
    }
    :from_zero => day.starting_at(0).text()
    :as_dates => day.starting_at(first_second, is_dated: true).text()
  }
}

test "no piece is an earlier recording too, however it was copied" with scenarios {
  set_time_limit(120s)
  with_tool(() => {
    pieces = List.filled_by(3, i => two_sensors(6 + i, 0.5))
    for i, name in ["a", "b", "c"] {
      two_sensors(1 + i).save("{name}.csv")
      pieces[i].starting_at(20_000 + i * slow_rows).save("p{i}.csv")
    }

    later = "--after p0.csv --after p1.csv --after p2.csv"
    for i, piece in pieces {
      for copying in Copying.all {
        write_file("d.csv", copy_of(piece, 20_000 + i * slow_rows, copying))
        var earlier = ["a.csv", "b.csv", "c.csv"].map(it => "{it}")
        earlier.insert(Int(copying) % 4, "d.csv")
        expect compare_slow("{later} {earlier.join(" ")}") == is_piece("d.csv", "p{i}.csv")
      }

      // Another recording may have a piece's times, and even its first rows.
      other = piece.cut(0, 100).followed_by(two_sensors(4).cut(100, slow_rows))
      other.starting_at(20_000 + i * slow_rows).save("d.csv")
      expect compare_slow("{later} a.csv b.csv c.csv d.csv").stdout.starts_with("CHANGED")
    }
  })
}

test "a copy of a piece is known by the channels that are used" with scenarios {
  with_tool(() => {
    write_four_sensor_days()
    four_sensors(4, 0.5).save("p1.csv")
    write_file("p2.csv", "time,5x,10x,15x,20x\n")
    four_sensors(4, 0.5).stuck("5x").save("d.csv")
    four_sensors(5, 0.5).starting_at(5000).save("p3.csv")
    files = "{both_pieces} --after p3.csv a.csv b.csv c.csv d.csv"
    expect compare_slow("--ignore 5x {files}") == is_piece("d.csv", "p1.csv")
    expect compare_slow(files) == is_piece("d.csv", "p1.csv")
  })
}

test "an earlier recording is refused just if it begins up to 60 s after the later one ends"
    with scenarios {
  set_time_limit(120s)
  (is_dated, is_later_dated) = each((false, false), (true, false), (false, true))
  with_tool(() => {
    write_slow_days()
    write_long_pieces(is_later_dated)
    last = 20_000 + 2 * slow_rows + 58
    rest = two_sensors(7).starting_at(last + 63, is_dated)
    for micros in [-1, 0, 1_000_000, 60_000_000, 60_000_001] {
      first = 1_000_000 * last + micros
      moment = Moment.checked_from_micros(first) else panic("it's in 1970")
      cell = if is_dated { time.format(moment) } else { "{F64(first) / 1e6}" }
      Csv { ..rest, rows: [[cell, "1", "1"]] }.followed_by(rest).save("d.csv")
      result = compare_slow("{both_pieces} a.csv d.csv b.csv c.csv")
      if 0 <= micros <= 60_000_000 {
        expect result == follows("d.csv", "p1.csv to p2.csv")
      } else {
        expect result.stdout.starts_with("CHANGED")
      }
    }
  })
}

test "every other refusal comes before that of a piece among the earlier recordings"
    with scenarios {
  set_time_limit(120s)
  later = each(both_pieces, "--after p1.csv")
  with_tool(() => {
    write_slow_days()
    write_long_pieces()
    expect_refusal("compare --max-hz 0.4 {later} p2.csv a.csv", "it takes 3 earlier")
    expect_refusal("compare --max-hz 0.4 {later} p2.csv a.csv b.csv d.csv", "d.csv: no such file")
    expect_refusal("compare --max-hz 0.4 {later} p2.csv a.csv a.csv", "are the same recording")
    expect_refusal("compare --max-hz 0.4 {later} p2.csv early.csv late.csv", "overlap in time")

    write_long_pieces(true)
    expect_refusal(
      "compare --max-hz 0.4 {later} p2.csv a.csv b.csv",
      if later == both_pieces { "overlap in time" } else { "was made after p1.csv" },
    )
  })
}
