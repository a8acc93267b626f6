// A later recording that's given in pieces.
import server/scenarios { CommandResult, read_file, write_file }
import ./csv { Csv, four_sensors, slow_rows, two_sensors }
import ./tool {
  compare_slow, four_files, refused, two_o_clock, with_tool, write_four_sensor_days,
  write_slow_days,
}
import ../recording

// A longer name widens a table's column.
fn words_of(text: Str) -> List<Text> { text.lines().map(line => line.words().list().join(" ")) }

// Checks the report or the refusal against the one that a single file of the same rows gives.
fn expect_as_one_file(day: Csv, cuts: [Int], options: Str = "") -> CommandResult {
  day.save("now.csv")
  whole = compare_slow("{options} {four_files}")
  found = compare_slow("{options} {day.save_pieces(cuts)} a.csv b.csv c.csv")
  name = "p1.csv to p{cuts.size + 1}.csv"
  expect found.exit_code == whole.exit_code
  expect found.stderr == whole.stderr.replace("now.csv", name)
  expect words_of(found.stdout) == words_of(whole.stdout.replace("now.csv", name))
  found
}

test "pieces that are each shorter than a window make one recording, and waste no rows"
    with scenarios {
  with_tool(() => {
    write_four_sensor_days()
    report = expect_as_one_file(four_sensors(4, 0.5), [1000, 2000, 3000, 4000]).stdout
    expect report.starts_with("CHANGED") and report.contains("Look first at floors 0 to 5.")
    expect report.contains(
      "\np1.csv to p5.csv (after)          70.1     0                      0\n\n"
    )
  })
}

test "a piece may have one row or none, and needn't end in a line feed" with scenarios {
  with_tool(() => {
    write_four_sensor_days()
    cuts: List<Int> = [0, 2000, 2001, 2001, slow_rows]
    report = expect_as_one_file(four_sensors(4, 0.5), cuts, "--core")
    expect report.stdout.starts_with("CHANGED")

    for i in 1..=6 {
      write_file("p{i}.csv", (read_file("p{i}.csv") else "?").trim_end())
    }

    pieces = List.filled_by(6, i => "--after p{i + 1}.csv").join(" ")
    expect compare_slow("--core {pieces} a.csv b.csv c.csv") == report
  })
}

test "rows that were lost at a join are still a gap" with scenarios {
  with_tool(() => {
    write_four_sensor_days()
    day = four_sensors(4).timed(row => "{if row < 2000 { row } else { row + 1 }}")
    expect expect_as_one_file(day, [2000]).stderr.contains("with no gap in them, and has 3")
  })
}

test "sensors are judged over all of the pieces" with scenarios {
  set_time_limit(120s)
  with_tool(() => {
    write_four_sensor_days()
    for (day, reason) in [
      (
        four_sensors(4).changed("10x", (at, it) => if at < 1000 { "{it}" } else { "7" }),
        "is stuck",
      ),
      (four_sensors(4).patchy("10x"), "has too many blanks"),
      (four_sensors(4).without("10x"), "has no column"),
      (four_sensors(4).troubled("10x", :reversed), "disagrees with its line"),
    ] {
      expect expect_as_one_file(day, [1000]).stdout
        .contains("Sensor 10x was set aside: it {reason} in p1.csv to p2.csv.")
    }

    // It's stuck for all of the first piece, but that's only one window of five.
    longer = four_sensors(4).followed_by(four_sensors(5).cut(0, 1052)).starting_at(0)
    brief = longer.changed("10x", (at, it) => if at < 1000 { "7" } else { "{it}" })
    expect expect_as_one_file(brief, [1000]).stdout.starts_with("No change")
  })
}

test "a recording in pieces lasts from the first of their rows to the last" with scenarios {
  with_tool(() => {
    write_slow_days()
    pieces = two_sensors(6, 0.5).starting_at(two_o_clock, is_dated: true).save_pieces([0, 1])
    two_sensors(7).starting_at(two_o_clock + slow_rows - 1, is_dated: true).save("next.csv")
    files = "{pieces} a.csv b.csv c.csv"
    expect compare_slow("--quake {two_o_clock - 1} {files}").stdout.starts_with("CHANGED")
    expect compare_slow("--quake {two_o_clock} {files}") == refused(
      "p1.csv to p3.csv is given as the later recording, but doesn't begin after the earthquake"
    )

    for other in ["early.csv", "next.csv"] {
      expect compare_slow("{files} {other}")
        == refused("{other} and p1.csv to p3.csv overlap in time")
    }
  })
}

test "a refusal of the whole recording names its first and last pieces" with scenarios {
  set_time_limit(120s)
  with_tool(() => {
    write_four_sensor_days()
    (day, name) = (four_sensors(4), "p1.csv to p3.csv")
    expect expect_as_one_file(day.cut(0, 3000), [1000, 2000])
      == refused("{name}: it needs 4 quiet windows of 1051 s with no gap in them, and has 2")
    expect expect_as_one_file(day.cut(0, 0), [0, 0])
      == refused("{name}: it has fewer than two rows")
    expect expect_as_one_file(four_sensors(2), [1000, 2000])
      == refused("b.csv and {name} are the same recording")
    expect expect_as_one_file(day.stuck("5x"), [1000, 2000], "--keep 5x")
      == refused("{name}: channel 5x is stuck: leave it out with --ignore 5x")
  })
}

test "a piece that's at fault is refused by its own name, and its own line" with scenarios {
  with_tool(() => {
    write_slow_days()
    two_sensors(6).cut(0, 2000).starting_at(20_000).save("p1.csv")
    write_file("none.csv", "time,10x,20x\n")
    files = "--after p1.csv --after none.csv --after p3.csv --after none.csv a.csv b.csv c.csv"
    expect compare_slow(files) == refused("p3.csv: no such file or folder")

    other = "it has to have the first piece's channels, in the same order"
    not_later = "line 2: the time isn't later than that of the row before"
    for (csv, reason) in [
      ("time,20x,10x\n22000,4,9\n", other),
      ("time,10x\n", other),
      ("time,10x,20x,30x\n", other),
      ("time,10x,20y\n", other),
      ("", "line 1: the header has to begin with the column \"time\""),
      ("22000,9,4\n", "line 1: the header has to begin with the column \"time\""),
      ("time,10x,20x\n21999,0,8\n22000,9,4\n", not_later),
      ("time,10x,20x\n0,0,8", not_later),
      (
        "time,10x,20x\n22000,9,4\n22001,3,oops\n",
        "line 3: {recording.Mistake.bad_reading.message}",
      ),
      ("time,10x,20x\n22000,9,4\n\n22001,3", "line 4: the row has fewer cells than the header"),
    ] {
      write_file("p3.csv", csv)
      expect compare_slow(files) == refused("p3.csv: {reason}")
    }

    expect compare_slow("--after p1.csv --after p1.csv a.csv b.csv c.csv")
      == refused("p1.csv: {not_later}")
  })
}

test "headers are compared by all of their channels, however those are spelled" with scenarios {
  with_tool(() => {
    write_file("p1.csv", "time,10x,20x\n")
    write_file("p2.csv", "\u{feff}Time, \"010x\",20x\r\n")
    write_file("p3.csv", "time,10x\n")
    write_file("p4.csv", "time,20x\n")
    expect compare_slow("--ignore 20x --after p1.csv --after p2.csv --after p3.csv --after p4.csv")
      == refused("p3.csv: it has to have the first piece's channels, in the same order")
  })
}
