// What `patterns` lists of one recording, and which recordings it refuses.
import server/scenarios { CommandResult, run_command, write_file }
import ./csv { Csv, four_sensors }
import ./tool { expect_refusal, refused, small_tower, with_tool }
import ../tower { Tower }

const rows_a_minute = 1500  // of the small tower

// The textbook has 1.100 and 3.236 Hz, and a first shape of 0.34, 0.60 and 0.72.
const patterns_report = """
  Recording  Minutes used  Gaps  Loud or stuck windows
  a.csv               5.6     0                      0

  Sway patterns up to 5.00 Hz
  Pattern             1      2
  Frequency (Hz)  1.104  3.231
  Damping          1.2%   1.2%
  Shape at 2x      0.33   0.72
  Shape at 4x      0.60   0.17
  Shape at 6x      0.72  -0.67

  This report cannot tell whether the building is safe. Serious damage can leave its sway
  unchanged. Only an engineer's inspection can clear it for use.

  """

test "patterns lists a recording's frequencies and shapes" with scenarios {
  with_tool(() => {
    Csv.of(small_tower(), 6, 1).save("a.csv")
    expect run_command("patterns a.csv") == CommandResult { stdout: patterns_report }
    expect not run_command("patterns a.csv --ignore 4x").stdout.contains("4x")
  })
}

test "a lost row and a blank are counted as gaps, and a loud window is left out" with scenarios {
  with_tool(() => {
    four_sensors(3, rows: 5400)
      .timed(row => "{if row < 1070 { row } else { row + 1 }}")
      .changed("5x", (row, reading) => "{if 3300 <= row < 4200 { 10 * reading } else { reading }}")
      .blank_where("10x", row => row == 2149)
      .save("c.csv")
    report = run_command("patterns --max-hz 0.4 c.csv").stdout
    expect report.lines()[1] == "c.csv              70.1     2                      1"
  })
}

test "a recording whose first rows are much slower gives the same patterns" with scenarios {
  with_tool(() => {
    day = Csv.of(small_tower(), 6, 1)
    slow = Csv { ..day, rows: List.filled(2000, ["", "1.000", "2.000", ""]) }
    slow.timed(row => "{F64(row - 3000) * 0.08}").followed_by(day).save("a.csv")
    expect run_command("patterns a.csv") == CommandResult { stdout: patterns_report }
  })
}

test "patterns sets nothing aside" with scenarios {
  with_tool(() => {
    four_sensors(1).troubled("15x", :spiky).save("a.csv")
    expect run_command("patterns --max-hz 0.4 a.csv").stdout.contains("Shape at 15x")
  })
}

test "a recording that can't be used gives the reason and no report" with scenarios {
  with_tool(() => {
    expect run_command("patterns a.csv") == refused("a.csv: no such file or folder")

    write_file("a.csv", "time,1x,2x\n0,1,2\n0.01,1\n")
    expect run_command("patterns a.csv")
      == refused("a.csv: line 3: the row has fewer cells than the header")

    write_file("a.csv", "time,1x,2x\n0,1,2\n0.1,2,1\n0.2,,1\n0.3,1,1\n")
    expect run_command("patterns a.csv")
      == refused("a.csv: 10.00 rows a second only show sway up to 4.00 Hz: lower --max-hz")
    expect run_command("patterns a.csv --max-hz 4")
      == refused("a.csv: it needs 4 quiet windows of 105 s with no gap in them, and has 0")

    Csv.of(Tower { ..small_tower(), noise: 1000.0 }, 6, 1).save("a.csv")
    expect run_command("patterns a.csv")
      == refused("a.csv: no sway pattern stands out of the noise below 5.00 Hz")
  })
}

test "short, disordered, misnamed, slow and wholly ignored recordings are refused" with scenarios {
  with_tool(() => {
    for name in ["after", "a", "b", "c"] {
      write_file("{name}.csv", "time,4x,8x\n0.00,0.1,0.2\n0.02,0.2,0.1\n0.04,0.1,0.3\n")
    }

    expect_refusal("compare --after after.csv a.csv b.csv c.csv", "windows")
    expect_refusal("patterns --ignore 4x --ignore 8x a.csv", "channels")

    write_file("a.csv", "time,4x,8x\n0.00,0.1,0.2\n0.02,0.2,0.1\n0.02,0.1,0.3\n")
    expect_refusal("patterns a.csv", "later")

    write_file("a.csv", "time,4x,roof\n0.00,0.1,0.2\n")
    expect_refusal("patterns a.csv", "channel")

    write_file("a.csv", "time,4x,8x\n0.0,0.1,0.2\n0.1,0.2,0.1\n0.2,0.1,0.3\n")
    expect_refusal("patterns a.csv", "--max-hz")
  })
}

test "a sensor that's frozen for most of each minute is refused" with scenarios {
  with_tool(() => {
    var held = 0
    frozen = Csv.of(small_tower(), 6, 1).changed("4x", (row, reading) => {
      if row % rows_a_minute <= rows_a_minute / 6 { held = reading }
      "{held}"
    })

    frozen.save("a.csv")
    expect run_command("patterns a.csv")
      == refused("a.csv: channel 4x is stuck: leave it out with --ignore 4x")
  })
}

test "no channel is blamed for rows that are blank in all of them" with scenarios {
  with_tool(() => {
    var day = Csv.of(small_tower(), 6, 1)
    for name in ["2x", "4x", "6x"] {
      day = day.blank_where(name, row => row % rows_a_minute > 59 * rows_a_minute / 60)
    }

    day.save("a.csv")
    expect run_command("patterns a.csv")
      == refused("a.csv: it needs 4 quiet windows of 84 s with no gap in them, and has 0")
  })
}
