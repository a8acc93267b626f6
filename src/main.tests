// The command line. The command's other tests are in command/, by subject.
import server/scenarios { CommandResult, run_command, write_file }
import ./command/csv { two_sensors }
import ./command/tool {
  compare_slow, expect_refusal, four_files, refused, with_tool, write_slow_days,
}

test "a wrong command line exits with 2" with scenarios {
  with_tool(() => {
    expect run_command("patterns a.csv --max-hz 0").stderr.contains("must be from 0.01 to 1000")
    expect run_command("patterns a.csv --ignore roof").stderr.contains("must be a channel")
    expect run_command("").exit_code == 2
    expect run_command("--help").stdout.contains("usage")
  })
}

test "--after is needed, and the help says that it can be repeated" with scenarios {
  with_tool(() => {
    expect run_command("compare a.csv b.csv c.csv") == refused("--after is needed (see --help)")
    expect run_command("compare --help").stdout
      .lines()
      .any(it => it.contains("--after") and it.contains("pieces") and it.contains("repeated"))
  })
}

test "a malformed --quake exits with 2" with scenarios {
  with_tool(() => {
    for quake in ["noon", "''", "2027-01-09", "2027-02-30T02:00:00Z", "20000,5", "NaN", "1e13"] {
      expect_refusal(
        "compare --quake {quake} --after late.csv a.csv b.csv c.csv",
        "--quake: must be",
      )
    }
  })
}

test "a --keep that no file has, or that's also ignored, is refused by name" with scenarios {
  with_tool(() => {
    for name in ["now", "a", "b", "c"] { write_file("{name}.csv", "time,10x,15x\n0,broken,1\n") }
    for name in ["15X", "16x", "roof", "15"] {
      expect compare_slow("--keep 10x --keep {name} {four_files}")
        == refused("--keep {name}: no recording has that channel")
    }

    expect compare_slow("--keep 015x --ignore 15x {four_files}")
      == refused("--keep 015x: that channel is also ignored")
    expect run_command("patterns --keep 15x a.csv").exit_code == 2
  })
}

fn unknown(name: Str) -> CommandResult { refused("--ignore {name}: no recording has that channel") }

test "a mistyped --ignore is refused" with scenarios {
  with_tool(() => {
    write_slow_days()
    expect run_command("patterns --max-hz 0.4 --ignore 10X a.csv") == unknown("10X")
    expect compare_slow("--ignore 10X --after late.csv a.csv b.csv c.csv") == unknown("10X")
  })
}

test "a mistyped --ignore is named before the readings that it was meant to hide" with scenarios {
  with_tool(() => {
    write_file("a.csv", "time,10x,20x\n0,broken,1\n")
    expect run_command("patterns --ignore 10X a.csv") == unknown("10X")

    // A file that can't be read may be the one that has the channel.
    expect run_command("compare --ignore 15x --after b.csv a.csv")
      == refused("b.csv: no such file or folder")
  })
}

// The file that's number `holder` has a stuck channel, 15x, which is refused or set aside
// unless it's ignored.
test "--ignore is accepted just if one of the given files has each channel" with scenarios {
  set_time_limit(120s)
  holder = each(0..5)
  with_tool(() => {
    for i in 0..5 {
      day = two_sensors(1 + i)
      (if i == holder { day.with_channel("15x", "0") } else { day }).save("{i}.csv")
    }

    for (command, given) in [
      ("patterns 0.csv", 1),
      ("compare --after 0.csv 1.csv 2.csv 3.csv", 4),
    ] {
      for name in ["15x", "015x", "15X", "016x"] {
        result = run_command("{command} --max-hz 0.4 --ignore {name}")
        if holder < given and name is "15x" | "015x" {
          expect result.exit_code == 0
        } else {
          expect result == unknown(name)
        }
      }

      expect run_command("{command} --max-hz 0.4 --ignore 15x --ignore 5y")
        == unknown(if holder < given { "5y" } else { "15x" })
    }
  })
}
