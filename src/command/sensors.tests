// Failed sensors: which are set aside, in what order, and what the report then says.
import server/scenarios { CommandResult, run_command }
import ./csv { Csv, Trouble, four_sensors, slow_rows, two_sensors }
import ./tool {
  anywhere, assumptions, compare_all, compare_slow, expect_refusal, findings_of, four_files,
  no_change, refused, with_tool, write_earlier_days, write_four_sensor_days,
}
import ../tower { Tower }

const inconclusive = "INCONCLUSIVE: no change was measured, but not every sensor could be used."

const top_lost = "Line x has lost its top sensor, so damage near the top may be missed."

const check_each = "Damage can break a sensor or look like a fault, so have each one checked."

const top_disagrees =
  "No floors are singled out, as a top sensor disagrees. Heavy damage just below it can do that."

// Checks the whole report against the one that ignoring the channels gives, which these lines end.
fn expect_set_aside(arguments: Str, channels: [Str], lines: [Str]) {
  ignoring = compare_slow("{channels.map(it => "--ignore {it} ").join("")}{arguments}")
  expect ignoring.exit_code == 0 and not ignoring.stdout.contains("set aside")
  expected = with_lines(ignoring.stdout, lines.join("\n"))
  expect compare_slow(arguments) == CommandResult { stdout: expected }
}

fn with_lines(report: Str, lines: Str) -> Text {
  (findings, some(tables)) = report.cut_text("\n\n") else panic("it has tables")
  "{findings.replace(no_change, inconclusive)}\n{lines}\n{check_each}\n\n{tables}"
}

test "a channel that one recording lacks is set aside, whatever the others have in it"
    with scenarios {
  set_time_limit(120s)
  lacking = each("now.csv", "b.csv")
  with_tool(() => {
    write_four_sensor_days()
    four_sensors(4).save("now.csv")
    four_sensors(5).without("20x").save(lacking)
    four_sensors(1).broken("20x").save("a.csv")
    expect_set_aside(
      four_files,
      ["20x"],
      ["Sensor 20x was set aside: it has no column in {lacking}.", top_lost],
    )

    expect findings_of(compare_slow(four_files))[0] == inconclusive
  })
}

test "stuck and patchy channels are set aside, in any recording" with scenarios {
  set_time_limit(120s)
  (stuck_in, patchy_in) = (each("now.csv", "c.csv"), each("now.csv", "a.csv"))
  with_tool(() => {
    for i, name in ["a.csv", "b.csv", "c.csv", "now.csv"] {
      var day = four_sensors(1 + i, if i == 3 { 0.5 } else { 1.0 })
      if name == stuck_in { day = day.stuck("20x") }
      if name == patchy_in { day = day.patchy("10x") }
      day.save(name)
    }

    expect_set_aside(
      each(four_files, "--core {four_files}"),
      ["10x", "20x"],
      [
        "Sensor 10x was set aside: it has too many blanks in {patchy_in}.",
        "Sensor 20x was set aside: it is stuck in {stuck_in}.",
        top_lost,
      ],
    )
  })
}

test "a whole line may be set aside" with scenarios {
  with_tool(() => {
    for i, name in ["a", "b", "c", "now"] {
      (high, low) = if name == "now" { ("7", "7") } else { ("1", "") }
      two_sensors(1 + i).with_channel("20w", high).with_channel("10w", low).save("{name}.csv")
    }

    expect_set_aside(
      four_files,
      ["10w", "20w"],
      [
        "Sensor 10w was set aside: it is stuck in now.csv.",
        "Sensor 20w was set aside: it is stuck in now.csv.",
        "Line w has lost its top sensor, so damage near the top may be missed.",
      ],
    )
  })
}

test "a sensor that disagrees with its line is set aside, in any recording" with scenarios {
  set_time_limit(120s)
  (trouble, file) = (each(Trouble.all), each("now.csv", "b.csv"))
  with_tool(() => {
    write_four_sensor_days()
    four_sensors(4, 0.7).save("now.csv")
    (if file == "b.csv" { four_sensors(2) } else { four_sensors(4, 0.7) }).troubled("15x", trouble)
      .save(file)
    line = "Sensor 15x was set aside: it disagrees with its line in {file}."
    expect_set_aside(four_files, ["15x"], [line])
    expect findings_of(compare_slow(four_files))[1] == "Look first at floors 0 to 5."

    kept = compare_slow("--keep 15x {four_files}")
    expect kept.stdout.contains("10 to 15 (x)") and not kept.stdout.contains("set aside")
  })
}

test "disagreement is judged only while a line has three channels left" with scenarios {
  set_time_limit(120s)
  with_tool(() => {
    write_four_sensor_days()
    four_sensors(4, 0.7).troubled("15x", :reversed).save("now.csv")
    four_sensors(3).stuck("20x").save("c.csv")
    stuck = "Sensor 20x was set aside: it is stuck in c.csv."
    reversed = "Sensor 15x was set aside: it disagrees with its line in now.csv."
    expect_set_aside(four_files, ["15x", "20x"], [reversed, stuck, top_lost])
    expect_set_aside("--ignore 5x {four_files}", ["20x"], [stuck, top_lost])
    expect_set_aside("--core --ignore 15x {four_files}", ["20x"], [stuck, top_lost])
  })
}

test "the fastest sway to look for goes by the top sensor that's left" with scenarios {
  with_tool(() => {
    for i, name in ["a", "b", "c", "now"] {
      two_sensors(1 + i).named(["125x", "250x"]).with_channel("251x", "7").save("{name}.csv")
    }

    report = run_command("compare {four_files}").stdout
    expect report.contains("Sensor 251x was set aside: it is stuck in now.csv.")
    expect report.ends_with(
      run_command("compare --ignore 251x {four_files}").stdout.cut_text("\n\n").1 else "?"
    )
  })
}

test "half of the channels may be set aside, and ignored ones count for nothing" with scenarios {
  set_time_limit(120s)
  with_tool(() => {
    write_four_sensor_days()
    four_sensors(4).without("15x").without("5x").save("now.csv")
    (low, high) = ("5x has no column in now.csv", "15x has no column in now.csv")
    lines = [low, high].map(it => "Sensor {it.replace(" has", " was set aside: it has")}.")
    expect_set_aside(four_files, ["5x", "15x"], [lines[0], lines[1]])
    expect_set_aside("--ignore 20x --ignore 5x {four_files}", ["15x"], [lines[1], top_lost])
    expect compare_slow("--ignore 10x {four_files}")
      == refused("over half of the 3 channels would be set aside: {low}, {high}")
  })
}

test "the refusal of too many failed channels names each of them" with scenarios {
  set_time_limit(120s)
  with_tool(() => {
    write_four_sensor_days()
    four_sensors(4).without("5x").patchy("10x").save("now.csv")
    reasons = "5x has no column in now.csv, 10x has too many blanks in now.csv"
    expect compare_slow("--ignore 15x {four_files}")
      == refused("over half of the 3 channels would be set aside: {reasons}")

    four_sensors(2).stuck("20x").save("b.csv")
    expect compare_slow(four_files)
      == refused("over half of the 4 channels would be set aside: {reasons}, 20x is stuck in b.csv")

    four_sensors(4).stuck("5x").stuck("10x").save("now.csv")
    four_sensors(2).stuck("15x").stuck("20x").save("b.csv")
    for name in ["5x", "10x", "15x", "20x"] {
      expect_refusal("compare --max-hz 0.4 {four_files}", " {name} is stuck in")
    }
  })
}

test "a refusal that names no channel stays, unless one that's set aside caused it" with scenarios {
  set_time_limit(120s)
  with_tool(() => {
    write_four_sensor_days()
    four_sensors(4).stuck("5x").stuck("10x").stuck("15x").stuck("20x").save("now.csv")
    expect compare_slow(four_files) == refused("now.csv: all of its channels are stuck")

    four_sensors(4).broken("5x").save("now.csv")
    four_sensors(3).stuck("10x").save("c.csv")
    expect_refusal("compare --max-hz 0.4 {four_files}", "now.csv: line 2: a reading is")
    expect compare_slow("--after c.csv a.csv missing.csv b.csv")
      == refused("missing.csv: no such file or folder")

    four_sensors(3).stuck("5x").save("c.csv")
    expect_set_aside(four_files, ["5x"], ["Sensor 5x was set aside: it is stuck in c.csv."])
  })
}

test "a channel that's kept is refused as it is, and others are still set aside" with scenarios {
  set_time_limit(120s)
  with_tool(() => {
    write_four_sensor_days()
    four_sensors(4).stuck("20x").save("now.csv")
    expect compare_slow("--keep 5x --keep 020x {four_files}")
      == refused("now.csv: channel 20x is stuck: leave it out with --ignore 20x")
    expect compare_slow("--keep 5x {four_files}") == compare_slow(four_files)

    four_sensors(4).without("5x").patchy("10x").save("now.csv")
    expect compare_slow("--keep 10x {four_files}")
      == refused("now.csv: channel 10x lacks too many readings: leave it out with --ignore 10x")
    expect compare_slow("--keep 5x {four_files}") == refused(
      "a.csv has other channels than the later recording: leave out the odd ones with --ignore"
    )
  })
}

test "a badly weakened top story doesn't send the engineer downstairs" with scenarios {
  set_time_limit(120s)
  with_tool(() => {
    tower = Tower { floors: 8, sensors: [2, 4, 6, 8], lines: [("x", 0.6), ("y", 0.75)], taper: 3.0 }
    write_earlier_days(tower)
    Csv.of(Tower { ..tower, damage: [(8, 0.1)] }, 10, 6).save("now.csv")
    findings = findings_of(run_command(compare_all))
    expect findings.has("Sensor 8x was set aside: it disagrees with its line in now.csv.")
    expect not findings.any(it => it.contains("floors 0 to") or it.contains("floors 2 to"))
    expect findings.has(top_disagrees)
    expect run_command("{compare_all} --keep 8x --keep 8y").stdout
      .contains("Look first at floors 6 to 8")
  })
}

// The report that `ignoring` has, less all that it says of floors.
fn without_floors(ignoring: Str) -> Text {
  sections = ignoring.split_text("\n\n").filter(it => not it.starts_with("Floors  "))
  var lines =
    sections[0].lines().filter(it => { not it.contains(" floors ") or it.starts_with("CHANGED") })

  lines.retain(it => it != assumptions)
  if lines[0].starts_with("CHANGED") and not lines.has(anywhere) { lines.push(top_disagrees) }
  "{lines.join("\n")}\n\n{sections[1..].join("\n\n")}"
}

test "the floors are left out just if a top sensor disagrees in the later recording"
    with scenarios {
  set_time_limit(120s)
  (kept, file) = (each(1.0, 0.7), each("now.csv", "b.csv"))
  with_tool(() => {
    write_four_sensor_days()
    four_sensors(4, kept).save("now.csv")
    sound = if file == "b.csv" { four_sensors(2) } else { four_sensors(4, kept) }
    for (name, trouble, options, is_top) in [
      ("20x", Trouble.reversed, "", true),
      ("20x", Trouble.hissing, "", true),
      ("20x", Trouble.doubled, "--core", true),
      ("15x", Trouble.reversed, "--ignore 20x", true),
      ("15x", Trouble.reversed, "", false),
      ("5x", Trouble.reversed, "", false),
    ] {
      sound.troubled(name, trouble).save(file)
      var lines = "Sensor {name} was set aside: it disagrees with its line in {file}."
      if is_top { lines.add("\n{top_lost}") }
      ignoring = compare_slow("--ignore {name} {options} {four_files}").stdout
      expect ignoring.contains("\nFloors  ") == (options != "--core")

      expected = if is_top and file == "now.csv" { without_floors(ignoring) } else { ignoring }
      expect compare_slow("{options} {four_files}").stdout == with_lines(expected, lines)
    }
  })
}

test "a sensor isn't the top one because another above it was set aside" with scenarios {
  with_tool(() => {
    write_four_sensor_days()
    four_sensors(4, 0.7).stuck("20x").troubled("15x", :reversed).save("now.csv")
    reversed = "Sensor 15x was set aside: it disagrees with its line in now.csv."
    stuck = "Sensor 20x was set aside: it is stuck in now.csv."
    expect_set_aside(four_files, ["15x", "20x"], [reversed, stuck, top_lost])
    expect findings_of(compare_slow(four_files)).has("As a weak lead, floors 0 to 5 softened most.")
  })
}

test "a fault names the later recording, or else the first earlier one where the channel is stuck"
    with scenarios {
  set_time_limit(120s)
  with_tool(() => {
    four_sensors(1).patchy("10x").save("a.csv")
    four_sensors(2).stuck("10x").save("b.csv")
    four_sensors(3).stuck("10x").save("c.csv")
    four_sensors(4, 0.7).save("now.csv")
    for (files, named) in [("a.csv b.csv c.csv", "b.csv"), ("c.csv b.csv a.csv", "c.csv")] {
      line = "Sensor 10x was set aside: it is stuck in {named}."
      expect_set_aside("--after now.csv {files}", ["10x"], [line])
    }

    four_sensors(4, 0.7).patchy("10x").save("now.csv")
    line = "Sensor 10x was set aside: it has too many blanks in now.csv."
    expect_set_aside(four_files, ["10x"], [line])
  })
}

// 15x is stuck in half of the later recording, but that only shows once 10x and its blanks have
// gone.
test "an earlier recording's advice is taken to its end before the later one is read again"
    with scenarios {
  set_time_limit(120s)
  with_tool(() => {
    write_four_sensor_days()
    four_sensors(2).stuck("10x").stuck("15x").save("b.csv")
    four_sensors(4, rows: 2 * slow_rows)
      .blank_where("10x", row => row >= slow_rows)
      .changed("15x", (row, reading) => if row >= slow_rows { "7" } else { "{reading}" })
      .save("now.csv")
    (low, high) =
      ("Sensor 10x was set aside: it is stuck in", "Sensor 15x was set aside: it is stuck in")
    expect_set_aside(four_files, ["10x", "15x"], ["{low} b.csv.", "{high} b.csv."])
    expect_set_aside("--ignore 10x {four_files}", ["15x"], ["{high} now.csv."])
  })
}

// Of five windows, `shared_blanks` leaves three, and would leave four without either channel.
type Failure =
  | stuck_10
  | stuck_15
  | patchy_10
  | shared_blanks
  | broken_15
  | reversed_5
  | reversed_10

fn failed_day(seed: Int, failure: Failure) -> Csv {
  day = four_sensors(seed, rows: slow_rows / 4 * 5)
  match failure {
    :stuck_10 => day.stuck("10x")
    :stuck_15 => day.stuck("15x")
    :patchy_10 => day.patchy("10x")
    :shared_blanks =>
      day.blank_where("10x", row => row == 1051).blank_where("15x", row => row == 3155)
    :broken_15 => day.broken("15x")
    :reversed_5 => day.troubled("5x", :reversed)
    :reversed_10 => day.troubled("10x", :reversed)
  }
}

test "the same sensors are set aside, for the same reasons, in any order of the files"
    with scenarios {
  set_time_limit(120s)
  first = each(Failure.all)
  with_tool(() => {
    for i, name in ["c", "d", "e", "now"] { four_sensors(3 + i).save("{name}.csv") }
    failed_day(1, first).save("a.csv")
    for second in Failure.all[Int(first) + 1..] {
      failed_day(2, second).save("b.csv")
      reports = ["a.csv b.csv c.csv d.csv e.csv", "e.csv b.csv d.csv a.csv c.csv"].map(files => {
        result = compare_slow("--ignore 20x --after now.csv {files}")
        (result.exit_code, result.stdout.cut_text("\nRecording  ").0.replace("b.csv", "a.csv"))
      })

      expect reports[0] == reports[1]
    }
  })
}
