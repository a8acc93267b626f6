// These tests run the real main on a simulated machine.
import random
import time
import server/scenarios { CommandResult, read_file, run_command, write_file }
import ./tower { Tower }

fn with_tool(scene: fn()) { scenarios.run(main, autostart: false, scene) }

fn small_tower() -> Tower { Tower { floors: 6, sensors: [2, 4, 6], lines: [("x", 1.1)] } }

fn refused(message: Str) -> CommandResult {
  CommandResult { exit_code: 2, stderr: "sway: {message}\n" }
}

// The textbook has 1.100 and 3.236 Hz, and a first shape of 0.34, 0.60 and 0.72.
const patterns_report = """
  Recording  Minutes used  Gaps  Loud or stuck windows
  a.csv               5.6     0                      0

  Sway patterns up to 5.00 Hz
  Pattern             1      2
  Frequency (Hz)  1.104  3.231
  Damping          1.2%   1.2%
  Shape at 2x      0.33   0.72
  Shape at 4x      0.60   0.17
  Shape at 6x      0.72  -0.67

  This report cannot tell whether the building is safe. Serious damage can leave its sway
  unchanged. Only an engineer's inspection can clear it for use.

  """

test "patterns lists a recording's frequencies and shapes" with scenarios {
  with_tool(() => {
    write_file("a.csv", small_tower().csv(6, 1))
    expect run_command("patterns a.csv") == CommandResult { stdout: patterns_report }
    expect not run_command("patterns a.csv --ignore 4x").stdout.contains("4x")
  })
}

test "a recording that can't be used gives the reason and no report" with scenarios {
  with_tool(() => {
    expect run_command("patterns a.csv") == refused("a.csv: no such file or folder")

    write_file("a.csv", "time,1x,2x\n0,1,2\n0.01,1\n")
    expect run_command("patterns a.csv")
      == refused("a.csv: line 3: the row has fewer cells than the header")

    write_file("a.csv", "time,1x,2x\n0,1,2\n0.1,2,1\n0.2,,1\n0.3,1,1\n")
    expect run_command("patterns a.csv")
      == refused("a.csv: 10.00 rows a second only show sway up to 4.00 Hz: lower --max-hz")
    expect run_command("patterns a.csv --max-hz 4")
      == refused("a.csv: it needs 4 quiet windows of 105 s with no gap in them, and has 0")

    write_file("a.csv", Tower { ..small_tower(), noise: 1000.0 }.csv(6, 1))
    expect run_command("patterns a.csv")
      == refused("a.csv: no sway pattern stands out of the noise below 5.00 Hz")
  })
}

test "a recording whose first rows are much slower gives the same patterns" with scenarios {
  with_tool(() => {
    csv = small_tower().csv(6, 1)
    (header, some(rows)) = csv.cut('\n') else panic("it has rows")
    slow = List.filled_by(2000, i => "{F64(i - 3000) * 0.08},1.000,2.000,\n").join("")
    write_file("a.csv", "{header}\n{slow}{rows}")
    expect run_command("patterns a.csv") == CommandResult { stdout: patterns_report }
  })
}

fn expect_refusal(command: Str, word: Str) {
  result = run_command(command)
  expect result.exit_code == 2 and result.stdout == "" and result.stderr.contains(word)
}

test "short, disordered, misnamed, slow and wholly ignored recordings are refused" with scenarios {
  with_tool(() => {
    for name in ["after", "a", "b", "c"] {
      write_file("{name}.csv", "time,4x,8x\n0.00,0.1,0.2\n0.02,0.2,0.1\n0.04,0.1,0.3\n")
    }

    expect_refusal("compare --after after.csv a.csv b.csv c.csv", "windows")
    expect_refusal("patterns --ignore 4x --ignore 8x a.csv", "channels")

    write_file("a.csv", "time,4x,8x\n0.00,0.1,0.2\n0.02,0.2,0.1\n0.02,0.1,0.3\n")
    expect_refusal("patterns a.csv", "later")

    write_file("a.csv", "time,4x,roof\n0.00,0.1,0.2\n")
    expect_refusal("patterns a.csv", "channel")

    write_file("a.csv", "time,4x,8x\n0.0,0.1,0.2\n0.1,0.2,0.1\n0.2,0.1,0.3\n")
    expect_refusal("patterns a.csv", "--max-hz")
  })
}

test "a wrong command line exits with 2" with scenarios {
  with_tool(() => {
    expect run_command("patterns a.csv --max-hz 0").stderr.contains("must be from 0.01 to 1000")
    expect run_command("patterns a.csv --ignore roof").stderr.contains("must be a channel")
    expect run_command("").exit_code == 2
    expect run_command("--help").stdout.contains("usage")
  })
}

fn write_earlier_days(tower: Tower) {
  for day in 1..=5 {
    write_file("{day}.csv", Tower { ..tower, stiffness: 0.985 + 0.005 * F64(day) }.csv(10, day))
  }
}

const compare_all = "compare --after now.csv 1.csv 2.csv 3.csv 4.csv 5.csv"

test "compare points to the damaged floors, and flags nothing on an ordinary day" with scenarios {
  set_time_limit(120s)
  with_tool(() => {
    write_earlier_days(small_tower())

    write_file("now.csv", Tower { ..small_tower(), damage: [(3, 0.5)] }.csv(10, 6))
    damaged = run_command(compare_all)
    expect damaged.exit_code == 0 and damaged.stdout.starts_with("CHANGED")
    expect damaged.stdout.contains("Look first at floors 2 to 4.\n")

    write_file("now.csv", small_tower().csv(10, 7))
    ordinary = run_command(compare_all)
    expect ordinary.exit_code == 0 and ordinary.stdout.starts_with("No change beyond normal")

    expect run_command("compare --after now.csv 1.csv 2.csv")
      == refused("it takes 3 earlier recordings to know the normal variation")
    expect run_command("compare --after 2.csv 1.csv 2.csv 3.csv")
      == refused("2.csv and 2.csv are the same recording")
  })
}

test "an ordinary day that's recorded at a lower rate isn't flagged" with scenarios {
  set_time_limit(120s)
  with_tool(() => {
    tower = Tower { floors: 20, sensors: [4, 8, 12, 16, 20], lines: [("x", 0.42), ("y", 0.51)] }
    write_earlier_days(tower)
    write_file("now.csv", Tower { ..tower, rate: 24 }.csv(10, 6))
    expect run_command(compare_all).stdout.starts_with("No change beyond normal")
  })
}

// Replaces the cells of each row for which `is_hit` of its time, in the columns from `first` to
// `last`. `cell` is given what that column had in the row before.
fn spoiled(
  csv: Str,
  first: Size,
  last: Size,
  is_hit: fn(F64) -> Bool,
  cell: fn(Str) -> Text,
) -> Text {
  var rows = csv.lines().map(line => line.split(',').map(it => "{it}"))
  for i in 2..rows.size {
    if not is_hit(rows[i][0].to_float() else panic("a row has a time")) { continue }
    for column in first..=last { rows[i][column] = cell(rows[i - 1][column]) }
  }

  rows.map(row => row.join(",") + "\n").join("")
}

test "a sensor that's frozen for most of each minute is refused" with scenarios {
  with_tool(() => {
    csv = small_tower().csv(6, 1)
    write_file("a.csv", spoiled(csv, 2, 2, time => time % 60.0 > 10.0, before => "{before}"))
    expect run_command("patterns a.csv")
      == refused("a.csv: channel 4x is stuck: leave it out with --ignore 4x")
  })
}

test "a square tower whose y sensors only hiss isn't reported as unchanged" with scenarios {
  set_time_limit(120s)
  with_tool(() => {
    tower = Tower { ..small_tower(), lines: [("x", 1.1), ("y", 1.1)] }
    write_earlier_days(tower)

    var rng = random.new(1)
    hissing = spoiled(tower.csv(10, 6), 4, 6, _ => true, _ => "{rng.below(1000)}")
    write_file("now.csv", hissing)
    report = run_command(compare_all).stdout
    expect report.starts_with("INCONCLUSIVE") and report.contains("line y")
  })
}

test "no channel is blamed for rows that are blank in all of them" with scenarios {
  with_tool(() => {
    csv = small_tower().csv(6, 1)
    write_file("a.csv", spoiled(csv, 1, 3, time => time % 60.0 > 59.0, _ => ""))
    expect run_command("patterns a.csv")
      == refused("a.csv: it needs 4 quiet windows of 84 s with no gap in them, and has 0")
  })
}

// At a row a second and --max-hz 0.4, it takes just this many rows to make four windows.
const slow_rows = 4208

// 2027-01-09T02:00:00Z, in seconds.
const two_o_clock = 1_799_460_000

// The readings in each row of a slow tower, whose lowest story keeps this share of its stiffness.
fn slow_readings(seed: Int, kept: F64 = 1.0, rows: Size = slow_rows) -> List<Text> {
  tower = Tower { floors: 6, sensors: [3, 6], lines: [("x", 0.07)], damage: [(1, kept)], rate: 1 }
  tower.csv(rows.ceil_div(60), seed).lines()[1..=rows].map(row => row[row.find_or_end(',')..])
}

fn timed(readings: [Text], first_second: Int, is_dated: Bool, header: Str = "10x,20x") -> Text {
  var csv = "time,{header}\n"
  for i, cells in readings {
    second = first_second + i
    csv.add(if is_dated { time.format(Moment.from_seconds(second)) } else { "{second}" })
    csv.add("{cells}\n")
  }

  csv
}

// Only early.csv and late.csv are dated, and they share one instant. Only late.csv has damage.
fn write_slow_days() {
  for i, name in ["a", "b", "c"] {
    write_file("{name}.csv", timed(slow_readings(1 + i), 5000 * i, false))
  }

  write_file("early.csv", timed(slow_readings(4), two_o_clock - (slow_rows - 1), true))
  write_file("late.csv", timed(slow_readings(5, 0.5), two_o_clock, true))
}

fn compare_slow(arguments: Str) -> CommandResult { run_command("compare --max-hz 0.4 {arguments}") }

test "a recording from after the earthquake can't be among the earlier ones" with scenarios {
  with_tool(() => {
    write_slow_days()
    write_file("next.csv", timed(slow_readings(6, 0.5), two_o_clock + 9000, true))
    expect compare_slow("--after late.csv a.csv next.csv b.csv c.csv")
      == refused("next.csv is given as an earlier recording, but was made after late.csv")
  })
}

test "a trimmed copy of an earlier recording can't be the later one" with scenarios {
  with_tool(() => {
    write_slow_days()
    readings = slow_readings(6, rows: slow_rows + 600)
    write_file("whole.csv", timed(readings, two_o_clock, true))
    write_file("trimmed.csv", timed(readings[600..], two_o_clock + 600, true))
    expect compare_slow("--after trimmed.csv a.csv b.csv whole.csv")
      == refused("whole.csv and trimmed.csv overlap in time")
  })
}

test "dated recordings overlap if they share one instant" with scenarios {
  with_tool(() => {
    write_slow_days()
    expect compare_slow("--after early.csv a.csv b.csv late.csv")
      == refused("late.csv and early.csv overlap in time")
    expect compare_slow("--after c.csv late.csv a.csv early.csv")
      == refused("late.csv and early.csv overlap in time")
    expect compare_slow("--after late.csv a.csv b.csv late.csv")
      == refused("late.csv and late.csv are the same recording, and overlap")
  })
}

test "dated recordings in their right places are compared, in any order" with scenarios {
  with_tool(() => {
    write_slow_days()
    write_file("1.csv", timed(slow_readings(6), two_o_clock - 2 * slow_rows, true))
    write_file("2.csv", timed(slow_readings(7), two_o_clock - slow_rows, true))
    write_file("undated.csv", timed(slow_readings(8), two_o_clock, false))
    report = compare_slow("--after late.csv 2.csv a.csv undated.csv 1.csv").stdout
    expect report.starts_with("CHANGED")
  })
}

test "--quake has to be strictly between the earlier recordings and the later one" with scenarios {
  set_time_limit(120s)
  with_tool(() => {
    write_slow_days()
    files = "--after late.csv b.csv c.csv a.csv"
    for quake in ["2027-01-09T01:59:59Z", "14207.000001", "2027-01-09T02:59:59.999999+01:00"] {
      expect compare_slow("--quake {quake} {files}").stdout.starts_with("CHANGED")
    }

    for quake in ["14207", "1970-01-01T03:56:47Z", "10000"] {
      expect compare_slow("--quake {quake} {files}")
        == refused("c.csv is given as an earlier recording, but doesn't end before the earthquake")
    }

    for quake in ["2027-01-09T02:00:00Z", "{two_o_clock}", "2030-01-01T00:00:00Z"] {
      expect compare_slow("--quake {quake} {files}") == refused(
        "late.csv is given as the later recording, but doesn't begin after the earthquake"
      )
    }
  })
}

test "undated recordings may overlap, unless there's --quake" with scenarios {
  with_tool(() => {
    write_slow_days()
    write_file("d.csv", timed(slow_readings(6), 1000, false))
    files = "--after late.csv a.csv c.csv d.csv"
    expect compare_slow(files).stdout.starts_with("CHANGED")
    expect compare_slow("--quake 20000 {files}") == refused("a.csv and d.csv overlap in time")
  })
}

test "a malformed --quake exits with 2" with scenarios {
  with_tool(() => {
    for quake in ["noon", "''", "2027-01-09", "2027-02-30T02:00:00Z", "20000,5", "NaN", "1e13"] {
      expect_refusal(
        "compare --quake {quake} --after late.csv a.csv b.csv c.csv",
        "--quake: must be",
      )
    }
  })
}

fn findings_of(result: CommandResult) -> List<Text> {
  expect result.exit_code == 0 and result.stderr == ""
  result.stdout.cut_text("\n\n").0.lines().map(line => "{line}")
}

const no_change = "No change beyond normal variation was measured. That doesn't rule out damage."

test "no change comes with a reminder of --quake, unless that was given" with scenarios {
  with_tool(() => {
    write_slow_days()
    files = "--after early.csv a.csv b.csv c.csv"
    expect findings_of(compare_slow("--quake 20000 {files}")) == [no_change]
    expect findings_of(compare_slow(files)) == [
      no_change,
      "Give --quake to check that each recording is on the right side of the earthquake.",
    ]
  })
}

const assumptions = "That assumes no stiff core (see --core), and no damage above the top sensor."

const anywhere =
  "Floors can't be singled out in a tower with a stiff core, so the change may be anywhere."

test "floors are named along with what that assumes, and not at all with --core" with scenarios {
  with_tool(() => {
    write_slow_days()
    files = "--after late.csv a.csv b.csv c.csv"
    headline = "CHANGED: 3 of 3 sway patterns moved beyond normal variation."
    expect findings_of(compare_slow("--quake 2027-01-09T01:59:59Z {files}"))
      == [headline, "Look first at floors 0 to 10.", assumptions]
    expect findings_of(compare_slow("--core {files}")) == [headline, anywhere]
  })
}

// The slow tower's spans are 0 to 10 and 10 to 20, and no other figures in a report read so.
fn names_floors(text: Str) -> Bool { text.contains(" to 10") or text.contains(" to 20") }

test "whatever is found, --core takes out the floors and nothing else" with scenarios {
  set_time_limit(120s)
  kept = each(1.0, 0.9, 0.8, 0.5, 0.1)
  with_tool(() => {
    write_slow_days()
    write_file("now.csv", timed(slow_readings(6, kept), 20_000, false))
    files = "--after now.csv a.csv b.csv c.csv"
    (plain, core) = (compare_slow(files), compare_slow("--core {files}"))

    lines = findings_of(plain)
    for i, line in lines {
      expect names_floors(line) == (lines.get(i + 1) == assumptions)
    }

    var expected = lines.filter(line => not names_floors(line) and line != assumptions)
    expected.retain(line => not line.starts_with("No floors stand out"))
    if lines[0].starts_with("CHANGED") { expected.push(anywhere) }
    expect findings_of(core) == expected and not names_floors(core.stdout)

    tables = plain.stdout.split_text("\n\n").filter(it => not it.starts_with("Floors"))
    expect core.stdout.split_text("\n\n").list()[1..] == tables[1..]
  })
}

fn unknown(name: Str) -> CommandResult { refused("--ignore {name}: no recording has that channel") }

test "a mistyped --ignore is refused" with scenarios {
  with_tool(() => {
    write_slow_days()
    expect run_command("patterns --max-hz 0.4 --ignore 10X a.csv") == unknown("10X")
    expect compare_slow("--ignore 10X --after late.csv a.csv b.csv c.csv") == unknown("10X")
  })
}

test "a mistyped --ignore is named before the readings that it was meant to hide" with scenarios {
  with_tool(() => {
    write_file("a.csv", "time,10x,20x\n0,broken,1\n")
    expect run_command("patterns --ignore 10X a.csv") == unknown("10X")

    // A file that can't be read may be the one that has the channel.
    expect run_command("compare --ignore 15x --after b.csv a.csv")
      == refused("b.csv: no such file or folder")
  })
}

// The file that's number `holder` has a stuck channel, 15x, which is refused or set aside
// unless it's ignored.
test "--ignore is accepted just if one of the given files has each channel" with scenarios {
  set_time_limit(120s)
  holder = each(0..5)
  with_tool(() => {
    for i in 0..5 {
      (extra, header) = if i == holder { (",0", "10x,20x,15x") } else { ("", "10x,20x") }
      write_file("{i}.csv", timed(slow_readings(1 + i).map(it => it + extra), 0, false, header))
    }

    for (command, given) in [
      ("patterns 0.csv", 1),
      ("compare --after 0.csv 1.csv 2.csv 3.csv", 4),
    ] {
      for name in ["15x", "015x", "15X", "016x"] {
        result = run_command("{command} --max-hz 0.4 --ignore {name}")
        if holder < given and name is "15x" | "015x" {
          expect result.exit_code == 0
        } else {
          expect result == unknown(name)
        }
      }

      expect run_command("{command} --max-hz 0.4 --ignore 15x --ignore 5y")
        == unknown(if holder < given { "5y" } else { "15x" })
    }
  })
}

// A slow tower with four sensors, whose lowest span keeps this share of its stiffness. It's
// simulated with one story for each span, as more would sway too fast for a row a second.
fn slow_table(seed: Int, kept: F64 = 1.0, rows: Size = slow_rows) -> Table {
  tower = Tower {
    floors: 4,
    sensors: [1, 2, 3, 4],
    lines: [("x", 0.07)],
    damage: [(1, kept)],
    rate: 1,
  }

  readings = tower.csv(rows.ceil_div(60), seed).lines()[1..=rows].join("\n")
  lines = "time,5x,10x,15x,20x\n{readings}".lines()
  Table { rows: lines.map(line => line.split(',').map(it => "{it}")) }
}

// A recording's cells, with the header first.
data Table { rows: List<List<Text>> }

fn Table.column(self, name: Str) -> Size { @rows[0].find(name) else panic("it has that channel") }

fn Table.without(take self, name: Str) -> Table {
  column = @column(name)
  for edit row in @rows { _ = row.remove(column) }
  self
}

// Gives the channel new cells. `cell` is given the second and the old reading.
fn Table.changed(take self, name: Str, cell: fn(Int, Int) -> Text) -> Table {
  column = @column(name)
  for second, edit row in @rows[1..] {
    row[column] = cell(second, row[column].to_int() else panic("it's a whole number"))
  }

  self
}

fn Table.save(self, name: Str) {
  write_file(name, @rows.map(row => row.join(",") + "\n").join(""))
}

fn write_four_sensor_days() {
  for i, name in ["a", "b", "c"] { slow_table(1 + i).save("{name}.csv") }
}

const four_files = "--after now.csv a.csv b.csv c.csv"

const inconclusive = "INCONCLUSIVE: no change was measured, but not every sensor could be used."

const top_lost = "Line x has lost its top sensor, so damage near the top may be missed."

const check_each = "Damage can break a sensor or look like a fault, so have each one checked."

// Checks the whole report against the one that ignoring the channels gives, which these lines end.
fn expect_set_aside(arguments: Str, channels: [Str], lines: [Str]) {
  ignoring = compare_slow("{channels.map(it => "--ignore {it} ").join("")}{arguments}")
  expect ignoring.exit_code == 0 and not ignoring.stdout.contains("set aside")
  expected = with_lines(ignoring.stdout, lines.join("\n"))
  expect compare_slow(arguments) == CommandResult { stdout: expected }
}

fn with_lines(report: Str, lines: Str) -> Text {
  (findings, some(tables)) = report.cut_text("\n\n") else panic("it has tables")
  "{findings.replace(no_change, inconclusive)}\n{lines}\n{check_each}\n\n{tables}"
}

test "a channel that one recording lacks is set aside, whatever the others have in it"
    with scenarios {
  set_time_limit(120s)
  lacking = each("now.csv", "b.csv")
  with_tool(() => {
    write_four_sensor_days()
    slow_table(4).save("now.csv")
    slow_table(5).without("20x").save(lacking)
    slow_table(1).changed("20x", (_, _) => "broken").save("a.csv")
    expect_set_aside(
      four_files,
      ["20x"],
      ["Sensor 20x was set aside: it has no column in {lacking}.", top_lost],
    )

    expect findings_of(compare_slow(four_files))[0] == inconclusive
  })
}

test "half of the channels may be set aside, and ignored ones count for nothing" with scenarios {
  set_time_limit(120s)
  with_tool(() => {
    write_four_sensor_days()
    slow_table(4).without("15x").without("5x").save("now.csv")
    (low, high) = ("5x has no column in now.csv", "15x has no column in now.csv")
    lines = [low, high].map(it => "Sensor {it.replace(" has", " was set aside: it has")}.")
    expect_set_aside(four_files, ["5x", "15x"], [lines[0], lines[1]])
    expect_set_aside("--ignore 20x --ignore 5x {four_files}", ["15x"], [lines[1], top_lost])
    expect compare_slow("--ignore 10x {four_files}")
      == refused("over half of the 3 channels would be set aside: {low}, {high}")
  })
}

fn Table.stuck(take self, name: Str) -> Table { @changed(name, (_, _) => "7") }

// Blanks the channel's reading once in every `period` seconds.
fn Table.patchy(take self, name: Str, period: Int = 60) -> Table {
  @changed(name, (second, reading) => if second % period == period / 2 { "" } else { "{reading}" })
}

test "stuck and patchy channels are set aside, in any recording" with scenarios {
  set_time_limit(120s)
  (stuck_in, patchy_in) = (each("now.csv", "c.csv"), each("now.csv", "a.csv"))
  with_tool(() => {
    for i, name in ["a.csv", "b.csv", "c.csv", "now.csv"] {
      var day = slow_table(1 + i, if i == 3 { 0.5 } else { 1.0 })
      if name == stuck_in { day = day.stuck("20x") }
      if name == patchy_in { day = day.patchy("10x") }
      day.save(name)
    }

    expect_set_aside(
      each(four_files, "--core {four_files}"),
      ["10x", "20x"],
      [
        "Sensor 10x was set aside: it has too many blanks in {patchy_in}.",
        "Sensor 20x was set aside: it is stuck in {stuck_in}.",
        top_lost,
      ],
    )
  })
}

test "a whole line may be set aside" with scenarios {
  with_tool(() => {
    for i, name in ["a", "b", "c", "now"] {
      cells = if name == "now" { ",7,7" } else { ",1," }
      readings = slow_readings(1 + i).map(it => it + cells)
      write_file("{name}.csv", timed(readings, 0, false, "10x,20x,20w,10w"))
    }

    expect_set_aside(
      four_files,
      ["10w", "20w"],
      [
        "Sensor 10w was set aside: it is stuck in now.csv.",
        "Sensor 20w was set aside: it is stuck in now.csv.",
        "Line w has lost its top sensor, so damage near the top may be missed.",
      ],
    )
  })
}

test "the refusal of too many failed channels names each of them" with scenarios {
  with_tool(() => {
    write_four_sensor_days()
    slow_table(4).without("5x").patchy("10x").save("now.csv")
    reasons = "5x has no column in now.csv, 10x has too many blanks in now.csv"
    expect compare_slow("--ignore 15x {four_files}")
      == refused("over half of the 3 channels would be set aside: {reasons}")

    slow_table(2).stuck("20x").save("b.csv")
    expect compare_slow(four_files)
      == refused("over half of the 4 channels would be set aside: {reasons}, 20x is stuck in b.csv")

    slow_table(4).stuck("5x").stuck("10x").save("now.csv")
    slow_table(2).stuck("15x").stuck("20x").save("b.csv")
    for name in ["5x", "10x", "15x", "20x"] {
      expect_refusal("compare --max-hz 0.4 {four_files}", " {name} is stuck in")
    }
  })
}

test "a refusal that names no channel stays, unless one that's set aside caused it" with scenarios {
  set_time_limit(120s)
  with_tool(() => {
    write_four_sensor_days()
    slow_table(4).stuck("5x").stuck("10x").stuck("15x").stuck("20x").save("now.csv")
    expect compare_slow(four_files) == refused("now.csv: all of its channels are stuck")

    slow_table(4).changed("5x", (_, _) => "broken").save("now.csv")
    slow_table(3).stuck("10x").save("c.csv")
    expect_refusal("compare --max-hz 0.4 {four_files}", "now.csv: line 2: a reading is")
    expect compare_slow("--after c.csv a.csv missing.csv b.csv")
      == refused("missing.csv: no such file or folder")

    slow_table(3).stuck("5x").save("c.csv")
    expect_set_aside(four_files, ["5x"], ["Sensor 5x was set aside: it is stuck in c.csv."])
  })
}

test "the fastest sway to look for goes by the top sensor that's left" with scenarios {
  with_tool(() => {
    for i, name in ["a", "b", "c", "now"] {
      readings = slow_readings(1 + i).map(it => "{it},7")
      write_file("{name}.csv", timed(readings, 0, false, "125x,250x,251x"))
    }

    report = run_command("compare {four_files}").stdout
    expect report.contains("Sensor 251x was set aside: it is stuck in now.csv.")
    expect report.ends_with(
      run_command("compare --ignore 251x {four_files}").stdout.cut_text("\n\n").1 else "?"
    )
  })
}

test "a channel that's kept is refused as it is, and others are still set aside" with scenarios {
  set_time_limit(120s)
  with_tool(() => {
    write_four_sensor_days()
    slow_table(4).stuck("20x").save("now.csv")
    expect compare_slow("--keep 5x --keep 020x {four_files}")
      == refused("now.csv: channel 20x is stuck: leave it out with --ignore 20x")
    expect compare_slow("--keep 5x {four_files}") == compare_slow(four_files)

    slow_table(4).without("5x").patchy("10x").save("now.csv")
    expect compare_slow("--keep 10x {four_files}")
      == refused("now.csv: channel 10x lacks too many readings: leave it out with --ignore 10x")
    expect compare_slow("--keep 5x {four_files}") == refused(
      "a.csv has other channels than the later recording: leave out the odd ones with --ignore"
    )
  })
}

test "a --keep that no file has, or that's also ignored, is refused by name" with scenarios {
  with_tool(() => {
    for name in ["now", "a", "b", "c"] { write_file("{name}.csv", "time,10x,15x\n0,broken,1\n") }
    for name in ["15X", "16x", "roof", "15"] {
      expect compare_slow("--keep 10x --keep {name} {four_files}")
        == refused("--keep {name}: no recording has that channel")
    }

    expect compare_slow("--keep 015x --ignore 15x {four_files}")
      == refused("--keep 015x: that channel is also ignored")
    expect run_command("patterns --keep 15x a.csv").exit_code == 2
  })
}

type Trouble = reversed | doubled | halved | spiky | hissing | drowned

fn Table.troubled(take self, name: Str, trouble: Trouble) -> Table {
  var rng = random.new(1)
  level = @rows[1..].map(row => (row[@column(name)].to_int() else panic("it's whole")).abs()).max()
  reach = level else panic("it has rows")
  @changed(name, (second, reading) => {
    hiss = rng.below(reach) - reach / 2
    match trouble {
      :reversed => "{-reading}"
      :doubled => "{2 * reading}"
      :halved => "{F64(reading) / 2.0}"
      :spiky => if second % 60 == 30 { "-999999" } else { "{reading}" }
      :hissing => "{hiss}"
      :drowned => "{reading + 4 * hiss}"
    }
  })
}

test "a sensor that disagrees with its line is set aside, in any recording" with scenarios {
  set_time_limit(120s)
  (trouble, file) = (each(Trouble.all), each("now.csv", "b.csv"))
  with_tool(() => {
    write_four_sensor_days()
    slow_table(4, 0.7).save("now.csv")
    (if file == "b.csv" { slow_table(2) } else { slow_table(4, 0.7) }).troubled("15x", trouble)
      .save(file)
    line = "Sensor 15x was set aside: it disagrees with its line in {file}."
    expect_set_aside(four_files, ["15x"], [line])
    expect findings_of(compare_slow(four_files))[1] == "Look first at floors 0 to 5."

    kept = compare_slow("--keep 15x {four_files}")
    expect kept.stdout.contains("10 to 15 (x)") and not kept.stdout.contains("set aside")
  })
}

test "disagreement is judged only while a line has three channels left" with scenarios {
  set_time_limit(120s)
  with_tool(() => {
    write_four_sensor_days()
    slow_table(4, 0.7).troubled("15x", :reversed).save("now.csv")
    slow_table(3).stuck("20x").save("c.csv")
    stuck = "Sensor 20x was set aside: it is stuck in c.csv."
    reversed = "Sensor 15x was set aside: it disagrees with its line in now.csv."
    expect_set_aside(four_files, ["15x", "20x"], [reversed, stuck, top_lost])
    expect_set_aside("--ignore 5x {four_files}", ["20x"], [stuck, top_lost])
    expect_set_aside("--core --ignore 15x {four_files}", ["20x"], [stuck, top_lost])
  })
}

test "patterns sets nothing aside" with scenarios {
  with_tool(() => {
    slow_table(1).troubled("15x", :spiky).save("a.csv")
    expect run_command("patterns --max-hz 0.4 a.csv").stdout.contains("Shape at 15x")
  })
}

// Saves the rows as p1.csv, p2.csv and so on, with a new piece at each of the `cuts`. Returns the
// options that give them.
fn Table.save_pieces(self, cuts: [Int]) -> Text {
  ends = [0] + cuts + [@rows.size - 1]
  for i in 1..ends.size {
    Table { rows: [@rows[0]] + @rows[1..][ends[i - 1]..ends[i]] }.save("p{i}.csv")
  }

  List.filled_by(cuts.size + 1, i => "--after p{i + 1}.csv").join(" ")
}

// A longer name widens a table's column.
fn words_of(text: Str) -> List<Text> { text.lines().map(line => line.words().list().join(" ")) }

// Checks the report or the refusal against the one that a single file of the same rows gives.
fn expect_as_one_file(day: Table, cuts: [Int], options: Str = "") -> CommandResult {
  day.save("now.csv")
  whole = compare_slow("{options} {four_files}")
  found = compare_slow("{options} {day.save_pieces(cuts)} a.csv b.csv c.csv")
  name = "p1.csv to p{cuts.size + 1}.csv"
  expect found.exit_code == whole.exit_code
  expect found.stderr == whole.stderr.replace("now.csv", name)
  expect words_of(found.stdout) == words_of(whole.stdout.replace("now.csv", name))
  found
}

test "pieces that are each shorter than a window make one recording, and waste no rows"
    with scenarios {
  with_tool(() => {
    write_four_sensor_days()
    report = expect_as_one_file(slow_table(4, 0.5), [1000, 2000, 3000, 4000]).stdout
    expect report.starts_with("CHANGED") and report.contains("Look first at floors 0 to 5.")
    expect report.contains(
      "\np1.csv to p5.csv (after)          70.1     0                      0\n\n"
    )
  })
}

test "a piece may have one row or none, and needn't end in a line feed" with scenarios {
  with_tool(() => {
    write_four_sensor_days()
    cuts: List<Int> = [0, 2000, 2001, 2001, slow_rows]
    report = expect_as_one_file(slow_table(4, 0.5), cuts, "--core")
    expect report.stdout.starts_with("CHANGED")

    for i in 1..=6 {
      write_file("p{i}.csv", (read_file("p{i}.csv") else "?").trim_end())
    }

    pieces = List.filled_by(6, i => "--after p{i + 1}.csv").join(" ")
    expect compare_slow("--core {pieces} a.csv b.csv c.csv") == report
  })
}

test "sensors are judged over all of the pieces" with scenarios {
  set_time_limit(120s)
  with_tool(() => {
    write_four_sensor_days()
    for (day, reason) in [
      (slow_table(4).changed("10x", (at, it) => if at < 1000 { "{it}" } else { "7" }), "is stuck"),
      (slow_table(4).patchy("10x"), "has too many blanks"),
      (slow_table(4).without("10x"), "has no column"),
      (slow_table(4).troubled("10x", :reversed), "disagrees with its line"),
    ] {
      expect expect_as_one_file(day, [1000]).stdout
        .contains("Sensor 10x was set aside: it {reason} in p1.csv to p2.csv.")
    }

    // It's stuck for all of the first piece, but that's only one window of five.
    var longer = slow_table(4)
    longer.rows.extend(slow_table(5).rows[1..=1052])
    for second, edit row in longer.rows[1..] { row[0] = "{second}" }
    brief = longer.changed("10x", (at, it) => if at < 1000 { "7" } else { "{it}" })
    expect expect_as_one_file(brief, [1000]).stdout.starts_with("No change")
  })
}

test "a refusal of the whole recording names its first and last pieces" with scenarios {
  set_time_limit(120s)
  with_tool(() => {
    write_four_sensor_days()
    (day, name) = (slow_table(4), "p1.csv to p3.csv")
    expect expect_as_one_file(Table { rows: day.rows[..=3000] }, [1000, 2000])
      == refused("{name}: it needs 4 quiet windows of 1051 s with no gap in them, and has 2")
    expect expect_as_one_file(Table { rows: day.rows[..1] }, [0, 0])
      == refused("{name}: it has fewer than two rows")
    expect expect_as_one_file(slow_table(2), [1000, 2000])
      == refused("b.csv and {name} are the same recording")
    expect expect_as_one_file(day.stuck("5x"), [1000, 2000], "--keep 5x")
      == refused("{name}: channel 5x is stuck: leave it out with --ignore 5x")
  })
}

test "rows that were lost at a join are still a gap" with scenarios {
  with_tool(() => {
    write_four_sensor_days()
    var day = slow_table(4)
    for second, edit row in day.rows[1..] {
      row[0] = "{if second < 2000 { second } else { second + 1 }}"
    }

    expect expect_as_one_file(day, [2000]).stderr.contains("with no gap in them, and has 3")
  })
}

test "a recording in pieces lasts from the first of their rows to the last" with scenarios {
  with_tool(() => {
    write_slow_days()
    readings = slow_readings(6, 0.5)
    write_file("p1.csv", "time,10x,20x\n")
    write_file("p2.csv", timed(readings[..1], two_o_clock, true))
    write_file("p3.csv", timed(readings[1..], two_o_clock + 1, true))
    write_file("next.csv", timed(slow_readings(7), two_o_clock + slow_rows - 1, true))
    files = "--after p1.csv --after p2.csv --after p3.csv a.csv b.csv c.csv"
    expect compare_slow("--quake {two_o_clock - 1} {files}").stdout.starts_with("CHANGED")
    expect compare_slow("--quake {two_o_clock} {files}") == refused(
      "p1.csv to p3.csv is given as the later recording, but doesn't begin after the earthquake"
    )

    for other in ["early.csv", "next.csv"] {
      expect compare_slow("{files} {other}")
        == refused("{other} and p1.csv to p3.csv overlap in time")
    }
  })
}

test "a piece that's at fault is refused by its own name, and its own line" with scenarios {
  with_tool(() => {
    write_slow_days()
    write_file("p1.csv", timed(slow_readings(6)[..2000], 20_000, false))
    write_file("none.csv", "time,10x,20x\n")
    files = "--after p1.csv --after none.csv --after p3.csv --after none.csv a.csv b.csv c.csv"
    expect compare_slow(files) == refused("p3.csv: no such file or folder")

    other = "it has to have the first piece's channels, in the same order"
    not_later = "line 2: the time isn't later than that of the row before"
    for (csv, reason) in [
      ("time,20x,10x\n22000,4,9\n", other),
      ("time,10x\n", other),
      ("time,10x,20x,30x\n", other),
      ("time,10x,20y\n", other),
      ("", "line 1: the header has to begin with the column \"time\""),
      ("22000,9,4\n", "line 1: the header has to begin with the column \"time\""),
      ("time,10x,20x\n21999,0,8\n22000,9,4\n", not_later),
      ("time,10x,20x\n0,0,8", not_later),
      (
        "time,10x,20x\n22000,9,4\n22001,3,oops\n",
        "line 3: {recording.Mistake.bad_reading.message}",
      ),
      ("time,10x,20x\n22000,9,4\n\n22001,3", "line 4: the row has fewer cells than the header"),
    ] {
      write_file("p3.csv", csv)
      expect compare_slow(files) == refused("p3.csv: {reason}")
    }

    expect compare_slow("--after p1.csv --after p1.csv a.csv b.csv c.csv")
      == refused("p1.csv: {not_later}")
  })
}

test "headers are compared by all of their channels, however those are spelled" with scenarios {
  with_tool(() => {
    write_file("p1.csv", "time,10x,20x\n")
    write_file("p2.csv", "\u{feff}Time, \"010x\",20x\r\n")
    write_file("p3.csv", "time,10x\n")
    write_file("p4.csv", "time,20x\n")
    expect compare_slow("--ignore 20x --after p1.csv --after p2.csv --after p3.csv --after p4.csv")
      == refused("p3.csv: it has to have the first piece's channels, in the same order")
  })
}

test "--after is needed, and the help says that it can be repeated" with scenarios {
  with_tool(() => {
    expect run_command("compare a.csv b.csv c.csv") == refused("--after is needed (see --help)")
    expect run_command("compare --help").stdout
      .lines()
      .any(it => it.contains("--after") and it.contains("pieces") and it.contains("repeated"))
  })
}

// Saves a damaged recording as p1.csv and p2.csv, each of which is long enough to be used alone.
// The second begins 60 s after the first ends.
fn write_long_pieces(is_dated: Bool = false) {
  readings = slow_readings(6, 0.5, 2 * slow_rows)
  write_file("p1.csv", timed(readings[..slow_rows], 20_000, is_dated))
  write_file("p2.csv", timed(readings[slow_rows..], 20_000 + slow_rows + 59, is_dated))
}

const both_pieces = "--after p1.csv --after p2.csv"

fn is_piece(earlier: Str, piece: Str) -> CommandResult {
  refused("{earlier} is given as an earlier recording, but is the same as the piece {piece}")
}

fn follows(earlier: Str, later: Str) -> CommandResult {
  refused(
    "{earlier} is given as an earlier recording, but begins just after {later} ends: "
      + "give --after before each piece"
  )
}

test "a piece can't be an earlier recording too, and nor can a copy of it" with scenarios {
  with_tool(() => {
    write_slow_days()
    write_long_pieces()
    write_file("copy.csv", read_file("p1.csv") else "?")
    expect compare_slow("{both_pieces} a.csv b.csv c.csv p2.csv") == is_piece("p2.csv", "p2.csv")
    expect compare_slow("{both_pieces} a.csv b.csv c.csv copy.csv")
      == is_piece("copy.csv", "p1.csv")
  })
}

test "a piece that lacks its --after can't be an earlier recording" with scenarios {
  with_tool(() => {
    write_slow_days()
    write_long_pieces()
    expect compare_slow("--after p1.csv p2.csv a.csv b.csv c.csv") == follows("p2.csv", "p1.csv")
  })
}

type Copying = exact | crlf | unended | blank_lines | swapped_columns | from_zero | as_dates

fn copy_of(readings: [Text], first_second: Int, copying: Copying) -> Text {
  csv = timed(readings, first_second, false)
  match copying {
    :exact => csv
    :crlf => "\u{feff}" + csv.replace("\n", "\r\n")
    :unended => csv.trim_end()
    :blank_lines => csv.replace("20x\n", "20x\n\n \n")
    :swapped_columns => {
      swapped = readings.map(it => ",{it[1..].split(',').list().reversed().join(".0, ")}")
      timed(swapped, first_second, false, "20x,10x")
    }
    :from_zero => timed(readings, 0, false)
    :as_dates => timed(readings, first_second, true)
  }
}

test "no piece is an earlier recording too, however it was copied" with scenarios {
  set_time_limit(120s)
  with_tool(() => {
    pieces = List.filled_by(3, i => slow_readings(6 + i, 0.5))
    for i, name in ["a", "b", "c"] {
      write_file("{name}.csv", timed(slow_readings(1 + i), 0, false))
      write_file("p{i}.csv", timed(pieces[i], 20_000 + i * slow_rows, false))
    }

    later = "--after p0.csv --after p1.csv --after p2.csv"
    for i, readings in pieces {
      for copying in Copying.all {
        write_file("d.csv", copy_of(readings, 20_000 + i * slow_rows, copying))
        var earlier = ["a.csv", "b.csv", "c.csv"].map(it => "{it}")
        earlier.insert(Int(copying) % 4, "d.csv")
        expect compare_slow("{later} {earlier.join(" ")}") == is_piece("d.csv", "p{i}.csv")
      }

      // Another recording may have a piece's times, and even its first rows.
      other = readings[..100] + slow_readings(4)[100..]
      write_file("d.csv", timed(other, 20_000 + i * slow_rows, false))
      expect compare_slow("{later} a.csv b.csv c.csv d.csv").stdout.starts_with("CHANGED")
    }
  })
}

test "a copy of a piece is known by the channels that are used" with scenarios {
  with_tool(() => {
    write_four_sensor_days()
    slow_table(4, 0.5).save("p1.csv")
    write_file("p2.csv", "time,5x,10x,15x,20x\n")
    slow_table(4, 0.5).stuck("5x").save("d.csv")
    more = slow_table(5, 0.5).rows[1..].map(row => ",{row[1..].join(",")}")
    write_file("p3.csv", timed(more, 5000, false, "5x,10x,15x,20x"))
    files = "{both_pieces} --after p3.csv a.csv b.csv c.csv d.csv"
    expect compare_slow("--ignore 5x {files}") == is_piece("d.csv", "p1.csv")
    expect compare_slow(files) == is_piece("d.csv", "p1.csv")
  })
}

test "an earlier recording is refused just if it begins up to 60 s after the later one ends"
    with scenarios {
  set_time_limit(120s)
  (is_dated, is_later_dated) = each((false, false), (true, false), (false, true))
  with_tool(() => {
    write_slow_days()
    write_long_pieces(is_later_dated)
    (last, rest) = (20_000 + 2 * slow_rows + 58, slow_readings(7))
    for micros in [-1, 0, 1_000_000, 60_000_000, 60_000_001] {
      first = 1_000_000 * last + micros
      moment = Moment.checked_from_micros(first) else panic("it's in 1970")
      cell = if is_dated { time.format(moment) } else { "{F64(first) / 1e6}" }
      write_file("d.csv", timed(rest, last + 63, is_dated).replace("20x\n", "20x\n{cell},1,1\n"))
      result = compare_slow("{both_pieces} a.csv d.csv b.csv c.csv")
      if 0 <= micros <= 60_000_000 {
        expect result == follows("d.csv", "p1.csv to p2.csv")
      } else {
        expect result.stdout.starts_with("CHANGED")
      }
    }
  })
}

test "every other refusal comes before that of a piece among the earlier recordings"
    with scenarios {
  set_time_limit(120s)
  later = each(both_pieces, "--after p1.csv")
  with_tool(() => {
    write_slow_days()
    write_long_pieces()
    expect_refusal("compare --max-hz 0.4 {later} p2.csv a.csv", "it takes 3 earlier")
    expect_refusal("compare --max-hz 0.4 {later} p2.csv a.csv b.csv d.csv", "d.csv: no such file")
    expect_refusal("compare --max-hz 0.4 {later} p2.csv a.csv a.csv", "are the same recording")
    expect_refusal("compare --max-hz 0.4 {later} p2.csv early.csv late.csv", "overlap in time")

    write_long_pieces(true)
    expect_refusal(
      "compare --max-hz 0.4 {later} p2.csv a.csv b.csv",
      if later == both_pieces { "overlap in time" } else { "was made after p1.csv" },
    )
  })
}

test "an aftershock's --quake doesn't replace the earthquake's" with scenarios {
  with_tool(() => {
    write_slow_days()
    write_long_pieces()
    expect compare_slow("--quake 14207 --quake 19999 {both_pieces} a.csv b.csv c.csv")
      == refused("c.csv is given as an earlier recording, but doesn't end before the earthquake")
    expect compare_slow("--quake 20000 --quake 14208 {both_pieces} a.csv b.csv c.csv") == refused(
      "p1.csv to p2.csv is given as the later recording, but doesn't begin after the earthquake"
    )

    expect compare_slow("--quake 19999 --quake 14208 {both_pieces} c.csv a.csv b.csv").stdout
      .starts_with("CHANGED")
  })
}

// The earlier recordings end at 14,207 s, and the later one begins at 20,000 s.
test "several times of --quake are accepted just if each one is, in any order" with scenarios {
  set_time_limit(120s)
  with_tool(() => {
    write_slow_days()
    write_file("now.csv", timed(slow_readings(6), 20_000, false))
    times = ["14207", "1970-01-01T03:56:48Z", "19999.999999", "20000", "noon"]
    alone = times.map(it => compare_slow("--quake {it} {four_files}"))
    expect alone.map(it => it.exit_code) == [2, 0, 0, 2, 2]

    others: List<(List<Int>, List<Int>)> = [([1], []), ([], [2]), ([2], [1]), ([1, 1], [2])]
    for (before, after) in others {
      for odd, expected in alone {
        options = (before + [odd] + after).map(it => "--quake {times[it]}")
        expect compare_slow("{options.join(" ")} {four_files}") == expected
      }
    }
  })
}

const top_disagrees =
  "No floors are singled out, as a top sensor disagrees. Heavy damage just below it can do that."

test "a badly weakened top story doesn't send the engineer downstairs" with scenarios {
  set_time_limit(120s)
  with_tool(() => {
    tower = Tower { floors: 8, sensors: [2, 4, 6, 8], lines: [("x", 0.6), ("y", 0.75)], taper: 3.0 }
    write_earlier_days(tower)
    write_file("now.csv", Tower { ..tower, damage: [(8, 0.1)] }.csv(10, 6))
    findings = findings_of(run_command(compare_all))
    expect findings.has("Sensor 8x was set aside: it disagrees with its line in now.csv.")
    expect not findings.any(it => it.contains("floors 0 to") or it.contains("floors 2 to"))
    expect findings.has(top_disagrees)
    expect run_command("{compare_all} --keep 8x --keep 8y").stdout
      .contains("Look first at floors 6 to 8")
  })
}

// The report that `ignoring` has, less all that it says of floors.
fn without_floors(ignoring: Str) -> Text {
  sections = ignoring.split_text("\n\n").filter(it => not it.starts_with("Floors  "))
  var lines =
    sections[0].lines().filter(it => { not it.contains(" floors ") or it.starts_with("CHANGED") })

  lines.retain(it => it != assumptions)
  if lines[0].starts_with("CHANGED") and not lines.has(anywhere) { lines.push(top_disagrees) }
  "{lines.join("\n")}\n\n{sections[1..].join("\n\n")}"
}

test "the floors are left out just if a top sensor disagrees in the later recording"
    with scenarios {
  set_time_limit(120s)
  (kept, file) = (each(1.0, 0.7), each("now.csv", "b.csv"))
  with_tool(() => {
    write_four_sensor_days()
    slow_table(4, kept).save("now.csv")
    sound = if file == "b.csv" { slow_table(2) } else { slow_table(4, kept) }
    for (name, trouble, options, is_top) in [
      ("20x", Trouble.reversed, "", true),
      ("20x", Trouble.hissing, "", true),
      ("20x", Trouble.doubled, "--core", true),
      ("15x", Trouble.reversed, "--ignore 20x", true),
      ("15x", Trouble.reversed, "", false),
      ("5x", Trouble.reversed, "", false),
    ] {
      sound.troubled(name, trouble).save(file)
      var lines = "Sensor {name} was set aside: it disagrees with its line in {file}."
      if is_top { lines.add("\n{top_lost}") }
      ignoring = compare_slow("--ignore {name} {options} {four_files}").stdout
      expect ignoring.contains("\nFloors  ") == (options != "--core")

      expected = if is_top and file == "now.csv" { without_floors(ignoring) } else { ignoring }
      expect compare_slow("{options} {four_files}").stdout == with_lines(expected, lines)
    }
  })
}

test "a sensor isn't the top one because another above it was set aside" with scenarios {
  with_tool(() => {
    write_four_sensor_days()
    slow_table(4, 0.7).stuck("20x").troubled("15x", :reversed).save("now.csv")
    reversed = "Sensor 15x was set aside: it disagrees with its line in now.csv."
    stuck = "Sensor 20x was set aside: it is stuck in now.csv."
    expect_set_aside(four_files, ["15x", "20x"], [reversed, stuck, top_lost])
  })
}

// Of five windows, `shared_blanks` leaves three, and would leave four without either channel.
type Failure =
  | stuck_10
  | stuck_15
  | patchy_10
  | shared_blanks
  | broken_15
  | reversed_5
  | reversed_10

fn failed_table(seed: Int, failure: Failure) -> Table {
  day = slow_table(seed, rows: slow_rows / 4 * 5)
  match failure {
    :stuck_10 => day.stuck("10x")
    :stuck_15 => day.stuck("15x")
    :patchy_10 => day.patchy("10x")
    :shared_blanks => day
      .changed("10x", (at, it) => if at == 1051 { "" } else { "{it}" })
      .changed("15x", (at, it) => if at == 3155 { "" } else { "{it}" })
    :broken_15 => day.changed("15x", (_, _) => "broken")
    :reversed_5 => day.troubled("5x", :reversed)
    :reversed_10 => day.troubled("10x", :reversed)
  }
}

test "the same sensors are set aside, for the same reasons, in any order of the files"
    with scenarios {
  set_time_limit(120s)
  first = each(Failure.all)
  with_tool(() => {
    for i, name in ["c", "d", "e", "now"] { slow_table(3 + i).save("{name}.csv") }
    failed_table(1, first).save("a.csv")
    for second in Failure.all[Int(first) + 1..] {
      failed_table(2, second).save("b.csv")
      reports = ["a.csv b.csv c.csv d.csv e.csv", "e.csv b.csv d.csv a.csv c.csv"].map(files => {
        result = compare_slow("--ignore 20x --after now.csv {files}")
        (result.exit_code, result.stdout.cut_text("\nRecording  ").0.replace("b.csv", "a.csv"))
      })

      expect reports[0] == reports[1]
    }
  })
}
