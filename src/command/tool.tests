// Runs the real main on a simulated machine, with the recordings that many of its tests need.
import server/scenarios { CommandResult, run_command }
import ./csv { Csv, four_sensors, slow_rows, two_sensors }
import ../main
import ../tower { Tower }

pub fn with_tool(scene: fn()) { scenarios.run(main.main, autostart: false, scene) }

// Compares recordings that have a row a second.
pub fn compare_slow(arguments: Str) -> CommandResult {
  run_command("compare --max-hz 0.4 {arguments}")
}

pub fn refused(message: Str) -> CommandResult {
  CommandResult { exit_code: 2, stderr: "sway: {message}\n" }
}

pub fn expect_refusal(command: Str, word: Str) {
  result = run_command(command)
  expect result.exit_code == 2 and result.stdout == "" and result.stderr.contains(word)
}

pub fn findings_of(result: CommandResult) -> List<Text> {
  expect result.exit_code == 0 and result.stderr == ""
  result.stdout.cut_text("\n\n").0.lines().map(line => "{line}")
}

pub const no_change =
  "No change beyond normal variation was measured. That doesn't rule out damage."

pub const assumptions =
  "That assumes no stiff core (see --core), and no damage above the top sensor."

pub const anywhere =
  "Floors can't be singled out in a tower with a stiff core, so the change may be anywhere."

pub fn small_tower() -> Tower { Tower { floors: 6, sensors: [2, 4, 6], lines: [("x", 1.1)] } }

pub fn write_earlier_days(tower: Tower) {
  for day in 1..=5 {
    Csv.of(Tower { ..tower, stiffness: 0.985 + 0.005 * F64(day) }, 10, day).save("{day}.csv")
  }
}

pub const compare_all = "compare --after now.csv 1.csv 2.csv 3.csv 4.csv 5.csv"

// 2027-01-09T02:00:00Z, in seconds.
pub const two_o_clock = 1_799_460_000

// Only early.csv and late.csv are dated, and they share one instant. Only late.csv has damage.
pub fn write_slow_days() {
  for i, name in ["a", "b", "c"] { two_sensors(1 + i).starting_at(5000 * i).save("{name}.csv") }

  two_sensors(4).starting_at(two_o_clock - (slow_rows - 1), is_dated: true).save("early.csv")
  two_sensors(5, 0.5).starting_at(two_o_clock, is_dated: true).save("late.csv")
}

pub fn write_four_sensor_days() {
  for i, name in ["a", "b", "c"] { four_sensors(1 + i).save("{name}.csv") }
}

pub const four_files = "--after now.csv a.csv b.csv c.csv"
