// What a comparison finds, and which floors it names.
import random
import server/scenarios { run_command }
import ./csv { Csv, two_sensors }
import ./tool {
  anywhere, assumptions, compare_all, compare_slow, findings_of, no_change, refused, small_tower,
  with_tool, write_earlier_days, write_slow_days,
}
import ../tower { Tower }

test "compare points to the damaged floors, and flags nothing on an ordinary day" with scenarios {
  set_time_limit(120s)
  with_tool(() => {
    write_earlier_days(small_tower())

    Csv.of(Tower { ..small_tower(), damage: [(3, 0.5)] }, 10, 6).save("now.csv")
    damaged = run_command(compare_all)
    expect damaged.exit_code == 0 and damaged.stdout.starts_with("CHANGED")
    expect damaged.stdout.contains("Look first at floors 2 to 4.\n")

    Csv.of(small_tower(), 10, 7).save("now.csv")
    ordinary = run_command(compare_all)
    expect ordinary.exit_code == 0 and ordinary.stdout.starts_with("No change beyond normal")

    expect run_command("compare --after now.csv 1.csv 2.csv")
      == refused("it takes 3 earlier recordings to know the normal variation")
    expect run_command("compare --after 2.csv 1.csv 2.csv 3.csv")
      == refused("2.csv and 2.csv are the same recording")
  })
}

test "an ordinary day that's recorded at a lower rate isn't flagged" with scenarios {
  set_time_limit(120s)
  with_tool(() => {
    tower = Tower { floors: 20, sensors: [4, 8, 12, 16, 20], lines: [("x", 0.42), ("y", 0.51)] }
    write_earlier_days(tower)
    Csv.of(Tower { ..tower, rate: 24 }, 10, 6).save("now.csv")
    expect run_command(compare_all).stdout.starts_with("No change beyond normal")
  })
}

test "a square tower whose y sensors only hiss isn't reported as unchanged" with scenarios {
  set_time_limit(120s)
  with_tool(() => {
    tower = Tower { ..small_tower(), lines: [("x", 1.1), ("y", 1.1)] }
    write_earlier_days(tower)

    var rng = random.new(1), day = Csv.of(tower, 10, 6)
    for name in ["2y", "4y", "6y"] { day = day.changed(name, (_, _) => "{rng.below(1000)}") }
    day.save("now.csv")
    report = run_command(compare_all).stdout
    expect report.starts_with("INCONCLUSIVE") and report.contains("line y")
  })
}

test "no change comes with a reminder of --quake, unless that was given" with scenarios {
  with_tool(() => {
    write_slow_days()
    files = "--after early.csv a.csv b.csv c.csv"
    expect findings_of(compare_slow("--quake 20000 {files}")) == [no_change]
    expect findings_of(compare_slow(files)) == [
      no_change,
      "Give --quake to check that each recording is on the right side of the earthquake.",
    ]
  })
}

test "floors are named along with what that assumes, and not at all with --core" with scenarios {
  with_tool(() => {
    write_slow_days()
    files = "--after late.csv a.csv b.csv c.csv"
    headline = "CHANGED: 3 of 3 sway patterns moved beyond normal variation."
    expect findings_of(compare_slow("--quake 2027-01-09T01:59:59Z {files}"))
      == [headline, "Look first at floors 0 to 10.", assumptions]
    expect findings_of(compare_slow("--core {files}")) == [headline, anywhere]
  })
}

// The slow tower's spans are 0 to 10 and 10 to 20, and no other figures in a report read so.
fn names_floors(text: Str) -> Bool { text.contains(" to 10") or text.contains(" to 20") }

test "whatever is found, --core takes out the floors and nothing else" with scenarios {
  set_time_limit(120s)
  kept = each(1.0, 0.9, 0.8, 0.5, 0.1)
  with_tool(() => {
    write_slow_days()
    two_sensors(6, kept).starting_at(20_000).save("now.csv")
    files = "--after now.csv a.csv b.csv c.csv"
    (plain, core) = (compare_slow(files), compare_slow("--core {files}"))

    lines = findings_of(plain)
    for i, line in lines {
      expect names_floors(line) == (lines.get(i + 1) == assumptions)
    }

    var expected = lines.filter(line => not names_floors(line) and line != assumptions)
    expected.retain(line => not line.starts_with("No floors stand out"))
    if lines[0].starts_with("CHANGED") { expected.push(anywhere) }
    expect findings_of(core) == expected and not names_floors(core.stdout)

    tables = plain.stdout.split_text("\n\n").filter(it => not it.starts_with("Floors"))
    expect core.stdout.split_text("\n\n").list()[1..] == tables[1..]
  })
}
