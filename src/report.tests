import ./made_up { survey_of }

type Outcome = usual | slower | reshaped | missing | extra

fn report_on(
  earlier: [Survey],
  later: Survey,
  has_core: Bool = false,
  faults: [Fault] = [],
) -> Text {
  given = Recordings { earlier, later }
  of_comparison(comparison.compare(given), given, has_core, faults)
}

fn report_of(
  outcome: Outcome,
  has_core: Bool = false,
  seconds: Size = 1200,
  faults: [Fault] = [],
) -> Text {
  usual = Pattern { hz: 1.0, damping: 0.02, shape: [0.6, 0.8] }
  other = Pattern { hz: 3.0, damping: 0.02, shape: [0.8, -0.6] }
  earlier = List.filled_by(3, day => {
    survey_of("day{day}", [Pattern { ..usual, hz: 0.9995 + 0.0005 * F64(day) }])
  })

  found: List<Pattern> = match outcome {
    :usual => [Pattern { ..usual, hz: 1.005 }]
    :slower => [Pattern { ..usual, hz: 0.9 }]
    :reshaped => [Pattern { ..usual, hz: 0.9, shape: [0.28, 0.96] }]
    :missing => [other]
    :extra => [usual, other]
  }

  later = survey_of("now", found, seconds)
  report_on(earlier, later, has_core, faults)
}

test "a report with damage, in full" { expect report_of(:reshaped) == damage_report }

const damage_report = """
  CHANGED: 1 of 1 sway patterns moved beyond normal variation.
  Look first at floors 5 to 10.
  That assumes no stiff core (see --core), and no damage above the top sensor.

  Pattern  Usual Hz    Normal range  After  Change  Shape change  Normal to
  1 (x)       1.000  0.990 to 1.010  0.900  -10.0%         35.2%       5.0%  SLOWER, NEW SHAPE

  Floors       Flexibility against other floors  Normal to
  5 to 10 (x)                           +464.2%      +5.1%  SOFTER
  0 to 5 (x)                              +0.0%      +5.1%

  Recording    Minutes used  Gaps  Loud or stuck windows
  day0                 20.0     2                      1
  day1                 20.0     2                      1
  day2                 20.0     2                      1
  now (after)          20.0     2                      1

  This report cannot tell whether the building is safe. Serious damage can leave its sway
  unchanged. Only an engineer's inspection can clear it for use.

  """

test "each outcome is put in words" {
  expect report_of(:usual).starts_with("No change beyond normal variation was measured. That does")
  expect report_of(:slower).contains("No floors stand out")
  expect report_of(:missing).starts_with("CHANGED") and report_of(:missing).contains("MISSING")
  expect report_of(:extra).contains("no usual pattern to compare: 3.000 Hz")
}

test "the warning of a short recording is the last line of the findings, and is nowhere else" {
  warning = "The later recording is much shorter than the others, so it may vary more.\n"
  (outcome, has_core) = (each(Outcome.all), each(false, true))
  (usual, short) = (report_of(outcome, has_core, 600), report_of(outcome, has_core, 599))
  expect not usual.contains(warning) and short.count(warning) == 1
  expect short.starts_with("{usual.cut_text("\n\n").0}\n{warning}\n")
}

test "no outcome is worded as an all-clear" {
  report = report_of(each(Outcome.all), each(false, true), each(1200, 400)).replace(assumptions, "")
  body = report.strip_suffix(caution) else panic("the caution is last")
  for word in ["safe", "undamaged", "no damage", "sound", "intact", "clear", "okay", "occupy"] {
    expect not body.lower_ascii().contains(word)
  }
}

test "the reminder of --quake comes before the count of patterns that weren't found" {
  usual = Pattern { hz: 1.0, damping: 0.02, shape: [0.6, 0.8] }
  other = Pattern { hz: 3.0, damping: 0.02, shape: [0.8, -0.6] }
  days = List.filled_by(5, day => {
    found = [Pattern { ..usual, hz: 1.0 + 0.0005 * F64(day) }, other]
    survey_of("day{day}", found.first_items(if day < 3 { 2 } else { 1 }))
  })

  report = report_on(days[..4], days[4])
  expect report.contains("damage.\n{quake_reminder}1 of the 2 usual patterns couldn't be found.\n")
}

// The report if the pattern is now at `hz` and not 1, and one span softened this much.
fn words_for(
  softening: F64,
  is_placed: Bool,
  hz: F64 = 0.9,
  has_core: Bool = false,
  faults: [Fault] = [],
) -> Text {
  usual = Pattern { hz: 1.0, damping: 0.02, shape: [0.6, 0.8] }
  earlier = List.filled_by(3, day => {
    survey_of("day{day}", [Pattern { ..usual, hz: 1.0 + 0.0005 * F64(day) }])
  })

  later = survey_of("now", [Pattern { ..usual, hz }])
  measured = Measure.of([0.0, 0.0, 0.0], softening, 0.05)
  span = Span { line: "x", lower: 5, upper: 10, softening: measured, is_placed }
  given = Recordings { earlier, later }
  of_comparison(Comparison { ..comparison.compare(given), spans: [span] }, given, has_core, faults)
}

test "a span is named only if it's placed, and flagged only if it's also beyond normal" {
  (is_beyond, is_placed) = (each(false, true), each(false, true))
  text = words_for(if is_beyond { 0.2 } else { 0.04 }, is_placed)
  expect text.contains("Look first at floors 5 to 10.\n") == (is_placed and is_beyond)
  expect text.contains("SOFTER") == (is_placed and is_beyond)
  expect text.contains("As a weak lead, floors 5 to 10") == (is_placed and not is_beyond)

  naming = if is_beyond { "floors 5 to 10.\n" } else { "floors 5 to 10 softened most.\n" }
  expect text.contains(naming + assumptions) == is_placed
  expect text.count(assumptions) == Int(is_placed)
}

test "a core keeps the headline, even if only a span is flagged, and no span is named" {
  (softening, is_placed, hz) = (each(0.04, 0.2), each(false, true), each(0.9, 0.999))
  (plain, core) = (words_for(softening, is_placed, hz), words_for(softening, is_placed, hz, true))
  first = plain.lines()[0]
  advice = if hz == 0.9 or (is_placed and softening == 0.2) {
    advice_for(:core)
  } else {
    quake_reminder
  }

  expect core.starts_with("{first}\n{advice}\n") and not core.contains("5 to 10")
}

// The cells of the table row that begins with `label`.
fn cells_of(report: Str, label: Str) -> List<Text> {
  line = report.lines().first_where(it => it.starts_with(label)) else panic("there's such a row")
  line.split_text("  ").map(cell => "{cell.trim()}").filter(cell => not cell.is_empty())
}

fn number_in(cell: Str) -> F64 { cell.trim_suffix("%").to_float() else panic("it's a number") }

// A step of one is far too small for the usual digits to show.
fn near(edge: F64, steps: i8, scale: u8) -> F64 { edge + F64(steps) * 0.1.powi(3 + Int(scale) % 9) }

test "a pattern is flagged just when its printed figure is outside the printed range" (
  is_low: Bool,
  hz: (i8, u8),
  shape: (i8, u8),
) {
  usual = Pattern { hz: 0.1437, damping: 0.02, shape: [0.6, 0.8] }
  earlier = List.filled_by(3, day => {
    survey_of("day{day}", [Pattern { ..usual, hz: usual.hz + 1e-5 * F64(day - 1) }])
  })

  angle = 0.8.atan2(0.6) + near(0.05, shape.0, shape.1).asin()
  edge = usual.hz * if is_low { 0.99 } else { 1.01 }
  found = Pattern { ..usual, hz: near(edge, hz.0 / 4, hz.1), shape: [angle.cos(), angle.sin()] }
  later = survey_of("now", [found])
  report = report_on(earlier, later)

  cells = cells_of(report, "1 (x)")
  (low, some(high)) = cells[2].cut_text(" to ") else panic("it's a range")
  expect report.contains("SLOWER") == (number_in(cells[3]) < number_in(low))
  expect report.contains("FASTER") == (number_in(cells[3]) > number_in(high))
  expect report.contains("NEW SHAPE") == (number_in(cells[5]) > number_in(cells[6]))
}

test "so is a placed span" (steps: i8, scale: u8) {
  text = words_for(near(0.05, steps, scale), true)
  cells = cells_of(text, "5 to 10 (x)")
  expect text.contains("SOFTER") == (number_in(cells[1]) > number_in(cells[2]))
}

// The two lowest patterns of line `moving`, on a day whose weather scales them by `weather`.
fn line_patterns(moving: Size, lines: Size, lowest_hz: F64, weather: F64) -> List<Pattern> {
  [(1.0, [0.6, 0.8]), (3.0, [0.8, -0.6])].map(((times, shape)) => Pattern {
    hz: times * lowest_hz * weather,
    damping: 0.02,
    shape: List.filled_by(2 * lines, i => if i / 2 == moving { shape[i % 2] } else { 0.0 }),
  })
}

// `lapses` says which earlier recordings lack the line too, and `apart` how the lines' frequencies
// differ. Those are what can keep a lost pattern from being flagged.
test "a report says no change only if something was compared in every line" (
  is_lost: [Bool; 3],
  lapses: [[Bool; 3]; 2],
  apart: u8,
) {
  names = ["x", "y", "z"]
  channels = names.flat_map(line => [Channel { floor: 5, line }, Channel { floor: 10, line }])
  days = List.filled_by(6, day => {
    lacks = if day == 5 { is_lost } else { lapses.get(day) else [false; 3] }
    patterns = List.filled_by(3, line => {
      lowest_hz = 1.0 + F64(line * Int(apart)) / 2000.0
      if lacks[line] { [] } else { line_patterns(line, 3, lowest_hz, 1.0 + F64(day) / 1000.0) }
    })

    // A pattern of the day's own keeps two days that lack all the lines apart.
    own = Pattern { ..line_patterns(0, 3, 1.0, 1.0)[0], hz: 10.0 * 2.0.powi(day) }
    Survey { ..survey_of("day{day}", patterns.flatten() + [own]), channels }
  })

  report = report_on(days[..5], days[5])
  expect report.starts_with("No change") == not is_lost.has(true)
  expect (report.lines()[1] + "\n" == quake_reminder) == not is_lost.has(true)
  for i, line in names { expect report.contains("line {line}") == is_lost[i] }
}

fn fault_of(name: Str) -> Fault {
  Fault { channel: Channel.parse(name) else panic("it's one"), reason: :no_column, file: "a.csv" }
}

// 5x and 10x are left. So line x keeps its top sensor, and lines w and y have lost theirs.
const faults_text = """
  Sensor 3w was set aside: it has no column in a.csv.
  Sensor -1x was set aside: it has no column in a.csv.
  Sensor 8x was set aside: it has no column in a.csv.
  Sensor 9y was set aside: it has no column in a.csv.
  Sensor 10y was set aside: it has no column in a.csv.
  Line w has lost its top sensor, so damage near the top may be missed.
  Line y has lost its top sensor, so damage near the top may be missed.
  Damage can break a sensor or look like a fault, so have each one checked.

  """

test "sensors that were set aside end the findings, and turn no change into inconclusive" {
  (outcome, has_core, seconds) = (each(Outcome.all), each(false, true), each(1200, 400))
  faults = ["10y", "8x", "3w", "9y", "-1x"].map(name => fault_of(name))
  end = if seconds == 400 { "\nThe later recording is much shorter" } else { "\n\nPattern " }
  expected = report_of(outcome, has_core, seconds).replace(end, "\n{faults_text}{end[1..]}")
  report = report_of(outcome, has_core, seconds, faults)
  expect report == expected.replace(headline(:unchanged), headline(:incomplete))
  expect report.contains(faults_text) and not report.starts_with("No change")
}

// 5x and 10x are left, so 12x is the top of line x, and any channel of line y may be the top of it.
test "a top sensor that disagrees in any line keeps the headline, and no span is named" {
  (softening, is_placed, hz) = (each(0.04, 0.2), each(false, true), each(0.9, 0.999))
  faults = [fault_of("7x"), Fault { ..fault_of(each("12x", "3y")), reason: :disagrees(:later) }]
  core = words_for(softening, is_placed, hz, true, faults)
  expect words_for(softening, is_placed, hz, false, faults)
    == core.replace(advice_for(:core), advice_for(:top_sensor))
  expect core.starts_with("CHANGED") == core.contains(advice_for(:core))
    and not core.contains("5 to 10")
}
