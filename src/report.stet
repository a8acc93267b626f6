// Words the results for people.
import unicode { Align }
import ./change { Change, Shift }
import ./channel { Channel }
import ./comparison { Comparison }
import ./fault { Fault }
import ./filing { Recordings }
import ./floors { Span }
import ./measure { Measure }
import ./pattern { Pattern }
import ./survey { Survey }

const caution = """
  This report cannot tell whether the building is safe. Serious damage can leave its sway
  unchanged. Only an engineer's inspection can clear it for use.

  """

const quake_reminder =
  "Give --quake to check that each recording is on the right side of the earthquake.\n"

const assumptions = "That assumes no stiff core (see --core), and no damage above the top sensor.\n"

const sensor_advice = "Damage can break a sensor or look like a fault, so have each one checked.\n"

// This is more than an F64 has, for a figure of any usual size.
const max_places = 30

type Places = Int where 0 <= it <= max_places

// What a comparison comes to. It's `incomplete` if nothing changed, but a sensor was set aside.
type Verdict =
  | patterns_changed(count: Size, total: Size)
  | floors_changed
  | nothing_compared
  | line_lost
  | incomplete
  | unchanged

// Why no floors may be named. The model of floors doesn't fit a tower with a core. And if a top
// sensor disagrees, damage above those that are left would be blamed on lower floors.
type Objection = core | top_sensor

// Lists one recording's patterns, with a column for each.
pub fn of_survey(survey: Survey) -> Text {
  claim result.ends_with(caution)

  patterns = survey.patterns
  var rows: List<List<Text>> = [
    labeled("Pattern", List.filled_by(patterns.size, i => "{i + 1}")),
    labeled("Frequency (Hz)", patterns.map(pattern => pattern.hz.to_fixed(3))),
    labeled("Damping", patterns.map(pattern => percent(pattern.damping))),
  ]

  for i, channel in survey.channels {
    rows.push(labeled("Shape at {channel}", patterns.map(it => two_places(it.shape[i]))))
  }

  sections = [
    coverage_table([survey]),
    "Sway patterns up to {survey.max_hz.to_fixed(2)} Hz\n" + table_of(rows, patterns.size),
  ]

  with_caution(sections)
}

// The findings come first, for a reader in a hurry. If no floors may be named, the spans still
// count toward the headline, but aren't shown. `faults` has the channels that were set aside.
pub fn of_comparison(
  compared: Comparison,
  given: Recordings,
  has_core: Bool = false,
  faults: [Fault] = [],
) -> Text {
  // No report uses a misfiled recording.
  proved require given.are_well_filed()

  // No figure comes from a channel that was set aside.
  require faults.all(it => not given.later.channels.has(it.channel))

  claim result.ends_with(caution)

  // The headline is CHANGED just when something is flagged, with a core or without.
  claim result.starts_with("CHANGED") == has_flag(compared)

  // A report with a sensor set aside names it, and never begins with "No change".
  claim every it in faults { result.contains(sensor_line(it)) }
  claim if not faults.is_empty() { not result.starts_with("No change") }

  // With a core, no span's floors are put in words.
  claim if has_core { floors_of never called }

  // Nor are they if a sensor disagrees in the later recording, and there's none above it.
  claim every it in faults {
    if it.reason == :disagrees(:later)
        and every other in given.later.channels { not other.is_above(it.channel) }
        and every other in faults { not other.channel.is_above(it.channel) } {
      floors_of never called
    }
  }

  Recordings { earlier, later, quakes, .. } = given
  tops = fault.in_top_sensors(faults, later.channels)
  (verdict, objection) = (verdict_of(compared, faults), objection_to_floors(has_core, tops))
  var opening = headline(verdict)
  if verdict is :incomplete | :unchanged and quakes.is_empty() { opening.add(quake_reminder) }
  opening.add(not_compared(compared))
  if verdict.is_change() {
    opening.add(if objection is some(it) { advice_for(it) } else { where_to_look(compared) })
  }

  opening.add(set_aside(faults, tops))
  if earlier.all(survey => survey.coverage.seconds > 2.0 * later.coverage.seconds) {
    opening.add("The later recording is much shorter than the others, so it may vary more.\n")
  }

  var sections: List<Text> = [opening, change_table(compared, later.channels)]
  if objection is none and not compared.spans.is_empty() {
    sections.push(span_table(compared.spans))
  }

  sections.push(coverage_table(earlier + [Survey { ..later, name: "{later.name} (after)" }]))
  with_caution(sections)
}

spec fn has_flag(compared: Comparison) -> Bool {
  compared.changes.any(change => not change.flags().is_empty())
    or compared.spans.any(span => span.is_flagged())
}

fn verdict_of(compared: Comparison, faults: [Fault]) -> Verdict {
  claim result.is_change() == has_flag(compared)
  claim if not faults.is_empty() { result != :unchanged }

  changed = compared.changes.count(change => not change.flags().is_empty())
  if changed > 0 { return :patterns_changed(changed, compared.changes.size) }
  if not compared.flagged_spans().is_empty() { return :floors_changed }
  if compared.changes.all(change => change.shift is none) { return :nothing_compared }
  if not compared.lost_lines.is_empty() { return :line_lost }
  if faults.is_empty() { :unchanged } else { :incomplete }
}

fn Verdict.is_change(self) -> Bool { self is :patterns_changed(_, _) | :floors_changed }

fn headline(verdict: Verdict) -> Text {
  claim result.starts_with("CHANGED") == verdict.is_change()
  claim verdict.is_change()
    or result.starts_with(if verdict == :unchanged { "No change" } else { "INCONCLUSIVE" })

  match verdict {
    :patterns_changed(count, total) => {
      "CHANGED: {count} of {total} sway patterns moved beyond normal variation.\n"
    }
    :floors_changed => "CHANGED: some floors became more flexible, beyond normal variation.\n"
    :nothing_compared => "INCONCLUSIVE: nothing could be compared.\n"
    :line_lost => "INCONCLUSIVE: only some of the tower's sway could be compared.\n"
    :incomplete => "INCONCLUSIVE: no change was measured, but not every sensor could be used.\n"
    :unchanged => "No change beyond normal variation was measured. That doesn't rule out damage.\n"
  }
}

fn not_compared(compared: Comparison) -> Text {
  var text = ""
  unseen = compared.changes.count(change => change.shift is none)
  if unseen > 0 {
    text.add("{unseen} of the {compared.changes.size} usual patterns couldn't be found.\n")
  }

  for line in compared.lost_lines {
    text.add("None of the usual sway was found in line {line}. Its sensors may have failed.\n")
  }

  text
}

// `tops` has the faults of the top sensors.
fn objection_to_floors(has_core: Bool, tops: [Fault]) -> Objection? {
  if has_core { return :core }
  if tops.any(it => it.reason == :disagrees(:later)) { :top_sensor } else { none }
}

fn advice_for(objection: Objection) -> Text {
  match objection {
    :core => {
      "Floors can't be singled out in a tower with a stiff core, so the change may be anywhere.\n"
    }
    :top_sensor => {
      "No floors are singled out, as a top sensor disagrees. "
        + "Heavy damage just below it can do that.\n"
    }
  }
}

fn where_to_look(compared: Comparison) -> Text {
  places = Set.of(compared.flagged_spans().map(span => floors_of(span))).keys()
  if not places.is_empty() {
    return "Look first at floors {places.join(", then ")}.\n{assumptions}"
  }

  var text = "No floors stand out beyond normal variation, so the change may be anywhere.\n"
  if compared.weak_lead() is some(lead) {
    text.add("As a weak lead, floors {floors_of(lead)} softened most.\n{assumptions}")
  }

  text
}

fn set_aside(faults: [Fault], tops: [Fault]) -> Text {
  claim every it in faults { result.contains(sensor_line(it)) }

  if faults.is_empty() { return "" }

  ordered = fault.in_order(faults)
  var text = ""
  for done, next in ordered {
    invariant every it in ordered[..done] { text.contains(sensor_line(it)) }

    text.add(sensor_line(next))
  }

  for top in tops {
    invariant every it in faults { text.contains(sensor_line(it)) }

    line = top.channel.line
    text.add("Line {line} has lost its top sensor, so damage near the top may be missed.\n")
  }

  text + sensor_advice
}

fn sensor_line(it: Fault) -> Text {
  "Sensor {it.channel} was set aside: it {fault.words_of(it.reason)} in {it.file}.\n"
}

fn floors_of(span: Span) -> Text { "{span.lower} to {span.upper}" }

fn change_table(compared: Comparison, channels: [Channel]) -> Text {
  var rows: List<List<Text>> = [
    ["Pattern", "Usual Hz", "Normal range", "After", "Change", "Shape change", "Normal to", ""],
  ]

  for i, change in compared.changes {
    label = "{i + 1} ({main_line(change.usual, channels)})"
    verdict = change.flags().map(flag => flag.words).join(", ")
    rows.push(labeled(label, [change.usual.hz.to_fixed(3)] + shift_cells(change) + [verdict]))
  }

  var text = table_of(rows, 6)
  if not compared.unpaired.is_empty() {
    others = compared.unpaired.map(it => it.hz.to_fixed(3)).join(", ")
    text.add("Also found, with no usual pattern to compare: {others} Hz\n")
  }

  text
}

fn shift_cells(change: Change) -> List<Text> {
  // These are the values and the normal ranges that the flags are decided by.
  claim if change.shift is some(Shift { hz, shape }) {
    result.size == 5
      and result[0] == range_of(hz, hz_places(hz))
      and result[1] == hz.later.to_fixed(hz_places(hz))
      and result[3] == percent(shape.later, percent_places(shape.later, shape.high))
      and result[4] == percent(shape.high, percent_places(shape.later, shape.high))
  }

  Shift { hz, shape } = change.shift else return ["", "not found", "", "", ""]
  places = percent_places(shape.later, shape.high)
  [
    range_of(hz, hz_places(hz)),
    hz.later.to_fixed(hz_places(hz)),
    signed_percent(hz.later / hz.mean - 1.0),
    percent(shape.later, places),
    percent(shape.high, places),
  ]
}

fn range_of(hz: Measure, places: Places) -> Text {
  "{hz.low.to_fixed(places)} to {hz.high.to_fixed(places)}"
}

fn hz_places(hz: Measure) -> Places {
  if hz.has_fallen() {
    places_to_show(hz.low, hz.later, 3)
  } else {
    places_to_show(hz.later, hz.high, 3)
  }
}

fn percent_places(later: F64, high: F64) -> Places {
  places_to_show(100.0 * later, 100.0 * high, 1)
}

// A flagged value mustn't be rounded onto the edge of its normal range. So if `number` is above
// `limit`, they get as many places as it takes to show that.
fn places_to_show(number: F64, limit: F64, usual: Places) -> Places {
  claim if number > limit and result < max_places {
    number.to_fixed(result) != limit.to_fixed(result)
  }

  var places = usual
  while number > limit
      and places < max_places
      and number.to_fixed(places) == limit.to_fixed(places) {
    places += 1
  }

  places
}

// The line of sensors that has the most of a pattern's movement.
fn main_line(pattern: Pattern, channels: [Channel]) -> Text {
  lines = channel.lines_of(channels)
  lines.max_by(line => pattern.share_in(line, channels)) else panic("a recording has a channel")
}

fn span_table(spans: [Span]) -> Text {
  var rows: List<List<Text>> = [["Floors", "Flexibility against other floors", "Normal to", ""]]
  for span in spans { rows.push(span_cells(span)) }
  table_of(rows, 2)
}

fn span_cells(span: Span) -> List<Text> {
  // It's marked just when it's placed, and above the limit that the row shows.
  claim result.size == 4
    and (result[3] == "SOFTER") == (span.is_placed and span.softening.later > span.softening.high)
    and any places in 1..=max_places {
      result[1] == signed_percent(span.softening.later.expm1(), places)
        and result[2] == signed_percent(span.softening.high.expm1(), places)
    }

  (later, high) = (span.softening.later.expm1(), span.softening.high.expm1())
  places = percent_places(later, high)
  [
    "{floors_of(span)} ({span.line})",
    signed_percent(later, places),
    signed_percent(high, places),
    if span.is_flagged() { "SOFTER" } else { "" },
  ]
}

fn with_caution(sections: [Text]) -> Text {
  claim result.ends_with(caution)

  sections.join("\n") + "\n" + caution
}

fn coverage_table(surveys: [Survey]) -> Text {
  var rows: List<List<Text>> = [["Recording", "Minutes used", "Gaps", "Loud or stuck windows"]]
  for survey in surveys {
    used = survey.coverage
    minutes = (used.seconds / 60.0).to_fixed(1)
    rows.push([survey.name, minutes, "{used.gaps}", "{used.skipped_windows}"])
  }

  table_of(rows, 3)
}

fn labeled(label: Str, cells: [Text]) -> List<Text> { ["{label}"] + cells }

// The `numbers` columns after the first are aligned right.
fn table_of(rows: [List<Text>], numbers: Size) -> Text {
  unicode.format_table(rows, [Align.left] + List.filled(numbers, Align.right))
}

fn percent(share: F64, places: Places = 1) -> Text { "{(100.0 * share).to_fixed(places)}%" }

fn signed_percent(share: F64, places: Places = 1) -> Text {
  (if share < 0.0 { "-" } else { "+" }) + percent(share.abs(), places)
}

// Adding zero turns -0.00 into 0.00.
fn two_places(number: F64) -> Text { (number.round_to(2) + 0.0).to_fixed(2) }
