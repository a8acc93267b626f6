// Words the results for people.
import unicode { Align }
import ./channel { Channel }
import ./comparison { Change, Comparison }
import ./floors { Span }
import ./pattern { Pattern }
import ./survey { Survey }

const caution = """
  This report cannot tell whether the building is safe. Serious damage can leave its sway
  unchanged. Only an engineer's inspection can clear it for use.

  """

// Lists one recording's patterns, with a column for each.
pub fn of_survey(survey: Survey) -> Text {
  claim result.ends_with(caution)

  patterns = survey.patterns
  var rows: List<List<Text>> = [
    labeled("Pattern", List.filled_by(patterns.size, i => "{i + 1}")),
    labeled("Frequency (Hz)", patterns.map(pattern => pattern.hz.to_fixed(3))),
    labeled("Damping", patterns.map(pattern => percent(pattern.damping))),
  ]

  for i, channel in survey.channels {
    rows.push(labeled("Shape at {channel}", patterns.map(it => two_places(it.shape[i]))))
  }

  sections = [
    coverage_table([survey]),
    "Sway patterns up to {survey.max_hz.to_fixed(2)} Hz\n" + table_of(rows, patterns.size),
  ]

  with_caution(sections)
}

// The findings come first, for a reader in a hurry.
pub fn of_comparison(compared: Comparison, earlier: [Survey], later: Survey) -> Text {
  claim result.ends_with(caution)

  var sections: List<Text> = [findings(compared), change_table(compared, later.channels)]
  if not compared.spans.is_empty() { sections.push(span_table(compared.spans)) }
  sections.push(coverage_table(earlier + [Survey { ..later, name: "{later.name} (after)" }]))
  if earlier.all(survey => survey.coverage.seconds > 2.0 * later.coverage.seconds) {
    sections.push("The later recording is much shorter than the others, so it may vary more.\n")
  }

  with_caution(sections)
}

fn findings(compared: Comparison) -> Text {
  // The headline is CHANGED just when something is flagged.
  claim result.starts_with("CHANGED")
    == (compared.changes.any(change => not change.flags().is_empty())
      or compared.spans.any(span => span.is_flagged()))

  total = compared.changes.size
  changed = compared.changes.count(change => not change.flags().is_empty())
  unseen = compared.changes.count(change => change.shift is none)
  suspects = compared.flagged_spans()

  var text = if changed > 0 {
    "CHANGED: {changed} of {total} sway patterns moved beyond normal variation.\n"
  } else if not suspects.is_empty() {
    "CHANGED: some floors became more flexible, beyond normal variation.\n"
  } else if unseen == total {
    "INCONCLUSIVE: nothing could be compared.\n"
  } else {
    "No change beyond normal variation was measured. That doesn't rule out damage.\n"
  }

  if unseen > 0 {
    text.add("{unseen} of the {total} usual patterns couldn't be found.\n")
  }

  if not suspects.is_empty() {
    places = Set.of(suspects.map(span => floors_of(span))).keys()
    text.add("Look first at floors {places.join(", then ")}.\n")
  } else if changed > 0 {
    text.add("No floors stand out beyond normal variation, so the change may be anywhere.\n")
    if compared.weak_lead() is some(lead) {
      text.add("As a weak lead, floors {floors_of(lead)} softened most.\n")
    }
  }

  text
}

fn floors_of(span: Span) -> Text { "{span.lower} to {span.upper}" }

fn change_table(compared: Comparison, channels: [Channel]) -> Text {
  var rows: List<List<Text>> = [
    ["Pattern", "Usual Hz", "Normal range", "After", "Change", "Shape change", "Normal to", ""],
  ]

  for i, change in compared.changes {
    label = "{i + 1} ({main_line(change.usual, channels)})"
    verdict = change.flags().map(flag => flag.words).join(", ")
    rows.push(labeled(label, [change.usual.hz.to_fixed(3)] + shift_cells(change) + [verdict]))
  }

  var text = table_of(rows, 6)
  if not compared.unpaired.is_empty() {
    others = compared.unpaired.map(it => it.hz.to_fixed(3)).join(", ")
    text.add("Also found, with no usual pattern to compare: {others} Hz\n")
  }

  text
}

fn shift_cells(change: Change) -> List<Text> {
  shift = change.shift else return ["", "not found", "", "", ""]
  [
    "{shift.hz.low.to_fixed(3)} to {shift.hz.high.to_fixed(3)}",
    shift.hz.later.to_fixed(3),
    signed_percent(shift.hz.later / shift.hz.mean - 1.0),
    percent(shift.shape.later),
    percent(shift.shape.high),
  ]
}

// The line of sensors that has the most of a pattern's movement.
fn main_line(pattern: Pattern, channels: [Channel]) -> Text {
  var shares = Map<Text, F64>()
  for i, channel in channels {
    shares.get_or_insert(channel.line, 0.0) += pattern.shape[i].powi(2)
  }

  (shares.entry_list().max_by(entry => entry.value) else panic("a recording has a channel")).key
}

fn span_table(spans: [Span]) -> Text {
  var rows: List<List<Text>> = [["Floors", "Flexibility against other floors", "Normal to", ""]]
  for span in spans {
    rows.push([
      "{floors_of(span)} ({span.line})",
      signed_percent(span.softening.later.expm1()),
      signed_percent(span.softening.high.expm1()),
      if span.is_flagged() { "SOFTER" } else { "" },
    ])
  }

  table_of(rows, 2)
}

fn with_caution(sections: [Text]) -> Text {
  claim result.ends_with(caution)

  sections.join("\n") + "\n" + caution
}

fn coverage_table(surveys: [Survey]) -> Text {
  var rows: List<List<Text>> = [["Recording", "Minutes used", "Gaps", "Loud or stuck windows"]]
  for survey in surveys {
    used = survey.coverage
    minutes = (used.seconds / 60.0).to_fixed(1)
    rows.push([survey.name, minutes, "{used.gaps}", "{used.skipped_windows}"])
  }

  table_of(rows, 3)
}

fn labeled(label: Str, cells: [Text]) -> List<Text> { ["{label}"] + cells }

// The `numbers` columns after the first are aligned right.
fn table_of(rows: [List<Text>], numbers: Size) -> Text {
  unicode.format_table(rows, [Align.left] + List.filled(numbers, Align.right))
}

fn percent(share: F64) -> Text { "{(100.0 * share).to_fixed(1)}%" }

fn signed_percent(share: F64) -> Text {
  (if share < 0.0 { "-" } else { "+" }) + percent(share.abs())
}

// Adding zero turns -0.00 into 0.00.
fn two_places(number: F64) -> Text { (number.round_to(2) + 0.0).to_fixed(2) }
