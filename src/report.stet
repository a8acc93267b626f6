// Words the results for people.
import unicode { Align }
import ./survey { Survey }

const caution = """
  This report cannot tell whether the building is safe. Serious damage can leave its sway
  unchanged. Only an engineer's inspection can clear it for use.

  """

// Lists one recording's patterns, with a column for each.
pub fn of_survey(survey: Survey) -> Text {
  claim result.ends_with(caution)

  patterns = survey.patterns
  var rows: List<List<Text>> = [
    labeled("Pattern", List.filled_by(patterns.size, i => "{i + 1}")),
    labeled("Frequency (Hz)", patterns.map(pattern => pattern.hz.to_fixed(3))),
    labeled("Damping", patterns.map(pattern => percent(pattern.damping))),
  ]

  for i, channel in survey.channels {
    rows.push(labeled("Shape at {channel}", patterns.map(it => two_places(it.shape[i]))))
  }

  sections = [
    coverage_table([survey]),
    "Sway patterns up to {survey.max_hz.to_fixed(2)} Hz\n" + table_of(rows, patterns.size),
  ]

  with_caution(sections)
}

fn with_caution(sections: [Text]) -> Text {
  claim result.ends_with(caution)

  sections.join("\n") + "\n" + caution
}

fn coverage_table(surveys: [Survey]) -> Text {
  var rows: List<List<Text>> = [["Recording", "Minutes used", "Gaps", "Loud or stuck windows"]]
  for survey in surveys {
    used = survey.coverage
    minutes = (used.seconds / 60.0).to_fixed(1)
    rows.push([survey.name, minutes, "{used.gaps}", "{used.skipped_windows}"])
  }

  table_of(rows, 3)
}

fn labeled(label: Str, cells: [Text]) -> List<Text> { ["{label}"] + cells }

// The `numbers` columns after the first are aligned right.
fn table_of(rows: [List<Text>], numbers: Size) -> Text {
  unicode.format_table(rows, [Align.left] + List.filled(numbers, Align.right))
}

fn percent(share: F64) -> Text { "{(100.0 * share).to_fixed(1)}%" }

// Adding zero turns -0.00 into 0.00.
fn two_places(number: F64) -> Text { (number.round_to(2) + 0.0).to_fixed(2) }
