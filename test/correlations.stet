// Writes files of ordinary size, with gaps in them, and compares their correlations with the plain
// version's. It's a script so that the vector code is optimized, as it is in the program.
import error
import io
import random
import ./plain { Plain }
import /src/channel { Channel }
import /src/piece { PieceRows }
import /src/source { Source }

const tolerance = 1e-5

type Gap = lost_row | lost_minute | blank | not_a_number

// Each gap is at a row. The times count from `first_second`. The first `slow_rows` are at half of
// the rate, which misleads the guess about where the windows go.
data Case {
  rate: Size,
  channels: Size,
  max_hz: F64 = 5.0,
  gaps: List<(Int, Gap)> = [],
  first_second: Int = 0,
  slow_rows: Size = 0,
}

fn Case.stride(self) -> Size { Size(Int(F64(@rate) / (2.5 * @max_hz))) }

fn Case.window_rows(self) -> Size { 1051 * @stride() + 1 }

// Each channel has a level of its own, and echoes its neighbor. Every offset changes at each gap,
// so a window that crossed one would be far off. The last column is blank, and is to be ignored.
fn Case.csv(self, edit rng: random.Rng) -> Text {
  var names: List<Text> = List.filled_by(@channels, i => "{1 + i / 3}{"xyz"[i % 3..][..1]}")
  rng.shuffle(edit names)
  var csv = "time,{names.join(",")},0broken\n", ticks = 0
  var offsets = List.filled(@channels, 0.0), noise = List<F64>()
  for row in 0..(4 + @gaps.size) * @window_rows() + @slow_rows + 100 {
    gap = @gaps.first_where(it => it.0 == row)?.1
    if gap is not none { offsets = offsets.map(_ => 18.0 * rng.float() - 9.0) }
    ticks += match gap {
      some(:lost_row) => 2
      some(:lost_minute) => 60 * @rate
      else => if row < @slow_rows { 2 } else { 1 }
    }

    csv.add((F64(@first_second) + F64(ticks) / F64(@rate)).to_fixed(3))
    victim = rng.below(@channels)
    for i, offset in offsets {
      echo = noise.get(noise.size - 3 * @stride() * @channels - 1) else 0.0
      noise.push(rng.normal() + 0.7 * echo)
      csv.add(match gap {
        some(:blank) if i == victim => ","
        some(:not_a_number) if i == victim => ",NaN"
        else => ",{(offset + 0.1.powi(1 + i % 3) * noise[noise.size - 1]).to_fixed(4)}"
      })
    }

    csv.add(",\n")
  }

  csv
}

// Reads the file in order, and then in portions of one window each.
fn Case.check(self, edit rng: random.Rng) {
  csv = @csv(edit rng)
  io.save("case.csv", csv, durable: false)
  rows = PieceRows.open("case", "case.csv", [Channel { floor: 0, line: "broken" }])
  file = Source.new("case", [rows], @max_hz)
  expected = Plain.of(csv, file.layout.channels.map(it => "{it}"), @stride())

  portions = List.filled_by(file.portion_count(1), i => file.portion(i, 1))
  is_even = 1000 % @rate == 0 and @slow_rows == 0 and @gaps.all(it => it.0 > @window_rows())
  if is_even and not (portions[0] is some(first) and first.can_be_followed()) {
    fail error.other("{self} isn't read in portions")
  }

  found = file.correlations_from([])
  if file.correlations_from(portions) != found { fail error.other("{self} differs in portions") }

  worst = expected.worst_error((early, late, lag) => {
    found.at(early, late, lag) * found.scales[early] * found.scales[late]
  })

  if found.coverage.windows != expected.windows[0].size or worst > tolerance {
    fail error.other("{self} has {found.coverage.windows} windows, and is off by {worst}")
  }
}

// Most gaps are within a sample of where a window, and so a portion, would begin.
fn drawn_case(edit rng: random.Rng) -> Case {
  var case = Case {
    rate: [50, 64, 100, 125, 128, 200][rng.below(6)],
    channels: 1 + rng.below(4),
    max_hz: [5.0, 4.0, 2.5][rng.below(3)],
  }

  for _ in 0..rng.below(4) {
    near = [-1, 0, 1, -case.stride(), case.stride(), rng.below(case.window_rows())][rng.below(6)]
    case.gaps.push(((1 + rng.below(4)) * case.window_rows() + near, Gap.all[rng.below(4)]))
  }

  case
}

fn main() {
  var rng = random.new(1)
  var cases: List<Case> = [
    Case { rate: 200, channels: 60, gaps: [(40_000, :blank)] },
    Case { rate: 100, channels: 47, gaps: [(2 * 8409, :lost_row)] },
    Case { rate: 50, channels: 31, max_hz: 2.0 },
    Case { rate: 128, channels: 16, gaps: [(9000, :lost_minute)], first_second: 1_799_460_000 },
    Case { rate: 200, channels: 14, max_hz: 1.0 },
    Case { rate: 100, channels: 5, gaps: [(20_001, :not_a_number)], slow_rows: 2000 },
  ]

  for _ in 0..40 { cases.push(drawn_case(edit rng)) }
  for case in cases { case.check(edit rng) }
}
