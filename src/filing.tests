import ./made_up { survey_of, toward }
import ./timeline { Period }

// There are few of these, so that ties are common.
type Instant = Int where -10 <= it <= 10
type Length = Int where 1 <= it <= 3

data Slot { first: Instant, length: Length, is_dated: Bool }

fn Slot.instants(self) -> List<Int> { List.filled_by(@length + 1, i => @first + i) }

fn Slot.survey(self, name: Str) -> Survey {
  var survey = Survey { ..survey_of(name, []), is_dated: @is_dated }
  survey.coverage.period = Period { first: @first, last: @first + @length }
  survey
}

// That there's a refusal at the right times is proved. The last slot is the later recording's.
test "a refusal names recordings that are at fault, in the way that it says" (
  slots: [Slot; 3],
  quakes: List<Instant>,
) {
  surveys = List.filled_by(3, i => slots[i].survey("{i}"))
  check_times(surveys[..2], surveys[2], quakes.map(it => Micros(it))) catch misfiled {
    match misfiled {
      :overlap(first, second) => {
        expect first != second and (not quakes.is_empty() or are_dated(slots, [first, second]))
        expect instants_of(slots, first).any(it => instants_of(slots, second).has(it))
      }
      :not_before_quake(name) => {
        expect name != "2" and instants_of(slots, name).any(it => quakes.any(at => it >= at))
      }
      :not_after_quake(name) => {
        expect name == "2" and instants_of(slots, name).any(it => quakes.any(at => it <= at))
      }
      :out_of_order(earlier, later) => {
        expect later == "2" and are_dated(slots, [earlier, later])
        expect instants_of(slots, earlier).all(it => slots[2].instants().all(other => it > other))
      }
      else => panic("check_times only goes by the times")
    }
  }
}

fn slot_of(slots: [Slot], name: Str) -> Slot { slots[name.to_int() else panic("it's a number")] }

fn instants_of(slots: [Slot], name: Str) -> List<Int> { slot_of(slots, name).instants() }

fn are_dated(slots: [Slot], names: [Text]) -> Bool { names.all(it => slot_of(slots, it).is_dated) }

test "earlier recordings with nothing in common are refused for that, even if one is a piece" {
  strangers = List.filled_by(3, i => survey_of("day{i}", [toward(0.0, F64(i + 1))]))
  alike = List.filled_by(3, i => survey_of("day{i}", [toward(0.0, 1.0 + F64(i) / 100.0)]))
  later = survey_of("after", [toward(60.0, 1.0)])
  given = Recordings { earlier: alike, later, suspect_pieces: [Survey { ..alike[0], name: "p1" }] }
  expect baseline_of(given) fails :is_piece("day0", "p1")
  expect baseline_of(Recordings { ..given, earlier: strangers }) fails :no_baseline
}
