// Finds the failed channels in the recordings of a comparison, and sets them aside. The recordings
// are then surveyed just as if those channels had been ignored.
//
// Leaving out a channel changes the windows, and with them what's found in the others. So channels
// go one at a time, as they would if the user took each refusal's advice to ignore one. Those that
// a recording has no column for go first. Each round then takes the first of these that there is:
//
// 1. The advice of the earlier recordings that gave some in the round before.
// 2. The advice of the later recording.
// 3. If the later recording can be used, the advice of any earlier one.
// 4. If a recording is refused all the same, any hidden advice, with the later one's first.
// 5. If none is refused, a channel that disagrees with its line.
//
// A round reads no more recordings than it takes to tell. `fault.foremost` chooses among the
// earlier ones, so their order only decides which file a fault names.
import ./agreement
import ./channel { Channel }
import ./fault { Fault }
import ./input { Input, Inputs, Refusal, Surveys, Unsurveyed }
import ./survey { Hertz }

// What the user asked for. A channel that's `kept` is never set aside.
pub data Choices { ignored: List<Channel>, kept: List<Channel>, max_hz: Hertz? }

// `faults` has one for each channel that was set aside.
pub data Screened { surveys: Surveys, faults: List<Fault> }

// What comes of surveying the recordings without the channels that have failed so far. `advisers`
// has the positions of the earlier recordings that gave advice.
type Round = usable(Surveys) | failed(found: Fault, advisers: List<Size>) | refused(Refusal)

pub fn screen(inputs: Inputs, choices: Choices) -> Screened {
  // A channel that's kept is never set aside.
  claim if succeeds {
    every it in result.faults { not choices.kept.has(it.channel) }
  }

  // No more than half are.
  claim if succeeds {
    2 * result.faults.size
      <= input.channels_in([inputs.later] + inputs.earlier).count(it => not choices.ignored.has(it))
  }

  // The surveys are those that ignoring the channels gives.
  claim if succeeds {
    any input.survey_all(given, left_out, max_hz, _, _) returned surveys {
      identical(given, inputs)
        and identical(max_hz, choices.max_hz)
        and left_out == choices.ignored + result.faults.map(it => it.channel)
        and identical(surveys, result.surveys)
    }
  }

  all = inputs.all()
  channels = input.channels_in(all).filter(it => not choices.ignored.has(it))
  var faults = channels.filter_map(it => missing_column(it, all))
  faults.retain(it => not choices.kept.has(it.channel))
  var advisers = List<Size>()
  loop {
    match next_round(inputs, faults.map(it => it.channel), advisers, choices) {
      :failed(found, positions) => {
        faults.push(found)
        advisers = positions
      }
      _ if 2 * faults.size > channels.size => fail too_many(faults, channels.size)
      :refused(refusal) => fail refusal
      :usable(surveys) => return Screened { surveys, faults }
    }
  }
}

fn next_round(inputs: Inputs, aside: [Channel], advisers: [Size], choices: Choices) -> Round {
  claim if result is :failed(found, _) { not choices.kept.has(found.channel) }

  left_out = choices.ignored + aside
  surveys = input.survey_all(
    inputs,
    left_out,
    choices.max_hz,
    advisers,
    it => has_advice(it, choices),
  ) catch failure {
    return after_refusal(failure, inputs, aside, choices)
  }

  disagreeing = agreement.first_fault(surveys.earlier, surveys.later, choices.kept)
  if disagreeing is some(found) { :failed(found, []) } else { :usable(surveys) }
}

// `failure` has the refusals for one of steps 1 to 3 above.
fn after_refusal(failure: Unsurveyed, inputs: Inputs, aside: [Channel], choices: Choices) -> Round {
  claim result is not :usable(_)
  claim if result is :failed(found, _) { not choices.kept.has(found.channel) }

  (refusals, advisers): (List<Refusal>, List<Size>) = match failure {
    :later(refusal) => ([refusal], [])
    :earlier(by_position) =>
      (by_position.values(), by_position.filter((_, it) => has_advice(it, choices)).keys())
  }

  advice = fault.foremost(refusals.filter_map(it => advice_of(it, choices)))
    else hidden_advice(inputs.later, aside, choices)
    else fault.foremost(inputs.earlier.filter_map(it => hidden_advice(it, aside, choices)))
  if advice is some(found) { :failed(found, advisers) } else { :refused(refusals[0]) }
}

// The fault that the refusal names, unless its channel is kept.
fn advice_of(refusal: Refusal, choices: Choices) -> Fault? {
  found = try refusal.fault
  if choices.kept.has(found.channel) { none } else { found }
}

fn has_advice(refusal: Refusal, choices: Choices) -> Bool {
  advice_of(refusal, choices) is not none
}

// A refusal with no advice may come of a channel that another recording shows to have failed. Or
// all of a recording's sound channels may have gone, so that it names none of the rest. So this
// takes one recording's advice from the start, up to a channel that isn't `aside` yet.
fn hidden_advice(alone: Input, aside: [Channel], choices: Choices) -> Fault? {
  claim if result is some(found) { not choices.kept.has(found.channel) }

  var left_out = copy choices.ignored
  loop {
    found = try advice_of(try alone.refusal(left_out, choices.max_hz), choices)
    if not aside.has(found.channel) { return found }
    left_out.push(found.channel)
  }
}

fn missing_column(channel: Channel, inputs: [Input]) -> Fault? {
  lacking = try inputs.first_where(it => it.is_readable() and not it.channels.has(channel))
  Fault { channel, reason: :no_column, file: lacking.name }
}

fn too_many(faults: [Fault], channels: Size) -> Refusal {
  reasons =
    fault.in_order(faults).map(it => "{it.channel} {fault.words_of(it.reason)} in {it.file}")
  Refusal {
    message: "over half of the {channels} channels would be set aside: {reasons.join(", ")}",
  }
}
