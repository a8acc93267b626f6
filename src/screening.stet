// Finds the failed channels in the recordings of a comparison, and sets them aside. The recordings
// are then surveyed just as if those channels had been ignored.
//
// Leaving out a channel changes the windows, and with them what's found in the others. So channels
// go one at a time, as they would if the user took each refusal's advice to ignore one. Those that
// a recording has no column for go first. Each round then takes the first of these that there is:
//
// 1. The advice of the later recording.
// 2. If that recording can be used, the advice of the earlier ones, for as long as they give any.
// 3. If a recording is refused all the same, any hidden advice, with the later one's first.
// 4. If none is refused, a channel that disagrees with its line.
//
// `fault.foremost` chooses among the earlier recordings, so their order only decides which file a
// fault names.
import ./agreement
import ./channel { Channel }
import ./fault { Fault, Side }
import ./input { Input, Inputs, Refusal, Refused, Surveys }
import ./survey { Hertz }

// What the user asked for. A channel that's `kept` is never set aside.
pub data Choices { ignored: List<Channel>, kept: List<Channel>, max_hz: Hertz? }

// `faults` has one for each channel that was set aside.
pub data Screened { surveys: Surveys, faults: List<Fault> }

// What comes of surveying the recordings without the channels that have failed so far.
type Round = usable(Surveys) | failed(List<Fault>) | refused(Refusal)

pub fn screen(inputs: Inputs, choices: Choices) -> Screened {
  // A channel that's kept is never set aside.
  claim if succeeds {
    every it in result.faults { not choices.kept.has(it.channel) }
  }

  // No more than half are.
  claim if succeeds {
    2 * result.faults.size
      <= input.channels_in(inputs.all()).count(it => not choices.ignored.has(it))
  }

  // The surveys are those that ignoring the channels gives.
  claim if succeeds {
    any input.survey_all(given, left_out, max_hz) returned surveys {
      identical(given, inputs)
        and identical(max_hz, choices.max_hz)
        and left_out == choices.ignored + result.faults.map(it => it.channel)
        and identical(surveys, result.surveys)
    }
  }

  channels = input.channels_in(inputs.all()).filter(it => not choices.ignored.has(it))
  var faults = channels.filter_map(it => missing_column(it, inputs))
  faults.retain(it => not choices.kept.has(it.channel))
  loop {
    invariant every it in faults { not choices.kept.has(it.channel) }

    match next_round(inputs, faults.map(it => it.channel), choices) {
      :failed(found) => faults.append(found)
      _ if 2 * faults.size > channels.size => fail too_many(faults, channels.size)
      :refused(refusal) => fail refusal
      :usable(surveys) => return Screened { surveys, faults }
    }
  }
}

fn next_round(inputs: Inputs, aside: [Channel], choices: Choices) -> Round {
  claim if result is :failed(found) {
    every it in found { not choices.kept.has(it.channel) }
  }

  surveys = input.survey_all(inputs, choices.ignored + aside, choices.max_hz) catch failure {
    // The next round reads the later recording first anyway, so that needn't be done here too.
    advised = take_advice(failure.refused, failure.side, aside, choices, it => it.side == :later)
    if not advised.is_empty() { return :failed(advised) }

    hidden = hidden_advice([inputs.later], :later, aside, choices)
      else hidden_advice(inputs.earlier, :earlier, aside, choices)
    if hidden is some(found) { return :failed([found]) }
    return :refused(failure.refused[0].refusal)
  }

  disagreeing = agreement.first_fault(surveys.earlier, surveys.later, choices.kept)
  if disagreeing is some(found) { :failed([found]) } else { :usable(surveys) }
}

// The recordings were `refused` with the channels in `aside` left out. Takes the foremost of their
// advice, and reads again those that gave any, until there's no more or a fault `is_last`.
fn take_advice(
  take refused: List<Refused>,
  side: Side,
  aside: [Channel],
  choices: Choices,
  is_last: fn(Fault) -> Bool,
) -> List<Fault> {
  claim every it in result { not choices.kept.has(it.channel) }

  var faults = List<Fault>(), left_out = choices.ignored + aside
  loop {
    next = fault.foremost(refused.filter_map(it => advice_of(it, side, choices))) else return faults
    faults.push(next)
    if is_last(next) { return faults }

    left_out.push(next.channel)
    advisers = refused.filter(it => advice_of(it, side, choices) is not none).map(it => it.input)
    refused = input.refused_of(advisers, left_out, choices.max_hz)
  }
}

// A refusal with no advice may come of a channel that another recording shows to have failed. Or
// all of a recording's sound channels may have gone, so that it names none of the rest. So each
// recording's advice is taken by itself and from the start, up to a channel that isn't `aside` yet.
fn hidden_advice(inputs: [Input], side: Side, aside: [Channel], choices: Choices) -> Fault? {
  claim if result is some(found) { not choices.kept.has(found.channel) }

  found = input.refused_of(inputs, choices.ignored, choices.max_hz).filter_map(refused => {
    advised = take_advice([refused], side, [], choices, it => not aside.has(it.channel))
    copy advised.first_where(it => not aside.has(it.channel))
  })

  fault.foremost(found)
}

// The fault that the refusal names, unless its channel is kept.
fn advice_of(refused: Refused, side: Side, choices: Choices) -> Fault? {
  file = refused.input.name
  found = match try refused.unusable {
    :stuck(channel) => Fault { channel, reason: :stuck, file, side }
    :patchy(channel) => Fault { channel, reason: :patchy, file, side }
    else => return none
  }

  if choices.kept.has(found.channel) { none } else { found }
}

fn missing_column(channel: Channel, inputs: Inputs) -> Fault? {
  if inputs.later.lacks(channel) {
    return Fault { channel, reason: :no_column, file: inputs.later.name, side: :later }
  }

  lacking = try inputs.earlier.first_where(it => it.lacks(channel))
  Fault { channel, reason: :no_column, file: lacking.name, side: :earlier }
}

fn too_many(faults: [Fault], channels: Size) -> Refusal {
  reasons = fault.in_order(faults).map(it => "{it.channel} {it.reason.words} in {it.file}")
  Refusal {
    message: "over half of the {channels} channels would be set aside: {reasons.join(", ")}",
  }
}
