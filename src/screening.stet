// Finds the failed channels in the recordings of a comparison, and sets them aside. The recordings
// are then surveyed just as if those channels had been ignored.
import ./agreement
import ./channel { Channel }
import ./fault { Fault }
import ./input { Input, Refusal }
import ./survey { Hertz, Survey }

// What the user asked for. A channel that's `kept` is never set aside.
pub data Choices { ignored: List<Channel>, kept: List<Channel>, max_hz: Hertz? }

// `faults` has one for each channel that was set aside.
pub data Screened { surveys: List<Survey>, faults: List<Fault> }

// What comes of surveying the recordings without the channels that have failed so far.
type Round = usable(List<Survey>) | failed(List<Fault>) | refused(Refusal)

// Leaving out a channel changes the windows, and with them what's found in the others. So channels
// go one at a time, as they would if the user took each refusal's advice. The later recording
// is the first of `inputs`, and the order of the others only decides which file a fault names.
pub fn screen(inputs: [Input], choices: Choices) -> Screened {
  // A channel that's kept is never set aside.
  claim if succeeds {
    every it in result.faults { not choices.kept.has(it.channel) }
  }

  // No more than half are.
  claim if succeeds {
    2 * result.faults.size <= input.channels_in(inputs).count(it => not choices.ignored.has(it))
  }

  // The surveys are those that ignoring the channels gives.
  claim if succeeds {
    any input.survey_all(given, left_out, max_hz) returned surveys {
      identical(given, inputs)
        and identical(max_hz, choices.max_hz)
        and left_out == choices.ignored + result.faults.map(it => it.channel)
        and identical(surveys, result.surveys)
    }
  }

  channels = input.channels_in(inputs).filter(it => not choices.ignored.has(it))
  var faults = channels.filter_map(it => missing_column(it, inputs))
  faults.retain(it => not choices.kept.has(it.channel))
  loop {
    invariant every it in faults { not choices.kept.has(it.channel) }

    match next_round(inputs, faults.map(it => it.channel), choices) {
      :failed(found) => faults.append(found)
      _ if 2 * faults.size > channels.size => fail too_many(faults, channels.size)
      :refused(refusal) => fail refusal
      :usable(surveys) => return Screened { surveys, faults }
    }
  }
}

fn next_round(inputs: [Input], aside: [Channel], choices: Choices) -> Round {
  claim if result is :failed(found) {
    every it in found { not choices.kept.has(it.channel) }
  }

  surveys = input.survey_all(inputs, choices.ignored + aside, choices.max_hz) catch refusal {
    if refusal.position > 0 {
      found = all_advice(inputs[refusal.position..], aside, choices)
      if not found.is_empty() { return :failed(found) }
    } else if advice_of(refusal, choices) is some(found) {
      return :failed([found])
    }

    // The file's trouble may be in a channel that another file shows to have failed. Or all of its
    // sound channels may have gone, so that it names none of the rest.
    for group in [inputs[..1], inputs[1..]] {
      own = group.chunks(1).filter_map(one => own_fault(one, aside, choices))
      if fault.foremost(own) is some(found) { return :failed([found]) }
    }

    return :refused(refusal)
  }

  if agreement.first_fault(surveys, choices.kept) is some(found) { return :failed([found]) }
  :usable(surveys)
}

// Takes the foremost advice that any of the files is refused with, again and again. Only the files
// that still have some are read again.
fn all_advice(files: [Input], aside: [Channel], choices: Choices) -> List<Fault> {
  claim every it in result { not choices.kept.has(it.channel) }

  var faults = List<Fault>(), left_out = choices.ignored + aside, refused = copy files
  loop {
    var advice = List<Fault>(), rest = replace(edit refused, [])
    while refusal_of(rest, left_out, choices) is some(refusal) {
      if advice_of(refusal, choices) is some(found) {
        advice.push(found)
        refused.push(rest[refusal.position])
      }

      rest.remove_range(0, refusal.position + 1)
    }

    next = fault.foremost(advice) else return faults
    left_out.push(next.channel)
    faults.push(next)
  }
}

fn refusal_of(files: [Input], left_out: [Channel], choices: Choices) -> Refusal? {
  _ = input.survey_all(files, left_out, choices.max_hz) catch refusal { return refusal }
  none
}

// The fault that the refusal names, unless its channel is kept.
fn advice_of(refusal: Refusal, choices: Choices) -> Fault? {
  found = try refusal.fault
  if choices.kept.has(found.channel) { none } else { found }
}

// Takes the advice of one file's refusals, until it names a channel that isn't set aside.
fn own_fault(one: [Input], aside: [Channel], choices: Choices) -> Fault? {
  claim if result is some(found) { not choices.kept.has(found.channel) }

  var left_out = copy choices.ignored
  loop {
    found = try advice_of(try refusal_of(one, left_out, choices), choices)
    if not aside.has(found.channel) { return found }
    left_out.push(found.channel)
  }
}

fn missing_column(channel: Channel, inputs: [Input]) -> Fault? {
  lacking = try inputs.first_where(it => it.is_readable() and not it.channels.has(channel))
  Fault { channel, reason: :no_column, file: lacking.name }
}

fn too_many(faults: [Fault], channels: Size) -> Refusal {
  reasons = fault.in_order(faults).map(it => "{it.channel} {it.reason.words} in {it.file}")
  Refusal {
    message: "over half of the {channels} channels would be set aside: {reasons.join(", ")}",
  }
}
