// Finds the failed channels in the recordings of a comparison, and sets them aside. The recordings
// are then surveyed just as if those channels had been ignored.
import ./channel { Channel }
import ./fault { Fault }
import ./input { Input, Refusal }
import ./survey { Hertz, Survey }

// `faults` has one for each channel that was set aside.
pub data Screened { surveys: List<Survey>, faults: List<Fault> }

// What comes of surveying the recordings without the channels that have failed so far.
type Round = usable(List<Survey>) | failed(Fault) | refused(Refusal)

// Leaving out a channel changes the windows, and with them what's found in the others. So channels
// go one at a time, as they would if the user took each refusal's advice.
pub fn screen(inputs: [Input], ignored: [Channel], max_hz: Hertz?) -> Screened {
  channels = input.channels_in(inputs).filter(it => not ignored.has(it))
  var faults = channels.filter_map(it => missing_column(it, inputs))
  loop {
    match next_round(inputs, ignored, faults.map(it => it.channel), max_hz) {
      :failed(found) => faults.push(found)
      _ if 2 * faults.size > channels.size => fail too_many(faults, channels.size)
      :refused(refusal) => fail refusal
      :usable(surveys) => return Screened { surveys, faults }
    }
  }
}

fn next_round(inputs: [Input], ignored: [Channel], aside: [Channel], max_hz: Hertz?) -> Round {
  surveys = input.survey_all(inputs, ignored + aside, max_hz) catch refusal {
    if refusal.fault is some(found) { return :failed(found) }

    // The file's trouble may be in a channel that another file shows to have failed. Or all of its
    // sound channels may have gone, so that it names none of the rest.
    for one in inputs.chunks(1) {
      if own_fault(one, ignored, aside, max_hz) is some(found) { return :failed(found) }
    }

    return :refused(refusal)
  }

  :usable(surveys)
}

// Takes the advice of one file's refusals, until it names a channel that isn't set aside.
fn own_fault(one: [Input], ignored: [Channel], aside: [Channel], max_hz: Hertz?) -> Fault? {
  var left_out = copy ignored
  loop {
    _ = input.survey_all(one, left_out, max_hz) catch refusal {
      found = try refusal.fault
      if not aside.has(found.channel) { return found }
      left_out.push(found.channel)
      continue
    }

    return none
  }
}

fn missing_column(channel: Channel, inputs: [Input]) -> Fault? {
  lacking = try inputs.first_where(it => it.is_readable() and not it.channels.has(channel))
  Fault { channel, reason: :no_column, file: lacking.name }
}

fn too_many(faults: [Fault], channels: Size) -> Refusal {
  reasons = fault.in_order(faults).map(it => "{it.channel} {it.reason.words} in {it.file}")
  Refusal {
    message: "over half of the {channels} channels would be set aside: {reasons.join(", ")}",
  }
}
