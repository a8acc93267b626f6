// Finds the failed channels in the recordings of a comparison, and sets them aside. The recordings
// are then surveyed just as if those channels had been ignored.
import ./channel { Channel }
import ./fault { Fault }
import ./input { Input, Refusal }
import ./survey { Hertz, Survey }

// `faults` has one for each channel that was set aside.
pub data Screened { surveys: List<Survey>, faults: List<Fault> }

pub fn screen(inputs: [Input], ignored: [Channel], max_hz: Hertz?) -> Screened {
  channels = input.channels_in(inputs).filter(it => not ignored.has(it))
  faults = channels.filter_map(it => missing_column(it, inputs))
  if 2 * faults.size > channels.size { fail too_many(faults, channels.size) }
  surveys = input.survey_all(inputs, ignored + faults.map(it => it.channel), max_hz)
  Screened { surveys, faults }
}

fn missing_column(channel: Channel, inputs: [Input]) -> Fault? {
  lacking = try inputs.first_where(it => it.is_readable() and not it.channels.has(channel))
  Fault { channel, reason: :no_column, file: lacking.name }
}

fn too_many(faults: [Fault], channels: Size) -> Refusal {
  reasons = fault.in_order(faults).map(it => "{it.channel} {it.reason.words} in {it.file}")
  Refusal {
    message: "over half of the {channels} channels would be set aside: {reasons.join(", ")}",
  }
}
