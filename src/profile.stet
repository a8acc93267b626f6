// How the sensors of one line move together in one recording.
//
// This comes from the correlations and not from the patterns, since one loud sensor swamps every
// pattern's shape. Here a sensor's scale and sign change nothing but its own figures.
import math { pi }
import ./channel { Channel }
import ./correlation { Correlations, lags }
import ./statistics

// A spectrum has this many bins, from zero up to half of the rate.
const bins = 128

// A peak is this many times as high as the spectrum on both sides, this many bins away.
const min_prominence = 2.0
const peak_bins = 3

// Sensors that only hiss seem to share some of their power by chance, but far less than this.
const min_shared = 0.25

// At a sharp peak, a bin is as steady as a mean of this many independent values for each window.
const values_per_window = 20.0

type Spectrum = [F32; bins]

// A cosine for each lag, with Parzen's taper.
const cosines: List<Spectrum> = List.filled_by(lags, lag => cosine_of(lag))

// `shared` is the share of its power that's in step with another sensor of the line. `hiss` is the
// level of the rest at a typical frequency, so a floor's own resonance doesn't add to it.
// `movement` is its part in the line's slowest sway, whose overall sign means nothing, and `error`
// is the standard error of that.
pub data Sensor { channel: Channel, shared: F64, hiss: F64, movement: F64, error: F64 }

// The sensors go from the bottom up. `hz` is the frequency of the slowest sway that they share.
pub data Profile { sensors: List<Sensor>, hz: F64 }

// The power of one channel, and the part of it that the likest other channel accounts for.
data Power { position: Size, whole: Spectrum, shared: Spectrum = [F32(0); bins] }

// Returns none if the line's sensors share no sway.
pub fn Profile.of(
  line: Str,
  channels: [Channel],
  correlations: Correlations,
  max_hz: F64,
) -> Profile? {
  powers = powers_of(line, channels, correlations)
  hz_per_bin = correlations.rate / (2.0 * bins)
  used = (max_hz / hz_per_bin).ceil().to_int_clamped(1, bins)
  shared = List.filled_by(bins, bin => math.sum_of(powers, it => F64(it.shared[bin])))
  peak = try slowest_peak(shared, powers, used)

  leader = try powers.max_by(it => it.shared[peak])
  values = values_per_window * F64(correlations.coverage.windows)
  sensors = powers.map(it => {
    scale = correlations.scales[it.position]
    rest = List.filled_by(used, bin => F64(it.whole[bin] - it.shared[bin]))
    sign = F64(in_step(it.position, leader.position, correlations)[peak])
    Sensor {
      channel: channels[it.position],
      shared: F64(math.sum(it.shared[..used]) / math.sum(it.whole[..used])),
      hiss: scale * statistics.median(rest).sqrt(),
      movement: (scale * F64(it.shared[peak]).sqrt()).copysign(sign),
      error: scale * (rest[peak] / values).sqrt(),
    }
  })

  // The top of the parabola through the peak and the bins beside it.
  (below, top, above) = (shared[peak - 1], shared[peak], shared[peak + 1])
  Profile {
    sensors,
    hz: hz_per_bin * (F64(peak) + 0.5 * (above - below) / (2.0 * top - below - above)),
  }
}

fn slowest_peak(shared: [F64], powers: [Power], used: Size) -> Size? {
  for bin in 1..min(used, bins - peak_bins) {
    sides = max(shared[max(bin - peak_bins, 0)], shared[bin + peak_bins])
    if shared[bin] > shared[bin - 1]
        and shared[bin] >= shared[bin + 1]
        and shared[bin] > min_prominence * sides
        and shared[bin] > min_shared * math.sum_of(powers, it => F64(it.whole[bin])) {
      return bin
    }
  }

  none
}

simd fn powers_of(line: Str, channels: [Channel], correlations: Correlations) -> List<Power> {
  var powers = List<Power>()
  for position, channel in channels {
    if channel.line != line { continue }

    // Next to a strong peak, the estimate may be a little below zero.
    var own = Power { position, whole: in_step(position, position, correlations) }
    for edit it in own.whole { it = max(it, F32.epsilon()) }
    for edit other in powers {
      both = in_step(position, other.position, correlations)
      for k in 0..bins {
        coherence = min(both[k] * both[k] / (own.whole[k] * other.whole[k]), 1.0)
        own.shared[k] = max(own.shared[k], coherence * own.whole[k])
        other.shared[k] = max(other.shared[k], coherence * other.whole[k])
      }
    }

    powers.push(own)
  }

  powers
}

// The cospectrum of two channels, which is negative where they move against each other.
simd fn in_step(one: Size, other: Size, correlations: Correlations) -> Spectrum {
  var sums = [F32(0); bins]
  for lag, cosine in cosines {
    value = correlations.row(one, lag)[other] + correlations.row(other, lag)[one]
    for k in 0..bins { sums[k] = value.mul_add(cosine[k], sums[k]) }
  }

  sums
}

// Lag 0 is halved, as it's the same in both directions.
fn cosine_of(lag: Size) -> Spectrum {
  weight = if lag == 0 { 0.5 } else { correlation.taper(lag) }
  var cosine = [F32(0); bins]
  for k, edit it in cosine { it = F32(weight * (pi * F64(k * lag) / bins).cos()) }
  cosine
}
