// Follows each pattern through the earlier recordings.
import ./measure
import ./pairing
import ./pattern { Pattern }

// Weather and load move a frequency by a few percent, and never by this much.
const max_detuning = 0.15

// A pattern above this share of the highest frequency could drift out of view, and seem to vanish.
const band_share = 0.95

// Patterns this close in frequency leak into each other's shapes, in a different mix each time.
const mixing_detuning = 0.1

// One pattern, with what each earlier recording showed of it, and the others that it may mix with.
pub data Track { sightings: List<Pattern?>, neighbors: List<Pattern> = [] }

pub fn Track.seen(self) -> List<Pattern> { @sightings.filter_map(sighting => copy sighting) }

pub fn Track.usual(self) -> Pattern { pattern.average(@seen()) }

// Returns the patterns that were seen often enough to know their spread, lowest first.
pub fn tracks_through(recordings: [List<Pattern>], max_hz: F64) -> List<Track> {
  var tracks = List<Track>()
  for index, patterns in recordings {
    pairs = pairing.pair(tracks.map(track => track.usual()), patterns, max_detuning)
    for position, found in patterns {
      if pairs.first_where(pair => pair.later == position) is some(pair) {
        tracks[pair.earlier].sightings[index] = found
      } else {
        var sightings = List<Pattern?>.filled(recordings.size, none)
        sightings[index] = found
        tracks.push(Track { sightings })
      }
    }
  }

  // The neighbors that were seen most come first, as their shapes are known best.
  tracks.sort_by(track => -track.seen().size)
  usual = tracks.map(track => track.usual())
  for i, edit track in tracks {
    others = usual[..i] + usual[i + 1..]
    track.neighbors = others.filter(other => other.detuning(usual[i]) <= mixing_detuning)
  }

  tracks.retain(track => is_established(track) and track.usual().hz <= band_share * max_hz)
  tracks.sorted_by(track => track.usual().hz)
}

fn is_established(track: Track) -> Bool {
  count = track.seen().size
  count >= measure.min_earlier and 2 * count >= track.sightings.size
}
