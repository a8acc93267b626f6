// Follows each pattern through the earlier recordings.
import ./measure
import ./pairing { Matching, Reach, is_sighting_of, times_in }
import ./pattern { Pattern }
import ./survey { Survey }
import ./track { Track }

// A pattern above this share of the highest frequency could drift out of view, and seem to vanish.
const band_share = 0.95

// Patterns this close in frequency leak into each other's shapes, in a different mix each time.
const mixing_detuning = 0.1

// `tracks` has the usual patterns. `known` has every pattern of every earlier recording, as not
// each of those has a track.
pub data Baseline { tracks: List<Track>, known: List<Pattern> }

pub fn Baseline.of(earlier: [Survey], max_hz: F64) -> Baseline {
  // No earlier pattern is used twice.
  claim every index, patterns in days_of(earlier) {
    every wanted: Pattern {
      times_tracked(result.tracks, index, wanted) <= times_in(patterns, wanted)
    }
  }

  days = days_of(earlier)
  Baseline { tracks: tracks_through(days, max_hz), known: days.flatten() }
}

// Each recording's patterns. Those that are followed first decide which mixes of a square tower's
// directions are usual, so the order goes by the patterns alone, and not by how they were given.
pub fn days_of(earlier: [Survey]) -> List<List<Pattern>> {
  claim result.size == earlier.size
  claim every patterns: List<Pattern> {
    result.count(it => identical(it, patterns))
      == earlier.count(it => identical(it.patterns, patterns))
  }

  earlier
    .map(survey => survey.patterns)
    .sorted_by(day => (day.size, day.flat_map(it => [it.hz, it.damping] + it.shape)))
}

// Returns the patterns that were seen often enough to know their spread, lowest first.
fn tracks_through(recordings: [List<Pattern>], max_hz: F64) -> List<Track> {
  claim every track in result { track.sightings.size == recordings.size }

  // No pattern of a recording is in two tracks, and a track has none from elsewhere.
  claim every index, patterns in recordings {
    every wanted: Pattern {
      times_tracked(result, index, wanted) <= times_in(patterns, wanted)
    }
  }

  var tracks = follow(recordings)

  // The neighbors that were seen most come first, as their shapes are known best.
  tracks.sort_by(track => -track.seen().size)
  usual = tracks.map(track => track.usual())
  for i, edit track in tracks {
    others = usual[..i] + usual[i + 1..]
    track.neighbors = others.filter(other => other.detuning(usual[i]) <= mixing_detuning)
  }

  tracks.retain(track => is_established(track) and track.usual().hz <= band_share * max_hz)
  tracks.sorted_by(track => track.usual().hz)
}

pub spec fn times_tracked(tracks: [Track], index: Int, wanted: Pattern) -> Int {
  tracks.count(
    track => 0 <= index < track.sightings.size and is_sighting_of(track.sightings[index], wanted)
  )
}

fn follow(recordings: [List<Pattern>]) -> List<Track> {
  claim every track in result { track.sightings.size == recordings.size }

  // Each pattern of each recording is in exactly one track.
  claim every index, patterns in recordings {
    every wanted: Pattern {
      times_tracked(result, index, wanted) == times_in(patterns, wanted)
    }
  }

  var tracks = List<Track>()
  for index, patterns in recordings {
    add_sightings(
      edit tracks,
      index,
      recordings.size,
      pairing.match_up(tracks.map(track => track.usual()), patterns, Reach.between_days()),
    )
  }

  tracks
}

// Fills in what recording `index` of `count` showed. A pattern that has no track begins one.
fn add_sightings(edit tracks: List<Track>, index: Size, count: Size, matching: Matching) {
  require index < count, matching.partners.size == tracks.size
  proved require every track in tracks { track.sightings.size == count }

  claim every track in tracks { track.sightings.size == count }
  claim every wanted: Pattern {
    times_tracked(tracks, index, wanted)
      == matching.partners.count(it => is_sighting_of(it, wanted))
        + times_in(matching.unpaired, wanted)
  }

  claim every i in 0..index {
    every wanted: Pattern {
      times_tracked(tracks, i, wanted) == times_tracked(old tracks, i, wanted)
    }
  }

  for i, edit track in tracks { track.sightings[index] = matching.partners[i] }
  for found in matching.unpaired {
    var sightings = List<Pattern?>.filled(count, none)
    sightings[index] = found
    tracks.push(Track { sightings })
  }
}

fn is_established(track: Track) -> Bool {
  count = track.seen().size
  count >= measure.min_earlier and 2 * count >= track.sightings.size
}
