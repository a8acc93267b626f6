// Each recording is given as its patterns' frequencies. All have the same shape.
fn tracked(recordings: [List<F64>]) -> List<List<F64?>> {
  patterns = recordings.map(found => found.map(hz => Pattern { hz, damping: 0.02, shape: [1.0] }))
  tracks_through(patterns, 5.0).map(track => track.sightings.map(sighting => sighting?.hz))
}

test "a pattern is followed even if the first recording lacks it" {
  expect tracked([[3.0], [1.0, 3.1], [1.01, 2.9], [0.99, 3.0]])
    == [[none, 1.0, 1.01, 0.99], [3.0, 3.1, 2.9, 3.0]]
}

test "a pattern needs three recordings, and half of them all" {
  expect tracked([[1.0], [1.0], [2.0]]).is_empty()
  expect tracked([[1.0], [1.0], [1.0], [], [], []]).size == 1
  expect tracked([[1.0], [1.0], [1.0], [], [], [], []]).is_empty()
}

test "a pattern at the top of the band isn't followed" {
  expect tracked([[4.9], [4.9], [4.9]]).is_empty()
}

test "two patterns that fit one track don't share it, even if they're equal" {
  expect tracked([[1.0, 1.0], [1.0, 1.0], [1.0, 1.0], [1.0]])
    == [[1.0, 1.0, 1.0, 1.0], [1.0, 1.0, 1.0, none]]
}
