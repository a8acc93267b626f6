// Two sensors in each of two lines. They see the first shape again in the fourth and fifth.
const shapes = [[0.6, 0.8], [-0.6, 0.8], [-0.6, 0.8], [0.6, 0.8], [0.6, 0.8]]

fn in_x(frequencies: [F64]) -> List<Pattern> {
  List.filled_by(frequencies.size, i => {
    Pattern { hz: frequencies[i], damping: 0.02, shape: [shapes[i][0], shapes[i][1], 0.0, 0.0] }
  })
}

// The share of its frequencies that each channel's line has kept.
fn kept(later: [Pattern]) -> List<F64> {
  channels = ["10x", "20x", "10y", "20y"].filter_map(name => Channel.parse(name))
  by_channel(channels, in_x([1.0, 3.0, 5.0, 7.0]), later, []).map(it => (-it).exp().round_to(2))
}

test "a line's slowing is found, even if it brings look-alikes to the usual frequencies" {
  later = in_x([0.6, 1.8, 3.0, 4.2, 5.4])
  expect kept(later[each(0, 1)..]) == [0.6, 0.6, 1.0, 1.0]
}

test "the weather, one slower pattern, faster ones and none at all are no slowing" {
  frequencies: List<List<F64>> = [
    [0.96, 2.88, 4.8, 6.72],
    [0.7, 3.0, 5.0, 7.0],
    [1.1, 3.3, 5.5],
    [],
  ]
  for it in frequencies { expect kept(in_x(it)) == [1.0, 1.0, 1.0, 1.0] }
}

test "a line hasn't slowed more than its slowest pattern" {
  expect kept(in_x([0.98, 1.7, 3.1, 4.4])) == [1.0, 1.0, 1.0, 1.0]
}
