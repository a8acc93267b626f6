// A recording that's held whole in memory, so that tests can make one up and change it.
import ./decimals { lanes }
import ./channel { Channel }
import ./correlation { Correlations }
import ./digest { Cutting, Digest, Miscut }
import ./recording { Group, Layout, Row }

// `readings` has a number for each channel, row by row. One that's missing is a NaN.
pub data Recording { channels: List<Channel>, rows: List<Row> = [], readings: List<F64> = [] }

pub fn Recording.extend(edit self, layout: Layout, rows: [Row], groups: [Group]) {
  @rows.extend(rows)
  for row in groups.chunks(layout.groups()) {
    for column in layout.columns { @readings.push(row[column / lanes][column % lanes]) }
  }
}

// The layout of a file that has the channels in their order.
pub fn Recording.layout(self) -> Layout {
  Layout {
    channels: @channels,
    columns: List.filled_by(@channels.size, i => 1 + i),
    is_used: List.filled(1 + @channels.size, true),
  }
}

pub fn Recording.groups_of(self, row: Size) -> List<Group> {
  var groups = List.filled((1 + @channels.size).ceil_div(lanes), [0.0; lanes])
  for i, reading in @readings.chunk(row, @channels.size) {
    groups[(1 + i) / lanes][(1 + i) % lanes] = reading
  }

  groups
}

pub fn Recording.digest(self, cutting: Cutting?) -> Digest {
  var result = Digest.new(@layout(), cutting)
  for start in 0..@rows.size by 37 {
    rows = @rows[start..].first_items(37)
    result.add(rows, List.filled_by(rows.size, i => @groups_of(start + i)).flatten())
  }

  result
}

pub fn Recording.correlations(self, max_hz: F64) -> Correlations {
  correlation.correlate(@digest(none), max_hz) catch Miscut(wanted) {
    correlation.correlate(@digest(wanted.cutting), max_hz)
  }
}
