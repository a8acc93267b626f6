// What's kept of a recording as it's read: its timeline, and its windows.
//
// Where the windows belong depends on the usual step of the whole recording, so they're cut by a
// guess. They're only given out if they're where the timeline puts them.
import ./decimals { lanes }
import ./recording { Group, Layout, Row }
import ./timeline { Timeline }
import ./window { Filter, Window }

// `stride` is the number of rows that make one sample.
pub data Cutting { stride: Size where it > 0, usual_step: Int }

// The guess was wrong, and the recording has to be read again with this cutting.
pub data Miscut { cutting: Cutting }

// `lacking` counts each channel's missing readings. With no `cutting`, there are no windows.
pub type Digest {
  pub readonly layout: Layout,
  pub readonly timeline: Timeline = Timeline.new(),
  pub readonly lacking: List<Int>,
  cutting: Cutting?,
  filter: Filter? = none,
  windows: List<Window> = [],
}

pub fn Digest.new(layout: Layout, cutting: Cutting?) -> Digest {
  Digest { layout, lacking: List.filled(layout.channels.size, 0), cutting }
}

pub simd fn Digest.add(edit self, rows: [Row], groups: [Group]) {
  width = @layout.groups()
  if @filter is none and @cutting is some(cutting) { @filter = Filter.new(cutting.stride, width) }
  usual_step = @cutting?.usual_step else 0

  for i, row in rows {
    numbers = groups.chunk(i, width)
    has_jumped = timeline.is_jump(@timeline.step_to(row.time), usual_step)
    @timeline.push(row)
    if not row.is_complete {
      for channel, column in @layout.columns {
        if numbers[column / lanes][column % lanes].is_nan() { @lacking[channel] += 1 }
      }
    }

    if edit @filter is some(filter) {
      if has_jumped or not row.is_complete { filter.restart() }
      if row.is_complete { filter.add(numbers) }
      if filter.is_full() {
        @windows.push(filter.finish(@timeline.size - filter.rows, @layout))
      }
    }
  }
}

pub fn Digest.is_between_windows(self) -> Bool { @filter?.rows is none | 0 }

// Frees the filter, unless it holds part of a window.
pub fn Digest.rest(edit self) {
  if @is_between_windows() { @filter = none }
}

// Says that reading the later rows here would have given the same windows, and no mistake.
pub fn Digest.can_join(self, later: Digest) -> Bool {
  first = later.timeline.runs.first() else return false
  @is_between_windows() and (@timeline.size == 0 or @timeline.step_to(first.time) > 0)
}

pub fn Digest.join(edit self, take later: Digest) {
  require @can_join(later), @cutting == later.cutting

  for edit it in later.windows { it.start += @timeline.size }
  @timeline.extend(later.timeline)
  for channel, count in later.lacking { @lacking[channel] += count }
  @windows.append(take later.windows)
  @filter = take later.filter
}

// All that's averaged comes through here.
pub fn Digest.into_windows(take self, starts: [Size], cutting: Cutting) -> List<Window> {
  proved require every start in starts {
    @timeline.has_no_gap(start, start + window.rows_per_window(cutting.stride), cutting.usual_step)
  }

  tested claim if succeeds { result.map(it => it.start) == starts }

  if starts.is_empty() { return [] }
  if @cutting?.stride != cutting.stride or @windows.map(it => it.start) != starts {
    fail Miscut { cutting }
  }

  take @windows
}
