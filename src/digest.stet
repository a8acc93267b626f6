// What's kept of a recording as it's read: its timeline, and its windows.
//
// Where the windows belong depends on the usual step of the whole recording, so they're cut by a
// guess. They're only given out if they're where the timeline puts them.
import ./decimals { lanes }
import ./recording { Group, Layout, Row }
import ./timeline { Timeline }
import ./window { Filter, Window }

// `stride` is the number of rows that make one sample.
pub data Cutting { stride: Size where it > 0, usual_step: Int }

// The guess was wrong, and the recording has to be read again with this cutting.
pub data Miscut { cutting: Cutting }

// `lacking` counts each channel's missing readings. With no `cutting`, there are no windows.
pub type Digest {
  pub readonly layout: Layout,
  pub readonly timeline: Timeline = Timeline.new(),
  pub readonly lacking: List<Int>,
  cutting: Cutting?,
  filter: Filter? = none,
  windows: List<Window> = [],
}

pub fn Digest.new(layout: Layout, cutting: Cutting?) -> Digest {
  Digest { layout, lacking: List.filled(layout.channels.size, 0), cutting }
}

pub fn Digest.add(edit self, rows: [Row], groups: [Group]) {
  width = @layout.groups()
  if @filter is none and @cutting is some(cutting) { @filter = Filter.new(cutting.stride, width) }

  var start: Size = 0
  while start < rows.size {
    (step, is_complete) = (@timeline.step_to(rows[start].time), rows[start].is_complete)
    has_jumped = timeline.is_jump(step, @cutting?.usual_step else 0)

    // Rows that are alike go together, unless each of them begins a window anew.
    var end = start + 1
    while end < rows.size
        and not has_jumped
        and rows[end].is_complete == is_complete
        and rows[end].time - rows[end - 1].time == step {
      end += 1
    }

    first = @timeline.size
    @timeline.add(rows[start..end])
    if edit @filter is some(filter) and (has_jumped or not is_complete) { filter.restart() }
    numbers = groups[start * width..end * width]
    if is_complete { @cut(numbers, first) } else { @count_lacking(numbers) }
    start = end
  }
}

// `numbers` has the groups of some rows, the first of which is row `first`.
fn Digest.cut(edit self, numbers: [Group], first: Size) {
  edit filter = @filter else return
  width = @layout.groups()
  var done: Size = 0
  while done * width < numbers.size {
    done += filter.add(numbers[done * width..])
    if filter.is_full() {
      @windows.push(filter.finish(first + done - filter.rows, @layout))
    }
  }
}

fn Digest.count_lacking(edit self, numbers: [Group]) {
  for row in numbers.chunks(@layout.groups()) {
    for channel, column in @layout.columns {
      if row[column / lanes][column % lanes].is_nan() { @lacking[channel] += 1 }
    }
  }
}

pub fn Digest.is_between_windows(self) -> Bool { @filter?.rows is none | 0 }

// Frees the filter, unless it holds part of a window.
pub fn Digest.rest(edit self) {
  if @is_between_windows() { @filter = none }
}

// Says that reading the later rows here would have given the same windows, and no mistake.
pub fn Digest.can_join(self, later: Digest) -> Bool {
  first = later.timeline.runs.first() else return false
  @is_between_windows() and (@timeline.size == 0 or @timeline.step_to(first.time) > 0)
}

pub fn Digest.join(edit self, take later: Digest) {
  require @can_join(later), @cutting == later.cutting

  for edit it in later.windows { it.start += @timeline.size }
  @timeline.extend(later.timeline)
  for channel, count in later.lacking { @lacking[channel] += count }
  @windows.append(take later.windows)
  @filter = take later.filter
}

// All that's averaged comes through here.
pub fn Digest.into_windows(take self, starts: [Size], cutting: Cutting) -> List<Window> {
  proved require every start in starts {
    @timeline.has_no_gap(start, start + window.rows_per_window(cutting.stride), cutting.usual_step)
  }

  claim if succeeds { result.map(it => it.start) == starts }

  if starts.is_empty() { return [] }
  if @cutting?.stride != cutting.stride or @windows.map(it => it.start) != starts {
    fail Miscut { cutting }
  }

  take @windows
}
