// What's kept of a recording as it's read: its timeline, and its windows.
//
// Where the windows belong depends on the usual step of the whole recording, so they're cut by a
// guess. They're only given out if they're where the timeline puts them.
import ./decimals { lanes }
import ./recording { Group, Layout, Row }
import ./timeline { Stretch, Timeline }
import ./window { Filter, Window }

// `stride` is the number of rows that make one sample.
pub data Cutting { stride: Size where it > 0, usual_step: Int }

// The guess was wrong, and the recording has to be read again with this cutting.
pub data Miscut { cutting: Cutting }

// `blanks` has the rows in which each channel lacks readings. With no `cutting`, there are no
// windows. Only proofs keep `numbers`, which has the groups of all the rows.
pub type Digest {
  pub readonly layout: Layout,
  pub readonly timeline: Timeline = Timeline.new(),
  pub readonly blanks: List<List<Stretch>>,
  pub readonly numbers: ProofOnly<List<Group>> = proof_only([]),
  cutting: Cutting?,
  filter: Filter? = none,
  windows: List<Window> = [],
}
  claim @numbers.size == @timeline.size * @layout.groups()

  // A row with a missing reading is marked incomplete, and no other is.
  claim @layout.are_marked(@timeline.rows, @numbers)

  // Each window is made of its own rows, and the filter has had just the latest ones.
  claim every it in @windows {
    @cutting is some(cutting) and it.is_cut_from(@numbers, cutting.stride, @layout)
  }
  claim if @filter is some(filter) {
    @cutting?.stride == filter.stride and has_reached(filter, @timeline.size, @numbers, @layout)
  }

// Says that what the filter has taken is the rows just before row `end`.
spec fn has_reached(filter: Filter, end: Int, numbers: [Group], layout: Layout) -> Bool {
  (from, to) = ((end - filter.rows) * filter.width, end * filter.width)
  filter.width == layout.groups()
    and 0 <= from <= to <= numbers.size
    and identical(filter.taken, numbers[from..to])
}

pub fn Digest.new(layout: Layout, cutting: Cutting?) -> Digest {
  claim result.timeline.size == 0 and result.layout == layout

  Digest { layout, blanks: List.filled(layout.channels.size, []), cutting }
}

pub fn Digest.add(edit self, rows: [Row], groups: [Group]) {
  require groups.size == rows.size * @layout.groups()
  proved require @layout.are_marked(rows, groups)

  // Each row keeps its own time, mark and readings.
  claim @timeline.rows == old @timeline.rows + rows
  claim identical(@numbers, old @numbers + groups) and @layout == old @layout

  width = @layout.groups()
  if @filter is none and @cutting is some(cutting) { @filter = Filter.new(cutting.stride, width) }

  var start: Size = 0
  while start < rows.size {
    (step, is_complete) = (@timeline.step_to(rows[start].time), rows[start].is_complete)
    has_jumped = timeline.is_jump(step, @cutting?.usual_step else 0)

    // Rows that are alike go together, unless each of them begins a window anew.
    var end = start + 1
    while end < rows.size
        and not has_jumped
        and rows[end].is_complete == is_complete
        and rows[end].time - rows[end - 1].time == step {
      end += 1
    }

    numbers = groups[start * width..end * width]
    if edit @filter is some(filter) and (has_jumped or not is_complete) { filter.restart() }
    if not is_complete { @find_blanks(numbers) }
    @add_alike(rows[start..end], numbers)
    start = end
  }
}

fn Digest.add_alike(edit self, rows: [Row], groups: [Group]) {
  require not rows.is_empty()
  proved require groups.size == rows.size * @layout.groups() and @layout.are_marked(rows, groups)
  proved require timeline.are_alike(rows, @timeline.step_to(rows[0].time), rows[0].is_complete)
  proved require rows[0].is_complete or @filter?.rows is none | 0

  claim @timeline.rows == old @timeline.rows + rows
  claim identical(@numbers, old @numbers + groups) and @layout == old @layout

  (first, width) = (@timeline.size, @layout.groups())
  proof recording.both_are_marked(@layout, @timeline.rows, @numbers, rows, groups)
  @timeline.add(rows)
  @numbers = proof_only(@numbers + groups)
  prove every it in @windows {
    @cutting is some(cutting) and it.is_cut_from(@numbers, cutting.stride, @layout)
  }

  if not rows[0].is_complete { return }
  edit filter = @filter else return
  var done: Size = 0
  while done < rows.size {
    invariant done <= rows.size and @cutting?.stride == filter.stride
    invariant has_reached(filter, first + done, @numbers, @layout)
    invariant every it in @windows { it.is_cut_from(@numbers, filter.stride, @layout) }

    done += filter.add(groups[done * width..])
    prove has_reached(filter, first + done, @numbers, @layout)
    if filter.is_full() {
      @windows.push(filter.finish(first + done - filter.rows, @layout))
    }
  }
}

// `numbers` has the groups of the rows that come next.
fn Digest.find_blanks(edit self, numbers: [Group]) {
  for i, row in numbers.chunks(@layout.groups()) {
    blank = Stretch { first: @timeline.size + i, end: @timeline.size + i + 1 }
    for channel, column in @layout.columns {
      if row[column / lanes][column % lanes].is_nan() { add_blank(edit @blanks[channel], blank) }
    }
  }
}

// Blanks that no window could fit between are kept as one, so there are never many.
fn add_blank(edit blanks: List<Stretch>, blank: Stretch) {
  if edit blanks.last() is some(last) and blank.first - last.end < window.window_samples {
    last.end = blank.end
  } else {
    blanks.push(blank)
  }
}

pub fn Digest.is_between_windows(self) -> Bool { @filter?.rows is none | 0 }

// Frees the filter, unless it holds part of a window.
pub fn Digest.rest(edit self) {
  if @is_between_windows() { @filter = none }
}

// Says that reading the later rows here would have given the same windows, and no mistake.
pub fn Digest.can_join(self, later: Digest) -> Bool {
  first = later.timeline.runs.first() else return false
  @is_between_windows() and (@timeline.size == 0 or @timeline.step_to(first.time) > 0)
}

pub fn Digest.join(edit self, take later: Digest) {
  require @can_join(later), @cutting == later.cutting, @layout == later.layout

  claim @timeline.rows == old @timeline.rows + (old later).timeline.rows
  claim identical(@numbers, old @numbers + (old later).numbers) and @layout == old @layout

  spec (stride, unmoved, numbers) = (@cutting?.stride else 0, later.windows, later.numbers)
  proof recording.both_are_marked(@layout, @timeline.rows, @numbers, later.timeline.rows, numbers)
  var windows = take later.windows
  for edit it in windows { it.start += @timeline.size }

  prove every i, it in windows { it.is_cut_from(@numbers + numbers, stride, @layout) } by {
    stays_cut(unmoved[i], it, @numbers, numbers, stride, @layout)
  }

  @numbers = proof_only(@numbers + numbers)
  @windows.append(windows)
  for channel, blanks in later.blanks {
    for it in blanks {
      moved = Stretch { first: @timeline.size + it.first, end: @timeline.size + it.end }
      add_blank(edit @blanks[channel], moved)
    }
  }

  @timeline.extend(later.timeline)
  @filter = take later.filter
}

// All that's averaged comes through here.
pub fn Digest.into_windows(take self, starts: [Size], cutting: Cutting) -> List<Window> {
  proved require every start in starts {
    @timeline.has_no_gap(start, start + window.window_rows(cutting.stride), cutting.usual_step)
  }

  claim if succeeds { result.map(it => it.start) == starts }
  claim if succeeds {
    every it in result { (old self).has_unbroken(it, cutting) }
  }

  if starts.is_empty() { return [] }
  if @cutting?.stride != cutting.stride or @windows.map(it => it.start) != starts {
    fail Miscut { cutting }
  }

  take @windows
}

// Says that the window is made of a stretch of this recording's rows that has no gap in it.
pub spec fn Digest.has_unbroken(self, it: Window, cutting: Cutting) -> Bool {
  it.is_cut_from(@numbers, cutting.stride, @layout)
    and @timeline.has_no_gap(
      it.start,
      it.start + window.window_rows(cutting.stride),
      cutting.usual_step,
    )
}

// Putting rows before a window's recording only moves its start.
proof fn stays_cut(
  cut: Window,
  moved: Window,
  before: [Group],
  numbers: [Group],
  stride: Size,
  layout: Layout,
) {
  require cut.is_cut_from(numbers, stride, layout)
  require identical(moved.samples, cut.samples) and identical(moved.levels, cut.levels)
  require (moved.start - cut.start) * layout.groups() == before.size

  claim moved.is_cut_from(before + numbers, stride, layout)
}
