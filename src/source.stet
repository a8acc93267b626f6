// A recording's rows, which can be surveyed in order, or in portions on several cores. A portion is
// some whole windows, and takes no notice of where one piece of the recording ends.
import ./correlation { Correlations }
import ./digest { Cutting, Digest, Miscut }
import ./recording { Layout, Micros }
import ./piece { Changed, PieceRows }
import ./survey { Hertz, Survey }
import ./window

// The cutting is guessed from this many bytes of rows.
const head_bytes = 1 << 15

// The search for a row reads this many at each place, and gives up after this many places.
const probe_rows = 16
const max_jumps = 12

// Where the rows would be if the recording went on as it begins: the first is at `time`, each
// takes about `row_bytes`, and a window has `length` of them.
data Grid { time: Int, step: Int, row_bytes: Size, length: Size }

// The rows are the pieces' bytes, end to end, and there are `size` of those.
pub type Source {
  name: Text,
  pub readonly pieces: List<PieceRows>,
  pub readonly layout: Layout,
  size: Size,
  max_hz: F64,
  guess: Cutting? = none,
  grid: Grid? = none,
}

pub fn Source.new(name: Str, take pieces: List<PieceRows>, chosen_hz: Hertz?) -> Source {
  require not pieces.is_empty()

  // No piece is lost, and each is read by the columns of its own header.
  claim if succeeds { identical(result.pieces, old pieces) }
  claim if succeeds {
    every it in result.pieces { it.layout == result.layout }
  }

  // The headers were alike when they were first read.
  (layout, size) = (copy pieces[0].layout, pieces.sum(it => it.size()))
  if pieces.first_where(it => it.layout != layout) is some(odd) { fail piece.changed(odd.name) }

  max_hz = if chosen_hz is some(hz) { F64(hz) } else { survey.usual_max_hz(layout.channels) }
  var source = Source { name, pieces, layout, size, max_hz }
  source.guess_from_head()
  source
}

// Passes on each piece that has some of the bytes from..to, and which of its own those are.
fn Source.each_piece<E>(self, from: Size, to: Size, use: fn(PieceRows, Size, Size) fails E) {
  var start: Size = 0
  for it in @pieces {
    end = start + it.size()
    if from < end and start < to { use(it, max(from, start) - start, min(to, end) - start) }
    start = end
  }
}

fn Source.bytes(self, from: Size, to: Size) -> List<u8> {
  var bytes = List<u8>()
  @each_piece(from, to, (it, first, end) => it.each_chunk(first, end, chunk => bytes.extend(chunk)))
  bytes
}

fn Source.guess_from_head(edit self) {
  size = min(head_bytes, @size)
  var head = Digest.new(@layout, none)
  @read_into(edit head, 0, size)

  timing = head.timeline.timing() else return
  stride = window.rows_per_sample(timing.rate, @max_hz) else return

  // A filter isn't made for a window that the recording has no room for.
  length = window.rows_per_window(stride)
  if length > @size / @layout.is_used.size { return }
  @guess = Cutting { stride, usual_step: timing.usual_step }

  // A first row is a run by itself, so one more means that all the steps are alike.
  if head.timeline.runs is [first, rest] {
    @grid = Grid { time: first.time, step: rest.step, row_bytes: size / rest.end, length }
  }
}

// Adds the whole lines in from..to, which begins with one.
fn Source.read_into(self, edit digest: Digest, from: Size, to: Size) {
  @each_piece(from, to, (it, first, end) => it.read_into(edit digest, first, end))
  digest.rest()
}

fn Source.digest(self, cutting: Cutting?) -> Digest {
  var result = Digest.new(@layout, cutting)
  @read_into(edit result, 0, @size)
  result
}

// Reads the recording in order, so a failure is the first mistake in it.
pub fn Source.survey(self) -> Survey { @survey_from([]) }

// The rows of the bytes from..to, as if they were a recording by themselves.
pub type Portion { from: Size, to: Size, digest: Digest, is_last: Bool }

// After a gap, the windows are no longer where the later portions expect them.
pub fn Portion.can_be_followed(self) -> Bool { not @is_last and @digest.is_between_windows() }

// Each portion has as many whole windows as make about `portion_bytes`, and at least one.
fn Grid.portion_rows(self, portion_bytes: Size) -> Size {
  max(portion_bytes / (@length * @row_bytes), 1) * @length
}

pub fn Source.portion_count(self, portion_bytes: Size) -> Size {
  grid = @grid else return 1
  max(@size / (grid.portion_rows(portion_bytes) * grid.row_bytes), 1)
}

// Returns none if its first row can't be found. The portion before then has all of the rest.
pub fn Source.portion(self, number: Size, portion_bytes: Size) -> Portion? {
  from = try @portion_start(number, portion_bytes)
  to = @portion_start(number + 1, portion_bytes) else @size
  if to < from { return none }
  var digest = Digest.new(@layout, @guess)
  @read_into(edit digest, from, to)
  Portion { from, to, digest, is_last: to == @size }
}

fn Source.portion_start(self, number: Size, portion_bytes: Size) -> Size? {
  if number == 0 { return 0 }
  if number >= @portion_count(portion_bytes) { return none }
  grid = try @grid
  @find_row(grid, number * grid.portion_rows(portion_bytes))
}

// Looks for the line that has this row's time, by jumping as far as the times say. Whatever it
// returns is the start of a line.
fn Source.find_row(self, grid: Grid, row: Size) -> Size? {
  target = try grid.time.checked_add(try row.checked_mul(grid.step))
  var at = row * grid.row_bytes, row_bytes = F64(grid.row_bytes)
  for _ in 0..max_jumps {
    from = (at - probe_rows / 2 * grid.row_bytes).clamp(0, @size)
    probe = @bytes(from, min(from + probe_rows * grid.row_bytes, @size))
    var start = probe.find_or_end('\n') + 1, seen: Micros? = none
    while start < probe.size and probe[start..].find('\n') is some(size) {
      if recording.time_in(probe[start..start + size]) is some(time) {
        if time == target { return from + start }
        (seen, at) = (time, from + start)
      }

      start += size + 1
    }

    rows_before = (F64(try seen) - F64(grid.time)) / F64(grid.step)
    if rows_before > 0.0 { row_bytes = F64(at) / rows_before }
    at += try ((F64(row) - rows_before) * row_bytes).to_int(-@size, @size)
  }

  none
}

pub fn Source.survey_from(self, take portions: List<Portion?>) -> Survey {
  Survey.of(@name, @is_dated(), @layout, @correlations_from(portions), @max_hz)
}

// Says that the first time is written as a date. A date has a colon, and a number has none.
fn Source.is_dated(self) -> Bool {
  // Any number of blank lines may come before the first row.
  for from in 0..@size by head_bytes {
    head = @bytes(from, min(from + head_bytes, @size))
    if head.first_where(byte => byte is ':' | ',') is some(mark) { return mark == ':' }
  }

  false
}

pub fn Source.correlations_from(self, take portions: List<Portion?>) -> Correlations {
  correlation.correlate(@joined(portions), @max_hz) catch Miscut(wanted) {
    correlation.correlate(@digest(wanted.cutting), @max_hz) catch Miscut(_) { fail Changed {} }
  }
}

// Joins as many of the portions as fit together, and reads the rest of the recording in order.
fn Source.joined(self, take portions: List<Portion?>) -> Digest {
  var whole = Digest.new(@layout, @guess), end = 0
  for it in take portions {
    some(portion) = take it else break
    if portion.from != end or not whole.can_join(portion.digest) { break }
    end = portion.to
    whole.join(take portion.digest)
  }

  @read_into(edit whole, end, @size)
  whole
}
