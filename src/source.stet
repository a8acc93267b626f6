// A recording's file, which can be read in parts, and more than once.
import io
import ./channel { Channel }
import ./correlation { Correlations }
import ./digest { Cutting, Digest, Miscut }
import ./recording { BadLine, Layout, Micros, Parser }
import ./survey { Hertz, Survey }
import ./window

// A chunk stays in a core's own cache between being read and being parsed.
const chunk_bytes = 1 << 17

// The cutting is guessed from this many bytes of rows.
const head_bytes = 1 << 15

// The search for a row reads this many at each place, and gives up after this many places.
const probe_rows = 16
const max_jumps = 12

type Bytes = in_file(io.File) | kept(Frozen<List<u8>>)

// Where the rows would be if the file went on as it begins: the first is at `time`, each takes
// about `row_bytes`, and a window has `length` of them.
data Grid { time: Int, step: Int, row_bytes: Size, length: Size }

// The rows are the bytes from `start` to `end`.
pub type Source {
  name: Text,
  bytes: Bytes,
  pub readonly layout: Layout,
  start: Size,
  end: Size,
  max_hz: F64,
  guess: Cutting? = none,
  grid: Grid? = none,
}

// What came through a pipe, which can't be read again.
pub type Pipe { header: List<u8>, rows: Frozen<List<u8>> }

// The lines are parsed as they come, so that a mistake ends even an endless stream. It's kept with
// the rest, for a survey to find. Only the channels that are needed can have one.
pub fn Pipe.read(header: [u8], take reader: io.Reader, is_needed: fn(Channel) -> Bool) -> Pipe {
  var layout = Layout.of(header, [])
  for i, column in layout.columns { layout.is_used[column] = is_needed(layout.channels[i]) }

  var rows = List<u8>(), parser = Parser.new(layout)
  for chunk in take reader {
    rows.extend(chunk)
    parser.add(chunk, (_, _) => {}) catch BadLine(_) { break }
  }

  Pipe { header, rows: Frozen.of(rows) }
}

pub fn Source.open(name: Str, path: Path, ignored: [Channel], chosen_hz: Hertz?) -> Source {
  file = io.open(path)
  var reader = file.reader()
  layout = Layout.of(reader.read_until('\n') else [], ignored)
  (start, some(end)) = (reader.position(), reader.size()) else fail Changed {}
  Source.new(name, :in_file(file), layout, start, end, chosen_hz)
}

pub fn Source.of_pipe(name: Str, pipe: Pipe, ignored: [Channel], chosen_hz: Hertz?) -> Source {
  layout = Layout.of(pipe.header, ignored)
  Source.new(name, :kept(pipe.rows), layout, 0, pipe.rows.value.size, chosen_hz)
}

fn Source.new(
  name: Str,
  take bytes: Bytes,
  layout: Layout,
  start: Size,
  end: Size,
  chosen_hz: Hertz?,
) -> Source {
  max_hz = if chosen_hz is some(hz) { F64(hz) } else { survey.usual_max_hz(layout.channels) }
  var source = Source { name, bytes, layout, start, end, max_hz }
  source.guess_from_head()
  source
}

fn Source.each_chunk<E>(self, from: Size, to: Size, use: fn([u8]) fails E | io.Error) {
  match @bytes {
    :kept(bytes) => use(bytes.value[from..to])
    :in_file(file) => {
      var buffer = List.filled(min(chunk_bytes, to - from), u8(0))
      for at in from..to by chunk_bytes {
        edit chunk = buffer.first_items(to - at)
        if file.read_at(at, edit chunk) < chunk.size { fail file.error(:busy) }
        use(chunk)
      }
    }
  }
}

fn Source.guess_from_head(edit self) {
  size = min(head_bytes, @end - @start)
  var parser = Parser.new(@layout), head = Digest.new(@layout, none)
  @each_chunk(@start, @start + size, chunk => {
    parser.add(chunk, (rows, groups) => head.add(rows, groups))
  })

  timing = head.timeline.timing() else return
  stride = window.rows_per_sample(timing.rate, @max_hz) else return

  // A filter isn't made for a window that the file has no room for.
  length = window.rows_per_window(stride)
  if length > (@end - @start) / @layout.is_used.size { return }
  @guess = Cutting { stride, usual_step: timing.usual_step }

  // A first row is a run by itself, so one more means that all the steps are alike.
  if head.timeline.runs is [first, rest] {
    @grid = Grid { time: first.time, step: rest.step, row_bytes: size / rest.end, length }
  }
}

// Adds the rows in from..to, which begin and end with a line.
fn Source.read_into(self, edit digest: Digest, from: Size, to: Size) {
  var parser = Parser.new(digest.layout, digest.timeline.runs.last()?.time)
  @each_chunk(from, to, chunk => parser.add(chunk, (rows, groups) => digest.add(rows, groups)))
  parser.finish((rows, groups) => digest.add(rows, groups))
  digest.rest()
}

fn Source.digest(self, cutting: Cutting?) -> Digest {
  var result = Digest.new(@layout, cutting)
  @read_into(edit result, @start, @end)
  result
}

pub data Changed {}

pub Changed is Shown {
  fn text(self) -> Text { "it changed while it was being read" }
}

// Reads the file in order, so a failure is the first mistake in it.
pub fn Source.survey(self) -> Survey { @survey_from([]) }

// The rows of the bytes from..to, as if they were a recording by themselves.
pub type Piece { from: Size, to: Size, digest: Digest, is_last: Bool }

// After a gap, the windows are no longer where the later pieces expect them.
pub fn Piece.can_be_followed(self) -> Bool { not @is_last and @digest.is_between_windows() }

// Each piece has as many whole windows as make about `piece_bytes`, and at least one.
fn Grid.piece_rows(self, piece_bytes: Size) -> Size {
  max(piece_bytes / (@length * @row_bytes), 1) * @length
}

pub fn Source.piece_count(self, piece_bytes: Size) -> Size {
  grid = @grid else return 1
  max((@end - @start) / (grid.piece_rows(piece_bytes) * grid.row_bytes), 1)
}

// Returns none if its first row can't be found. The piece before then goes on to the file's end.
pub fn Source.piece(self, number: Size, piece_bytes: Size) -> Piece? {
  from = try @piece_start(number, piece_bytes)
  to = @piece_start(number + 1, piece_bytes) else @end
  if to < from { return none }
  var digest = Digest.new(@layout, @guess)
  @read_into(edit digest, from, to)
  Piece { from, to, digest, is_last: to == @end }
}

fn Source.piece_start(self, number: Size, piece_bytes: Size) -> Size? {
  if number == 0 { return @start }
  if number >= @piece_count(piece_bytes) { return none }
  grid = try @grid
  @find_row(grid, number * grid.piece_rows(piece_bytes))
}

// Looks for the line that has this row's time, by jumping as far as the times say. Whatever it
// returns is the start of a line.
fn Source.find_row(self, grid: Grid, row: Size) -> Size? {
  target = try grid.time.checked_add(try row.checked_mul(grid.step))
  var at = @start + row * grid.row_bytes, row_bytes = F64(grid.row_bytes)
  for _ in 0..max_jumps {
    from = (at - probe_rows / 2 * grid.row_bytes).clamp(@start, @end)
    var probe = List<u8>(), seen: Micros? = none
    @each_chunk(from, min(from + probe_rows * grid.row_bytes, @end), chunk => probe.extend(chunk))

    var start = probe.find_or_end('\n') + 1
    while start < probe.size and probe[start..].find('\n') is some(size) {
      if recording.time_in(probe[start..start + size]) is some(time) {
        if time == target { return from + start }
        (seen, at) = (time, from + start)
      }

      start += size + 1
    }

    rows_before = (F64(try seen) - F64(grid.time)) / F64(grid.step)
    if rows_before > 0.0 { row_bytes = F64(at - @start) / rows_before }
    at += try ((F64(row) - rows_before) * row_bytes).to_int(-@end, @end)
  }

  none
}

pub fn Source.survey_from(self, take pieces: List<Piece?>) -> Survey {
  Survey.of(@name, @is_dated(), @layout, @correlations_from(pieces), @max_hz)
}

// Says that the first time is written as a date. A date has a colon, and a number has none.
fn Source.is_dated(self) -> Bool {
  // Any number of blank lines may come before the first row.
  for from in @start..@end by head_bytes {
    var head = List<u8>()
    @each_chunk(from, min(from + head_bytes, @end), chunk => head.extend(chunk))
    if head.first_where(byte => byte is ':' | ',') is some(mark) { return mark == ':' }
  }

  false
}

pub fn Source.correlations_from(self, take pieces: List<Piece?>) -> Correlations {
  correlation.correlate(@joined(pieces), @max_hz) catch Miscut(wanted) {
    correlation.correlate(@digest(wanted.cutting), @max_hz) catch Miscut(_) { fail Changed {} }
  }
}

// Joins as many of the pieces as fit together, and reads the rest of the file in order.
fn Source.joined(self, take pieces: List<Piece?>) -> Digest {
  var whole = Digest.new(@layout, @guess), end = @start
  for it in take pieces {
    some(piece) = take it else break
    if piece.from != end or not whole.can_join(piece.digest) { break }
    end = piece.to
    whole.join(take piece.digest)
  }

  @read_into(edit whole, end, @end)
  whole
}
