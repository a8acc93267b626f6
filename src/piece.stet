// One file of a recording. Only the later recording may be given in more than one.
import cli
import io
import ./channel { Channel }
import ./digest { Digest }
import ./recording { BadLine, Layout, Parser }

// A chunk stays in a core's own cache between being read and being parsed.
const chunk_bytes = 1 << 17

// A piece whose header has been read. It's on disk unless it has a `pipe`.
pub data Piece { file: cli.File, layout: Layout, first_row: List<u8>, pipe: Pipe? }

pub data OtherHeader {}

pub OtherHeader is Shown {
  fn text(self) -> Text {
    "it has to have the first piece's channels, in the same order"
  }
}

// The header is checked first, since a pipe may never end.
pub fn Piece.of(file: cli.File, wanted: Layout?, is_needed: fn(Channel) -> Bool) -> Piece {
  var reader = io.reader(file.path())
  header = reader.read_until('\n') else []
  layout = Layout.of(header, [])
  if wanted is some(first) and layout != first { fail OtherHeader {} }
  if reader.size() is none {
    pipe = Pipe.read(header, reader, is_needed)
    row = pipe.rows.value.split('\n').first_where(line => not line.trim().is_empty())
    return Piece { file, layout, first_row: copy (row else []), pipe }
  }

  var first_row = List<u8>()
  while first_row.trim().is_empty() { first_row = reader.read_until('\n') else break }
  Piece { file, layout, first_row, pipe: none }
}

// The readings of the first row, in the order of the channels and however they're spelled.
pub fn Piece.first_readings(self, ignored: [Channel]) -> List<F64> {
  cells = @first_row.split(',').list()
  var readings = List<F64>()
  for i, channel in @layout.channels {
    if ignored.has(channel) { continue }
    cell = cells.get(@layout.columns[i]) else continue
    if cell.trim().to_float() is some(reading) and not reading.is_nan() { readings.push(reading) }
  }

  readings
}

pub fn Piece.rows(self, ignored: [Channel], stays_open: Bool) -> PieceRows {
  if @pipe is some(pipe) { return PieceRows.of_pipe(@file.text(), pipe, ignored) }
  PieceRows.open(@file.text(), @file.path(), ignored, stays_open)
}

// A file that's `closed` is opened for each read, and has to be the one that it was.
type Bytes = in_file(io.File) | closed(Path, io.Stat) | kept(Frozen<List<u8>>)

// A piece's rows, which can be read in parts, and more than once. They're its bytes from `start` to
// `end`.
pub type PieceRows {
  pub readonly name: Text,
  pub readonly layout: Layout,
  bytes: Bytes,
  start: Size,
  end: Size,
}

// What's wrong with one piece, as opposed to the recording that it's a part of.
pub data BadFile { name: Text, reason: Text }

pub BadFile is Shown {
  fn text(self) -> Text { "{@name}: {@reason}" }
}

pub data Changed {}

pub Changed is Shown {
  fn text(self) -> Text { "it changed while it was being read" }
}

pub fn changed(name: Str) -> BadFile { BadFile { name, reason: "{Changed {}}" } }

fn layout_of(name: Str, header: [u8], ignored: [Channel]) -> Layout {
  Layout.of(header, ignored) catch line { fail BadFile { name, reason: "{line}" } }
}

// What came through a pipe, which can't be read again.
pub data Pipe { header: List<u8>, rows: Frozen<List<u8>> }

// The lines are parsed as they come, so that a mistake ends even an endless stream. It's kept with
// the rest, for a survey to find. Only the channels that are needed can have one.
pub fn Pipe.read(header: [u8], take reader: io.Reader, is_needed: fn(Channel) -> Bool) -> Pipe {
  var layout = Layout.of(header, [])
  for i, column in layout.columns { layout.is_used[column] = is_needed(layout.channels[i]) }

  var rows = List<u8>(), parser = Parser.new(layout)
  for chunk in take reader {
    rows.extend(chunk)
    parser.add(chunk, (_, _) => {}) catch BadLine(_) { break }
  }

  Pipe { header, rows: Frozen.of(rows) }
}

pub fn PieceRows.open(
  name: Str,
  path: Path,
  ignored: [Channel],
  stays_open: Bool = true,
) -> PieceRows {
  file = io.open(path)
  var reader = file.reader()
  layout = layout_of(name, reader.read_until('\n') else [], ignored)
  (start, some(end)) = (reader.position(), reader.size()) else fail changed(name)
  bytes: Bytes = if stays_open { :in_file(file) } else { :closed(path, file.stat()) }
  PieceRows { name, layout, bytes, start, end }
}

pub fn PieceRows.of_pipe(name: Str, pipe: Pipe, ignored: [Channel]) -> PieceRows {
  layout = layout_of(name, pipe.header, ignored)
  PieceRows { name, layout, bytes: :kept(pipe.rows), start: 0, end: pipe.rows.value.size }
}

// A line feed is put after the rows, since the last of them may have none.
pub fn PieceRows.size(self) -> Size { @end - @start + 1 }

// Here `from` and `to` count from the first row.
pub fn PieceRows.each_chunk<E>(self, from: Size, to: Size, use: fn([u8]) fails E | io.Error) {
  if from == to { return }
  (first, end) = (@start + from, min(@start + to, @end))
  match @bytes {
    :kept(bytes) => use(bytes.value[first..end])
    :in_file(file) => each_chunk_in(file, first, end, use)
    :closed(path, stat) => {
      file = io.open(path)
      if not file.stat().is_same_file(stat) { fail changed(@name) }
      each_chunk_in(file, first, end, use)
    }
  }

  if to == @size() { use("\n") }
}

fn each_chunk_in<E>(file: io.File, from: Size, to: Size, use: fn([u8]) fails E | io.Error) {
  var buffer = List.filled(min(chunk_bytes, to - from), u8(0))
  for at in from..to by chunk_bytes {
    edit chunk = buffer.first_items(to - at)
    if file.read_at(at, edit chunk) < chunk.size { fail file.error(:busy) }
    use(chunk)
  }
}

// Adds the rows in from..to, which begins with a line. A line that it cuts short is left out.
pub fn PieceRows.read_into(self, edit digest: Digest, from: Size, to: Size) {
  var parser = Parser.new(digest.layout, digest.timeline.runs.last()?.time)
  @each_chunk(from, to, chunk => {
    invariant parser.layout == digest.layout

    parser.add(chunk, (rows, groups) => digest.add(rows, groups)) catch BadLine(line) {
      fail BadFile { name: @name, reason: "{line}" }
    }
  })
}
