// A recording's file, which can be read in parts, and more than once.
import io
import ./channel { Channel }
import ./digest { Cutting, Digest, Miscut }
import ./recording { Layout, Parser }
import ./survey { Hertz, Survey }
import ./window

// A chunk stays in a core's own cache between being read and being parsed.
const chunk_bytes = 1 << 17

// The cutting is guessed from this many bytes of rows.
const head_bytes = 1 << 15

// A pipe can't be read again, so what came through it is kept.
type Bytes = in_file(io.File) | kept(List<u8>)

// The rows are the bytes from `start` to `end`.
pub type Source {
  bytes: Bytes,
  layout: Layout,
  start: Size,
  end: Size,
  max_hz: F64,
  guess: Cutting? = none,
}

pub fn Source.open(path: Path, ignored: [Channel], chosen_hz: Hertz?) -> Source {
  file = io.open(path)
  var reader = file.reader()
  layout = Layout.of(reader.read_until('\n') else [], ignored)
  max_hz = if chosen_hz is some(hz) { F64(hz) } else { survey.usual_max_hz(layout.channels) }
  var source = if reader.size() is some(size) {
    Source { bytes: :in_file(file), layout, start: reader.position(), end: size, max_hz }
  } else {
    kept = read_rest(reader, layout)
    Source { start: 0, end: kept.size, bytes: :kept(kept), layout, max_hz }
  }

  source.guess = source.guessed_cutting()
  source
}

// The lines are parsed as they come, so that a mistake ends even an endless stream.
fn read_rest(take reader: io.Reader, layout: Layout) -> List<u8> {
  var kept = List<u8>(), parser = Parser.new(layout)
  for chunk in take reader {
    parser.add(chunk, (_, _) => {})
    kept.extend(chunk)
  }

  kept
}

fn Source.each_chunk<E>(self, from: Size, to: Size, use: fn([u8]) fails E | io.Error) {
  match @bytes {
    :kept(bytes) => use(bytes[from..to])
    :in_file(file) => {
      var buffer = List.filled(min(chunk_bytes, to - from), u8(0))
      for at in from..to by chunk_bytes {
        edit chunk = buffer.first_items(to - at)
        if file.read_at(at, edit chunk) < chunk.size { fail file.error(:busy) }
        use(chunk)
      }
    }
  }
}

fn Source.guessed_cutting(self) -> Cutting? {
  var parser = Parser.new(@layout), head = Digest.new(@layout, none)
  @each_chunk(@start, min(@start + head_bytes, @end), chunk => {
    parser.add(chunk, (rows, groups) => head.add(rows, groups))
  })

  timing = try head.timeline.timing()
  stride = try window.rows_per_sample(timing.rate, @max_hz)

  // A filter isn't made for a window that the file has no room for.
  if window.rows_per_window(stride) > (@end - @start) / @layout.is_used.size { return none }
  Cutting { stride, usual_step: timing.usual_step }
}

fn Source.digest(self, cutting: Cutting?) -> Digest {
  var parser = Parser.new(@layout), result = Digest.new(@layout, cutting)
  @each_chunk(@start, @end, chunk => parser.add(chunk, (rows, groups) => result.add(rows, groups)))
  parser.finish((rows, groups) => result.add(rows, groups))
  result
}

pub data Changed {}

pub Changed is Shown {
  fn text(self) -> Text { "it changed while it was being read" }
}

pub fn Source.survey(self, name: Str) -> Survey {
  Survey.of(name, @digest(@guess), @max_hz) catch Miscut(wanted) {
    Survey.of(name, @digest(wanted.cutting), @max_hz) catch Miscut(_) { fail Changed {} }
  }
}
