import system { FakeDisk }

with Fs, Disk, FileInfo, FileControl = FakeDisk.new()

fn closed_segment() -> Segment {
  io.save("a.csv", "time,1x\n0,1\n1,2")
  Segment.open("a.csv", "a.csv", [], stays_open: false)
}

fn Segment.rows(self) -> List<u8> {
  var rows = List<u8>()
  @each_chunk(0, @size(), chunk => rows.extend(chunk))
  rows
}

test "a closed file that grows is read as far as it went" {
  segment = closed_segment()
  io.open_to_write("a.csv").add("\n2,3\n")
  expect segment.rows() == "0,1\n1,2\n".bytes
}

test "a closed file that's replaced or removed is refused" {
  segment = closed_segment()
  io.save("a.csv", "time,1x\n0,5\n1,6")
  expect segment.rows() fails BadFile { name: "a.csv", .. }

  io.remove("a.csv")
  expect segment.rows() fails io.Error { reason: :missing, .. }
}
