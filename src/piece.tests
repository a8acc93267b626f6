import system { FakeDisk }

with Fs, Disk, FileInfo, FileControl = FakeDisk.new()

fn closed_piece() -> PieceRows {
  io.save("a.csv", "time,1x\n0,1\n1,2")
  PieceRows.open("a.csv", "a.csv", [], stays_open: false)
}

fn PieceRows.read_all(self) -> List<u8> {
  var rows = List<u8>()
  @each_chunk(0, @size(), chunk => rows.extend(chunk))
  rows
}

test "a closed file that grows is read as far as it went" {
  closed = closed_piece()
  io.open_to_write("a.csv").add("\n2,3\n")
  expect closed.read_all() == "0,1\n1,2\n".bytes
}

test "a closed file that's replaced or removed is refused" {
  closed = closed_piece()
  io.save("a.csv", "time,1x\n0,5\n1,6")
  expect closed.read_all() fails BadFile { name: "a.csv", .. }

  io.remove("a.csv")
  expect closed.read_all() fails io.Error { reason: :missing, .. }
}
