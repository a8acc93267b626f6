import sim

test "lines and words are where a plain split puts them" (size: u8, longest: u8) {
  var text = "9".repeat(margin), lines = List<Line>(), words = List<u64>()
  for _ in 0..1 + Int(size) % 30 {
    (start, first, cells) = (text.size, words.size, 1 + Sim.below(20))
    for cell in 0..cells {
      text.add(if cell > 0 { "," } else { "" })
      text.add("{words.size}abcdefghijkl".first_bytes(Sim.below(1 + Int(longest) % 13)))
      words.push(text.bytes.load_be64(text.size - 8))
    }

    lines.push(Line { start, end: text.size, first, cells })
    text.add(sim.one_of(["\n", "\r\n"]))
  }

  end = text.size
  text.add("1,\n".repeat(margin))
  var found = Cells.new()
  found.split(text, margin, end)
  expect found.lines == lines and found.words[..words.size] == words
}
