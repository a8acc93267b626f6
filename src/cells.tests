import sim

// What the vectors make of a cell: its number, or none if they leave it to `to_float`.
fn number_in(cell: Str) -> F64? {
  padding = "9".repeat(margin)
  text = "{padding}\n1,{cell}\r\n{padding}"
  var found = Cells {}, numbers = [[0.0; lanes]], sizes = [[0; lanes]]
  found.split(text, margin + 1, text.size - margin)
  expect found.lines
    == [Line { start: margin + 1, end: margin + 3 + cell.size, first: 0, cells: 2 }]

  total = read_numbers(found.words[..lanes], 2, edit numbers, edit sizes)
  expect total == 8 + sizes[0][1] and sizes[0][1] <= 8 * cell.size
  if sizes[0][1] == 8 * cell.size { numbers[0][1] } else { none }
}

test "decimals of up to eight characters are read" {
  cell = each("7", "-0.1234", "-12.3456", "12345678", ".1234567", "-.5")
  expect number_in(cell) == cell.to_float()
}

test "other cells are left alone" {
  expect number_in(each("12.345678", "-0.123456", "1.2.3", "1-2", "1e5", "-.", "5.", "")) is none
}

test "a cell that's read at all is read as `to_float` reads it" (size: u8) {
  chars = ["0", "1", "5", "9", "9", "8", "3", ".", "-", "/", ":", " "]
  cell = List.filled_by(Int(size) % 11, _ => "{sim.one_of(chars)}").join("")
  if number_in(cell) is some(number) { expect cell.to_float()?.bits() == number.bits() }
}
