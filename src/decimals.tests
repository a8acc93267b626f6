import sim

fn word_of(cell: Str) -> u64 {
  text = "99999999,{cell}"
  text.bytes.load_be64(text.size - 8)
}

// What the vectors make of a cell, given the format of `like`: its number, or none if they leave it
// to `to_float`.
fn number_in(cell: Str, like: Str) -> F64? {
  var formats = [Formats {}; 2], numbers = [[0.0; lanes]], sizes = [[0; lanes]]
  learn_formats([word_of(like); lanes], edit formats)
  total = read_numbers([word_of(cell); lanes], formats, 11, edit numbers, edit sizes)
  expect total == 11 * sizes[0][9] and sizes[0][9] <= 8 * cell.size
  if sizes[0][9] == 8 * cell.size { numbers[0][9] } else { none }
}

test "decimals of up to eight characters are read" {
  cell = each("7", "-0.1234", "-12.3456", "12345678", ".1234567", "-.5")
  expect number_in(cell, cell) == cell.to_float()
}

test "other cells are left alone" {
  cell = each("12.345678", "-0.123456", "1.2.3", "1-2", "1e5", "-.", "5.", "")
  expect number_in(cell, cell) is none
}

test "one format serves for all the numbers with as many places" {
  expect number_in("-12.50", "0.25") == -12.5 and number_in("1.5", "0.25") is none
}

fn any_cell(size: Int) -> Text {
  chars = ["0", "1", "5", "9", "9", "8", "3", ".", "-", "/", ":", " ", "\u{1d}", "\u{3}"]
  List.filled_by(size, _ => "{sim.one_of(chars)}").join("")
}

test "a cell that's read at all is read as `to_float` reads it" (size: u8) {
  cell = any_cell(Int(size) % 11)
  for like in [cell[..], "0", "0.0", "0.000", ".0000000"] {
    if number_in(cell, like) is some(number) { expect cell.to_float()?.bits() == number.bits() }
  }
}
