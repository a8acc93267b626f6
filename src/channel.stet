// A channel is one sensor's measurement in one direction. Its name, such as 12x or -1north, gives
// its floor and then its line. The channels of a line are above each other and point the same way.

const digits = ascii_set("0123456789")

// The ground floor is 0.
pub data Channel { floor: i16, line: Text }

pub Channel is Shown {
  fn text(self) -> Text { "{@floor}{@line}" }
}

pub fn Channel.parse(name: Str) -> Channel? {
  floor_end = name.skip(if name.starts_with("-") { 1 } else { 0 }, digits)
  floor = try i16.of(try name[..floor_end].to_int())
  line = name[floor_end..]
  if not (try line.get(0)).is_letter() { return none }
  if not line.bytes.all(byte => byte.is_letter() or byte.is_digit() or byte == '_') { return none }
  Channel { floor, line }
}

pub fn Channel.is_above(self, other: Channel) -> Bool {
  @line == other.line and @floor > other.floor
}

// The names of the lines, each once.
pub fn lines_of(channels: [Channel]) -> List<Text> { Set.of(channels.map(it => it.line)).keys() }

test Channel.parse {
  "12x"       => Channel { floor: 12, line: "x" }
  "-1north_2" => Channel { floor: -1, line: "north_2" }
  "12"        => none
  "x12"       => none
  "1.5x"      => none
  "3x y"      => none
  "99999x"    => none
}
