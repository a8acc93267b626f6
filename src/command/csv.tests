// Makes recordings for the command's tests, and spoils them.
import random
import time
import server/scenarios { write_file }
import ../tower { Tower }

// At a row a second and --max-hz 0.4, it takes just this many rows to make four windows.
pub const slow_rows = 4208

// A recording's cells. Each row has its time, and then a reading for each of the `channels`.
pub data Csv { channels: List<Text>, rows: List<List<Text>> }

pub fn Csv.of(tower: Tower, minutes: Size, seed: Int) -> Csv {
  lines = tower.csv(minutes, seed).lines().map(line => line.split(',').map(it => "{it}"))
  Csv { channels: lines[0][1..], rows: lines[1..] }
}

// A slow tower with the sensors 10x and 20x, whose lowest story keeps this share of its stiffness.
pub fn two_sensors(seed: Int, kept: F64 = 1.0, rows: Size = slow_rows) -> Csv {
  tower = Tower { floors: 6, sensors: [3, 6], damage: [(1, kept)] }
  slow_recording(tower, seed, rows).named(["10x", "20x"])
}

// The same with four. It has one story for each span, as more would sway too fast for its rate.
pub fn four_sensors(seed: Int, kept: F64 = 1.0, rows: Size = slow_rows) -> Csv {
  tower = Tower { floors: 4, sensors: [1, 2, 3, 4], damage: [(1, kept)] }
  slow_recording(tower, seed, rows).named(["5x", "10x", "15x", "20x"])
}

fn slow_recording(tower: Tower, seed: Int, rows: Size) -> Csv {
  Csv.of(Tower { ..tower, lines: [("x", 0.07)], rate: 1 }, rows.ceil_div(60), seed).cut(0, rows)
}

pub fn Csv.text(self) -> Text {
  "time,{@channels.join(",")}\n" + @rows.map(row => row.join(",") + "\n").join("")
}

pub fn Csv.save(self, name: Str) { write_file(name, @text()) }

// Saves the rows as p1.csv, p2.csv and so on, with a new piece at each of the `cuts`. Returns the
// options that give them.
pub fn Csv.save_pieces(self, cuts: [Int]) -> Text {
  ends = [0] + cuts + [@rows.size]
  for i in 1..ends.size { @cut(ends[i - 1], ends[i]).save("p{i}.csv") }
  List.filled_by(cuts.size + 1, i => "--after p{i + 1}.csv").join(" ")
}

// Just the rows first..end, with the times that they had.
pub fn Csv.cut(self, first: Int, end: Int) -> Csv {
  Csv { channels: @channels, rows: @rows[first..end] }
}

pub fn Csv.followed_by(take self, other: Csv) -> Csv {
  @rows.extend(other.rows)
  self
}

// Gives each row a new time, from its number.
pub fn Csv.timed(take self, cell: fn(Int) -> Text) -> Csv {
  for number, edit row in @rows { row[0] = cell(number) }
  self
}

// Has a row a second, from this one on.
pub fn Csv.starting_at(take self, second: Int, is_dated: Bool = false) -> Csv {
  @timed(row => {
    if is_dated { time.format(Moment.from_seconds(second + row)) } else { "{second + row}" }
  })
}

pub fn Csv.named(take self, channels: List<Text>) -> Csv { Csv { channels, rows: take @rows } }

pub fn Csv.with_channel(take self, name: Str, cell: Str) -> Csv {
  @channels.push(name)
  for edit row in @rows { row.push(cell) }
  self
}

pub fn Csv.without(take self, name: Str) -> Csv {
  column = @column(name)
  _ = @channels.remove(column - 1)
  for edit row in @rows { _ = row.remove(column) }
  self
}

// Gives the channel new cells. `cell` is given the row's number and the old reading.
pub fn Csv.changed(take self, name: Str, cell: fn(Int, Int) -> Text) -> Csv {
  column = @column(name)
  for number, edit row in @rows { row[column] = cell(number, reading_in(row[column])) }
  self
}

pub fn Csv.stuck(take self, name: Str) -> Csv { @changed(name, (_, _) => "7") }

pub fn Csv.broken(take self, name: Str) -> Csv { @changed(name, (_, _) => "broken") }

pub fn Csv.blank_where(take self, name: Str, is_blank: fn(Int) -> Bool) -> Csv {
  @changed(name, (row, reading) => if is_blank(row) { "" } else { "{reading}" })
}

pub fn Csv.patchy(take self, name: Str) -> Csv { @blank_where(name, row => row % 60 == 30) }

// The ways in which a sensor can disagree with its line.
pub type Trouble = reversed | doubled | halved | spiky | hissing | drowned

pub fn Csv.troubled(take self, name: Str, trouble: Trouble) -> Csv {
  var rng = random.new(1)
  reach = @rows.map(row => reading_in(row[@column(name)]).abs()).max() else panic("it has rows")
  @changed(name, (row, reading) => {
    hiss = rng.below(reach) - reach / 2
    match trouble {
      :reversed => "{-reading}"
      :doubled => "{2 * reading}"
      :halved => "{F64(reading) / 2.0}"
      :spiky => if row % 60 == 30 { "-999999" } else { "{reading}" }
      :hissing => "{hiss}"
      :drowned => "{reading + 4 * hiss}"
    }
  })
}

fn Csv.column(self, name: Str) -> Size { 1 + (@channels.find(name) else panic("it has that one")) }

fn reading_in(cell: Str) -> Int { cell.to_int() else panic("a reading is a whole number") }
