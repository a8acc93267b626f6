import system { FakeDisk }
import ./piece { PieceRows }
import ./tower { Tower }

fn disk() -> FakeDisk {
  tower = Tower { floors: 6, sensors: [3, 6], lines: [("x", 1.1)] }
  var result = FakeDisk.new()
  for day in 1..=3 { result.files["{day}.csv"] = tower.csv(8, day).into_bytes() }

  // The second day loses a row in its third window, and the fourth is the first with a late
  // mistake.
  var lines = tower.csv(8, 2).lines().map(line => "{line}")
  _ = lines.remove(5000)
  result.files["2.csv"] = lines.join("\n").into_bytes()
  result.files["4.csv"] = (tower.csv(8, 1) + "0,1,1\n").into_bytes()

  // The fifth has a stuck channel, and the sixth has one with a blank every 40 s.
  rows = tower.csv(8, 1).lines().map(line => "{line}")
  var stuck = copy rows, patchy = copy rows
  for i in 1..rows.size { stuck[i] = "{rows[i].cut_last(',').0},7" }
  for i in 500..rows.size by 1000 { patchy[i] = "{rows[i].cut_last(',').0}," }
  result.files["5.csv"] = stuck.join("\n").into_bytes()
  result.files["6.csv"] = patchy.join("\n").into_bytes()
  result
}

with Fs, Disk, FileInfo, FileControl = disk()

fn sources_of(days: [Int]) -> List<Source> {
  days.map(day => Source.new("{day}.csv", [PieceRows.open("{day}.csv", "./{day}.csv", [])], none))
}

test "cores that share the portions give the surveys that one core gives" {
  set_time_limit(120s)
  sources = sources_of([1, 2, 3])
  expect sources.all(it => it.portion_count(1) >= 4)
  expect survey_all(sources, vital: 0, portion_bytes: 1)
    == sources.map(it => Outcome.surveyed(it.survey()))
}

test "a recording with a mistake has no survey, and the others have theirs unless it's vital" {
  set_time_limit(120s)
  vital = each(1, 2)
  found = survey_all(sources_of([1, 4, 3]), vital, portion_bytes: 1)
  expect found[0] is :surveyed(_) and found[1] is :unknown
  if vital == 1 { expect found[2] is :surveyed(_) }
}

test "cores find a recording unusable for the reason that one core finds" {
  set_time_limit(120s)
  sources = sources_of([each(5, 6)])
  [:unusable(reason)] =
    survey_all(sources, vital: 0, portion_bytes: 1) else panic("it has a failed channel")
  expect sources[0].survey() fails Unusable(found) and found == reason
}

test "the portions may come in any order, and the last one gets them all" {
  sources = sources_of([2])
  source = sources[0]
  count = source.portion_count(1)
  var shelf = Piles { piles: [Pile.new(count)] }
  for portion in reverse 1..count {
    expect shelf.put(Job { recording: 0, portion }, source.portion(portion, 1)) is none
  }

  expect not shelf.is_wanted(Job { recording: 0, portion: 3 })
  portions =
    shelf.put(Job { recording: 0, portion: 0 }, source.portion(0, 1)) else panic("it's the last")
  expect source.survey_from(portions) == source.survey()
}
