import ./tower { Tower }

fn sightings_of(tower: Tower, count: Size) -> Sightings {
  tower.exact_patterns(count).map(it => some(copy it))
}

// The tower has twelve floors, with a sensor on every third.
fn findings_after(damage: [(Size, F64)], count: Size = 4) -> List<Finding> {
  usual = sightings_of(Tower {}, count)
  earlier = List.filled(3, usual)
  model = Model.of([3, 6, 9, 12], usual, earlier) else panic("a tower has a frame")
  assess(model, earlier, sightings_of(Tower { damage: copy damage }, count)) else panic("it's seen")
}

fn placed(findings: [Finding]) -> List<Bool> { findings.map(it => it.is_placed) }

test "a story that loses half its stiffness makes its span of three a third more flexible" {
  story = each(1..13)
  for span, finding in findings_after([(Size(story), 0.5)]) {
    is_weak = span == (story - 1) / 3
    expect finding.is_placed == is_weak
    expect (finding.later.exp() - if is_weak { 4.0 / 3.0 } else { 1.0 }).abs() < 1e-3
    expect finding.earlier.size == 3 and finding.earlier.all(value => value.abs() < 1e-6)
  }
}

test "damage that's spread over one span, or over several, is placed" {
  expect placed(findings_after([(4, 0.8), (5, 0.8), (6, 0.8)])) == [false, true, false, false]
  expect placed(findings_after([(2, 0.5), (6, 0.6), (7, 0.7)])) == [true, true, true, false]
}

test "a change that the patterns hardly show isn't placed" {
  expect not placed(findings_after([(12, 0.9)], 1)).has(true)
}

test "a stiffened span is measured, and nothing is placed" {
  findings = findings_after([(5, 2.0)])
  expect findings[1].later < -0.1 and not placed(findings).has(true)
}
