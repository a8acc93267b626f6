import ./made_up { toward }

fn paired(earlier: [Pattern], later: [Pattern]) -> List<(Int, Int)> {
  pair(earlier, later, Reach { max_detuning: 0.4 })
    .map(it => (Int(it.earlier), Int(it.later)))
    .sorted()
}

test "patterns that trade places in frequency are followed by their shapes" {
  expect paired([toward(0.0, 1.0), toward(90.0, 1.1)], [toward(90.0, 0.9), toward(180.0, 1.05)])
    == [(0, 1), (1, 0)]
}

test "of two that fit, the closer one gets the partner" {
  expect paired([toward(0.0, 1.0)], [toward(0.0, 0.8), toward(0.0, 0.95)]) == [(0, 1)]
  expect paired([toward(20.0, 1.0), toward(5.0, 1.0)], [toward(0.0, 1.0)]) == [(1, 0)]
}

test "ties are still paired one to one" {
  same = toward(0.0, 1.0)
  expect paired([same, same], [same, same, same]) == [(0, 0), (1, 1)]
}

test "another shape, a distant frequency or an empty list has no partner" {
  expect paired([toward(0.0, 1.0)], [toward(50.0, 1.0), toward(0.0, 0.6)]) == []
  expect paired([], [toward(0.0, 1.0)]) == [] and paired([toward(0.0, 1.0)], []) == []
}

test "in a line that has slowed, a pattern isn't paired with a higher one that came down" {
  reach = Reach { max_detuning: 0.7, slowings: [0.3, 0.0] }
  (x, y) = (toward(0.0, 1.0), toward(90.0, 1.0))
  later = [toward(0.0, 0.74), toward(0.0, 1.0), toward(90.0, 0.74), toward(90.0, 1.0)]
  expect match_up([x, y], later, reach).partners == [later[0], later[3]]
  expect not fits(x, toward(0.0, 1.1), reach) and fits(y, toward(90.0, 1.1), reach)
}
