test "a curve's height and decay are found from its points" {
  points = List.filled_by(6, i => 3.0 * (-0.5 * F64(i)).exp())
  fit = least_squares([1.0, 0.0], values => {
    List.filled_by(6, i => (values[0] * (values[1] * F64(i)).exp() - points[i]) / 0.001)
  })

  expect (fit.values[0] - 3.0).abs() < 1e-6 and (fit.values[1] + 0.5).abs() < 1e-6
  expect fit.misfit < 1e-6
}

test "readings that disagree give their mean, and a value with no effect stays" {
  fit = least_squares([0.0, 7.0], values => [values[0] - 1.0, values[0] - 5.0])
  expect (fit.values[0] - 3.0).abs() < 1e-3 and fit.values[1] == 7.0
  expect (fit.misfit - 8.0).abs() < 1e-6
}

test "a step to where the model makes no sense is shortened" {
  fit = least_squares([100.0], values => [100.0 * values[0].ln()])
  expect (fit.values[0] - 1.0).abs() < 1e-4
  expect least_squares([-1.0], values => [values[0].ln()]).values == [-1.0]
}
