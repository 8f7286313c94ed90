fn is_near(a: [F64], b: [F64]) -> Bool {
  a.size == b.size and List.filled_by(a.size, at => (a[at] - b[at]).abs()).all(miss => miss < 1e-6)
}

test "a straight line is fitted through scattered points" {
  columns: List<List<F64>> = [[1.0, 1.0, 1.0], [0.0, 1.0, 2.0]]
  solution = Equations.new(columns, [6.0, 0.0, 0.0]).solve()
  expect is_near(solution.coefficients, [5.0, -3.0])
  expect is_near(solution.gains, [12.0, 18.0])
  expect solution.log_determinant.is_near(6.0.ln(), 1e-9)
  expect is_near(mix(columns, solution.coefficients, 3), [5.0, 2.0, -1.0])
}

test "a penalty on a difference pulls two coefficients together" {
  columns: List<List<F64>> = [[1.0, 0.0], [0.0, 1.0]]
  var equations = Equations.new(columns, [0.0, 3.0])
  equations.penalize(0, [1.0, -1.0], 1.0)
  expect is_near(equations.solve().coefficients, [1.0, 2.0])
}

test "empty and repeated columns do no harm" {
  columns: List<List<F64>> = [[0.0, 0.0], [1.0, 2.0], [1.0, 2.0]]
  coefficients = Equations.new(columns, [2.0, 4.0]).solve().coefficients
  expect coefficients[0] == 0.0
  expect is_near(mix(columns, coefficients, 2), [2.0, 4.0])
}
