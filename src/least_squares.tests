fn is_near(a: [F64], b: [F64]) -> Bool {
  a.size == b.size and List.filled_by(a.size, at => (a[at] - b[at]).abs()).all(miss => miss < 1e-6)
}

fn dense(columns: [List<F64>]) -> List<Column> { columns.map(values => Column { values }) }

test "a straight line is fitted through scattered points" {
  columns = dense([[1.0, 1.0, 1.0], [0.0, 1.0, 2.0]])
  solution = Equations.new(columns, [6.0, 0.0, 0.0]).solve()
  expect is_near(solution.coefficients, [5.0, -3.0])
  expect is_near(solution.gains, [12.0, 18.0])
  expect solution.log_determinant.is_near(6.0.ln(), 1e-9)
  expect is_near(mix(columns, solution.coefficients, 3), [5.0, 2.0, -1.0])
}

test "a penalty on a difference pulls two coefficients together" {
  columns = dense([[1.0, 0.0], [0.0, 1.0]])
  var equations = Equations.new(columns, [0.0, 3.0])
  equations.penalize(0, [1.0, -1.0], 1.0)
  expect is_near(equations.solve().coefficients, [1.0, 2.0])
}

test "empty and repeated columns do no harm" {
  columns = dense([[0.0, 0.0], [1.0, 2.0], [1.0, 2.0]])
  coefficients = Equations.new(columns, [2.0, 4.0]).solve().coefficients
  expect coefficients[0] == 0.0
  expect is_near(mix(columns, coefficients, 2), [2.0, 4.0])
}

test "a column's zeros may be left out" {
  short = [
    Column { values: [1.0, 2.0] },
    Column { start: 1, values: [3.0, 1.0] },
    Column { start: 3, values: [2.0] },
  ]

  coefficients = Equations.new(short, [1.0, 8.0, 2.0, 6.0]).solve().coefficients
  expect is_near(coefficients, [1.0, 2.0, 3.0])
  expect is_near(mix(short, coefficients, 4), [1.0, 8.0, 2.0, 6.0])
}
