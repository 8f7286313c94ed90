// Linear least squares with penalties, for a few dozen unknowns.

import math

// Its values begin at the row `start`. It's zero before and after them, and those rows cost no
// time.
pub data Column { start: Size = 0, values: List<F64> }

pub fn Column.end(self) -> Int { @start + @values.size }

fn Column.dot(self, other: Column) -> F64 {
  start = max(@start, other.start)
  end = min(@end(), other.end())
  if start >= end { return 0.0 }
  math.dot(
    @values[start - @start..end - @start],
    other.values[start - other.start..end - other.start],
  )
}

// The normal equations of a fit.
pub type Equations { matrix: List<List<F64>>, right: List<F64> }
  claim is_lower_triangle(@matrix, @right.size)

spec fn is_lower_triangle(matrix: [List<F64>], size: Int) -> Bool {
  matrix.size == size and every row in 0..size { matrix[row].size == row + 1 }
}

pub spec fn Equations.unknowns(self) -> Int { @right.size }

pub data Solution {
  coefficients: List<F64>,
  // How much each column lowers the squared misfit, beyond what the columns before it can.
  gains: List<F64>,
  // The natural logarithm of the matrix's determinant.
  log_determinant: F64,
}

// Each diagonal item grows by this share, so that columns that repeat each other share their
// coefficient and don't blow up.
const ridge = 1e-12

// Sets up the search for the mix of `columns` that's closest to `target`.
pub fn Equations.new(columns: [Column], target: [F64]) -> Equations {
  proved require every column in columns { column.end() <= target.size }

  claim result.unknowns() == columns.size

  Equations {
    matrix: List.filled_by(columns.size, row => {
      columns[..row + 1].map(column => columns[row].dot(column))
    }),
    right: columns.map(column => math.dot(column.values, target[column.start..column.end()])),
  }
}

// Adds a cost of `weight * x * x`, where x is the dot product of `stencil` with the coefficients
// that begin at `first`.
pub fn Equations.penalize(edit self, first: Int, stencil: [F64], weight: F64) {
  proved require 0 <= first <= @unknowns() - stencil.size

  claim @unknowns() == (old self).unknowns()

  for row, a in stencil {
    for column, b in stencil[..row + 1] { @matrix[first + row][first + column] += weight * a * b }
  }
}

// Solves by Cholesky's method. A column that adds nothing to the earlier ones gets a coefficient of
// zero.
pub fn Equations.solve(take self) -> Solution {
  claim result.coefficients.size == @unknowns() and result.gains.size == @unknowns()

  var factor = take @matrix, values = take @right, log_determinant = 0.0
  for row in 0..factor.size {
    // The zeros that begin a row stay zeros.
    first = factor[row].find_where(item => item != 0.0) else row
    for column in first..row {
      known = math.dot(factor[row][first..column], factor[column][first..column])
      factor[row][column] = (factor[row][column] - known) / factor[column][column]
    }

    pivot = factor[row][row] * (1.0 + ridge) - math.dot(factor[row][..row], factor[row][..row])
    factor[row][row] = if pivot > 0.0 { pivot.sqrt() } else { F64.infinity() }
    if pivot > 0.0 { log_determinant += pivot.ln() }
    values[row] = (values[row] - math.dot(factor[row][..row], values[..row])) / factor[row][row]
  }

  gains = values.map(value => value * value)
  for row in reverse 0..factor.size {
    values[row] /= factor[row][row]
    for column in 0..row { values[column] -= factor[row][column] * values[row] }
  }

  Solution { coefficients: values, gains, log_determinant }
}

// Returns the sum of the columns, each times its coefficient.
pub fn mix(columns: [Column], coefficients: [F64], size: Size) -> List<F64> {
  proved require coefficients.size >= columns.size, every column in columns { column.end() <= size }

  claim result.size == size

  var sums = List.filled(size, 0.0)
  for index, column in columns {
    for at, value in column.values { sums[column.start + at] += coefficients[index] * value }
  }

  sums
}
