// The plain solver that the package is compared with. It writes the whole matrix out, and shares
// none of the package's arithmetic.

import math
import tridiagonal { Matrix, Solution }

pub fn dense(matrix: Matrix) -> List<List<F64>> {
  n = matrix.size()
  var rows = List.filled(n, List.filled(n, 0.0))
  for i in 0..n {
    rows[i][i] += matrix.diagonal[i]
    if matrix.is_ring or i > 0 { rows[i][(i + n - 1) % n] += matrix.lower[i] }
    if matrix.is_ring or i < n - 1 { rows[i][(i + 1) % n] += matrix.upper[i] }
  }

  rows
}

// Gauss-Jordan elimination, with row swaps. Returns none at a zero pivot.
pub fn inverse(matrix: Matrix) -> List<List<F64>>? {
  n = matrix.size()
  var rows = dense(matrix)
  for i in 0..n {
    rows[i].append(List.filled_by(n, j => if i == j { 1.0 } else { 0.0 }))
  }

  for column in 0..n {
    best = try rows[column..].find_max_by(row => row[column].abs())
    rows.swap(column, column + best)
    pivot = rows[column][column]
    if pivot == 0.0 { return none }

    pivot_row = rows[column].map(entry => entry / pivot)
    for edit row in rows {
      multiplier = row[column]
      for j in column..2 * n { row[j] -= multiplier * pivot_row[j] }
    }

    rows[column] = pivot_row
  }

  rows.map(row => copy row[n..])
}

// The Thomas algorithm, for an open matrix that needs no row swaps and is too long to write out.
pub fn textbook(matrix: Matrix, right_side: [F64]) -> List<F64> {
  var pivots = copy matrix.diagonal, x = copy right_side
  for i in 1..x.size {
    multiplier = matrix.lower[i] / pivots[i - 1]
    pivots[i] -= multiplier * matrix.upper[i - 1]
    x[i] -= multiplier * x[i - 1]
  }

  for i in reverse 0..x.size {
    if i + 1 < x.size { x[i] -= matrix.upper[i] * x[i + 1] }
    x[i] /= pivots[i]
  }

  x
}

pub fn largest(numbers: [F64]) -> F64 { numbers.map(number => number.abs()).max() else 0.0 }

pub fn doubled(numbers: [F64], times: Int) -> List<F64> {
  numbers.map(number => number.ldexp(times))
}

fn weight(matrix: Matrix, i: Int) -> F64 {
  matrix.lower[i].abs() + matrix.diagonal[i].abs() + matrix.upper[i].abs()
}

// Skeel's condition number: how much a small change to each row can be magnified in the solution.
pub fn condition(matrix: Matrix, inverted: [List<F64>]) -> F64 {
  weights = List.filled_by(matrix.size(), i => weight(matrix, i))
  largest(inverted.map(row => math.dot(row.map(entry => entry.abs()), weights)))
}

// How far an equation's two sides differ in exact arithmetic, and how far a few roundings of its
// terms could move that.
data Miss { error: F64, rounding: F64 }

fn miss(matrix: Matrix, right_side: [F64], x: [F64], i: Int) -> Miss {
  n = matrix.size()
  var terms: List<(F64, F64)> = [(matrix.diagonal[i], x[i])]
  if matrix.is_ring or i > 0 { terms.push((matrix.lower[i], x[(i + n - 1) % n])) }
  if matrix.is_ring or i < n - 1 { terms.push((matrix.upper[i], x[(i + 1) % n])) }

  // An exact sum can't take a product that overflows.
  bits = if terms.sum(((a, b)) => (a * b).abs()).is_finite() { 0 } else { 1000 }
  var sum = math.ExactSum.new(), size = 0.0
  sum.add(-right_side[i].ldexp(-bits))
  for (coefficient, unknown) in terms {
    sum.add_product(coefficient.ldexp(-bits), unknown)
    size += (coefficient.ldexp(-bits) * unknown).abs()
  }

  error = sum.value().abs()
  Miss {
    error: error.ldexp(bits),
    rounding: (2.0 * F64.epsilon() * (size + error)).ldexp(bits) + 2e-323,
  }
}

// An unknown that's smaller than this may come back as 0.
pub const faintest = 2.3e-308

// The sum of the magnitudes of an equation's coefficients whose unknowns are 0.
fn weight_of_zeros(matrix: Matrix, x: [F64], i: Int) -> F64 {
  n = matrix.size()
  terms = [
    (matrix.lower[i], x[(i + n - 1) % n]),
    (matrix.diagonal[i], x[i]),
    (matrix.upper[i], x[(i + 1) % n]),
  ]
  terms.sum(((coefficient, unknown)) => if unknown == 0.0 { coefficient.abs() } else { 0.0 })
}

// Expects each equation to hold within the tolerance, and the residual to be the true one. The
// errors are worked out exactly, and the package's own may be off by a few roundings.
pub fn expect_satisfies(matrix: Matrix, right_side: [F64], solution: Solution) {
  expect_within_tolerance(matrix, right_side, solution.x)
  expect_true_residual(matrix, right_side, solution)
}

pub fn expect_within_tolerance(
  matrix: Matrix,
  right_side: [F64],
  unknowns: [F64],
  tolerance: F64 = 1e-13,
) {
  expect unknowns.size == matrix.size()

  // A faint solution is enlarged, so that nothing here underflows.
  bits = if largest(unknowns) < 1e-200 { 600 } else { 0 }
  (wanted, x) = (doubled(right_side, bits), doubled(unknowns, bits))
  size = largest(x)
  for i in 0..matrix.size() {
    rounding = 4.0 * F64.epsilon() * size * weight(matrix, i)
    lost = faintest.ldexp(bits) * weight_of_zeros(matrix, x, i)
    expect miss(matrix, wanted, x, i).error
      <= tolerance * size * weight(matrix, i) + rounding + lost
  }
}

pub fn expect_true_residual(matrix: Matrix, right_side: [F64], solution: Solution) {
  var at_least = 0.0, at_most = 0.0
  for i in 0..matrix.size() {
    Miss { error, rounding } = miss(matrix, right_side, solution.x, i)
    if error > rounding { at_least = max(at_least, error - rounding) }
    at_most = max(at_most, error + rounding)
  }

  expect at_least <= solution.residual <= at_most
}

// Expects the plain solver's answer, as nearly as the matrix's condition allows.
pub fn expect_agrees(matrix: Matrix, right_side: [F64], solution: Solution) {
  expect_satisfies(matrix, right_side, solution)

  inverted = inverse(matrix) else panic("the plain solver found it singular")
  x = inverted.map(row => math.dot(row, right_side))
  allowed = 2e-13 * condition(matrix, inverted) * largest(x)
  for i, unknown in x { expect solution.x[i].is_near(unknown, allowed) }
}
