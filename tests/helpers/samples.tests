// Systems for the tests to solve.

import random { Rng }
import tridiagonal { Answer, Matrix, factor, solve }

// - `dominant`: each diagonal entry outweighs the rest of its row, so no pivot is small.
// - `arbitrary`: any entries.
// - `small_pivots`: about a third of the diagonal entries are tiny.
// - `sparse`: many diagonal entries are zero, so the matrix is often singular.
pub type Kind = dominant | arbitrary | small_pivots | sparse

pub type Length = Int where 0 <= it <= 20
pub data Shape { kind: Kind, size: Length, is_ring: Bool }
pub type Shapes = List<Shape> where it.size <= 40

pub fn numbers(edit rng: Rng, size: Size) -> List<F64> {
  List.filled_by(size, _ => 2.0 * rng.float() - 1.0)
}

// Takes a number for each row in all three lists, and drops the corners if it isn't a ring.
pub fn matrix_of(lower: [F64], diagonal: [F64], upper: [F64], is_ring: Bool) -> Matrix {
  if is_ring { return Matrix.ring(lower, diagonal, upper) }
  links = max(diagonal.size - 1, 0)
  Matrix.open(lower.last_items(links), diagonal, upper.first_items(links))
}

// A matrix whose rows are all the same.
pub fn uniform(size: Size, lower: F64, diagonal: F64, upper: F64, is_ring: Bool) -> Matrix {
  matrix_of([lower].repeat(size), [diagonal].repeat(size), [upper].repeat(size), is_ring)
}

// Multiplies row i by 2^rows[i], and column i by 2^columns[i].
pub fn in_units(matrix: Matrix, rows: [Int], columns: [Int]) -> Matrix {
  n = matrix.size()
  matrix_of(
    List.filled_by(n, i => matrix.lower[i].ldexp(rows[i] + columns[(i + n - 1) % n])),
    List.filled_by(n, i => matrix.diagonal[i].ldexp(rows[i] + columns[i])),
    List.filled_by(n, i => matrix.upper[i].ldexp(rows[i] + columns[(i + 1) % n])),
    matrix.is_ring,
  )
}

pub fn sample(edit rng: Rng, kind: Kind, size: Size, is_ring: Bool) -> Matrix {
  diagonal = numbers(edit rng, size).map(entry => match kind {
    :dominant => entry + F64(2.1).copysign(entry)
    :arbitrary => entry
    :small_pivots => if rng.chance(0.3) { entry * F64(10.0).powi(-rng.below(20)) } else { entry }
    :sparse => if rng.chance(0.7) { 0.0 } else { entry }
  })

  matrix_of(numbers(edit rng, size), diagonal, numbers(edit rng, size), is_ring)
}

pub fn batch(edit rng: Rng, shapes: [Shape]) -> List<Matrix> {
  shapes.map(shape => sample(edit rng, shape.kind, shape.size, shape.is_ring))
}

pub fn right_sides_for(edit rng: Rng, matrices: [Matrix]) -> List<List<F64>> {
  matrices.map(matrix => numbers(edit rng, matrix.size()))
}

pub fn solve_one(matrix: Matrix, right_side: [F64]) -> Answer {
  solve([matrix], [copy right_side])[0]
}

// Unlike the numbers, these are equal for two NaNs, and differ for 0 and -0.
pub fn bits(list: [F64]) -> List<u64> { list.map(number => number.bits()) }

// Solves afresh, and expects kept factors to give the same answers, in place or not.
pub fn solve_every_way(matrices: [Matrix], right_sides: [List<F64>]) -> List<Answer> {
  answers = solve(matrices, right_sides)
  factors = factor(matrices)
  expect factors.solve(right_sides) == answers

  var values = copy right_sides
  for i, outcome in factors.solve_in_place(edit values) {
    match answers[i] {
      :solved(solution) =>
        expect outcome == :solved(solution.residual, solution.method) and values[i] == solution.x
      :unsolved(reason) =>
        expect outcome == :unsolved(reason) and bits(values[i]) == bits(right_sides[i])
    }
  }

  answers
}

// Expects the same answer by every way of solving, alone or in the lanes beside dominant systems.
pub fn solve_among_others(matrix: Matrix, right_side: [F64]) -> Answer {
  answer = solve_every_way([matrix], [copy right_side])[0]
  other = uniform(matrix.size(), 1.0, 4.0, 1.0, matrix.is_ring)
  expect solve_every_way([other, matrix, other], [copy right_side; 3])[1] == answer
  answer
}

pub fn whole_numbers(edit rng: Rng, size: Size, limit: Int) -> List<F64> {
  List.filled_by(size, _ => F64(rng.below(2 * limit + 1) - limit))
}

// The diagonal is chosen so that the matrix takes a list of 1s and -1s exactly to zero.
pub fn singular_matrix(edit rng: Rng, size: Size, is_ring: Bool) -> Matrix {
  lower = whole_numbers(edit rng, size, 1000)
  upper = whole_numbers(edit rng, size, 1000)
  signs = numbers(edit rng, size).map(number => F64(1.0).copysign(number))
  rest = matrix_of(lower, [0.0].repeat(size), upper, is_ring).times(signs)
  matrix_of(lower, List.filled_by(size, i => -rest[i] * signs[i]), upper, is_ring)
}
