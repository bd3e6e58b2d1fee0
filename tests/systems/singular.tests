// Singular matrices, and ones that nearly are.

import random
import tridiagonal { Matrix, solve }
import ../helpers/plain { expect_agrees }
import ../helpers/samples {
  matrix_of, numbers, right_sides_for, sample, singular_matrix, solve_one, uniform, whole_numbers,
}

type SmallSize = Int where 1 <= it <= 7
type LongSize = Int where 2 <= it <= 300

// Expands by minors, which is exact for small whole numbers.
fn determinant(rows: [List<F64>]) -> F64 {
  if rows.is_empty() { return 1.0 }

  var sum = 0.0
  for j, entry in rows[0] {
    if entry == 0.0 { continue }
    minor = rows[1..].map(row => row[..j] + row[j + 1..])
    sum += (if j % 2 == 0 { entry } else { -entry }) * determinant(minor)
  }

  sum
}

test "a small matrix is singular just when its determinant is 0" (size: SmallSize, seed: u32) {
  var rng = random.new(seed)
  for _ in 0..10 {
    lists = List.filled_by(4, _ => whole_numbers(edit rng, size, 3))
    matrix = matrix_of(lists[0], lists[1], lists[2], rng.chance(0.5))
    answer = solve_one(matrix, lists[3])
    if determinant(plain.dense(matrix)) == 0.0 {
      expect answer == :unsolved(:singular)
    } else {
      expect_agrees(matrix, lists[3], answer.solution())
    }
  }
}

test "rounding doesn't hide a singular matrix" (size: LongSize, is_ring: Bool, seed: u32) {
  var rng = random.new(seed)
  matrix = singular_matrix(edit rng, size, is_ring)
  expect solve_one(matrix, numbers(edit rng, size)) == :unsolved(:singular)
  expect solve_one(matrix, matrix.times(numbers(edit rng, size))) == :unsolved(:singular)
}

test "nor does the rounding of subnormal entries" {
  // The second column would be (-1.4, 1.4 * 1.4) times the smallest F64, if that weren't rounded.
  matrix = Matrix.open([-1.4], [1.0, 1e-323], [-5e-324])
  expect solve_one(matrix, [0.0, 5e-324]) == :unsolved(:singular)
}

test "steady heat flow with no way out is singular" (size: LongSize, is_ring: Bool, seed: u32) {
  var rng = random.new(seed)
  var upper = List.filled_by(size, _ => -0.5 - rng.float())
  if not is_ring { upper[size - 1] = 0.0 }
  lower = upper[size - 1..] + upper[..size - 1]
  matrix = matrix_of(lower, List.filled_by(size, i => -lower[i] - upper[i]), upper, is_ring)
  expect solve_one(matrix, numbers(edit rng, size)) == :unsolved(:singular)
}

test "a matrix whose inverse is huge is singular, though its pivots are all 1" {
  size = each(100, 2000)
  diagonal = [1.0] + [-1.0].repeat(size - 1)
  matrix = matrix_of([1.0].repeat(size), diagonal, [-2.0].repeat(size), is_ring: false)
  expect solve_one(matrix, [1.0].repeat(size)) == :unsolved(:singular)
}

test "a ring of one whose entries cancel out is singular" {
  expect solve_one(Matrix.ring([0.1], [0.2], [-0.3]), [1.0]) == :unsolved(:singular)
}

test "a ring that's only dominant in its last digits is singular, alone or beside others" {
  var rng = random.new(1)
  size = each(3, 8, 50)
  var matrices = List.filled_by(each(1, 8), _ => sample(edit rng, :dominant, size, is_ring: true))
  matrices[0] = uniform(size, -1.0, each(2.0000000000000004, 2.000000000000001), -1.0, true)
  expect solve(matrices, right_sides_for(edit rng, matrices))[0] == :unsolved(:singular)
}

test "as less heat leaks away, a system leaves the lanes, and then counts as singular" {
  is_ring = each(false, true)
  for bits in 1..=51 {
    // Its condition is about 4 over the leak, which is 1e12 at 38 bits and 1e15 at 48.
    leak = F64(1.0).ldexp(-bits)
    diagonal = List.filled_by(8, i => leak + if is_ring or 0 < i < 7 { 2.0 } else { 1.0 })
    answer = solve_one(matrix_of([-1.0; 8], diagonal, [-1.0; 8], is_ring), [1.0; 8])
    if bits >= 48 {
      expect answer == :unsolved(:singular)
    } else {
      expect answer.solution().method == if bits >= 38 { :pivoting } else { :lanes }
    }
  }
}

test "a matrix that's nearly singular, but leaves some digits, is solved" {
  matrix = uniform(10, -1.0, 2.0 + each(1e-6, 1e-13), -1.0, is_ring: true)
  expect_agrees(matrix, [1.0; 10], solve_one(matrix, [1.0; 10]).solution())
}
