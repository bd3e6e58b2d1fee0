// Solving systems afresh, and what's reported or refused.

import random
import tridiagonal { Matrix, Mismatch, Reason, solve }
import ../helpers/plain { expect_agrees, expect_satisfies }
import ../helpers/samples { Shapes, numbers, solve_one, uniform }

test "a mixed batch agrees with the plain solver, in order" (shapes: Shapes, seed: u32) {
  var rng = random.new(seed)
  matrices = samples.batch(edit rng, shapes)
  right_sides = samples.right_sides_for(edit rng, matrices)
  answers = solve(matrices, right_sides)
  expect answers.size == matrices.size

  for i, matrix in matrices {
    match answers[i] {
      :solved(solution) => expect_agrees(matrix, right_sides[i], solution)
      :unsolved(reason) => {
        expect reason == :singular
        condition = plain.inverse(matrix).map(inverted => plain.condition(matrix, inverted))
        expect (condition else F64.infinity()) > 1e13
      }
    }
  }
}

test "a zero or tiny first pivot is swapped away" {
  matrix = Matrix.open([1.0], [each(0.0, 1e-300, 1e-20, 1e-8), 1.0], [1.0])
  solution = solve_one(matrix, [1.0, 2.0]).solution()
  expect solution.method == :pivoting
  expect_agrees(matrix, [1.0, 2.0], solution)
}

test "a ring that only passes each value on is solved" {
  matrix = uniform(each(2, 3, 4, 9), 0.0, 0.0, 1.0, is_ring: true)
  right_side = List.filled_by(matrix.size(), i => F64(i))
  x = solve_one(matrix, right_side).solution().x
  expect x == [F64(x.size - 1)] + right_side[..x.size - 1]
}

test "a long system with no dominant diagonal meets the tolerance" {
  var rng = random.new(1)
  matrix = uniform(2000, 1.0, each(0.0, -0.3, 1.9), 1.0, is_ring: false)
  right_side = numbers(edit rng, 2000)
  expect_satisfies(matrix, right_side, solve_one(matrix, right_side).solution())
}

test "a NaN or an infinity is reported, wherever it is" {
  var lists = [[1.0; 5], [4.0; 5], [1.0; 5], [1.0; 5]]
  lists[each(0..4)][each(0..5)] = each(F64.nan(), F64.infinity())
  expect solve_one(Matrix.ring(lists[0], lists[1], lists[2]), lists[3]) == :unsolved(:not_finite)
}

test "a solution that's too large is reported" {
  matrix = uniform(3, 0.0, 1e-200, 0.0, is_ring: each(false, true))
  expect solve_one(matrix, [1.0, 1e200, 1.0]).solution() fails :overflow
}

test "right sides that don't match the matrices are refused" {
  matrices = [uniform(1, 1.0, 4.0, 1.0, false), uniform(2, 1.0, 4.0, 1.0, true)]
  expect solve(matrices, [[1.0]]) fails :count(2, 1)
  expect solve(matrices, [[1.0], [1.0, 2.0, 3.0]]) fails :size(1, 2, 3)
}

test "failures read as sentences" {
  expect "{Mismatch.count(2, 1)}" == "there are 2 matrices and 1 right sides"
  expect "{Mismatch.size(1, 2, 3)}" == "system 1 has 2 equations, and 3 numbers on its right side"
  expect "{Reason.singular}" == "the matrix is singular"
}
