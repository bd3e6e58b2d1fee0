// A system's answer and its method don't depend on the others in its batch.

import random
import tridiagonal { Matrix, Solution, solve }
import ../helpers/plain { expect_satisfies }
import ../helpers/samples { Shapes, right_sides_for, sample, solve_every_way, solve_one, uniform }

test "an answer doesn't depend on the rest of the batch" (shapes: Shapes, seed: u32) {
  var rng = random.new(seed)
  matrices = samples.batch(edit rng, shapes)
  var right_sides = right_sides_for(edit rng, matrices)
  for edit right_side in right_sides {
    if not right_side.is_empty() and rng.chance(0.2) {
      right_side[rng.below(right_side.size)] = [F64.nan(), F64.infinity(), 1e308][rng.below(3)]
    }
  }

  for i, answer in solve(matrices, right_sides) {
    expect answer == solve_one(matrices[i], right_sides[i])
  }
}

test "nor does it in a batch of several parts, with kept factors or in place" {
  var rng = random.new(1)
  matrices = List.filled_by(1100, _ => {
    sample(edit rng, samples.Kind.all[rng.below(4)], rng.below(21), rng.chance(0.5))
  })

  right_sides = right_sides_for(edit rng, matrices)
  for i, answer in solve_every_way(matrices, right_sides) {
    expect answer == solve_one(matrices[i], right_sides[i])
  }
}

test "only the troublesome system leaves the lanes" {
  var rng = random.new(1)
  is_ring = each(false, true)
  var matrices = List.filled_by(8, i => sample(edit rng, :dominant, 6 + i % 3, is_ring))
  bad = each(0..8)
  (diagonal, expected) = each((0.0, "pivoting"), (1e-9, "pivoting"), (F64.nan(), "not_finite"))
  matrices[bad] = uniform(6, 1.0, diagonal, 1.0, is_ring)

  right_sides = right_sides_for(edit rng, matrices)
  for i, answer in solve(matrices, right_sides) {
    outcome = match answer {
      :solved(solution) => {
        expect_satisfies(matrices[i], right_sides[i], solution)
        solution.method.name
      }
      :unsolved(reason) => reason.name
    }

    expect outcome == if i == bad { expected } else { "lanes" }
  }
}

test "a dominant diagonal stays in the lanes, at every length and count" {
  var rng = random.new(2)
  is_ring = each(false, true)
  matrices = List.filled_by(each(0, 1, 2, 3, 7, 8, 9, 100), _ => {
    sample(edit rng, :dominant, 2 + rng.below(70), is_ring)
  })

  right_sides = right_sides_for(edit rng, matrices)
  answers = solve(matrices, right_sides)
  expect answers.size == matrices.size
  for i, answer in answers {
    expect answer.solution().method == :lanes
    expect_satisfies(matrices[i], right_sides[i], answer.solution())
  }
}

test "a right side that overflows in a lane is solved carefully" {
  matrix = uniform(4, -3e10, 7e10, -3e10, is_ring: each(false, true))
  x = [4e297; 4]
  right_side = uniform(4, -3.0, 7.0, -3.0, matrix.is_ring).times(x).map(side => side * 1e10)
  solution = solve_one(matrix, right_side).solution()
  expect solution.method == :pivoting
  expect solution.x.all(unknown => unknown.is_near(4e297, 1e283))
}

test "a solution that has all but decayed to zero is still solved" {
  matrix = uniform(4, -1.0, 3.0, -1.0, is_ring: each(false, true))
  solution = solve_one(matrix, [1e-320, 0.0, 0.0, 0.0]).solution()
  expect solution.x == [0.0; 4] and solution.residual == 1e-320
}

test "a ring leaves the lanes if an unknown moves over 64 times as far as its first" {
  (pull, expected) = each((60.0, "lanes"), (70.0, "pivoting"))
  matrix = Matrix.ring([0.0, pull, 0.0], [1.0; 3], [0.0; 3])
  expect solve_one(matrix, [1.0; 3]).solution().method.name == expected
}

test "each system of a batch of odd ones gets its own answer, by every way of solving" {
  ones = Matrix.open([1.0], [1.0, 1.0], [1.0])
  matrices = [
    Matrix.open([1.0], [0.0, 0.0], [1.0]),
    ones,
    Matrix.ring([], [], []),
    Matrix.ring([1.0], [2.0], [5.0]),
    ones,
    Matrix.open([1.0], [2.0, 2.0], [1.0]),
  ]

  right_sides: List<List<F64>> = [[2.0, 3.0], [1.0, F64.nan()], [], [16.0], [1.0, 1.0], [4.0, 5.0]]
  answers = solve_every_way(matrices, right_sides)
  expect answers[1] == :unsolved(:not_finite) and answers[4] == :unsolved(:singular)
  expect answers[2].solution().x.is_empty()
  expect answers[0].solution() == Solution { x: [3.0, 2.0], residual: 0.0, method: :pivoting }
  expect answers[3].solution() == Solution { x: [2.0], residual: 0.0, method: :pivoting }

  Solution { x, method, .. } = answers[5].solution()
  expect method == :lanes and x[0].is_near(1.0, 1e-12) and x[1].is_near(2.0, 1e-12)
}
