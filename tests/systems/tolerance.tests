// Each way to a solution has its own check of the tolerance, and works out its own residual.

import random
import tridiagonal { Matrix, solve }
import ../helpers/plain { expect_satisfies, expect_true_residual }
import ../helpers/samples { Shapes, matrix_of, numbers, right_sides_for, solve_every_way }

// The second is too large for the lanes to magnify, so they solve it again without that. At the
// last, an error could be far beyond the tolerance and still less than the smallest normal number.
const scales = [1.0, 1e250, 1e-285, 1e-305]

// Heat drifts both ways from the first cell to the far side of this ring. No pivot is small, but
// cutting that cell out leaves a chain that's badly conditioned, and more so the longer it is.
fn drifting_ring(size: Size) -> Matrix {
  lower = List.filled_by(size, i => if 2 * i < size { -1.0 } else { -2.0 })
  Matrix.ring(lower, [3.00001].repeat(size), lower.map(entry => -3.0 - entry))
}

test "a sound lane whose answer misses the tolerance is solved again with row swaps" {
  var rng = random.new(1)
  matrices = List.filled_by(each(1, 8), i => drifting_ring(50 + i))

  // These stay in the lanes, so it isn't the factors that send the others away.
  zeros = matrices.map(matrix => [0.0].repeat(matrix.size()))
  for answer in solve(matrices, zeros) { expect answer.solution().method == :lanes }

  scale = each(scales)
  var rerouted = 0
  for _ in 0..10 {
    right_sides =
      matrices.map(matrix => matrix.times(numbers(edit rng, matrix.size()).map(x => scale * x)))
    for i, answer in solve_every_way(matrices, right_sides) {
      expect_satisfies(matrices[i], right_sides[i], answer.solution())
      if answer.solution().method == :pivoting { rerouted += 1 }
    }
  }

  expect rerouted >= 5 * matrices.size
}

test "the tolerance holds at the lengths where the lanes begin to miss it" (seed: u32) {
  var rng = random.new(seed)
  matrices = List.filled_by(16, i => drifting_ring(16 + i))
  for scale in scales {
    right_sides =
      matrices.map(matrix => matrix.times(numbers(edit rng, matrix.size()).map(x => scale * x)))
    for i, answer in solve(matrices, right_sides) {
      expect_satisfies(matrices[i], right_sides[i], answer.solution())
    }
  }
}

test "a huge or a tiny right side gets its true leftover error" (shapes: Shapes, seed: u32) {
  var rng = random.new(seed)
  matrices = samples.batch(edit rng, shapes)
  right_sides = right_sides_for(edit rng, matrices).map(right_side => {
    scale = scales[rng.below(scales.size)]
    right_side.map(number => scale * number)
  })

  for i, answer in solve_every_way(matrices, right_sides) {
    if answer is :solved(solution) { expect_satisfies(matrices[i], right_sides[i], solution) }
  }
}

// Each entry has a size of its own, so a row's terms may be far apart, and unknowns may underflow.
test "so does a system whose numbers are of any sizes" (is_ring: Bool, seed: u32) {
  var rng = random.new(seed)
  for _ in 0..40 {
    size = rng.between(1, 5)
    (left, right) = (rng.between(-500, 500), rng.between(-900, 0))
    lists = [left, left, left, right].map(
      bits => numbers(edit rng, size)
        .map(number => number.ldexp(bits + rng.below(2) * rng.between(-500, 500)))
    )

    matrix = matrix_of(lists[0], lists[1], lists[2], is_ring)
    if solve_every_way([matrix], [lists[3]])[0] is :solved(solution) {
      expect_true_residual(matrix, lists[3], solution)
    }
  }
}

// `expect_satisfies` has to allow a few roundings, which is all that most residuals are. A power of
// two rounds nothing, so this can ask for the last digit.
test "doubling a right side doubles its solution and its residual" (shapes: Shapes, seed: u32) {
  var rng = random.new(seed)
  matrices = shapes.map(shape => samples.sample(edit rng, :dominant, shape.size, shape.is_ring))
  right_sides = right_sides_for(edit rng, matrices)
  ordinary = solve(matrices, right_sides)
  for doublings in [1, 900, -935] {
    scaled = right_sides.map(right_side => right_side.map(number => number.ldexp(doublings)))
    for i, answer in solve(matrices, scaled) {
      (solution, expected) = (answer.solution(), ordinary[i].solution())
      expect solution.x == expected.x.map(unknown => unknown.ldexp(doublings))
      expect solution.residual == expected.residual.ldexp(doublings)
      expect solution.method == expected.method
    }
  }
}

test "a residual of a single rounding is reported, at any scale and by either method" {
  // 49 times the nearest F64 to 1/49 falls short of 1. A ring of one is always solved carefully.
  matrix = samples.uniform(1, 0.0, 49.0, 0.0, is_ring: each(false, true))
  wanted = F64(1.0).ldexp(each(0, 900, -950))
  solution = solve_every_way([matrix], [[wanted]])[0].solution()
  expect solution.residual == wanted.ldexp(-53)
  expect solution.method == if matrix.is_ring { :pivoting } else { :lanes }
}

test "a leftover error that's too large for an F64 is reported as an overflow" {
  // The unknowns are finite, but the first equation's terms are about 1e330, and don't quite
  // cancel.
  huge = F64(1.0).ldexp(1000)
  matrix = Matrix.open([0.0], [49.0 * huge, 1.0], [-huge])
  expect solve_every_way([matrix], [[0.0, F64(1.0).ldexp(100)]]) == [:unsolved(:overflow)]
}

test "one that fits is reported, though its equation's terms don't" {
  huge = F64(1.0).ldexp(1000)
  matrix = Matrix.open([0.0], [49.0 * huge, 1.0], [-huge])
  right_side = [0.0, F64(1.0).ldexp(30)]
  solution = solve_every_way([matrix], [right_side])[0].solution()
  expect solution.residual == F64(1.0).ldexp(977)
  expect_true_residual(matrix, right_side, solution)
}

test "a solution that rounds to zero leaves all of its right side over" {
  solution = solve_every_way([Matrix.open([], [1e200], [])], [[1e-200]])[0].solution()
  expect solution.x == [0.0] and solution.residual == 1e-200
}
