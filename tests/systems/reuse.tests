// Kept factors, and solving in place.

import math { tau }
import random
import tridiagonal { factor, solve }
import ../helpers/samples { Shapes, right_sides_for, uniform }

test "kept factors give the same answers as solving afresh" (shapes: Shapes, seed: u32) {
  var rng = random.new(seed)
  matrices = samples.batch(edit rng, shapes)
  factors = factor(matrices)
  for round in 0..3 {
    var right_sides = right_sides_for(edit rng, matrices)
    if round == 1 {
      for edit right_side in right_sides { right_side.fill(F64.nan()) }
    }

    expect factors.solve(right_sides) == solve(matrices, right_sides)
  }
}

test "so do those of symmetric matrices, which are kept in less memory" (
  shapes: Shapes,
  seed: u32,
) {
  var rng = random.new(seed)
  matrices = samples.batch(edit rng, shapes).map(matrix => {
    var lower = copy matrix.upper
    if not lower.is_empty() { lower.rotate_right(1) }
    samples.matrix_of(lower, matrix.diagonal, matrix.upper, matrix.is_ring)
  })

  right_sides = right_sides_for(edit rng, matrices)
  expect factor(matrices).solve(right_sides) == solve(matrices, right_sides)
}

test "solving in place gives the same answers, and leaves an unsolved right side alone" (
  shapes: Shapes,
  seed: u32,
) {
  var rng = random.new(seed)
  matrices = samples.batch(edit rng, shapes)
  right_sides = right_sides_for(edit rng, matrices).map(right_side => {
    scale = [1.0, 1.0, 1.0, 1e300, 1e-290, F64.infinity()][rng.below(6)]
    right_side.map(number => scale * number)
  })

  var values = copy right_sides
  outcomes = factor(matrices).solve_in_place(edit values)
  expect outcomes.size == matrices.size
  for i, answer in solve(matrices, right_sides) {
    match answer {
      :solved(solution) => {
        expect outcomes[i] == :solved(solution.residual, solution.method)
        expect values[i] == solution.x
      }
      :unsolved(reason) => expect outcomes[i] == :unsolved(reason) and values[i] == right_sides[i]
    }
  }
}

test "kept factors still solve after a right side whose growth overflows" {
  factors = factor([uniform(100, 0.0, 1.0, -2.0, is_ring: false)])
  var values = [[1e300].repeat(100)]
  expect factors.solve_in_place(edit values) == [:unsolved(:singular)]
  expect values[0] == [1e300; 100]

  values[0] = [0.0].repeat(99) + [1.0]
  expect factors.solve_in_place(edit values)[0] is :solved(residual, _) and residual == 0.0
  expect values[0] == List.filled_by(100, i => F64(1.0).ldexp(99 - i))
}

test "a wave of heat on a ring fades at the rate that theory gives" {
  sizes = [16, 17, 24, 25]
  factors = factor(sizes.map(size => uniform(size, -0.5, 2.0, -0.5, is_ring: true)))
  start = sizes.map(size => List.filled_by(size, i => (tau * F64(i) / F64(size)).cos()))

  var heat = copy start
  for _ in 0..50 {
    heat = factors.solve(heat).map(answer => copy answer.solution().x)
  }

  for system, size in sizes {
    fading = (2.0 - (tau / F64(size)).cos()).powi(-50)
    for i in 0..size {
      expect heat[system][i].is_near(fading * start[system][i], 1e-13)
    }
  }
}

test "kept factors refuse right sides that don't match" {
  factors = factor([uniform(2, 1.0, 4.0, 1.0, false)])
  expect factors.solve([]) fails :count(1, 0)
  expect factors.solve([[1.0]]) fails :size(0, 2, 1)

  var values: List<List<F64>> = [[1.0]]
  expect factors.solve_in_place(edit values) fails :size(0, 2, 1)
  expect values == [[1.0]]
}

test "a refusal changes nothing, wherever the wrong size is in a batch of several parts" {
  var rng = random.new(1)
  matrices = List.filled_by(1100, i => samples.sample(edit rng, :dominant, 3, is_ring: i % 3 == 0))
  (factors, right_sides) = (factor(matrices), right_sides_for(edit rng, matrices))
  for bad in [0, 511, 512, 1099] {
    var given = copy right_sides
    given[bad].push(1.0)
    var values = copy given
    expect factors.solve_in_place(edit values) fails :size(_, 3, 4)
    expect values == given
  }

  var fewer = copy right_sides[1..]
  expect factors.solve_in_place(edit fewer) fails :count(1100, 1099)
  expect fewer == right_sides[1..]
}
