// Solutions that fade toward the smallest F64.

import random { Rng }
import tridiagonal { Solution, factor, solve }
import ../helpers/plain { doubled, expect_satisfies, faintest, largest, textbook }
import ../helpers/samples { Shapes, matrix_of, numbers, solve_every_way, solve_one, uniform }

type Cells = Int where 2 <= it <= 400
type Short = Int where 2 <= it <= 12

fn hot_cell(size: Size, at: Size, heat: F64) -> List<F64> {
  List.filled_by(size, i => if i == at { heat } else { 0.0 })
}

test "heat from one cell keeps its digits as it fades, down to the smallest normal number" (
  sizes: [Cells; 5],
  seed: u32,
) {
  var rng = random.new(seed)
  matrices = sizes.map(size => {
    links = List.filled_by(2, _ => numbers(edit rng, size).map(entry => 0.01 * entry - 0.02))
    matrix_of(links[0], [1.05].repeat(size), links[1], is_ring: false)
  })

  right_sides = sizes.map(size => hot_cell(size, rng.below(size), 1.0))
  for system, answer in solve(matrices, right_sides) {
    solution = answer.solution()
    expect solution.method == :lanes
    expect_satisfies(matrices[system], right_sides[system], solution)
    for i, unknown in textbook(matrices[system], right_sides[system]) {
      expect solution.x[i].is_near(unknown, 1e-12 * unknown)
        or (solution.x[i] == 0.0 and unknown < faintest)
      expect solution.x[i] == 0.0 or solution.x[i] >= F64.smallest_normal()
    }
  }
}

test "heat fades alike both ways round a ring" {
  hot = each(0, 1, 150, 299, 599)
  x = solve_one(uniform(600, -0.05, 1.1, -0.05, true), hot_cell(600, hot, 1.0)).solution().x
  expect x[(hot + 220) % 600] > 0.0 and x[(hot + 300) % 600] == 0.0
  for distance in 1..300 {
    (ahead, behind) = (x[(hot + distance) % 600], x[(hot + 600 - distance) % 600])
    expect ahead.is_near(behind, 1e-12 * ahead + 2.0 * F64.smallest_normal())
  }
}

test "a huge or a faint source of heat stays in the lanes" {
  matrix = uniform(60, -0.05, 1.1, -0.05, is_ring: each(false, true))
  right_side = hot_cell(60, 20, each(1e300, 1e230, 1e-275, 1e-285, 0.0))
  for answer in solve([matrix; 3], [right_side; 3]) {
    expect answer.solution().method == :lanes
    expect_satisfies(matrix, right_side, answer.solution())
  }
}

test "a rod whose ends are held at zero cools all the way" {
  factors = factor([uniform(16, -1.0, 3.0, -1.0, is_ring: false)])
  var heat = [[1.0].repeat(16)]
  for step in 1..=30_000 {
    expect factors.solve_in_place(edit heat)[0] is :solved(_, :lanes)
    if step == 20_000 { expect largest(heat[0]).is_near(1.734248472e-291, 1e-300) }
  }

  expect largest(heat[0]) == 0.0
}

test "a faint system keeps its digits, alone or beside a warm one" {
  matrix = uniform(3, 1.0, 4.0, 1.0, is_ring: false)
  (faint, warm) = ([6e-300, 12e-300, 14e-300].list(), [6.0, 12.0, 14.0].list())
  answer = solve_every_way([matrix], [faint])[0]
  for i, unknown in [1e-300, 2e-300, 3e-300] {
    expect answer.solution().x[i].is_near(unknown, 1e-14 * unknown)
  }

  expect solve_every_way([matrix; 4], [warm, faint, warm, warm])[1] == answer
}

// A right side that's warm, or that leaves some or all of its unknowns near the smallest normal
// number.
fn fading_side(edit rng: Rng, size: Size) -> List<F64> {
  (bits, spread) = ([0, -930, -1000, -1018, -1022, -1030][rng.below(6)], [1, 4, 50][rng.below(3)])
  numbers(edit rng, size)
    .map(number => if rng.chance(0.2) { 0.0 } else { number.ldexp(bits - rng.below(spread)) })
}

// A power of two rounds nothing, so a warmer copy of a system shows what its unknowns should be.
test "however faint a solution is, each unknown has all its digits, or is under 2.3e-308 and 0" (
  shapes: Shapes,
  seed: u32,
) {
  var rng = random.new(seed)
  matrices = samples.batch(edit rng, shapes)
  right_sides = matrices.map(matrix => fading_side(edit rng, matrix.size()))
  warmer = solve(matrices, right_sides.map(right_side => doubled(right_side, 500)))
  for system, answer in solve_every_way(matrices, right_sides) {
    expect answer == solve_one(matrices[system], right_sides[system])
    :solved(warm) = warmer[system] else {
      expect answer == warmer[system]
      continue
    }

    solution = answer.solution()
    expect_satisfies(matrices[system], right_sides[system], solution)
    for i, expected in doubled(warm.x, -500) {
      if solution.x[i] == 0.0 {
        expect expected.abs() < faintest
      } else {
        expect solution.x[i].abs() >= F64.smallest_normal()
        expect solution.x[i].is_near(expected, 1e-15 * expected.abs())
      }
    }
  }
}

test "a dominant model cools to nothing without leaving the lanes" (sizes: [Short; 3], seed: u32) {
  var rng = random.new(seed)
  is_ring = rng.chance(0.5)
  matrices = sizes.map(size => {
    links = List.filled_by(2, _ => numbers(edit rng, size))
    matrix_of(links[0], [3.5].repeat(size), links[1], is_ring)
  })

  factors = factor(matrices)
  var heat = sizes.map(size => doubled(numbers(edit rng, size), -1000))
  for _ in 0..40 {
    before = copy heat
    for i, outcome in factors.solve_in_place(edit heat) {
      :solved(residual, method) = outcome else panic("it's dominant")
      expect method == :lanes
      expect_satisfies(matrices[i], before[i], Solution { x: heat[i], residual, method })
    }
  }

  expect heat.all(cells => largest(cells) == 0.0)
}

test "an unknown that comes back as 0 still counts toward a larger neighbor" {
  // x = 1e-310, and y = 50 x + 1e-306.
  matrix = matrix_of([0.0, -50.0], [1.0, 1.0], [0.0, 0.0], is_ring: each(false, true))
  solution = solve_every_way([matrix], [[1e-310, 1e-306]])[0].solution()
  expect solution.x[0] == 0.0 and solution.x[1].is_near(1.005e-306, 1e-320)
  expect solution.residual.is_near(5e-309, 1e-320)
}

test "a ring whose first unknown comes back as 0 has the same leftover error beside a longer one" {
  // Its coefficients are small, and so is its leftover error beside what that unknown lost.
  (short, long) = (uniform(4, -1e-3, 4e-3, -1e-3, true), uniform(6, -1.0, 4.0, -1.0, true))
  right_side = [2e-311].repeat(4)
  answer = solve_every_way([long, short], [[1.0].repeat(6), right_side])[1]
  expect answer == solve_one(short, right_side)
  expect answer.solution().x == [0.0; 4] and answer.solution().residual == 2e-311
}
