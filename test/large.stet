// Solves batches of a realistic size and beyond, on all cores, and checks every answer against a
// solution that was chosen beforehand.

import parallel
import random { Rng }
import tridiagonal { Matrix }
import /tests/helpers/fixtures { swapped_wall }

data Wrong { what: Text }

fn numbers(edit rng: Rng, size: Size, middle: F64) -> List<F64> {
  List.filled_by(size, _ => middle + rng.float() - 0.5)
}

// The diagonal is all zeros, but each row and column has one large entry, so the matrix is well
// conditioned. Its size is even.
fn troublesome(size: Size, is_ring: Bool) -> Matrix {
  lower = List.filled_by(size, i => if i % 2 == 0 { 0.25 } else { 1.0 })
  upper = List.filled_by(size, i => if i % 2 == 0 { 1.0 } else { 0.25 })
  diagonal = List.filled(size, 0.0)
  if is_ring { return Matrix.ring(lower, diagonal, upper) }
  Matrix.open(lower[1..], diagonal, upper[..size - 1])
}

fn dominant(edit rng: Rng, size: Size, is_ring: Bool) -> Matrix {
  links = if is_ring { size } else { size - 1 }
  (lower, upper) = (numbers(edit rng, links, -1.0), numbers(edit rng, links, -1.0))
  diagonal = numbers(edit rng, size, 4.0)
  if is_ring { return Matrix.ring(lower, diagonal, upper) }
  Matrix.open(lower, diagonal, upper)
}

fn check_batch(count: Size, shortest: Size, longest: Size, troublesome_every: Size) {
  var rng = random.new(count)
  matrices = List.filled_by(count, system => {
    size = rng.between(shortest, longest)
    if system % troublesome_every == 0 { return troublesome(size + size % 2, rng.chance(0.5)) }
    dominant(edit rng, size, rng.chance(0.5))
  })

  chosen = matrices.map(matrix => numbers(edit rng, matrix.size(), 0.0))
  right_sides = List.filled_by(count, system => matrices[system].times(chosen[system]))
  answers = tridiagonal.solve(matrices, right_sides)
  if answers.size != count {
    fail Wrong { what: "{answers.size} answers for {count} systems" }
  }

  factors = tridiagonal.factor(matrices)
  if factors.solve(right_sides) != answers {
    fail Wrong { what: "kept factors gave other answers" }
  }

  var values = copy right_sides
  outcomes = factors.solve_in_place(edit values)

  for system, answer in answers {
    solution = answer.solution()
    is_right = solution.x.size == chosen[system].size
      and List
        .filled_by(solution.x.size, i => solution.x[i] - chosen[system][i])
        .all(error => error.abs() < 1e-13)
      and solution.residual < 1e-13
      and values[system] == solution.x
      and outcomes[system] == :solved(solution.residual, solution.method)
      and (solution.method == :pivoting) == (system % troublesome_every == 0)
    if not is_right { fail Wrong { what: "system {system} of {count}" } }
  }
}

// Steady heat flow with no way out. The longer it is, the more rounding there is to hide that.
fn check_singular(size: Size) {
  var rng = random.new(size)
  upper = numbers(edit rng, size, -1.0)
  lower = upper[size - 1..] + upper[..size - 1]
  matrix = Matrix.ring(lower, List.filled_by(size, i => -lower[i] - upper[i]), upper)
  if tridiagonal.solve([matrix], [numbers(edit rng, size, 0.0)]) != [:unsolved(:singular)] {
    fail Wrong { what: "a singular ring of {size} was solved" }
  }
}

// The first row is swapped all the way down, and gathers more rounding than the tolerance allows.
// So this only passes if the careful solver corrects its first answer.
fn check_carried_row(size: Size) {
  var rng = random.new(1), diagonal = List.filled(size, -0.9), upper = List.filled(size - 1, 0.0)
  (diagonal[0], upper[0]) = (0.0, 0.5)
  matrix = Matrix.open(List.filled(size - 1, 0.9), diagonal, upper)
  answers = tridiagonal.solve([matrix], [matrix.times(List.filled_by(size, _ => rng.float()))])
  residual = answers[0].solution().residual
  if residual > 1e-14 { fail Wrong { what: "a carried row is off by {residual}" } }
}

// Without its end links, the wall is singular.
fn check_swapped_wall(size: Size, middle_link: F64, end_link: F64) {
  (matrix, right_side) = swapped_wall(size, middle_link, end_link)
  is_right = match tridiagonal.solve([matrix], [right_side])[0] {
    :solved(solution) => end_link != 0.0 and solution.x.all(unknown => unknown.is_near(1.0, 1e-4))
    :unsolved(reason) => end_link == 0.0 and reason == :singular
  }

  if not is_right {
    fail Wrong { what: "a wall of {size} with end links of {end_link}" }
  }
}

// Rows of (1, 4, 1), whose units fall by tenths and rise again, over and over.
fn check_mixed_units(size: Size, is_ring: Bool) {
  units = List.filled_by(size, i => F64(10.0).powi(-(i % 200 - 100).abs()))
  diagonal = units.map(unit => 4.0 * unit)
  matrix = if is_ring {
    Matrix.ring(units[size - 1..] + units[..size - 1], diagonal, units[1..] + units[..1])
  } else {
    Matrix.open(units[..size - 1], diagonal, units[1..])
  }

  right_side = List.filled_by(size, i => if is_ring or 0 < i < size - 1 { 6.0 } else { 5.0 })
  for i, unknown in tridiagonal.solve([matrix], [right_side])[0].solution().x {
    if not (unknown * units[i]).is_near(1.0, 1e-12) {
      fail Wrong { what: "unknown {i} of {size} in mixed units is {unknown}" }
    }
  }
}

// Several cores use the same factors at once, each for right sides of its own.
fn check_shared_factors() {
  var rng = random.new(1)
  matrices = List.filled_by(2000, _ => dominant(edit rng, rng.between(2, 100), rng.chance(0.5)))
  rounds = List.filled_by(16, _ => matrices.map(matrix => numbers(edit rng, matrix.size(), 0.0)))
  factors = tridiagonal.factor(matrices)
  for round, answers in parallel.map(rounds, right_sides => factors.solve(right_sides)) {
    if answers != tridiagonal.solve(matrices, rounds[round]) {
      fail Wrong { what: "shared factors gave other answers" }
    }
  }
}

fn main() {
  check_batch(20_000, 2, 300, troublesome_every: 50)
  check_batch(12, 100_000, 120_000, troublesome_every: 5)
  check_batch(2, 1_000_000, 1_000_000, troublesome_every: 2)
  check_shared_factors()
  check_singular(1_000_000)
  check_carried_row(2_000_000)
  for is_ring in [false, true] { check_mixed_units(1_000_000, is_ring) }
  for end_link in [1.0, 0.0] { check_swapped_wall(1_000_000, 1e4, end_link) }
}
