// Long, badly conditioned systems, on both sides of singular.

import random { Rng }
import tridiagonal { Matrix }
import ../helpers/fixtures { swapped_wall }
import ../helpers/plain { expect_satisfies, largest, textbook }
import ../helpers/samples { in_units, matrix_of, numbers, solve_among_others, solve_one }

// Links are whole numbers, so that a wall whose ends have none is exactly singular. One is stronger
// than the rest, by about as much as takes the condition to 1e12.
fn drawn_wall(edit rng: Rng, end_link: F64) -> Matrix {
  (size, variety) = (rng.between(2000, 8000), [1, 3, 10][rng.below(3)])
  var links = List.filled_by(size + 1, _ => F64(rng.between(1, variety)))
  links[rng.between(1, size - 1)] = ((0.5 + rng.float()) * 1e12 / F64(size)).round()
  (links[0], links[size]) = (end_link, end_link)
  outer = links[1..size].map(link => -link)
  Matrix.open(outer, List.filled_by(size, i => links[i] + links[i + 1]), outer)
}

// By largest row sums, once each row's magnitudes add up to 1. A wall's inverse has no negative
// entry, so one solve gives its row sums.
fn condition(wall: Matrix) -> F64 {
  weights = List.filled_by(wall.size(), i => wall.diagonal[i] - wall.lower[i] - wall.upper[i])
  largest(textbook(wall, weights))
}

// Adds two unrelated equations with no diagonal, changes the signs and sizes of the rows and the
// signs of the unknowns, and may turn it all as a ring. None of that changes the condition.
fn disguised(edit rng: Rng, wall: Matrix) -> Matrix {
  (n, is_ring) = (wall.size() + 2, rng.chance(0.5))
  turn = if is_ring { rng.below(n) } else { 2 * rng.below(2) }
  rows = numbers(edit rng, n).map(sign => F64(1.0).copysign(sign).ldexp(rng.between(-50, 50)))
  signs = numbers(edit rng, n).map(sign => F64(1.0).copysign(sign))
  (lower, diagonal, upper) =
    ([0.0, 1.0] + wall.lower, [0.0, 0.0] + wall.diagonal, [1.0, 0.0] + wall.upper)
  matrix_of(
    List.filled_by(n, i => rows[i] * lower[(i + turn) % n] * signs[(i + n - 1) % n]),
    List.filled_by(n, i => rows[i] * diagonal[(i + turn) % n] * signs[i]),
    List.filled_by(n, i => rows[i] * upper[(i + turn) % n] * signs[(i + 1) % n]),
    is_ring,
  )
}

test "a long system with zero pivots is solved if its condition is under 1e12" (seed: u32) {
  var rng = random.new(seed)
  wall = drawn_wall(edit rng, end_link: 1.0)
  matrix = disguised(edit rng, wall)
  right_side = matrix.times(numbers(edit rng, matrix.size()))
  answer = solve_one(matrix, right_side)
  if answer == :unsolved(:singular) and condition(wall) >= 1e12 { return }
  expect_satisfies(matrix, right_side, answer.solution())
}

test "a long singular one is still reported, in any units" (seed: u32) {
  var rng = random.new(seed)
  singular = disguised(edit rng, drawn_wall(edit rng, end_link: 0.0))
  (n, spread) = (singular.size(), [0, 2, 30, 300][rng.below(4)])
  matrix = in_units(singular, [0].repeat(n), List.filled_by(n, _ => rng.between(-spread, spread)))
  expect solve_one(matrix, matrix.times(numbers(edit rng, n))) == :unsolved(:singular)
}

test "a zero pivot doesn't make a long wall singular" {
  (size, middle_link) = each((20_000, 2e7), (100_000, 1e6))
  (matrix, right_side) = swapped_wall(size, middle_link, end_link: 1.0)
  x = solve_among_others(matrix, right_side).solution().x
  expect x.all(unknown => unknown.is_near(1.0, 1e-4))
}

test "that wall is singular if its ends are insulated" {
  (matrix, right_side) = swapped_wall(100_000, 1e6, end_link: 0.0)
  expect solve_among_others(matrix, right_side) == :unsolved(:singular)
}
