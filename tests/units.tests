// Systems that are dominant in some units of their unknowns, and are given in others.

import tridiagonal { Matrix }
import ./plain { expect_satisfies }
import ./samples { matrix_of, solve_among_others, uniform }

// Rows of (1, 4, 1) with column i multiplied by units[i], whose terms are then all 1.
fn expect_solved_in(units: [F64], is_ring: Bool) {
  n = units.size
  matrix = matrix_of(
    List.filled_by(n, i => units[(i + n - 1) % n]),
    units.map(unit => 4.0 * unit),
    List.filled_by(n, i => units[(i + 1) % n]),
    is_ring,
  )

  right_side = List.filled_by(n, i => if is_ring or 0 < i < n - 1 { 6.0 } else { 5.0 })
  solution = solve_among_others(matrix, right_side).solution()
  expect_satisfies(matrix, right_side, solution)
  for i, unit in units { expect (solution.x[i] * unit).is_near(1.0, 1e-12) }
}

test "each unknown keeps its digits, in units ten times smaller than the one before" {
  units = List.filled_by(each(27, 28, 35, 36, 100), i => F64(10.0).powi(-i))
  expect_solved_in(units, is_ring: false)
  expect_solved_in(units.reversed(), is_ring: false)
}

test "so does each of a ring whose units fall and rise again" {
  expect_solved_in(List.filled_by(66, i => F64(10.0).powi(-min(i, 66 - i))), is_ring: true)
}

test "one unknown in much larger units doesn't make a dominant matrix singular" {
  expect_solved_in([1e16, 1.0, 1.0], is_ring: false)
}

test "steady growth isn't singular" {
  size = each(700, 1000)
  matrix = uniform(size, -1.05, 1.0, 0.0, is_ring: false)
  for i, unknown in solve_among_others(matrix, [100.0].repeat(size)).solution().x {
    expect unknown.is_near(2000.0 * (F64(1.05).powi(i + 1) - 1.0), 1e-12 * unknown)
  }
}

test "a singular matrix is still reported when its units shrink all along it" {
  diagonal = List.filled_by(35, i => if 0 < i < 34 { 2.0 } else { 1.0 })
  insulated = Matrix.open([-1.0; 34], diagonal, [-1.0; 34])
  matrix = samples.in_units(insulated, [0; 35], List.filled_by(35, i => -3 * i))
  expect solve_among_others(matrix, [each(0.0, 1.0); 35]) == :unsolved(:singular)
}
