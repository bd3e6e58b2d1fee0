// Singular matrices, and ones that nearly are.

import random { Rng }
import tridiagonal { Matrix, solve }
import ../helpers/plain { expect_agrees, expect_satisfies }
import ../helpers/samples {
  in_units, matrix_of, numbers, right_sides_for, sample, solve_among_others, solve_one, uniform,
}

type SmallSize = Int where 1 <= it <= 7
type LongSize = Int where 2 <= it <= 300

fn whole_numbers(edit rng: Rng, size: Size, limit: Int) -> List<F64> {
  List.filled_by(size, _ => F64(rng.below(2 * limit + 1) - limit))
}

// Expands by minors, which is exact for small whole numbers.
fn determinant(rows: [List<F64>]) -> F64 {
  if rows.is_empty() { return 1.0 }

  var sum = 0.0
  for j, entry in rows[0] {
    if entry == 0.0 { continue }
    minor = rows[1..].map(row => row[..j] + row[j + 1..])
    sum += (if j % 2 == 0 { entry } else { -entry }) * determinant(minor)
  }

  sum
}

test "a small matrix is singular just when its determinant is 0" (size: SmallSize, seed: u32) {
  var rng = random.new(seed)
  for _ in 0..10 {
    lists = List.filled_by(4, _ => whole_numbers(edit rng, size, 3))
    matrix = matrix_of(lists[0], lists[1], lists[2], rng.chance(0.5))
    answer = solve_one(matrix, lists[3])
    if determinant(plain.dense(matrix)) == 0.0 {
      expect answer == :unsolved(:singular)
    } else {
      expect_agrees(matrix, lists[3], answer.solution())
    }
  }
}

// The diagonal is chosen so that the matrix takes a list of 1s and -1s exactly to zero.
fn singular_matrix(edit rng: Rng, size: Size, is_ring: Bool) -> Matrix {
  lower = whole_numbers(edit rng, size, 1000)
  upper = whole_numbers(edit rng, size, 1000)
  signs = numbers(edit rng, size).map(number => F64(1.0).copysign(number))
  rest = matrix_of(lower, [0.0].repeat(size), upper, is_ring).times(signs)
  matrix_of(lower, List.filled_by(size, i => -rest[i] * signs[i]), upper, is_ring)
}

test "rounding doesn't hide a singular matrix" (size: LongSize, is_ring: Bool, seed: u32) {
  var rng = random.new(seed)
  matrix = singular_matrix(edit rng, size, is_ring)
  expect solve_one(matrix, numbers(edit rng, size)) == :unsolved(:singular)
  expect solve_one(matrix, matrix.times(numbers(edit rng, size))) == :unsolved(:singular)
}

// No whole number is rounded by these powers of two, so the matrix stays exactly singular.
test "nor do the units of its equations and unknowns" (size: SmallSize, is_ring: Bool, seed: u32) {
  var rng = random.new(seed)
  for _ in 0..50 {
    rows = List.filled_by(size, _ => if rng.chance(0.5) { 0 } else { rng.below(1000) })
    columns = List.filled_by(size, _ => {
      [0, 0, -rng.below(1075), -rng.between(950, 1074)][rng.below(4)]
    })

    matrix = in_units(singular_matrix(edit rng, size, is_ring), rows, columns)
    expect solve_one(matrix, matrix.times([1.0].repeat(size))) == :unsolved(:singular)
  }
}

test "nor does the rounding of subnormal entries" {
  // The second column would be (-1.4, 1.4 * 1.4) times the smallest F64, if that weren't rounded.
  matrix = Matrix.open([-1.4], [1.0, 1e-323], [-5e-324])
  expect solve_one(matrix, [0.0, 5e-324]) == :unsolved(:singular)
}

test "steady heat flow with no way out is singular" (size: LongSize, is_ring: Bool, seed: u32) {
  var rng = random.new(seed)
  var upper = List.filled_by(size, _ => -0.5 - rng.float())
  if not is_ring { upper[size - 1] = 0.0 }
  lower = upper[size - 1..] + upper[..size - 1]
  matrix = matrix_of(lower, List.filled_by(size, i => -lower[i] - upper[i]), upper, is_ring)
  expect solve_one(matrix, numbers(edit rng, size)) == :unsolved(:singular)
}

test "a matrix whose inverse is huge is singular, though its pivots are all 1" {
  size = each(100, 2000)
  diagonal = [1.0] + [-1.0].repeat(size - 1)
  matrix = matrix_of([1.0].repeat(size), diagonal, [-2.0].repeat(size), is_ring: false)
  expect solve_one(matrix, [1.0].repeat(size)) == :unsolved(:singular)
}

test "one that's dominant in some units is solved, as long as its unknowns fit in an F64" {
  x = solve_one(uniform(100, 0.0, 1.0, -2.0, is_ring: false), [1.0; 100]).solution().x
  for i, unknown in x { expect unknown == F64(1.0).ldexp(100 - i) - 1.0 }

  longer = uniform(2000, 0.0, 1.0, -2.0, is_ring: false)
  expect solve_one(longer, [1.0].repeat(2000)) == :unsolved(:singular)
}

test "a ring of one whose entries cancel out is singular" {
  expect solve_one(Matrix.ring([0.1], [0.2], [-0.3]), [1.0]) == :unsolved(:singular)
}

test "a ring that's only dominant in its last digits is singular, alone or beside others" {
  var rng = random.new(1)
  size = each(3, 8, 50)
  var matrices = List.filled_by(each(1, 8), _ => sample(edit rng, :dominant, size, is_ring: true))
  matrices[0] = uniform(size, -1.0, each(2.0000000000000004, 2.000000000000001), -1.0, true)
  expect solve(matrices, right_sides_for(edit rng, matrices))[0] == :unsolved(:singular)
}

test "as less heat leaks away, a system leaves the lanes, and then counts as singular" {
  is_ring = each(false, true)
  for bits in 1..=51 {
    // Its condition is about 4 over the leak, which is 1e12 at 38 bits and 1e15 at 48.
    leak = F64(1.0).ldexp(-bits)
    diagonal = List.filled_by(8, i => leak + if is_ring or 0 < i < 7 { 2.0 } else { 1.0 })
    answer = solve_one(matrix_of([-1.0; 8], diagonal, [-1.0; 8], is_ring), [1.0; 8])
    if bits >= 48 {
      expect answer == :unsolved(:singular)
    } else {
      expect answer.solution().method == if bits >= 38 { :pivoting } else { :lanes }
    }
  }
}

test "a matrix that's nearly singular, but leaves some digits, is solved" {
  matrix = uniform(10, -1.0, 2.0 + each(1e-6, 1e-13), -1.0, is_ring: true)
  expect_agrees(matrix, [1.0; 10], solve_one(matrix, [1.0; 10]).solution())
}

test "the units of an equation don't change the answer" (is_ring: Bool, seed: u32) {
  var rng = random.new(seed)
  matrix = sample(edit rng, :dominant, 8, is_ring)
  right_side = numbers(edit rng, 8)
  units = List.filled_by(8, _ => F64(10.0).powi(rng.below(281) - 140))
  lists = [matrix.lower, matrix.diagonal, matrix.upper, right_side].map(
    list => List.filled_by(8, i => list[i] * units[i])
  )

  scaled = matrix_of(lists[0], lists[1], lists[2], is_ring)
  solution = solve_one(scaled, lists[3]).solution()
  expect_satisfies(scaled, lists[3], solution)
  for i, unknown in solve_one(matrix, right_side).solution().x {
    expect solution.x[i].is_near(unknown, 1e-13)
  }
}

test "an unknown in much smaller units doesn't make a matrix singular" {
  x = solve_one(Matrix.open([1.0], [1.0, -1e-30], [1e-30]), [3.0, 1.0]).solution().x
  expect x[0].is_near(2.0, 1e-14) and x[1].is_near(1e30, 1e16)
}

test "however small those units are" {
  unit = F64(1.0).ldexp(-each(500, 1000, 1023, 1050))
  x = solve_one(Matrix.open([1.0], [1.0, -unit], [unit]), [3.0 * unit, unit]).solution().x
  expect x == [if 2.0 * unit < F64.smallest_normal() { 0.0 } else { 2.0 * unit }, 1.0]
}

test "nor do such units hide that a matrix is singular" {
  unit = F64(1.0).ldexp(-1000)
  matrix = Matrix.ring(
    [-16.0, -560.0, 656.0 * unit],
    [-907.0, 412.0 * unit, 160.0],
    [923.0 * unit, 148.0, -816.0],
  )
  expect matrix.times([1.0, 1.0 / unit, 1.0]) == [0.0; 3]
  expect solve_one(matrix, [-923.0, -412.0, -656.0]) == :unsolved(:singular)
}

// A wall whose middle link conducts far better than the rest, behind two unrelated equations in the
// wrong order. Its ends have these links to a temperature of 1.
fn swapped_wall(size: Size, middle_link: F64, end_link: F64) -> (Matrix, List<F64>) {
  var links = [1.0].repeat(size + 1), right_side = [0.0].repeat(size)
  (links[0], links[size / 2], links[size]) = (end_link, middle_link, end_link)
  (right_side[0], right_side[size - 1]) = (1.0, 1.0)
  outer = [1.0, 0.0] + links[1..size].map(link => -link)
  diagonal = [0.0, 0.0] + List.filled_by(size, i => links[i] + links[i + 1])
  (Matrix.open(outer, diagonal, outer), [1.0, 1.0] + right_side)
}

test "a zero pivot doesn't make a long wall singular" {
  (size, middle_link) = each((20_000, 2e7), (100_000, 1e6))
  (matrix, right_side) = swapped_wall(size, middle_link, end_link: 1.0)
  x = solve_among_others(matrix, right_side).solution().x
  expect x.all(unknown => unknown.is_near(1.0, 1e-4))
}

test "that wall is singular if its ends are insulated" {
  (matrix, right_side) = swapped_wall(100_000, 1e6, end_link: 0.0)
  expect solve_among_others(matrix, right_side) == :unsolved(:singular)
}
