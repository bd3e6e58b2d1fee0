// Systems whose equations or unknowns are in very different units.

import random { Rng }
import tridiagonal { Matrix }
import ../helpers/plain { expect_satisfies, expect_within_tolerance }
import ../helpers/samples {
  in_units, matrix_of, numbers, sample, singular_matrix, solve_among_others, solve_one, uniform,
}

type SmallSize = Int where 1 <= it <= 7
type Length = Int where 1 <= it <= 120

test "the units of an equation don't change the answer" (is_ring: Bool, seed: u32) {
  var rng = random.new(seed)
  matrix = sample(edit rng, :dominant, 8, is_ring)
  right_side = numbers(edit rng, 8)
  units = List.filled_by(8, _ => F64(10.0).powi(rng.below(281) - 140))
  lists = [matrix.lower, matrix.diagonal, matrix.upper, right_side].map(
    list => List.filled_by(8, i => list[i] * units[i])
  )

  scaled = matrix_of(lists[0], lists[1], lists[2], is_ring)
  solution = solve_one(scaled, lists[3]).solution()
  expect_satisfies(scaled, lists[3], solution)
  for i, unknown in solve_one(matrix, right_side).solution().x {
    expect solution.x[i].is_near(unknown, 1e-13)
  }
}

test "an unknown in much smaller units doesn't make a matrix singular" {
  x = solve_one(Matrix.open([1.0], [1.0, -1e-30], [1e-30]), [3.0, 1.0]).solution().x
  expect x[0].is_near(2.0, 1e-14) and x[1].is_near(1e30, 1e16)
}

test "however small those units are" {
  unit = F64(1.0).ldexp(-each(500, 1000, 1023, 1050))
  x = solve_one(Matrix.open([1.0], [1.0, -unit], [unit]), [3.0 * unit, unit]).solution().x
  expect x == [if 2.0 * unit < F64.smallest_normal() { 0.0 } else { 2.0 * unit }, 1.0]
}

// Rows of (1, 4, 1) with column i multiplied by units[i], whose terms are then all 1.
fn expect_solved_in(units: [F64], is_ring: Bool) {
  n = units.size
  matrix = matrix_of(
    List.filled_by(n, i => units[(i + n - 1) % n]),
    units.map(unit => 4.0 * unit),
    List.filled_by(n, i => units[(i + 1) % n]),
    is_ring,
  )

  right_side = List.filled_by(n, i => if is_ring or 0 < i < n - 1 { 6.0 } else { 5.0 })
  solution = solve_among_others(matrix, right_side).solution()
  expect_satisfies(matrix, right_side, solution)
  for i, unit in units { expect (solution.x[i] * unit).is_near(1.0, 1e-12) }
}

test "each unknown keeps its digits, in units ten times smaller than the one before" {
  units = List.filled_by(each(27, 28, 35, 36, 100), i => F64(10.0).powi(-i))
  expect_solved_in(units, is_ring: false)
  expect_solved_in(units.reversed(), is_ring: false)
}

test "so does each of a ring whose units fall and rise again" {
  expect_solved_in(List.filled_by(66, i => F64(10.0).powi(-min(i, 66 - i))), is_ring: true)
}

test "one unknown in much larger units doesn't make a dominant matrix singular" {
  expect_solved_in([1e16, 1.0, 1.0], is_ring: false)
}

test "a system that's dominant in some units is solved, as long as its unknowns fit in an F64" {
  x = solve_one(uniform(100, 0.0, 1.0, -2.0, is_ring: false), [1.0; 100]).solution().x
  for i, unknown in x { expect unknown == F64(1.0).ldexp(100 - i) - 1.0 }

  longer = uniform(2000, 0.0, 1.0, -2.0, is_ring: false)
  expect solve_one(longer, [1.0].repeat(2000)) == :unsolved(:singular)
}

test "steady growth isn't singular" {
  size = each(700, 1000)
  matrix = uniform(size, -1.05, 1.0, 0.0, is_ring: false)
  for i, unknown in solve_among_others(matrix, [100.0].repeat(size)).solution().x {
    expect unknown.is_near(2000.0 * (F64(1.05).powi(i + 1) - 1.0), 1e-12 * unknown)
  }
}

test "a ring is solved though its unknowns are what's left of far larger numbers" {
  (size, peak, stride) = (66, each(0..66), each(-8, -3, 3, 8))
  columns = List.filled_by(size, i => stride * min((i - peak).abs(), size - (i - peak).abs()))
  dominant = uniform(size, each(-2.0, -1.0), 3.0, each(0.0, -0.5), is_ring: true)
  matrix = in_units(dominant, [0].repeat(size), columns)
  right_side = matrix.times([1.0].repeat(size))
  solution = solve_one(matrix, right_side).solution()
  expect_satisfies(matrix, right_side, solution)
  put_back = List.filled_by(size, i => solution.x[i].ldexp(columns[i]))
  expect_within_tolerance(dominant, right_side, put_back)
}

test "growth that the right side holds back exactly leaves no rounding to grow" {
  (lower, upper) = each((-9.0, 0.0), (0.0, -9.0))
  matrix = uniform(2000, lower, 3.0, upper, is_ring: false)
  ones = [1.0].repeat(2000)
  expect solve_one(matrix, matrix.times(ones)).solution().x == ones
}

// No whole number is rounded by these powers of two, so the matrix stays exactly singular.
test "the units of its equations and unknowns don't hide a singular matrix" (
  size: SmallSize,
  is_ring: Bool,
  seed: u32,
) {
  var rng = random.new(seed)
  for _ in 0..50 {
    rows = List.filled_by(size, _ => if rng.chance(0.5) { 0 } else { rng.below(1000) })
    columns = List.filled_by(size, _ => {
      [0, 0, -rng.below(1075), -rng.between(950, 1074)][rng.below(4)]
    })

    matrix = in_units(singular_matrix(edit rng, size, is_ring), rows, columns)
    expect solve_one(matrix, matrix.times([1.0].repeat(size))) == :unsolved(:singular)
  }
}

test "nor does one unknown in much smaller units" {
  unit = F64(1.0).ldexp(-1000)
  matrix = Matrix.ring(
    [-16.0, -560.0, 656.0 * unit],
    [-907.0, 412.0 * unit, 160.0],
    [923.0 * unit, 148.0, -816.0],
  )
  expect matrix.times([1.0, 1.0 / unit, 1.0]) == [0.0; 3]
  expect solve_one(matrix, [-923.0, -412.0, -656.0]) == :unsolved(:singular)
}

test "a singular matrix is still reported when its units shrink all along it" {
  diagonal = List.filled_by(35, i => if 0 < i < 34 { 2.0 } else { 1.0 })
  insulated = Matrix.open([-1.0; 34], diagonal, [-1.0; 34])
  matrix = in_units(insulated, [0; 35], List.filled_by(35, i => -3 * i))
  expect solve_among_others(matrix, [each(0.0, 1.0); 35]) == :unsolved(:singular)
}

// Each diagonal entry is `excess` times the rest of its row. Where no signs cancel, as in half of
// these, a slight excess leaves the matrix as badly conditioned as a dominant one can be.
fn dominant_by(edit rng: Rng, excess: F64, size: Size, is_ring: Bool) -> Matrix {
  is_signed = rng.chance(0.5)
  links = List.filled_by(2, _ => {
    share = [0.0, 0.8, 1.0, 1.0][rng.below(4)]
    numbers(edit rng, size).map(link => {
      if not rng.chance(share) { 0.0 } else if is_signed { link } else { -link.abs() }
    })
  })

  hollow = matrix_of(links[0], [0.0].repeat(size), links[1], is_ring)
  diagonal = List.filled_by(size, i => {
    rest = hollow.lower[i].abs() + hollow.upper[i].abs()
    entry = if rest == 0.0 { 1.0 } else { excess * rest }
    if is_signed and rng.chance(0.5) { -entry } else { entry }
  })

  matrix_of(links[0], diagonal, links[1], is_ring)
}

// Powers of two that wander or drift, by small steps or by leaps, between about 1e-90 and 1e90.
fn drawn_units(edit rng: Rng, size: Size) -> List<Int> {
  (stride, drift) = ([1, 4, 30, 600][rng.below(4)], rng.between(-1, 1))
  var bits = rng.between(-300, 300)
  List.filled_by(size, _ => {
    bits = (bits + drift * stride + rng.between(-stride, stride)).clamp(-300, 300)
    bits
  })
}

test "a dominant system is solved in any units, and meets the tolerance in its own" (
  size: Length,
  is_ring: Bool,
  seed: u32,
) {
  var rng = random.new(seed)
  for excess in [1.0000401, 1.01, 3.0] {
    dominant = dominant_by(edit rng, excess, size, is_ring)
    chosen = numbers(edit rng, size).map(number => if rng.chance(0.2) { 0.0 } else { number })
    right_side = if rng.chance(0.5) { dominant.times(chosen) } else { chosen }
    (rows, columns) = (List.filled_by(size, _ => rng.between(-20, 20)), drawn_units(edit rng, size))

    matrix = in_units(dominant, rows, columns)
    given = List.filled_by(size, i => right_side[i].ldexp(rows[i]))
    solution = solve_among_others(matrix, given).solution()
    expect_satisfies(matrix, given, solution)

    // The lanes only hold a barely dominant ring to the tolerance in the units that it's given in.
    is_excepted = is_ring and excess < 1.01 and solution.method == :lanes
    put_back = List.filled_by(size, i => solution.x[i].ldexp(columns[i]))
    expect_within_tolerance(dominant, right_side, put_back, if is_excepted { 1e-11 } else { 1e-13 })
  }
}
