// Systems whose numbers are huge, tiny or not finite.

import random
import ../helpers/plain { largest }
import ../helpers/samples { Shape, in_units, matrix_of, numbers, sample, solve_one }

type Exponent = Int where -1000 <= it <= 1000

test "any numbers at all get an answer, and never a NaN" (rows: [[F64; 4]], is_ring: Bool) {
  lists = List.filled_by(4, k => rows.map(row => row[k]))
  matrix = matrix_of(lists[0], lists[1], lists[2], is_ring)
  is_finite = (matrix.lower + matrix.diagonal + matrix.upper + lists[3]).all(x => x.is_finite())
  answer = solve_one(matrix, lists[3])
  expect (answer == :unsolved(:not_finite)) == not is_finite
  if answer is :solved(solution) {
    expect solution.x.size == rows.size and solution.x.all(x => x.is_finite())
    expect solution.residual.is_finite()
  }
}

test "huge or tiny numbers are solved as well as ordinary ones" (
  shape: Shape,
  left: Exponent,
  right: Exponent,
  seed: u32,
) {
  var rng = random.new(seed)
  ordinary = sample(edit rng, :dominant, shape.size, shape.is_ring)
  right_side = numbers(edit rng, shape.size)
  lists =
    [ordinary.lower, ordinary.diagonal, ordinary.upper].map(list => list.map(x => x.ldexp(left)))
  matrix = matrix_of(lists[0], lists[1], lists[2], shape.is_ring)
  answer = solve_one(matrix, right_side.map(x => x.ldexp(right)))

  expected = solve_one(ordinary, right_side).solution().x.map(x => x.ldexp(right - left))
  match answer {
    :solved(solution) => {
      expect largest(expected).is_finite()
      allowed = 1e-13 * largest(expected) + F64.smallest_normal()
      for i, unknown in expected { expect solution.x[i].is_near(unknown, allowed) }
    }
    :unsolved(reason) => expect reason == :overflow and largest(expected) > 1e306
  }
}

test "a smaller right side only makes the solution smaller, in any units" (
  shape: Shape,
  seed: u32,
) {
  var rng = random.new(seed)
  (bits, unit) = (rng.below(1000), -rng.below(900))
  rows = [bits].repeat(shape.size)
  columns = List.filled_by(shape.size, _ => if rng.chance(0.2) { unit } else { 0 })
  matrix = in_units(sample(edit rng, :dominant, shape.size, shape.is_ring), rows, columns)
  right_side = numbers(edit rng, shape.size)

  // This one is as large as the matrix's largest entries.
  :solved(ordinary) = solve_one(matrix, right_side.map(x => x.ldexp(bits))) else return
  halvings = rng.below(900)
  solution = solve_one(matrix, right_side.map(x => x.ldexp(-halvings))).solution()
  expected = ordinary.x.map(unknown => unknown.ldexp(-halvings - bits))
  allowed = 1e-13 * largest(expected) + F64.smallest_normal()
  for i, unknown in expected { expect solution.x[i].is_near(unknown, allowed) }
}

test "a right side that's tiny beside its row isn't lost" {
  // x = 0, and 1e200 x + y = 1e-150.
  x = solve_one(matrix_of([0.0, 1e200], [1.0, 1.0], [0.0, 0.0], false), [0.0, 1e-150]).solution().x
  expect x == [0.0, 1e-150]
}
