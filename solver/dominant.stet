// Solves a system that's dominant in some units of its unknowns, whatever units it's given in.
//
// Row swaps go by the sizes of entries, so they depend on the units, and can bury a small unknown
// in a large one's rounding. Such a system needs none. Without them, its units only change the
// sizes of the numbers, and wide numbers have room for any.

must only panic explicitly

import ./answer { Solution, careful_solution, tolerance }
import ./chains { dominant_share }
import ./matrix { Matrix }
import ./wide { Wide, one, zero }

pub type Dominant { pub readonly matrix: Matrix, pivots: List<Wide> }
  where pivots.size == matrix.size() and matrix.size() >= 2

// The matrix has to be finite. Returns none if no units make it dominant, or if it's too small for
// them to matter.
pub fn Dominant.factor(matrix: Matrix) -> Dominant? {
  claim if result is some(dominant) { dominant.matrix.size() == matrix.size() }

  if matrix.size() < 2 or not is_dominant_in_some_units(matrix) { return none }
  Dominant { matrix, pivots: try pivots_of(matrix) }
}

// In a dominant row, this much of the diagonal entry still outweighs the rest. It's rounded up, so
// that a row which only just qualifies isn't lost.
const kept_share = (1.0 + 1e-9) * (1.0 - dominant_share) / dominant_share

// Take that share of the diagonal, and set all the other entries against it. There are units in
// which each of those rows adds up to more than 0 just when all their pivots are positive.
fn is_dominant_in_some_units(matrix: Matrix) -> Bool {
  require matrix.size() >= 2

  // A subnormal entry may have been rounded by enough to make a singular matrix look dominant.
  if has_subnormal(matrix.lower) or has_subnormal(matrix.diagonal) or has_subnormal(matrix.upper) {
    return false
  }

  opposed = Matrix.of_rows(
    matrix.lower.map(entry => -entry.abs()),
    matrix.diagonal.map(entry => kept_share * entry.abs()),
    matrix.upper.map(entry => -entry.abs()),
    matrix.is_ring,
  )

  pivots_of(opposed) is not none
}

fn has_subnormal(entries: [F64]) -> Bool {
  entries.any(entry => 0.0 < entry.abs() < F64.smallest_normal())
}

// Returns none if a pivot doesn't have the sign of its diagonal entry. In a dominant matrix they
// all do.
fn pivots_of(matrix: Matrix) -> List<Wide>? {
  require matrix.size() >= 2

  claim if result is some(pivots) { pivots.size == matrix.size() }

  last = matrix.size() - 1
  var pivots = List<Wide>(), ratio = zero
  for i in 0..matrix.size() {
    diagonal = Wide(matrix.diagonal[i])
    pivot = if matrix.is_ring and i == last {
      left_side(matrix, sweep(matrix, pivots, [zero].repeat(last), one) + [one], last)
    } else {
      diagonal.minus(Wide(matrix.lower[i]).times(ratio))
    }

    if not pivot.times(diagonal).is_above(zero) { return none }
    pivots.push(pivot)
    ratio = Wide(matrix.upper[i]).over(pivot)
  }

  pivots
}

// Solves as many equations as there are `pivots`, given the unknown that's `outside` both ends.
fn sweep(matrix: Matrix, pivots: [Wide], wanted: [Wide], outside: Wide) -> List<Wide> {
  require pivots.size <= matrix.size(), wanted.size == pivots.size

  claim result.size == pivots.size

  var x = copy wanted, before = outside, after = outside
  for i, pivot in pivots {
    x[i] = x[i].minus(Wide(matrix.lower[i]).times(before))
    before = x[i].over(pivot)
  }

  for i, pivot in reverse pivots {
    after = x[i].minus(Wide(matrix.upper[i]).times(after)).over(pivot)
    x[i] = after
  }

  x
}

fn left_side(matrix: Matrix, x: [Wide], i: Size) -> Wide {
  require x.size == matrix.size(), i < x.size

  before = Wide(matrix.lower[i]).times(x[if i > 0 { i - 1 } else { x.size - 1 }])
  after = Wide(matrix.upper[i]).times(x[if i + 1 < x.size { i + 1 } else { 0 }])
  before.plus(Wide(matrix.diagonal[i]).times(x[i])).plus(after)
}

// One pass meets the tolerance in the dominant units. In the given ones, a ring's unknowns can be
// what's left of far larger numbers that cancel, so further passes solve for what's left over.
// Each gains over 20 digits, and this many cover the range of an F64.
const max_passes = 32

// The right side has to be finite. Returns none if the answer misses the tolerance, or if an
// unknown or one of its terms is too large for an F64.
pub fn Dominant.solve(self, right_side: [F64]) -> Solution? {
  require right_side.size == @matrix.size()

  claim if result is some(solution) {
    solution.x.size == right_side.size and solution.method == :pivoting
  }

  var x = [zero].repeat(right_side.size), leftover = right_side.map(number => Wide(number))
  for _ in 0..max_passes {
    for i, change in @substitute(leftover) { x[i] = x[i].plus(change) }
    for i, wanted in right_side { leftover[i] = Wide(wanted).minus(left_side(@matrix, x, i)) }
    if @is_within_tolerance(x, leftover) {
      rounded = x.map(unknown => unknown.rounded())
      return careful_solution(@matrix, right_side, rounded, _ => F64.infinity())
    }
  }

  none
}

// Cutting a ring's last unknown out leaves a chain. What its equation lacks when that unknown is 0
// gives its true value, and the chain is then solved again.
fn Dominant.substitute(self, wanted: [Wide]) -> List<Wide> {
  require wanted.size == @matrix.size()

  claim result.size == wanted.size

  if not @matrix.is_ring { return sweep(@matrix, @pivots, wanted, zero) }

  last = wanted.size - 1
  at_zero = sweep(@matrix, @pivots[..last], wanted[..last], zero) + [zero]
  cut = wanted[last].minus(left_side(@matrix, at_zero, last)).over(@pivots[last])
  sweep(@matrix, @pivots[..last], wanted[..last], cut) + [cut]
}

// This goes by a row's largest entry, since their sum may overflow, and leaves half of the
// tolerance for rounding the unknowns.
fn Dominant.is_within_tolerance(self, x: [Wide], leftover: [Wide]) -> Bool {
  require leftover.size == @matrix.size()

  var largest = zero
  for unknown in x {
    if unknown.abs().is_above(largest) { largest = unknown.abs() }
  }

  allowance = largest.times(Wide(0.5 * tolerance))
  for i, error in leftover {
    entry = max(@matrix.diagonal[i].abs(), max(@matrix.lower[i].abs(), @matrix.upper[i].abs()))
    if error.abs().is_above(Wide(entry).times(allowance)) { return false }
  }

  true
}
