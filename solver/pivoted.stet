// Solves any system that isn't singular, by scaling its rows and swapping them.

must only panic explicitly

import ./answer { Answer, careful_solution, tolerance }
import ./band { Band, BandRow }
import ./matrix { Exponent, Matrix, are_finite }

// Rounding turns most singular matrices into ones whose condition is 1e16 or more, and whose pivots
// needn't look small. So a matrix is judged by its condition, with some room to spare.
const singular_condition = 1e15

// That goes by column sums, which can be larger than row sums by about a matrix's length. So one
// whose condition by rows is under 1e12 is solved too, as in the lanes, with room for rounding.
const solvable_condition = 2e12

// Row i of `scaled` is row i of `matrix` divided by 2^exponents[i], which only rounds an entry that
// becomes subnormal. So the units that an equation is written in hardly affect the choice of
// pivots.
pub type Pivoted {
  pub readonly matrix: Matrix,
  scaled: Matrix,
  exponents: List<Exponent>,
  band: Band,
}
  where matrix.size() == scaled.size()
    and exponents.size == scaled.size()
    and band.size() == scaled.size()

// The matrix has to be finite. Returns none if it's singular.
pub fn Pivoted.factor(matrix: Matrix) -> Pivoted? {
  claim if result is some(pivoted) { pivoted.matrix.size() == matrix.size() }

  exponents: List<Exponent> = List.filled_by(matrix.size(), i => {
    max(matrix.diagonal[i].abs(), max(matrix.lower[i].abs(), matrix.upper[i].abs())).frexp().1
  })

  scaled = matrix.scaled_down(exponents)
  band = try Band.factor(band_rows(scaled))

  // Each of these is false for a NaN.
  is_regular = band.condition(:columns, column_sizes(scaled)) < singular_condition
    or band.condition(:rows, row_sizes(scaled)) < solvable_condition
  if not is_regular { return none }

  Pivoted { matrix, scaled, exponents, band }
}

// Where unknown i and its equation go in the band. A ring is folded in half, in the order 0, n - 1,
// 1, n - 2 and so on, which puts all neighbors within two places of each other. Row swaps can then
// only make an entry a few times larger, however long the ring is.
fn place(matrix: Matrix, i: Int) -> Int {
  require 0 <= i < matrix.size()

  claim 0 <= result < matrix.size()

  size = matrix.size()
  if not matrix.is_ring { i } else if 2 * i < size { 2 * i } else { 2 * (size - i) - 1 }
}

fn band_rows(matrix: Matrix) -> List<BandRow> {
  claim result.size == matrix.size()

  size = matrix.size()
  var rows = List.filled(size, [0.0; 5])
  for i in 0..size {
    at = place(matrix, i)
    edit row = rows[at]
    row[2] = matrix.diagonal[i]

    // These add, since in a ring of one or two, several entries multiply the same unknown.
    if i > 0 or matrix.is_ring {
      row[2 + place(matrix, if i > 0 { i - 1 } else { size - 1 }) - at] += matrix.lower[i]
    }

    if i + 1 < size or matrix.is_ring {
      row[2 + place(matrix, if i + 1 < size { i + 1 } else { 0 }) - at] += matrix.upper[i]
    }
  }

  rows
}

// The sum of the magnitudes in each column of the band. They're taken before a small ring's entries
// are added together, so that entries which cancel out count as singular. A subnormal entry is
// rounded as coarsely as the smallest normal number, so no column counts as smaller than that.
fn column_sizes(matrix: Matrix) -> List<F64> {
  claim result.size == matrix.size()

  size = matrix.size()
  var sizes = List.filled(size, 0.0)
  for i in 0..size {
    above = matrix.upper[if i > 0 { i - 1 } else { size - 1 }]
    below = matrix.lower[if i + 1 < size { i + 1 } else { 0 }]
    sum = above.abs() + matrix.diagonal[i].abs() + below.abs()
    sizes[place(matrix, i)] = max(sum, F64.smallest_normal())
  }

  sizes
}

// The sum of the magnitudes in each row of the band, also before any entries are added together.
fn row_sizes(matrix: Matrix) -> List<F64> {
  claim result.size == matrix.size()

  var sizes = List.filled(matrix.size(), 0.0)
  for i, diagonal in matrix.diagonal {
    sizes[place(matrix, i)] = matrix.lower[i].abs() + diagonal.abs() + matrix.upper[i].abs()
  }

  sizes
}

// The right side has to be finite.
pub fn Pivoted.solve(self, right_side: [F64]) -> Answer {
  require right_side.size == @matrix.size()

  claim if result is :solved(solution) {
    solution.x.size == right_side.size and solution.method == :pivoting
  }

  lift = @lift_for(right_side)
  wanted = List.filled_by(right_side.size, i => right_side[i].ldexp(lift - @exponents[i]))

  // The first pass solves the system. A row that was swapped all the way down a long matrix has
  // gathered rounding from every step, so if need be, a second pass solves for what's left over.
  var x = List.filled(wanted.size, 0.0), leftover = copy wanted
  for _ in 0..2 {
    for i, change in @substitute(leftover) { x[i] += change }
    for i, left_side in @scaled.times(x) { leftover[i] = wanted[i] - left_side }
    if not (are_finite(x) and are_finite(leftover)) { return :unsolved(:overflow) }

    if @is_within_tolerance(x, leftover) {
      for edit unknown in x { unknown = unknown.ldexp(-lift) }

      // Scaling a row can round its error to zero, so `leftover` is only the last resort.
      solution =
        careful_solution(@matrix, right_side, x, i => leftover[i].ldexp(@exponents[i] - lift))
      return :solved(solution else return :unsolved(:overflow))
    }
  }

  // A correction only fails to help when the factors say next to nothing about the matrix.
  :unsolved(:singular)
}

// Scaling the rows could round a tiny right side to zero. So it's multiplied by 2^lift, which takes
// its largest number up to about 2^least_exponent. That leaves room for a tiny column's unknown.
type Lift = Int where 0 <= it <= max_lift

const max_lift = 2200  // The most by which two `Exponent`s can differ.
const least_exponent = -100

fn Pivoted.lift_for(self, right_side: [F64]) -> Lift {
  require right_side.size == @scaled.size()

  var lift: Lift = max_lift
  for i, number in right_side {
    if number == 0.0 { continue }
    needed = least_exponent + @exponents[i] - number.frexp().1
    if needed <= 0 { return 0 }
    lift = min(lift, needed)
  }

  lift
}

fn Pivoted.substitute(self, right_side: [F64]) -> List<F64> {
  require right_side.size == @scaled.size()

  claim result.size == right_side.size

  var placed = List.filled(right_side.size, 0.0)
  for i, number in right_side { placed[place(@scaled, i)] = number }
  solved = @band.solve(placed)
  List.filled_by(solved.size, i => solved[place(@scaled, i)])
}

fn Pivoted.is_within_tolerance(self, x: [F64], leftover: [F64]) -> Bool {
  require leftover.size == @scaled.size()

  var largest = 0.0
  for unknown in x { largest = max(largest, unknown.abs()) }

  allowance = tolerance * largest
  for i, error in leftover {
    weight = @scaled.lower[i].abs() + @scaled.diagonal[i].abs() + @scaled.upper[i].abs()
    if error.abs() > weight * allowance { return false }
  }

  true
}
