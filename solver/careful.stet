// The careful solver, which takes one system at a time. Unless that's dominant in some units, it
// scales its rows and swaps them.

must only panic explicitly

import ./answer { Answer, Reason, Solution, flushed, tolerance }
import ./band { Band, BandRow }
import ./dominant { Dominant }
import ./matrix { Exponent, Matrix }

// Rounding turns most singular matrices into ones whose condition is 1e16 or more, and whose pivots
// needn't look small. So a matrix is judged by its condition, with some room to spare.
const singular_condition = 1e15

// That goes by column sums, which can be larger than row sums by about a matrix's length. So one
// whose condition by rows is under 1e12 is solved too, as in the lanes, with room for rounding.
const solvable_condition = 2e12

pub type Careful { pub readonly matrix: ProofOnly<Matrix>, verdict: Verdict }
  claim identical(verdict_on(@matrix), some(@verdict))
  claim @verdict.fits(@matrix.size())

pub fn Careful.factor(matrix: Matrix) -> Careful {
  claim identical(result.matrix, matrix)

  Careful { matrix: proof_only(matrix), verdict: Verdict.on(matrix) }
}

pub fn Careful.solve(self, right_side: [F64]) -> Answer {
  proved require right_side.size == @matrix.size()

  claim is_careful_answer(result, @matrix, right_side)

  @verdict.solve(right_side)
}

// Whether this is the answer that the careful solver gives to this very system.
pub spec fn is_careful_answer(answer: Answer, matrix: Matrix, right_side: [F64]) -> Bool {
  verdict_on(matrix) is some(verdict)
    and identical(answer_from(verdict, right_side), some(answer))
    and if answer is :solved(solution) {
      solution.x.size == matrix.size() and solution.method == :pivoting
    }
}

// These two are for claims, to which an optional result is none if the call doesn't return.
fn verdict_on(matrix: Matrix) -> Verdict? { Verdict.on(matrix) }

fn answer_from(verdict: Verdict, right_side: [F64]) -> Answer? {
  if verdict.fits(right_side.size) { verdict.solve(right_side) } else { none }
}

// A matrix's factors, or the reason that it has none.
type Verdict = dominant(Dominant) | factored(Pivoted) | refused(Reason)

// Row i of `scaled` is the `given` row divided by 2^exponents[i], which only rounds an entry that
// becomes subnormal. So the units that an equation is written in hardly affect the choice of
// pivots.
type Pivoted { given: Matrix, scaled: Matrix, exponents: List<Exponent>, band: Band }
  where given.size() == scaled.size()
    and exponents.size == scaled.size()
    and band.size() == scaled.size()

// Whether it can take a right side of this size.
fn Verdict.fits(self, size: Size) -> Bool {
  match self {
    :dominant(dominant) => dominant.matrix.size() == size
    :factored(pivoted) => pivoted.scaled.size() == size
    :refused(_) => true
  }
}

fn Verdict.on(matrix: Matrix) -> Verdict {
  claim result.fits(matrix.size())

  if not (is_finite(matrix.lower) and is_finite(matrix.diagonal) and is_finite(matrix.upper)) {
    return :refused(:not_finite)
  }

  if Dominant.factor(matrix) is some(dominant) { return :dominant(dominant) }
  :factored(Pivoted.factor(matrix) else return :refused(:singular))
}

// The matrix has to be finite. Returns none if it's singular.
fn Pivoted.factor(matrix: Matrix) -> Pivoted? {
  claim if result is some(pivoted) { pivoted.scaled.size() == matrix.size() }

  exponents: List<Exponent> = List.filled_by(matrix.size(), i => {
    max(matrix.diagonal[i].abs(), max(matrix.lower[i].abs(), matrix.upper[i].abs())).frexp().1
  })

  scaled = matrix.scaled_down(exponents)
  band = try Band.factor(band_rows(scaled))

  // Each of these is false for a NaN.
  is_regular = band.condition_by_columns(column_sizes(scaled)) < singular_condition
    or band.condition_by_rows(row_sizes(scaled)) < solvable_condition
  if not is_regular { return none }

  Pivoted { given: matrix, scaled, exponents, band }
}

fn Verdict.solve(self, right_side: [F64]) -> Answer {
  require @fits(right_side.size)

  claim if result is :solved(solution) {
    solution.x.size == right_side.size and solution.method == :pivoting
  }

  if not is_finite(right_side) { return :unsolved(:not_finite) }

  match self {
    :dominant(dominant) => {
      if dominant.solve(right_side) is some(solution) { return :solved(solution) }

      // Its numbers are extreme. Scaled rows may still cope, or else they give the reason.
      pivoted = Pivoted.factor(dominant.matrix) else return :unsolved(:singular)
      pivoted.solve(right_side)
    }
    :factored(pivoted) => pivoted.solve(right_side)
    :refused(reason) => :unsolved(reason)
  }
}

fn is_finite(numbers: [F64]) -> Bool { numbers.all(number => number.is_finite()) }

// Where unknown i and its equation go in the band. A ring is folded in half, in the order 0, n - 1,
// 1, n - 2 and so on, which puts all neighbors within two places of each other. Row swaps can then
// only make an entry a few times larger, however long the ring is.
fn place(matrix: Matrix, i: Int) -> Int {
  require 0 <= i < matrix.size()

  claim 0 <= result < matrix.size()

  size = matrix.size()
  if not matrix.is_ring { i } else if 2 * i < size { 2 * i } else { 2 * (size - i) - 1 }
}

fn band_rows(matrix: Matrix) -> List<BandRow> {
  claim result.size == matrix.size()

  size = matrix.size()
  var rows = List.filled(size, [0.0; 5])
  for i in 0..size {
    at = place(matrix, i)
    edit row = rows[at]
    row[2] = matrix.diagonal[i]

    // These add, since in a ring of one or two, several entries multiply the same unknown.
    if i > 0 or matrix.is_ring {
      row[2 + place(matrix, if i > 0 { i - 1 } else { size - 1 }) - at] += matrix.lower[i]
    }

    if i + 1 < size or matrix.is_ring {
      row[2 + place(matrix, if i + 1 < size { i + 1 } else { 0 }) - at] += matrix.upper[i]
    }
  }

  rows
}

// The sum of the magnitudes in each column of the band. They're taken before a small ring's entries
// are added together, so that entries which cancel out count as singular. A subnormal entry is
// rounded as coarsely as the smallest normal number, so no column counts as smaller than that.
fn column_sizes(matrix: Matrix) -> List<F64> {
  claim result.size == matrix.size()

  size = matrix.size()
  var sizes = List.filled(size, 0.0)
  for i in 0..size {
    above = matrix.upper[if i > 0 { i - 1 } else { size - 1 }]
    below = matrix.lower[if i + 1 < size { i + 1 } else { 0 }]
    sum = above.abs() + matrix.diagonal[i].abs() + below.abs()
    sizes[place(matrix, i)] = max(sum, F64.smallest_normal())
  }

  sizes
}

// The sum of the magnitudes in each row of the band, also before any entries are added together.
fn row_sizes(matrix: Matrix) -> List<F64> {
  claim result.size == matrix.size()

  var sizes = List.filled(matrix.size(), 0.0)
  for i, diagonal in matrix.diagonal {
    sizes[place(matrix, i)] = matrix.lower[i].abs() + diagonal.abs() + matrix.upper[i].abs()
  }

  sizes
}

fn Pivoted.solve(self, right_side: [F64]) -> Answer {
  require right_side.size == @scaled.size()

  claim if result is :solved(solution) {
    solution.x.size == right_side.size and solution.method == :pivoting
  }

  lift = @lift_for(right_side)
  wanted = List.filled_by(right_side.size, i => right_side[i].ldexp(lift - @exponents[i]))

  // The first pass solves the system. A row that was swapped all the way down a long matrix has
  // gathered rounding from every step, so if need be, a second pass solves for what's left over.
  var x = List.filled(wanted.size, 0.0), leftover = copy wanted
  for _ in 0..2 {
    for i, change in @substitute(leftover) { x[i] += change }
    for i, left_side in @scaled.times(x) { leftover[i] = wanted[i] - left_side }
    if not (is_finite(x) and is_finite(leftover)) { return :unsolved(:overflow) }

    if @is_within_tolerance(x, leftover) {
      for edit unknown in x {
        unknown = flushed(unknown.ldexp(-lift), F64.smallest_normal())
      }

      residual = @residual(right_side, x, leftover, lift)
      if not residual.is_finite() { return :unsolved(:overflow) }
      return :solved(Solution { x, residual, method: :pivoting })
    }
  }

  // A correction only fails to help when the factors say next to nothing about the matrix.
  :unsolved(:singular)
}

// Scaling the rows could round a tiny right side to zero. So it's multiplied by 2^lift, which takes
// its largest number up to about 2^least_exponent. That leaves room for a tiny column's unknown.
type Lift = Int where 0 <= it <= max_lift

const max_lift = 2200  // The most by which two `Exponent`s can differ.
const least_exponent = -100

fn Pivoted.lift_for(self, right_side: [F64]) -> Lift {
  require right_side.size == @scaled.size()

  var lift: Lift = max_lift
  for i, number in right_side {
    if number == 0.0 { continue }
    needed = least_exponent + @exponents[i] - number.frexp().1
    if needed <= 0 { return 0 }
    lift = min(lift, needed)
  }

  lift
}

// Scaling a row can round its error to zero, so that's measured again in the caller's own units.
// The scaled `leftover` is only needed where a term overflows in those.
fn Pivoted.residual(self, right_side: [F64], x: [F64], leftover: [F64], lift: Lift) -> F64 {
  require right_side.size == @scaled.size(), x.size == right_side.size, leftover.size == x.size

  var residual = 0.0
  for i, left_side in @given.times(x) {
    var error = right_side[i] - left_side
    if not error.is_finite() { error = leftover[i].ldexp(@exponents[i] - lift) }
    residual = max(residual, error.abs())
  }

  residual
}

fn Pivoted.substitute(self, right_side: [F64]) -> List<F64> {
  require right_side.size == @scaled.size()

  claim result.size == right_side.size

  var placed = List.filled(right_side.size, 0.0)
  for i, number in right_side { placed[place(@scaled, i)] = number }
  solved = @band.solve(placed)
  List.filled_by(solved.size, i => solved[place(@scaled, i)])
}

fn Pivoted.is_within_tolerance(self, x: [F64], leftover: [F64]) -> Bool {
  require leftover.size == @scaled.size()

  var largest = 0.0
  for unknown in x { largest = max(largest, unknown.abs()) }

  allowance = tolerance * largest
  for i, error in leftover {
    weight = @scaled.lower[i].abs() + @scaled.diagonal[i].abs() + @scaled.upper[i].abs()
    if error.abs() > weight * allowance { return false }
  }

  true
}
