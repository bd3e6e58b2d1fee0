// Gaussian elimination with row swaps, for a matrix whose entries are all within two places of its
// diagonal.

must only panic explicitly

import random
import ./matrix { are_finite }

// One row's entries, from two places left of the diagonal to two places right of it.
pub type BandRow = [F64; 5]

// How one column was cleared. The row that was `swap` places down became the pivot row, and
// `multipliers` times it were taken from the two rows below. `row` starts at the pivot.
type Clearing { swap: u8 where it <= 2, multipliers: [F64; 2], row: [F64; 5] }

pub type Band { clearings: List<Clearing> }

pub fn Band.size(self) -> Size { @clearings.size }

// Returns none if a column has no pivot but zero.
pub fn Band.factor(rows: [BandRow]) -> Band? {
  claim if result is some(band) { band.size() == rows.size }

  var clearings = List<Clearing>()
  clearings.reserve(rows.size)

  // Only three rows have an entry in the column that's being cleared. Each starts at that column.
  var window = [shifted(shifted(row_at(rows, 0))), shifted(row_at(rows, 1)), row_at(rows, 2)]
  for column in 0..rows.size {
    var swap: u8 = 0
    if window[1][0].abs() > window[0][0].abs() { swap = 1 }
    if window[2][0].abs() > window[swap][0].abs() { swap = 2 }
    window.swap(0, swap)

    row = window[0]
    if row[0] == 0.0 { return none }

    multipliers = [window[1][0] / row[0], window[2][0] / row[0]]
    clearings.push(Clearing { swap, multipliers, row })
    window = [
      reduced(window[1], multipliers[0], row),
      reduced(window[2], multipliers[1], row),
      row_at(rows, column + 3),
    ]
  }

  Band { clearings }
}

// Rows of zeros follow the last one, so that the last columns aren't special.
fn row_at(rows: [BandRow], at: Size) -> BandRow {
  if at < rows.size { rows[at] } else { [0.0; 5] }
}

fn shifted(row: [F64; 5]) -> [F64; 5] { [row[1], row[2], row[3], row[4], 0.0] }

// Takes a multiple of the pivot row from a row, and drops the entry that this cleared.
fn reduced(row: [F64; 5], multiplier: F64, pivot_row: [F64; 5]) -> [F64; 5] {
  var rest = [0.0; 5]
  for k in 0..4 { rest[k] = row[k + 1] - multiplier * pivot_row[k + 1] }
  rest
}

// Turns a right side into the solution.
pub fn Band.solve(self, take right_side: List<F64>) -> List<F64> {
  require right_side.size == @clearings.size

  claim result.size == @clearings.size

  var x = right_side
  x.grow_by(4, 0.0)
  for i, clearing in @clearings {
    x.swap(i, i + clearing.swap)
    x[i + 1] -= clearing.multipliers[0] * x[i]
    x[i + 2] -= clearing.multipliers[1] * x[i]
  }

  for i, clearing in reverse @clearings {
    var rest = x[i]
    for k in reverse 1..5 { rest -= clearing.row[k] * x[i + k] }
    x[i] = rest / clearing.row[0]
  }

  x.truncate(@clearings.size)
  x
}

// Solves with the matrix's transpose, by going through the work of `solve` backward.
fn Band.solve_transposed(self, take right_side: List<F64>) -> List<F64> {
  require right_side.size == @clearings.size

  claim result.size == @clearings.size

  var x = right_side
  x.grow_by(4, 0.0)
  for i, clearing in @clearings {
    x[i] /= clearing.row[0]
    for k in 1..5 { x[i + k] -= clearing.row[k] * x[i] }
  }

  for i, clearing in reverse @clearings {
    x[i] -= clearing.multipliers[0] * x[i + 1] + clearing.multipliers[1] * x[i + 2]
    x.swap(i, i + clearing.swap)
  }

  x.truncate(@clearings.size)
  x
}

// A condition number goes by the largest sum of magnitudes in any column, or in any row.
pub type Sums = columns | rows

// Only the signs of the response to a probe are used, and an overflow loses them. A column may be
// as small as any F64, so that probe is faint enough that an overflow takes a condition of over
// 1e130. Rows come scaled to a size of about 1, so theirs has no such need.
table probe_size(sums: Sums) -> F64 {
  :columns => F64(2.0).powi(-500)
  :rows    => 1.0
}

// Estimates the condition number that the matrix would have if each of its columns, or each of its
// rows, were divided by its size. This is one round of Hager's method. It's never too high, and
// it's close when the matrix is nearly singular, since one direction then dominates the inverse.
// By rows, it may then still be half as high. It's NaN or infinite if the inverse overflows.
pub inline fn Band.condition(self, sums: Sums, sizes: [F64]) -> F64 {
  require sizes.size == @clearings.size

  // The probe is irregular, so that a symmetry of the matrix can't hide that direction from it.
  var rng = random.new(0)
  probe = List.filled_by(sizes.size, _ => probe_size(sums) * (1.0 + rng.float()))
  response = if sums is :columns { @solve(probe) } else { @solve_transposed(probe) }
  if not are_finite(response) { return F64.infinity() }

  // Rows get irregular shares too, so that two equal ones can't cancel if their signs were missed.
  signed = List.filled_by(response.size, i => {
    share = if sums is :rows { 1.0 - 0.5 * rng.float() } else { 1.0 }
    (share * sizes[i]).copysign(response[i])
  })

  totals = if sums is :columns { @solve_transposed(signed) } else { @solve(signed) }
  var estimate = 0.0
  for total in totals { estimate = max(estimate, total.abs()) }
  estimate
}
