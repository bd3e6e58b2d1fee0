// Checks equations against the tolerance. The claims' arithmetic is floating point, like the
// code's.

must only panic explicitly

import ./answer { tolerance }
import ./matrix { Row }

internal spec fn left_side(row: Row, before: F64, here: F64, after: F64) -> F64 {
  row.lower * before + row.diagonal * here + row.upper * after
}

internal spec fn fused_left_side(row: Row, before: F64, here: F64, after: F64) -> F64 {
  row.upper.mul_add(after, row.lower.mul_add(before, row.diagonal * here))
}

// Whether an equation's two sides differ by no more than `residual`, and no more than the tolerance
// allows if the largest unknown is `largest`. It's false if either side is NaN.
internal spec fn is_met(row: Row, left: F64, right: F64, residual: F64, largest: F64) -> Bool {
  error = (right - left).abs()
  weight = row.lower.abs() + row.diagonal.abs() + row.upper.abs()
  error <= residual and not (error > weight * (tolerance * largest))
}

// What the equations so far have shown in each lane. `misses` isn't 0 once one has missed the
// tolerance.
internal data Tally<n> { residual: [F64; n], misses: [F64; n], largest: [F64; n] }

internal spec fn Tally.has_no_negatives(self) -> Bool {
  every k in 0..n { @residual[k] >= 0.0 and not (@largest[k] < 0.0) }
}

// Whether this equation is met, or else its lane has a miss.
internal spec fn Tally.covers(self, lane: Int, row: Row, left: F64, right: F64) -> Bool {
  0 <= lane < n
    and (@misses[lane] != 0.0 or is_met(row, left, right, @residual[lane], @largest[lane]))
}

// Checks one more equation in each lane, whose unknown `before` hasn't been seen yet.
internal inline fn Tally.add(
  edit self,
  lower: [F64; n],
  diagonal: [F64; n],
  upper: [F64; n],
  before: [F64; n],
  here: [F64; n],
  after: [F64; n],
  right_side: [F64; n],
) {
  proved require @has_no_negatives()

  claim @has_no_negatives()
  claim every k in 0..n {
    identical(@largest[k], (old @largest)[k]) or @largest[k] == before[k].abs()
  }

  claim every k in 0..n {
    row = Row { lower: lower[k], diagonal: diagonal[k], upper: upper[k] }
    @covers(k, row, fused_left_side(row, before[k], here[k], after[k]), right_side[k])
  }

  claim every k in 0..n { @covers_all_of(old self, k) }

  for k in 0..n {
    invariant every j in 0..k {
      row = Row { lower: lower[j], diagonal: diagonal[j], upper: upper[j] }
      @covers(j, row, fused_left_side(row, before[j], here[j], after[j]), right_side[j])
    }

    left = upper[k].mul_add(after[k], lower[k].mul_add(before[k], diagonal[k] * here[k]))
    error = (right_side[k] - left).abs()
    weight = lower[k].abs() + diagonal[k].abs() + upper[k].abs()
    @largest[k] = larger(before[k].abs(), @largest[k])
    @residual[k] = larger(error, @residual[k])
    @misses[k] = if is_tolerable(error, weight, @largest[k]) { @misses[k] } else { 1.0 }
  }

  prove every k in 0..n { @covers_all_of(old self, k) } by {
    growing_loses_nothing(old self, self, k)
  }
}

// This subtracts, so that an infinite error fails even when the allowance is infinite too.
internal inline fn is_tolerable(error: F64, weight: F64, largest: F64) -> Bool {
  error - weight * (tolerance * largest) <= 0.0
}

// Unlike `max`, this is one instruction, because it passes over a NaN in `next`.
internal inline fn larger(next: F64, so_far: F64) -> F64 {
  if next > so_far { next } else { so_far }
}

spec fn Tally.has_grown_from(self, earlier: Tally<n>, lane: Int) -> Bool {
  0 <= lane < n
    and earlier.residual[lane] <= @residual[lane]
    and (identical(earlier.largest[lane], @largest[lane])
      or 0.0 <= earlier.largest[lane] < @largest[lane])
    and (earlier.misses[lane] == 0.0 or @misses[lane] != 0.0)
}

spec fn Tally.covers_all_of(self, earlier: Tally<n>, lane: Int) -> Bool {
  every row: Row {
    every left: F64 {
      every right: F64 {
        if earlier.covers(lane, row, left, right) { @covers(lane, row, left, right) }
      }
    }
  }
}

proof fn growing_loses_nothing<n>(earlier: Tally<n>, later: Tally<n>, lane: Int) {
  require later.has_grown_from(earlier, lane)

  claim later.covers_all_of(earlier, lane)

  prove every row: Row {
    every left: F64 {
      every right: F64 {
        if earlier.covers(lane, row, left, right) and earlier.misses[lane] == 0.0 {
          later.covers(lane, row, left, right)
        }
      }
    }
  } by {
    stays_met(
      row,
      left,
      right,
      (earlier.residual[lane], later.residual[lane]),
      (earlier.largest[lane], later.largest[lane]),
    )
  }
}

proof fn stays_met(row: Row, left: F64, right: F64, residuals: (F64, F64), largests: (F64, F64)) {
  require is_met(row, left, right, residuals.0, largests.0)
  require residuals.0 <= residuals.1,
    identical(largests.0, largests.1) or 0.0 <= largests.0 < largests.1

  claim is_met(row, left, right, residuals.1, largests.1)

  weight = row.lower.abs() + row.diagonal.abs() + row.upper.abs()
  prove not (weight < 0.0)
  prove if largests.0 < largests.1 { tolerance * largests.0 <= tolerance * largests.1 }
}
