// Checks equations against the tolerance. The claims' arithmetic is floating point, like the
// code's.

must only panic explicitly

import ./answer { tolerance }
import ./lanewise { larger }
import ./matrix { Row }

internal spec fn left_side(row: Row, before: F64, here: F64, after: F64) -> F64 {
  row.lower * before + row.diagonal * here + row.upper * after
}

internal spec fn fused_left_side(row: Row, before: F64, here: F64, after: F64) -> F64 {
  row.upper.mul_add(after, row.lower.mul_add(before, row.diagonal * here))
}

// The most that an equation's left side can have lost, if each of its unknowns that's 0 was flushed
// from under `smallest`.
internal inline fn flushing_loss(
  row: Row,
  before: F64,
  here: F64,
  after: F64,
  smallest: F64,
) -> F64 {
  lower = if before == 0.0 { row.lower.abs() } else { 0.0 }
  diagonal = if here == 0.0 { row.diagonal.abs() } else { 0.0 }
  upper = if after == 0.0 { row.upper.abs() } else { 0.0 }
  smallest * (lower + diagonal + upper)
}

// Whether an equation's two sides differ by no more than `residual`, and, apart from its flushing
// `loss`, by no more than the tolerance allows if the largest unknown is `largest`. It's false if
// either side is NaN.
internal spec fn is_met(
  row: Row,
  left: F64,
  right: F64,
  loss: F64,
  residual: F64,
  largest: F64,
) -> Bool {
  error = (right - left).abs()
  weight = row.lower.abs() + row.diagonal.abs() + row.upper.abs()
  allowed = weight * (tolerance * largest)
  error <= residual and not (error > allowed and error - loss > allowed)
}

// What the equations so far have shown in each lane. `misses` isn't 0 once one has missed the
// tolerance.
internal data Tally<n> { residual: [F64; n], misses: [F64; n], largest: [F64; n] }

internal spec fn Tally.has_no_negatives(self) -> Bool {
  every k in 0..n { @residual[k] >= 0.0 and not (@largest[k] < 0.0) }
}

// An equation, with the numbers that were put into it.
internal data Equation { row: Row, before: F64, here: F64, after: F64, right: F64 }

// Whether this equation is met, or else its lane has a miss.
internal spec fn Tally.covers(self, lane: Int, equation: Equation, smallest: F64) -> Bool {
  opaque

  Equation { row, before, here, after, right } = equation
  left = fused_left_side(row, before, here, after)
  loss = flushing_loss(row, before, here, after, smallest)
  0 <= lane < n
    and (@misses[lane] != 0.0 or is_met(row, left, right, loss, @residual[lane], @largest[lane]))
}

// Checks one more equation in each lane, whose unknown `before` hasn't been seen yet.
internal inline fn Tally.add(
  edit self,
  lower: [F64; n],
  diagonal: [F64; n],
  upper: [F64; n],
  before: [F64; n],
  here: [F64; n],
  after: [F64; n],
  right_side: [F64; n],
  smallest: F64,
) {
  proved require @has_no_negatives()

  claim @has_no_negatives()
  claim every k in 0..n {
    identical(@largest[k], (old @largest)[k]) or @largest[k] == before[k].abs()
  }

  claim every k in 0..n {
    row = Row { lower: lower[k], diagonal: diagonal[k], upper: upper[k] }
    @covers(
      k,
      Equation { row, before: before[k], here: here[k], after: after[k], right: right_side[k] },
      smallest,
    )
  }

  claim every k in 0..n { @covers_all_of(old self, k, smallest) }

  var errors = [0.0; n], weights = [0.0; n], are_all_tolerable = true
  for k in 0..n {
    invariant every j in 0..k {
      row = Row { lower: lower[j], diagonal: diagonal[j], upper: upper[j] }
      identical(
        errors[j],
        (right_side[j] - fused_left_side(row, before[j], here[j], after[j])).abs(),
      )
        and identical(weights[j], lower[j].abs() + diagonal[j].abs() + upper[j].abs())
        and not (errors[j] > @residual[j])
        and if are_all_tolerable { is_tolerable(errors[j], weights[j], @largest[j]) }
    }

    left = upper[k].mul_add(after[k], lower[k].mul_add(before[k], diagonal[k] * here[k]))
    errors[k] = (right_side[k] - left).abs()
    weights[k] = lower[k].abs() + diagonal[k].abs() + upper[k].abs()
    @largest[k] = larger(before[k].abs(), @largest[k])
    @residual[k] = larger(errors[k], @residual[k])
    are_all_tolerable = are_all_tolerable & is_tolerable(errors[k], weights[k], @largest[k])
  }

  // Few rows need their loss, and working it out for all of them would slow a solve by a tenth. It
  // only excuses an error, so a lane's verdict doesn't depend on whether another brings it here.
  if not are_all_tolerable {
    for k in 0..n {
      invariant every j in 0..k {
        row = Row { lower: lower[j], diagonal: diagonal[j], upper: upper[j] }
        @covers(
          j,
          Equation { row, before: before[j], here: here[j], after: after[j], right: right_side[j] },
          smallest,
        )
      }

      row = Row { lower: lower[k], diagonal: diagonal[k], upper: upper[k] }
      excess = errors[k] - flushing_loss(row, before[k], here[k], after[k], smallest)
      @misses[k] = if is_tolerable(excess, weights[k], @largest[k]) { @misses[k] } else { 1.0 }
    }
  }

  prove every k in 0..n { @covers_all_of(old self, k, smallest) } by {
    growing_loses_nothing(old self, self, k, smallest)
  }
}

// This subtracts, so that an infinite error fails even when the allowance is infinite too.
internal inline fn is_tolerable(error: F64, weight: F64, largest: F64) -> Bool {
  error - weight * (tolerance * largest) <= 0.0
}

spec fn Tally.has_grown_from(self, earlier: Tally<n>, lane: Int) -> Bool {
  0 <= lane < n
    and earlier.residual[lane] <= @residual[lane]
    and (identical(earlier.largest[lane], @largest[lane])
      or 0.0 <= earlier.largest[lane] < @largest[lane])
    and (earlier.misses[lane] == 0.0 or @misses[lane] != 0.0)
}

spec fn Tally.covers_all_of(self, earlier: Tally<n>, lane: Int, smallest: F64) -> Bool {
  every equation: Equation {
    if earlier.covers(lane, equation, smallest) { @covers(lane, equation, smallest) }
  }
}

proof fn growing_loses_nothing<n>(earlier: Tally<n>, later: Tally<n>, lane: Int, smallest: F64) {
  require later.has_grown_from(earlier, lane)

  claim later.covers_all_of(earlier, lane, smallest)

  prove every each: Equation {
    if earlier.covers(lane, each, smallest) and earlier.misses[lane] == 0.0 {
      later.covers(lane, each, smallest)
    }
  } by {
    stays_met(
      each.row,
      fused_left_side(each.row, each.before, each.here, each.after),
      each.right,
      flushing_loss(each.row, each.before, each.here, each.after, smallest),
      (earlier.residual[lane], later.residual[lane]),
      (earlier.largest[lane], later.largest[lane]),
    )
  }
}

proof fn stays_met(
  row: Row,
  left: F64,
  right: F64,
  loss: F64,
  residuals: (F64, F64),
  largests: (F64, F64),
) {
  require is_met(row, left, right, loss, residuals.0, largests.0)
  require residuals.0 <= residuals.1,
    identical(largests.0, largests.1) or 0.0 <= largests.0 < largests.1

  claim is_met(row, left, right, loss, residuals.1, largests.1)

  weight = row.lower.abs() + row.diagonal.abs() + row.upper.abs()
  prove not (weight < 0.0)
  prove if largests.0 < largests.1 { tolerance * largests.0 <= tolerance * largests.1 }
}
