// Elimination without row swaps, for n open systems at once, one in each lane.
//
// No lane reads another's numbers, and no branch depends on them. A lane that divides by zero just
// fills with NaNs, and is found out afterward.

import ./answer { tolerance }
import ./interleave { interleave, lane_of }
import ./matrix { Matrix }

// A pivot is dangerously small if clearing the entry below it changes the next row by more than
// this many times that row's size. Rounding errors grow by about as much.
pub const max_growth = 64.0

// A lane has no way to tell a singular matrix from a nearly singular one, so it leaves both to the
// careful solver. With `max_growth`, rounding leaves a singular matrix's condition above 1e13.
pub const max_condition = 1e12

// A shorter system is padded with the equation `x = 0`, which its own equations don't mention.
// `inverse` holds 1 over each pivot. The rest of the factors are products of it with the matrix,
// which has to be kept anyway to measure the leftover errors.
pub type Chains<n> {
  lower: List<[F64; n]>,
  diagonal: List<[F64; n]>,
  upper: List<[F64; n]>,
  inverse: List<[F64; n]>,
}
  where lower.size == diagonal.size
    and upper.size == diagonal.size
    and inverse.size == diagonal.size

// What factoring found out about each lane. `bounds[i]` is at least how much a relative change to
// the equations can be magnified in unknown i, and `condition` is the largest of those.
pub data Health<n> { is_sound: [Bool; n], condition: [F64; n], bounds: List<[F64; n]> }

// For each lane, the largest error in an equation, and whether they were all within the tolerance.
pub data Leftover<n> { residual: [F64; n], is_small: [Bool; n] }

// The unknowns, interleaved and padded. They mean nothing in a lane whose leftover isn't small.
pub data Attempt<n> { x: List<[F64; n]>, leftover: Leftover<n> }

// Each list has a number for every equation, and the first lane's are the longest. The first of
// `lower` and the last of `upper` are left out.
pub fn Chains.factor(
  lower: [[F64]; n],
  diagonal: [[F64]; n],
  upper: [[F64]; n],
) -> (Chains<n>, Health<n>) {
  size = diagonal[0].size
  var lower_rows = interleave(lower, size, 0.0), upper_rows = interleave(upper, size, 0.0)
  for lane, own in diagonal {
    if own.is_empty() { continue }
    lower_rows[0][lane] = 0.0
    upper_rows[own.size - 1][lane] = 0.0
  }

  var chains = Chains {
    lower: lower_rows,
    diagonal: interleave(diagonal, size, 1.0),
    upper: upper_rows,
    inverse: List.filled(size, [0.0; n]),
  }

  health = chains.eliminate()
  (chains, health)
}

// The bounds come from solving with the magnitudes of the factors, so that nothing can cancel.
simd fn Chains.eliminate(edit self) -> Health<n> {
  var bounds = List.filled(@diagonal.size, [0.0; n])
  var ratio = [0.0; n], bound = [0.0; n], excess = [0.0; n]
  for i in 0..@diagonal.size {
    (lower, diagonal, upper) = (@lower[i], @diagonal[i], @upper[i])
    var inverse = [0.0; n]
    for k in 0..n {
      change = lower[k] * ratio[k]
      inverse[k] = 1.0 / (diagonal[k] - change)
      ratio[k] = upper[k] * inverse[k]

      weight = lower[k].abs() + diagonal[k].abs() + upper[k].abs()
      excess[k] = larger(change.abs() * (1.0 / max_growth) - weight, excess[k])
      bound[k] = (weight + change.abs() + lower[k].abs() * bound[k]) * inverse[k].abs()
    }

    @inverse[i] = inverse
    bounds[i] = bound
  }

  var condition = [0.0; n]
  bound = [0.0; n]
  for i in reverse 0..@diagonal.size {
    for k in 0..n {
      bound[k] = bounds[i][k] + (@upper[i][k] * @inverse[i][k]).abs() * bound[k]
      condition[k] = larger(bound[k], condition[k])
    }

    bounds[i] = bound
  }

  // A NaN in any row has been carried to the first row's bound, which is the last to be worked out.
  var is_sound = [false; n]
  for k in 0..n {
    is_sound[k] = excess[k] == 0.0 and condition[k] <= max_condition and not bound[k].is_nan()
  }

  Health { is_sound, condition, bounds }
}

pub fn Chains.solve(self, right_sides: [[F64]; n]) -> Attempt<n> {
  right_side = interleave(right_sides, @diagonal.size, 0.0)
  var x = List.filled(right_side.size, [0.0; n])
  largest = @substitute(right_side, edit x)
  leftover = @leftover(right_side, x, largest)
  Attempt { x, leftover }
}

// Writes the unknowns to x, and returns the magnitude of each lane's largest.
pub simd fn Chains.substitute(self, right_side: [[F64; n]], edit x: [[F64; n]]) -> [F64; n] {
  @sweep(right_side, edit x, unknown => unknown)
}

// The same, for unknowns that start near 1 and fade along the chain. They'd end up as subnormal
// numbers, whose arithmetic is tens of times slower, so they're dropped once they can't matter.
pub simd fn Chains.substitute_fading(self, right_side: [[F64; n]], edit x: [[F64; n]]) -> [F64; n] {
  @sweep(right_side, edit x, unknown => if unknown.abs() < 1e-100 { 0.0 } else { unknown })
}

inline fn Chains.sweep(
  self,
  right_side: [[F64; n]],
  edit x: [[F64; n]],
  kept: fn(F64) -> F64,
) -> [F64; n] {
  require right_side.size == @diagonal.size, x.size == @diagonal.size

  // The parentheses leave one product and one subtraction that have to wait for the row before.
  var last = [0.0; n]
  for i, wanted in right_side {
    // The later passes read these, and it's quicker to wait for all four lists at once.
    @upper.prefetch(i)
    @diagonal.prefetch(i)
    for k in 0..n {
      last[k] = kept(wanted[k] * @inverse[i][k] - (@lower[i][k] * @inverse[i][k]) * last[k])
    }

    x[i] = last
  }

  var largest = [0.0; n]
  last = [0.0; n]
  for i in reverse 0..x.size {
    for k in 0..n {
      last[k] = kept(x[i][k] - (@upper[i][k] * @inverse[i][k]) * last[k])
      largest[k] = larger(last[k].abs(), largest[k])
    }

    x[i] = last
  }

  largest
}

// Puts the unknowns back into the equations.
pub simd fn Chains.leftover(
  self,
  right_side: [[F64; n]],
  x: [[F64; n]],
  largest: [F64; n],
) -> Leftover<n> {
  require right_side.size == @diagonal.size, x.size == @diagonal.size

  var residual = [0.0; n], misses = [0.0; n], before = [0.0; n]
  for i, here in x {
    after = if i + 1 < x.size { x[i + 1] } else { [0.0; n] }
    (lower, diagonal, upper) = (@lower[i], @diagonal[i], @upper[i])
    for k in 0..n {
      left_side = lower[k] * before[k] + diagonal[k] * here[k] + upper[k] * after[k]
      error = (right_side[i][k] - left_side).abs()
      weight = lower[k].abs() + diagonal[k].abs() + upper[k].abs()
      residual[k] = larger(error, residual[k])
      misses[k] = if is_tolerable(error, weight, largest[k]) { misses[k] } else { 1.0 }
    }

    before = here
  }

  var is_small = [false; n]
  for k in 0..n { is_small[k] = misses[k] == 0.0 }
  Leftover { residual, is_small }
}

// Returns the matrix that's in a lane, which has `size` equations.
pub fn Chains.matrix(self, lane: Size, size: Size) -> Matrix {
  Matrix.of_rows(
    lane_of(@lower[..size], lane),
    lane_of(@diagonal[..size], lane),
    lane_of(@upper[..size], lane),
    is_ring: false,
  )
}

// This subtracts, so that an infinite error fails even when the allowance is infinite too.
pub inline fn is_tolerable(error: F64, weight: F64, largest: F64) -> Bool {
  error - weight * (tolerance * largest) <= 0.0
}

// Unlike `max`, this is one instruction, because it passes over a NaN in `next`.
pub inline fn larger(next: F64, so_far: F64) -> F64 {
  if next > so_far { next } else { so_far }
}
