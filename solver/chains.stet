// Elimination without row swaps, for n open systems at once, one in each lane.
//
// No lane reads another's numbers, and no branch depends on them. A lane that divides by zero just
// fills with NaNs, and is found out afterward.

import ./answer { tolerance }
import ./interleave { interleaved, lane_of, per_lane, prefetch_for_row }
import ./matrix { Matrix }

// A pivot is dangerously small if clearing the entry below it changes the next row by more than
// this many times that row's size. Rounding errors grow by about as much.
pub const max_growth = 64.0

// A lane has no way to tell a singular matrix from a nearly singular one, so it leaves both to the
// careful solver. With `max_growth`, rounding leaves a singular matrix's condition above 1e13.
pub const max_condition = 1e12

// A row is dominant if its diagonal entry has more than this share of its weight. A matrix of such
// rows has no growth and a condition under 1e10, even as a ring, so it needs no closer look.
const dominant_share = 0.50001

// A shorter system is padded with equations that each set one unknown to its right side.
//
// The factors are the pivots, and their quotients with `lower` and `upper`. Measuring the leftover
// errors takes the diagonal too, but that can nearly always be worked back from the pivots,
// exactly. `diagonal` is then empty, which leaves a quarter less for each solve to fetch from
// memory.
//
// Each entry of a symmetric matrix's upper diagonal is the next row's `lower`, which saves a third
// of the rest. `own_upper` is then empty, and `lower` has one more row for the last of them.
pub type Chains<n> {
  lower: List<[F64; n]>,
  pivots: List<[F64; n]>,
  own_upper: List<[F64; n]>,
  diagonal: List<[F64; n]>,
}
  where lower.size >= pivots.size
    and (own_upper.size == pivots.size or (own_upper.size == 0 and lower.size == pivots.size + 1))
    and (diagonal.size == 0 or diagonal.size == pivots.size)

inline fn Chains.upper(self) -> [[F64; n]] {
  claim result.size == @pivots.size

  if @own_upper.size == @pivots.size { @own_upper[..] } else { @lower[1..] }
}

// What factoring found out about each lane. `bounds[i]` is at least how much a relative change to
// the equations can be magnified in unknown i, and `condition` is the largest of those.
pub data Health<n> { is_sound: [Bool; n], condition: [F64; n], bounds: List<[F64; n]> }

// For each lane, the largest error in an equation, and whether they were all within the tolerance,
// which is relative to the `largest` unknown.
pub data Leftover<n> { residual: [F64; n], is_small: [Bool; n], largest: [F64; n] }

// An unknown that's smaller than `floor` becomes 0. The largest is taken to be at least `least`.
pub data Limits { floor: F64, least: F64 }

// A list for each lane and each diagonal, with a number for every equation.
pub data Diagonals<n> { lower: [[F64]; n], diagonal: [[F64]; n], upper: [[F64]; n] }

// Lists that will be needed after a solve, and that it fetches from memory as it works.
pub data Upcoming<n> { right_sides: [[F64]; n], solutions: [[F64]; n], factors: FactorRows<n> }

pub type FactorRows<n> = [[[F64; n]]; 3]

pub fn Chains.rows(self) -> FactorRows<n> { [@lower[..], @pivots[..], @own_upper[..]] }

// The rows that a solve works in. One block after another uses them, so they stay in the cache.
// `ratios` holds each entry of `upper` over its pivot.
pub data Scratch<n> {
  right_side: List<[F64; n]> = [],
  x: List<[F64; n]> = [],
  ratios: List<[F64; n]> = [],
}

pub fn Scratch.make_room(edit self, size: Size) {
  if size <= @x.size { return }
  @right_side = List.filled(size, [0.0; n])
  @x = List.filled(size, [0.0; n])
  @ratios = List.filled(size, [0.0; n])
}

// The lanes come longest first. The first of `lower` and the last of `upper` multiply an unknown
// outside the chain, which only a ring has. `upcoming` is only fetched from memory. Also returns
// whether all of each lane's rows are dominant.
pub fn Chains.factor(given: Diagonals<n>, upcoming: Diagonals<n>) -> (Chains<n>, [Bool; n]) {
  var chains = Chains {
    lower: interleaved(given.lower, 0.0),
    pivots: interleaved(given.diagonal, 1.0),
    own_upper: interleaved(given.upper, 0.0),
    diagonal: [],
  }

  found = eliminate(chains.lower, edit chains.pivots, chains.own_upper, upcoming)
  if not found.is_reversible { chains.diagonal = interleaved(given.diagonal, 1.0) }
  (chains, found.is_dominant)
}

// `is_reversible` says whether all of the diagonal can be worked back from the pivots. It can if no
// pivot is larger than its diagonal entry, apart from a rare tie in rounding.
data Elimination<n> { is_reversible: Bool, is_dominant: [Bool; n] }

// Turns the diagonal into the pivots.
simd fn eliminate<n>(
  lower: [[F64; n]],
  edit pivots: [[F64; n]],
  upper: [[F64; n]],
  upcoming: Diagonals<n>,
) -> Elimination<n> {
  require lower.size == pivots.size, upper.size == pivots.size

  var ratio = [0.0; n], losses = [0.0; n], misses = [0.0; n]
  for i in 0..pivots.size {
    prefetch_for_row(upcoming.lower, i)
    prefetch_for_row(upcoming.diagonal, i)
    prefetch_for_row(upcoming.upper, i)
    (below, diagonal, above) = (lower[i], pivots[i], upper[i])
    var pivot = [0.0; n]
    for k in 0..n {
      pivot[k] = (-below[k]).mul_add(ratio[k], diagonal[k])
      losses[k] = if below[k].mul_add(ratio[k], pivot[k]) == diagonal[k] { losses[k] } else { 1.0 }
      misses[k] = if is_dominant(below[k], diagonal[k], above[k]) { misses[k] } else { 1.0 }
      ratio[k] = above[k] * (1.0 / pivot[k])
    }

    pivots[i] = pivot
  }

  Elimination {
    is_reversible: losses.all(loss => loss == 0.0),
    is_dominant: per_lane(k => misses[k] == 0.0),
  }
}

// This is false if the row's weight is NaN or infinite.
pub inline fn is_dominant(lower: F64, diagonal: F64, upper: F64) -> Bool {
  diagonal.abs() > dominant_share * (lower.abs() + diagonal.abs() + upper.abs())
}

// Drops the upper diagonal if every lane is symmetric. That only pays for factors that are kept.
pub fn Chains.shrink(edit self) {
  size = @own_upper.size
  if size == 0 or @lower[1..size] != @own_upper[..size - 1] { return }

  var lower = List<[F64; n]>()
  lower.reserve_exact(size + 1)
  lower.push(@lower[0])
  lower.extend(@own_upper)
  (@lower, @own_upper) = (lower, [])
}

// Row i of the diagonal, given the ratios of the row before.
inline fn Chains.diagonal_at(self, i: Size, ratio: [F64; n]) -> [F64; n] {
  require i < @pivots.size

  if not @diagonal.is_empty() { return @diagonal[i] }
  var diagonal = [0.0; n]
  for k in 0..n { diagonal[k] = @lower[i][k].mul_add(ratio[k], @pivots[i][k]) }
  diagonal
}

// The bounds come from solving with the magnitudes of the factors, so that nothing can cancel.
pub simd fn Chains.health(self, edit ratios: [[F64; n]]) -> Health<n> {
  require ratios.size == @pivots.size

  var bounds = List.filled(@pivots.size, [0.0; n])
  var ratio = [0.0; n], bound = [0.0; n], excess = [0.0; n]
  for i in 0..@pivots.size {
    (lower, diagonal, upper) = (@lower[i], @diagonal_at(i, ratio), @upper()[i])
    for k in 0..n {
      change = lower[k] * ratio[k]
      inverse = 1.0 / @pivots[i][k]
      ratio[k] = upper[k] * inverse

      weight = lower[k].abs() + diagonal[k].abs() + upper[k].abs()
      excess[k] = larger(change.abs() * (1.0 / max_growth) - weight, excess[k])
      bound[k] = (weight + change.abs() + lower[k].abs() * bound[k]) * inverse.abs()
    }

    ratios[i] = ratio
    bounds[i] = bound
  }

  // A row of padding has a bound of 1. Starting from that treats the longest lane like the others.
  var condition = [1.0; n]
  bound = [1.0; n]
  for i in reverse 0..@pivots.size {
    for k in 0..n {
      bound[k] = bounds[i][k] + ratios[i][k].abs() * bound[k]
      condition[k] = larger(bound[k], condition[k])
    }

    bounds[i] = bound
  }

  // A NaN in any row has been carried to the first row's bound, which is the last to be worked out.
  var is_sound = [false; n]
  for k in 0..n {
    is_sound[k] = excess[k] == 0.0 and condition[k] <= max_condition and not bound[k].is_nan()
  }

  Health { is_sound, condition, bounds }
}

// Solves for the right sides in `scratch`, and leaves the unknowns there too.
pub fn Chains.solve(
  self,
  limits: Limits,
  upcoming: Upcoming<n>,
  edit scratch: Scratch<n>,
) -> Leftover<n> {
  right_side = scratch.right_side[..@pivots.size]
  edit x = scratch.x[..@pivots.size]
  edit ratios = scratch.ratios[..@pivots.size]
  @sweep_down(right_side, [0.0; n], limits.floor, edit x, edit ratios, upcoming.right_sides)
  @sweep_up_and_check(right_side, [0.0; n], limits, edit x, ratios, upcoming)
}

// The first half of a solve, given the unknown that's `outside` both ends of the chain.
pub simd fn Chains.sweep_down(
  self,
  right_side: [[F64; n]],
  outside: [F64; n],
  floor: F64,
  edit x: [[F64; n]],
  edit ratios: [[F64; n]],
  upcoming: [[F64]; n],
) {
  require right_side.size == @pivots.size, x.size == @pivots.size, ratios.size == @pivots.size

  // The division doesn't have to wait for the row before.
  var last = outside
  for i, wanted in right_side {
    prefetch_for_row(upcoming, i)
    (lower, pivot, upper) = (@lower[i], @pivots[i], @upper()[i])
    var ratio = [0.0; n]
    for k in 0..n {
      inverse = 1.0 / pivot[k]
      ratio[k] = upper[k] * inverse
      last[k] = dropped<n>((-(lower[k] * inverse)).mul_add(last[k], wanted[k] * inverse), floor)
    }

    x[i] = last
    ratios[i] = ratio
  }
}

// The second half, which leaves the unknowns in x. Returns the magnitude of each lane's largest,
// counting the one outside.
pub simd fn sweep_up<n>(
  outside: [F64; n],
  floor: F64,
  edit x: [[F64; n]],
  ratios: [[F64; n]],
) -> [F64; n] {
  require ratios.size == x.size

  var last = outside, largest = [0.0; n]
  for k in 0..n { largest[k] = outside[k].abs() }
  for i in reverse 0..x.size {
    last = unknown_above(last, x[i], ratios[i], floor)
    for k in 0..n { largest[k] = larger(last[k].abs(), largest[k]) }
    x[i] = last
  }

  largest
}

// The same, and puts the unknowns back into each equation as soon as it has all three. An equation
// is judged by the largest unknown so far, which is stricter than the tolerance asks.
pub simd fn Chains.sweep_up_and_check(
  self,
  right_side: [[F64; n]],
  outside: [F64; n],
  limits: Limits,
  edit x: [[F64; n]],
  ratios: [[F64; n]],
  upcoming: Upcoming<n>,
) -> Leftover<n> {
  require right_side.size == @pivots.size, x.size == @pivots.size, ratios.size == @pivots.size

  var after = outside, here = outside
  if not x.is_empty() {
    here = unknown_above(outside, x[x.size - 1], ratios[x.size - 1], limits.floor)
  }

  var largest = [0.0; n], residual = [0.0; n], misses = [0.0; n]
  for k in 0..n {
    largest[k] = larger(here[k].abs(), larger(outside[k].abs(), limits.least))
  }

  for i in reverse 0..x.size {
    done = x.size - 1 - i
    prefetch_for_row(upcoming.solutions, done)
    if n > 1 {
      for rows in upcoming.factors { rows.prefetch(done) }
    }

    x[i] = here
    ratio = if i > 0 { ratios[i - 1] } else { [0.0; n] }
    before = if i > 0 { unknown_above(here, x[i - 1], ratio, limits.floor) } else { outside }
    (lower, diagonal, upper) = (@lower[i], @diagonal_at(i, ratio), @upper()[i])
    for k in 0..n {
      left_side = upper[k].mul_add(after[k], lower[k].mul_add(before[k], diagonal[k] * here[k]))
      error = (right_side[i][k] - left_side).abs()
      weight = lower[k].abs() + diagonal[k].abs() + upper[k].abs()
      largest[k] = larger(before[k].abs(), largest[k])
      residual[k] = larger(error, residual[k])
      misses[k] = if is_tolerable(error, weight, largest[k]) { misses[k] } else { 1.0 }
    }

    (after, here) = (here, before)
  }

  var is_small = [false; n]
  for k in 0..n { is_small[k] = misses[k] == 0.0 }
  Leftover { residual, is_small, largest }
}

// `swept` is what the first half left in that unknown's row.
inline fn unknown_above<n>(
  below: [F64; n],
  swept: [F64; n],
  ratio: [F64; n],
  floor: F64,
) -> [F64; n] {
  var unknown = [0.0; n]
  for k in 0..n {
    unknown[k] = dropped<n>((-ratio[k]).mul_add(below[k], swept[k]), floor)
  }

  unknown
}

// One lane by itself waits for each row's arithmetic, and a choice between two numbers would add to
// that wait. The check here keeps this a branch, which the processor predicts.
pub inline fn dropped<n>(unknown: F64, floor: F64) -> F64 {
  if unknown.abs() < floor {
    if n == 1 and floor > 1.0 { panic("only a negligible unknown is dropped") }
    return 0.0
  }

  unknown
}

// Returns the open matrix that's in a lane, which has `size` equations.
pub fn Chains.matrix(self, lane: Size, size: Size) -> Matrix {
  (lower, diagonal, upper) = @diagonals(lane, size)
  Matrix.of_rows(lower, diagonal, upper, is_ring: false)
}

// Returns the three diagonals that are in a lane, which has `size` equations.
pub fn Chains.diagonals(self, lane: Size, size: Size) -> (List<F64>, List<F64>, List<F64>) {
  var ratio = [0.0; n]
  diagonal = List.filled_by(size, i => {
    entry = @diagonal_at(i, ratio)[lane]
    ratio[lane] = @upper()[i][lane] * (1.0 / @pivots[i][lane])
    entry
  })

  (lane_of(@lower[..size], lane), diagonal, lane_of(@upper()[..size], lane))
}

// This subtracts, so that an infinite error fails even when the allowance is infinite too.
pub inline fn is_tolerable(error: F64, weight: F64, largest: F64) -> Bool {
  error - weight * (tolerance * largest) <= 0.0
}

// Unlike `max`, this is one instruction, because it passes over a NaN in `next`.
pub inline fn larger(next: F64, so_far: F64) -> F64 {
  if next > so_far { next } else { so_far }
}
