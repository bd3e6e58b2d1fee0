// Elimination without row swaps, for n open systems at once, one in each lane.
//
// No lane reads another's numbers, and no branch depends on them. A lane that divides by zero just
// fills with NaNs, and is found out afterward.

must only panic explicitly

import ./answer { flushed }
import ./errors { Equation, Tally, flushing_loss, fused_left_side, is_met }
import ./interleave { interleaved, lane_of, prefetch_for_row }
import ./lanewise { all_flushed, dropped, larger, per_lane }
import ./matrix { Matrix, Row }

// A pivot is dangerously small if clearing the entry below it changes the next row by more than
// this many times that row's size. Rounding errors grow by about as much.
pub const max_growth = 64.0

// A lane has no way to tell a singular matrix from a nearly singular one, so it leaves both to the
// careful solver. With `max_growth`, rounding leaves a singular matrix's condition above 1e13.
pub const max_condition = 1e12

// A row is dominant if its diagonal entry has more than this share of its weight. A matrix of such
// rows has no growth and a condition under 1e10, even as a ring, so it needs no closer look.
pub const dominant_share = 0.50001

// A shorter system is padded with equations that each set one unknown to its right side.
//
// The factors are the pivots, and their quotients with `lower` and `upper`. Measuring the leftover
// errors takes the diagonal too, but that can nearly always be worked back from the pivots,
// exactly. `diagonal` is then empty, which leaves a quarter less for each solve to fetch from
// memory.
//
// Each entry of a symmetric matrix's upper diagonal is the next row's `lower`, which saves a third
// of the rest. `own_upper` is then empty, and `lower` has one more row for the last of them.
pub type Chains<n> {
  lower: List<[F64; n]>,
  pivots: List<[F64; n]>,
  own_upper: List<[F64; n]>,
  diagonal: List<[F64; n]>,
}
  where lower.size >= pivots.size
    and (own_upper.size == pivots.size or (own_upper.size == 0 and lower.size == pivots.size + 1))
    and (diagonal.size == 0 or diagonal.size == pivots.size)

inline fn Chains.upper(self) -> [[F64; n]] {
  claim result.size == @pivots.size

  if @own_upper.size == @pivots.size { @own_upper[..] } else { @lower[1..] }
}

// The number of rows, which is the size of the longest system.
pub fn Chains.size(self) -> Size { @pivots.size }

spec fn Chains.ratio(self, i: Int, lane: Int) -> F64 {
  require 0 <= i < @size(), 0 <= lane < n

  @upper()[i][lane] * (1.0 / @pivots[i][lane])
}

// The equation that a lane holds in row i, however it's stored.
internal spec fn Chains.row(self, i: Int, lane: Int) -> Row {
  require 0 <= i < @size(), 0 <= lane < n

  diagonal = if @diagonal.is_empty() {
    worked_back(@lower, @pivots, @upper(), i, lane)
  } else {
    @diagonal[i][lane]
  }

  Row { lower: @lower[i][lane], diagonal, upper: @upper()[i][lane] }
}

internal spec fn Chains.has_ratios(self, ratios: [[F64; n]]) -> Bool {
  ratios.size == @size() and every i in 0..@size() {
    every k in 0..n { identical(ratios[i][k], @ratio(i, k)) }
  }
}

// What factoring found out about each lane. `bounds[i]` is at least how much a relative change to
// the equations can be magnified in unknown i, and `condition` is the largest of those.
pub data Health<n> { is_sound: [Bool; n], condition: [F64; n], bounds: List<[F64; n]> }

// For each lane, the largest error in an equation, and whether they were all within the tolerance,
// which is relative to the `largest` unknown.
pub data Leftover<n> { residual: [F64; n], is_small: [Bool; n], largest: [F64; n] }

// The sweeps drop any number under `floor`. An unknown under `smallest` is flushed to 0, but only
// once its neighbors have been worked out from it. The largest is taken to be at least `least`.
pub data Cutoffs { floor: F64, smallest: F64, least: F64 where not (it < 0.0) }

// A list for each lane and each diagonal, with a number for every equation.
pub data Diagonals<n> { lower: [[F64]; n], diagonal: [[F64]; n], upper: [[F64]; n] }

// Whether each lane's three lists are of one size, with the longest first and the shortest last.
internal spec fn Diagonals.is_in_order(self) -> Bool {
  every k in 0..n {
    @lower[k].size == @diagonal[k].size
      and @upper[k].size == @diagonal[k].size
      and @diagonal[n - 1].size <= @diagonal[k].size <= @diagonal[0].size
  }
}

internal spec fn Diagonals.has_row(self, i: Int, lane: Int, row: Row) -> Bool {
  0 <= lane < n
    and 0 <= i < min(@diagonal[lane].size, min(@lower[lane].size, @upper[lane].size))
    and identical(row, Row {
      lower: @lower[lane][i],
      diagonal: @diagonal[lane][i],
      upper: @upper[lane][i],
    })
}

// Lists that will be needed after a solve, and that it fetches from memory as it works.
pub data Upcoming<n> { right_sides: [[F64]; n], solutions: [[F64]; n], factors: FactorRows<n> }

pub type FactorRows<n> = [[[F64; n]]; 3]

pub fn Chains.rows(self) -> FactorRows<n> { [@lower[..], @pivots[..], @own_upper[..]] }

// The rows that a solve works in. One block after another uses them, so they stay in the cache.
// `ratios` holds each entry of `upper` over its pivot.
pub data Scratch<n> {
  right_side: List<[F64; n]> = [],
  x: List<[F64; n]> = [],
  ratios: List<[F64; n]> = [],
}

pub fn Scratch.has_room(self, size: Size) -> Bool {
  size <= @right_side.size and size <= @x.size and size <= @ratios.size
}

pub fn Scratch.make_room(edit self, size: Size) {
  claim @has_room(size)

  if @has_room(size) { return }
  @right_side = List.filled(size, [0.0; n])
  @x = List.filled(size, [0.0; n])
  @ratios = List.filled(size, [0.0; n])
}

// The lanes come longest first. The first of `lower` and the last of `upper` multiply an unknown
// outside the chain, which only a ring has. `upcoming` is only fetched from memory. Also returns
// whether all of each lane's rows are dominant.
pub fn Chains.factor(given: Diagonals<n>, upcoming: Diagonals<n>) -> (Chains<n>, [Bool; n]) {
  proved require given.is_in_order()

  claim result.0.size() == given.diagonal[0].size
  claim every k in 0..n {
    every i in 0..given.diagonal[k].size { given.has_row(i, k, result.0.row(i, k)) }
  }

  var chains = Chains {
    lower: interleaved(given.lower, 0.0),
    pivots: interleaved(given.diagonal, 1.0),
    own_upper: interleaved(given.upper, 0.0),
    diagonal: [],
  }

  found = eliminate(chains.lower, edit chains.pivots, chains.own_upper, upcoming)
  if not found.is_reversible { chains.diagonal = interleaved(given.diagonal, 1.0) }
  (chains, found.is_dominant)
}

// `is_reversible` says whether all of the diagonal can be worked back from the pivots. It can if no
// pivot is larger than its diagonal entry, apart from a rare tie in rounding, or a zero, which may
// come back with the other sign.
data Elimination<n> { is_reversible: Bool, is_dominant: [Bool; n] }

spec fn worked_back<n>(
  lower: [[F64; n]],
  pivots: [[F64; n]],
  upper: [[F64; n]],
  i: Int,
  lane: Int,
) -> F64 {
  require 0 <= i < pivots.size, i < lower.size, i < upper.size, 0 <= lane < n

  ratio = if i > 0 { upper[i - 1][lane] * (1.0 / pivots[i - 1][lane]) } else { 0.0 }
  lower[i][lane].mul_add(ratio, pivots[i][lane])
}

// Turns the diagonal into the pivots.
simd fn eliminate<n>(
  lower: [[F64; n]],
  edit pivots: [[F64; n]],
  upper: [[F64; n]],
  upcoming: Diagonals<n>,
) -> Elimination<n> {
  require lower.size == pivots.size, upper.size == pivots.size

  claim if result.is_reversible {
    every k in 0..n {
      every i in 0..pivots.size {
        identical(worked_back(lower, pivots, upper, i, k), (old pivots)[i][k])
      }
    }
  }

  var ratio = [0.0; n], losses = [0.0; n], misses = [0.0; n]
  for i in 0..pivots.size {
    invariant every k in 0..n {
      identical(ratio[k], if i > 0 { upper[i - 1][k] * (1.0 / pivots[i - 1][k]) } else { 0.0 })
    }

    invariant every k in 0..n {
      every j in 0..i {
        losses[k] != 0.0 or identical(worked_back(lower, pivots, upper, j, k), (old pivots)[j][k])
      }
    }

    prefetch_for_row(upcoming.lower, i)
    prefetch_for_row(upcoming.diagonal, i)
    prefetch_for_row(upcoming.upper, i)
    (below, diagonal, above) = (lower[i], pivots[i], upper[i])
    var pivot = [0.0; n]
    for k in 0..n {
      pivot[k] = (-below[k]).mul_add(ratio[k], diagonal[k])
      comes_back = (below[k].mul_add(ratio[k], pivot[k]) == diagonal[k]) & (diagonal[k] != 0.0)
      losses[k] = if comes_back { losses[k] } else { 1.0 }
      misses[k] = if is_dominant(below[k], diagonal[k], above[k]) { misses[k] } else { 1.0 }
      ratio[k] = above[k] * (1.0 / pivot[k])
    }

    pivots[i] = pivot
  }

  Elimination {
    is_reversible: losses.all(loss => loss == 0.0),
    is_dominant: per_lane(k => misses[k] == 0.0),
  }
}

// This is false if the row's weight is NaN or infinite.
pub inline fn is_dominant(lower: F64, diagonal: F64, upper: F64) -> Bool {
  diagonal.abs() > dominant_share * (lower.abs() + diagonal.abs() + upper.abs())
}

// Drops the upper diagonal if every lane is symmetric. That only pays for factors that are kept.
pub fn Chains.shrink(edit self) {
  claim @size() == (old self).size()
  claim every k in 0..n {
    every i in 0..@size() { identical(@row(i, k), (old self).row(i, k)) }
  }

  size = @own_upper.size
  if size == 0 or not have_same_bits(@lower[1..size], @own_upper[..size - 1]) { return }

  var lower = List<[F64; n]>()
  lower.reserve_exact(size + 1)
  lower.push(@lower[0])
  lower.extend(@own_upper)
  (@lower, @own_upper) = (lower, [])
}

// Unlike `==`, this tells 0 from -0.
simd fn have_same_bits<n>(rows: [[F64; n]], others: [[F64; n]]) -> Bool {
  require others.size == rows.size

  claim if result {
    every i in 0..rows.size {
      every k in 0..n { identical(rows[i][k], others[i][k]) }
    }
  }

  for i, row in rows {
    var is_same = true
    for k in 0..n { is_same = is_same & (row[k].bits() == others[i][k].bits()) }
    if not is_same { return false }
  }

  true
}

// Row i of the diagonal, given the ratios of the row before.
inline fn Chains.diagonal_at(self, i: Size, ratio: [F64; n]) -> [F64; n] {
  require i < @pivots.size

  if not @diagonal.is_empty() { return @diagonal[i] }
  var diagonal = [0.0; n]
  for k in 0..n { diagonal[k] = @lower[i][k].mul_add(ratio[k], @pivots[i][k]) }
  diagonal
}

// The bounds come from solving with the magnitudes of the factors, so that nothing can cancel.
pub simd fn Chains.health(self, edit ratios: [[F64; n]]) -> Health<n> {
  require ratios.size == @pivots.size

  claim result.bounds.size == @pivots.size

  var bounds = List.filled(@pivots.size, [0.0; n])
  var ratio = [0.0; n], bound = [0.0; n], excess = [0.0; n]
  for i in 0..@pivots.size {
    (lower, diagonal, upper) = (@lower[i], @diagonal_at(i, ratio), @upper()[i])
    for k in 0..n {
      change = lower[k] * ratio[k]
      inverse = 1.0 / @pivots[i][k]
      ratio[k] = upper[k] * inverse

      weight = lower[k].abs() + diagonal[k].abs() + upper[k].abs()
      excess[k] = larger(change.abs() * (1.0 / max_growth) - weight, excess[k])
      bound[k] = (weight + change.abs() + lower[k].abs() * bound[k]) * inverse.abs()
    }

    ratios[i] = ratio
    bounds[i] = bound
  }

  // A row of padding has a bound of 1. Starting from that treats the longest lane like the others.
  var condition = [1.0; n]
  bound = [1.0; n]
  for i in reverse 0..@pivots.size {
    for k in 0..n {
      bound[k] = bounds[i][k] + ratios[i][k].abs() * bound[k]
      condition[k] = larger(bound[k], condition[k])
    }

    bounds[i] = bound
  }

  // A NaN in any row has been carried to the first row's bound, which is the last to be worked out.
  var is_sound = [false; n]
  for k in 0..n {
    is_sound[k] = excess[k] == 0.0 and condition[k] <= max_condition and not bound[k].is_nan()
  }

  Health { is_sound, condition, bounds }
}

// Whether a lane's equation i is met by x, and by the unknown that's `outside` both of its ends.
internal spec fn Chains.is_met_at(
  self,
  i: Int,
  lane: Int,
  right_side: [[F64; n]],
  outside: F64,
  x: [[F64; n]],
  smallest: F64,
  residual: F64,
  largest: F64,
) -> Bool {
  if not (0 <= i < @size() <= min(x.size, right_side.size) and 0 <= lane < n) { return false }

  before = if i > 0 { x[i - 1][lane] } else { outside }
  after = if i + 1 < @size() { x[i + 1][lane] } else { outside }
  left = fused_left_side(@row(i, lane), before, x[i][lane], after)
  loss = flushing_loss(@row(i, lane), before, x[i][lane], after, smallest)
  is_met(@row(i, lane), left, right_side[i][lane], loss, residual, largest)
}

// Solves for the right sides in `scratch`, and leaves the unknowns there too.
pub fn Chains.solve(
  self,
  cutoffs: Cutoffs,
  upcoming: Upcoming<n>,
  edit scratch: Scratch<n>,
) -> Leftover<n> {
  require scratch.has_room(@size())

  claim scratch.has_room(@size())
  claim every k in 0..n { not (result.largest[k] < 0.0) }
  claim every k in 0..n {
    every i in 0..@size() {
      if result.is_small[k] {
        @is_met_at(
          i,
          k,
          old scratch.right_side,
          0.0,
          scratch.x,
          cutoffs.smallest,
          result.residual[k],
          result.largest[k],
        )
      }
    }
  }

  right_side = scratch.right_side[..@pivots.size]
  edit x = scratch.x[..@pivots.size]
  edit ratios = scratch.ratios[..@pivots.size]
  @sweep_down(right_side, [0.0; n], cutoffs.floor, edit x, edit ratios, upcoming.right_sides)
  @sweep_up_and_check(right_side, [0.0; n], cutoffs, edit x, ratios, upcoming)
}

// The first half of a solve, given the unknown that's `outside` both ends of the chain.
pub simd fn Chains.sweep_down(
  self,
  right_side: [[F64; n]],
  outside: [F64; n],
  floor: F64,
  edit x: [[F64; n]],
  edit ratios: [[F64; n]],
  upcoming: [[F64]; n],
) {
  require right_side.size == @pivots.size, x.size == @pivots.size, ratios.size == @pivots.size

  claim @has_ratios(ratios)

  // The division doesn't have to wait for the row before.
  var last = outside
  for i, wanted in right_side {
    invariant every j in 0..i {
      every k in 0..n { identical(ratios[j][k], @ratio(j, k)) }
    }

    prefetch_for_row(upcoming, i)
    (lower, pivot, upper) = (@lower[i], @pivots[i], @upper()[i])
    var ratio = [0.0; n]
    for k in 0..n {
      inverse = 1.0 / pivot[k]
      ratio[k] = upper[k] * inverse
      last[k] = dropped<n>((-(lower[k] * inverse)).mul_add(last[k], wanted[k] * inverse), floor)
    }

    x[i] = last
    ratios[i] = ratio
  }
}

// The second half, which leaves the unknowns in x. Returns the magnitude of each lane's largest,
// counting the one outside.
pub simd fn sweep_up<n>(
  outside: [F64; n],
  floor: F64,
  edit x: [[F64; n]],
  ratios: [[F64; n]],
) -> [F64; n] {
  require ratios.size == x.size

  var last = outside, largest = [0.0; n]
  for k in 0..n { largest[k] = outside[k].abs() }
  for i in reverse 0..x.size {
    last = unknown_above(last, x[i], ratios[i], floor)
    for k in 0..n { largest[k] = larger(last[k].abs(), largest[k]) }
    x[i] = last
  }

  largest
}

// The same, and flushes the unknowns and puts them back into each equation as soon as it has all
// three. An equation is judged by the largest unknown so far, which is stricter than the tolerance
// asks.
pub simd fn Chains.sweep_up_and_check(
  self,
  right_side: [[F64; n]],
  outside: [F64; n],
  cutoffs: Cutoffs,
  edit x: [[F64; n]],
  ratios: [[F64; n]],
  upcoming: Upcoming<n>,
) -> Leftover<n> {
  require right_side.size == @pivots.size, x.size == @pivots.size, ratios.size == @pivots.size

  claim every k in 0..n {
    every i in 0..@size() {
      if @has_ratios(ratios) and result.is_small[k] {
        edge = flushed(outside[k], cutoffs.smallest)
        @is_met_at(
          i,
          k,
          right_side,
          edge,
          x,
          cutoffs.smallest,
          result.residual[k],
          result.largest[k],
        )
      }
    }
  }

  claim every k in 0..n { result.residual[k] >= 0.0 and not (result.largest[k] < 0.0) }

  // The tolerance isn't judged by anything larger than the lane's own numbers, or `least`.
  claim every k in 0..n {
    identical(result.largest[k], cutoffs.least)
      or result.largest[k] == flushed(outside[k], cutoffs.smallest).abs()
      or any i in 0..x.size { result.largest[k] == x[i][k].abs() }
  }

  var unflushed = outside
  if not x.is_empty() {
    unflushed = unknown_above(outside, x[x.size - 1], ratios[x.size - 1], cutoffs.floor)
  }

  edge = all_flushed(outside, cutoffs.smallest)
  var after = edge
  var here = if x.is_empty() { edge } else { all_flushed(unflushed, cutoffs.smallest) }

  var tally = Tally<n> { residual: [0.0; n], misses: [0.0; n], largest: [0.0; n] }
  for k in 0..n {
    tally.largest[k] = larger(here[k].abs(), larger(edge[k].abs(), cutoffs.least))
  }

  for i in reverse 0..x.size {
    invariant identical(after, if i < x.size { x[i] } else { edge })
    invariant i > 0 or identical(here, edge)
    invariant every k in 0..n {
      identical(tally.largest[k], cutoffs.least)
        or tally.largest[k] == edge[k].abs()
        or tally.largest[k] == here[k].abs()
        or any j in i..x.size { tally.largest[k] == x[j][k].abs() }
    }

    invariant every k in 0..n {
      every j in i..x.size {
        above = if j > i { x[j - 1][k] } else { here[k] }
        below = if j + 1 < x.size { x[j + 1][k] } else { edge[k] }
        equation = Equation {
          row: @row(j, k),
          before: above,
          here: x[j][k],
          after: below,
          right: right_side[j][k],
        }

        if @has_ratios(ratios) { tally.covers(k, equation, cutoffs.smallest) }
      }
    }

    done = x.size - 1 - i
    prefetch_for_row(upcoming.solutions, done)
    if n > 1 {
      for rows in upcoming.factors { rows.prefetch(done) }
    }

    x[i] = here
    ratio = if i > 0 { ratios[i - 1] } else { [0.0; n] }
    if i > 0 {
      unflushed = unknown_above(unflushed, x[i - 1], ratio, cutoffs.floor)
    }

    before = if i > 0 { all_flushed(unflushed, cutoffs.smallest) } else { edge }
    (lower, diagonal, upper) = (@lower[i], @diagonal_at(i, ratio), @upper()[i])
    prove every k in 0..n {
      if @has_ratios(ratios) {
        identical(@row(i, k), Row { lower: lower[k], diagonal: diagonal[k], upper: upper[k] })
      }
    }

    tally.add(lower, diagonal, upper, before, here, after, right_side[i], cutoffs.smallest)
    (after, here) = (here, before)
  }

  var is_small = [false; n]
  for k in 0..n { is_small[k] = tally.misses[k] == 0.0 }
  Leftover { residual: tally.residual, is_small, largest: tally.largest }
}

// `swept` is what the first half left in that unknown's row.
inline fn unknown_above<n>(
  below: [F64; n],
  swept: [F64; n],
  ratio: [F64; n],
  floor: F64,
) -> [F64; n] {
  var unknown = [0.0; n]
  for k in 0..n {
    unknown[k] = dropped<n>((-ratio[k]).mul_add(below[k], swept[k]), floor)
  }

  unknown
}

// Returns the open matrix that's in a lane, which has `size` equations.
pub fn Chains.matrix(self, lane: Size, size: Size) -> Matrix {
  require lane < n, size <= @size()

  claim result.size() == size and not result.is_ring
  claim every i in 0..size { identical(result.row(i), @row(i, lane)) }

  (lower, diagonal, upper) = @diagonals(lane, size)
  Matrix.of_rows(lower, diagonal, upper, is_ring: false)
}

// Returns the three diagonals that are in a lane, which has `size` equations.
pub fn Chains.diagonals(self, lane: Size, size: Size) -> (List<F64>, List<F64>, List<F64>) {
  require lane < n, size <= @size()

  claim result.0.size == size and result.1.size == size and result.2.size == size
  claim every i in 0..size {
    identical(Row { lower: result.0[i], diagonal: result.1[i], upper: result.2[i] }, @row(i, lane))
  }

  diagonal = List.filled_by(size, i => {
    ratio = if i > 0 { @upper()[i - 1][lane] * (1.0 / @pivots[i - 1][lane]) } else { 0.0 }
    @diagonal_at(i, [ratio; n])[lane]
  })

  (lane_of(@lower[..size], lane), diagonal, lane_of(@upper()[..size], lane))
}
