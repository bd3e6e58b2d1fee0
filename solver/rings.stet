// Elimination without row swaps, for n rings at once, one in each lane.
//
// Cutting the first unknown and its equation out of a ring leaves an open chain. The chain's
// unknowns are then `y + spike * first`, where y solves the chain as if `first` were 0, and putting
// that into the first equation gives `first`. Solving the chain again then gives the rest, which
// saves keeping the spike.

must only panic explicitly

import ./chains {
  Chains, Cutoffs, Diagonals, Leftover, Scratch, Upcoming, is_dominant, max_condition, max_growth,
  sweep_up,
}
import ./errors { flushing_loss, fused_left_side, is_met, is_tolerable, left_side }
import ./lanewise { all_flushed, dropped, larger, per_lane }
import ./matrix { Matrix, Row }

// The equation that was cut out of one ring. `last` is the ring's last row, before any padding.
data Cut { lower: F64, diagonal: F64, upper: F64, last: Size }

fn Cut.row(self) -> Row { Row { lower: @lower, diagonal: @diagonal, upper: @upper } }

fn Cut.weight(self) -> F64 { @lower.abs() + @diagonal.abs() + @upper.abs() }

// `inverse` is 1 over the first equation's pivot.
pub type Rings<n> { pub readonly chains: Chains<n>, cuts: [Cut; n], inverse: [F64; n] }
  claim @cuts[0].last == @chains.size()
  claim every k in 0..n { 1 <= @cuts[k].last <= @chains.size() }

// The size of the ring that's in a lane.
internal spec fn Rings.size_of(self, lane: Int) -> Int {
  require 0 <= lane < n

  @cuts[lane].last + 1
}

// The equation that a lane holds in row i.
internal spec fn Rings.row(self, i: Int, lane: Int) -> Row {
  require 0 <= i <= @chains.size(), 0 <= lane < n

  if i > 0 { return @chains.row(i - 1, lane) }
  @cuts[lane].row()
}

// Whether a lane's equation i is met by x. A shorter ring's last equation reads the padding.
internal spec fn Rings.is_met_at(
  self,
  i: Int,
  lane: Int,
  right_side: [[F64; n]],
  x: [[F64; n]],
  smallest: F64,
  residual: F64,
  largest: F64,
) -> Bool {
  if not (0 <= i <= @chains.size() < min(x.size, right_side.size) and 0 <= lane < n) {
    return false
  }

  (row, after) = (@row(i, lane), x[if i < @chains.size() { i + 1 } else { 0 }][lane])
  (before, here) = (x[if i > 0 { i - 1 } else { @cuts[lane].last }][lane], x[i][lane])
  left = if i == 0 {
    left_side(row, before, here, after)
  } else {
    fused_left_side(row, before, here, after)
  }

  is_met(
    row,
    left,
    right_side[i][lane],
    flushing_loss(row, before, here, after, smallest),
    residual,
    largest,
  ) and (i != @cuts[lane].last or after == x[0][lane])
}

// The spike starts near 1 and fades along the chain. It would end up as subnormal numbers, whose
// arithmetic is tens of times slower, so it's dropped once it can't matter.
const spike_floor = 1e-100

// Each ring has at least two equations, and the lanes come longest first. Also returns whether each
// lane is sound.
pub fn Rings.factor(
  given: Diagonals<n>,
  upcoming: Diagonals<n>,
  edit scratch: Scratch<n>,
) -> (Rings<n>, [Bool; n]) {
  require scratch.has_room(given.diagonal[0].size), given.diagonal[0].size >= 2
  proved require given.is_in_order(), given.diagonal[n - 1].size >= 2

  claim every k in 0..n { result.0.size_of(k) == given.diagonal[k].size }
  claim every k in 0..n {
    every i in 0..result.0.size_of(k) { given.has_row(i, k, result.0.row(i, k)) }
  }

  Diagonals { lower, diagonal, upper } = given
  size = diagonal[0].size
  rest = Diagonals { lower: tails(lower), diagonal: tails(diagonal), upper: tails(upper) }
  (chains, is_chain_dominant) = Chains<n>.factor(rest, upcoming)
  cuts: [Cut; n] = per_lane(k => Cut {
    lower: lower[k][0],
    diagonal: diagonal[k][0],
    upper: upper[k][0],
    last: diagonal[k].size - 1,
  })

  edit right_side = scratch.right_side[..size]
  edit spike = scratch.x[..size]
  edit ratios = scratch.ratios[1..size]
  right_side.fill([0.0; n])
  pad_with(edit right_side, cuts, [1.0; n])
  chains.sweep_down(
    right_side[1..],
    [1.0; n],
    spike_floor,
    edit spike[1..],
    edit ratios,
    upcoming.lower,
  )
  tallest = sweep_up([1.0; n], spike_floor, edit spike[1..], ratios)

  var change = [0.0; n], inverse = [0.0; n], is_sound = [false; n]
  for k, cut in cuts {
    change[k] = cut.upper * spike[1][k] + cut.lower * spike[cut.last][k]
    inverse[k] = 1.0 / (cut.diagonal + change[k])
    is_sound[k] = is_chain_dominant[k] and is_dominant(cut.lower, cut.diagonal, cut.upper)
  }

  if is_sound == [true; n] { return (Rings { chains, cuts, inverse }, is_sound) }

  // This carries the chain's bounds on to the first unknown, and from there back along the spike.
  health = chains.health(edit ratios)
  for k, cut in cuts {
    (at_start, at_end) = (health.bounds[0][k], health.bounds[cut.last - 1][k])
    carried = cut.upper.abs() * at_start + cut.lower.abs() * at_end
    bound = (cut.weight() + change[k].abs() + carried) * inverse[k].abs()
    condition = health.condition[k] + bound * tallest[k]
    if health.is_sound[k] and tallest[k] <= max_growth and condition <= max_condition {
      is_sound[k] = true
    }
  }

  (Rings { chains, cuts, inverse }, is_sound)
}

fn tails<n>(lists: [[F64]; n]) -> [[F64]; n] {
  proved require every k in 0..n { lists[k].size >= 1 }

  claim every k in 0..n { identical(result[k], lists[k][1..]) }

  var rest = lists
  for k in 0..n { rest[k] = lists[k][1..] }
  rest
}

// A shorter ring's last equation finds the first unknown in the padding that follows it.
fn pad_with<n>(edit right_side: [[F64; n]], cuts: [Cut; n], first: [F64; n]) {
  claim every k in 0..n {
    every i in 0..min(cuts[k].last + 1, right_side.size) {
      identical(right_side[i][k], (old right_side)[i][k])
    }
  }

  for k, cut in cuts {
    if cut.last + 1 < right_side.size { right_side[cut.last + 1][k] = first[k] }
  }
}

// Solves for the right sides in `scratch`, and leaves the unknowns there too.
pub fn Rings.solve(
  self,
  cutoffs: Cutoffs,
  upcoming: Upcoming<n>,
  edit scratch: Scratch<n>,
) -> Leftover<n> {
  require scratch.has_room(@chains.size() + 1)

  claim scratch.has_room(@chains.size() + 1)
  claim every k in 0..n { not (result.largest[k] < 0.0) }
  claim every k in 0..n {
    every i in 0..@size_of(k) {
      if result.is_small[k] {
        @is_met_at(
          i,
          k,
          old scratch.right_side,
          scratch.x,
          cutoffs.smallest,
          result.residual[k],
          result.largest[k],
        )
      }
    }
  }

  spec wanted = scratch.right_side
  size = @chains.size() + 1
  edit right_side = scratch.right_side[..size]
  edit x = scratch.x[..size]
  edit ratios = scratch.ratios[1..size]
  @chains.sweep_down(
    right_side[1..],
    [0.0; n],
    cutoffs.floor,
    edit x[1..],
    edit ratios,
    upcoming.right_sides,
  )
  _ = sweep_up([0.0; n], cutoffs.floor, edit x[1..], ratios)

  var first = [0.0; n]
  for k, cut in @cuts {
    neighbors = (cut.upper * @inverse[k]) * x[1][k] + (cut.lower * @inverse[k]) * x[cut.last][k]
    first[k] = dropped<n>(right_side[0][k] * @inverse[k] - neighbors, cutoffs.floor)
  }

  pad_with(edit right_side, @cuts, first)
  @chains.sweep_down(
    right_side[1..],
    first,
    cutoffs.floor,
    edit x[1..],
    edit ratios,
    upcoming.right_sides,
  )

  // The padding's equation is checked too, and mustn't add to the ring's leftover error.
  x[0] = all_flushed(first, cutoffs.smallest)
  pad_with(edit right_side, @cuts, x[0])
  prove every k in 0..n {
    every i in 0..@size_of(k) { identical(right_side[i][k], wanted[i][k]) }
  }

  rest = @chains.sweep_up_and_check(right_side[1..], first, cutoffs, edit x[1..], ratios, upcoming)
  prove every k in 0..n {
    every i in 1..@size_of(k) {
      if rest.is_small[k] and x[if @size_of(k) < size { @size_of(k) } else { 0 }][k] == x[0][k] {
        @is_met_at(i, k, right_side, x, cutoffs.smallest, rest.residual[k], rest.largest[k])
      }
    }
  }

  @check_cuts(right_side, x, cutoffs.smallest, rest)
}

// Adds each ring's first equation to what was found for the `rest`.
inline fn Rings.check_cuts(
  self,
  right_side: [[F64; n]],
  x: [[F64; n]],
  smallest: F64,
  rest: Leftover<n>,
) -> Leftover<n> {
  require right_side.size == @chains.size() + 1, x.size == right_side.size
  proved require every k in 0..n { rest.residual[k] >= 0.0 }

  claim identical(result.largest, rest.largest)
  claim every k in 0..n { @is_cut_checked(k, right_side, x, smallest, rest, result) }

  var leftover = rest
  for k, cut in @cuts {
    invariant identical(leftover.largest, rest.largest)
    invariant every j in k..n {
      identical(leftover.residual[j], rest.residual[j]) and leftover.is_small[j] == rest.is_small[j]
    }

    invariant every j in 0..k { @is_cut_checked(j, right_side, x, smallest, rest, leftover) }

    left = cut.lower * x[cut.last][k] + cut.diagonal * x[0][k] + cut.upper * x[1][k]
    error = (right_side[0][k] - left).abs()
    leftover.residual[k] = larger(error, leftover.residual[k])
    loss = flushing_loss(cut.row(), x[cut.last][k], x[0][k], x[1][k], smallest)
    if not is_tolerable(error - loss, cut.weight(), leftover.largest[k]) {
      leftover.is_small[k] = false
    }

    // A shorter ring's last equation was checked with the padding's copy of the first unknown.
    copied = x[if cut.last + 1 < x.size { cut.last + 1 } else { 0 }][k]
    if copied != x[0][k] { leftover.is_small[k] = false }
  }

  leftover
}

spec fn Rings.is_cut_checked(
  self,
  lane: Int,
  right_side: [[F64; n]],
  x: [[F64; n]],
  smallest: F64,
  rest: Leftover<n>,
  all: Leftover<n>,
) -> Bool {
  require 0 <= lane < n, x.size == @chains.size() + 1

  next = @cuts[lane].last + 1
  if all.is_small[lane] {
    rest.is_small[lane]
      and rest.residual[lane] <= all.residual[lane]
      and @is_met_at(0, lane, right_side, x, smallest, all.residual[lane], all.largest[lane])
      and x[if next < x.size { next } else { 0 }][lane] == x[0][lane]
  }
}

pub fn Rings.shrink(edit self) {
  claim every k in 0..n { @size_of(k) == (old self).size_of(k) }
  claim every k in 0..n {
    every i in 0..@size_of(k) { identical(@row(i, k), (old self).row(i, k)) }
  }

  @chains.shrink()
}

// Returns the matrix that's in a lane.
pub fn Rings.matrix(self, lane: Size) -> Matrix {
  require lane < n

  claim result.size() == @size_of(lane) and result.is_ring
  claim every i in 0..result.size() { identical(result.row(i), @row(i, lane)) }

  cut = @cuts[lane]
  (lower, diagonal, upper) = @chains.diagonals(lane, cut.last)
  Matrix.of_rows([cut.lower] + lower, [cut.diagonal] + diagonal, [cut.upper] + upper, is_ring: true)
}
