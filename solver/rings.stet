// Elimination without row swaps, for n rings at once, one in each lane.
//
// Cutting the first unknown and its equation out of a ring leaves an open chain. The chain's
// unknowns are then `y + spike * first`, where y solves the chain as if `first` were 0, and putting
// that into the first equation gives `first`. Solving the chain again then gives the rest, which
// saves keeping the spike.

import ./chains {
  Chains, Diagonals, Leftover, Limits, Scratch, Upcoming, dropped, is_dominant, max_condition,
  max_growth, sweep_up,
}
import ./errors { is_tolerable, larger }
import ./interleave { per_lane }
import ./matrix { Matrix }

// The equation that was cut out of one ring. `last` is the ring's last row, before any padding.
data Cut { lower: F64, diagonal: F64, upper: F64, last: Size }

fn Cut.weight(self) -> F64 { @lower.abs() + @diagonal.abs() + @upper.abs() }

// `inverse` is 1 over the first equation's pivot.
pub type Rings<n> { pub chains: Chains<n>, cuts: [Cut; n], inverse: [F64; n] }

// The spike starts near 1 and fades along the chain. It would end up as subnormal numbers, whose
// arithmetic is tens of times slower, so it's dropped once it can't matter.
const spike_floor = 1e-100

// Each ring has at least two equations, and the lanes come longest first. Also returns whether each
// lane is sound.
pub fn Rings.factor(
  given: Diagonals<n>,
  upcoming: Diagonals<n>,
  edit scratch: Scratch<n>,
) -> (Rings<n>, [Bool; n]) {
  Diagonals { lower, diagonal, upper } = given
  size = diagonal[0].size
  rest = Diagonals { lower: tails(lower), diagonal: tails(diagonal), upper: tails(upper) }
  (chains, is_chain_dominant) = Chains<n>.factor(rest, upcoming)
  cuts: [Cut; n] = per_lane(k => Cut {
    lower: lower[k][0],
    diagonal: diagonal[k][0],
    upper: upper[k][0],
    last: diagonal[k].size - 1,
  })

  edit right_side = scratch.right_side[..size]
  edit spike = scratch.x[..size]
  edit ratios = scratch.ratios[1..size]
  right_side.fill([0.0; n])
  pad_with(edit right_side, cuts, [1.0; n])
  chains.sweep_down(
    right_side[1..],
    [1.0; n],
    spike_floor,
    edit spike[1..],
    edit ratios,
    upcoming.lower,
  )
  tallest = sweep_up([1.0; n], spike_floor, edit spike[1..], ratios)

  var change = [0.0; n], inverse = [0.0; n], is_sound = [false; n]
  for k, cut in cuts {
    change[k] = cut.upper * spike[1][k] + cut.lower * spike[cut.last][k]
    inverse[k] = 1.0 / (cut.diagonal + change[k])
    is_sound[k] = is_chain_dominant[k] and is_dominant(cut.lower, cut.diagonal, cut.upper)
  }

  if is_sound == [true; n] { return (Rings { chains, cuts, inverse }, is_sound) }

  // This carries the chain's bounds on to the first unknown, and from there back along the spike.
  health = chains.health(edit ratios)
  for k, cut in cuts {
    (at_start, at_end) = (health.bounds[0][k], health.bounds[cut.last - 1][k])
    carried = cut.upper.abs() * at_start + cut.lower.abs() * at_end
    bound = (cut.weight() + change[k].abs() + carried) * inverse[k].abs()
    condition = health.condition[k] + bound * tallest[k]
    if health.is_sound[k] and tallest[k] <= max_growth and condition <= max_condition {
      is_sound[k] = true
    }
  }

  (Rings { chains, cuts, inverse }, is_sound)
}

fn tails<n>(lists: [[F64]; n]) -> [[F64]; n] { per_lane(k => lists[k][1..]) }

// A shorter ring's last equation finds the first unknown in the padding that follows it.
fn pad_with<n>(edit right_side: [[F64; n]], cuts: [Cut; n], first: [F64; n]) {
  for k, cut in cuts {
    if cut.last + 1 < right_side.size { right_side[cut.last + 1][k] = first[k] }
  }
}

// Solves for the right sides in `scratch`, and leaves the unknowns there too.
pub fn Rings.solve(
  self,
  limits: Limits,
  upcoming: Upcoming<n>,
  edit scratch: Scratch<n>,
) -> Leftover<n> {
  size = @cuts[0].last + 1
  edit right_side = scratch.right_side[..size]
  edit x = scratch.x[..size]
  edit ratios = scratch.ratios[1..size]
  @chains.sweep_down(
    right_side[1..],
    [0.0; n],
    limits.floor,
    edit x[1..],
    edit ratios,
    upcoming.right_sides,
  )
  _ = sweep_up([0.0; n], limits.floor, edit x[1..], ratios)

  var first = [0.0; n]
  for k, cut in @cuts {
    neighbors = (cut.upper * @inverse[k]) * x[1][k] + (cut.lower * @inverse[k]) * x[cut.last][k]
    first[k] = dropped<n>(right_side[0][k] * @inverse[k] - neighbors, limits.floor)
  }

  x[0] = first
  pad_with(edit right_side, @cuts, first)
  @chains.sweep_down(
    right_side[1..],
    first,
    limits.floor,
    edit x[1..],
    edit ratios,
    upcoming.right_sides,
  )

  var leftover =
    @chains.sweep_up_and_check(right_side[1..], first, limits, edit x[1..], ratios, upcoming)
  for k, cut in @cuts {
    left_side = cut.lower * x[cut.last][k] + cut.diagonal * first[k] + cut.upper * x[1][k]
    error = (right_side[0][k] - left_side).abs()
    leftover.residual[k] = larger(error, leftover.residual[k])
    if not is_tolerable(error, cut.weight(), leftover.largest[k]) { leftover.is_small[k] = false }
  }

  leftover
}

// Returns the matrix that's in a lane.
pub fn Rings.matrix(self, lane: Size) -> Matrix {
  cut = @cuts[lane]
  (lower, diagonal, upper) = @chains.diagonals(lane, cut.last)
  Matrix.of_rows([cut.lower] + lower, [cut.diagonal] + diagonal, [cut.upper] + upper, is_ring: true)
}
