// One group of systems, factored: in lanes where that's safe, and carefully where it isn't.

import ./answer { Answer, Outcome, Solution }
import ./careful { Careful }
import ./chains { Chains, Diagonals, FactorRows, Leftover, Limits, Scratch, Upcoming }
import ./interleave { deinterleave, interleave, lane_of, per_lane }
import ./matrix { Matrix }
import ./plan { Group, fits_a_lane, lane_count }
import ./rings { Rings }

// Far from a single hot cell, unknowns fade into the subnormal numbers, whose arithmetic is tens of
// times slower. So the lanes multiply each right side by this power of two, which rounds nothing,
// and drop any unknown that would be subnormal at its true size.
const magnification = F64(2.0).powi(256)
const magnified_floor = magnification * F64.smallest_normal()

// If a solution's largest unknown is at least this, what was dropped is far below its last digit.
const least_magnified = 1e28 * magnified_floor
const magnified_limits = Limits { floor: magnified_floor, least: least_magnified }

pub type Block = wide(Lanes<lane_count>) | narrow(Lanes<1>) | careful(Careful)

pub data Workspace { wide: Scratch<lane_count> = Scratch {}, narrow: Scratch<1> = Scratch {} }

// Here and below, the lists of the `next` group are only fetched from memory.
pub fn Block.factor(
  matrices: [Matrix],
  group: Group,
  next: Group,
  edit workspace: Workspace,
) -> Block {
  first = matrices[group[0]]
  if not fits_a_lane(first) {
    :careful(Careful.factor(first))
  } else if group.size == 1 {
    :narrow(Lanes<1>.factor(matrices, group, next, edit workspace.narrow))
  } else {
    :wide(Lanes<lane_count>.factor(matrices, group, next, edit workspace.wide))
  }
}

// Answers each system of the group that the block was made from.
pub fn Block.solve(
  self,
  right_sides: [List<F64>],
  group: Group,
  next: Group,
  next_factors: FactorRows<lane_count>,
  edit workspace: Workspace,
  edit answers: [Answer],
) {
  match self {
    :wide(lanes) =>
      lanes.solve(right_sides, group, next, next_factors, edit workspace.wide, edit answers)
    :narrow(lanes) =>
      lanes.solve(right_sides, group, next, [[]; 3], edit workspace.narrow, edit answers)
    :careful(careful) => answers[group[0]] = careful.solve(right_sides[group[0]])
  }
}

pub fn Block.solve_in_place(
  self,
  edit values: [List<F64>],
  group: Group,
  next: Group,
  next_factors: FactorRows<lane_count>,
  edit workspace: Workspace,
  edit outcomes: [Outcome],
) {
  match self {
    :wide(lanes) => lanes.solve_in_place(
      edit values,
      group,
      next,
      next_factors,
      edit workspace.wide,
      edit outcomes,
    )
    :narrow(lanes) =>
      lanes.solve_in_place(edit values, group, next, [[]; 3], edit workspace.narrow, edit outcomes)
    :careful(careful) => {
      answer = careful.solve(values[group[0]])
      outcomes[group[0]] = answer.into_outcome(edit values[group[0]])
    }
  }
}

// Makes a block that's going to be kept take less memory, if it can.
pub fn Block.shrink(edit self) {
  if edit self is :wide(lanes) { lanes.shrink() }
  if edit self is :narrow(lanes) { lanes.shrink() }
}

// What's worth fetching before this block is solved. One lane needs no such help.
pub fn Block.rows(self) -> FactorRows<lane_count> {
  if self is :wide(lanes) { lanes.rows() } else { [[]; 3] }
}

pub type Lanes<n> { factors: LaneFactors<n>, rerouted: List<Rerouted> }

// The careful factors of a system whose lane isn't sound.
type Rerouted { lane: Size, careful: Careful }

type LaneFactors<n> = open(Chains<n>) | ring(Rings<n>)

// The system in a lane. Spare lanes repeat the last one, so that no lane is special.
fn seated(group: Group, lane: Size) -> Size { group[min(lane, group.size - 1)] }

inline fn diagonals_of<n>(matrices: [Matrix], group: Group) -> Diagonals<n> {
  Diagonals {
    lower: per_lane(lane => matrices[seated(group, lane)].lower[..]),
    diagonal: per_lane(lane => matrices[seated(group, lane)].diagonal[..]),
    upper: per_lane(lane => matrices[seated(group, lane)].upper[..]),
  }
}

inline fn lists_of<n>(lists: [List<F64>], group: Group) -> [[F64]; n] {
  per_lane(lane => lists[seated(group, lane)][..])
}

fn Lanes.factor(
  matrices: [Matrix],
  group: Group,
  next: Group,
  edit scratch: Scratch<n>,
) -> Lanes<n> {
  (given, upcoming) = (diagonals_of<n>(matrices, group), diagonals_of<n>(matrices, next))
  size = given.diagonal[0].size
  scratch.make_room(size)
  if matrices[group[0]].is_ring {
    (rings, is_sound) = Rings<n>.factor(given, upcoming, edit scratch)
    Lanes { factors: :ring(rings), rerouted: reroute(matrices, group, is_sound) }
  } else {
    (chains, is_dominant) = Chains<n>.factor(given, upcoming)
    if is_dominant == [true; n] { return Lanes { factors: :open(chains), rerouted: [] } }

    health = chains.health(edit scratch.ratios[..size])
    is_sound: [Bool; n] = per_lane(lane => is_dominant[lane] or health.is_sound[lane])
    Lanes { factors: :open(chains), rerouted: reroute(matrices, group, is_sound) }
  }
}

fn reroute(matrices: [Matrix], group: Group, is_sound: [Bool]) -> List<Rerouted> {
  var rerouted = List<Rerouted>()
  for lane, system in group {
    if not is_sound[lane] {
      rerouted.push(Rerouted { lane, careful: Careful.factor(matrices[system]) })
    }
  }

  rerouted
}

fn Lanes.solve(
  self,
  right_sides: [List<F64>],
  group: Group,
  next: Group,
  next_factors: FactorRows<n>,
  edit scratch: Scratch<n>,
  edit answers: [Answer],
) {
  // The solutions' memory is reserved first, so that it's in the cache by the time it's written.
  sides = lists_of<n>(right_sides, group)
  var xs = [List<F64>(); n]
  for lane, side in sides { xs[lane].reserve_exact(side.size) }
  upcoming = Upcoming<n> {
    right_sides: lists_of(right_sides, next),
    solutions: per_lane(lane => xs[lane][..]),
    factors: next_factors,
  }

  leftover = @attempt(sides, magnification, magnified_limits, upcoming, edit scratch)

  for lane, side in sides { xs[lane].grow_by(side.size, 0.0) }
  deinterleave(scratch.x[..sides[0].size], 1.0 / magnification, edit xs)
  for lane, system in group {
    answers[system] = @answer(lane, leftover, xs[lane].take(), sides[lane])
  }
}

fn Lanes.solve_in_place(
  self,
  edit values: [List<F64>],
  group: Group,
  next: Group,
  next_factors: FactorRows<n>,
  edit scratch: Scratch<n>,
  edit outcomes: [Outcome],
) {
  following = lists_of<n>(values, next)
  upcoming = Upcoming { right_sides: following, solutions: following, factors: next_factors }
  sides = lists_of<n>(values, group)
  leftover = @attempt(sides, magnification, magnified_limits, upcoming, edit scratch)

  // A lane that isn't settled still needs its right side, so it's given a spare list to fill.
  sizes: [Size; n] = per_lane(lane => values[seated(group, lane)].size)
  var xs = [List<F64>(); n]
  for lane, size in sizes {
    is_kept = lane < group.size and @is_settled(leftover, lane)
    xs[lane] = if is_kept { values[group[lane]].take() } else { List.filled(size, 0.0) }
  }

  deinterleave(scratch.x[..sizes[0]], 1.0 / magnification, edit xs)
  for lane, system in group {
    answer = @answer(lane, leftover, xs[lane].take(), values[system])
    outcomes[system] = answer.into_outcome(edit values[system])
  }
}

// x is the lane's magnified attempt, at its true size. The right side is only read if x won't do.
inline fn Lanes.answer(
  self,
  lane: Size,
  leftover: Leftover<n>,
  take x: List<F64>,
  right_side: [F64],
) -> Answer {
  if not @is_settled(leftover, lane) { return @solve_again(lane, right_side) }

  :solved(Solution { x, residual: leftover.residual[lane] * (1.0 / magnification), method: :lanes })
}

// Leaves the unknowns in `scratch.x`, multiplied by `scale`.
fn Lanes.attempt(
  self,
  sides: [[F64]; n],
  scale: F64,
  limits: Limits,
  upcoming: Upcoming<n>,
  edit scratch: Scratch<n>,
) -> Leftover<n> {
  scratch.make_room(sides[0].size)
  interleave(sides, scale, 0.0, edit scratch.right_side[..sides[0].size])
  match @factors {
    :open(chains) => chains.solve(limits, upcoming, edit scratch)
    :ring(rings) => rings.solve(limits, upcoming, edit scratch)
  }
}

// Whether a lane's magnified attempt is its answer.
inline fn Lanes.is_settled(self, leftover: Leftover<n>, lane: Size) -> Bool {
  leftover.is_small[lane]
    and (leftover.largest[lane] > least_magnified or leftover.residual[lane] == 0.0)
    and not @rerouted.any(each => each.lane == lane)
}

fn Lanes.solve_again(self, lane: Size, right_side: [F64]) -> Answer {
  if @rerouted.first_where(each => each.lane == lane) is some(rerouted) {
    return rerouted.careful.solve(right_side)
  }

  // The factors were sound, so it's this right side that's troublesome. It may only be too large to
  // magnify, or too small to drop anything from. The first attempt finds the largest unknown, so
  // that the second can judge every equation by it.
  matrix = @matrix(lane, right_side.size)
  var scratch = Scratch<1> {}
  alone = Lanes<1>.factor([matrix], [0], [0], edit scratch)
  sides = [right_side]
  upcoming = Upcoming { right_sides: sides, solutions: sides, factors: alone.rows() }
  var limits = Limits { floor: 0.0, least: 0.0 }
  limits.least = alone.attempt(sides, 1.0, limits, upcoming, edit scratch).largest[0]
  leftover = alone.attempt(sides, 1.0, limits, upcoming, edit scratch)
  if not leftover.is_small[0] { return Careful.factor(matrix).solve(right_side) }

  :solved(Solution { x: lane_of(scratch.x, 0), residual: leftover.residual[0], method: :lanes })
}

fn Lanes.matrix(self, lane: Size, size: Size) -> Matrix {
  match @factors {
    :open(chains) => chains.matrix(lane, size)
    :ring(rings) => rings.matrix(lane)
  }
}

fn Lanes.rows(self) -> FactorRows<n> {
  match @factors {
    :open(chains) => chains.rows()
    :ring(rings) => rings.chains.rows()
  }
}

fn Lanes.shrink(edit self) {
  if edit @factors is :open(chains) { chains.shrink() }
  if edit @factors is :ring(rings) { rings.shrink() }
}
