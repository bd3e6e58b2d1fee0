// One group of systems, factored: in lanes where that's safe, and carefully where it isn't.

import ./answer { Answer, Solution }
import ./careful { Careful }
import ./chains { Chains, Leftover, Scratch }
import ./interleave { deinterleave, interleave, lane_of, per_lane }
import ./matrix { Matrix }
import ./plan { Group, fits_a_lane, lane_count }
import ./rings { Rings }

// Far from a single hot cell, unknowns fade into the subnormal numbers, whose arithmetic is tens of
// times slower. So the lanes multiply each right side by this power of two, which rounds nothing,
// and drop any unknown that would be subnormal at its true size.
const magnification = F64(2.0).powi(256)
const magnified_floor = magnification * F64.smallest_normal()

// If a solution's largest unknown is at least this, what was dropped is far below its last digit.
const least_magnified = 1e28 * magnified_floor

pub type Block = wide(Lanes<lane_count>) | narrow(Lanes<1>) | careful(Careful)

pub data Workspace { wide: Scratch<lane_count> = Scratch {}, narrow: Scratch<1> = Scratch {} }

pub fn Block.factor(matrices: [Matrix], group: Group, edit workspace: Workspace) -> Block {
  first = matrices[group[0]]
  if not fits_a_lane(first) {
    :careful(Careful.factor(first))
  } else if group.size == 1 {
    :narrow(Lanes<1>.factor(matrices, group, edit workspace.narrow))
  } else {
    :wide(Lanes<lane_count>.factor(matrices, group, edit workspace.wide))
  }
}

// Answers each system of the group that the block was made from.
pub fn Block.solve(
  self,
  right_sides: [List<F64>],
  group: Group,
  edit workspace: Workspace,
  edit answers: [Answer],
) {
  match self {
    :wide(lanes) => lanes.solve(right_sides, group, edit workspace.wide, edit answers)
    :narrow(lanes) => lanes.solve(right_sides, group, edit workspace.narrow, edit answers)
    :careful(careful) => answers[group[0]] = careful.solve(right_sides[group[0]])
  }
}

pub type Lanes<n> { factors: LaneFactors<n>, rerouted: List<Rerouted> }

// The careful factors of a system whose lane isn't sound.
type Rerouted { lane: Size, careful: Careful }

type LaneFactors<n> = open(Chains<n>) | ring(Rings<n>)

// The system in a lane. Spare lanes repeat the last one, so that no lane is special.
fn seated(group: Group, lane: Size) -> Size { group[min(lane, group.size - 1)] }

fn Lanes.factor(matrices: [Matrix], group: Group, edit scratch: Scratch<n>) -> Lanes<n> {
  lower: [[F64]; n] = per_lane(lane => matrices[seated(group, lane)].lower[..])
  diagonal: [[F64]; n] = per_lane(lane => matrices[seated(group, lane)].diagonal[..])
  upper: [[F64]; n] = per_lane(lane => matrices[seated(group, lane)].upper[..])

  scratch.make_room(diagonal[0].size)
  if matrices[group[0]].is_ring {
    (rings, is_sound) = Rings<n>.factor(lower, diagonal, upper, edit scratch)
    Lanes { factors: :ring(rings), rerouted: reroute(matrices, group, is_sound) }
  } else {
    chains = Chains<n>.factor(lower, diagonal, upper)
    health = chains.health(edit scratch.ratios[..diagonal[0].size])
    Lanes { factors: :open(chains), rerouted: reroute(matrices, group, health.is_sound) }
  }
}

fn reroute(matrices: [Matrix], group: Group, is_sound: [Bool]) -> List<Rerouted> {
  var rerouted = List<Rerouted>()
  for lane, system in group {
    if not is_sound[lane] {
      rerouted.push(Rerouted { lane, careful: Careful.factor(matrices[system]) })
    }
  }

  rerouted
}

fn Lanes.solve(
  self,
  right_sides: [List<F64>],
  group: Group,
  edit scratch: Scratch<n>,
  edit answers: [Answer],
) {
  sides: [[F64]; n] = per_lane(lane => right_sides[seated(group, lane)][..])
  leftover = @attempt(sides, magnification, magnified_floor, edit scratch)

  var xs = [List<F64>(); n]
  for lane, side in sides { xs[lane] = List.filled(side.size, 0.0) }
  deinterleave(scratch.x[..sides[0].size], 1.0 / magnification, edit xs)
  for lane, system in group {
    answers[system] = if @is_settled(leftover, lane) {
      residual = leftover.residual[lane] * (1.0 / magnification)
      :solved(Solution { x: xs[lane].take(), residual, method: :lanes })
    } else {
      @solve_again(lane, sides[lane])
    }
  }
}

// Leaves the unknowns in `scratch.x`, multiplied by `scale`.
fn Lanes.attempt(
  self,
  sides: [[F64]; n],
  scale: F64,
  floor: F64,
  edit scratch: Scratch<n>,
) -> Leftover<n> {
  scratch.make_room(sides[0].size)
  interleave(sides, scale, 0.0, edit scratch.right_side[..sides[0].size])
  match @factors {
    :open(chains) => chains.solve(floor, edit scratch)
    :ring(rings) => rings.solve(floor, edit scratch)
  }
}

// Whether a lane's magnified attempt is its answer.
inline fn Lanes.is_settled(self, leftover: Leftover<n>, lane: Size) -> Bool {
  largest = leftover.largest[lane]
  leftover.is_small[lane]
    and (largest >= least_magnified or largest == 0.0)
    and not @rerouted.any(each => each.lane == lane)
}

fn Lanes.solve_again(self, lane: Size, right_side: [F64]) -> Answer {
  if @rerouted.first_where(each => each.lane == lane) is some(rerouted) {
    return rerouted.careful.solve(right_side)
  }

  // The factors were sound, so it's this right side that's troublesome. It may only be too large to
  // magnify, or too small to drop anything from.
  matrix = @matrix(lane, right_side.size)
  var scratch = Scratch<1> {}
  alone = Lanes<1>.factor([matrix], [0], edit scratch)
  leftover = alone.attempt([right_side], 1.0, 0.0, edit scratch)
  if not leftover.is_small[0] { return Careful.factor(matrix).solve(right_side) }

  :solved(Solution { x: lane_of(scratch.x, 0), residual: leftover.residual[0], method: :lanes })
}

fn Lanes.matrix(self, lane: Size, size: Size) -> Matrix {
  match @factors {
    :open(chains) => chains.matrix(lane, size)
    :ring(rings) => rings.matrix(lane)
  }
}
