// One group of systems, factored: in lanes where that's safe, and carefully where it isn't.

import ./answer { Answer, Solution }
import ./careful { Careful }
import ./chains { Chains, Scratch }
import ./interleave { deinterleave, per_lane }
import ./matrix { Matrix }
import ./plan { Group, fits_a_lane, lane_count }
import ./rings { Rings }

pub type Block = wide(Lanes<lane_count>) | narrow(Lanes<1>) | careful(Careful)

pub data Workspace { wide: Scratch<lane_count> = Scratch {}, narrow: Scratch<1> = Scratch {} }

pub fn Block.factor(matrices: [Matrix], group: Group, edit workspace: Workspace) -> Block {
  first = matrices[group[0]]
  if not fits_a_lane(first) {
    :careful(Careful.factor(first))
  } else if group.size == 1 {
    :narrow(Lanes<1>.factor(matrices, group, edit workspace.narrow))
  } else {
    :wide(Lanes<lane_count>.factor(matrices, group, edit workspace.wide))
  }
}

// Answers each system of the group that the block was made from.
pub fn Block.solve(
  self,
  right_sides: [List<F64>],
  group: Group,
  edit workspace: Workspace,
  edit answers: [Answer],
) {
  match self {
    :wide(lanes) => lanes.solve(right_sides, group, edit workspace.wide, edit answers)
    :narrow(lanes) => lanes.solve(right_sides, group, edit workspace.narrow, edit answers)
    :careful(careful) => answers[group[0]] = careful.solve(right_sides[group[0]])
  }
}

pub type Lanes<n> { factors: LaneFactors<n>, rerouted: List<Rerouted> }

// The careful factors of a system whose lane isn't sound.
type Rerouted { lane: Size, careful: Careful }

type LaneFactors<n> = open(Chains<n>) | ring(Rings<n>)

// The system in a lane. Spare lanes repeat the last one, so that no lane is special.
fn seated(group: Group, lane: Size) -> Size { group[min(lane, group.size - 1)] }

fn Lanes.factor(matrices: [Matrix], group: Group, edit scratch: Scratch<n>) -> Lanes<n> {
  lower: [[F64]; n] = per_lane(lane => matrices[seated(group, lane)].lower[..])
  diagonal: [[F64]; n] = per_lane(lane => matrices[seated(group, lane)].diagonal[..])
  upper: [[F64]; n] = per_lane(lane => matrices[seated(group, lane)].upper[..])

  scratch.make_room(diagonal[0].size)
  if matrices[group[0]].is_ring {
    (rings, is_sound) = Rings<n>.factor(lower, diagonal, upper, edit scratch)
    Lanes { factors: :ring(rings), rerouted: reroute(matrices, group, is_sound) }
  } else {
    chains = Chains<n>.factor(lower, diagonal, upper)
    health = chains.health(edit scratch.ratios[..diagonal[0].size])
    Lanes { factors: :open(chains), rerouted: reroute(matrices, group, health.is_sound) }
  }
}

fn reroute(matrices: [Matrix], group: Group, is_sound: [Bool]) -> List<Rerouted> {
  var rerouted = List<Rerouted>()
  for lane, system in group {
    if not is_sound[lane] {
      rerouted.push(Rerouted { lane, careful: Careful.factor(matrices[system]) })
    }
  }

  rerouted
}

fn Lanes.solve(
  self,
  right_sides: [List<F64>],
  group: Group,
  edit scratch: Scratch<n>,
  edit answers: [Answer],
) {
  sides: [[F64]; n] = per_lane(lane => right_sides[seated(group, lane)][..])
  scratch.make_room(sides[0].size)
  leftover = match @factors {
    :open(chains) => chains.solve(sides, edit scratch)
    :ring(rings) => rings.solve(sides, edit scratch)
  }

  var xs = [List<F64>(); n]
  for lane, side in sides { xs[lane] = List.filled(side.size, 0.0) }
  deinterleave(scratch.x[..sides[0].size], edit xs)
  for lane, system in group {
    answers[system] = if @rerouted.first_where(each => each.lane == lane) is some(rerouted) {
      rerouted.careful.solve(sides[lane])
    } else if leftover.is_small[lane] {
      :solved(Solution { x: xs[lane].take(), residual: leftover.residual[lane], method: :lanes })
    } else {
      // The factors were sound, so it's probably this right side that's troublesome.
      Careful.factor(@matrix(lane, sides[lane].size)).solve(sides[lane])
    }
  }
}

fn Lanes.matrix(self, lane: Size, size: Size) -> Matrix {
  match @factors {
    :open(chains) => chains.matrix(lane, size)
    :ring(rings) => rings.matrix(lane)
  }
}
