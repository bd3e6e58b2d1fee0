// One group of systems, factored: in lanes where that's safe, and carefully where it isn't.

import ./answer { Answer, Solution }
import ./careful { Careful }
import ./chains { Chains }
import ./interleave { lane_of, per_lane }
import ./matrix { Matrix }
import ./plan { Group, fits_a_lane, lane_count }
import ./rings { Rings }

pub type Block = wide(Lanes<lane_count>) | narrow(Lanes<1>) | careful(Careful)

pub fn Block.factor(matrices: [Matrix], group: Group) -> Block {
  first = matrices[group[0]]
  if not fits_a_lane(first) {
    :careful(Careful.factor(first))
  } else if group.size == 1 {
    :narrow(Lanes<1>.factor(matrices, group))
  } else {
    :wide(Lanes<lane_count>.factor(matrices, group))
  }
}

// Answers each system of the group that the block was made from.
pub fn Block.solve(self, right_sides: [List<F64>], group: Group, edit answers: [Answer]) {
  solved = match self {
    :wide(lanes) => lanes.solve(right_sides, group)
    :narrow(lanes) => lanes.solve(right_sides, group)
    :careful(careful) => [careful.solve(right_sides[group[0]])]
  }

  for lane, each_answer in take solved { answers[group[lane]] = each_answer }
}

pub type Lanes<n> { factors: LaneFactors<n>, rerouted: List<Rerouted> }

// The careful factors of a system whose lane isn't sound.
type Rerouted { lane: Size, careful: Careful }

type LaneFactors<n> = open(Chains<n>) | ring(Rings<n>)

// The system in a lane. Spare lanes repeat the last one, so that no lane is special.
fn seated(group: Group, lane: Size) -> Size { group[min(lane, group.size - 1)] }

fn Lanes.factor(matrices: [Matrix], group: Group) -> Lanes<n> {
  lower: [[F64]; n] = per_lane(lane => matrices[seated(group, lane)].lower[..])
  diagonal: [[F64]; n] = per_lane(lane => matrices[seated(group, lane)].diagonal[..])
  upper: [[F64]; n] = per_lane(lane => matrices[seated(group, lane)].upper[..])

  if matrices[group[0]].is_ring {
    (rings, is_sound) = Rings<n>.factor(lower, diagonal, upper)
    Lanes { factors: :ring(rings), rerouted: reroute(matrices, group, is_sound) }
  } else {
    (chains, health) = Chains<n>.factor(lower, diagonal, upper)
    Lanes { factors: :open(chains), rerouted: reroute(matrices, group, health.is_sound) }
  }
}

fn reroute(matrices: [Matrix], group: Group, is_sound: [Bool]) -> List<Rerouted> {
  var rerouted = List<Rerouted>()
  for lane, system in group {
    if not is_sound[lane] {
      rerouted.push(Rerouted { lane, careful: Careful.factor(matrices[system]) })
    }
  }

  rerouted
}

fn Lanes.solve(self, right_sides: [List<F64>], group: Group) -> List<Answer> {
  sides: [[F64]; n] = per_lane(lane => right_sides[seated(group, lane)][..])
  attempt = match @factors {
    :open(chains) => chains.solve(sides)
    :ring(rings) => rings.solve(sides)
  }

  List.filled_by(group.size, lane => {
    right_side = sides[lane]
    if @rerouted.first_where(each => each.lane == lane) is some(rerouted) {
      return rerouted.careful.solve(right_side)
    }

    // The factors were sound, so it's probably this right side that's troublesome.
    if not attempt.leftover.is_small[lane] {
      matrix = match @factors {
        :open(chains) => chains.matrix(lane, right_side.size)
        :ring(rings) => rings.matrix(lane)
      }

      return Careful.factor(matrix).solve(right_side)
    }

    x = lane_of(attempt.x[..right_side.size], lane)
    :solved(Solution { x, residual: attempt.leftover.residual[lane], method: :lanes })
  })
}
