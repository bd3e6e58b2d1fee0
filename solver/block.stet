// One group of systems, factored: in lanes where that's safe, and carefully where it isn't.

import arrays
import ./answer { Answer, Solution }
import ./careful { Careful }
import ./chains { Chains }
import ./interleave { lane_of }
import ./matrix { Matrix }
import ./plan { Group, fits_a_lane, lane_count }

pub type Block = wide(Lanes<lane_count>) | narrow(Lanes<1>) | careful(Careful)

pub fn Block.factor(matrices: [Matrix], group: Group) -> Block {
  first = matrices[group[0]]
  if not fits_a_lane(first) {
    :careful(Careful.factor(first))
  } else if group.size == 1 {
    :narrow(Lanes<1>.factor(matrices, group))
  } else {
    :wide(Lanes<lane_count>.factor(matrices, group))
  }
}

// Returns an answer for each system of the group that the block was made from.
pub fn Block.solve(self, right_sides: [List<F64>], group: Group) -> List<Answer> {
  match self {
    :wide(lanes) => lanes.solve(right_sides, group)
    :narrow(lanes) => lanes.solve(right_sides, group)
    :careful(careful) => [careful.solve(right_sides[group[0]])]
  }
}

// `rerouted` has the careful factors of each system whose lane isn't sound.
pub type Lanes<n> { chains: Chains<n>, rerouted: List<Careful?> }

// The system in each lane. Spare lanes repeat the last one, so that no lane is special.
fn seating<n>(group: Group) -> [Size; n] {
  arrays.filled_by(lane => group[min(lane, group.size - 1)])
}

fn Lanes.factor(matrices: [Matrix], group: Group) -> Lanes<n> {
  seats = seating<n>(group)
  (chains, health) = Chains<n>.factor(
    arrays.map(seats, system => matrices[system].lower[..]),
    arrays.map(seats, system => matrices[system].diagonal[..]),
    arrays.map(seats, system => matrices[system].upper[..]),
  )

  rerouted: List<Careful?> = List.filled_by(group.size, lane => {
    if health.is_sound[lane] { none } else { some(Careful.factor(matrices[group[lane]])) }
  })

  Lanes { chains, rerouted }
}

fn Lanes.solve(self, right_sides: [List<F64>], group: Group) -> List<Answer> {
  solved = @chains.solve(arrays.map(seating<n>(group), system => right_sides[system][..]))
  List.filled_by(group.size, lane => {
    right_side = right_sides[group[lane]]
    if @rerouted[lane] is some(careful) { return careful.solve(right_side) }

    // The factors were sound, so it's probably this right side that's troublesome.
    if not solved.leftover.is_small[lane] {
      return Careful.factor(@chains.matrix(lane, right_side.size)).solve(right_side)
    }

    x = lane_of(solved.x[..right_side.size], lane)
    :solved(Solution { x, residual: solved.leftover.residual[lane], method: :lanes })
  })
}
