// The work of one core: a run of the caller's systems, which it groups and solves by itself.

must only panic explicitly

import ./answer { Answer, Outcome }
import ./block { Block, Workspace, are_members }
import ./matrix { Matrix }
import ./plan { Group, seats }
import ./promise { are_answers_to, are_sides_for, is_answer_to, is_outcome_of }

// Each block is dropped once it's been used, so its factors never leave the cache.
pub fn solve_afresh(matrices: [Matrix], right_sides: [List<F64>], edit answers: [Answer]) {
  proved require are_sides_for(right_sides, matrices), answers.size == matrices.size

  claim are_answers_to(answers, matrices, right_sides)

  var workspace = Workspace {}
  groups = plan.groups(matrices)
  for at, group in groups {
    invariant every i in 0..matrices.size {
      seats(groups[..at], i) == 0 or is_answer_to(answers[i], matrices[i], right_sides[i])
    }

    proof a_group_seats_new_systems(groups, matrices.size, at)
    next = following(groups, at)
    factored = Block.factor(matrices, group, next, edit workspace)
    factored.solve(right_sides, group, next, factored.rows(), edit workspace, edit answers)
  }
}

pub type Part {
  pub readonly matrices: ProofOnly<List<Matrix>>,
  groups: List<Group>,
  blocks: List<Block>,
} where blocks.size == groups.size
  claim every system in 0..@matrices.size { seats(@groups, system) == 1 }
  claim every at, group in @groups { are_members(@blocks[at].matrices(), group, @matrices) }

pub fn Part.factor(matrices: [Matrix]) -> Part {
  claim identical(result.matrices, matrices)

  groups = plan.groups(matrices)
  var workspace = Workspace {}
  blocks = List.filled_by(groups.size, at => {
    var factored = Block.factor(matrices, groups[at], following(groups, at), edit workspace)
    factored.shrink()
    factored
  })

  Part { matrices: proof_only(matrices), groups, blocks }
}

pub fn Part.solve(self, right_sides: [List<F64>], edit answers: [Answer]) {
  proved require are_sides_for(right_sides, @matrices), answers.size == @matrices.size

  claim are_answers_to(answers, @matrices, right_sides)

  var workspace = Workspace {}
  for at, factored in @blocks {
    invariant every i in 0..@matrices.size {
      seats(@groups[..at], i) == 0 or is_answer_to(answers[i], @matrices[i], right_sides[i])
    }

    proof a_group_seats_new_systems(@groups, @matrices.size, at)
    (next, rows) = (following(@groups, at), following(@blocks, at).rows())
    factored.solve(right_sides, @groups[at], next, rows, edit workspace, edit answers)
  }
}

pub fn Part.solve_in_place(self, edit values: [List<F64>]) -> List<Outcome> {
  proved require are_sides_for(values, @matrices)

  claim result.size == values.size
  claim every i, matrix in @matrices {
    is_outcome_of(result[i], values[i], matrix, (old values)[i])
  }

  var workspace = Workspace {}, outcomes = List.filled(values.size, Outcome.unsolved(:singular))
  for at, factored in @blocks {
    invariant outcomes.size == values.size
    invariant every i, matrix in @matrices {
      if seats(@groups[..at], i) == 0 {
        identical(values[i], (old values)[i])
      } else {
        is_outcome_of(outcomes[i], values[i], matrix, (old values)[i])
      }
    }

    proof a_group_seats_new_systems(@groups, @matrices.size, at)
    (next, rows) = (following(@groups, at), following(@blocks, at).rows())
    factored.solve_in_place(edit values, @groups[at], next, rows, edit workspace, edit outcomes)
  }

  outcomes
}

// What's worth fetching from memory while this item is solved. The last has only itself.
inline fn following<T>(items: [T], at: Size) -> read T { items[min(at + 1, items.size - 1)] }

proof fn a_group_seats_new_systems(groups: [Group], count: Int, at: Int) {
  require 0 <= at < groups.size, every system in groups[at] { system < count }
  require every system in 0..count { seats(groups, system) == 1 }

  claim every lane, system in groups[at] {
    seats(groups[..at], system) == 0 and every earlier in 0..lane { groups[at][earlier] != system }
  }

  claim every system in 0..count {
    seats(groups[..at + 1], system) == seats(groups[..at], system) + Int(groups[at].has(system))
  }

  prove every system in 0..count {
    seats(groups[..at], system)
        + groups[at].count(each => each == system)
        + seats(groups[at + 1..], system)
      == 1
  }
}
