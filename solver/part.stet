// The work of one core: a run of the caller's systems, which it groups and solves by itself.

import ./answer { Answer, Outcome }
import ./block { Block, Workspace }
import ./matrix { Matrix }
import ./plan { Group }

// Each block is dropped once it's been used, so its factors never leave the cache.
pub fn solve_afresh(matrices: [Matrix], right_sides: [List<F64>], edit answers: [Answer]) {
  var workspace = Workspace {}
  groups = plan.groups(matrices)
  for at, group in groups {
    next = following(groups, at)
    factored = Block.factor(matrices, group, next, edit workspace)
    factored.solve(right_sides, group, next, factored.rows(), edit workspace, edit answers)
  }
}

pub type Part { groups: List<Group>, blocks: List<Block> } where blocks.size == groups.size

pub fn Part.factor(matrices: [Matrix]) -> Part {
  groups = plan.groups(matrices)
  var workspace = Workspace {}
  blocks = List.filled_by(groups.size, at => {
    var factored = Block.factor(matrices, groups[at], following(groups, at), edit workspace)
    factored.shrink()
    factored
  })

  Part { groups, blocks }
}

pub fn Part.solve(self, right_sides: [List<F64>], edit answers: [Answer]) {
  var workspace = Workspace {}
  for at, factored in @blocks {
    (next, rows) = (following(@groups, at), following(@blocks, at).rows())
    factored.solve(right_sides, @groups[at], next, rows, edit workspace, edit answers)
  }
}

pub fn Part.solve_in_place(self, edit values: [List<F64>]) -> List<Outcome> {
  var workspace = Workspace {}, outcomes = List.filled(values.size, Outcome.unsolved(:singular))
  for at, factored in @blocks {
    (next, rows) = (following(@groups, at), following(@blocks, at).rows())
    factored.solve_in_place(edit values, @groups[at], next, rows, edit workspace, edit outcomes)
  }

  outcomes
}

// What's worth fetching from memory while this item is solved. The last has only itself.
fn following<T>(items: [T], at: Size) -> read T { items[min(at + 1, items.size - 1)] }
