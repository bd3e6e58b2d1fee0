// The work of one core: a run of the caller's systems, which it groups and solves by itself.

import ./answer { Answer }
import ./block { Block, Workspace }
import ./matrix { Matrix }
import ./plan { Group }

// Each block is dropped once it's been used, so its factors never leave the cache.
pub fn solve_afresh(matrices: [Matrix], right_sides: [List<F64>], edit answers: [Answer]) {
  var workspace = Workspace {}
  for group in plan.groups(matrices) {
    factored = Block.factor(matrices, group, edit workspace)
    factored.solve(right_sides, group, edit workspace, edit answers)
  }
}

pub type Part { groups: List<Group>, blocks: List<Block> } where blocks.size == groups.size

pub fn Part.factor(matrices: [Matrix]) -> Part {
  groups = plan.groups(matrices)
  var workspace = Workspace {}
  blocks = groups.map(group => Block.factor(matrices, group, edit workspace))
  Part { groups, blocks }
}

pub fn Part.solve(self, right_sides: [List<F64>], edit answers: [Answer]) {
  var workspace = Workspace {}
  for at, factored in @blocks {
    factored.solve(right_sides, @groups[at], edit workspace, edit answers)
  }
}
