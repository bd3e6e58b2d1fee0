// The work of one core: a run of the caller's systems, which it groups and solves by itself.

import ./answer { Answer }
import ./block { Block }
import ./matrix { Matrix }
import ./plan { Group }

// Each block is dropped once it's been used, so its factors never leave the cache.
pub fn solve_afresh(matrices: [Matrix], right_sides: [List<F64>], edit answers: [Answer]) {
  for group in plan.groups(matrices) {
    Block.factor(matrices, group).solve(right_sides, group, edit answers)
  }
}

pub type Part { groups: List<Group>, blocks: List<Block> } where blocks.size == groups.size

pub fn Part.factor(matrices: [Matrix]) -> Part {
  groups = plan.groups(matrices)
  blocks = groups.map(group => Block.factor(matrices, group))
  Part { groups, blocks }
}

pub fn Part.solve(self, right_sides: [List<F64>], edit answers: [Answer]) {
  for at, each_block in @blocks { each_block.solve(right_sides, @groups[at], edit answers) }
}
