// Decides which systems are solved side by side.

import ./matrix { Matrix }

// Eight F64s are one AVX-512 vector and one cache line. With AVX2 they're two vectors, whose
// arithmetic overlaps.
pub const lane_count = 8

// Every lane is padded to its group's longest system. Once the padded lanes would hold this many
// times the systems' own rows, they'd be no faster than solving the systems one by one.
const max_padding = 3

// This many systems have enough of each length to need little padding, and their lists are still
// near each other in memory.
const max_part_systems = 512

// Fewer systems than this seldom fill their lanes well.
const min_part_systems = 32

// Less work than this isn't worth waking a core for.
const min_part_rows = 4096

// Cuts a batch into runs of systems, each of which one core groups and solves by itself. Part k is
// `bounds[k]..bounds[k + 1]`.
pub fn part_bounds(sizes: [Size], most: Size = max_part_systems) -> List<Int> {
  total = sizes.sum(size => Int(size))
  var bounds: List<Int> = [0], count = 0, rows = 0
  for system, size in sizes {
    count += 1
    rows += size

    // A large batch gets at least 32 parts. One of a few long systems still gets about four.
    share = if count >= min_part_systems { total / 32 } else { total / 5 }
    if count == most or rows >= max(share, min_part_rows) or system == sizes.size - 1 {
      bounds.push(system + 1)
      (count, rows) = (0, 0)
    }
  }

  bounds
}

// The positions of some systems in their part, longest first. They're all rings or all open.
pub type Group = List<Size> where 1 <= it.size <= lane_count

// Puts each system in one group, with others of the same length or the nearest lengths.
pub fn groups(matrices: [Matrix]) -> List<Group> {
  var open = List<Size>(), rings = List<Size>(), found = List<Group>()
  for system, matrix in matrices {
    if not fits_a_lane(matrix) {
      found.push([system])
    } else if matrix.is_ring {
      rings.push(system)
    } else {
      open.push(system)
    }
  }

  add_groups(edit found, open, matrices)
  add_groups(edit found, rings, matrices)
  found
}

// A lane solves a ring by cutting one unknown out of it, so there has to be another.
pub fn fits_a_lane(matrix: Matrix) -> Bool { not matrix.is_ring or matrix.size() >= 2 }

fn add_groups(edit found: List<Group>, take systems: List<Size>, matrices: [Matrix]) {
  var order = systems
  order.sort_by_int(system => -matrices[system].size())

  var at: Size = 0
  while at < order.size {
    decreases order.size - at

    next = order[at..].first_items(lane_count)
    padded_rows = lane_count * matrices[next[0]].size()
    own_rows = next.sum(system => Int(matrices[system].size()))
    count = if padded_rows <= max_padding * own_rows { next.size } else { 1 }
    found.push(copy next[..count])
    at += count
  }
}
