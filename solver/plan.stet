// Decides which systems are solved side by side.

must only panic explicitly

import ./matrix { Matrix }

// Eight F64s are one AVX-512 vector and one cache line. With AVX2 they're two vectors, whose
// arithmetic overlaps.
pub const lane_count = 8

// Every lane is padded to its group's longest system. Once the padded lanes would hold this many
// times the systems' own rows, they'd be no faster than solving the systems one by one.
const max_padding = 3

// This many systems have enough of each length to need little padding, and their lists are still
// near each other in memory.
const max_part_systems = 512

// Fewer systems than this seldom fill their lanes well.
const min_part_systems = 32

// Less work than this isn't worth waking a core for.
const min_part_rows = 4096

// Whether these bounds cut `0..count` into runs, with no gap and no overlap.
pub spec fn is_cut_of(bounds: [Int], count: Int) -> Bool {
  bounds.size >= 1
    and bounds[0] == 0
    and bounds[bounds.size - 1] == count
    and every k in 1..bounds.size { 0 <= bounds[k - 1] < bounds[k] <= count }
}

// Cuts a batch into runs of systems, each of which one core groups and solves by itself. Part k is
// `bounds[k]..bounds[k + 1]`.
pub fn part_bounds(sizes: [Size], most: Size = max_part_systems) -> List<Int> {
  claim is_cut_of(result, sizes.size)

  // The total only decides how large a part should be, so it needn't be exact.
  var total = 0
  for size in sizes { total = total.saturating_add(size) }

  var bounds: List<Int> = [0], count = 0, rows = 0
  for system, size in sizes {
    invariant 0 <= count <= system and is_cut_of(bounds, system - count)

    count += 1
    rows += size

    // A large batch gets at least 32 parts. One of a few long systems still gets about four.
    share = if count >= min_part_systems { total / 32 } else { total / 5 }
    if count == most or rows >= max(share, min_part_rows) or system == sizes.size - 1 {
      bounds.push(system + 1)
      (count, rows) = (0, 0)
    }
  }

  bounds
}

// The positions of some systems in their part, longest first. They're all rings or all open.
pub type Group = List<Size> where 1 <= it.size <= lane_count

// How many lanes of these groups a system has.
pub spec fn seats(groups: [Group], system: Int) -> Int {
  groups.sum(group => group.count(each => each == system))
}

pub spec fn are_longest_first(systems: [Size], matrices: [Matrix]) -> Bool {
  (every system in systems { system < matrices.size }) and every j in 0..systems.size {
    every i in 0..j { matrices[systems[i]].size() >= matrices[systems[j]].size() }
  }
}

// Whether these systems can be solved side by side.
pub spec fn is_group_of(group: Group, matrices: [Matrix]) -> Bool {
  are_longest_first(group, matrices)
    and (group.size == 1 or are_of_a_kind(group, matrices, matrices[group[0]].is_ring))
}

spec fn are_of_a_kind(systems: [Size], matrices: [Matrix], is_ring: Bool) -> Bool {
  every system in systems {
    system < matrices.size and matrices[system].is_ring == is_ring and fits_a_lane(matrices[system])
  }
}

// Puts each system in one group, with others of the same length or the nearest lengths.
pub fn groups(matrices: [Matrix]) -> List<Group> {
  claim every system in 0..matrices.size { seats(result, system) == 1 }
  claim every group in result { is_group_of(group, matrices) }

  var open = List<Size>(), rings = List<Size>(), found = List<Group>()
  for system, matrix in matrices {
    invariant are_of_a_kind(open, matrices, false) and are_of_a_kind(rings, matrices, true)
    invariant every other in 0..matrices.size {
      seats(found, other) + open.count(each => each == other) + rings.count(each => each == other)
        == Int(other < system)
    }

    if not fits_a_lane(matrix) {
      found.push([system])
    } else if matrix.is_ring {
      rings.push(system)
    } else {
      open.push(system)
    }
  }

  add_groups(edit found, open, matrices)
  add_groups(edit found, rings, matrices)
  found
}

// A lane solves a ring by cutting one unknown out of it, so there has to be another.
pub fn fits_a_lane(matrix: Matrix) -> Bool { not matrix.is_ring or matrix.size() >= 2 }

fn add_groups(edit found: List<Group>, take systems: List<Size>, matrices: [Matrix]) {
  proved require are_of_a_kind(systems, matrices, false) or are_of_a_kind(systems, matrices, true)
  proved require every group in found { is_group_of(group, matrices) }

  claim every group in found { is_group_of(group, matrices) }
  claim every system in 0..matrices.size {
    seats(found, system) == seats(old found, system) + systems.count(each => each == system)
  }

  var order = systems
  order.sort_by_int(system => -matrices[system].size())

  var at: Size = 0
  while at < order.size {
    decreases order.size - at
    invariant every system in 0..matrices.size {
      seats(found, system) == seats(old found, system) + order[..at].count(each => each == system)
    }

    group = first_group(order[at..], matrices, matrix => matrix.size())
    at += group.size
    found.push(group)
  }
}

// The group that starts a `queue` of positions in a batch of systems or rods, longest first. It
// fills the lanes, unless that would take so much padding that the first is better off alone.
pub inline fn first_group<T>(queue: [Size], batch: [T], size_of: pure fn(T) -> Size) -> Group {
  proved require queue.size >= 1, every at in queue { at < batch.size }

  next = queue.first_items(lane_count)
  padded_rows = lane_count * size_of(batch[next[0]])
  own_rows = next.sum(at => Int(size_of(batch[at])))
  copy next[..if padded_rows <= max_padding * own_rows { next.size } else { 1 }]
}
