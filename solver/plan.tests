fn matrix_of(size: Size, is_ring: Bool) -> Matrix {
  ones = List.filled(size, 1.0)
  links = ones.first_items(max(size - 1, 0))
  if is_ring { Matrix.ring(ones, ones, ones) } else { Matrix.open(links, ones, links) }
}

fn open_groups(sizes: [Size]) -> List<Group> { groups(sizes.map(size => matrix_of(size, false))) }

test "systems of the same length share a group" {
  sizes: List<Size> = List.filled_by(16, i => if i % 2 == 0 { 5 } else { 50 })
  expect open_groups(sizes) == [[1, 3, 5, 7, 9, 11, 13, 15], [0, 2, 4, 6, 8, 10, 12, 14]]
}

test "systems of nearly the same length share a group" {
  expect open_groups([20, 23, 21, 22]) == [[1, 3, 2, 0]]
}

test "a much longer system doesn't make the others long" {
  expect open_groups([10, 10, 1000, 10]) == [[2], [0, 1, 3]]
}

test "each system is in one group, of its own kind and with little padding" (shapes: [(u8, Bool)]) {
  matrices = shapes.map(((size, is_ring)) => matrix_of(size, is_ring))
  var seen = List<Size>()
  for group in groups(matrices) {
    seen.extend(group)
    if group.size == 1 { continue }

    members = group.map(system => matrices[system])
    expect members.all(member => member.is_ring == members[0].is_ring and fits_a_lane(member))
    expect members.all(member => member.size() <= members[0].size())
    expect 8 * members[0].size() <= 3 * members.sum(member => Int(member.size()))
  }

  expect seen.sorted() == List.filled_by(matrices.size, i => Size(i))
}

test "the parts cover the batch, in order" (sizes: [u16], copies: u8) {
  all = sizes.first_items(20).map(size => Size(size)).repeat(copies)
  bounds = part_bounds(all)
  expect bounds[0] == 0 and bounds[bounds.size - 1] == all.size
  for k in 1..bounds.size { expect 1 <= bounds[k] - bounds[k - 1] <= max_part_systems }
}

test "a small batch is one part, and a few long systems are shared out" {
  expect part_bounds(List.filled(100, Size(16))) == [0, 100]
  expect part_bounds(List.filled(3, Size(1_000_000))) == [0, 1, 2, 3]
  expect part_bounds(List.filled(32, Size(100_000))) == [0, 7, 14, 21, 28, 32]
}
