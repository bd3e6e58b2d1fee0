type Extra = Int where 0 <= it <= 9

test "each list fills its own lane, and is then padded" (shortest: Extra, extras: [Extra; 8]) {
  lists = List.filled_by(8, k => List.filled_by(shortest + extras[k], i => F64(100 * k + i)))
  size = lists.map(list => list.size).max() else 0
  sources: [[F64]; 8] = per_lane(k => lists[k][..])
  rows = interleave(sources, size, -1.0)
  expect rows.size == size

  for lane, list in lists {
    expect lane_of(rows, lane) == list + [-1.0].repeat(size - list.size)
  }
}

test "one lane is just the list" {
  list = [1.0, 2.0, 3.0, 4.0, 5.0]
  expect interleave<1>([list[..]], 5, 0.0) == [[1.0], [2.0], [3.0], [4.0], [5.0]]
}
