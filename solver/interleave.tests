import ./lanewise { per_lane }

type Extra = Int where 0 <= it <= 19

test "each list fills its own lane, is padded, and comes back" (
  shortest: Extra,
  extras: [Extra; 8],
) {
  sizes = extras.sorted().reversed().map(extra => shortest + extra)
  lists = List.filled_by(8, k => List.filled_by(sizes[k], i => F64(100 * k + i)))
  sources: [[F64]; 8] = per_lane(k => lists[k][..])
  var rows = List.filled(sizes[0], [0.5; 8])
  interleave(sources, 2.0, -1.0, edit rows)
  for lane, list in lists {
    expect lane_of(rows, lane)
      == list.map(number => 2.0 * number) + [-1.0].repeat(rows.size - list.size)
  }

  var back: [List<F64>; 8] = per_lane(k => List.filled(sizes[k], 0.5))
  deinterleave(rows, 0.5, edit back)
  expect back.list() == lists
}

test "one lane is just the list" {
  list = List.filled_by(each(5, 9), i => F64(i))
  var rows = List.filled(list.size, [0.5])
  interleave<1>([list[..]], 1.0, 0.0, edit rows)
  expect rows == list.map(number => [number])
}
