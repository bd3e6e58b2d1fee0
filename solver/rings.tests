test "a lane gives back the ring that it was given" {
  size = each(2, 3, 4)
  lower = [1.0, 2.0, 3.0, 4.0][..size]
  diagonal = [50.0, 60.0, 70.0, 80.0][..size]
  upper = [5.0, 6.0, 7.0, 8.0][..size]
  long = [1.0; 9]
  var scratch = Scratch<2> {}
  scratch.make_room(9)
  given = Diagonals {
    lower: [long[..], lower],
    diagonal: [long[..], diagonal],
    upper: [long[..], upper],
  }

  (rings, is_sound) = Rings<2>.factor(given, given, edit scratch)
  expect is_sound == [false, true]
  expect rings.matrix(1) == Matrix.ring(lower, diagonal, upper)
}

test "a long ring's spike has no subnormal numbers, which would slow the factoring" {
  (sides, diagonal) = (List.filled(4000, -1.0), List.filled(4000, 2.2))
  var scratch = Scratch<1> {}
  scratch.make_room(4000)
  given = Diagonals { lower: [sides[..]], diagonal: [diagonal[..]], upper: [sides[..]] }
  _ = Rings<1>.factor(given, given, edit scratch)
  expect scratch.x[1][0] > 0.1
  expect scratch.x.all(row => row[0] == 0.0 or row[0].abs() >= F64.smallest_normal())
}
