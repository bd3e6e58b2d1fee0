test "an open matrix's lower diagonal starts at its second equation" {
  matrix = Matrix.open([1.0, 2.0], [3.0, 4.0, 5.0], [6.0, 7.0])
  expect matrix.times([1.0, 10.0, 100.0]) == [63.0, 741.0, 520.0]
}

test "a ring's first and last unknowns are neighbors" {
  matrix = Matrix.ring([8.0, 1.0, 2.0], [3.0, 4.0, 5.0], [6.0, 7.0, 9.0])
  expect matrix.times([1.0, 10.0, 100.0]) == [863.0, 741.0, 529.0]
}

test "in a ring of one or two, both neighbors are the same unknown" {
  expect Matrix.ring([1.0], [2.0], [4.0]).times([10.0]) == [70.0]
  expect Matrix.ring([1.0, 2.0], [3.0, 4.0], [5.0, 6.0]).times([1.0, 10.0]) == [63.0, 48.0]
}

test "a matrix may be empty" {
  expect Matrix.open([], [], []).size() == 0
  expect Matrix.ring([], [], []).size() == 0
}

test "diagonals of the wrong sizes are refused" {
  expect Matrix.open([1.0], [1.0], []) fails BadDiagonals { lower: 1, upper: 0, expected: 0 }
  expect Matrix.ring([1.0], [1.0], []) fails BadDiagonals { lower: 1, upper: 0, expected: 1 }

  message = "{BadDiagonals { lower: 3, upper: 2, expected: 2 }}"
  expect message == "the lower and upper diagonals have 3 and 2 numbers, and need 2 each"
}

test "a matrix doesn't change with the list that it was made from" {
  var ones = [1.0, 1.0].list()
  matrices = [Matrix.ring(ones, ones, ones), Matrix.open(ones[1..], ones, ones[1..])]
  ones[1] = 5.0
  expect ones == [1.0, 5.0]
  expect matrices.map(matrix => matrix.times([1.0, 10.0])) == [[21.0, 12.0], [11.0, 11.0]]
}
