// 0 1 2 0
// 0 0 1 3
// 4 1 0 1
// 0 2 1 0
const rows: List<BandRow> = [
  [0.0, 0.0, 0.0, 1.0, 2.0],
  [0.0, 0.0, 0.0, 1.0, 3.0],
  [4.0, 1.0, 0.0, 1.0, 0.0],
  [2.0, 1.0, 0.0, 0.0, 0.0],
]

test "a matrix with zeros all down its diagonal is solved by swapping rows" {
  band = Band.factor(rows) else panic("it isn't singular")
  x = band.solve([8.0, 15.0, 10.0, 7.0])
  for i, expected in [1.0, 2.0, 3.0, 4.0] { expect x[i].is_near(expected, 1e-14) }
}

test "a matrix with two equal rows has no factors" {
  expect Band.factor([[0.0, 0.0, 1.0, 2.0, 0.0], [0.0, 1.0, 2.0, 0.0, 0.0]]) is none
}
