// 0 1 2 0
// 0 0 1 3
// 4 1 0 1
// 0 2 1 0
const rows: List<BandRow> = [
  [0.0, 0.0, 0.0, 1.0, 2.0],
  [0.0, 0.0, 0.0, 1.0, 3.0],
  [4.0, 1.0, 0.0, 1.0, 0.0],
  [2.0, 1.0, 0.0, 0.0, 0.0],
]

test "a matrix with zeros all down its diagonal is solved by swapping rows" {
  band = Band.factor(rows) else panic("it isn't singular")
  x = band.solve([8.0, 15.0, 10.0, 7.0])
  for i, expected in [1.0, 2.0, 3.0, 4.0] { expect x[i].is_near(expected, 1e-14) }
}

test "a matrix with two equal rows has no factors" {
  expect Band.factor([[0.0, 0.0, 1.0, 2.0, 0.0], [0.0, 1.0, 2.0, 0.0, 0.0]]) is none
}

test "the transposed solve uses the columns as equations" {
  band = Band.factor(rows) else panic("it isn't singular")
  x = band.solve_transposed([12.0, 12.0, 8.0, 9.0])
  for i, expected in [1.0, 2.0, 3.0, 4.0] { expect x[i].is_near(expected, 1e-14) }
}

test "the condition of a nearly singular matrix is found" {
  band = Band.factor([[0.0, 0.0, 1.0, 1.0, 0.0], [0.0, 1.0, 1.000001, 0.0, 0.0]]) else panic("none")
  expect band.condition(:columns, [2.0, 2.0]).is_near(4e6, 10.0)
  expect 2e6 <= band.condition(:rows, [2.0, 2.0]) <= 4e6 + 10.0
}

test "the condition is infinite if the inverse overflows" {
  tiny = F64(1.0).ldexp(-600)
  steep = [[0.0, 0.0, tiny, 1.0, 0.0]; 5]
  band = Band.factor(steep[..] + [[0.0, 0.0, 1.0, 0.0, 0.0]]) else panic("no pivot is zero")
  expect band.condition(:columns, [tiny, 1.0, 1.0, 1.0, 1.0, 2.0]) == F64.infinity()
  expect band.condition(:rows, [1.0; 6]) == F64.infinity()
}
