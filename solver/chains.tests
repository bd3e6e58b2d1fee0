fn factor_one(lower: [F64], diagonal: [F64], upper: [F64]) -> (Chains<1>, Health<1>) {
  Chains<1>.factor([lower], [diagonal], [upper])
}

test "two systems of different lengths are solved side by side" {
  (ones, twos) = ([1.0; 3], [2.0; 3])
  (chains, health) =
    Chains<2>.factor([ones[..], ones[..1]], [twos[..], twos[..1]], [ones[..], ones[..1]])
  expect health.is_sound == [true, true]

  right_side = [[4.0, 10.0], [8.0, 0.0], [8.0, 0.0]]
  var x = [[0.0; 2]; 3]
  largest = chains.substitute(right_side, edit x)
  for i, expected in [1.0, 2.0, 3.0] { expect x[i][0].is_near(expected, 1e-14) }
  expect x.map(row => row[1]) == [5.0, 0.0, 0.0]
  expect chains.leftover(right_side, x, largest).is_small == [true, true]
}

test "a lane isn't sound if a pivot is small, zero or not a number" {
  (_, health) = factor_one([0.0, 1.0], [each(1e-3, 0.0, F64.nan()), 1.0], [1.0, 0.0])
  expect health.is_sound == [false]
}

test "the condition of the second difference is found" {
  // Its inverse takes the rows' weights, which are under 5, to nearly 5 n^2 / 8.
  (_, health) = factor_one([-1.0; 999], [2.0; 999], [-1.0; 999])
  expect health.is_sound == [true]
  expect health.condition[0].is_near(625_000.0, 1000.0)
}

test "a wrong unknown shows in the leftover" {
  (chains, _) = factor_one([0.0, 1.0], [2.0, 4.0], [1.0, 0.0])
  right_side = [[3.0], [5.0]]
  expect chains.leftover(right_side, [[1.0], [1.0]], [1.0])
    == Leftover { residual: [0.0], is_small: [true] }
  expect chains.leftover(right_side, [[1.0], [1.5]], [1.5])
    == Leftover { residual: [2.0], is_small: [false] }

  wrong = each(1.0 + 1e-12, F64.infinity(), F64.nan())
  expect chains.leftover(right_side, [[1.0], [wrong]], [wrong]).is_small == [false]
}
