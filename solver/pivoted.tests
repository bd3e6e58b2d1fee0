fn pivoted(diagonal: F64) -> Pivoted {
  Pivoted.factor(Matrix.open([0.25], [diagonal; 2], [0.25])) else panic("it's regular")
}

test "each equation has to be within the tolerance, by the largest unknown" {
  // Each row's weight is 1, so these unknowns allow an error of 2e-13.
  (factors, x) = (pivoted(0.75), [0.001, -2.0])
  expect factors.is_within_tolerance(x, [1.9e-13, -1.9e-13])
  expect not factors.is_within_tolerance(x, [2.1e-13, 0.0])
  expect not factors.is_within_tolerance(x, [0.0, -2.1e-13])
}

test "an answer that's slightly off is corrected, and one that's far off isn't returned" {
  near = Pivoted { ..pivoted(0.75), band: pivoted(0.75 + 1e-12).band }
  expect near.solve([1.0, 1.0]).solution().x.all(unknown => unknown.is_near(1.0, 1e-15))

  far = Pivoted { ..pivoted(0.75), band: pivoted(0.751).band }
  expect far.solve([1.0, 1.0]) == :unsolved(:singular)
}
