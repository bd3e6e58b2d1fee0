// Rods for the tests to step.

import diffusion { End, Ends, Outcome, Rod, prepare }

pub const insulated = Ends.open(:fed(0.0), :fed(0.0))

// Each cell has a width, a conductivity and a capacity of 1.
pub fn plain(cells: Size, ends: Ends, sources: [F64] = []) -> Rod {
  ones = [1.0].repeat(cells)
  Rod { widths: ones, conductivities: ones, capacities: ones, ends, sources }
}

pub fn wall(first_outside: F64) -> Rod {
  ends = Ends.open(:held(first_outside), :exchanging(0.0, 2.0))
  Rod { widths: [1.0, 2.0], conductivities: [1.0, 4.0], capacities: [2.0, 1.0], ends }
}

pub fn step_one(rod: Rod, time_step: F64, start: [F64]) -> (List<F64>, Outcome) {
  var temperatures = [copy start]
  outcome = prepare([rod], time_step).step(edit temperatures)[0]
  (temperatures[0], outcome)
}

// Expects each number to be right to 12 digits.
pub fn expect_near(found: [F64], wanted: [F64]) {
  expect found.size == wanted.size
  for i, number in wanted { expect found[i].is_near(number, 1e-12 * number.abs()) }
}

// What came in through the two ends.
pub fn inflows(outcome: Outcome) -> [F64; 2] {
  :solved(first, last) = outcome else panic("the outcome is {outcome}")
  [first, last]
}
