// Rods for the tests to step.

import diffusion { End, Ends, Outcome, Rod, Step, prepare }
import random { Rng }

pub fn wall(first_outside: F64) -> Rod {
  ends = Ends.open(:held(first_outside), :exchanging(0.0, 2.0))
  Rod { widths: [1.0, 2.0], conductivities: [1.0, 4.0], capacities: [2.0, 1.0], ends }
}

// A positive number that's within this many powers of ten of 1.
pub fn scaled(edit rng: Rng, decades: F64) -> F64 {
  F64(10.0).pow(decades * (2.0 * rng.float() - 1.0))
}

// Numbers of either sign that are around `size`. They're often the same as each other, opposite
// or 0.
pub fn signed(edit rng: Rng, count: Size, size: F64, decades: F64) -> List<F64> {
  (common, variety) = (size * scaled(edit rng, decades), rng.between(1, 8))
  List.filled_by(count, _ => match rng.below(variety) {
    0 => common
    1 => 0.0
    2 => -common
    else => size * scaled(edit rng, decades) * (rng.float() - 0.3)
  })
}

// A rod of any kind, and its temperatures, which are around `warmth`.
pub fn drawn(edit rng: Rng, cells: Size, decades: F64, warmth: F64 = 1.0) -> (Rod, List<F64>) {
  temperatures = signed(edit rng, cells + 2, warmth, decades)
  supplies = signed(edit rng, cells + 2, if rng.chance(0.5) { warmth } else { 0.0 }, decades)
  ends = List.filled_by(2, side => match rng.below(3) {
    0 => End.held(temperatures[cells + side])
    1 => End.exchanging(temperatures[cells + side], scaled(edit rng, decades))
    else => End.fed(supplies[cells + side])
  })

  rod = Rod {
    widths: List.filled_by(cells, _ => scaled(edit rng, decades)),
    conductivities: List.filled_by(cells, _ => scaled(edit rng, decades)),
    capacities: List.filled_by(cells, _ => scaled(edit rng, decades)),
    ends: if rng.chance(0.25) { :ring } else { :open(ends[0], ends[1]) },
    sources: if rng.chance(0.3) { [] } else { copy supplies[..cells] },
  }

  (rod, copy temperatures[..cells])
}

pub fn step_one(rod: Rod, time_step: F64, start: [F64]) -> (List<F64>, Outcome) {
  var temperatures = [copy start]
  outcome = prepare([rod], time_step).step(edit temperatures)[0]
  (temperatures[0], outcome)
}

pub fn center_one(rod: Rod, time_step: F64, start: [F64]) -> (List<F64>, Step) {
  var temperatures = [copy start]
  step = prepare([rod], time_step, :centered).step_with_kinds(edit temperatures)[0]
  (temperatures[0], step)
}

// Expects each number to be right to 12 digits.
pub fn expect_near(found: [F64], wanted: [F64]) {
  expect found.size == wanted.size
  for i, number in wanted { expect found[i].is_near(number, 1e-12 * number.abs()) }
}

// What came in through the two ends.
pub fn inflows(outcome: Outcome) -> [F64; 2] {
  :solved(first, last) = outcome else panic("the outcome is {outcome}")
  [first, last]
}
