// The temperatures that rods settle at.

import diffusion { End, Outcome, Rod, prepare, settle }
import random
import tridiagonal { Matrix }
import ../helpers/rod_rules { expect_settled }
import ../helpers/plain { largest }
import ../helpers/fixtures { insulated, plain_rod }
import ../helpers/rods { center_one, drawn, expect_near, inflows, scaled, step_one, wall }

type Cells = Int where 1 <= it <= 12

fn settle_one(rod: Rod, start: [F64]) -> (List<F64>, Outcome) {
  var temperatures = [copy start]
  outcome = settle([rod], edit temperatures)[0]
  (temperatures[0], outcome)
}

test "a wall's steady state has the same flow all through it" {
  var model = prepare([wall(19.0)], 1.5)
  model.set_outside(0, :first, 10.0)
  (temperatures, outcome) = settle_one(model.rods[0], [60.0 / 19.0, 39.0 / 19.0])
  expect_near(temperatures, [7.5, 3.75])
  expect_near(inflows(outcome), [5.0, -5.0])
}

test "what's fed at either end leaves by the other" {
  (fed, exchanging) = (End.fed(2.0), End.exchanging(10.0, 2.0))
  for (first, last, wanted, flows) in [
    (fed, exchanging, [14.0, 12.0], [2.0, -2.0]),
    (exchanging, fed, [12.0, 14.0], [-2.0, 2.0]),
  ] {
    (temperatures, outcome) = settle_one(plain_rod(2, :open(first, last)), [0.0, 0.0])
    expect_near(temperatures, wanted)
    expect_near(inflows(outcome), flows)
  }
}

test "a closed rod keeps its heat, or has no steady state" {
  rods = [
    plain_rod(4, :ring, [1.0, 0.0, -1.0, 0.0]),
    plain_rod(2, :open(:fed(3.0), :fed(-1.0)), [0.0, 4.0]),
    Rod { widths: [1.0, 2.0], conductivities: [1.0, 4.0], capacities: [2.0, 3.0], ends: insulated },
  ]

  var temperatures: List<List<F64>> = [[8.0, 0.0, 0.0, 0.0], [1.5, 1.5], [8.0, 0.0]]
  expect settle(rods, edit temperatures)
    == [:solved_ring, :unsolved(:no_steady_state), :solved(0.0, 0.0)]
  expect_near(temperatures[0], [2.5, 2.0, 1.5, 2.0])
  expect temperatures[1] == [1.5, 1.5]
  expect_near(temperatures[2], [2.0, 2.0])
}

test "the plain system of a ring's steady state is still singular" {
  ring = Matrix.ring([-1.0; 4], [2.0; 4], [-1.0; 4])
  expect tridiagonal.solve([ring], [[1.0, 0.0, -1.0, 0.0]]) == [:unsolved(:singular)]
}

test "supplies balance if they're within 1e-12 of their magnitudes, in any units" {
  size = each(1.0, 1e-290, 1e308)
  for (excess, is_steady) in [
    (1.9e-12, true),
    (-1.9e-12, true),
    (2.1e-12, false),
    (-2.1e-12, false),
  ] {
    taken = -size * (1.0 + excess)
    for rod in [
      plain_rod(2, :ring, [size, taken]),
      plain_rod(1, :open(:fed(size), :fed(0.0)), [taken]),
    ] {
      (_, outcome) = settle_one(rod, [1.0].repeat(rod.size()))
      expect (outcome is not :unsolved(_)) == is_steady
      expect is_steady or outcome == :unsolved(:no_steady_state)
    }
  }
}

test "troubles are reported in order" {
  unbalanced = plain_rod(2, :ring, [1e300, -2e300])
  bad = Rod { ..unbalanced, widths: [1.0, 0.0] }
  expect settle_one(bad, [F64.infinity(), 0.0]) == ([F64.infinity(), 0.0], :unsolved(:not_finite))
  expect settle_one(bad, [1.0, 2.0]) == ([1.0, 2.0], :unsolved(:not_positive))

  poor = Rod { ..unbalanced, conductivities: [1e-20, 1e-20] }
  expect settle_one(poor, [1.0, 2.0]) == ([1.0, 2.0], :unsolved(:no_steady_state))
  expect settle_one(Rod { ..poor, sources: [1e300, -1e300] }, [1.0, 2.0])
    == ([1.0, 2.0], :unsolved(:overflow))
}

test "wrong sizes refuse the whole call" {
  good = plain_rod(2, :ring)
  var temperatures: List<List<F64>> = [[4.0, 0.0], []]
  expect settle([good], edit temperatures) fails :count(1, 2)
  expect settle([good, good], edit temperatures) fails :size(1, 2, 0)
  expect settle([good, plain_rod(0, :ring)], edit temperatures) fails :no_cells(1)
  expect settle([good, Rod { ..good, capacities: [] }], edit temperatures) fails :sizes_differ(1)
  expect temperatures == [[4.0, 0.0], []]
}

test "a cell between ends that differ in their 34th digit is right to 30 digits of theirs" {
  rod = plain_rod(1, :open(:exchanging(0.011, 6.7e33), :held(-0.011)))
  (after, outcome) = settle_one(Rod { ..rod, conductivities: [0.3] }, [1.0])
  expect after[0].abs() < 1e-32
  expect_near(inflows(outcome), [0.0066, -0.0066])
}

test "a cell that all but insulates doesn't upset the rest of a steady state" {
  rod = plain_rod(3, :open(:held(3.0), :held(7.0)))
  walled = Rod { ..rod, conductivities: [0.3, 1e-60, 0.3], sources: [0.6, 0.0, 1.2] }
  (after, outcome) = settle_one(walled, [0.0; 3])
  expect_near(after, [4.0, 6.5, 9.0])
  expect_near(inflows(outcome), [-0.6, -1.2])
}

test "a slight imbalance isn't sent to a cell that has no part in it" {
  rod = plain_rod(3, insulated, [1.0, -1.0 + 1e-13, 0.0])
  (after, _) = settle_one(Rod { ..rod, conductivities: [1.0, 1.0, 1e-10] }, [1.0; 3])
  expect_near(after, [5.0 / 3.0, 2.0 / 3.0, 2.0 / 3.0])
}

// Changes the last source so that it cancels the other supplies, apart from rounding.
fn balanced(rod: Rod) -> Rod {
  var sources = if rod.sources.is_empty() { [0.0].repeat(rod.size()) } else { copy rod.sources }
  fed = if rod.ends is :open(:fed(first), :fed(last)) { first + last } else { 0.0 }
  sources[rod.size() - 1] = -fed - sources[..rod.size() - 1].sum()
  Rod { ..rod, sources }
}

test "no cell gains heat in any steady state" (cells: Cells, seed: u32) {
  var rng = random.new(seed)
  for (decades, warmth) in [(0.0, 1.0), (1.0, 1.0), (6.0, 1e200), (40.0, 1.0), (1.0, 1e-306)] {
    (given, before) = drawn(edit rng, cells, decades, warmth)
    for rod in [given, balanced(given)] {
      (after, outcome) = settle_one(rod, before)
      expect_settled(rod, before, after, outcome)
    }
  }
}

test "a step leaves a steady state as it is, and a long one arrives there" (
  cells: Cells,
  seed: u32,
) {
  var rng = random.new(seed)
  (given, before) = drawn(edit rng, cells, 0.5)
  rod = balanced(given)
  (steady, _) = settle_one(rod, before)
  var size = largest(steady + before + rod.sources)
  if rod.ends is :open(first, last) {
    for end in [first, last] {
      if end is :held(outside) | :exchanging(outside, _) { size = max(size, outside.abs()) }
    }
  }

  (same, _) = step_one(rod, scaled(edit rng, 1.0), steady)
  for i, temperature in steady { expect same[i].is_near(temperature, 1e-12 * size) }

  (centered, step) = center_one(rod, scaled(edit rng, 1.0), steady)
  expect step.kind == :centered
  for i, temperature in steady { expect centered[i].is_near(temperature, 1e-12 * size) }

  // A longer step would show what the rounding in `balanced` left over.
  (arrived, _) = step_one(rod, 1e10, before)
  for i, temperature in steady { expect arrived[i].is_near(temperature, 1e-4 * size) }
}
