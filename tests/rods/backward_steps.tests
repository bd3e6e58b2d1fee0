// Backward steps, and the troubles and refusals that a step reports.

import diffusion { Ends, Rod, prepare }
import math
import ../helpers/fixtures { insulated, plain_rod }
import ../helpers/rods { expect_near, inflows, step_one, wall }

test "rods and rings of any length are stepped together" {
  rods = [
    plain_rod(3, insulated),
    plain_rod(3, :ring),
    plain_rod(2, :ring),
    plain_rod(1, :ring, [2.0]),
  ]
  var temperatures: List<List<F64>> = [[4.0, 0.0, 0.0], [4.0, 0.0, 0.0], [5.0, 0.0], [5.0]]
  outcomes = prepare(rods, 1.0).step(edit temperatures)
  expect outcomes == [:solved(0.0, 0.0), :solved_ring, :solved_ring, :solved_ring]
  expect_near(temperatures[0], [2.5, 1.0, 0.5])
  expect_near(temperatures[1], [2.0, 1.0, 1.0])
  expect_near(temperatures[2], [3.0, 2.0])
  expect_near(temperatures[3], [7.0])
}

test "a wall takes heat from a held end, and gives it to an exchanging one" {
  (temperatures, outcome) = step_one(wall(19.0), 1.5, [0.0, 0.0])
  expect_near(temperatures, [9.0, 3.0])
  expect_near(inflows(outcome), [30.0, -6.0])
}

test "fed flows and sources add their heat" {
  rod = plain_rod(2, :open(:fed(3.0), :fed(-1.0)), [0.0, 4.0])
  (temperatures, outcome) = step_one(rod, 0.5, [0.0, 0.0])
  expect_near(temperatures, [1.5, 1.5])
  expect outcome == :solved(1.5, -0.5)
}

test "a long step keeps an insulated rod's heat" {
  time_step = each(1e12, 1e20, 1e300)
  (temperatures, _) = step_one(plain_rod(100, insulated), time_step, [100.0] + [0.0; 99])
  expect temperatures.all(temperature => temperature.is_near(1.0, 1e-7))
  expect math.exact_sum(temperatures).is_near(100.0, 2e-10)
}

test "a long step reports the heat that a held end gave" {
  rod = plain_rod(100, :open(:held(1.0), :fed(0.0)))
  (temperatures, outcome) = step_one(rod, each(1e12, 1e20, 1e300), [0.0; 100])
  expect temperatures.all(temperature => 1.0 - 1e-7 <= temperature <= 1.0)
  [first, last] = inflows(outcome)
  expect first.is_near(100.0, 1e-5) and first.is_near(math.exact_sum(temperatures), 2e-10)
  expect last == 0.0
}

test "an even temperature stays exactly as it is" {
  held = Ends.open(:held(20.1), :exchanging(20.1, 0.3))
  model = prepare([plain_rod(100, insulated), plain_rod(100, :ring), plain_rod(100, held)], 7.7)
  var temperatures = List.filled(3, [20.1].repeat(100))
  for _ in 0..1000 {
    expect model.step(edit temperatures) == [:solved(0.0, 0.0), :solved_ring, :solved(0.0, 0.0)]
  }

  expect temperatures.all(cells => cells == [20.1; 100])
}

test "a bad rod keeps its temperatures, and doesn't affect the others" {
  good = plain_rod(3, insulated)
  bad = Rod { ..good, conductivities: [1.0, 0.0, 1.0] }
  start: List<F64> = [4.0, 0.0, 0.0]
  var temperatures = [start, start, [4.0, F64.nan(), 0.0], start]
  outcomes = prepare([good, bad, bad, good], 1.0).step(edit temperatures)

  (alone, outcome) = step_one(good, 1.0, start)
  expect outcomes == [outcome, :unsolved(:not_positive), :unsolved(:not_finite), outcome]
  expect temperatures[0] == alone and temperatures[3] == alone and temperatures[1] == start
  expect temperatures[2][0] == 4.0 and temperatures[2][1].is_nan() and temperatures[2][2] == 0.0
}

test "a NaN or an infinity anywhere is reported before a number that isn't positive" {
  bad = each(F64.nan(), F64.infinity(), -F64.infinity())
  var rod = wall(1.0)
  if each(false, true) { rod.widths[0] = -1.0 }
  match each(0..8) {
    0 => rod.widths[1] = bad
    1 => rod.conductivities[1] = bad
    2 => rod.capacities[0] = bad
    3 => rod.sources = [0.0, bad]
    4 => rod.ends = :open(:held(bad), :fed(0.0))
    5 => rod.ends = :open(:held(0.0), :fed(bad))
    6 => rod.ends = :open(:fed(0.0), :exchanging(bad, 1.0))
    else => rod.ends = :open(:exchanging(0.0, bad), :fed(0.0))
  }

  expect step_one(rod, 1.0, [1.0, 2.0]) == ([1.0, 2.0], :unsolved(:not_finite))
}

test "each width, conductivity, capacity and coefficient has to be positive" {
  bad = each(0.0, -0.0, -2.0)
  var rod = wall(1.0)
  match each(0..5) {
    0 => rod.widths[1] = bad
    1 => rod.conductivities[0] = bad
    2 => rod.capacities[1] = bad
    3 => rod.ends = :open(:exchanging(0.0, bad), :fed(0.0))
    else => rod.ends = :open(:held(0.0), :exchanging(0.0, bad))
  }

  expect step_one(rod, 1.0, [1.0, 2.0]) == ([1.0, 2.0], :unsolved(:not_positive))
}

test "a temperature or an end's heat that's too large is an overflow" {
  rod = each(plain_rod(2, :ring, [1e300, 0.0]), plain_rod(2, :open(:held(1e300), :held(0.0))))
  expect step_one(rod, 1e10, [1.0, 2.0]) == ([1.0, 2.0], :unsolved(:overflow))
}

test "sources that cancel are too stiff only for the very longest steps" {
  ring = plain_rod(4, :ring, [1.0, 0.0, -1.0, 0.0])
  (temperatures, _) = step_one(ring, each(1e14, 1e17), [8.0, 0.0, 0.0, 0.0])
  expect_near(temperatures, [2.5, 2.0, 1.5, 2.0])
  expect step_one(ring, 1e40, [8.0; 4]) == ([8.0; 4], :unsolved(:singular))
}

test "temperatures of the wrong size refuse the whole call" {
  model = prepare([plain_rod(3, insulated); 4], 1.0)
  given: List<List<F64>> = [[4.0, 0.0, 0.0], [4.0, 0.0, 0.0], [4.0, 0.0, 0.0], [4.0, 0.0]]
  var temperatures = copy given
  expect model.step(edit temperatures) fails :size(3, 3, 2)
  expect model.step(edit temperatures[..3]) fails :count(4, 3)
  expect temperatures == given
}

test "a bad time step or a rod's own sizes refuse the batch" {
  good = plain_rod(2, :ring)
  expect prepare([good], each(0.0, -1.0, F64.nan(), F64.infinity())) fails :bad_time_step
  expect prepare([good, plain_rod(0, :ring)], 1.0) fails :no_cells(1)
  expect prepare([Rod { ..good, conductivities: [1.0] }], 1.0) fails :sizes_differ(0)
  expect prepare([Rod { ..good, capacities: [1.0; 3] }], 1.0) fails :sizes_differ(0)
  expect prepare([Rod { ..good, sources: [1.0] }], 1.0) fails :sizes_differ(0)
}

test "an empty batch has no outcomes" {
  var temperatures = List<List<F64>>()
  expect prepare([], 1.0).step(edit temperatures).is_empty()
}
