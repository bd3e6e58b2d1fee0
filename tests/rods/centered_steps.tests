// Centered steps, and the rods that get backward ones instead.

import diffusion { Ends, Outcome, Rod, Step, StepKind, prepare, settle }
import math { pi }
import random
import ../helpers/fixtures { cold, insulated, plain_rod }
import ../helpers/rods { center_one, expect_near, inflows, step_one, wall }

fn centered(outcome: Outcome) -> Step { Step { outcome, kind: :centered } }
fn backward(outcome: Outcome) -> Step { Step { outcome, kind: :backward } }

fn expect_centered_step_to(rod: Rod, time_step: F64, start: [F64], wanted: [F64]) {
  (after, step) = center_one(rod, time_step, start)
  expect step.kind == :centered
  expect_near(after, wanted)
}

// A slab of concrete that's 20 cm thick.
fn slab(ends: Ends, sources: [F64] = []) -> Rod {
  Rod { widths: [0.002; 100], conductivities: [1.4; 100], capacities: [2e6; 100], ends, sources }
}

fn expect_falls_back(rod: Rod, time_step: F64, start: [F64]) {
  (after, outcome) = step_one(rod, time_step, start)
  expect center_one(rod, time_step, start) == (after, backward(outcome))
}

test "a whole batch of rods and rings takes the kind of step that was chosen" {
  rods = [
    plain_rod(3, insulated),
    plain_rod(3, :ring),
    plain_rod(2, :ring),
    plain_rod(1, :ring, [2.0]),
  ]

  kind = each(StepKind.all)
  model = if kind is :centered { prepare(rods, 0.5, kind: :centered) } else { prepare(rods, 0.5) }
  wanted: List<List<F64>> = match kind {
    :centered => [[138.0, 60.0, 12.0], [90.0, 60.0, 60.0], [3.0, 3.0], [6.0]]
    :backward => [[154.0, 42.0, 14.0], [126.0, 42.0, 42.0], [4.0, 2.0], [6.0]]
  }

  var temperatures: List<List<F64>> = [[210.0, 0.0, 0.0], [210.0, 0.0, 0.0], [6.0, 0.0], [5.0]]
  var without_kinds = copy temperatures
  outcomes = [Outcome.solved(0.0, 0.0), :solved_ring, :solved_ring, :solved_ring].list()
  expect model.step_with_kinds(edit temperatures) == outcomes.map(outcome => Step { outcome, kind })
  for at, cells in wanted { expect_near(temperatures[at], cells) }
  expect model.step(edit without_kinds) == outcomes and without_kinds == temperatures
}

test "a ring in huge units gets the same step of either kind as a plain one beside it" {
  plain = plain_rod(2, :ring, [3.0, -3.0])
  huge = Rod { ..plain, widths: [1e40; 2], conductivities: [1e80; 2], sources: [3e40, -3e40] }
  (kind, wanted) = each((StepKind.backward, [4.875, 1.125]), (StepKind.centered, [4.5, 1.5]))
  var temperatures: List<List<F64>> = [[6.0, 0.0], [6.0, 0.0]]
  steps = prepare([plain, huge], 0.25, kind).step_with_kinds(edit temperatures)
  expect steps == [Step { outcome: :solved_ring, kind }; 2]
  for cells in temperatures { expect_near(cells, wanted) }
}

test "an outside temperature applies to the whole step, and a steady state stays" {
  var model = prepare([wall(53.0)], 1.0, :centered), temperatures: List<List<F64>> = [[0.0, 0.0]]
  for (outside, wanted, heat) in [
    (53.0, [30.0, 6.0], [76.0, -4.0]),
    (0.0, [282.0 / 53.0, 438.0 / 53.0], [-1872.0 / 53.0, -504.0 / 53.0]),
    (10.0, [7.5, 3.75], [5.0, -5.0]),
  ] {
    model.set_outside(0, :first, outside)
    if outside == 10.0 {
      _ = settle(model.rods, edit temperatures)
      expect_near(temperatures[0], wanted)
    }

    step = model.step_with_kinds(edit temperatures)[0]
    expect step.kind == :centered
    expect_near(temperatures[0], wanted)
    expect_near(inflows(step.outcome), heat)
  }
}

test "fed flows and sources add their heat to a centered step" {
  rod = plain_rod(2, :open(:fed(3.0), :fed(-1.0)), [0.0, 8.0])
  (temperatures, step) = center_one(rod, 1.0, [0.0, 0.0])
  expect_near(temperatures, [4.0, 6.0])
  expect step == centered(:solved(3.0, -1.0))
}

test "a slab that cools for four hours is far more accurate in centered steps" {
  (kind, count, wanted) = each(
    (StepKind.centered, 16, "8.2737"),
    (StepKind.centered, 32, "8.3050"),
    (StepKind.backward, 16, "9.9089"),
    (StepKind.backward, 32, "9.1159"),
  )

  model = prepare([slab(cold)], 14_400.0 / F64(count), kind)
  var temperatures = [List.filled_by(100, i => 100.0 * (pi * (F64(i) + 0.5) / 100.0).sin())]
  for _ in 0..count {
    expect model.step_with_kinds(edit temperatures)[0].kind == kind
  }

  expect temperatures[0][49].to_fixed(4) == wanted
}

test "a bad rod keeps its temperatures, and the others are still centered" {
  good = plain_rod(3, insulated)
  bad = Rod { ..good, conductivities: [1.0, 0.0, 1.0] }
  start: List<F64> = [210.0, 0.0, 0.0]
  var temperatures = [start, start, [210.0, F64.nan(), 0.0], start]
  steps = prepare([good, bad, bad, good], 0.5, :centered).step_with_kinds(edit temperatures)

  (alone, step) = center_one(good, 0.5, start)
  expect step == centered(:solved(0.0, 0.0))
  expect steps == [step, backward(:unsolved(:not_positive)), backward(:unsolved(:not_finite)), step]
  expect temperatures[0] == alone and temperatures[3] == alone and temperatures[1] == start
  expect temperatures[2][0] == 210.0 and temperatures[2][1].is_nan() and temperatures[2][2] == 0.0
}

test "whole calls are refused as they are without the option" {
  rods = [plain_rod(3, insulated); 4]
  expect prepare(rods, each(0.0, -1.0, F64.nan(), F64.infinity()), :centered) fails :bad_time_step

  model = prepare(rods, 0.5, :centered)
  given: List<List<F64>> = [[210.0, 0.0, 0.0], [210.0, 0.0, 0.0], [210.0, 0.0, 0.0], [210.0, 0.0]]
  var temperatures = copy given
  expect model.step(edit temperatures) fails :size(3, 3, 2)
  expect model.step_with_kinds(edit temperatures) fails :size(3, 3, 2)
  expect model.step_with_kinds(edit temperatures[..3]) fails :count(4, 3)
  expect temperatures == given
}

// A lone plain cell between held ends reaches their temperature in a centered step of 0.5.
test "a rod gets a backward step just when a centered one would leave its range" {
  (outside, start) = each((0.0, 1.0), (0.0, -1e-290), (5.0, 10.0), (100.0, 20.0), (0.0, 1e250))
  rod = plain_rod(1, :open(:held(outside), :held(outside)))
  expect_centered_step_to(rod, 0.25, [start], [outside + (start - outside) / 3.0])
  expect_centered_step_to(rod, 0.5, [start], [outside])
  expect_falls_back(rod, each(0.500000000001, 1.0, 1e20, 1e300), [start])
}

test "one rod's overshoot is its own, and only costs it that step" {
  model = prepare([plain_rod(9, cold); 2], 2.0, :centered)
  var temperatures: List<List<F64>> = [[0.0; 9], [0.0; 9]]
  temperatures[0][4] = 1.0
  kinds = List.filled_by(2, _ => model.step_with_kinds(edit temperatures).map(step => step.kind))
  expect kinds == [[:backward, :centered], [:centered, :centered]]
}

test "a slight source doesn't let a cooling slab swing" {
  rod = slab(:open(:held(293.0), :held(293.0)), [each(0.0, 1e-9); 100])
  model = prepare([rod], 900.0, :centered)
  var temperatures = [[1000.0].repeat(100)]
  for count in 1..=16 {
    kind = model.step_with_kinds(edit temperatures)[0].kind
    expect kind == if count is 1 | 14 { StepKind.backward } else { :centered }
    if count == 1 { expect temperatures[0][0].to_fixed(4) == "321.1257" }
  }

  expect temperatures[0][0].to_fixed(4) == "294.2161"
  expect temperatures[0][49].to_fixed(4) == "369.1802"
}

test "a source or a fed flow only widens the range, to what its cell would reach by itself" {
  for (rod, time_step, start, wanted, heat) in [
    (plain_rod(1, cold, [0.25]), 1.0, 1.0, 0.25, [-0.5, -0.5]),
    (plain_rod(1, :open(:held(0.0), :fed(1.0))), 2.0, 8.0, 2.0, [-8.0, 2.0]),
  ] {
    (after, step) = center_one(rod, time_step, [start])
    expect step.kind == :backward
    expect_near(after, [wanted])
    expect_near(inflows(step.outcome), heat)
  }

  expect_centered_step_to(plain_rod(1, cold, [-3.0]), 1.0, [1.0], [-4.0 / 3.0])
}

test "a slab that its sources warm beyond all other temperatures stays centered" {
  rod = slab(:open(:exchanging(20.0, 25.0), :exchanging(20.0, 25.0)), [2.0; 100])
  model = prepare([rod], 900.0, :centered)
  var temperatures = [[20.0].repeat(100)]
  for _ in 0..16 {
    expect model.step_with_kinds(edit temperatures)[0].kind == :centered
  }

  expect temperatures[0][49].to_fixed(4) == "25.0029"
}

test "a faint source, or one that a fed flow cancels, leaves no room to swing" {
  expect_falls_back(plain_rod(1, cold, [each(1e-300, 0.0)]), 1.0, [3.0])
  expect_falls_back(plain_rod(1, :open(:held(0.0), :fed(7.0)), [-7.0]), 2.0, [3.0])
}

// The cell would go to (source - 1) / 3, and reach 1 + source by itself. Wide numbers take the
// wider one.
test "a source lets a cell go just as far as it would by itself" {
  (width, sign) = (each(1.0, 1e40), each(1.0, -1.0))
  rod = Rod { ..plain_rod(1, cold), widths: [width], conductivities: [width * width] }
  expect_centered_step_to(Rod { ..rod, sources: [-2.0 * sign * width] }, 1.0, [sign], [-sign])
  expect_falls_back(Rod { ..rod, sources: [-1.999999999999 * sign * width] }, 1.0, [sign])
}

test "a rod that's warmed evenly stays centered, though every cell is on the edge of its range" {
  var rng = random.new(1)
  cells = each(1, 100, 20_000)
  capacities = List.filled_by(cells, _ => F64(1.0).ldexp(rng.between(-10, 10)))
  rate = each(0.3, -7.1)
  sources = capacities.map(capacity => rate * capacity)
  rod = Rod { ..plain_rod(cells, each(insulated, :ring), sources), capacities }
  time_step = each(0.7, 3e4, 1e9, 1e15)
  (after, step) = center_one(rod, time_step, [20.1].repeat(cells))
  expect step.kind == :centered
  expect_near(after, [20.1 + rate * time_step].repeat(cells))
}

test "an overshoot that's faint enough to become 0 stays in a range that ends at 0" {
  (width, sign) = (each(1.0, 1e40), each(1.0, -1.0))
  rod = Rod { ..plain_rod(1, cold), widths: [width], conductivities: [width * width] }
  expect_centered_step_to(rod, 1.0, [sign * 6e-308], [0.0])
  expect_falls_back(rod, 1.0, [sign * 9e-308])
}

test "so does one in a range that ends at a temperature which would become 0 too" {
  // The cell would go to -2e-308, which is further than 2.3e-308 from the range.
  rod = plain_rod(1, :open(:held(1e-308), :held(1e-308)))
  expect_centered_step_to(rod, 1.0, [1e-307], [0.0])
}

test "an even temperature stays exactly as it is, and centered" {
  ends = each(insulated, :ring, :open(:held(20.1), :exchanging(20.1, 0.3)))
  even = [20.1].repeat(each(1, 100, 5000))
  (after, step) = center_one(plain_rod(even.size, ends), each(5e-324, 7.7, 1e7, 1e25, 1e300), even)
  expect after == even and step.kind == :centered
  expect step.outcome == :solved_ring or step.outcome == :solved(0.0, 0.0)
}

test "a centered step that overflows gives way to a backward one, and only fails if that does" {
  // The cell would swing to twice its steady temperature of 1.5e308.
  light = Rod { ..plain_rod(1, cold, [6e298]), conductivities: [1e-10], capacities: [1e-20] }
  expect_falls_back(light, 1.0, [0.0])
  expect step_one(light, 1.0, [0.0]).1 is :solved(_, _)

  expect center_one(plain_rod(2, :ring, [1e300, 0.0]), 1e10, [1.0, 2.0])
    == ([1.0, 2.0], backward(:unsolved(:overflow)))
}

test "sources that cancel are too stiff to center only for the very longest steps" {
  ring = plain_rod(4, :ring, [1.0, 0.0, -1.0, 0.0])
  expect_centered_step_to(ring, each(1e14, 1e17), [8.0, 0.0, 0.0, 0.0], [-3.0, 4.0, 3.0, 4.0])
  expect center_one(ring, 1e40, [8.0; 4]) == ([8.0; 4], backward(:unsolved(:singular)))
}
