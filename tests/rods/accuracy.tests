// Steps of drawn and awkward rods, judged in exact arithmetic.

import diffusion { Ends, Rod, Step }
import random
import ../helpers/rod_rules { expect_stepped, is_driven, is_stiffer_than, overshoot }
import ../helpers/exact { Exact }
import ../helpers/plain { faintest, largest }
import ../helpers/fixtures { insulated, plain_rod }
import ../helpers/rods { center_one, drawn, expect_near, inflows, scaled, step_one }

type Cells = Int where 1 <= it <= 12

type FewCells = Int where 1 <= it <= 5

fn expect_too_stiff(rod: Rod, time_step: F64) {
  expect is_stiffer_than(rod, time_step, 1e17)

  var supplies = copy rod.sources
  if rod.ends is :open(:fed(flow), _) { supplies.push(flow) }
  if rod.ends is :open(_, :fed(flow)) { supplies.push(flow) }
  expect supplies.any(supply => supply > 0.0) and supplies.any(supply => supply < 0.0)
}

fn overshoots(rod: Rod, time_step: F64, before: [F64]) -> Bool {
  not overshoot(rod, time_step, before).is_at_most(Exact(0.0))
}

// Steps the rod with and without the option.
fn expect_steps(rod: Rod, time_step: F64, before: [F64]) {
  (after, outcome) = step_one(rod, time_step, before)
  if outcome is :unsolved(:singular) {
    expect_too_stiff(rod, time_step)
    expect after == before
  } else {
    expect_stepped(rod, time_step, before, after, Step { outcome, kind: :backward })
  }

  (with_option, step) = center_one(rod, time_step, before)
  if step.kind is :centered {
    expect_stepped(rod, time_step, before, with_option, step)
  } else {
    expect with_option == after and step.outcome == outcome
    if is_driven(rod) and not overshoots(rod, time_step, before) {
      expect_too_stiff(rod, time_step)
    }
  }
}

test "any rod meets its equations, keeps its heat and stays in range" (cells: Cells, seed: u32) {
  var rng = random.new(seed)
  for decades in [0.0, 1.0, 6.0, 25.0] {
    (rod, before) = drawn(edit rng, cells, decades)
    expect_steps(rod, scaled(edit rng, 20.0), before)
  }
}

test "so does one whose temperatures are huge or faint" (cells: Cells, seed: u32) {
  var rng = random.new(seed)
  for warmth in [1e250, 1e150, 1e-290, 1e-305, 1e-310] {
    (rod, before) = drawn(edit rng, cells, 2.0, warmth)
    expect_steps(rod, scaled(edit rng, 14.0), before)
  }
}

test "so does one whose units are beyond an F64" (cells: Cells, seed: u32) {
  var rng = random.new(seed)
  (rod, before) = drawn(edit rng, cells, 1.0)
  (width, conductivity) = (scaled(edit rng, 300.0), scaled(edit rng, 300.0))
  stretched = Rod {
    widths: rod.widths.map(each => each * width),
    conductivities: rod.conductivities.map(each => each * conductivity),
    capacities: rod.capacities.map(each => each * conductivity),
    ends: if rod.ends is :ring { :ring } else { insulated },
  }

  expect_steps(stretched, scaled(edit rng, 300.0), before)
}

// The same rod, with its sources and fed flows multiplied by `strength`.
fn with_supplies(rod: Rod, strength: F64) -> Rod {
  var changed = Rod { ..rod, sources: rod.sources.map(source => strength * source) }
  if changed.ends is :open(:fed(flow), last) { changed.ends = :open(:fed(strength * flow), last) }
  if changed.ends is :open(first, :fed(flow)) { changed.ends = :open(first, :fed(strength * flow)) }
  changed
}

fn expect_right_kind(rod: Rod, time_step: F64, before: [F64]) {
  (after, step) = center_one(rod, time_step, before)
  beyond = overshoot(rod, time_step, before)
  match step.kind {
    :centered => expect beyond.is_at_most(Exact(1e-13 * largest(before + after) + faintest))
    :backward => if beyond.is_at_most(Exact(0.0)) { expect_too_stiff(rod, time_step) }
  }
}

test "a rod is centered just when its exact answer is in range, however strong its supplies" (
  cells: FewCells,
  seed: u32,
) {
  var rng = random.new(seed)
  for (decades, warmth) in [(0.0, 1.0), (1.0, 1.0), (6.0, 1e200), (0.5, 1e-307)] {
    (rod, before) = drawn(edit rng, cells, decades, warmth)
    time_step = scaled(edit rng, if rng.chance(0.8) { 2.0 } else { 20.0 })
    for strength in [0.0, [1.0, 0.1, 1e-9][rng.below(3)] / max(time_step, 1.0)] {
      expect_right_kind(with_supplies(rod, strength), time_step, before)
    }
  }
}

test "a source that all but cancels a cell's heat leaves the right digits" {
  rod = Rod { ..plain_rod(2, insulated, [-0.3, -0.3]), capacities: [0.1, 0.1] }
  expect_steps(rod, 0.7, [2.1, each(2.1, 2.1000001)])
}

test "a source and fed flows that cancel in one cell leave the rest of its gain" {
  (source, first, last) = each((1.0, 1e20, -1e20), (-1e20, 1e20, 1.0), (1e20, 1.0, -1e20))
  expect step_one(plain_rod(1, :open(:fed(first), :fed(last)), [source]), 1.0, [2.0]).0 == [3.0]
}

test "a cell between opposite temperatures keeps the digits of what little heat is left" {
  ends = Ends.open(:held(-320682938252.1982), :held(320682938252.1982))
  rod = Rod {
    ..plain_rod(1, ends),
    widths: [256.8888837496515],
    conductivities: [5391965604.621737],
  }

  expect step_one(rod, 0.30189597761736753, [0.0]).0 == [0.0]
  expect_near(step_one(plain_rod(1, ends), 1e40, [4.0]).0, [1e-40])
}

test "sources or fed flows that cancel don't drift a rod's heat in a long step" {
  rod = each(plain_rod(3, :ring, [0.3, 0.0, -0.3]), plain_rod(3, :open(:fed(0.3), :fed(-0.3))))
  (after, _) =
    step_one(Rod { ..rod, conductivities: [0.7, 1.1, 1.3] }, each(1e3, 1e6, 1e12), [9.0, 0.0, 0.0])
  expect_near([after.sum()], [9.0])
}

test "an end's heat agrees with its cell's temperature, though sources cancel beside it" {
  source = 8.265619861581565e24
  rod = Rod {
    widths: [8.964337407158239e-6, 5.340391176261674e-25, 3483695.291567851, 1.2600680780056896e-8],
    conductivities: [
      24773.174205408606, 1983869621.5327349, 96164482034.90218, 7.937779674545215e23,
    ],
    capacities: [
      7.222610201683225e-6, 646199723947657.8, 6.484755748268188e-14, 5.875916805324157e18,
    ],
    ends: :open(:exchanging(0.0, 623.3781381456653), :held(0.0)),
    sources: [-source, source, 0.0, source],
  }

  warmth = 21859111334.301044
  expect_steps(rod, 0.0010522407562597743, [-warmth, warmth, 0.0, -warmth])
}

test "the lightest cells keep their digits when they're faint" {
  rod = Rod {
    ..plain_rod(2, :ring),
    widths: [1e-29; 2],
    conductivities: [1e-29; 2],
    capacities: [1e-29; 2],
  }

  expect_near(step_one(rod, 1e-29, [5e-305, 0.0]).0, [2.5e-305, 2.5e-305])
}

test "a fed end's heat can overflow, even if a source takes it all away" {
  rod = plain_rod(2, :open(:fed(1e300), :fed(0.0)), [-1e300, 0.0])
  expect step_one(rod, 1e10, [1.0, 2.0]) == ([1.0, 2.0], :unsolved(:overflow))
}

test "each of two held ends reports its own share of a long step's heat" {
  // Cell i is (2i + 1) / 8 of the way along, and takes that share of its heat from the last end.
  rod = plain_rod(4, :open(:held(1.0), :held(1.0)))
  (_, outcome) = step_one(rod, each(1e14, 1e25, 1e200), [0.0, 1.0, 1.0, 0.5])
  expect_near(inflows(outcome), [7.0 / 8.0 + 1.0 / 16.0, 1.0 / 8.0 + 7.0 / 16.0])
}

test "a slight leak is reported with all its digits, beside much more heat" {
  coefficient = each(1e-20, 1e-100)
  (_, outcome) =
    step_one(plain_rod(3, :open(:exchanging(0.0, coefficient), :held(5.0))), 2.0, [5.0; 3])
  expect_near([inflows(outcome)[0]], [-10.0 * coefficient])
}
