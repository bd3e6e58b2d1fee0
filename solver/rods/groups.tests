import random
import /tests/helpers/fixtures { insulated, plain_rod }
import /tests/helpers/rods { drawn, scaled }
import ./careful
import ./rod { End, Ends, Outcome }

type Cells = Int where 1 <= it <= 40
type Sizes = List<Cells> where it.size <= 20

fn try_in_lanes(
  kind: StepKind,
  rods: [Rod],
  time_step: F64,
  edit temperatures: [List<F64>],
) -> List<Progress> {
  var progress = List.filled(rods.size, Progress.waiting)
  Groups.prepare(rods, time_step, kind).step(rods, time_step, edit temperatures, edit progress)
  progress
}

// Steps only the rods that the lanes can.
fn step_in_lanes(rods: [Rod], time_step: F64, edit temperatures: [List<F64>]) -> List<Outcome?> {
  try_in_lanes(:backward, rods, time_step, edit temperatures).map(progress => {
    if progress is :stepped(step) { step.outcome } else { none }
  })
}

// The kind of step that the lanes choose for each rod, or none if they leave that to wide numbers.
fn center_in_lanes(rods: [Rod], time_step: F64, edit temperatures: [List<F64>]) -> List<StepKind?> {
  try_in_lanes(:centered, rods, time_step, edit temperatures).map(progress => match progress {
    :stepped(step) => step.kind
    :overshoots => :backward
    :waiting => none
  })
}

// Nothing here is below 0, and the outside temperatures are 0, so no digits cancel.
test "the lanes agree with the careful step, to each cell's own digits" (sizes: Sizes, seed: u32) {
  var rng = random.new(seed), rods = List<Rod>(), starts = List<List<F64>>()
  warmth = [1.0, 1e60, 1e-290, 1e-303][rng.below(4)]
  for size in sizes {
    (rod, start) = drawn(edit rng, size, 2.0, warmth)
    kinds = [End.held(0.0), End.exchanging(0.0, 0.1), End.fed(0.0), End.fed(warmth)]
    ends: Ends = if rod.ends is :ring {
      :ring
    } else {
      :open(kinds[rng.below(4)], kinds[rng.below(4)])
    }

    rods.push(Rod { ..rod, ends, sources: rod.sources.map(source => source.abs()) })
    starts.push(start.map(temperature => temperature.abs()))
  }

  time_step = scaled(edit rng, 25.0)
  var temperatures = copy starts
  for at, outcome in step_in_lanes(rods, time_step, edit temperatures) {
    wanted = careful.step(rods[at], time_step, edit starts[at])
    for i, temperature in starts[at] {
      expect temperatures[at][i].is_near(temperature, 1e-13 * temperature)
    }

    :solved(first, last) = wanted else {
      expect outcome == wanted
      continue
    }

    expect outcome is some(:solved(found_first, found_last))
      and found_first.is_near(first, 1e-13 * first.abs() + 1e-322)
      and found_last.is_near(last, 1e-13 * last.abs() + 1e-322)
  }
}

test "an ordinary rod stays in the lanes, whatever its signs" (sizes: Sizes, seed: u32) {
  var rng = random.new(seed), rods = List<Rod>(), temperatures = List<List<F64>>()
  for size in sizes {
    rods.push(drawn(edit rng, size + 8, 0.5).0)
    temperatures.push(List.filled_by(size + 8, _ => 2.0 * rng.float() - 1.0))
  }

  expect not step_in_lanes(rods, scaled(edit rng, 1.0), edit temperatures).has(none)
}

test "a long step of thousands of even cells stays in the lanes" {
  ends = each(insulated, :ring, :open(:held(1.0), :fed(0.0)), :open(:held(1.0), :held(2.0)))
  rod = Rod { ..plain_rod(4000, ends), capacities: [0.1].repeat(4000) }
  var temperatures = [[100.0] + [0.3].repeat(3999)]
  expect step_in_lanes([rod], each(7.7, 3e7, 1e12, 1e25), edit temperatures) != [none]
}

test "the lanes choose an ordinary rod's kind of step, and center it as the careful step does" (
  sizes: Sizes,
  seed: u32,
) {
  var rng = random.new(seed), rods = List<Rod>(), starts = List<List<F64>>()
  warmth = [1.0, 1e60, 1e-290, 1e-307][rng.below(4)]
  for size in sizes {
    rods.push(drawn(edit rng, size + 8, 0.5, warmth).0)
    starts.push(List.filled_by(size + 8, _ => warmth * (2.0 * rng.float() - 1.0)))
  }

  time_step = scaled(edit rng, 1.5)
  var temperatures = copy starts
  for at, kind in center_in_lanes(rods, time_step, edit temperatures) {
    is_centered = careful.step_centered(rods[at], time_step, edit starts[at]) is not none
    expect kind == if is_centered { StepKind.centered } else { :backward }
    for i, temperature in starts[at] {
      expect temperatures[at][i].is_near(temperature, 1e-13 * (warmth + temperature.abs()))
    }
  }
}

test "a long centered step of thousands of even cells stays in the lanes" {
  ends = each(insulated, :ring, :open(:held(1.0), :fed(0.0)), :open(:held(1.0), :held(2.0)))
  rod = Rod { ..plain_rod(4000, ends, [each(0.0, 1e-30); 4000]), capacities: [0.1].repeat(4000) }
  var temperatures = [[100.0] + [0.3].repeat(3999)]
  expect center_in_lanes([rod], each(7.7, 3e7, 1e12, 1e25), edit temperatures) != [none]
}

test "a rod stays in the lanes as it nears its outside temperature, and overshoots by ever less" {
  cells = each(10, 500)
  (rod, time_step) =
    (plain_rod(cells, :open(:held(20.1), :fed(0.0))), each(0.1, 0.5, 2.0) * F64(cells * cells))
  var temperatures = [[100.0].repeat(cells)]
  for _ in 0..200 {
    kind = center_in_lanes([rod], time_step, edit temperatures)[0]
    expect kind is not none
    if kind == :backward {
      expect step_in_lanes([rod], time_step, edit temperatures) != [none]
    }
  }

  expect temperatures[0].all(temperature => temperature.is_near(20.1, 1e-10))
}

test "rounding that adds up along a rod isn't taken for an overshoot" {
  // The ends all but insulate it, so it truly stays in the middle of a very narrow range.
  ends = Ends.open(:exchanging(20.1 - 1e-12, 1e-20), :exchanging(20.1 + 1e-12, 1e-20))
  rod = Rod { ..plain_rod(4000, ends), capacities: [each(0.1, 0.3, 0.7, 1.0); 4000] }
  var temperatures = [[20.1].repeat(4000)]
  expect center_in_lanes([rod], each(3e7, 1e12), edit temperatures) == [:centered]
}

test "one cell's overshoot is found in the lanes, though it's no larger than that" {
  var temperatures = [[20.1].repeat(4000)]
  temperatures[0][2000] += 2e-11
  expect center_in_lanes([plain_rod(4000, insulated)], 100.0, edit temperatures) == [:backward]
}
