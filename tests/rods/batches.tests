// A rod's answer doesn't depend on the others in its batch.

import diffusion { Rod, prepare, settle }
import random { Rng }
import ../helpers/rods { center_one, drawn, scaled, step_one }
import ../helpers/samples { bits }

type Cells = Int where 1 <= it <= 30
type Sizes = List<Cells> where it.size <= 40

// Most are ordinary, and the rest are huge, faint, extreme or bad.
fn any_rod(edit rng: Rng, cells: Size) -> (Rod, List<F64>) {
  warmth = [1.0, 1.0, 1.0, 1e150, 1e300, 1e-300, 1e-308][rng.below(7)]
  decades = [0.0, 1.0, 8.0, 31.0][rng.below(4)]
  var (rod, start) = drawn(edit rng, cells, decades, warmth)
  match rng.below(20) {
    0 => start[rng.below(cells)] = F64.nan()
    1 => rod.conductivities[rng.below(cells)] = 0.0
    2 => rod.sources = [F64.infinity()].repeat(cells)
    3 => rod.ends = :open(:held(F64.nan()), :fed(1.0))
    else => {}
  }

  (rod, start)
}

fn expect_independent(sizes: [Size], seed: u32) {
  var rng = random.new(seed)
  batch = sizes.map(size => any_rod(edit rng, size))
  (all, time_step) = (batch.map(each => copy each.0), scaled(edit rng, 12.0))
  var stepped = batch.map(each => copy each.1), settled = copy stepped, centered = copy stepped
  step_outcomes = prepare(all, time_step).step(edit stepped)
  steps = prepare(all, time_step, :centered).step_with_kinds(edit centered)
  steady_outcomes = settle(all, edit settled)
  expect step_outcomes.size == sizes.size and steady_outcomes.size == sizes.size

  for at, (rod, start) in batch {
    (alone, outcome) = step_one(rod, time_step, start)
    expect step_outcomes[at] == outcome and bits(stepped[at]) == bits(alone)
    if outcome is :unsolved(_) { expect bits(alone) == bits(start) }

    (with_option, step) = center_one(rod, time_step, start)
    expect steps[at] == step and bits(centered[at]) == bits(with_option)
    if step.kind is :backward {
      expect step.outcome == outcome and bits(with_option) == bits(alone)
    }

    var steady = [copy start]
    expect [steady_outcomes[at]] == settle([rod], edit steady)
      and bits(settled[at]) == bits(steady[0])
    if steady_outcomes[at] is :unsolved(_) { expect bits(steady[0]) == bits(start) }
  }
}

test "each rod gets the answer that it would alone, bit for bit" (sizes: Sizes, seed: u32) {
  expect_independent(sizes.map(size => size), seed)
}

test "so does each rod of a batch that's cut into parts" {
  expect_independent(List.filled_by(1500, i => 1 + i * 7 % 23), 1)
}
