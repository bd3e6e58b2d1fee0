// Changing what drives a model, between its steps.

import diffusion { Refusal, Side, StepKind, prepare }
import random
import ../helpers/fixtures { cold, insulated, plain_rod }
import ../helpers/rods { drawn, expect_near, inflows, wall }

test "an outside temperature is changed without preparing again" {
  var model = prepare([wall(19.0)], 1.5), temperatures: List<List<F64>> = [[0.0, 0.0]]
  _ = model.step(edit temperatures)
  model.set_outside(0, :first, 0.0)
  outcome = model.step(edit temperatures)[0]
  expect_near(temperatures[0], [60.0 / 19.0, 39.0 / 19.0])
  expect_near(inflows(outcome), [-180.0 / 19.0, -78.0 / 19.0])
}

test "a model that's been changed steps like one that was prepared that way" (seed: u32) {
  kind = each(StepKind.all)
  var rng = random.new(seed)
  batch = List.filled_by(12, _ => drawn(edit rng, rng.between(1, 10), 1.0))
  var wanted = batch.map(each => copy each.0), temperatures = batch.map(each => copy each.1)
  var model = prepare(wanted, 0.7, kind)
  for _ in 0..3 {
    for at, edit rod in wanted {
      rod.sources = List.filled_by(rod.size() * rng.below(2), _ => rng.float())
      model.set_sources(at, rod.sources)
      :open(first, last) = rod.ends else continue

      var ends = [first, last]
      (side, number) = (rng.below(2), F64(rng.below(3)))
      ends[side] = match ends[side] {
        :held(_) => :held(number)
        :exchanging(_, coefficient) => :exchanging(number, coefficient)
        :fed(_) => :fed(number)
      }

      rod.ends = :open(ends[0], ends[1])
      if ends[side] is :fed(_) {
        model.set_flow(at, Side.all[side], number)
      } else {
        model.set_outside(at, Side.all[side], number)
      }
    }

    var afresh = copy temperatures
    expect model.step(edit temperatures) == prepare(wanted, 0.7, kind).step(edit afresh)
    expect temperatures == afresh and model.rods == wanted
  }
}

test "a rod's kind of step follows its source as that's set and removed" {
  var model = prepare([plain_rod(1, cold)], 1.0, :centered), temperatures: List<List<F64>> = [[1.0]]
  for (sources, kind, wanted, heat) in [
    (List<F64>(), StepKind.backward, 0.2, -0.4),
    ([-3.0].list(), StepKind.centered, -16.0 / 15.0, 13.0 / 15.0),
    (List<F64>(), StepKind.backward, -16.0 / 75.0, 32.0 / 75.0),
  ] {
    model.set_sources(0, sources)
    step = model.step_with_kinds(edit temperatures)[0]
    expect step.kind == kind
    expect_near(temperatures[0], [wanted])
    expect_near(inflows(step.outcome), [heat, heat])
  }
}

test "a rod carries on once its NaN has been replaced" {
  var model = prepare([wall(F64.nan())], 1.5), temperatures: List<List<F64>> = [[0.0, 0.0]]
  expect model.step(edit temperatures) == [:unsolved(:not_finite)]
  model.set_outside(0, :first, 19.0)
  model.set_sources(0, [0.0, F64.infinity()])
  expect model.step(edit temperatures) == [:unsolved(:not_finite)]
  model.set_sources(0, [])
  _ = model.step(edit temperatures)
  expect_near(temperatures[0], [9.0, 3.0])
}

test "a change that doesn't fit its rod is refused" {
  given = [wall(1.0), plain_rod(2, insulated), plain_rod(2, :ring)]
  var model = prepare(given, 1.0)
  side = each(Side.all)
  expect model.set_flow(0, side, 1.0) fails :no_such_end(0)
  expect model.set_outside(1, side, 1.0) fails :no_such_end(1)
  expect model.set_flow(2, side, 1.0) fails :no_such_end(2)
  expect model.set_outside(2, side, 1.0) fails :no_such_end(2)
  expect model.set_outside(3, side, 1.0) fails :no_such_rod(3)
  expect model.set_sources(3, []) fails :no_such_rod(3)
  expect model.set_sources(1, [1.0]) fails :size(1, 2, 1)
  expect model.rods == given
}

test "refusals read as sentences" {
  ring = plain_rod(2, :ring)
  with_empty = [ring, plain_rod(0, :ring)].list()
  expect refusal_of(() => { _ = prepare(with_empty, 0.0) })
    == "the time step isn't finite and positive"
  expect refusal_of(() => { _ = prepare(with_empty, 1.0) }) == "rod 1 has no cells"

  var model = prepare([ring], 1.0)
  expect refusal_of(() => model.set_sources(0, [1.0; 3]))
    == "rod 0 has 2 cells, and was given 3 numbers"
  expect refusal_of(() => model.set_flow(0, :first, 1.0))
    == "rod 0 doesn't have that kind of end there"
  expect refusal_of(() => model.set_outside(1, :first, 1.0)) == "there's no rod 1"
}

fn refusal_of(call: fn() fails Refusal) -> Text? {
  call() catch refusal { return "{refusal}" }
  none
}
