// Steps and settles rods of a million cells, whose rounding has the most room to add up.

import diffusion { Ends, Outcome, Rod, StepKind }
import math
import parallel
import random
import /tests/helpers/fixtures { insulated }

data Wrong { what: Text }

// Every cell rounds the same way. Widths of 1 keep each cell's heat to one product.
fn even_rod(cells: Size, ends: Ends) -> Rod {
  widths = [1.0].repeat(cells)
  Rod { widths, conductivities: [0.7].repeat(cells), capacities: [0.1].repeat(cells), ends }
}

fn check_heat(rod: Rod, before: [F64], after: [F64], outcome: Outcome, what: Str) {
  if outcome is :unsolved(reason) { fail reason }
  (first, last) = if outcome is :solved(at_first, at_last) {
    (at_first, at_last)
  } else {
    (0.0, 0.0)
  }

  (had, has) = (math.exact_dot(rod.capacities, before), math.exact_dot(rod.capacities, after))
  allowed = 1e-12 * (had + has + first.abs() + last.abs())
  if not math.exact_sum([has, -had, -first, -last]).abs() <= allowed {
    fail Wrong { what: "{what} took its heat from {had} to {has}, given {first} and {last}" }
  }

  if not after.all(temperature => 0.3 <= temperature <= 100.0) {
    fail Wrong { what: "{what} left the range of its temperatures" }
  }
}

// Apart from the two at the ends, every cell has the same equation.
fn check_equations(time_step: F64, kind: StepKind, before: [F64], after: [F64]) {
  states = if kind is :centered { [before, after].list() } else { [after].list() }
  link = 0.7 * time_step / F64(states.size)
  allowed = 1e-13 * (0.1 + 4.0 * link) * (states.map(state => state.max() else 0.0).max() else 0.0)
  for i in 1..after.size - 1 {
    inflow = link * states.sum(state => (state[i - 1] - state[i]) + (state[i + 1] - state[i]))
    if not (0.1 * (after[i] - before[i])).is_near(inflow, allowed) {
      fail Wrong { what: "cell {i} misses its equation in a step of {time_step}" }
    }
  }
}

fn check_long_rods(cells: Size) {
  closed = [even_rod(cells, insulated), even_rod(cells, :ring)].list()
  rods = closed + [
    even_rod(cells, :open(:held(1.0), :fed(0.0))),
    even_rod(cells, :open(:held(1.0), :exchanging(2.0, 3.0))),
  ]
  before = [100.0] + [0.3].repeat(cells - 1)
  for time_step in [1.0, 1e6, 1e9, 1e12, 1e18, 1e100] {
    var temperatures = List.filled(rods.size, before)
    for at, outcome in diffusion.prepare(copy rods, time_step).step(edit temperatures) {
      check_heat(rods[at], before, temperatures[at], outcome, "a step of {time_step} of rod {at}")
      check_equations(time_step, :backward, before, temperatures[at])
    }
  }

  var temperatures = List.filled(closed.size, before)
  for at, outcome in diffusion.settle(closed, edit temperatures) {
    check_heat(closed[at], before, temperatures[at], outcome, "the steady state of rod {at}")
  }
}

// Half a wave, between ends that are held at its mean, fades as a whole. A centered step takes it
// past them just when the time step × its rate of fading is over 2. On a ring it's a whole wave.
// Sources that are too faint to show in its heat change none of that.
fn check_long_centered_rods(cells: Size, sources: [F64]) {
  rods =
    [Ends.open(:held(1.0), :held(1.0)), :ring].map(ends => Rod { ..even_rod(cells, ends), sources })
  angles = [math.pi / F64(cells), math.tau / F64(cells)]
  before = List.filled_by(2, at => {
    List.filled_by(cells, i => 1.0 + 0.5 * (angles[at] * (F64(i) + 0.5)).sin())
  })

  rate = 7.0 * angles[0] * angles[0]
  for fading in [1e-9, 1e-3, 1.9, 2.1, 1e9] {
    time_step = fading / rate
    var temperatures = copy before
    for at, step in diffusion.prepare(copy rods, time_step, :centered)
        .step_with_kinds(edit temperatures) {
      what = "a centered step of {time_step} of rod {at}"
      if (step.kind is :backward) != (at == 0 and fading > 2.0) {
        fail Wrong { what: "{what} was {step.kind}" }
      }

      check_heat(rods[at], before[at], temperatures[at], step.outcome, what)
      check_equations(time_step, step.kind, before[at], temperatures[at])
    }
  }
}

// Several cores step the same model at once, each with temperatures of its own.
fn check_shared_model(kind: StepKind) {
  var rng = random.new(1)
  rods = List.filled_by(2000, i => even_rod(rng.between(1, 100), [insulated, :ring][i % 2]))
  model = diffusion.prepare(rods, 2.0, kind)
  rounds = List.filled_by(16, _ => rods.map(rod => List.filled_by(rod.size(), _ => rng.float())))
  together = parallel.map(rounds, start => stepped(model, start))
  if together != rounds.map(start => stepped(model, start)) {
    fail Wrong { what: "a shared model gave other answers" }
  }
}

fn stepped(model: diffusion.Model, start: [List<F64>]) -> (List<Outcome>, List<List<F64>>) {
  var temperatures = copy start
  outcomes = model.step(edit temperatures)
  (outcomes, temperatures)
}

fn main() {
  for cells in [30_000, 1_000_000] {
    check_long_rods(cells)
    check_long_centered_rods(cells, [])
    check_long_centered_rods(cells, [1e-40].repeat(cells))
  }

  for kind in StepKind.all { check_shared_model(kind) }
}
