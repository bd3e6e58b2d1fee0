// Checks that a step of many rods costs at most three times as much as solving their systems in
// place, and at most three times as much once they've cooled as at the start. Centered steps may
// cost three times as much as backward ones.

import diffusion { End, Ends, Model, Rod, StepKind }
import random
import tridiagonal { Factors, Matrix }
import /tests/helpers/fixtures { cold, plain_rod }
import /tests/helpers/pace { keeps_pace }

data Wrong { what: Text }

fn advance(model: Model, edit temperatures: [List<F64>]) {
  for outcome in model.step(edit temperatures) {
    if outcome is :unsolved(reason) { fail reason }
  }
}

fn time_step(model: Model, from: [List<F64>]) -> Duration {
  var temperatures = copy from
  start = Clock.monotonic()
  advance(model, edit temperatures)
  Clock.monotonic() - start
}

fn time_solve(factors: Factors, from: [List<F64>]) -> Duration {
  var values = copy from
  start = Clock.monotonic()
  _ = factors.solve_in_place(edit values)
  Clock.monotonic() - start
}

fn check_beside_systems(count: Size, shortest: Size, longest: Size, step: F64) {
  var rng = random.new(count)
  kinds = [End.held(1.0), End.exchanging(0.5, 2.0), End.fed(0.0), End.fed(0.1)]
  rods = List.filled_by(count, _ => {
    cells = rng.between(shortest, longest)
    ends: Ends = if rng.chance(0.25) {
      :ring
    } else {
      :open(kinds[rng.below(4)], kinds[rng.below(4)])
    }

    Rod {
      ..plain_rod(cells, ends),
      sources: List.filled_by(cells * rng.below(2), _ => rng.float()),
    }
  })

  // Dominant, symmetric systems are the quickest of their size.
  factors = tridiagonal.factor(rods.map(rod => {
    (links, diagonal) = ([-1.0].repeat(rod.size()), [3.0].repeat(rod.size()))
    if rod.ends is :ring { return Matrix.ring(links, diagonal, links) }
    Matrix.open(links[1..], diagonal, links[1..])
  }))

  model = diffusion.prepare(rods, step)
  warm = rods.map(rod => List.filled_by(rod.size(), _ => rng.float()))
  if not keeps_pace(() => time_solve(factors, warm), () => time_step(model, warm)) {
    fail Wrong { what: "{count} rods of up to {longest} cells are slow" }
  }

  // The rods that overshoot are stepped twice, and they share their lanes with those that don't.
  centered = diffusion.prepare(rods, step, :centered)
  if not keeps_pace(() => time_step(model, warm), () => time_step(centered, warm)) {
    fail Wrong { what: "{count} rods of up to {longest} cells are slow to center" }
  }
}

// Starts every cell at 1, and times one step in every `stride`. Returns how many of the rods' steps
// were backward.
fn check_cools_to_nothing(
  rods: [Rod],
  step: F64,
  steps: Size,
  stride: Size,
  kind: StepKind,
) -> Int {
  name = "{rods.size} {kind} rods from {rods[0].size()} cells"
  model = diffusion.prepare(copy rods, step, kind)
  warm = rods.map(rod => [1.0].repeat(rod.size()))
  var temperatures = copy warm, backward = 0
  for done in 1..=steps {
    for taken in model.step_with_kinds(edit temperatures) {
      if taken.outcome is :unsolved(reason) { fail reason }
      if taken.kind is :backward { backward += 1 }
    }

    if temperatures.any(cells => cells.any(cell => cell < 0.0)) {
      fail Wrong { what: "{name} went below 0 after {done} steps" }
    }

    if done % stride == 0
        and not keeps_pace(() => time_step(model, warm), () => time_step(model, temperatures)) {
      fail Wrong { what: "{name} are slow after {done} steps" }
    }
  }

  if temperatures.any(cells => cells.any(cell => cell != 0.0)) {
    fail Wrong { what: "{name} still have heat after {steps} steps" }
  }

  backward
}

// Heat from one cell fades to nothing long before the far end, or the far side of a ring.
fn check_fading_with_distance(count: Size, ends: Ends, kind: StepKind) {
  model = diffusion.prepare([plain_rod(3000, ends)].repeat(count), 0.1, kind)
  warm = List.filled(count, [1.0].repeat(3000))
  spike =
    List.filled_by(count, at => List.filled_by(3000, i => if i == 14 * at { 1.0 } else { 0.0 }))
  if not keeps_pace(() => time_step(model, warm), () => time_step(model, spike)) {
    fail Wrong { what: "{count} {kind} rods with one hot cell are slow" }
  }
}

fn main() {
  check_beside_systems(20_000, 8, 512, step: 1.0)
  check_beside_systems(2000, 8, 256, step: 1e12)
  check_beside_systems(100_000, 4, 16, step: 1.0)
  check_beside_systems(2000, 8, 256, step: 30.0)

  short_rods = [plain_rod(16, cold)].repeat(1000)
  _ = check_cools_to_nothing(short_rods, 1.0, 30_000, stride: 250, kind: :backward)
  if check_cools_to_nothing(short_rods, 0.5, 40_000, stride: 250, kind: :centered) != 0 {
    fail Wrong { what: "rods that never overshoot got backward steps" }
  }

  for kind in StepKind.all {
    // These lose at least a third of their heat in each step. The last has a lane to itself.
    for (rods, step) in [
      ([plain_rod(1, cold)].repeat(500), 0.2),
      (List.filled_by(100, i => plain_rod(8 + i % 57, cold)), 300.0),
      ([plain_rod(3000, cold)].list(), 6e5),
    ] {
      _ = check_cools_to_nothing(rods, step, 1800, stride: 10, kind: kind)
    }

    for count in [1, 200] {
      for ends in [cold, :ring] { check_fading_with_distance(count, ends, kind) }
    }
  }
}
