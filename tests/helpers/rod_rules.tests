// The rules for a rod, in exact arithmetic. This shares none of the package's own.

import diffusion { End, Outcome, Rod, Step, StepKind }
import ./exact { Exact, greatest, least, magnitude, total }
import ./plain { faintest, largest }
import ./rods

// Heat flows to a cell from another, or else from an outside temperature.
data Contact { conductance: Exact, cell: Size? = none, outside: F64 = 0.0 }

fn half_resistance(rod: Rod, i: Size) -> Exact {
  Exact(rod.widths[i]).over(Exact(2.0).times(Exact(rod.conductivities[i])))
}

fn with_cell(rod: Rod, i: Size, cell: Size) -> Contact {
  Contact {
    conductance: Exact(1.0).over(half_resistance(rod, i).plus(half_resistance(rod, cell))),
    cell,
  }
}

fn with_end(rod: Rod, i: Size, end: End) -> Contact {
  (one, half) = (Exact(1.0), half_resistance(rod, i))
  match end {
    :held(outside) => Contact { conductance: one.over(half), outside }
    :exchanging(outside, coefficient) => Contact {
      conductance: one.over(half.plus(one.over(Exact(coefficient)))),
      outside,
    }
    :fed(_) => Contact { conductance: Exact(0.0) }
  }
}

fn contacts(rod: Rod, i: Size) -> [Contact; 2] {
  n = rod.size()
  var both = [with_cell(rod, i, (i + n - 1) % n), with_cell(rod, i, (i + 1) % n)]
  if rod.ends is :open(first, last) {
    if i == 0 { both[0] = with_end(rod, i, first) }
    if i == n - 1 { both[1] = with_end(rod, i, last) }
  }

  both
}

fn ends_of(rod: Rod) -> List<End> {
  if rod.ends is :open(first, last) { [first, last] } else { [] }
}

fn fed_flow(end: End) -> F64 {
  if end is :fed(flow) { flow } else { 0.0 }
}

fn mass(rod: Rod, i: Size) -> Exact { Exact(rod.widths[i]).times(Exact(rod.capacities[i])) }

// A cell's source, and any flows that it's fed.
fn supplies(rod: Rod, i: Size) -> List<Exact> {
  var all = [Exact(rod.sources.get(i) else 0.0)].list()
  for side, end in ends_of(rod) {
    if i == side * (rod.size() - 1) { all.push(Exact(fed_flow(end))) }
  }

  all
}

// The flow into a cell with its supplies, the sum of the magnitudes of the temperatures'
// coefficients in that, and the same for just the temperatures that are 0. `given` sums the
// magnitudes of the terms that are on the equation's right side.
data Inflow { net: Exact, weight: Exact, weight_of_zeros: Exact, given: Exact }

// The tolerance is for a right side that's been rounded. This is far less than an F64 rounds by.
const right_side_rounding = 1e-30

fn inflow(rod: Rod, i: Size, temperatures: [F64]) -> Inflow {
  var flows = supplies(rod, i), terms = List<(Exact, F64)>(), given = supplies(rod, i)
  for Contact { conductance, cell, outside } in contacts(rod, i) {
    other = if cell is some(at) { temperatures[at] } else { outside }
    flows.push(conductance.times(Exact(other).minus(Exact(temperatures[i]))))
    terms.push((conductance, temperatures[i]))
    if cell is not none { terms.push((conductance, other)) }
    if cell is none { given.push(conductance.times(Exact(outside))) }
  }

  Inflow {
    net: total(flows),
    weight: total(terms.map(term => term.0)),
    weight_of_zeros: total(terms.filter(term => term.1 == 0.0).map(term => term.0)),
    given: magnitude(given),
  }
}

// The states of a rod whose inflows a step averages.
fn averaged(kind: StepKind, before: [F64], after: [F64]) -> List<[F64]> {
  match kind {
    :backward => [after]
    :centered => [before, after]
  }
}

fn expect_equations_hold(rod: Rod, time: Exact, kind: StepKind, before: [F64], after: [F64]) {
  states = averaged(kind, before, after)
  (share, size) = (time.over(Exact(F64(states.size))), Exact(largest(states.map(largest))))
  for i, temperature in after {
    (flows, own) = (states.map(state => inflow(rod, i, state)), mass(rod, i))
    latest = flows[flows.size - 1]
    growth = own.times(Exact(temperature).minus(Exact(before[i])))
    allowed = own.plus(share.times(latest.weight)).times(Exact(1e-13)).times(size)
    zeros =
      share.times(latest.weight_of_zeros).plus(if temperature == 0.0 { own } else { Exact(0.0) })

    // A centered step's `size` already covers the previous temperatures.
    previous = own.times(Exact(if kind is :backward { before[i].abs() } else { 0.0 }))
    given = previous.plus(time.times(latest.given))
    slack = zeros.times(Exact(faintest)).plus(given.times(Exact(right_side_rounding)))
    expect growth.is_near(share.times(total(flows.map(flow => copy flow.net))), allowed.plus(slack))
  }
}

// `given` has what came in through each end, and what all the sources gave.
pub fn expect_keeps_heat(rod: Rod, before: [F64], after: [F64], given: [Exact]) {
  heats_before = List.filled_by(rod.size(), i => mass(rod, i).times(Exact(before[i])))
  heats_after = List.filled_by(rod.size(), i => mass(rod, i).times(Exact(after[i])))
  var allowed = magnitude(heats_before + heats_after + given).times(Exact(1e-12))
  for i, temperature in after {
    if temperature == 0.0 { allowed = allowed.plus(mass(rod, i).times(Exact(faintest))) }
  }

  // A subnormal amount can only be reported to the nearest 5e-324.
  expect total(heats_after)
    .minus(total(heats_before))
    .is_near(total(given), allowed.plus(Exact(5e-324)))
}

pub fn is_driven(rod: Rod) -> Bool {
  rod.sources.any(source => source != 0.0) or ends_of(rod).any(end => fed_flow(end) != 0.0)
}

fn with_outside_temperatures(rod: Rod, before: [F64]) -> List<F64> {
  var known = copy before
  for end in ends_of(rod) {
    if end is :held(outside) | :exchanging(outside, _) { known.push(outside) }
  }

  known
}

pub fn expect_in_range(rod: Rod, before: [F64], after: [F64]) {
  expect after.all(temperature => temperature == 0.0 or temperature.abs() >= F64.smallest_normal())
  if is_driven(rod) { return }

  known = with_outside_temperatures(rod, before)
  for temperature in after {
    slack = if temperature == 0.0 { faintest } else { 0.0 }
    expect known.any(other => other <= temperature + slack)
    expect known.any(other => other >= temperature - slack)
  }
}

// The lowest and highest of the previous and outside temperatures, and of what each cell would
// reach by itself.
fn range_of_step(rod: Rod, time: Exact, before: [F64]) -> (Exact, Exact) {
  reached = List.filled_by(rod.size(), i => {
    Exact(before[i]).plus(time.times(total(supplies(rod, i))).over(mass(rod, i)))
  })

  all = with_outside_temperatures(rod, before).map(temperature => Exact(temperature)) + reached
  (least(all), greatest(all))
}

// This holds with sources and fed flows too, but then only to within rounding.
fn expect_within_reach(rod: Rod, time: Exact, before: [F64], after: [F64]) {
  (low, high) = range_of_step(rod, time, before)
  rounding = Exact(1e-13).times(Exact(largest(before + after)))
  for temperature in after {
    slack = rounding.plus(Exact(if temperature == 0.0 { faintest } else { 0.0 }))
    expect low.minus(slack).is_at_most(Exact(temperature))
    expect Exact(temperature).is_at_most(high.plus(slack))
  }
}

// Nothing comes through a ring's ends, or an end that's fed, but what it's fed. What's reported for
// any other is its flow over this time, averaged over these states of the rod, as nearly as its
// cell's temperature can show.
fn expect_true_inflows(rod: Rod, time: Exact, states: [[F64]], outcome: Outcome) {
  :open(first, last) = rod.ends else {
    expect outcome == :solved_ring
    return
  }

  [at_first, at_last] = rods.inflows(outcome)
  for (end, i, found) in [(first, 0, at_first), (last, rod.size() - 1, at_last)] {
    Contact { conductance, outside, .. } = with_end(rod, i, end)
    edge = total(states.map(state => Exact(state[i]))).over(Exact(F64(states.size)))
    flow = conductance.times(Exact(outside).minus(edge)).plus(Exact(fed_flow(end)))
    size = Exact(largest(states.map(largest)))
    blur = Exact(1e-12).times(magnitude([size, Exact(outside)])).plus(Exact(faintest))
    allowed = conductance.times(blur).plus(flow.abs().times(Exact(1e-15)))
    expect Exact(found).is_near(time.times(flow), time.times(allowed).plus(Exact(5e-324)))
  }
}

// Expects every rule for that kind of step to hold.
pub fn expect_stepped(rod: Rod, time_step: F64, before: [F64], after: [F64], step: Step) {
  time = Exact(time_step)
  expect_true_inflows(rod, time, averaged(step.kind, before, after), step.outcome)
  expect_equations_hold(rod, time, step.kind, before, after)
  expect_in_range(rod, before, after)
  expect_within_reach(rod, time, before, after)
  expect_keeps_heat(rod, before, after, given_in_step(rod, time, step.outcome))
}

fn given_in_step(rod: Rod, time: Exact, outcome: Outcome) -> List<Exact> {
  var given = [time.times(total(rod.sources.map(source => Exact(source))))].list()
  if outcome is :solved(first, last) { given.extend([Exact(first), Exact(last)]) }
  given
}

// Writes out a centered step's equations, and solves them by Gauss-Jordan elimination.
fn exactly_centered(rod: Rod, time_step: F64, before: [F64]) -> List<Exact> {
  (n, half) = (rod.size(), Exact(time_step).doubled(-1))
  var rows = List.filled_by(n, i => {
    var row = List.filled(n + 1, Exact(0.0))
    flows = inflow(rod, i, before).net.plus(inflow(rod, i, [0.0].repeat(n)).net)
    (row[i], row[n]) = (mass(rod, i), mass(rod, i).times(Exact(before[i])).plus(half.times(flows)))
    for Contact { conductance, cell, .. } in contacts(rod, i) {
      row[i] = row[i].plus(half.times(conductance))
      if cell is some(at) { row[at] = row[at].minus(half.times(conductance)) }
    }

    row
  })

  for i in 0..n {
    pivot_row = rows[i].map(entry => entry.over(rows[i][i]).in_lowest_terms())
    for edit row in rows {
      multiplier = copy row[i]
      for j in i..=n {
        row[j] = row[j].minus(multiplier.times(pivot_row[j])).in_lowest_terms()
      }
    }

    rows[i] = pivot_row
  }

  rows.map(row => copy row[n])
}

// How far a centered step would truly go outside the rod's range, once its subnormal temperatures
// have become 0. It's negative if the step stays inside.
pub fn overshoot(rod: Rod, time_step: F64, before: [F64]) -> Exact {
  (low, high) = range_of_step(rod, Exact(time_step), before)
  distances = exactly_centered(rod, time_step, before).flat_map(exact => {
    kept = if Exact(F64.smallest_normal()).is_at_most(exact.abs()) {
      copy exact
    } else {
      Exact(0.0)
    }

    [low.minus(kept), kept.minus(high)].list()
  })

  greatest(distances)
}

// The package may leave this much of a closed rod's supplies unbalanced.
const max_imbalance = 1e-12

pub fn expect_settled(rod: Rod, before: [F64], after: [F64], outcome: Outcome) {
  all_supplies = List.filled_by(rod.size(), i => supplies(rod, i)).join([])
  is_closed = ends_of(rod).all(end => end is :fed(_))
  excess = if is_closed { total(all_supplies).abs() } else { Exact(0.0) }
  if not excess.is_at_most(magnitude(all_supplies).times(Exact(max_imbalance))) {
    expect outcome == :unsolved(:no_steady_state) and after == before
    return
  }

  expect_true_inflows(rod, Exact(1.0), [after], outcome)
  expect_in_range(rod, before, after)
  if is_closed { expect_keeps_heat(rod, before, after, []) }
  for i in 0..rod.size() {
    Inflow { net, weight, weight_of_zeros, given } = inflow(rod, i, after)
    allowed = weight.times(Exact(1e-13)).times(Exact(largest(after)))
    slack = weight_of_zeros.times(Exact(faintest)).plus(given.times(Exact(right_side_rounding)))
    expect net.abs().is_at_most(total([allowed, slack, excess]))
  }

  if outcome is :solved(first, last) and not is_closed {
    flows = [Exact(first), Exact(last)] + rod.sources.map(source => Exact(source))
    expect total(flows).abs().is_at_most(magnitude(flows).times(Exact(1e-15)).plus(Exact(5e-324)))
  }
}

// The most that any cell exchanges with a neighbor in a step, for each degree, over its own mass.
pub fn is_stiffer_than(rod: Rod, time_step: F64, limit: F64) -> Bool {
  List.filled_by(rod.size(), i => i).any(i => contacts(rod, i).any(contact => {
    exchanged = Exact(time_step).times(contact.conductance)
    contact.cell is not none and not exchanged.is_at_most(mass(rod, i).times(Exact(limit)))
  }))
}
