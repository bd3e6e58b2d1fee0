// Finds one rod's steady state, in wide numbers.
//
// No cell gains heat there, so each face's flow follows from the one before, and each temperature
// from its neighbor's. That needs no matrix, and so no rod is too stiff for it.

must only panic explicitly

import ./network { Network, Solution }
import ./rod { Outcome, Rod, Step, are_sized_for, are_whole, is_outcome_for, is_step_for }
import ../wide { Wide, sum, zero }

// Sources and fed flows balance if their sum is within this share of their magnitudes.
const max_imbalance = 1e-12

// A steady state is where an endless backward step would arrive, and is reported as one.
pub fn settle_all(rods: [Rod], edit temperatures: [List<F64>]) -> List<Step> {
  proved require are_whole(rods), are_sized_for(temperatures, rods)

  claim result.size == temperatures.size
  claim every i, rod in rods {
    is_step_for(result[i], rod, (old temperatures)[i], temperatures[i])
  }

  List.filled_by(rods.size, i => {
    Step { outcome: settle(rods[i], edit temperatures[i]), kind: :backward }
  })
}

fn settle(rod: Rod, edit temperatures: List<F64>) -> Outcome {
  require rod.is_whole(), temperatures.size == rod.size()

  claim is_outcome_for(result, rod, old temperatures, temperatures)

  if rod.flaw(temperatures) is some(reason) { return :unsolved(reason) }

  var network = Network(rod)
  is_closed = not rod.has_end(end => end.outside() is not none)
  if is_closed and not balance(edit network.supplies, rod) { return :unsolved(:no_steady_state) }

  var solution = solve(network, rod)
  if is_closed {
    restore_heat(edit solution.temperatures, network.masses, temperatures)
  }

  if rod.ends is :open(first, last) {
    if first is :fed(flow) { solution.first = Wide(flow) }
    if last is :fed(flow) { solution.last = Wide(flow) }
  }

  solution.deliver(rod, edit temperatures)
}

// Returns whether the supplies all but cancel. If so, each gives up its share of what's left over.
fn balance(edit supplies: [Wide], rod: Rod) -> Bool {
  require rod.is_whole(), supplies.size == rod.size()

  if not rod.is_driven() { return true }

  size = supplies.size
  var magnitudes = List.filled_by(size, i => Wide(rod.source(i).abs()))
  if rod.ends is :open(first, last) {
    magnitudes[0] = magnitudes[0].plus(Wide(first.flow().abs()))
    magnitudes[size - 1] = magnitudes[size - 1].plus(Wide(last.flow().abs()))
  }

  imbalance = sum(size, i => supplies[i]).over(sum(size, i => magnitudes[i]))
  if imbalance.abs().is_above(Wide(max_imbalance)) { return false }

  for i, edit supply in supplies { supply = supply.minus(imbalance.times(magnitudes[i])) }
  true
}

// The flows are worked out from the face that resists most, and the temperatures toward it, so that
// no large resistance multiplies a flow's rounding. Fed flows count as supplies, so a fed end lets
// nothing through. A closed rod's last cell comes out at 0.
fn solve(network: Network, rod: Rod) -> Solution {
  claim result.temperatures.size == network.masses.size

  Network { supplies, resistances, first_outside, last_outside, .. } = network
  size = supplies.size
  fed_face: Size? = match rod.ends {
    :open(:fed(_), _) => 0
    :open(_, :fed(_)) => size
    else => none
  }

  start = fed_face else position_of_largest(resistances)
  var flows = List.filled(size + 1, zero)
  for i in start..size { flows[i + 1] = flows[i].plus(supplies[i]) }
  for i in reverse 0..start { flows[i] = flows[i + 1].minus(supplies[i]) }

  // What's left of the difference between the outside temperatures drives a flow all along it.
  if fed_face is none {
    drop = sum(size + 1, face => resistances[face].times(flows[face]))
    through =
      first_outside.minus(last_outside).minus(drop).over(sum(size + 1, face => resistances[face]))
    for edit flow in flows { flow = flow.plus(through) }
  }

  var temperatures = List.filled(size, zero), next = first_outside
  for i in 0..start {
    next = next.minus(resistances[i].times(flows[i]))
    temperatures[i] = next
  }

  next = last_outside
  for i in reverse start..size {
    next = next.plus(resistances[i + 1].times(flows[i + 1]))
    temperatures[i] = next
  }

  Solution { temperatures, first: flows[0], last: flows[size].negated() }
}

// Warms or cools every cell alike, until the rod has the heat that it had `before`.
fn restore_heat(edit temperatures: [Wide], masses: [Wide], before: [F64]) {
  require masses.size >= 1, temperatures.size == masses.size, before.size == masses.size

  // Measuring from the heaviest cell keeps its rounding from outweighing the others' heat.
  base = temperatures[position_of_largest(masses)]
  for edit temperature in temperatures { temperature = temperature.minus(base) }

  missing = sum(masses.size, i => masses[i].times(Wide(before[i]).minus(temperatures[i])))
  rise = missing.over(sum(masses.size, i => masses[i]))
  for edit temperature in temperatures { temperature = temperature.plus(rise) }
}

fn position_of_largest(numbers: [Wide]) -> Size {
  require numbers.size >= 1

  claim result < numbers.size

  var found: Size = 0
  for i, number in numbers {
    if number.is_above(numbers[found]) { found = i }
  }

  found
}
