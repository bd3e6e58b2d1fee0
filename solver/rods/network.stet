// A rod in wide numbers, which is how its steady state and its careful steps are worked out.

must only panic explicitly

import ../answer { flushed }
import ./rod { End, Outcome, Rod, is_outcome_for }
import ../wide { Wide, one, zero }

// A cell's mass is its width times its capacity, and its supply is its source plus any flow that
// it's fed. Face i comes before cell i, and there's one more after the last cell. A ring's first
// face is its seam, and its last has no resistance. An end with no outside temperature has 0 here.
pub data Network {
  masses: List<Wide>,
  supplies: List<Wide>,
  resistances: List<Wide>,
  first_outside: Wide = zero,
  last_outside: Wide = zero,
} where masses.size >= 1 and supplies.size == masses.size and resistances.size == masses.size + 1

// The rod mustn't have a flaw.
pub fn Network.new(rod: Rod) -> Network {
  require rod.is_whole()

  claim result.masses.size == rod.size()

  size = rod.size()
  halves = List.filled_by(size, i => {
    Wide(rod.widths[i]).over(Wide(rod.conductivities[i])).times(Wide(0.5))
  })

  var network = Network {
    masses: List.filled_by(size, i => Wide(rod.widths[i]).times(Wide(rod.capacities[i]))),
    supplies: List.filled_by(size, i => Wide(rod.source(i))),
    resistances: List.filled(size + 1, zero),
  }

  for i in 1..size { network.resistances[i] = halves[i - 1].plus(halves[i]) }
  match rod.ends {
    :ring => network.resistances[0] = halves[size - 1].plus(halves[0])
    :open(first, last) => {
      network.resistances[0] = halves[0].plus(surface_resistance(first))
      network.resistances[size] = halves[size - 1].plus(surface_resistance(last))
      network.supplies[0] = network.supplies[0].plus(Wide(first.flow()))
      network.supplies[size - 1] = network.supplies[size - 1].plus(Wide(last.flow()))
      network.first_outside = Wide(first.outside() else 0.0)
      network.last_outside = Wide(last.outside() else 0.0)
    }
  }

  network
}

fn surface_resistance(end: End) -> Wide {
  if end is :exchanging(_, coefficient) { one.over(Wide(coefficient)) } else { zero }
}

// New temperatures, and what came in through each end. For a ring, both are 0.
pub data Solution { temperatures: List<Wide>, first: Wide = zero, last: Wide = zero }

// Rounds it, and replaces a rod's temperatures, unless it overflows.
pub fn Solution.deliver(self, rod: Rod, edit temperatures: List<F64>) -> Outcome {
  require temperatures.size == @temperatures.size

  claim is_outcome_for(result, rod, old temperatures, temperatures)

  var rounded = @temperatures.map(temperature => temperature.rounded())
  (first, last) = (@first.rounded(), @last.rounded())
  if not rod.is_driven() { keep_in_range(edit rounded, rod, temperatures) }
  if not (rounded.all(number => number.is_finite()) and first.is_finite() and last.is_finite()) {
    return :unsolved(:overflow)
  }

  temperatures = rounded.map(temperature => flushed(temperature, F64.smallest_normal()))
  if rod.ends is :ring { :solved_ring } else { :solved(first, last) }
}

// Each true temperature is an average of the previous and outside ones, or a centered step has
// already been checked against them. So this only undoes rounding.
fn keep_in_range(edit temperatures: [F64], rod: Rod, previous: [F64]) {
  (low, high) = rod.range(previous)
  for edit temperature in temperatures { temperature = min(max(temperature, low), high) }
}
