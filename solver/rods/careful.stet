// Steps one rod in wide numbers.

must only panic explicitly

import ./network { Network, Solution }
import ./range { slight_overshoot, with_room_to_flush }
import ./rod { Outcome, Rod, is_outcome_for, is_stepped }
import ../wide { Wide, one, sum, two, zero }

// A rod's heat is accounted for to this share of the amounts involved.
pub const heat_tolerance = 1e-12

// Sources that give and take this many times those amounts would hide them in their own rounding.
const max_cancellation = 1e18

pub fn step(rod: Rod, time_step: F64, edit temperatures: List<F64>) -> Outcome {
  require rod.is_whole(), temperatures.size == rod.size()

  claim is_outcome_for(result, rod, old temperatures, temperatures)

  if rod.flaw(temperatures) is some(reason) { return :unsolved(reason) }

  (network, time) = (Network(rod), Wide(time_step))
  cells = cells_of(network, time, temperatures)
  var solution = step_backward(rod, network, time, cells)
  if not keeps_heat(cells, solution) { return :unsolved(:singular) }

  add_fed_heat(edit solution, rod, time)
  solution.deliver(rod, edit temperatures)
}

// Returns none, and changes nothing, if the rod can't be given a centered step.
//
// A backward step of half the time reaches the average of the previous and new temperatures, so
// this takes one and goes as far again. Working out the previous inflows would lose a long step's
// heat.
pub fn step_centered(rod: Rod, time_step: F64, edit temperatures: List<F64>) -> Outcome? {
  require rod.is_whole(), temperatures.size == rod.size()

  claim match result {
    none => identical(temperatures, old temperatures)
    else => is_stepped(result, rod, temperatures)
  }

  if rod.flaw(temperatures) is not none { return none }

  (network, time) = (Network(rod), Wide(time_step))
  half = time.times(Wide(0.5))
  midway = step_backward(rod, network, half, cells_of(network, half, temperatures))
  var solution = Solution {
    temperatures: List.filled_by(rod.size(), i => {
      midway.temperatures[i].times(two).minus(Wide(temperatures[i]))
    }),
    first: midway.first.times(two),
    last: midway.last.times(two),
  }

  cells = cells_of(network, time, temperatures)
  if not bring_into_range(edit solution.temperatures, rod, temperatures, cells) { return none }
  if not keeps_heat(cells, solution) { return none }

  add_fed_heat(edit solution, rod, time)
  outcome = solution.deliver(rod, edit temperatures)
  if outcome is :unsolved(_) { none } else { outcome }
}

// Returns false if that moves a temperature by more than its equations allow. Besides the previous
// and outside temperatures, the range takes in what each cell would reach by itself.
fn bring_into_range(edit temperatures: [Wide], rod: Rod, previous: [F64], cells: [Cell]) -> Bool {
  require temperatures.size == previous.size

  reached = cells.map(cell => cell.start.plus(cell.gain.over(cell.mass)).rounded())
  (low, high) = with_room_to_flush(rod.range(previous + reached), F64.smallest_normal())
  var overshoot = 0.0, largest = F64.smallest_normal()
  for i, edit temperature in temperatures {
    found = temperature.rounded()
    nearest = min(max(found, low), high)
    if nearest != found { temperature = Wide(nearest) }
    overshoot = max(overshoot, (found - nearest).abs())
    largest = max(largest, max(nearest.abs(), previous[i].abs()))
  }

  overshoot <= slight_overshoot * largest
}

fn cells_of(network: Network, time: Wide, temperatures: [F64]) -> List<Cell> {
  require temperatures.size == network.masses.size

  claim result.size == temperatures.size

  List.filled_by(temperatures.size, i => Cell {
    mass: network.masses[i],
    start: Wide(temperatures[i]),
    gain: time.times(network.supplies[i]),
  })
}

fn step_backward(rod: Rod, network: Network, time: Wide, cells: [Cell]) -> Solution {
  require cells.size == network.masses.size

  claim result.temperatures.size == cells.size

  match rod.ends {
    :ring => step_ring(cells, network.resistances[..cells.size].map(each => time.over(each)))
    :open(first, last) => {
      var links = network.resistances.map(resistance => time.over(resistance))
      if first is :fed(_) { links[0] = zero }
      if last is :fed(_) { links[cells.size] = zero }
      step_open(cells, links, network.first_outside, network.last_outside)
    }
  }
}

// Until this, fed flows count as sources.
fn add_fed_heat(edit solution: Solution, rod: Rod, time: Wide) {
  if rod.ends is :open(first, last) {
    solution.first = solution.first.plus(time.times(Wide(first.flow())))
    solution.last = solution.last.plus(time.times(Wide(last.flow())))
  }
}

// `gain` is the heat that a cell's supply gives it in one step.
data Cell { mass: Wide, start: Wide, gain: Wide }

fn Cell.heat_with_gain(self) -> Wide { @mass.times(@start).plus(@gain) }

// The heat that it would take from its neighbors to end at this temperature.
fn Cell.need(self, temperature: Wide) -> Wide {
  @mass.times(temperature.minus(@start)).minus(@gain)
}

// `links[i]` is the heat that crosses face i in a step, for each degree of difference.
//
// The heat through an end isn't taken from its difference in temperature, which a long step leaves
// with no digits. The end supplies a share of what each cell needs to reach its temperature, and
// that share is how far the cell would follow it.
fn step_open(cells: [Cell], links: [Wide], first_outside: Wide, last_outside: Wide) -> Solution {
  require cells.size >= 1, links.size == cells.size + 1

  claim result.temperatures.size == cells.size

  chain = Chain(cells, links)
  by_first = chain.solve(_ => zero, one, zero)
  by_last = chain.solve(_ => zero, zero, one)
  through = links[0].times(by_last[0]).times(first_outside.minus(last_outside))
  Solution {
    temperatures: chain.solve(i => cells[i].heat_with_gain(), first_outside, last_outside),
    first: sum(cells.size, i => by_first[i].times(cells[i].need(first_outside))).plus(through),
    last: sum(cells.size, i => by_last[i].times(cells[i].need(last_outside))).minus(through),
  }
}

// The other cells are a chain whose ends are both held at the last cell's new temperature.
fn step_ring(cells: [Cell], links: [Wide]) -> Solution {
  require cells.size >= 1, links.size == cells.size

  claim result.temperatures.size == cells.size

  chain = Chain(cells[..cells.size - 1], links)
  shares = chain.solve(_ => zero, one, one) + [one]
  heat = sum(cells.size, i => shares[i].times(cells[i].heat_with_gain()))
  last = heat.over(sum(cells.size, i => shares[i].times(cells[i].mass)))
  Solution { temperatures: chain.solve(i => cells[i].heat_with_gain(), last, last) + [last] }
}

// The factors of a run of cells between two given temperatures.
type Chain { first_link: Wide, last_link: Wide, factors: List<Factor> }

// `onward` is the link to the next cell, over the pivot.
data Factor { pivot: Wide, onward: Wide }

// The usual elimination adds a cell's mass to its links, and then subtracts most of a link again,
// which is where a long step loses heat. This only adds, multiplies and divides.
fn Chain.new(cells: [Cell], links: [Wide]) -> Chain {
  require links.size == cells.size + 1

  claim result.factors.size == cells.size

  var behind = links[0]
  factors = List.filled_by(cells.size, i => {
    own = cells[i].mass.plus(behind)
    pivot = own.plus(links[i + 1])
    onward = links[i + 1].over(pivot)
    behind = own.times(onward)
    Factor { pivot, onward }
  })

  Chain { first_link: links[0], last_link: links[cells.size], factors }
}

fn Chain.solve(self, heat_of: fn(Size) -> Wide, before: Wide, after: Wide) -> List<Wide> {
  claim result.size == @factors.size

  var temperatures = List.filled(@factors.size, zero), carried = @first_link.times(before)
  for i, factor in @factors {
    // A lone cell's two ends may cancel, so they're added before its own heat.
    if i == @factors.size - 1 { carried = carried.plus(@last_link.times(after)) }
    heat = heat_of(i).plus(carried)
    temperatures[i] = heat.over(factor.pivot)
    carried = heat.times(factor.onward)
  }

  var next = zero
  for i, factor in reverse @factors {
    next = temperatures[i].plus(factor.onward.times(next))
    temperatures[i] = next
  }

  temperatures
}

// The gains only count toward the tolerance by their total, so that large ones which cancel can't
// excuse a loss. Half of the tolerance is left for rounding the answer.
fn keeps_heat(cells: [Cell], solution: Solution) -> Bool {
  require solution.temperatures.size == cells.size

  Solution { temperatures, first, last } = solution
  needed = sum(cells.size, i => cells[i].need(temperatures[i]))
  heat = sum(cells.size, i => cells[i].mass.times(cells[i].start.abs().plus(temperatures[i].abs())))
  amounts = heat.plus(first.abs()).plus(last.abs()).plus(sum(cells.size, i => cells[i].gain).abs())
  not needed.minus(first).minus(last).abs().is_above(amounts.times(Wide(0.5 * heat_tolerance)))
    and not sum(cells.size, i => cells[i].gain.abs())
      .is_above(amounts.times(Wide(max_cancellation)))
}
