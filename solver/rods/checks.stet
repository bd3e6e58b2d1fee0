// Checks whether F64s were enough for a step that the lanes took, with room for the rounding in its
// factors and in these checks.

must only panic explicitly

import ../answer { flushed, tolerance }
import ../lanewise { larger }
import ./careful { heat_tolerance }
import ./factors { Factors, Given, Pair, rounding, smallest }
import ./rod { StepKind }

pub data Checks<n> {
  meets_equations: [Bool; n],
  keeps_heat: [Bool; n],
  has_true_inflows: [Bool; n],
}

// Checks the new temperatures in x, and the heat that came from each outside temperature, and then
// flushes x. The tolerances go by each lane's `largest` temperature.
pub inline fn check_and_flush<n>(
  kind: StepKind,
  factors: Factors<n>,
  given: Given<n>,
  inflows: Pair<n>,
  largest: [F64; n],
  edit x: [[F64; n]],
) -> Checks<n> {
  require factors.matches(given), x.size == factors.rows.size
  proved require every size in given.sizes { 1 <= size <= x.size }

  var edges = Pair<n> { first: levels(kind, given.starts[0], x[0]), last: [0.0; n] }
  for k, size in given.sizes {
    edges.last[k] = levels(kind, given.starts[size - 1], x[size - 1])[k]
  }

  beyond = levels_beyond(kind, factors, given.outside, edges)
  has_true_inflows = check_inflows(factors, inflows, beyond, edges, largest)
  (meets_equations, keeps_heat) =
    check_cells(kind, factors, given, beyond, inflows, largest, edit x)
  Checks { meets_equations, keeps_heat, has_true_inflows }
}

// Links carry heat by differences in these. A centered step's links are halved, so it adds the
// previous and new temperatures instead of averaging them.
inline fn levels<n>(kind: StepKind, start: [F64; n], end: [F64; n]) -> [F64; n] {
  var all = end
  if kind is :centered {
    for k in 0..n { all[k] += start[k] }
  }

  all
}

// The levels that each rod's end cells are linked to, given their own `edges`. A ring's are linked
// to each other, so it's checked with the very temperatures that it will return.
inline fn levels_beyond<n>(
  kind: StepKind,
  factors: Factors<n>,
  outside: Pair<n>,
  edges: Pair<n>,
) -> Pair<n> {
  var beyond = Pair {
    first: levels(kind, outside.first, outside.first),
    last: levels(kind, outside.last, outside.last),
  }

  for k in 0..n {
    beyond.first[k] = if factors.is_ring(k) { edges.last[k] } else { beyond.first[k] }
    beyond.last[k] = if factors.is_ring(k) { edges.first[k] } else { beyond.last[k] }
  }

  beyond
}

// Returns whether the heat through each end is what the levels on its two sides would let in, as
// nearly as they can show. Sources that cancel can leave the two apart.
inline fn check_inflows<n>(
  factors: Factors<n>,
  inflows: Pair<n>,
  beyond: Pair<n>,
  edges: Pair<n>,
  largest: [F64; n],
) -> [Bool; n] {
  var all = [false; n]
  for k in 0..n {
    first = is_let_in(
      inflows.first[k],
      factors.first_link[k],
      beyond.first[k],
      edges.first[k],
      largest[k],
    )
    last =
      is_let_in(inflows.last[k], factors.last_link[k], beyond.last[k], edges.last[k], largest[k])
    all[k] = (first & last) | factors.is_ring(k)
  }

  all
}

inline fn is_let_in(heat: F64, link: F64, beyond: F64, edge: F64, largest: F64) -> Bool {
  (heat - link * (beyond - edge)).abs() <= link * (0.9 * heat_tolerance * (largest + beyond.abs()))
}

// Returns whether each lane meets its equations, and whether it keeps its heat, and flushes each
// row once it's been checked. As in the careful step, gains only count by their total.
inline fn check_cells<n>(
  kind: StepKind,
  factors: Factors<n>,
  given: Given<n>,
  beyond: Pair<n>,
  inflows: Pair<n>,
  largest: [F64; n],
  edit x: [[F64; n]],
) -> ([Bool; n], [Bool; n]) {
  require factors.matches(given), x.size == factors.rows.size

  Given { starts, gains, .. } = given

  // `taken` is a compensated sum, since a plain one's rounding would grow with the rod's length.
  // A NaN stays in `excess`.
  var taken = [0.0; n], lost = [0.0; n], heat = [0.0; n], net = [0.0; n], gross = [0.0; n]
  var after = beyond.last, excess = [0.0; n]
  for i, row in reverse factors.rows {
    (start, level) = (starts[i], levels(kind, starts[i], x[i]))
    (before, link) = if i > 0 {
      (levels(kind, starts[i - 1], x[i - 1]), factors.rows[i - 1].link)
    } else {
      (beyond.first, factors.first_link)
    }

    var here = x[i]
    for k in 0..n {
      (mass, onward_link) = (row.mass[k], row.link[k])
      gain = if kind is :centered { 2.0 * gains[i][k] } else { gains[i][k] }
      need = mass.mul_add(here[k] - start[k], -gain)
      inflow = link[k].mul_add(before[k] - level[k], onward_link * (after[k] - level[k]))
      neighbors = link[k].mul_add(before[k].abs(), onward_link * after[k].abs())
      terms = mass.mul_add(start[k].abs(), gain.abs() + neighbors)
      error = rounding.mul_add(terms, (need - inflow).abs())
      allowed = (mass + link[k] + onward_link) * (0.9 * tolerance * largest[k])
      excess[k] += if row.is_padding(k) { 0.0 } else { larger(0.0, error - allowed) }

      term = need - lost[k]
      sum = taken[k] + term
      (taken[k], lost[k]) = (sum, (sum - taken[k]) - term)
      heat[k] = mass.mul_add(start[k].abs() + larger(here[k].abs(), smallest), heat[k])
      (net[k], gross[k]) = (net[k] + gain, gross[k] + gain.abs())

      after[k] = if row.is_padding(k) { after[k] } else { level[k] }
      here[k] = flushed(here[k], smallest)
    }

    x[i] = here
  }

  var meets_equations = [false; n], keeps_heat = [false; n]
  for k in 0..n {
    amounts = heat[k] + net[k].abs() + inflows.first[k].abs() + inflows.last[k].abs()
    error = (taken[k] - inflows.first[k] - inflows.last[k]).abs() + rounding * (gross[k] + amounts)
    meets_equations[k] = excess[k] == 0.0
    keeps_heat[k] = error - 0.9 * heat_tolerance * amounts <= 0.0
  }

  (meets_equations, keeps_heat)
}
