// One step of n rods at once, one in each lane. It's the careful step's arithmetic in F64s, and
// then a check of whether they were enough. No lane reads another's numbers.

must only panic explicitly

import ../interleave { prefetch_for_row }
import ../lanewise { dropped, larger }
import ./checks { Checks, check_and_flush }
import ./factors { CellFactors, Factors, Given, Pair, magnification, min_ordinary, smallest }
import ./range { Extremes, Range }

// The sweeps drop a temperature that's under its floor, and heat that would raise no cell by as
// much.
const temperature_floor = 1e-20 * smallest
const heat_floor = temperature_floor * min_ordinary * min_ordinary

// What the next group will need, which is only fetched from memory.
pub data Upcoming<n> { rows: [CellFactors<n>], temperatures: [[F64]; n], sources: [[F64]; n] }

// Whether each lane's answer will do, and the heat that came in through its ends. A centered step
// that `overshoots` isn't sound, and would leave its range in wide numbers too.
pub data Verdict<n> { is_sound: [Bool; n], overshoots: [Bool; n], heat_in: Pair<n> }

// Leaves the new temperatures in x, magnified.
pub simd fn step_backward<n>(
  factors: Factors<n>,
  given: Given<n>,
  upcoming: Upcoming<n>,
  edit x: [[F64; n]],
) -> Verdict<n> {
  require factors.matches(given), x.size == factors.rows.size
  proved require every size in given.sizes { 1 <= size <= x.size }

  Swept { inflows, largest, .. } = sweep(factors, given, upcoming, edit x)
  checks = check_and_flush(:backward, factors, given, inflows, largest, edit x)
  verdict_on(checks, inflows, given.fed, overshoots: [false; n])
}

// The same for a centered step. A backward one of half the time reaches the average of the previous
// and new temperatures, so this takes one and goes as far again.
pub simd fn step_centered<n>(
  factors: Factors<n>,
  given: Given<n>,
  upcoming: Upcoming<n>,
  edit x: [[F64; n]],
) -> Verdict<n> {
  require factors.matches(given), x.size == factors.rows.size
  proved require every size in given.sizes { 1 <= size <= x.size }

  midway = sweep(factors, given, upcoming, edit x)
  range = midway.extremes.centered_range(factors, given, midway.largest)
  (largest, moved) = go_as_far_again(factors, given, range, midway.largest, edit x)
  inflows = midway.inflows.scaled(2.0)
  checks = check_and_flush(:centered, factors, given, inflows, largest, edit x)
  overshoots = midway.extremes.overshoots(moved, largest, given.sizes, checks.meets_equations)
  verdict_on(checks, inflows, given.fed, overshoots)
}

inline fn verdict_on<n>(
  checks: Checks<n>,
  inflows: Pair<n>,
  fed: Pair<n>,
  overshoots: [Bool; n],
) -> Verdict<n> {
  var heat_in = inflows.scaled(1.0 / magnification), is_sound = [false; n]
  for k in 0..n {
    heat_in.first[k] += fed.first[k]
    heat_in.last[k] += fed.last[k]
    is_finite = heat_in.first[k].is_finite() & heat_in.last[k].is_finite()
    passes = checks.meets_equations[k] & checks.keeps_heat[k] & checks.has_true_inflows[k]
    is_sound[k] = passes & is_finite & (not overshoots[k])
  }

  Verdict { is_sound, overshoots, heat_in }
}

// `inflows` is the heat that came from each outside temperature. `largest` is the magnitude of the
// largest new temperature, or a NaN if one overflowed.
data Swept<n> { inflows: Pair<n>, largest: [F64; n], extremes: Extremes<n> }

// Takes a backward step, and leaves its temperatures in x.
inline fn sweep<n>(
  factors: Factors<n>,
  given: Given<n>,
  upcoming: Upcoming<n>,
  edit x: [[F64; n]],
) -> Swept<n> {
  require factors.matches(given), x.size == factors.rows.size

  (drawn, extremes) = survey(factors, given, upcoming)
  (held, inflows) = close_seams(factors, given.outside, drawn)
  sweep_down(factors, given, held.first, upcoming, edit x)
  largest = sweep_up(factors, held.last, extremes.backward_range(), upcoming, edit x)
  Swept { inflows, largest, extremes }
}

// Returns the temperatures that each rod's ends are held at, and the heat that those give it. An
// open rod's are its `outside` ones, which give what's `drawn` from them. A ring's are both its
// last cell's new temperature, which is the one at which they give nothing.
inline fn close_seams<n>(
  factors: Factors<n>,
  outside: Pair<n>,
  drawn: Pair<n>,
) -> (Pair<n>, Pair<n>) {
  var held = outside, inflows = drawn
  for k in 0..n {
    is_ring = factors.is_ring(k)
    heat = -(drawn.first[k] + drawn.last[k])
    seam = dropped<n>(heat / if is_ring { factors.uptake[k] } else { 1.0 }, temperature_floor)
    held.first[k] = if is_ring { seam } else { outside.first[k] }
    held.last[k] = if is_ring { seam } else { outside.last[k] }
    inflows.first[k] = if is_ring { 0.0 } else { drawn.first[k] }
    inflows.last[k] = if is_ring { 0.0 } else { drawn.last[k] }
  }

  (held, inflows)
}

// Returns the heat that comes from each outside temperature. Each end gives its share of what every
// cell needs to reach that temperature, the other end included. The extremes are gathered on the
// way.
inline fn survey<n>(
  factors: Factors<n>,
  given: Given<n>,
  upcoming: Upcoming<n>,
) -> (Pair<n>, Extremes<n>) {
  require factors.matches(given)

  Given { starts, gains, outside, .. } = given
  var first = [0.0; n], last = [0.0; n], extremes = Extremes<n>.new(starts[0])
  for k in 0..n {
    difference = outside.first[k] - outside.last[k]
    first[k] = dropped<n>(factors.last_link[k] * difference, heat_floor)
    last[k] = dropped<n>(factors.first_link[k] * -difference, heat_floor)
  }

  // The two sums start from opposite ends, and each fills the time that the other waits.
  for i, row in factors.rows {
    prefetch_for_row(upcoming.temperatures, i)
    prefetch_for_row(upcoming.sources, i)
    for k in 0..n {
      need = row.mass[k].mul_add(outside.last[k] - starts[i][k], -gains[i][k])
      last[k] = dropped<n>((last[k] + need) * row.onward(k), heat_floor)

      start = if row.is_padding(k) { starts[0][k] } else { starts[i][k] }
      extremes.take_in_cell(k, start, gains[i][k])
    }

    j = factors.rows.size - 1 - i
    for k in 0..n {
      need = factors.rows[j].mass[k].mul_add(outside.first[k] - starts[j][k], -gains[j][k])
      first[k] = dropped<n>((first[k] + need) * factors.rows[j].back[k], heat_floor)
    }
  }

  extremes.take_in_ends(factors, outside)
  (Pair { first, last }, extremes)
}

inline fn sweep_down<n>(
  factors: Factors<n>,
  given: Given<n>,
  first_held: [F64; n],
  upcoming: Upcoming<n>,
  edit x: [[F64; n]],
) {
  require factors.matches(given), x.size == factors.rows.size

  Given { starts, gains, .. } = given
  var heat = first_held, share = factors.first_link
  for i, row in factors.rows {
    if n > 1 and i % 2 == 0 { upcoming.rows.prefetch(i / 2) }
    var swept = [0.0; n]
    for k in 0..n {
      own = row.mass[k].mul_add(starts[i][k], gains[i][k])
      heat[k] = dropped<n>(share[k].mul_add(heat[k], own), heat_floor)
      swept[k] = heat[k] * row.inverse[k]
      share[k] = row.onward(k)
    }

    x[i] = swept
  }
}

// Returns the magnitude of each lane's largest temperature, or a NaN if one overflowed.
inline fn sweep_up<n>(
  factors: Factors<n>,
  last_held: [F64; n],
  range: Range<n>,
  upcoming: Upcoming<n>,
  edit x: [[F64; n]],
) -> [F64; n] {
  require x.size == factors.rows.size

  var next = last_held, largest = [smallest; n]
  for i, row in reverse factors.rows {
    if n > 1 and i % 2 == 0 { upcoming.rows.prefetch(factors.rows.size - 1 - i / 2) }
    var here = x[i]
    for k in 0..n {
      next[k] = dropped<n>(row.onward(k).mul_add(next[k], here[k]), temperature_floor)
      here[k] = range.nearest(k, next[k])
      largest[k] = larger(if row.is_padding(k) { 0.0 } else { here[k].abs() }, largest[k])
    }

    x[i] = here
  }

  // An overflow in any row has been carried to the first, though the range may have hidden it.
  for k in 0..n {
    largest[k] = if next[k].is_finite() { largest[k] } else { F64.nan() }
  }

  largest
}

// Turns a backward step of half the time into a centered one. Returns the magnitude of the largest
// temperature before, midway or after, and the most that one had to be moved to keep it in range.
inline fn go_as_far_again<n>(
  factors: Factors<n>,
  given: Given<n>,
  range: Range<n>,
  largest_midway: [F64; n],
  edit x: [[F64; n]],
) -> ([F64; n], [F64; n]) {
  require factors.matches(given), x.size == factors.rows.size

  var largest = largest_midway, most_moved = [0.0; n]
  for i, row in factors.rows {
    start = given.starts[i]
    var here = x[i]
    for k in 0..n {
      found = here[k].mul_add(2.0, -start[k])
      nearest = range.nearest(k, found)
      here[k] = if row.is_padding(k) { 0.0 } else { nearest }
      moved = if row.is_padding(k) { 0.0 } else { (found - nearest).abs() }
      most_moved[k] = larger(moved, most_moved[k])
      largest[k] = larger(larger(here[k].abs(), start[k].abs()), largest[k])
    }

    x[i] = here
  }

  (largest, most_moved)
}
