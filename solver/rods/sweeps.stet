// One step of n rods at once, one in each lane. It's the careful step's arithmetic in F64s, and
// then a check of whether they were enough. No lane reads another's numbers.

must only panic explicitly

import ../interleave { prefetch_for_row }
import ../lanewise { dropped, larger, smaller }
import ./careful { slight_overshoot, with_room_to_flush }
import ./checks { Checks, check_and_flush }
import ./factors {
  CellFactors, Factors, Given, Pair, magnification, min_ordinary, rounding, smallest,
}

// The sweeps drop a temperature that's under its floor, and heat that would raise no cell by as
// much.
const temperature_floor = 1e-20 * smallest
const heat_floor = temperature_floor * min_ordinary * min_ordinary

// What the next group will need, which is only fetched from memory.
pub data Upcoming<n> { rows: [CellFactors<n>], temperatures: [[F64]; n], sources: [[F64]; n] }

// Whether each lane's answer will do, and the heat that came in through its ends. A centered step
// that `overshoots` isn't sound, and would leave its range in wide numbers too.
pub data Verdict<n> { is_sound: [Bool; n], overshoots: [Bool; n], heat_in: Pair<n> }

// Each of these leaves the new temperatures in x, magnified.
pub simd fn step_backward<n>(
  factors: Factors<n>,
  given: Given<n>,
  upcoming: Upcoming<n>,
  edit x: [[F64; n]],
) -> Verdict<n> {
  require factors.matches(given, x)
  proved require every size in given.sizes { 1 <= size <= x.size }

  Swept { inflows, largest, .. } = sweep(factors, given, upcoming, edit x)
  checks = check_and_flush(:backward, factors, given, inflows, largest, edit x)
  verdict_on(checks, inflows, given.fed, overshoots: [false; n])
}

// A backward step of half the time reaches the average of the previous and new temperatures.
pub simd fn step_centered<n>(
  factors: Factors<n>,
  given: Given<n>,
  upcoming: Upcoming<n>,
  edit x: [[F64; n]],
) -> Verdict<n> {
  require factors.matches(given, x)
  proved require every size in given.sizes { 1 <= size <= x.size }

  midway = sweep(factors, given, upcoming, edit x)
  range =
    widened(factors, midway.range, midway.is_driven, given.starts, given.gains, midway.largest)
  (largest, moved) = go_as_far_again(factors, given, range, midway.largest, edit x)
  inflows = midway.inflows.scaled(2.0)
  checks = check_and_flush(:centered, factors, given, inflows, largest, edit x)
  var overshoots = [false; n]
  for k in 0..n {
    overshoots[k] = moved[k]
      > largest[k] * max_overshoot(given.sizes[k], checks.meets_equations[k], midway.is_driven[k])
  }

  verdict_on(checks, inflows, given.fed, overshoots)
}

inline fn verdict_on<n>(
  checks: Checks<n>,
  inflows: Pair<n>,
  fed: Pair<n>,
  overshoots: [Bool; n],
) -> Verdict<n> {
  var heat_in = inflows.scaled(1.0 / magnification), is_sound = [false; n]
  for k in 0..n {
    heat_in.first[k] += fed.first[k]
    heat_in.last[k] += fed.last[k]
    is_finite = heat_in.first[k].is_finite() & heat_in.last[k].is_finite()
    passes = checks.meets_equations[k] & checks.keeps_heat[k] & checks.has_true_inflows[k]
    is_sound[k] = passes & is_finite & (not overshoots[k])
  }

  Verdict { is_sound, overshoots, heat_in }
}

// `inflows` is the heat that came from each outside temperature. `largest` is the magnitude of the
// largest new temperature, or a NaN if one overflowed.
data Swept<n> { inflows: Pair<n>, largest: [F64; n], range: Range<n>, is_driven: [Bool; n] }

// Takes a backward step, and leaves its temperatures in x.
inline fn sweep<n>(
  factors: Factors<n>,
  given: Given<n>,
  upcoming: Upcoming<n>,
  edit x: [[F64; n]],
) -> Swept<n> {
  require factors.matches(given, x)

  (drawn, range, is_driven) = survey(factors, given, upcoming)
  (held, inflows) = close_seams(factors, given.outside, drawn)
  sweep_down(factors, given, held.first, upcoming, edit x)
  largest = sweep_up(factors, held.last, range.unless_driven(is_driven), upcoming, edit x)
  Swept { inflows, largest, range, is_driven }
}

// Returns the temperatures that each rod's ends are held at, and the heat that those give it. An
// open rod's are its `outside` ones, which give what's `drawn` from them. A ring's are both its
// last cell's new temperature, which is the one at which they give nothing.
inline fn close_seams<n>(
  factors: Factors<n>,
  outside: Pair<n>,
  drawn: Pair<n>,
) -> (Pair<n>, Pair<n>) {
  var held = outside, inflows = drawn
  for k in 0..n {
    is_ring = factors.is_ring(k)
    heat = -(drawn.first[k] + drawn.last[k])
    seam = dropped<n>(heat / if is_ring { factors.uptake[k] } else { 1.0 }, temperature_floor)
    held.first[k] = if is_ring { seam } else { outside.first[k] }
    held.last[k] = if is_ring { seam } else { outside.last[k] }
    inflows.first[k] = if is_ring { 0.0 } else { drawn.first[k] }
    inflows.last[k] = if is_ring { 0.0 } else { drawn.last[k] }
  }

  (held, inflows)
}

// Up to this share of its largest temperature, a centered step's overshoot may just be rounding.
// That adds up along a rod, but smoothly, so undoing it seldom upsets the equations. Where it does,
// a driven rod is left to wide numbers, since its even warming can put every cell on the edge.
inline fn max_overshoot(size: Size, meets_equations: Bool, is_driven: Bool) -> F64 {
  if meets_equations | is_driven {
    max(slight_overshoot, rounding * F64(size))
  } else {
    slight_overshoot
  }
}

// The range that each rod's temperatures are kept in.
data Range<n> { low: [F64; n], high: [F64; n] }

// A backward step can't swing, so a rod with any gains is left as it rounds.
inline fn Range.unless_driven(self, is_driven: [Bool; n]) -> Range<n> {
  var limits = self
  for k in 0..n {
    limits.low[k] = if is_driven[k] { -F64.infinity() } else { @low[k] }
    limits.high[k] = if is_driven[k] { F64.infinity() } else { @high[k] }
  }

  limits
}

// This leaves a NaN for the check to find.
inline fn Range.applied(self, lane: Size, temperature: F64) -> F64 {
  require lane < n

  smaller(@high[lane], larger(@low[lane], temperature))
}

// Returns the heat that comes from each outside temperature. Each end gives its share of what every
// cell needs to reach that temperature, the other end included. Also returns the range of each
// rod's previous and outside temperatures, and whether it has any gains.
inline fn survey<n>(
  factors: Factors<n>,
  given: Given<n>,
  upcoming: Upcoming<n>,
) -> (Pair<n>, Range<n>, [Bool; n]) {
  require factors.matches(given, given.starts)

  Given { starts, gains, outside, .. } = given
  var first = [0.0; n], last = [0.0; n], low = starts[0], high = starts[0], most_gain = [0.0; n]
  for k in 0..n {
    difference = outside.first[k] - outside.last[k]
    first[k] = dropped<n>(factors.last_link[k] * difference, heat_floor)
    last[k] = dropped<n>(factors.first_link[k] * -difference, heat_floor)
  }

  // The two sums start from opposite ends, and each fills the time that the other waits.
  for i, row in factors.rows {
    prefetch_for_row(upcoming.temperatures, i)
    prefetch_for_row(upcoming.sources, i)
    for k in 0..n {
      need = row.mass[k].mul_add(outside.last[k] - starts[i][k], -gains[i][k])
      last[k] = dropped<n>((last[k] + need) * row.onward(k), heat_floor)

      start = if row.is_padding(k) { starts[0][k] } else { starts[i][k] }
      (low[k], high[k]) = (smaller(start, low[k]), larger(start, high[k]))
      most_gain[k] = larger(gains[i][k].abs(), most_gain[k])
    }

    j = factors.rows.size - 1 - i
    for k in 0..n {
      need = factors.rows[j].mass[k].mul_add(outside.first[k] - starts[j][k], -gains[j][k])
      first[k] = dropped<n>((first[k] + need) * factors.rows[j].back[k], heat_floor)
    }
  }

  var is_driven = [false; n]
  for k in 0..n {
    is_open = not factors.is_ring(k)
    before = if is_open & (factors.first_link[k] != 0.0) { outside.first[k] } else { low[k] }
    after = if is_open & (factors.last_link[k] != 0.0) { outside.last[k] } else { low[k] }
    low[k] = smaller(before, smaller(after, low[k]))
    high[k] = larger(before, larger(after, high[k]))
    is_driven[k] = most_gain[k] != 0.0
  }

  (Pair { first, last }, Range { low, high }, is_driven)
}

inline fn sweep_down<n>(
  factors: Factors<n>,
  given: Given<n>,
  first_held: [F64; n],
  upcoming: Upcoming<n>,
  edit x: [[F64; n]],
) {
  require factors.matches(given, x)

  Given { starts, gains, .. } = given
  var heat = first_held, share = factors.first_link
  for i, row in factors.rows {
    if n > 1 and i % 2 == 0 { upcoming.rows.prefetch(i / 2) }
    var swept = [0.0; n]
    for k in 0..n {
      own = row.mass[k].mul_add(starts[i][k], gains[i][k])
      heat[k] = dropped<n>(share[k].mul_add(heat[k], own), heat_floor)
      swept[k] = heat[k] * row.inverse[k]
      share[k] = row.onward(k)
    }

    x[i] = swept
  }
}

// Returns the magnitude of each lane's largest temperature, or a NaN if one overflowed.
inline fn sweep_up<n>(
  factors: Factors<n>,
  last_held: [F64; n],
  range: Range<n>,
  upcoming: Upcoming<n>,
  edit x: [[F64; n]],
) -> [F64; n] {
  require x.size == factors.rows.size

  var next = last_held, largest = [smallest; n]
  for i, row in reverse factors.rows {
    if n > 1 and i % 2 == 0 { upcoming.rows.prefetch(factors.rows.size - 1 - i / 2) }
    var here = x[i]
    for k in 0..n {
      next[k] = dropped<n>(row.onward(k).mul_add(next[k], here[k]), temperature_floor)
      here[k] = range.applied(k, next[k])
      largest[k] = larger(if row.is_padding(k) { 0.0 } else { here[k].abs() }, largest[k])
    }

    x[i] = here
  }

  // An overflow in any row has been carried to the first, though the range may have hidden it.
  for k in 0..n {
    largest[k] = if next[k].is_finite() { largest[k] } else { F64.nan() }
  }

  largest
}

// Takes in what each cell would reach by itself, with twice these gains. Those edges are rounded
// too, so a driven rod gets room for that, and an answer that's on one of them isn't moved.
inline fn widened<n>(
  factors: Factors<n>,
  range: Range<n>,
  is_driven: [Bool; n],
  starts: [[F64; n]],
  gains: [[F64; n]],
  largest: [F64; n],
) -> Range<n> {
  require starts.size == factors.rows.size, gains.size == factors.rows.size

  if not is_driven.has(true) { return range }

  var low = range.low, high = range.high
  for i, row in factors.rows {
    for k in 0..n {
      // Padding has neither gain nor mass, and its NaN is passed over.
      reached = (gains[i][k] / row.mass[k]).mul_add(2.0, starts[i][k])
      (low[k], high[k]) = (smaller(reached, low[k]), larger(reached, high[k]))
    }
  }

  for k in 0..n {
    if is_driven[k] {
      low[k] -= slight_overshoot * larger(low[k].abs(), largest[k])
      high[k] += slight_overshoot * larger(high[k].abs(), largest[k])
    }
  }

  Range { low, high }
}

// Turns a backward step of half the time into a centered one, and returns the most that it had to
// move a temperature to keep it in range. `largest` then covers the temperatures before and after.
inline fn go_as_far_again<n>(
  factors: Factors<n>,
  given: Given<n>,
  range: Range<n>,
  largest: [F64; n],
  edit x: [[F64; n]],
) -> ([F64; n], [F64; n]) {
  require factors.matches(given, x)

  var roomy = range, most = largest, overshoot = [0.0; n]
  for k in 0..n {
    (roomy.low[k], roomy.high[k]) = with_room_to_flush((range.low[k], range.high[k]), smallest)
  }

  for i, row in factors.rows {
    start = given.starts[i]
    var here = x[i]
    for k in 0..n {
      found = here[k].mul_add(2.0, -start[k])
      nearest = roomy.applied(k, found)
      here[k] = if row.is_padding(k) { 0.0 } else { nearest }
      moved = if row.is_padding(k) { 0.0 } else { (found - nearest).abs() }
      overshoot[k] = larger(moved, overshoot[k])
      most[k] = larger(larger(here[k].abs(), start[k].abs()), most[k])
    }

    x[i] = here
  }

  (most, overshoot)
}
