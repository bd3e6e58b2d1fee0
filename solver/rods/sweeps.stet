// One step of n rods at once, one in each lane. It's the careful step's arithmetic in F64s, and
// then a check of whether they were enough. No lane reads another's numbers.

must only panic explicitly

import ../answer { flushed, tolerance }
import ../interleave { prefetch_for_row }
import ../lanewise { dropped, larger, smaller }
import ./careful { heat_tolerance, slight_overshoot, with_room_to_flush }
import ./rod { StepKind }

// As in block.stet, the lanes work at a larger size to stay clear of subnormal numbers. Here that
// has to leave room for multiplying by a mass too.
pub const magnification = F64(2.0).powi(512)
const smallest = magnification * F64.smallest_normal()

// Products of numbers in this range are far from overflowing, or from losing digits.
const min_ordinary = 1e-30
const max_ordinary = 1e30

pub fn is_ordinary(number: F64) -> Bool { min_ordinary <= number <= max_ordinary }

// The sweeps drop a temperature that's under its floor, and heat that would raise no cell by as
// much.
const temperature_floor = 1e-20 * smallest
const heat_floor = temperature_floor * min_ordinary * min_ordinary

// At most this share of an amount is rounding, by the time that it's checked.
const rounding = 4.0 * F64.epsilon()

// One cell of each rod. `link` leads to the next cell or the last end, and `inverse` is 1 over the
// pivot. Of the heat that reaches the cell from there on, it hands the share `back` toward the
// first end.
//
// A row with no inverse just takes the temperature that follows it. That's so for a ring's last
// cell, which is worked out beforehand, and for padding, which has no mass either.
pub data CellFactors<n> { mass: [F64; n], link: [F64; n], inverse: [F64; n], back: [F64; n] }

// A rod that's by itself is never padded.
inline fn CellFactors.is_padding(self, lane: Size) -> Bool {
  require lane < n

  n > 1 and @mass[lane] == 0.0
}

// Of the heat that reaches a cell from before it, it hands this share toward the last end.
pub inline fn CellFactors.onward(self, lane: Size) -> F64 {
  require lane < n

  if @inverse[lane] == 0.0 { 1.0 } else { @link[lane] * @inverse[lane] }
}

// A ring's `first_link` is its seam, and its `uptake` is the heat that it takes to warm its last
// cell by a degree, with what the others draw from that. An open rod has no uptake.
pub data Factors<n> {
  rows: List<CellFactors<n>>,
  first_link: [F64; n],
  last_link: [F64; n],
  uptake: [F64; n],
}

// A number for each end of each rod.
pub data Pair<n> { first: [F64; n], last: [F64; n] }

// The temperatures before a step, the heat that sources and fed flows give, and the temperatures
// after it. One group after another uses these, so they stay in the cache.
pub data Scratch<n> {
  starts: List<[F64; n]> = [],
  gains: List<[F64; n]> = [],
  x: List<[F64; n]> = [],
}

pub fn Scratch.make_room(edit self, size: Size) {
  claim size <= @starts.size and size <= @gains.size and size <= @x.size

  @starts.grow_to(size, [0.0; n])
  @gains.grow_to(size, [0.0; n])
  @x.grow_to(size, [0.0; n])
}

// What the next group will need, which is only fetched from memory.
pub data Upcoming<n> { rows: [CellFactors<n>], temperatures: [[F64]; n], sources: [[F64]; n] }

// Whether each lane's answer will do, and the heat that came in through its ends. A centered step
// that `overshoots` isn't sound, and would leave its range in wide numbers too.
pub data Verdict<n> { is_sound: [Bool; n], overshoots: [Bool; n], inflows: Pair<n> }

// Leaves the new temperatures in `scratch.x`. All of `scratch` is magnified. An end with no outside
// temperature has 0 for it. `fed` is the heat that each end is fed, which `scratch.gains` includes.
// For a centered step, the factors and gains are for half the time, and `fed` is for all of it.
pub simd fn Factors.step(
  self,
  kind: StepKind,
  sizes: [Size; n],
  given_outside: Pair<n>,
  fed: Pair<n>,
  upcoming: Upcoming<n>,
  edit scratch: Scratch<n>,
) -> Verdict<n> {
  require 1 <= @rows.size <= min(scratch.starts.size, min(scratch.gains.size, scratch.x.size))
  proved require every size in sizes { 1 <= size <= @rows.size }

  claim scratch.x.size == (old scratch).x.size

  starts = scratch.starts[..@rows.size]
  gains = scratch.gains[..@rows.size]
  edit x = scratch.x[..@rows.size]
  var outside = given_outside.scaled(magnification)
  var (inflows, range, is_driven) = @survey(starts, gains, outside, upcoming)

  // A ring's ends are both held at its last cell's temperature, where they give it nothing.
  for k in 0..n {
    is_ring = @uptake[k] != 0.0
    heat = -(inflows.first[k] + inflows.last[k])
    seam = dropped<n>(heat / if is_ring { @uptake[k] } else { 1.0 }, temperature_floor)
    outside.first[k] = if is_ring { seam } else { outside.first[k] }
    outside.last[k] = if is_ring { seam } else { outside.last[k] }
    inflows.first[k] = if is_ring { 0.0 } else { inflows.first[k] }
    inflows.last[k] = if is_ring { 0.0 } else { inflows.last[k] }
  }

  @sweep_down(starts, gains, outside.first, edit x, upcoming)
  var largest = @sweep_up(outside.last, range.unless_driven(is_driven), edit x, upcoming)
  var overshoot = [0.0; n]
  if kind is :centered {
    limits = @widened(range, is_driven, starts, gains, largest)
    overshoot = @go_as_far_again(starts, limits, edit largest, edit x)
    (outside, inflows) = (outside.scaled(2.0), inflows.scaled(2.0))
  }

  var edges = Pair<n> { first: levels(kind, starts[0], x[0]), last: [0.0; n] }
  for k, size in sizes {
    edges.last[k] = levels(kind, starts[size - 1], x[size - 1])[k]
  }

  are_borne_out = @check_inflows(inflows, outside, edges, largest)

  // The check takes a ring's two ends from the temperatures that it will return.
  for k in 0..n {
    is_ring = @uptake[k] != 0.0
    outside.first[k] = if is_ring { edges.last[k] } else { outside.first[k] }
    outside.last[k] = if is_ring { edges.first[k] } else { outside.last[k] }
  }

  // Each kind gets a loop of its own, with no choice left in it.
  (meets_equations, keeps_heat) = match kind {
    :backward => @check_and_flush(:backward, starts, gains, outside, inflows, largest, edit x)
    :centered => @check_and_flush(:centered, starts, gains, outside, inflows, largest, edit x)
  }

  var is_sound = [false; n], overshoots = [false; n]
  inflows = inflows.scaled(1.0 / magnification)
  for k in 0..n {
    inflows.first[k] += fed.first[k]
    inflows.last[k] += fed.last[k]
    is_finite = inflows.first[k].is_finite() & inflows.last[k].is_finite()
    overshoots[k] =
      overshoot[k] > largest[k] * max_overshoot(sizes[k], meets_equations[k], is_driven[k])
    is_sound[k] =
      meets_equations[k] & keeps_heat[k] & are_borne_out[k] & is_finite & (not overshoots[k])
  }

  Verdict { is_sound, overshoots, inflows }
}

// Up to this share of its largest temperature, a centered step's overshoot may just be rounding.
// That adds up along a rod, but smoothly, so undoing it seldom upsets the equations. Where it does,
// a driven rod is left to wide numbers, since its even warming can put every cell on the edge.
inline fn max_overshoot(size: Size, meets_equations: Bool, is_driven: Bool) -> F64 {
  if meets_equations | is_driven {
    max(slight_overshoot, rounding * F64(size))
  } else {
    slight_overshoot
  }
}

// Links carry heat by differences in these. A centered step's links are halved, so it adds the
// previous and new temperatures instead of averaging them.
inline fn levels<n>(kind: StepKind, start: [F64; n], end: [F64; n]) -> [F64; n] {
  var all = end
  if kind is :centered {
    for k in 0..n { all[k] += start[k] }
  }

  all
}

inline fn Pair.scaled(self, scale: F64) -> Pair<n> {
  var pair = self
  for k in 0..n {
    (pair.first[k], pair.last[k]) = (scale * @first[k], scale * @last[k])
  }

  pair
}

// The range that each rod's temperatures are kept in.
data Range<n> { low: [F64; n], high: [F64; n] }

// A backward step can't swing, so a rod with any gains is left as it rounds.
inline fn Range.unless_driven(self, is_driven: [Bool; n]) -> Range<n> {
  var limits = self
  for k in 0..n {
    limits.low[k] = if is_driven[k] { -F64.infinity() } else { @low[k] }
    limits.high[k] = if is_driven[k] { F64.infinity() } else { @high[k] }
  }

  limits
}

// This leaves a NaN for the check to find.
inline fn Range.applied(self, lane: Size, temperature: F64) -> F64 {
  require lane < n

  smaller(@high[lane], larger(@low[lane], temperature))
}

// Returns the heat that comes from each outside temperature. Each end gives its share of what every
// cell needs to reach that temperature, the other end included. Also returns the range of each
// rod's previous and outside temperatures, and whether it has any gains.
inline fn Factors.survey(
  self,
  starts: [[F64; n]],
  gains: [[F64; n]],
  outside: Pair<n>,
  upcoming: Upcoming<n>,
) -> (Pair<n>, Range<n>, [Bool; n]) {
  require starts.size == @rows.size, gains.size == @rows.size, @rows.size >= 1

  var first = [0.0; n], last = [0.0; n], low = starts[0], high = starts[0], most_gain = [0.0; n]
  for k in 0..n {
    difference = outside.first[k] - outside.last[k]
    first[k] = dropped<n>(@last_link[k] * difference, heat_floor)
    last[k] = dropped<n>(@first_link[k] * -difference, heat_floor)
  }

  // The two sums start from opposite ends, and each fills the time that the other waits.
  for i, row in @rows {
    prefetch_for_row(upcoming.temperatures, i)
    prefetch_for_row(upcoming.sources, i)
    for k in 0..n {
      need = row.mass[k].mul_add(outside.last[k] - starts[i][k], -gains[i][k])
      last[k] = dropped<n>((last[k] + need) * row.onward(k), heat_floor)

      start = if row.is_padding(k) { starts[0][k] } else { starts[i][k] }
      (low[k], high[k]) = (smaller(start, low[k]), larger(start, high[k]))
      most_gain[k] = larger(gains[i][k].abs(), most_gain[k])
    }

    j = @rows.size - 1 - i
    for k in 0..n {
      need = @rows[j].mass[k].mul_add(outside.first[k] - starts[j][k], -gains[j][k])
      first[k] = dropped<n>((first[k] + need) * @rows[j].back[k], heat_floor)
    }
  }

  var is_driven = [false; n]
  for k in 0..n {
    is_open = @uptake[k] == 0.0
    before = if is_open & (@first_link[k] != 0.0) { outside.first[k] } else { low[k] }
    after = if is_open & (@last_link[k] != 0.0) { outside.last[k] } else { low[k] }
    low[k] = smaller(before, smaller(after, low[k]))
    high[k] = larger(before, larger(after, high[k]))
    is_driven[k] = most_gain[k] != 0.0
  }

  (Pair { first, last }, Range { low, high }, is_driven)
}

inline fn Factors.sweep_down(
  self,
  starts: [[F64; n]],
  gains: [[F64; n]],
  first_outside: [F64; n],
  edit x: [[F64; n]],
  upcoming: Upcoming<n>,
) {
  require starts.size == @rows.size, gains.size == @rows.size, x.size == @rows.size

  var heat = first_outside, share = @first_link
  for i, row in @rows {
    if n > 1 and i % 2 == 0 { upcoming.rows.prefetch(i / 2) }
    var swept = [0.0; n]
    for k in 0..n {
      own = row.mass[k].mul_add(starts[i][k], gains[i][k])
      heat[k] = dropped<n>(share[k].mul_add(heat[k], own), heat_floor)
      swept[k] = heat[k] * row.inverse[k]
      share[k] = row.onward(k)
    }

    x[i] = swept
  }
}

// Returns the magnitude of each lane's largest temperature, or a NaN if one overflowed.
inline fn Factors.sweep_up(
  self,
  last_outside: [F64; n],
  limits: Range<n>,
  edit x: [[F64; n]],
  upcoming: Upcoming<n>,
) -> [F64; n] {
  require x.size == @rows.size

  var next = last_outside, largest = [smallest; n]
  for i, row in reverse @rows {
    if n > 1 and i % 2 == 0 { upcoming.rows.prefetch(@rows.size - 1 - i / 2) }
    var here = x[i]
    for k in 0..n {
      next[k] = dropped<n>(row.onward(k).mul_add(next[k], here[k]), temperature_floor)
      here[k] = limits.applied(k, next[k])
      largest[k] = larger(if row.is_padding(k) { 0.0 } else { here[k].abs() }, largest[k])
    }

    x[i] = here
  }

  // An overflow in any row has been carried to the first, though the limits may have hidden it.
  for k in 0..n {
    largest[k] = if next[k].is_finite() { largest[k] } else { F64.nan() }
  }

  largest
}

// Takes in what each cell would reach by itself, with twice these gains. Those edges are rounded
// too, so a driven rod gets room for that, and an answer that's on one of them isn't moved.
inline fn Factors.widened(
  self,
  range: Range<n>,
  is_driven: [Bool; n],
  starts: [[F64; n]],
  gains: [[F64; n]],
  largest: [F64; n],
) -> Range<n> {
  require starts.size == @rows.size, gains.size == @rows.size

  if not is_driven.has(true) { return range }

  var low = range.low, high = range.high
  for i, row in @rows {
    for k in 0..n {
      // Padding has neither gain nor mass, and its NaN is passed over.
      reached = (gains[i][k] / row.mass[k]).mul_add(2.0, starts[i][k])
      (low[k], high[k]) = (smaller(reached, low[k]), larger(reached, high[k]))
    }
  }

  for k in 0..n {
    if is_driven[k] {
      low[k] -= slight_overshoot * larger(low[k].abs(), largest[k])
      high[k] += slight_overshoot * larger(high[k].abs(), largest[k])
    }
  }

  Range { low, high }
}

// Turns a backward step of half the time into a centered one, and returns the most that it had to
// move a temperature to keep it in range. `largest` then covers the temperatures before and after.
inline fn Factors.go_as_far_again(
  self,
  starts: [[F64; n]],
  limits: Range<n>,
  edit largest: [F64; n],
  edit x: [[F64; n]],
) -> [F64; n] {
  require starts.size == @rows.size, x.size == @rows.size

  var roomy = limits, most = largest, overshoot = [0.0; n]
  for k in 0..n {
    (roomy.low[k], roomy.high[k]) = with_room_to_flush((limits.low[k], limits.high[k]), smallest)
  }

  for i, row in @rows {
    start = starts[i]
    var here = x[i]
    for k in 0..n {
      found = here[k].mul_add(2.0, -start[k])
      nearest = roomy.applied(k, found)
      here[k] = if row.is_padding(k) { 0.0 } else { nearest }
      moved = if row.is_padding(k) { 0.0 } else { (found - nearest).abs() }
      overshoot[k] = larger(moved, overshoot[k])
      most[k] = larger(larger(here[k].abs(), start[k].abs()), most[k])
    }

    x[i] = here
  }

  largest = most
  overshoot
}

// Returns whether the heat through each end is what its `edges`, the end cells' levels, would
// let in, as nearly as they can show. Sources that cancel can leave the two apart.
inline fn Factors.check_inflows(
  self,
  inflows: Pair<n>,
  outside: Pair<n>,
  edges: Pair<n>,
  largest: [F64; n],
) -> [Bool; n] {
  var all = [false; n]
  for k in 0..n {
    first =
      is_let_in(inflows.first[k], @first_link[k], outside.first[k], edges.first[k], largest[k])
    last = is_let_in(inflows.last[k], @last_link[k], outside.last[k], edges.last[k], largest[k])
    all[k] = (first & last) | (@uptake[k] != 0.0)
  }

  all
}

inline fn is_let_in(heat: F64, link: F64, outside: F64, edge: F64, largest: F64) -> Bool {
  (heat - link * (outside - edge)).abs()
    <= link * (0.9 * heat_tolerance * (largest + outside.abs()))
}

// Returns whether each lane meets its equations, and whether it keeps its heat, with room for the
// rounding in its factors and in this check. As in the careful step, gains only count by their
// total.
inline fn Factors.check_and_flush(
  self,
  kind: StepKind,
  starts: [[F64; n]],
  gains: [[F64; n]],
  outside: Pair<n>,
  inflows: Pair<n>,
  largest: [F64; n],
  edit x: [[F64; n]],
) -> ([Bool; n], [Bool; n]) {
  require starts.size == @rows.size, gains.size == @rows.size, x.size == @rows.size

  // `taken` is a compensated sum, since a plain one's rounding would grow with the rod's length.
  // A NaN stays in `excess`.
  var taken = [0.0; n], lost = [0.0; n], heat = [0.0; n], net = [0.0; n], gross = [0.0; n]
  var after = outside.last, excess = [0.0; n]
  for i, row in reverse @rows {
    (start, level) = (starts[i], levels(kind, starts[i], x[i]))
    (before, link) = if i > 0 {
      (levels(kind, starts[i - 1], x[i - 1]), @rows[i - 1].link)
    } else {
      (outside.first, @first_link)
    }

    var here = x[i]
    for k in 0..n {
      (mass, onward_link) = (row.mass[k], row.link[k])
      gain = if kind is :centered { 2.0 * gains[i][k] } else { gains[i][k] }
      need = mass.mul_add(here[k] - start[k], -gain)
      inflow = link[k].mul_add(before[k] - level[k], onward_link * (after[k] - level[k]))
      neighbors = link[k].mul_add(before[k].abs(), onward_link * after[k].abs())
      terms = mass.mul_add(start[k].abs(), gain.abs() + neighbors)
      error = rounding.mul_add(terms, (need - inflow).abs())
      allowed = (mass + link[k] + onward_link) * (0.9 * tolerance * largest[k])
      excess[k] += if row.is_padding(k) { 0.0 } else { larger(0.0, error - allowed) }

      term = need - lost[k]
      sum = taken[k] + term
      (taken[k], lost[k]) = (sum, (sum - taken[k]) - term)
      heat[k] = mass.mul_add(start[k].abs() + larger(here[k].abs(), smallest), heat[k])
      (net[k], gross[k]) = (net[k] + gain, gross[k] + gain.abs())

      after[k] = if row.is_padding(k) { after[k] } else { level[k] }
      here[k] = flushed(here[k], smallest)
    }

    x[i] = here
  }

  var meets_equations = [false; n], keeps_heat = [false; n]
  for k in 0..n {
    amounts = heat[k] + net[k].abs() + inflows.first[k].abs() + inflows.last[k].abs()
    error = (taken[k] - inflows.first[k] - inflows.last[k]).abs() + rounding * (gross[k] + amounts)
    meets_equations[k] = excess[k] == 0.0
    keeps_heat[k] = error - 0.9 * heat_tolerance * amounts <= 0.0
  }

  (meets_equations, keeps_heat)
}
