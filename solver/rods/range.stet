// The rule that keeps a step in its rod's range, for n rods at once. The careful step applies it to
// one, with the same allowances.
//
// The range takes in the previous and outside temperatures, and what each cell would reach by
// itself. A step's temperatures are moved into it, and a centered step that has to be moved by more
// than rounding overshoots.

must only panic explicitly

import ../answer { tolerance }
import ../lanewise { larger, smaller }
import ./factors { Factors, Given, Pair, rounding, smallest }

// Temperatures that are moved by this share of the largest still meet their equations.
pub const slight_overshoot = 0.25 * tolerance

// A temperature under `least_kept` becomes 0, so it doesn't leave a range that ends there.
pub inline fn with_room_to_flush(range: (F64, F64), least_kept: F64) -> (F64, F64) {
  (low, high) = range
  faint = (1.0 - F64.epsilon()) * least_kept
  (
    if low.abs() < least_kept { -faint } else { low },
    if high.abs() < least_kept { faint } else { high },
  )
}

pub data Range<n> { low: [F64; n], high: [F64; n] }

// This leaves a NaN for the checks to find.
pub inline fn Range.nearest(self, lane: Size, temperature: F64) -> F64 {
  require lane < n

  smaller(@high[lane], larger(@low[lane], temperature))
}

// The lowest and highest of each rod's previous and outside temperatures, and its largest gain.
// They're taken in by a loop that reads the cells anyway.
pub type Extremes<n> { low: [F64; n], high: [F64; n], most_gain: [F64; n] }

pub inline fn Extremes.new(first_cell: [F64; n]) -> Extremes<n> {
  Extremes { low: first_cell, high: first_cell, most_gain: [0.0; n] }
}

pub inline fn Extremes.take_in_cell(edit self, lane: Size, start: F64, gain: F64) {
  require lane < n

  (@low[lane], @high[lane]) = (smaller(start, @low[lane]), larger(start, @high[lane]))
  @most_gain[lane] = larger(gain.abs(), @most_gain[lane])
}

// A ring has no outside temperatures, and nor does a fed end, which has no link.
pub inline fn Extremes.take_in_ends(edit self, factors: Factors<n>, outside: Pair<n>) {
  for k in 0..n {
    is_open = not factors.is_ring(k)
    before = if is_open & (factors.first_link[k] != 0.0) { outside.first[k] } else { @low[k] }
    after = if is_open & (factors.last_link[k] != 0.0) { outside.last[k] } else { @low[k] }
    @low[k] = smaller(before, smaller(after, @low[k]))
    @high[k] = larger(before, larger(after, @high[k]))
  }
}

// Whether any cell gains or loses heat by a source or a fed flow.
inline fn Extremes.is_driven(self, lane: Size) -> Bool {
  require lane < n

  @most_gain[lane] != 0.0
}

// A backward step can't swing, so a driven rod is left as it rounds.
pub inline fn Extremes.backward_range(self) -> Range<n> {
  var low = @low, high = @high
  for k in 0..n {
    low[k] = if @is_driven(k) { -F64.infinity() } else { low[k] }
    high[k] = if @is_driven(k) { F64.infinity() } else { high[k] }
  }

  Range { low, high }
}

// What a driven rod's cells would reach is rounded too, so it gets room for that, and an answer
// that's on such an edge isn't moved. The given gains are for half the time.
pub inline fn Extremes.centered_range(
  self,
  factors: Factors<n>,
  given: Given<n>,
  largest: [F64; n],
) -> Range<n> {
  require factors.matches(given)

  var low = @low, high = @high
  if @most_gain != [0.0; n] {
    for i, row in factors.rows {
      for k in 0..n {
        // Padding has neither gain nor mass, and its NaN is passed over.
        reached = (given.gains[i][k] / row.mass[k]).mul_add(2.0, given.starts[i][k])
        (low[k], high[k]) = (smaller(reached, low[k]), larger(reached, high[k]))
      }
    }
  }

  for k in 0..n {
    if @is_driven(k) {
      low[k] -= slight_overshoot * larger(low[k].abs(), largest[k])
      high[k] += slight_overshoot * larger(high[k].abs(), largest[k])
    }

    (low[k], high[k]) = with_room_to_flush((low[k], high[k]), smallest)
  }

  Range { low, high }
}

// Whether each centered step was `moved` into its range by more than rounding could explain. That
// adds up along a rod, but smoothly, so undoing it seldom upsets the equations. Where it does, a
// driven rod is left to wide numbers, since its even warming can put every cell on the edge.
pub inline fn Extremes.overshoots(
  self,
  moved: [F64; n],
  largest: [F64; n],
  sizes: [Size; n],
  meets_equations: [Bool; n],
) -> [Bool; n] {
  var all = [false; n]
  for k in 0..n {
    added_up = if meets_equations[k] | @is_driven(k) { rounding * F64(sizes[k]) } else { 0.0 }
    all[k] = moved[k] > largest[k] * larger(added_up, slight_overshoot)
  }

  all
}
