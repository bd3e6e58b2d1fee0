// The numbers that the lanes step n rods with, one in each lane.

must only panic explicitly

// As in block.stet, the lanes work at a larger size to stay clear of subnormal numbers. Here that
// has to leave room for multiplying by a mass too.
pub const magnification = F64(2.0).powi(512)
pub const smallest = magnification * F64.smallest_normal()

// Products of numbers in this range are far from overflowing, or from losing digits.
pub const min_ordinary = 1e-30
const max_ordinary = 1e30

pub fn is_ordinary(number: F64) -> Bool { min_ordinary <= number <= max_ordinary }

// At most this share of an amount is rounding, by the time that it's checked.
pub const rounding = 4.0 * F64.epsilon()

// One cell of each rod. `link` leads to the next cell or the last end, and `inverse` is 1 over the
// pivot. Of the heat that reaches the cell from there on, it hands the share `back` toward the
// first end.
//
// A row with no inverse just takes the temperature that follows it. That's so for a ring's last
// cell, which is worked out beforehand, and for padding, which has no mass either.
pub data CellFactors<n> { mass: [F64; n], link: [F64; n], inverse: [F64; n], back: [F64; n] }

// A rod that's by itself is never padded.
pub inline fn CellFactors.is_padding(self, lane: Size) -> Bool {
  require lane < n

  n > 1 and @mass[lane] == 0.0
}

// Of the heat that reaches a cell from before it, it hands this share toward the last end.
pub inline fn CellFactors.onward(self, lane: Size) -> F64 {
  require lane < n

  if @inverse[lane] == 0.0 { 1.0 } else { @link[lane] * @inverse[lane] }
}

// A ring's `first_link` is its seam, and its `uptake` is the heat that it takes to warm its last
// cell by a degree, with what the others draw from that. An open rod has no uptake.
pub data Factors<n> {
  rows: List<CellFactors<n>>,
  first_link: [F64; n],
  last_link: [F64; n],
  uptake: [F64; n],
}

pub inline fn Factors.is_ring(self, lane: Size) -> Bool {
  require lane < n

  @uptake[lane] != 0.0
}

// A number for each end of each rod.
pub data Pair<n> { first: [F64; n], last: [F64; n] }

pub inline fn Pair.scaled(self, scale: F64) -> Pair<n> {
  var pair = self
  for k in 0..n {
    (pair.first[k], pair.last[k]) = (scale * @first[k], scale * @last[k])
  }

  pair
}

// What one step starts from, with a row of `starts` and `gains` for each row of the factors.
// `outside` has 0 for an end with no outside temperature, and `fed` is the heat that each end is
// fed, which `gains` includes. All but `fed` are magnified. For a centered step, the factors and
// gains are for half the time, and `fed` is for all of it.
pub data Given<n> {
  sizes: [Size; n],
  starts: [[F64; n]],
  gains: [[F64; n]],
  outside: Pair<n>,
  fed: Pair<n>,
}

// Whether the step has a start and a gain for each row.
pub inline fn Factors.matches(self, given: Given<n>) -> Bool {
  @rows.size >= 1 and given.starts.size == @rows.size and given.gains.size == @rows.size
}
