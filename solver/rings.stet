// Elimination without row swaps, for n rings at once, one in each lane.
//
// Cutting the first unknown and its equation out of a ring leaves an open chain. The chain's
// unknowns are then `y - spike * first`, where y solves the chain as if `first` were 0, and putting
// that into the first equation gives `first`.

import ./chains { Attempt, Chains, is_tolerable, larger, max_condition, max_growth }
import ./interleave { interleave, per_lane }
import ./matrix { Matrix }

// What was cut out of one ring: the first equation, and what multiplies the first unknown in the
// chain's first and last equations. `end` is the chain's last row, before any padding.
data Cut { lower: F64, diagonal: F64, upper: F64, at_start: F64, at_end: F64, end: Size }

fn Cut.weight(self) -> F64 { @lower.abs() + @diagonal.abs() + @upper.abs() }

// `inverse` is 1 over the first equation's pivot.
pub type Rings<n> { chains: Chains<n>, cuts: [Cut; n], spike: List<[F64; n]>, inverse: [F64; n] }

// Each ring has at least two equations, and the first lane's is the longest. Also returns whether
// each lane is sound.
pub fn Rings.factor(
  lower: [[F64]; n],
  diagonal: [[F64]; n],
  upper: [[F64]; n],
) -> (Rings<n>, [Bool; n]) {
  (chains, health) = Chains<n>.factor(tails(lower), tails(diagonal), tails(upper))
  cuts: [Cut; n] = per_lane(k => Cut {
    lower: lower[k][0],
    diagonal: diagonal[k][0],
    upper: upper[k][0],
    at_start: lower[k][1],
    at_end: upper[k][upper[k].size - 1],
    end: upper[k].size - 2,
  })

  // The spike solves the chain with the first unknown's column as its right side.
  var column = List.filled(diagonal[0].size - 1, [0.0; n]), spike = copy column
  subtract_first_column(edit column, cuts, [-1.0; n])
  tallest = chains.substitute_fading(column, edit spike)

  var inverse = [0.0; n], is_sound = [false; n]
  for k, cut in cuts {
    change = cut.upper * spike[0][k] + cut.lower * spike[cut.end][k]
    inverse[k] = 1.0 / (cut.diagonal - change)

    // This carries the chain's bounds on to the first unknown, and from there back along the spike.
    carried = cut.upper.abs() * health.bounds[0][k] + cut.lower.abs() * health.bounds[cut.end][k]
    bound = (cut.weight() + change.abs() + carried) * inverse[k].abs()
    condition = health.condition[k] + bound * max(tallest[k], 1.0)
    is_sound[k] = health.is_sound[k] and tallest[k] <= max_growth and condition <= max_condition
  }

  (Rings { chains, cuts, spike, inverse }, is_sound)
}

fn tails<n>(lists: [[F64]; n]) -> [[F64]; n] { per_lane(k => lists[k][1..]) }

// Takes a multiple of the first unknown's column from the chain's rows.
fn subtract_first_column<n>(edit rows: [[F64; n]], cuts: [Cut; n], multiples: [F64; n]) {
  for k, cut in cuts {
    rows[0][k] -= cut.at_start * multiples[k]
    rows[cut.end][k] -= cut.at_end * multiples[k]
  }
}

pub fn Rings.solve(self, right_sides: [[F64]; n]) -> Attempt<n> {
  var right_side = interleave(right_sides, @spike.size + 1, 0.0)
  var x = List.filled(right_side.size, [0.0; n])
  _ = @chains.substitute(right_side[1..], edit x[1..])

  var first = [0.0; n]
  for k, cut in @cuts {
    neighbors = (cut.upper * @inverse[k]) * x[1][k] + (cut.lower * @inverse[k]) * x[cut.end + 1][k]
    first[k] = right_side[0][k] * @inverse[k] - neighbors
  }

  x[0] = first
  largest = subtract_spike(edit x[1..], @spike, first)

  // With the first unknown moved to the right side, the chain can check its own equations.
  subtract_first_column(edit right_side[1..], @cuts, first)
  var leftover = @chains.leftover(right_side[1..], x[1..], largest)
  for k, cut in @cuts {
    left_side = cut.lower * x[cut.end + 1][k] + cut.diagonal * first[k] + cut.upper * x[1][k]
    error = (right_side[0][k] - left_side).abs()
    leftover.residual[k] = larger(error, leftover.residual[k])
    if not is_tolerable(error, cut.weight(), largest[k]) { leftover.is_small[k] = false }
  }

  Attempt { x, leftover }
}

// Returns the magnitude of each lane's largest unknown, counting the first.
simd fn subtract_spike<n>(edit x: [[F64; n]], spike: [[F64; n]], first: [F64; n]) -> [F64; n] {
  require x.size == spike.size

  var largest = [0.0; n]
  for k in 0..n { largest[k] = first[k].abs() }
  for i in 0..x.size {
    var row = x[i]
    for k in 0..n {
      row[k] -= spike[i][k] * first[k]
      largest[k] = larger(row[k].abs(), largest[k])
    }

    x[i] = row
  }

  largest
}

// Returns the matrix that's in a lane.
pub fn Rings.matrix(self, lane: Size) -> Matrix {
  cut = @cuts[lane]
  chain = @chains.matrix(lane, cut.end + 1)
  Matrix.of_rows(
    [cut.lower, cut.at_start] + chain.lower[1..],
    [cut.diagonal] + chain.diagonal,
    [cut.upper] + chain.upper[..cut.end] + [cut.at_end],
    is_ring: true,
  )
}
