// Why a lane that passed its check has an answer to the caller's system.

part of block

// Whether x, with the residual of a lane's magnified attempt, is an answer to that lane's system.
spec fn Lanes.is_borne_out(
  self,
  lane: Int,
  leftover: Leftover<n>,
  x: List<F64>,
  right_side: [F64],
) -> Bool {
  require 0 <= lane < @matrices.size

  residual = leftover.residual[lane] * (1.0 / magnification)
  x.size == @matrices[lane].size()
    and is_answer_to(:solved(Solution { x, residual, method: :lanes }), @matrices[lane], right_side)
}

// What an attempt put into a lane's equations, if it left these rows.
spec fn Lanes.check_of(
  self,
  lane: Int,
  rows: [[F64; n]],
  leftover: Leftover<n>,
  is_magnified: Bool,
) -> Check {
  require 0 <= lane < @matrices.size, @factors.size() <= rows.size

  size = @matrices[lane].size()
  beyond = if size < @factors.size() {
    rows[size][lane]
  } else if @factors is :ring(_) {
    rows[0][lane]
  } else {
    0.0
  }

  Check {
    is_magnified,
    x: rows[..size].map(row => row[lane]),
    beyond,
    residual: leftover.residual[lane],
  }
}

proof fn a_checked_lane_is_an_answer<n>(
  lanes: Lanes<n>,
  lane: Int,
  rows: [[F64; n]],
  leftover: Leftover<n>,
  x: List<F64>,
  side: [F64],
) {
  require 0 <= lane < lanes.matrices.size,
    x.size == lanes.matrices[lane].size(),
    lanes.factors.size() <= rows.size
  require lanes.check_of(lane, rows, leftover, true).bounds_errors(lanes.matrices[lane], side)
  require is_scaled_from(x, 1.0 / magnification, rows, lane)

  claim lanes.is_borne_out(lane, leftover, x, side)

  solution = Solution {
    x,
    residual: leftover.residual[lane] * (1.0 / magnification),
    method: :lanes,
  }

  prove lanes.check_of(lane, rows, leftover, true).bears_out(solution, lanes.matrices[lane], side)
}

proof fn a_lane_checks_its_own_system<n>(
  lanes: Lanes<n>,
  lane: Int,
  side: [F64],
  scale: F64,
  wanted: [[F64; n]],
  x: [[F64; n]],
  smallest: F64,
  leftover: Leftover<n>,
) {
  require 0 <= lane < lanes.matrices.size,
    side.size == lanes.matrices[lane].size(),
    lanes.factors.size() <= x.size
  require identical(scale, magnification) or identical(scale, 1.0)
  require is_scaled_into(side, scale, wanted, lane)
  require every i in 0..side.size {
    (residual, largest) = (leftover.residual[lane], leftover.largest[lane])
    match lanes.factors {
      :open(chains) => chains.is_met_at(i, lane, wanted, 0.0, x, smallest, residual, largest)
      :ring(rings) => rings.is_met_at(i, lane, wanted, x, smallest, residual, largest)
    }
  }

  claim lanes.check_of(lane, x, leftover, scale != 1.0).bounds_errors(lanes.matrices[lane], side)

  check = lanes.check_of(lane, x, leftover, scale != 1.0)
  prove every i in 0..side.size {
    identical(wanted[i][lane], if scale != 1.0 { magnification * side[i] } else { side[i] })
  } by {
    one_changes_nothing(side[i])
  }

  prove every i in 0..side.size {
    (wanted[i][lane] - check.left_side_at(lanes.matrices[lane], i)).abs() <= check.residual
  } by {
    cases lanes.factors
  }
}
