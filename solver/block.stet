// One group of systems, factored: in lanes where that's safe, and carefully where it isn't.

must only panic explicitly

part proofs/block

import ./answer { Answer, Outcome, Solution }
import ./careful { Careful }
import ./chains { Chains, Cutoffs, Diagonals, FactorRows, Leftover, Scratch, Upcoming }
import ./interleave {
  deinterleave, interleave, is_scaled_from, is_scaled_into, lane_of, one_changes_nothing,
}
import ./lanewise { per_lane }
import ./matrix { Matrix }
import ./plan { Group, fits_a_lane, is_group_of, lane_count }
import ./promise { Check, is_answer_to, is_outcome_of }
import ./rings { Rings }

// As a rod cools, or far from a single hot cell, unknowns fade into the subnormal numbers, whose
// arithmetic is tens of times slower. So the lanes multiply each right side by this power of two,
// which rounds nothing, and flush any unknown that would be subnormal at its true size.
const magnification = F64(2.0).powi(256)
const magnified_smallest = magnification * F64.smallest_normal()

// What the sweeps drop is far below the last digit of any unknown that's kept, even at the lanes'
// worst condition.
const magnified_cutoffs = Cutoffs {
  floor: 1e-28 * magnified_smallest,
  smallest: magnified_smallest,
  least: magnified_smallest,
}

pub type Block = together(Lanes<lane_count>) | alone(Lanes<1>) | careful(Careful)

// The matrices that it was made from, in the order of its lanes.
pub spec fn Block.matrices(self) -> [Matrix] {
  match self {
    :together(lanes) => lanes.matrices
    :alone(lanes) => lanes.matrices
    :careful(careful) => [careful.matrix]
  }
}

pub spec fn is_within(group: Group, count: Int) -> Bool {
  every system in group { system < count }
}

pub spec fn are_members(members: [Matrix], group: Group, matrices: [Matrix]) -> Bool {
  members.size == group.size and every lane, system in group {
    system < matrices.size and identical(members[lane], matrices[system])
  }
}

// Whether a group names a different list for each of these matrices, and one of the right size.
pub spec fn is_seating(group: Group, members: [Matrix], lists: [List<F64>]) -> Bool {
  members.size == group.size and every lane, system in group {
    system < lists.size
      and lists[system].size == members[lane].size()
      and every earlier in 0..lane { group[earlier] != system }
  }
}

pub data Workspace { together: Scratch<lane_count> = Scratch {}, alone: Scratch<1> = Scratch {} }

// Here and below, the lists of the `next` group are only fetched from memory.
pub fn Block.factor(
  matrices: [Matrix],
  group: Group,
  next: Group,
  edit workspace: Workspace,
) -> Block {
  proved require is_group_of(group, matrices), is_within(next, matrices.size)

  claim are_members(result.matrices(), group, matrices)

  first = matrices[group[0]]
  if not fits_a_lane(first) {
    :careful(Careful.factor(first))
  } else if group.size == 1 {
    :alone(Lanes<1>.factor(matrices, group, next, edit workspace.alone))
  } else {
    :together(Lanes<lane_count>.factor(matrices, group, next, edit workspace.together))
  }
}

// Answers each system of the group that the block was made from.
pub fn Block.solve(
  self,
  right_sides: [List<F64>],
  group: Group,
  next: Group,
  next_factors: FactorRows<lane_count>,
  edit workspace: Workspace,
  edit answers: [Answer],
) {
  proved require is_seating(group, @matrices(), right_sides), is_within(next, right_sides.size)
  proved require answers.size == right_sides.size

  claim every lane, system in group {
    is_answer_to(answers[system], @matrices()[lane], right_sides[system])
  }

  claim every other in 0..answers.size {
    group.has(other) or identical(answers[other], (old answers)[other])
  }

  match self {
    :together(lanes) =>
      lanes.solve(right_sides, group, next, next_factors, edit workspace.together, edit answers)
    :alone(lanes) =>
      lanes.solve(right_sides, group, next, [[]; 3], edit workspace.alone, edit answers)
    :careful(careful) => answers[group[0]] = careful.solve(right_sides[group[0]])
  }
}

pub fn Block.solve_in_place(
  self,
  edit values: [List<F64>],
  group: Group,
  next: Group,
  next_factors: FactorRows<lane_count>,
  edit workspace: Workspace,
  edit outcomes: [Outcome],
) {
  proved require is_seating(group, @matrices(), values), is_within(next, values.size)
  proved require outcomes.size == values.size

  claim every lane, system in group {
    is_outcome_of(outcomes[system], values[system], @matrices()[lane], (old values)[system])
  }

  claim every other in 0..values.size {
    group.has(other)
      or (identical(values[other], (old values)[other])
        and identical(outcomes[other], (old outcomes)[other]))
  }

  match self {
    :together(lanes) => lanes.solve_in_place(
      edit values,
      group,
      next,
      next_factors,
      edit workspace.together,
      edit outcomes,
    )
    :alone(lanes) =>
      lanes.solve_in_place(edit values, group, next, [[]; 3], edit workspace.alone, edit outcomes)
    :careful(careful) => {
      answer = careful.solve(values[group[0]])
      outcomes[group[0]] = answer.into_outcome(edit values[group[0]])
    }
  }
}

// Makes a block that's going to be kept take less memory, if it can.
pub fn Block.shrink(edit self) {
  claim identical(@matrices(), (old self).matrices())

  if edit self is :together(lanes) { lanes.shrink() }
  if edit self is :alone(lanes) { lanes.shrink() }
}

// What's worth fetching before this block is solved. One lane needs no such help.
pub fn Block.rows(self) -> FactorRows<lane_count> {
  if self is :together(lanes) { lanes.rows() } else { [[]; 3] }
}

// Only claims read `matrices`, which has the caller's matrix for each lane that's in use.
pub type Lanes<n> {
  matrices: ProofOnly<List<Matrix>>,
  factors: LaneFactors<n>,
  rerouted: List<Rerouted>,
}
  claim 1 <= @matrices.size <= n and @factors.size() == @matrices[0].size()
  claim every lane, matrix in @matrices {
    @factors.holds(lane, matrix) and matrix.size() >= @matrices[@matrices.size - 1].size()
  }
  claim every each in @rerouted {
    each.lane < @matrices.size and identical(each.careful.matrix, @matrices[each.lane])
  }

// The careful factors of a system whose lane isn't sound.
type Rerouted { lane: Size, careful: Careful }

type LaneFactors<n> = open(Chains<n>) | ring(Rings<n>)

spec fn LaneFactors.size(self) -> Int {
  match self {
    :open(chains) => chains.size()
    :ring(rings) => rings.chains.size() + 1
  }
}

// Whether a lane has just this matrix's equations, before any padding.
spec fn LaneFactors.holds(self, lane: Int, matrix: Matrix) -> Bool {
  0 <= lane < n and matrix.size() <= @size() and match self {
    :open(chains) => not matrix.is_ring
      and every i in 0..matrix.size() { identical(chains.row(i, lane), matrix.row(i)) }
    :ring(rings) => matrix.is_ring
      and matrix.size() == rings.size_of(lane)
      and every i in 0..matrix.size() { identical(rings.row(i, lane), matrix.row(i)) }
  }
}

// The system in a lane. Spare lanes repeat the last one, so that no lane is special.
fn seated(group: Group, lane: Size) -> Size { group[min(lane, group.size - 1)] }

inline fn diagonals_of<n>(matrices: [Matrix], group: Group) -> Diagonals<n> {
  var all = Diagonals<n> { lower: [[]; n], diagonal: [[]; n], upper: [[]; n] }
  for lane in 0..n {
    system = seated(group, lane)
    all.lower[lane] = matrices[system].lower[..]
    all.diagonal[lane] = matrices[system].diagonal[..]
    all.upper[lane] = matrices[system].upper[..]
  }

  all
}

inline fn lists_of<n>(lists: [List<F64>], group: Group) -> [[F64]; n] {
  var all: [[F64]; n] = [[]; n]
  for lane in 0..n { all[lane] = lists[seated(group, lane)][..] }
  all
}

fn Lanes.factor(
  matrices: [Matrix],
  group: Group,
  next: Group,
  edit scratch: Scratch<n>,
) -> Lanes<n> {
  proved require is_group_of(group, matrices), is_within(next, matrices.size)
  proved require group.size <= n, fits_a_lane(matrices[group[0]])

  claim are_members(result.matrices, group, matrices)

  spec members = group.map(system => matrices[system])
  (given, upcoming) = (diagonals_of<n>(matrices, group), diagonals_of<n>(matrices, next))
  size = given.diagonal[0].size
  scratch.make_room(size)
  if matrices[group[0]].is_ring {
    (rings, is_sound) = Rings<n>.factor(given, upcoming, edit scratch)
    Lanes {
      matrices: proof_only(members),
      factors: :ring(rings),
      rerouted: reroute(matrices, group, is_sound),
    }
  } else {
    (chains, is_dominant) = Chains<n>.factor(given, upcoming)
    if is_dominant == [true; n] {
      return Lanes { matrices: proof_only(members), factors: :open(chains), rerouted: [] }
    }

    health = chains.health(edit scratch.ratios[..size])
    is_sound: [Bool; n] = per_lane(lane => is_dominant[lane] or health.is_sound[lane])
    Lanes {
      matrices: proof_only(members),
      factors: :open(chains),
      rerouted: reroute(matrices, group, is_sound),
    }
  }
}

fn reroute(matrices: [Matrix], group: Group, is_sound: [Bool]) -> List<Rerouted> {
  proved require is_within(group, matrices.size), group.size <= is_sound.size

  claim every each in result {
    each.lane < group.size and identical(each.careful.matrix, matrices[group[each.lane]])
  }

  var rerouted = List<Rerouted>()
  for lane, system in group {
    if not is_sound[lane] {
      rerouted.push(Rerouted { lane, careful: Careful.factor(matrices[system]) })
    }
  }

  rerouted
}

fn Lanes.solve(
  self,
  right_sides: [List<F64>],
  group: Group,
  next: Group,
  next_factors: FactorRows<n>,
  edit scratch: Scratch<n>,
  edit answers: [Answer],
) {
  proved require is_seating(group, @matrices, right_sides), is_within(next, right_sides.size)
  proved require answers.size == right_sides.size

  claim every lane, system in group {
    is_answer_to(answers[system], @matrices[lane], right_sides[system])
  }

  claim every other in 0..answers.size {
    group.has(other) or identical(answers[other], (old answers)[other])
  }

  // The solutions' memory is reserved first, so that it's in the cache by the time it's written.
  sides = lists_of<n>(right_sides, group)
  var xs = [List<F64>(); n]
  for lane, side in sides { xs[lane].reserve_exact(side.size) }
  upcoming = Upcoming<n> {
    right_sides: lists_of(right_sides, next),
    solutions: per_lane(lane => xs[lane][..]),
    factors: next_factors,
  }

  leftover = @attempt(sides, magnification, magnified_cutoffs, upcoming, edit scratch)

  for lane, side in sides { xs[lane].grow_by(side.size, 0.0) }
  deinterleave(scratch.x[..sides[0].size], 1.0 / magnification, edit xs)
  residuals = at_true_size(leftover.residual)
  prove every k in 0..group.size {
    if @is_settled(leftover, k) { @is_borne_out(k, leftover, xs[k], right_sides[group[k]]) }
  } by {
    a_checked_lane_is_an_answer(self, k, scratch.x, leftover, xs[k], right_sides[group[k]])
  }

  for lane, system in group {
    answers[system] = @answer(lane, leftover, xs[lane].take(), residuals[lane], sides[lane])
  }
}

fn Lanes.solve_in_place(
  self,
  edit values: [List<F64>],
  group: Group,
  next: Group,
  next_factors: FactorRows<n>,
  edit scratch: Scratch<n>,
  edit outcomes: [Outcome],
) {
  proved require is_seating(group, @matrices, values), is_within(next, values.size)
  proved require outcomes.size == values.size

  claim every lane, system in group {
    is_outcome_of(outcomes[system], values[system], @matrices[lane], (old values)[system])
  }

  claim every other in 0..values.size {
    group.has(other)
      or (identical(values[other], (old values)[other])
        and identical(outcomes[other], (old outcomes)[other]))
  }

  following = lists_of<n>(values, next)
  upcoming = Upcoming { right_sides: following, solutions: following, factors: next_factors }
  sides = lists_of<n>(values, group)
  leftover = @attempt(sides, magnification, magnified_cutoffs, upcoming, edit scratch)

  // A lane that isn't settled still needs its right side, so it's given a spare list to fill.
  sizes: [Size; n] = per_lane(lane => values[seated(group, lane)].size)
  var xs = [List<F64>(); n]
  for lane, size in sizes {
    invariant every k in 0..lane { xs[k].size == sizes[k] }
    invariant every k, system in group {
      (k < lane and @is_settled(leftover, k)) or identical(values[system], (old values)[system])
    }

    is_kept = lane < group.size and @is_settled(leftover, lane)
    xs[lane] = if is_kept { values[group[lane]].take() } else { List.filled(size, 0.0) }
  }

  deinterleave(scratch.x[..sizes[0]], 1.0 / magnification, edit xs)
  residuals = at_true_size(leftover.residual)
  prove every k in 0..group.size {
    if @is_settled(leftover, k) { @is_borne_out(k, leftover, xs[k], (old values)[group[k]]) }
  } by {
    a_checked_lane_is_an_answer(self, k, scratch.x, leftover, xs[k], (old values)[group[k]])
  }

  for lane, system in group {
    invariant every k in lane..group.size {
      if @is_settled(leftover, k) {
        @is_borne_out(k, leftover, xs[k], (old values)[group[k]])
      } else {
        identical(values[group[k]], (old values)[group[k]])
      }
    }

    invariant every k in 0..lane {
      is_outcome_of(outcomes[group[k]], values[group[k]], @matrices[k], (old values)[group[k]])
    }

    answer = @answer(lane, leftover, xs[lane].take(), residuals[lane], values[system])
    outcomes[system] = answer.into_outcome(edit values[system])
  }
}

// x and `residual` are the lane's magnified attempt, at their true size. The right side is only
// read if they won't do.
inline fn Lanes.answer(
  self,
  lane: Size,
  leftover: Leftover<n>,
  take x: List<F64>,
  residual: F64,
  right_side: [F64],
) -> Answer {
  if not @is_settled(leftover, lane) { return @solve_again(lane, right_side) }

  :solved(Solution { x, residual, method: :lanes })
}

// A leftover error is subnormal long before its unknowns are, and a multiplication that gives a
// subnormal number takes longer than solving a short system. In a vector, all the lanes share one.
simd fn at_true_size<n>(residuals: [F64; n]) -> [F64; n] {
  claim every k in 0..n { identical(result[k], residuals[k] * (1.0 / magnification)) }

  var all = [0.0; n]
  for k in 0..n { all[k] = residuals[k] * (1.0 / magnification) }
  all
}

// Leaves the unknowns in `scratch.x`, multiplied by `scale`.
fn Lanes.attempt(
  self,
  sides: [[F64]; n],
  scale: F64,
  cutoffs: Cutoffs,
  upcoming: Upcoming<n>,
  edit scratch: Scratch<n>,
) -> Leftover<n> {
  proved require identical(scale, magnification) or identical(scale, 1.0)
  proved require every k in 0..n {
    sides[k].size == @matrices[min(k, @matrices.size - 1)].size()
  }

  claim scratch.has_room(sides[0].size)
  claim every k in 0..n { not (result.largest[k] < 0.0) }
  claim every lane, matrix in @matrices {
    if result.is_small[lane] {
      @check_of(lane, scratch.x, result, scale != 1.0).bounds_errors(matrix, sides[lane])
    }
  }

  scratch.make_room(sides[0].size)
  interleave(sides, scale, 0.0, edit scratch.right_side[..sides[0].size])
  spec wanted = scratch.right_side
  leftover = match @factors {
    :open(chains) => chains.solve(cutoffs, upcoming, edit scratch)
    :ring(rings) => rings.solve(cutoffs, upcoming, edit scratch)
  }

  prove every lane, matrix in @matrices {
    if leftover.is_small[lane] {
      @check_of(lane, scratch.x, leftover, scale != 1.0).bounds_errors(matrix, sides[lane])
    }
  } by {
    a_lane_checks_its_own_system(
      self,
      lane,
      sides[lane],
      scale,
      wanted,
      scratch.x,
      cutoffs.smallest,
      leftover,
    )
  }

  leftover
}

// Whether a lane's magnified attempt is its answer.
inline fn Lanes.is_settled(self, leftover: Leftover<n>, lane: Size) -> Bool {
  require lane < n

  claim if result { leftover.is_small[lane] }

  leftover.is_small[lane] and not @rerouted.any(each => each.lane == lane)
}

fn Lanes.solve_again(self, lane: Size, right_side: [F64]) -> Answer {
  proved require lane < @matrices.size, right_side.size == @matrices[lane].size()

  claim is_answer_to(result, @matrices[lane], right_side)

  if @rerouted.first_where(each => each.lane == lane) is some(rerouted) {
    return rerouted.careful.solve(right_side)
  }

  // The factors were sound, so it's this right side that's troublesome. It may only be too large to
  // magnify. The first attempt finds the largest unknown, so that the second can judge every
  // equation by it.
  matrix = @matrix(lane, right_side.size)
  var scratch = Scratch<1> {}
  alone = Lanes<1>.factor([matrix], [0], [0], edit scratch)
  sides = [right_side]
  upcoming = Upcoming { right_sides: sides, solutions: sides, factors: alone.rows() }
  var cutoffs = Cutoffs {
    floor: 0.0,
    smallest: F64.smallest_normal(),
    least: F64.smallest_normal(),
  }

  cutoffs.least = alone.attempt(sides, 1.0, cutoffs, upcoming, edit scratch).largest[0]
  leftover = alone.attempt(sides, 1.0, cutoffs, upcoming, edit scratch)
  if not leftover.is_small[0] { return Careful.factor(matrix).solve(right_side) }

  :solved(Solution {
    x: lane_of(scratch.x[..right_side.size], 0),
    residual: leftover.residual[0],
    method: :lanes,
  })
}

fn Lanes.matrix(self, lane: Size, size: Size) -> Matrix {
  proved require lane < @matrices.size, size == @matrices[lane].size()

  claim identical(result, @matrices[lane])

  match @factors {
    :open(chains) => chains.matrix(lane, size)
    :ring(rings) => rings.matrix(lane)
  }
}

fn Lanes.rows(self) -> FactorRows<n> {
  match @factors {
    :open(chains) => chains.rows()
    :ring(rings) => rings.chains.rows()
  }
}

fn Lanes.shrink(edit self) {
  claim identical(@matrices, old @matrices)

  if edit @factors is :open(chains) { chains.shrink() }
  if edit @factors is :ring(rings) { rings.shrink() }
}
