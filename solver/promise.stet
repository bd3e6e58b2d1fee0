// What the claims mean by an answer to a system.

import ./answer { Answer, Outcome, Solution }
import ./careful { is_careful_answer }
import ./errors { fused_left_side, left_side }
import ./matrix { Matrix }

pub spec fn are_sides_for(right_sides: [List<F64>], matrices: [Matrix]) -> Bool {
  right_sides.size == matrices.size
    and every i, matrix in matrices { right_sides[i].size == matrix.size() }
}

// Whether each system has its own answer, in its own place.
pub spec fn are_answers_to(
  answers: [Answer],
  matrices: [Matrix],
  right_sides: [List<F64>],
) -> Bool {
  answers.size == matrices.size
    and right_sides.size == matrices.size
    and every i in 0..matrices.size { is_answer_to(answers[i], matrices[i], right_sides[i]) }
}

// A solution from the lanes has been put back into this system's equations. Any other answer, such
// as `:singular`, is the careful solver's for this system.
pub spec fn is_answer_to(answer: Answer, matrix: Matrix, right_side: [F64]) -> Bool {
  opaque

  claim if result and answer is :solved(solution) { solution.x.size == matrix.size() }

  if answer is :solved(solution) and solution.method == :lanes {
    any check: Check { check.bears_out(solution, matrix, right_side) }
  } else {
    is_careful_answer(answer, matrix, right_side)
  }
}

// The same for a system that was solved in place, and left these `values`.
pub spec fn is_outcome_of(
  outcome: Outcome,
  values: List<F64>,
  matrix: Matrix,
  right_side: [F64],
) -> Bool {
  opaque

  claim if result { values.size == matrix.size() }
  claim if result and outcome is :unsolved(_) { identical(values, right_side) }

  values.size == matrix.size() and match outcome {
    :solved(residual, method) =>
      is_answer_to(:solved(Solution { x: values, residual, method }), matrix, right_side)
    :unsolved(reason) =>
      is_answer_to(:unsolved(reason), matrix, right_side) and identical(values, right_side)
  }
}

// The lanes usually work on a right side that's been multiplied by this.
const magnification = F64(2.0).powi(256)

// The numbers that a lane put into its equations, and the largest error that it found. `beyond` is
// the last unknown's other neighbor, which an open matrix multiplies by 0.
// A check also has to meet the tolerance, but these claims leave that out.
pub data Check { is_magnified: Bool, x: List<F64>, beyond: F64, residual: F64 }

pub spec fn Check.bears_out(self, solution: Solution, matrix: Matrix, right_side: [F64]) -> Bool {
  solution.x.size == @x.size
    and (every i in 0..@x.size { identical(solution.x[i], @true_size(@x[i])) })
    and identical(solution.residual, @true_size(@residual))
    and @bounds_errors(matrix, right_side)
}

spec fn Check.true_size(self, number: F64) -> F64 {
  if @is_magnified { (1.0 / magnification) * number } else { number }
}

// Whether no equation's two sides differ by more than `residual`, and neither is NaN.
pub spec fn Check.bounds_errors(self, matrix: Matrix, right_side: [F64]) -> Bool {
  @x.size == matrix.size()
    and right_side.size == @x.size
    and (if matrix.is_ring { @x.size > 0 and @beyond == @x[0] })
    and every i in 0..@x.size {
      wanted = if @is_magnified { magnification * right_side[i] } else { right_side[i] }
      (wanted - @left_side_at(matrix, i)).abs() <= @residual
    }
}

pub spec fn Check.left_side_at(self, matrix: Matrix, i: Int) -> F64 {
  require 0 <= i < @x.size, @x.size == matrix.size()

  after = if i + 1 < @x.size { @x[i + 1] } else { @beyond }
  if i == 0 and matrix.is_ring {
    return left_side(matrix.row(0), @x[@x.size - 1], @x[0], after)
  }

  fused_left_side(matrix.row(i), if i > 0 { @x[i - 1] } else { 0.0 }, @x[i], after)
}
