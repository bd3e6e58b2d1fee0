// The careful solver, which takes one system at a time. It gives one that's dominant in some units
// to `Dominant`, and any other to `Pivoted`.

must only panic explicitly

import ./answer { Answer, Reason }
import ./dominant { Dominant }
import ./matrix { Matrix, are_finite }
import ./pivoted { Pivoted }

pub type Careful { pub readonly matrix: ProofOnly<Matrix>, choice: Choice }
  claim identical(choice_for(@matrix), some(@choice))
  claim @choice.fits(@matrix.size())

pub fn Careful.factor(matrix: Matrix) -> Careful {
  claim identical(result.matrix, matrix)

  Careful { matrix: proof_only(matrix), choice: Choice.of(matrix) }
}

pub fn Careful.solve(self, right_side: [F64]) -> Answer {
  proved require right_side.size == @matrix.size()

  claim is_careful_answer(result, @matrix, right_side)

  @choice.solve(right_side)
}

// Whether this is the answer that the careful solver gives to this very system.
pub spec fn is_careful_answer(answer: Answer, matrix: Matrix, right_side: [F64]) -> Bool {
  choice_for(matrix) is some(choice)
    and identical(answer_from(choice, right_side), some(answer))
    and if answer is :solved(solution) {
      solution.x.size == matrix.size() and solution.method == :pivoting
    }
}

// These two are for claims, to which an optional result is none if the call doesn't return.
fn choice_for(matrix: Matrix) -> Choice? { Choice.of(matrix) }

fn answer_from(choice: Choice, right_side: [F64]) -> Answer? {
  if choice.fits(right_side.size) { choice.solve(right_side) } else { none }
}

// The solver that a matrix gets, with its factors, or the reason that it gets none.
type Choice = dominant(Dominant) | pivoted(Pivoted) | refused(Reason)

// Whether it can take a right side of this size.
fn Choice.fits(self, size: Size) -> Bool {
  match self {
    :dominant(dominant) => dominant.matrix.size() == size
    :pivoted(pivoted) => pivoted.matrix.size() == size
    :refused(_) => true
  }
}

fn Choice.of(matrix: Matrix) -> Choice {
  claim result.fits(matrix.size())

  if not (are_finite(matrix.lower) and are_finite(matrix.diagonal) and are_finite(matrix.upper)) {
    return :refused(:not_finite)
  }

  if Dominant.factor(matrix) is some(dominant) { return :dominant(dominant) }
  :pivoted(Pivoted.factor(matrix) else return :refused(:singular))
}

fn Choice.solve(self, right_side: [F64]) -> Answer {
  require @fits(right_side.size)

  claim if result is :solved(solution) {
    solution.x.size == right_side.size and solution.method == :pivoting
  }

  if not are_finite(right_side) { return :unsolved(:not_finite) }

  match self {
    :dominant(dominant) => {
      if dominant.solve(right_side) is some(solution) { return :solved(solution) }

      // Its numbers are extreme. Scaled rows may still cope, or else they give the reason.
      pivoted = Pivoted.factor(dominant.matrix) else return :unsolved(:singular)
      pivoted.solve(right_side)
    }
    :pivoted(pivoted) => pivoted.solve(right_side)
    :refused(reason) => :unsolved(reason)
  }
}
