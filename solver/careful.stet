// The careful solver, which takes one system at a time. It gives one that's dominant in some units
// to `Dominant`, and any other to `Pivoted`.

must only panic explicitly

import ./answer { Answer, Reason }
import ./dominant { Dominant }
import ./matrix { Matrix, are_finite }
import ./pivoted { Pivoted }

pub type Careful { pub readonly matrix: ProofOnly<Matrix>, verdict: Verdict }
  claim identical(verdict_on(@matrix), some(@verdict))
  claim @verdict.fits(@matrix.size())

pub fn Careful.factor(matrix: Matrix) -> Careful {
  claim identical(result.matrix, matrix)

  Careful { matrix: proof_only(matrix), verdict: Verdict.on(matrix) }
}

pub fn Careful.solve(self, right_side: [F64]) -> Answer {
  proved require right_side.size == @matrix.size()

  claim is_careful_answer(result, @matrix, right_side)

  @verdict.solve(right_side)
}

// Whether this is the answer that the careful solver gives to this very system.
pub spec fn is_careful_answer(answer: Answer, matrix: Matrix, right_side: [F64]) -> Bool {
  verdict_on(matrix) is some(verdict)
    and identical(answer_from(verdict, right_side), some(answer))
    and if answer is :solved(solution) {
      solution.x.size == matrix.size() and solution.method == :pivoting
    }
}

// These two are for claims, to which an optional result is none if the call doesn't return.
fn verdict_on(matrix: Matrix) -> Verdict? { Verdict.on(matrix) }

fn answer_from(verdict: Verdict, right_side: [F64]) -> Answer? {
  if verdict.fits(right_side.size) { verdict.solve(right_side) } else { none }
}

// A matrix's factors, or the reason that it has none.
type Verdict = dominant(Dominant) | pivoted(Pivoted) | refused(Reason)

// Whether it can take a right side of this size.
fn Verdict.fits(self, size: Size) -> Bool {
  match self {
    :dominant(dominant) => dominant.matrix.size() == size
    :pivoted(pivoted) => pivoted.matrix.size() == size
    :refused(_) => true
  }
}

fn Verdict.on(matrix: Matrix) -> Verdict {
  claim result.fits(matrix.size())

  if not (are_finite(matrix.lower) and are_finite(matrix.diagonal) and are_finite(matrix.upper)) {
    return :refused(:not_finite)
  }

  if Dominant.factor(matrix) is some(dominant) { return :dominant(dominant) }
  :pivoted(Pivoted.factor(matrix) else return :refused(:singular))
}

fn Verdict.solve(self, right_side: [F64]) -> Answer {
  require @fits(right_side.size)

  claim if result is :solved(solution) {
    solution.x.size == right_side.size and solution.method == :pivoting
  }

  if not are_finite(right_side) { return :unsolved(:not_finite) }

  match self {
    :dominant(dominant) => {
      if dominant.solve(right_side) is some(solution) { return :solved(solution) }

      // Its numbers are extreme. Scaled rows may still cope, or else they give the reason.
      pivoted = Pivoted.factor(dominant.matrix) else return :unsolved(:singular)
      pivoted.solve(right_side)
    }
    :pivoted(pivoted) => pivoted.solve(right_side)
    :refused(reason) => :unsolved(reason)
  }
}
