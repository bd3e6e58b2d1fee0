// Solves many tridiagonal linear systems together.

pub module

must only panic explicitly

import parallel
import ./solver/answer
import ./solver/matrix
import ./solver/part { Part }
import ./solver/plan { is_cut_of }
import ./solver/promise { are_answers_to, is_answer_to, is_outcome_of }

pub type Matrix = matrix.Matrix
pub type BadDiagonals = matrix.BadDiagonals
pub type Answer = answer.Answer
pub type Solution = answer.Solution
pub type Outcome = answer.Outcome
pub type Method = answer.Method
pub type Reason = answer.Reason

// In a solution, the two sides of each equation differ by at most this much, times the sum of the
// magnitudes of that equation's coefficients, times the magnitude of the largest unknown. They
// may also differ by what they lost when an unknown under 2.3e-308 came back as 0.
pub const tolerance = answer.tolerance

// The right sides don't match the matrices, in number or in one system's size.
pub type Mismatch =
  | count(matrices: Size, right_sides: Size)
  | size(system: Size, matrix: Size, right_side: Size)

Mismatch is Shown {
  fn text(self) -> Text {
    match self {
      :count(matrices, right_sides) => "there are {matrices} matrices and {right_sides} right sides"
      :size(system, matrix, right_side) =>
        "system {system} has {matrix} equations, and {right_side} numbers on its right side"
    }
  }
}

// Solves `matrices[i] x = right_sides[i]` for each i, and returns the answers in that order.
pub fn solve(matrices: [Matrix], right_sides: [List<F64>]) -> List<Answer> fails Mismatch {
  claim succeeds
    == (right_sides.size == matrices.size
      and every i in 0..matrices.size { right_sides[i].size == matrices[i].size() })
  claim if succeeds { result.size == matrices.size }
  claim if succeeds { are_answers_to(result, matrices, right_sides) }
  claim if succeeds {
    every i, each in result {
      if each is :solved(solution) { solution.x.size == right_sides[i].size }
    }
  }

  sizes = matrices.map(each => each.size())
  check_sizes(sizes, right_sides)
  bounds = plan.part_bounds(sizes)
  var answers = blank_answers(sizes.size)

  // allow(slow-guard): it checks one bound for each part
  parallel.parts(edit answers, bounds, (k, edit own) => {
    (start, end) = (bounds[k], bounds[k + 1])
    part.solve_afresh(matrices[start..end], right_sides[start..end], edit own)
  })

  answers
}

// A batch of matrices with their factors. It has its own copy of all that it needs. Only claims can
// read `matrices`, which takes no memory.
pub type Factors {
  pub readonly sizes: List<Size>,
  pub readonly matrices: ProofOnly<List<Matrix>>,
  bounds: List<Int>,
  parts: List<Part>,
} where bounds.size == parts.size + 1
  claim @sizes.size == @matrices.size and every i, each in @matrices { @sizes[i] == each.size() }
  claim is_cut_of(@bounds, @sizes.size)
  claim every k, each in @parts {
    identical(each.matrices, @matrices[@bounds[k]..@bounds[k + 1]])
  }

// Does the part of `solve` that doesn't depend on the right sides. A matrix that can't be solved is
// kept too, and each answer for it gives the reason.
pub fn factor(matrices: [Matrix]) -> Factors {
  claim identical(result.matrices, matrices)
  claim result.sizes.size == matrices.size
  claim every i, each in matrices { result.sizes[i] == each.size() }

  sizes = matrices.map(each => each.size())
  bounds = plan.part_bounds(sizes)
  parts = parallel.filled_by(bounds.size - 1, k => Part.factor(matrices[bounds[k]..bounds[k + 1]]))
  Factors { sizes, matrices: proof_only(matrices), bounds, parts }
}

// Gives the answers that `solve` would for the matrices that were factored.
pub fn Factors.solve(self, right_sides: [List<F64>]) -> List<Answer> fails Mismatch {
  claim succeeds
    == (right_sides.size == @sizes.size
      and every i in 0..@sizes.size { right_sides[i].size == @sizes[i] })
  claim if succeeds { result.size == @sizes.size }
  claim if succeeds { are_answers_to(result, @matrices, right_sides) }
  claim if succeeds {
    every i, each in result {
      if each is :solved(solution) { solution.x.size == right_sides[i].size }
    }
  }

  check_sizes(@sizes, right_sides)
  var answers = blank_answers(@sizes.size)

  // allow(slow-guard): it checks one bound for each part
  parallel.parts(edit answers, @bounds, (k, edit own) => {
    invariant every i in 0..@bounds[k] { is_answer_to(answers[i], @matrices[i], right_sides[i]) }

    @parts[k].solve(right_sides[@bounds[k]..@bounds[k + 1]], edit own)
  })

  answers
}

// The same, but writes each solution over its right side, as a model that steps through time needs.
// That saves making and copying a list for each system. An unsolved system keeps its right side.
pub fn Factors.solve_in_place(self, edit values: [List<F64>]) -> List<Outcome> fails Mismatch {
  claim succeeds
    == ((old values).size == @sizes.size
      and every i in 0..@sizes.size { (old values)[i].size == @sizes[i] })
  claim if succeeds { result.size == @sizes.size }
  claim if succeeds {
    every i, each in result {
      is_outcome_of(each, values[i], @matrices[i], (old values)[i])
    }
  }

  // No list changes its length, and only a solution replaces a right side.
  claim every i in 0..values.size { values[i].size == (old values)[i].size }
  claim if succeeds {
    every i, each in result {
      if each is :unsolved(_) { identical(values[i], (old values)[i]) }
    }
  }

  claim if fails { identical(values, old values) }

  check_sizes(@sizes, values)

  // allow(slow-guard): it checks one bound for each part
  by_part = parallel.map_parts(edit values, @bounds, (k, edit own) => {
    invariant every i in @bounds[k]..values.size { identical(values[i], (old values)[i]) }

    prove identical(own, (old values)[@bounds[k]..@bounds[k + 1]])
    @parts[k].solve_in_place(edit own)
  })

  prove every k, own in by_part {
    every i in @bounds[k]..@bounds[k + 1] {
      is_outcome_of(own[i - @bounds[k]], values[i], @matrices[i], (old values)[i])
    }
  }

  var outcomes = List.filled(@sizes.size, Outcome.unsolved(:singular))
  for k, own in by_part { outcomes[@bounds[k]..@bounds[k + 1]].copy_from(own) }

  outcomes
}

// The claims above show that each of these is overwritten.
fn blank_answers(count: Size) -> List<Answer> { List.filled(count, Answer.unsolved(:singular)) }

fn check_sizes(sizes: [Size], right_sides: [List<F64>]) fails Mismatch {
  claim succeeds
    == (right_sides.size == sizes.size
      and every i in 0..sizes.size { right_sides[i].size == sizes[i] })

  if sizes.size != right_sides.size { fail :count(sizes.size, right_sides.size) }
  for system, size in sizes {
    if right_sides[system].size != size { fail :size(system, size, right_sides[system].size) }
  }
}
