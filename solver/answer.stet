// What a caller gets for each system.

import ./matrix { Matrix }

// In a solution, the two sides of each equation differ by at most this much, times the sum of the
// magnitudes of that equation's coefficients, times the magnitude of the largest unknown. They
// may also differ by what they lost when an unknown under 2.3e-308 came back as 0.
pub const tolerance = 1e-13

// Arithmetic on subnormal numbers is tens of times slower, and a model that's stepped through time
// would get stuck at them. So an unknown under `smallest`, at its true size the smallest normal
// number, comes back as 0.
internal inline fn flushed(unknown: F64, smallest: F64) -> F64 {
  if unknown.abs() < smallest { 0.0 } else { unknown }
}

pub type Answer = solved(Solution) | unsolved(Reason)

// `residual` is the leftover error: the most by which the two sides of any equation differ.
pub data Solution { x: List<F64>, residual: F64, method: Method }

// An answer without its unknowns, for a system that was solved in place.
pub type Outcome = solved(residual: F64, method: Method) | unsolved(Reason)

// Whether a solution came from the fast elimination, or from the careful solver, which swaps rows
// where a system needs that.
pub type Method = lanes | pivoting

// - `singular`: the matrix is singular, or so nearly that an answer could have no correct digit.
// - `not_finite`: the matrix or the right side holds a NaN or an infinity.
// - `overflow`: the solution is too large to work out in an F64.
pub type Reason = singular | not_finite | overflow

Reason is Shown {
  fn text(self) -> Text {
    match self {
      :singular => "the matrix is singular"
      :not_finite => "the system holds a NaN or an infinity"
      :overflow => "the solution is too large"
    }
  }
}

// How both careful solvers end. It flushes the unknowns, and measures the leftover error of the
// numbers that the caller gets, in the caller's units. `error_if_overflowed` stands in for an
// equation whose terms don't fit in those. Returns none if the leftover error doesn't either.
internal inline fn careful_solution(
  matrix: Matrix,
  right_side: [F64],
  take unknowns: List<F64>,
  error_if_overflowed: fn(Size) -> F64,
) -> Solution? {
  require right_side.size == matrix.size(), unknowns.size == matrix.size()

  claim if result is some(solution) {
    solution.x.size == right_side.size and solution.method == :pivoting
  }

  var x = unknowns, residual = 0.0
  for edit unknown in x { unknown = flushed(unknown, F64.smallest_normal()) }
  for i, left_side in matrix.times(x) {
    error = right_side[i] - left_side
    residual = max(residual, (if error.is_finite() { error } else { error_if_overflowed(i) }).abs())
  }

  if residual.is_finite() { Solution { x, residual, method: :pivoting } } else { none }
}

// Returns the solution, for a caller to whom an unsolved system is a failure.
pub fn Answer.solution(self) -> read Solution fails Reason {
  match self {
    :solved(solution) => solution
    :unsolved(reason) => fail reason
  }
}

// Moves a solution's unknowns into `values`, which an unsolved system leaves alone.
internal fn Answer.into_outcome(take self, edit values: List<F64>) -> Outcome {
  match take self {
    :solved(solution) => {
      values = take solution.x
      :solved(solution.residual, solution.method)
    }
    :unsolved(reason) => :unsolved(reason)
  }
}
