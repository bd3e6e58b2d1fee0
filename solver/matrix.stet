// The left side of a system, in which each unknown is tied only to its two neighbors.

must only panic explicitly

// Equation i is `lower[i] * x[i - 1] + diagonal[i] * x[i] + upper[i] * x[i + 1]`. In a ring the
// indexes wrap around. An open matrix has zeros in the two places that would wrap.
pub type Matrix {
  pub readonly lower: List<F64>,
  pub readonly diagonal: List<F64>,
  pub readonly upper: List<F64>,
  pub readonly is_ring: Bool,
} where lower.size == diagonal.size and upper.size == diagonal.size

// The sizes of the lower and upper diagonals that were given, and the size that both should have.
pub data BadDiagonals { lower: Size, upper: Size, expected: Size }

BadDiagonals is Shown {
  fn text(self) -> Text {
    "the lower and upper diagonals have {@lower} and {@upper} numbers, and need {@expected} each"
  }
}

// Makes a matrix whose first and last unknowns have one neighbor each. So `lower` and `upper` are
// one shorter than `diagonal`: `lower` starts at the second equation, and `upper` at the first.
pub fn Matrix.open(lower: [F64], take diagonal: List<F64>, upper: [F64]) -> Matrix
    fails BadDiagonals {
  claim succeeds == (lower.size == max(diagonal.size - 1, 0) and upper.size == lower.size)
  claim if succeeds { result.size() == diagonal.size and not result.is_ring }
  claim if succeeds { identical(result.diagonal, diagonal) }
  claim if succeeds and diagonal.size > 0 {
    identical(result.lower, [0.0] + lower) and identical(result.upper, upper + [0.0])
  }

  expected = max(diagonal.size - 1, 0)
  if lower.size != expected or upper.size != expected {
    fail BadDiagonals { lower: lower.size, upper: upper.size, expected }
  }

  // Joining lists with `+` would allocate each of them twice, and leave spare room.
  var lower_rows = List<F64>(), upper_rows = List<F64>()
  if not diagonal.is_empty() {
    lower_rows.reserve_exact(diagonal.size)
    lower_rows.push(0.0)
    lower_rows.extend(lower)
    upper_rows.reserve_exact(diagonal.size)
    upper_rows.extend(upper)
    upper_rows.push(0.0)
  }

  Matrix { lower: lower_rows, diagonal, upper: upper_rows, is_ring: false }
}

// Makes a matrix whose first and last unknowns are neighbors. Each list has a number for every
// equation, so `lower[0]` multiplies the last unknown, and the last of `upper` multiplies the
// first.
pub fn Matrix.ring(take lower: List<F64>, take diagonal: List<F64>, take upper: List<F64>) -> Matrix
    fails BadDiagonals {
  claim succeeds == (lower.size == diagonal.size and upper.size == diagonal.size)
  claim if succeeds { result.size() == diagonal.size and result.is_ring }
  claim if succeeds {
    identical((result.lower, result.diagonal, result.upper), (lower, diagonal, upper))
  }

  if lower.size != diagonal.size or upper.size != diagonal.size {
    fail BadDiagonals { lower: lower.size, upper: upper.size, expected: diagonal.size }
  }

  Matrix { lower, diagonal, upper, is_ring: true }
}

// Takes the fields as they are, so an open matrix's corners have to be zero already.
internal fn Matrix.of_rows(
  take lower: List<F64>,
  take diagonal: List<F64>,
  take upper: List<F64>,
  is_ring: Bool,
) -> Matrix {
  require lower.size == diagonal.size, upper.size == diagonal.size

  Matrix { lower, diagonal, upper, is_ring }
}

// The number of equations, which is also the number of unknowns.
pub fn Matrix.size(self) -> Size { @diagonal.size }

// The coefficients of one equation.
internal data Row { lower: F64, diagonal: F64, upper: F64 }

internal spec fn Matrix.row(self, i: Int) -> Row {
  require 0 <= i < @size()

  Row { lower: @lower[i], diagonal: @diagonal[i], upper: @upper[i] }
}

// Returns the left side of each equation, for these values of the unknowns.
pub fn Matrix.times(self, x: [F64]) -> List<F64> {
  require x.size == @size()

  claim result.size == x.size

  List.filled_by(x.size, i => {
    before = if i > 0 { x[i - 1] } else if @is_ring { x[x.size - 1] } else { 0.0 }
    after = if i + 1 < x.size { x[i + 1] } else if @is_ring { x[0] } else { 0.0 }
    @lower[i] * before + @diagonal[i] * x[i] + @upper[i] * after
  })
}

internal fn are_finite(numbers: [F64]) -> Bool { numbers.all(number => number.is_finite()) }

// As much as `frexp` may return.
internal type Exponent = Int where -1100 <= it <= 1100

// Returns a matrix whose row i has been divided by 2^exponents[i].
internal fn Matrix.scaled_down(self, exponents: [Exponent]) -> Matrix {
  require exponents.size == @size()

  claim result.size() == @size()

  Matrix {
    lower: List.filled_by(@size(), i => @lower[i].ldexp(-exponents[i])),
    diagonal: List.filled_by(@size(), i => @diagonal[i].ldexp(-exponents[i])),
    upper: List.filled_by(@size(), i => @upper[i].ldexp(-exponents[i])),
    is_ring: @is_ring,
  }
}
