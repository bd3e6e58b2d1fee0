// Solves many tridiagonal linear systems together.

pub module

import ./solver/matrix

pub type Matrix = matrix.Matrix
pub type BadDiagonals = matrix.BadDiagonals
