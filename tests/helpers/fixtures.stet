// Rods and systems that the scripts in test/ use too. A script can't import a .tests file.

import diffusion { Ends, Rod }
import tridiagonal { Matrix }

pub const insulated = Ends.open(:fed(0.0), :fed(0.0))
pub const cold = Ends.open(:held(0.0), :held(0.0))

// Each cell has a width, a conductivity and a capacity of 1.
pub fn plain_rod(cells: Size, ends: Ends, sources: [F64] = []) -> Rod {
  ones = [1.0].repeat(cells)
  Rod { widths: ones, conductivities: ones, capacities: ones, ends, sources }
}

// A wall whose middle link conducts far better than the rest, behind two unrelated equations in the
// wrong order. Its ends have these links to a temperature of 1.
pub fn swapped_wall(size: Size, middle_link: F64, end_link: F64) -> (Matrix, List<F64>) {
  var links = [1.0].repeat(size + 1), right_side = [0.0].repeat(size)
  (links[0], links[size / 2], links[size]) = (end_link, middle_link, end_link)
  (right_side[0], right_side[size - 1]) = (1.0, 1.0)
  outer = [1.0, 0.0] + links[1..size].map(link => -link)
  diagonal = [0.0, 0.0] + List.filled_by(size, i => links[i] + links[i + 1])
  (Matrix.open(outer, diagonal, outer), [1.0, 1.0] + right_side)
}
