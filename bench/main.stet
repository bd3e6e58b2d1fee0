// Times the package beside the textbook loop, which takes one system at a time and checks nothing.

import random
import tridiagonal { Matrix }
import extra/timing

table Load    | count: Size | shortest: Size | longest: Size | is_ring: Bool | diagonal: F64 {
  few         | 8           | 16             | 16            | false         | 4.0
  cached      | 200         | 8              | 256           | false         | 4.0
  short       | 10_000      | 4              | 16            | false         | 4.0
  mixed       | 10_000      | 8              | 256           | false         | 4.0
  rings       | 10_000      | 8              | 256           | true          | 4.0
  long        | 1000        | 1000           | 4000          | false         | 4.0
  lone        | 1           | 1_000_000      | 1_000_000     | false         | 4.0
  troublesome | 1000        | 8              | 256           | false         | 0.0
}

fn numbers(edit rng: random.Rng, size: Size, middle: F64) -> List<F64> {
  List.filled_by(size, _ => middle + rng.float() - 0.5)
}

fn matrix_for(edit rng: random.Rng, load: Load) -> Matrix {
  size = load.shortest + rng.below(load.longest - load.shortest + 1)
  links = if load.is_ring { size } else { size - 1 }
  (lower, upper) = (numbers(edit rng, links, -1.0), numbers(edit rng, links, -1.0))
  diagonal = numbers(edit rng, size, load.diagonal)
  if load.is_ring {
    Matrix.ring(lower, diagonal, upper)
  } else {
    Matrix.open(lower, diagonal, upper)
  }
}

// The Thomas algorithm. It ignores a ring's corners, so for rings it does about half the job.
fn textbook(matrix: Matrix, right_side: [F64], edit ratios: [F64]) -> List<F64> {
  var x = copy right_side, ratio = 0.0, last = 0.0
  for i in 0..x.size {
    inverse = 1.0 / (matrix.diagonal[i] - matrix.lower[i] * ratio)
    ratio = matrix.upper[i] * inverse
    last = (x[i] - matrix.lower[i] * last) * inverse
    (ratios[i], x[i]) = (ratio, last)
  }

  for i in reverse 0..x.size - 1 {
    last = x[i] - ratios[i] * last
    x[i] = last
  }

  x
}

fn main() {
  Console.print("Nanoseconds for each unknown:")
  print_row("systems", ["textbook", "solve", "reuse"])
  for load in Load.all {
    var rng = random.new(1), ratios = List.filled(load.longest, 0.0)
    matrices = List.filled_by(load.count, _ => matrix_for(edit rng, load))
    right_sides = timing.inputs([matrices.map(matrix => numbers(edit rng, matrix.size(), 0.0))])
    factors = tridiagonal.factor(matrices)

    report = timing.run(timing.Options { rounds: 10 }, (edit bench) => {
      bench.time("textbook", right_sides, sides => {
        List.filled_by(sides.size, i => textbook(matrices[i], sides[i], edit ratios))
      })

      bench.time("solve", right_sides, sides => tridiagonal.solve(matrices, sides))
      bench.time("reuse", right_sides, sides => factors.solve(sides))
    })

    unknowns = F64(matrices.sum(matrix => Int(matrix.size())))
    name = "{load.name}: {load.count} of {load.shortest} to {load.longest}"
    print_row(name, report.cases.map(case => (case.median() / unknowns).to_fixed(1)))
  }
}

fn print_row(name: Str, cells: [Text]) {
  Console.print(name.pad_end(32) + cells.map(cell => cell.pad_start(10)).join(""))
}
