// Solves a mixed batch, spreads heat along a rod and round a ring, and fits a spline.

import diffusion { Rod }
import spline
import tridiagonal { Matrix }

fn mixed_batch() {
  matrices = [
    Matrix.open(lower: [1.0, 1.0], diagonal: [4.0, 4.0, 4.0], upper: [1.0, 1.0]),
    Matrix.ring(lower: [1.0; 4], diagonal: [3.0; 4], upper: [1.0; 4]),
    Matrix.open(lower: [1.0], diagonal: [0.0, 1.0], upper: [1.0]),  // Its first pivot is zero.
    // Its rows add up to zero.
    Matrix.ring(lower: [-1.0; 3], diagonal: [2.0; 3], upper: [-1.0; 3]),
  ]

  right_sides: List<List<F64>> = [
    [6.0, 12.0, 14.0],
    [9.0, 10.0, 15.0, 16.0],
    [2.0, 3.0],
    [1.0, 2.0, 3.0],
  ]
  for system, answer in tridiagonal.solve(matrices, right_sides) {
    match answer {
      :solved(solution) => {
        x = solution.x.map(unknown => unknown.to_fixed(3)).join(" ")
        Console.print("system {system}: {x}, by {solution.method}, off by {solution.residual}")
      }
      :unsolved(reason) => Console.print("system {system}: {reason}")
    }
  }
}

// The rod and the ring have the same cells, and the rod's ends are insulated.
fn spread_heat() {
  cells = 48
  ones = [1.0].repeat(cells)
  ring = Rod { widths: ones, conductivities: ones, capacities: ones, ends: :ring }
  model = diffusion.prepare([Rod { ..ring, ends: :open(:fed(0.0), :fed(0.0)) }, ring], 1.0)

  var heat = List.filled(2, List.filled_by(cells, i => if 2 <= i < 14 { 1.0 } else { 0.0 }))
  Console.print("\nstep  {"rod".pad_end(cells + 4)}ring")
  for step in 0..=40 {
    if step % 8 == 0 {
      Console.print("{"{step}".pad_start(4)}  |{bars(heat[0])}|  |{bars(heat[1])}|")
    }

    for outcome in model.step(edit heat) {
      if outcome is :unsolved(reason) { fail reason }
    }
  }
}

fn curve() {
  // A day's temperatures, read at uneven hours, with 0 standing for the coldest and 1 the warmest.
  day = spline.fit([0.0, 5.0, 9.0, 15.0, 20.0], [0.25, 0.05, 0.4, 0.95, 0.55], :periodic(24.0))
  Console.print(
    "\nThree days from five readings: {bars(List.filled_by(72, hour => day.value(F64(hour))))}"
  )
  noon = day.at(12.0)
  Console.print(
    "At noon it's {noon.value.to_fixed(3)}, and rising by {noon.slope.to_fixed(3)} an hour."
  )
}

// Draws numbers from 0 to 1 as bars.
fn bars(levels: [F64]) -> Text {
  shapes = [" ", "▁", "▂", "▃", "▄", "▅", "▆", "▇", "█"]
  levels.map(level => Text(shapes[(8.0 * level).round().to_int_clamped(0, 8)])).join("")
}

fn main() {
  mixed_batch()
  spread_heat()
  curve()
}
