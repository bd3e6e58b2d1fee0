# tridiagonal
A Stet package that solves many tridiagonal linear systems together, and fits cubic splines with them. The systems may have any lengths, and any of them may wrap around into a ring. They're grouped by length and solved eight at a time, one in each SIMD lane, on all cores. A system with a dangerously small pivot is solved again with row swaps, or reported as singular.

Add it to your project with `stet add PATH/TO/THIS/FOLDER numerics/tridiagonal`. It needs no permissions.

```stet
import numerics/tridiagonal { Matrix }
import numerics/tridiagonal/spline

fn main() {
  // 4x + y = 6, x + 4y + z = 12, y + 4z = 14
  rod = Matrix.open(lower: [1.0, 1.0], diagonal: [4.0, 4.0, 4.0], upper: [1.0, 1.0])
  ring = Matrix.ring(lower: [1.0; 4], diagonal: [3.0; 4], upper: [1.0; 4])

  for answer in tridiagonal.solve([rod, ring], [[6.0, 12.0, 14.0], [9.0, 10.0, 15.0, 16.0]]) {
    match answer {
      :solved(solution) => Console.print("{solution.x}, off by {solution.residual}")
      :unsolved(reason) => Console.print("{reason}")
    }
  }

  // Factor once, and solve for as many right sides as you like.
  factors = tridiagonal.factor([rod])
  answers = factors.solve([[5.0, 6.0, 5.0]])
  Console.print("{answers[0].solution().x}")

  arch = spline.fit([0.0, 1.0, 2.0], [0.0, 1.0, 0.0])
  Console.print("{arch.value(0.5)}")
}
```

demo/main.stet goes further, with a mixed batch, heat diffusion and a periodic spline. Build it with `stet build demo/main.stet -o tmp/demo`, and run tmp/demo.

## Systems
Equation i is `lower * x[i - 1] + diagonal * x[i] + upper * x[i + 1] = right_side[i]`.

| Call | What it does |
|-|-|
| `Matrix.open(lower, diagonal, upper)` | A matrix with two ends. `lower` and `upper` have n - 1 numbers, and `lower` starts at the second equation. |
| `Matrix.ring(lower, diagonal, upper)` | A matrix that wraps around. Each list has n numbers, one for each equation, so `lower[0]` multiplies the last unknown, and the last of `upper` multiplies the first. |
| `matrix.times(x)` | The left side of each equation. |
| `solve(matrices, right_sides)` | An answer for each system, in your order. It fails only if the sizes don't match. |
| `factor(matrices)`, `factors.solve(right_sides)` | The same in two steps, for matrices that are used more than once. |
| `factors.solve_in_place(edit values)` | Writes each solution over its right side, and returns `:solved(residual, method)` or `:unsolved(reason)` for each system. An unsolved one keeps its right side. This is the fastest way to step a model through time. |
| `answer.solution()` | The solution, or a failure that gives the reason. |

A matrix keeps the `diagonal` that it's given, and a ring keeps all three lists, with any spare room in them. They're only copied if you go on using them.

A solution has the unknowns `x`, the `method` that found them (`:lanes` or `:pivoting`), and the leftover error `residual`, which is the most by which the two sides of any equation differ. A system with no solution is `:singular`, `:not_finite` (it holds a NaN or an infinity) or `:overflow`, and doesn't affect the others.

Each equation holds to within `tolerance` (1e-13), times the sum of its coefficients' magnitudes, times the largest unknown's. As with any solver, the error in `x` itself can be larger by the matrix's condition number. From about 1e15 on, that could leave no correct digit, and the matrix counts as singular.

## Splines
| Call | What it does |
|-|-|
| `spline.fit(xs, ys, ends)` | A spline through two or more points, in order of increasing x. `ends` is `:natural` (the default), `:clamped(first_slope, last_slope)` or `:periodic(period)`. Don't repeat a periodic curve's first point at its end. |
| `spline.fit_all(curves)` | A spline for each `Curve { xs, ys, ends }`, fitted side by side on all cores. |
| `s.value(x)`, `s.at(x)` | The value, or the value, slope and curvature. Beyond its points, a periodic spline repeats, and any other carries on in a straight line. |

## Speed
All of these are from a busy four-core Xeon with AVX-512, where runs differ by a third or more.

bench/load.stet times four jobs as a caller would write them. The caller's share is building matrices, copying or reading answers, and freeing them.

| Job | Milliseconds | The caller's share | Peak MB |
|-|-:|-:|-:|
| 20,000 systems of 8 to 512, factored once and stepped 100 times with `solve` | 2,500 | 1,460 | 324 |
| The same with `solve_in_place` | 880 | 70 | 324 |
| That again, with symmetric matrices | 810 | 70 | 298 |
| 20,000 such systems, built and solved afresh 10 times | 620 | 390 | 322 |
| 200,000 of 4 to 16, built and solved afresh 5 times | 360 | 200 | 160 |
| 20,000 curves, fitted and each read at 500 places, 5 times | 640 | | 188 |

These are nanoseconds for each unknown, from bench/main.stet. The textbook loop uses one core, takes one system at a time, checks nothing, and ignores a ring's corners.

| Systems | Textbook loop | `solve`, 1 core | `solve`, 4 cores | Kept factors, 1 core | Kept factors, 4 cores |
|-|-:|-:|-:|-:|-:|
| 8 of 16 unknowns | 8.4 | 11 | 11 | 5.9 | 5.6 |
| 200 of 8 to 256 | 13 | 8.1 | 4.7 | 3.8 | 2.8 |
| 10,000 of 8 to 256 | 16 | 8.9 | 3.4 | 6.1 | 2.0 |
| 10,000 rings of 8 to 256 | 16 | 14 | 4.5 | 8.5 | 2.6 |
| 1,000 of 1,000 to 4,000 | 15 | 11 | 4.0 | 7.4 | 2.4 |
| 10,000 of 4 to 16 | 9.1 | 16 | 11 | 9.1 | 7.5 |
| 1,000 that need row swaps | | 84 | 29 | 28 | 9.1 |
| One of 1,000,000 | 15 | 37 | 35 | 16 | 17 |

Large batches mostly wait for memory. Very short systems and lone ones are slower than the textbook loop, since each still gets its pivots and its leftover error checked.

Kept factors usually take three numbers for each unknown, or two where the systems that share the lanes are all symmetric. A spline takes 44 bytes for each point, so that reading a value needs no division and seldom a search.

## What's proved, checked and tested
**Proved,** for calls that return:
- `Matrix.open`, `Matrix.ring`, `solve`, `factors.solve` and `factors.solve_in_place` fail just when the sizes that they're given don't match.
- `solve`, `factors.solve` and `factors.solve_in_place` return as many answers as there are systems, and `fit_all` as many splines as there are curves.

**Checked on every call:** each solution is put back into its equations, in floating point, and is only returned if it meets the tolerance.

**Only tested,** on generated batches, and on systems of up to two million unknowns:
- Answers are in the caller's order and at their own lengths, agree with a plain dense solver, and have the true leftover error.
- Small pivots are rerouted, and singular matrices are reported, including those that rounding disguises.
- An answer doesn't depend on the rest of the batch, on whether the factors were kept, or on whether it's written in place.
- Splines pass smoothly through their points, end as asked, and agree with the textbook's at any scale.
- No numbers cause a panic. Indexes that aren't proved safe are checked as the code runs.

## Where things are
tridiagonal.stet and spline.stet are what callers import. In solver/, plan cuts a batch into parts and groups each part's systems, and part is one core's work. interleave puts a group in lanes, and chains and rings eliminate there. careful and band are the solver with row swaps, and block chooses between the two. knots lays a spline out for reading.
