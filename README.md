# tridiagonal
This Stet package solves many tridiagonal linear systems together. Those are systems in which each unknown depends only on its two neighbors. It also fits cubic splines, and steps heat along rods, which are the two jobs that most often produce them.

Your systems may have any lengths, and any of them may wrap around into a ring. The package solves them eight at a time, one in each SIMD lane, on all cores. A troublesome system is solved again by a slower, careful solver, or is reported as singular.

Add it to your project with `stet add PATH/TO/THIS/FOLDER numerics/tridiagonal`. It needs no permissions. Adding it, and your first `stet release`, each take a minute or two to prove its indexes safe.

## Solving systems
Save this as src/main.stet in your project, and run it with `stet run src/main.stet`.

```stet
import numerics/tridiagonal { Matrix }

fn main() {
  // 4x + y = 6, x + 4y + z = 12, and y + 4z = 14.
  good = Matrix.open(lower: [1.0, 1.0], diagonal: [4.0, 4.0, 4.0], upper: [1.0, 1.0])

  // x + y = 1, and x + y = 2.
  bad = Matrix.open(lower: [1.0], diagonal: [1.0, 1.0], upper: [1.0])

  for answer in tridiagonal.solve([good, bad], [[6.0, 12.0, 14.0], [1.0, 2.0]]) {
    match answer {
      :solved(solution) => Console.print(solution.x.map(x => x.to_fixed(3)).join(" "))
      :unsolved(reason) => Console.print("{reason}")
    }
  }
}
```

It prints:

```text
1.000 2.000 3.000
the matrix is singular
```

Equation i is `lower * x[i - 1] + diagonal * x[i] + upper * x[i + 1] = right_side[i]`.

| Call | What it does |
|-|-|
| `Matrix.open(lower, diagonal, upper)` | Makes a matrix with two ends. `lower` and `upper` have n - 1 numbers, and `lower` starts at the second equation. |
| `Matrix.ring(lower, diagonal, upper)` | Makes a matrix that wraps around. Each list has n numbers, so `lower[0]` multiplies the last unknown, and the last of `upper` multiplies the first. |
| `matrix.times(x)` | Returns the left side of each equation. It panics if x has the wrong size. |
| `solve(matrices, right_sides)` | Returns an answer for each system, in your order. It fails only if the sizes don't match. |
| `factor(matrices)`, `factors.solve(right_sides)` | Does the same in two steps, for matrices that you use more than once. |
| `factors.solve_in_place(edit values)` | Writes each solution over its right side, and returns `:solved(residual, method)` or `:unsolved(reason)` for each system. This is the fastest way to step a model through time. |
| `answer.solution()` | Returns the solution, or fails with the reason. |

A solution has the unknowns `x`, and the leftover error `residual`, which is the most by which the two sides of any equation differ. Its `method` is `:lanes`, or `:pivoting` if the careful solver found it, whether or not that swapped rows. An unsolved system is `:singular`, `:not_finite` (it holds a NaN or an infinity) or `:overflow`, and doesn't affect the others.

## Fitting splines
```stet
import numerics/tridiagonal/spline

fn main() {
  arch = spline.fit([0.0, 1.0, 2.0], [0.0, 1.0, 0.0])
  Console.print("{arch.value(0.5)}")
}
```

It prints:

```text
0.6875
```

| Call | What it does |
|-|-|
| `spline.fit(xs, ys, ends)` | Fits a spline through two or more points, in order of increasing x. `ends` is `:natural` (the default), `:clamped(first_slope, last_slope)` or `:periodic(period)`. Don't repeat a periodic curve's first point at its end. |
| `spline.fit_all(curves)` | Fits a spline to each `Curve { xs, ys, ends }`, on all cores. |
| `s.value(x)`, `s.at(x)` | Returns the value, or the value, slope and curvature. Beyond its points, a periodic spline repeats, and any other carries on in a straight line. |

## Stepping rods
A rod is a row of cells that pass heat to their neighbors. This one is a cold wall of two layers, with one side held at 19 degrees.

```stet
import numerics/tridiagonal/diffusion { Rod }

fn main() {
  wall = Rod {
    widths: [1.0, 2.0],
    conductivities: [1.0, 4.0],
    capacities: [2.0, 1.0],
    ends: :open(:held(19.0), :exchanging(outside: 0.0, coefficient: 2.0)),
  }

  model = diffusion.prepare([wall], time_step: 1.5)
  var temperatures: List<List<F64>> = [[0.0, 0.0]]
  for _ in 0..2 {
    for outcome in model.step(edit temperatures) {
      if outcome is :unsolved(reason) { fail reason }
    }

    Console.print(temperatures[0].map(each => each.to_fixed(3)).join(" "))
  }
}
```

It prints the two temperatures after each step:

```text
9.000 3.000
12.158 5.053
```

A cell's heat is its width × capacity × temperature, and its half resistance is width / (2 × conductivity). The flow between neighbors is their difference in temperature, over the sum of their half resistances. A rod may also have `sources`, with the heat that each cell is given per unit of time. Its `ends` are `:ring`, or `:open(first, last)` with two of these:

| End | What it does |
|-|-|
| `:held(outside)` | Reaches an outside temperature through the end cell's half resistance. |
| `:exchanging(outside, coefficient)` | Reaches one through that, plus 1 / `coefficient`. |
| `:fed(flow)` | Takes in this flow, which may be negative. `:fed(0.0)` is insulated. |

| Call | What it does |
|-|-|
| `diffusion.prepare(rods, time_step, kind)` | Makes a model, which keeps the rods as `model.rods`. `kind` is `:backward` (the default) or `:centered`. |
| `model.step(edit temperatures)` | Adds to each cell's heat the time step × its source and its inflows. Each rod's outcome is `:solved(first, last)` with the heat that came in through its ends, `:solved_ring` or `:unsolved(reason)`. |
| `model.step_with_kinds(edit temperatures)` | Does the same, and returns each rod's `outcome` with the `kind` of step that it got. |
| `model.set_outside(rod, side, temperature)`, `model.set_flow(rod, side, flow)` | Changes an end, for the whole of each later step. `side` is `:first` or `:last`, and has to be that kind of end. |
| `model.set_sources(rod, sources)` | Replaces a rod's sources. An empty list removes them. |
| `diffusion.settle(rods, edit temperatures)` | Finds the temperatures that no step would change, and returns the flow in through each end. A rod with no held or exchanging end keeps its heat. |

### Choosing a kind of step
A backward step takes each cell's inflows at the new temperatures. A centered step, also called Crank-Nicolson, averages those and the previous ones, and so does the heat that it reports through an end.

Choose centered steps when you care how temperatures change on the way, and they change smoothly. Halving the time step then quarters the error, where with backward steps it only halves it. A concrete slab that cools for four hours in steps of 15 minutes ends 0.5% too cool with centered steps, and 19% too warm with backward ones.

Choose backward steps if each is long enough to all but settle a rod. They smooth out sharp differences, where long centered steps make those swing back and forth. To find where a rod ends up, use `settle`.

A centered step isn't allowed to swing a cell beyond its rod's previous and outside temperatures, and what its sources and fed flows could reach. The rod gets a backward step instead, which is common just after a sudden change. That's decided for each rod on each step. If a rod keeps getting backward steps, it has their accuracy, so shorten the time step.

demo/main.stet goes further with all three jobs. Run it from this folder with `stet run demo/main.stet`.

## What's proved, and what's only tested
The proofs are about sizes, refusals and what's left unchanged. They don't show that a solution, a spline's value or a temperature is accurate, or that a good system, curve or rod gets an answer. They cover the calls that return, and assume that Stet's own libraries meet their claims, and that work on several cores has a plain loop's result.

**These are proved:**
- Making a matrix and solving fail just when the sizes don't match. A matrix holds the numbers that it was given.
- All three ways of solving give one answer for each system, in your order, and each solution is as long as its system.
- A `:lanes` solution misses none of its own system's equations by more than its `residual`, as measured in floating point, usually at 2^256 times the true size. Any other answer is just what the careful solver gives for that system by itself. solver/promise.stet says this exactly.
- Solving in place keeps each list's length, leaves an unsolved system's right side alone, and changes nothing when it refuses.
- If your curves are accepted, you get a spline for each, in order, which holds that curve's points. From its first point up to its last, reading it at x uses the piece that covers x.
- At NaN, a spline's value, slope and curvature are NaN. Beyond an end whose fitted slope is 0, one that isn't periodic has that end's y, and no slope or curvature.
- Preparing, stepping and settling fail just when the sizes don't match, a rod has no cells or the time step isn't finite and positive. They then change nothing, and nor does a `set_` call that fails.
- Stepping and settling give as many outcomes as there are rods. Each list of temperatures keeps its length, a rod that's reported as unsolved keeps its temperatures, and a solved one is reported as a ring just when it is one.
- A step is only reported as centered if you chose that and the rod was solved.
- No index or slice in the package is out of range.

**These are checked on every call,** in floating point, and that the checks are strict enough is only tested:
- A solution is only returned if its equations meet the tolerance, in the units that you gave.
- A rod's step is only returned if its heat adds up. In the lanes, its equations and the heat through each end are checked too.
- A centered step is only kept if it's inside its rod's range, or all but inside.

A `:lanes` solution is checked just as you get it. The other checks come before the numbers are rounded to F64s, and before the tiniest become 0.

**These are only tested,** on generated batches, and on inputs of a million unknowns or cells:
- Solutions agree with a plain solver. In exact arithmetic, they meet the tolerance and have the leftover error that's reported. That includes huge, faint and badly scaled systems.
- Small pivots are rerouted, dominant systems are solved in any units, and singular matrices are reported, even where rounding or their units disguise them.
- An answer doesn't depend on the rest of the batch, or on the way of solving.
- Good curves are fitted and bad ones refused. Splines pass smoothly through their points, end as asked, and agree with the textbook's at any scale. A flat curve, or an end that's clamped to 0, is fitted with a slope of 0.
- In exact arithmetic, steps and steady states meet their equations, keep their heat, stay in range, and report what their ends let in.
- Each rod gets its own temperatures, end heats and reason, whatever else is in the batch. It gets the right kind of step, and the kind that's reported.
- Fitting a spline never reaches the package's only call of `panic`, which is for its equations being called singular.
- Steps keep their pace beside solves, and as models cool.

## Limits and rare cases
NOTES.md has the exact rules, and the rarest cases.

**Accuracy.** Each equation of a system or a step holds to within `tolerance` (1e-13), times the sum of its coefficients' magnitudes, times the largest unknown's. As with any solver, the error in the unknowns themselves can be larger by the matrix's condition number.

**Singular matrices.** A matrix isn't singular if its condition number is under 1e12. Above that, it's singular if an answer could have no correct digit, which a long matrix can reach soon after 1e12.

**Units.** A system is dominant if each diagonal entry outweighs the rest of its row. If yours is dominant in some units of its unknowns, it's solved in whichever you give it in, at any condition. Rule 7 in NOTES.md has the margin and the sizes that this takes, and its two exceptions. Any other system may be called singular in badly chosen units, and an unknown that's far smaller than the largest may have no correct digit. So choose units in which the unknowns are of about one size.

**Tiny numbers.** An unknown or a temperature under 2.3e-308 may come back as 0, which keeps a cooling model fast. So an equation may also be off by that much times the coefficient of each of its unknowns that's 0. A spline's slopes lose digits below that size, and once they reach 0 it follows straight lines between its points.

**Periodic curves.** A curve is refused as `:period_too_short` if the gap from its last point to the end of its period is less than 1e-9 of the period. That catches a first point that's repeated and falls just short by rounding, unless the xs are about a million periods or more from 0. Points may be as close as you like anywhere else.

**Unsolved rods.** A rod with bad numbers doesn't fail the call. It keeps its temperatures, and is `:unsolved` for the first of these reasons that applies:
1. It's `:not_finite` if it holds a NaN or an infinity.
2. It's `:not_positive` if a width, conductivity, capacity or coefficient isn't positive.
3. It has `:no_steady_state` if it has no held or exchanging end, and its sources and fed flows don't balance.
4. It's `:overflow` if a temperature or what came through an end is too large for an F64, or `:singular` if it's too stiff.

A rod whose centered step would overflow, or be too stiff, gets a backward one, and is only unsolved if that is.

**Stiff rods.** A rod's stiffness is the time step × the conductance between two neighbors, over the width × capacity of either, wherever that's largest. A rod is only too stiff if that's above 1e17, and it has sources or fed flows that cancel each other. It's `:singular` once what those give and take in a step is about 1e18 times its heat and all else that comes in. A steady state has no such limit.

**Strong sources.** Sources and fed flows widen the range that a centered step has to stay in, so a strong one can still leave room to swing. After a sudden change to such a rod, take short steps, or a step or two of a backward model.

## Speed and memory
These times are from a busy four-core Xeon with AVX-512, where runs differ by a third or more. Large batches mostly wait for memory.

bench/main.stet gives nanoseconds for each unknown. The textbook loop uses one core, checks nothing, and ignores a ring's corners, so it wins on very short systems and lone ones.

| Systems | Textbook loop | `solve`, 1 core | `solve`, 4 cores | Kept factors, 1 core | Kept factors, 4 cores |
|-|-:|-:|-:|-:|-:|
| 8 of 16 unknowns | 8.4 | 11 | 11 | 5.9 | 5.6 |
| 200 of 8 to 256 | 13 | 8.1 | 4.7 | 3.8 | 2.8 |
| 10,000 of 8 to 256 | 16 | 8.9 | 3.4 | 6.1 | 2.0 |
| 10,000 rings of 8 to 256 | 16 | 14 | 4.5 | 8.5 | 2.6 |
| 1,000 of 1,000 to 4,000 | 15 | 11 | 4.0 | 7.4 | 2.4 |
| 10,000 of 4 to 16 | 9.1 | 16 | 11 | 9.1 | 7.5 |
| 1,000 that need row swaps | | 84 | 29 | 28 | 9.1 |
| One of 1,000,000 | 15 | 37 | 35 | 16 | 17 |

bench/rods.stet gives nanoseconds for each cell, on four cores.

| Rods | `solve_in_place` of such systems | `step` | Centered `step` | `prepare` | `settle` |
|-|-:|-:|-:|-:|-:|
| 20,000 of 8 to 512 cells | 1.1 | 2.0 | 2.1 | 16 | 20 |
| 200,000 of 4 to 16 | 2.0 | 4.8 | 5.6 | 25 | 28 |
| 1,000 of 1,000 to 4,000 | 1.5 | 2.7 | 2.9 | 14 | 20 |
| One of 1,000,000 | 6.9 | 14 | 18 | 36 | 105 |

bench/load.stet times whole jobs, as a caller would write them. There, 100 steps of 20,000 systems take about 2.5 seconds with `factors.solve`, and 0.9 with `factors.solve_in_place`.

A model costs about the same all the way down to nothing, and at most three times as much as at the start. These cases are slower:
- A system that goes to the careful solver takes about ten times as long as in the lanes, and more while it's faint. If it's dominant in some units, it takes up to about six times as long again.
- A right side that holds subnormal numbers takes about three times as long. A matrix with nonzero entries under about 1e-50 can also be slow once it's faint.
- A rod that can't be centered is stepped twice.
- A rod for which F64s aren't enough is stepped in numbers of 31 digits, which takes about 40 times as long. NOTES.md says which rods those are.

Kept factors take two or three numbers for each unknown, and up to about 15 more for the careful solver. A matrix keeps the `diagonal` that it's given, and a ring all three lists, and they're only copied if you go on using them. A spline takes 44 bytes for each point. A model takes seven or eight numbers for each cell, and four more for centered steps. A rod needs up to about 30 more while it's settled, or stepped in 31 digits.

To work on the package itself, start with AGENTS.md.
