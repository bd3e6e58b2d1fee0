# tridiagonal
A Stet package that solves many tridiagonal linear systems together, fits cubic splines with them, and steps diffusion along rods. The systems may have any lengths, and any of them may wrap around into a ring. They're grouped by length and solved eight at a time, one in each SIMD lane, on all cores. A system with a dangerously small pivot is solved again by a careful solver, with row swaps if it needs them, or reported as singular.

Add it to your project with `stet add PATH/TO/THIS/FOLDER numerics/tridiagonal`. It needs no permissions. Adding it, and your first `stet release`, each take a minute or two to prove its indexes safe.

```stet
import numerics/tridiagonal { Matrix }
import numerics/tridiagonal/spline

fn main() {
  // 4x + y = 6, x + 4y + z = 12, y + 4z = 14
  rod = Matrix.open(lower: [1.0, 1.0], diagonal: [4.0, 4.0, 4.0], upper: [1.0, 1.0])
  ring = Matrix.ring(lower: [1.0; 4], diagonal: [3.0; 4], upper: [1.0; 4])

  for answer in tridiagonal.solve([rod, ring], [[6.0, 12.0, 14.0], [9.0, 10.0, 15.0, 16.0]]) {
    match answer {
      :solved(solution) => Console.print("{solution.x}, off by {solution.residual}")
      :unsolved(reason) => Console.print("{reason}")
    }
  }

  // Factor once, and solve for as many right sides as you like.
  factors = tridiagonal.factor([rod])
  answers = factors.solve([[5.0, 6.0, 5.0]])
  Console.print("{answers[0].solution().x}")

  arch = spline.fit([0.0, 1.0, 2.0], [0.0, 1.0, 0.0])
  Console.print("{arch.value(0.5)}")
}
```

demo/main.stet goes further, with a mixed batch, heat diffusion and a periodic spline. Build it with `stet build demo/main.stet -o tmp/demo`, and run tmp/demo.

## Systems
Equation i is `lower * x[i - 1] + diagonal * x[i] + upper * x[i + 1] = right_side[i]`.

| Call | What it does |
|-|-|
| `Matrix.open(lower, diagonal, upper)` | A matrix with two ends. `lower` and `upper` have n - 1 numbers, and `lower` starts at the second equation. |
| `Matrix.ring(lower, diagonal, upper)` | A matrix that wraps around. Each list has n numbers, one for each equation, so `lower[0]` multiplies the last unknown, and the last of `upper` multiplies the first. |
| `matrix.times(x)` | The left side of each equation. |
| `solve(matrices, right_sides)` | An answer for each system, in your order. It fails only if the sizes don't match. |
| `factor(matrices)`, `factors.solve(right_sides)` | The same in two steps, for matrices that are used more than once. |
| `factors.solve_in_place(edit values)` | Writes each solution over its right side, and returns `:solved(residual, method)` or `:unsolved(reason)` for each system. An unsolved one keeps its right side. This is the fastest way to step a model through time. |
| `answer.solution()` | The solution, or a failure that gives the reason. |

A matrix keeps the `diagonal` that it's given, and a ring keeps all three lists, with any spare room in them. They're only copied if you go on using them.

A solution has the unknowns `x`, the `method` that found them (`:lanes`, or `:pivoting` for the careful solver), and the leftover error `residual`, which is the most by which the two sides of any equation differ. A system with no solution is `:singular`, `:not_finite` (it holds a NaN or an infinity) or `:overflow`, and doesn't affect the others.

Each equation holds to within `tolerance` (1e-13), times the sum of its coefficients' magnitudes, times the largest unknown's. As with any solver, the error in `x` itself can be larger by the matrix's condition number. A matrix isn't singular if that's under 1e12, however long it is and whatever its pivots. That's its condition by largest row sums, once each row's magnitudes are scaled to add up to 1. Above that, it's singular if an answer could have no correct digit: from a condition of about 1e15 by column sums, after scaling each row and then each column. A long matrix can reach that soon after 1e12. One that's dominant in some units has no such limit.

**A dominant system is solved in any units.** A system is dominant if each diagonal entry is more than 0.50001 of the sum of its row's magnitudes. If yours is, in some units of its unknowns, it's solved in whichever you give it in, and its answer meets the tolerance in the dominant units too. That holds where its entries and unknowns, zeros apart, are between 1e-100 and 1e100 in magnitude. It has two exceptions:
- A barely dominant ring that's solved by `:lanes` only has to meet the tolerance in the units that you gave. In its dominant ones, it may be off by about ten times as much.
- If rounding alone could grow beyond an F64, and only an exact cancellation keeps the true unknowns small, the system may be called singular.

**For other systems, units may still matter.** A solvable one may be called singular, and an unknown that's far smaller than the largest may have no correct digit, however near its neighbors' units are. So choose units in which the unknowns are of about one size.

An unknown smaller than 2.3e-308 may come back as 0, whatever the size of the others, which keeps a cooling model fast. So an equation may also be off by 2.3e-308 times the coefficient of each of its unknowns that's 0, and by no more. Larger unknowns keep their digits, and `residual` is the leftover error of the numbers that you get back.

## Splines
| Call | What it does |
|-|-|
| `spline.fit(xs, ys, ends)` | A spline through two or more points, in order of increasing x. `ends` is `:natural` (the default), `:clamped(first_slope, last_slope)` or `:periodic(period)`. Don't repeat a periodic curve's first point at its end. |
| `spline.fit_all(curves)` | A spline for each `Curve { xs, ys, ends }`, fitted side by side on all cores. |
| `s.value(x)`, `s.at(x)` | The value, or the value, slope and curvature. Beyond its points, a periodic spline repeats, and any other carries on in a straight line. Where an end's slope is 0, the value beyond it is that end's y, however far out. At NaN, all three are NaN. |

A periodic curve is refused as `:period_too_short` if the gap from its last point to the end of its period is less than 1e-9 of the period. That catches a first point that's repeated and falls just short by rounding, unless the xs are so far from 0, at about a million periods or more, that they round by more. Points may be as close as you like anywhere else.

A curve whose slopes are too small for an F64 is still fitted. They lose digits below about 2e-308, and are 0 below about 5e-324, as for heights of 1e-200 that are 1e200 apart. Its values then follow straight lines between the points.

## Rods
```stet
import numerics/tridiagonal/diffusion { Rod }

fn main() {
  wall = Rod {
    widths: [1.0, 2.0],
    conductivities: [1.0, 4.0],
    capacities: [2.0, 1.0],
    ends: :open(:held(19.0), :exchanging(outside: 0.0, coefficient: 2.0)),
  }

  var model = diffusion.prepare([wall], time_step: 1.5)
  var temperatures: List<List<F64>> = [[0.0, 0.0]]
  for outcome in model.step(edit temperatures) {
    match outcome {
      :solved(first, last) => Console.print("{first} and {last} came in")  // 30 and -6
      :solved_ring => {}
      :unsolved(reason) => fail reason
    }
  }

  Console.print("{temperatures[0]}")  // 9 and 3

  model.set_outside(0, :first, 10.0)
  flows = diffusion.settle(model.rods, edit temperatures)
  Console.print("{temperatures[0]}, {flows[0]}")  // 7.5 and 3.75, with flows in of 5 and -5
}
```

A cell's heat is its width × capacity × temperature, and its half resistance is width / (2 × conductivity). The flow between neighbors is their difference in temperature, over the sum of their half resistances. A rod may also have `sources`, with the heat that each cell is given per unit of time. Its `ends` are `:ring`, or `:open(first, last)` with two of these:

| End | What it does |
|-|-|
| `:held(outside)` | Reaches an outside temperature through the end cell's half resistance. |
| `:exchanging(outside, coefficient)` | Reaches one through that, plus 1 / `coefficient`. |
| `:fed(flow)` | Takes in this flow, which may be negative. `:fed(0.0)` is insulated. |

| Call | What it does |
|-|-|
| `diffusion.prepare(rods, time_step, kind)` | A model of a mixed batch, which keeps the rods as `model.rods`. `kind` is `:backward` (the default) or `:centered`. |
| `model.step(edit temperatures)` | Adds to each cell's heat the time step × its source and its inflows, which a backward step takes at the new temperatures. Returns an outcome for each rod, with the heat that came in through each end. |
| `model.step_with_kinds(edit temperatures)` | The same, but returns each rod's `outcome` with the `kind` of step that it got. |
| `model.set_outside(rod, side, temperature)`, `model.set_flow(rod, side, flow)` | Changes an end between steps. `side` is `:first` or `:last`, and has to be that kind of end. |
| `model.set_sources(rod, sources)` | Replaces a rod's sources. An empty list removes them. |
| `diffusion.settle(rods, edit temperatures)` | Finds the temperatures that no step would change, and returns the flow in through each end. A rod with no held or exchanging end keeps its heat. |

Mismatched sizes, a rod with no cells, or a time step that isn't finite and positive fail the whole call, and change nothing. Any other trouble is one rod's own. It keeps its temperatures, and is `:unsolved` for the first of these that applies:
1. `:not_finite`: it holds a NaN or an infinity.
2. `:not_positive`: a width, conductivity, capacity or coefficient isn't positive.
3. `:no_steady_state`: it has no held or exchanging end, and its sources and fed flows add up to more than 1e-12 of their magnitudes.
4. `:overflow`, if a temperature or what came through an end is too large for an F64, or `:singular`, if it's too stiff.

**The limit on stiffness is 1e17.** A rod's stiffness is the time step × the conductance between two neighbors, over the width × capacity of either, wherever that's largest. No rod is too stiff below that. Above it, a rod is still stepped, by any time step, unless it has sources or fed flows that cancel each other. It's `:singular` once what those give and take in a step is about 1e18 times its heat and all else that comes in. A steady state has no such limit.

In a step of either kind:
- Each cell's equation holds to the same `tolerance` as a system's. For a centered step, that goes by the rod's largest temperature before or after it. As there, a temperature under 2.3e-308 may become 0. It may also be off by 1e-30 of the terms on its right side, which only shows if they cancel.
- A rod's heat changes by what's reported through its ends plus what its sources gave, however long the step. That's to within 1e-12 of the summed magnitudes of those amounts and of each cell's heat, before and after.
- With no sources or fed flow, no cell leaves the range of its rod's previous and outside temperatures, even by rounding. That goes for a steady state too.

### Centered steps
A centered step, also called Crank-Nicolson, takes the average of each cell's inflows at the previous and the new temperatures. So does the heat that it reports through an end. The outside temperatures, fed flows and sources that are set when you step apply to the whole step. Choose it for a whole batch, as you prepare it:

```stet
import numerics/tridiagonal/diffusion { Rod }

fn main() {
  ones: List<F64> = [1.0, 1.0, 1.0]
  ring = Rod { widths: ones, conductivities: ones, capacities: ones, ends: :ring }
  model = diffusion.prepare([ring], time_step: 0.5, kind: :centered)

  var temperatures: List<List<F64>> = [[210.0, 0.0, 0.0]]
  for step in model.step_with_kinds(edit temperatures) {
    if step.outcome is :unsolved(reason) { fail reason }
    Console.print("{step.kind}: {temperatures[0]}")  // centered: 90, 60 and 60
  }
}
```

**It's worth it when you care how temperatures change on the way,** and they change smoothly. Halving the time step then quarters the error, where with backward steps it only halves it. A concrete slab that cools for four hours in steps of 15 minutes ends 0.5% too cool with centered steps, and 19% too warm with backward ones. A centered step usually takes 10 to 50% longer.

**It isn't worth it for steps that are long enough to all but settle a rod.** A backward step smooths out sharp differences, and a long centered one turns them over, so that they swing back and forth and fade slowly. To find where a rod ends up, use `settle`.

A rod gets a backward step instead, just as it would without the option, if:
- A centered step would take a cell out of the rod's range by more than rounding. That's common in the first long step after a sudden change, and the backward step usually smooths the rod enough for the next to be centered.
- A centered step would overflow, or the rod is too stiff for one.
- Its numbers are bad.

That's decided for each rod on each step, and a rod is only `:unsolved` if its backward step is. If a rod keeps getting backward steps, it has their accuracy, so shorten the time step.

A rod's range takes in its previous and outside temperatures, and what each cell would reach by itself: its previous temperature + the time step × (its source + any flow fed to it) / (its width × capacity). So sources and fed flows only widen it, and **a strong source can still leave room to swing.** After a sudden change to such a rod, take short steps, or a step or two of a backward model.

## Speed
All of these are from a busy four-core Xeon with AVX-512, where runs differ by a third or more.

bench/load.stet times four jobs as a caller would write them. The caller's share is building matrices, copying or reading answers, and freeing them.

| Job | Milliseconds | The caller's share | Peak MB |
|-|-:|-:|-:|
| 20,000 systems of 8 to 512, factored once and stepped 100 times with `solve` | 2,500 | 1,460 | 324 |
| The same with `solve_in_place` | 880 | 70 | 324 |
| That again, with symmetric matrices | 810 | 70 | 298 |
| 20,000 such systems, built and solved afresh 10 times | 620 | 390 | 322 |
| 200,000 of 4 to 16, built and solved afresh 5 times | 360 | 200 | 160 |
| 20,000 curves, fitted and each read at 500 places, 5 times | 640 | | 188 |

These are nanoseconds for each unknown, from bench/main.stet. The textbook loop uses one core, takes one system at a time, checks nothing, and ignores a ring's corners.

| Systems | Textbook loop | `solve`, 1 core | `solve`, 4 cores | Kept factors, 1 core | Kept factors, 4 cores |
|-|-:|-:|-:|-:|-:|
| 8 of 16 unknowns | 8.4 | 11 | 11 | 5.9 | 5.6 |
| 200 of 8 to 256 | 13 | 8.1 | 4.7 | 3.8 | 2.8 |
| 10,000 of 8 to 256 | 16 | 8.9 | 3.4 | 6.1 | 2.0 |
| 10,000 rings of 8 to 256 | 16 | 14 | 4.5 | 8.5 | 2.6 |
| 1,000 of 1,000 to 4,000 | 15 | 11 | 4.0 | 7.4 | 2.4 |
| 10,000 of 4 to 16 | 9.1 | 16 | 11 | 9.1 | 7.5 |
| 1,000 that need row swaps | | 84 | 29 | 28 | 9.1 |
| One of 1,000,000 | 15 | 37 | 35 | 16 | 17 |

Large batches mostly wait for memory. Very short systems and lone ones are slower than the textbook loop, since each still gets its pivots and its leftover error checked.

Stepping a model costs about the same all the way down to nothing, and at most three times its cost at the start, for rods and rings and all three ways of solving. These cases can be slower than that once they're faint:
- A system that goes to the careful solver (`:pivoting`), which includes a ring of one. It's about ten times slower than the lanes to begin with, and may be slower still while its unknowns are between about 1e-290 and 0. One that's dominant in some units takes up to about six times as long as one that needs row swaps.
- A right side that itself holds subnormal numbers, which takes about three times as long. A solution never holds any, but scaling one down between steps can make them.
- A matrix with entries under about 1e-50, other than zeros.

These are nanoseconds for each cell on four cores, from bench/rods.stet. A quarter of the rods are rings, and all have sources.

| Rods | `solve_in_place` of such systems | `step` | Centered `step` | `prepare` | `settle` |
|-|-:|-:|-:|-:|-:|
| 20,000 of 8 to 512 cells | 1.1 | 2.0 | 2.1 | 16 | 20 |
| 200,000 of 4 to 16 | 2.0 | 4.8 | 5.6 | 25 | 28 |
| 1,000 of 1,000 to 4,000 | 1.5 | 2.7 | 2.9 | 14 | 20 |
| One of 1,000,000 | 6.9 | 14 | 18 | 36 | 105 |

A rod that can't be centered is stepped twice, so a batch with many of those takes a little over twice as long as without the option.

Rods also cost about the same all the way down to nothing. A rod is stepped by itself in numbers of 31 digits, which takes about 40 times as long, where F64s wouldn't keep the rules above:
- Its time step, or a width, conductivity, capacity or coefficient, is outside 1e-30 to 1e30, or its heat or temperatures are above about 1e150.
- Its sources and fed flows cancel, and give and take over about 1,000 times its heat in one step.
- It has more than some thousands of cells, and a step that's long enough to spread heat across them. That starts at fewer cells for a centered step.
- It has sources or fed flows, and a centered step ends too near the edge of its range for F64s to tell which side it's on.

A model takes seven numbers for each cell, or eight with sources, and four more for centered steps. While a rod is settled or stepped by itself, it needs up to about 30 more.

Kept factors usually take three numbers for each unknown, or two where the systems that share the lanes are all symmetric. A system that needs the careful solver takes up to about 15 more. A spline takes 44 bytes for each point, so that reading a value needs no division and seldom a search.

## What's proved, checked and tested
**Proved,** for calls that return. The proofs are about sizes, refusals and what's left unchanged. They don't show that a solution, a spline's value or a temperature is accurate, or that a good system, curve or rod gets an answer. Those are only checked or tested, as below.
- `Matrix.open`, `Matrix.ring`, `solve`, `factors.solve` and `factors.solve_in_place` fail just when the sizes that they're given don't match. A matrix holds the numbers that it was given.
- All three ways of solving give one answer for each system, in your order, and each solution is as long as its system.
- A `:lanes` solution misses none of its own system's equations by more than its `residual`, as measured in floating point, usually at 2^256 times the true size. That the residual is no larger than it should be is only tested.
- Any other answer, such as `:singular`, is just what the careful solver gives for that system by itself.
- `factors.solve_in_place` keeps each list's length, leaves an unsolved system's right side alone, and changes nothing when it refuses.
- If `fit` or `fit_all` accepts your curves, you get a spline for each, in order, whose pieces start and end at that curve's xs. It holds the ys that you gave.
- From a spline's first point up to its last, reading it at x uses the piece that covers x.
- At NaN, a spline's value, slope and curvature are NaN. Beyond an end whose fitted slope is 0, one that isn't periodic has that end's y, and no slope or curvature, even at infinity. That a flat curve or an end clamped to 0 is fitted with that slope is only tested.
- `diffusion.prepare`, `model.step`, `model.step_with_kinds` and `diffusion.settle` fail just when the sizes don't match, a rod has no cells or the time step is bad. They then change nothing, and nor does a `set_` call that fails.
- `model.step`, `model.step_with_kinds` and `diffusion.settle` give as many outcomes as there are rods. Each list of temperatures keeps its length, a rod that's reported as unsolved keeps its temperatures, and a solved one is reported as a ring just when it is one. That each rod gets its own temperatures, end heats and reason, and not another rod's, is only tested.
- A step is only reported as centered if you chose that and the rod was solved. That a rod gets the right kind of step, and the kind that's reported, is only tested.
- No index or slice in the package is out of range.

solver/promise.stet has the exact meaning of an answer. The proofs assume the claims of Stet's own libraries, and that work on several cores has a plain loop's result.

**Checked on every call:**
- Each solution is only returned if its equations meet the tolerance, in floating point. The lanes check the numbers that you get back, and the careful solver checks them just before it turns those under 2.3e-308 to 0. For a system that's dominant in some units, it works in numbers of 31 digits, and checks those before it rounds them. These checks are in the units that you gave. That the check measures them by the solution's own largest unknown, and allows no more than it should for those zeros, is only tested.
- A rod's step is only returned if its heat adds up, in floating point. In the lanes, its equations and the heat through each end are checked too. For a rod that's stepped by itself, those are only tested, and so is every steady state. The checks come before temperatures under 2.3e-308 become 0, and before a rod that's stepped by itself is rounded to F64s.
- A centered step is compared with its rod's range, and only kept if it's inside or all but inside. It's then brought into that range before those checks, or to within rounding of it if the rod has sources or fed flows.
- `matrix.times(x)` panics if x has the wrong size.
- Fitting a spline would panic if its equations were called singular. They're diagonally dominant, and no test has reached that, the package's only call of `panic`.

**Only tested,** on generated batches, and on systems of up to two million unknowns:
- Solutions agree with a plain dense solver. In exact arithmetic too, they meet the tolerance and have the leftover error that's reported, to within a few roundings. That includes huge and tiny right sides, entries of very different sizes, and systems whose first answer misses the tolerance.
- A faint solution has the digits of a warmer copy of its system, apart from the unknowns that come back as 0. Cooling rods and rings reach 0, and test/cooling.stet times them on the way.
- Dominant systems are solved in units that wander, drift or leap, and meet the tolerance in their dominant ones. A barely dominant ring in the lanes is only held to 1e-11 there.
- Long systems with zero pivots are solved up to a condition of 1e12, and exactly singular ones like them are reported, in any units.
- Small pivots are rerouted, and singular matrices are reported, including those that rounding or their units disguise, or that are dominant only in their last digits.
- An answer doesn't depend on the rest of the batch, on whether the factors were kept, or on whether it's written in place.
- Good curves are fitted and bad ones refused, including a periodic one that repeats its first point, in any units. Splines pass smoothly through their points, end as asked, and agree with the textbook's at very large and very small scales. So does their curvature where two points nearly coincide.
- In exact arithmetic, steps of both kinds and steady states of drawn rods meet their equations, keep their heat, stay in range, and report what their ends let in. That includes huge and faint temperatures, and cells of very different sizes. None is too stiff below the limit, or without sources and fed flows of both signs. test/long_rods.stet checks rods of a million cells.
- A rod of up to five cells, with or without sources and fed flows, is centered just when an exact solver's answer is in range, rounding and stiffness apart. A rod that isn't centered gets the same bits as without the option.
- A rod's answer and its kind of step don't depend on the rest of its batch, its troubles are reported in order, and a model that's been changed steps like one that was prepared that way. test/rod_pace.stet times steps beside solves, centered steps beside backward ones, and both as rods cool.

## Where things are
tridiagonal.stet, spline.stet and diffusion.stet are what callers import. In solver/, plan cuts a batch into parts and groups each part's systems, and part is one core's work. interleave puts a group in lanes, chains and rings eliminate there, and errors checks their equations. careful is the other solver, and block chooses between the two. It swaps rows with band, or leaves a system that's dominant in some units to dominant, which works in wide's numbers. knots lays a spline out for reading. promise and proofs/ are only for claims.

Rods don't use those matrices, since a diagonal that adds a cell's capacity to a long step's conductances has already lost its heat. In solver/rods/, rod describes one, and part is one core's work. lanes puts a group in lanes, and sweeps steps and checks it there. careful steps a rod by itself and steady settles one, both from its network, in wide numbers. A centered step is a backward one of half the time, taken as far again.
