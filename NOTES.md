# Notes

## Rules that must always hold
These allow for an unknown or a temperature under 2.3e-308 coming back as 0, and for no more than that loses.

### Systems
1. I get one answer for each system, in the order that I gave them, and each solution is as long as its system.
2. However faint my solution is, it satisfies my equations within the tolerance, agrees with a plain solver's, and comes with its true leftover error.
3. A small or zero pivot never costs me an answer: however long my system is, it isn't singular if its condition is under 1e12. That's by largest row sums, once each row's magnitudes are scaled to add up to 1.
4. A singular system is reported as singular, and never given numbers, in any units and at any length.
5. My system's answer, faint or not, is the same alone or in any batch, even one that's singular or full of NaNs. It's the same from kept factors as afresh, however often I use them, and in place or not.
6. Solving in place only replaces a right side with its solution, and changes nothing if it refuses my sizes.
7. If my system, open or ring, is dominant in some units of its unknowns, it's solved in any units, and its answer meets the tolerance in the dominant ones. Dominant means that each diagonal entry is more than 0.50001 of the sum of its row's magnitudes. This is for entries and unknowns that are 0, or between 1e-100 and 1e100 in magnitude. It has two exceptions:
   - A barely dominant ring that the lanes solve keeps their answer, which only has to meet the tolerance in the units that I gave. In its dominant ones, it may be off by about ten times as much.
   - A system may be called singular if it magnifies an error by about 1e340 or more, and only exact cancellation keeps its unknowns in range.

### Splines
8. A spline passes through my points, has no jump in its slope or curvature, and ends as I asked.
9. A periodic curve whose last point all but repeats its first is refused, in any units of x.
10. At NaN, my spline's value, slope and curvature are all NaN. Beyond an end whose slope is 0, its value is that end's y, however far out.

### Rods
11. I get one outcome for each rod, in my order. A rod that isn't solved keeps its temperatures, and a call that's refused changes nothing.
12. A step satisfies each cell's equation within the tolerance, plus 1e-30 of its right side's terms. A backward step takes the inflows at the new temperatures. A centered one averages those and the previous ones, and its tolerance goes by the largest temperature before or after.
13. However long the step, and of either kind, a rod's heat changes by what's reported through its ends plus what its sources gave, to within 1e-12 of the summed magnitudes of those amounts and of each cell's heat, before and after.
14. With no sources or fed flow, no step or steady state takes a cell out of the range of its rod's previous and outside temperatures, even by rounding. With them, the range also takes in what each cell would reach by itself: its previous temperature + the time step × (its source + any flow fed to it) / (its width × capacity). A centered step then leaves it by no more than rounding, which is at most 1e-13 of the largest temperature before or after.
15. A rod's answer, and the kind of step that it gets, don't depend on the other rods, even bad ones.
16. No step would change a steady state. A rod with no held or exchanging end keeps its heat there, or has none if its sources and fed flows add up to more than 1e-12 of their magnitudes.
17. If I choose centered steps, a rod with good numbers gets one unless that would overflow, or break rule 13 or 14. Otherwise it gets just the backward step, or the reason, that it would without the option. I can tell which kind it got.
18. Stepping a large, ordinary batch takes at most three times as long as solving its systems in place, and fades as they do. With centered steps it takes at most three times as long again, and fades likewise.

## Other rules that a user would notice
The same input gives the same answer on any number of cores.

### Systems
- A matrix that isn't dominant in any units is singular if two estimates of its condition are both high: 2e12 or more by row sums, and 1e15 or more by column sums, after its rows and then its columns are scaled.
- A system that's dominant in some units is judged like any other if it has a subnormal entry, or if an unknown or one of its terms overflows. So growth that passes the largest F64 is usually `:singular`, and not `:overflow`.
- A system leaves the lanes if its answer misses the tolerance. Unless it's dominant as it's given, it also does if a pivot changes the next row by more than 64 times its size, or if its condition may be above 1e12. A ring that isn't dominant also does if cutting out its first unknown leaves such a system, or one whose unknowns move over 64 times as far as that one.
- A ring of one or two is allowed, and entries that multiply the same unknown add up. A ring of fewer than two always goes to the careful solver.
- An empty batch has no answers, and an empty system has an empty solution.
- A singular system is reported even if its right side happens to have solutions. A NaN or an infinity is reported in preference to that.
- No unknown is subnormal, by either method: one under 2.2250738585072014e-308 is 0. Its neighbors are worked out before it's dropped.
- A leftover error can be subnormal, and then has fewer digits. One that's too small for an F64, as it can be with tiny coefficients, is accepted as it rounds.

### Splines
- One bad curve fails all of `fit_all`, and the failure says which it is: the first with bad points or ends, or else the first whose slopes overflow.
- A period that's too short is reported after any problem with the points themselves, and before an overflow.
- A curve is refused as `:overflow` if it's too steep for an F64 between two points, or within a few times of that, even where its slopes at the points are finite.
- A spline reads as NaN or infinite at an x that's further from its points than an F64 can hold, except as rule 10 says. So does the curvature on a piece where that overflows. A periodic spline has no ends, so even a flat one is NaN at infinity.
- The curvature at a point is only as exact as the slopes, divided by the wider of the gaps beside it. So it's mostly rounding where both gaps are tiny, or a clamped end's only gap is.

### Rods
- A rod's trouble is reported by each step, and not by preparing. So a NaN source, flow or outside temperature can be replaced, and the rod then carries on.
- A bad time step is reported before a rod's sizes, and those before the temperatures'.
- Sources and fed flows that cancel count toward the 1e-12 of rule 13 only by their total, so they can't drift a rod's heat. Where that can't be met, the rod is too stiff.
- Heat through an end that's too small for an F64 is reported as it rounds, and can be subnormal.
- A NaN temperature is reported even for a steady state that wouldn't depend on it.
- Where sources and fed flows nearly balance, the steady state is that of ones that do: each gives up a share of the excess, in proportion to its magnitude. The flows that are reported are the ones that were given.
- A rod's kind of step goes by its centered answer, and not by its stiffness. An unsolved rod's kind is `:backward`, since that's the step that failed.
- A centered answer that's outside its range by no more than rounding, or only by a temperature that becomes 0, is brought back in and stays centered. One that's about that near the edge may get either kind.
- A rod is stepped in numbers of 31 digits if:
  - Its time step, or a width, conductivity, capacity or coefficient, is outside 1e-30 to 1e30, or its heat or temperatures are above about 1e150.
  - Its sources and fed flows cancel, and give and take over about 1,000 times its heat in one step.
  - It has more than some thousands of cells, and a step that's long enough to spread heat across them. That starts at fewer cells for a centered step.
  - It has sources or fed flows, and a centered step ends too near the edge of its range for F64s to tell which side it's on.
