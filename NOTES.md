# Notes

## Open questions about the spec
- May a ring that the lanes solve change its answer, to meet the tolerance in its dominant units? The lanes judge an answer in the units that it's given in. If a ring is barely dominant in other units, its first equation can miss the tolerance in those. Of small rings whose diagonal entries were 1.0001 times the rest of their rows, or less, a few in a hundred did, and the worst held to 1.1e-12. None did at 1.001 times. The ticket asks both for that tolerance and that the lanes keep their answers and their speed. Only the second is listed as a must, so I kept it.
- Must a dominant system be solved where only exact arithmetic keeps its unknowns in range? If it magnifies an error by about 1e340 or more, and its right side cancels that growth exactly, a rounding in the 31st digit overflows. It's then called singular.

## Rules that must always hold
1. I get one answer for each system, in the order that I gave them, and each solution is as long as its system.
2. A solution satisfies my equations within the tolerance, agrees with a plain solver's, and comes with its true leftover error.
3. A small or zero pivot never costs me an answer: however long my system is, it isn't singular if its condition is under 1e12. That's by largest row sums, once each row's magnitudes are scaled to add up to 1.
4. A singular system is reported as singular, and never given numbers, in any units and at any length.
5. My system's answer doesn't depend on what else is in the batch, even if that's singular or full of NaNs.
6. Kept factors give the same answers as solving afresh, however often I use them, and in place or not.
7. A spline passes through my points, has no jump in its slope or curvature, and ends as I asked.
8. Solving in place only replaces a right side with its solution, and changes nothing if it refuses my sizes.
9. A periodic curve whose last point all but repeats its first is refused, in any units of x.
10. However faint my solution is, it satisfies my equations within the tolerance, and comes with its true leftover error. The tolerance allows for an unknown under 2.3e-308 coming back as 0, and for no more.
11. A faint system's answer is the same alone, beside warm ones, from kept factors, and in place.
12. I get one outcome for each rod, in my order. A rod that isn't solved keeps its temperatures, and a call that's refused changes nothing.
13. A step satisfies each cell's equation within the tolerance, plus 1e-30 of its right side's terms. A backward step takes the inflows at the new temperatures. A centered one averages those and the previous ones, and its tolerance goes by the largest temperature before or after.
14. However long the step, and of either kind, a rod's heat changes by what's reported through its ends plus what its sources gave, to within 1e-12 of the summed magnitudes of those amounts and of each cell's heat, before and after.
15. With no sources or fed flow, no cell leaves the range of its rod's previous and outside temperatures, in either kind of step, even by rounding. This rule and the two before allow for a temperature under 2.3e-308 becoming 0.
16. A rod's answer, and the kind of step that it gets, don't depend on the other rods, even bad ones.
17. No step would change a steady state. A rod with no held or exchanging end keeps its heat there, or has none if its sources and fed flows add up to more than 1e-12 of their magnitudes.
18. Stepping a large, ordinary batch takes at most three times as long as solving its systems in place, and fades as they do. With centered steps it takes at most three times as long again, and fades likewise.
19. If I choose centered steps, a rod with good numbers gets one unless that would overflow, or break rule 14, 15 or 20. Otherwise it gets just the backward step, or the reason, that it would without the option. I can tell which kind it got.
20. No centered step leaves its range by more than rounding, with or without sources and fed flows. The range takes in the previous and outside temperatures, and what each cell would reach by itself: its previous temperature + the time step × (its source + any flow fed to it) / (its width × capacity). This too allows for a temperature becoming 0.
21. If my system, open or ring, is dominant in some units of its unknowns, it's solved in any units, and its answer meets the tolerance in the dominant ones. Dominant means that each diagonal entry is more than 0.50001 of the sum of its row's magnitudes. This is for entries and unknowns that are 0, or between 1e-100 and 1e100 in magnitude, and the open questions have its two exceptions.
22. At NaN, my spline's value, slope and curvature are all NaN. Beyond an end whose slope is 0, its value is that end's y, however far out.

## Other rules that a user would notice
- The tolerance is 1e-13 for each equation, of the size of its row times the largest unknown. The leftover error is the largest of any equation.
- A matrix that isn't dominant in any units is singular if two estimates of its condition are both high: 2e12 or more by row sums, and 1e15 or more by column sums, after its rows and then its columns are scaled.
- A system that's dominant in some units is judged like any other if it has a subnormal entry, or if an unknown or one of its terms overflows. So growth that passes the largest F64 is usually `:singular`, and not `:overflow`.
- Any answer from the careful solver has the method `:pivoting`, even if no rows were swapped.
- A curve whose slopes are too small for an F64 is fitted.
- Adding the package may take a minute or two, to prove its indexes safe.
- A system leaves the lanes if a pivot changes the next row by more than 64 times its size, if its condition may be above 1e12, or if its answer misses the tolerance. A ring also does if cutting out its first unknown leaves such a system, or one whose unknowns move over 64 times as far as that one.
- A system in which each diagonal entry is more than 0.50001 of the sum of its row's magnitudes only leaves the lanes if its answer misses the tolerance.
- A ring of one or two is allowed, and entries that multiply the same unknown add up. A ring of fewer than two always goes to the careful solver.
- An empty batch has no answers, and an empty system has an empty solution.
- A singular system is reported even if its right side happens to have solutions. A NaN or an infinity is reported in preference to that.
- No unknown is subnormal, by either method: one under 2.2250738585072014e-308 is 0. Its neighbors are worked out before it's dropped. A leftover error can be subnormal, and then has fewer digits.
- An error that's too small for an F64, as it can be with tiny coefficients, is accepted as it rounds.
- The same input gives the same answer on any number of cores.
- One bad curve fails all of `fit_all`, and the failure says which it is: the first with bad points or ends, or else the first whose slopes overflow.
- A period that's too short is reported after any problem with the points themselves, and before an overflow.
- A curve is refused as `:overflow` if it's too steep for an F64 between two points, or within a few times of that, even where its slopes at the points are finite.
- A spline reads as NaN or infinite at an x that's further from its points than an F64 can hold, unless that's beyond an end whose slope is 0. So does the curvature on a piece where that overflows. A periodic spline has no ends, so even a flat one is NaN at infinity.
- The curvature at a point is only as exact as the slopes, divided by the wider of the gaps beside it. So it's mostly rounding where both gaps are tiny, or a clamped end's only gap is.
- A rod's trouble is reported by each step, and not by preparing. So a NaN source, flow or outside temperature can be replaced, and the rod then carries on.
- Sources and fed flows that cancel count toward the 1e-12 of rule 14 only by their total, so they can't drift a rod's heat. Where that can't be met, the rod is too stiff.
- Heat through an end that's too small for an F64 is reported as it rounds, and can be subnormal.
- A bad time step is reported before a rod's sizes, and those before the temperatures'.
- A NaN temperature is reported even for a steady state that wouldn't depend on it.
- Where sources and fed flows nearly balance, the steady state is that of ones that do: each gives up a share of the excess, in proportion to its magnitude. The flows that are reported are the ones that were given.
- The kind of step is decided afresh for each rod on each step, from its centered answer, and not from its stiffness. An unsolved rod's kind is `:backward`, since that's the step that failed.
- A centered answer that's outside its range by no more than rounding, or only by a temperature that becomes 0, is brought back in and stays centered. One that's about that near the edge may get either kind.
- With a source or a fed flow, a centered step may end outside its range by rounding, which is at most 1e-13 of the largest temperature before or after.
