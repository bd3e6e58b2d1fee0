# Reviews

## 2027-01-07, at 0810252, after centered steps
I called the package from a program that isn't committed, and compared its answers with solvers of my own, in fractions or in 90 digits and more.
- **Rods:** about 34,000 drawn ones of 1 to 60 cells, with every kind of end, ties, cancelling sources, and numbers from 1e-320 to 1e308. Each was settled, and given both kinds of step, alone and in a batch. I also took about 2,000 steps of layered rods of 100 to 20,000 cells. None broke a rule, or got the wrong kind of step.
- **Times:** both kinds of step, for rods of 16 to 25,000 cells, time steps from 0.3 to 1e10, and rods that fade to nothing.
- **Systems:** about 39,000 small open ones and rings, with zero pivots, singular matrices and extreme units, solved all three ways, alone and in a batch. Also long ones built from known answers, with up to a million unknowns.
- **Splines:** about 35,000 curves with each kind of ends and very uneven gaps, read at, between and just before their points.
- I added the package to a new project, and ran README.md's three examples.

I found one bug, which isn't in the centered steps.

### Bug: a zero pivot makes a long, solvable system `:singular`
It takes a poorly conditioned system, and it gives a refusal and not wrong numbers.

**Input.** A wall of 100,000 unknowns has one link that conducts a million times better than the rest. Let `g` be 100,001 ones, except that `g[50000]` is 1e6. Its `diagonal[i]` is `g[i] + g[i + 1]`, its `lower[i]` and `upper[i]` are both `-g[i + 1]`, and its right side is 1 at each end and 0 between. Put two more equations in front, which touch nothing else, and make one `Matrix.open` of it all:

| The two equations | `lower` starts | `diagonal` starts | `upper` starts | The right side starts | What the program did |
|-|-|-|-|-|-|
| `x = 1`, `y = 1` | 0, 0 | 1, 1 | 0, 0 | 1, 1 | Solved it, with every unknown within 5e-8 of 1 |
| `y = 1`, `x = 1` | 1, 0 | 0, 0 | 1, 0 | 1, 1 | `:singular` |

**The right answer** is 1 for every unknown, both times. These are the same equations in another order, so they have the same condition, and only the second has a zero pivot. NOTES.md's rule 3 says that a zero pivot never costs an answer. If this matrix is meant to count as singular, then the first answer breaks rule 4 instead.

All three ways of solving do this. So do 20,000 unknowns with a middle link of 2e7, and a million with one of 1e4.

### For the owner to decide
README.md or NOTES.md names each of these gaps, so I don't count them as bugs.
1. **Should any source at all let a centered step go far out of range?** Take the ticket's concrete slab (case 4) at 1000 K throughout, with both ends held at 293 K, and centered steps of 900. Its first cell goes to 321, 298 and 307. Give each cell a warming source of 1e-9, and that cell goes to **-334, 921 and -295 K**, and is still at 755 after 16 steps. Each step is reported as solved and centered. The ticket's equations do give that, but a rod that's only being warmed can't get colder than everything around it. This bears on the open question in NOTES.md.
2. **Should a repeated seam point be caught when the xs are clock times?** Start at x = 1.7e9, add 0.1 ten times, and fit one period of a sine, with a period of 1 and a last y of 0.001. The last x falls 1e-6 short, so the curve is fitted. At 0.05 past the start it reads **-16.4**, where about 0.31 is right. That's the harm that rule 9 is there to prevent.
3. **Is the limit for `:singular` too strict for long systems?** The wall above, with 1,000 unknowns, a middle link of 1e10 and no extra equations, is `:singular`. A plain solver in F64s gets every unknown to within 2e-4. README.md's reason for the limit is that no digit might be right.
4. **May a long rod's centered step take over three times as long?** I took 20 rods of 10,000 plain cells at 293, held at 373 at one end and insulated at the other, through 30 steps of 1e8. One run of three centered steps took five times as long as backward ones. The others took at most about twice as long.

## 2027-01-07, at 12d5322, a second look
The code is as it was for the review above, so its bug and questions still stand. I looked where that one didn't, from a program that isn't committed.
- **Systems, one unknown at a time:** about 16,000 dominant ones in mixed units, with each unknown compared with an 80-digit solver's. Also Poisson, convection, Helmholtz, penalty, graded and growth problems, and 12,000 exactly singular ones of up to 1,000 unknowns, which were all reported.
- **Models in use:** changing the ends and sources of 200,000 rods before each step, changing a copy of a model, and sharing one among 16 tasks or threads. Systems, steps and steady states were the same on one, three and four cores.
- **Rods:** runs of 200,000 steps, steps from a steady state, the limit on stiffness, the kind of step for layered rods of up to a million cells, and times for rods of one to five cells and for cancelling sources.
- **Splines:** 3,000 curves read beyond their points and in other periods, and curves of about 65,536 and of 300,000 points, with even and very uneven gaps.

I found one bug.

### Bug: a dominant system in mixed units is `:solved` with no correct digit in its first unknowns
It takes unknowns whose sizes span about 1e27 or more from end to end, though neighbors may be only ten times apart.

**Input.** Take the rows (1, 4, 1), and put each unknown in units ten times smaller than the one before. So let `c` be the n numbers 1, 1e-1, 1e-2 and so on, and solve `Matrix.open(c[..n - 1], c.map(v => 4.0 * v), c[1..])`. The right side is 5 at each end and 6 between.

**The right answer** is 1, 10, 100 and so on, for any n, since each term `c[i] * x[i]` is then 1. The textbook loop gets every unknown to 3e-16 of its size, for each n below, and so does a dense solver with row swaps.

| n | What the program did | Its first three unknowns | `residual` |
|-|-|-|-|
| 27 | Solved it by `:lanes` | 1, 10, 100 | 9e-16 |
| 28 | Solved it by `:pivoting` | **1.05, 8.10, 105** | 0.66 |
| 35 | Solved it by `:pivoting` | **-17.5, 749, -1880** | 257 |
| 35, with the equations and unknowns in reverse order | Solved it by `:pivoting` | Every unknown is right | 9e-16 |
| 36 | `:singular` | | |

All three ways of solving do this, alone or in a batch. So does a ring of 66 whose units fall and rise again. With rows of (-1, 100, -1), units a thousand times apart and only 14 unknowns, the first is **-1,419,664** where 1 is right.

**Why I count it.** The `residual` is true, and the answer meets the 1e-13 tolerance, because that goes by the largest unknown, here 1e34. But the second equation comes to 263 where it should be 6, and the answer says that it's solved. SPEC.md and rule 2 promise agreement with a plain solver. README.md says that unknowns above 2.3e-308 "keep their digits", and only warns of lost digits or a false `:singular` where *neighboring* units are near 1e15 apart. A user who follows that advice gets these answers.

### For the owner to decide
README.md or NOTES.md names each of these gaps, so I don't count them as bugs.
1. **Should steady growth count as singular?** Take `x[i] = 1.05 * x[i - 1] + 100`, as an open matrix with a `diagonal` of 1, a `lower` of -1.05 and an `upper` of 0. It's solved for 600 unknowns, and `:singular` for 700, though its determinant is 1 and the textbook loop gets every unknown to 4e-15. This bears on the third question above.
2. **Should a very long rod lose a centered step that stays in range?** An insulated rod has 100,000 cells of aluminum at 293, a plastic one, and 99 of concrete that rise smoothly to 303. Of 16 steps of 60, the seventh was backward, though its exact centered answer is inside the range by 1e-12. NOTES.md allows either kind that near the edge, but any part of a rod that the heat hasn't reached is that near. It was reported as backward, cost 2e-5 of a degree, and happened in no shorter rod that I tried.
