// Puts a group of rods in lanes, and moves their temperatures in and out for each step.

must only panic explicitly

import math
import ../interleave { deinterleave, interleave }
import ../lanewise { per_lane }
import ../plan { Group }
import ./factors { CellFactors, Factors, Given, Pair, magnification }
import ./rod { End, Outcome, Rod, Step, StepKind, are_sized_for, are_whole, is_stepped }
import ./sweeps { Upcoming, Verdict }

// `seats` has the position of the rod in each lane. Lanes from `count` on repeat the last one.
pub type Lanes<n> {
  seats: [Size; n],
  sizes: [Size; n],
  count: Size,
  pub readonly kind: StepKind,
  factors: Factors<n>,
}
  claim @factors.rows.size == @sizes[0]
  claim every k in 0..n { 1 <= @sizes[n - 1] <= @sizes[k] <= @sizes[0] }
  claim every k in 0..n {
    every earlier in 0..k { k >= @count or @seats[earlier] != @seats[k] }
  }

// Whether it was prepared for rods of these sizes.
pub spec fn Lanes.fits(self, rods: [Rod]) -> Bool {
  every k in 0..n {
    @seats[k] < rods.size and rods[@seats[k]].size() == @sizes[k]
  }
}

// Whether these are the positions of different rods, longest first.
pub spec fn is_lineup(seats: [Size], rods: [Rod]) -> Bool {
  (every seat in seats { seat < rods.size }) and every j in 0..seats.size {
    every i in 0..j {
      seats[i] != seats[j] and rods[seats[i]].size() >= rods[seats[j]].size()
    }
  }
}

// The rods and the time step have to be ordinary.
pub fn Lanes.prepare(rods: [Rod], group: Group, time_step: F64, kind: StepKind) -> Lanes<n> {
  proved require are_whole(rods), is_lineup(group, rods)

  claim result.fits(rods) and result.kind == kind

  seats: [Size; n] = per_lane(lane => group[min(lane, group.size - 1)])
  (zeros, ones) = ([0.0; n], [1.0; n])
  padding = CellFactors<n> { mass: zeros, link: zeros, inverse: zeros, back: ones }
  var factors = Factors<n> {
    rows: List.filled(rods[seats[0]].size(), padding),
    first_link: zeros,
    last_link: zeros,
    uptake: zeros,
  }

  for lane, seat in seats {
    fill_lane(edit factors, lane, rods[seat], swept_time(time_step, kind))
  }

  sizes: [Size; n] = per_lane(lane => rods[seats[lane]].size())
  Lanes { seats, sizes, count: group.size, kind, factors }
}

// A centered step starts with a backward one of half the time.
fn swept_time(time_step: F64, kind: StepKind) -> F64 {
  if kind is :centered { 0.5 * time_step } else { time_step }
}

// The heat that crosses each face in a step, for each degree of difference. Face i comes before
// cell i, and a ring's seam is both the first and the last.
fn links_of(rod: Rod, time_step: F64) -> List<F64> {
  require rod.is_whole()

  claim result.size == rod.size() + 1

  size = rod.size()
  halves = List.filled_by(size, i => rod.widths[i] / (2.0 * rod.conductivities[i]))
  var links = List.filled(size + 1, time_step / (halves[size - 1] + halves[0]))
  for i in 1..size { links[i] = time_step / (halves[i - 1] + halves[i]) }
  if rod.ends is :open(first, last) {
    links[0] = end_link(first, halves[0], time_step)
    links[size] = end_link(last, halves[size - 1], time_step)
  }

  links
}

fn end_link(end: End, half_resistance: F64, time_step: F64) -> F64 {
  match end {
    :held(_) => time_step / half_resistance
    :exchanging(_, coefficient) => time_step / (half_resistance + 1.0 / coefficient)
    :fed(_) => 0.0
  }
}

// Eliminates from each end, as the careful step does from one, and never subtracts.
fn fill_lane<n>(edit factors: Factors<n>, lane: Size, rod: Rod, time_step: F64) {
  require lane < n, rod.is_whole(), rod.size() <= factors.rows.size

  claim factors.rows.size == (old factors).rows.size

  (size, links) = (rod.size(), links_of(rod, time_step))
  unknowns = if rod.ends is :ring { size - 1 } else { size }
  edit rows = factors.rows[..size]
  for i, edit row in rows {
    row.mass[lane] = rod.widths[i] * rod.capacities[i]
    row.link[lane] = links[i + 1]
    row.back[lane] = 0.0
  }

  var behind = links[0], drawn_onward = 0.0
  for i in 0..unknowns {
    own = rows[i].mass[lane] + behind
    rows[i].inverse[lane] = 1.0 / (own + links[i + 1])
    behind = own * rows[i].onward(lane)
    drawn_onward = (drawn_onward + rows[i].mass[lane]) * rows[i].onward(lane)
  }

  var ahead = links[unknowns], drawn_back = 0.0
  for i in reverse 0..unknowns {
    own = rows[i].mass[lane] + ahead
    rows[i].back[lane] = links[i] / (own + links[i])
    ahead = own * rows[i].back[lane]
    drawn_back = (drawn_back + rows[i].mass[lane]) * rows[i].back[lane]
  }

  if rod.ends is :ring {
    factors.uptake[lane] = rows[size - 1].mass[lane] + drawn_onward + drawn_back
  }

  (factors.first_link[lane], factors.last_link[lane]) = (links[0], links[size])
}

// The temperatures before a step, the heat that sources and fed flows give, and the temperatures
// after it. One group after another uses these, so they stay in the cache.
pub data Scratch<n> {
  starts: List<[F64; n]> = [],
  gains: List<[F64; n]> = [],
  x: List<[F64; n]> = [],
}

fn Scratch.make_room(edit self, size: Size) {
  claim size <= @starts.size and size <= @gains.size and size <= @x.size

  @starts.grow_to(size, [0.0; n])
  @gains.grow_to(size, [0.0; n])
  @x.grow_to(size, [0.0; n])
}

// How far a rod has got with one step. If it `overshoots`, a centered step would leave its range,
// even in wide numbers. It's `stepped` once it has its outcome, solved or not.
pub type Progress = waiting | overshoots | stepped(Step)

// Whether a rod has either been given this kind of step, or has kept its temperatures and any step
// that it had.
pub spec fn has_advanced(
  kind: StepKind,
  rod: Rod,
  earlier: Progress,
  before: [F64],
  later: Progress,
  after: [F64],
) -> Bool {
  if later is :stepped(step) and earlier is not :stepped(_) {
    step.kind == kind and is_stepped(step.outcome, rod, after)
  } else {
    identical(after, before) and (earlier is not :stepped(_) or identical(later, earlier))
  }
}

// Steps each rod that hasn't been stepped yet, if its answer passes its checks. The `next` group is
// only fetched from memory.
pub fn Lanes.step(
  self,
  rods: [Rod],
  time_step: F64,
  next: Lanes<n>,
  edit scratch: Scratch<n>,
  edit temperatures: [List<F64>],
  edit progress: [Progress],
) {
  proved require are_whole(rods), @fits(rods), next.fits(rods)
  proved require are_sized_for(temperatures, rods), progress.size == rods.size

  claim every i, rod in rods {
    has_advanced(@kind, rod, (old progress)[i], (old temperatures)[i], progress[i], temperatures[i])
  }

  if @seats.all(seat => progress[seat] is :stepped(_)) { return }

  Verdict { is_sound, overshoots, heat_in } =
    @attempt(rods, time_step, next, temperatures, edit scratch)

  var is_kept = [false; n]
  for lane, seat in @seats {
    invariant every i in 0..rods.size {
      identical(progress[i], (old progress)[i])
        or (progress[i] is :overshoots and (old progress)[i] is not :stepped(_))
    }

    invariant every k in 0..n {
      if is_kept[k] { k < @count and (old progress)[@seats[k]] is not :stepped(_) }
    }

    if lane >= @count or progress[seat] is :stepped(_) { continue }

    is_kept[lane] = is_sound[lane]
    if overshoots[lane] { progress[seat] = :overshoots }
  }

  if not is_kept.has(true) { return }

  // A lane that isn't kept still needs its temperatures, so it's given a spare list to fill.
  var lists = [List<F64>(); n]
  for lane, seat in @seats {
    invariant every k in 0..lane { lists[k].size == @sizes[k] }
    invariant every i in 0..rods.size {
      identical(temperatures[i], (old temperatures)[i])
        or any k in 0..lane { is_kept[k] and @seats[k] == i }
    }

    lists[lane] = if is_kept[lane] {
      temperatures[seat].take()
    } else {
      List.filled(@sizes[lane], 0.0)
    }
  }

  deinterleave(scratch.x[..@sizes[0]], 1.0 / magnification, edit lists)
  for lane, seat in @seats {
    invariant every i, rod in rods {
      has_advanced(
        @kind,
        rod,
        (old progress)[i],
        (old temperatures)[i],
        progress[i],
        temperatures[i],
      )
        or any k in lane..n {
          is_kept[k] and @seats[k] == i and (old progress)[i] is not :stepped(_)
        }
    }

    if not is_kept[lane] { continue }

    temperatures[seat] = lists[lane].take()
    (first, last) = (heat_in.first[lane], heat_in.last[lane])
    outcome: Outcome = if rods[seat].ends is :ring { :solved_ring } else { :solved(first, last) }
    progress[seat] = :stepped(Step { outcome, kind: @kind })
  }
}

// Leaves the new temperatures in `scratch.x`, magnified.
fn Lanes.attempt(
  self,
  rods: [Rod],
  time_step: F64,
  next: Lanes<n>,
  temperatures: [List<F64>],
  edit scratch: Scratch<n>,
) -> Verdict<n> {
  proved require are_whole(rods), @fits(rods), next.fits(rods)
  proved require are_sized_for(temperatures, rods)

  claim @sizes[0] <= scratch.x.size

  scratch.make_room(@sizes[0])
  interleave(@lists_in(temperatures), magnification, 0.0, edit scratch.starts[..@sizes[0]])
  @gather_gains(rods, magnification * swept_time(time_step, @kind), edit scratch.gains[..@sizes[0]])

  var outside = Pair<n> { first: [0.0; n], last: [0.0; n] }, fed = copy outside
  for lane, seat in @seats {
    :open(first, last) = rods[seat].ends else continue
    (outside.first[lane], outside.last[lane]) = (first.outside() else 0.0, last.outside() else 0.0)
    (fed.first[lane], fed.last[lane]) = (time_step * first.flow(), time_step * last.flow())
  }

  upcoming = Upcoming<n> {
    rows: next.factors.rows[..],
    temperatures: next.lists_in(temperatures),
    sources: next.sources_in(rods),
  }

  given = Given<n> {
    sizes: @sizes,
    starts: scratch.starts[..@sizes[0]],
    gains: scratch.gains[..@sizes[0]],
    outside: outside.scaled(magnification),
    fed,
  }

  edit x = scratch.x[..@sizes[0]]
  match @kind {
    :backward => sweeps.step_backward(@factors, given, upcoming, edit x)
    :centered => sweeps.step_centered(@factors, given, upcoming, edit x)
  }
}

inline fn Lanes.lists_in(self, lists: [List<F64>]) -> [[F64]; n] {
  var all: [[F64]; n] = [[]; n]
  for lane, seat in @seats { all[lane] = lists[seat][..] }
  all
}

inline fn Lanes.sources_in(self, rods: [Rod]) -> [[F64]; n] {
  var all: [[F64]; n] = [[]; n]
  for lane, seat in @seats { all[lane] = rods[seat].sources[..] }
  all
}

// Each gain is `scale` times a cell's source and fed flows. Those are added first, and with one
// rounding, since they may cancel.
fn Lanes.gather_gains(self, rods: [Rod], scale: F64, edit gains: [[F64; n]]) {
  proved require are_whole(rods), @fits(rods), gains.size == @sizes[0]

  var sources = @sources_in(rods)
  if sources.all(each => each.is_empty()) {
    gains.fill([0.0; n])
  } else {
    zeros = List.filled(if sources.any(each => each.is_empty()) { @sizes[0] } else { 0 }, 0.0)
    for lane, size in @sizes {
      if sources[lane].is_empty() { sources[lane] = zeros[..size] }
    }

    interleave(sources, scale, 0.0, edit gains)
  }

  for lane, seat in @seats {
    :open(first, last) = rods[seat].ends else continue
    for (cell, flow) in [(0, first.flow()), (@sizes[lane] - 1, last.flow())] {
      if flow != 0.0 { gains[cell][lane] = scale * (rods[seat].source(cell) + flow) }
    }

    if @sizes[lane] == 1 and first.flow() != 0.0 and last.flow() != 0.0 {
      gains[0][lane] = scale * math.exact_sum([rods[seat].source(0), first.flow(), last.flow()])
    }
  }
}
