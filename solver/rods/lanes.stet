// Puts a group of rods in lanes, and moves their temperatures in and out for each step.

must only panic explicitly

import math
import ../interleave { deinterleave, interleave, per_lane }
import ../plan { Group }
import ./rod { End, Outcome, Rod }
import ./sweeps { Factors, Pair, Row, Scratch, Upcoming, Verdict, magnification }

// `seats` has the rod in each lane, longest first. Spare lanes repeat the last one.
pub type Lanes<n> { seats: [Size; n], count: Size, factors: Factors<n> }

// The rods and the time step have to be ordinary.
pub fn Lanes.prepare(rods: [Rod], group: Group, time_step: F64) -> Lanes<n> {
  seats: [Size; n] = per_lane(lane => group[min(lane, group.size - 1)])
  (zeros, ones) = ([0.0; n], [1.0; n])
  padding = Row<n> { mass: zeros, link: zeros, inverse: zeros, back: ones }
  var factors = Factors<n> {
    rows: List.filled(rods[seats[0]].size(), padding),
    first_link: zeros,
    last_link: zeros,
    uptake: zeros,
  }

  for lane, seat in seats { fill_lane(edit factors, lane, rods[seat], time_step) }
  Lanes { seats, count: group.size, factors }
}

// The heat that crosses each face in a step, for each degree of difference. Face i comes before
// cell i, and a ring's seam is both the first and the last.
fn links_of(rod: Rod, time_step: F64) -> List<F64> {
  require rod.is_whole()

  claim result.size == rod.size() + 1

  size = rod.size()
  halves = List.filled_by(size, i => rod.widths[i] / (2.0 * rod.conductivities[i]))
  var links = List.filled(size + 1, time_step / (halves[size - 1] + halves[0]))
  for i in 1..size { links[i] = time_step / (halves[i - 1] + halves[i]) }
  if rod.ends is :open(first, last) {
    links[0] = end_link(first, halves[0], time_step)
    links[size] = end_link(last, halves[size - 1], time_step)
  }

  links
}

fn end_link(end: End, half_resistance: F64, time_step: F64) -> F64 {
  match end {
    :held(_) => time_step / half_resistance
    :exchanging(_, coefficient) => time_step / (half_resistance + 1.0 / coefficient)
    :fed(_) => 0.0
  }
}

// Eliminates from each end, as the careful step does from one, and never subtracts.
fn fill_lane<n>(edit factors: Factors<n>, lane: Size, rod: Rod, time_step: F64) {
  require lane < n, rod.is_whole(), rod.size() <= factors.rows.size

  claim factors.rows.size == (old factors).rows.size

  (size, links) = (rod.size(), links_of(rod, time_step))
  unknowns = if rod.ends is :ring { size - 1 } else { size }
  edit rows = factors.rows[..size]
  for i, edit row in rows {
    row.mass[lane] = rod.widths[i] * rod.capacities[i]
    row.link[lane] = links[i + 1]
    row.back[lane] = 0.0
  }

  var behind = links[0], drawn_onward = 0.0
  for i in 0..unknowns {
    own = rows[i].mass[lane] + behind
    rows[i].inverse[lane] = 1.0 / (own + links[i + 1])
    behind = own * rows[i].onward(lane)
    drawn_onward = (drawn_onward + rows[i].mass[lane]) * rows[i].onward(lane)
  }

  var ahead = links[unknowns], drawn_back = 0.0
  for i in reverse 0..unknowns {
    own = rows[i].mass[lane] + ahead
    rows[i].back[lane] = links[i] / (own + links[i])
    ahead = own * rows[i].back[lane]
    drawn_back = (drawn_back + rows[i].mass[lane]) * rows[i].back[lane]
  }

  if rod.ends is :ring {
    factors.uptake[lane] = rows[size - 1].mass[lane] + drawn_onward + drawn_back
  }

  (factors.first_link[lane], factors.last_link[lane]) = (links[0], links[size])
}

// Steps each rod whose answer passes its checks, and gives it an outcome. The `next` group is only
// fetched from memory.
pub fn Lanes.step(
  self,
  rods: [Rod],
  time_step: F64,
  next: Lanes<n>,
  edit scratch: Scratch<n>,
  edit temperatures: [List<F64>],
  edit outcomes: [Outcome?],
) {
  sizes: [Size; n] = per_lane(lane => temperatures[@seats[lane]].size)
  scratch.make_room(sizes[0])
  starts: [[F64]; n] = per_lane(lane => temperatures[@seats[lane]][..])
  interleave(starts, magnification, 0.0, edit scratch.starts[..sizes[0]])
  @gather_gains(rods, sizes, magnification * time_step, edit scratch.gains[..sizes[0]])

  var outside = Pair<n> { first: [0.0; n], last: [0.0; n] }, fed = copy outside
  for lane, seat in @seats {
    :open(first, last) = rods[seat].ends else continue
    (outside.first[lane], outside.last[lane]) = (first.outside() else 0.0, last.outside() else 0.0)
    (fed.first[lane], fed.last[lane]) = (time_step * first.flow(), time_step * last.flow())
  }

  upcoming = Upcoming<n> {
    rows: next.factors.rows[..],
    temperatures: per_lane(lane => temperatures[next.seats[lane]][..]),
    sources: per_lane(lane => rods[next.seats[lane]].sources[..]),
  }

  Verdict { is_sound, inflows } = @factors.step(outside, fed, upcoming, edit scratch)

  // A lane that isn't sound still needs its temperatures, so it's given a spare list to fill.
  var lists = [List<F64>(); n]
  for lane, seat in @seats {
    is_kept = lane < @count and is_sound[lane]
    lists[lane] = if is_kept { temperatures[seat].take() } else { List.filled(sizes[lane], 0.0) }
  }

  deinterleave(scratch.x[..sizes[0]], 1.0 / magnification, edit lists)
  for lane, seat in @seats {
    if not (lane < @count and is_sound[lane]) { continue }

    temperatures[seat] = lists[lane].take()
    (first, last) = (inflows.first[lane], inflows.last[lane])
    outcomes[seat] = if rods[seat].ends is :ring { :solved_ring } else { :solved(first, last) }
  }
}

// Each gain is `scale` times a cell's source and fed flows. Those are added first, and with one
// rounding, since they may cancel.
fn Lanes.gather_gains(self, rods: [Rod], sizes: [Size; n], scale: F64, edit gains: [[F64; n]]) {
  var sources: [[F64]; n] = per_lane(lane => rods[@seats[lane]].sources[..])
  if sources.all(each => each.is_empty()) {
    gains.fill([0.0; n])
  } else {
    zeros = List.filled(if sources.any(each => each.is_empty()) { sizes[0] } else { 0 }, 0.0)
    for lane, size in sizes {
      if sources[lane].is_empty() { sources[lane] = zeros[..size] }
    }

    interleave(sources, scale, 0.0, edit gains)
  }

  for lane, seat in @seats {
    :open(first, last) = rods[seat].ends else continue
    for (cell, flow) in [(0, first.flow()), (sizes[lane] - 1, last.flow())] {
      if flow != 0.0 { gains[cell][lane] = scale * (rods[seat].source(cell) + flow) }
    }

    if sizes[lane] == 1 and first.flow() != 0.0 and last.flow() != 0.0 {
      gains[0][lane] = scale * math.exact_sum([rods[seat].source(0), first.flow(), last.flow()])
    }
  }
}
