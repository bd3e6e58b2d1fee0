// Steps heat, or anything else that diffuses, along many rods at a time.

pub module

must only panic explicitly

import parallel
import ./solver/plan { is_cut_of }
import ./solver/rods/part { Part }
import ./solver/rods/rod { are_sized_for, are_whole, is_outcome_for, is_step_for }
import ./solver/rods/steady

pub type Rod = rod.Rod
pub type Ends = rod.Ends
pub type End = rod.End
pub type Outcome = rod.Outcome
pub type Reason = rod.Reason
pub type Step = rod.Step
pub type StepKind = rod.StepKind

pub type Side = first | last

// Why a whole call was refused, and changed nothing. `rod` is a position in the batch.
pub type Refusal =
  | bad_time_step
  | no_cells(rod: Size)
  | sizes_differ(rod: Size)
  | count(rods: Size, temperatures: Size)
  | size(rod: Size, cells: Size, given: Size)
  | no_such_rod(rod: Size)
  | no_such_end(rod: Size)

Refusal is Shown {
  fn text(self) -> Text {
    match self {
      :bad_time_step => "the time step isn't finite and positive"
      :no_cells(at) => "rod {at} has no cells"
      :sizes_differ(at) => "the lists of rod {at} have different sizes"
      :count(rods, temperatures) => "there are {rods} rods and {temperatures} lists of temperatures"
      :size(at, cells, given) => "rod {at} has {cells} cells, and was given {given} numbers"
      :no_such_rod(at) => "there's no rod {at}"
      :no_such_end(at) => "rod {at} doesn't have that kind of end there"
    }
  }
}

// A batch of rods that's ready to be stepped.
pub type Model {
  pub readonly rods: List<Rod>,
  pub readonly time_step: F64,
  pub readonly kind: StepKind,
  sizes: List<Size>,
  bounds: List<Int>,
  parts: List<Part>,
} where bounds.size == parts.size + 1
  claim are_whole(@rods) and is_cut_of(@bounds, @rods.size)
  claim @sizes.size == @rods.size and every i, each in @rods { @sizes[i] == each.size() }
  claim are_parts_of(@parts, @rods, @bounds, @kind)

// A rod with bad numbers is kept too, and each step gives the reason. One that can't be given a
// centered step gets a backward one.
pub fn prepare(take rods: List<Rod>, time_step: F64, kind: StepKind = :backward) -> Model
    fails Refusal {
  claim succeeds == (time_step.is_finite() and time_step > 0.0 and are_whole(rods))
  claim if succeeds {
    identical(result.rods, rods) and result.time_step == time_step and result.kind == kind
  }

  if not (time_step.is_finite() and time_step > 0.0) { fail :bad_time_step }
  check_rods(rods)

  sizes = rods.map(each => each.size())
  bounds = plan.part_bounds(sizes)
  parts = parallel.filled_by(bounds.size - 1, k => {
    Part.prepare(rods[bounds[k]..bounds[k + 1]], time_step, kind)
  })

  Model { rods, time_step, kind, sizes, bounds, parts }
}

// Moves each rod's temperatures on by one time step, and returns the heat that came in through its
// ends, or the reason that it kept them.
pub fn Model.step(self, edit temperatures: [List<F64>]) -> List<Outcome> fails Refusal {
  claim succeeds == are_sized_for(old temperatures, @rods)
  claim if succeeds { result.size == @rods.size }
  claim if succeeds {
    every i, each in result {
      is_outcome_for(each, @rods[i], (old temperatures)[i], temperatures[i])
    }
  }

  claim if fails { identical(temperatures, old temperatures) }

  check_sizes(@sizes, temperatures)
  by_part = in_parts(:step(@parts, @time_step), @rods, @bounds, edit temperatures)
  gathered(by_part, @bounds, step => step.outcome)
}

// The same as `step`, and also says which kind of step each rod got.
pub fn Model.step_with_kinds(self, edit temperatures: [List<F64>]) -> List<Step> fails Refusal {
  claim succeeds == are_sized_for(old temperatures, @rods)
  claim if succeeds { result.size == @rods.size }
  claim if succeeds {
    every i, each in result {
      is_step_for(each, @rods[i], (old temperatures)[i], temperatures[i])
    }
  }

  claim if succeeds and @kind is :backward {
    every each in result { each.kind is :backward }
  }

  claim if fails { identical(temperatures, old temperatures) }

  check_sizes(@sizes, temperatures)
  by_part = in_parts(:step(@parts, @time_step), @rods, @bounds, edit temperatures)
  gathered(by_part, @bounds, step => step)
}

// Replaces each rod's temperatures with those that no step would change, and returns the flow in
// through its ends, or the reason that it kept them.
pub fn settle(rods: [Rod], edit temperatures: [List<F64>]) -> List<Outcome> fails Refusal {
  claim succeeds == (are_whole(rods) and are_sized_for(old temperatures, rods))
  claim if succeeds { result.size == rods.size }
  claim if succeeds {
    every i, each in result {
      is_outcome_for(each, rods[i], (old temperatures)[i], temperatures[i])
    }
  }

  claim if fails { identical(temperatures, old temperatures) }

  check_rods(rods)
  sizes = rods.map(each => each.size())
  check_sizes(sizes, temperatures)

  bounds = plan.part_bounds(sizes)
  gathered(in_parts(:settle, rods, bounds, edit temperatures), bounds, step => step.outcome)
}

// What a call does to its rods. To step them, it needs the parts that they were prepared in.
type Job = step(parts: [Part], time_step: F64) | settle

// Does a job on all cores, and returns the steps of each part's rods.
fn in_parts(
  job: Job,
  rods: [Rod],
  bounds: [Int],
  edit temperatures: [List<F64>],
) -> List<List<Step>> {
  proved require are_whole(rods), are_sized_for(temperatures, rods), is_cut_of(bounds, rods.size)
  proved require if job is :step(parts, _) {
    are_parts_of(parts, rods, bounds, :backward) or are_parts_of(parts, rods, bounds, :centered)
  }

  claim is_cut_by(result, bounds)
  claim every k, steps in result {
    every i in bounds[k]..bounds[k + 1] {
      is_step_for(steps[i - bounds[k]], rods[i], (old temperatures)[i], temperatures[i])
    }
  }

  claim if job is :step(parts, _) and are_parts_of(parts, rods, bounds, :backward) {
    every steps in result {
      every step in steps { step.kind is :backward }
    }
  }

  parallel.map_parts(edit temperatures, bounds, (k, edit own) => {
    invariant every i in bounds[k]..temperatures.size {
      identical(temperatures[i], (old temperatures)[i])
    }

    prove identical(own, (old temperatures)[bounds[k]..bounds[k + 1]])
    own_rods = rods[bounds[k]..bounds[k + 1]]
    match job {
      :step(parts, time_step) => parts[k].step(own_rods, time_step, edit own)
      :settle => steady.settle_all(own_rods, edit own)
    }
  })
}

// Joins the parts' steps, and keeps what's `wanted` of each.
inline fn gathered<T: Owned>(
  by_part: [List<Step>],
  bounds: [Int],
  wanted: pure fn(Step) -> T,
) -> List<T> {
  proved require is_cut_by(by_part, bounds), is_cut_of(bounds, bounds[by_part.size])

  var all = List<T>()
  all.reserve_exact(bounds[by_part.size])
  for k, steps in by_part {
    invariant all.size == bounds[k]

    for step in steps { all.push(wanted(step)) }
  }

  all
}

// Whether each part was prepared for its run of the rods, and for this kind of step.
spec fn are_parts_of(parts: [Part], rods: [Rod], bounds: [Int], kind: StepKind) -> Bool {
  is_cut_of(bounds, rods.size)
    and parts.size == bounds.size - 1
    and every k, each in parts { each.fits(rods[bounds[k]..bounds[k + 1]], kind) }
}

// Whether there's a list for each part, with a step for each of its rods.
spec fn is_cut_by(by_part: [List<Step>], bounds: [Int]) -> Bool {
  by_part.size == bounds.size - 1
    and every k, steps in by_part { steps.size == bounds[k + 1] - bounds[k] }
}

// Changes the outside temperature of an end that's held or exchanging.
pub fn Model.set_outside(edit self, at: Size, side: Side, outside: F64) fails Refusal {
  claim if fails { identical(self, old self) }

  end: End = match @end(at, side) {
    :held(_) => :held(outside)
    :exchanging(_, coefficient) => :exchanging(outside, coefficient)
    :fed(_) => fail :no_such_end(at)
  }

  @set_end(at, side, end)
}

// Changes the flow into an end that's fed.
pub fn Model.set_flow(edit self, at: Size, side: Side, flow: F64) fails Refusal {
  claim if fails { identical(self, old self) }

  if @end(at, side) is not :fed(_) { fail :no_such_end(at) }
  @set_end(at, side, :fed(flow))
}

// Replaces all of a rod's sources. An empty list removes them.
pub fn Model.set_sources(edit self, at: Size, take sources: List<F64>) fails Refusal {
  claim if fails { identical(self, old self) }

  if at >= @rods.size { fail :no_such_rod(at) }
  cells = @rods[at].size()
  if not (sources.size == cells or sources.is_empty()) { fail :size(at, cells, sources.size) }
  @rods[at].sources = sources
}

fn Model.end(self, at: Size, side: Side) -> End fails Refusal {
  if at >= @rods.size { fail :no_such_rod(at) }
  :open(first, last) = @rods[at].ends else fail :no_such_end(at)
  if side is :first { first } else { last }
}

fn Model.set_end(edit self, at: Size, side: Side, end: End) {
  require at < @rods.size

  if @rods[at].ends is :open(first, last) {
    @rods[at].ends = if side is :first { :open(end, last) } else { :open(first, end) }
  }
}

fn check_rods(rods: [Rod]) fails Refusal {
  claim succeeds == are_whole(rods)

  for at, each in rods {
    if each.size() == 0 { fail :no_cells(at) }
    if not each.is_whole() { fail :sizes_differ(at) }
  }
}

fn check_sizes(sizes: [Size], temperatures: [List<F64>]) fails Refusal {
  claim succeeds
    == (temperatures.size == sizes.size and every i, size in sizes { temperatures[i].size == size })

  if temperatures.size != sizes.size { fail :count(sizes.size, temperatures.size) }
  for at, size in sizes {
    if temperatures[at].size != size { fail :size(at, size, temperatures[at].size) }
  }
}
