// A rod as its caller describes it, and what the caller gets back for it.

must only panic explicitly

// Each list has a number for every cell. A source is heat per unit of time, and a rod that has none
// can leave that list empty.
pub data Rod {
  widths: List<F64>,
  conductivities: List<F64>,
  capacities: List<F64>,
  ends: Ends,
  sources: List<F64> = [],
}

// A ring's last cell neighbors its first.
pub type Ends = ring | open(first: End, last: End)

// - `held`: the outside temperature is reached through the end cell's half resistance.
// - `exchanging`: it's reached through that, plus 1 / `coefficient`.
// - `fed`: this much heat flows in, per unit of time. A flow of 0 insulates the end.
pub type End = held(outside: F64) | exchanging(outside: F64, coefficient: F64) | fed(flow: F64)

// `first` and `last` are what came in through each end: heat in a step, or a flow in a steady
// state.
pub type Outcome = solved(first: F64, last: F64) | solved_ring | unsolved(Reason)

// A `backward` step takes each cell's inflows at the new temperatures. A `centered` one, also
// called Crank-Nicolson, averages those and the inflows at the previous temperatures.
pub type StepKind = backward | centered

// A rod's outcome, and the kind of step that it came from. Only a backward step can be unsolved.
pub data Step { outcome: Outcome, kind: StepKind }

// Why a rod kept its temperatures. It's the first of these that applies.
pub type Reason = not_finite | not_positive | no_steady_state | overflow | singular

Reason is Shown {
  fn text(self) -> Text {
    match self {
      :not_finite => "the rod holds a NaN or an infinity"
      :not_positive => "a width, conductivity, capacity or coefficient isn't positive"
      :no_steady_state =>
        "the rod's sources and fed flows don't balance, and it has no other way out"
      :overflow => "the answer is too large"
      :singular => "the rod is too stiff to solve"
    }
  }
}

pub fn Rod.size(self) -> Size { @widths.size }

// Whether it has cells, and its lists agree on how many.
pub fn Rod.is_whole(self) -> Bool {
  @size() >= 1
    and @conductivities.size == @size()
    and @capacities.size == @size()
    and (@sources.size == @size() or @sources.is_empty())
}

// Whether each rod has cells, and its lists agree on how many.
pub spec fn are_whole(rods: [Rod]) -> Bool {
  every each in rods { each.is_whole() }
}

// Whether there's a list for each rod, with a number for each cell.
pub spec fn are_sized_for(temperatures: [List<F64>], rods: [Rod]) -> Bool {
  temperatures.size == rods.size and every i, each in rods { temperatures[i].size == each.size() }
}

// Whether an outcome is for this kind of rod, and only a solution has replaced its temperatures.
pub spec fn is_outcome_for(outcome: Outcome, rod: Rod, before: [F64], after: [F64]) -> Bool {
  after.size == before.size and match outcome {
    :solved(_, _) => rod.ends is not :ring
    :solved_ring => rod.ends is :ring
    :unsolved(_) => identical(after, before)
  }
}

// The same for a step, which is only centered if it's solved.
pub spec fn is_step_for(step: Step, rod: Rod, before: [F64], after: [F64]) -> Bool {
  is_outcome_for(step.outcome, rod, before, after)
    and (step.kind is :backward or step.outcome is not :unsolved(_))
}

pub spec fn is_stepped(outcome: Outcome?, rod: Rod, temperatures: [F64]) -> Bool {
  temperatures.size == rod.size() and match outcome {
    some(:solved(_, _)) => rod.ends is not :ring
    some(:solved_ring) => rod.ends is :ring
    else => false
  }
}

internal fn End.outside(self) -> F64? {
  match self {
    :held(outside) | :exchanging(outside, _) => outside
    :fed(_) => none
  }
}

internal fn End.flow(self) -> F64 {
  if self is :fed(flow) { flow } else { 0.0 }
}

internal fn Rod.source(self, cell: Size) -> F64 {
  require @is_whole(), cell < @size()

  if @sources.is_empty() { 0.0 } else { @sources[cell] }
}

internal fn Rod.has_end(self, test: fn(End) -> Bool) -> Bool {
  @ends is :open(first, last) and (test(first) or test(last))
}

// Whether each width, conductivity, capacity and coefficient passes a test.
internal fn Rod.is_made_of(self, test: fn(F64) -> Bool) -> Bool {
  @widths.all(test)
    and @conductivities.all(test)
    and @capacities.all(test)
    and not @has_end(end => end is :exchanging(_, coefficient) and not test(coefficient))
}

// What's plainly wrong with its numbers.
internal fn Rod.flaw(self, temperatures: [F64]) -> Reason? {
  is_finite = temperatures.all(temperature => temperature.is_finite())
    and @sources.all(source => source.is_finite())
    and @is_made_of(number => number.is_finite())
    and not @has_end(end => not (end.outside() else end.flow()).is_finite())
  if not is_finite { return :not_finite }
  if not @is_made_of(number => number > 0.0) { return :not_positive }
  none
}

// The lowest and highest of its previous and outside temperatures.
internal fn Rod.range(self, previous: [F64]) -> (F64, F64) {
  var low = F64.infinity(), high = -F64.infinity()
  for temperature in previous {
    (low, high) = (min(low, temperature), max(high, temperature))
  }

  if @ends is :open(first, last) {
    for end in [first, last] {
      if end.outside() is some(outside) { (low, high) = (min(low, outside), max(high, outside)) }
    }
  }

  (low, high)
}

// Whether it has a source or a fed flow.
internal fn Rod.is_driven(self) -> Bool {
  @sources.any(source => source != 0.0) or @has_end(end => end.flow() != 0.0)
}
