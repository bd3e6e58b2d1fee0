// The work of one core: a run of the caller's rods, stepped in lanes where F64s are enough, and
// carefully where they aren't.

must only panic explicitly

import ../plan { first_group, lane_count }
import ./careful
import ./lanes { Lanes, is_lineup }
import ./rod {
  Outcome, Rod, Step, StepKind, are_sized_for, are_whole, is_outcome_for, is_step_for, is_stepped,
}
import ./sweeps { Scratch, is_ordinary }

pub type Part { together: List<Lanes<lane_count>> = [], alone: List<Lanes<1>> = [] }

// Whether it was prepared for rods of these sizes.
pub spec fn Part.fits(self, rods: [Rod]) -> Bool {
  all_fit(@together, rods) and all_fit(@alone, rods)
}

spec fn all_fit<n>(groups: [Lanes<n>], rods: [Rod]) -> Bool {
  every group in groups { group.fits(rods) }
}

pub fn Part.prepare(rods: [Rod], time_step: F64, kind: StepKind) -> Part {
  proved require are_whole(rods)

  claim result.fits(rods)

  if not is_ordinary(time_step) { return Part {} }

  order = ordinary_rods(rods)
  var part = Part {}, done: Size = 0
  while done < order.size {
    decreases order.size - done

    group = first_group(order[done..], at => rods[at].size())
    done += group.size
    if group.size == 1 {
      part.alone.push(Lanes<1>.prepare(rods, group, time_step, kind))
    } else {
      part.together.push(Lanes<lane_count>.prepare(rods, group, time_step, kind))
    }
  }

  part
}

fn ordinary_rods(rods: [Rod]) -> List<Size> {
  claim is_lineup(result, rods)

  var order = List<Size>()
  for at, each in rods {
    invariant every j in 0..order.size {
      order[j] < at and every i in 0..j { order[i] != order[j] }
    }

    if each.is_made_of(is_ordinary) { order.push(at) }
  }

  order.sort_by_int(at => -rods[at].size())
  order
}

// The part has to be prepared for backward steps.
pub fn Part.step(
  self,
  rods: [Rod],
  time_step: F64,
  edit temperatures: [List<F64>],
) -> List<Outcome> {
  proved require are_whole(rods), @fits(rods), are_sized_for(temperatures, rods)

  claim result.size == temperatures.size
  claim every i, rod in rods {
    is_outcome_for(result[i], rod, (old temperatures)[i], temperatures[i])
  }

  @step_the_rest(rods, time_step, edit temperatures, List.filled(rods.size, none))
}

// Gives each rod a centered step if it can, and otherwise just what `backward.step` would. The part
// itself has to be prepared for centered steps.
pub fn Part.step_centered(
  self,
  backward: Part,
  rods: [Rod],
  time_step: F64,
  edit temperatures: [List<F64>],
) -> List<Step> {
  proved require are_whole(rods), @fits(rods), are_sized_for(temperatures, rods)
  proved require backward.fits(rods)

  claim result.size == temperatures.size
  claim every i, rod in rods {
    is_step_for(result[i], rod, (old temperatures)[i], temperatures[i])
  }

  var centered = List<Outcome?>.filled(rods.size, none), overshoots = List.filled(rods.size, false)
  for at in @step_in_lanes(rods, time_step, edit temperatures, edit centered) {
    overshoots[at] = true
  }

  for i, rod in rods {
    invariant every j, each in rods {
      if centered[j] is none {
        identical(temperatures[j], (old temperatures)[j])
      } else {
        is_stepped(centered[j], each, temperatures[j])
      }
    }

    if centered[i] is none and not overshoots[i] {
      centered[i] = careful.step_centered(rod, time_step, edit temperatures[i])
    }
  }

  outcomes = backward.step_the_rest(rods, time_step, edit temperatures, centered)
  List.filled_by(rods.size, i => {
    Step { outcome: outcomes[i], kind: if centered[i] is none { :backward } else { :centered } }
  })
}

// Gives a backward step to each rod that has no outcome yet.
fn Part.step_the_rest(
  self,
  rods: [Rod],
  time_step: F64,
  edit temperatures: [List<F64>],
  take so_far: List<Outcome?>,
) -> List<Outcome> {
  proved require are_whole(rods), @fits(rods), are_sized_for(temperatures, rods)
  proved require so_far.size == rods.size
  proved require every i, rod in rods {
    so_far[i] is none or is_stepped(so_far[i], rod, temperatures[i])
  }

  claim result.size == temperatures.size
  claim every i, rod in rods {
    is_outcome_for(result[i], rod, (old temperatures)[i], temperatures[i])
      and (so_far[i] is none or result[i] is not :unsolved(_))
  }

  var outcomes = so_far
  _ = @step_in_lanes(rods, time_step, edit temperatures, edit outcomes)
  List.filled_by(rods.size, i => {
    outcomes[i] else careful.step(rods[i], time_step, edit temperatures[i])
  })
}

// Returns the positions of the rods whose centered step would leave their range.
fn Part.step_in_lanes(
  self,
  rods: [Rod],
  time_step: F64,
  edit temperatures: [List<F64>],
  edit outcomes: [Outcome?],
) -> List<Size> {
  proved require are_whole(rods), @fits(rods)
  proved require are_sized_for(temperatures, rods), outcomes.size == rods.size

  claim every at in result { at < rods.size }
  claim every i, rod in rods {
    (identical(outcomes[i], (old outcomes)[i])
        and identical(temperatures[i], (old temperatures)[i]))
      or is_stepped(outcomes[i], rod, temperatures[i])
  }

  // The groups read the rods out of order, which the processor wouldn't fetch ahead for.
  for i in 0..rods.size { rods.prefetch(i) }

  var overshooting = List<Size>()
  step_all(@together, rods, time_step, edit temperatures, edit outcomes, edit overshooting)
  step_all(@alone, rods, time_step, edit temperatures, edit outcomes, edit overshooting)
  overshooting
}

fn step_all<n>(
  groups: [Lanes<n>],
  rods: [Rod],
  time_step: F64,
  edit temperatures: [List<F64>],
  edit outcomes: [Outcome?],
  edit overshooting: List<Size>,
) {
  proved require are_whole(rods), all_fit(groups, rods)
  proved require are_sized_for(temperatures, rods), outcomes.size == rods.size

  claim every i, rod in rods {
    (identical(outcomes[i], (old outcomes)[i])
        and identical(temperatures[i], (old temperatures)[i]))
      or is_stepped(outcomes[i], rod, temperatures[i])
  }

  var scratch = Scratch<n> {}
  for at, group in groups {
    next = groups[min(at + 1, groups.size - 1)]
    group.step(
      rods,
      time_step,
      next,
      edit scratch,
      edit temperatures,
      edit outcomes,
      edit overshooting,
    )
  }
}
