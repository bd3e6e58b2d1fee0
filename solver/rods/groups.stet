// The rods of one part that can go in lanes, grouped and factored for one kind of step.

must only panic explicitly

import ../plan { first_group, lane_count }
import ./factors { is_ordinary }
import ./lanes { Lanes, Progress, Scratch, has_advanced, is_lineup }
import ./rod { Rod, StepKind, are_sized_for, are_whole }

pub type Groups {
  pub readonly kind: StepKind,
  together: List<Lanes<lane_count>> = [],
  alone: List<Lanes<1>> = [],
}
  claim are_for(@together, @kind) and are_for(@alone, @kind)

spec fn are_for<n>(groups: [Lanes<n>], kind: StepKind) -> Bool {
  every group in groups { group.kind == kind }
}

// Whether they were prepared for rods of these sizes.
pub spec fn Groups.fits(self, rods: [Rod]) -> Bool {
  all_fit(@together, rods) and all_fit(@alone, rods)
}

spec fn all_fit<n>(groups: [Lanes<n>], rods: [Rod]) -> Bool {
  every group in groups { group.fits(rods) }
}

pub fn Groups.prepare(rods: [Rod], time_step: F64, kind: StepKind) -> Groups {
  proved require are_whole(rods)

  claim result.fits(rods) and result.kind == kind

  if not is_ordinary(time_step) { return Groups { kind } }

  order = ordinary_rods(rods)
  var groups = Groups { kind }, done: Size = 0
  while done < order.size {
    decreases order.size - done

    group = first_group(order[done..], rods, rod => rod.size())
    done += group.size
    if group.size == 1 {
      groups.alone.push(Lanes<1>.prepare(rods, group, time_step, kind))
    } else {
      groups.together.push(Lanes<lane_count>.prepare(rods, group, time_step, kind))
    }
  }

  groups
}

fn ordinary_rods(rods: [Rod]) -> List<Size> {
  claim is_lineup(result, rods)

  var order = List<Size>()
  for at, each in rods {
    invariant every j in 0..order.size {
      order[j] < at and every i in 0..j { order[i] != order[j] }
    }

    if each.is_made_of(is_ordinary) { order.push(at) }
  }

  order.sort_by_int(at => -rods[at].size())
  order
}

// Tries their kind of step on each of their rods that hasn't been stepped yet.
pub fn Groups.step(
  self,
  rods: [Rod],
  time_step: F64,
  edit temperatures: [List<F64>],
  edit progress: [Progress],
) {
  proved require are_whole(rods), @fits(rods)
  proved require are_sized_for(temperatures, rods), progress.size == rods.size

  claim every i, rod in rods {
    has_advanced(@kind, rod, (old progress)[i], (old temperatures)[i], progress[i], temperatures[i])
  }

  // The groups read the rods out of order, which the processor wouldn't fetch ahead for.
  for i in 0..rods.size { rods.prefetch(i) }

  step_all(@together, @kind, rods, time_step, edit temperatures, edit progress)
  step_all(@alone, @kind, rods, time_step, edit temperatures, edit progress)
}

fn step_all<n>(
  groups: [Lanes<n>],
  kind: StepKind,
  rods: [Rod],
  time_step: F64,
  edit temperatures: [List<F64>],
  edit progress: [Progress],
) {
  proved require are_whole(rods), all_fit(groups, rods), are_for(groups, kind)
  proved require are_sized_for(temperatures, rods), progress.size == rods.size

  claim every i, rod in rods {
    has_advanced(kind, rod, (old progress)[i], (old temperatures)[i], progress[i], temperatures[i])
  }

  var scratch = Scratch<n> {}
  for at, group in groups {
    next = groups[min(at + 1, groups.size - 1)]
    group.step(rods, time_step, next, edit scratch, edit temperatures, edit progress)
  }
}
