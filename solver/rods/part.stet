// The work of one core: a run of the caller's rods, stepped in lanes where F64s are enough, and
// carefully where they aren't.

must only panic explicitly

import ./careful
import ./groups { Groups }
import ./lanes { Progress, has_advanced }
import ./rod { Rod, Step, StepKind, are_sized_for, are_whole, is_step_for }

// Any rod may need a backward step, even if centered ones were chosen.
pub type Part { backward: Groups, centered: Groups? }
  claim @backward.kind is :backward
  claim if @centered is some(groups) { groups.kind is :centered }

// Whether it was prepared for rods of these sizes, and for this kind of step.
pub spec fn Part.fits(self, rods: [Rod], kind: StepKind) -> Bool {
  @backward.fits(rods) and match @centered {
    some(groups) => kind is :centered and groups.fits(rods)
    none => kind is :backward
  }
}

pub fn Part.prepare(rods: [Rod], time_step: F64, kind: StepKind) -> Part {
  proved require are_whole(rods)

  claim result.fits(rods, kind)

  Part {
    backward: Groups.prepare(rods, time_step, :backward),
    centered: if kind is :centered { Groups.prepare(rods, time_step, :centered) } else { none },
  }
}

// Each rod gets the first of these that works for it: a centered step, if those were chosen, and
// then a backward one. Each kind is tried in the lanes, and then carefully.
pub fn Part.step(self, rods: [Rod], time_step: F64, edit temperatures: [List<F64>]) -> List<Step> {
  proved require are_whole(rods), are_sized_for(temperatures, rods)
  proved require @fits(rods, :backward) or @fits(rods, :centered)

  claim result.size == temperatures.size
  claim every i, rod in rods {
    is_step_for(result[i], rod, (old temperatures)[i], temperatures[i])
  }

  claim if @fits(rods, :backward) {
    every step in result { step.kind is :backward }
  }

  var progress = List.filled(rods.size, Progress.waiting)
  if @centered is some(groups) {
    groups.step(rods, time_step, edit temperatures, edit progress)
    for i, rod in rods {
      invariant every j, each in rods {
        has_advanced(:centered, each, :waiting, (old temperatures)[j], progress[j], temperatures[j])
      }

      if progress[i] is not :waiting { continue }

      outcome = careful.step_centered(rod, time_step, edit temperatures[i]) else continue
      progress[i] = :stepped(Step { outcome, kind: :centered })
    }
  }

  @backward.step(rods, time_step, edit temperatures, edit progress)
  for i, rod in rods {
    invariant every j, each in rods {
      if progress[j] is :stepped(step) {
        is_step_for(step, each, (old temperatures)[j], temperatures[j])
          and (step.kind is :backward or @centered is not none)
      } else {
        j >= i and identical(temperatures[j], (old temperatures)[j])
      }
    }

    if progress[i] is :stepped(_) { continue }

    outcome = careful.step(rod, time_step, edit temperatures[i])
    progress[i] = :stepped(Step { outcome, kind: :backward })
  }

  progress.map(each => if each is :stepped(step) { step } else { never })
}
