// The work of one core: a run of the caller's rods, stepped in lanes where F64s are enough, and
// carefully where they aren't.

must only panic explicitly

import ../plan { Group, lane_count, max_padding }
import ./careful
import ./lanes { Lanes }
import ./rod { Outcome, Rod }
import ./sweeps { Scratch, is_ordinary }

pub type Part { wide: List<Lanes<lane_count>> = [], narrow: List<Lanes<1>> = [] }

pub fn Part.prepare(rods: [Rod], time_step: F64) -> Part {
  var order = List<Size>(), part = Part {}
  for at, each in rods {
    if is_ordinary(time_step) and each.is_made_of(is_ordinary) { order.push(at) }
  }

  order.sort_by_int(at => -rods[at].size())
  var done: Size = 0
  while done < order.size {
    decreases order.size - done

    next = order[done..].first_items(lane_count)
    own_rows = next.sum(at => Int(rods[at].size()))
    if lane_count * rods[next[0]].size() <= max_padding * own_rows {
      part.wide.push(Lanes<lane_count>.prepare(rods, copy next, time_step))
      done += next.size
    } else {
      part.narrow.push(Lanes<1>.prepare(rods, [next[0]], time_step))
      done += 1
    }
  }

  part
}

pub fn Part.step(
  self,
  rods: [Rod],
  time_step: F64,
  edit temperatures: [List<F64>],
) -> List<Outcome> {
  // The groups read the rods out of order, which the processor wouldn't fetch ahead for.
  for i in 0..rods.size { rods.prefetch(i) }

  var outcomes = List<Outcome?>.filled(rods.size, none)
  step_all(@wide, rods, time_step, edit temperatures, edit outcomes)
  step_all(@narrow, rods, time_step, edit temperatures, edit outcomes)
  List.filled_by(
    rods.size,
    i => outcomes[i] else careful.step(rods[i], time_step, edit temperatures[i]),
  )
}

fn step_all<n>(
  groups: [Lanes<n>],
  rods: [Rod],
  time_step: F64,
  edit temperatures: [List<F64>],
  edit outcomes: [Outcome?],
) {
  var scratch = Scratch<n> {}
  for at, group in groups {
    next = groups[min(at + 1, groups.size - 1)]
    group.step(rods, time_step, next, edit scratch, edit temperatures, edit outcomes)
  }
}
