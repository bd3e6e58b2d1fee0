// Small helpers for code that works on one number in each lane.

must only panic explicitly

import ./answer { flushed }

// Returns `f(lane)` for each lane.
pub inline fn per_lane<n, T: Copy>(f: fn(Size) -> T) -> [T; n] {
  var all = [f(0); n]
  for lane in 1..n { all[lane] = f(lane) }
  all
}

// Unlike `max` and `min`, each of these is one instruction, because it passes over a NaN in `next`.
pub inline fn larger(next: F64, so_far: F64) -> F64 {
  if next > so_far { next } else { so_far }
}

pub inline fn smaller(next: F64, so_far: F64) -> F64 {
  if next < so_far { next } else { so_far }
}

pub inline fn all_flushed<n>(unknowns: [F64; n], smallest: F64) -> [F64; n] {
  claim every k in 0..n { identical(result[k], flushed(unknowns[k], smallest)) }

  var all = [0.0; n]
  for k in 0..n { all[k] = flushed(unknowns[k], smallest) }
  all
}

// Flushes a number that a sweep of n lanes carries on to its next row, if it's under `floor`.
//
// One lane by itself waits for each row's arithmetic. A choice between two numbers adds to that
// wait, and a branch that the processor predicts doesn't, which makes a lone system or rod about
// twice as fast. The prefetch is only here because the compiler can't turn it into a choice.
pub inline fn dropped<n>(number: F64, floor: F64) -> F64 {
  if number.abs() < floor {
    if n == 1 { anything.prefetch(0) }
    return 0.0
  }

  number
}

const anything = [0.0]
