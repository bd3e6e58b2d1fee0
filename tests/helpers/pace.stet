// Compares times, for the scripts in test/.

// Whether the other job takes at most three times as long as the base. The two take turns, and each
// keeps its best time, so that a busy machine can't fail this.
pub fn keeps_pace<E>(
  time_base: fn() -> Duration fails E,
  time_other: fn() -> Duration fails E,
) -> Bool {
  var best_base = 1h, best_other = 1h
  for round in 1..=200 {
    best_base = min(best_base, time_base())
    best_other = min(best_other, time_other())
    if round >= 3 and best_other <= best_base * 3 { return true }
  }

  false
}
