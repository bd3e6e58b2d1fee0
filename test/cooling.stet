// Steps models until they've cooled to nothing, and checks that no step on the way costs over three
// times what the first did.

import tridiagonal { Factors, Matrix }

data Wrong { what: Text }

data Model { name: Text, matrices: List<Matrix>, factors: Factors }

// Each cell has `link` to its neighbors, and the ends are held at zero.
fn rods(sizes: [Size], link: F64, diagonal: F64) -> Model {
  matrices = sizes.map(size => {
    Matrix.open([link].repeat(size - 1), [diagonal].repeat(size), [link].repeat(size - 1))
  })

  Model { name: "{sizes.size} rods", factors: tridiagonal.factor(matrices), matrices }
}

fn Model.step(self, edit heat: List<List<F64>>) {
  for outcome in @factors.solve_in_place(edit heat) {
    if outcome is :unsolved(reason) { fail reason }
  }
}

fn Model.time_step(self, heat: [List<F64>]) -> Duration {
  var values = copy heat
  start = Clock.monotonic()
  @step(edit values)
  Clock.monotonic() - start
}

// The two take turns, and each keeps its best time, so that a busy machine can't fail this.
fn Model.keeps_pace(self, warm: [List<F64>], cooled: [List<F64>]) -> Bool {
  var best_warm = 1h, best_cooled = 1h
  for round in 1..=200 {
    best_warm = min(best_warm, @time_step(warm))
    best_cooled = min(best_cooled, @time_step(cooled))
    if round >= 3 and best_cooled <= best_warm * 3 { return true }
  }

  false
}

// Starts every cell at 1, and times one step in every `stride`. Returns what heat is left.
fn Model.cool(self, steps: Size, stride: Size) -> List<List<F64>> {
  warm = @matrices.map(matrix => [1.0].repeat(matrix.size()))
  var heat = copy warm
  for step in 1..=steps {
    @step(edit heat)
    if step % stride == 0 and not @keeps_pace(warm, heat) {
      fail Wrong { what: "{@name} are slow after {step} steps" }
    }
  }

  heat
}

fn Model.check_cools_to_nothing(self, steps: Size, stride: Size) {
  if @cool(steps, stride).any(cells => cells.any(cell => cell != 0.0)) {
    fail Wrong { what: "{@name} still have heat after {steps} steps" }
  }
}

fn main() {
  rods(List.filled(1000, 16), -1.0, 3.0).check_cools_to_nothing(30_000, stride: 250)

  // The long rods are still warm when the short ones are cold.
  _ = rods(List.filled_by(2000, i => 8 + i % 57), -10.0, 21.0).cool(10_000, stride: 250)
}
