// Steps models until they've cooled to nothing, and checks that no step on the way costs over three
// times what the first did.

import tridiagonal { Answer, Factors, Matrix }
import /tests/helpers/pace { keeps_pace }

data Wrong { what: Text }

type Way = in_place | kept | afresh

data Model { name: Text, way: Way, matrices: List<Matrix>, factors: Factors }

fn spread(count: Size, shortest: Size, longest: Size) -> List<Size> {
  List.filled_by(count, i => shortest + i % (longest - shortest + 1))
}

// Each cell has `link` to its neighbors. An open rod's ends are held at zero.
fn rods(
  sizes: [Size],
  link: F64,
  diagonal: F64,
  is_ring: Bool = false,
  way: Way = :in_place,
) -> Model {
  matrices = sizes.map(size => {
    links = [link].repeat(if is_ring { size } else { size - 1 })
    if is_ring { return Matrix.ring(links, [diagonal].repeat(size), links) }
    Matrix.open(links, [diagonal].repeat(size), links)
  })

  name = "{sizes.size} {if is_ring { "rings" } else { "rods" }} from {sizes[0]} cells, {way.name},"
  Model { name, way, factors: tridiagonal.factor(matrices), matrices }
}

fn Model.step(self, edit heat: List<List<F64>>) {
  match @way {
    :in_place => for outcome in @factors.solve_in_place(edit heat) {
      if outcome is :unsolved(reason) { fail reason }
    }
    :kept => heat = unknowns_of(@factors.solve(heat))
    :afresh => heat = unknowns_of(tridiagonal.solve(@matrices, heat))
  }
}

fn unknowns_of(answers: [Answer]) -> List<List<F64>> {
  answers.map(answer => copy answer.solution().x)
}

fn Model.time_step(self, heat: [List<F64>]) -> Duration {
  var values = copy heat
  start = Clock.monotonic()
  @step(edit values)
  Clock.monotonic() - start
}

// Starts every cell at 1, and times one step in every `stride`. Returns what heat is left.
fn Model.cool(self, steps: Size, stride: Size) -> List<List<F64>> {
  warm = @matrices.map(matrix => [1.0].repeat(matrix.size()))
  var heat = copy warm
  for step in 1..=steps {
    @step(edit heat)
    if step % stride == 0 and not keeps_pace(() => @time_step(warm), () => @time_step(heat)) {
      fail Wrong { what: "{@name} are slow after {step} steps" }
    }
  }

  heat
}

fn Model.check_cools_to_nothing(self, steps: Size, stride: Size) {
  if @cool(steps, stride).any(cells => cells.any(cell => cell != 0.0)) {
    fail Wrong { what: "{@name} still have heat after {steps} steps" }
  }
}

fn main() {
  rods(spread(1000, 16, 16), -1.0, 3.0).check_cools_to_nothing(30_000, stride: 250)

  // The long rods are still warm when the short ones are cold.
  _ = rods(spread(2000, 8, 64), -10.0, 21.0).cool(10_000, stride: 250)

  // These lose at least a third of their heat in each step. The last has a lane to itself.
  for (count, shortest, longest) in [(500, 2, 2), (500, 4, 4), (100, 8, 64), (1, 3000, 3000)] {
    sizes = spread(count, shortest, longest)
    for way in Way.all {
      for is_ring in [false, true] {
        rods(sizes, -1.0, 3.5, is_ring, way).check_cools_to_nothing(1800, stride: 10)
      }
    }
  }
}
