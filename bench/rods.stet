// Times rods, beside solving systems of the same sizes in place. Prints nanoseconds for each cell.

import diffusion { End, Rod }
import random
import tridiagonal { Matrix }

fn batch(count: Size, shortest: Size, longest: Size) -> List<Rod> {
  var rng = random.new(count)
  kinds = [End.held(1.0), End.exchanging(0.5, 2.0), End.fed(0.0)]
  List.filled_by(count, _ => {
    size = rng.between(shortest, longest)
    Rod {
      widths: List.filled_by(size, _ => 0.5 + rng.float()),
      conductivities: List.filled_by(size, _ => 0.5 + rng.float()),
      capacities: List.filled_by(size, _ => 0.5 + rng.float()),
      ends: if rng.chance(0.25) { :ring } else { :open(kinds[rng.below(3)], kinds[rng.below(3)]) },
      sources: List.filled_by(size, _ => rng.float() - 0.5),
    }
  })
}

// Like a rod's own, it's symmetric, which makes it quicker to solve.
fn matrix_like(rod: Rod) -> Matrix {
  (links, diagonal) = ([-1.0].repeat(rod.size()), [3.0].repeat(rod.size()))
  if rod.ends is :ring { return Matrix.ring(links, diagonal, links) }
  Matrix.open(links[1..], diagonal, links[1..])
}

fn best_time<E>(cells: Int, job: fn() fails E) -> Text fails E {
  var best = 1h
  for _ in 0..20 {
    start = Clock.monotonic()
    job()
    best = min(best, Clock.monotonic() - start)
  }

  (best.float_seconds() * 1e9 / F64(cells)).to_fixed(1)
}

fn compare(count: Size, shortest: Size, longest: Size) {
  rods = batch(count, shortest, longest)
  cells = rods.sum(rod => Int(rod.size()))
  (factors, model) = (tridiagonal.factor(rods.map(matrix_like)), diffusion.prepare(rods, 1.0))
  var temperatures = rods.map(rod => copy rod.widths)
  solving = best_time(cells, () => { _ = factors.solve_in_place(edit temperatures) })
  stepping = best_time(cells, () => { _ = model.step(edit temperatures) })
  centered = diffusion.prepare(copy model.rods, 1.0, :centered)
  centering = best_time(cells, () => { _ = centered.step(edit temperatures) })
  preparing = best_time(cells, () => { _ = diffusion.prepare(copy model.rods, 1.0) })
  settling = best_time(cells, () => { _ = diffusion.settle(model.rods, edit temperatures) })
  Console.print(
    "{count} of {shortest} to {longest}: solve {solving}, step {stepping}, centered {centering}, prepare {preparing}, settle {settling}"
  )
}

fn main() {
  compare(20_000, 8, 512)
  compare(200_000, 4, 16)
  compare(1000, 1000, 4000)
  compare(1, 1_000_000, 1_000_000)
}
