// Times typical jobs, written as an ordinary caller would write them. Name the jobs to run, as in
// `tmp/load diffusion splines`, or none to run them all.

import random { Rng }
import spline { Curve, Ends }
import tridiagonal { Matrix }

// `in_place` is the diffusion job again, with `solve_in_place` instead of `solve`. `symmetric` is
// that with no drift.
type Job = diffusion | in_place | symmetric | changing | short | splines

// Adds up the time for each part of a job.
type Stopwatch { last: MonotonicTime, parts: Map<Text, Duration> = Map() }

fn Stopwatch.lap(edit self, part: Str) {
  now = Clock.monotonic()
  @parts.get_or_insert(part, 0s) += now - @last
  @last = now
}

// `links[i]` is how well heat flows from cell i to the next, and `heat` is where it starts.
data Body { links: List<F64>, heat: List<F64>, is_ring: Bool, needs_swaps: Bool = false }

// Some bodies conduct a hundred times as well as others. In the poor ones, the heat from a single
// cell fades to less than the smallest F64 before it reaches the far end.
fn bodies(count: Size, shortest: Size, longest: Size) -> List<Body> {
  var rng = random.new(count)
  List.filled_by(count, _ => {
    size = rng.between(shortest, longest)
    conductivity = F64(10.0).pow(2.0 * rng.float() - 1.5)
    Body {
      links: List.filled_by(size, _ => conductivity * (0.5 + rng.float())),
      heat: List.filled_by(size, _ => rng.float()),
      is_ring: rng.chance(0.25),
    }
  })
}

// One implicit step, whose matrix is symmetric if heat has a `drift` of 1.
fn matrix_for(body: Body, time_step: F64, drift: F64) -> Matrix {
  (links, last) = (body.links[..], body.links.size - 1)
  upper = links.map(link => -time_step * link)
  var lower = List.filled(links.size, drift * upper[last])
  for i in 0..last { lower[i + 1] = drift * upper[i] }
  var diagonal = List.filled_by(links.size, i => 1.0 - lower[i] - upper[i])
  if body.needs_swaps { diagonal[0] = 0.0 }

  if body.is_ring { return Matrix.ring(lower, diagonal, upper) }
  Matrix.open(lower[1..], diagonal, upper[..last])
}

fn diffusion(edit watch: Stopwatch, is_in_place: Bool, drift: F64) -> F64 {
  var rng = random.new(1), model = bodies(20_000, 8, 512)
  for edit body in model {
    if rng.chance(0.5) {
      body.heat.fill(0.0)
      body.heat[rng.below(body.heat.size)] = 100.0
    }
  }

  watch.lap("setup")
  matrices = model.map(body => matrix_for(body, 1.0, drift))
  var heat = model.map(body => copy body.heat)
  watch.lap("build")
  factors = tridiagonal.factor(matrices)
  watch.lap("factor")
  for _ in 0..100 {
    if is_in_place {
      for outcome in factors.solve_in_place(edit heat) {
        if outcome is :unsolved(reason) { fail reason }
      }

      watch.lap("solve")
    } else {
      answers = factors.solve(heat)
      watch.lap("solve")
      heat = answers.map(answer => copy answer.solution().x)
      watch.lap("copy")
    }
  }

  heat.sum(cells => cells.sum())
}

fn solve_afresh(edit watch: Stopwatch, model: [Body], rounds: Size) -> F64 {
  heat = model.map(body => copy body.heat)
  watch.lap("setup")

  var total = 0.0
  for round in 0..rounds {
    matrices = model.map(body => matrix_for(body, 1.0 + 0.1 * F64(round), drift: 1.1))
    watch.lap("build")
    answers = tridiagonal.solve(matrices, heat)
    watch.lap("solve")
    for answer in answers { total += answer.solution().x[0] }
    watch.lap("read")
  }

  total
}

fn changing(edit watch: Stopwatch) -> F64 {
  var rng = random.new(2), model = bodies(20_000, 8, 512)
  for edit body in model { body.needs_swaps = rng.chance(0.01) }
  solve_afresh(edit watch, model, 10)
}

fn curve(edit rng: Rng) -> Curve {
  var x = 0.0
  xs = List.filled_by(rng.between(8, 256), _ => {
    x += 0.1 + rng.float()
    x
  })

  ends: Ends = match rng.below(3) {
    0 => :natural
    1 => :clamped(rng.float(), -rng.float())
    else => :periodic(x)
  }

  Curve { xs, ys: List.filled_by(xs.size, _ => rng.float()), ends }
}

fn splines(edit watch: Stopwatch) -> F64 {
  var rng = random.new(4), total = 0.0
  curves = List.filled_by(20_000, _ => curve(edit rng))
  watch.lap("setup")
  for _ in 0..5 {
    fitted = spline.fit_all(curves)
    watch.lap("fit")
    for at, each_spline in fitted {
      xs = curves[at].xs[..]
      step = (xs[xs.size - 1] - xs[0]) / 500.0
      for i in 0..500 { total += each_spline.value(xs[0] + step * F64(i)) }
    }

    watch.lap("read")
  }

  total
}

fn main() {
  names = Env.args()
  for job in Job.all {
    if not (names.is_empty() or names.any(name => name == job.name)) { continue }

    var watch = Stopwatch { last: Clock.monotonic() }
    total = match job {
      :diffusion => diffusion(edit watch, is_in_place: false, drift: 1.1)
      :in_place => diffusion(edit watch, is_in_place: true, drift: 1.1)
      :symmetric => diffusion(edit watch, is_in_place: true, drift: 1.0)
      :changing => changing(edit watch)
      :short => solve_afresh(edit watch, bodies(200_000, 4, 16), 5)
      :splines => splines(edit watch)
    }

    watch.lap("free")
    var all = 0s
    for part, time in watch.parts {
      if part != "setup" { all += time }
    }

    parts = watch.parts.map((part, time) => "{part} {time.ms()}").join(", ")
    Log.line("{job}: {all.ms()} ms after setup ({parts})")
    Console.print("{job}: {total.to_fixed(4)}")
  }
}
