import random

type KnotCount = Int where 2 <= it <= 100
type Decades = Int where 0 <= it <= 10

// Expects the piece that a binary search finds, at and beside each knot and between them.
fn expect_found(xs: [F64]) {
  knots = Knots(xs, xs, xs)
  for i, knot in xs {
    middle = knot + 0.5 * (xs[min(i + 1, xs.size - 1)] - knot)
    for x in [knot.nextafter(xs[0]), knot, middle] {
      piece = xs[1..xs.size - 1].partition_point(other => other <= x)
      expect knots.piece_at(x) == piece
      if knots.is_quick_at(x) { expect knots.before(x) == knots.all[piece] }
    }
  }
}

test "the hints lead to the right piece, however the knots are bunched" (
  count: KnotCount,
  spread: Decades,
  seed: u32,
) {
  var rng = random.new(seed), x = rng.normal()
  xs = List.filled_by(count, _ => {
    x += F64(10.0).pow(-F64(spread) * rng.float())
    x
  })

  expect_found(xs)
}

test "they do for knots that double, or whose span is too small to divide by" {
  expect_found(List.filled_by(2000, i => F64(1.0).ldexp(i - 1000)))
  expect_found(List.filled_by(9, i => F64(i).ldexp(-1074)))
}

test "they do for more knots than a hint can count" {
  expect_found(List.filled_by(66_000, i => F64(i)))
}

// A hint that fell short would only make the reads slow, which no claim rules out.
test "evenly spaced knots need no search" {
  xs = List.filled_by(50, i => 0.1 * F64(i))
  knots = Knots(xs, xs, xs)
  for step in 0..490 {
    x = 0.01 * F64(step)
    expect knots.position(x) - knots.hints[cell_of(x, knots.cells_per_unit, knots.hints.size)] <= 1
  }
}
