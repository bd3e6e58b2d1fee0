import math { tau }
import random { Rng }
import ./tests/helpers/plain
import ./tests/helpers/samples

type Kind = natural | clamped | periodic
type PointCount = Int where 2 <= it <= 30

fn random_curve(edit rng: Rng, kind: Kind, count: Size) -> Curve {
  var x = 10.0 * rng.normal()
  xs = List.filled_by(count, _ => {
    x += 0.1 + rng.float()
    x
  })

  ends: Ends = match kind {
    :natural => :natural
    :clamped => :clamped(rng.normal(), rng.normal())
    :periodic => :periodic(x - xs[0] + 0.1 + rng.float())
  }

  Curve { xs, ys: List.filled_by(count, _ => rng.normal()), ends }
}

fn expect_alike(a: Sample, b: Sample) {
  expect a.value.is_near(b.value, 1e-9)
  expect a.slope.is_near(b.slope, 1e-8)
  expect a.curvature.is_near(b.curvature, 1e-7)
}

test "a spline passes smoothly through its points, and ends as asked" (
  shapes: [(Kind, PointCount)],
  seed: u32,
) {
  var rng = random.new(seed)
  curves = shapes.map(((kind, count)) => random_curve(edit rng, kind, count))
  splines = fit_all(curves)
  expect splines.size == curves.size

  for at, curve in curves {
    spline = splines[at]
    for i, x in curve.xs {
      expect spline.value(x) == curve.ys[i]
      if curve.ends is :periodic(_) or 0 < i < curve.xs.size - 1 {
        expect_alike(spline.at(x - 1e-13), spline.at(x + 1e-13))
      }
    }

    (first, last) = (spline.at(curve.xs[0]), spline.at(curve.xs[curve.xs.size - 1]))
    match curve.ends {
      :natural => expect first.curvature.abs() < 1e-10 and last.curvature.abs() < 1e-10
      :clamped(a, b) => expect first.slope.is_near(a, 1e-12) and last.slope.is_near(b, 1e-12)
      :periodic(period) => {
        x = curve.xs[0] + period * rng.float()
        expect_alike(spline.at(x), spline.at(x + F64(rng.between(-3, 3)) * period))
      }
    }
  }
}

// The textbook's spline, whose unknowns are the curvatures at its knots.
data PlainSpline { xs: List<F64>, ys: List<F64>, curvatures: List<F64> }

fn plain_fit(curve: Curve) -> PlainSpline {
  var xs = copy curve.xs, ys = copy curve.ys
  if curve.ends is :periodic(period) {
    xs.push(xs[0] + period)
    ys.push(ys[0])
  }

  // An end has an empty gap beyond it, unless the curve carries on.
  var gaps = List.filled_by(xs.size - 1, i => xs[i + 1] - xs[i])
  var chords = List.filled_by(gaps.size, i => (ys[i + 1] - ys[i]) / gaps[i])
  (gaps, chords) = match curve.ends {
    :natural => ([0.0] + gaps + [0.0], [0.0] + chords + [0.0])
    :clamped(first, last) => ([0.0] + gaps + [0.0], [first] + chords + [last])
    :periodic(_) => (gaps.last_items(1) + gaps, chords.last_items(1) + chords)
  }

  n = curve.xs.size
  var lower = copy gaps[..n], upper = copy gaps[1..]
  var right_side = List.filled_by(n, i => 6.0 * (chords[i + 1] - chords[i]))
  diagonal = List.filled_by(n, i => 2.0 * (lower[i] + upper[i]))
  if curve.ends is :natural {
    (upper[0], right_side[0], lower[n - 1], right_side[n - 1]) = (0.0, 0.0, 0.0, 0.0)
  }

  matrix = samples.matrix_of(lower, diagonal, upper, curve.ends is :periodic(_))
  inverse = plain.inverse(matrix) else panic("it's dominant")
  curvatures = List.filled_by(xs.size, i => math.dot(inverse[i % n], right_side))
  PlainSpline { xs, ys, curvatures }
}

fn PlainSpline.value(self, x: F64) -> F64 {
  i = @xs[1..@xs.size - 1].count(knot => knot <= x)
  gap = @xs[i + 1] - @xs[i]
  (a, b) = ((@xs[i + 1] - x) / gap, (x - @xs[i]) / gap)
  bend = (a * a * a - a) * @curvatures[i] + (b * b * b - b) * @curvatures[i + 1]
  a * @ys[i] + b * @ys[i + 1] + bend * gap * gap / 6.0
}

fn stretched(curve: Curve, across: F64, up: F64) -> Curve {
  ends: Ends = match curve.ends {
    :natural => :natural
    :clamped(first, last) => :clamped(first * up / across, last * up / across)
    :periodic(period) => :periodic(period * across)
  }

  Curve { xs: curve.xs.map(x => x * across), ys: curve.ys.map(y => y * up), ends }
}

// Most of these scales would overflow or underflow a cubic's coefficients. The last two make its
// slopes subnormal.
test "a spline agrees with the textbook's, at any scale" (
  kind: Kind,
  count: PointCount,
  seed: u32,
) {
  var rng = random.new(seed)
  curve = random_curve(edit rng, kind, count)
  expected = plain_fit(curve)
  (start, end) = (expected.xs[0], expected.xs[expected.xs.size - 1])

  for (x_bits, y_bits) in [
    (0, 0),
    (-95, 660),
    (95, -660),
    (95, -900),
    (-400, 0),
    (400, 0),
    (-900, -900),
    (20, 990),
    (400, -622),
    (30, -997),
  ] {
    (across, up) = (F64(1.0).ldexp(x_bits), F64(1.0).ldexp(y_bits))
    spline = fit_all([stretched(curve, across, up)])[0]
    for _ in 0..20 {
      x = start + (end - start) * rng.float()
      expect (spline.value(x * across) / up).is_near(expected.value(x), 1e-11)
      expect spline.value(x * across) == spline.at(x * across).value
    }
  }
}

// Adds a point just before or after one of a curve's own. A periodic curve's first point has its
// last gap before it.
fn with_twin(curve: Curve, point: Size, offset: F64, slope: F64) -> Curve {
  var twinned = copy curve
  var x = curve.xs[point] + offset, at = point + Int(offset > 0.0)
  if at == 0 and curve.ends is :periodic(period) { (x, at) = (x + period, curve.xs.size) }
  twinned.xs.insert(at, x)
  twinned.ys.insert(at, curve.ys[point] + slope * offset)
  twinned
}

test "the curvature is the textbook's, however close two points are" (
  kind: Kind,
  count: PointCount,
  seed: u32,
) {
  var rng = random.new(seed)
  ordinary = random_curve(edit rng, kind, count)
  for point in [0, rng.below(count), count - 1] {
    offset = F64(10.0).powi(-rng.between(2, 13)).copysign(rng.normal())
    curve = with_twin(ordinary, point, offset, rng.normal())
    if curve.ends is :periodic(period) and point == 0 and -1e-9 * period < offset < 0.0 {
      expect fit_all([curve]) fails BadCurve { curve: 0, problem: :period_too_short }
      continue
    }

    (spline, expected) = (fit_all([curve])[0], plain_fit(curve))
    for i in 1..expected.xs.size {
      (start, end) = (expected.xs[i - 1], expected.xs[i])
      (first, last) = (expected.curvatures[i - 1], expected.curvatures[i])
      for x in [start, start + (end - start) * rng.float(), end] {
        curvature = first + (last - first) * (x - start) / (end - start)
        expect spline.at(x).curvature.is_near(curvature, 1e-9 * (1.0 + first.abs() + last.abs()))
      }
    }
  }
}

test "a clamped spline through a cubic is that cubic" {
  xs = [-2.0, -1.5, 0.0, 0.25, 3.0]
  spline = fit(xs, xs.map(x => x * x * x - 2.0 * x), :clamped(10.0, 25.0))
  for step in -20..=30 {
    x = F64(step) / 10.0
    expect_alike(spline.at(x), Sample {
      value: x * x * x - 2.0 * x,
      slope: 3.0 * x * x - 2.0,
      curvature: 6.0 * x,
    })
  }
}

test "a natural spline has the textbook's values, and carries on straight" {
  spline = fit([0.0, 1.0, 2.0], [0.0, 1.0, 0.0])
  expect_alike(spline.at(0.5), Sample { value: 0.6875, slope: 1.125, curvature: -1.5 })
  expect_alike(spline.at(-2.0), Sample { value: -3.0, slope: 1.5, curvature: 0.0 })
  expect_alike(spline.at(3.0), Sample { value: -1.5, slope: -1.5, curvature: 0.0 })
}

test "a periodic spline follows a sine wave" {
  xs = List.filled_by(32, i => tau * F64(i) / 32.0)
  spline = fit(xs, xs.map(x => x.sin()), :periodic(tau))
  for step in -100..100 {
    expect spline.value(F64(step) / 7.0).is_near((F64(step) / 7.0).sin(), 1e-5)
  }
}

test "gaps of wildly different sizes still give a straight line" {
  xs = [0.0, 1e-200, 1e-100, 1.0, 1e100, 1e200]
  spline = fit(xs, xs.map(x => 2.0 * x))
  for x in [5e-201, 0.5, 5e150] { expect (spline.value(x) / x).is_near(2.0, 1e-14) }
}

test "slopes that are too small for an F64 leave straight lines between the points" {
  spline = fit([0.0, 1e200, 2e200], [0.0, 1e-200, 0.0])
  expect spline.value(2.5e199).is_near(2.5e-201, 1e-215) and spline.at(2.5e199).slope == 0.0
}

test "the curvature doesn't jump at two points that nearly coincide" {
  xs = [-2.0, -1.0, 0.0, 1e-16, 1.0, 2.0]
  spline = fit(xs, xs.map(x => x + x * x))
  for x in [-1e-9, 0.0, 5e-17, 1e-16, 1e-9] {
    expect spline.at(x).curvature.is_near(12.0 / 7.0, 1e-8)
  }
}

test "a spline's value at NaN is NaN" {
  expect fit([0.0, 1.0], [0.0, 1.0], each(Ends.natural, :periodic(2.0))).value(F64.nan()).is_nan()
}

test "so are its slope and its curvature" {
  ends = each(Ends.natural, :clamped(0.0, 0.0), :clamped(1.0, -1.0), :periodic(3.0))
  Sample { value, slope, curvature } = fit([0.0, 1.0, 2.0], [0.0, 1.0, 0.0], ends).at(F64.nan())
  expect value.is_nan() and slope.is_nan() and curvature.is_nan()
}

test "a level end keeps its y all the way to infinity" {
  (ys, ends) = each(([1.0, 1.0, 1.0], Ends.natural), ([3.0, 5.0, 7.0], Ends.clamped(0.0, 0.0)))
  spline = fit([0.0, 1.0, 2.0], ys, ends)
  for (x, y) in [(-F64.infinity(), ys[0]), (F64.infinity(), ys[2])] {
    expect spline.at(x) == Sample { value: y, slope: 0.0, curvature: 0.0 } and spline.value(x) == y
  }
}

test "so does one that's read further from its points than an F64 can hold" {
  expect fit([-1.1e308, -1e308], [3.0, 7.0], :clamped(0.0, 0.0)).value(1e308) == 7.0
}

test "a spline with one level end and one steep one is read on both sides of its points" {
  spline = fit([0.0, 1.0], [0.0, 1.0], :clamped(0.0, 3.0))
  for (x, value, slope, curvature) in [
    (-F64.infinity(), 0.0, 0.0, 0.0),
    (0.5, 0.125, 0.75, 3.0),
    (2.0, 4.0, 3.0, 0.0),
    (F64.infinity(), F64.infinity(), 3.0, 0.0),
  ] {
    expect spline.at(x) == Sample { value, slope, curvature }
  }
}

test "a periodic spline of two points repeats, and is NaN at infinity" {
  spline = fit([0.0, 1.0], [0.0, 1.0], :periodic(2.0))
  expect spline.at(0.25) == Sample { value: 0.15625, slope: 1.125, curvature: 3.0 }
  expect spline.at(-0.25) == Sample { value: 0.15625, slope: -1.125, curvature: 3.0 }

  Sample { value, slope, curvature } = spline.at(F64.infinity())
  expect value.is_nan() and slope.is_nan() and curvature.is_nan()
}

expect fit_all([]).is_empty()

test "a bad curve is refused" {
  (two, nan) = ([0.0, 1.0], F64.nan())
  expect fit(two, [1.0]) fails :sizes_differ
  expect fit([1.0], [1.0]) fails :too_few_points
  expect fit([0.0, nan], two) fails :not_finite
  expect fit(two, [0.0, F64.infinity()]) fails :not_finite
  expect fit(two, two, :clamped(0.0, nan)) fails :not_finite
  expect fit(two, two, :periodic(nan)) fails :not_finite
  expect fit([0.0, 1.0, 1.0], [0.0; 3]) fails :not_increasing(2)
  expect fit(two, two, :periodic(1.0)) fails :period_too_short
  expect fit([-1e308, 1e308], two) fails :overflow
  expect fit([0.0, 1e-300], [0.0, 1e300]) fails :overflow
}

// One period of a sine wave, at steps of 0.1. An eleventh x is 0.9999999999999999.
fn sine_by_tenths(count: Size) -> Curve {
  var xs: List<F64> = [0.0]
  for i in 1..count { xs.push(xs[i - 1] + 0.1) }
  Curve { xs, ys: xs.map(x => (tau * x).sin()), ends: :periodic(1.0) }
}

test "a periodic curve that repeats its first point just short of the period is refused" {
  var curve = sine_by_tenths(11)
  expect curve.xs[10] == 0.9999999999999999
  curve.ys[10] = each(curve.ys[10], 0.0, 0.001)
  expect fit(curve.xs, curve.ys, curve.ends) fails :period_too_short
  expect fit(curve.xs, curve.ys, :natural).value(curve.xs[10]) == curve.ys[10]

  good = sine_by_tenths(10)
  expect fit_all([good, curve, good]) fails BadCurve { curve: 1, problem: :period_too_short }
  expect "{Problem.period_too_short}".contains("the first point may have been repeated")
}

test "without the repeated point, it's fitted" {
  spline = fit_all([sine_by_tenths(10)])[0]
  expect spline.value(0.05).is_near(0.308878784254, 1e-12)
  expect spline.at(0.0).slope.is_near(6.277483405791, 1e-11)
}

test "a last point needs 1e-9 of the period after it, in any units of x" (
  count: PointCount,
  seed: u32,
) {
  var rng = random.new(seed)
  ordinary = random_curve(edit rng, :periodic, count)
  :periodic(period) = ordinary.ends else panic("it's periodic")
  for share in [-1e-3, 0.0, 1e-16, 1e-9 * rng.float().powi(9), 0.999e-9, 1.001e-9, 1e-6] {
    for unit in [1.0, F64(10.0).pow(600.0 * rng.float() - 300.0), 1e-309, 1e306] {
      var curve = copy ordinary
      curve.xs.push(curve.xs[0] + period * (1.0 - share))
      curve.ys.push(rng.normal())
      curve = stretched(curve, unit, min(unit, 1.0))
      if share < 1e-9 {
        expect fit(curve.xs, curve.ys, curve.ends) fails :period_too_short
      } else {
        expect fit(curve.xs, curve.ys, curve.ends).value(curve.xs[count]) == curve.ys[count]
      }
    }
  }
}

test "an even grid that ends on its first point again is refused, however it rounds" (
  count: PointCount,
  seed: u32,
) {
  var rng = random.new(seed)
  period = F64(10.0).pow(40.0 * rng.float() - 20.0)
  var xs: List<F64> = [100.0 * period * rng.normal()]
  for i in 0..count { xs.push(xs[i] + period / F64(count)) }
  ys = samples.numbers(edit rng, xs.size)
  expect fit(xs, ys, :periodic(period)) fails :period_too_short
  expect fit(xs[..count], ys[..count], :periodic(period)).value(xs[0]) == ys[0]
}

test "the limit is a share of the period, and a gap of just that much is enough" {
  ys = [0.0, 1.0, 0.0]
  grids = [-20, -19].map(bits => [0.0, 512.0, 1024.0 - F64(1.0).ldexp(bits)])
  expect fit(grids[0], ys, :periodic(1024.0)) fails :period_too_short
  expect fit(grids[1], ys, :periodic(1024.0)).value(512.0) == 1.0
  expect fit([0.0, 1e-12, 2e-12], ys, :periodic(3e-12)).value(5e-13).is_near(0.625, 1e-13)
  expect fit([0.0, 1.0, 1e9 - 1.0], ys, :periodic(1e9)).value(1.0) == 1.0
}

test "a short period is reported after bad points, and before an overflow" {
  (last, huge) = (1.0 - 1e-12, F64.max_value())
  expect fit([0.0, last], [0.0, F64.nan()], :periodic(1.0)) fails :not_finite
  expect fit([0.0, 0.0, last], [0.0; 3], :periodic(1.0)) fails :not_increasing(1)
  expect fit([0.0, last], [0.0, 1e308], :periodic(1.0)) fails :period_too_short
  expect fit([0.0, 1.0], [0.0; 2], :periodic(each(0.0, -2.0))) fails :period_too_short
  expect fit([-huge, huge], [0.0; 2], :periodic(huge)) fails :period_too_short

  // Both of these periods end beyond the largest F64.
  expect fit([0.5 * huge, huge], [0.0; 2], :periodic(0.5 * huge / last)) fails :period_too_short
  expect fit([0.5 * huge, huge], [0.0; 2], :periodic(huge)) fails :overflow
}

test "the failure says which curve is bad" {
  good = Curve { xs: [0.0, 1.0], ys: [0.0, 1.0] }
  bad = Curve { ..good, xs: [1.0, 0.0] }
  failure = BadCurve { curve: 1, problem: :not_increasing(1) }
  expect fit_all([good, bad]) fails BadCurve { curve: 1, problem: :not_increasing(1) }
  expect "{failure}" == "curve 1: point 1 isn't to the right of the one before"
}

test "a batch that's shared among the cores gives each curve the spline that it gets alone" {
  var rng = random.new(1)
  curves = List.filled_by(300, at => random_curve(edit rng, Kind.all[at % 3], rng.between(2, 30)))
  for at, spline in fit_all(curves) {
    expect spline == fit(curves[at].xs, curves[at].ys, curves[at].ends)
  }
}

test "it reports the first curve that's plainly bad, or else the first that's too steep" {
  var curves = List.filled(300, Curve { xs: [0.0, 1.0], ys: [0.0, 1.0] })
  for at in [200, 100] { curves[at] = Curve { xs: [0.0, 1e-300], ys: [0.0, 1e300] } }
  expect fit_all(curves) fails BadCurve { curve: 100, problem: :overflow }

  for at in [290, 220] { curves[at].xs.reverse() }
  expect fit_all(curves) fails BadCurve { curve: 220, problem: :not_increasing(1) }
}

test "a NaN or an infinity is found at any point" {
  xs = List.filled_by(19, i => F64(i))
  var spoiled = copy xs
  spoiled[each(0..19)] = each(F64.nan(), F64.infinity(), -F64.infinity())
  expect fit(spoiled, xs) fails :not_finite
  expect fit(xs, spoiled) fails :not_finite
}

test "a curve that's too steep between its points is refused, though its slopes there are finite" {
  expect fit([0.0, 1e-300], [0.0, 1e300], :clamped(0.0, 0.0)) fails :overflow
  expect fit([0.0, 1.0], [-1e308, 1e308], :clamped(1.0, 1.0)) fails :overflow
  expect fit([0.0, 1.0, 2.0], [0.0, -1.7e308, 1.0], :clamped(-5e307, -8e307)) fails :overflow
  expect fit([0.0, 1.0], [0.0, 1.7e308], :clamped(8.5e307, 8.5e307)) fails :overflow
}

fn extreme_number(edit rng: Rng) -> F64 {
  sizes = [0.0, 5e-324, 1e-308, 1e-150, 1e-20, 1.0, 2.0, 3.0, 1e20, 1e150, 1e300, 8e307, 1.7e308]
  sizes[rng.below(sizes.size)].copysign(rng.normal())
}

test "a curve of extreme numbers is refused, or else passed through" (kind: Kind, seed: u32) {
  var rng = random.new(seed)
  for _ in 0..200 {
    xs = List.filled_by(rng.between(2, 4), _ => extreme_number(edit rng)).sorted_by(x => x)
    ys = xs.map(_ => extreme_number(edit rng))
    ends: Ends = match kind {
      :natural => :natural
      :clamped => :clamped(extreme_number(edit rng), extreme_number(edit rng))
      :periodic => :periodic(extreme_number(edit rng).abs())
    }

    spline = fit(xs, ys, ends) catch _ { continue }
    for i, x in xs {
      expect spline.value(x) == ys[i] and not spline.at(x).slope.is_nan()
    }
  }
}

test "a curve that's nearly too steep is refused, or else has a finite slope all along" (
  kind: Kind,
  seed: u32,
) {
  var rng = random.new(seed)
  for _ in 0..200 {
    huge = samples.numbers(edit rng, 5).map(number => number * F64.max_value())
    xs = List.filled_by(rng.between(2, 3), i => F64(i))
    ends: Ends = match kind {
      :natural => :natural
      :clamped => :clamped(0.5 * huge[3], 0.5 * huge[4])
      :periodic => :periodic(3.0)
    }

    spline = fit(xs, huge[..xs.size], ends) catch _ { continue }
    for step in 0..=48 { expect spline.at(F64(step) / 16.0).slope.is_finite() }
  }
}
