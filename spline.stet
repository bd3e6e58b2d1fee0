// Fits cubic splines through points, many curves at a time.

pub module

must only panic explicitly

import parallel
import ./solver/answer { Answer }
import ./solver/knots { Knots, is_increasing }
import ./solver/matrix { Matrix }
import ./solver/part
import ./solver/plan

// What a spline does at its first and last points.
//
// - `natural`: it has no curvature there.
// - `clamped`: it has these slopes there.
// - `periodic`: it carries on to the first point again, one period after it. Don't repeat that
//   point: the last one has to leave a gap of at least 1e-9 of the period.
pub type Ends = natural | clamped(first_slope: F64, last_slope: F64) | periodic(period: F64)

// At least two points, in order of increasing x.
pub data Curve { xs: List<F64>, ys: List<F64>, ends: Ends = :natural }

// `overflow` means that the curve's width or one of its slopes is too large for an F64.
pub type Problem =
  | sizes_differ
  | too_few_points
  | not_finite
  | not_increasing(point: Size)
  | period_too_short
  | overflow

// `curve` is a position in the list that was given.
pub data BadCurve { curve: Size, problem: Problem }

Problem is Shown {
  fn text(self) -> Text {
    match self {
      :sizes_differ => "xs and ys have different sizes"
      :too_few_points => "a spline needs at least two points"
      :not_finite => "a number is NaN or infinite"
      :not_increasing(point) => "point {point} isn't to the right of the one before"
      :period_too_short => "the period is too short: the first point may have been repeated"
      :overflow => "the curve is too wide or too steep"
    }
  }
}

BadCurve is Shown {
  fn text(self) -> Text { "curve {@curve}: {@problem}" }
}

// Between two knots, the spline is the cubic that has their values and slopes. A periodic one has
// its first knot again at the end.
pub type Spline { knots: Knots, ends: Ends }

// Whether a spline's knots are this curve's points, and it has the same kind of ends.
pub spec fn Spline.has_points_of(self, curve: Curve) -> Bool {
  opaque

  (knots, count) = (@knots.all, curve.xs.size)
  count >= 2
    and curve.ys.size == count
    and knots.size == count + Int(curve.ends is :periodic(_))
    and (every i in 0..count { knots[i].is_at(curve.xs[i], curve.ys[i]) })
    and identical(@ends, curve.ends)
    and if curve.ends is :periodic(period) { knots[count].is_at(curve.xs[0] + period, curve.ys[0]) }
}

// Whether a curve has enough points, in order, with a finite width and room in any period.
pub spec fn Curve.is_in_order(self) -> Bool {
  @xs.size >= 2 and @ys.size == @xs.size and is_increasing(@xs) and match @ends {
    :periodic(period) =>
      @xs[@xs.size - 1] < @xs[0] + period and (@xs[0] + period - @xs[0]).is_finite()
    else => (@xs[@xs.size - 1] - @xs[0]).is_finite()
  }
}

// Returns a spline for each curve, in order. Their systems are solved side by side, on all cores.
pub fn fit_all(curves: [Curve]) -> List<Spline> fails BadCurve {
  claim if succeeds { result.size == curves.size }
  claim if succeeds {
    every i, curve in curves { result[i].has_points_of(curve) }
  }

  bounds = plan.part_bounds(curves.map(curve => curve.xs.size), max_part_curves)
  var fitted = List<Spline?>.filled(curves.size, none)

  // allow(slow-guard): it checks one bound for each part
  parallel.parts(edit fitted, bounds, (k, edit own) => {
    invariant every i in 0..bounds[k] { is_none_or_fits(fitted[i], curves[i]) }

    fit_part(curves[bounds[k]..bounds[k + 1]], edit own)
  })

  var splines = List<Spline>()
  splines.reserve_exact(curves.size)
  for at, each in take fitted {
    invariant splines.size == at and every i in 0..at { splines[i].has_points_of(curves[i]) }

    splines.push(each else fail first_bad_curve(curves, at))
  }

  splines
}

spec fn is_none_or_fits(spline: Spline?, curve: Curve) -> Bool {
  if spline is some(found) { found.has_points_of(curve) }
}

// What's plainly wrong with any curve is reported before what only solving finds.
fn first_bad_curve(curves: [Curve], first_unfitted: Size) -> BadCurve {
  for at, curve in curves {
    if problem_with(curve) is some(problem) { return BadCurve { curve: at, problem } }
  }

  BadCurve { curve: first_unfitted, problem: :overflow }
}

// The equations of this many curves stay in a core's cache until they've been solved.
const max_part_curves = 64

// The solver may return 0 for a subnormal unknown, but slopes that small still shape a curve whose
// points are far apart. So if a whole right side is under `faint`, it's solved at `lift` times its
// size.
const faint = 1e-250
const lift = F64(2.0).powi(256)

// The work of one core. A curve that overflows gets none, and so do all if any is plainly wrong.
fn fit_part(curves: [Curve], edit splines: [Spline?]) {
  require splines.size == curves.size

  claim every i, curve in curves { is_none_or_fits(splines[i], curve) }

  for edit spline in splines { spline = none }
  var matrices = List<Matrix>(), right_sides = List<List<F64>>(), are_lifted = List<Bool>()
  for curve in curves {
    if problem_with(curve) is not none { return }

    (matrix, right_side) = slope_equations(curve)
    matrices.push(matrix)
    is_faint = right_side.all(number => number.abs() < faint)
    right_sides.push(if is_faint { right_side.map(number => number * lift) } else { right_side })
    are_lifted.push(is_faint)
  }

  var answers = List.filled(curves.size, Answer.unsolved(:singular))
  part.solve_afresh(matrices, right_sides, edit answers)
  for at, answer in answers {
    match answer {
      :solved(solution) => {
        spline = if are_lifted[at] {
          with_slopes(curves[at], solution.x.map(slope => slope / lift))
        } else {
          with_slopes(curves[at], solution.x)
        }

        if not spline.knots.is_too_steep() { splines[at] = spline }
      }
      :unsolved(:not_finite | :overflow) => {}
      :unsolved(:singular) => panic("each diagonal entry is at least twice the rest of its row")
    }
  }
}

pub fn fit(xs: [F64], ys: [F64], ends: Ends = :natural) -> Spline fails Problem {
  claim if succeeds { result.has_points_of(Curve { xs, ys, ends }) }

  var splines = fit_all([Curve { xs, ys, ends }]) catch bad { fail bad.problem }
  splines.remove(0)
}

fn problem_with(curve: Curve) -> Problem? {
  claim if result is none { curve.is_in_order() }

  (xs, ys) = (curve.xs[..], curve.ys[..])
  if xs.size != ys.size { return :sizes_differ }
  if xs.size < 2 { return :too_few_points }
  if not are_points_sound(xs, ys) {
    if not (xs.all(x => x.is_finite()) and ys.all(y => y.is_finite())) { return :not_finite }
    for point in 1..xs.size {
      if xs[point] <= xs[point - 1] { return :not_increasing(point) }
    }
  }

  var end = xs[xs.size - 1]
  match curve.ends {
    :natural => {}
    :clamped(first, last) => if not (first.is_finite() and last.is_finite()) { return :not_finite }
    :periodic(period) => {
      if not period.is_finite() { return :not_finite }
      if is_too_short(period, xs[0], end) { return :period_too_short }
      end = xs[0] + period
    }
  }

  if (end - xs[0]).is_finite() { none } else { :overflow }
}

// A last point that's within this share of the period from its end is taken to be the first point
// again, a little off by rounding. Fitting both would distort the curve around them.
const min_seam_share = 1e-9

fn is_too_short(period: F64, first_x: F64, last_x: F64) -> Bool {
  // The gap is measured from the first point, since the period's end may round or overflow.
  first_x + period <= last_x or (period - (last_x - first_x)) / period < min_seam_share
}

// Whether the points are finite and the xs increase. With no early exit, this works in vectors.
simd fn are_points_sound(xs: [F64], ys: [F64]) -> Bool {
  require xs.size >= 1, ys.size == xs.size

  claim if result { is_increasing(xs) }

  var flaws = 0
  for i in 1..xs.size {
    invariant 0 <= flaws <= 1
    invariant if flaws == 0 { is_increasing(xs[..i]) }

    flaws |= Int(not ((xs[i - 1] < xs[i]) & ys[i].is_finite()))
  }

  flaws == 0 and ys[0].is_finite() and xs[0].is_finite() and xs[xs.size - 1].is_finite()
}

// The unknowns are the slopes at the points. Each point's equation says that the cubics on its two
// sides have the same curvature there, and is scaled so that uneven gaps can't upset the pivots.
simd fn slope_equations(curve: Curve) -> (Matrix, List<F64>) {
  require curve.xs.size >= 2, curve.ys.size == curve.xs.size

  claim result.0.size() == curve.xs.size and result.1.size == curve.xs.size

  (xs, ys) = (curve.xs[..], curve.ys[..])
  last = xs.size - 1

  // Point i is between gaps i and i + 1. Only a periodic curve uses the two at the ends.
  var gaps = List.filled(xs.size + 1, 1.0), chords = List.filled(xs.size + 1, 0.0)
  for i in 1..xs.size {
    gaps[i] = xs[i] - xs[i - 1]
    chords[i] = (ys[i] - ys[i - 1]) / gaps[i]
  }

  if curve.ends is :periodic(period) {
    gaps[0] = xs[0] + period - xs[last]
    chords[0] = (ys[0] - ys[last]) / gaps[0]
    (gaps[last + 1], chords[last + 1]) = (gaps[0], chords[0])
  }

  var lower = List.filled(xs.size, 0.0), upper = List.filled(xs.size, 0.0)
  var right_side = List.filled(xs.size, 0.0)
  for i in 0..xs.size {
    lower[i] = gaps[i + 1] / (gaps[i] + gaps[i + 1])
    upper[i] = gaps[i] / (gaps[i] + gaps[i + 1])
    right_side[i] = 3.0 * (lower[i] * chords[i] + upper[i] * chords[i + 1])
  }

  match curve.ends {
    :natural => {
      (upper[0], right_side[0]) = (1.0, 3.0 * chords[1])
      (lower[last], right_side[last]) = (1.0, 3.0 * chords[last])
    }
    :clamped(first_slope, last_slope) => {
      (upper[0], right_side[0]) = (0.0, 2.0 * first_slope)
      (lower[last], right_side[last]) = (0.0, 2.0 * last_slope)
    }
    :periodic(_) => {}
  }

  diagonal = List.filled(xs.size, 2.0)
  matrix = (if curve.ends is :periodic(_) {
    Matrix.ring(lower, diagonal, upper)
  } else {
    Matrix.open(lower[1..], diagonal, upper[..last])
  }) catch _ {
    never
  }

  (matrix, right_side)
}

fn with_slopes(curve: Curve, slopes: [F64]) -> Spline {
  require curve.xs.size >= 2, curve.ys.size == curve.xs.size, slopes.size == curve.xs.size
  proved require curve.is_in_order()

  claim result.has_points_of(curve)

  :periodic(period) = curve.ends
    else return Spline { knots: Knots(curve.xs, curve.ys, slopes), ends: curve.ends }
  knots = Knots(
    with_last(curve.xs, curve.xs[0] + period),
    with_last(curve.ys, curve.ys[0]),
    with_last(slopes, slopes[0]),
  )
  Spline { knots, ends: curve.ends }
}

// Joining lists with `+` would allocate twice.
fn with_last(numbers: [F64], last: F64) -> List<F64> {
  claim result.size == numbers.size + 1
  claim identical(result, numbers + [last])

  var all = List<F64>()
  all.reserve_exact(numbers.size + 1)
  all.extend(numbers)
  all.push(last)
  all
}

// A spline's value at some x, and its first and second derivatives there.
pub data Sample { value: F64, slope: F64, curvature: F64 }

// The y of the end that x is beyond, if the spline is level there and doesn't repeat.
pub spec fn Spline.level_at(self, x: F64) -> F64? {
  (first, last) = (@knots.first(), @knots.last())
  if @ends is :periodic(_) { return none }
  if x < first.x and first.slope == 0.0 { return first.y }
  if x > last.x and last.slope == 0.0 { return last.y }
  none
}

// Beyond its points, a periodic spline repeats, and any other carries on in a straight line.
pub fn Spline.at(self, x: F64) -> Sample {
  claim if x.is_nan() {
    result.value.is_nan() and result.slope.is_nan() and result.curvature.is_nan()
  }

  claim if @level_at(x) is some(y) {
    identical(result.value, y) and result.slope == 0.0 and result.curvature == 0.0
  }

  (first, last) = (@knots.first(), @knots.last())
  if first.x <= x <= last.x { return @within(x) }
  if x.is_nan() { return Sample { value: x, slope: x, curvature: x } }
  if @ends is :periodic(period) { return @within(first.x + (x - first.x).floor_mod(period)) }

  // The distance may be infinite, and 0 times that is NaN.
  end = if x < first.x { first } else { last }
  value = if end.slope == 0.0 { end.y } else { end.y + end.slope * (x - end.x) }
  Sample { value, slope: end.slope, curvature: 0.0 }
}

pub inline fn Spline.value(self, x: F64) -> F64 {
  claim if x.is_nan() { result.is_nan() }
  claim if @level_at(x) is some(y) { identical(result, y) }

  if @knots.is_quick_at(x) { @knots.before(x).cubic(x) } else { @at(x).value }
}

fn Spline.within(self, x: F64) -> Sample {
  i = @knots.piece_at(x)
  (left, right) = (@knots.all[i], @knots.all[i + 1])
  gap = right.x - left.x
  rise = right.y - left.y
  t = (x - left.x) / gap
  rest = 1.0 - t

  // The cubic is the chord plus a bulge. Measuring from the nearer knot makes it exact at both.
  chord = rise / gap
  on_chord = if t < 0.5 { left.y + t * rise } else { right.y - rest * rise }
  (leaving, arriving) = (left.slope - chord, chord - right.slope)
  bulge = rest * leaving + t * arriving
  Sample {
    value: if @knots.is_quick_at(x) { left.cubic(x) } else { on_chord + gap * t * rest * bulge },
    slope: chord + (rest - t) * bulge + t * rest * (arriving - leaving),
    curvature: rest * @curvature_at(i) + t * @curvature_at(i + 1),
  }
}

// The two pieces that meet at knot i have the same curvature there. It's taken from the wider one,
// since dividing by a narrow gap would magnify the rounding in the slopes.
inline fn Spline.curvature_at(self, i: Size) -> F64 {
  require i < @knots.all.size

  all = @knots.all[..]
  last = all.size - 1
  if not 0 < i < last {
    if @ends is :natural { return 0.0 }
    if @ends is :clamped(_, _) {
      return all[i].curvature_toward(all[if i == 0 { 1 } else { i - 1 }])
    }
  }

  // A periodic spline's first and last knots are the same point.
  (ending, starting) = (if i == 0 { last } else { i }, if i == last { 0 } else { i })
  if all[ending].x - all[ending - 1].x > all[starting + 1].x - all[starting].x {
    all[ending].curvature_toward(all[ending - 1])
  } else {
    all[starting].curvature_toward(all[starting + 1])
  }
}
