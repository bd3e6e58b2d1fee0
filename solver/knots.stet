// A spline's knots, laid out so that a value takes no search and no division.

must only panic explicitly

// From one knot to the next, the spline is `y + slope d + square d^2 + cube d^3`, where d is the
// distance past x.
pub data Knot { x: F64, y: F64, slope: F64, square: F64, cube: F64 }

pub inline fn Knot.cubic(self, x: F64) -> F64 {
  d = x - @x
  (d * d).mul_add(@cube.mul_add(d, @square), @slope.mul_add(d, @y))
}

// The curvature at this knot, of the piece that joins it to a neighbor on either side. The terms
// are scaled down first, so that their sum can't overflow.
pub inline fn Knot.curvature_toward(self, neighbor: Knot) -> F64 {
  gap = neighbor.x - @x
  chord = (neighbor.y - @y) / gap
  8.0 * ((0.5 * (chord - @slope) + 0.25 * (chord - neighbor.slope)) / gap)
}

pub spec fn Knot.is_at(self, x: F64, y: F64) -> Bool { identical(@x, x) and identical(@y, y) }

const cells_per_gap = 2

// A curve is usually read from left to right, so each read fetches a later knot from memory.
const knots_ahead = 40

// The span of the knots is cut into equal cells. A cell's hint is the last knot that's in an
// earlier cell, or else the first knot. On a curve that's too long for a u16, a search goes on from
// there.
//
// `quick_end` is the last knot's x, or the first's if `Knot.cubic` can't be trusted on this curve.
pub type Knots {
  pub readonly all: List<Knot>,
  hints: List<u16>,
  cells_per_unit: F64,
  start: F64,
  quick_end: F64,
} where all.size >= 2 and hints.size >= 1
  claim every i in 1..@all.size { @all[i - 1].x < @all[i].x }
  claim (@all[@all.size - 1].x - @all[0].x).is_finite()
  // Each hint is a knot that starts a piece, and is the first or in an earlier cell.
  claim every hint in @hints { hint < @all.size - 1 }
  claim every cell, hint in @hints {
    hint == 0 or cell_of(@all[hint].x - @start, @cells_per_unit, @hints.size) < cell
  }
  claim not (@cells_per_unit < 0.0)
  claim identical(@start, @all[0].x)
  claim identical(@quick_end, @start) or identical(@quick_end, @all[@all.size - 1].x)

pub spec fn is_increasing(xs: [F64]) -> Bool {
  every i in 1..xs.size { xs[i - 1] < xs[i] }
}

pub simd fn Knots.new(xs: [F64], ys: [F64], slopes: [F64]) -> Knots {
  require xs.size >= 2, ys.size == xs.size, slopes.size == xs.size
  proved require is_increasing(xs), (xs[xs.size - 1] - xs[0]).is_finite()

  claim result.all.size == xs.size
  claim every i, knot in result.all {
    knot.is_at(xs[i], ys[i]) and identical(knot.slope, slopes[i])
  }

  last = xs.size - 1
  var all = List<Knot>(), extremes = 0
  all.reserve_exact(xs.size)
  for i in 0..last {
    invariant all.size == i
    invariant every j, knot in all {
      knot.is_at(xs[j], ys[j]) and identical(knot.slope, slopes[j])
    }

    gap = xs[i + 1] - xs[i]
    inverse = 1.0 / gap
    chord = (ys[i + 1] - ys[i]) * inverse
    (leaving, arriving) = (slopes[i] - chord, chord - slopes[i + 1])
    square = (arriving - 2.0 * leaving) * inverse
    cube = (leaving - arriving) * inverse * inverse
    all.push(Knot { x: xs[i], y: ys[i], slope: slopes[i], square, cube })

    height = ys[i].abs() + ys[i + 1].abs() + gap * (slopes[i].abs() + slopes[i + 1].abs())
    extremes |= Int(not is_moderate(gap, height))
  }

  all.push(Knot { x: xs[last], y: ys[last], slope: slopes[last], square: 0.0, cube: 0.0 })

  cells_per_unit = F64(cells_per_gap * last) / (xs[last] - xs[0])
  Knots {
    all,
    hints: hints_for(xs, cells_per_unit),
    cells_per_unit,
    start: xs[0],
    quick_end: if extremes == 0 { xs[last] } else { xs[0] },
  }
}

// Whether dividing a piece's height by the cube of its gap is sure not to overflow or underflow.
inline fn is_moderate(gap: F64, height: F64) -> Bool {
  (gap >= 1e-30) & (gap <= 1e30) & (height <= 1e200) & ((height >= 1e-200) | (height == 0.0))
}

inline fn cell_of(distance: F64, cells_per_unit: F64, cells: Size) -> Size {
  require cells >= 1

  claim result < cells

  (distance * cells_per_unit).to_int_clamped(0, cells - 1)
}

// A later x is never in an earlier cell, however the difference and the product round.
proof fn cells_are_in_order(start: F64, x: F64, later: F64, cells_per_unit: F64, cells: Size) {
  require cells >= 1, start <= x <= later, (later - start).is_finite(), not (cells_per_unit < 0.0)

  claim cell_of(x - start, cells_per_unit, cells) <= cell_of(later - start, cells_per_unit, cells)

  prove 0.0 <= x - start <= later - start
  prove if (x - start) * cells_per_unit > 0.0 {
    (x - start) * cells_per_unit <= (later - start) * cells_per_unit
  }
}

// Each knot marks the cell after its own, and the marks are then carried on through the rest.
fn hints_for(xs: [F64], cells_per_unit: F64) -> List<u16> {
  require xs.size >= 2

  claim result.size >= 1
  claim every hint in result { hint < xs.size - 1 }
  claim every cell, hint in result {
    hint == 0 or cell_of(xs[hint] - xs[0], cells_per_unit, result.size) < cell
  }

  cells = cells_per_gap * (xs.size - 1) + 1
  var hints = List.filled(cells + 1, u16(0))
  for i in 1..min(xs.size - 1, u16.max_value()) {
    hints[cell_of(xs[i] - xs[0], cells_per_unit, cells) + 1] = u16(i)
  }

  var latest: u16 = 0
  for edit mark in hints {
    latest = max(latest, mark)
    mark = latest
  }

  hints.truncate(cells)
  hints
}

pub fn Knots.first(self) -> Knot { @all[0] }
pub fn Knots.last(self) -> Knot { @all[@all.size - 1] }

// Whether a piece's slope could overflow. It's a weighted average of `middle` and the slopes at the
// two knots. A curve that's quick to read is far from that.
pub fn Knots.is_too_steep(self) -> Bool {
  if @is_quick_at(@start) { return false }

  for i in 1..@all.size {
    (left, right) = (@all[i - 1], @all[i])
    chord = (right.y - left.y) / (right.x - left.x)
    middle = chord + ((chord - right.slope) - (left.slope - chord))
    if not middle.is_finite() { return true }
  }

  false
}

// Whether x has a knot `before` it, whose `cubic` is the spline's value.
pub inline fn Knots.is_quick_at(self, x: F64) -> Bool { @start <= x < @quick_end }

// The last knot that isn't past x, which is at least the first knot's and less than the last's.
pub inline fn Knots.before(self, x: F64) -> read Knot {
  proved require @is_quick_at(x)

  claim any i in 0..@all.size - 1 { @covers(i, x) and identical(result, @all[i]) }

  @all[@position(x)]
}

// The knot whose piece covers x. From the last knot on, that's the one before it.
pub fn Knots.piece_at(self, x: F64) -> Size {
  claim result < @all.size - 1
  claim if @first().x <= x < @last().x { @covers(result, x) }
  claim if x >= @last().x { result == @all.size - 2 }

  if x < @last().x { @position(x) } else { @all.size - 2 }
}

// Whether x is on the piece that starts at knot i.
pub spec fn Knots.covers(self, i: Int, x: F64) -> Bool {
  0 <= i < @all.size - 1 and @all[i].x <= x < @all[i + 1].x
}

inline fn Knots.position(self, x: F64) -> Size {
  proved require x < @last().x

  claim result < @all.size - 1
  claim if @start <= x { @covers(result, x) }

  var i = Int(@hints[cell_of(x - @start, @cells_per_unit, @hints.size)])

  // The hint's knot is in an earlier cell than x, so it can't be past x.
  prove if @start <= x { @all[i].x <= x } by {
    prove every j in i..@all.size { @all[i].x <= @all[j].x }
    if x < @all[i].x {
      cells_are_in_order(@start, x, @all[i].x, @cells_per_unit, @hints.size)
    }
  }

  // A cell seldom holds more than one knot. A branch on that one would be too hard to predict.
  i += Int(@all[i + 1].x <= x)
  @all.prefetch(i + knots_ahead)
  if @all[i + 1].x <= x { i += @all[i + 1..].partition_point(knot => knot.x <= x) }

  i
}
