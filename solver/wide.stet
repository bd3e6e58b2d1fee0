// Numbers with about 31 digits, and no limit to their range, for work that an F64 can't follow.

must only panic explicitly

// The number is (high + low) * unit^scale, where `low` is what `high` lost by rounding. Unless it's
// 0, `high` is between the square root of `unit` and its inverse, so no operation can overflow.
pub type Wide { high: F64, low: F64, scale: F64 }

const unit_bits = 256
const unit = F64(2.0).powi(unit_bits)
const root_of_unit = unit.sqrt()

pub const zero = Wide { high: 0.0, low: 0.0, scale: 0.0 }
pub const one = Wide { high: 1.0, low: 0.0, scale: 0.0 }
pub const two = Wide { high: 2.0, low: 0.0, scale: 0.0 }

// The number has to be finite.
pub fn Wide.new(number: F64) -> Wide { normalized(number, 0.0, 0.0) }

// The nearest F64, which may be infinite.
pub fn Wide.rounded(self) -> F64 {
  // Five units either way are beyond any F64.
  if @scale == 0.0 { @high } else { @high.ldexp(unit_bits * @scale.to_int_clamped(-5, 5)) }
}

pub fn Wide.negated(self) -> Wide { Wide { high: -@high, low: -@low, scale: @scale } }

pub fn Wide.abs(self) -> Wide {
  if @high < 0.0 { @negated() } else { self }
}

pub fn Wide.is_above(self, other: Wide) -> Bool { @minus(other).high > 0.0 }
pub fn Wide.minus(self, other: Wide) -> Wide { @plus(other.negated()) }

pub fn Wide.plus(self, other: Wide) -> Wide {
  if @high == 0.0 { return other }
  if other.high == 0.0 { return self }

  (upper, lower) = if @scale >= other.scale { (self, other) } else { (other, self) }
  if upper.scale - lower.scale > 1.0 { return upper }

  shrink = if upper.scale == lower.scale { 1.0 } else { 1.0 / unit }
  (highs, high_error) = two_sum(upper.high, lower.high * shrink)
  (lows, low_error) = two_sum(upper.low, lower.low * shrink)
  (sum, error) = two_sum(highs, high_error + lows)
  normalized(sum, error + low_error, upper.scale)
}

pub fn Wide.times(self, other: Wide) -> Wide {
  product = @high * other.high
  error = @high.mul_add(other.high, -product) + (@high * other.low + @low * other.high)
  normalized(product, error, @scale + other.scale)
}

// The divisor mustn't be 0.
pub fn Wide.over(self, divisor: Wide) -> Wide {
  quotient = @high / divisor.high
  remainder = (-quotient).mul_add(divisor.high, @high) + (@low - quotient * divisor.low)
  normalized(quotient, remainder / divisor.high, @scale - divisor.scale)
}

// The sum of `term(i)` for each i in `0..count`.
pub fn sum(count: Size, term: fn(Size) -> Wide) -> Wide {
  var total = zero
  for i in 0..count { total = total.plus(term(i)) }
  total
}

// A rounded sum, and just what it lost.
inline fn two_sum(a: F64, b: F64) -> (F64, F64) {
  total = a + b
  from_b = total - a
  (total, (a - (total - from_b)) + (b - from_b))
}

inline fn normalized(number: F64, error: F64, scale: F64) -> Wide {
  (high, low) = two_sum(number, error)
  wide = Wide { high, low, scale }
  if 1.0 / root_of_unit <= high.abs() <= root_of_unit { wide } else { wide.rescaled() }
}

fn Wide.rescaled(self) -> Wide {
  if @high == 0.0 { return zero }

  // No F64 is more than four units from where `high` belongs.
  var wide = self
  for _ in 0..4 {
    if wide.high.abs() > root_of_unit {
      wide = Wide { high: wide.high / unit, low: wide.low / unit, scale: wide.scale + 1.0 }
    } else if wide.high.abs() < 1.0 / root_of_unit {
      wide = Wide { high: wide.high * unit, low: wide.low * unit, scale: wide.scale - 1.0 }
    }
  }

  wide
}
