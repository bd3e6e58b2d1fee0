// Fractions, for tests that can't afford to round.

import big { Integer }

pub type Exact { top: Integer, bottom: Integer }

pub fn Exact.new(number: F64) -> Exact {
  (fraction, exponent) = number.frexp()
  digits = Integer.from_float(fraction.ldexp(53)) else panic("{number} isn't finite")
  Exact { top: digits, bottom: Integer.from_int(1) }.doubled(exponent - 53)
}

pub fn Exact.doubled(self, times: Int) -> Exact {
  reduced(@top.shl(max(times, 0)), @bottom.shl(max(-times, 0)))
}

// Only twos are canceled, since looking for other factors costs more than carrying them.
fn reduced(top: Integer, bottom: Integer) -> Exact {
  top_twos = top.magnitude.trailing_zeros() else return Exact { top, bottom: Integer.from_int(1) }
  twos = min(top_twos, bottom.magnitude.trailing_zeros() else panic("a division by 0"))
  Exact {
    top: if bottom.negative { top.shr(twos).neg() } else { top.shr(twos) },
    bottom: bottom.abs().shr(twos),
  }
}

// A long chain of operations needs this to keep its numbers short.
pub fn Exact.in_lowest_terms(self) -> Exact {
  common = Integer { negative: false, magnitude: @top.magnitude.gcd(@bottom.magnitude) }
  Exact { top: quotient(@top, common), bottom: quotient(@bottom, common) }
}

fn quotient(number: Integer, divisor: Integer) -> Integer {
  (number.div_rem_truncated(divisor) else panic("a division by 0")).quotient
}

pub fn Exact.plus(self, other: Exact) -> Exact {
  reduced(@top.mul(other.bottom).add(other.top.mul(@bottom)), @bottom.mul(other.bottom))
}

pub fn Exact.negated(self) -> Exact { Exact { ..self, top: @top.neg() } }
pub fn Exact.minus(self, other: Exact) -> Exact { @plus(other.negated()) }

pub fn Exact.times(self, other: Exact) -> Exact {
  reduced(@top.mul(other.top), @bottom.mul(other.bottom))
}

pub fn Exact.over(self, other: Exact) -> Exact {
  reduced(@top.mul(other.bottom), @bottom.mul(other.top))
}

pub fn Exact.abs(self) -> Exact { Exact { ..self, top: @top.abs() } }
pub fn Exact.is_at_most(self, other: Exact) -> Bool { @minus(other).top.sign() <= 0 }

pub fn Exact.is_near(self, other: Exact, allowed: Exact) -> Bool {
  @minus(other).abs().is_at_most(allowed)
}

pub fn total(terms: [Exact]) -> Exact {
  var sum = Exact(0.0)
  for term in terms { sum = sum.plus(term) }
  sum
}

pub fn magnitude(terms: [Exact]) -> Exact { total(terms.map(term => term.abs())) }

pub fn greatest(numbers: [Exact]) -> Exact {
  var most = copy numbers[0]
  for number in numbers {
    if most.is_at_most(number) { most = number }
  }

  most
}

pub fn least(numbers: [Exact]) -> Exact {
  greatest(numbers.map(number => number.negated())).negated()
}
