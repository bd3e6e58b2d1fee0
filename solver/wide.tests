import random { Rng }
import /tests/helpers/exact { Exact }

fn Wide.exactly(self) -> Exact {
  Exact(@high).plus(Exact(@low)).doubled(unit_bits * @scale.to_int_clamped())
}

// A number with all its digits in use, of about 2^bits.
fn drawn(edit rng: Rng, bits: Int) -> Wide {
  sign = if rng.chance(0.5) { 1.0 } else { -1.0 }
  Wide(sign * (1.0 + rng.float()).ldexp(bits)).over(Wide(1.0 + rng.float()))
}

fn expect_close(found: Wide, wanted: Exact) {
  expect found.exactly().is_near(wanted, wanted.abs().times(Exact(2e-31)))
}

test "arithmetic is right to 30 digits, at any size" (seed: u32) {
  var rng = random.new(seed)
  bits = rng.between(-800, 800)
  a = drawn(edit rng, bits)
  nearly_opposite = drawn(edit rng, bits - rng.below(120)).minus(a)
  for b in [
    drawn(edit rng, bits + rng.between(-220, 220)),
    drawn(edit rng, -bits),
    nearly_opposite,
  ] {
    expect_close(a.plus(b), a.exactly().plus(b.exactly()))
    expect_close(a.minus(b), a.exactly().minus(b.exactly()))
    expect_close(a.times(b), a.exactly().times(b.exactly()))
    expect_close(b.over(a), b.exactly().over(a.exactly()))
    expect a.is_above(b) != a.exactly().is_at_most(b.exactly())
  }
}

test "any F64 comes back, even from beyond the range of one" {
  number = each(0.0, 1.0, -20.1, 5e-324, 2.3e-308, -1e-39, 1e39, F64.max_value())
  far = Wide(each(1e300, 1e-300))
  expect Wide(number).rounded() == number
  expect Wide(number).times(far).times(far).over(far).over(far).rounded() == number
}

test "a number that no F64 can hold rounds to infinity or 0" {
  (huge, tiny) = (Wide(1e300).times(Wide(1e300)), Wide(1e-300).times(Wide(1e-300)))
  expect huge.rounded() == F64.infinity() and huge.times(huge).rounded() == F64.infinity()
  expect tiny.rounded() == 0.0 and tiny.is_above(zero)
}
