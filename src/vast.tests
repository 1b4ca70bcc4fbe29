// Holds each operation to exact arithmetic on big integers.

import big { Integer }

// A number that's near 1, and has all of its digits in use.
data Drawn { high: u64, low: u64, is_negative: Bool, exponent: Nearby }

type Nearby = Int where -130 <= it <= 130

fn Drawn.number(self) -> Vast {
  magnitude = (1 << 119) + (i128(@high >> 5) << 60) + i128(@low >> 4)
  Vast { digits: if @is_negative { -magnitude } else { magnitude }, exponent: @exponent - 120 }
}

const fraction_bits = 1000

// Returns the number times 2^fraction_bits.
fn Vast.exact(self) -> Integer {
  Integer.from_i128(@digits).shl(Size(@exponent + fraction_bits))
}

fn is_rounding(error: Integer, size: Integer) -> Bool {
  error.abs().shl(115).compare(size.abs()) <= 0
}

test "each operation is right to 115 binary digits" (first: Drawn, second: Drawn) {
  (a, b) = (first.number(), second.number())
  size = a.exact().abs().add(b.exact().abs())
  expect is_rounding(a.plus(b).exact().sub(a.exact().add(b.exact())), size)
  expect is_rounding(a.minus(b).exact().sub(a.exact().sub(b.exact())), size)

  product = a.exact().mul(b.exact())
  expect is_rounding(a.times(b).exact().shl(fraction_bits).sub(product), product)

  divisor = Drawn { ..second, is_negative: false }.number()
  top = a.exact().shl(fraction_bits)
  expect is_rounding(a.over(divisor).exact().mul(divisor.exact()).sub(top), top)
}

test "numbers compare as their exact values do" (first: Drawn, second: Drawn) {
  (a, b) = (first.number(), second.number())
  expect a.is_at_most(b) == (a.exact().compare(b.exact()) <= 0)
  expect a.abs().exact() == a.exact().abs()
}

test "a rough root is from half of the root to all of it" (drawn: Drawn) {
  size = drawn.number().abs()
  square = size.rough_root().squared()
  expect square.is_at_most(size) and not square.is_at_most(size.halved(2))
}

expect Vast {}.rough_root() == Vast {}

test "a number less itself is exactly 0" (drawn: Drawn) {
  expect drawn.number().minus(drawn.number()) == Vast {}
}

fn check_converts(value: F64) {
  expect Vast(value).to_float() == value
  expect Vast(value).squared().root() == value.abs()
  expect Vast(value.abs()).root() == value.abs().sqrt()
}

test "any finite F64 converts exactly, and is the root of its square" (value: F64) {
  if value.is_finite() { check_converts(value) }
}

test "so do the ends of an F64's range" {
  check_converts(each(0.0, 5e-324, F64.smallest_normal(), F64.max_value()) * each(1.0, -1.0))
}

test "a number that's outside an F64's range keeps its digits" {
  value = each(3e300, -3e-300)
  cube = Vast(value).squared().times(Vast(value))
  expect cube.to_float() == value * value * value
  expect cube.over(Vast(value).squared()).to_float() == value
}

test "a number that's too small even for this becomes 0" {
  least = Vast { digits: 1 << 119, exponent: -exponent_limit }
  expect least.times(Vast(1.0)) == least
  expect least.times(Vast(0.5)) == Vast {}
  expect least.halved(0) == least and least.halved(1) == Vast {}
  expect Vast { ..least, exponent: exponent_limit }.halved(most_halvings) == Vast {}
}
