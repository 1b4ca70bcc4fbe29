// A number with 120 binary digits, and a range of about 2^-10,000 to 2^10,000.
//
// A fading summary needs both. No one unit suits its sums, since the cube of a wild reading can be
// 1e900, and still has to fade to less than the cube of 1e-300. And with this many digits, the
// rounding of each update stays out of the answers, however long the stream.
//
// It's made of integers, so it's never a NaN or an infinity.

import u128

const precision = 120
const half = 60

// A smaller number becomes 0, and a larger one stops at this exponent. Sums of the cubes of F64s
// stay far below that.
pub const exponent_limit = 10_000

// This much room lets a sum or a product be worked out before it's cut to size.
type Unrounded = i128 where -(1 << 124) <= it <= 1 << 124

// The number is digits * 2^exponent. Each number has just one form, so `==` compares values.
pub data Vast { digits: i128 = 0, exponent: Int = 0 }
  where -exponent_limit <= exponent <= exponent_limit
    and -(1 << precision) < digits < 1 << precision
    and (digits >= 1 << (precision - 1)
      or digits <= -(1 << (precision - 1))
      or (digits == 0 and exponent == 0))

// The value has to be finite.
pub fn Vast.new(value: F64) -> Vast {
  (fraction, exponent) = value.frexp()
  rounded(fraction.ldexp(53).to_int_clamped(), exponent - 53)
}

// Returns 2^fraction, for a fraction from 0 to 1. It's only as accurate as an F64.
pub fn Vast.two_to_the(fraction: F64) -> Vast {
  claim result.digits > 0

  digits = fraction.exp2().ldexp(52).to_int_clamped(1 << 52, 1 << 53)
  rounded(i128(digits) << (precision - 53), 1 - precision)
}

pub fn Vast.plus(self, other: Vast) -> Vast {
  claim if @digits >= 0 and other.digits >= 0 { result.digits >= 0 }
  claim if @digits > 0 and other.digits >= 0 { result.digits > 0 }

  if other.digits == 0 { return self }
  if @digits == 0 { return other }
  (larger, smaller) = if @exponent >= other.exponent { (self, other) } else { (other, self) }
  shift = larger.exponent - smaller.exponent
  if shift >= precision { return larger }
  rounded(larger.digits + (smaller.digits >> shift), larger.exponent)
}

pub fn Vast.minus(self, other: Vast) -> Vast { @plus(Vast { ..other, digits: -other.digits }) }

pub fn Vast.abs(self) -> Vast { Vast { ..self, digits: @digits.abs() } }

pub fn Vast.is_at_most(self, limit: Vast) -> Bool { limit.minus(self).digits >= 0 }

pub fn Vast.times(self, other: Vast) -> Vast {
  claim if @digits >= 0 and other.digits >= 0 { result.digits >= 0 }
  claim if @digits == other.digits { result.digits >= 0 }

  (a_high, a_low) = halves(@digits.abs())
  (b_high, b_low) = halves(other.digits.abs())
  product = a_high * b_high + ((a_high * b_low + a_low * b_high) >> half)
  rounded(
    if (@digits < 0) == (other.digits < 0) { product } else { -product },
    @exponent + other.exponent + precision,
  )
}

pub fn Vast.squared(self) -> Vast { @times(self) }

pub fn Vast.over(self, divisor: Vast) -> Vast {
  require divisor.digits > 0

  claim if @digits >= 0 { result.digits >= 0 }

  if @digits == 0 { return self }
  quotient = long_division(@digits.abs(), divisor.digits)
  rounded(if @digits < 0 { -quotient } else { quotient }, @exponent - divisor.exponent - precision)
}

// Halving this many times takes any number to 0.
pub const most_halvings = 2 * exponent_limit + 1

pub type Halvings = Int where 0 <= it <= most_halvings

// This is exact, unless the number becomes 0.
pub fn Vast.halved(self, times: Halvings) -> Vast {
  claim if @digits >= 0 { result.digits >= 0 }

  if @digits == 0 or @exponent - times < -exponent_limit { return Vast {} }
  Vast { ..self, exponent: @exponent - times }
}

// Returns an infinity if the number is too large for an F64.
pub fn Vast.to_float(self) -> F64 {
  claim not result.is_nan()
  claim if @digits >= 0 { result >= 0.0 }

  (lead, exponent) = @leading_digits()
  scaled(lead, exponent)
}

// The square root, which may fit in an F64 when the number doesn't.
pub fn Vast.root(self) -> F64 {
  require @digits >= 0

  claim result >= 0.0

  (lead, exponent) = @leading_digits()
  scaled((if exponent % 2 == 0 { lead } else { 2.0 * lead }).sqrt(), exponent.floor_div(2))
}

// Returns the square root of the number's size, rounded down to a power of two.
pub fn Vast.rough_root(self) -> Vast {
  if @digits == 0 { return self }
  rounded(1, (@exponent + precision - 1).floor_div(2))
}

// These tell two numbers apart, but aren't in their order.
pub type Bits = (i128, Int)

pub fn Vast.bits(self) -> Bits { (@digits, @exponent) }

// Returns the digits that an F64 can hold, and the power of two that they're multiplied by.
fn Vast.leading_digits(self) -> (F64, Int) {
  dropped = precision - 63
  (F64(Int(@digits >> dropped)), @exponent + dropped)
}

// This is `ldexp` for a value from 1 to 2^64 in size, in a form that the prover can follow. It
// takes two steps, since the whole power may not fit in an F64. Past their limits, the result is 0
// or an infinity anyway.
fn scaled(value: F64, exponent: Int) -> F64 {
  first = exponent.clamp(-1022, 1023)
  value * power_of_two(first) * power_of_two((exponent - first).clamp(-1022, 1023))
}

fn power_of_two(exponent: Int) -> F64 {
  require -1022 <= exponent <= 1023

  claim result > 0.0 and result.is_finite()

  F64.from_bits(u64(exponent + 1023) << 52)
}

// Drops the digits that don't fit.
fn rounded(digits: Unrounded, exponent: Int) -> Vast {
  require -100_000 <= exponent <= 100_000

  claim if digits >= 0 { result.digits >= 0 }
  claim if digits >= 1 << (precision - 1) and exponent >= -exponent_limit { result.digits > 0 }

  if digits == 0 { return Vast {} }
  (magnitude, excess) = cut_to_size(digits.abs())
  if exponent + excess < -exponent_limit { return Vast {} }
  Vast {
    digits: if digits < 0 { -magnitude } else { magnitude },
    exponent: min(exponent + excess, exponent_limit),
  }
}

// Also returns how many digits too many there were, which is negative if there were too few.
fn cut_to_size(magnitude: Unrounded) -> (i128, Int) {
  require magnitude > 0

  claim 1 << (precision - 1) <= result.0 < 1 << precision
  claim -precision < result.1 <= 8
  claim if magnitude >= 1 << (precision - 1) { result.1 >= 0 }

  excess = u128.wrap(magnitude).bit_width() - precision
  prove if excess < 0 { magnitude < i128(1) << (precision + excess) } by bits
  (if excess >= 0 { magnitude >> excess } else { magnitude << -excess }, excess)
}

// Returns top / bottom * 2^120, in two steps that each find half of the digits.
fn long_division(top: i128, bottom: i128) -> Unrounded {
  require 1 << (precision - 1) <= top < 1 << precision
  require 1 << (precision - 1) <= bottom < 1 << precision

  claim result >= 0

  (high, low) = halves(bottom)
  first = top / high
  prove 1 << 59 <= first <= 1 << 61  // The quotient is from 1/2 to 2.
  remainder = (top - first * high) * (1 << half) - first * low
  second = remainder / high
  prove -(1 << 62) <= second <= 1 << 62  // So this is too small to change its sign.
  first * (1 << half) + second
}

fn halves(magnitude: i128) -> (i128, i128) {
  require 0 <= magnitude < 1 << precision

  claim 0 <= result.0 < 1 << half and 0 <= result.1 < 1 << half
  claim if magnitude >= 1 << (precision - 1) { result.0 >= 1 << (half - 1) }

  (magnitude >> half, magnitude & ((1 << half) - 1))
}
