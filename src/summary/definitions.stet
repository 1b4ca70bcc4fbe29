// The terms that the claims on a summary are stated in.

part of summary

// Says that the range is exactly that of these values.
internal spec fn Summary.spans(self, values: [F64]) -> Bool {
  values.size == 0
    or (values.all(value => @lowest <= value <= @highest)
      and values.any(value => value == @lowest)
      and values.any(value => value == @highest))
}

// Returns the lowest and the highest measurement, if there are any.
internal spec fn Summary.ends(self) -> [F64] {
  if @count == 0 { [] } else { [@lowest, @highest] }
}

// The proofs that no sum overflows allow for the worst rounding at every step, so they stop at this
// count. The code has no such limit.
internal const proved_count = 10_000_000_000_000

// The limits below are in the summary's unit, in which a measurement is between -2 and 2. Each
// follows from those above it, and is rounded up to leave room for rounding. So if you raise one,
// go through the rest in order.

// The mean is between -2 and 2, apart from the rounding of each measurement so far. By
// `proved_count`, that makes at most 2.5. The tail only holds what's past the head's last digit.
internal spec fn is_bounded_mean(center: Wide, count: Count) -> Bool {
  center.head.abs() <= 2.0 + F64(count) * 5e-14 and center.tail.abs() <= 1e-14
}

// The carry is less than the last digit of a step.
internal spec fn is_bounded_carry(carry: F64) -> Bool { carry.abs() <= 2e-15 }

// The gap between two means, or a mean and a measurement, is at most 2.5 + 2.5.
internal const gap_limit = 5.1

// A step is a gap over a count, and so is no larger.
const step_limit = 5.2

// The square or product of two gaps is at most gap_limit², which is about 26.
const gaps_product_limit = 30.0

// When two groups are joined, a sum of squares or products gains that times no more than the
// smaller count. That's at most gaps_product_limit * proved_count, or 3e14.
const growth_limit = 4e14

// How much of a sum of squares there may be for each measurement. Half of it covers growth_limit,
// as `is_bounded_sum` needs.
internal const squares_limit = 1e15

// A whole sum of squares is at most squares_limit * proved_count, or 1e28.
const all_squares_limit = 1.1e28

// The cubes gain two terms. That for groups of unequal size is at most
// growth_limit * step_limit * proved_count, or about 2e28.
const lopsidedness_limit = 1e30

// That for their unequal spread is at most 3 * step_limit * all_squares_limit, or about 2e29. In an
// update, this limit covers both terms.
const cubes_term_limit = 1e31

// A signed sum is one of cubes or of products. In a merge the cubes gain both terms, and products
// gain only growth_limit.
const signed_gain_limit = 2e31

// How much of a signed sum there may be for each measurement. Half of it covers signed_gain_limit.
internal const signed_sum_limit = 1e32

// No sum is over signed_sum_limit * proved_count, or 1e45, so this is far more than enough.
const any_sum_limit = 1e58

// Taking off a half leaves room for what a sum gains when two groups are joined.
internal spec fn is_bounded_sum(sum: Wide, limit: F64, count: Count) -> Bool {
  sum.head.abs() <= limit * (F64(count) - 0.5) and sum.tail.abs() <= limit * 0.02
}

internal spec fn is_no_larger(a: Wide, b: Wide) -> Bool {
  a.head.abs() <= b.head.abs() and a.tail.abs() <= b.tail.abs()
}
