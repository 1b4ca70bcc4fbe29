// The terms that the claims on a summary are stated in.

part of summary

// Says that the range is exactly that of these values.
internal spec fn Summary.spans(self, values: [F64]) -> Bool {
  values.size == 0
    or (values.all(value => @lowest <= value <= @highest)
      and values.any(value => value == @lowest)
      and values.any(value => value == @highest))
}

// Returns the lowest and the highest measurement, if there are any.
internal spec fn Summary.ends(self) -> [F64] {
  if @count == 0 { [] } else { [@lowest, @highest] }
}

// The proofs that no sum overflows allow for the worst rounding at every step, so they stop at this
// count. The code has no such limit.
internal const proved_count = 10_000_000_000_000

// The mean is between -2 and 2, apart from the rounding of each measurement so far.
internal spec fn is_bounded_mean(center: Wide, count: Count) -> Bool {
  center.head.abs() <= 2.0 + F64(count) * 5e-14 and center.tail.abs() <= 1e-14
}

internal spec fn is_bounded_carry(carry: F64) -> Bool { carry.abs() <= 2e-15 }

// How much of each sum there may be for each measurement. A signed sum is one of cubes or products.
internal const squares_limit = 1e15
internal const signed_sum_limit = 1e32

// Taking off a half leaves room for what a sum gains when two groups are joined.
internal spec fn is_bounded_sum(sum: Wide, limit: F64, count: Count) -> Bool {
  sum.head.abs() <= limit * (F64(count) - 0.5) and sum.tail.abs() <= limit * 0.02
}

internal spec fn is_no_larger(a: Wide, b: Wide) -> Bool {
  a.head.abs() <= b.head.abs() and a.tail.abs() <= b.tail.abs()
}
