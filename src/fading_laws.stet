// This file is only here for its proofs. Each law is about several calls, and so is a function that
// makes them.

import ./fading_pair_summary { FadingPairSummary }
import ./fading_summary { FadingSummary }
import ./problems { NoAnswer, Refusal }

pub fn merge_fading_both_ways(
  a: FadingSummary,
  b: FadingSummary,
) -> (FadingSummary, FadingSummary) {
  claim fails == (a.half_life != b.half_life or a.count + b.count > Int.max_value())
  claim if succeeds { identical(result.0, result.1) }

  var a_first = a, b_first = b
  a_first.merge(b)
  b_first.merge(a)
  (a_first, b_first)
}

pub fn merge_fading_pairs_both_ways(
  a: FadingPairSummary,
  b: FadingPairSummary,
) -> (FadingPairSummary, FadingPairSummary) {
  claim fails == (a.half_life() != b.half_life() or a.count() + b.count() > Int.max_value())
  claim if succeeds { identical(result.0, result.1) }

  var a_first = a, b_first = b
  a_first.merge(b)
  b_first.merge(a)
  (a_first, b_first)
}

// A batch is refused exactly when it has to be, names its first bad record, and takes no memory.
pub fn add_fading_batch(edit summary: FadingSummary, readings: [(F64, F64)]) {
  spec first_bad = readings.find_where(r => not r.0.is_finite() or not r.1.is_finite())

  claim fails == (first_bad is not none or old summary.count + readings.size > Int.max_value())
  claim if old summary.count + readings.size <= Int.max_value() and first_bad is some(index) {
    fails :not_finite_at(named) and named == index
  }

  claim never allocates

  summary.add_all(readings, r => r.0, r => r.1)
}

pub fn add_fading_pair_batch(edit pairs: FadingPairSummary, readings: [(F64, F64, F64)]) {
  spec first_bad =
    readings.find_where(r => not r.0.is_finite() or not r.1.is_finite() or not r.2.is_finite())

  claim fails == (first_bad is not none or old pairs.count() + readings.size > Int.max_value())
  claim if old pairs.count() + readings.size <= Int.max_value() and first_bad is some(index) {
    fails :not_finite_at(named) and named == index
  }

  claim never allocates

  pairs.add_all(readings, r => r.0, r => r.1, r => r.2)
}

// Returns why the slope is undefined, if it is, and the same for the height. They always agree.
pub fn why_fading_undefined(pairs: FadingPairSummary, x: F64) -> (NoAnswer?, NoAnswer?) {
  require x.is_finite()

  claim succeeds and result.0 == result.1

  var for_slope: NoAnswer? = none, for_height: NoAnswer? = none
  _ = pairs.slope() catch reason {
    if reason != :too_large { for_slope = reason }
  }

  _ = pairs.height_at(x) catch NoAnswer(reason) {
    if reason != :too_large { for_height = reason }
  }

  (for_slope, for_height)
}

// Rounding never makes up a skewness for a stuck sensor, whatever the times of its readings.
pub fn skewness_when_stuck(half_life: F64, value: F64, times: [F64]) -> F64 {
  require 0.0 < half_life < F64.infinity(), value.is_finite()
  require times.size >= 2, times.all(time => time.is_finite())

  claim fails NoAnswer.no_spread

  var summary = FadingSummary(half_life)
  for index, time in times {
    invariant summary.count == index
    invariant index == 0 or summary.lowest == value == summary.highest

    summary.add(value, time)
  }

  summary.skewness()
}
