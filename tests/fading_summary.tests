// Worked examples of fading summaries. The numbered ones are their owner's.

import json
import runstats { FadingSummary, HalfLifeRefusal, Refusal }
import ./helpers/examples { check_falling_values, falling_values }
import ./helpers/streams { Reading }
import ./helpers/summaries { fade }

test "1: weights halve with each half-life, in any order and from any start" {
  order = each([0, 1, 2], [0, 2, 1], [1, 0, 2], [1, 2, 0], [2, 0, 1], [2, 1, 0])
  start = each(0.0, 1_800_000_000.0, -15.0)
  check_falling_values(
    fade(10.0, order.map(i => (falling_values[i].0, start + falling_values[i].1))),
    start,
  )
}

test "5: a wild reading leaves no damage, whether it comes first or last" {
  var steady = List<Reading>()
  for time in 1..=5000 { steady.extend([(19.0, F64(time)), (21.0, F64(time))]) }
  summary = fade(1.0, each([(1e300, 0.0)] + steady, steady + [(1e300, 0.0)]))
  expect summary.count == 10_001 and summary.total_weight() == 4.0
  expect summary.mean() == 20.0 and summary.variance() == 1.0
  expect summary.skewness().is_near(0.0, 1e-15)
}

test "7: a large offset doesn't disturb the variance" {
  summary = fade(10.0, [4.0, 7.0, 13.0, 16.0].map(value => (1e15 + value, 5.0)))
  expect summary.total_weight() == 4.0 and summary.variance() == 22.5
}

test "7: equal values have a variance of exactly zero, and no skewness" {
  value = each(0.1, 0.0, -1e-320, F64.max_value())
  summary = fade(10.0, [(value, 0.0), (value, 3.0), (value, 7.0)])
  expect summary.mean() == value and summary.variance() == 0.0
  expect summary.skewness() fails :no_spread
}

test "8: a half-life must be finite and above zero" {
  expect FadingSummary(each(0.0, -0.0, -1.0, F64.infinity(), F64.nan())) fails :invalid_half_life
  expect FadingSummary(each(5e-324, F64.max_value())) succeeds
}

expect "{HalfLifeRefusal.invalid_half_life}" == "a half-life must be finite and above zero"

// A program that only uses plain summaries may have a match like this, so Refusal can't gain a
// case.
fn is_bad_number(reason: Refusal) -> Bool {
  match reason {
    :not_finite | :not_finite_at(_) => true
    :too_many => false
  }
}

expect is_bad_number(:not_finite)

test "an empty summary has no weight, no latest time and no statistics" {
  empty = FadingSummary(10.0)
  expect empty.half_life == 10.0 and empty.count == 0 and empty.total_weight() == 0.0
  expect empty.latest_time() fails :too_few
  expect empty.mean() fails :too_few
  expect empty.variance() fails :too_few
  expect empty.standard_deviation() fails :too_few
  expect empty.skewness() fails :too_few
}

test "one measurement has a weight of 1, and too few for a skewness" {
  one = fade(10.0, [(3.0, -7.0)])
  expect one.total_weight() == 1.0 and one.latest_time() == -7.0
  expect one.mean() == 3.0 and one.variance() == 0.0
  expect one.skewness() fails :too_few
}

test "a value or a time that isn't finite is refused, and changes nothing" {
  before = fade(10.0, falling_values[..each(0, 3)])
  var summary = copy before
  bad = each(F64.nan(), F64.infinity(), -F64.infinity())
  expect summary.add(bad, 30.0) fails :not_finite
  expect summary.add(1.0, bad) fails :not_finite
  expect summary == before
}

// The exact skewness is 0, but its rounding is relative to a size that doubles every two
// half-lives.
test "a sensor that's been stuck for over 500 half-lives has no made-up skewness" {
  var summary = FadingSummary(1.0)
  for step in 0..10 {
    summary.add_all([19.0, 21.0], value => value, _ => 0.3 * F64(step))
  }

  for _ in 0..each(1, 3) { summary.add(20.0, each(520.0, 3000.0)) }
  expect summary.skewness() fails :no_spread

  // A late reading that's 500 half-lives old brings the spread back.
  summary.add(22.0, summary.latest_time() - 500.0)
  expect summary.skewness() > 1e70
}

test "a time that's far in the future makes later arrivals old, but they stay in the range" {
  summary = fade(1.0, [(5.0, 1e6), (19.0, 10.0), (21.0, 11.0)])
  expect summary.count == 3 and summary.latest_time() == 1e6 and summary.total_weight() == 1.0
  expect summary.mean() == 5.0 and summary.variance() == 0.0
  expect summary.skewness() fails :no_spread
  expect json.encode(summary).contains(`"lowest":5,"highest":21,`)
}
