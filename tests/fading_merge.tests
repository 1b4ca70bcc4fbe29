// Batches and merges of fading summaries.

import runstats { FadingSummary, HalfLifeRefusal, Refusal }
import ./helpers/examples { check_falling_values, falling_values }
import ./helpers/fading_checks { check_fading }
import ./helpers/merges { doubled, merged, nearly_full }
import ./helpers/streams { History, Length, shuffled }
import ./helpers/summaries { fade }

data Missing {}

test "a batch gives what adding one at a time does" (history: History, cut: Length) {
  readings = history.readings()
  middle = min(cut, readings.size)
  var summary = FadingSummary.of(history.half_life(), readings[..middle], r => r.0, r => r.1)
  summary.add_all(readings[middle..], r => r.0, r => r.1)
  expect summary == fade(history.half_life(), readings)
}

test "8: a batch names its first bad record, and none of it is taken in" {
  var summary = fade(10.0, falling_values)
  bad = each((3.0, F64.nan()), (3.0, F64.infinity()), (F64.nan(), 50.0))
  expect summary.add_all([(1.0, 30.0), (2.0, 40.0), bad], r => r.0, r => r.1) fails :not_finite_at(
    2
  )
  expect summary == fade(10.0, falling_values) and summary.latest_time() == 20.0
}

test "a bad half-life is reported before a bad record" {
  expect FadingSummary.of(0.0, [F64.nan()], r => r, r => r) fails HalfLifeRefusal.invalid_half_life
  expect FadingSummary.of(1.0, [F64.nan()], r => r, r => r) fails Refusal.not_finite_at(0)
}

test "a failure to pick a value or a time passes through, and changes nothing" {
  var summary = fade(10.0, falling_values)
  rows: List<F64?> = [30.0, none]
  expect summary.add_all(rows, row => row else fail Missing {}, _ => 30.0) fails Missing {}
  expect summary.add_all(rows, _ => 1.0, row => row else fail Missing {}) fails Missing {}
  expect summary == fade(10.0, falling_values)
}

test "2: summaries with different latest times merge, either way" {
  (earlier, later) = (fade(10.0, falling_values[..2]), fade(10.0, falling_values[2..]))
  check_falling_values(merged(earlier, later))
  check_falling_values(merged(later, earlier))
}

test "2: different half-lives are refused, even if a summary is empty" {
  before = fade(10.0, falling_values[..each(0, 3)])
  other = fade(each(5.0, 10.0.nextafter(11.0)), falling_values[..each(0, 3)])
  var summary = copy before
  expect summary.merge(other) fails HalfLifeRefusal.different_half_lives
  expect summary == before
}

test "2: merging with an empty summary changes nothing, even if all times are below 0" {
  start = each(0.0, -1e6)
  summary = fade(10.0, falling_values.map(((value, time)) => (value, start + time)))
  expect merged(summary, FadingSummary(10.0)) == summary
  expect merged(FadingSummary(10.0), summary) == summary
}

test "a stream can be shuffled, cut anywhere, merged and added to" (
  history: History,
  cuts: (Length, Length),
  is_shuffled: Bool,
) {
  half_life = history.half_life()
  readings = if is_shuffled { shuffled(history.readings(), 1) } else { history.readings() }
  middle = min(cuts.0, readings.size)
  end = min(middle + cuts.1, readings.size)
  first = fade(half_life, readings[..middle])
  second = fade(half_life, readings[middle..end])
  var both = merged(first, second)
  expect both == merged(second, first)

  both.add_all(readings[end..], r => r.0, r => r.1)
  check_fading(both, half_life, readings)
}

test "a count that would overflow is refused, and changes nothing" {
  one = fade(10.0, [(3.0, 1.0)])
  var summary = merged(nearly_full(one), one)
  before = copy summary
  expect summary.count == Int.max_value() and summary.total_weight() == F64(Int.max_value())
  expect summary.add(1.0, 2.0) fails :too_many
  expect summary.add_all([1.0], r => r, r => r) fails :too_many
  expect summary.merge(one) fails Refusal.too_many
  expect summary.merge(fade(5.0, falling_values)) fails HalfLifeRefusal.different_half_lives
  summary.merge(FadingSummary(10.0))
  expect summary == before
}

test "one measurement still counts beside 2^62 others, whichever is later" {
  many = doubled(fade(1.0, [(F64.max_value(), 0.3)]), 62)
  later_by = each(-2, 0, 2)
  both = merged(many, fade(1.0, [(-F64.max_value(), 0.3 + F64(later_by))]))
  root_share = 1.0.ldexp(later_by / 2 - 31)
  expect both.mean() == F64.max_value()
  expect (both.standard_deviation() / F64.max_value() / root_share).is_near(2.0, 1e-14)
  expect (both.skewness() * root_share).is_near(-1.0, 1e-14)
}
