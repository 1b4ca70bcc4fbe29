// What a fading summary refuses, which leaves it as it was.

import runstats { FadingPairSummary, FadingSummary, HalfLifeRefusal, Refusal }
import ../helpers/examples { falling_values, rising_pairs }
import ../helpers/merges { merged, nearly_full }
import ../helpers/streams { pair_at }
import ../helpers/summaries { fade, fade_pairs }

test "a half-life must be finite and above zero" {
  expect FadingSummary(each(0.0, -0.0, -1.0, F64.infinity(), F64.nan())) fails :invalid_half_life
  expect FadingSummary(each(5e-324, F64.max_value())) succeeds
}

test "a bad half-life is reported before a bad record" {
  expect FadingSummary.of(0.0, [F64.nan()], r => r, r => r) fails HalfLifeRefusal.invalid_half_life
  expect FadingSummary.of(1.0, [F64.nan()], r => r, r => r) fails Refusal.not_finite_at(0)
}

test "different half-lives are refused, even if a summary is empty" {
  before = fade(10.0, falling_values[..each(0, 3)])
  other = fade(each(5.0, 10.0.nextafter(11.0)), falling_values[..each(0, 3)])
  var summary = copy before
  expect summary.merge(other) fails HalfLifeRefusal.different_half_lives
  expect summary == before
}

test "pairs refuse a bad half-life, and a merge of different ones" {
  expect FadingPairSummary(each(0.0, -1.0, F64.infinity(), F64.nan())) fails :invalid_half_life

  before = fade_pairs(10.0, rising_pairs[..each(0, 3)])
  other = fade_pairs(5.0, rising_pairs[..each(0, 3)])
  var pairs = copy before
  expect pairs.merge(other) fails HalfLifeRefusal.different_half_lives
  expect pairs == before
}

test "a value or a time that isn't finite is refused, and changes nothing" {
  before = fade(10.0, falling_values[..each(0, 3)])
  var summary = copy before
  bad = each(F64.nan(), F64.infinity(), -F64.infinity())
  expect summary.add(bad, 30.0) fails :not_finite
  expect summary.add(1.0, bad) fails :not_finite
  expect summary == before
}

test "a batch names its first bad record, and none of it is taken in" {
  var summary = fade(10.0, falling_values)
  bad = each((3.0, F64.nan()), (3.0, F64.infinity()), (F64.nan(), 50.0))
  expect summary.add_all([(1.0, 30.0), (2.0, 40.0), bad], r => r.0, r => r.1) fails :not_finite_at(
    2
  )
  expect summary == fade(10.0, falling_values) and summary.latest_time() == 20.0
}

test "if any number of a pair isn't finite, nothing is taken in" {
  var pairs = fade_pairs(10.0, rising_pairs)
  value = each(F64.nan(), F64.infinity(), -F64.infinity())
  bad = each(pair_at(value, 1.0, 1.0), pair_at(30.0, value, 1.0), pair_at(30.0, 1.0, value))
  expect pairs.add(bad.x, bad.y, bad.time) fails :not_finite
  batch = [pair_at(30.0, 1.0, 1.0), bad]
  expect pairs.add_all(batch, r => r.x, r => r.y, r => r.time) fails :not_finite_at(1)
  expect pairs == fade_pairs(10.0, rising_pairs)
}

test "a count that would overflow is refused, and changes nothing" {
  one = fade(10.0, [(3.0, 1.0)])
  var summary = merged(nearly_full(one), one)
  before = copy summary
  expect summary.count == Int.max_value() and summary.total_weight() == F64(Int.max_value())
  expect summary.add(1.0, 2.0) fails :too_many
  expect summary.add_all([1.0], r => r, r => r) fails :too_many
  expect summary.merge(one) fails Refusal.too_many
  expect summary.merge(fade(5.0, falling_values)) fails HalfLifeRefusal.different_half_lives
  summary.merge(FadingSummary(10.0))
  expect summary == before
}

test "a count of pairs that would overflow is refused, and changes nothing" {
  one = fade_pairs(10.0, rising_pairs[..1])
  var pairs = merged(nearly_full(one), one)
  before = copy pairs
  expect pairs.add(1.0, 2.0, 3.0) fails :too_many
  expect pairs.merge(one) fails Refusal.too_many
  expect pairs == before
}
