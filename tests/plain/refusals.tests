// What a plain summary refuses to take in, which leaves it as it was.

import runstats { Summary }
import ../helpers/merges { merged, nearly_full }
import ../helpers/streams { Point, zip }
import ../helpers/summaries { summarize, summarize_points }

test "a NaN or an infinity is refused, and changes nothing" {
  before = summarize(each([1.0, 2.0][..0], [1.0, 2.0][..]))
  var summary = copy before
  expect summary.add(each(F64.nan(), F64.infinity(), -F64.infinity())) fails :not_finite
  expect summary == before
}

test "a batch names its first bad record, and none of it is taken in" {
  var summary = summarize([1.0])
  bad = each(F64.nan(), F64.infinity(), -F64.infinity())
  expect summary.add_all([5.0, 6.0, bad, bad], value => value) fails :not_finite_at(2)
  expect summary == summarize([1.0])
}

test "if either half of a pair isn't finite, nothing is taken in" {
  before = summarize_points(zip([1.0, 2.0], [3.0, 5.0]))
  var pairs = copy before
  value = each(F64.nan(), F64.infinity(), -F64.infinity())
  bad = each(Point { x: value, y: 1.0 }, Point { x: 1.0, y: value })
  expect pairs.add(bad.x, bad.y) fails :not_finite
  expect pairs.add_all([Point { x: 0.0, y: 0.0 }, bad], p => p.x, p => p.y) fails :not_finite_at(1)
  expect pairs == before
}

test "a count that would overflow is refused, and changes nothing" {
  var summary = nearly_full(summarize([3.0]))
  summary.add(3.0)
  before = copy summary
  expect summary.count == Int.max_value()
  expect summary.add(1.0) fails :too_many
  expect summary.add_all([1.0], value => value) fails :too_many
  expect summary.merge(summarize([1.0])) fails :too_many
  summary.merge(Summary())
  expect summary == before
}

test "a count of pairs that would overflow is refused, and changes nothing" {
  one = summarize_points([Point { x: 1.0, y: 2.0 }])
  var pairs = merged(nearly_full(one), one)
  before = copy pairs
  expect pairs.count() == Int.max_value()
  expect pairs.add(1.0, 2.0) fails :too_many
  expect pairs.merge(one) fails :too_many
  expect pairs == before
}
