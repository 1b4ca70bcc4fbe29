// Merges of plain summaries.

import runstats { PairSummary, Summary }
import ../helpers/checks { check_pairs, check_summary }
import ../helpers/merges { merged, merged_by_halves }
import ../helpers/streams { Length, Scatter, Shape, stream, zip }
import ../helpers/summaries { summarize, summarize_points }

data Source { shape: Shape, length: Length, seed: u64 }

fn Source.values(self) -> List<F64> { stream(@shape, @length, @seed) }

test "a merge of any two streams matches the textbook, in either order" (a: Source, b: Source) {
  first = summarize(a.values())
  second = summarize(b.values())
  check_summary(merged(first, second), a.values() + b.values())
  expect merged(first, second) == merged(second, first)
}

test "a stream can be cut anywhere, merged and added to" (source: Source, cuts: (Length, Length)) {
  values = source.values()
  middle = min(cuts.0, values.size)
  end = min(middle + cuts.1, values.size)
  var summary = merged(summarize(values[..middle]), summarize(values[middle..end]))
  for value in values[end..] { summary.add(value) }
  check_summary(summary, values)
}

test "a deep tree of merges matches the textbook" {
  values = stream(each(Shape.all), 1000, 2)
  check_summary(merged_by_halves(values, summarize), values)
}

test "merging with an empty summary changes nothing" (source: Source) {
  summary = summarize(source.values())
  expect merged(summary, Summary()) == summary
  expect merged(Summary(), summary) == summary
}

test "a summary can be merged into itself" {
  var summary = summarize([1.0, 2.0, 6.0])
  summary.merge(summary)
  expect summary.count == 6 and summary.mean() == 3.0
  expect summary.variance(:population).is_near(14.0 / 3.0, 1e-14)
  expect summary.variance(:sample).is_near(5.6, 1e-14)
  expect summary.skewness(:population).is_near(0.5951700641, 5e-11)
  expect summary.skewness(:sample).is_near(0.8149701742, 5e-11)
}

test "half of a summary of pairs can be merged into another summary, and the pairs don't change" {
  pairs = summarize_points(zip([1.0, 2.0, 3.0], [2.0, 4.0, 9.0]))
  var summary = summarize([5.0])
  summary.merge(pairs.y)
  expect summary.count == 4 and summary.mean() == 5.0
  expect summary.variance(:population).is_near(6.5, 1e-14)
  expect pairs.count() == 3 and pairs.slope().is_near(3.5, 1e-14)
}

test "a merge of pairs matches the textbook in either order, and can be added to" (
  a: Scatter,
  b: Scatter,
  later: Scatter,
) {
  first = summarize_points(a.points())
  second = summarize_points(b.points())
  var both = merged(first, second)
  expect both == merged(second, first)
  check_pairs(both, a.points() + b.points())

  both.add_all(later.points(), point => point.x, point => point.y)
  check_pairs(both, a.points() + b.points() + later.points())
}

test "a merge keeps the digits of each mean that an F64 can't hold" {
  // The two means are 1/3 and 5/3 past the offset, where an F64 moves in steps of 1/8.
  (x_offset, y_offset) = each((1e15, 0.0), (0.0, 1e15), (1e15, -1e15))
  points = zip(
    [0.0, 0.0, 1.0, 1.0, 2.0, 2.0].map(x => x_offset + x),
    [1.0, 0.0, 0.0, 2.0, 1.0, 2.0].map(y => y_offset + y),
  )

  both = merged(summarize_points(points[..3]), summarize_points(points[3..]))
  expect both.covariance(:population).is_near(1.0 / 3.0, 1e-15)
  check_pairs(both, points)
}

// Streams that are drawn separately are seldom close together, so these cut one stream in parts.
test "every two kinds of stream can be cut and merged" {
  points = zip(stream(each(Shape.all), 12, 4), stream(each(Shape.all), 12, 4))
  cut = each(1, 5)
  check_pairs(merged(summarize_points(points[..cut]), summarize_points(points[cut..])), points)
}

test "a deep tree of merges of pairs matches the textbook" {
  shape = each(Shape.all)
  points = zip(stream(shape, 300, 5), stream(shape, 300, 6))
  check_pairs(merged_by_halves(points, summarize_points), points)
}

test "merging pairs with an empty summary changes nothing" (scatter: Scatter) {
  pairs = summarize_points(scatter.points())
  expect merged(pairs, PairSummary()) == pairs
  expect merged(PairSummary(), pairs) == pairs
}
