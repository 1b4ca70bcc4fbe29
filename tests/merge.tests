import runstats { Summary }
import ./helpers/checks { check_summary }
import ./helpers/merges { doubled, merged, merged_by_halves, nearly_full }
import ./helpers/streams { Length, Shape, stream, zip }
import ./helpers/summaries { summarize, summarize_points }

data Source { shape: Shape, length: Length, seed: u64 }

fn Source.values(self) -> List<F64> { stream(@shape, @length, @seed) }

test "a merge of any two streams matches the textbook, in either order" (a: Source, b: Source) {
  first = summarize(a.values())
  second = summarize(b.values())
  check_summary(merged(first, second), a.values() + b.values())
  expect merged(first, second) == merged(second, first)
}

test "a stream can be cut anywhere, merged and added to" (source: Source, cuts: (Length, Length)) {
  values = source.values()
  middle = min(cuts.0, values.size)
  end = min(middle + cuts.1, values.size)
  var summary = merged(summarize(values[..middle]), summarize(values[middle..end]))
  for value in values[end..] { summary.add(value) }
  check_summary(summary, values)
}

test "a deep tree of merges matches the textbook" {
  values = stream(each(Shape.all), 1000, 2)
  check_summary(merged_by_halves(values, summarize), values)
}

test "merging with an empty summary changes nothing" (source: Source) {
  summary = summarize(source.values())
  expect merged(summary, Summary()) == summary
  expect merged(Summary(), summary) == summary
}

test "a count that would overflow is refused, and changes nothing" {
  var summary = nearly_full(summarize([3.0]))
  summary.add(3.0)
  before = copy summary
  expect summary.count == Int.max_value()
  expect summary.add(1.0) fails :too_many
  expect summary.add_all([1.0], value => value) fails :too_many
  expect summary.merge(summarize([1.0])) fails :too_many
  summary.merge(Summary())
  expect summary == before
}

// The proof that there's always an answer stops at 10^13 measurements, and this goes far past it.
test "a stream that's repeated a vast number of times keeps its statistics" {
  once = summarize([2.0, 4.0, 4.0, 4.0, 5.0, 5.0, 7.0, 9.0])
  var many = doubled(once, each(30, 45, 59))
  many.merge(once)

  n = F64(many.count)
  expect many.mean() == 5.0
  expect many.variance(:population).is_near(4.0, 1e-14)
  expect many.variance(:sample).is_near(4.0 + 4.0 / n, 1e-14)
  expect many.skewness(:population).is_near(0.65625, 1e-14)
  expect many.skewness(:sample).is_near(0.65625 * (1.0 + 1.5 / n), 1e-14)
}

test "one measurement still counts beside 2^62 others" {
  many = doubled(summarize([F64.max_value()]), 62)
  both = merged(summarize([-F64.max_value()]), many)
  expect both.mean() == F64.max_value()
  expect (both.standard_deviation(:population) / F64.max_value()).is_near(1.0.ldexp(-30), 1e-24)
  expect both.skewness(:population).is_near(-(1.0.ldexp(31)), 1e-5)
}

test "a summary can be merged into itself" {
  var summary = summarize([1.0, 2.0, 6.0])
  summary.merge(summary)
  expect summary.count == 6 and summary.mean() == 3.0
  expect summary.variance(:population).is_near(14.0 / 3.0, 1e-14)
  expect summary.variance(:sample).is_near(5.6, 1e-14)
  expect summary.skewness(:population).is_near(0.5951700641, 5e-11)
  expect summary.skewness(:sample).is_near(0.8149701742, 5e-11)
}

test "half of a summary of pairs can be merged into another summary, and the pairs don't change" {
  pairs = summarize_points(zip([1.0, 2.0, 3.0], [2.0, 4.0, 9.0]))
  var summary = summarize([5.0])
  summary.merge(pairs.y)
  expect summary.count == 4 and summary.mean() == 5.0
  expect summary.variance(:population).is_near(6.5, 1e-14)
  expect pairs.count() == 3 and pairs.slope().is_near(3.5, 1e-14)
}
