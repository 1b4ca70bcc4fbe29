import runstats { Form, PairSummary }
import ./helpers/checks { check_pairs }
import ./helpers/merges { merged, merged_by_halves, nearly_full }
import ./helpers/streams { Point, Scatter, Shape, stream, zip }
import ./helpers/summaries { summarize_points }

test "a worked example" {
  pairs = summarize_points(zip([1.0, 2.0, 3.0, 4.0], [6.0, 5.0, 7.0, 10.0]))
  expect pairs.x.mean() == 2.5 and pairs.y.mean() == 7.0
  expect pairs.covariance(:population) == 1.75
  expect pairs.covariance(:sample) == 7.0 / 3.0
  expect pairs.slope() == 1.4
  expect pairs.intercept() == 3.5
}

test "points with the same x have no line, until one differs by however little" {
  x = each(0.0, 0.1, 1e300)
  var pairs = summarize_points(zip([x, x, x], [1.0, 2.0, 3.0]))
  expect pairs.slope() fails :no_spread
  expect pairs.intercept() fails :no_spread

  pairs.add(x.nextafter(F64.infinity()), 6.0)
  expect pairs.intercept().is_finite()
}

test "0 and -0 are the same x" {
  expect summarize_points(zip([0.0, -0.0], [1.0, 2.0])).slope() fails :no_spread
}

test "points with the same y have an exactly level line" {
  pairs = summarize_points(zip([0.3, 1e9, -7.0], [0.1, 0.1, 0.1]))
  expect pairs.slope() == 0.0 and pairs.intercept() == 0.1
}

test "drift shows against timestamps in microseconds" {
  pairs = PairSummary.of(List.filled_by(1000, i => F64(i)), t => 1.8e15 + t, t => 20.0 + t / 1024.0)
  expect (pairs.slope() * 1024.0).is_near(1.0, 1e-14)
}

test "a slope can be too large while its intercept isn't" {
  pairs = summarize_points(zip([0.0, 1e-300], [0.0, 1e300]))
  expect pairs.slope() fails :too_large

  // The intercept is a difference of two numbers near 5e299, so it's 0 only up to their rounding.
  expect pairs.intercept().is_near(0.0, 5e299 * F64.epsilon())
}

test "a covariance or an intercept that overflows is too large" {
  huge = summarize_points(zip([-1e200, 1e200], [-1e200, 1e200]))
  expect huge.covariance(each(Form.all)) fails :too_large

  steep = summarize_points(zip([1e10, 1e10 + 1.0], [0.0, 1e300]))
  expect steep.slope() == 1e300
  expect steep.intercept() fails :too_large
}

test "a slope can fit in an F64 when y's size over x's doesn't" {
  points = zip([0.0, 1e-20], [1e300, each(1e300, 1e300 + 1e286)])
  check_pairs(summarize_points(points), points)
}

test "a huge x and a tiny y have an ordinary covariance" {
  pairs = summarize_points(zip([-1.5e308, 1.5e308], [1e-308, -1e-308]))
  expect pairs.covariance(:sample).is_near(-3.0, 1e-14)
}

test "if either half of a pair isn't finite, nothing is taken in" {
  before = summarize_points(zip([1.0, 2.0], [3.0, 5.0]))
  var pairs = copy before
  value = each(F64.nan(), F64.infinity(), -F64.infinity())
  bad = each(Point { x: value, y: 1.0 }, Point { x: 1.0, y: value })
  expect pairs.add(bad.x, bad.y) fails :not_finite
  expect pairs.add_all([Point { x: 0.0, y: 0.0 }, bad], p => p.x, p => p.y) fails :not_finite_at(1)
  expect pairs == before
}

test "any finite pairs match the textbook" (points: List<Point>) {
  finite = points.filter(point => point.x.is_finite() and point.y.is_finite())
  check_pairs(summarize_points(finite), finite)
}

test "every two kinds of stream match the textbook" {
  points = zip(stream(each(Shape.all), 30, 3), stream(each(Shape.all), 30, 3))
  check_pairs(summarize_points(points), points)
}

test "a batch gives what adding one pair at a time does" (scatter: Scatter) {
  var pairs = PairSummary()
  for point in scatter.points() { pairs.add(point.x, point.y) }
  expect pairs == summarize_points(scatter.points())
}

test "a merge matches the textbook in either order, and can be added to" (
  a: Scatter,
  b: Scatter,
  later: Scatter,
) {
  first = summarize_points(a.points())
  second = summarize_points(b.points())
  var both = merged(first, second)
  expect both == merged(second, first)
  check_pairs(both, a.points() + b.points())

  both.add_all(later.points(), point => point.x, point => point.y)
  check_pairs(both, a.points() + b.points() + later.points())
}

test "a merge keeps the digits of each mean that an F64 can't hold" {
  // The two means are 1/3 and 5/3 past the offset, where an F64 moves in steps of 1/8.
  (x_offset, y_offset) = each((1e15, 0.0), (0.0, 1e15), (1e15, -1e15))
  points = zip(
    [0.0, 0.0, 1.0, 1.0, 2.0, 2.0].map(x => x_offset + x),
    [1.0, 0.0, 0.0, 2.0, 1.0, 2.0].map(y => y_offset + y),
  )

  both = merged(summarize_points(points[..3]), summarize_points(points[3..]))
  expect both.covariance(:population).is_near(1.0 / 3.0, 1e-15)
  check_pairs(both, points)
}

// Streams that are drawn separately are seldom close together, so these cut one stream in parts.
test "every two kinds of stream can be cut and merged" {
  points = zip(stream(each(Shape.all), 12, 4), stream(each(Shape.all), 12, 4))
  cut = each(1, 5)
  check_pairs(merged(summarize_points(points[..cut]), summarize_points(points[cut..])), points)
}

test "a deep tree of merges matches the textbook" {
  shape = each(Shape.all)
  points = zip(stream(shape, 300, 5), stream(shape, 300, 6))
  check_pairs(merged_by_halves(points, summarize_points), points)
}

test "merging with an empty summary changes nothing" (scatter: Scatter) {
  pairs = summarize_points(scatter.points())
  expect merged(pairs, PairSummary()) == pairs
  expect merged(PairSummary(), pairs) == pairs
}

test "a count that would overflow is refused, and changes nothing" {
  one = summarize_points([Point { x: 1.0, y: 2.0 }])
  var pairs = merged(nearly_full(one), one)
  before = copy pairs
  expect pairs.count() == Int.max_value()
  expect pairs.add(1.0, 2.0) fails :too_many
  expect pairs.merge(one) fails :too_many
  expect pairs == before
}
