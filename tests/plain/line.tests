// The covariance and the line of a plain summary of pairs.

import runstats { Form, PairSummary }
import ../helpers/checks { check_pairs }
import ../helpers/streams { Point, Shape, stream, zip }
import ../helpers/summaries { summarize_points }

test "a worked example" {
  pairs = summarize_points(zip([1.0, 2.0, 3.0, 4.0], [6.0, 5.0, 7.0, 10.0]))
  expect pairs.x.mean() == 2.5 and pairs.y.mean() == 7.0
  expect pairs.covariance(:population) == 1.75
  expect pairs.covariance(:sample) == 7.0 / 3.0
  expect pairs.slope() == 1.4
  expect pairs.intercept() == 3.5
}

test "points with the same x have no line, until one differs by however little" {
  x = each(0.0, 0.1, 1e300)
  var pairs = summarize_points(zip([x, x, x], [1.0, 2.0, 3.0]))
  expect pairs.slope() fails :no_spread
  expect pairs.intercept() fails :no_spread

  pairs.add(x.nextafter(F64.infinity()), 6.0)
  expect pairs.intercept().is_finite()
}

test "0 and -0 are the same x" {
  expect summarize_points(zip([0.0, -0.0], [1.0, 2.0])).slope() fails :no_spread
}

test "points with the same y have an exactly level line" {
  pairs = summarize_points(zip([0.3, 1e9, -7.0], [0.1, 0.1, 0.1]))
  expect pairs.slope() == 0.0 and pairs.intercept() == 0.1
}

test "drift shows against timestamps in microseconds" {
  pairs = PairSummary.of(List.filled_by(1000, i => F64(i)), t => 1.8e15 + t, t => 20.0 + t / 1024.0)
  expect (pairs.slope() * 1024.0).is_near(1.0, 1e-14)
}

test "a slope can be too large while its intercept isn't" {
  pairs = summarize_points(zip([0.0, 1e-300], [0.0, 1e300]))
  expect pairs.slope() fails :too_large

  // The intercept is a difference of two numbers near 5e299, so it's 0 only up to their rounding.
  expect pairs.intercept().is_near(0.0, 5e299 * F64.epsilon())
}

test "a covariance or an intercept that overflows is too large" {
  huge = summarize_points(zip([-1e200, 1e200], [-1e200, 1e200]))
  expect huge.covariance(each(Form.all)) fails :too_large

  steep = summarize_points(zip([1e10, 1e10 + 1.0], [0.0, 1e300]))
  expect steep.slope() == 1e300
  expect steep.intercept() fails :too_large
}

test "a slope can fit in an F64 when y's size over x's doesn't" {
  points = zip([0.0, 1e-20], [1e300, each(1e300, 1e300 + 1e286)])
  check_pairs(summarize_points(points), points)
}

test "a huge x and a tiny y have an ordinary covariance" {
  pairs = summarize_points(zip([-1.5e308, 1.5e308], [1e-308, -1e-308]))
  expect pairs.covariance(:sample).is_near(-3.0, 1e-14)
}

test "any finite pairs match the textbook" (points: List<Point>) {
  finite = points.filter(point => point.x.is_finite() and point.y.is_finite())
  check_pairs(summarize_points(finite), finite)
}

test "every two kinds of stream match the textbook" {
  points = zip(stream(each(Shape.all), 30, 3), stream(each(Shape.all), 30, 3))
  check_pairs(summarize_points(points), points)
}
