// The height of a plain summary's line.

import runstats { NoAnswer, PairSummary, Refusal }
import ../helpers/checks { check_heights }
import ../helpers/formats { read_back }
import ../helpers/merges { merged }
import ../helpers/streams { Point, Scatter, Shape, places_to_ask, stream, zip }
import ../helpers/summaries { summarize_points }

fn line_of(xs: [F64], ys: [F64]) -> PairSummary { summarize_points(zip(xs, ys)) }

test "the line has a height inside and outside the measured range" {
  pairs = line_of([2.0, 4.0, 6.0], [10.0, 6.0, 2.0])
  expect pairs.height_at(5.0) == 4.0
  expect pairs.height_at(10.0) == -6.0
  expect pairs.height_at(-1.0) == 16.0
  expect pairs.height_at(0.0) == 14.0 and pairs.intercept() == 14.0
}

test "the height is the same after a merge, and after reading back" {
  whole = line_of([0.0, 1.0, 2.0], [0.0, 0.0, 3.0])
  first = line_of([0.0, 1.0], [0.0, 0.0])
  last = line_of([2.0], [3.0])
  pairs = each(
    whole,
    merged(first, last),
    merged(last, first),
    read_back(whole, :json),
    read_back(whole, :bytes),
  )

  expect pairs.height_at(0.5) == 0.25
  expect pairs.height_at(1.0) == 1.0
  expect pairs.height_at(2.0) == 2.5
}

test "with no line there's no height, even at an x that was measured" {
  expect PairSummary().height_at(3.0) fails NoAnswer.too_few
  expect line_of([3.0], [1.0]).height_at(3.0) fails NoAnswer.too_few
  expect line_of([3.0, 3.0], [1.0, 5.0]).height_at(each(3.0, 4.0)) fails NoAnswer.no_spread
  expect line_of([1.0, 2.0], [7.0, 7.0]).height_at(100.0) == 7.0
}

test "an x that isn't finite is refused, whether or not there's a line" {
  pairs =
    each(line_of([2.0, 4.0, 6.0], [10.0, 6.0, 2.0]), PairSummary(), line_of([3.0, 3.0], [1.0, 5.0]))

  expect pairs.height_at(each(F64.nan(), F64.infinity(), -F64.infinity())) fails Refusal.not_finite
}

test "a level line has exactly its y, however far away" {
  y = each(0.1, 0.0, 5e-324, -F64.max_value())
  pairs = line_of([0.0, each(5e-324, 0.3, 1e300)], [y, y])
  expect pairs.height_at(each(0.0, 1e-300, F64.max_value(), -F64.max_value())) == y
}

test "the height keeps the digits of each mean that an F64 can't hold" {
  // The means are 1/3 past 1e15, where an F64 moves in steps of 1/8.
  close = [1e15, 1e15, 1e15 + 1.0]
  expect line_of(close, [0.0, 0.0, 0.7]).height_at(1e15 + 2.0).is_near(1.4, 1e-15)
  expect line_of([0.0, 0.0, 1.0], close).height_at(0.0635) == 1e15 + 0.125
  expect line_of([0.0, 0.0, 1.0], close).height_at(0.0615) == 1e15
}

test "a height can fit when the slope, the intercept, the distance or the climb doesn't" {
  expect line_of([0.0, 1e-300], [0.0, 1e300]).height_at(2e-300).is_near(2e300, 1e285)
  expect line_of([1e10, 1e10 + 1.0], [0.0, 1e300]).height_at(1e10 + 2.0) == 2e300
  expect line_of([0.0, 1e-300], [0.0, 1e-300]).height_at(1e300).is_near(1e300, 1e285)
  expect line_of([-1.5e308, -0.5e308], [0.0, 1.0]).height_at(1.5e308).is_near(3.0, 1e-15)
  expect line_of([0.0, 1.0], [-1.5e308, -0.5e308]).height_at(3.0).is_near(1.5e308, 1e293)
}

test "a height that overflows is too large" {
  pairs = line_of([0.0, 1.0], [0.0, 2.0])
  most = each(F64.max_value(), -F64.max_value())
  expect pairs.height_at(most / 2.0) == most
  expect pairs.height_at((most / 2.0).nextafter(most)) fails NoAnswer.too_large
}

test "any finite pairs have the textbook's height at any finite x" (points: List<Point>, x: F64) {
  if not x.is_finite() { return }
  finite = points.filter(point => point.x.is_finite() and point.y.is_finite())
  check_heights(summarize_points(finite), finite, [x])
}

test "every two kinds of stream have the textbook's heights" {
  xs = stream(each(Shape.all), 30, 3)
  points = zip(xs, stream(each(Shape.all), 30, 3))
  check_heights(summarize_points(points), points, places_to_ask(xs, 3))
}

test "merged streams have the textbook's heights" (scatter: Scatter, cut: u8) {
  points = scatter.points()
  middle = Int(cut) % (points.size + 1)
  both = merged(summarize_points(points[..middle]), summarize_points(points[middle..]))
  check_heights(both, points, places_to_ask(points.map(point => point.x), scatter.seed))
}
