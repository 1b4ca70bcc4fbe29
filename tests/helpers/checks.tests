// Compares what a summary reports with the textbook's answers.

import runstats { Form, NoAnswer, PairSummary, Refusal, Summary }
import ./streams { Point }
import ./textbook { Column }

// The error that's allowed is one part in 10^13 of the statistic's natural size.
pub const parts = 10_000_000_000_000
pub const tolerance = 1.0 / F64(parts)

pub fn check_summary(summary: Summary, values: [F64]) {
  expect summary.count == values.size
  column = Column(values)
  if values.is_empty() {
    expect summary.mean() fails :too_few
  } else {
    check_mean(summary, column)
    expect values.any(value => value <= summary.mean())
    expect values.any(value => value >= summary.mean())
  }

  for form in Form.all {
    check_spread(summary, column, form)
    check_skewness(summary, column, form)
  }
}

fn check_mean(summary: Summary, column: Column) {
  error = tolerance * column.standard_deviation(:population)
  check_close(() => summary.mean(), column.mean(), error)
}

fn check_spread(summary: Summary, column: Column, form: Form) {
  if summary.count < (if form == :sample { 2 } else { 1 }) {
    expect summary.variance(form) fails :too_few
    expect summary.standard_deviation(form) fails :too_few
    return
  }

  variance = column.variance(form)
  check_close(() => summary.variance(form), variance, tolerance * saturated(variance))
  deviation = column.standard_deviation(form)
  check_close(() => summary.standard_deviation(form), deviation, tolerance * saturated(deviation))
}

fn check_skewness(summary: Summary, column: Column, form: Form) {
  if summary.count < (if form == :sample { 3 } else { 2 }) {
    expect summary.skewness(form) fails :too_few
  } else if column.is_constant() {
    expect summary.skewness(form) fails :no_spread
  } else {
    skewness = column.skewness(form)
    check_close(() => summary.skewness(form), skewness, tolerance * (1.0 + skewness.abs()))
  }
}

pub fn check_pairs(pairs: PairSummary, points: [Point]) {
  xs = points.map(point => point.x)
  ys = points.map(point => point.y)
  expect pairs.count() == points.size
  check_summary(pairs.x, xs)
  check_summary(pairs.y, ys)

  x = Column(xs)
  y = Column(ys)
  for form in Form.all { check_covariance(pairs, x, y, form) }
  check_line(pairs, x, y)
}

fn check_covariance(pairs: PairSummary, x: Column, y: Column, form: Form) {
  if pairs.count() < (if form == :sample { 2 } else { 1 }) {
    expect pairs.covariance(form) fails :too_few
  } else {
    error = textbook.covariance_bound(x, y, form, parts)
    check_close(() => pairs.covariance(form), textbook.covariance(x, y, form), error)
  }
}

fn check_line(pairs: PairSummary, x: Column, y: Column) {
  if pairs.count() < 2 {
    expect pairs.slope() fails :too_few
    expect pairs.intercept() fails :too_few
  } else if x.is_constant() {
    expect pairs.slope() fails :no_spread
    expect pairs.intercept() fails :no_spread
  } else {
    check_close(() => pairs.slope(), textbook.slope(x, y), textbook.slope_bound(x, y, parts))
    check_close(() => pairs.intercept(), textbook.intercept(x, y), intercept_error(x, y))
  }
}

pub fn intercept_error(x: Column, y: Column) -> F64 {
  tolerance * y.mean().abs()
    + tolerance * y.standard_deviation(:population)
    + textbook.climb_bound(x, y, parts)
}

// Checks the line's height at each of some finite x values.
pub fn check_heights(pairs: PairSummary, points: [Point], places: [F64]) {
  x = Column(points.map(point => point.x))
  y = Column(points.map(point => point.y))
  for place in places {
    if points.size < 2 {
      expect pairs.height_at(place) fails NoAnswer.too_few
    } else if x.is_constant() {
      expect pairs.height_at(place) fails NoAnswer.no_spread
    } else {
      check_height(at => pairs.height_at(at), x, y, place)
    }
  }
}

// Checks the height at a finite x, for columns that have a line.
pub fn check_height(
  height_at: fn(F64) -> F64 fails Refusal | NoAnswer,
  x: Column,
  y: Column,
  at: F64,
) {
  check_close(
    () => height_at(at) catch Refusal(reason) { panic("{at} was refused: {reason}") },
    textbook.height(x, y, at),
    textbook.height_bound(x, y, at, parts),
  )
}

// Checks a stream in which each point came a given number of times.
pub fn check_long_pairs(pairs: PairSummary, points: [Point], times: [Int]) {
  x = Column.repeating(points.map(point => point.x), times)
  y = Column.repeating(points.map(point => point.y), times)
  expect pairs.count() == times.sum()
  check_long_summary(pairs.x, x)
  check_long_summary(pairs.y, y)
  for form in Form.all { check_covariance(pairs, x, y, form) }
  check_line(pairs, x, y)
  if not x.is_constant() {
    for point in points { check_height(at => pairs.height_at(at), x, y, point.x) }
  }
}

fn check_long_summary(summary: Summary, column: Column) {
  check_mean(summary, column)
  for form in Form.all {
    check_spread(summary, column, form)
    if column.is_constant() {
      expect summary.skewness(form) fails :no_spread
    } else {
      // Here the cubes that cancel can be far larger than the skewness that's left.
      error = column.skewness_bound(parts)
      check_close(() => summary.skewness(form), column.skewness(form), error)
    }
  }
}

// Allows `error`, and one more in the answer's last place. Only an answer that is that close to
// overflowing may be reported as too large.
pub fn check_close(statistic: fn() -> F64 fails NoAnswer, exact: F64, error: F64) {
  expected = saturated(exact)
  allowed = error + max(expected.abs() * F64.epsilon(), 5e-324)
  actual = statistic() catch reason {
    check_too_large(reason, exact)
    expect expected.abs() >= F64.max_value() - allowed
    return
  }

  expect actual.is_finite()
  expect actual.is_near(expected, allowed)
}

// If the exact answer fits in an F64, the words have to give the other cause.
pub fn check_too_large(reason: NoAnswer, exact: F64) {
  expect reason == :too_large
  if exact.is_finite() { expect "{reason}".contains("rounding") }
}

// Brings an infinity in to the largest F64, so that it can be compared within a tolerance.
pub fn saturated(exact: F64) -> F64 { exact.clamp(-F64.max_value(), F64.max_value()) }
