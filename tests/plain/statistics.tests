// The mean, variance and skewness of a plain summary.

import runstats { Form, Summary }
import ../helpers/checks { check_summary }
import ../helpers/streams { Length, Shape, stream }
import ../helpers/summaries { summarize }

expect summarize([F64.max_value(), -F64.max_value()]).mean() == 0.0
expect Summary().mean() fails :too_few

test "a worked example" {
  summary = summarize([2.0, 4.0, 4.0, 4.0, 5.0, 5.0, 7.0, 9.0])
  expect summary.mean() == 5.0
  expect summary.variance(:population).is_near(4.0, 1e-15)
  expect summary.variance(:sample).is_near(32.0 / 7.0, 1e-15)
  expect summary.standard_deviation(:population).is_near(2.0, 1e-15)
  expect summary.skewness(:population).is_near(0.65625, 1e-15)
  expect summary.skewness(:sample).is_near(0.8184875533567997, 1e-15)
}

test "a large offset doesn't disturb the variance" {
  offset = each(0.0, 1e9, 1e15, -4e15)
  summary = summarize([4.0, 7.0, 13.0, 16.0].map(value => value + offset))
  expect summary.variance(:sample) == 30.0
}

test "equal values have a variance of exactly zero, and no skewness" {
  value = each(0.0, 0.1, -1e-320, F64.max_value())
  summary = summarize(List.filled(1000, value))
  expect summary.mean() == value
  expect summary.variance(:sample) == 0.0
  expect summary.skewness(each(Form.all)) fails :no_spread
}

test "the standard deviation survives where the variance is out of range" {
  huge = summarize([-1e200, 1e200])
  expect huge.variance(:population) fails :too_large
  expect huge.standard_deviation(:population) == 1e200

  tiny = summarize([-1e-200, 1e-200])
  expect tiny.variance(:population) == 0.0
  expect tiny.standard_deviation(:population) == 1e-200
}

test "skewness doesn't depend on the scale" {
  scale = each(5e-324, 1e-150, 1e150, 1e307)
  summary = summarize([2.0, 4.0, 4.0, 4.0, 5.0, 5.0, 7.0, 9.0].map(value => value * scale))
  expect summary.skewness(:population).is_near(0.65625, 1e-14)
}

test "any finite values match the textbook" (values: List<F64>) {
  var summary = Summary()
  for value in values {
    if value.is_finite() { summary.add(value) } else { expect summary.add(value) fails :not_finite }
  }

  check_summary(summary, values.filter(value => value.is_finite()))
}

test "awkward streams match the textbook" (shape: Shape, length: Length, seed: u64) {
  values = stream(shape, length, seed)
  check_summary(summarize(values), values)
}

test "longer streams match the textbook" {
  values = stream(each(Shape.all), 2000, 1)
  check_summary(summarize(values), values)
}
