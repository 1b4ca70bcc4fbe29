import runstats { Summary }
import ./checks { check_summary, summarize }
import ./streams { Length, Shape, stream }

expect summarize([2.0, 4.0, 4.0, 4.0, 5.0, 5.0, 7.0, 9.0]).mean() == 5.0
expect summarize([F64.max_value(), -F64.max_value()]).mean() == 0.0
expect Summary().mean() fails :too_few

test "a NaN or an infinity is refused, and changes nothing" {
  before = summarize(each([1.0, 2.0][..0], [1.0, 2.0][..]))
  var summary = copy before
  expect summary.add(each(F64.nan(), F64.infinity(), -F64.infinity())) fails :not_finite
  expect summary == before
}

test "any finite values match the textbook" (values: List<F64>) {
  var summary = Summary()
  for value in values {
    if value.is_finite() { summary.add(value) } else { expect summary.add(value) fails :not_finite }
  }

  check_summary(summary, values.filter(value => value.is_finite()))
}

test "awkward streams match the textbook" (shape: Shape, length: Length, seed: u64) {
  values = stream(shape, length, seed)
  check_summary(summarize(values), values)
}

test "longer streams match the textbook" {
  values = stream(each(Shape.all), 2000, 1)
  check_summary(summarize(values), values)
}
