// Compares what a summary reports with the textbook's answers.

import runstats { Summary }
import ./textbook { Column }

// The error that's allowed, as a share of the statistic's natural size.
const tolerance = 1e-13

pub fn summarize(values: [F64]) -> Summary {
  var summary = Summary()
  for value in values { summary.add(value) }
  summary
}

pub fn check_summary(summary: Summary, values: [F64]) {
  expect summary.count == values.size
  if values.is_empty() {
    expect summary.mean() fails :too_few
    return
  }

  column = Column(values)
  check_close(summary.mean(), column.mean(), column.spread())
  expect values.any(value => value <= summary.mean())
  expect values.any(value => value >= summary.mean())
}

// Allows an error in proportion to `size`, and one more in the answer's last place.
fn check_close(actual: F64, exact: F64, size: F64) {
  last_place = max(exact.abs() * F64.epsilon(), 5e-324)
  expect actual.is_near(exact, tolerance * size + last_place)
}
