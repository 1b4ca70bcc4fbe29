// In a long stream, each measurement adds very little to a sum, and what's rounded off can add up.

import runstats { PairSummary, Summary }

test "two opposite glitches in a steady stream leave it with no skew" {
  var summary = Summary()
  summary.add(1.0)
  for _ in 0..1_000_000 { summary.add(0.0) }
  summary.add(-1.0)

  // The mean is 0 and the cubes are 1 and -1, so the two-pass formula gives exactly 0.
  expect summary.skewness(:population).is_near(0.0, 1e-12)
}

test "small pairs still count after large ones" {
  // Each of their squares and products is about half of the last digit of its sum.
  (x, y) = (1.48e-8, 1.545e-8)
  var pairs = PairSummary.of([1.0, -1.0], value => value, value => value)
  for _ in 0..1000 {
    pairs.add(x, y)
    pairs.add(-x, -y)
  }

  squares = 2.0 + 2000.0 * x * x
  products = 2.0 + 2000.0 * x * y
  expect pairs.slope().is_near(products / squares, 1e-14)
  expect (pairs.x.variance(:population) * 2002.0).is_near(squares, 1e-14)
  expect (pairs.covariance(:population) * 2002.0).is_near(products, 1e-14)
}
