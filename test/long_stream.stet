// Runs a long stream of large, closely spaced values, whose statistics have closed forms.

import runstats { PairSummary }

const length = 10_000_000
const shards = 100
const start = 1.8e15  // A timestamp in microseconds.

fn check(name: Str, actual: F64, exact: F64, size: F64) {
  error = (actual - exact).abs() / size
  Console.print("{name}: {actual}, with a relative error of {error}")
  if not (error <= 1e-13) { panic("{name} should be {exact}") }
}

fn check_all(pairs: PairSummary) {
  // x counts up from `start`, and y falls by 3 for each step.
  n = F64(length)
  variance = n * (n + 1.0) / 12.0
  check("mean", pairs.x.mean() - start, (n - 1.0) / 2.0, n)
  check("variance", pairs.x.variance(:sample), variance, variance)
  check("skewness", pairs.x.skewness(:sample), 0.0, 1.0)
  check("covariance", pairs.covariance(:sample), -3.0 * variance, 3.0 * variance)
  check("slope", pairs.slope(), -3.0, 3.0)
  check("intercept", pairs.intercept(), 3.0 * start, 3.0 * start)
  check("height", pairs.height_at(start + n), -3.0 * n, 3.0 * n)
}

fn main() {
  var whole = PairSummary(), parts = List.filled(shards, PairSummary())
  for i in 0..length {
    whole.add(start + F64(i), -3.0 * F64(i))
    parts[i % shards].add(start + F64(i), -3.0 * F64(i))
  }

  var merged = PairSummary()
  for part in parts { merged.merge(part) }

  check_all(whole)
  check_all(merged)
}
