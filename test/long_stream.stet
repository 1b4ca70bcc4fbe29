// Runs a long stream of large, closely spaced values, whose statistics have closed forms.

import runstats { PairSummary }
import ./checks { check_errors }

const length = 10_000_000
const shards = 100
const start = 1.8e15  // A timestamp in microseconds.

// x counts up from `start`, and y falls by 3 for each step.
fn check_ramp(route: Str, pairs: PairSummary) {
  n = F64(length)
  variance = n * (n + 1.0) / 12.0
  check_errors("{length} pairs on a line, {route}", [
    ("mean", (pairs.x.mean() - start - (n - 1.0) / 2.0) / n),
    ("variance", pairs.x.variance(:sample) / variance - 1.0),
    ("skewness", pairs.x.skewness(:sample)),
    ("covariance", pairs.covariance(:sample) / (-3.0 * variance) - 1.0),
    ("slope", pairs.slope() / -3.0 - 1.0),
    ("intercept", pairs.intercept() / (3.0 * start) - 1.0),
    ("height", pairs.height_at(start + n) / (-3.0 * n) - 1.0),
  ])
}

fn main() {
  var whole = PairSummary(), parts = List.filled(shards, PairSummary())
  for i in 0..length {
    whole.add(start + F64(i), -3.0 * F64(i))
    parts[i % shards].add(start + F64(i), -3.0 * F64(i))
  }

  var merged = PairSummary()
  for part in parts { merged.merge(part) }

  check_ramp("one at a time", whole)
  check_ramp("merged from shards", merged)
}
