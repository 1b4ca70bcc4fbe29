// Runs streams that alternate between two pairs. Each update then adds almost the same amount to a
// sum, and rounds the same way, so in a plain sum the error would grow with the stream.

import runstats { PairSummary }
import ./checks { check_errors, check_reads_back, given_number }

const shard_length = 10_000

// Half the pairs are (0, 0), and half are (x, y).
fn check_alternating(route: Str, pairs: PairSummary, x: F64, y: F64) {
  check_errors("{pairs.count()} pairs up to {x}, {route}", [
    ("mean", pairs.x.mean() / (x / 2.0) - 1.0),
    ("variance of x", pairs.x.variance(:population) / (x * x / 4.0) - 1.0),
    ("variance of y", pairs.y.variance(:population) / (y * y / 4.0) - 1.0),
    ("skewness", pairs.x.skewness(:population)),
    ("covariance", pairs.covariance(:population) / (x * y / 4.0) - 1.0),
    ("slope", pairs.slope() / (y / x) - 1.0),
    ("intercept", pairs.intercept() / y),
    ("height", pairs.height_at(x) / y - 1.0),
  ])

  // The correlation is exactly 1, so this needs the allowance that reading makes for rounding.
  check_reads_back(pairs)
}

fn run(x: F64, y: F64, length: Int) {
  var whole = PairSummary(), shard = PairSummary(), merged = PairSummary(), next_check = 100
  for i in 0..length {
    (new_x, new_y) = if i % 2 == 0 { (0.0, 0.0) } else { (x, y) }
    whole.add(new_x, new_y)
    shard.add(new_x, new_y)
    if shard.count() == shard_length { merged.merge(replace(edit shard, PairSummary())) }
    if whole.count() == next_check {
      check_alternating("one at a time", whole, x, y)
      next_check *= 10
    }
  }

  check_alternating("merged from shards", merged, x, y)
}

// The length can be given as an argument. A billion takes some minutes.
fn main() {
  length = given_number() else 10_000_000
  for x in [0.1, 0.3, 0.7, 1.37] { run(x, 3.3 * x, length) }
}
