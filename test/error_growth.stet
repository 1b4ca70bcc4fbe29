// Runs streams that alternate between two pairs. Each update then adds almost the same amount to a
// sum, and rounds the same way, so in a plain sum the error would grow with the stream.

import json
import runstats { PairSummary }

const shard_length = 10_000

// This is the limit that README.md gives.
const tolerance = 1e-13

// Returns the worst relative error, given that half the pairs are (0, 0) and half are (x, y).
fn worst_error(pairs: PairSummary, x: F64, y: F64) -> F64 {
  var worst = 0.0
  for error in [
    pairs.x.mean() / (x / 2.0) - 1.0,
    pairs.x.variance(:population) / (x * x / 4.0) - 1.0,
    pairs.y.variance(:population) / (y * y / 4.0) - 1.0,
    pairs.x.skewness(:population),
    pairs.covariance(:population) / (x * y / 4.0) - 1.0,
    pairs.slope() / (y / x) - 1.0,
    pairs.intercept() / y,
    pairs.height_at(x) / y - 1.0,
  ] {
    worst = max(worst, error.abs())
  }

  worst
}

fn check(name: Str, pairs: PairSummary, x: F64, y: F64) {
  error = worst_error(pairs, x, y)
  Console.print("{pairs.count()} pairs up to {x}, {name}: a relative error of {error}")
  if not (error <= tolerance) { panic("the error should be at most {tolerance}") }

  // The correlation is exactly 1, so this needs the allowance that reading makes for rounding.
  if json.try_decode<PairSummary>(json.encode(pairs)) != pairs { panic("it should read back") }
}

fn run(x: F64, y: F64, length: Int) {
  var whole = PairSummary(), shard = PairSummary(), merged = PairSummary(), next_check = 100
  for i in 0..length {
    (new_x, new_y) = if i % 2 == 0 { (0.0, 0.0) } else { (x, y) }
    whole.add(new_x, new_y)
    shard.add(new_x, new_y)
    if shard.count() == shard_length { merged.merge(replace(edit shard, PairSummary())) }
    if whole.count() == next_check {
      check("one at a time", whole, x, y)
      next_check *= 10
    }
  }

  check("merged from shards", merged, x, y)
}

// The length can be given as an argument. A billion takes some minutes.
fn main() {
  length = if Env.args() is [given] {
    given.to_int() else panic("give a length")
  } else {
    10_000_000
  }

  for x in [0.1, 0.3, 0.7, 1.37] { run(x, 3.3 * x, length) }
}
