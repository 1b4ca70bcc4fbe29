// Runs long streams through fading summaries, with timestamps in microseconds. Their statistics
// have closed forms. If each update rounded the weights, the error would grow with the half-life.

import runstats { FadingPairSummary }
import ./checks { check_errors, check_reads_back, given_number }

const start = 1.8e15
const shard_length = 10_000

// Returns how much the logarithm of a weight falls in each microsecond.
fn decay_rate(half_life: F64) -> F64 { 2.0.ln() / half_life }

// x takes turns at being two adjacent F64s, and y at being 0 and 3.3. The higher ones come last.
fn check_turns(name: Str, pairs: FadingPairSummary) {
  rate = decay_rate(pairs.half_life())
  high_share = 1.0 / (1.0 + (-rate).exp())
  spread = high_share * (1.0 - high_share)
  weight = (-rate * F64(pairs.count())).expm1() / (-rate).expm1()
  check_errors("{pairs.count()} {name}, with a half-life of {pairs.half_life()}", [
    ("total weight", pairs.total_weight() / weight - 1.0),
    ("mean", pairs.y.mean() / 3.3 - high_share),
    ("variance of x", pairs.x.variance() / (0.125 * 0.125 * spread) - 1.0),
    ("variance of y", pairs.y.variance() / (3.3 * 3.3 * spread) - 1.0),
    ("skewness", pairs.x.skewness() - (1.0 - 2.0 * high_share) / spread.sqrt()),
    ("covariance", pairs.covariance() / (0.125 * 3.3 * spread) - 1.0),
    ("slope", pairs.slope() / (3.3 / 0.125) - 1.0),
    ("intercept", pairs.intercept() / (-1e15 * 3.3 / 0.125) - 1.0),
    ("height", pairs.height_at(1e15 + 0.125) / 3.3 - 1.0),
  ])

  check_reads_back(pairs)
}

fn add_turn(edit pairs: FadingPairSummary, i: Int) {
  turn = F64(i % 2)
  pairs.add(1e15 + 0.125 * turn, 3.3 * turn, start + F64(i))
}

fn run_turns(half_life: F64, length: Int) {
  empty = FadingPairSummary(half_life)
  var forward = copy empty, shard = copy empty, merged = copy empty
  for i in 0..length {
    add_turn(edit forward, i)
    add_turn(edit shard, length - 1 - i)
    if shard.count() == shard_length { merged.merge(replace(edit shard, empty)) }
  }

  check_turns("alternating pairs in order", forward)
  check_turns("alternating pairs, backward and in shards", merged)
}

// x is the time, and y falls by 3 for each step. The stream's start has long since faded.
fn run_ramp(half_life: F64, length: Int) {
  var pairs = FadingPairSummary(half_life)
  for i in 0..length { pairs.add(start + F64(i), -3.0 * F64(i), start + F64(i)) }

  rate = decay_rate(half_life)
  fall = (-rate).exp()
  variance = fall / (-rate).expm1().powi(2)
  check_errors("{length} pairs on a line, with a half-life of {half_life}", [
    ("mean", pairs.y.mean() / (-3.0 * (F64(length - 1) - 1.0 / rate.expm1())) - 1.0),
    ("variance", pairs.x.variance() / variance - 1.0),
    ("skewness", pairs.x.skewness() / (-(1.0 + fall) / fall.sqrt()) - 1.0),
    ("covariance", pairs.covariance() / (-3.0 * variance) - 1.0),
    ("slope", pairs.slope() / -3.0 - 1.0),
    ("intercept", pairs.intercept() / (3.0 * start) - 1.0),
    ("height", pairs.height_at(start + F64(length)) / (-3.0 * F64(length)) - 1.0),
  ])

  check_reads_back(pairs)
}

// The length can be given as an argument, and has to be a whole number of shards.
fn main() {
  length = given_number() else 1_000_000
  for half_life in [0.7, F64(length) / 7.0, 1e18] { run_turns(half_life, length) }
  run_ramp(F64(length) / 130.0, length)
}
