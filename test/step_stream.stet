// Runs a stream that steps from one F64 to the next. Each update then moves the mean by far less
// than its last digit, and by almost the same amount, so the roundings don't cancel.

import runstats { PairSummary }
import ./checks { check_errors, check_reads_back, given_number }

const low = 1e15
const step = 0.125
const million = 1_000_000
const low_millions = 20

// The pairs are (low, 0) and then (low + step, 1).
fn check_step(pairs: PairSummary) {
  low_share = F64(low_millions * million) / F64(pairs.count())
  spread = low_share * (1.0 - low_share)
  variance = step * step * spread
  skewness = (2.0 * low_share - 1.0) / spread.sqrt()
  check_errors("{pairs.count()} pairs with one step", [
    ("variance", pairs.x.variance(:population) / variance - 1.0),
    ("standard deviation", pairs.x.standard_deviation(:population) / variance.sqrt() - 1.0),
    ("skewness", (pairs.x.skewness(:population) - skewness) / max(skewness.abs(), 1.0)),
    ("covariance", pairs.covariance(:population) / (step * spread) - 1.0),
    ("slope", pairs.slope() / (1.0 / step) - 1.0),
    ("intercept", pairs.intercept() / (-low / step) - 1.0),
    ("low height", pairs.height_at(low) / (spread.sqrt() + 1.0 - low_share)),
    ("high height", (pairs.height_at(low + step) - 1.0) / (spread.sqrt() + low_share)),
  ])
}

// How many millions there are of the second pair can be given as an argument.
fn main() {
  high_millions = given_number() else 80
  var pairs = PairSummary()
  for round in 0..low_millions + high_millions {
    y = if round < low_millions { 0.0 } else { 1.0 }
    for _ in 0..million { pairs.add(low + step * y, y) }

    // So a stream that's written and read back after each million gets the same answers.
    check_reads_back(pairs)
  }

  check_step(pairs)
}
