// Runs a stream that steps from one F64 to the next. Each update then moves the mean by far less
// than its last digit, and by almost the same amount, so the roundings don't cancel.

import bytes
import json
import runstats { PairSummary }

const low = 1e15
const step = 0.125
const million = 1_000_000
const low_millions = 20

fn check(name: Str, actual: F64, exact: F64, size: F64) {
  error = (actual - exact).abs() / size.abs()
  Console.print("{name}: {actual}, with a relative error of {error}")
  if not (error <= 1e-13) { panic("{name} should be {exact}") }
}

// The pairs are (low, 0) and then (low + step, 1).
fn check_all(pairs: PairSummary) {
  low_share = F64(low_millions * million) / F64(pairs.count())
  spread = low_share * (1.0 - low_share)
  variance = step * step * spread
  skewness = (2.0 * low_share - 1.0) / spread.sqrt()
  check("variance", pairs.x.variance(:population), variance, variance)
  check("deviation", pairs.x.standard_deviation(:population), variance.sqrt(), variance.sqrt())
  check("skewness", pairs.x.skewness(:population), skewness, max(skewness.abs(), 1.0))
  check("covariance", pairs.covariance(:population), step * spread, step * spread)
  check("slope", pairs.slope(), 1.0 / step, 1.0 / step)
  check("intercept", pairs.intercept(), -low / step, low / step)
  check("low height", pairs.height_at(low), 0.0, spread.sqrt() + 1.0 - low_share)
  check("high height", pairs.height_at(low + step), 1.0, spread.sqrt() + low_share)
}

// How many millions there are of the second pair can be given as an argument.
fn main() {
  high_millions = if Env.args() is [given] {
    given.to_int() else panic("give a number")
  } else {
    80
  }

  var pairs = PairSummary()
  for round in 0..low_millions + high_millions {
    y = if round < low_millions { 0.0 } else { 1.0 }
    for _ in 0..million { pairs.add(low + step * y, y) }

    // So a stream that's written and read back after each million gets the same answers.
    if json.try_decode<PairSummary>(json.encode(pairs)) != pairs
        or bytes.try_decode<PairSummary>(bytes.encode(pairs)) != pairs {
      panic("it should read back exactly")
    }
  }

  check_all(pairs)
}
