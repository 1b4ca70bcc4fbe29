// The covariance and the line of a fading summary of pairs.

import runstats { FadingPairSummary, PairSummary }
import ../helpers/examples { rising_pairs, uneven_pairs }
import ../helpers/summaries { fade_pairs }

test "the line is weighted by time, which is apart from x" {
  pairs = fade_pairs(10.0, rising_pairs)
  expect pairs.x.mean() == 10.0 / 7.0 and pairs.y.mean() == 52.0 / 7.0
  expect pairs.covariance() == 208.0 / 49.0
  expect pairs.slope() == 8.0 and pairs.intercept() == -4.0
}

test "a weight also falls within a half-life" {
  pairs = fade_pairs(2.0, uneven_pairs)
  expect pairs.total_weight().is_near(1.853553391, 5e-10)
  expect pairs.y.mean().is_near(2.348760717, 5e-10)
  expect pairs.y.variance().is_near(1.148118106, 5e-10)
  expect pairs.y.skewness().is_near(0.5881889511, 5e-11)
  expect pairs.slope().is_near(-0.07632548486, 5e-12)
  expect pairs.height_at(4.0).is_near(2.187581519, 5e-10)
}

test "six hours of drift show after a steady month" {
  var fading = FadingPairSummary(1.0), plain = PairSummary()
  for minute in 0..=43_200 {
    hour = F64(minute) / 60.0
    celsius = 20.0 + max(hour - 714.0, 0.0) / 12.0
    fading.add(hour, celsius, hour)
    plain.add(hour, celsius)
  }

  expect fading.total_weight().is_near(87.06266516, 5e-9)
  expect fading.y.mean().is_near(20.3823362, 5e-8)
  expect fading.slope().is_near(0.07664719704, 5e-12)
  expect plain.slope().is_near(0.00001731168, 5e-12)
}

test "a line needs two pairs, with x values that differ by however little" {
  var pairs = FadingPairSummary(10.0)
  expect pairs.total_weight() == 0.0 and pairs.count() == 0
  expect pairs.latest_time() fails :too_few
  expect pairs.covariance() fails :too_few

  pairs.add(0.0, 1.0, 0.0)
  expect pairs.covariance() == 0.0
  expect pairs.slope() fails :too_few
  expect pairs.intercept() fails :too_few

  pairs.add(-0.0, 1.0, 1.0)
  expect pairs.slope() fails :no_spread
  expect pairs.intercept() fails :no_spread

  pairs.add(5e-324, 1.0, -4999.0)
  expect pairs.slope() == 0.0 and pairs.intercept() == 1.0
}
