// Short streams that the tests of fading summaries share.

import runstats { FadingSummary }
import ./streams { Reading, Timed, pair_at }

// With a half-life of 10, these weigh 1/4, 1/2 and 1.
pub const falling_values: List<Reading> = [(14.0, 0.0), (7.0, 10.0), (0.0, 20.0)]

// Checks a summary of those with that half-life, once `start` has been added to each time.
pub fn check_falling_values(summary: FadingSummary, start: F64 = 0.0) {
  expect summary.half_life == 10.0 and summary.count == 3
  expect summary.total_weight() == 1.75
  expect summary.latest_time() == start + 20.0
  expect summary.mean() == 4.0 and summary.variance() == 26.0
  expect summary.standard_deviation() == 26.0.sqrt()
  expect summary.skewness().is_near(0.8598938233, 1e-10)
}

// These have the same times. With a half-life of 10, their line is y = 8x - 4.
pub const rising_pairs: List<Timed> = [
  pair_at(0.0, 0.0, 0.0),
  pair_at(10.0, 1.0, 0.0),
  pair_at(20.0, 2.0, 13.0),
]

// With a half-life of 2, these times aren't whole half-lives apart.
pub const uneven_pairs: List<Timed> = [
  pair_at(0.0, 0.0, 1.0),
  pair_at(1.0, 1.0, 4.0),
  pair_at(3.0, 3.0, 2.0),
]
