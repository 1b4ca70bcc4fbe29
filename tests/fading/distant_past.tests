// Wild readings, long silences, stuck sensors, and times that are far in the future.

import json
import runstats { FadingSummary }
import ../helpers/fading_checks { check_fading, check_fading_heights }
import ../helpers/streams { Reading, Timed, pair_at }
import ../helpers/summaries { fade, fade_pairs }

test "a wild reading leaves no damage, whether it comes first or last" {
  var steady = List<Reading>()
  for time in 1..=5000 { steady.extend([(19.0, F64(time)), (21.0, F64(time))]) }
  summary = fade(1.0, each([(1e300, 0.0)] + steady, steady + [(1e300, 0.0)]))
  expect summary.count == 10_001 and summary.total_weight() == 4.0
  expect summary.mean() == 20.0 and summary.variance() == 1.0
  expect summary.skewness().is_near(0.0, 1e-15)
}

test "a wild reading is accurate at each stage of its fading, and leaves the rest accurate" {
  set_time_limit(120s)
  wild = each(F64.max_value(), -1e30)
  (low, high) = each((19.0, 21.0), (0.1, 0.1), (1e-300, 3e-300), (1e15 + 4.0, 1e15 + 7.0))
  var readings: List<Reading> = [(wild, 0.0)]
  for step in 1..=110 {
    readings.push((if step % 3 == 0 { low } else { high }, 59.3 * F64(step)))
    if step is 1 | 8 | 20 | 40 | 70 | 110 { check_fading(fade(1.0, readings), 1.0, readings) }
  }
}

test "a long silence doesn't spoil what follows" {
  var pairs = fade_pairs(1.0, [pair_at(0.0, 0.0, 0.0), pair_at(400.0, 1.0, 3.0)])
  expect pairs.slope() == 3.0 and pairs.intercept().is_near(0.0, 1e-15)

  pairs.add(2.0, 5.0, 1e6)
  expect pairs.y.mean() == 5.0
  expect pairs.slope() fails :no_spread

  pairs.add(3.0, 7.0, 1e6)
  expect pairs.total_weight() == 2.0 and pairs.y.variance() == 1.0
  expect pairs.slope() == 2.0 and pairs.intercept() == 1.0
}

// The exact skewness is 0, but its rounding is relative to a size that doubles every two
// half-lives.
test "a sensor that's been stuck for over 500 half-lives has no made-up skewness" {
  var summary = FadingSummary(1.0)
  for step in 0..10 {
    summary.add_all([19.0, 21.0], value => value, _ => 0.3 * F64(step))
  }

  for _ in 0..each(1, 3) { summary.add(20.0, each(520.0, 3000.0)) }
  expect summary.skewness() fails :no_spread

  // A late reading that's 500 half-lives old brings the spread back.
  summary.add(22.0, summary.latest_time() - 500.0)
  expect summary.skewness() > 1e70
}

// Here y varies far more than x does, so rounding that's relative to the slope's natural size could
// be any number at all.
test "while x is stuck, the slope is right until it's undefined" {
  var pairs = fade_pairs(1.0, [pair_at(0.0, 0.1, 0.0)])
  for step in 1..=30_000 {
    time = F64(step) * 0.37
    pairs.add(5.1, 1.0, time)
    pairs.add(5.1, 3.0, time)
    slope = pairs.slope() catch reason {
      expect reason == :no_spread and time > 500.0
      continue
    }

    expect slope.is_near(0.4, 1e-15)
  }
}

// The mean of x comes closer to the stuck value than even a Vast could tell from it.
test "while x is stuck, the height is right until the slope is undefined" {
  stuck = 1e15 + 0.125
  readings = [
    Timed { x: 1e15, y: 3.0, time: 0.0 },
    Timed { x: stuck, y: 0.0, time: each(1.0, 40.3, 66.7, 70.0, 130.1, 500.0, 512.5, 513.0, 1e6) },
  ]

  check_fading_heights(fade_pairs(1.0, readings), 1.0, readings, [0.0, 1e15, stuck])
}

test "a time that's far in the future makes later arrivals old, but they stay in the range" {
  summary = fade(1.0, [(5.0, 1e6), (19.0, 10.0), (21.0, 11.0)])
  expect summary.count == 3 and summary.latest_time() == 1e6 and summary.total_weight() == 1.0
  expect summary.mean() == 5.0 and summary.variance() == 0.0
  expect summary.skewness() fails :no_spread
  expect json.encode(summary).contains(`"lowest":5,"highest":21,`)
}
