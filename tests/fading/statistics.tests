// The weights, mean, variance and skewness of a fading summary.

import runstats { FadingSummary }
import ../helpers/examples { check_falling_values, falling_values }
import ../helpers/fading_checks { check_fading }
import ../helpers/streams { HalfLife, History, Reading, Scatter, Shape, Timing, shuffled, stream }
import ../helpers/summaries { fade }

test "weights halve with each half-life, in any order and from any start" {
  order = each([0, 1, 2], [0, 2, 1], [1, 0, 2], [1, 2, 0], [2, 0, 1], [2, 1, 0])
  start = each(0.0, 1_800_000_000.0, -15.0)
  check_falling_values(
    fade(10.0, order.map(i => (falling_values[i].0, start + falling_values[i].1))),
    start,
  )
}

test "a large offset doesn't disturb the variance" {
  summary = fade(10.0, [4.0, 7.0, 13.0, 16.0].map(value => (1e15 + value, 5.0)))
  expect summary.total_weight() == 4.0 and summary.variance() == 22.5
}

test "equal values have a variance of exactly zero, and no skewness" {
  value = each(0.1, 0.0, -1e-320, F64.max_value())
  summary = fade(10.0, [(value, 0.0), (value, 3.0), (value, 7.0)])
  expect summary.mean() == value and summary.variance() == 0.0
  expect summary.skewness() fails :no_spread
}

test "an empty summary has no weight, no latest time and no statistics" {
  empty = FadingSummary(10.0)
  expect empty.half_life == 10.0 and empty.count == 0 and empty.total_weight() == 0.0
  expect empty.latest_time() fails :too_few
  expect empty.mean() fails :too_few
  expect empty.variance() fails :too_few
  expect empty.standard_deviation() fails :too_few
  expect empty.skewness() fails :too_few
}

test "one measurement has a weight of 1, and too few for a skewness" {
  one = fade(10.0, [(3.0, -7.0)])
  expect one.total_weight() == 1.0 and one.latest_time() == -7.0
  expect one.mean() == 3.0 and one.variance() == 0.0
  expect one.skewness() fails :too_few
}

test "awkward streams match the textbook, in any order" (history: History) {
  readings = history.readings()
  check_fading(fade(history.half_life(), readings), history.half_life(), readings)
  late = shuffled(readings, history.seed)
  check_fading(fade(history.half_life(), late), history.half_life(), readings)
}

test "any finite values, times and half-life match the textbook" (
  drawn: List<Reading>,
  length: F64,
) {
  half_life = length.abs()
  if not (half_life.is_finite() and half_life > 0.0) { return }
  readings = drawn.filter(((value, time)) => value.is_finite() and time.is_finite())
  check_fading(fade(half_life, readings), half_life, readings)
}

test "every kind of value matches the textbook at every kind of time" {
  history = History {
    scatter: Scatter { x: each(Shape.all), y: :constant, length: 12, seed: 1, shares_seed: false },
    timing: each(Timing.steady, :bursts, :late, :far_apart, :silences, :timestamps),
    pace: :ordinary,
    seed: 2,
  }

  readings = history.readings()
  check_fading(fade(history.half_life(), readings), history.half_life(), readings)
}

test "every kind of half-life matches the textbook, on times of any size" {
  history = History {
    scatter: Scatter { x: :skewed, y: :constant, length: 12, seed: 3, shares_seed: false },
    timing: :any_times(each(Shape.all)),
    pace: each(HalfLife.all),
    seed: 4,
  }

  readings = history.readings()
  check_fading(fade(history.half_life(), readings), history.half_life(), readings)
}

test "an age can be small when the gap between two times overflows" {
  most = F64.max_value()
  summary = fade(most, [(5.0, -most), (0.0, most)])
  expect summary.total_weight() == 1.25 and summary.mean() == 1.0
}

test "longer streams match the textbook" {
  values = stream(each(Shape.all), 2000, 1)
  half_life = each(30.0, 1e7)
  readings = List.filled_by(2000, i => (values[i], 1.8e9 + 0.7 * F64(i)))
  check_fading(fade(half_life, readings), half_life, readings)
}
