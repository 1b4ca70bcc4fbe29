// Compares what a fading summary reports with the textbook's weighted answers.

import big { Integer }
import runstats { FadingPairSummary, FadingSummary, NoAnswer }
import ./checks {
  check_close, check_height, check_too_large, intercept_error, parts, saturated, tolerance,
}
import ./streams { Reading, Timed }
import ./textbook { Column }

// The weights that a stream's times give its measurements. A position is an index into the stream.
type Weighed {
  half_life: F64,
  count: Int,
  latest: F64,
  weighed: List<Int>,  // The positions that are recent enough to have a weight.
  weights: List<Integer>,
  recent: List<Int>,      // Those that are up to 500 half-lives old.
  remembered: List<Int>,  // Those that are under 513.
}

fn weigh(half_life: F64, times: [F64]) -> Weighed {
  latest = times.max() else panic("the stream isn't empty")
  var weighed = List<Int>(), ages = List<(Int, F64)>()
  var recent = List<Int>(), remembered = List<Int>()
  for position, time in times {
    age = textbook.age(time, latest, half_life) else continue
    weighed.push(position)
    ages.push(age)
    if age <= (500, 0.0) { recent.push(position) }
    if age.0 < 513 { remembered.push(position) }
  }

  weights = textbook.weights(ages)
  Weighed { half_life, count: times.size, latest, weighed, weights, recent, remembered }
}

// The values of a stream, or of one half of its pairs.
type Half { column: Column, has_recent_spread: Bool, is_stuck: Bool }

fn Weighed.half(self, values: [F64]) -> Half {
  Half {
    column: Column.weighted(@weighed.map(i => values[i]), @weights),
    has_recent_spread: @recent.any(i => values[i] != values[@recent[0]]),
    is_stuck: @remembered.all(i => values[i] == values[@remembered[0]]),
  }
}

pub fn check_fading(summary: FadingSummary, half_life: F64, readings: [Reading]) {
  if readings.is_empty() {
    expect summary == FadingSummary(half_life)
    return
  }

  stream = weigh(half_life, readings.map(((_, time)) => time))
  check_half(summary, stream, stream.half(readings.map(((value, _)) => value)))
}

pub fn check_fading_pairs(pairs: FadingPairSummary, half_life: F64, readings: [Timed]) {
  if readings.is_empty() {
    expect pairs == FadingPairSummary(half_life)
    return
  }

  stream = weigh(half_life, readings.map(reading => reading.time))
  x_half = stream.half(readings.map(reading => reading.x))
  y_half = stream.half(readings.map(reading => reading.y))
  check_half(pairs.x, stream, x_half)
  check_half(pairs.y, stream, y_half)
  expect pairs.half_life() == half_life and pairs.count() == stream.count
  expect pairs.latest_time() == stream.latest and pairs.total_weight() == pairs.y.total_weight()

  (x, y) = (x_half.column, y_half.column)
  error = textbook.covariance_bound(x, y, :population, parts)
  check_close(() => pairs.covariance(), textbook.covariance(x, y, :population), error)
  has_line = is_defined(() => pairs.slope(), stream, x_half)
  expect is_defined(() => pairs.intercept(), stream, x_half) == has_line
  if has_line {
    check_close(() => pairs.slope(), textbook.slope(x, y), textbook.slope_bound(x, y, parts))
    check_close(() => pairs.intercept(), textbook.intercept(x, y), intercept_error(x, y))
  }
}

// Checks the line's height at each of some finite x values.
pub fn check_fading_heights(
  pairs: FadingPairSummary,
  half_life: F64,
  readings: [Timed],
  places: [F64],
) {
  if readings.is_empty() {
    for place in places { expect pairs.height_at(place) fails NoAnswer.too_few }
    return
  }

  stream = weigh(half_life, readings.map(reading => reading.time))
  x_half = stream.half(readings.map(reading => reading.x))
  y = stream.half(readings.map(reading => reading.y)).column
  has_line = is_defined(() => pairs.slope(), stream, x_half)
  for place in places {
    if has_line {
      check_height(at => pairs.height_at(at), x_half.column, y, place)
    } else if stream.count < 2 {
      expect pairs.height_at(place) fails NoAnswer.too_few
    } else {
      expect pairs.height_at(place) fails NoAnswer.no_spread
    }
  }
}

fn check_half(summary: FadingSummary, stream: Weighed, half: Half) {
  column = half.column
  expect summary.half_life == stream.half_life and summary.count == stream.count
  expect summary.latest_time() == stream.latest
  expect summary.total_weight().is_near(column.total_weight(), tolerance * column.total_weight())

  variance = column.variance(:population)
  deviation = column.standard_deviation(:population)
  check_close(() => summary.mean(), column.mean(), tolerance * deviation)
  check_close(() => summary.variance(), variance, tolerance * saturated(variance))
  check_close(() => summary.standard_deviation(), deviation, tolerance * deviation)
  if is_defined(() => summary.skewness(), stream, half) { check_skewness(summary, column) }
}

// A skewness is also right to a thousandth of its scale, and may only be withheld if its natural
// size is over a million times that.
fn check_skewness(summary: FadingSummary, column: Column) {
  exact = column.skewness(:population)
  scale = max(1.0, saturated(exact).abs())
  if column.skewness_bound(1_000_000) > scale {
    _ = summary.skewness() catch reason {
      check_too_large(reason, exact)
      return
    }
  }

  check_close(() => summary.skewness(), exact, min(column.skewness_bound(parts), 0.001 * scale))
}

// Checks a summary whose exact skewness is 0, and whose cubes may dwarf its variance.
pub fn check_zero_or_withheld(summary: FadingSummary) {
  skewness = summary.skewness() catch :too_large { return }
  expect skewness.is_near(0.0, 0.001)
}

// Checks the reason for a statistic that needs two different values. Between 500 and 513 half-lives
// after those it may be undefined or not, but any number that it gives has to be the right one.
fn is_defined(statistic: fn() -> F64 fails NoAnswer, stream: Weighed, half: Half) -> Bool {
  if stream.count < 2 {
    expect statistic() fails :too_few
    return false
  }

  if half.is_stuck { expect statistic() fails :no_spread }

  _ = statistic() catch reason {
    if reason != :no_spread { return true }

    // If older values differ, the words mustn't just say that they're all equal.
    if not half.column.is_constant() { expect "{reason}".contains("recent") }
    return half.has_recent_spread
  }

  true
}
