// The height of a fading summary's line.

import runstats { FadingPairSummary, NoAnswer, Refusal }
import ../helpers/examples { rising_pairs }
import ../helpers/fading_checks { check_fading_heights }
import ../helpers/merges { merged }
import ../helpers/streams { History, Scatter, Shape, Timing, places_to_ask, shuffled, zip }
import ../helpers/summaries { fade_pairs }

// Every time is 0.
fn line_of(xs: [F64], ys: [F64]) -> FadingPairSummary {
  FadingPairSummary.of(10.0, zip(xs, ys), point => point.x, point => point.y, _ => 0.0)
}

test "asking about an x that's past the latest time fades nothing" {
  pairs = fade_pairs(10.0, rising_pairs)
  expect pairs.height_at(2.0) == 12.0
  expect pairs.height_at(3.0) == 20.0
  expect pairs.height_at(1000.0) == 7996.0
  expect pairs.latest_time() == 20.0 and pairs.total_weight() == 1.75
}

test "the height keeps up with a drift that the mean lags behind" {
  var sensor = FadingPairSummary(1.0)
  for minute in 0..=43_200 {
    hour = F64(minute) / 60.0
    sensor.add(hour, 20.0 + max(hour - 714.0, 0.0) / 12.0, time: hour)
  }

  expect sensor.y.mean().is_near(20.3823362, 5e-8)
  expect sensor.height_at(720.0).is_near(20.49227723, 5e-9)
  expect sensor.height_at(721.0).is_near(20.56892443, 5e-9)
}

test "with no line there's no height, even at an x that was measured" {
  expect FadingPairSummary(10.0).height_at(3.0) fails NoAnswer.too_few
  expect line_of([3.0], [1.0]).height_at(3.0) fails NoAnswer.too_few
  expect line_of([3.0, 3.0], [1.0, 5.0]).height_at(each(3.0, 4.0)) fails NoAnswer.no_spread
  expect line_of([1.0, 2.0], [7.0, 7.0]).height_at(100.0) == 7.0
}

test "an x that isn't finite is refused, whether or not there's a line" {
  pairs =
    each(fade_pairs(10.0, rising_pairs), FadingPairSummary(10.0), line_of([3.0, 3.0], [1.0, 5.0]))
  expect pairs.height_at(each(F64.nan(), F64.infinity(), -F64.infinity())) fails Refusal.not_finite
}

test "a level line has exactly its y, however far away" {
  y = each(0.1, 0.0, 5e-324, -F64.max_value())
  pairs = line_of([0.0, each(5e-324, 0.3, 1e300)], [y, y])
  expect pairs.height_at(each(0.0, 1e-300, F64.max_value(), -F64.max_value())) == y
}

test "a height can fit when the slope, the intercept, the distance or the climb doesn't" {
  expect line_of([0.0, 1e-300], [0.0, 1e300]).height_at(2e-300).is_near(2e300, 1e285)
  expect line_of([1e10, 1e10 + 1.0], [0.0, 1e300]).height_at(1e10 + 2.0) == 2e300
  expect line_of([-1.5e308, -0.5e308], [0.0, 1.0]).height_at(1.5e308).is_near(3.0, 1e-15)
  expect line_of([0.0, 1.0], [-1.5e308, -0.5e308]).height_at(3.0).is_near(1.5e308, 1e293)
}

test "a height that overflows is too large" {
  pairs = line_of([0.0, 1.0], [0.0, 2.0])
  most = each(F64.max_value(), -F64.max_value())
  expect pairs.height_at(most / 2.0) == most
  expect pairs.height_at((most / 2.0).nextafter(most)) fails NoAnswer.too_large
}

test "every two kinds of stream have the textbook's heights" {
  history = History {
    scatter: Scatter {
      x: each(Shape.all),
      y: each(Shape.all),
      length: 8,
      seed: 5,
      shares_seed: true,
    },
    timing: each(Timing.late, :far_apart),
    pace: :ordinary,
    seed: 6,
  }

  (half_life, readings) = (history.half_life(), history.pairs())
  places = places_to_ask(readings.map(reading => reading.x), 7)
  check_fading_heights(fade_pairs(half_life, readings), half_life, readings, places)
}

test "shuffled and merged streams have the textbook's heights" (history: History, cut: u8) {
  (half_life, readings) = (history.half_life(), history.pairs())
  late = shuffled(readings, 1)
  middle = Int(cut) % (late.size + 1)
  both = merged(fade_pairs(half_life, late[..middle]), fade_pairs(half_life, late[middle..]))
  places = places_to_ask(readings.map(reading => reading.x), history.seed)
  check_fading_heights(both, half_life, readings, places)
}
