// The numbered examples are their owner's.

import runstats { FadingPairSummary, HalfLifeRefusal, PairSummary, Refusal }
import ./helpers/examples { rising_pairs, uneven_pairs }
import ./helpers/fading_checks { check_fading_pairs }
import ./helpers/merges { merged, merged_by_halves, nearly_full }
import ./helpers/streams { History, Length, Scatter, Shape, Timing, pair_at, shuffled }
import ./helpers/summaries { fade_pairs }

test "3: the line is weighted by time, which is apart from x" {
  pairs = fade_pairs(10.0, rising_pairs)
  expect pairs.x.mean() == 10.0 / 7.0 and pairs.y.mean() == 52.0 / 7.0
  expect pairs.covariance() == 208.0 / 49.0
  expect pairs.slope() == 8.0 and pairs.intercept() == -4.0
}

test "a weight also falls within a half-life" {
  pairs = fade_pairs(2.0, uneven_pairs)
  expect pairs.total_weight().is_near(1.853553391, 5e-10)
  expect pairs.y.mean().is_near(2.348760717, 5e-10)
  expect pairs.y.variance().is_near(1.148118106, 5e-10)
  expect pairs.y.skewness().is_near(0.5881889511, 5e-11)
  expect pairs.slope().is_near(-0.07632548486, 5e-12)
  expect pairs.height_at(4.0).is_near(2.187581519, 5e-10)
}

test "4: six hours of drift show after a steady month" {
  var fading = FadingPairSummary(1.0), plain = PairSummary()
  for minute in 0..=43_200 {
    hour = F64(minute) / 60.0
    celsius = 20.0 + max(hour - 714.0, 0.0) / 12.0
    fading.add(hour, celsius, hour)
    plain.add(hour, celsius)
  }

  expect fading.total_weight().is_near(87.06266516, 5e-9)
  expect fading.y.mean().is_near(20.3823362, 5e-8)
  expect fading.slope().is_near(0.07664719704, 5e-12)
  expect plain.slope().is_near(0.00001731168, 5e-12)
}

test "6: a long silence doesn't spoil what follows" {
  var pairs = fade_pairs(1.0, [pair_at(0.0, 0.0, 0.0), pair_at(400.0, 1.0, 3.0)])
  expect pairs.slope() == 3.0 and pairs.intercept().is_near(0.0, 1e-15)

  pairs.add(2.0, 5.0, 1e6)
  expect pairs.y.mean() == 5.0
  expect pairs.slope() fails :no_spread

  pairs.add(3.0, 7.0, 1e6)
  expect pairs.total_weight() == 2.0 and pairs.y.variance() == 1.0
  expect pairs.slope() == 2.0 and pairs.intercept() == 1.0
}

// Here y varies far more than x does, so rounding that's relative to the slope's natural size could
// be any number at all.
test "while x is stuck, the slope is right until it's undefined" {
  var pairs = fade_pairs(1.0, [pair_at(0.0, 0.1, 0.0)])
  for step in 1..=30_000 {
    time = F64(step) * 0.37
    pairs.add(5.1, 1.0, time)
    pairs.add(5.1, 3.0, time)
    slope = pairs.slope() catch reason {
      expect reason == :no_spread and time > 500.0
      continue
    }

    expect slope.is_near(0.4, 1e-15)
  }
}

test "a line needs two pairs, with x values that differ by however little" {
  var pairs = FadingPairSummary(10.0)
  expect pairs.total_weight() == 0.0 and pairs.count() == 0
  expect pairs.latest_time() fails :too_few
  expect pairs.covariance() fails :too_few

  pairs.add(0.0, 1.0, 0.0)
  expect pairs.covariance() == 0.0
  expect pairs.slope() fails :too_few
  expect pairs.intercept() fails :too_few

  pairs.add(-0.0, 1.0, 1.0)
  expect pairs.slope() fails :no_spread
  expect pairs.intercept() fails :no_spread

  pairs.add(5e-324, 1.0, -4999.0)
  expect pairs.slope() == 0.0 and pairs.intercept() == 1.0
}

test "if any number of a pair isn't finite, nothing is taken in" {
  var pairs = fade_pairs(10.0, rising_pairs)
  value = each(F64.nan(), F64.infinity(), -F64.infinity())
  bad = each(pair_at(value, 1.0, 1.0), pair_at(30.0, value, 1.0), pair_at(30.0, 1.0, value))
  expect pairs.add(bad.x, bad.y, bad.time) fails :not_finite
  batch = [pair_at(30.0, 1.0, 1.0), bad]
  expect pairs.add_all(batch, r => r.x, r => r.y, r => r.time) fails :not_finite_at(1)
  expect pairs == fade_pairs(10.0, rising_pairs)
}

data Missing {}

test "a failure to pick any number of a pair passes through, and changes nothing" {
  var pairs = fade_pairs(10.0, rising_pairs)
  rows = [Map.of_pairs([(0, 1.0), (1, 1.0), (2, 30.0)]), Map.of_pairs([(0, 1.0)])]
  (x, y, time) = each((1, 0, 0), (0, 1, 0), (0, 0, 2))
  expect pairs.add_all(
    rows,
    row => row.get(x) else fail Missing {},
    row => row.get(y) else fail Missing {},
    row => row.get(time) else fail Missing {},
  ) fails Missing {}
  expect pairs == fade_pairs(10.0, rising_pairs)
}

test "a bad half-life is refused, and so is a merge of different ones" {
  expect FadingPairSummary(each(0.0, -1.0, F64.infinity(), F64.nan())) fails :invalid_half_life

  before = fade_pairs(10.0, rising_pairs[..each(0, 3)])
  other = fade_pairs(5.0, rising_pairs[..each(0, 3)])
  var pairs = copy before
  expect pairs.merge(other) fails HalfLifeRefusal.different_half_lives
  expect pairs == before
}

test "a count that would overflow is refused, and changes nothing" {
  one = fade_pairs(10.0, rising_pairs[..1])
  var pairs = merged(nearly_full(one), one)
  before = copy pairs
  expect pairs.add(1.0, 2.0, 3.0) fails :too_many
  expect pairs.merge(one) fails Refusal.too_many
  expect pairs == before
}

test "merging with an empty summary changes nothing" (history: History) {
  pairs = fade_pairs(history.half_life(), history.pairs())
  expect merged(pairs, FadingPairSummary(history.half_life())) == pairs
  expect merged(FadingPairSummary(history.half_life()), pairs) == pairs
}

test "awkward pairs match the textbook, however they're shuffled, cut, merged and added to" (
  history: History,
  cuts: (Length, Length),
  is_shuffled: Bool,
) {
  half_life = history.half_life()
  readings = if is_shuffled { shuffled(history.pairs(), 1) } else { history.pairs() }
  middle = min(cuts.0, readings.size)
  end = min(middle + cuts.1, readings.size)
  first = fade_pairs(half_life, readings[..middle])
  second = fade_pairs(half_life, readings[middle..end])
  var both = merged(first, second)
  expect both == merged(second, first)

  for reading in readings[end..] { both.add(reading.x, reading.y, reading.time) }
  check_fading_pairs(both, half_life, readings)
}

test "every two kinds of stream match the textbook, after a tree of merges" {
  history = History {
    scatter: Scatter {
      x: each(Shape.all),
      y: each(Shape.all),
      length: 12,
      seed: 5,
      shares_seed: true,
    },
    timing: each(Timing.late, :far_apart),
    pace: :ordinary,
    seed: 6,
  }

  (half_life, readings) = (history.half_life(), history.pairs())
  pairs = merged_by_halves(readings, part => fade_pairs(half_life, part))
  check_fading_pairs(pairs, half_life, readings)
}
