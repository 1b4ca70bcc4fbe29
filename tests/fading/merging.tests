// Merges of fading summaries.

import runstats { FadingPairSummary, FadingSummary }
import ../helpers/examples { check_falling_values, falling_values }
import ../helpers/fading_checks { check_fading, check_fading_pairs }
import ../helpers/merges { doubled, merged, merged_by_halves }
import ../helpers/streams { History, Length, Scatter, Shape, Timing, shuffled }
import ../helpers/summaries { fade, fade_pairs }

test "summaries with different latest times merge, either way" {
  (earlier, later) = (fade(10.0, falling_values[..2]), fade(10.0, falling_values[2..]))
  check_falling_values(merged(earlier, later))
  check_falling_values(merged(later, earlier))
}

test "merging with an empty summary changes nothing, even if all times are below 0" {
  start = each(0.0, -1e6)
  summary = fade(10.0, falling_values.map(((value, time)) => (value, start + time)))
  expect merged(summary, FadingSummary(10.0)) == summary
  expect merged(FadingSummary(10.0), summary) == summary
}

test "a stream can be shuffled, cut anywhere, merged and added to" (
  history: History,
  cuts: (Length, Length),
  is_shuffled: Bool,
) {
  half_life = history.half_life()
  readings = if is_shuffled { shuffled(history.readings(), 1) } else { history.readings() }
  middle = min(cuts.0, readings.size)
  end = min(middle + cuts.1, readings.size)
  first = fade(half_life, readings[..middle])
  second = fade(half_life, readings[middle..end])
  var both = merged(first, second)
  expect both == merged(second, first)

  both.add_all(readings[end..], r => r.0, r => r.1)
  check_fading(both, half_life, readings)
}

test "one measurement still counts beside 2^62 others, whichever is later" {
  many = doubled(fade(1.0, [(F64.max_value(), 0.3)]), 62)
  later_by = each(-2, 0, 2)
  both = merged(many, fade(1.0, [(-F64.max_value(), 0.3 + F64(later_by))]))
  root_share = 1.0.ldexp(later_by / 2 - 31)
  expect both.mean() == F64.max_value()
  expect (both.standard_deviation() / F64.max_value() / root_share).is_near(2.0, 1e-14)
  expect (both.skewness() * root_share).is_near(-1.0, 1e-14)
}

test "merging pairs with an empty summary changes nothing" (history: History) {
  pairs = fade_pairs(history.half_life(), history.pairs())
  expect merged(pairs, FadingPairSummary(history.half_life())) == pairs
  expect merged(FadingPairSummary(history.half_life()), pairs) == pairs
}

test "awkward pairs match the textbook, however they're shuffled, cut, merged and added to" (
  history: History,
  cuts: (Length, Length),
  is_shuffled: Bool,
) {
  half_life = history.half_life()
  readings = if is_shuffled { shuffled(history.pairs(), 1) } else { history.pairs() }
  middle = min(cuts.0, readings.size)
  end = min(middle + cuts.1, readings.size)
  first = fade_pairs(half_life, readings[..middle])
  second = fade_pairs(half_life, readings[middle..end])
  var both = merged(first, second)
  expect both == merged(second, first)

  for reading in readings[end..] { both.add(reading.x, reading.y, reading.time) }
  check_fading_pairs(both, half_life, readings)
}

test "every two kinds of stream match the textbook, after a tree of merges" {
  history = History {
    scatter: Scatter {
      x: each(Shape.all),
      y: each(Shape.all),
      length: 12,
      seed: 5,
      shares_seed: true,
    },
    timing: each(Timing.late, :far_apart),
    pace: :ordinary,
    seed: 6,
  }

  (half_life, readings) = (history.half_life(), history.pairs())
  pairs = merged_by_halves(readings, part => fade_pairs(half_life, part))
  check_fading_pairs(pairs, half_life, readings)
}
