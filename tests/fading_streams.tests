// Holds fading summaries to the weighted two-pass formulas, on awkward values and times.

import ./helpers/fading_checks { check_fading }
import ./helpers/streams { HalfLife, History, Reading, Scatter, Shape, Timing, shuffled, stream }
import ./helpers/summaries { fade }

test "awkward streams match the textbook, in any order" (history: History) {
  readings = history.readings()
  check_fading(fade(history.half_life(), readings), history.half_life(), readings)
  late = shuffled(readings, history.seed)
  check_fading(fade(history.half_life(), late), history.half_life(), readings)
}

test "any finite values, times and half-life match the textbook" (
  drawn: List<Reading>,
  length: F64,
) {
  half_life = length.abs()
  if not (half_life.is_finite() and half_life > 0.0) { return }
  readings = drawn.filter(((value, time)) => value.is_finite() and time.is_finite())
  check_fading(fade(half_life, readings), half_life, readings)
}

test "every kind of value matches the textbook at every kind of time" {
  history = History {
    scatter: Scatter { x: each(Shape.all), y: :constant, length: 12, seed: 1, shares_seed: false },
    timing: each(Timing.steady, :bursts, :late, :far_apart, :silences, :timestamps),
    pace: :ordinary,
    seed: 2,
  }

  readings = history.readings()
  check_fading(fade(history.half_life(), readings), history.half_life(), readings)
}

test "every kind of half-life matches the textbook, on times of any size" {
  history = History {
    scatter: Scatter { x: :skewed, y: :constant, length: 12, seed: 3, shares_seed: false },
    timing: :any_times(each(Shape.all)),
    pace: each(HalfLife.all),
    seed: 4,
  }

  readings = history.readings()
  check_fading(fade(history.half_life(), readings), history.half_life(), readings)
}

test "an age can be small when the gap between two times overflows" {
  most = F64.max_value()
  summary = fade(most, [(5.0, -most), (0.0, most)])
  expect summary.total_weight() == 1.25 and summary.mean() == 1.0
}

test "a wild reading is accurate at each stage of its fading, and leaves the rest accurate" {
  set_time_limit(120s)
  wild = each(F64.max_value(), -1e30)
  (low, high) = each((19.0, 21.0), (0.1, 0.1), (1e-300, 3e-300), (1e15 + 4.0, 1e15 + 7.0))
  var readings: List<Reading> = [(wild, 0.0)]
  for step in 1..=110 {
    readings.push((if step % 3 == 0 { low } else { high }, 59.3 * F64(step)))
    if step is 1 | 8 | 20 | 40 | 70 | 110 { check_fading(fade(1.0, readings), 1.0, readings) }
  }
}

test "longer streams match the textbook" {
  values = stream(each(Shape.all), 2000, 1)
  half_life = each(30.0, 1e7)
  readings = List.filled_by(2000, i => (values[i], 1.8e9 + 0.7 * F64(i)))
  check_fading(fade(half_life, readings), half_life, readings)
}
