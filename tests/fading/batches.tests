// Batches of records, and the functions that pick out their numbers and times.

import runstats { FadingSummary }
import ../helpers/examples { falling_values, rising_pairs }
import ../helpers/streams { History, Length }
import ../helpers/summaries { fade, fade_pairs }

data Missing {}

test "a batch gives what adding one at a time does" (history: History, cut: Length) {
  readings = history.readings()
  middle = min(cut, readings.size)
  var summary = FadingSummary.of(history.half_life(), readings[..middle], r => r.0, r => r.1)
  summary.add_all(readings[middle..], r => r.0, r => r.1)
  expect summary == fade(history.half_life(), readings)
}

test "a failure to pick a value or a time passes through, and changes nothing" {
  var summary = fade(10.0, falling_values)
  rows: List<F64?> = [30.0, none]
  expect summary.add_all(rows, row => row else fail Missing {}, _ => 30.0) fails Missing {}
  expect summary.add_all(rows, _ => 1.0, row => row else fail Missing {}) fails Missing {}
  expect summary == fade(10.0, falling_values)
}

test "a failure to pick any number of a pair passes through, and changes nothing" {
  var pairs = fade_pairs(10.0, rising_pairs)
  rows = [Map.of_pairs([(0, 1.0), (1, 1.0), (2, 30.0)]), Map.of_pairs([(0, 1.0)])]
  (x, y, time) = each((1, 0, 0), (0, 1, 0), (0, 0, 2))
  expect pairs.add_all(
    rows,
    row => row.get(x) else fail Missing {},
    row => row.get(y) else fail Missing {},
    row => row.get(time) else fail Missing {},
  ) fails Missing {}
  expect pairs == fade_pairs(10.0, rising_pairs)
}
