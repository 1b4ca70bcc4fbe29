// Builds each kind of summary from a stream.

import runstats { FadingPairSummary, FadingSummary, PairSummary, Summary }
import ./streams { Point, Timed }

pub fn summarize(values: [F64]) -> Summary {
  var summary = Summary()
  for value in values { summary.add(value) }
  summary
}

pub fn summarize_points(points: [Point]) -> PairSummary {
  PairSummary.of(points, point => point.x, point => point.y)
}

// Each reading is a value and its time.
pub fn fade(half_life: F64, readings: [(F64, F64)]) -> FadingSummary {
  var summary = FadingSummary(half_life)
  for (value, time) in readings { summary.add(value, time) }
  summary
}

pub fn fade_x(half_life: F64, readings: [Timed]) -> FadingSummary {
  var summary = FadingSummary(half_life)
  for reading in readings { summary.add(reading.x, reading.time) }
  summary
}

pub fn fade_pairs(half_life: F64, readings: [Timed]) -> FadingPairSummary {
  FadingPairSummary.of(half_life, readings, r => r.x, r => r.y, r => r.time)
}
