// Builds each kind of summary from a stream.

import runstats { FadingPairSummary, FadingSummary, PairSummary, Summary }
import ./streams { Point, Reading, Timed }

pub fn summarize(values: [F64]) -> Summary {
  var summary = Summary()
  for value in values { summary.add(value) }
  summary
}

pub fn summarize_points(points: [Point]) -> PairSummary {
  PairSummary.of(points, point => point.x, point => point.y)
}

pub fn fade(half_life: F64, readings: [Reading]) -> FadingSummary {
  var summary = FadingSummary(half_life)
  for (value, time) in readings { summary.add(value, time) }
  summary
}

pub fn fade_pairs(half_life: F64, readings: [Timed]) -> FadingPairSummary {
  FadingPairSummary.of(half_life, readings, r => r.x, r => r.y, r => r.time)
}
