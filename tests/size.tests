// A summary never grows, in memory or when it's written.

import bytes
import json
import runstats { FadingPairSummary, PairSummary }
import ./helpers/merges { doubled }
import ./helpers/streams { History, Scatter }
import ./helpers/summaries { fade_pairs, summarize_points }

// A Plain type owns no memory and points to none, so all of its values are the same size.
fn has_fixed_size<T: Plain>(_value: T) -> Bool { true }

// These stop compiling if a summary gains a list, a map, a text or a box.
expect has_fixed_size(PairSummary())
expect has_fixed_size(PairSummary().x)
expect has_fixed_size(FadingPairSummary(1.0))
expect has_fixed_size(FadingPairSummary(1.0).x)

test "a written summary is short, however many measurements it stands for" (scatter: Scatter) {
  var pairs = summarize_points(scatter.points())
  for _ in 0..57 {
    expect bytes.encode(pairs.x).size <= 110 and json.encode(pairs.x).size <= 330
    expect bytes.encode(pairs).size <= 250 and json.encode(pairs).size <= 750
    pairs = doubled(pairs)
  }
}

test "a written fading summary is short too" (history: History) {
  var pairs = fade_pairs(history.half_life(), history.pairs())
  for _ in 0..57 {
    expect bytes.encode(pairs.x).size <= 220 and json.encode(pairs.x).size <= 650
    expect bytes.encode(pairs).size <= 500 and json.encode(pairs).size <= 1400
    pairs = doubled(pairs)
  }
}
