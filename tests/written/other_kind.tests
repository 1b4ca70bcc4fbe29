import runstats { FadingPairSummary, FadingSummary, PairSummary, Summary }
import ../helpers/examples { falling_values, rising_pairs }
import ../helpers/formats { is_read_as }
import ../helpers/streams { Point }
import ../helpers/summaries { fade, fade_pairs, summarize_points }

test "a fading summary is never read as a plain one, nor the reverse" {
  size = each(0, 1, 3)
  fading = fade_pairs(10.0, rising_pairs[..size])
  plain = summarize_points(rising_pairs[..size].map(r => Point { x: r.x, y: r.y }))
  single = fade(10.0, falling_values[..size])
  expect not is_read_as<Summary>(fading) and not is_read_as<PairSummary>(fading)
  expect not is_read_as<Summary>(single) and not is_read_as<PairSummary>(single)
  expect not is_read_as<FadingSummary>(plain) and not is_read_as<FadingPairSummary>(plain)
  expect not is_read_as<FadingSummary>(plain.x) and not is_read_as<FadingPairSummary>(plain.x)
}
