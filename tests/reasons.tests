// The reasons for a refusal, or for having no answer. Their words have to be true.

import runstats { FadingPairSummary, HalfLifeRefusal, NoAnswer, Refusal }
import ./helpers/streams { zip }
import ./helpers/summaries { summarize_points }

const no_spread = "undefined, as the measurements (for a line, the x values) are all equal, "
  + "or in a fading summary the recent ones are"

const too_large = "too large for an F64, or lost in rounding"

expect "{NoAnswer.too_large}" == too_large
expect "{NoAnswer.too_few}" == "undefined, as there are too few measurements"
expect "{Refusal.not_finite}" == "the measurement isn't a finite number"
expect "{Refusal.not_finite_at(2)}" == "the record at index 2 has a measurement that isn't finite"
expect "{Refusal.too_many}" == "a summary can't count more than 9223372036854775807 measurements"

expect "{HalfLifeRefusal.invalid_half_life}" == "a half-life must be finite and above zero"

expect "{HalfLifeRefusal.different_half_lives}"
  == "summaries with different half-lives can't be merged"

test "a line is lost after a long silence, and the reason says why" {
  points = zip([0.0, 1.0, 600.0], [1.0, 2.0, 5.0])
  pairs = FadingPairSummary.of(1.0, points, p => p.x, p => p.y, p => p.x)
  expect ("{pairs.slope()}" catch reason { "{reason}" }) == no_spread
}

test "a plain summary with no spread gives the same words as a fading one" {
  pairs = summarize_points(zip([3.0, 3.0], [1.0, 5.0]))
  expect ("{pairs.slope()}" catch reason { "{reason}" }) == no_spread
}

test "a covariance of 0 is given, or said to be lost in rounding" {
  xs = [1e200, 1e200, 2e200, 2e200, 4e200, 4e200]
  pairs = summarize_points(zip(xs, [1e200, 3e200, 1e200, 3e200, 1e200, 3e200]))
  answer = "{pairs.covariance(:population).abs()}" catch reason { "{reason}" }
  expect answer == "0" or answer == too_large
}

// A program that only uses plain summaries may have a match like this, so Refusal can't gain a
// case.
fn is_bad_number(reason: Refusal) -> Bool {
  match reason {
    :not_finite | :not_finite_at(_) => true
    :too_many => false
  }
}

expect is_bad_number(:not_finite)
