// Statistics of a stream, kept in a small summary that never grows. A `Summary` has the mean,
// variance and skewness of single measurements, and a `PairSummary` has the covariance and
// least-squares line of pairs. In a `FadingSummary` or a `FadingPairSummary`, old measurements
// count for less, so that recent drift shows. Summaries that were made separately can be merged.

pub module

must not panic

import ./src/count
import ./src/fading_pair_summary
import ./src/fading_summary
import ./src/pair_summary
import ./src/problems
import ./src/summary

pub type Count = count.Count
pub type Summary = summary.Summary
pub type PairSummary = pair_summary.PairSummary
pub type FadingSummary = fading_summary.FadingSummary
pub type FadingPairSummary = fading_pair_summary.FadingPairSummary
pub type Form = summary.Form
pub type Refusal = problems.Refusal
pub type HalfLifeRefusal = problems.HalfLifeRefusal
pub type NoAnswer = problems.NoAnswer
