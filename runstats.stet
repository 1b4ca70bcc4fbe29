// Statistics of a stream, kept in a small summary that never grows.

pub module

must not panic

import ./src/pair_summary
import ./src/problems
import ./src/summary

pub type Count = summary.Count

pub type Summary = summary.Summary
pub type PairSummary = pair_summary.PairSummary
pub type Form = summary.Form
pub type Refusal = problems.Refusal
pub type NoAnswer = problems.NoAnswer
