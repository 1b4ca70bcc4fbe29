// This file is only here for its proofs. Each law is about several calls, and so is a function that
// makes them.

import ./pair_summary { PairSummary }
import ./problems { NoAnswer, Refusal }
import ./summary { Form, Summary }

pub fn merge_both_ways(a: Summary, b: Summary) -> (Summary, Summary) {
  claim fails == (a.count + b.count > Int.max_value())
  claim if succeeds { identical(result.0, result.1) }

  var a_first = a, b_first = b
  a_first.merge(b)
  b_first.merge(a)
  (a_first, b_first)
}

pub fn merge_pairs_both_ways(a: PairSummary, b: PairSummary) -> (PairSummary, PairSummary) {
  claim fails == (a.count() + b.count() > Int.max_value())
  claim if succeeds { identical(result.0, result.1) }

  var a_first = a, b_first = b
  a_first.merge(b)
  b_first.merge(a)
  (a_first, b_first)
}

pub fn skewness_of(values: [F64], form: Form) -> F64 {
  claim (fails Refusal) == values.any(value => not value.is_finite())
  claim if not (fails Refusal) and values.size >= 3 {
    (fails NoAnswer.no_spread) == values.all(value => value == values[0])
  }

  var summary = Summary()
  for index, value in values {
    invariant summary.count == index
    invariant summary.spans(values[..index])

    summary.add(value)
  }

  summary.skewness(form)
}

pub fn line_through(points: [(F64, F64)], wants_slope: Bool) -> F64 {
  claim (fails Refusal) == points.any(point => not point.0.is_finite() or not point.1.is_finite())
  claim if not (fails Refusal) and points.size >= 2 {
    (fails NoAnswer.no_spread) == points.all(point => point.0 == points[0].0)
  }

  var pairs = PairSummary()
  for index, point in points {
    invariant pairs.count() == index
    invariant points[..index].all(seen => seen.0.is_finite() and seen.1.is_finite())
    invariant pairs.x.spans(points[..index].map(seen => seen.0))

    pairs.add(point.0, point.1)
  }

  if wants_slope { pairs.slope() } else { pairs.intercept() }
}
