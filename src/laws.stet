// This file is only here for its proofs. Each law is about several calls, and so is a function that
// makes them.

import ./pair_summary { PairSummary }
import ./summary { Form, Summary }

pub fn merge_both_ways(a: Summary, b: Summary) -> (Summary, Summary) {
  claim fails == (a.count + b.count > Int.max_value())
  claim if succeeds { identical(result.0, result.1) }

  var a_first = a, b_first = b
  a_first.merge(b)
  b_first.merge(a)
  (a_first, b_first)
}

pub fn merge_pairs_both_ways(a: PairSummary, b: PairSummary) -> (PairSummary, PairSummary) {
  claim fails == (a.count() + b.count() > Int.max_value())
  claim if succeeds { identical(result.0, result.1) }

  var a_first = a, b_first = b
  a_first.merge(b)
  b_first.merge(a)
  (a_first, b_first)
}
