// This file is only here for its proofs. Each law is about several calls, and so is a function that
// makes them.

import ./pair_summary { PairSummary }
import ./problems { NoAnswer, Refusal }
import ./summary { Form, Summary }

pub fn merge_both_ways(a: Summary, b: Summary) -> (Summary, Summary) {
  claim fails == (a.count + b.count > Int.max_value())
  claim if succeeds { identical(result.0, result.1) }

  var a_first = a, b_first = b
  a_first.merge(b)
  b_first.merge(a)
  (a_first, b_first)
}

pub fn merge_pairs_both_ways(a: PairSummary, b: PairSummary) -> (PairSummary, PairSummary) {
  claim fails == (a.count() + b.count() > Int.max_value())
  claim if succeeds { identical(result.0, result.1) }

  var a_first = a, b_first = b
  a_first.merge(b)
  b_first.merge(a)
  (a_first, b_first)
}

// A batch is refused exactly when it has to be, names its first bad record, and takes no memory.
pub fn add_batch(edit summary: Summary, values: [F64]) {
  spec first_bad = values.find_where(value => not value.is_finite())

  claim fails == (first_bad is not none or old summary.count + values.size > Int.max_value())
  claim if old summary.count + values.size <= Int.max_value() and first_bad is some(index) {
    fails :not_finite_at(named) and named == index
  }

  claim never allocates

  summary.add_all(values, value => value)
}

pub fn add_pair_batch(edit pairs: PairSummary, points: [(F64, F64)]) {
  spec first_bad = points.find_where(point => not point.0.is_finite() or not point.1.is_finite())

  claim fails == (first_bad is not none or old pairs.count() + points.size > Int.max_value())
  claim if old pairs.count() + points.size <= Int.max_value() and first_bad is some(index) {
    fails :not_finite_at(named) and named == index
  }

  claim never allocates

  pairs.add_all(points, point => point.0, point => point.1)
}

pub fn skewness_of(values: [F64], form: Form) -> F64 {
  claim (fails Refusal) == values.any(value => not value.is_finite())
  claim if not (fails Refusal) and values.size >= (if form == :sample { 3 } else { 2 }) {
    (fails NoAnswer.no_spread) == values.all(value => value == values[0])
  }

  var summary = Summary()
  for index, value in values {
    invariant summary.count == index
    invariant summary.spans(values[..index])

    summary.add(value)
  }

  summary.skewness(form)
}

pub fn line_through(points: [(F64, F64)], wants_slope: Bool) -> F64 {
  claim (fails Refusal) == points.any(point => not point.0.is_finite() or not point.1.is_finite())
  claim if not (fails Refusal) and points.size >= 2 {
    (fails NoAnswer.no_spread) == points.all(point => point.0 == points[0].0)
  }

  var pairs = PairSummary()
  for index, point in points {
    invariant pairs.count() == index
    invariant points[..index].all(seen => seen.0.is_finite() and seen.1.is_finite())
    invariant pairs.x.spans(points[..index].map(seen => seen.0))

    pairs.add(point.0, point.1)
  }

  if wants_slope { pairs.slope() } else { pairs.intercept() }
}

// Returns why the slope is undefined, if it is, and the same for the height. They always agree.
pub fn why_undefined(pairs: PairSummary, x: F64) -> (NoAnswer?, NoAnswer?) {
  require x.is_finite()

  claim succeeds and result.0 == result.1

  var for_slope: NoAnswer? = none, for_height: NoAnswer? = none
  _ = pairs.slope() catch reason {
    if reason != :too_large { for_slope = reason }
  }

  _ = pairs.height_at(x) catch NoAnswer(reason) {
    if reason != :too_large { for_height = reason }
  }

  (for_slope, for_height)
}

// `add`, `add_all` and `merge` each claim that the new range is that of the old ends and whatever
// came in. So after any mix of them, the range is that of all the measurements.
pub proof fn ends_stand_for_values(part: Summary, values: [F64], whole: Summary, others: [F64]) {
  require part.count == values.size, part.spans(values)

  claim whole.spans(part.ends() + others) == whole.spans(values + others)
  claim whole.spans(others + part.ends()) == whole.spans(others + values)
}

// Each shop summarizes its own batch, and the summaries are merged.
pub fn skewness_across(shops: [List<F64>], form: Form) -> F64 {
  spec values = shops.flat_map(shop => shop)

  claim if values.size <= Int.max_value() {
    (fails Refusal) == values.any(value => not value.is_finite())
  }

  claim if not (fails Refusal) and values.size >= (if form == :sample { 3 } else { 2 }) {
    (fails NoAnswer.no_spread) == values.all(value => value == values[0])
  }

  var total = Summary()
  for index, shop in shops {
    invariant total.count == shops[..index].flat_map(seen => seen).size
    invariant total.spans(shops[..index].flat_map(seen => seen))

    total.merge(Summary.of(shop, value => value))
  }

  total.skewness(form)
}

pub fn line_across(shops: [List<(F64, F64)>], wants_slope: Bool) -> F64 {
  spec xs = shops.flat_map(shop => shop.map(point => point.0))

  claim if not (fails Refusal) and xs.size >= 2 {
    (fails NoAnswer.no_spread) == xs.all(x => x == xs[0])
  }

  var total = PairSummary()
  for index, shop in shops {
    invariant total.count() == shops[..index].flat_map(seen => seen.map(point => point.0)).size
    invariant total.x.spans(shops[..index].flat_map(seen => seen.map(point => point.0)))

    total.merge(PairSummary.of(shop, point => point.0, point => point.1))
  }

  if wants_slope { total.slope() } else { total.intercept() }
}
