// The proofs that a batch keeps the range of each half, and that the sum of products stays finite.

part of pair_summary

// If a half spanned its old ends and a batch's values before `index`, then it spans one more once
// that has been added. This keeps the prover from looking inside `add`, which takes much longer.
proof fn spans_one_more<T: Any>(
  before: Summary,
  after: Summary,
  ends: [F64],
  records: [T],
  index: Int,
  pick: fn(T) -> F64,
) {
  require 0 <= index < records.size, (before.count == 0) == (ends.size + index == 0)
  require before.spans(ends + records[..index].map(pick)),
    after.spans(before.ends() + [pick(records[index])])

  claim after.spans(ends + records[..index + 1].map(pick))

  prove identical(
    records[..index + 1].map(pick),
    records[..index].map(pick) + [pick(records[index])],
  )
}

// Joining two groups keeps the sum of products bounded. In an update, the first may be empty.
proof fn products_add(a: Wide, b: Wide, x_gap: F64, y_gap: F64, a_count: Count, b_count: Count) {
  spec growth = between_groups(x_gap * y_gap, a_count, b_count)
  spec is_covered = b_count >= 1
    and a_count + b_count <= proved_count
    and x_gap.abs() <= gap_limit
    and y_gap.abs() <= gap_limit
    and (if a_count == 0 { a == Wide {} } else { is_bounded_sum(a, signed_sum_limit, a_count) })
    and is_bounded_sum(b, signed_sum_limit, b_count)

  claim if is_covered {
    is_bounded_sum(a.plus(growth), signed_sum_limit, a_count + b_count)
  }

  claim if is_covered and a_count >= 1 {
    is_bounded_sum(a.plus(b.head + growth), signed_sum_limit, a_count + b_count)
  }

  if is_covered and a_count >= 1 { signed_sums_add(a, b, growth, a_count, b_count) }
}
