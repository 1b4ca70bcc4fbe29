// The proof that a summary's sums stay finite. Values are small in the summary's unit, a change of
// unit only shrinks the sums, and each update or merge adds a limited amount to them.

part of summary

// Returns the largest F64 that has these bits as its exponent.
spec fn largest_with(exponent: Int) -> F64 {
  require 0 <= exponent < 2047

  F64.from_bits((u64(exponent) << 52) | 0x000f_ffff_ffff_ffff)
}

// In the summary's unit, every value in its range is between -2 and 2.
proof fn fits_unit(lowest: F64, highest: F64, value: F64) {
  require lowest.is_finite(), highest.is_finite(), lowest <= value <= highest

  spec magnitude = max(lowest.abs(), highest.abs())

  claim (value / unit_for(magnitude)).abs() <= 2.0

  magnitude_fits_unit(magnitude)
}

proof fn magnitude_fits_unit(magnitude: F64) {
  require magnitude >= 0.0, magnitude.is_finite()

  claim magnitude / unit_for(magnitude) <= 2.0

  exponent = Int((magnitude.bits() & 0x7ff0_0000_0000_0000) >> 52)
  prove identical(unit_for(magnitude), unit_for(largest_with(exponent)))
  largest_fits_unit(exponent)
  division_keeps_order(magnitude, largest_with(exponent), unit_for(magnitude))
}

proof fn largest_fits_unit(exponent: Int) {
  require 0 <= exponent < 2047

  claim largest_with(exponent) / unit_for(largest_with(exponent)) <= 2.0

  // There are few enough exponents to work out each one.
  prove every other in 0..2047 { largest_with(other) / unit_for(largest_with(other)) <= 2.0 }
}

proof fn division_keeps_order(a: F64, b: F64, unit: F64) {
  require a <= b, unit > 0.0, unit.is_finite()

  claim a / unit <= b / unit
}

internal proof fn ratio_is_a_fraction(unit: F64, larger: F64) {
  claim if 0.0 < unit <= larger and larger.is_finite() { 0.0 <= unit / larger <= 1.0 }
}

// A change of unit multiplies a sum by the ratio once for each power.
internal proof fn shrinks(sum: Wide, ratio: F64) {
  spec is_covered =
    0.0 <= ratio <= 1.0 and sum.head.abs() <= any_sum_limit and sum.tail.abs() <= any_sum_limit

  claim if is_covered {
    is_no_larger(sum.times(ratio), sum)
      and is_no_larger(sum.times(ratio).times(ratio), sum)
      and is_no_larger(sum.times(ratio).times(ratio).times(ratio), sum)
  }

  if is_covered {
    shrinks_once(sum.head, ratio)
    shrinks_once(sum.tail, ratio)  // The prover finds this one, but the reason is the same.
  }
}

proof fn shrinks_once(sum: F64, ratio: F64) {
  require 0.0 <= ratio <= 1.0, sum.abs() <= any_sum_limit

  claim (sum * ratio).abs() <= sum.abs()

  if sum > 0.0 {
    prove 0.0 <= sum * ratio <= sum
  } else if sum < 0.0 {
    prove sum <= sum * ratio <= 0.0
  }
}

proof fn limits_grow(count: Count) {
  claim if count < proved_count {
    F64(count) * 5e-14 <= F64(count + 1) * 5e-14
      and squares_limit * (F64(count) - 0.5) <= squares_limit * (F64(count + 1) - 0.5)
      and signed_sum_limit * (F64(count) - 0.5) <= signed_sum_limit * (F64(count + 1) - 0.5)
  }
}

spec fn moves_in_bounds(center: Wide, shift: F64, count: Count) -> Bool {
  is_bounded_mean(center.plus(shift), count) and is_bounded_carry(center.left_out_of_plus(shift))
}

// This and the next lemma repeat the formulas of `update` and `combine`, and have to follow them.
// Here the count already includes the new value.
proof fn update_stays_bounded(
  center: Wide,
  carry: F64,
  squares: Wide,
  cubes: Wide,
  count: Count,
  value: F64,
) {
  require count >= 1, value.abs() <= 2.0
  require if count == 1 {
    center == Wide {} and carry == 0.0 and squares == Wide {} and cubes == Wide {}
  }

  require if 2 <= count <= proved_count {
    is_bounded_mean(center, count - 1)
      and is_bounded_carry(carry)
      and is_bounded_sum(squares, squares_limit, count - 1)
      and is_bounded_sum(cubes, signed_sum_limit, count - 1)
  }

  spec gap = Wide { head: value }.minus(center)
  spec step = gap / F64(count)
  spec growth = between_groups(gap * gap, count - 1, 1)
  spec cubes_growth = growth * step * F64(count - 2) - 3.0 * step * squares.head

  claim if count <= proved_count { gap.abs() <= gap_limit }
  claim if count <= proved_count { moves_in_bounds(center, step + carry, count) }
  claim if count <= proved_count {
    is_bounded_sum(squares.grown_by(growth), squares_limit, count)
  }

  claim if count <= proved_count {
    is_bounded_sum(cubes.plus(cubes_growth), signed_sum_limit, count)
  }

  if count == 1 {
    prove growth == 0.0
  } else if count <= proved_count {
    prove gap.abs() <= gap_limit and step.abs() <= step_limit and growth.abs() <= growth_limit
    prove cubes_growth.abs() <= cubes_term_limit
    means_join(center, carry, Wide { head: value }, count - 1, 1)
    squares_add(squares, Wide {}, growth, count - 1, 1)
    signed_sums_add(cubes, Wide {}, cubes_growth, count - 1, 1)
  }
}

proof fn combine_stays_bounded(a: Summary, b: Summary) {
  require a.count >= b.count >= 1, a.count <= Int.max_value() - b.count

  spec count = a.count + b.count
  spec gap = b.center.minus(a.center)
  spec step = gap / F64(count)
  spec growth = between_groups(gap * gap, a.count, b.count)
  spec imbalance = F64(a.count) * b.squares.head - F64(b.count) * a.squares.head
  spec cubes_growth = growth * step * F64(a.count - b.count) + 3.0 * step * imbalance

  claim if count <= proved_count {
    moves_in_bounds(a.center, step * F64(b.count) + a.carry, count)
  }

  claim if count <= proved_count {
    is_bounded_sum(a.squares.grown_by(b.squares.head + growth), squares_limit, count)
  }

  claim if count <= proved_count {
    is_bounded_sum(a.cubes.plus(b.cubes.head + cubes_growth), signed_sum_limit, count)
  }

  if count <= proved_count {
    prove gap.abs() <= gap_limit and step.abs() <= step_limit and growth.abs() <= growth_limit
    prove (3.0 * step * imbalance).abs() <= cubes_term_limit
    prove (growth * step * F64(a.count - b.count)).abs() <= lopsidedness_limit
    means_join(a.center, a.carry, b.center, a.count, b.count)
    squares_add(a.squares, b.squares, growth, a.count, b.count)
    signed_sums_add(a.cubes, b.cubes, cubes_growth, a.count, b.count)
  }
}

proof fn means_are_close(a: Wide, b: Wide, a_count: Count, b_count: Count) {
  claim if a_count + b_count <= proved_count
      and is_bounded_mean(a, a_count)
      and is_bounded_mean(b, b_count) {
    b.minus(a).abs() <= gap_limit
  }
}

// In these three, the first claim has the form that a merge uses, and the second an update.
proof fn means_join(a: Wide, carry: F64, b: Wide, a_count: Count, b_count: Count) {
  require a_count >= b_count >= 1, a_count + b_count <= proved_count
  require is_bounded_mean(a, a_count), is_bounded_carry(carry), is_bounded_mean(b, b_count)

  spec count = a_count + b_count

  claim moves_in_bounds(a, b.minus(a) / F64(count) * F64(b_count) + carry, count)
  claim if b_count == 1 { moves_in_bounds(a, b.minus(a) / F64(count) + carry, count) }
}

proof fn squares_add(a: Wide, b: Wide, gain: F64, a_count: Count, b_count: Count) {
  require a_count >= 1, b_count >= 1, a_count + b_count <= proved_count
  require b.head >= 0.0, 0.0 <= gain <= growth_limit
  require is_bounded_sum(a, squares_limit, a_count), is_bounded_sum(b, squares_limit, b_count)

  claim is_bounded_sum(a.grown_by(b.head + gain), squares_limit, a_count + b_count)
  claim is_bounded_sum(a.grown_by(gain), squares_limit, a_count + b_count)
}

internal proof fn signed_sums_add(a: Wide, b: Wide, gain: F64, a_count: Count, b_count: Count) {
  require a_count >= 1,
    b_count >= 1,
    a_count + b_count <= proved_count,
    gain.abs() <= signed_gain_limit
  require is_bounded_sum(a, signed_sum_limit, a_count), is_bounded_sum(b, signed_sum_limit, b_count)

  claim is_bounded_sum(a.plus(b.head + gain), signed_sum_limit, a_count + b_count)
  claim is_bounded_sum(a.plus(gain), signed_sum_limit, a_count + b_count)
}

// With a unit of up to 1e140, a variance is at most all_squares_limit * 1e280, which just fits.
proof fn scales_back(in_units: F64, unit: F64) {
  require unit > 0.0

  claim if 0.0 <= in_units <= all_squares_limit and unit <= 1e140 {
    (in_units * unit).is_finite() and (in_units * unit * unit).is_finite()
  }

  if 0.0 <= in_units <= all_squares_limit and unit <= 1e140 {
    product_keeps_order(unit, 1e140, all_squares_limit)
    product_keeps_order(in_units * unit, all_squares_limit * 1e140, unit)
    product_keeps_order(unit, 1e140, all_squares_limit * 1e140)
  }
}

proof fn product_keeps_order(a: F64, b: F64, factor: F64) {
  require a <= b, factor > 0.0, factor.is_finite()

  claim a * factor <= b * factor
}
