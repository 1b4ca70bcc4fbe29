// How a summary takes in a measurement or another summary, and works in its unit.

part of summary

// This is Welford's update, with Terriberry's term for the cubes. It returns how far the value is
// from the old mean, in the new unit. Without `inline`, adding a pair takes half as long again.
internal inline fn Summary.update(edit self, value: F64) -> F64 {
  require @count < Int.max_value(), value.is_finite()

  claim if @count <= proved_count { result.abs() <= gap_limit }
  claim @unit() >= (old self).unit()

  proof limits_grow(@count)
  @count += 1
  if @count == 1 {
    @lowest = value
    @highest = value
  }

  @widen(value, value)
  proof fits_unit(@lowest, @highest, value)
  gap = Wide { head: value / @unit() }.minus(@center)
  step = gap / F64(@count)
  growth = between_groups(gap * gap, @count - 1, 1)
  proof update_stays_bounded(@center, @carry, @squares, @cubes, @count, value / @unit())
  @cubes = @cubes.plus(growth * step * F64(@count - 2) - 3.0 * step * @squares.head)
  @squares = @squares.grown_by(growth)
  shift = step + @carry
  @carry = @center.left_out_of_plus(shift)
  @center = @center.plus(shift)
  gap
}

// A merge starts from the summary with more measurements, whose mean has less far to move. The
// other fields break a tie, so that it rounds the same way whichever is merged into the other.
internal fn Summary.order(self) -> (Int, u64, u64, (u64, u64), (u64, u64), (u64, u64), u64) {
  (
    @count,
    @lowest.bits(),
    @highest.bits(),
    @center.bits(),
    @squares.bits(),
    @cubes.bits(),
    @carry.bits(),
  )
}

// This is Chan, Golub and LeVeque's pairwise update, with Terriberry's term for the cubes. The
// smaller summary loses its carry and the tails of its sums, but that's only once each time that
// its count doubles.
internal fn combine(larger: Summary, smaller: Summary) -> Summary {
  require larger.count >= smaller.count >= 1, larger.count <= Int.max_value() - smaller.count

  claim result.unit() >= larger.unit() and result.unit() >= smaller.unit()

  a = larger.widened_for(smaller)
  b = smaller.widened_for(larger)
  count = a.count + b.count
  gap = b.center.minus(a.center)
  step = gap / F64(count)
  growth = between_groups(gap * gap, a.count, b.count)
  imbalance = F64(a.count) * b.squares.head - F64(b.count) * a.squares.head
  cubes_growth = growth * step * F64(a.count - b.count) + 3.0 * step * imbalance
  shift = step * F64(b.count) + a.carry
  proof combine_stays_bounded(a, b)
  Summary {
    ..a,
    count,
    center: a.center.plus(shift),
    carry: a.center.left_out_of_plus(shift),
    squares: a.squares.grown_by(b.squares.head + growth),
    cubes: a.cubes.plus(b.cubes.head + cubes_growth),
  }
}

// Returns what a sum of squares or products gains when two groups are joined, from the square or
// product of the gaps between their means.
internal fn between_groups(gaps: F64, a: Count, b: Count) -> F64 {
  claim if result < 0.0 { gaps < 0.0 }
  claim if gaps.abs() <= gaps_product_limit and a <= proved_count and 1 <= b <= proved_count {
    result.abs() <= growth_limit
  }

  gaps * (F64(a) * F64(b)) / (F64(a) + F64(b))
}

// Returns this summary in the unit that it will share with `other`.
fn Summary.widened_for(take self, other: Summary) -> Summary {
  require @count > 0

  var widened = self
  widened.widen(other.lowest, other.highest)
  widened
}

// Stretches the range to cover `lowest` and `highest`, and converts to the unit for that range.
fn Summary.widen(edit self, lowest: F64, highest: F64) {
  require @count > 0, lowest.is_finite(), highest.is_finite()

  claim if @count <= proved_count {
    is_no_larger(@center, old @center)
      and is_no_larger(@squares, old @squares)
      and is_no_larger(@cubes, old @cubes)
      and @carry.abs() <= (old @carry).abs()
  }

  if @lowest <= lowest and highest <= @highest { return }

  old_unit = @unit()
  @lowest = min(@lowest, lowest)
  @highest = max(@highest, highest)
  ratio = old_unit / @unit()
  prove old_unit <= @unit()
  prove 0.0 <= ratio <= 1.0
  proof shrinks(@center, ratio)
  proof shrinks(@squares, ratio)
  proof shrinks(@cubes, ratio)
  @center = @center.times(ratio)
  @carry *= ratio
  @squares = @squares.times(ratio).times(ratio)
  @cubes = @cubes.times(ratio).times(ratio).times(ratio)
}

internal fn Summary.unit(self) -> F64 { unit_for(max(@lowest.abs(), @highest.abs())) }

// Rounds down to a power of two, by dropping the fraction.
fn unit_for(magnitude: F64) -> F64 {
  max(F64.from_bits(magnitude.bits() & 0x7ff0_0000_0000_0000), F64.smallest_normal())
}

// Returns the power of two that the unit is.
internal fn Summary.unit_exponent(self) -> Int { @unit().frexp().1 - 1 }

// Returns how far the other's mean is above this one, in a unit that's at least as large as theirs.
internal fn Summary.gap_to(self, other: Summary, unit: F64) -> F64 {
  require @count >= 1, other.count >= 1

  claim if @count + other.count <= proved_count
      and unit.is_finite()
      and unit >= @unit()
      and unit >= other.unit() {
    result.abs() <= gap_limit
  }

  proof means_are_close(@center_in(unit), other.center_in(unit), @count, other.count)
  other.center_in(unit).minus(@center_in(unit))
}

// Returns the mean with all of its digits, and not in the summary's unit.
internal fn Summary.vast_mean(self) -> Vast {
  Vast(@center.head).plus(Vast(@center.tail)).times(Vast(@unit()))
}

// Returns how far a finite value is above the mean, which may not fit in an F64 in any one unit.
// The head goes first, since it subtracts exactly when the value is close.
internal fn Summary.deviation_of(self, value: F64) -> Vast {
  unit = Vast(@unit())
  Vast(value).minus(Vast(@center.head).times(unit)).minus(Vast(@center.tail).times(unit))
}

// Returns the mean in a unit that's at least as large as the summary's own.
fn Summary.center_in(self, unit: F64) -> Wide {
  claim if unit >= @unit() and unit.is_finite() and 1 <= @count <= proved_count {
    is_bounded_mean(result, @count)
  }

  proof ratio_is_a_fraction(@unit(), unit)
  proof shrinks(@center, @unit() / unit)
  @center.times(@unit() / unit)
}
