// The summary of a stream of single measurements.
//
// It works in a unit of its own, a power of two that follows the largest measurement so far. In
// that unit every measurement is between -2 and 2, so a square or a cube can't overflow, and only
// underflows if it's too small to matter. Changing the unit by a power of two loses no digits.

part summary_lemmas

import bytes { Bytes }
import json { Json }
import ./count { Count }
import ./problems { NoAnswer, Refusal, in_range }
import ./vast { Vast }
import ./wide { Wide }

// The proofs that no sum overflows allow for the worst rounding at every step, so they stop at this
// count. The code has no such limit.
internal const proved_count = 10_000_000_000_000

// Whether the measurements are all that there are, or a sample that stands for a larger population.
pub type Form = population | sample

// Returns what a sum of squares or products is divided by.
internal fn Form.divisor(self, count: Count) -> F64 fails NoAnswer {
  degrees_of_freedom = match self {
    :population => count
    :sample => count - 1
  }

  if degrees_of_freedom < 1 { fail :too_few }
  F64(degrees_of_freedom)
}

pub type Summary {
  pub readonly count: Count = 0,
  lowest: F64 = 0.0,
  highest: F64 = 0.0,

  // The rest are in the summary's unit.
  internal readonly center: Wide = Wide {},   // The mean.
  internal readonly squares: Wide = Wide {},  // The sum of the squared deviations from it.
  cubes: Wide = Wide {},                      // The sum of the cubed ones.

  // What the mean's last move left out, which goes into its next one. It's too small to matter to
  // any answer. But if the values differ only in their last digits, it would add up if dropped.
  carry: F64 = 0.0,
}
  claim if @count == 0 { identical(self, Summary {}) }
  claim not (@squares.head < 0.0)
  claim @lowest.is_finite() and @highest.is_finite() and @lowest <= @highest

  // No sum is a NaN or an infinity. The limits are loose, but each step can be proved to keep them.
  claim if 1 <= @count <= proved_count {
    is_bounded_mean(@center, @count)
      and is_bounded_carry(@carry)
      and is_bounded_sum(@squares, squares_limit, @count)
      and is_bounded_sum(@cubes, cubes_limit, @count)
  }

// Returns the summary of no measurements.
pub fn Summary.new() -> Summary { Summary {} }

// Returns the summary of the number that `pick` finds in each record.
pub fn Summary.of<T: Any, E>(records: [T], pick: fn(T) -> F64 fails E) -> Summary
    fails Refusal | E {
  var summary = Summary()
  summary.add_all(records, pick)
  summary
}

// Takes in one measurement, in constant time.
pub fn Summary.add(edit self, value: F64) fails Refusal {
  claim fails == (not value.is_finite() or old @count == Int.max_value())
  claim if fails {
    if value.is_finite() { fails :too_many } else { fails :not_finite }
  }

  claim if succeeds { @count == old @count + 1 } else { identical(self, old self) }
  claim if succeeds { @spans((old self).ends() + [value]) }
  claim never allocates

  if @refusal(value) is some(reason) { fail reason }
  _ = @update(value)
}

// Takes in the number that `pick` finds in each record. If one is refused, or `pick` fails, none of
// the batch is taken in.
pub fn Summary.add_all<T: Any, E>(edit self, records: [T], pick: fn(T) -> F64 fails E)
    fails Refusal | E {
  claim if succeeds { @count == old @count + records.size } else { identical(self, old self) }
  claim if succeeds {
    @spans((old self).ends() + records.map(record => pick(record)))
  }

  var draft = self
  for index, record in records {
    invariant draft.spans(@ends() + records[..index].map(seen => pick(seen)))

    value = pick(record)
    draft.add(value) catch reason { fail reason.at(index) }
  }

  self = draft
}

// Takes in all that another summary stands for, in constant time.
pub fn Summary.merge(edit self, other: Summary) fails Refusal {
  claim fails == (old @count + other.count > Int.max_value())
  claim if fails { fails :too_many }
  claim if succeeds { @count == old @count + other.count } else { identical(self, old self) }
  claim if succeeds { @spans((old self).ends() + other.ends()) }
  claim if other.count == 0 { identical(self, old self) }
  claim if old @count == 0 { identical(self, other) }
  claim never allocates

  if other.count > Int.max_value() - @count { fail :too_many }
  if other.count == 0 { return }

  self = if @count == 0 {
    other
  } else if @order() >= other.order() {
    combine(self, other)
  } else {
    combine(other, self)
  }
}

pub fn Summary.mean(self) -> F64 fails NoAnswer {
  claim (fails :too_few) == (@count == 0)
  claim never (fails :no_spread)
  claim if 1 <= @count <= proved_count { succeeds }
  claim if succeeds { result.is_finite() and @lowest <= result <= @highest }

  if @count == 0 { fail :too_few }

  // An end of the range may be too small to tell from 0 in the summary's unit.
  in_range((@center.head * @unit()).clamp(@lowest, @highest))
}

// Divides by n for a population, and by n - 1 for a sample, which needs two measurements.
pub fn Summary.variance(self, form: Form) -> F64 fails NoAnswer {
  claim (fails :too_few) == (@count == 0 or (@count == 1 and form == :sample))
  claim never (fails :no_spread)
  claim if fails :too_large {
    @count > proved_count or @lowest < -1e140 or @highest > 1e140
  }

  claim if succeeds { result >= 0.0 and result.is_finite() }

  // The unit is applied twice, since its square may be out of range when the answer isn't.
  in_units = @squares.head / form.divisor(@count)
  proof scales_back(in_units, @unit())
  in_range(in_units * @unit() * @unit())
}

// The square root of the variance. It's accurate even if the variance is out of an F64's range.
pub fn Summary.standard_deviation(self, form: Form) -> F64 fails NoAnswer {
  claim (fails :too_few) == (@count == 0 or (@count == 1 and form == :sample))
  claim never (fails :no_spread)
  claim if fails :too_large {
    @count > proved_count or @lowest < -1e140 or @highest > 1e140
  }

  claim if succeeds { result >= 0.0 and result.is_finite() }

  in_units = (@squares.head / form.divisor(@count)).sqrt()
  proof scales_back(in_units, @unit())
  in_range(in_units * @unit())
}

// Is positive if the longer tail is on the high side. The population form is the Fisher-Pearson
// coefficient g1, and needs two measurements. The sample form is the adjusted G1, and needs three.
pub fn Summary.skewness(self, form: Form) -> F64 fails NoAnswer {
  claim (fails :too_few) == (@count < 2 or (@count == 2 and form == :sample))
  claim (fails :no_spread) == (not (fails :too_few) and @lowest == @highest)
  claim if succeeds { result.is_finite() }

  if @count < (if form == :sample { 3 } else { 2 }) { fail :too_few }
  if not @has_spread() { fail :no_spread }

  n = F64(@count)
  skewness = @cubes.head / @squares.head * (n / @squares.head).sqrt()
  in_range(match form {
    :population => skewness
    :sample => skewness * (n * (n - 1.0)).sqrt() / (n - 2.0)
  })
}

// The range is never rounded, so this tells equal measurements from close ones with no tolerance.
internal fn Summary.has_spread(self) -> Bool { @lowest < @highest }

internal fn Summary.refusal(self, value: F64) -> Refusal? {
  if not value.is_finite() { return :not_finite }
  if @count == Int.max_value() { return :too_many }
  none
}

// This is Welford's update, with Terriberry's term for the cubes. It returns how far the value is
// from the old mean, in the new unit. Without `inline`, adding a pair takes half as long again.
internal inline fn Summary.update(edit self, value: F64) -> F64 {
  require @count < Int.max_value(), value.is_finite()

  claim if @count <= proved_count { result.abs() <= 5.1 }
  claim @unit() >= (old self).unit()

  proof limits_grow(@count)
  @count += 1
  if @count == 1 {
    @lowest = value
    @highest = value
  }

  @widen(value, value)
  proof fits_unit(@lowest, @highest, value)
  gap = Wide { head: value / @unit() }.minus(@center)
  step = gap / F64(@count)
  growth = between_groups(gap * gap, @count - 1, 1)
  proof update_stays_bounded(@center, @carry, @squares, @cubes, @count, value / @unit())
  @cubes = @cubes.plus(growth * step * F64(@count - 2) - 3.0 * step * @squares.head)
  @squares = @squares.grown_by(growth)
  shift = step + @carry
  @carry = @center.left_out_of_plus(shift)
  @center = @center.plus(shift)
  gap
}

// A merge starts from the summary with more measurements, whose mean has less far to move. The
// other fields break a tie, so that it rounds the same way whichever is merged into the other.
internal fn Summary.order(self) -> (Int, u64, u64, (u64, u64), (u64, u64), (u64, u64), u64) {
  (
    @count,
    @lowest.bits(),
    @highest.bits(),
    @center.bits(),
    @squares.bits(),
    @cubes.bits(),
    @carry.bits(),
  )
}

// This is Chan, Golub and LeVeque's pairwise update, with Terriberry's term for the cubes. The
// smaller summary loses its carry and the tails of its sums, but that's only once each time that
// its count doubles.
internal fn combine(larger: Summary, smaller: Summary) -> Summary {
  require larger.count >= smaller.count >= 1, larger.count <= Int.max_value() - smaller.count

  claim result.unit() >= larger.unit() and result.unit() >= smaller.unit()

  a = larger.widened_for(smaller)
  b = smaller.widened_for(larger)
  count = a.count + b.count
  gap = b.center.minus(a.center)
  step = gap / F64(count)
  growth = between_groups(gap * gap, a.count, b.count)
  imbalance = F64(a.count) * b.squares.head - F64(b.count) * a.squares.head
  cubes_growth = growth * step * F64(a.count - b.count) + 3.0 * step * imbalance
  shift = step * F64(b.count) + a.carry
  proof combine_stays_bounded(a, b)
  Summary {
    ..a,
    count,
    center: a.center.plus(shift),
    carry: a.center.left_out_of_plus(shift),
    squares: a.squares.grown_by(b.squares.head + growth),
    cubes: a.cubes.plus(b.cubes.head + cubes_growth),
  }
}

// Returns what a sum of squares or products gains when two groups are joined, from the square or
// product of the gaps between their means.
internal fn between_groups(gaps: F64, a: Count, b: Count) -> F64 {
  claim if result < 0.0 { gaps < 0.0 }
  claim if gaps.abs() <= 30.0 and a <= proved_count and 1 <= b <= proved_count {
    result.abs() <= 4e14
  }

  gaps * (F64(a) * F64(b)) / (F64(a) + F64(b))
}

// Returns this summary in the unit that it will share with `other`.
fn Summary.widened_for(take self, other: Summary) -> Summary {
  require @count > 0

  var widened = self
  widened.widen(other.lowest, other.highest)
  widened
}

// Stretches the range to cover `lowest` and `highest`, and converts to the unit for that range.
fn Summary.widen(edit self, lowest: F64, highest: F64) {
  require @count > 0, lowest.is_finite(), highest.is_finite()

  claim if @count <= proved_count {
    is_no_larger(@center, old @center)
      and is_no_larger(@squares, old @squares)
      and is_no_larger(@cubes, old @cubes)
      and @carry.abs() <= (old @carry).abs()
  }

  if @lowest <= lowest and highest <= @highest { return }

  old_unit = @unit()
  @lowest = min(@lowest, lowest)
  @highest = max(@highest, highest)
  ratio = old_unit / @unit()
  prove old_unit <= @unit()
  prove 0.0 <= ratio <= 1.0
  proof shrinks(@center, ratio)
  proof shrinks(@squares, ratio)
  proof shrinks(@cubes, ratio)
  @center = @center.times(ratio)
  @carry *= ratio
  @squares = @squares.times(ratio).times(ratio)
  @cubes = @cubes.times(ratio).times(ratio).times(ratio)
}

internal fn Summary.unit(self) -> F64 { unit_for(max(@lowest.abs(), @highest.abs())) }

// Rounds down to a power of two, by dropping the fraction.
fn unit_for(magnitude: F64) -> F64 {
  max(F64.from_bits(magnitude.bits() & 0x7ff0_0000_0000_0000), F64.smallest_normal())
}

// Returns the power of two that the unit is.
internal fn Summary.unit_exponent(self) -> Int { @unit().frexp().1 - 1 }

// Returns how far the other's mean is above this one, in a unit that's at least as large as theirs.
internal fn Summary.gap_to(self, other: Summary, unit: F64) -> F64 {
  require @count >= 1, other.count >= 1

  claim if @count + other.count <= proved_count
      and unit.is_finite()
      and unit >= @unit()
      and unit >= other.unit() {
    result.abs() <= 5.1
  }

  proof means_are_close(@center_in(unit), other.center_in(unit), @count, other.count)
  other.center_in(unit).minus(@center_in(unit))
}

// Returns the mean with all of its digits, and not in the summary's unit.
internal fn Summary.vast_mean(self) -> Vast {
  Vast(@center.head).plus(Vast(@center.tail)).times(Vast(@unit()))
}

// Returns how far a finite value is above the mean, which may not fit in an F64 in any one unit.
// The head goes first, since it subtracts exactly when the value is close.
internal fn Summary.deviation_of(self, value: F64) -> Vast {
  unit = Vast(@unit())
  Vast(value).minus(Vast(@center.head).times(unit)).minus(Vast(@center.tail).times(unit))
}

// Returns the mean in a unit that's at least as large as the summary's own.
fn Summary.center_in(self, unit: F64) -> Wide {
  claim if unit >= @unit() and unit.is_finite() and 1 <= @count <= proved_count {
    is_bounded_mean(result, @count)
  }

  proof ratio_is_a_fraction(@unit(), unit)
  proof shrinks(@center, @unit() / unit)
  @center.times(@unit() / unit)
}

// What a summary is written as. Only the tails and the carry, which older summaries lack, may be
// left out, so that other data isn't read as an empty one.
pub data Written {
  count: Count,
  lowest: F64,
  highest: F64,
  center: (F64, F64),
  squares: F64,
  cubes: F64,
  tails: (F64, F64) = (0.0, 0.0),  // Those of the squares and the cubes.
  carry: F64 = 0.0,
}

pub Summary is Json, Bytes

pub Summary is StandIn {
  fn stand_in(self) -> Written {
    Written {
      count: @count,
      lowest: @lowest,
      highest: @highest,
      center: (@center.head, @center.tail),
      squares: @squares.head,
      cubes: @cubes.head,
      tails: (@squares.tail, @cubes.tail),
      carry: @carry,
    }
  }

  rejection = "must be a summary that some measurements could have"

  fn from_stand_in(take written: Written) -> Summary? {
    Written { count, lowest, highest, center, squares, cubes, tails, carry } = written
    if not (lowest.is_finite() and highest.is_finite() and lowest <= highest and squares >= 0.0) {
      return none
    }

    if count == 0 {
      return if written == Summary().stand_in() { Summary() } else { none }
    }

    if not written.is_plausible() { return none }
    Summary {
      count,
      lowest,
      highest,
      center: Wide { head: center.0, tail: center.1 },
      squares: Wide { head: squares, tail: tails.0 },
      cubes: Wide { head: cubes, tail: tails.1 },
      carry,
    }
  }
}

// Tests what holds of any stream, so that a NaN or a wild sum can't spread through merges. The
// limits on the sums are twice as loose as the exact ones, to leave room for rounding.
fn Written.is_plausible(self) -> Bool {
  require @lowest.is_finite(), @highest.is_finite(), @lowest <= @highest

  unit = unit_for(max(@lowest.abs(), @highest.abs()))
  proof fits_unit(@lowest, @highest, @lowest)
  proof fits_unit(@lowest, @highest, @highest)
  low = @lowest / unit
  high = @highest / unit
  (head, tail) = @center
  if not (@squares + @tails.0 == @squares and @cubes + @tails.1 == @cubes) { return false }
  if @lowest == @highest {
    return head == low and tail == 0.0 and @carry == 0.0 and @squares == 0.0 and @cubes == 0.0
  }

  width = high - low
  @count >= 2
    and low <= head <= high
    and head + tail == head
    and @carry.abs() <= width * F64.epsilon()
    and width * width / 4.0 <= @squares <= F64(@count) * width * width / 2.0
    and @cubes.abs() <= 2.0 * width * @squares
}

// Says that the range is exactly that of these values.
internal spec fn Summary.spans(self, values: [F64]) -> Bool {
  values.size == 0
    or (values.all(value => @lowest <= value <= @highest)
      and values.any(value => value == @lowest)
      and values.any(value => value == @highest))
}

// Returns the lowest and the highest measurement, if there are any.
internal spec fn Summary.ends(self) -> [F64] {
  if @count == 0 { [] } else { [@lowest, @highest] }
}

// The mean is between -2 and 2, apart from the rounding of each measurement so far.
internal spec fn is_bounded_mean(center: Wide, count: Count) -> Bool {
  center.head.abs() <= 2.0 + F64(count) * 5e-14 and center.tail.abs() <= 1e-14
}

internal spec fn is_bounded_carry(carry: F64) -> Bool { carry.abs() <= 2e-15 }

// How much of each sum there may be for each measurement.
internal const squares_limit = 1e15
internal const cubes_limit = 1e32

// Taking off a half leaves room for what a sum gains when two groups are joined.
internal spec fn is_bounded_sum(sum: Wide, limit: F64, count: Count) -> Bool {
  sum.head.abs() <= limit * (F64(count) - 0.5) and sum.tail.abs() <= limit * 0.02
}

internal spec fn is_no_larger(a: Wide, b: Wide) -> Bool {
  a.head.abs() <= b.head.abs() and a.tail.abs() <= b.tail.abs()
}
