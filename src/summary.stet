// The summary of a stream of single measurements, and the calls that a user makes on it.
//
// It works in a unit of its own, a power of two that follows the largest measurement so far. In
// that unit every measurement is between -2 and 2, so a square or a cube can't overflow, and only
// underflows if it's too small to matter. Changing the unit by a power of two loses no digits.

part summary/arithmetic, summary/written, summary/definitions, summary/lemmas

import bytes { Bytes }
import json { Json }
import ./count { Count }
import ./problems { NoAnswer, Refusal, in_range }
import ./vast { Vast }
import ./wide { Wide }

// Whether the measurements are all that there are, or a sample that stands for a larger population.
pub type Form = population | sample

// Returns what a sum of squares or products is divided by.
internal fn Form.divisor(self, count: Count) -> F64 fails NoAnswer {
  degrees_of_freedom = match self {
    :population => count
    :sample => count - 1
  }

  if degrees_of_freedom < 1 { fail :too_few }
  F64(degrees_of_freedom)
}

pub type Summary {
  pub readonly count: Count = 0,
  lowest: F64 = 0.0,
  highest: F64 = 0.0,

  // The rest are in the summary's unit.
  internal readonly center: Wide = Wide {},   // The mean.
  internal readonly squares: Wide = Wide {},  // The sum of the squared deviations from it.
  cubes: Wide = Wide {},                      // The sum of the cubed ones.

  // What the mean's last move left out, which goes into its next one. It's too small to matter to
  // any answer. But if the values differ only in their last digits, it would add up if dropped.
  carry: F64 = 0.0,
}
  claim if @count == 0 { identical(self, Summary {}) }
  claim not (@squares.head < 0.0)
  claim @lowest.is_finite() and @highest.is_finite() and @lowest <= @highest

  // No sum is a NaN or an infinity. The limits are loose, but each step can be proved to keep them.
  claim if 1 <= @count <= proved_count {
    is_bounded_mean(@center, @count)
      and is_bounded_carry(@carry)
      and is_bounded_sum(@squares, squares_limit, @count)
      and is_bounded_sum(@cubes, signed_sum_limit, @count)
  }

// Returns the summary of no measurements.
pub fn Summary.new() -> Summary { Summary {} }

// Returns the summary of the number that `pick` finds in each record.
pub fn Summary.of<T: Any, E>(records: [T], pick: fn(T) -> F64 fails E) -> Summary
    fails Refusal | E {
  var summary = Summary()
  summary.add_all(records, pick)
  summary
}

// Takes in one measurement, in constant time.
pub fn Summary.add(edit self, value: F64) fails Refusal {
  claim fails == (not value.is_finite() or old @count == Int.max_value())
  claim if fails {
    if value.is_finite() { fails :too_many } else { fails :not_finite }
  }

  claim if succeeds { @count == old @count + 1 } else { identical(self, old self) }
  claim if succeeds { @spans((old self).ends() + [value]) }
  claim never allocates

  if @refusal(value) is some(reason) { fail reason }
  _ = @update(value)
}

// Takes in the number that `pick` finds in each record. If one is refused, or `pick` fails, none of
// the batch is taken in.
pub fn Summary.add_all<T: Any, E>(edit self, records: [T], pick: fn(T) -> F64 fails E)
    fails Refusal | E {
  claim if succeeds { @count == old @count + records.size } else { identical(self, old self) }
  claim if succeeds {
    @spans((old self).ends() + records.map(record => pick(record)))
  }

  var draft = self
  for index, record in records {
    invariant draft.spans(@ends() + records[..index].map(seen => pick(seen)))

    value = pick(record)
    draft.add(value) catch reason { fail reason.at(index) }
  }

  self = draft
}

// Takes in all that another summary stands for, in constant time.
pub fn Summary.merge(edit self, other: Summary) fails Refusal {
  claim fails == (old @count + other.count > Int.max_value())
  claim if fails { fails :too_many }
  claim if succeeds { @count == old @count + other.count } else { identical(self, old self) }
  claim if succeeds { @spans((old self).ends() + other.ends()) }
  claim if other.count == 0 { identical(self, old self) }
  claim if old @count == 0 { identical(self, other) }
  claim never allocates

  if other.count > Int.max_value() - @count { fail :too_many }
  if other.count == 0 { return }

  self = if @count == 0 {
    other
  } else if @order() >= other.order() {
    combine(self, other)
  } else {
    combine(other, self)
  }
}

pub fn Summary.mean(self) -> F64 fails NoAnswer {
  claim (fails :too_few) == (@count == 0)
  claim never (fails :no_spread)
  claim if 1 <= @count <= proved_count { succeeds }
  claim if succeeds { result.is_finite() and @lowest <= result <= @highest }

  if @count == 0 { fail :too_few }

  // An end of the range may be too small to tell from 0 in the summary's unit.
  in_range((@center.head * @unit()).clamp(@lowest, @highest))
}

// Divides by n for a population, and by n - 1 for a sample, which needs two measurements.
pub fn Summary.variance(self, form: Form) -> F64 fails NoAnswer {
  claim (fails :too_few) == (@count == 0 or (@count == 1 and form == :sample))
  claim never (fails :no_spread)
  claim if fails :too_large {
    @count > proved_count or @lowest < -1e140 or @highest > 1e140
  }

  claim if succeeds { result >= 0.0 and result.is_finite() }

  // The unit is applied twice, since its square may be out of range when the answer isn't.
  in_units = @squares.head / form.divisor(@count)
  proof scales_back(in_units, @unit())
  in_range(in_units * @unit() * @unit())
}

// The square root of the variance. It's accurate even if the variance is out of an F64's range.
pub fn Summary.standard_deviation(self, form: Form) -> F64 fails NoAnswer {
  claim (fails :too_few) == (@count == 0 or (@count == 1 and form == :sample))
  claim never (fails :no_spread)
  claim if fails :too_large {
    @count > proved_count or @lowest < -1e140 or @highest > 1e140
  }

  claim if succeeds { result >= 0.0 and result.is_finite() }

  in_units = (@squares.head / form.divisor(@count)).sqrt()
  proof scales_back(in_units, @unit())
  in_range(in_units * @unit())
}

// Is positive if the longer tail is on the high side. The population form is the Fisher-Pearson
// coefficient g1, and needs two measurements. The sample form is the adjusted G1, and needs three.
pub fn Summary.skewness(self, form: Form) -> F64 fails NoAnswer {
  claim (fails :too_few) == (@count < 2 or (@count == 2 and form == :sample))
  claim (fails :no_spread) == (not (fails :too_few) and @lowest == @highest)
  claim if succeeds { result.is_finite() }

  if @count < (if form == :sample { 3 } else { 2 }) { fail :too_few }
  if not @has_spread() { fail :no_spread }

  n = F64(@count)
  skewness = @cubes.head / @squares.head * (n / @squares.head).sqrt()
  in_range(match form {
    :population => skewness
    :sample => skewness * (n * (n - 1.0)).sqrt() / (n - 2.0)
  })
}

// The range is never rounded, so this tells equal measurements from close ones with no tolerance.
internal fn Summary.has_spread(self) -> Bool { @lowest < @highest }

internal fn Summary.refusal(self, value: F64) -> Refusal? {
  if not value.is_finite() { return :not_finite }
  if @count == Int.max_value() { return :too_many }
  none
}
