// The summary of a stream of single measurements, in which old ones count for less, and the calls
// that a user makes on it.
//
// A measurement's age is the latest time less its own, and its weight is 2^(-age / half-life).

part fading_summary/arithmetic, fading_summary/written, fading_summary/definitions

import bytes { Bytes }
import json { Json }
import ./count { Count }
import ./periods { is_half_life, periods_between, weight_in_period }
import ./problems { HalfLifeRefusal, NoAnswer, Refusal, in_range }
import ./vast { Bits, Halvings, Vast }

pub type FadingSummary {
  pub readonly half_life: F64,
  pub readonly count: Count = 0,
  internal readonly latest: F64 = 0.0,
  internal readonly lowest: F64 = 0.0,
  internal readonly highest: F64 = 0.0,

  // The mean is anchor + offset, and the anchor is a measurement from the latest time. So when a
  // stream settles on one value, the offset fades with all of its digits, and leaves no rounding.
  anchor: F64 = 0.0,
  offset: Vast = Vast {},
  varied_at: F64? = none,  // The latest time of a measurement that differs from the anchor.

  // In these sums, weights are measured against the start of the latest time's period.
  internal readonly weight: Vast = Vast {},
  internal readonly squares: Vast = Vast {},  // The weighted squares of the deviations.
  cubes: Vast = Vast {},                      // The weighted cubes.

  // Roughly what `cubes` would be if none of them canceled, which its rounding is relative to.
  gross_cubes: Vast = Vast {},
}
  claim is_half_life(@half_life)
  claim if @count == 0 { identical(self, FadingSummary { half_life: @half_life }) }
  claim @latest.is_finite() and @lowest.is_finite() and @highest.is_finite()
  claim @lowest <= @anchor <= @highest
  claim if @varied_at is some(time) {
    @lowest < @highest and time.is_finite() and time <= @latest
  } else {
    @lowest == @highest
  }

  claim if @count > 0 { @weight.digits > 0 }
  claim @squares.digits >= 0

// Returns the summary of no measurements. The half-life is in the same unit as their times.
pub fn FadingSummary.new(half_life: F64) -> FadingSummary fails HalfLifeRefusal {
  claim fails == not (0.0 < half_life < F64.infinity())
  claim if fails { fails :invalid_half_life }
  claim if succeeds { result.half_life == half_life and result.count == 0 }

  if not is_half_life(half_life) { fail :invalid_half_life }
  FadingSummary { half_life }
}

// Returns the summary of the number that `pick` finds in each record, at the time that `pick_time`
// finds.
pub fn FadingSummary.of<T: Any, E>(
  half_life: F64,
  records: [T],
  pick: fn(T) -> F64 fails E,
  pick_time: fn(T) -> F64 fails E,
) -> FadingSummary fails HalfLifeRefusal | Refusal | E {
  var summary = FadingSummary(half_life)
  summary.add_all(records, pick, pick_time)
  summary
}

// Takes in one measurement, in constant time. Times may repeat, and come in any order.
pub fn FadingSummary.add(edit self, value: F64, time: F64) fails Refusal {
  claim fails == (not value.is_finite() or not time.is_finite() or old @count == Int.max_value())
  claim if fails {
    if value.is_finite() and time.is_finite() { fails :too_many } else { fails :not_finite }
  }

  claim if succeeds { @joins(old self, @only(value, time)) } else { identical(self, old self) }
  claim never allocates

  if not (value.is_finite() and time.is_finite()) { fail :not_finite }
  @take_in(@only(value, time))
}

// Takes in the number that `pick` finds in each record, at the time that `pick_time` finds. If one
// is refused, or either function fails, none of the batch is taken in.
pub fn FadingSummary.add_all<T: Any, E>(
  edit self,
  records: [T],
  pick: fn(T) -> F64 fails E,
  pick_time: fn(T) -> F64 fails E,
) fails Refusal | E {
  claim if succeeds { @count == old @count + records.size } else { identical(self, old self) }
  claim @half_life == old @half_life
  claim if succeeds { records.all(record => pick_time(record) <= @latest) }

  var draft = self
  for index, record in records {
    invariant draft.count == @count + index

    value = pick(record)
    time = pick_time(record)
    draft.add(value, time) catch reason { fail reason.at(index) }
  }

  self = draft
}

// Takes in all that another summary with the same half-life stands for, in constant time. Ages
// then run from the later of their latest times.
pub fn FadingSummary.merge(edit self, other: FadingSummary) fails HalfLifeRefusal | Refusal {
  claim (fails HalfLifeRefusal.different_half_lives) == (other.half_life != old @half_life)
  claim if other.half_life == old @half_life {
    if old @count + other.count > Int.max_value() { fails Refusal.too_many } else { succeeds }
  }

  claim if succeeds { @joins(old self, other) } else { identical(self, old self) }
  claim never allocates

  if other.half_life != @half_life { fail HalfLifeRefusal.different_half_lives }
  @take_in(other)
}

// The sum of the weights, which is 0 if there are no measurements, and otherwise at least 1.
pub fn FadingSummary.total_weight(self) -> F64 {
  @weight.over(weight_in_period(@latest, @half_life)).to_float()
}

// The time that ages are measured from.
pub fn FadingSummary.latest_time(self) -> F64 fails NoAnswer {
  claim if @count == 0 { fails :too_few } else { succeeds and result == @latest }

  if @count == 0 { fail :too_few }
  @latest
}

pub fn FadingSummary.mean(self) -> F64 fails NoAnswer {
  claim if @count == 0 { fails :too_few } else { succeeds }
  claim if succeeds { result.is_finite() and @lowest <= result <= @highest }

  if @count == 0 { fail :too_few }
  @vast_mean().to_float().clamp(@lowest, @highest)
}

// The weighted average of the squared deviations. There's no sample form.
pub fn FadingSummary.variance(self) -> F64 fails NoAnswer {
  claim (fails :too_few) == (@count == 0)
  claim never (fails :no_spread)
  claim if succeeds { result >= 0.0 and result.is_finite() }

  in_range(@average(@squares).to_float())
}

// The square root of the variance. It's accurate even if the variance is out of an F64's range.
pub fn FadingSummary.standard_deviation(self) -> F64 fails NoAnswer {
  claim (fails :too_few) == (@count == 0)
  claim never (fails :no_spread)
  claim if succeeds { result >= 0.0 and result.is_finite() }

  in_range(@average(@squares).root())
}

// Is positive if the longer tail is on the high side. It's g1, with weighted averages. It's
// `:too_large` if it might be lost in rounding, as it is when old, faint readings cancel.
pub fn FadingSummary.skewness(self) -> F64 fails NoAnswer {
  claim (fails :too_few) == (@count < 2)
  claim if @count >= 2 and @lowest == @highest { fails :no_spread }
  claim if succeeds { result.is_finite() }

  ratio = @over_squares(@cubes)
  if not @gross_cubes.is_at_most(@cubes_scale().times(most_canceling)) { fail :too_large }

  size = ratio.squared().times(@weight).over(@squares).root()
  in_range(if ratio.digits < 0 { -size } else { size })
}
