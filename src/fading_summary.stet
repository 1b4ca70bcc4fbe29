// The summary of a stream of single measurements, in which old ones count for less.
//
// A measurement's age is the latest time less its own, and its weight is 2^(-age / half-life).

import bytes { Bytes }
import json { Json }
import ./count { Count }
import ./periods { is_half_life, periods_between, weight_in_period }
import ./problems { HalfLifeRefusal, NoAnswer, Refusal, in_range }
import ./vast { Bits, Halvings, Vast }

pub type FadingSummary {
  pub readonly half_life: F64,
  pub readonly count: Count = 0,
  internal readonly latest: F64 = 0.0,
  internal readonly lowest: F64 = 0.0,
  internal readonly highest: F64 = 0.0,

  // The mean is anchor + offset, and the anchor is a measurement from the latest time. So when a
  // stream settles on one value, the offset fades with all of its digits, and leaves no rounding.
  anchor: F64 = 0.0,
  offset: Vast = Vast {},
  varied_at: F64? = none,  // The latest time of a measurement that differs from the anchor.

  // In these sums, weights are measured against the start of the latest time's period.
  internal readonly weight: Vast = Vast {},
  internal readonly squares: Vast = Vast {},  // The weighted squares of the deviations.
  cubes: Vast = Vast {},                      // The weighted cubes.

  // Roughly what `cubes` would be if none of them canceled, which its rounding is relative to.
  gross_cubes: Vast = Vast {},
}
  claim is_half_life(@half_life)
  claim if @count == 0 { identical(self, FadingSummary { half_life: @half_life }) }
  claim @latest.is_finite() and @lowest.is_finite() and @highest.is_finite()
  claim @lowest <= @anchor <= @highest
  claim if @varied_at is some(time) {
    @lowest < @highest and time.is_finite() and time <= @latest
  } else {
    @lowest == @highest
  }

  claim if @count > 0 { @weight.digits > 0 }
  claim @squares.digits >= 0

// Returns the summary of no measurements. The half-life is in the same unit as their times.
pub fn FadingSummary.new(half_life: F64) -> FadingSummary fails HalfLifeRefusal {
  claim fails == not (0.0 < half_life < F64.infinity())
  claim if fails { fails :invalid_half_life }
  claim if succeeds { result.half_life == half_life and result.count == 0 }

  if not is_half_life(half_life) { fail :invalid_half_life }
  FadingSummary { half_life }
}

// Returns the summary of the number that `pick` finds in each record, at the time that `pick_time`
// finds.
pub fn FadingSummary.of<T: Any, E>(
  half_life: F64,
  records: [T],
  pick: fn(T) -> F64 fails E,
  pick_time: fn(T) -> F64 fails E,
) -> FadingSummary fails HalfLifeRefusal | Refusal | E {
  var summary = FadingSummary(half_life)
  summary.add_all(records, pick, pick_time)
  summary
}

// Takes in one measurement, in constant time. Times may repeat, and come in any order.
pub fn FadingSummary.add(edit self, value: F64, time: F64) fails Refusal {
  claim fails == (not value.is_finite() or not time.is_finite() or old @count == Int.max_value())
  claim if fails {
    if value.is_finite() and time.is_finite() { fails :too_many } else { fails :not_finite }
  }

  claim if succeeds { @joins(old self, @only(value, time)) } else { identical(self, old self) }
  claim never allocates

  if not (value.is_finite() and time.is_finite()) { fail :not_finite }
  @take_in(@only(value, time))
}

// Takes in the number that `pick` finds in each record, at the time that `pick_time` finds. If one
// is refused, or either function fails, none of the batch is taken in.
pub fn FadingSummary.add_all<T: Any, E>(
  edit self,
  records: [T],
  pick: fn(T) -> F64 fails E,
  pick_time: fn(T) -> F64 fails E,
) fails Refusal | E {
  claim if succeeds { @count == old @count + records.size } else { identical(self, old self) }
  claim @half_life == old @half_life
  claim if succeeds { records.all(record => pick_time(record) <= @latest) }

  var draft = self
  for index, record in records {
    invariant draft.count == @count + index

    value = pick(record)
    time = pick_time(record)
    draft.add(value, time) catch reason { fail reason.at(index) }
  }

  self = draft
}

// Takes in all that another summary with the same half-life stands for, in constant time. Ages
// then run from the later of their latest times.
pub fn FadingSummary.merge(edit self, other: FadingSummary) fails HalfLifeRefusal | Refusal {
  claim (fails HalfLifeRefusal.different_half_lives) == (other.half_life != old @half_life)
  claim if other.half_life == old @half_life {
    if old @count + other.count > Int.max_value() { fails Refusal.too_many } else { succeeds }
  }

  claim if succeeds { @joins(old self, other) } else { identical(self, old self) }
  claim never allocates

  if other.half_life != @half_life { fail HalfLifeRefusal.different_half_lives }
  @take_in(other)
}

// The sum of the weights, which is 0 if there are no measurements, and otherwise at least 1.
pub fn FadingSummary.total_weight(self) -> F64 {
  @weight.over(weight_in_period(@latest, @half_life)).to_float()
}

// The time that ages are measured from.
pub fn FadingSummary.latest_time(self) -> F64 fails NoAnswer {
  claim if @count == 0 { fails :too_few } else { succeeds and result == @latest }

  if @count == 0 { fail :too_few }
  @latest
}

pub fn FadingSummary.mean(self) -> F64 fails NoAnswer {
  claim if @count == 0 { fails :too_few } else { succeeds }
  claim if succeeds { result.is_finite() and @lowest <= result <= @highest }

  if @count == 0 { fail :too_few }
  @center().to_float().clamp(@lowest, @highest)
}

// The weighted average of the squared deviations. There's no sample form.
pub fn FadingSummary.variance(self) -> F64 fails NoAnswer {
  claim (fails :too_few) == (@count == 0)
  claim never (fails :no_spread)
  claim if succeeds { result >= 0.0 and result.is_finite() }

  in_range(@average(@squares).to_float())
}

// The square root of the variance. It's accurate even if the variance is out of an F64's range.
pub fn FadingSummary.standard_deviation(self) -> F64 fails NoAnswer {
  claim (fails :too_few) == (@count == 0)
  claim never (fails :no_spread)
  claim if succeeds { result >= 0.0 and result.is_finite() }

  in_range(@average(@squares).root())
}

// Is positive if the longer tail is on the high side. It's g1, with weighted averages. It's
// `:too_large` if it might be lost in rounding, as it is when old, faint readings cancel.
pub fn FadingSummary.skewness(self) -> F64 fails NoAnswer {
  claim (fails :too_few) == (@count < 2)
  claim if @count >= 2 and @lowest == @highest { fails :no_spread }
  claim if succeeds { result.is_finite() }

  ratio = @over_squares(@cubes)
  if not @gross_cubes.is_at_most(@cubes_scale().times(most_canceling)) { fail :too_large }

  size = ratio.squared().times(@weight).over(@squares).root()
  in_range(if ratio.digits < 0 { -size } else { size })
}

// A skewness has to be given if its natural size is up to 1e6 times its scale, and past 1e10 times,
// the rounding that's allowed is over a thousandth of that scale. This is halfway between, so
// `gross_cubes` and `cubes_scale` together may be off by a factor of 100 either way.
const most_canceling = Vast(1e8)

// Returns the size of `cubes`, or if it's more, from half to all of what a skewness of 1 would
// need. What they'd be if none canceled is never less than this.
fn FadingSummary.cubes_scale(self) -> Vast {
  require @count > 0

  for_one = @squares.times(@squares.over(@weight).rough_root())
  if for_one.is_at_most(@cubes.abs()) { @cubes.abs() } else { for_one }
}

internal fn FadingSummary.center(self) -> Vast { Vast(@anchor).plus(@offset) }

// Returns how far a finite value is above the mean. The anchor goes first, since it subtracts
// exactly when the value is close.
internal fn FadingSummary.deviation_of(self, value: F64) -> Vast {
  Vast(value).minus(Vast(@anchor)).minus(@offset)
}

// Turns a weighted sum into a weighted average.
internal fn FadingSummary.average(self, sum: Vast) -> Vast fails NoAnswer {
  if @count == 0 { fail :too_few }
  sum.over(@weight)
}

// If the values have all been equal for more than this many periods, they count as having no
// spread. What's left of it is so faint that a skewness could be nothing but rounding.
const spread_periods = 512

// Skewness and the line both divide by the sum of squares, and so need two different values.
internal fn FadingSummary.over_squares(self, sum: Vast) -> Vast fails NoAnswer {
  if @count < 2 { fail :too_few }

  varied_at = @varied_at else fail :no_spread
  if periods_between(varied_at, @latest, @half_life) > spread_periods { fail :no_spread }
  if @squares.digits == 0 { fail :no_spread }  // Only a made-up summary can get here.
  sum.over(@squares)
}

// The two halves of a stream of pairs have the same times, and so the same weights.
internal fn FadingSummary.has_weights_of(self, other: FadingSummary) -> Bool {
  @half_life == other.half_life
    and @count == other.count
    and @latest.bits() == other.latest.bits()
    and @weight == other.weight
}

// Returns a summary of just this measurement, with the same half-life.
internal fn FadingSummary.only(self, value: F64, time: F64) -> FadingSummary {
  require value.is_finite(), time.is_finite()

  claim result.count == 1 and result.latest == time and result.lowest == value == result.highest

  FadingSummary {
    half_life: @half_life,
    count: 1,
    latest: time,
    lowest: value,
    highest: value,
    anchor: value,
    weight: weight_in_period(time, @half_life),
  }
}

fn FadingSummary.take_in(edit self, other: FadingSummary) fails Refusal {
  require other.half_life == @half_life

  if other.count > Int.max_value() - @count { fail :too_many }
  if other.count == 0 { return }

  self = if @count == 0 {
    other
  } else if @order() >= other.order() {
    combine(self, other, Blend(self, other))
  } else {
    combine(other, self, Blend(other, self))
  }
}

// A merge starts from the summary with the later time. The other fields break a tie, so that it
// rounds the same way whichever is merged into the other.
internal fn FadingSummary.order(
  self,
) -> (F64, Count, (u64, u64, u64, u64, u64), (Bits, Bits, Bits, Bits, Bits)) {
  values =
    (@latest.bits(), @lowest.bits(), @highest.bits(), @anchor.bits(), (@varied_at else 0.0).bits())
  sums = (@offset.bits(), @weight.bits(), @squares.bits(), @cubes.bits(), @gross_cubes.bits())
  (@latest, @count, values, sums)
}

// How the weights of two summaries go together, once the earlier one's have faded.
internal data Blend {
  halvings: Halvings,  // What takes the earlier summary's sums to the later one's period.
  weight: Vast,
  later_share: Vast,
  earlier_share: Vast,
  between_groups: Vast,  // The weight of the squared gap between their means.
} where weight.digits > 0 and between_groups.digits >= 0

internal fn Blend.new(later: FadingSummary, earlier: FadingSummary) -> Blend {
  require later.count >= 1, earlier.count >= 1

  halvings = periods_between(earlier.latest, later.latest, later.half_life)
  faded = earlier.weight.halved(halvings)
  weight = later.weight.plus(faded)
  earlier_share = faded.over(weight)
  Blend {
    halvings,
    weight,
    later_share: later.weight.over(weight),
    earlier_share,
    between_groups: later.weight.times(earlier_share),
  }
}

// This is the plain summary's pairwise update, with weights in place of counts.
internal fn combine(later: FadingSummary, earlier: FadingSummary, blend: Blend) -> FadingSummary {
  require later.count >= 1, 1 <= earlier.count <= Int.max_value() - later.count
  require later.latest >= earlier.latest

  gap = later.gap_to(earlier)
  growth = gap.squared().times(blend.between_groups)
  squares = earlier.squares.halved(blend.halvings)
  imbalance = blend.later_share.times(squares).minus(blend.earlier_share.times(later.squares))
  lopsidedness = growth.times(blend.later_share.minus(blend.earlier_share))
  cubes_growth = gap.times(lopsidedness.plus(three.times(imbalance)))

  // The sizes of the cubes have no exact update, so this counts just the gap between the groups.
  // The total is at most 3.5 times too high, and about 6 times too low for 2^62 merged evenly.
  gross_growth = gap.abs().times(growth)
  FadingSummary {
    ..later,
    count: later.count + earlier.count,
    lowest: min(later.lowest, earlier.lowest),
    highest: max(later.highest, earlier.highest),
    offset: later.offset.plus(gap.times(blend.earlier_share)),
    varied_at: latest_variation(later, earlier),
    weight: blend.weight,
    squares: later.squares.plus(squares).plus(growth),
    cubes: later.cubes.plus(earlier.cubes.halved(blend.halvings)).plus(cubes_growth),
    gross_cubes: later.gross_cubes
      .plus(earlier.gross_cubes.halved(blend.halvings))
      .plus(gross_growth),
  }
}

// Returns the latest time at which either summary has a value other than the later one's anchor.
fn latest_variation(later: FadingSummary, earlier: FadingSummary) -> F64? {
  in_earlier = if earlier.anchor == later.anchor { earlier.varied_at } else { some(earlier.latest) }
  time = in_earlier else return later.varied_at
  max(time, later.varied_at else time)
}

const three = Vast(3.0)

// Returns how far the other's mean is above this one. The anchors go first, since they subtract
// exactly when they're close.
internal fn FadingSummary.gap_to(self, other: FadingSummary) -> Vast {
  Vast(other.anchor).minus(Vast(@anchor)).plus(other.offset.minus(@offset))
}

// What a fading summary is written as. It and a plain one each have fields that the other lacks,
// and that can't be left out, so neither is read as the other.
pub data WrittenFading {
  half_life: F64,
  count: Count,
  latest: F64,
  lowest: F64,
  highest: F64,
  anchor: F64,
  offset: Vast,
  varied_at: F64?,
  weight: Vast,
  squares: Vast,
  cubes: Vast,
  gross_cubes: Vast? = none,  // Older summaries lack it.
}

pub FadingSummary is Json, Bytes

pub FadingSummary is StandIn {
  fn stand_in(self) -> WrittenFading {
    WrittenFading {
      half_life: @half_life,
      count: @count,
      latest: @latest,
      lowest: @lowest,
      highest: @highest,
      anchor: @anchor,
      offset: @offset,
      varied_at: @varied_at,
      weight: @weight,
      squares: @squares,
      cubes: @cubes,
      gross_cubes: @gross_cubes,
    }
  }

  rejection = "must be a fading summary that some measurements could have"

  fn from_stand_in(take written: WrittenFading) -> FadingSummary? {
    WrittenFading {
      half_life,
      count,
      latest,
      lowest,
      highest,
      anchor,
      offset,
      varied_at,
      weight,
      squares,
      cubes,
      gross_cubes,
    } = written

    if not is_half_life(half_life) { return none }
    if count == 0 {
      empty = FadingSummary { half_life }
      filled_in = WrittenFading { ..written, gross_cubes: gross_cubes else Vast {} }
      return if filled_in == empty.stand_in() { empty } else { none }
    }

    are_finite = latest.is_finite() and lowest.is_finite() and highest.is_finite()
    varies_with_range = if varied_at is some(time) {
      lowest < highest and time.is_finite() and time <= latest
    } else {
      lowest == highest
    }

    if not (are_finite
        and varies_with_range
        and lowest <= anchor <= highest
        and weight.digits > 0
        and squares.digits >= 0) {
      return none
    }

    var summary = FadingSummary {
      half_life,
      count,
      latest,
      lowest,
      highest,
      anchor,
      offset,
      varied_at,
      weight,
      squares,
      cubes,
    }

    // An older summary doesn't say how much has canceled, and so is taken at its word.
    summary.gross_cubes = gross_cubes else summary.cubes_scale()
    if summary.is_plausible() { summary } else { none }
  }
}

// How far rounding may take a total weight or a correlation past its limit, as a part of it.
internal const rounding_allowance = 1e-13

// Tests what holds of any stream, so that a wild sum can't spread through merges. The limits on the
// sums are twice as loose as the exact ones. A spread can fade, and so has no lower limit.
fn FadingSummary.is_plausible(self) -> Bool {
  most_weight = F64(@count) * (1.0 + rounding_allowance)
  if not (1.0 - rounding_allowance <= @total_weight() <= most_weight) { return false }
  if @lowest == @highest {
    return @offset == Vast {}
      and @squares == Vast {}
      and @cubes == Vast {}
      and @gross_cubes == Vast {}
  }

  width = Vast(@highest).minus(Vast(@lowest))
  cubes_limit = width.times(@padded_squares())
  @count >= 2
    and @lowest <= @center().to_float() <= @highest
    and @squares.is_at_most(@weight.times(width.squared()).halved(1))
    and @cubes.abs().halved(1).is_at_most(cubes_limit)
    and @gross_cubes.digits >= 0
    and @gross_cubes.halved(1).is_at_most(cubes_limit)
}

// The sum of squares may fade to 0 before a sum that it limits does, so this leaves room for that.
internal fn FadingSummary.padded_squares(self) -> Vast { @squares.plus(Vast(1.0).halved(4000)) }

// Says that this has the half-life of `a`, and the count, range and latest time of both together.
internal spec fn FadingSummary.joins(self, a: FadingSummary, b: FadingSummary) -> Bool {
  @half_life == a.half_life
    and @count == a.count + b.count
    and if a.count == 0 or b.count == 0 {
      identical(self, if b.count == 0 { a } else { b })
    } else {
      @latest == max(a.latest, b.latest)
        and @lowest == min(a.lowest, b.lowest)
        and @highest == max(a.highest, b.highest)
    }
}
