// The summary of a stream of (x, y) pairs, in which old ones count for less. Each pair has a time,
// which is apart from its x, though often equal to it.

import bytes { Bytes }
import json { Json }
import ./fading_summary { Blend, FadingSummary, combine, rounding_allowance }
import ./problems { HalfLifeRefusal, NoAnswer, Refusal, in_range }
import ./vast { Vast }

pub type FadingPairSummary {
  pub readonly x: FadingSummary,
  pub readonly y: FadingSummary,

  // The weighted sum of the products of the deviations, with the same weights as the halves' sums.
  products: Vast = Vast {},
}
  claim @x.has_weights_of(@y)
  claim if @x.count == 0 { @products == Vast {} }

// Returns the summary of no pairs. The half-life is in the same unit as their times.
pub fn FadingPairSummary.new(half_life: F64) -> FadingPairSummary fails HalfLifeRefusal {
  claim fails == not (0.0 < half_life < F64.infinity())
  claim if fails { fails :invalid_half_life }
  claim if succeeds { result.x.half_life == half_life and result.x.count == 0 }

  empty = FadingSummary(half_life)
  FadingPairSummary { x: empty, y: empty }
}

// Returns the summary of the pair that `pick_x` and `pick_y` find in each record, at the time that
// `pick_time` finds.
pub fn FadingPairSummary.of<T: Any, E>(
  half_life: F64,
  records: [T],
  pick_x: fn(T) -> F64 fails E,
  pick_y: fn(T) -> F64 fails E,
  pick_time: fn(T) -> F64 fails E,
) -> FadingPairSummary fails HalfLifeRefusal | Refusal | E {
  var pairs = FadingPairSummary(half_life)
  pairs.add_all(records, pick_x, pick_y, pick_time)
  pairs
}

// Takes in one pair, in constant time. If any of the three numbers is refused, none is taken in.
pub fn FadingPairSummary.add(edit self, x: F64, y: F64, time: F64) fails Refusal {
  spec are_finite = x.is_finite() and y.is_finite() and time.is_finite()

  claim fails == (not are_finite or old @x.count == Int.max_value())
  claim if fails {
    if are_finite { fails :too_many } else { fails :not_finite }
  }

  claim if fails { identical(self, old self) }
  claim if succeeds {
    @x.joins(old @x, @x.only(x, time)) and @y.joins(old @y, @y.only(y, time))
  }

  claim never allocates

  if not (x.is_finite() and y.is_finite() and time.is_finite()) { fail :not_finite }
  @take_in(FadingPairSummary { x: @x.only(x, time), y: @y.only(y, time) })
}

// Takes in the pair that `pick_x` and `pick_y` find in each record, at the time that `pick_time`
// finds. If one is refused, or any of the functions fails, none of the batch is taken in.
pub fn FadingPairSummary.add_all<T: Any, E>(
  edit self,
  records: [T],
  pick_x: fn(T) -> F64 fails E,
  pick_y: fn(T) -> F64 fails E,
  pick_time: fn(T) -> F64 fails E,
) fails Refusal | E {
  claim if succeeds { @x.count == old @x.count + records.size } else { identical(self, old self) }
  claim @x.half_life == old @x.half_life

  var draft = self
  for index, record in records {
    invariant draft.x.count == @x.count + index

    x = pick_x(record)
    y = pick_y(record)
    time = pick_time(record)
    draft.add(x, y, time) catch reason { fail reason.at(index) }
  }

  self = draft
}

// Takes in all that another summary with the same half-life stands for, in constant time. Ages
// then run from the later of their latest times.
pub fn FadingPairSummary.merge(edit self, other: FadingPairSummary)
    fails HalfLifeRefusal | Refusal {
  claim (fails HalfLifeRefusal.different_half_lives) == (other.x.half_life != old @x.half_life)
  claim if other.x.half_life == old @x.half_life {
    if old @x.count + other.x.count > Int.max_value() { fails Refusal.too_many } else { succeeds }
  }

  claim if fails { identical(self, old self) }
  claim if succeeds { @x.joins(old @x, other.x) and @y.joins(old @y, other.y) }
  claim if other.x.count == 0 { identical(self, old self) }
  claim if succeeds and old @x.count == 0 { identical(self, other) }
  claim never allocates

  if other.half_life() != @half_life() { fail HalfLifeRefusal.different_half_lives }
  @take_in(other)
}

pub fn FadingPairSummary.half_life(self) -> F64 { @x.half_life }

pub fn FadingPairSummary.count(self) -> Int { @x.count }

// The sum of the weights, which is 0 if there are no pairs, and otherwise at least 1.
pub fn FadingPairSummary.total_weight(self) -> F64 { @x.total_weight() }

// The time that ages are measured from.
pub fn FadingPairSummary.latest_time(self) -> F64 fails NoAnswer { @x.latest_time() }

// The weighted average of the products of the deviations. There's no sample form.
pub fn FadingPairSummary.covariance(self) -> F64 fails NoAnswer {
  claim (fails :too_few) == (@x.count == 0)
  claim never (fails :no_spread)
  claim if succeeds { result.is_finite() }

  in_range(@x.average(@products).to_float())
}

// The slope of the weighted least-squares line, y = slope * x + intercept. It needs two different
// x values.
pub fn FadingPairSummary.slope(self) -> F64 fails NoAnswer {
  claim (fails :too_few) == (@x.count < 2)
  claim if @x.count >= 2 and @x.lowest == @x.highest { fails :no_spread }
  claim if succeeds { result.is_finite() }

  in_range(@x.over_squares(@products).to_float())
}

// The height of that line where x is 0. It's defined whenever the slope is.
pub fn FadingPairSummary.intercept(self) -> F64 fails NoAnswer {
  claim (fails :too_few) == (@x.count < 2)
  claim if @x.count >= 2 and @x.lowest == @x.highest { fails :no_spread }
  claim if succeeds { result.is_finite() }

  in_range(@y.vast_mean().minus(@x.over_squares(@products).times(@x.vast_mean())).to_float())
}

// The height of that line at any finite x, which isn't a time, so nothing fades. It's defined
// whenever the slope is.
pub fn FadingPairSummary.height_at(self, x: F64) -> F64 fails Refusal | NoAnswer {
  claim if x.is_finite() { never (fails Refusal) } else { fails Refusal.not_finite }
  claim (fails NoAnswer.too_few) == (x.is_finite() and @x.count < 2)
  claim if x.is_finite() and @x.count >= 2 and @x.lowest == @x.highest { fails NoAnswer.no_spread }
  claim if succeeds { result.is_finite() }

  if not x.is_finite() { fail Refusal.not_finite }
  in_range(@y.vast_mean().plus(@x.over_squares(@products).times(@x.deviation_of(x))).to_float())
}

fn FadingPairSummary.take_in(edit self, other: FadingPairSummary) fails Refusal {
  require other.half_life() == @half_life()

  if other.count() > Int.max_value() - @count() { fail :too_many }
  if other.count() == 0 { return }

  self = if @count() == 0 {
    other
  } else if (@x.order(), @y.order(), @products.bits())
      >= (other.x.order(), other.y.order(), other.products.bits()) {
    combine_pairs(self, other)
  } else {
    combine_pairs(other, self)
  }
}

fn combine_pairs(later: FadingPairSummary, earlier: FadingPairSummary) -> FadingPairSummary {
  require later.count() >= 1, 1 <= earlier.count() <= Int.max_value() - later.count()
  require later.x.latest >= earlier.x.latest

  blend = Blend(later.x, earlier.x)
  growth = later.x.gap_to(earlier.x).times(later.y.gap_to(earlier.y)).times(blend.between_groups)
  FadingPairSummary {
    x: combine(later.x, earlier.x, blend),
    y: combine(later.y, earlier.y, blend),
    products: later.products.plus(earlier.products.halved(blend.halvings)).plus(growth),
  }
}

// What a fading summary of pairs is written as.
pub data WrittenFadingPairs { x: FadingSummary, y: FadingSummary, products: Vast }

pub FadingPairSummary is Json, Bytes

pub FadingPairSummary is StandIn {
  fn stand_in(self) -> WrittenFadingPairs {
    WrittenFadingPairs { x: @x, y: @y, products: @products }
  }

  rejection = "must be a fading summary that some pairs could have"

  fn from_stand_in(take written: WrittenFadingPairs) -> FadingPairSummary? {
    WrittenFadingPairs { x, y, products } = written
    is_plausible = if x.lowest == x.highest or y.lowest == y.highest {
      products == Vast {}
    } else {
      // This is the Cauchy-Schwarz inequality, which says that a correlation is between -1 and 1.
      limit = x.padded_squares().times(y.padded_squares())
      products.squared().is_at_most(limit.times(Vast(1.0 + rounding_allowance).squared()))
    }

    if is_plausible and x.has_weights_of(y) { FadingPairSummary { x, y, products } } else { none }
  }
}
