// How a fading summary takes in another, and the sums that its statistics are worked out from.

part of fading_summary

// A skewness has to be given if its natural size is up to 1e6 times its scale, and past 1e10 times,
// the rounding that's allowed is over a thousandth of that scale. This is halfway between, so
// `gross_cubes` and `cubes_scale` together may be off by a factor of 100 either way.
const most_canceling = Vast(1e8)

// Returns the size of `cubes`, or if it's more, from half to all of what a skewness of 1 would
// need. What they'd be if none canceled is never less than this.
fn FadingSummary.cubes_scale(self) -> Vast {
  require @count > 0

  for_one = @squares.times(@squares.over(@weight).rough_root())
  if for_one.is_at_most(@cubes.abs()) { @cubes.abs() } else { for_one }
}

// Returns the mean with all of its digits.
internal fn FadingSummary.vast_mean(self) -> Vast { Vast(@anchor).plus(@offset) }

// Returns how far a finite value is above the mean. The anchor goes first, since it subtracts
// exactly when the value is close.
internal fn FadingSummary.deviation_of(self, value: F64) -> Vast {
  Vast(value).minus(Vast(@anchor)).minus(@offset)
}

// Turns a weighted sum into a weighted average.
internal fn FadingSummary.average(self, sum: Vast) -> Vast fails NoAnswer {
  if @count == 0 { fail :too_few }
  sum.over(@weight)
}

// If the values have all been equal for more than this many periods, they count as having no
// spread. Their sum of squares would fade to 0 in the end, but at an age that depends on their
// size. This ends skewness and the line well before that, and at the same age for any values.
// README.md promises that it's past 500 half-lives, and by 513.
const spread_periods = 512

// Skewness and the line both divide by the sum of squares, and so need two different values.
internal fn FadingSummary.over_squares(self, sum: Vast) -> Vast fails NoAnswer {
  if @count < 2 { fail :too_few }

  varied_at = @varied_at else fail :no_spread
  if periods_between(varied_at, @latest, @half_life) > spread_periods { fail :no_spread }
  if @squares.digits == 0 { fail :no_spread }  // Only a made-up summary can get here.
  sum.over(@squares)
}

// The two halves of a stream of pairs have the same times, and so the same weights.
internal fn FadingSummary.has_weights_of(self, other: FadingSummary) -> Bool {
  @half_life == other.half_life
    and @count == other.count
    and @latest.bits() == other.latest.bits()
    and @weight == other.weight
}

// Returns a summary of just this measurement, with the same half-life.
internal fn FadingSummary.only(self, value: F64, time: F64) -> FadingSummary {
  require value.is_finite(), time.is_finite()

  claim result.count == 1 and result.latest == time and result.lowest == value == result.highest

  FadingSummary {
    half_life: @half_life,
    count: 1,
    latest: time,
    lowest: value,
    highest: value,
    anchor: value,
    weight: weight_in_period(time, @half_life),
  }
}

fn FadingSummary.take_in(edit self, other: FadingSummary) fails Refusal {
  require other.half_life == @half_life

  if other.count > Int.max_value() - @count { fail :too_many }
  if other.count == 0 { return }

  self = if @count == 0 {
    other
  } else if @order() >= other.order() {
    combine(self, other, Blend(self, other))
  } else {
    combine(other, self, Blend(other, self))
  }
}

// A merge starts from the summary with the later time. The other fields break a tie, so that it
// rounds the same way whichever is merged into the other.
internal fn FadingSummary.order(
  self,
) -> (F64, Count, (u64, u64, u64, u64, u64), (Bits, Bits, Bits, Bits, Bits)) {
  values =
    (@latest.bits(), @lowest.bits(), @highest.bits(), @anchor.bits(), (@varied_at else 0.0).bits())
  sums = (@offset.bits(), @weight.bits(), @squares.bits(), @cubes.bits(), @gross_cubes.bits())
  (@latest, @count, values, sums)
}

// How the weights of two summaries go together, once the earlier one's have faded.
internal data Blend {
  halvings: Halvings,  // What takes the earlier summary's sums to the later one's period.
  weight: Vast,
  later_share: Vast,
  earlier_share: Vast,
  between_groups: Vast,  // The weight of the squared gap between their means.
} where weight.digits > 0 and between_groups.digits >= 0

internal fn Blend.new(later: FadingSummary, earlier: FadingSummary) -> Blend {
  require later.count >= 1, earlier.count >= 1

  halvings = periods_between(earlier.latest, later.latest, later.half_life)
  faded = earlier.weight.halved(halvings)
  weight = later.weight.plus(faded)
  earlier_share = faded.over(weight)
  Blend {
    halvings,
    weight,
    later_share: later.weight.over(weight),
    earlier_share,
    between_groups: later.weight.times(earlier_share),
  }
}

// This is the plain summary's pairwise update, with weights in place of counts.
internal fn combine(later: FadingSummary, earlier: FadingSummary, blend: Blend) -> FadingSummary {
  require later.count >= 1, 1 <= earlier.count <= Int.max_value() - later.count
  require later.latest >= earlier.latest

  gap = later.gap_to(earlier)
  growth = gap.squared().times(blend.between_groups)
  squares = earlier.squares.halved(blend.halvings)
  imbalance = blend.later_share.times(squares).minus(blend.earlier_share.times(later.squares))
  lopsidedness = growth.times(blend.later_share.minus(blend.earlier_share))
  cubes_growth = gap.times(lopsidedness.plus(three.times(imbalance)))

  // The sizes of the cubes have no exact update, so this counts just the gap between the groups.
  // The total is at most 3.5 times too high, and about 6 times too low for 2^62 merged evenly.
  gross_growth = gap.abs().times(growth)
  FadingSummary {
    ..later,
    count: later.count + earlier.count,
    lowest: min(later.lowest, earlier.lowest),
    highest: max(later.highest, earlier.highest),
    offset: later.offset.plus(gap.times(blend.earlier_share)),
    varied_at: latest_variation(later, earlier),
    weight: blend.weight,
    squares: later.squares.plus(squares).plus(growth),
    cubes: later.cubes.plus(earlier.cubes.halved(blend.halvings)).plus(cubes_growth),
    gross_cubes: later.gross_cubes
      .plus(earlier.gross_cubes.halved(blend.halvings))
      .plus(gross_growth),
  }
}

// Returns the latest time at which either summary has a value other than the later one's anchor.
fn latest_variation(later: FadingSummary, earlier: FadingSummary) -> F64? {
  in_earlier = if earlier.anchor == later.anchor { earlier.varied_at } else { some(earlier.latest) }
  time = in_earlier else return later.varied_at
  max(time, later.varied_at else time)
}

const three = Vast(3.0)

// Returns how far the other's mean is above this one. The anchors go first, since they subtract
// exactly when they're close.
internal fn FadingSummary.gap_to(self, other: FadingSummary) -> Vast {
  Vast(other.anchor).minus(Vast(@anchor)).plus(other.offset.minus(@offset))
}
