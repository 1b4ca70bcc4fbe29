// How a fading summary is written as JSON or bytes, and the limits on one that's read.

part of fading_summary

// What a fading summary is written as. It and a plain one each have fields that the other lacks,
// and that can't be left out, so neither is read as the other.
pub data WrittenFading {
  half_life: F64,
  count: Count,
  latest: F64,
  lowest: F64,
  highest: F64,
  anchor: F64,
  offset: Vast,
  varied_at: F64?,
  weight: Vast,
  squares: Vast,
  cubes: Vast,
  gross_cubes: Vast? = none,  // Older summaries lack it.
}

pub FadingSummary is Json, Bytes

pub FadingSummary is StandIn {
  fn stand_in(self) -> WrittenFading {
    WrittenFading {
      half_life: @half_life,
      count: @count,
      latest: @latest,
      lowest: @lowest,
      highest: @highest,
      anchor: @anchor,
      offset: @offset,
      varied_at: @varied_at,
      weight: @weight,
      squares: @squares,
      cubes: @cubes,
      gross_cubes: @gross_cubes,
    }
  }

  rejection = "must be a fading summary that some measurements could have"

  // Names and comments here can change freely, but not the steps, or those of what it calls. A
  // program that has saved a FadingPairSummary would then stop compiling, as NOTES.md explains.
  fn from_stand_in(take written: WrittenFading) -> FadingSummary? {
    WrittenFading {
      half_life,
      count,
      latest,
      lowest,
      highest,
      anchor,
      offset,
      varied_at,
      weight,
      squares,
      cubes,
      gross_cubes,
    } = written

    if not is_half_life(half_life) { return none }

    // An empty summary has just one form. Missing gross cubes are filled in here as well as below,
    // since `cubes_scale` needs a weight.
    if count == 0 {
      empty = FadingSummary { half_life }
      filled_in = WrittenFading { ..written, gross_cubes: gross_cubes else Vast {} }
      return if filled_in == empty.stand_in() { empty } else { none }
    }

    // These are the type's claims, which have to hold before a FadingSummary can be built. The
    // other limits are in `is_plausible`, since they need that summary's weight and mean.
    are_finite = latest.is_finite() and lowest.is_finite() and highest.is_finite()
    varies_with_range = if varied_at is some(time) {
      lowest < highest and time.is_finite() and time <= latest
    } else {
      lowest == highest
    }

    if not (are_finite
        and varies_with_range
        and lowest <= anchor <= highest
        and weight.digits > 0
        and squares.digits >= 0) {
      return none
    }

    var summary = FadingSummary {
      half_life,
      count,
      latest,
      lowest,
      highest,
      anchor,
      offset,
      varied_at,
      weight,
      squares,
      cubes,
    }

    // An older summary doesn't say how much has canceled, and so is taken at its word.
    summary.gross_cubes = gross_cubes else summary.cubes_scale()
    if summary.is_plausible() { summary } else { none }
  }
}

// How far rounding may take a total weight or a correlation past its limit, as a part of it.
internal const rounding_allowance = 1e-13

// Tests what holds of any stream, so that a wild sum can't spread through merges. The limits on the
// sums are twice as loose as the exact ones. A spread can fade, and so has no lower limit.
fn FadingSummary.is_plausible(self) -> Bool {
  most_weight = F64(@count) * (1.0 + rounding_allowance)
  if not (1.0 - rounding_allowance <= @total_weight() <= most_weight) { return false }
  if @lowest == @highest {
    return @offset == Vast {}
      and @squares == Vast {}
      and @cubes == Vast {}
      and @gross_cubes == Vast {}
  }

  width = Vast(@highest).minus(Vast(@lowest))
  most_real_cubes = width.times(@padded_squares())
  @count >= 2
    and @lowest <= @vast_mean().to_float() <= @highest
    and @squares.is_at_most(@weight.times(width.squared()).halved(1))
    and @cubes.abs().halved(1).is_at_most(most_real_cubes)
    and @gross_cubes.digits >= 0
    and @gross_cubes.halved(1).is_at_most(most_real_cubes)
}

// The sum of squares may fade to 0 before a sum that it limits does, so this leaves room for that.
internal fn FadingSummary.padded_squares(self) -> Vast { @squares.plus(Vast(1.0).halved(4000)) }
