// What a summary says when it can't do as it's asked.

// Why a summary didn't take something in, or the x of a height. It's then left as it was.
pub type Refusal =
  | not_finite          // The measurement, its time or that x is a NaN or an infinity.
  | not_finite_at(Int)  // The record at this index of a batch gave one.
  | too_many            // The count wouldn't fit in an Int.

pub Refusal is Shown {
  fn text(self) -> Text {
    match self {
      :not_finite => "the measurement isn't a finite number"
      :not_finite_at(index) => "the record at index {index} has a measurement that isn't finite"
      :too_many => "a summary can't count more than {Int.max_value()} measurements"
    }
  }
}

// Names the record of a batch that was at fault.
internal fn Refusal.at(self, index: Int) -> Refusal {
  if self is :not_finite { :not_finite_at(index) } else { self }
}

// Why a half-life was refused. It isn't a case of Refusal, since programs that only use plain
// summaries match on all of those.
pub type HalfLifeRefusal =
  | invalid_half_life     // It's zero, negative, infinite or a NaN.
  | different_half_lives  // Two summaries can't be merged, and are left as they were.

pub HalfLifeRefusal is Shown {
  fn text(self) -> Text {
    match self {
      :invalid_half_life => "a half-life must be finite and above zero"
      :different_half_lives => "summaries with different half-lives can't be merged"
    }
  }
}

// Why a statistic has no value.
pub type NoAnswer =
  | too_few  // It's undefined until there are more measurements.
  // It's undefined because the measurements are all the same (for a line, the x values). In a
  // fading summary, it's enough that the recent ones are.
  | no_spread
  | too_large  // It's defined, but beyond the range of an F64, or lost in rounding.

pub NoAnswer is Shown {
  fn text(self) -> Text {
    match self {
      :too_few => "undefined, as there are too few measurements"
      :no_spread => "undefined, as the measurements (for a line, the x values) are all equal, "
        + "or in a fading summary the recent ones are"
      :too_large => "too large for an F64, or lost in rounding"
    }
  }
}

// Keeps an answer that overflowed from reaching the caller.
pub fn in_range(answer: F64) -> F64 fails NoAnswer {
  if not answer.is_finite() { fail :too_large }
  answer
}
