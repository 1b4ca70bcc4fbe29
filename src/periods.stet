// Turns times into weights.
//
// Multiplying a summary by 2^(-gap / half-life) at each update would round each time, so a weight
// would depend on how many updates it had been through. Instead, time is cut into periods of one
// half-life, starting from 0. A weight is measured against the start of a period, and is worked out
// once, from its own time. Moving on to the next period just halves it, which is exact.

import ./vast { Halvings, Vast, most_halvings }

pub fn is_half_life(length: F64) -> Bool { length.is_finite() and length > 0.0 }

// Returns the weight, from 1 to 2, of a measurement against the start of its own period.
pub fn weight_in_period(time: F64, half_life: F64) -> Vast {
  Vast.two_to_the(phase(time, half_life))
}

// Returns how many periods begin after the earlier time, up to the later one.
pub fn periods_between(earlier: F64, later: F64, half_life: F64) -> Halvings {
  gap = later - earlier
  age = if gap.is_finite() { gap / half_life } else { later / half_life - earlier / half_life }

  // This is a whole number, apart from rounding.
  periods = age - (phase(later, half_life) - phase(earlier, half_life))
  periods.round().to_int_clamped(0, most_halvings)
}

// Returns how far a time is through its period. The remainder keeps digits that time / half_life
// would lose, as it would for a timestamp.
fn phase(time: F64, half_life: F64) -> F64 { time.floor_mod(half_life) / half_life }
