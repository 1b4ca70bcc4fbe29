// The summary of a stream of single measurements.
//
// It works in a unit of its own, a power of two that follows the largest measurement so far. In
// that unit every measurement is between -2 and 2, so a square or a cube can't overflow, and only
// underflows if it's too small to matter. Changing the unit by a power of two loses no digits.

import ./problems { NoAnswer, Refusal }
import ./wide { Wide }

pub type Count = Int where it >= 0

pub type Summary {
  pub readonly count: Count = 0,
  lowest: F64 = 0.0,
  highest: F64 = 0.0,
  center: Wide = Wide {},  // The mean, in the summary's unit.
}

// Returns the summary of no measurements.
pub fn Summary.new() -> Summary { Summary {} }

// Takes in one measurement, in constant time.
pub fn Summary.add(edit self, value: F64) fails Refusal {
  if @refusal(value) is some(reason) { fail reason }
  @update(value)
}

pub fn Summary.mean(self) -> F64 fails NoAnswer {
  if @count == 0 { fail :too_few }
  @center.head * @unit()
}

fn Summary.refusal(self, value: F64) -> Refusal? {
  if not value.is_finite() { return :not_finite }
  if @count == Int.max_value() { return :too_many }
  none
}

// This is Welford's update.
fn Summary.update(edit self, value: F64) {
  if @count == 0 {
    @lowest = value
    @highest = value
  }

  @widen(value, value)
  @count += 1
  gap = Wide { head: value / @unit() }.minus(@center)
  @center = @center.plus(gap / F64(@count))
}

// Stretches the range to cover `lowest` and `highest`, and converts to the unit for that range.
fn Summary.widen(edit self, lowest: F64, highest: F64) {
  if @lowest <= lowest and highest <= @highest { return }

  old_unit = @unit()
  @lowest = min(@lowest, lowest)
  @highest = max(@highest, highest)
  @center = @center.times(old_unit / @unit())
}

// Returns the largest magnitude so far, rounded down to a power of two by dropping its fraction.
fn Summary.unit(self) -> F64 {
  magnitude = max(@lowest.abs(), @highest.abs())
  max(F64.from_bits(magnitude.bits() & 0x7ff0_0000_0000_0000), F64.smallest_normal())
}
