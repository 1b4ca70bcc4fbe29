// How a summary is written as JSON or bytes, and the limits on one that's read.

part of summary

// What a summary is written as. Only the tails and the carry, which older summaries lack, may be
// left out, so that other data isn't read as an empty one.
pub data Written {
  count: Count,
  lowest: F64,
  highest: F64,
  center: (F64, F64),
  squares: F64,
  cubes: F64,
  tails: (F64, F64) = (0.0, 0.0),  // Those of the squares and the cubes.
  carry: F64 = 0.0,
}

pub Summary is Json, Bytes

pub Summary is StandIn {
  fn stand_in(self) -> Written {
    Written {
      count: @count,
      lowest: @lowest,
      highest: @highest,
      center: (@center.head, @center.tail),
      squares: @squares.head,
      cubes: @cubes.head,
      tails: (@squares.tail, @cubes.tail),
      carry: @carry,
    }
  }

  rejection = "must be a summary that some measurements could have"

  fn from_stand_in(take written: Written) -> Summary? {
    Written { count, lowest, highest, center, squares, cubes, tails, carry } = written
    if not (lowest.is_finite() and highest.is_finite() and lowest <= highest and squares >= 0.0) {
      return none
    }

    if count == 0 {
      return if written == Summary().stand_in() { Summary() } else { none }
    }

    if not written.is_plausible() { return none }
    Summary {
      count,
      lowest,
      highest,
      center: Wide { head: center.0, tail: center.1 },
      squares: Wide { head: squares, tail: tails.0 },
      cubes: Wide { head: cubes, tail: tails.1 },
      carry,
    }
  }
}

// Tests what holds of any stream, so that a NaN or a wild sum can't spread through merges. The
// limits on the sums are twice as loose as the exact ones, to leave room for rounding.
fn Written.is_plausible(self) -> Bool {
  require @lowest.is_finite(), @highest.is_finite(), @lowest <= @highest

  unit = unit_for(max(@lowest.abs(), @highest.abs()))
  proof fits_unit(@lowest, @highest, @lowest)
  proof fits_unit(@lowest, @highest, @highest)
  low = @lowest / unit
  high = @highest / unit
  (head, tail) = @center
  if not (@squares + @tails.0 == @squares and @cubes + @tails.1 == @cubes) { return false }
  if @lowest == @highest {
    return head == low and tail == 0.0 and @carry == 0.0 and @squares == 0.0 and @cubes == 0.0
  }

  width = high - low
  @count >= 2
    and low <= head <= high
    and head + tail == head
    and @carry.abs() <= width * F64.epsilon()
    and width * width / 4.0 <= @squares <= F64(@count) * width * width / 2.0
    and @cubes.abs() <= 2.0 * width * @squares
}
