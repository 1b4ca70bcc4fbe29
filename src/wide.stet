// A number with about twice the digits of an F64, for a running mean or sum.
//
// Near 1e15, an F64 moves in steps of 0.125. A mean that was kept in one would ignore smaller
// corrections, and each deviation from it would be off by as much. A sum would lose a little of
// each term, and in a long stream that adds up.

// The number is head + tail, and head is the nearest F64 to it.
pub data Wide { head: F64 = 0.0, tail: F64 = 0.0 }

pub fn Wide.plus(self, step: F64) -> Wide { exact_sum(@head, @tail + step) }

// Returns exactly what `plus` leaves out of its answer.
pub fn Wide.left_out_of_plus(self, step: F64) -> F64 { exact_sum(@tail, step).tail }

// This is Knuth's two-sum, which recovers what the addition rounded off. Don't simplify it.
fn exact_sum(a: F64, b: F64) -> Wide {
  head = a + b
  added = head - a
  Wide { head, tail: (a - (head - added)) + (b - added) }
}

// Adds a term that isn't negative, and so never lowers the head.
pub fn Wide.grown_by(self, term: F64) -> Wide {
  claim not (result.head < @head)

  if @tail + term < 0.0 { Wide { head: @head, tail: @tail + term } } else { @plus(term) }
}

// The heads go first, since they subtract exactly when the two numbers are close.
pub fn Wide.minus(self, other: Wide) -> F64 { (@head - other.head) + (@tail - other.tail) }

// The factor should be a power of two, so that nothing is rounded.
pub fn Wide.times(self, factor: F64) -> Wide { Wide { head: @head * factor, tail: @tail * factor } }

pub fn Wide.bits(self) -> (u64, u64) { (@head.bits(), @tail.bits()) }
