// Merges summaries of any of the four kinds.

// A trait's line can't name a type by its alias in runstats.
import /src/fading_pair_summary { FadingPairSummary }
import /src/fading_summary { FadingSummary }
import /src/pair_summary { PairSummary }
import /src/problems { HalfLifeRefusal, Refusal }
import /src/summary { Summary }

pub trait Mergeable: Plain {
  absorb(edit self, other: Self) fails HalfLifeRefusal | Refusal
}

pub Summary is Mergeable {
  fn absorb(edit self, other: Summary) { @merge(other) }
}

pub PairSummary is Mergeable {
  fn absorb(edit self, other: PairSummary) { @merge(other) }
}

pub FadingSummary is Mergeable {
  fn absorb(edit self, other: FadingSummary) { @merge(other) }
}

pub FadingPairSummary is Mergeable {
  fn absorb(edit self, other: FadingPairSummary) { @merge(other) }
}

pub fn merged<T: Mergeable>(first: T, second: T) -> T {
  var both = copy first
  both.absorb(second)
  both
}

// Returns the summary of 2^times copies of the stream.
pub fn doubled<T: Mergeable>(summary: T, times: Int = 1) -> T {
  var many = copy summary
  for _ in 0..times { many = merged(many, many) }
  many
}

// Returns the summary of 2^63 - 2 copies of one measurement, which has room for just one more.
pub fn nearly_full<T: Mergeable>(one: T) -> T {
  var many = doubled(one)
  for _ in 0..61 { many = doubled(merged(many, one)) }
  many
}

// Summarizes each record alone, and joins those in a balanced tree of merges.
pub fn merged_by_halves<R, T: Mergeable, E>(records: [R], summary_of: fn([R]) -> T fails E) -> T {
  if records.size <= 1 { return summary_of(records) }
  half = records.size / 2
  first = merged_by_halves(records[..half], summary_of)
  merged(first, merged_by_halves(records[half..], summary_of))
}
