// A plain summary of real measurements reads back exactly.

import ../helpers/formats { check_reads_back }
import ../helpers/merges { doubled, merged }
import ../helpers/streams { Scatter, Shape, stream, zip }
import ../helpers/summaries { summarize_points }

test "a summary reads back exactly" (a: Scatter, b: Scatter) {
  first = summarize_points(a.points())
  check_reads_back(first)
  check_reads_back(first.x)
  both = merged(first, summarize_points(b.points()))
  check_reads_back(both)
  check_reads_back(both.x)
}

test "a summary with a vast count reads back too" (a: Scatter, b: Scatter) {
  many = doubled(summarize_points(a.points()), 57)
  both = merged(many, summarize_points(b.points()))
  check_reads_back(both)
  check_reads_back(both.x)
}

test "pairs on an exact line read back, though rounding may take their correlation past 1" {
  xs = stream(each(Shape.all), each(2, 3, 40, 2000), each(1, 2, 3))
  factor = each(1.0, 0.3, -0.7)
  pairs = summarize_points(zip(xs, xs.map(x => factor * x)))
  check_reads_back(pairs)
  check_reads_back(pairs.x)
}

// Two different values take the variance to its limit, and a lone one takes the mean and skewness.
test "a summary of two different values reads back, in any numbers and order" (
  shape: Shape,
  seed: u64,
  doublings: (Doublings, Doublings),
  later: List<Bool>,
) {
  [a, b] = stream(shape, 2, seed) else panic("two were asked for")
  first = doubled(summarize_points(zip([a], [b])), doublings.0)
  var pairs = merged(first, doubled(summarize_points(zip([b], [a])), doublings.1))
  check_reads_back(pairs)
  check_reads_back(pairs.x)
  for is_first in later {
    if is_first { pairs.add(a, b) } else { pairs.add(b, a) }
    check_reads_back(pairs)
    check_reads_back(pairs.x)
  }
}

type Doublings = Int where 0 <= it <= 61
