// In a long stream, each measurement adds very little to a sum, and what's rounded off can add up.

import random
import runstats { PairSummary, Summary }
import ../helpers/checks { check_long_pairs }
import ../helpers/formats { check_reads_back, read_back }
import ../helpers/merges { doubled, merged }
import ../helpers/streams { Point, Shape, stream, zip }
import ../helpers/summaries { summarize, summarize_points }

test "two opposite glitches in a steady stream leave it with no skew" {
  var summary = Summary()
  summary.add(1.0)
  for _ in 0..1_000_000 { summary.add(0.0) }
  summary.add(-1.0)

  // The mean is 0 and the cubes are 1 and -1, so the two-pass formula gives exactly 0.
  expect summary.skewness(:population).is_near(0.0, 1e-12)
}

test "small pairs still count after large ones" {
  // Each of their squares and products is about half of the last digit of its sum.
  (x, y) = (1.48e-8, 1.545e-8)
  var pairs = PairSummary.of([1.0, -1.0], value => value, value => value)
  for _ in 0..1000 {
    pairs.add(x, y)
    pairs.add(-x, -y)
  }

  squares = 2.0 + 2000.0 * x * x
  products = 2.0 + 2000.0 * x * y
  expect pairs.slope().is_near(products / squares, 1e-14)
  expect (pairs.x.variance(:population) * 2002.0).is_near(squares, 1e-14)
  expect (pairs.covariance(:population) * 2002.0).is_near(products, 1e-14)
}

const rounds = 20_000

// A few pairs that come round again and again, so that their roundings don't cancel. They're
// smaller, by some powers of two, than the two pairs before them and the one after.
data Cycle { x: Shape, y: Shape, seeds: (u64, u64), length: CycleLength, halvings: Halvings }

type CycleLength = Int where 1 <= it <= 3
type Halvings = Int where 0 <= it <= 40

test "a long stream is as accurate as a short one, whether it's added or merged" (
  cycle: Cycle,
  is_merged: Bool,
) {
  size = 3 + cycle.length
  drawn = zip(stream(cycle.x, size, cycle.seeds.0), stream(cycle.y, size, cycle.seeds.1))
  scale = 1.0.ldexp(-cycle.halvings)
  repeated = drawn[3..].map(point => Point { x: point.x * scale, y: point.y * scale })

  var pairs = summarize_points(drawn[..2])
  one_round = summarize_points(repeated)
  for _ in 0..rounds {
    if is_merged { pairs.merge(one_round) } else { pairs.add_all(repeated, p => p.x, p => p.y) }
  }

  pairs.add(drawn[2].x, drawn[2].y)
  check_long_pairs(pairs, drawn[..3] + repeated, [1, 1, 1] + List.filled(cycle.length, rounds))
  check_reads_back(pairs)
}

// How each of a stream's last measurements gets into the summary.
type Route = added | merged | added_after_reading_back

// Returns values that are all within a few F64s of each other, of any size.
fn neighbors(count: Size, edit rng: random.Rng) -> List<F64> {
  level = rng.normal().ldexp(rng.between(-1074, 1020))
  List.filled_by(count, _ => F64.from_bits(level.bits() + u64(rng.below(3))))
}

// The longer the past, the less each update changes. Merges make a past of up to 2^61 pairs, so a
// few thousand more show rounding that would take far longer to build up from the start. A height
// shows it first, if the y values aren't so close that rounding the answer hides it.
test "measurements after a vast past count in full, however close the values are" (
  route: Route,
  seed: u64,
) {
  var rng = random.new(seed)
  points = zip(neighbors(3, edit rng), stream(:ordinary, 3, seed))
  most_doublings = rng.between(48, 60)
  var pairs = PairSummary(), times = List<Int>()
  for point in points[..2] {
    doublings = most_doublings - rng.below(3)
    pairs.merge(doubled(summarize_points([point]), doublings))
    times.push(1 << doublings)
  }

  last = summarize_points(points[2..])
  for _ in 0..rounds {
    if route == :added_after_reading_back { pairs = read_back(pairs, :bytes) }
    if route == :merged { pairs.merge(last) } else { pairs.add(points[2].x, points[2].y) }
  }

  check_long_pairs(pairs, points, times + [rounds])
  check_reads_back(pairs)
}

test "a height stays accurate in a long stream whose x values are adjacent F64s" {
  (low, step) = (1e15, 0.125)
  var pairs = PairSummary()
  for i in 0..1_000_000 {
    y = if i % 7 < 3 { 1.0 } else { 0.0 }
    pairs.add(low + step * y, y)
  }

  expect pairs.height_at(low).is_near(0.0, 1e-13)
  expect pairs.height_at(low + step).is_near(1.0, 1e-13)
}

// The proof that there's always an answer stops at 10^13 measurements, and this goes far past it.
test "a stream that's repeated a vast number of times keeps its statistics" {
  once = summarize([2.0, 4.0, 4.0, 4.0, 5.0, 5.0, 7.0, 9.0])
  var many = doubled(once, each(30, 45, 59))
  many.merge(once)

  n = F64(many.count)
  expect many.mean() == 5.0
  expect many.variance(:population).is_near(4.0, 1e-14)
  expect many.variance(:sample).is_near(4.0 + 4.0 / n, 1e-14)
  expect many.skewness(:population).is_near(0.65625, 1e-14)
  expect many.skewness(:sample).is_near(0.65625 * (1.0 + 1.5 / n), 1e-14)
}

test "one measurement still counts beside 2^62 others" {
  many = doubled(summarize([F64.max_value()]), 62)
  both = merged(summarize([-F64.max_value()]), many)
  expect both.mean() == F64.max_value()
  expect (both.standard_deviation(:population) / F64.max_value()).is_near(1.0.ldexp(-30), 1e-24)
  expect both.skewness(:population).is_near(-(1.0.ldexp(31)), 1e-5)
}
