// As a reading fades, its cube can come to dwarf the variance. If such cubes cancel, what's left of
// them may be only rounding, which mustn't be given as a skewness.

import random
import runstats { FadingPairSummary, FadingSummary }
import ../helpers/fading_checks { check_fading_pairs, check_zero_or_withheld }
import ../helpers/formats { Format, read_back }
import ../helpers/merges { merged }
import ../helpers/streams { Reading, Timed, all_at, shuffled }
import ../helpers/summaries { fade, fade_pairs }

// Adds 20 at each whole time after the latest one.
fn settled(start: FadingSummary, until: Int) -> FadingSummary {
  var summary = copy start
  while summary.latest_time() < F64(until) { summary.add(20.0, summary.latest_time() + 1.0) }
  summary
}

// Checks a summary of 19, 20 and 21 at time 0, which has settled until one of the times in `ends`.
fn check_symmetric(summary: FadingSummary) {
  time = summary.latest_time()
  if time == 30.0 {
    expect summary.skewness().is_near(0.0, 1e-9)
  } else if time == 520.0 {
    expect summary.skewness() fails :no_spread
  } else {
    check_zero_or_withheld(summary)
  }

  if time == 300.0 {
    expect summary.mean() == 20.0 and summary.variance().is_near(4.909093465e-91, 1e-100)
  }
}

const ends: List<Int> = [30, 240, 300, 500, 520]

const orders: List<[F64; 3]> = [
  [19.0, 20.0, 21.0],
  [19.0, 21.0, 20.0],
  [20.0, 19.0, 21.0],
  [20.0, 21.0, 19.0],
  [21.0, 19.0, 20.0],
  [21.0, 20.0, 19.0],
]

test "a sensor that settles after symmetric values has no made-up skewness" {
  check_symmetric(settled(fade(1.0, all_at(0.0, each(orders))), each(ends)))
}

test "neither half of a summary of such pairs has a made-up skewness" {
  var pairs = FadingPairSummary.of(1.0, each(orders), value => value, value => value, _ => 0.0)
  for time in 1..=each(ends) { pairs.add(20.0, 20.0, F64(time)) }
  check_symmetric(each(pairs.x, pairs.y))
}

test "symmetric values that come in by a merge give no made-up skewness" {
  start = fade(1.0, all_at(0.0, each(orders)))
  rest = fade(1.0, [(20.0, 1.0)])
  end = each(ends)
  check_symmetric(merged(settled(rest, end), start))
  check_symmetric(settled(merged(rest, start), end))
}

test "symmetric values that were written and read back give no made-up skewness" {
  written = settled(fade(1.0, all_at(0.0, each(orders))), 1)
  start = read_back(written, each(Format.all))
  check_symmetric(settled(start, each(ends)))
}

test "a huge skewness that's real is still given" {
  start = fade(1.0, all_at(0.0, [19.0, 20.0, 22.0]))
  expect settled(start, 10).skewness().is_near(28.31543293, 1e-8)
  expect settled(start, 60).skewness().is_near(950_731_539.2, 0.1)
  expect settled(start, 300).skewness().is_near(1.263738978e45, 1e36)
}

test "opposite wild readings give no made-up skewness, and then fade" {
  var summary = fade(1.0, all_at(0.0, [-3.4e38, 0.0, 3.4e38]))
  for time in 1..=500 {
    summary.add_all([-1.0, 1.0], value => value, _ => F64(time))
    check_zero_or_withheld(summary)
    if time == 30 { expect summary.skewness().is_near(0.0, 1e-9) }
    if time >= 400 { expect summary.skewness().is_near(0.0, 1e-13) }
  }
}

test "the skewness is back as soon as the sensor moves" {
  var summary = settled(fade(1.0, all_at(0.0, each(orders))), 300)
  summary.add_all([301.0, 302.0], _ => 23.0, time => time)
  expect summary.mean() == 22.25 and summary.variance() == 1.6875
  expect summary.skewness().is_near(-1.154700538, 1e-9)
}

test "a real skewness is given for as long as it fits in an F64" {
  // The skewness is the square root of how many times the recent pair outweighs the wild reading.
  var summary = fade(1.0, all_at(0.0, [1e300]))
  summary.add_all([-1e-300, 1e-300], value => value, _ => 2045.0)
  expect (summary.skewness() / 1.0.ldexp(1023)).is_near(1.0, 1e-13)

  summary.add_all([-1e-300, 1e-300], value => value, _ => 2049.0)
  expect summary.skewness() fails :too_large
}

// How closely the cubes of the old readings cancel.
type Balance =
  | exact   // Each has a mirror image at the same time.
  | tilted  // Each image is a little too far out, which leaves a real skewness.
  | lagged  // Each image is older and farther out, so the rounding of the weights matters too.

// Returns some old readings that cancel, and then a few that are level, or vary by much less.
fn canceling_readings(balance: Balance, is_stuck: Bool, half_life: F64, seed: u64) -> List<Timed> {
  var rng = random.new(seed), readings = List<Reading>()
  level = [0.0, 20.0, -1e15][rng.below(3)]
  wildness = rng.below([10, 130, 1000][rng.below(3)])
  for _ in 0..=rng.below(4) {
    distance = F64(1 + rng.below(99)).ldexp(wildness)
    time = 5.0 * rng.normal()
    lag = if balance == :lagged { 3.0 * rng.float() } else { 0.0 }
    stretch = if balance == :tilted { 1.0 + 1.0.ldexp(-rng.below(53)) } else { (lag / 3.0).exp2() }
    readings.extend([(level + distance, time), (level - distance * stretch, time - lag)])
  }

  // These ages pass through the stages at which the old cubes dwarf the rest, and then fade away.
  age = rng.float() * [100.0, 520.0, 3.2 * F64(wildness)][rng.below(3)]
  for _ in 0..=rng.below(4) {
    distance = if is_stuck { 0.0 } else { F64(1 + rng.below(3)) }
    time = age + rng.normal()
    readings.extend([(level + distance, time), (level - distance, time)])
  }

  readings.map(((x, time)) => Timed { x, y: -x, time: time * half_life })
}

// Cuts the readings up at random, and merges the pieces. Some are written and read back on the way.
fn gathered(half_life: F64, readings: [Timed], edit rng: random.Rng) -> FadingPairSummary {
  if readings.size < 2 or rng.below(3) == 0 { return fade_pairs(half_life, readings) }

  cut = rng.below(readings.size)
  first = gathered(half_life, readings[..cut], edit rng)
  both = merged(first, gathered(half_life, readings[cut..], edit rng))
  match rng.below(3) {
    0 => read_back(both, :json)
    1 => read_back(both, :bytes)
    else => both
  }
}

test "a skewness is right or withheld, however its cubes cancel and its readings arrive" (
  balance: Balance,
  is_stuck: Bool,
  seed: u64,
) {
  var rng = random.new(~seed)
  half_life = rng.normal().exp()
  readings = canceling_readings(balance, is_stuck, half_life, seed)
  check_fading_pairs(fade_pairs(half_life, readings), half_life, readings)
  late = shuffled(readings, seed)
  check_fading_pairs(gathered(half_life, late, edit rng), half_life, readings)
}
