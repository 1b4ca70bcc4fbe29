// Streams of the kinds that numerical code tends to get wrong.

import random

pub type Shape =
  | ordinary
  | skewed
  | large_and_close
  | adjacent_floats
  | constant
  | outlier_first
  | growing
  | any_magnitude
  | huge
  | tiny
  | extremes

pub type Length = Int where 0 <= it <= 40

pub fn stream(shape: Shape, length: Size, seed: u64) -> List<F64> {
  var rng = random.new(seed)
  level = rng.normal()
  edges = [F64.max_value(), F64.max_value().nextafter(0.0), F64.smallest_normal(), 5e-324, 0.0]
  List.filled_by(length, i => match shape {
    :ordinary => 10.0 * level + rng.normal()
    :skewed => (2.0 * rng.normal()).exp()
    :large_and_close => 1e15 * level + rng.normal()
    :adjacent_floats => F64.from_bits(level.bits() + u64(rng.below(2)))
    :constant => level
    :outlier_first => if i == 0 { 1e18 * level } else { rng.normal() }
    :growing => rng.normal().ldexp(i % 1000)
    :any_magnitude => (rng.float() - 0.5).ldexp(rng.between(-1074, 1024))
    :huge => (2.0 * rng.float() - 1.0) * F64.max_value()
    :tiny => rng.normal() * 1e-310
    :extremes => edges[rng.below(edges.size)].copysign(rng.normal())
  })
}

// Returns x values at which to ask for a line's height: measured ones, the next F64 toward 0 from
// each of those, and others of any size.
pub fn places_to_ask(xs: [F64], seed: u64) -> List<F64> {
  var places: List<F64> = [0.0, F64.max_value(), -F64.max_value()]
  for x in xs.last_items(2) { places.extend([x, x.nextafter(0.0)]) }
  places + stream(:any_magnitude, 2, seed)
}

pub data Point { x: F64, y: F64 }

// Two streams with the same seed draw on the same numbers, and so tend to be correlated.
pub data Scatter { x: Shape, y: Shape, length: Length, seed: u64, shares_seed: Bool }

pub fn Scatter.points(self) -> List<Point> {
  y_seed = if @shares_seed { @seed } else { ~@seed }
  zip(stream(@x, @length, @seed), stream(@y, @length, y_seed))
}

pub fn zip(xs: [F64], ys: [F64]) -> List<Point> {
  List.filled_by(xs.size, i => Point { x: xs[i], y: ys[i] })
}

// Times of the kinds that fading tends to get wrong.
pub type Timing = steady | bursts | late | far_apart | silences | timestamps | any_times(Shape)

pub type HalfLife = one | ordinary | any_magnitude | least | most

pub fn HalfLife.length(self, seed: u64) -> F64 {
  var rng = random.new(seed)
  match self {
    :one => 1.0
    :ordinary => (3.0 * rng.normal()).exp()
    :any_magnitude => (1.0 + rng.float()).ldexp(rng.between(-1074, 1022))
    :least => 5e-324 * F64(1 + rng.below(3))
    :most => F64.max_value() / F64(1 + rng.below(3))
  }
}

pub fn times(timing: Timing, half_life: F64, length: Size, seed: u64) -> List<F64> {
  if timing is :any_times(shape) { return stream(shape, length, seed) }

  var rng = random.new(seed), now = if timing is :timestamps { 1.8e15 } else { 3.0 * rng.normal() }
  silences = [60.0, 400.0, 499.0, 1100.0, 2500.0, 6000.0, 9900.0, 1e6]
  var drawn = List<F64>()
  for _ in 0..length {
    now += match timing {
      :bursts => F64(rng.below(4) / 3)
      :late => 5.0 * rng.normal()
      :far_apart => 150.0 * rng.float()
      :silences if rng.below(6) == 0 => silences[rng.below(silences.size)]
      else => 0.3
    }

    drawn.push((now * half_life).clamp(-F64.max_value(), F64.max_value()))
  }

  drawn
}

// A value and its time.
pub type Reading = (F64, F64)

pub fn all_at(time: F64, values: [F64]) -> List<Reading> { values.map(value => (value, time)) }

// A pair and its time.
pub data Timed { x: F64, y: F64, time: F64 }

pub fn pair_at(time: F64, x: F64, y: F64) -> Timed { Timed { x, y, time } }

// A stream of pairs with times, and the half-life that they fade by.
pub data History { scatter: Scatter, timing: Timing, pace: HalfLife, seed: u64 }

pub fn History.half_life(self) -> F64 { @pace.length(@seed) }

pub fn History.pairs(self) -> List<Timed> {
  points = @scatter.points()
  drawn = times(@timing, @half_life(), points.size, ~@seed)
  List.filled_by(points.size, i => Timed { x: points[i].x, y: points[i].y, time: drawn[i] })
}

// Returns just the x values, with their times.
pub fn History.readings(self) -> List<Reading> { @pairs().map(pair => (pair.x, pair.time)) }

pub fn shuffled<T: Plain>(items: [T], seed: u64) -> List<T> {
  var rng = random.new(seed), order = copy items
  rng.shuffle(edit order)
  order
}
