// Streams of the kinds that numerical code tends to get wrong.

import random

pub type Shape =
  | ordinary
  | skewed
  | large_and_close
  | adjacent_floats
  | constant
  | outlier_first
  | growing
  | any_magnitude
  | huge
  | tiny
  | extremes

pub type Length = Int where 0 <= it <= 40

pub fn stream(shape: Shape, length: Size, seed: u64) -> List<F64> {
  var rng = random.new(seed)
  level = rng.normal()
  edges = [F64.max_value(), F64.max_value().nextafter(0.0), F64.smallest_normal(), 5e-324, 0.0]
  List.filled_by(length, i => match shape {
    :ordinary => 10.0 * level + rng.normal()
    :skewed => (2.0 * rng.normal()).exp()
    :large_and_close => 1e15 * level + rng.normal()
    :adjacent_floats => F64.from_bits(level.bits() + u64(rng.below(2)))
    :constant => level
    :outlier_first => if i == 0 { 1e18 * level } else { rng.normal() }
    :growing => rng.normal().ldexp(i % 1000)
    :any_magnitude => (rng.float() - 0.5).ldexp(rng.between(-1074, 1024))
    :huge => (2.0 * rng.float() - 1.0) * F64.max_value()
    :tiny => rng.normal() * 1e-310
    :extremes => edges[rng.below(edges.size)].copysign(rng.normal())
  })
}

pub data Point { x: F64, y: F64 }

// Two streams with the same seed draw on the same numbers, and so tend to be correlated.
pub data Scatter { x: Shape, y: Shape, length: Length, seed: u64, shares_seed: Bool }

pub fn Scatter.points(self) -> List<Point> {
  y_seed = if @shares_seed { @seed } else { ~@seed }
  zip(stream(@x, @length, @seed), stream(@y, @length, y_seed))
}

pub fn zip(xs: [F64], ys: [F64]) -> List<Point> {
  List.filled_by(xs.size, i => Point { x: xs[i], y: ys[i] })
}
