// The textbook two-pass formulas, in exact arithmetic. They share nothing with the package.

import big { Integer }
import runstats { Form }

// Every F64 is a whole number of 2^-1074ths. The extra bits keep square roots precise.
const fraction_bits = 1200

// Each deviation from the mean is multiplied by the count, which keeps it whole.
pub type Column { count: Integer, total: Integer, deviations: List<Integer>, times: List<Integer> }

pub fn Column.new(values: [F64]) -> Column { Column.repeating(values, List.filled(values.size, 1)) }

// Stands for a stream in which each value comes a given number of times.
pub fn Column.repeating(values: [F64], times: [Int]) -> Column {
  Column.weighted(values, times.map(n => Integer.from_int(n)))
}

// In the population formulas, a whole weight is the same as that many repeats.
pub fn Column.weighted(values: [F64], times: [Integer]) -> Column {
  var count = Integer.from_int(0)
  for n in times { count = count.add(n) }
  wholes = values.map(to_whole)
  total = add_up(wholes, times)
  deviations = wholes.map(whole => whole.mul(count).sub(total))
  Column { count, total, deviations, times }
}

// Even the cube of the largest F64 counts for nothing at this age, beside that of the smallest.
const oldest_age = 10_000

// Returns the age in whole half-lives, and the fraction of one that's left, or none if it's older.
pub fn age(time: F64, latest: F64, half_life: F64) -> (Int, F64)? {
  division = to_whole(latest).sub(to_whole(time)).div_rem_floor(to_whole(half_life))
    else panic("a half-life isn't zero")
  whole = try division.quotient.to_int()
  if whole >= oldest_age { return none }
  (whole, quotient(division.remainder, to_whole(half_life)))
}

// Returns 2^-age for each age, all multiplied by one number that makes them whole. Only the power
// of the fraction is rounded.
pub fn weights(ages: [(Int, F64)]) -> List<Integer> {
  oldest = ages.map(age => age.0).max() else return []
  ages.map(((whole, fraction)) => {
    digits = Integer.from_float(0.5.pow(fraction).ldexp(53)) else panic("it's from 0.5 to 1")
    digits.shl(Size(oldest - whole))
  })
}

// Returns the sum of the weights, given that the largest is 1.
pub fn Column.total_weight(self) -> F64 {
  var largest = @times[0]
  for weight in @times {
    if weight.compare(largest) > 0 { largest = weight }
  }

  quotient(@count, largest)
}

pub fn Column.mean(self) -> F64 { quotient(@total, @denominator()) }

pub fn Column.variance(self, form: Form) -> F64 {
  quotient(@power_sum(2), @denominator().pow(2).mul(@divisor(form)))
}

pub fn Column.standard_deviation(self, form: Form) -> F64 {
  quotient(mean_root(@power_sum(2), @divisor(form)), @denominator())
}

pub fn Column.skewness(self, form: Form) -> F64 {
  plain = @standardized(@power_sum(3), 1)
  if form == :population { return plain }
  n = @count.to_int() else panic("a sample has no weights")
  plain * (F64(n) * F64(n - 1)).sqrt() / F64(n - 2)
}

// The skewness that there would be if no cubes canceled.
pub fn Column.skewness_bound(self, parts: Int) -> F64 {
  @standardized(add_up(@deviations.map(d => d.abs().pow(3)), @times), parts)
}

// This is m3 / m2^1.5. It's rounded last, since the moments themselves may not fit in an F64.
fn Column.standardized(self, cubes: Integer, parts: Int) -> F64 {
  quotient(cubes, @power_sum(2).mul(mean_root(@power_sum(2), @count)).mul_int(parts))
}

pub fn Column.is_constant(self) -> Bool { @deviations.all(d => d.is_zero()) }

pub fn covariance(x: Column, y: Column, form: Form) -> F64 {
  quotient(product_sum(x, y), x.denominator().pow(2).mul(x.divisor(form)))
}

// The product of the two standard deviations, which no covariance exceeds. Each bound is divided
// into `parts` before it's rounded, since a part may fit in an F64 when the whole doesn't.
pub fn covariance_bound(x: Column, y: Column, form: Form, parts: Int) -> F64 {
  bound = root(x.power_sum(2).mul(y.power_sum(2)))
  quotient(bound, x.denominator().pow(2).mul(x.divisor(form)).mul_int(parts))
}

pub fn slope(x: Column, y: Column) -> F64 { quotient(product_sum(x, y), x.power_sum(2)) }

// The ratio of the two standard deviations, which no slope exceeds.
pub fn slope_bound(x: Column, y: Column, parts: Int) -> F64 {
  quotient(root(y.power_sum(2)), root(x.power_sum(2)).mul_int(parts))
}

// This is mean(y) - slope * mean(x), over a common denominator.
pub fn intercept(x: Column, y: Column) -> F64 {
  top = y.total.mul(x.power_sum(2)).sub(product_sum(x, y).mul(x.total))
  quotient(top, x.power_sum(2).mul(x.denominator()))
}

// How far the steepest possible line climbs between x = 0 and the mean of x.
pub fn climb_bound(x: Column, y: Column, parts: Int) -> F64 {
  top = root(y.power_sum(2)).mul(x.total.abs())
  quotient(top, root(x.power_sum(2)).mul(x.denominator()).mul_int(parts))
}

// This is mean(y) + slope * (at - mean(x)), over a common denominator.
pub fn height(x: Column, y: Column, at: F64) -> F64 {
  top = y.total.mul(x.power_sum(2)).add(product_sum(x, y).mul(x.deviation_of(at)))
  quotient(top, x.power_sum(2).mul(x.denominator()))
}

// The standard deviation of y, and how far the steepest possible line climbs between the mean of x
// and `at`. It leaves out the size of the means, so large and close values get no more room.
pub fn height_bound(x: Column, y: Column, at: F64, parts: Int) -> F64 {
  distance = mean_root(x.power_sum(2), x.count).add(x.deviation_of(at).abs())
  top = root(y.power_sum(2)).mul(distance)
  quotient(top, root(x.power_sum(2)).mul(x.denominator()).mul_int(parts))
}

fn Column.deviation_of(self, value: F64) -> Integer { to_whole(value).mul(@count).sub(@total) }

fn product_sum(x: Column, y: Column) -> Integer {
  add_up(List.filled_by(x.times.size, i => x.deviations[i].mul(y.deviations[i])), x.times)
}

fn Column.divisor(self, form: Form) -> Integer {
  if form == :sample { @count.sub_int(1) } else { @count }
}

fn Column.power_sum(self, power: Size) -> Integer {
  add_up(@deviations.map(d => d.pow(power)), @times)
}

fn Column.denominator(self) -> Integer { @count.shl(fraction_bits) }

fn to_whole(value: F64) -> Integer {
  (fraction, exponent) = value.frexp()
  digits = Integer.from_float(fraction.ldexp(53)) else panic("the value is finite")
  digits.shl(Size(exponent - 53 + fraction_bits))
}

fn add_up(terms: [Integer], times: [Integer]) -> Integer {
  var total = Integer.from_int(0)
  for i, term in terms { total = total.add(term.mul(times[i])) }
  total
}

fn root(square: Integer) -> Integer { square.magnitude.sqrt().to_integer() }

// Returns the square root of top / bottom.
fn mean_root(top: Integer, bottom: Integer) -> Integer {
  division = top.div_rem_floor(bottom) else panic("the divisor isn't zero")
  root(division.quotient)
}

// Rounds once, to an infinity if the quotient is too large.
fn quotient(top: Integer, bottom: Integer) -> F64 {
  require bottom.sign() > 0

  top.divide_to_float(bottom) else (F64(top.sign()) * F64.infinity())
}
