// The textbook two-pass formulas, in exact arithmetic. They share nothing with the package.

import big { Integer }
import runstats { Form }

// Every F64 is a whole number of 2^-1074ths. The extra bits keep square roots precise.
const fraction_bits = 1200

// Each deviation from the mean is multiplied by the count, which keeps it whole.
pub type Column { count: Int, total: Integer, deviations: List<Integer>, times: List<Int> }

pub fn Column.new(values: [F64]) -> Column { Column.repeating(values, List.filled(values.size, 1)) }

// Stands for a stream in which each value comes a given number of times.
pub fn Column.repeating(values: [F64], times: [Int]) -> Column {
  count = times.sum()
  wholes = values.map(to_whole)
  total = add_up(wholes, times)
  deviations = wholes.map(whole => whole.mul_int(count).sub(total))
  Column { count, total, deviations, times }
}

pub fn Column.mean(self) -> F64 { quotient(@total, @denominator()) }

pub fn Column.variance(self, form: Form) -> F64 {
  quotient(@power_sum(2), @denominator().pow(2).mul_int(@divisor(form)))
}

pub fn Column.standard_deviation(self, form: Form) -> F64 {
  quotient(root(@power_sum(2), @divisor(form)), @denominator())
}

pub fn Column.skewness(self, form: Form) -> F64 {
  // The root is taken last, of m3^2 / m2^3, since the moments themselves may not fit in an F64.
  cubes = @power_sum(3)
  square = quotient(cubes.pow(2).mul_int(@count), @power_sum(2).pow(3))
  plain = F64(cubes.sign()) * square.sqrt()
  if form == :population { return plain }
  plain * F64(@count * (@count - 1)).sqrt() / F64(@count - 2)
}

// The skewness that there would be if no cubes canceled.
pub fn Column.skewness_bound(self) -> F64 {
  cubes = add_up(@deviations.map(d => d.abs().pow(3)), @times)
  quotient(cubes.pow(2).mul_int(@count), @power_sum(2).pow(3)).sqrt()
}

pub fn Column.is_constant(self) -> Bool { @deviations.all(d => d.is_zero()) }

pub fn covariance(x: Column, y: Column, form: Form) -> F64 {
  quotient(product_sum(x, y), x.denominator().pow(2).mul_int(x.divisor(form)))
}

// The product of the two standard deviations, which no covariance exceeds. Each bound is divided
// into `parts` before it's rounded, since a part may fit in an F64 when the whole doesn't.
pub fn covariance_bound(x: Column, y: Column, form: Form, parts: Int) -> F64 {
  bound = root(x.power_sum(2).mul(y.power_sum(2)), 1)
  quotient(bound, x.denominator().pow(2).mul_int(x.divisor(form)).mul_int(parts))
}

pub fn slope(x: Column, y: Column) -> F64 { quotient(product_sum(x, y), x.power_sum(2)) }

// The ratio of the two standard deviations, which no slope exceeds.
pub fn slope_bound(x: Column, y: Column, parts: Int) -> F64 {
  quotient(root(y.power_sum(2), 1), root(x.power_sum(2), 1).mul_int(parts))
}

// This is mean(y) - slope * mean(x), over a common denominator.
pub fn intercept(x: Column, y: Column) -> F64 {
  top = y.total.mul(x.power_sum(2)).sub(product_sum(x, y).mul(x.total))
  quotient(top, x.power_sum(2).mul(x.denominator()))
}

// How far the steepest possible line climbs between x = 0 and the mean of x.
pub fn climb_bound(x: Column, y: Column, parts: Int) -> F64 {
  top = root(y.power_sum(2), 1).mul(x.total.abs())
  quotient(top, root(x.power_sum(2), 1).mul(x.denominator()).mul_int(parts))
}

fn product_sum(x: Column, y: Column) -> Integer {
  add_up(List.filled_by(x.times.size, i => x.deviations[i].mul(y.deviations[i])), x.times)
}

fn Column.divisor(self, form: Form) -> Int {
  if form == :sample { @count - 1 } else { @count }
}

fn Column.power_sum(self, power: Size) -> Integer {
  add_up(@deviations.map(d => d.pow(power)), @times)
}

fn Column.denominator(self) -> Integer { Integer.from_int(@count).shl(fraction_bits) }

fn to_whole(value: F64) -> Integer {
  (fraction, exponent) = value.frexp()
  digits = Integer.from_float(fraction.ldexp(53)) else panic("the value is finite")
  digits.shl(Size(exponent - 53 + fraction_bits))
}

fn add_up(terms: [Integer], times: [Int]) -> Integer {
  var total = Integer.from_int(0)
  for i, term in terms { total = total.add(term.mul_int(times[i])) }
  total
}

// Returns the square root of top / bottom.
fn root(top: Integer, bottom: Int) -> Integer {
  division = top.div_rem_floor(Integer.from_int(bottom)) else panic("the divisor isn't zero")
  division.quotient.magnitude.sqrt().to_integer()
}

// Rounds once, to an infinity if the quotient is too large.
fn quotient(top: Integer, bottom: Integer) -> F64 {
  require bottom.sign() > 0

  top.divide_to_float(bottom) else (F64(top.sign()) * F64.infinity())
}
