// The summary of a stream of (x, y) pairs.

part pair_summary/lemmas

import bytes { Bytes }
import json { Json }
import ./count { Count }
import ./problems { NoAnswer, Refusal, in_range }
import ./summary {
  Form, Summary, between_groups, combine, gap_limit, is_bounded_sum, is_no_larger, proved_count,
  ratio_is_a_fraction, shrinks, signed_sum_limit, signed_sums_add,
}
import ./vast { Vast }
import ./wide { Wide }

pub type PairSummary {
  pub readonly x: Summary = Summary(),
  pub readonly y: Summary = Summary(),

  // The sum of the products of the deviations, in x's unit times y's.
  products: Wide = Wide {},
}
  claim @x.count == @y.count
  claim if @x.count == 0 { identical(@products, Wide {}) }

  // The sum is never a NaN or an infinity.
  claim if 1 <= @x.count <= proved_count { is_bounded_sum(@products, signed_sum_limit, @x.count) }

// Returns the summary of no pairs.
pub fn PairSummary.new() -> PairSummary { PairSummary {} }

// Returns the summary of the pair that `pick_x` and `pick_y` find in each record.
pub fn PairSummary.of<T: Any, E>(
  records: [T],
  pick_x: fn(T) -> F64 fails E,
  pick_y: fn(T) -> F64 fails E,
) -> PairSummary fails Refusal | E {
  var pairs = PairSummary()
  pairs.add_all(records, pick_x, pick_y)
  pairs
}

// Takes in one pair, in constant time. If either half is refused, neither is taken in.
pub fn PairSummary.add(edit self, x: F64, y: F64) fails Refusal {
  claim fails == (not x.is_finite() or not y.is_finite() or old @x.count == Int.max_value())
  claim if fails { (fails :not_finite) or (fails :too_many) }
  claim if fails :not_finite { not x.is_finite() or not y.is_finite() }
  claim if fails :too_many { old @x.count == Int.max_value() }
  claim if succeeds { @x.count == old @x.count + 1 } else { identical(self, old self) }
  claim if succeeds { @x.spans((old @x).ends() + [x]) }
  claim if succeeds { @y.spans((old @y).ends() + [y]) }
  claim never allocates

  if @x.refusal(x) is some(reason) { fail reason }
  if @y.refusal(y) is some(reason) { fail reason }
  @update(x, y)
}

// Takes in the pair that `pick_x` and `pick_y` find in each record. If one is refused, or either
// function fails, none of the batch is taken in.
pub fn PairSummary.add_all<T: Any, E>(
  edit self,
  records: [T],
  pick_x: fn(T) -> F64 fails E,
  pick_y: fn(T) -> F64 fails E,
) fails Refusal | E {
  claim if succeeds { @x.count == old @x.count + records.size } else { identical(self, old self) }
  claim if succeeds {
    @x.spans((old @x).ends() + records.map(record => pick_x(record)))
      and @y.spans((old @y).ends() + records.map(record => pick_y(record)))
  }

  var draft = self
  for index, record in records {
    // The prover can do without these, but they say what the lemma below keeps true.
    invariant draft.x.spans(@x.ends() + records[..index].map(seen => pick_x(seen)))
    invariant draft.y.spans(@y.ends() + records[..index].map(seen => pick_y(seen)))

    x = pick_x(record)
    y = pick_y(record)
    spec before = draft
    draft.add(x, y) catch reason { fail reason.at(index) }
    proof spans_one_more(before.x, draft.x, @x.ends(), records, index, seen => pick_x(seen))
    proof spans_one_more(before.y, draft.y, @y.ends(), records, index, seen => pick_y(seen))
  }

  self = draft
}

// Takes in all that another summary stands for, in constant time.
pub fn PairSummary.merge(edit self, other: PairSummary) fails Refusal {
  claim fails == (old @x.count + other.x.count > Int.max_value())
  claim if fails { fails :too_many }
  claim if succeeds { @x.count == old @x.count + other.x.count } else { identical(self, old self) }
  claim if succeeds { @x.spans((old @x).ends() + other.x.ends()) }
  claim if succeeds { @y.spans((old @y).ends() + other.y.ends()) }
  claim if other.x.count == 0 { identical(self, old self) }
  claim if old @x.count == 0 { identical(self, other) }
  claim never allocates

  if other.count() > Int.max_value() - @count() { fail :too_many }
  if other.count() == 0 { return }

  self = if @count() == 0 {
    other
  } else if (@x.order(), @y.order(), @products.bits())
      >= (other.x.order(), other.y.order(), other.products.bits()) {
    combine_pairs(self, other)
  } else {
    combine_pairs(other, self)
  }
}

pub fn PairSummary.count(self) -> Int { @x.count }

// Divides by n for a population, and by n - 1 for a sample, which needs two pairs.
pub fn PairSummary.covariance(self, form: Form) -> F64 fails NoAnswer {
  claim (fails :too_few) == (@x.count == 0 or (@x.count == 1 and form == :sample))
  claim never (fails :no_spread)
  claim if succeeds { result.is_finite() }

  // The units are applied in one step, since either alone may take the answer out of range.
  in_units = @products.head / form.divisor(@count())
  in_range(in_units.ldexp(@x.unit_exponent() + @y.unit_exponent()))
}

// The slope of the least-squares line, y = slope * x + intercept. It needs two different x values.
pub fn PairSummary.slope(self) -> F64 fails NoAnswer {
  claim (fails :too_few) == (@x.count < 2)
  claim (fails :no_spread) == (@x.count >= 2 and @x.ends()[0] == @x.ends()[1])
  claim if succeeds { result.is_finite() }

  in_range(@slope_in_units().ldexp(@y.unit_exponent() - @x.unit_exponent()))
}

// The height of the least-squares line where x is 0. It's defined whenever the slope is.
pub fn PairSummary.intercept(self) -> F64 fails NoAnswer {
  claim (fails :too_few) == (@x.count < 2)
  claim (fails :no_spread) == (@x.count >= 2 and @x.ends()[0] == @x.ends()[1])
  claim if succeeds { result.is_finite() }

  in_range((@y.center.head - @slope_in_units() * @x.center.head) * @y.unit())
}

// The height of the least-squares line at any finite x. It's defined whenever the slope is.
pub fn PairSummary.height_at(self, x: F64) -> F64 fails Refusal | NoAnswer {
  claim if x.is_finite() { never (fails Refusal) } else { fails Refusal.not_finite }
  claim (fails NoAnswer.too_few) == (x.is_finite() and @x.count < 2)
  claim (fails NoAnswer.no_spread)
    == (x.is_finite() and @x.count >= 2 and @x.ends()[0] == @x.ends()[1])
  claim if succeeds { result.is_finite() }

  if not x.is_finite() { fail Refusal.not_finite }

  // This starts from the means, since a climb from the intercept can cancel every digit. It's in
  // Vasts, since the slope or the climb may overflow an F64 when the height doesn't.
  slope = Vast(@slope_in_units()).times(Vast(@y.unit())).times(Vast(1.0 / @x.unit()))
  in_range(@y.vast_mean().plus(slope.times(@x.deviation_of(x))).to_float())
}

fn PairSummary.slope_in_units(self) -> F64 fails NoAnswer {
  if @count() < 2 { fail :too_few }
  if not @x.has_spread() { fail :no_spread }
  @products.head / @x.squares.head
}

fn PairSummary.update(edit self, new_x: F64, new_y: F64) {
  require @count() < Int.max_value(), new_x.is_finite(), new_y.is_finite()

  var x = @x, y = @y
  x_gap = x.update(new_x)
  y_gap = y.update(new_y)
  growth = between_groups(x_gap * y_gap, @count(), 1)
  products = @products_in(x.unit(), y.unit())
  proof products_add(products, Wide {}, x_gap, y_gap, @count(), 1)
  self = PairSummary { x, y, products: products.plus(growth) }
}

fn combine_pairs(a: PairSummary, b: PairSummary) -> PairSummary {
  require a.count() >= b.count() >= 1, a.count() <= Int.max_value() - b.count()

  x = combine(a.x, b.x)
  y = combine(a.y, b.y)
  x_gap = a.x.gap_to(b.x, x.unit())
  y_gap = a.y.gap_to(b.y, y.unit())
  growth = between_groups(x_gap * y_gap, a.count(), b.count())
  a_products = a.products_in(x.unit(), y.unit())
  b_products = b.products_in(x.unit(), y.unit())
  prove x.unit().is_finite() and y.unit().is_finite()
  prove if x.count <= proved_count { x_gap.abs() <= gap_limit and y_gap.abs() <= gap_limit }
  proof products_add(a_products, b_products, x_gap, y_gap, a.count(), b.count())
  PairSummary { x, y, products: a_products.plus(b_products.head + growth) }
}

// Converts the sum of products to units that are at least as large as its own.
fn PairSummary.products_in(self, x_unit: F64, y_unit: F64) -> Wide {
  claim if @x.count <= proved_count
      and x_unit >= @x.unit()
      and y_unit >= @y.unit()
      and x_unit.is_finite()
      and y_unit.is_finite() {
    is_no_larger(result, @products)
  }

  proof ratio_is_a_fraction(@x.unit(), x_unit)
  proof ratio_is_a_fraction(@y.unit(), y_unit)
  proof shrinks(@products, @x.unit() / x_unit)
  proof shrinks(@products.times(@x.unit() / x_unit), @y.unit() / y_unit)
  @products.times(@x.unit() / x_unit).times(@y.unit() / y_unit)
}

// What a summary of pairs is written as. Older ones have no tail.
pub data WrittenPairs { x: Summary, y: Summary, products: F64, products_tail: F64 = 0.0 }

pub PairSummary is Json, Bytes

pub PairSummary is StandIn {
  fn stand_in(self) -> WrittenPairs {
    WrittenPairs { x: @x, y: @y, products: @products.head, products_tail: @products.tail }
  }

  rejection = "must be a summary that some pairs could have"

  fn from_stand_in(take written: WrittenPairs) -> PairSummary? {
    WrittenPairs { x, y, products, products_tail } = written

    // This is the Cauchy-Schwarz inequality, which says that a correlation is between -1 and 1.
    limit = (x.squares.head * y.squares.head).sqrt() * (1.0 + correlation_allowance(x.count))
    is_plausible =
      x.count == y.count and products.abs() <= limit and products + products_tail == products
    if not is_plausible { return none }
    if x.count == 0 { return PairSummary() }
    PairSummary { x, y, products: Wide { head: products, tail: products_tail } }
  }
}

// Returns how far past 1 a correlation may be. In older summaries, which have no tails, each pair
// could add its own rounding, so a fixed allowance would refuse that of a long stream.
fn correlation_allowance(count: Count) -> F64 { min(1e-13 + F64(count) * 1e-15, 0.25) }
