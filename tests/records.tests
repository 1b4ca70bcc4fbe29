import runstats { PairSummary, Refusal, Summary }
import ./helpers/streams { Length, Shape, stream }
import ./helpers/summaries { summarize }

data Sale { shop: Text, cents: Int }
data NotANumber {}
data Missing {}

test "a function picks the number out of each record" {
  sales = [Sale { shop: "north", cents: 250 }, Sale { shop: "south", cents: 750 }]
  expect Summary.of(sales, sale => F64(sale.cents) / 100.0).mean() == 5.0
}

test "batches give what adding one at a time does" (
  shape: Shape,
  length: Length,
  cut: Length,
  seed: u64,
) {
  values = stream(shape, length, seed)
  middle = min(cut, values.size)
  var summary = Summary.of(values[..middle], value => value)
  summary.add_all(values[middle..], value => value)
  expect summary == summarize(values)
}

test "a batch names its first bad record, and none of it is taken in" {
  var summary = summarize([1.0])
  bad = each(F64.nan(), F64.infinity(), -F64.infinity())
  expect summary.add_all([5.0, 6.0, bad, bad], value => value) fails :not_finite_at(2)
  expect summary == summarize([1.0])
}

test "the picking function's own failure passes through, and changes nothing" {
  var summary = summarize([1.0])
  expect summary.add_all(
    ["2", "x"],
    text => text.to_float() else fail NotANumber {},
  ) fails NotANumber {}
  expect summary == summarize([1.0])
}

expect "{Refusal.not_finite_at(2)}" == "the record at index 2 has a measurement that isn't finite"

test "either of a pair's picking functions may fail in its own way" {
  var pairs = PairSummary()
  rows: List<(Text, F64?)> = [("1", 2.0), ("x", 3.0)]
  expect pairs.add_all(
    rows,
    row => row.0.to_float() else fail NotANumber {},
    row => row.1 else fail Missing {},
  ) fails NotANumber {}
  expect pairs == PairSummary()

  unfinished: List<(F64, F64?)> = [(1.0, 2.0), (3.0, none)]
  expect pairs.add_all(unfinished, row => row.0, row => row.1 else fail Missing {}) fails Missing {}
  expect pairs == PairSummary()
}
