// Batches of records, and the functions that pick out their numbers.

import runstats { PairSummary, Summary }
import ../helpers/streams { Length, Scatter, Shape, stream }
import ../helpers/summaries { summarize, summarize_points }

data Sale { shop: Text, cents: Int }
data NotANumber {}
data Missing {}

test "a function picks the number out of each record" {
  sales = [Sale { shop: "north", cents: 250 }, Sale { shop: "south", cents: 750 }]
  expect Summary.of(sales, sale => F64(sale.cents) / 100.0).mean() == 5.0
}

test "batches give what adding one at a time does" (
  shape: Shape,
  length: Length,
  cut: Length,
  seed: u64,
) {
  values = stream(shape, length, seed)
  middle = min(cut, values.size)
  var summary = Summary.of(values[..middle], value => value)
  summary.add_all(values[middle..], value => value)
  expect summary == summarize(values)
}

test "a batch gives what adding one pair at a time does" (scatter: Scatter) {
  var pairs = PairSummary()
  for point in scatter.points() { pairs.add(point.x, point.y) }
  expect pairs == summarize_points(scatter.points())
}

test "the picking function's own failure passes through, and changes nothing" {
  var summary = summarize([1.0])
  expect summary.add_all(
    ["2", "x"],
    text => text.to_float() else fail NotANumber {},
  ) fails NotANumber {}
  expect summary == summarize([1.0])
}

test "either of a pair's picking functions may fail in its own way" {
  var pairs = PairSummary()
  rows: List<(Text, F64?)> = [("1", 2.0), ("x", 3.0)]
  expect pairs.add_all(
    rows,
    row => row.0.to_float() else fail NotANumber {},
    row => row.1 else fail Missing {},
  ) fails NotANumber {}
  expect pairs == PairSummary()

  unfinished: List<(F64, F64?)> = [(1.0, 2.0), (3.0, none)]
  expect pairs.add_all(unfinished, row => row.0, row => row.1 else fail Missing {}) fails Missing {}
  expect pairs == PairSummary()
}
