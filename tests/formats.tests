import json
import runstats { PairSummary, Summary }
import ./helpers/formats { Saved, check_reads_back, read_saved }
import ./helpers/merges { doubled, merged }
import ./helpers/streams { Scatter, Shape, stream, zip }
import ./helpers/summaries { summarize, summarize_points }

// Summaries outlive the programs that wrote them, so these have to stay readable.
const one_and_three = `{"count":2,"lowest":1,"highest":3,"center":[1,0],"squares":0.5,"cubes":0}`
const with_tails = one_and_three.replace("}", `,"tails":[0,0]}`)
const with_carry = with_tails.replace("}", `,"carry":0}`)

expect json.encode(summarize([1.0, 3.0])) == with_carry
expect json.decode<Summary>(with_tails) == summarize([1.0, 3.0])
expect json.decode<Summary>(one_and_three).variance(:sample) == 2.0

test "pairs that were written with no tails are read" {
  pairs = summarize_points(zip([1.0, 3.0], [6.0, 2.0]))
  y = `{"count":2,"lowest":2,"highest":6,"center":[1,0],"squares":0.5,"cubes":0}`
  text = `{"x":` + one_and_three + `,"y":` + y + `,"products":-0.5}`
  hex = "8333a78badf8b2e2000000000000e0bf86f1060b23252c0841a68545e4e2000000000000e03fe2000000"
    + "000000f03fe2000000000000000062e2000000000000f03fe20000000000000000e20000000000000840"
    + "0286f1060b23252c0841a68545e4e2000000000000e03fe20000000000000040e2000000000000000062"
    + "e2000000000000f03fe20000000000000000e2000000000000184002"
  expect read_saved<PairSummary>(Saved { text, hex }) == pairs
}

test "a summary reads back exactly" (a: Scatter, b: Scatter) {
  first = summarize_points(a.points())
  check_reads_back(first)
  check_reads_back(first.x)
  both = merged(first, summarize_points(b.points()))
  check_reads_back(both)
  check_reads_back(both.x)
}

test "a summary with a vast count reads back too" (a: Scatter, b: Scatter) {
  many = doubled(summarize_points(a.points()), 57)
  both = merged(many, summarize_points(b.points()))
  check_reads_back(both)
  check_reads_back(both.x)
}

test "pairs on an exact line read back, though rounding may take their correlation past 1" {
  xs = stream(each(Shape.all), each(2, 3, 40, 2000), each(1, 2, 3))
  factor = each(1.0, 0.3, -0.7)
  pairs = summarize_points(zip(xs, xs.map(x => factor * x)))
  check_reads_back(pairs)
  check_reads_back(pairs.x)
}

// Two different values take the variance to its limit, and a lone one takes the mean and skewness.
test "a summary of two different values reads back, in any numbers and order" (
  shape: Shape,
  seed: u64,
  doublings: (Doublings, Doublings),
  later: List<Bool>,
) {
  [a, b] = stream(shape, 2, seed) else panic("two were asked for")
  first = doubled(summarize_points(zip([a], [b])), doublings.0)
  var pairs = merged(first, doubled(summarize_points(zip([b], [a])), doublings.1))
  check_reads_back(pairs)
  check_reads_back(pairs.x)
  for is_first in later {
    if is_first { pairs.add(a, b) } else { pairs.add(b, a) }
    check_reads_back(pairs)
    check_reads_back(pairs.x)
  }
}

type Doublings = Int where 0 <= it <= 61

test "a summary that no measurements could have is refused" {
  (good, bad) = each(
    (`"count":2`, `"count":-1`),
    (`"count":2`, `"count":0`),
    (`"count":2`, `"count":1`),
    (`"count":2,`, ""),
    (`"lowest":1`, `"lowest":3`),
    (`"lowest":1`, `"lowest":4`),
    (`"highest":3`, `"highest":"Infinity"`),
    ("[1,0]", "[1.75,0]"),
    ("[1,0]", "[1,0.25]"),
    ("[1,0]", `[1,"NaN"]`),
    (`"squares":0.5`, `"squares":-0.5`),
    (`"squares":0.5`, `"squares":0`),
    (`"squares":0.5`, `"squares":1e300`),
    (`"cubes":0`, `"cubes":"NaN"`),
    (`"cubes":0`, `"cubes":-9`),
    (one_and_three[..], `{}`),
  )

  expect json.decode<Summary>(one_and_three.replace(good, bad)) fails json.Error { .. }
}

test "a summary that no pairs could have is refused" {
  text = json.encode(summarize_points(zip([1.0, 3.0], [3.0, 1.0])))
  (good, bad) = each(
    (`"y":{"count":2`, `"y":{"count":3`),
    (`"products":-0.5`, `"products":-5`),
    (`"products":-0.5`, `"products":"NaN"`),
  )

  expect json.decode<PairSummary>(text.replace(good, bad)) fails json.Error { .. }
}
