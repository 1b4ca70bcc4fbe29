import bytes
import json
import runstats { PairSummary, Summary }
import ./checks { merged_pairs, summarize, summarize_points }
import ./streams { Scatter, zip }

// Summaries outlive the programs that wrote them, so this has to stay readable.
const one_and_three = `{"count":2,"lowest":1,"highest":3,"center":[1,0],"squares":0.5,"cubes":0}`

expect json.encode(summarize([1.0, 3.0])) == one_and_three
expect json.decode<Summary>(one_and_three).variance(:sample) == 2.0

fn check_reads_back(pairs: PairSummary) {
  expect json.decode<PairSummary>(json.encode(pairs)) == pairs
  expect bytes.try_decode<PairSummary>(bytes.encode(pairs)) == pairs
  expect json.decode<Summary>(json.encode(pairs.x)) == pairs.x
  expect bytes.try_decode<Summary>(bytes.encode(pairs.x)) == pairs.x
}

test "a summary reads back exactly" (a: Scatter, b: Scatter) {
  first = summarize_points(a.points())
  check_reads_back(first)
  check_reads_back(merged_pairs(first, summarize_points(b.points())))
}

test "a summary with a vast count reads back too" (a: Scatter, b: Scatter) {
  var many = summarize_points(a.points())
  for _ in 0..57 { many = merged_pairs(many, many) }
  check_reads_back(merged_pairs(many, summarize_points(b.points())))
}

test "a summary that no measurements could have is refused" {
  (good, bad) = each(
    (`"count":2`, `"count":-1`),
    (`"count":2`, `"count":0`),
    (`"count":2`, `"count":1`),
    (`"count":2,`, ""),
    (`"lowest":1`, `"lowest":3`),
    (`"lowest":1`, `"lowest":4`),
    (`"highest":3`, `"highest":"Infinity"`),
    ("[1,0]", "[1.75,0]"),
    ("[1,0]", "[1,0.25]"),
    ("[1,0]", `[1,"NaN"]`),
    (`"squares":0.5`, `"squares":-0.5`),
    (`"squares":0.5`, `"squares":0`),
    (`"squares":0.5`, `"squares":1e300`),
    (`"cubes":0`, `"cubes":"NaN"`),
    (`"cubes":0`, `"cubes":-9`),
    (one_and_three[..], `{}`),
  )

  expect json.decode<Summary>(one_and_three.replace(good, bad)) fails json.Error { .. }
}

test "a summary that no pairs could have is refused" {
  text = json.encode(summarize_points(zip([1.0, 3.0], [3.0, 1.0])))
  (good, bad) = each(
    (`"y":{"count":2`, `"y":{"count":3`),
    (`"products":-0.5`, `"products":-5`),
    (`"products":-0.5`, `"products":"NaN"`),
  )

  expect json.decode<PairSummary>(text.replace(good, bad)) fails json.Error { .. }
}
