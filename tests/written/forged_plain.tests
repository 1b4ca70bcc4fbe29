// Offers plain summaries that were made up or damaged, since what's read goes into every later
// merge.

import bytes { Bytes }
import json { Json }
import runstats { PairSummary, Summary }
import ../helpers/formats { is_read_as }
import ../helpers/merges { merged }
import ../helpers/streams { zip }
import ../helpers/summaries { summarize, summarize_points }

// These have the layout of a written summary, and none of its rules.
data Fields is Json, Bytes {
  count: Int,
  lowest: F64,
  highest: F64,
  center: (F64, F64),
  squares: F64,
  cubes: F64,
  tails: (F64, F64) = (0.0, 0.0),
  carry: F64 = 0.0,
}

data PairFields is Json, Bytes { x: Fields, y: Fields, products: F64, products_tail: F64 = 0.0 }

fn fields_of(summary: Summary) -> Fields { json.decode<Fields>(json.encode(summary)) }

// Also expects each half of a pair to be held to the same rules.
fn is_read(fields: Fields) -> Bool {
  is_read_alone = is_read_as<Summary>(fields)
  level = Fields { ..fields_of(summarize([0.0])), count: fields.count }
  expect are_read(PairFields { x: fields, y: level, products: 0.0 }) == is_read_alone
  expect are_read(PairFields { x: level, y: fields, products: 0.0 }) == is_read_alone
  is_read_alone
}

fn are_read(fields: PairFields) -> Bool { is_read_as<PairSummary>(fields) }

fn next_up(value: F64) -> F64 { value.nextafter(F64.infinity()) }
fn next_down(value: F64) -> F64 { value.nextafter(-F64.infinity()) }

test "a summary that no measurements could have is refused" {
  text = `{"count":2,"lowest":1,"highest":3,"center":[1,0],"squares":0.5,"cubes":0}`
  (good, bad) = each(
    (`"count":2`, `"count":-1`),
    (`"count":2`, `"count":0`),
    (`"count":2`, `"count":1`),
    (`"count":2,`, ""),
    (`"lowest":1`, `"lowest":3`),
    (`"lowest":1`, `"lowest":4`),
    (`"highest":3`, `"highest":"Infinity"`),
    ("[1,0]", "[1.75,0]"),
    ("[1,0]", "[1,0.25]"),
    ("[1,0]", `[1,"NaN"]`),
    (`"squares":0.5`, `"squares":-0.5`),
    (`"squares":0.5`, `"squares":0`),
    (`"squares":0.5`, `"squares":1e300`),
    (`"cubes":0`, `"cubes":"NaN"`),
    (`"cubes":0`, `"cubes":-9`),
    (text[..], `{}`),
  )

  expect json.decode<Summary>(text.replace(good, bad)) fails json.Error { .. }
}

test "a summary that no pairs could have is refused" {
  text = json.encode(summarize_points(zip([1.0, 3.0], [3.0, 1.0])))
  (good, bad) = each(
    (`"y":{"count":2`, `"y":{"count":3`),
    (`"products":-0.5`, `"products":-5`),
    (`"products":-0.5`, `"products":"NaN"`),
  )

  expect json.decode<PairSummary>(text.replace(good, bad)) fails json.Error { .. }
}

test "a mean outside the range is refused, by however little" {
  // With so many values, the mean can round to either end. The unit is 1.
  many = Fields {
    count: 1 << 60,
    lowest: 1.0,
    highest: 1.5,
    center: (1.0, 0.0),
    squares: 0.25,
    cubes: 0.0,
  }

  expect is_read(many)
  expect is_read(Fields { ..many, center: (1.5, 0.0) })
  expect not is_read(Fields { ..many, center: (each(next_down(1.0), next_up(1.5), -1e300), 0.0) })
}

test "a mean stays in the range even if one end is too small for the summary's unit" {
  sign = each(1.0, -1.0)
  forged = Fields { ..fields_of(summarize([sign * 1e-300, sign * 1e300])), center: (0.0, 0.0) }
  expect json.decode<Summary>(json.encode(forged)).mean() == sign * 1e-300
}

test "the sums are read up to the limits that DETAILS.md gives, and no further" {
  // The range is 1 wide, and so is the unit.
  four = fields_of(summarize([0.0, 0.0, 1.0, 1.0]))
  expect is_read(Fields { ..four, squares: each(0.25, 2.0) })
  expect not is_read(Fields { ..four, squares: each(next_down(0.25), next_up(2.0)) })

  sign = each(1.0, -1.0)
  expect is_read(Fields { ..four, cubes: sign * 2.0 * four.squares })
  expect not is_read(Fields { ..four, cubes: sign * next_up(2.0 * four.squares) })
}

test "a sum's tail is read only if it's too small to change the sum" {
  // Each sum is 1, and half of its last digit is 1.1e-16.
  four = Fields { ..fields_of(summarize([0.0, 0.0, 1.0, 1.0])), cubes: 1.0 }
  (tail, is_small) = each((1e-16, true), (1.2e-16, false), (-1.0, false))
  expect is_read(Fields { ..four, tails: each((tail, 0.0), (0.0, tail)) }) == is_small
  expect are_read(PairFields { x: four, y: four, products: 1.0, products_tail: tail }) == is_small
}

test "the mean's carry is read only if it's tiny beside the range" {
  // The range is half as wide as the unit.
  four = fields_of(summarize([1.0, 1.0, 1.5, 1.5]))
  sign = each(1.0, -1.0)
  expect is_read(Fields { ..four, carry: sign * 0.5 * F64.epsilon() })
  expect not is_read(Fields { ..four, carry: sign * next_up(0.5 * F64.epsilon()) })
}

test "equal values must have that value as their mean, and no spread or skew" {
  equal = fields_of(summarize(List.filled(each(1, 2, 5), 1.5)))
  expect is_read(equal)
  expect not is_read(
    each(
      Fields { ..equal, center: (next_up(1.5), 0.0) },
      Fields { ..equal, center: (next_down(1.5), 0.0) },
      Fields { ..equal, center: (1.5, 1e-300) },
      Fields { ..equal, carry: 1e-300 },
      Fields { ..equal, squares: 1e-300 },
      Fields { ..equal, cubes: 1e-300 },
      Fields { ..equal, cubes: -1e-300 },
      Fields { ..equal, highest: 1.25 },
    )
  )
}

// Returns the fields with each of their nine floats replaced in turn.
fn with_one_replaced(fields: Fields, value: F64) -> List<Fields> {
  [
    Fields { ..fields, lowest: value },
    Fields { ..fields, highest: value },
    Fields { ..fields, center: (value, fields.center.1) },
    Fields { ..fields, center: (fields.center.0, value) },
    Fields { ..fields, squares: value },
    Fields { ..fields, cubes: value },
    Fields { ..fields, tails: (value, fields.tails.1) },
    Fields { ..fields, tails: (fields.tails.0, value) },
    Fields { ..fields, carry: value },
  ]
}

test "a NaN or an infinity is refused in every field" {
  values = [1.0, 1.0, 4.0]
  fields = fields_of(summarize(values[..each(0..=3)]))
  bad = each(F64.nan(), F64.infinity(), -F64.infinity())
  expect is_read(fields)
  for forged in with_one_replaced(fields, bad) { expect not is_read(forged) }
  expect not are_read(PairFields { x: fields, y: fields, products: bad })
  expect not are_read(PairFields { x: fields, y: fields, products: 0.0, products_tail: bad })
}

test "an empty summary must hold nothing" {
  empty = fields_of(Summary())
  for forged in with_one_replaced(empty, each(1.0, -1.0)) { expect not is_read(forged) }
  expect not are_read(PairFields { x: empty, y: empty, products: 1e-300 })
}

test "pairs must have as many x values as y values" {
  two = fields_of(summarize([1.0, 1.0]))
  other = fields_of(summarize(List.filled(each(0, 1, 3), 1.0)))
  expect not are_read(PairFields { x: two, y: other, products: 0.0 })
  expect not are_read(PairFields { x: other, y: two, products: 0.0 })
}

// Offers pairs whose x and y are each half 1s and half 3s, with this correlation.
fn is_correlation_read(count: Int, correlation: F64) -> Bool {
  half = Fields { ..fields_of(summarize([1.0, 3.0])), count, squares: F64(count) / 4.0 }
  are_read(PairFields { x: half, y: half, products: correlation * half.squares })
}

test "a correlation may pass 1 or -1 only by the rounding that its count allows" {
  (count, allowed, refused) = each(
    (2, 1.0, 1.98),
    (2, 1.0 + 0.9e-13, 1.0 + 1.1e-13),
    (1_000_000_000, 1.0 + 0.9e-6, 1.0 + 1.1e-6),
    (1 << 62, 1.24, 1.26),
  )

  sign = each(1.0, -1.0)
  expect is_correlation_read(count, sign * allowed)
  expect not is_correlation_read(count, sign * refused)
}

test "if either half is constant, the covariance must be 0" {
  level = fields_of(summarize([1.0, 1.0]))
  varied = fields_of(summarize([1.0, 3.0]))
  expect not are_read(PairFields { x: level, y: varied, products: 1e-300 })
  expect not are_read(PairFields { x: varied, y: level, products: 1e-300 })
}

fn sample_pairs() -> PairSummary {
  summarize_points(zip([1.1, 2.3, 7.9, 3.3], [-20.0, 0.7, 45.1, 3.0]))
}

test "bytes that are cut short or run on are refused" {
  written = bytes.encode(sample_pairs())
  for size in 0..written.size {
    expect bytes.try_decode<PairSummary>(written[..size]) is none
  }

  expect bytes.try_decode<PairSummary>(written + [0]) is none
  expect bytes.try_decode<Summary>(written) is none
}

// Some damage gives another possible summary, which no reader could tell from a real one.
test "bytes with one changed are refused, or give answers within the limits" {
  written = bytes.encode(sample_pairs())
  for at in 0..written.size {
    for byte in 0..256 {
      var damaged = copy written
      damaged[at] = u8(byte)
      pairs = bytes.try_decode<PairSummary>(damaged) else continue
      check_possible(pairs)
      check_possible(merged(pairs, sample_pairs()))
    }
  }
}

fn check_possible(pairs: PairSummary) {
  for half in [pairs.x, pairs.y] {
    Fields { lowest, highest, .. } = fields_of(half)
    expect lowest <= half.mean() <= highest
    expect 0.0 < half.standard_deviation(:population) <= highest - lowest
    expect half.skewness(:population) succeeds
  }

  correlation = (
    pairs.slope() * pairs.x.standard_deviation(:population)
      / pairs.y.standard_deviation(:population)
  ) catch :too_large {
    return
  }

  expect correlation.abs() <= 1.0 + 2e-13
}
