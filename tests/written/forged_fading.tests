// Offers fading summaries that were made up or damaged.

import bytes { Bytes }
import json { Json }
import runstats { FadingPairSummary, FadingSummary }
import ../helpers/formats { is_read_as }
import ../helpers/merges { merged }
import ../helpers/streams { Timed, all_at }
import ../helpers/summaries { fade, fade_pairs }

// These have the layout of a written summary, and none of its rules.
data Sum { digits: i128, exponent: Int }

data Fields is Json, Bytes {
  half_life: F64,
  count: Int,
  latest: F64,
  lowest: F64,
  highest: F64,
  anchor: F64,
  offset: Sum,
  varied_at: F64?,
  weight: Sum,
  squares: Sum,
  cubes: Sum,
  gross_cubes: Sum?,
}

data PairFields is Json, Bytes { x: Fields, y: Fields, products: Sum }

const zero = Sum { digits: 0, exponent: 0 }

// Returns value * 2^power, for a value that isn't 0.
fn sum(value: F64, power: Int = 0) -> Sum {
  (fraction, exponent) = value.frexp()
  digits = fraction.ldexp(53).to_int() else panic("the value is finite")
  Sum { digits: i128(digits) * (1 << 67), exponent: exponent - 120 + power }
}

// The values all come at time 0, so the weight is their count.
fn fields_of(values: [F64]) -> Fields {
  json.decode<Fields>(json.encode(fade(10.0, all_at(0.0, values))))
}

// Also expects each half of a pair to be held to the same rules.
fn is_read(fields: Fields) -> Bool {
  is_read_alone = is_read_as<FadingSummary>(fields)
  level = Fields {
    ..fields,
    lowest: 0.0,
    highest: 0.0,
    anchor: 0.0,
    offset: zero,
    varied_at: none,
    squares: zero,
    cubes: zero,
    gross_cubes: zero,
  }

  expect are_read(fields, level, zero) == is_read_alone
  expect are_read(level, fields, zero) == is_read_alone
  is_read_alone
}

fn are_read(x: Fields, y: Fields, products: Sum) -> Bool {
  is_read_as<FadingPairSummary>(PairFields { x, y, products })
}

// Its range is 1 wide, its weight is 4, and its sum of squares is 1. It has no gross cubes, so that
// their limit can't be what refuses a change to another field.
fn four() -> Fields {
  Fields { ..fields_of([0.0, 0.0, 1.0, 1.0]), gross_cubes: none }
}

const just_over = 1.0 + 1e-15

test "an invalid half-life is refused, even if the summary is empty" {
  fields = fields_of([1.0, 1.0, 4.0][..each(0..=3)])
  expect is_read(fields)
  expect not is_read(Fields { ..fields, half_life: each(0.0, -1.0, F64.infinity(), F64.nan()) })
}

fn with_one_replaced(fields: Fields, value: F64) -> List<Fields> {
  [
    Fields { ..fields, latest: value },
    Fields { ..fields, lowest: value },
    Fields { ..fields, highest: value },
    Fields { ..fields, anchor: value },
    Fields { ..fields, varied_at: value },
  ]
}

fn with_one_sum_replaced(fields: Fields, value: Sum) -> List<Fields> {
  [
    Fields { ..fields, offset: value },
    Fields { ..fields, weight: value },
    Fields { ..fields, squares: value },
    Fields { ..fields, cubes: value },
    Fields { ..fields, gross_cubes: value },
  ]
}

test "a NaN or an infinity is refused in every field" {
  fields = fields_of([1.0, 1.0, 4.0][..each(0..=3)])
  for forged in with_one_replaced(fields, each(F64.nan(), F64.infinity(), -F64.infinity())) {
    expect not is_read(forged)
  }
}

test "a sum is refused if it's wild, or not in the form that's written" {
  bad = each(
    sum(1.0, 9000),
    sum(-1.0, 9000),
    sum(1.0, -11_000),
    Sum { digits: 1 << 119, exponent: Int.max_value() },
    Sum { digits: i128.min_value(), exponent: -130 },
    Sum { digits: 1, exponent: 0 },
    Sum { digits: 0, exponent: 1 },
  )

  for forged in with_one_sum_replaced(four(), bad) { expect not is_read(forged) }
  expect not are_read(four(), four(), bad)
}

test "an empty summary must hold nothing" {
  empty = fields_of([])
  for forged in with_one_replaced(empty, 1.0) + with_one_sum_replaced(empty, sum(1.0)) {
    expect not is_read(forged)
  }

  expect not are_read(empty, empty, sum(1.0, -9000))
}

test "the total weight is from 1 to the count" {
  light = Fields { ..four(), squares: sum(0.25) }
  expect is_read(Fields { ..light, weight: sum(each(1.0 - 0.9e-13, 4.0 + 3.6e-13)) })
  expect not is_read(Fields {
    ..light,
    weight: each(sum(1.0 - 1.1e-13), sum(4.0 + 4.4e-13), sum(-4.0), zero),
  })

  expect not is_read(Fields { ..light, count: each(-1, 0, 3) })
}

test "the mean, and the value that it's measured from, are in the range" {
  middle = Fields { ..four(), anchor: 0.5 }
  sign = each(1.0, -1.0)
  expect is_read(Fields { ..middle, offset: sum(sign * 0.5) })
  expect not is_read(Fields { ..middle, offset: sum(sign * 0.5 * just_over) })
  expect not is_read(Fields { ..middle, anchor: 0.5 + sign, offset: sum(-sign) })
  expect not is_read(Fields { ..middle, offset: zero, lowest: 1.0, highest: 0.0 })
}

test "the sums are read up to the limits that DETAILS.md gives, and no further" {
  expect is_read(Fields { ..four(), squares: each(zero, sum(2.0)), cubes: zero })
  expect not is_read(Fields {
    ..four(),
    squares: each(sum(-1.0, -9000), sum(2.0 * just_over)),
    cubes: zero,
  })

  sign = each(1.0, -1.0)
  (squares, power) = each((sum(1.0), 0), (zero, -4000))
  expect is_read(Fields { ..four(), squares, cubes: sum(sign * 2.0, power) })
  expect not is_read(Fields { ..four(), squares, cubes: sum(sign * 2.0 * just_over, power) })
}

test "the gross cubes are read up to their limit, and no further" {
  (squares, power) = each((sum(1.0), 0), (zero, -4000))
  fields = Fields { ..four(), squares, cubes: zero }
  expect is_read(Fields { ..fields, gross_cubes: each(zero, sum(2.0, power)) })
  expect not is_read(Fields {
    ..fields,
    gross_cubes: each(sum(-1.0, -9000), sum(2.0 * just_over, power)),
  })
}

test "equal values have no spread or skew, and one value has no range" {
  equal = fields_of(List.filled(each(1, 5), 1.5))
  faint = sum(1.0, -9000)
  expect is_read(equal)
  expect not is_read(
    each(
      Fields { ..equal, offset: faint },
      Fields { ..equal, squares: faint },
      Fields { ..equal, cubes: faint },
      Fields { ..equal, gross_cubes: faint },
    )
  )
  expect is_read(Fields { ..equal, highest: 2.0, varied_at: 0.0 }) == (equal.count > 1)
}

test "the values last varied no later than the latest time, and only if they have a range" {
  expect is_read(Fields { ..four(), varied_at: each(0.0, -1e300) })
  expect not is_read(Fields { ..four(), varied_at: 5e-324 })
  expect not is_read(Fields { ..four(), varied_at: none })
  expect not is_read(Fields { ..fields_of([1.0, 1.0]), varied_at: 0.0 })
}

test "the halves of a pair must have the same half-life, count, latest time and weight" {
  other = each(
    Fields { ..four(), half_life: 5.0 },
    Fields { ..four(), count: 5 },
    Fields { ..four(), latest: 10.0 },
    Fields { ..four(), weight: sum(3.0) },
  )

  expect is_read(other)
  expect not are_read(four(), other, zero) and not are_read(other, four(), zero)
}

test "a correlation may pass 1 or -1 only by rounding" {
  sign = each(1.0, -1.0)
  expect are_read(four(), four(), sum(sign * (1.0 + 0.9e-13)))
  expect not are_read(four(), four(), sum(sign * (1.0 + 1.1e-13)))

  level = fields_of([1.0, 1.0, 1.0, 1.0])
  expect are_read(level, four(), zero)
  expect not are_read(level, four(), sum(sign, -9000))
    and not are_read(four(), level, sum(sign, -9000))
}

fn sample_pairs() -> FadingPairSummary {
  fade_pairs(3.0, [
    Timed { x: 1.1, y: -20.0, time: 0.5 },
    Timed { x: 2.3, y: 0.7, time: 4.0 },
    Timed { x: 7.9, y: 45.1, time: 2.0 },
  ])
}

test "bytes that are cut short or run on are refused" {
  written = bytes.encode(sample_pairs())
  for size in 0..written.size {
    expect bytes.try_decode<FadingPairSummary>(written[..size]) is none
  }

  expect bytes.try_decode<FadingPairSummary>(written + [0]) is none
  expect bytes.try_decode<FadingSummary>(written) is none
}

// Some damage gives another possible summary, which no reader could tell from a real one.
test "bytes with one changed are refused, or give answers within the limits" {
  written = bytes.encode(sample_pairs())
  for at in 0..written.size {
    for byte in 0..256 {
      var damaged = copy written
      damaged[at] = u8(byte)
      pairs = bytes.try_decode<FadingPairSummary>(damaged) else continue
      check_possible(pairs)
      check_possible(merged(pairs, sample_pairs()))
    }
  }
}

fn check_possible(pairs: FadingPairSummary) {
  expect 1.0 <= pairs.total_weight() <= F64(pairs.count())
  for half in [pairs.x, pairs.y] {
    Fields { lowest, highest, .. } = json.decode<Fields>(json.encode(half))
    expect lowest <= half.mean() <= highest
    expect half.standard_deviation() <= highest - lowest
  }

  expect pairs.covariance().abs()
    <= pairs.x.standard_deviation() * pairs.y.standard_deviation() * (1.0 + 2e-13)
}
