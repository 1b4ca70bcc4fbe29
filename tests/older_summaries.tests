// Summaries outlive the programs that wrote them. These are from a version that had the tails of
// the sums, and no later field. They have to stay readable, and give the answers that they gave.

import runstats { FadingSummary, PairSummary }
import ./helpers/checks { check_pairs }
import ./helpers/fading_checks { check_fading, check_zero_or_withheld }
import ./helpers/formats { Saved, check_reads_back, read_saved }
import ./helpers/merges { doubled }
import ./helpers/streams { all_at, zip }

// The pairs (2, 10), (4, 6), (6, 3) and (9, 1).
const four_pairs = Saved {
  text: `{"x":{"count":4,"lowest":2,"highest":9,"center":[0.65625,0],"squares":0.41796875,`
    + `"cubes":0.032958984375,"tails":[0,0]},"y":{"count":4,"lowest":1,"highest":10,`
    + `"center":[0.625,0],"squares":0.71875,"cubes":0.10546875,`
    + `"tails":[0,6.938893903907228e-18]},"products":-0.53125,"products_tail":0}`,
  hex: "8433a78badf8b2c9e3e2000000000000e1bf87f1060b23252c0841a685f39645e4e20000000000c0da3fe200"
    + "00000000000040e20000000000e0a03f62e2000000000000e53fe20000000000000000e20000000000002240"
    + "62e20000000000000000e200000000000000000487f1060b23252c0841a685f39645e4e2000000000000e73f"
    + "e2000000000000f03fe2000000000000bb3f62e2000000000000e43fe20000000000000000e2000000000000"
    + "244062e20000000000000000e2000000000000603c04e20000000000000000",
}

test "plain pairs give their answers, and can be added to, merged, written and read back" {
  var pairs = read_saved<PairSummary>(four_pairs)
  expect pairs.x.variance(:population) == 6.6875 and pairs.slope() == -34.0 / 26.75

  pairs.add(0.3, 11.0)
  both = doubled(pairs)
  points = zip([2.0, 4.0, 6.0, 9.0, 0.3], [10.0, 6.0, 3.0, 1.0, 11.0])
  check_pairs(both, points + points)
  check_reads_back(both)
}

// With a half-life of 1: 19, 20 and 22 at time 0, and then 20 at each whole time up to 60.
const skewed_at_60 = Saved {
  text: `{"half_life":1,"count":63,"latest":60,"lowest":19,"highest":22,"anchor":20,`
    + `"offset":{"digits":"1329227995784915872327346307976920966","exponent":-181},`
    + `"varied_at":0,"weight":{"digits":"664613997892457936740133906291884032",`
    + `"exponent":-118},"squares":{"digits":"830767497365572420492821818637287396",`
    + `"exponent":-177},"cubes":{"digits":"1163074496311801387709967267176382428",`
    + `"exponent":-177}}`,
  hex: "8b3603f1060b23252cab82c684a685598802c719ce45e4e20000000000004e408292b6b7e6621effffffffff"
    + "ff9f1fe4fffffffffffffe38b0e200000000000033408292b6b7e6621effffffffffffdf1fdcffffffffffff"
    + "f038b0e20000000000000000e2000000000000f03fe20000000000003640e200000000000034408292b6b7e6"
    + "621effffffffffffff1f86fffffffffffff738b48292b6b7e6621e000000000000801f000000000000000438"
    + "75183f",
}

test "a fading summary gives its answers, and can be added to, merged, written and read back" {
  var summary = read_saved<FadingSummary>(skewed_at_60)
  expect summary.skewness() == 950_731_539.1906214

  summary.add(20.0, 61.0)
  both = doubled(summary)
  readings = all_at(0.0, [19.0, 20.0, 22.0]) + List.filled_by(61, i => (20.0, F64(i + 1)))
  check_fading(both, 1.0, readings + readings)
  check_reads_back(both)
}

// The same with 21 in place of 22, up to time 300.
const symmetric_at_300 = Saved {
  text: `{"half_life":1,"count":303,"latest":300,"lowest":19,"highest":21,"anchor":20,`
    + `"offset":{"digits":"-996920996838686904677855295210258234","exponent":-539},`
    + `"varied_at":0,"weight":{"digits":"664613997892457936451903530140172288",`
    + `"exponent":-118},"squares":{"digits":"1329227995784915872903807060280344574",`
    + `"exponent":-419},"cubes":{"digits":"-747690747629015178508391471407693855",`
    + `"exponent":-536}}`,
  hex: "8b3603f1060b23252cab82c684a685598802c719ce45e4e20000000000c072408292b6b7e6621effffffffff"
    + "ffff1ffeffffffffffffff39a201e200000000000033408292b6b7e6623e000000000000901fe1ffffffffff"
    + "ffff391702e20000000000000000e2000000000000f03fe20000000000003540e200000000000034408292b6"
    + "b7e6623effffffffffffbf18c6391a028292b6b7e6621e00000000000080003875192f01",
}

// The exact skewness is 0, but nothing that was written says so.
test "a fading summary that had already lost its digits is taken at its word" {
  expect read_saved<FadingSummary>(symmetric_at_300).skewness() == -4_831_838_208.0
}

// The same, up to time 1.
const symmetric_at_1 = Saved {
  text: `{"half_life":1,"count":4,"latest":1,"lowest":19,"highest":21,"anchor":20,`
    + `"offset":{"digits":"-797536797470949523742284236168206744","exponent":-240},`
    + `"varied_at":0,"weight":{"digits":"830767497365572420564879412675215360",`
    + `"exponent":-118},"squares":{"digits":"1329227995784915872903807060280344574",`
    + `"exponent":-120},"cubes":{"digits":"-897228897154818214210069765689232587",`
    + `"exponent":-238}}`,
  hex: "8b3603f1060b23252cab82c684a685598802c719ce45e4e2000000000000f03f8292b6b7e6621effffffffff"
    + "ffff1ffeffffffffffffff3877e200000000000033408292b6b7e6623eccccccccccccac1f35333333333333"
    + "3338ede20000000000000000e2000000000000f03fe20000000000003540e200000000000034408292b6b7e6"
    + "623e999999999999991f686666666666666638ef8292b6b7e6621e000000000000a000387504",
}

test "one that still had its digits gets no made-up skewness later" {
  var summary = read_saved<FadingSummary>(symmetric_at_1)
  for time in 2..=500 {
    summary.add(20.0, F64(time))
    check_zero_or_withheld(summary)
  }
}

// An empty one, with a half-life of 1.
const empty = Saved {
  text: `{"half_life":1,"count":0,"latest":0,"lowest":0,"highest":0,"anchor":0,`
    + `"offset":{"digits":"0","exponent":0},"weight":{"digits":"0","exponent":0},`
    + `"squares":{"digits":"0","exponent":0},"cubes":{"digits":"0","exponent":0}}`,
  hex: "8b3603f1060b23252cab82c684a685598802c719ce45e4e200000000000000008292b6b7e60000e200000000"
    + "000000008292b6b7e60000e0e2000000000000f03fe20000000000000000e200000000000000008292b6b7e6"
    + "00008292b6b7e6000000",
}

expect read_saved<FadingSummary>(empty) == FadingSummary(1.0)
