// Summaries outlive the programs that wrote them. These are from earlier versions, which lacked
// some of today's fields. They have to stay readable, and give the answers that they gave.

import json
import runstats { FadingPairSummary, FadingSummary, PairSummary, Summary }
import ../helpers/checks { check_pairs }
import ../helpers/fading_checks { check_fading, check_fading_pairs, check_zero_or_withheld }
import ../helpers/formats { Saved, check_reads_back, read_saved }
import ../helpers/merges { doubled, merged }
import ../helpers/streams { History, Timed, all_at, zip }
import ../helpers/summaries { fade, summarize, summarize_points }

// The values 1 and 3, from before the sums had tails.
const one_and_three = `{"count":2,"lowest":1,"highest":3,"center":[1,0],"squares":0.5,"cubes":0}`

expect json.decode<Summary>(one_and_three).variance(:sample) == 2.0

test "pairs that were written with no tails are read" {
  pairs = summarize_points(zip([1.0, 3.0], [6.0, 2.0]))
  y = `{"count":2,"lowest":2,"highest":6,"center":[1,0],"squares":0.5,"cubes":0}`
  text = `{"x":` + one_and_three + `,"y":` + y + `,"products":-0.5}`
  hex = "8333a78badf8b2e2000000000000e0bf86f1060b23252c0841a68545e4e2000000000000e03fe2000000"
    + "000000f03fe2000000000000000062e2000000000000f03fe20000000000000000e20000000000000840"
    + "0286f1060b23252c0841a68545e4e2000000000000e03fe20000000000000040e2000000000000000062"
    + "e2000000000000f03fe20000000000000000e2000000000000184002"
  expect read_saved<PairSummary>(Saved { text, hex }) == pairs
}

test "a plain summary that was written with tails and no carry is read" {
  with_tails = one_and_three.replace("}", `,"tails":[0,0]}`)
  expect json.decode<Summary>(with_tails) == summarize([1.0, 3.0])
}

// The pairs (2, 10), (4, 6), (6, 3) and (9, 1), with tails and no carry.
const four_pairs = Saved {
  text: `{"x":{"count":4,"lowest":2,"highest":9,"center":[0.65625,0],"squares":0.41796875,`
    + `"cubes":0.032958984375,"tails":[0,0]},"y":{"count":4,"lowest":1,"highest":10,`
    + `"center":[0.625,0],"squares":0.71875,"cubes":0.10546875,`
    + `"tails":[0,6.938893903907228e-18]},"products":-0.53125,"products_tail":0}`,
  hex: "8433a78badf8b2c9e3e2000000000000e1bf87f1060b23252c0841a685f39645e4e20000000000c0da3fe200"
    + "00000000000040e20000000000e0a03f62e2000000000000e53fe20000000000000000e20000000000002240"
    + "62e20000000000000000e200000000000000000487f1060b23252c0841a685f39645e4e2000000000000e73f"
    + "e2000000000000f03fe2000000000000bb3f62e2000000000000e43fe20000000000000000e2000000000000"
    + "244062e20000000000000000e2000000000000603c04e20000000000000000",
}

test "plain pairs give their answers, and can be added to, merged, written and read back" {
  var pairs = read_saved<PairSummary>(four_pairs)
  expect pairs.x.variance(:population) == 6.6875 and pairs.slope() == -34.0 / 26.75

  pairs.add(0.3, 11.0)
  both = doubled(pairs)
  points = zip([2.0, 4.0, 6.0, 9.0, 0.3], [10.0, 6.0, 3.0, 1.0, 11.0])
  check_pairs(both, points + points)
  check_reads_back(both)
}

// These also pin down where periods start, which the written weights depend on.
test "fading pairs that were written by the first version can be carried on with" {
  text = `{"x":{"half_life":10,"count":2,"latest":5,"lowest":0,"highest":3,"anchor":0,`
    + `"offset":{"digits":"1329227995784915872903807060280344574","exponent":-120},`
    + `"varied_at":-5,"weight":{"digits":"704929597171888265604729564202795008",`
    + `"exponent":-118},"squares":{"digits":"704929597171888265604729564202795007",`
    + `"exponent":-117},"cubes":{"digits":"704929597171888265604729564202795005",`
    + `"exponent":-117}},"y":{"half_life":10,"count":2,"latest":5,"lowest":1,"highest":4,`
    + `"anchor":4,"offset":{"digits":"-1329227995784915872903807060280344574",`
    + `"exponent":-120},"varied_at":-5,`
    + `"weight":{"digits":"704929597171888265604729564202795008","exponent":-118},`
    + `"squares":{"digits":"704929597171888265604729564202795007","exponent":-117},`
    + `"cubes":{"digits":"-704929597171888265604729564202795005","exponent":-117}},`
    + `"products":{"digits":"-704929597171888265604729564202795007","exponent":-117}}`
  hex = "8333a78badf8b28292b6b7e6623ecd66fb66b6c3870138748b3603f1060b23252cab82c684a685598802c7"
    + "19ce45e4e200000000000014408292b6b7e6621ecd66fb66b6c3871fffffffffffffffff3874e200000000"
    + "000000008292b6b7e6621ecd66fb66b6c3871ffdffffffffffffff3874e200000000000014c0e200000000"
    + "00002440e20000000000000840e200000000000000008292b6b7e6621effffffffffffff1ffeffffffffff"
    + "ffff38778292b6b7e6621ece66fb66b6c387003875028b3603f1060b23252cab82c684a685598802c719ce"
    + "45e4e200000000000014408292b6b7e6621ecd66fb66b6c3871fffffffffffffffff3874e2000000000000"
    + "f03f8292b6b7e6623ecd66fb66b6c387033874e200000000000014c0e20000000000002440e20000000000"
    + "001040e200000000000010408292b6b7e6623effffffffffffff0238778292b6b7e6621ece66fb66b6c387"
    + "00387502"

  var pairs = read_saved<FadingPairSummary>(Saved { text, hex })
  pairs.add(2.0, 2.0, 12.0)
  written = [Timed { x: 3.0, y: 1.0, time: -5.0 }, Timed { x: 0.0, y: 4.0, time: 5.0 }]
  check_fading_pairs(pairs, 10.0, written + [Timed { x: 2.0, y: 2.0, time: 12.0 }])
}

// None of the fading summaries here has gross cubes. This one has a half-life of 1, and holds 19,
// 20 and 22 at time 0, and then 20 at each whole time up to 60.
const skewed_at_60 = Saved {
  text: `{"half_life":1,"count":63,"latest":60,"lowest":19,"highest":22,"anchor":20,`
    + `"offset":{"digits":"1329227995784915872327346307976920966","exponent":-181},`
    + `"varied_at":0,"weight":{"digits":"664613997892457936740133906291884032",`
    + `"exponent":-118},"squares":{"digits":"830767497365572420492821818637287396",`
    + `"exponent":-177},"cubes":{"digits":"1163074496311801387709967267176382428",`
    + `"exponent":-177}}`,
  hex: "8b3603f1060b23252cab82c684a685598802c719ce45e4e20000000000004e408292b6b7e6621effffffffff"
    + "ff9f1fe4fffffffffffffe38b0e200000000000033408292b6b7e6621effffffffffffdf1fdcffffffffffff"
    + "f038b0e20000000000000000e2000000000000f03fe20000000000003640e200000000000034408292b6b7e6"
    + "621effffffffffffff1f86fffffffffffff738b48292b6b7e6621e000000000000801f000000000000000438"
    + "75183f",
}

test "a fading summary gives its answers, and can be added to, merged, written and read back" {
  var summary = read_saved<FadingSummary>(skewed_at_60)
  expect summary.skewness() == 950_731_539.1906214

  summary.add(20.0, 61.0)
  both = doubled(summary)
  readings = all_at(0.0, [19.0, 20.0, 22.0]) + List.filled_by(61, i => (20.0, F64(i + 1)))
  check_fading(both, 1.0, readings + readings)
  check_reads_back(both)
}

// The same with 21 in place of 22, up to time 300.
const symmetric_at_300 = Saved {
  text: `{"half_life":1,"count":303,"latest":300,"lowest":19,"highest":21,"anchor":20,`
    + `"offset":{"digits":"-996920996838686904677855295210258234","exponent":-539},`
    + `"varied_at":0,"weight":{"digits":"664613997892457936451903530140172288",`
    + `"exponent":-118},"squares":{"digits":"1329227995784915872903807060280344574",`
    + `"exponent":-419},"cubes":{"digits":"-747690747629015178508391471407693855",`
    + `"exponent":-536}}`,
  hex: "8b3603f1060b23252cab82c684a685598802c719ce45e4e20000000000c072408292b6b7e6621effffffffff"
    + "ffff1ffeffffffffffffff39a201e200000000000033408292b6b7e6623e000000000000901fe1ffffffffff"
    + "ffff391702e20000000000000000e2000000000000f03fe20000000000003540e200000000000034408292b6"
    + "b7e6623effffffffffffbf18c6391a028292b6b7e6621e00000000000080003875192f01",
}

// The exact skewness is 0, but nothing that was written says so.
test "a fading summary that had already lost its digits is taken at its word" {
  expect read_saved<FadingSummary>(symmetric_at_300).skewness() == -4_831_838_208.0
}

// The same, up to time 1.
const symmetric_at_1 = Saved {
  text: `{"half_life":1,"count":4,"latest":1,"lowest":19,"highest":21,"anchor":20,`
    + `"offset":{"digits":"-797536797470949523742284236168206744","exponent":-240},`
    + `"varied_at":0,"weight":{"digits":"830767497365572420564879412675215360",`
    + `"exponent":-118},"squares":{"digits":"1329227995784915872903807060280344574",`
    + `"exponent":-120},"cubes":{"digits":"-897228897154818214210069765689232587",`
    + `"exponent":-238}}`,
  hex: "8b3603f1060b23252cab82c684a685598802c719ce45e4e2000000000000f03f8292b6b7e6621effffffffff"
    + "ffff1ffeffffffffffffff3877e200000000000033408292b6b7e6623eccccccccccccac1f35333333333333"
    + "3338ede20000000000000000e2000000000000f03fe20000000000003540e200000000000034408292b6b7e6"
    + "623e999999999999991f686666666666666638ef8292b6b7e6621e000000000000a000387504",
}

test "a fading summary that still had its digits gets no made-up skewness later" {
  var summary = read_saved<FadingSummary>(symmetric_at_1)
  for time in 2..=500 {
    summary.add(20.0, F64(time))
    check_zero_or_withheld(summary)
  }
}

// An empty one, with a half-life of 1.
const empty = Saved {
  text: `{"half_life":1,"count":0,"latest":0,"lowest":0,"highest":0,"anchor":0,`
    + `"offset":{"digits":"0","exponent":0},"weight":{"digits":"0","exponent":0},`
    + `"squares":{"digits":"0","exponent":0},"cubes":{"digits":"0","exponent":0}}`,
  hex: "8b3603f1060b23252cab82c684a685598802c719ce45e4e200000000000000008292b6b7e60000e200000000"
    + "000000008292b6b7e60000e0e2000000000000f03fe20000000000000000e200000000000000008292b6b7e6"
    + "00008292b6b7e6000000",
}

expect read_saved<FadingSummary>(empty) == FadingSummary(1.0)

// Returns the summary as it's read after an earlier version has passed it on as JSON.
fn without_gross_cubes(summary: FadingSummary) -> FadingSummary {
  // They're the last field.
  text = json.encode(summary)
  (known_fields, _) = text.cut_text(`,"gross_cubes":`)
  json.decode<FadingSummary>(known_fields + "}")
}

test "a summary with no gross cubes keeps its skewness, and reads back" (history: History) {
  summary = fade(history.half_life(), history.readings())
  older = without_gross_cubes(summary)
  check_reads_back(older)

  skewness = summary.skewness() catch _ { return }
  expect older.skewness() == skewness
}

test "two with no gross cubes whose real skews cancel get no made-up skewness" {
  high = fade(1.0, [(19.0, 0.0), (20.0, 0.0), (22.0, 0.0), (20.0, 300.0)])
  low = fade(1.0, [(18.0, 0.0), (21.0, 0.0), (20.0, 0.0), (20.0, 300.0)])
  check_zero_or_withheld(merged(without_gross_cubes(high), without_gross_cubes(low)))
}
