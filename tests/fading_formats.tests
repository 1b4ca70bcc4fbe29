// Writes fading summaries, and reads them back.

import bytes { Bytes }
import json { Json }
import runstats { FadingPairSummary, FadingSummary, PairSummary, Summary }
import ./helpers/examples { check_falling_values, falling_values, rising_pairs, uneven_pairs }
import ./helpers/fading_checks { check_fading_pairs }
import ./helpers/formats { Format, Saved, check_reads_back, is_read_as, read_back, read_saved }
import ./helpers/merges { doubled, merged }
import ./helpers/streams { History, Point, Shape, Timed, shuffled, stream }
import ./helpers/summaries { fade, fade_pairs, summarize, summarize_points }

test "2: summaries that were written and read back can be merged, or added to" {
  format = each(Format.all)
  var earlier = read_back(fade(10.0, falling_values[..2]), format)
  later = read_back(fade(10.0, falling_values[2..]), format)
  check_falling_values(merged(earlier, later))
  check_falling_values(merged(later, earlier))

  earlier.add(0.0, 20.0)
  check_falling_values(earlier)
}

test "a summary reads back exactly, in any order and with a vast count" (history: History) {
  readings = history.pairs()
  var pairs = fade_pairs(history.half_life(), readings)
  check_reads_back(pairs)
  check_reads_back(pairs.x)
  pairs = doubled(pairs, 57)
  for reading in shuffled(readings, history.seed) {
    pairs.add(reading.y, reading.x, reading.time)
    check_reads_back(pairs)
    check_reads_back(pairs.x)
  }
}

// The sums reach 0 at different times, and one mustn't then be past the limit that another sets.
test "a summary reads back at each stage, as its spread fades to nothing" {
  first = each(F64.max_value(), 1.0, 5e-324)
  y_step = each(0.0, 1e300)
  var pairs = fade_pairs(1.0, [Timed { x: first, y: -first, time: 0.0 }])
  for step in 1..=400 {
    pairs.add(0.0, y_step * F64(step % 2), 37.3 * F64(step))
    check_reads_back(pairs)
    check_reads_back(pairs.x)
  }
}

test "pairs on an exact line read back, though rounding may take their correlation past 1" {
  xs = stream(each(Shape.all), each(2, 3, 40, 2000), 1)
  factor = each(1.0, -0.7)
  gap = each(0.0, 0.1)
  line = List.filled_by(xs.size, i => Timed { x: xs[i], y: factor * xs[i], time: gap * F64(i) })
  pairs = fade_pairs(3.0, line)
  check_reads_back(pairs)
  check_reads_back(pairs.x)
}

data Shop is Json, Bytes { name: Text, sales: Summary, trends: List<FadingPairSummary> }

test "summaries read back exactly from inside a caller's own record" {
  sales = summarize([1.0, 2.0, 6.0])
  shop = Shop {
    name: "north",
    sales: doubled(sales),
    trends: [fade_pairs(2.0, uneven_pairs), FadingPairSummary(2.0)],
  }

  check_reads_back(shop)
}

test "8: a fading summary is never read as a plain one, nor the reverse" {
  size = each(0, 1, 3)
  fading = fade_pairs(10.0, rising_pairs[..size])
  plain = summarize_points(rising_pairs[..size].map(r => Point { x: r.x, y: r.y }))
  single = fade(10.0, falling_values[..size])
  expect not is_read_as<Summary>(fading) and not is_read_as<PairSummary>(fading)
  expect not is_read_as<Summary>(single) and not is_read_as<PairSummary>(single)
  expect not is_read_as<FadingSummary>(plain) and not is_read_as<FadingPairSummary>(plain)
  expect not is_read_as<FadingSummary>(plain.x) and not is_read_as<FadingPairSummary>(plain.x)
}

// Summaries outlive the programs that wrote them, so these have to stay readable. They also pin
// down where periods start, which the written weights depend on.
test "pairs that were written by the first version can be carried on with" {
  text = `{"x":{"half_life":10,"count":2,"latest":5,"lowest":0,"highest":3,"anchor":0,`
    + `"offset":{"digits":"1329227995784915872903807060280344574","exponent":-120},`
    + `"varied_at":-5,"weight":{"digits":"704929597171888265604729564202795008",`
    + `"exponent":-118},"squares":{"digits":"704929597171888265604729564202795007",`
    + `"exponent":-117},"cubes":{"digits":"704929597171888265604729564202795005",`
    + `"exponent":-117}},"y":{"half_life":10,"count":2,"latest":5,"lowest":1,"highest":4,`
    + `"anchor":4,"offset":{"digits":"-1329227995784915872903807060280344574",`
    + `"exponent":-120},"varied_at":-5,`
    + `"weight":{"digits":"704929597171888265604729564202795008","exponent":-118},`
    + `"squares":{"digits":"704929597171888265604729564202795007","exponent":-117},`
    + `"cubes":{"digits":"-704929597171888265604729564202795005","exponent":-117}},`
    + `"products":{"digits":"-704929597171888265604729564202795007","exponent":-117}}`
  hex = "8333a78badf8b28292b6b7e6623ecd66fb66b6c3870138748b3603f1060b23252cab82c684a685598802c7"
    + "19ce45e4e200000000000014408292b6b7e6621ecd66fb66b6c3871fffffffffffffffff3874e200000000"
    + "000000008292b6b7e6621ecd66fb66b6c3871ffdffffffffffffff3874e200000000000014c0e200000000"
    + "00002440e20000000000000840e200000000000000008292b6b7e6621effffffffffffff1ffeffffffffff"
    + "ffff38778292b6b7e6621ece66fb66b6c387003875028b3603f1060b23252cab82c684a685598802c719ce"
    + "45e4e200000000000014408292b6b7e6621ecd66fb66b6c3871fffffffffffffffff3874e2000000000000"
    + "f03f8292b6b7e6623ecd66fb66b6c387033874e200000000000014c0e20000000000002440e20000000000"
    + "001040e200000000000010408292b6b7e6623effffffffffffff0238778292b6b7e6621ece66fb66b6c387"
    + "00387502"

  var pairs = read_saved<FadingPairSummary>(Saved { text, hex })
  pairs.add(2.0, 2.0, 12.0)
  written = [Timed { x: 3.0, y: 1.0, time: -5.0 }, Timed { x: 0.0, y: 4.0, time: 5.0 }]
  check_fading_pairs(pairs, 10.0, written + [Timed { x: 2.0, y: 2.0, time: 12.0 }])
}
