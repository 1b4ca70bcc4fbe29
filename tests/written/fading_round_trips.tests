// A fading summary of real measurements reads back exactly.

import bytes { Bytes }
import json { Json }
import runstats { FadingPairSummary, Summary }
import ../helpers/examples { check_falling_values, falling_values, uneven_pairs }
import ../helpers/formats { Format, check_reads_back, read_back }
import ../helpers/merges { doubled, merged }
import ../helpers/streams { History, Shape, Timed, shuffled, stream }
import ../helpers/summaries { fade, fade_pairs, summarize }

test "summaries that were written and read back can be merged, or added to" {
  format = each(Format.all)
  var earlier = read_back(fade(10.0, falling_values[..2]), format)
  later = read_back(fade(10.0, falling_values[2..]), format)
  check_falling_values(merged(earlier, later))
  check_falling_values(merged(later, earlier))

  earlier.add(0.0, 20.0)
  check_falling_values(earlier)
}

test "a summary reads back exactly, in any order and with a vast count" (history: History) {
  readings = history.pairs()
  var pairs = fade_pairs(history.half_life(), readings)
  check_reads_back(pairs)
  check_reads_back(pairs.x)
  pairs = doubled(pairs, 57)
  for reading in shuffled(readings, history.seed) {
    pairs.add(reading.y, reading.x, reading.time)
    check_reads_back(pairs)
    check_reads_back(pairs.x)
  }
}

// The sums reach 0 at different times, and one mustn't then be past the limit that another sets.
test "a summary reads back at each stage, as its spread fades to nothing" {
  first = each(F64.max_value(), 1.0, 5e-324)
  y_step = each(0.0, 1e300)
  var pairs = fade_pairs(1.0, [Timed { x: first, y: -first, time: 0.0 }])
  for step in 1..=400 {
    pairs.add(0.0, y_step * F64(step % 2), 37.3 * F64(step))
    check_reads_back(pairs)
    check_reads_back(pairs.x)
  }
}

test "pairs on an exact line read back, though rounding may take their correlation past 1" {
  xs = stream(each(Shape.all), each(2, 3, 40, 2000), 1)
  factor = each(1.0, -0.7)
  gap = each(0.0, 0.1)
  line = List.filled_by(xs.size, i => Timed { x: xs[i], y: factor * xs[i], time: gap * F64(i) })
  pairs = fade_pairs(3.0, line)
  check_reads_back(pairs)
  check_reads_back(pairs.x)
}

data Shop is Json, Bytes { name: Text, sales: Summary, trends: List<FadingPairSummary> }

test "summaries read back exactly from inside a caller's own record" {
  sales = summarize([1.0, 2.0, 6.0])
  shop = Shop {
    name: "north",
    sales: doubled(sales),
    trends: [fade_pairs(2.0, uneven_pairs), FadingPairSummary(2.0)],
  }

  check_reads_back(shop)
}
