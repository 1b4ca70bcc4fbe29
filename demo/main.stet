// A retailer combines its shops' sales, and a factory watches a sensor for drift.

import json
import runstats { FadingPairSummary, PairSummary, Summary }

data Sale { item: Text, cents: Int }
data Reading { hour: Int, celsius: F64 }

// Each shop sends a few numbers in place of all its sales.
fn shop_report(sales: [Sale]) -> Text {
  json.encode(Summary.of(sales, sale => F64(sale.cents) / 100.0))
}

fn combine_shops() {
  reports = [
    shop_report([Sale { item: "tea", cents: 350 }, Sale { item: "kettle", cents: 4200 }]),
    shop_report([Sale { item: "mug", cents: 900 }, Sale { item: "tea", cents: 350 }]),
    shop_report([]),
  ]

  var sales = Summary()
  for report in reports { sales.merge(json.decode<Summary>(report)) }

  Console.print("{sales.count} sales in {reports.size} shops")
  Console.print("  mean      {sales.mean().to_fixed(2)}")
  Console.print("  variance  {sales.variance(:sample).to_fixed(2)}")
  Console.print("  skewness  {sales.skewness(:sample).to_fixed(2)}")
}

fn watch_sensor() {
  readings = [
    Reading { hour: 8, celsius: 20.0 },
    Reading { hour: 8, celsius: 20.2 },
    Reading { hour: 9, celsius: 20.4 },
    Reading { hour: 10, celsius: 20.9 },
  ]

  Console.print("Drift of the sensor")
  var trend = PairSummary()
  for reading in readings {
    trend.add(F64(reading.hour), reading.celsius)
    drift = "{trend.slope().to_fixed(2)} degrees an hour" catch reason { "{reason}" }
    Console.print("  after reading {trend.count()}: {drift}")
  }
}

// After a steady month, the sensor rises by 0.083 degrees an hour for six hours.
fn watch_for_a_month() {
  var recent = FadingPairSummary(1.0), all_time = PairSummary()
  for minute in 0..=43_200 {
    hour = F64(minute) / 60.0
    celsius = 20.0 + max(hour - 714.0, 0.0) / 12.0
    recent.add(hour, celsius, time: hour)
    all_time.add(hour, celsius)
  }

  Console.print("Drift after a month, in degrees an hour")
  Console.print("  over all time                {all_time.slope().to_fixed(5)}")
  Console.print("  with a half-life of an hour  {recent.slope().to_fixed(5)}")
  Console.print("Where it stands now, after a last reading of 20.50")
  Console.print("  by the fading mean  {recent.y.mean().to_fixed(2)}")
  Console.print("  by the fading line  {recent.height_at(720.0).to_fixed(2)}")
}

fn main() {
  combine_shops()
  watch_sensor()
  watch_for_a_month()
}
