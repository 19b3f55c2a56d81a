// How fast an orchard's dry matter is rising.
import time
import ./fruit { Points }
import ./sample { Sample }

// Points of dry matter gained in a week.
pub type Rate = Decimal(2)

// This stands in until an orchard has a trend of its own.
pub const assumed_rate: Rate = 0.5

// A slower rise than this can't be told from the scatter between samples.
pub const least_rate: Rate = 0.1

// The trend looks back this far from the latest sample, and needs samples at least a week apart.
pub const trend_days = 56
const least_span_days = 7

pub data Trend { rate: Rate, is_measured: Bool }

// Fits a line to the recent samples' averages. One with too few fruit would only add noise.
pub fn trend_of(samples: [Sample], enough_fruit: Int) -> Trend {
  assumed = Trend { rate: assumed_rate, is_measured: false }
  latest = samples.last() else return assumed
  recent = samples.filter(sample => {
    sample.fruits.size >= enough_fruit and time.days_between(sample.day, latest.day) <= trend_days
  })

  first = recent.first() else return assumed
  readings = recent.map(sample => Reading {
    day: time.days_between(first.day, sample.day),
    tenths: sample.average().units,
  })

  if readings.all(reading => reading.day < least_span_days) { return assumed }
  Trend { rate: least_squares_rate(readings), is_measured: true }
}

data Reading { day: Int, tenths: Int }

fn least_squares_rate(readings: [Reading]) -> Rate {
  days = readings.sum(reading => reading.day)
  tenths = readings.sum(reading => reading.tenths)
  rise = readings.size * readings.sum(reading => reading.day * reading.tenths) - days * tenths
  run = readings.size * readings.sum(reading => reading.day * reading.day) - days * days
  Rate.units((rise * per_day_to_rate).floor_div(run))
}

// A tenth of a point a day is 70 hundredths of a point a week.
const per_day_to_rate = 70

// The first whole day on which this much has been gained.
pub fn days_to_gain(gap: Points, rate: Rate) -> Int {
  require rate > 0
  claim (result - 1) * rate.units < gap.units * 70 <= result * rate.units

  (gap.units * per_day_to_rate).ceil_div(rate.units)
}
