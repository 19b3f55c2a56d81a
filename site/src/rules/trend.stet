// How fast an orchard's dry matter is rising.
import time
import ./best_fit { Reading, no_gain_no_rise, pairs_rise, pairs_run, slope_of }
import ./fruit { Points, average_tenths }
import ./sample { Sample }
import ./season { is_in_order }

// Points of dry matter gained in a week.
pub type Rate = Decimal(2)

// This stands in until an orchard has a trend of its own.
pub const assumed_rate: Rate = 0.5

// A slower rise than this can't be told from the scatter between samples.
pub const least_rate: Rate = 0.1

// The trend looks back this far from the latest sample, and needs samples at least a week apart.
pub const trend_days = 56
const least_span_days = 7

pub data Trend { rate: Rate, is_measured: Bool }

// Fits a line to the recent samples' averages. One with too few fruit would only add noise.
pub fn trend_of(samples: [Sample], enough_fruit: Int) -> Trend {
  proved require is_in_order(samples)
  claim is_trend_of(result, samples, enough_fruit)

  assumed = Trend { rate: assumed_rate, is_measured: false }
  latest = samples.last() else return assumed
  recent = samples.filter(sample => {
    sample.fruits.size >= enough_fruit and time.days_between(sample.day, latest.day) <= trend_days
  })

  prove is_in_order(recent)
  first = recent.first() else return assumed
  readings = recent.map(sample => Reading {
    day: time.days_between(first.day, sample.day),
    tenths: sample.average().units,
  })

  if readings.all(reading => reading.day < least_span_days) { return assumed }
  prove readings == readings_of(recent)
  (rise, run) = slope_of(readings)
  Trend { rate: Rate.units((rise * per_day_to_rate).floor_div(run)), is_measured: true }
}

// It's measured if two of the samples that count are a week apart, and otherwise assumed.
pub spec fn is_trend_of(trend: Trend, samples: [Sample], enough_fruit: Int) -> Bool {
  counted = counted_samples(samples, enough_fruit)
  spans_a_week = any early in counted {
    any late in counted { time.days_between(early.day, late.day) >= 7 }
  }

  trend.is_measured == spans_a_week
    and if spans_a_week { is_best_fit(trend.rate, counted) } else { trend.rate == 0.5 }
}

// The full-size samples, going back eight weeks from the latest.
spec fn counted_samples(samples: [Sample], enough_fruit: Int) -> [Sample] {
  latest = samples.last() else return []
  samples.filter(sample => {
    sample.fruits.size >= enough_fruit and time.days_between(sample.day, latest.day) <= 56
  })
}

// Whether this is the slope of the line through the samples' averages, for a week and rounded down.
spec fn is_best_fit(rate: Rate, samples: [Sample]) -> Bool {
  run = pairs_run(readings_of(samples))
  rate.units * run <= pairs_rise(readings_of(samples)) * 70 < (rate.units + 1) * run
}

spec fn readings_of(samples: [Sample]) -> [Reading] {
  claim result.size == samples.size
  claim every at in 0..samples.size {
    result[at].day == time.days_between(samples[0].day, samples[at].day)
      and result[at].tenths == average_tenths(samples[at].fruits)
  }

  first = samples.first() else return []
  samples.map(sample => Reading {
    day: time.days_between(first.day, sample.day),
    tenths: average_tenths(sample.fruits),
  })
}

// A tenth of a point a day is 70 hundredths of a point a week.
const per_day_to_rate = 70

// The first whole day on which this much has been gained.
pub fn days_to_gain(gap: Points, rate: Rate) -> Int {
  require rate > 0
  claim (result - 1) * rate.units < gap.units * 70 <= result * rate.units

  (gap.units * per_day_to_rate).ceil_div(rate.units)
}

// Fruit that has never gained is never measured as rising, which would promise a crop that isn't
// coming.
pub proof fn no_gain_no_rate(trend: Trend, samples: [Sample], enough_fruit: Int) {
  require is_in_order(samples) and is_trend_of(trend, samples, enough_fruit)
  require every early in samples {
    every late in samples {
      if early.day < late.day { average_tenths(late.fruits) <= average_tenths(early.fruits) }
    }
  }

  claim if trend.is_measured { trend.rate <= 0 }

  counted = counted_samples(samples, enough_fruit)
  prove is_in_order(counted)
  prove every at in 0..counted.size { samples.has(counted[at]) }
  no_gain_no_rise(readings_of(counted))
}
