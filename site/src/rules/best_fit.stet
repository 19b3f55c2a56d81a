// The least-squares line through some readings.

// A sample's average in tenths of a point, and its day, counted from any origin.
pub data Reading { day: Int, tenths: Int }

// The line's slope is rise / run, in tenths of a point a day.
pub fn slope_of(readings: [Reading]) -> (Int, Int) {
  claim result == (pairs_rise(readings), pairs_run(readings))

  days = readings.sum(reading => reading.day)
  tenths = readings.sum(reading => reading.tenths)
  rise = readings.size * readings.sum(reading => reading.day * reading.tenths) - days * tenths
  run = readings.size * readings.sum(reading => reading.day * reading.day) - days * days
  proof pairs_expand(readings)
  (rise, run)
}

// That slope is the mean of the slopes between every two readings, each weighted by the square of
// the days between them.
pub spec fn pairs_rise(readings: [Reading]) -> Int {
  last = readings.last() else return 0
  others = readings[..readings.size - 1]
  pairs_rise(others) + rise_to(last, others)
}

pub spec fn pairs_run(readings: [Reading]) -> Int {
  claim result >= 0

  last = readings.last() else return 0
  others = readings[..readings.size - 1]
  pairs_run(others) + run_to(last, others)
}

spec fn rise_to(last: Reading, others: [Reading]) -> Int {
  others.sum(other => (last.day - other.day) * (last.tenths - other.tenths))
}

spec fn run_to(last: Reading, others: [Reading]) -> Int {
  others.sum(other => (last.day - other.day) * (last.day - other.day))
}

spec fn days_in(readings: [Reading]) -> Int { readings.sum(reading => reading.day) }

spec fn tenths_in(readings: [Reading]) -> Int { readings.sum(reading => reading.tenths) }

spec fn products_in(readings: [Reading]) -> Int {
  readings.sum(reading => reading.day * reading.tenths)
}

spec fn squares_in(readings: [Reading]) -> Int {
  readings.sum(reading => reading.day * reading.day)
}

proof fn pairs_expand(readings: [Reading]) {
  claim pairs_rise(readings)
    == readings.size * products_in(readings) - days_in(readings) * tenths_in(readings)
  claim pairs_run(readings)
    == readings.size * squares_in(readings) - days_in(readings) * days_in(readings)

  last = readings.last() else return
  others = readings[..readings.size - 1]
  pairs_expand(others)
  pairs_with_last_expand(last, others)
}

proof fn pairs_with_last_expand(last: Reading, others: [Reading]) {
  claim rise_to(last, others)
    == others.size * last.day * last.tenths
      - last.day * tenths_in(others)
      - days_in(others) * last.tenths
      + products_in(others)
  claim run_to(last, others)
    == others.size * last.day * last.day - 2 * last.day * days_in(others) + squares_in(others)

  if others.size > 0 { pairs_with_last_expand(last, others[..others.size - 1]) }
}

// Readings that never go up don't give a line that does.
pub proof fn no_gain_no_rise(readings: [Reading]) {
  require every late in 0..readings.size {
    every early in 0..late {
      readings[early].day < readings[late].day and readings[early].tenths >= readings[late].tenths
    }
  }

  claim pairs_rise(readings) <= 0

  if readings.size > 0 { no_gain_no_rise(readings[..readings.size - 1]) }
}
