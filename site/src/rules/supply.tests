import ./helpers { march, orchard_with, sample_on }

// It's forecast to be ready on Wednesday 31 March.
fn rising() -> Orchard {
  orchard_with([sample_on(1, [20, 20, 20]), sample_on(15, [21.4, 21.4, 21.4])])
}

fn week_of(orchard: Orchard, today: Int) -> Size? {
  supply_from([orchard], march(today)).weeks.find_where(week => not week.is_empty())
}

test "weeks turn over on Monday, whatever day it is today" {
  expect week_of(rising(), 21) == 2
  expect week_of(rising(), 22) == 1
}

test "a forecast that's overdue counts in this week, and still as a forecast" {
  expect week_of(rising(), 60) == 0
  expect certainty_of(rising()) == :forecast
}

test "a late booking delays the fruit, and an early one doesn't hurry it" {
  var orchard = rising()
  orchard.book(march(16))
  expect expected_day(orchard, march(15)) == march(31)
  orchard.book(march(70))
  expect week_of(orchard, 15) == 7
  orchard.book(march(71))
  expect supply_from([orchard], march(15)).later == [orchard]
}

test "an orchard with no trend to follow is kept out of the weeks" {
  stalled = orchard_with([sample_on(1, [20, 20, 20]), sample_on(15, [20, 20, 20])])
  expect supply_from([orchard_with([]), stalled], march(15)).unknown.size == 2
}

test "too small a sample is a forecast for the day of the next one" {
  orchard = orchard_with([sample_on(7, [30])])
  expect certainty_of(orchard) == :forecast
  expect week_of(orchard, 7) == 1
}
