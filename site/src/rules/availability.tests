import ./buyer { Buyer, Limits }
import ./fruit { Fruit, Points }
import ./outlook { suggested_day }
import ./plan { plan_for }
import ./sample { Sample }
import ./values { march, orchard_with, sample_on, usual_buyer }

// It's forecast to be ready on Wednesday 31 March.
fn rising() -> Orchard {
  orchard_with([sample_on(1, [20, 20, 20]), sample_on(15, [21.4, 21.4, 21.4])])
}

fn week_of(orchard: Orchard, today: Int) -> Size? {
  plan_for([orchard], none, march(today)).weeks.find_where(week => not week.is_empty())
}

test "weeks turn over on Monday, whatever day it is today" {
  expect week_of(rising(), 21) == 2
  expect week_of(rising(), 22) == 1
}

test "a forecast that's overdue counts in this week, and still as a forecast" {
  expect week_of(rising(), 60) == 0
  expect certainty_of(rising(), march(60)) == :forecast
}

test "a late booking delays the fruit, and an early one doesn't hurry it" {
  var orchard = rising()
  orchard.book(march(16))
  expect expected_day(orchard, march(15)) == march(31)
  orchard.book(march(70))
  expect week_of(orchard, 15) == 7
  orchard.book(march(71))
  expect plan_for([orchard], none, march(15)).later == [orchard]
}

test "an orchard with no trend to follow is kept out of the weeks" {
  stalled = orchard_with([sample_on(1, [20, 20, 20]), sample_on(15, [20, 20, 20])])
  expect plan_for([orchard_with([]), stalled], none, march(15)).unknown.size == 2
}

test "too small a sample is a forecast for the day of the next one" {
  orchard = orchard_with([sample_on(7, [30])])
  expect certainty_of(orchard, march(7)) == :forecast
  expect week_of(orchard, 7) == 1
}

test "the most distant forecast that there can be still has a day" {
  last_day = Date { year: 2999, month: 12, day: 31 }
  driest = Fruit { fresh: 5000, dried: 0.01 }
  var orchard = orchard_with([
    Sample { day: Date { ..last_day, day: 24 }, fruits: [driest] },
    Sample { day: last_day, fruits: [driest, Fruit { fresh: 100, dried: 0.2 }] },
  ])
  orchard.sell_to(Buyer { ..usual_buyer, limits: Limits { average: 100, weakest: 100, fruit: 1 } })
  expect outlook_for(orchard, last_day) == :ripening(Date { year: 3019, month: 3, day: 2 })
  expect suggested_day(orchard, last_day) == Date { year: 3000, month: 1, day: 28 }
  expect plan_for([orchard], none, last_day).later == [orchard]
}

// A model of README's rules for forecasting, which shares no code with them. Days are counted as
// `march` does, shares are in tenths of a point, and the limits are the usual ones.
data Taken { day: Int, average: Int, weakest: Int, is_full: Bool }
data Expected { ready_on: Int?, visit: Int?, pick_on: Int? }

// In hundredths of a point a week, or none if it can't be measured.
fn model_rate(season: [Taken], latest: Taken) -> Int? {
  counted = season.filter(taken => taken.is_full and taken.day >= latest.day - 8 * 7)
  if (try counted.last()).day - counted[0].day < 7 { return none }
  var covariance = 0, variance = 0
  for taken in counted {
    across = counted.sum(other => taken.day - other.day)
    covariance += across * counted.sum(other => taken.average - other.average)
    variance += across * across
  }

  (covariance * 10 * 7).floor_div(variance)
}

fn model(season: [Taken], booking: Int?, today: Int) -> Expected {
  latest = season.last() else return Expected { ready_on: none, visit: booking, pick_on: none }
  booked = if booking is some(day) and day > latest.day { some(day) } else { none }
  if today - latest.day > 56 {
    as_before = model(season, booking, latest.day).visit
    return Expected {
      ready_on: none,
      visit: as_before else booked else latest.day + 57,
      pick_on: none,
    }
  }

  if latest.average >= 230 and latest.weakest >= 210 {
    if latest.is_full {
      return Expected { ready_on: none, visit: none, pick_on: today }
    }

    visit = booked else latest.day + 1
    return Expected { ready_on: none, visit, pick_on: max(today, visit) }
  }

  measured = model_rate(season, latest)
  rate = measured else 50
  if rate < 10 {
    return Expected { ready_on: none, visit: booked else latest.day + 14, pick_on: none }
  }

  var days = 0
  while min(latest.average - 230, latest.weakest - 210) * 70 + days * rate < 0 { days += 1 }
  ready_on = latest.day + days
  visit = booked else latest.day + days.clamp(3, if measured is none { 14 } else { 28 })
  Expected { ready_on, visit, pick_on: max(today, max(ready_on, visit)) }
}

// Steps that keep a season near the limits, the week and the eight weeks.
type Wait = Int where 1 <= it <= 30
type Idle = Int where 1 <= it <= 70
type Gain = Int where -8 <= it <= 20
type Spread = Int where 0 <= it <= 35
type DaysAhead = Int where -3 <= it <= 70
data Step { wait: Wait, gain: Gain, spread: Spread, is_small: Bool, booked_in: DaysAhead? }
type Steps = List<Step> where it.size <= 10

test "a season's forecasts, visits and weeks agree with a plain model" (steps: Steps, idle: Idle) {
  var orchard = orchard_with([]), season = List<Taken>(), day = 0, average = 200
  for step in steps {
    day += step.wait
    average += step.gain
    (weakest, best) = (average - step.spread, average + step.spread)
    tenths: List<Int> = if step.is_small { [weakest, best] } else { [best, weakest, average] }
    orchard.save_sample(sample_on(day, tenths.map(share => Points.units(share))), none, march(day))
    season.push(Taken { day, average, weakest, is_full: not step.is_small })
    booking = step.booked_in.map(days => day + days)
    orchard.book(booking.map(booked => march(booked)))

    today = day + idle - 1
    expected = model(season, booking, today)
    ready_on = if outlook_for(orchard, march(today)) is :ripening(ready) {
      some(ready)
    } else {
      none
    }

    expect ready_on == expected.ready_on.map(ready => march(ready))
    expect next_visit(orchard, march(today))?.day == expected.visit.map(visit => march(visit))

    // Day 1 is a Monday.
    week = expected.pick_on.map(pick_on => (pick_on - 1) / 7 - (today - 1) / 7)
    supply = plan_for([orchard], none, march(today))
    expect supply.unknown.size == if week is none { 1 } else { 0 }
    expect supply.later.size == if week is some(8..) { 1 } else { 0 }
    for index, listed in supply.weeks {
      expect listed.size == if week == index { 1 } else { 0 }
    }
  }
}
