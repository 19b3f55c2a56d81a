// Plain values for the rules' tests.
import time
import ./buyer { Limits }
import ./fruit { Fruit, Grams, Percent }
import ./sample { Day, Sample }

pub const usual_limits = Limits { average: 23, weakest: 21, fruit: 3 }

// Counts days from the start of March 2027, so day 1 is a Monday and day 0 the Sunday before.
pub fn march(day: Int) -> Day {
  time.Date { year: 2027, month: 3, day: 1 }.plus_days(day - 1) else panic("that's a date")
}

// Each piece weighs 100 g fresh, so its dried weight is its share.
pub fn sample_on(day: Int, shares: [Percent]) -> Sample {
  fruits = shares.map(share => Fruit { fresh: 100, dried: Grams.units(share.units * 10) })
  Sample { day: march(day), fruits }
}
