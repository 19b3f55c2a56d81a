// Plain values for any test.
import time
import ./buyer { Buyer, Limits }
import ./fruit { Fruit, Grams, Percent }
import ./orchard { Details, Orchard, OrchardId }
import ./sample { Day, Sample }
import ./tonnes { Tonnage }

pub const usual_limits = Limits { average: 23, weakest: 21, fruit: 3 }
pub const usual_buyer = Buyer { id: "usual", name: "Usual", limits: usual_limits }

pub const easy_buyer = Buyer {
  id: "easy",
  name: "Easy",
  limits: Limits { average: 23, weakest: 20, fruit: 3 },
}

pub const strict_buyer = Buyer {
  id: "strict",
  name: "Strict",
  limits: Limits { average: 25, weakest: 22, fruit: 3 },
}

// Counts days from the start of March 2027, so day 1 is a Monday and day 0 the Sunday before.
pub fn march(day: Int) -> Day {
  time.Date { year: 2027, month: 3, day: 1 }.plus_days(day - 1) else panic("that's a date")
}

// Each piece weighs 100 g fresh, so its dried weight is its share.
pub fn sample_on(day: Int, shares: [Percent]) -> Sample {
  fruits = shares.map(share => Fruit { fresh: 100, dried: Grams.units(share.units * 10) })
  Sample { day: march(day), fruits }
}

// Three fruit that all have this share.
pub fn even_sample(day: Int, share: Percent) -> Sample { sample_on(day, [share, share, share]) }

pub fn details_of(name: Str, crop: Tonnage = 5) -> Details {
  Details { name, grower: "Wanjiru", place: "Kandara", variety: "Hass", crop }
}

pub fn orchard_with(samples: [Sample], name: Str = "Ridge", crop: Tonnage = 5) -> Orchard {
  var orchard = Orchard(OrchardId(name), details_of(name, crop), usual_buyer)
  for sample in samples {
    orchard.save_sample(sample, none, sample.day) catch _ { panic("two samples share a day") }
  }

  orchard
}
