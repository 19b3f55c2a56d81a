// One orchard's fruit from one day, and how that measures up to a buyer's limits.
import json { Json }
import time
import ./buyer { Limits, max_fruit }
import ./fruit {
  Fruit, Percent, average_dry_matter, lowest_dry_matter, sum_denominator, sum_numerator,
}

// A year outside this range is a slip of the keys, such as 0027.
pub type Day = time.Date where 2000 <= it.year <= 2999

// A date that a device's clock can be believed on. It leaves room to count back and ahead.
pub type Today = Day where 2001 <= it.year <= 2998

pub data Sample { key day: Day, fruits: List<Fruit> } where 1 <= fruits.size <= max_fruit
Sample is Json

pub fn Sample.average(self) -> Percent { average_dry_matter(@fruits) }

pub fn Sample.weakest(self) -> Percent { lowest_dry_matter(@fruits) }

// A sample from further back than this may be another crop's fruit.
pub const max_age_days = 56

pub fn Sample.is_too_old(self, today: time.Date) -> Bool {
  claim result == (today.day_number() - @day.day_number() > 56)

  time.days_between(@day, today) > max_age_days
}

pub data Checks { has_enough_fruit: Bool, meets_average: Bool, meets_weakest: Bool }

pub fn Sample.checks(self, limits: Limits) -> Checks {
  claim result.has_enough_fruit == (@fruits.size >= limits.fruit)
  claim result.meets_average == average_reaches(@fruits, limits.average)
  claim result.meets_weakest == every_fruit_reaches(@fruits, limits.weakest)

  Checks {
    has_enough_fruit: @fruits.size >= limits.fruit,
    meets_average: @average() >= limits.average,
    meets_weakest: @weakest() >= limits.weakest,
  }
}

pub type Verdict = passed | too_few_fruit | low_average | weak_fruit

// Immature fruit is the first thing to report, since drying more of it wouldn't help.
pub table verdict_of(has_enough_fruit: Bool, meets_average: Bool, meets_weakest: Bool) -> Verdict {
  _     | false | _     => :low_average
  _     | true  | false => :weak_fruit
  false | true  | true  => :too_few_fruit
  true  | true  | true  => :passed
}

pub fn Sample.verdict(self, limits: Limits) -> Verdict {
  claim (result == :passed) == is_mature(self, limits)

  checks = @checks(limits)
  verdict_of(checks.has_enough_fruit, checks.meets_average, checks.meets_weakest)
}

pub fn Sample.passes(self, limits: Limits) -> Bool {
  claim result == is_mature(self, limits)

  @verdict(limits) == :passed
}

// What a pass means, in terms of the weights alone and with nothing rounded.
pub spec fn is_mature(sample: Sample, limits: Limits) -> Bool {
  sample.fruits.size >= limits.fruit
    and average_reaches(sample.fruits, limits.average)
    and every_fruit_reaches(sample.fruits, limits.weakest)
}

spec fn average_reaches(fruits: [Fruit], limit: Percent) -> Bool {
  sum_numerator(fruits) * 1000 >= limit.units * sum_denominator(fruits) * fruits.size
}

spec fn every_fruit_reaches(fruits: [Fruit], limit: Percent) -> Bool {
  every fruit in fruits { fruit.dried.units * 1000 >= limit.units * fruit.fresh.units }
}
