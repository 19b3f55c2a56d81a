// One fruit's weights, and the share of it that's dry matter.
import big
import json { Json }

pub type Grams = Decimal(2)

// The heaviest avocado on record weighed about 2.5 kg, so this allows for drying a whole one.
pub const max_grams = 5000

pub type Weight = Grams where 0 < it <= max_grams

// Shares are rounded down to a tenth of a percent, and limits are whole tenths. So the figure
// that's shown meets a limit just when the exact share does.
pub type Points = Decimal(1)
pub type Percent = Points where 0 <= it <= 100

pub data Fruit { fresh: Weight, dried: Weight } where dried <= fresh
Fruit is Json

// Returns none if the dried weight is above the fresh one.
pub fn Fruit.of(fresh: Weight, dried: Weight) -> Fruit? {
  claim (result is none) == (dried > fresh)
  claim if result is some(fruit) { fruit.fresh == fresh and fruit.dried == dried }

  if dried > fresh { return none }
  Fruit { fresh, dried }
}

pub fn Fruit.dry_matter(self) -> Percent {
  claim is_rounded_down(result, @dried.units, @fresh.units)

  Points.units(@dried.units * 1000 / @fresh.units)
}

// Avocados are hardly ever outside this range. A share above it usually means a slip, or fruit that
// wasn't dried fully, and either could lift an average over its limit.
pub fn Fruit.is_unusual(self) -> Bool { not (10 <= @dry_matter() <= 40) }

// The mean of the fruit's own shares, so a heavy piece counts for no more than a light one. The
// shares are added as exact fractions, since rounding each one first could fail an exact tie.
pub fn average_dry_matter(fruits: [Fruit]) -> Percent {
  require fruits.size > 0
  claim is_rounded_down(result, sum_numerator(fruits), sum_denominator(fruits) * fruits.size)
  claim result.units == average_tenths(fruits)

  var numerator = big.Integer.from_int(0), denominator = big.Integer.from_int(1)
  for at, fruit in fruits {
    invariant numerator.value() == sum_numerator(fruits[..at])
    invariant denominator.value() == sum_denominator(fruits[..at])

    numerator = numerator.mul_int(fruit.fresh.units).add(denominator.mul_int(fruit.dried.units))
    denominator = denominator.mul_int(fruit.fresh.units)
  }

  division = numerator.mul_int(1000).div_rem_floor(denominator.mul_int(fruits.size))
    else panic("every fruit weighs something")
  Points.units(division.quotient.to_int() else panic("a share is at most 100%"))
}

pub fn lowest_dry_matter(fruits: [Fruit]) -> Percent {
  require fruits.size > 0
  claim every fruit in fruits { result <= fruit.dry_matter() }
  claim any fruit in fruits { result == fruit.dry_matter() }

  var lowest = fruits[0].dry_matter()
  for fruit in fruits { lowest = min(lowest, fruit.dry_matter()) }
  lowest
}

// Whether `share` is the fraction part / whole, rounded down to a tenth of a percent.
pub spec fn is_rounded_down(share: Percent, part: Int, whole: Int) -> Bool {
  share.units * whole <= part * 1000 < (share.units + 1) * whole
}

// The mean share in tenths of a percent, rounded down.
pub spec fn average_tenths(fruits: [Fruit]) -> Int {
  if fruits.is_empty() { return 0 }
  sum_numerator(fruits) * 1000 / (sum_denominator(fruits) * fruits.size)
}

// The fruit's shares add up to exactly sum_numerator / sum_denominator.
pub spec fn sum_numerator(fruits: [Fruit]) -> Int {
  claim 0 <= result <= sum_denominator(fruits) * fruits.size

  last = fruits.last() else return 0
  others = fruits[..fruits.size - 1]
  sum_numerator(others) * last.fresh.units + last.dried.units * sum_denominator(others)
}

pub spec fn sum_denominator(fruits: [Fruit]) -> Int {
  claim result > 0

  last = fruits.last() else return 1
  sum_denominator(fruits[..fruits.size - 1]) * last.fresh.units
}
