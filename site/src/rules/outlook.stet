// When an orchard should reach its limits, and when it's worth sampling again. This file only reads
// orchards, and what it works out is never saved.
import time { Date }
import ./buyer { Limits }
import ./days { days_after }
import ./fruit { average_tenths }
import ./orchard { Orchard, is_ready }
import ./sample { Sample, is_mature, max_age_days }
import ./trend { Rate, Trend, days_to_gain, is_trend_of, least_rate, trend_of }

// Sooner than this, the fruit won't have changed enough to measure.
pub const shortest_wait = 3

// A distant forecast is checked along the way, and one that's a guess is checked sooner.
pub const longest_wait = 28
pub const unsure_wait = 14

pub type Outlook =
  | unsampled
  | too_old
  | passed
  | needs_more_fruit
  | ripening(ready_on: Date)
  | stalled

pub fn trend_for(orchard: Orchard) -> Trend {
  claim is_trend_of(result, orchard.samples, orchard.buyer.limits.fruit)

  trend_of(orchard.samples, orchard.buyer.limits.fruit)
}

pub fn outlook_for(orchard: Orchard, today: Date) -> Outlook {
  claim (result is :too_old) == orchard.is_too_old_to_clear(today)

  // However good the trend is, it never counts as a pass.
  claim (result is :passed) == (is_ready(orchard) and not orchard.is_too_old_to_clear(today))
  claim (result is :unsampled) == orchard.samples.is_empty()
  claim if orchard.samples.last() is some(latest) and not orchard.is_too_old_to_clear(today) {
    follows_trend(result, latest, orchard.buyer.limits, trend_for(orchard).rate)
  }

  sample = orchard.samples.last() else return :unsampled
  if orchard.is_too_old_to_clear(today) { return :too_old }
  limits = orchard.buyer.limits
  match sample.verdict(limits) {
    :passed => :passed
    :too_few_fruit => :needs_more_fruit
    :low_average | :weak_fruit => {
      rate = trend_for(orchard).rate
      if rate < least_rate { return :stalled }

      // The weakest fruit jumps about between samples, so it's taken to rise with the average.
      gap = max(limits.average - sample.average(), limits.weakest - sample.weakest())
      :ripening(days_after(sample.day, days_to_gain(gap, rate)))
    }
  }
}

spec fn follows_trend(outlook: Outlook, latest: Sample, limits: Limits, rate: Rate) -> Bool {
  if is_mature(latest, limits) { return outlook == :passed }
  if is_mature(latest, Limits { ..limits, fruit: 1 }) { return outlook == :needs_more_fruit }
  if rate < 0.1 { return outlook == :stalled }

  // It's the first day on which the fruit would meet both limits.
  :ripening(ready_on) = outlook else return false
  days = time.days_between(latest.day, ready_on)
  days >= 1
    and would_meet(latest, limits, rate, days)
    and not would_meet(latest, limits, rate, days - 1)
}

// Shares are in tenths of a point, and a rate is in hundredths for seven days.
spec fn would_meet(sample: Sample, limits: Limits, rate: Rate, days: Int) -> Bool {
  gain = rate.units * days
  average_tenths(sample.fruits) * 70 + gain >= limits.average.units * 70
    and every fruit in sample.fruits {
      fruit.dried.units * 1000 / fruit.fresh.units * 70 + gain >= limits.weakest.units * 70
    }
}

// The day that the board suggests for the next sample, if one is needed.
pub fn suggested_day(orchard: Orchard, today: Date) -> Date? {
  // An orchard that hasn't passed is never forgotten, or left for more than four weeks.
  claim if orchard.samples.last() is some(latest) and not is_mature(latest, orchard.buyer.limits) {
    result is some(day) and 1 <= time.days_between(latest.day, day) <= 28
  } else {
    (result is not none) == orchard.is_too_old_to_clear(today)
  }

  claim if result is some(day) and orchard.samples.last() is some(latest) {
    is_due_after(
      time.days_between(latest.day, day),
      latest,
      outlook_for(orchard, latest.day),
      trend_for(orchard),
    )
  }

  sampled_on = (try orchard.samples.last()).day

  // The wait is set by how things looked on the sample's own day, so age doesn't move it.
  wait = match outlook_for(orchard, sampled_on) {
    :passed if orchard.is_too_old_to_clear(today) => max_age_days + 1
    :unsampled | :too_old | :passed => return none
    :needs_more_fruit => 1
    :stalled => unsure_wait
    :ripening(ready_on) => {
      longest = if trend_for(orchard).is_measured { longest_wait } else { unsure_wait }
      time.days_between(sampled_on, ready_on).clamp(shortest_wait, longest)
    }
  }

  days_after(sampled_on, wait)
}

spec fn is_due_after(wait: Int, latest: Sample, outlook: Outlook, trend: Trend) -> Bool {
  match outlook {
    :unsampled | :too_old => false
    :passed => wait == 57
    :needs_more_fruit => wait == 1
    :stalled => wait == 14
    :ripening(ready_on) => {
      longest = if trend.is_measured { 28 } else { 14 }
      wait == max(3, min(time.days_between(latest.day, ready_on), longest))
    }
  }
}

pub data Visit { day: Date, is_booked: Bool }

// The officer's own booking comes before the board's suggestion.
pub fn next_visit(orchard: Orchard, today: Date) -> Visit? {
  spec is_booked = orchard.booked_for is some(day)
    and every sample in orchard.samples { sample.day < day }
  claim (result is none)
    == (orchard.has_passed(today) or (orchard.samples.is_empty() and not is_booked))
  claim if result is some(visit) {
    visit.is_booked == is_booked
      and if is_booked {
        orchard.booked_for == visit.day
      } else {
        suggested_day(orchard, today) == visit.day
      }
  }

  // Nobody is sent to take a sample that the board would then refuse, or that wouldn't be the
  // latest.
  claim if result is some(visit) {
    every sample in orchard.samples { sample.day < visit.day }
  }

  if orchard.has_passed(today) { return none }
  if orchard.booked_for is some(day) and orchard.samples.all(sample => sample.day < day) {
    return Visit { day, is_booked: true }
  }

  Visit { day: try suggested_day(orchard, today), is_booked: false }
}
