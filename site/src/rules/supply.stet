// How much fruit the packhouse can expect in each of the coming weeks.
import time { Date }
import ./orchard { Orchard, Tonnes, differ_only_in_struck_out }
import ./outlook { next_visit, outlook_for, trend_for }

pub const weeks_ahead = 8

pub table Certainty | label: Str {
  cleared           | "Cleared"
  passed            | "Passed, not yet cleared"
  forecast          | "Forecast"
}

pub fn certainty_of(orchard: Orchard, today: Date) -> Certainty {
  // A forecast is never shown as fruit that may be picked.
  claim (result == :cleared) == orchard.is_cleared()
  claim (result == :forecast) == not orchard.has_passed(today)

  if orchard.is_cleared() { return :cleared }
  if orchard.has_passed(today) { :passed } else { :forecast }
}

// The first day that an orchard could be picked, if there's anything to go by.
pub fn expected_day(orchard: Orchard, today: Date) -> Date? {
  claim if result is some(day) { day >= today }
  claim (result is none) == (outlook_for(orchard, today) is :unsampled | :too_old | :stalled)
  claim if result is some(day) {
    could_pick(orchard, day.day_number(), today)
      and not could_pick(orchard, day.day_number() - 1, today)
  }

  ready_on = match outlook_for(orchard, today) {
    :unsampled | :too_old | :stalled => return none
    :passed => return today
    :needs_more_fruit => today
    :ripening(day) => day
  }

  // However ripe it is, it waits for the sample that can clear it.
  visit = try next_visit(orchard, today)
  max(today, max(ready_on, visit.day))
}

// By that day, the fruit is forecast to be ready, and has had any sample that it still needs.
spec fn could_pick(orchard: Orchard, day_number: Int, today: Date) -> Bool {
  day_number >= today.day_number()
    and (if outlook_for(orchard, today) is :ripening(ready_on) {
      day_number >= ready_on.day_number()
    } else {
      true
    })
    and (orchard.has_passed(today)
      or (next_visit(orchard, today) is some(visit) and day_number >= visit.day.day_number()))
}

// `weeks` begins with this week, which runs from Monday.
pub data Supply { weeks: List<List<Orchard>>, later: List<Orchard>, unknown: List<Orchard> }

pub fn tonnes_in(orchards: [Orchard]) -> Tonnes {
  claim result.units == tenths_in(orchards)

  orchards.sum(orchard => orchard.details.crop)
}

pub fn supply_from(orchards: [Orchard], today: Date) -> Supply {
  claim result.weeks.size == weeks_ahead

  // Every tonne that's still on the trees is counted, and only once.
  claim tenths_supplied(result) == tenths_unpicked(orchards)

  claim is_placed(result, orchards, today)

  var supply = Supply { weeks: List.filled(weeks_ahead, List<Orchard>()), later: [], unknown: [] }
  for at, orchard in orchards {
    invariant supply.weeks.size == weeks_ahead
    invariant tenths_supplied(supply) == tenths_unpicked(orchards[..at])
    invariant is_placed(supply, orchards[..at], today)

    if orchard.is_picked() { continue }
    match expected_day(orchard, today).map(day => time.days_between(today.monday(), day) / 7) {
      none => supply.unknown.push(orchard)
      some(week) if week >= weeks_ahead => supply.later.push(orchard)
      some(week) => {
        spec earlier = supply.weeks
        supply.weeks[week].push(orchard)
        prove tenths_in(supply.weeks[week]) == tenths_in(earlier[week]) + orchard.details.crop.units
        prove supply.weeks.sum(listed => tenths_in(listed))
          == earlier.sum(listed => tenths_in(listed)) + orchard.details.crop.units
      }
    }
  }

  supply
}

// Each list has just the orchards that belong in it, in the order that they were given.
spec fn is_placed(supply: Supply, orchards: [Orchard], today: Date) -> Bool {
  supply.weeks.size == 8
    and every week in 0..8 {
      supply.weeks[week] == orchards.filter(orchard => is_expected_in(orchard, week, today))
    }
    and supply.later
      == orchards.filter(orchard => days_from_monday(orchard, today) is some(days) and days >= 56)
    and supply.unknown == orchards.filter(
      orchard => not orchard.is_picked() and expected_day(orchard, today) is none
    )
}

spec fn is_expected_in(orchard: Orchard, week: Int, today: Date) -> Bool {
  days_from_monday(orchard, today) is some(days) and 7 * week <= days < 7 * (week + 1)
}

spec fn days_from_monday(orchard: Orchard, today: Date) -> Int? {
  if orchard.is_picked() { return none }
  time.days_between(today.monday(), try expected_day(orchard, today))
}

spec fn tenths_in(orchards: [Orchard]) -> Int {
  orchards.sum(orchard => orchard.details.crop.units)
}

spec fn tenths_unpicked(orchards: [Orchard]) -> Int {
  orchards.sum(orchard => if orchard.is_picked() { 0 } else { orchard.details.crop.units })
}

spec fn tenths_supplied(supply: Supply) -> Int {
  supply.weeks.sum(week => tenths_in(week)) + tenths_in(supply.later) + tenths_in(supply.unknown)
}

// Whatever is struck out, an orchard stands the same, and has the same forecast, visit and supply.
pub proof fn struck_out_changes_no_forecast(one: Orchard, other: Orchard, today: Date) {
  require differ_only_in_struck_out(one, other)
  claim trend_for(one) == trend_for(other)
  claim outlook_for(one, today) == outlook_for(other, today)
  claim next_visit(one, today) == next_visit(other, today)
  claim expected_day(one, today) == expected_day(other, today)
  claim certainty_of(one, today) == certainty_of(other, today)
}
