// How much fruit the packhouse can expect in each of the coming weeks.
import time { Date }
import ./orchard { Orchard, Tonnes }
import ./outlook { next_visit, outlook_for }

pub const weeks_ahead = 8

pub table Certainty | label: Str {
  cleared           | "Cleared"
  passed            | "Passed, not yet cleared"
  forecast          | "Forecast"
}

pub fn certainty_of(orchard: Orchard) -> Certainty {
  // A forecast is never shown as fruit that may be picked.
  claim (result == :cleared) == orchard.is_cleared()

  if orchard.is_cleared() { return :cleared }
  if orchard.has_passed() { :passed } else { :forecast }
}

// The first day that an orchard could be picked, if there's anything to go by.
pub fn expected_day(orchard: Orchard, today: Date) -> Date? {
  claim if result is some(day) { day >= today }

  ready_on = match outlook_for(orchard) {
    :unsampled | :stalled => return none
    :passed => return today
    :needs_more_fruit => today
    :ripening(day) => day
  }

  // However ripe it is, it waits for the sample that can clear it.
  visit = try next_visit(orchard)
  max(today, max(ready_on, visit.day))
}

// `weeks` begins with this week, which runs from Monday.
pub data Supply { weeks: List<List<Orchard>>, later: List<Orchard>, unknown: List<Orchard> }

pub fn tonnes_in(orchards: [Orchard]) -> Tonnes { orchards.sum(orchard => orchard.details.crop) }

pub fn supply_from(orchards: [Orchard], today: Date) -> Supply {
  claim result.weeks.size == weeks_ahead

  // Every tonne that's still on the trees is counted, and only once.
  claim tenths_supplied(result) == tenths_unpicked(orchards)

  var supply = Supply { weeks: List.filled(weeks_ahead, List<Orchard>()), later: [], unknown: [] }
  for at, orchard in orchards {
    invariant supply.weeks.size == weeks_ahead
    invariant tenths_supplied(supply) == tenths_unpicked(orchards[..at])

    if orchard.is_picked() { continue }
    match expected_day(orchard, today).map(day => time.days_between(today.monday(), day) / 7) {
      none => supply.unknown.push(orchard)
      some(week) if week >= weeks_ahead => supply.later.push(orchard)
      some(week) => supply.weeks[week].push(orchard)
    }
  }

  supply
}

spec fn tenths_in(orchards: [Orchard]) -> Int {
  orchards.sum(orchard => orchard.details.crop.units)
}

spec fn tenths_unpicked(orchards: [Orchard]) -> Int {
  orchards.sum(orchard => if orchard.is_picked() { 0 } else { orchard.details.crop.units })
}

spec fn tenths_supplied(supply: Supply) -> Int {
  supply.weeks.sum(week => tenths_in(week)) + tenths_in(supply.later) + tenths_in(supply.unknown)
}
