// How soon the packhouse could have each orchard's fruit, and how certain that is.
import time { Date }
import ./orchard { Orchard, differ_only_in_mark, differ_only_in_struck_out }
import ./outlook { next_visit, outlook_for, trend_for }

pub table Certainty | label: Str {
  cleared           | "Cleared"
  passed            | "Passed, not yet cleared"
  forecast          | "Forecast"
}

pub fn certainty_of(orchard: Orchard, today: Date) -> Certainty {
  // A forecast is never shown as fruit that may be picked.
  claim (result == :cleared) == orchard.is_cleared()
  claim (result == :forecast) == not orchard.has_passed(today)

  if orchard.is_cleared() { return :cleared }
  if orchard.has_passed(today) { :passed } else { :forecast }
}

// The first day that an orchard could be picked, if there's anything to go by.
pub fn expected_day(orchard: Orchard, today: Date) -> Date? {
  claim if result is some(day) { day >= today }
  claim (result is none) == (outlook_for(orchard, today) is :unsampled | :too_old | :stalled)
  claim if result is some(day) {
    could_pick(orchard, day.day_number(), today)
      and not could_pick(orchard, day.day_number() - 1, today)
  }

  ready_on = match outlook_for(orchard, today) {
    :unsampled | :too_old | :stalled => return none
    :passed => return today
    :needs_more_fruit => today
    :ripening(day) => day
  }

  // However ripe it is, it waits for the sample that can clear it.
  visit = try next_visit(orchard, today)
  max(today, max(ready_on, visit.day))
}

// By that day, the fruit is forecast to be ready, and has had any sample that it still needs.
spec fn could_pick(orchard: Orchard, day_number: Int, today: Date) -> Bool {
  day_number >= today.day_number()
    and (if outlook_for(orchard, today) is :ripening(ready_on) {
      day_number >= ready_on.day_number()
    } else {
      true
    })
    and (orchard.has_passed(today)
      or (next_visit(orchard, today) is some(visit) and day_number >= visit.day.day_number()))
}

// Whatever is struck out, an orchard stands the same, and has the same forecast, visit and supply.
pub proof fn struck_out_changes_no_forecast(one: Orchard, other: Orchard, today: Date) {
  require differ_only_in_struck_out(one, other)
  claim trend_for(one) == trend_for(other)
  claim outlook_for(one, today) == outlook_for(other, today)
  claim next_visit(one, today) == next_visit(other, today)
  claim expected_day(one, today) == expected_day(other, today)
  claim certainty_of(one, today) == certainty_of(other, today)
  claim one.tonnes_left() == other.tonnes_left()
}

// Marked or not, it has the same stage, forecast, visit, first possible day and tonnes left.
pub proof fn mark_changes_no_forecast(one: Orchard, other: Orchard, today: Date) {
  require differ_only_in_mark(one, other)
  claim one.stage() == other.stage() and one.tonnes_left() == other.tonnes_left()
  claim trend_for(one) == trend_for(other)
  claim outlook_for(one, today) == outlook_for(other, today)
  claim next_visit(one, today) == next_visit(other, today)
  claim expected_day(one, today) == expected_day(other, today)
}
