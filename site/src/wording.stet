// How dates, amounts and an orchard's standing are put into words.
import time { Date }
import zone
import ./rules/buyer { Limits }
import ./rules/figure { Mistake }
import ./rules/load { tonnes_loaded }
import ./rules/orchard { Orchard }
import ./rules/outlook { Visit, outlook_for }
import ./rules/tonnes { Tonnes }

// Such as "Mon 8 Mar". The year is given only when it isn't this one.
pub fn day_text(day: Date, today: Date) -> Text {
  pattern = if day.year == today.year { "%a %-d %b" } else { "%-d %b %Y" }
  zone.format(pattern, day.start_of_day())
}

pub fn short_day_text(day: Date) -> Text { zone.format("%-d %b", day.start_of_day()) }

// Paper is kept for longer than a season, so it has the year.
pub fn full_day_text(day: Date) -> Text { zone.format("%-d %B %Y", day.start_of_day()) }

pub fn tonnes_text(amount: Tonnes) -> Text { "{amount} t" }

// The kinds of field that take tonnes or a percentage.
pub type FigureField = crop | load | capacity | percentage

// A blank capacity means no limit, so its form never asks about that mistake.
pub table mistake_text(field: FigureField, mistake: Mistake) -> Text {
  :crop       | :blank      => "Estimate the crop, which the supply forecast needs."
  :crop       | :misspelled => spelling_advice("the crop")
  :crop       | _           => "The crop must be from 0.1 to 100,000 tonnes."
  :load       | :misspelled => spelling_advice("the load")
  :load       | _           => "Enter the load's weight, from 0.1 to 100,000 tonnes."
  :capacity   | :misspelled => spelling_advice("the capacity")
  :capacity   | _           => "The capacity must be from 0.1 to 100,000 tonnes."
  :percentage | :blank      => "Enter all three limits."
  :percentage | :misspelled => spelling_advice("each percentage")
  :percentage | _           => "A share must be from 0 to 100%."
}

fn spelling_advice(what: Str) -> Text {
  "Enter {what} as a number. Use one decimal at most, and no thousands separator."
}

pub fn picked_and_left_text(orchard: Orchard) -> Text {
  "{tonnes_text(tonnes_loaded(orchard.loads))} picked, {tonnes_text(orchard.tonnes_left())} left"
}

pub fn limits_text(limits: Limits) -> Text {
  "at least {limits.fruit} fruit that average {limits.average}%, with none under {limits.weakest}%"
}

// Leaves out the parts that are blank.
pub fn joined(parts: [Text], separator: Str) -> Text {
  parts.filter(part => not part.is_empty()).join(separator)
}

pub fn grower_and_place(orchard: Orchard) -> Text {
  joined([orchard.details.grower, orchard.details.place], ", ")
}

pub fn visit_text(visit: Visit, today: Date) -> Text {
  match time.days_between(today, visit.day) {
    0 => "Sample today"
    1 => "Sample tomorrow"
    days if days < 0 => "Sample {(-days).with_noun("day", "days")} overdue"
    else => "Sample {day_text(visit.day, today)}"
  }
}

// A sheet's day can be left empty until it's saved.
pub fn taken_text(day: Date?, today: Date) -> Text {
  "Fruit taken {day_text(day else return "The sheet has no day yet", today)}"
}

// Where an orchard stands, in a few words.
pub fn standing_text(orchard: Orchard, today: Date) -> Text {
  if orchard.picked_on is some(day) { return "Picked {day_text(day, today)}" }
  if orchard.cleared_on is some(day) { return "Cleared {day_text(day, today)}" }
  match outlook_for(orchard, today) {
    :unsampled => "Not sampled yet"
    :too_old => "Sample too old"
    :passed => "Meets the limits"
    :needs_more_fruit => "Too few fruit to clear"
    :stalled => "Not rising, so no forecast"
    :ripening(day) if day <= today => "May be ready by now"
    :ripening(day) => "Forecast ready {day_text(day, today)}"
  }
}
