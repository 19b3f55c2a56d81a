// Counting on or back from a day.
import time { Date }

pub fn days_after(day: Date, days: Int) -> Date {
  day.plus_days(days) else panic("forecasts end long before the calendar does")
}
