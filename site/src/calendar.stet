// Today's date, by this device's clock.
import locale
import time { Date }
import ./rules/days { days_after }
import ./rules/sample { Today }

pub var device_date = local_date()
pub live is_clock_wrong = Today.of(@device_date) is none

// No screen is drawn while the clock is wrong, so nothing is given the day that stands in for it.
pub live today = Today.of(@device_date) else Today(Date { year: 2001, month: 1, day: 1 })

// This week is 0.
pub fn monday_of(week: Int) -> Date { days_after(@today.monday(), 7 * week) }

fn local_date() -> Date {
  locale.local_date(Clock.now()) else panic("the clock has no date")
}

pub fn check_the_date() { @device_date = local_date() }

// A board is often left open overnight.
task follow_the_clock {
  loop {
    await sleep(1m)
    check_the_date()
  }
}

// Timers stand still while a phone sleeps, so the day may have changed by the next touch.
task follow_the_officer {
  loop {
    await Window.wait_for(["visibilitychange", "pointerdown", "keydown", "click"])
    check_the_date()
  }
}
