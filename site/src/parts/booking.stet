// Lets the officer choose the day of an orchard's next sample.
import time { Date }
import widgets/dialog
import ../calendar
import ../changes
import ../rules/days { days_after }
import ../rules/orchard { Orchard }
import ../rules/outlook { next_visit, suggested_day }
import ../rules/sample { Day }
import ../wording { day_text }

pub view BookingButton(orchard: Orchard) {
  var is_open = false

  fn open() {
    calendar.check_the_date()
    @is_open = true
  }

  label = if next_visit(orchard, calendar.today) is none { "Book a day" } else { "Change day" }

  <button aria-label="{label}: {orchard.details.name}" on.click={open()}>{label}</button>
  if @is_open {
    <BookingForm key={orchard.id} orchard={orchard} on.close={@is_open = false}/>
  }
}

// An orchard has one sample to a day, so after today's the earliest is tomorrow.
fn earliest_day(orchard: Orchard) -> Date {
  latest = orchard.samples.last() else return calendar.today
  max(calendar.today, days_after(latest.day, 1))
}

view BookingForm(orchard: Orchard, on.close) {
  var day: Date? =
    max(next_visit(orchard, calendar.today)?.day else calendar.today, earliest_day(orchard))
  var is_refused = false

  fn submit() {
    if @day is some(chosen) and chosen >= earliest_day(orchard) and Day.of(chosen) is some(valid) {
      return book("{orchard.details.name} is booked for {day_text(valid, calendar.today)}.", valid)
    }

    @is_refused = true
  }

  fn book(news: Str, booked: Day?) {
    changes.try_change(news, orchard, :book(booked))
    on.close()
  }

  <dialog.Dialog aria-label="Next sample" on.close={on.close()}>
    <form novalidate on.submit={submit()}>
      <h2>"Next sample at {orchard.details.name}"</h2>
      <label>"Day" <input type="date" min="{earliest_day(orchard)}" value={edit @day}/></label>
      if suggested_day(orchard, calendar.today) is some(suggested) {
        <p class="muted">"The board suggests {day_text(suggested, calendar.today)}."</p>
      }
      if @is_refused {
        <p class="alert danger" role="alert">
          "Choose {day_text(earliest_day(orchard), calendar.today)} or later."
        </p>
      }
      <footer>
        if orchard.booked_for is not none {
          <button type="button" class="ghost" on.click={book("The booking is removed.", none)}>
            "Remove booking"
          </button>
        }
        <button type="button" on.click={on.close()}>"Cancel"</button>
        <button class="primary">"Book"</button>
      </footer>
    </form>
  </dialog.Dialog>
}
