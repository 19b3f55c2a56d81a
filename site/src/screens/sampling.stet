// Where the officer has to go, today and in the coming weeks.
import time { Date }
import ../addresses
import ../app { Layout }
import ../calendar
import ../drafts
import ../parts/booking { BookingButton }
import ../parts/next_step { WeighLink }
import ../rules/agenda { Call, calls_for }
import ../rules/days { days_after }
import ../rules/orchard { Orchard }
import ../rules/outlook { next_visit }
import ../state
import ../wording { day_text, grower_and_place, joined, short_day_text, taken_text, visit_text }

// Five weeks from this Monday reach past the longest wait that the board suggests.
const days_shown = 35

view SamplingScreen() at "/sampling" in Layout {
  live calls = calls_for(state.orchards, drafts.sheets, calendar.today)
  live days = calendar.today.monday().through(days_after(calendar.today.monday(), days_shown - 1))
  live due = @calls.filter(call => call.visit.day <= calendar.today)
  live later =
    @calls.filter(call => not @days.has(call.visit.day) and call.visit.day > calendar.today)
  live drying =
    state.orchards.filter(orchard => drafts.is_started(orchard.id) and not orchard.is_picked())
  live unbooked = state.orchards.filter(orchard => {
    orchard.stage() == :growing
      and next_visit(orchard, calendar.today) is none
      and not drafts.is_started(orchard.id)
  })

  <title>"Sampling"</title>
  <header>
    <hgroup>
      <h1>"Sampling"</h1>
      <p>
        "Each orchard is due again when its trend says that it's worth the trip, unless you book another day."
      </p>
    </hgroup>
  </header>
  <div class="sampling">
    <div class="lists">
      <section class="panel due">
        <h2>"Due now"</h2>
        if @due.is_empty() { <p class="muted">"No samples are due today."</p> }
        for call in @due key call.orchard.id {
          <Stop orchard={call.orchard} note={visit_text(call.visit, calendar.today)} can_weigh/>
        }
      </section>
      if not @drying.is_empty() {
        <section class="panel drying">
          <h2>"Being dried"</h2>
          for orchard in @drying {
            note = taken_text(drafts.sheet_for(orchard.id)?.day, calendar.today)
            <Stop orchard={orchard} note={note} can_weigh/>
          }
        </section>
      }
      if not @unbooked.is_empty() {
        <section class="panel unbooked">
          <h2>"Waiting for a first visit"</h2>
          for orchard in @unbooked { <Stop orchard={orchard}/> }
        </section>
      }
      if not @later.is_empty() {
        <section class="panel later">
          <h2>"Further ahead"</h2>
          for call in @later key call.orchard.id {
            <Stop orchard={call.orchard} note={visit_text(call.visit, calendar.today)}/>
          }
        </section>
      }
    </div>
    <Calendar days={@days} calls={@calls}/>
  </div>
}

view Stop(orchard: Orchard, note: Str = "", can_weigh: Bool = false) {
  <div class="stop">
    <div>
      <h3><a href={addresses.orchard(orchard.id)}>{orchard.details.name}</a></h3>
      <p class="muted">{joined([note, grower_and_place(orchard)], " · ")}</p>
    </div>
    <div class="row">
      if can_weigh { <WeighLink orchard={orchard}/> }
      if not orchard.has_passed(calendar.today) { <BookingButton orchard={orchard}/> }
    </div>
  </div>
}

view Calendar(days: [Date], calls: [Call]) {
  <section class="panel">
    <h2>"The next five weeks"</h2>
    <ol class="calendar">
      for name in ["Mon", "Tue", "Wed", "Thu", "Fri", "Sat", "Sun"] {
        <li class="weekday" aria-hidden="true">{name}</li>
      }
      for day in days key day {
        <li
          data-day="{day}"
          class.past={day < calendar.today}
          aria-current={if day == calendar.today { "date" }}
        >
          <span class="date wide-only">{short_day_text(day)}</span>
          <span class="date narrow-only">{day_text(day, calendar.today)}</span>
          for call in calls.filter(call => call.visit.day == day) key call.orchard.id {
            <a
              class="call"
              class.booked={call.visit.is_booked}
              href={addresses.orchard(call.orchard.id)}
            >
              {call.orchard.details.name}
            </a>
          }
        </li>
      }
    </ol>
    <p class="key">
      <span class="call">"Suggested by the board"</span>
      <span class="call booked">"Booked by you"</span>
    </p>
  </section>
}
