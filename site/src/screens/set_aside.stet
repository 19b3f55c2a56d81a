// The orchards that are kept off the board because their days can't be right.
import ../calendar
import ../changes { explaining_refusal }
import ../questions
import ../rules/orchard { Orchard }
import ../state
import ../wording { day_text, joined }

pub view SetAside() {
  if state.set_aside.is_empty() { return }

  <section class="panel set-aside">
    <h2>"Set aside"</h2>
    <p>
      "This device says that it's {day_text(calendar.today, calendar.today)} {calendar.today.year}. "
      "If that's wrong, correct it first. Nothing has been lost, and backups include these orchards."
    </p>
    <ul class="list">
      for orchard in state.set_aside {
        <li>
          <div>{orchard.details.name}<small>{days_text(orchard)}</small></div>
          <button
            aria-label="Remove wrong entries: {orchard.details.name}"
            on.click={ask_to_remove(orchard)}
          >
            "Remove wrong entries"
          </button>
        </li>
      }
    </ul>
  </section>
}

fn days_text(orchard: Orchard) -> Text {
  joined(
    [
      (orchard.samples.last()?.day).map(day => "Sampled {day_text(day, calendar.today)}") else "",
      orchard.cleared_on.map(day => "cleared {day_text(day, calendar.today)}") else "",
      orchard.loads
          .map(load => load.day)
          .max()
          .map(day => "last load {day_text(day, calendar.today)}")
        else "",
      orchard.picked_on.map(day => "picked {day_text(day, calendar.today)}") else "",
    ],
    ", ",
  )
}

action ask_to_remove(orchard: Orchard) {
  skip if running

  await explaining_refusal(() => {
    if not await questions.agrees_to_remove_wrong_entries(orchard) { return }
    changes.try_change(
      "{orchard.details.name} is back on the board.",
      orchard,
      :remove_wrong_entries,
    )
  })
}
