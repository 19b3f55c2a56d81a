// A stack of orchards for each week, each as tall as its crop.
import time { Date }
import ../rules/orchard { Orchard }
import ../rules/outlook { days_after }
import ../rules/supply { Certainty, certainty_of, tonnes_in }
import ../state
import ../wording { short_day_text, tonnes_text }

pub fn monday_of(week: Int) -> Date { days_after(state.today.monday(), 7 * week) }

pub view SupplyChart(weeks: [List<Orchard>]) {
  tallest = max(weeks.map(week => tonnes_in(week)).max() else 0, 1)

  <ol class="weeks">
    for index, week in weeks key index {
      <li data-week="{index}">
        <div class="pile">
          for orchard in week.sorted_by(orchard => Int(certainty_of(orchard, state.today))) {
            <Lot orchard={orchard} share={F64(orchard.details.crop) / F64(tallest)}/>
          }
          if not week.is_empty() {
            <strong class="total">{tonnes_text(tonnes_in(week))}</strong>
          }
        </div>
        <span class="when">
          if index == 0 { "This week" } else { {short_day_text(monday_of(index))} }
        </span>
      </li>
    }
  </ol>
  <p class="key">
    for certainty in Certainty.all {
      <span><i data-certainty={certainty}></i>{certainty.label}</span>
    }
  </p>
}

view Lot(orchard: Orchard, share: F64) {
  certainty = certainty_of(orchard, state.today)
  summary = "{orchard.details.name}, {tonnes_text(orchard.details.crop)}: {certainty.label}"

  <a
    class="lot"
    href="/orchards/{Str(orchard.id)}"
    data-certainty={certainty}
    data-tip={summary}
    aria-label={summary}
    style.height="{(share * 100.0).round_to(1)}%"
  >
    <span>{orchard.details.name}</span>
  </a>
}
