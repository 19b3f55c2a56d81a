// A stack for each week, of what has been picked and then of what's planned.
import time { Date }
import ../rules/lot { Lot }
import ../rules/orchard { Tonnes }
import ../rules/outlook { days_after }
import ../rules/plan { Plan }
import ../rules/supply { Certainty }
import ../state
import ../wording { short_day_text, tonnes_text }

pub fn monday_of(week: Int) -> Date { days_after(state.today.monday(), 7 * week) }

pub view SupplyChart(plan: Plan) {
  totals = List.filled_by(plan.weeks.size, index => plan.total_in(index))
  tallest = max(totals.max() else 0, 1)

  <ol class="weeks">
    for index, week in plan.weeks key index {
      <li data-week="{index}">
        <div class="pile">
          if plan.picked_in(index) > 0 { <Picked tonnes={plan.picked_in(index)} top={tallest}/> }
          for lot in week key lot.orchard.id { <OneLot lot={lot} top={tallest}/> }
          if totals[index] > 0 { <strong class="total">{tonnes_text(totals[index])}</strong> }
        </div>
        <span class="when">
          if index == 0 { "This week" } else { {short_day_text(monday_of(index))} }
        </span>
      </li>
    }
  </ol>
  <p class="key">
    <span><i class="picked"></i>"Picked"</span>
    for certainty in Certainty.all {
      <span><i data-certainty={certainty}></i>{certainty.label}</span>
    }
  </p>
}

// `top` is the amount that would reach the top of the chart.
fn percent_of(tonnes: Tonnes, top: Tonnes) -> F64 { (100.0 * F64(tonnes) / F64(top)).round_to(1) }

view Picked(tonnes: Tonnes, top: Tonnes) {
  summary = "Picked, {tonnes_text(tonnes)}"

  <div
    class="lot picked"
    role="img"
    data-tip={summary}
    aria-label={summary}
    style.height="{percent_of(tonnes, top)}%"
  >
    <span>"Picked"</span>
  </div>
}

view OneLot(lot: Lot, top: Tonnes) {
  summary = "{lot.orchard.details.name}, {tonnes_text(lot.tonnes)}: {lot.certainty.label}"

  <a
    class="lot"
    href="/orchards/{Str(lot.orchard.id)}"
    data-certainty={lot.certainty}
    data-tip={summary}
    aria-label={summary}
    style.height="{percent_of(lot.tonnes, top)}%"
  >
    <span>{lot.orchard.details.name}</span>
  </a>
}
