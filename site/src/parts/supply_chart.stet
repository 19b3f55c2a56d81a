// A stack for each week, of what has been picked and then of what's planned.
import ../addresses
import ../calendar { monday_of }
import ../rules/availability { Certainty }
import ../rules/lot { Lot, that_are, tonnes_of }
import ../rules/plan { Plan }
import ../rules/tonnes { Tonnage, Tonnes }
import ../wording { short_day_text, tonnes_text }

// About this many names fit up the chart.
const most_lots = 16

pub view SupplyChart(plan: Plan, capacity: Tonnage?) {
  totals = List.filled_by(plan.weeks.size, index => plan.total_in(index))
  tallest = max(totals.max() else 0, 1)

  // A capacity that's far above the fruit would flatten it, so then only the key has it.
  top: Tonnes = if capacity is some(limit) and tallest < limit <= tallest * 3 {
    limit
  } else {
    tallest
  }

  <ol class="weeks">
    for index, week in plan.weeks key index {
      <li data-week="{index}">
        <div class="pile">
          if plan.picked_in(index) > 0 { <Picked tonnes={plan.picked_in(index)} top={top}/> }
          for certainty in Certainty.all {
            <Layer lots={that_are(certainty, week)} certainty={certainty} top={top}/>
          }
          if totals[index] > 0 {
            <strong class="total">{tonnes_text(totals[index])}</strong>
          }
          if capacity is some(limit) and limit <= top {
            <i class="capacity-mark" style.bottom="{percent_of(limit, top)}%"></i>
          }
        </div>
        <span class="when">
          if index == 0 { "This week" } else { {short_day_text(monday_of(index))} }
        </span>
      </li>
    }
  </ol>
  <p class="key">
    <span><i class="picked"></i>"Picked"</span>
    for certainty in Certainty.all {
      <span><i data-certainty={certainty}></i>{certainty.label}</span>
    }
    if capacity is some(limit) {
      <span>
        <i class="capacity-key"></i>
        "Capacity, {tonnes_text(limit)}{if limit > top { ", is above the chart" } else { "" }}"
      </span>
    }
  </p>
}

// `top` is the amount that would reach the top of the chart.
fn percent_of(tonnes: Tonnes, top: Tonnes) -> F64 { (100.0 * F64(tonnes) / F64(top)).round_to(1) }

// A week's fruit of one certainty. Lots that would be mere stripes are drawn as one block.
view Layer(lots: [Lot], certainty: Certainty, top: Tonnes) {
  thin = lots.filter(lot => is_thin(lot, top))

  for lot in lots key lot.orchard.id {
    if thin.size == 1 or not is_thin(lot, top) { <OneLot lot={lot} top={top}/> }
  }
  if thin.size > 1 {
    <ThinLots lots={thin} certainty={certainty} top={top}/>
  }
}

fn is_thin(lot: Lot, top: Tonnes) -> Bool { lot.tonnes * most_lots < top }

view ThinLots(lots: [Lot], certainty: Certainty, top: Tonnes) {
  summary = "{lots.size} orchards, {tonnes_text(tonnes_of(lots))}: {certainty.label}"

  <div
    class="lot"
    role="img"
    data-certainty={certainty}
    data-tip={summary}
    aria-label={summary}
    style.height="{percent_of(tonnes_of(lots), top)}%"
  >
    <span>"{lots.size} orchards"</span>
  </div>
}

view Picked(tonnes: Tonnes, top: Tonnes) {
  summary = "Picked, {tonnes_text(tonnes)}"

  <div
    class="lot picked"
    role="img"
    data-tip={summary}
    aria-label={summary}
    style.height="{percent_of(tonnes, top)}%"
  >
    <span>"Picked"</span>
  </div>
}

view OneLot(lot: Lot, top: Tonnes) {
  summary = "{lot.orchard.details.name}, {tonnes_text(lot.tonnes)}: {lot.certainty.label}"

  <a
    class="lot"
    href={addresses.orchard(lot.orchard.id)}
    data-certainty={lot.certainty}
    data-tip={summary}
    aria-label={summary}
    style.height="{percent_of(lot.tonnes, top)}%"
  >
    <span>{lot.orchard.details.name}</span>
  </a>
}
