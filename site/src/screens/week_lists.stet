// Each week's orchards by name, which the chart hasn't always room for.
import ../addresses
import ../calendar { monday_of }
import ../parts/pick_first { PickFirst }
import ../rules/lot { Lot, marked_first, tonnes_of }
import ../wording { short_day_text, tonnes_text }

pub view WeekLists(weeks: [List<Lot>]) {
  if weeks.all(week => week.is_empty()) { return }

  <section class="panel week-lists">
    <h2>"Orchards by week"</h2>
    <div>
      for index, week in weeks key index {
        if week.is_empty() { continue }
        <details>
          <summary>
            if index == 0 { "This week" } else { "Week of {short_day_text(monday_of(index))}" }
            ": {tonnes_text(tonnes_of(week))} to pick"
          </summary>
          <ol class="list">
            for lot in marked_first(week) key lot.orchard.id {
              <li>
                <div>
                  <a href={addresses.orchard(lot.orchard.id)}>{lot.orchard.details.name}</a>
                  if lot.orchard.is_pick_first { " " <PickFirst/> }
                  <small>{lot.certainty.label}</small>
                </div>
                {tonnes_text(lot.tonnes)}
              </li>
            }
          </ol>
        </details>
      }
    </div>
  </section>
}
