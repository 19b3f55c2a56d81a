// The weekly supply, for all buyers or for one.
import fields
import time { Date }
import extra/data_table
import ../app { Layout }
import ../parts/supply_chart { SupplyChart, monday_of }
import ../rules/orchard { Orchard, Tonnes }
import ../rules/supply { Certainty, certainty_of, supply_from, tonnes_in }
import ../state
import ../wording { short_day_text, standing_text, tonnes_text }
import ./capacity_form { CapacityForm }

view SupplyScreen(edit buyer: Text = "") at "/supply" in Layout {
  live orchards = state.orchards.filter(orchard => @buyer == "" or Str(orchard.buyer.id) == @buyer)
  live supply = supply_from(@orchards, state.today)

  <title>"Weekly supply"</title>
  <header>
    <hgroup>
      <h1>"Weekly supply"</h1>
      <p>
        "Each orchard's whole crop, in the first week that it could be picked. Only cleared fruit is certain."
      </p>
    </hgroup>
    <select aria-label="Buyer" value={edit @buyer}>
      <option value="">"All buyers"</option>
      for choice in state.buyers { <option value={Str(choice.id)}>{choice.name}</option> }
    </select>
  </header>
  <section class="panel">
    <CapacityForm/>
    if @supply.weeks.all(week => week.is_empty()) {
      <p class="empty">
        "Nothing is expected in the next eight weeks. An orchard appears here once it has been sampled."
      </p>
    } else {
      <SupplyChart weeks={@supply.weeks}/>
    }
  </section>
  <div class="details">
    <WeekTable weeks={@supply.weeks}/>
    if not @supply.later.is_empty() or not @supply.unknown.is_empty() {
      <section class="panel">
        <LeftOut kind="later" title="More than eight weeks off" orchards={@supply.later}/>
        <LeftOut kind="unknown" title="No forecast" orchards={@supply.unknown}/>
      </section>
    }
  </div>
}

data WeekRow { monday: Date, cleared: Tonnes, passed: Tonnes, forecast: Tonnes, total: Tonnes }
WeekRow is fields.Fields

fn week_row(index: Int, week: [Orchard]) -> WeekRow {
  WeekRow {
    monday: monday_of(index),
    cleared: tonnes_that_are(:cleared, week),
    passed: tonnes_that_are(:passed, week),
    forecast: tonnes_that_are(:forecast, week),
    total: tonnes_in(week),
  }
}

fn tonnes_that_are(certainty: Certainty, orchards: [Orchard]) -> Tonnes {
  tonnes_in(orchards.filter(orchard => certainty_of(orchard, state.today) == certainty))
}

view WeekTable(weeks: [List<Orchard>]) {
  live rows = List.filled_by(weeks.size, index => week_row(index, weeks[index]))
  live columns = [
    data_table.column("monday", "Week", sortable: false),
    data_table.column("cleared", "Cleared", sortable: false, numeric: true),
    data_table.column("passed", "Passed", sortable: false, numeric: true),
    data_table.column("forecast", "Forecast", sortable: false, numeric: true),
    data_table.column("total", "Total", sortable: false, numeric: true),
  ]
  live table = data_table.table(@rows, row => "{row.monday}", @columns)

  <section class="panel by-week">
    <h2>"Tonnes by week"</h2>
    <data_table.Table table={@table} label="Tonnes by week" cards={false}>
      view cell(row, field) {
        match field {
          "monday" => "{short_day_text(row.monday)}"
          "cleared" => <Amount tonnes={row.cleared}/>
          "passed" => <Amount tonnes={row.passed}/>
          "forecast" => <Amount tonnes={row.forecast}/>
          else => <strong><Amount tonnes={row.total}/></strong>
        }
      }
    </data_table.Table>
  </section>
}

view Amount(tonnes: Tonnes) {
  if tonnes == 0 { <span class="muted">"–"</span> } else { "{tonnes}" }
}

view LeftOut(kind: Literal, title: Str, orchards: [Orchard]) {
  if orchards.is_empty() { return }

  <div class={kind}>
    <h2>"{title}: {tonnes_text(tonnes_in(orchards))}"</h2>
    <ul class="list">
      for orchard in orchards {
        <li>
          <div>
            <a href="/orchards/{Str(orchard.id)}">{orchard.details.name}</a>
            <small>{standing_text(orchard, state.today)}</small>
          </div>
          {tonnes_text(orchard.details.crop)}
        </li>
      }
    </ul>
  </div>
}
