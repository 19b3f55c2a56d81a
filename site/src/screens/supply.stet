// The weekly supply, for all buyers or for one.
import fields
import time { Date }
import extra/data_table
import ../addresses
import ../app { Layout }
import ../calendar { monday_of }
import ../parts/supply_chart { SupplyChart }
import ../rules/buyer { BuyerId }
import ../rules/lot { that_are, tonnes_of }
import ../rules/orchard { Orchard }
import ../rules/plan { Plan }
import ../rules/tonnes { Tonnes }
import ../state
import ../wording { short_day_text, standing_text, tonnes_text }
import ./capacity_form { CapacityForm }
import ./picking_list { PickingListButton }
import ./week_lists { WeekLists }

view SupplyScreen(edit buyer: Text = "") at "/supply" in Layout {
  live plan = if @buyer == "" { state.plan } else { state.plan.part_for(BuyerId(@buyer)) }

  <title>"Weekly supply"</title>
  <header>
    <hgroup>
      <h1>"Weekly supply"</h1>
      <p>
        "What's left to pick, as soon as it could be picked and there's room. Only cleared fruit is certain."
      </p>
    </hgroup>
    <div class="row">
      <select aria-label="Buyer" value={edit @buyer}>
        <option value="">"All buyers"</option>
        for choice in state.buyers { <option value={Str(choice.id)}>{choice.name}</option> }
      </select>
      <PickingListButton/>
    </div>
  </header>
  <section class="panel">
    <CapacityForm/>
    <Excess/>
    if @plan.picked.is_empty() and @plan.weeks.all(week => week.is_empty()) {
      <p class="empty">
        "Nothing is expected in the next eight weeks. An orchard appears here once it has been sampled, if it has fruit left and there's room."
      </p>
    } else {
      <SupplyChart plan={@plan} capacity={state.board.capacity}/>
    }
  </section>
  <div class="details">
    <WeekTable plan={@plan}/>
    <WeekLists weeks={@plan.weeks}/>
    if not @plan.no_room.is_empty() or not @plan.later.is_empty() or not @plan.unknown.is_empty() {
      <section class="panel">
        <LeftOut
          kind="no-room"
          title="No room in eight weeks"
          amounts={@plan.no_room.map(lot => (lot.orchard, lot.tonnes))}
        />
        <LeftOut kind="later" title="More than eight weeks off" amounts={left_on(@plan.later)}/>
        <LeftOut kind="unknown" title="No forecast" amounts={left_on(@plan.unknown)}/>
      </section>
    }
  </div>
}

// The capacity is the whole packhouse's, so this counts every buyer's loads.
view Excess() {
  capacity = state.board.capacity else return
  picked = state.plan.picked_in(0)

  if picked > capacity {
    <p class="alert warning excess">
      "This week is {tonnes_text(picked - capacity)} over the capacity, with {tonnes_text(picked)} picked for all buyers."
    </p>
  }
}

data WeekRow {
  monday: Date,
  picked: Tonnes,
  cleared: Tonnes,
  passed: Tonnes,
  forecast: Tonnes,
  total: Tonnes,
}

WeekRow is fields.Fields

fn week_row(plan: Plan, index: Size) -> WeekRow {
  week = plan.weeks[index]
  WeekRow {
    monday: monday_of(index),
    picked: plan.picked_in(index),
    cleared: tonnes_of(that_are(:cleared, week)),
    passed: tonnes_of(that_are(:passed, week)),
    forecast: tonnes_of(that_are(:forecast, week)),
    total: plan.total_in(index),
  }
}

view WeekTable(plan: Plan) {
  live rows = List.filled_by(plan.weeks.size, index => week_row(plan, index))
  live columns = [
    data_table.column("monday", "Week", sortable: false),
    data_table.column("picked", "Picked", sortable: false, numeric: true),
    data_table.column("cleared", "Cleared", sortable: false, numeric: true),
    data_table.column("passed", "Passed", sortable: false, numeric: true),
    data_table.column("forecast", "Forecast", sortable: false, numeric: true),
    data_table.column("total", "Total", sortable: false, numeric: true),
  ]
  live table = data_table.table(@rows, row => "{row.monday}", @columns)

  <section class="panel by-week">
    <h2>"Tonnes by week"</h2>
    <data_table.Table table={@table} label="Tonnes by week" cards={false}>
      view cell(row, field) {
        match field {
          "monday" => "{short_day_text(row.monday)}"
          "picked" => <Amount tonnes={row.picked}/>
          "cleared" => <Amount tonnes={row.cleared}/>
          "passed" => <Amount tonnes={row.passed}/>
          "forecast" => <Amount tonnes={row.forecast}/>
          else => <strong><Amount tonnes={row.total}/></strong>
        }
      }
    </data_table.Table>
  </section>
}

view Amount(tonnes: Tonnes) {
  if tonnes == 0 { <span class="muted">"–"</span> } else { "{tonnes}" }
}

fn left_on(orchards: [Orchard]) -> List<(Orchard, Tonnes)> {
  orchards.map(orchard => (orchard, orchard.tonnes_left()))
}

view LeftOut(kind: Literal, title: Str, amounts: [(Orchard, Tonnes)]) {
  if amounts.is_empty() { return }

  <div class={kind}>
    <h2>"{title}: {tonnes_text(amounts.sum(amount => amount.1))}"</h2>
    <ul class="list">
      for (orchard, tonnes) in amounts key orchard.id {
        <li>
          <div>
            <a href={addresses.orchard(orchard.id)}>{orchard.details.name}</a>
            <small>{standing_text(orchard, calendar.today)}</small>
          </div>
          {tonnes_text(tonnes)}
        </li>
      }
    </ul>
  </div>
}
