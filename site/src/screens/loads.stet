// An orchard's loads, each with the buyer and the sample that it was picked on.
import fields
import icons { Icon }
import time { Date }
import extra/data_table
import ../calendar
import ../changes
import ../rules/fruit { Percent }
import ../rules/load { Load, LoadId }
import ../rules/orchard { Orchard }
import ../rules/tonnes { Tonnes }
import ../wording { day_text, picked_and_left_text, tonnes_text }
import ./load_form { LoadForm }

pub view Loads(orchard: Orchard) {
  if orchard.stage() != :cleared and orchard.loads.is_empty() { return }

  <section class="panel loads">
    <header>
      <h2>"Loads"</h2>
      <p class="muted">
        if orchard.loads.is_empty() { "None yet" } else { {picked_and_left_text(orchard)} }
      </p>
      if orchard.stage() == :cleared { <LoadButton key={orchard.id} orchard={orchard}/> }
    </header>
    if not orchard.loads.is_empty() { <LoadTable orchard={orchard}/> }
  </section>
}

view LoadButton(orchard: Orchard) {
  var is_open = false

  fn open() {
    calendar.check_the_date()
    @is_open = true
  }

  <button class="end" on.click={open()}><Icon name={icons.plus}/>"Record a load"</button>
  if @is_open {
    <LoadForm key={orchard.id} orchard={orchard} on.close={@is_open = false}/>
  }
}

data LoadRow {
  id: Text,
  day: Date,
  tonnes: Tonnes,
  buyer: Text,
  limits: Text,
  sampled_on: Date,
  average: Percent,
  weakest: Percent,
}

LoadRow is fields.Fields

fn row_for(load: Load) -> LoadRow {
  Load { id, day, tonnes, buyer, sampled_on, average, weakest } = load
  limits = buyer.limits
  LoadRow {
    id: Text(id),
    day,
    tonnes,
    buyer: buyer.name,
    limits: "{limits.average}% average, {limits.weakest}% weakest, {limits.fruit} fruit",
    sampled_on,
    average,
    weakest,
  }
}

view LoadTable(orchard: Orchard) {
  live rows = orchard.loads.map(row_for).reversed()
  live columns = [
    data_table.column("day", "Picked"),
    data_table.column("tonnes", "Tonnes", numeric: true),
    data_table.column("buyer", "Buyer"),
    data_table.column("limits", "Limits", sortable: false),
    data_table.column("sampled_on", "Sampled"),
    data_table.column("average", "Average", numeric: true),
    data_table.column("weakest", "Weakest", numeric: true),
    data_table.actions_column("Remove", width: 96),
  ]
  live table = data_table.table(@rows, row => row.id, @columns, default_sort: "-day")

  <data_table.Table table={@table} label="Loads">
    view cell(row, field) {
      match field {
        "day" => "{day_text(row.day, calendar.today)}"
        "tonnes" => "{row.tonnes}"
        "buyer" => "{row.buyer}"
        "limits" => "{row.limits}"
        "sampled_on" => "{day_text(row.sampled_on, calendar.today)}"
        "average" => "{row.average}%"
        "weakest" => "{row.weakest}%"
        else => if not orchard.is_picked() { <RemoveButton orchard={orchard} row={row}/> }
      }
    }
  </data_table.Table>
  if @table.page_count > 1 { <data_table.Footer table={@table}/> }
}

view RemoveButton(orchard: Orchard, row: LoadRow) {
  <button
    class="ghost small"
    aria-label="Remove the load of {tonnes_text(row.tonnes)} on {day_text(row.day, calendar.today)}"
    on.click={changes.try_change("The load is removed.", orchard, :remove_load(LoadId(row.id)))}
  >
    "Remove"
  </button>
}
