// A list to print of the cleared fruit that's planned for this week.
import fields
import icons { Icon }
import extra/data_table
import widgets/dialog
import ../calendar
import ../parts/may_fail { MayFail }
import ../parts/pick_first { PickFirst }
import ../rules/lot { Lot, tonnes_of }
import ../rules/orchard { Details, OrchardId }
import ../rules/tonnes { Tonnes }
import ../state
import ../wording { full_day_text, tonnes_text }

pub view PickingListButton() {
  var is_open = false

  fn open() {
    calendar.check_the_date()
    @is_open = true
  }

  <button class="primary" on.click={open()}><Icon name={icons.printer}/>"Picking list"</button>
  if @is_open {
    <PickingList lots={state.plan.picking_list()} on.close={@is_open = false}/>
  }
}

view PickingList(lots: [Lot], on.close) {
  <dialog.Dialog class="picking-list" aria-label="This week's picking" on.close={on.close()}>
    <hgroup>
      <h2>"This week's picking"</h2>
      <p>"{full_day_text(calendar.today)} · All buyers"</p>
    </hgroup>
    if lots.is_empty() {
      <p class="empty">"No cleared fruit is planned for this week."</p>
    } else {
      <LotTable lots={lots}/>
    }
    <p class="total">"Total: {tonnes_text(tonnes_of(lots))}"</p>
    <footer>
      <button on.click={on.close()}>"Close"</button>
      <button class="primary" on.click={Window.print()}>"Print"</button>
    </footer>
  </dialog.Dialog>
}

data LotRow {
  id: Text,
  name: Text,
  is_pick_first: Bool,
  grower: Text,
  place: Text,
  buyer: Text,
  tonnes: Tonnes,
}

LotRow is fields.Fields

fn row_for(lot: Lot) -> LotRow {
  Details { name, grower, place, .. } = lot.orchard.details
  LotRow {
    id: Text(lot.orchard.id),
    name,
    is_pick_first: lot.orchard.is_pick_first,
    grower,
    place,
    buyer: lot.orchard.buyer.name,
    tonnes: lot.tonnes,
  }
}

view LotTable(lots: [Lot]) {
  live columns = [
    data_table.column("name", "Orchard", sortable: false),
    data_table.column("grower", "Grower", sortable: false),
    data_table.column("place", "Place", sortable: false),
    data_table.column("buyer", "Buyer", sortable: false),
    data_table.column("tonnes", "Tonnes", sortable: false, numeric: true),
  ]

  // A table with no pages draws only the rows in view, and paper needs them all.
  live one_page = data_table.Query { page_size: lots.size }
  live table = data_table.table(lots.map(row_for), row => row.id, @columns, @one_page)

  <data_table.Table table={@table} label="Orchards to pick">
    view cell(row, field) {
      if field == "tonnes" { "{row.tonnes}" } else { "{@table.cell_text(row, field)}" }
      if field == "name" and row.is_pick_first { " " <PickFirst/> }
      if field == "name" { <MayFail id={OrchardId(row.id)}/> }
    }
  </data_table.Table>
}
