// The first screen: a column of orchards for each stage.
import icons { Icon }
import text_search
import extra/sortable
import ../app { Layout }
import ../calendar
import ../moves { move_to }
import ../rules/agenda { in_stage }
import ../rules/orchard { Orchard, OrchardId, Stage }
import ../rules/supply { tonnes_in }
import ../state
import ../wording { tonnes_text }
import ./card { Card }
import ./orchard_form { OrchardForm }
import ./summary { Summary }
import ./welcome { Welcome }

table empty_text(stage: Stage) -> Str {
  :growing => "Orchards wait here for their first sample."
  :sampled => "Orchards stay here until a sample passes and you clear them."
  :cleared => "Nothing is cleared for picking."
  :picked  => "Nothing has been picked yet."
}

fn is_found(orchard: Orchard, search: Str) -> Bool {
  details = orchard.details
  text = "{details.name} {details.grower} {details.place} {details.variety} {orchard.buyer.name}"
  search.words().list().all(word => text_search.contains(text, word))
}

view StagesScreen() at "/" in Layout {
  var is_adding = false
  var search = ""

  <title>"Avocado picking clearance"</title>
  <header>
    <hgroup>
      <h1>"Picking clearance"</h1>
      <p>"An orchard is cleared by its dried fruit, never by a forecast."</p>
    </hgroup>
    if not state.orchards.is_empty() {
      <div class="row">
        <input
          type="search"
          aria-label="Search"
          placeholder="Search orchards"
          value={edit @search}
        />
        <button on.click={@is_adding = true}><Icon name={icons.plus}/>"Add an orchard"</button>
      </div>
    }
  </header>
  if state.orchards.is_empty() {
    <Welcome on.add_orchard={@is_adding = true}/>
  } else {
    <Summary/>
    <Columns search={@search}/>
  }
  if @is_adding {
    <OrchardForm key={0} editing={none} on.close={@is_adding = false}/>
  }
}

view Columns(search: Str) {
  live found = state.orchards.filter(orchard => is_found(orchard, search))
  live columns = Stage.all.map(stage => in_stage(@found, stage, calendar.today))
  live board = sortable.board(
    @columns,
    orchard => orchard.id,
    orchard => orchard.details.name,
    on.move: drop_card(value),
  )

  fn drop_card(move: sortable.Move<OrchardId>) {
    move_to(state.board.orchards.get(move.id) else return, Stage.all[move.to.list])
  }

  <div class="stages">
    for index, stage in Stage.all key stage {
      orchards = @columns[index]
      <section data-stage={stage}>
        <header>
          <h2>{stage.label}</h2>
          <span>"{orchards.size} · {tonnes_text(tonnes_in(orchards))}"</span>
        </header>
        if orchards.is_empty() {
          <p class="nothing">
            if search.is_blank() { {empty_text(stage)} } else { "None here matches." }
          </p>
        }
        <sortable.Column board={@board} index={index} label={stage.label} class="cards">
          view row(orchard) { <Card orchard={orchard}/> }
        </sortable.Column>
      </section>
    }
  </div>
}
