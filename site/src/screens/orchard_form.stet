// The dialog that adds an orchard, or changes one's details.
import unicode
import widgets/dialog
import ../changes
import ../rules/buyer { BuyerId }
import ../rules/change { Description, description_of }
import ../rules/figure { read_tonnes }
import ../rules/orchard { Details, Orchard, OrchardId }
import ../state
import ../wording { limits_text, mistake_text }

const common_varieties: List<Text> = ["Hass", "Fuerte", "Pinkerton", "Reed"]

pub view OrchardForm(editing: read Orchard?, on.close) {
  var original = editing.map(orchard => (orchard.id, description_of(orchard)))
  var name = editing?.details.name else ""
  var grower = editing?.details.grower else ""
  var place = editing?.details.place else ""
  var variety = editing?.details.variety else "Hass"
  var crop = editing.map(orchard => "{orchard.details.crop}") else ""
  var buyer_id = Text(editing?.buyer.id else state.buyers.first()?.id else BuyerId(""))
  var problem: Text? = none

  live title = if editing is none { "Add an orchard" } else { "Edit the orchard" }

  fn refuse(reason: Str) { @problem = reason }

  fn submit() {
    if unicode.trim(@name).is_empty() { return refuse("Give the orchard a name.") }
    tonnes = read_tonnes(@crop) catch mistake { return refuse(mistake_text(:crop, mistake)) }

    details = Details {
      name: unicode.trim(@name),
      grower: unicode.trim(@grower),
      place: unicode.trim(@place),
      variety: unicode.trim(@variety),
      crop: tonnes,
    }

    await save(@original, Description { details, buyer_id: BuyerId(@buyer_id) }) catch refusal {
      return refuse(refusal.message)
    }

    await on.close()
  }

  // A stray click outside shouldn't lose what's been typed, so this isn't a plain Dialog.
  <dialog.AlertDialog aria-label={@title} on.close={on.close()}>
    <form on.submit={await submit()}>
      <h2>{@title}</h2>
      <label>"Orchard name" <input autofocus value={edit @name}/></label>
      <div class="pair">
        <label>"Grower" <input value={edit @grower}/></label>
        <label>"Place" <input value={edit @place}/></label>
        <label>"Variety" <input list="varieties" value={edit @variety}/></label>
        <label>"Crop in tonnes" <input inputmode="decimal" value={edit @crop}/></label>
      </div>
      <datalist id="varieties">
        for common in common_varieties { <option value={common}></option> }
      </datalist>
      <label>
        "Buyer"
        <select aria-label="Buyer" value={edit @buyer_id} disabled={editing?.is_picked() == true}>
          for buyer in state.buyers { <option value={Str(buyer.id)}>{buyer.name}</option> }
        </select>
        if editing?.is_picked() != true
            and state.board.buyers.get(BuyerId(@buyer_id)) is some(buyer) {
          <small>"They ask for {limits_text(buyer.limits)}."</small>
        }
      </label>
      if @problem is some(message) { <p class="alert danger" role="alert">{message}</p> }
      <footer>
        <button type="button" on.click={on.close()}>"Cancel"</button>
        <button class="primary">"Save orchard"</button>
      </footer>
    </form>
  </dialog.AlertDialog>
}

fn save(original: (OrchardId, Description)?, description: Description) {
  if original is some((id, replaces)) {
    news = "{description.details.name} is saved."
    await changes.change_orchard(news, id, :describe(description, replaces))
  } else {
    _ = changes.add_orchard(description.details, description.buyer_id)
  }
}
