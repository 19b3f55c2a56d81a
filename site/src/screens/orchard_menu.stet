// The less common things to do with an orchard.
import icons { Icon }
import router
import widgets/menus
import ../addresses
import ../changes { explaining_refusal }
import ../moves { move_to }
import ../questions
import ../rules/orchard { Orchard }
import ./orchard_form { OrchardForm }

pub view OrchardMenu(orchard: Orchard) {
  var is_editing = false

  // The picked orchard stays on the board, so none of its fruit can count toward the new crop.
  fn start_next_crop() {
    explaining_refusal(() => {
      id = changes.add_orchard(orchard.details, orchard.buyer.id)
      router.push(addresses.orchard(id))
    })
  }

  fn set_pick_first(is_pick_first: Bool) {
    news = if is_pick_first {
      "is marked to pick first"
    } else {
      "is no longer marked to pick first"
    }

    changes.try_change("{orchard.details.name} {news}.", orchard, :set_pick_first(is_pick_first))
  }

  action remove() {
    skip if running

    id = copy orchard.id
    await explaining_refusal(() => {
      if not await questions.agrees_to_remove(orchard) { return }
      changes.change_board("{orchard.details.name} is removed.", board => board.remove_orchard(id))
      router.replace("/")
    })
  }

  <menus.Menu class="icon" aria-label="More">
    view label() { <Icon name={icons.ellipsis}/> }
    <menus.MenuItem on.click={@is_editing = true}>"Edit details"</menus.MenuItem>
    if orchard.is_pick_first {
      <menus.MenuItem on.click={set_pick_first(false)}>"Don't pick first"</menus.MenuItem>
    } else if not orchard.is_picked() {
      <menus.MenuItem on.click={set_pick_first(true)}>"Mark to pick first"</menus.MenuItem>
    }
    if orchard.stage() == :cleared {
      <menus.MenuItem on.click={move_to(orchard, :sampled)}>"Withdraw clearance"</menus.MenuItem>
    }
    if orchard.is_picked() {
      <menus.MenuItem on.click={move_to(orchard, :cleared)}>"Mark as not picked"</menus.MenuItem>
      <menus.MenuItem on.click={start_next_crop()}>"Start its next crop"</menus.MenuItem>
    }
    <menus.MenuItem class="danger" on.click={remove()}>"Remove orchard"</menus.MenuItem>
  </menus.Menu>
  if @is_editing {
    <OrchardForm key={orchard.id} editing={orchard} on.close={@is_editing = false}/>
  }
}
