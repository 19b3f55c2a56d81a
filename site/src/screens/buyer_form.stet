// The dialog that adds a buyer, or changes one's limits.
import locale
import page
import unicode
import widgets/dialog
import ../changes
import ../rules/board { withdrawn_clearances }
import ../rules/buyer { Buyer, BuyerId, FruitCount, Limits }
import ../rules/figure { read_percent }
import ../state
import ../wording { mistake_text }

// These are common figures for Hass, and only somewhere to start.
const starting_limits = Limits { average: 23, weakest: 21, fruit: 10 }

pub view BuyerForm(editing: Buyer?, on.close) {
  var original = copy editing
  var id = editing?.id else BuyerId(page.uuid())
  var name = editing?.name else ""
  var average = "{(editing?.limits else starting_limits).average}"
  var weakest = "{(editing?.limits else starting_limits).weakest}"
  var fruit: FruitCount? = (editing?.limits else starting_limits).fruit
  var is_checked = false
  var refusal: Text? = none

  live title = if editing is none { "Add a buyer" } else { "Edit the buyer" }
  live entry = read_entry(@id, @name, @average, @weakest, @fruit)

  fn submit() {
    @is_checked = true
    :buyer(buyer) = copy @entry else return
    replaces = copy @original
    changes.change_board(
      "{buyer.name} is saved.",
      board => board.save_buyer(buyer, replaces),
    ) catch reason {
      @refusal = reason.message
      return
    }

    on.close()
  }

  <dialog.AlertDialog aria-label={@title} on.close={on.close()}>
    <form on.submit={submit()}>
      <h2>{@title}</h2>
      <label>
        "Buyer's name"
        <input autofocus aria-label="Buyer's name" value={edit @name}/>
        <small>"If their limits differ by variety, add them once for each."</small>
      </label>
      <div class="pair">
        <label>"Least average, %" <input inputmode="decimal" value={edit @average}/></label>
        <label>"Least for any fruit, %" <input inputmode="decimal" value={edit @weakest}/></label>
        <label>"Fruit in a sample" <input inputmode="numeric" value={edit @fruit}/></label>
      </div>
      match @entry {
        :buyer(buyer) => <Consequences buyer={buyer}/>
        :problem(message) => if @is_checked { <p class="alert danger" role="alert">{message}</p> }
      }
      if @refusal is some(message) { <p class="alert danger" role="alert">{message}</p> }
      <footer>
        <button type="button" on.click={on.close()}>"Cancel"</button>
        <button class="primary">"Save buyer"</button>
      </footer>
    </form>
  </dialog.AlertDialog>
}

type Entry = buyer(Buyer) | problem(Text)

fn read_entry(
  id: BuyerId,
  name: Str,
  typed_average: Str,
  typed_weakest: Str,
  typed_fruit: FruitCount?,
) -> Entry {
  if unicode.trim(name).is_empty() { return :problem("Give the buyer a name.") }
  (average, weakest) = (read_percent(typed_average), read_percent(typed_weakest)) catch mistake {
    return :problem(mistake_text(:percentage, mistake))
  }

  fruit = typed_fruit else return :problem("Enter all three limits.")
  if weakest == 0 { return :problem("A limit of 0% would pass any fruit.") }
  if weakest > average {
    return :problem("The limit for any fruit can't be above the average's.")
  }

  :buyer(Buyer { id, name: unicode.trim(name), limits: Limits { average, weakest, fruit } })
}

view Consequences(buyer: Buyer) {
  withdrawn = would_withdraw(buyer)

  if not withdrawn.is_empty() {
    <p class="alert warning">"These limits withdraw the clearance of {locale.list(withdrawn)}."</p>
  }
}

fn would_withdraw(buyer: Buyer) -> List<Text> {
  var changed = copy state.whole_board
  changed.save_buyer(buyer, state.whole_board.buyers.get(buyer.id)) catch _ {
    panic("it replaces the buyer as they are now")
  }

  withdrawn_clearances(state.whole_board, changed)
}
