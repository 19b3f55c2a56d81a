// The dialog that records a load.
import page
import time { Date }
import widgets/dialog
import ../calendar
import ../changes
import ../rules/figure { read_tonnes }
import ../rules/load { LoadId }
import ../rules/orchard { Orchard }
import ../rules/sample { Day }
import ../wording { mistake_text, tonnes_text }

pub view LoadForm(orchard: Orchard, on.close) {
  var day: Date? = calendar.today
  var tonnes = ""
  var problem: Text? = none

  fn refuse(reason: Str) { @problem = reason }

  fn submit() {
    amount = read_tonnes(@tonnes) catch mistake { return refuse(mistake_text(:load, mistake)) }

    typed = @day else return refuse("Enter the day that it was picked.")
    picked_on = Day.of(typed) else return refuse("Enter the day that it was picked.")
    await changes.change_orchard(
      "{orchard.details.name}'s load of {tonnes_text(amount)} is recorded.",
      orchard.id,
      :record_load(LoadId(page.uuid()), picked_on, amount),
    ) catch refusal {
      return refuse(refusal.message)
    }

    await on.close()
  }

  <dialog.AlertDialog aria-label="Record a load" on.close={on.close()}>
    <form novalidate on.submit={await submit()}>
      <h2>"A load from {orchard.details.name}"</h2>
      <div class="pair">
        <label>"Load in tonnes" <input autofocus inputmode="decimal" value={edit @tonnes}/></label>
        <label>
          "Day it was picked"
          <input
            type="date"
            min={orchard.cleared_on.map(first => "{first}")}
            max="{calendar.today}"
            value={edit @day}
          />
        </label>
      </div>
      if @problem is some(message) { <p class="alert danger" role="alert">{message}</p> }
      <footer>
        <button type="button" on.click={on.close()}>"Cancel"</button>
        <button class="primary">"Save load"</button>
      </footer>
    </form>
  </dialog.AlertDialog>
}
