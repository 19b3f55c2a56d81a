// A slip to print for the picking team, with the weights that the orchard's clearance rests on.
import icons { Icon }
import widgets/dialog
import ../parts/avocado { Avocado }
import ../parts/checklist { Checklist }
import ../parts/may_fail { MayFail }
import ../rules/load { tonnes_loaded }
import ../rules/orchard { Orchard }
import ../wording { full_day_text, grower_and_place, joined, tonnes_text }

pub view SlipButton(orchard: Orchard) {
  var is_open = false

  <button class="primary" on.click={@is_open = true}>
    <Icon name={icons.printer}/>"Picking slip"
  </button>
  if @is_open { <Slip orchard={orchard} on.close={@is_open = false}/> }
}

view Slip(orchard: Orchard, on.close) {
  cleared_on = orchard.cleared_on else return
  sample = orchard.samples.last() else return

  <dialog.Dialog class="slip" aria-label="Picking slip" on.close={on.close()}>
    <header>
      <Avocado/>
      <div>
        <p class="stamp">"Cleared for picking"</p>
        <h2>{orchard.details.name}</h2>
        <p class="muted">{joined([grower_and_place(orchard), orchard.details.variety], " · ")}</p>
      </div>
    </header>
    <MayFail id={orchard.id}/>
    <dl class="facts">
      <div><dt>"Buyer"</dt><dd>{orchard.buyer.name}</dd></div>
      <div><dt>"Estimated crop"</dt><dd>{tonnes_text(orchard.details.crop)}</dd></div>
      if not orchard.loads.is_empty() {
        <div><dt>"Picked so far"</dt><dd>{tonnes_text(tonnes_loaded(orchard.loads))}</dd></div>
        <div><dt>"Left to pick"</dt><dd>{tonnes_text(orchard.tonnes_left())}</dd></div>
      }
      <div><dt>"Latest sample"</dt><dd>{full_day_text(sample.day)}</dd></div>
      <div><dt>"Cleared"</dt><dd>{full_day_text(cleared_on)}</dd></div>
    </dl>
    <Checklist sample={sample} limits={orchard.buyer.limits}/>
    <ol>
      for i, fruit in sample.fruits key i {
        <li><strong>"{fruit.dry_matter()}%"</strong>" from {fruit.dried} of {fruit.fresh} g"</li>
      }
    </ol>
    if not orchard.struck_out.is_empty() {
      <p>
        "{orchard.struck_out.size.with_noun("sample was", "samples were")} struck out. The packhouse has the record."
      </p>
    }
    <p class="signature">"Field officer's signature"</p>
    <footer>
      <button on.click={on.close()}>"Close"</button>
      <button class="primary" on.click={Window.print()}>"Print"</button>
    </footer>
  </dialog.Dialog>
}
