// Moves an orchard from one stage to another, whether by a button or by a drag.
import router
import widgets/dialog
import widgets/toasts
import ./rules/board { Change }
import ./rules/orchard { Orchard, Stage }
import ./state

pub fn move_to(orchard: Orchard, stage: Stage) {
  name = orchard.details.name
  match (orchard.stage(), stage) {
    (from, to) if from == to => toasts.show("Each column keeps the most pressing orchard on top.")
    (_, :growing) =>
      toasts.show("{name} has samples, so it can't go back to Growing.", kind: :error)
    (:growing, :sampled) => router.push("/orchards/{Str(orchard.id)}/weigh")
    (_, :sampled) => try_change("Clearance withdrawn.", orchard, :withdraw_clearance)
    (:picked, :cleared) => try_change("{name} is no longer marked as picked.", orchard, :unpick)
    (_, :cleared) => clear(orchard)
    (_, :picked) => try_change("{name} is marked as picked.", orchard, :pick)
  }
}

action clear(orchard: Orchard) {
  skip if running

  unusual = orchard.samples.last()?.fruits.first_where(fruit => fruit.is_unusual())
  if orchard.has_passed() and unusual is some(fruit) {
    is_sure = await dialog.confirm(
      "Clear it on an unusual reading?",
      detail: "One fruit shows {fruit.dry_matter()}% dry matter. If that's a slip, or it wasn't fully dry, the average is wrong too.",
      accept: "Clear anyway",
    )
    if not is_sure { return }
  }

  try_change("{orchard.details.name} is cleared for picking.", orchard, :clear)
}

pub fn try_change(news: Str, orchard: Orchard, change: Change) {
  state.change_orchard(news, orchard.id, change) catch refusal {
    toasts.show(refusal.message, kind: :error)
  }
}
