// Moves an orchard from one stage to another, whether by a button or by a drag.
import router
import widgets/toasts
import ./addresses
import ./changes
import ./rules/orchard { Orchard, Stage }

pub fn move_to(orchard: Orchard, stage: Stage) {
  name = orchard.details.name
  match (orchard.stage(), stage) {
    (from, to) if from == to => toasts.show("Each column keeps the most pressing orchard on top.")
    (_, :growing) =>
      toasts.show("{name} has samples, so it can't go back to Growing.", kind: :error)
    (:growing, :sampled) => router.push(addresses.weighing(orchard.id))
    (_, :sampled) => changes.try_change("Clearance withdrawn.", orchard, :withdraw_clearance)
    (:picked, :cleared) =>
      changes.try_change("{name} is no longer marked as picked.", orchard, :unpick)
    (_, :cleared) => changes.try_change("{name} is cleared for picking.", orchard, :clear)
    (_, :picked) => changes.try_change("{name} is marked as picked.", orchard, :pick)
  }
}
