// Puts orchards in the order that they need the officer's attention.
import ./orchard { Orchard, Stage }
import ./outlook { next_visit }

pub fn in_stage(orchards: [Orchard], stage: Stage) -> List<Orchard> {
  claim is_permutation(result, orchards.filter(orchard => orchard.stage() == stage))

  orchards.filter(orchard => orchard.stage() == stage).sorted_by(urgency)
}

// Lower comes first: the latest pickings, the oldest clearances, and passes before visits.
fn urgency(orchard: Orchard) -> Int {
  if orchard.picked_on is some(day) { return -day.day_number() }
  if orchard.cleared_on is some(day) { return day.day_number() }
  if orchard.has_passed() { return 0 }
  next_visit(orchard)?.day.day_number() else Int.max_value()
}
