// Puts orchards in the order that they need the officer's attention.
import time { Date }
import ./orchard { Orchard, OrchardId, Stage }
import ./outlook { Visit, next_visit }
import ./sheet { Sheet }

pub fn in_stage(orchards: [Orchard], stage: Stage, today: Date) -> List<Orchard> {
  claim is_permutation(result, orchards.filter(orchard => orchard.stage() == stage))

  orchards.filter(orchard => orchard.stage() == stage).sorted_by(orchard => urgency(orchard, today))
}

// Lower comes first: the latest pickings, the oldest clearances, and passes before visits.
fn urgency(orchard: Orchard, today: Date) -> Int {
  if orchard.picked_on is some(day) { return -day.day_number() }
  if orchard.cleared_on is some(day) { return day.day_number() }
  if orchard.has_passed(today) { return 0 }
  next_visit(orchard, today)?.day.day_number() else Int.max_value()
}

// The visit that the officer still has to make. Once a weight is typed on the orchard's sheet, one
// for today or earlier has been made, though its sample isn't saved until the fruit has dried.
pub fn visit_to_make(orchard: Orchard, sheets: Map<OrchardId, Sheet>, today: Date) -> Visit? {
  spec is_drying = sheets.get(orchard.id) is some(sheet)
    and any row in sheet.rows { not row.fresh.is_blank() or not row.dried.is_blank() }

  // Nobody is sent for fruit that has already been taken, and no other visit is dropped.
  claim if result is some(visit) and is_drying { visit.day > today }
  claim result == next_visit(orchard, today)
    or (result is none
      and is_drying
      and next_visit(orchard, today) is some(made)
      and made.day <= today)

  visit = try next_visit(orchard, today)
  if visit.day <= today and sheets.get(orchard.id)?.is_blank() == false { return none }
  visit
}

pub data Call { orchard: Orchard, visit: Visit }

// Every visit that's still to be made, soonest first.
pub fn calls_for(orchards: [Orchard], sheets: Map<OrchardId, Sheet>, today: Date) -> List<Call> {
  claim is_permutation(
    result.map(call => call.orchard),
    orchards.filter(orchard => visit_to_make(orchard, sheets, today) is not none),
  )
  claim every call in result { visit_to_make(call.orchard, sheets, today) == call.visit }
  claim every i in 1..result.size { result[i - 1].visit.day <= result[i].visit.day }

  orchards.filter_map(orchard => call_for(orchard, sheets, today)).sorted_by(call => call.visit.day)
}

fn call_for(orchard: Orchard, sheets: Map<OrchardId, Sheet>, today: Date) -> Call? {
  claim (result is none) == (visit_to_make(orchard, sheets, today) is none)
  claim if result is some(call) {
    call.orchard == orchard and call.visit == visit_to_make(orchard, sheets, today)
  }

  Call { orchard, visit: try visit_to_make(orchard, sheets, today) }
}
