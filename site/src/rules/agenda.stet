// Puts orchards in the order that they need the officer's attention.
import ./orchard { Orchard, Stage }
import ./outlook { Visit, next_visit }

pub fn in_stage(orchards: [Orchard], stage: Stage) -> List<Orchard> {
  claim is_permutation(result, orchards.filter(orchard => orchard.stage() == stage))

  orchards.filter(orchard => orchard.stage() == stage).sorted_by(urgency)
}

// Lower comes first: the latest pickings, the oldest clearances, and passes before visits.
fn urgency(orchard: Orchard) -> Int {
  if orchard.picked_on is some(day) { return -day.day_number() }
  if orchard.cleared_on is some(day) { return day.day_number() }
  if orchard.has_passed() { return 0 }
  next_visit(orchard)?.day.day_number() else Int.max_value()
}

pub data Call { orchard: Orchard, visit: Visit }

// Every orchard's next visit, soonest first.
pub fn calls_for(orchards: [Orchard]) -> List<Call> {
  claim is_permutation(
    result.map(call => call.orchard),
    orchards.filter(orchard => next_visit(orchard) is not none),
  )
  claim every call in result { next_visit(call.orchard) == call.visit }
  claim every i in 1..result.size { result[i - 1].visit.day <= result[i].visit.day }

  orchards.filter_map(call_for).sorted_by(call => call.visit.day)
}

fn call_for(orchard: Orchard) -> Call? { Call { orchard, visit: try next_visit(orchard) } }
