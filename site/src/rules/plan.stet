// What to pick in each of the coming weeks, so that it fits the packhouse.
import time { Date }
import ./buyer { BuyerId }
import ./load { Capacity, Load, tonnes_loaded }
import ./lot { Lot, fill_week, that_are, tonnes_of, whole_lot }
import ./orchard { Orchard, Tonnes }
import ./supply { expected_day }

pub const weeks_ahead = 8

pub data Plan {
  // This week's loads.
  picked: List<Load>,
  // These begin with this week, which runs from Monday.
  weeks: List<List<Lot>>,
  no_room: List<Lot>,
  later: List<Orchard>,
  unknown: List<Orchard>,
}

// The orchards are in the order that they were added.
pub fn plan_for(orchards: [Orchard], capacity: Capacity?, today: Date) -> Plan {
  Supply { lots, later, unknown } = supply_from(orchards, today)
  var weeks = List<List<Lot>>(), queue = lots.sorted_by(lot => lot.turn)
  for week in 0..weeks_ahead {
    (taken, waiting) = fill_week(queue, week, room_in(week, orchards, capacity, today))
    weeks.push(taken)
    queue = waiting
  }

  Plan { picked: loads_in(0, orchards, today), weeks, no_room: queue, later, unknown }
}

// A load is for the buyer that it was recorded for, whoever the orchard is sold to now.
pub fn Plan.part_for(self, buyer: BuyerId) -> Plan {
  Plan {
    picked: @picked.filter(load => load.buyer.id == buyer),
    weeks: @weeks.map(week => week.filter(lot => lot.orchard.buyer.id == buyer)),
    no_room: @no_room.filter(lot => lot.orchard.buyer.id == buyer),
    later: @later.filter(orchard => orchard.buyer.id == buyer),
    unknown: @unknown.filter(orchard => orchard.buyer.id == buyer),
  }
}

pub fn Plan.picking_list(self) -> List<Lot> { that_are(:cleared, @weeks[0]) }

// No later week has any loads yet.
pub fn Plan.picked_in(self, week: Int) -> Tonnes {
  if week == 0 { tonnes_loaded(@picked) } else { 0 }
}

pub fn Plan.total_in(self, week: Size) -> Tonnes { @picked_in(week) + tonnes_of(@weeks[week]) }

// What's left on the orchards, by whether it could be picked within the eight weeks.
data Supply { lots: List<Lot>, later: List<Orchard>, unknown: List<Orchard> }

fn supply_from(orchards: [Orchard], today: Date) -> Supply {
  var supply = Supply { lots: [], later: [], unknown: [] }
  for position, orchard in orchards {
    if orchard.tonnes_left() == 0 { continue }
    match expected_day(orchard, today) {
      none => supply.unknown.push(orchard)
      some(day) if time.days_between(today.monday(), day) >= 7 * weeks_ahead =>
        supply.later.push(orchard)
      some(day) => supply.lots.push(whole_lot(orchard, position, day, today))
    }
  }

  supply
}

fn loads_in(week: Int, orchards: [Orchard], today: Date) -> List<Load> {
  orchards
    .flat_map(orchard => orchard.loads)
    .filter(load => time.days_between(today.monday(), load.day).floor_div(7) == week)
}

fn room_in(week: Int, orchards: [Orchard], capacity: Capacity?, today: Date) -> Tonnes? {
  max((try capacity) - tonnes_loaded(loads_in(week, orchards, today)), 0)
}
