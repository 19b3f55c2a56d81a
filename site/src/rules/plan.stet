// What to pick in each of the coming weeks, so that it fits the packhouse.
import time { Date }
import ./buyer { BuyerId }
import ./load { Load, tonnes_loaded }
import ./lot {
  Lot, fill_week, is_in_turn, tenths_from, tenths_in, that_are, tonnes_of, waits_fairly,
}
import ./orchard { Orchard }
import ./supply { Supply, are_left_out, are_lots_of, is_in_reach, supply_from, weeks_ahead }
import ./tonnes { Tonnage, Tonnes }

pub data Plan {
  // This week's loads.
  picked: List<Load>,
  // These begin with this week, which runs from Monday.
  weeks: List<List<Lot>>,
  no_room: List<Lot>,
  later: List<Orchard>,
  unknown: List<Orchard>,
}

// The orchards are in the order that they were added.
pub fn plan_for(orchards: [Orchard], capacity: Tonnage?, today: Date) -> Plan {
  claim result.weeks.size == 8
  claim result.picked == dated_in(0, orchards, today)

  // No week is planned beyond its room.
  claim every index, week in result.weeks {
    if room_of(index, orchards, capacity, today) is some(room) { tenths_in(week) <= room }
  }

  // Every tonne that's left is counted exactly once, and for its own orchard.
  claim every position, orchard in orchards {
    tenths_planned(position, result.weeks, result.no_room)
      == if is_in_reach(orchard, today) { orchard.tonnes_left().units } else { 0 }
  }

  claim are_left_out(result.later, result.unknown, orchards, today)

  // Each lot is in its turn and not before its first possible week, and none waits without cause.
  claim are_in_order(result.no_room, orchards, today)
  claim every index, week in result.weeks {
    are_in_order(week, orchards, today) and every lot in week { lot.first_week <= index }
  }

  claim is_fair(result.weeks, result.no_room, orchards, capacity, today)

  // Once a week has any fruit that isn't cleared, no cleared fruit is kept waiting.
  claim every index, week in result.weeks {
    if week.any(lot => not lot.orchard.is_cleared()) {
      has_none_cleared(result.no_room)
        and every next in index + 1..8 { has_none_cleared(result.weeks[next]) }
    }
  }

  // A marked orchard is never left at risk for an unmarked one, unless only that one is cleared.
  claim every index, week in result.weeks {
    heeds_marks(week, index, result.no_room)
      and every next in index + 1..8 { heeds_marks(week, index, result.weeks[next]) }
  }

  // Pickers are never sent to fruit that isn't cleared, or that has all been picked.
  claim result.picking_list() == result.weeks[0].filter(lot => lot.orchard.is_cleared())
  claim every lot in result.picking_list() {
    orchards.has(lot.orchard) and lot.orchard.stage() == :cleared and lot.orchard.tonnes_left() > 0
  }

  Supply { lots, later, unknown } = supply_from(orchards, today)
  spec whole_lots = lots
  var weeks = List<List<Lot>>(), queue = lots.sorted_by(lot => lot.turn)
  for week in 0..weeks_ahead {
    invariant weeks.size == week
    invariant every index, planned in weeks {
      if room_of(index, orchards, capacity, today) is some(room) { tenths_in(planned) <= room }
    }

    invariant every position: Int {
      tenths_planned(position, weeks, queue) == tenths_from(position, whole_lots)
    }

    invariant are_in_order(queue, orchards, today)
    invariant every index, planned in weeks {
      are_in_order(planned, orchards, today) and every lot in planned { lot.first_week <= index }
    }

    invariant is_fair(weeks, queue, orchards, capacity, today)

    (taken, waiting) = fill_week(queue, week, room_in(week, orchards, capacity, today))
    weeks.push(taken)
    queue = waiting
  }

  prove every lot in weeks[0] { (lot.certainty == :cleared) == lot.orchard.is_cleared() }
  prove that_are(:cleared, weeks[0]) == weeks[0].filter(lot => lot.orchard.is_cleared())
  Plan { picked: loads_in(0, orchards, today), weeks, no_room: queue, later, unknown }
}

spec fn dated_in(week: Int, orchards: [Orchard], today: Date) -> [Load] {
  monday = today.monday().day_number() + 7 * week
  orchards
    .flat_map(orchard => orchard.loads)
    .filter(load => monday <= load.day.day_number() < monday + 7)
}

spec fn room_of(week: Int, orchards: [Orchard], capacity: Tonnage?, today: Date) -> Int? {
  limit = try capacity
  max(0, limit.units - dated_in(week, orchards, today).sum(load => load.tonnes.units))
}

spec fn tenths_planned(position: Int, weeks: [List<Lot>], waiting: [Lot]) -> Int {
  weeks.sum(week => tenths_from(position, week)) + tenths_from(position, waiting)
}

spec fn has_none_cleared(lots: [Lot]) -> Bool { lots.all(lot => not lot.orchard.is_cleared()) }

spec fn heeds_marks(taken: [Lot], week: Int, waiting: [Lot]) -> Bool {
  every lot in taken {
    every other in waiting {
      if other.orchard.is_pick_first and other.first_week <= week {
        lot.orchard.is_pick_first or (lot.orchard.is_cleared() and not other.orchard.is_cleared())
      }
    }
  }
}

spec fn are_in_order(lots: [Lot], orchards: [Orchard], today: Date) -> Bool {
  are_lots_of(lots, orchards, today) and is_in_turn(lots)
}

// Each week is fair to every later one, and to what's still waiting after them all.
spec fn is_fair(
  weeks: [List<Lot>],
  waiting: [Lot],
  orchards: [Orchard],
  capacity: Tonnage?,
  today: Date,
) -> Bool {
  every index, week in weeks {
    room = room_of(index, orchards, capacity, today)
    waits_fairly(waiting, week, index, room)
      and every next in index + 1..weeks.size { waits_fairly(weeks[next], week, index, room) }
  }
}

// A load is for the buyer that it was recorded for, whoever the orchard is sold to now.
pub fn Plan.part_for(self, buyer: BuyerId) -> Plan {
  Plan {
    picked: @picked.filter(load => load.buyer.id == buyer),
    weeks: @weeks.map(week => week.filter(lot => lot.orchard.buyer.id == buyer)),
    no_room: @no_room.filter(lot => lot.orchard.buyer.id == buyer),
    later: @later.filter(orchard => orchard.buyer.id == buyer),
    unknown: @unknown.filter(orchard => orchard.buyer.id == buyer),
  }
}

pub fn Plan.picking_list(self) -> List<Lot> { that_are(:cleared, @weeks[0]) }

// No later week has any loads yet.
pub fn Plan.picked_in(self, week: Int) -> Tonnes {
  if week == 0 { tonnes_loaded(@picked) } else { 0 }
}

pub fn Plan.total_in(self, week: Size) -> Tonnes { @picked_in(week) + tonnes_of(@weeks[week]) }

fn loads_in(week: Int, orchards: [Orchard], today: Date) -> List<Load> {
  claim result == dated_in(week, orchards, today)

  orchards
    .flat_map(orchard => orchard.loads)
    .filter(load => time.days_between(today.monday(), load.day).floor_div(7) == week)
}

fn room_in(week: Int, orchards: [Orchard], capacity: Tonnage?, today: Date) -> Tonnes? {
  claim result?.units == room_of(week, orchards, capacity, today)

  max((try capacity) - tonnes_loaded(loads_in(week, orchards, today)), 0)
}
