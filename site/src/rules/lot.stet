// Fruit that's waiting to be picked, and how one week's room is shared out among it.
import time { Date }
import ./orchard { Orchard, Tonnes }
import ./supply { Certainty, certainty_of }

// The lowest goes first. It's the certainty, then a day's number, then the order of adding.
pub type Turn = (Int, Int, Int)

// Some or all of what's left on an orchard. `first_week` is the first that it could be picked in,
// and this week is 0.
pub data Lot { orchard: Orchard, tonnes: Tonnes, certainty: Certainty, first_week: Int, turn: Turn }

pub fn tonnes_of(lots: [Lot]) -> Tonnes {
  claim result.units == lots.sum(lot => lot.tonnes.units)

  lots.sum(lot => lot.tonnes)
}

pub fn that_are(certainty: Certainty, lots: [Lot]) -> List<Lot> {
  lots.filter(lot => lot.certainty == certainty)
}

// All that's left on the orchard that was added at `position`, and could be picked on `first_day`.
pub fn whole_lot(orchard: Orchard, position: Int, first_day: Date, today: Date) -> Lot {
  certainty = certainty_of(orchard, today)
  since: Date = match certainty {
    :cleared => orchard.cleared_on else panic("it's cleared")
    :passed => orchard.samples.last()?.day else panic("it passed on a sample")
    :forecast => first_day
  }

  Lot {
    orchard,
    tonnes: orchard.tonnes_left(),
    certainty,
    first_week: time.days_between(today.monday(), first_day) / 7,
    turn: (Int(certainty), since.day_number(), position),
  }
}

// Returns what the week takes and what's still waiting, both in the queue's order. With no `room`,
// there's no limit.
pub fn fill_week(queue: [Lot], week: Int, room: Tonnes?) -> (List<Lot>, List<Lot>) {
  var taken = List<Lot>(), waiting = List<Lot>(), used: Tonnes = 0
  for lot in queue {
    share: Tonnes = match room {
      _ if lot.first_week > week => 0
      none => lot.tonnes
      some(limit) => min(lot.tonnes, limit - used)
    }

    if share > 0 { taken.push(Lot { ..lot, tonnes: share }) }
    if share < lot.tonnes { waiting.push(Lot { ..lot, tonnes: lot.tonnes - share }) }
    used += share
  }

  (taken, waiting)
}
