// Fruit that's waiting to be picked, and how one week's room is shared out among it.
import time { Date }
import ./availability { Certainty, certainty_of, expected_day }
import ./orchard { Orchard }
import ./tonnes { Tonnes }

// The lowest goes first, by these fields in turn. `position` is the orchard's, in the order that
// they were added.
pub data Turn { rank: Int, day_number: Int, position: Int }
pub Turn is Ordered

// A mark goes ahead of the rest, except that fruit that isn't cleared never takes room from cleared
// fruit.
table rank(certainty: Certainty, is_pick_first: Bool) -> Int {
  :cleared  | true  => 0
  :cleared  | false => 1
  :passed   | true  => 2
  :forecast | true  => 3
  :passed   | false => 4
  :forecast | false => 5
}

// Some or all of what's left on an orchard. `first_week` is the first that it could be picked in,
// and this week is 0.
pub data Lot { orchard: Orchard, tonnes: Tonnes, certainty: Certainty, first_week: Int, turn: Turn }

pub fn tonnes_of(lots: [Lot]) -> Tonnes {
  claim result.units == lots.sum(lot => lot.tonnes.units)

  lots.sum(lot => lot.tonnes)
}

pub fn that_are(certainty: Certainty, lots: [Lot]) -> List<Lot> {
  lots.filter(lot => lot.certainty == certainty)
}

// How a week is listed. Being listed first takes no room, so here a mark goes ahead of cleared
// fruit too.
pub fn marked_first(lots: [Lot]) -> List<Lot> {
  lots.filter(lot => lot.orchard.is_pick_first) + lots.filter(lot => not lot.orchard.is_pick_first)
}

// All that's left on the orchard that was added at `position`, and could be picked on `first_day`.
pub fn whole_lot(orchard: Orchard, position: Int, first_day: Date, today: Date) -> Lot {
  proved require expected_day(orchard, today) == first_day
  claim is_lot_of(result, orchard, position, today) and result.tonnes == orchard.tonnes_left()

  certainty = certainty_of(orchard, today)
  since: Date = match certainty {
    :cleared => orchard.cleared_on else panic("it's cleared")
    :passed => orchard.samples.last()?.day else panic("it passed on a sample")
    :forecast => first_day
  }

  Lot {
    orchard,
    tonnes: orchard.tonnes_left(),
    certainty,
    first_week: time.days_between(today.monday(), first_day) / 7,
    turn: Turn {
      rank: rank(certainty, orchard.is_pick_first),
      day_number: since.day_number(),
      position,
    },
  }
}

// It's no more than that orchard has left, and has its standing, first week and turn.
pub spec fn is_lot_of(lot: Lot, orchard: Orchard, position: Int, today: Date) -> Bool {
  first_day = expected_day(orchard, today) else return false
  days = first_day.day_number() - today.monday().day_number()
  is_marked = orchard.is_pick_first
  lot.orchard == orchard
    and lot.tonnes <= orchard.tonnes_left()
    and lot.certainty == certainty_of(orchard, today)
    and 7 * lot.first_week <= days < 7 * (lot.first_week + 1)
    and lot.turn.position == position
    and (lot.turn.rank, lot.turn.day_number) == match (orchard.cleared_on, orchard.samples.last()) {
      (some(cleared_on), _) => (if is_marked { 0 } else { 1 }, cleared_on.day_number())
      (none, some(latest)) if orchard.has_passed(today) =>
        (if is_marked { 2 } else { 4 }, latest.day.day_number())
      else => (if is_marked { 3 } else { 5 }, first_day.day_number())
    }
}

// Among the marked, and among the rest, marks make no difference. So with none, the order is just
// by certainty, day and order of adding.
pub proof fn marks_keep_the_usual_order(one: Lot, other: Lot, today: Date) {
  require is_lot_of(one, one.orchard, one.turn.position, today)
  require is_lot_of(other, other.orchard, other.turn.position, today)
  require one.orchard.is_pick_first == other.orchard.is_pick_first
  claim (one.turn <= other.turn)
    == ((Int(one.certainty), one.turn.day_number, one.turn.position)
      <= (Int(other.certainty), other.turn.day_number, other.turn.position))
}

pub spec fn tenths_in(lots: [Lot]) -> Int { lots.sum(lot => lot.tonnes.units) }

// Those of the orchard that was added at `position`.
pub spec fn tenths_from(position: Int, lots: [Lot]) -> Int {
  lots.sum(lot => if lot.turn.position == position { lot.tonnes.units } else { 0 })
}

pub spec fn is_in_turn(lots: [Lot]) -> Bool {
  every late in 0..lots.size {
    every early in 0..late { lots[early].turn <= lots[late].turn }
  }
}

// Each of the parts has some of the tonnes of one of the wholes, and is otherwise just like it.
pub spec fn are_parts_of(parts: [Lot], wholes: [Lot]) -> Bool {
  every part in parts {
    any whole in wholes {
      0 < part.tonnes <= whole.tonnes and part == Lot { ..whole, tonnes: part.tonnes }
    }
  }
}

// Fruit that could be picked in a week waits only if that's full of fruit whose turn came first.
pub spec fn waits_fairly(waiting: [Lot], taken: [Lot], week: Int, room: Int?) -> Bool {
  every lot in waiting {
    lot.first_week > week
      or (room == tenths_in(taken) and every other in taken { other.turn <= lot.turn })
  }
}

// Returns what the week takes and what's still waiting, both in the queue's order. With no `room`,
// there's no limit.
pub fn fill_week(queue: [Lot], week: Int, room: Tonnes?) -> (List<Lot>, List<Lot>) {
  proved require is_in_turn(queue) and queue.all(lot => lot.tonnes > 0) and (room else 0) >= 0
  claim is_shared_out(queue, result.0, result.1, week, room?.units)

  var taken = List<Lot>(), waiting = List<Lot>(), used: Tonnes = 0
  for at, lot in queue {
    invariant used.units == tenths_in(taken)
    invariant is_shared_out(queue[..at], taken, waiting, week, room?.units)

    share: Tonnes = match room {
      _ if lot.first_week > week => 0
      none => lot.tonnes
      some(limit) => min(lot.tonnes, limit - used)
    }

    if share > 0 { taken.push(Lot { ..lot, tonnes: share }) }
    if share < lot.tonnes { waiting.push(Lot { ..lot, tonnes: lot.tonnes - share }) }
    used += share
  }

  (taken, waiting)
}

pub spec fn is_shared_out(
  queue: [Lot],
  taken: [Lot],
  waiting: [Lot],
  week: Int,
  room: Int?,
) -> Bool {
  (if room is some(limit) { tenths_in(taken) <= limit } else { true })
    and every position: Int {
      tenths_from(position, taken) + tenths_from(position, waiting) == tenths_from(position, queue)
    }
    and every lot in taken { lot.first_week <= week }
    and are_parts_of(taken, queue)
    and are_parts_of(waiting, queue)
    and is_in_turn(taken)
    and is_in_turn(waiting)
    and waits_fairly(waiting, taken, week, room)
}
