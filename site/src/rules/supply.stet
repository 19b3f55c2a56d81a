// How much fruit the orchards have, and which of it could be picked in the coming weeks.
import time { Date }
import ./availability { expected_day }
import ./lot { Lot, is_lot_of, tenths_from, whole_lot }
import ./orchard { Orchard }
import ./tonnes { Tonnes }

pub const weeks_ahead = 8

// What's left on the orchards, by whether it could be picked within the eight weeks.
pub data Supply { lots: List<Lot>, later: List<Orchard>, unknown: List<Orchard> }

pub fn supply_from(orchards: [Orchard], today: Date) -> Supply {
  claim is_supply_of(result, orchards, today)

  var supply = Supply { lots: [], later: [], unknown: [] }
  for position, orchard in orchards {
    invariant is_supply_of(supply, orchards[..position], today)

    if orchard.tonnes_left() == 0 { continue }
    match expected_day(orchard, today) {
      none => supply.unknown.push(orchard)
      some(day) if time.days_between(today.monday(), day) >= 7 * weeks_ahead =>
        supply.later.push(orchard)
      some(day) => supply.lots.push(whole_lot(orchard, position, day, today))
    }
  }

  supply
}

spec fn is_supply_of(supply: Supply, orchards: [Orchard], today: Date) -> Bool {
  are_lots_of(supply.lots, orchards, today)
    and are_left_out(supply.later, supply.unknown, orchards, today)
    and every position: Int {
      tenths_from(position, supply.lots) == match orchards.get(position) {
        some(orchard) if is_in_reach(orchard, today) => orchard.tonnes_left().units
        else => 0
      }
    }
}

// Its first possible week is one of the eight.
pub spec fn is_in_reach(orchard: Orchard, today: Date) -> Bool {
  expected_day(orchard, today) is some(day) and day.day_number() - today.monday().day_number() < 56
}

// The two lists have just the other orchards that have anything left.
pub spec fn are_left_out(
  later: [Orchard],
  unknown: [Orchard],
  orchards: [Orchard],
  today: Date,
) -> Bool {
  later == orchards.filter(orchard => {
    orchard.tonnes_left() > 0
      and expected_day(orchard, today) is not none
      and not is_in_reach(orchard, today)
  })
    and unknown == orchards.filter(
      orchard => orchard.tonnes_left() > 0 and expected_day(orchard, today) is none
    )
}

pub spec fn are_lots_of(lots: [Lot], orchards: [Orchard], today: Date) -> Bool {
  every lot in lots {
    lot.tonnes > 0
      and orchards.get(lot.turn.position) is some(orchard)
      and is_lot_of(lot, orchard, lot.turn.position, today)
  }
}

pub fn tonnes_in(orchards: [Orchard]) -> Tonnes {
  claim result.units == orchards.sum(orchard => orchard.details.crop.units)

  orchards.sum(orchard => orchard.details.crop)
}

pub fn tonnes_left_in(orchards: [Orchard]) -> Tonnes {
  claim result.units == orchards.sum(orchard => orchard.tonnes_left().units)

  orchards.sum(orchard => orchard.tonnes_left())
}
