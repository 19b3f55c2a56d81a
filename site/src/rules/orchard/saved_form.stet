// How an orchard is saved, and what's checked as it's read.
part of orchard

pub data SavedOrchard {
  id: OrchardId,
  details: Details,
  buyer: Buyer,
  samples: List<Sample>,
  struck_out: List<StruckSample> = [],
  booked_for: Day?,
  cleared_on: Day?,
  picked_on: Day?,
  loads: List<Load> = [],
  is_pick_first: Bool = false,
}

SavedOrchard is Json

// What's saved may have been edited by hand, so its clearance is checked again as it's read.
pub Orchard is StandIn {
  fn stand_in(self) -> SavedOrchard {
    Orchard {
      id,
      details,
      buyer,
      samples,
      struck_out,
      booked_for,
      cleared_on,
      picked_on,
      loads,
      is_pick_first,
    } = self

    SavedOrchard {
      id,
      details,
      buyer,
      samples,
      struck_out,
      booked_for,
      cleared_on,
      picked_on,
      loads,
      is_pick_first,
    }
  }

  fn from_stand_in(take saved: SavedOrchard) -> Orchard? {
    claim if result is some(orchard) { orchard.stand_in() == saved }
    claim if is_in_order(saved.samples) and is_supported(saved) { result is not none }

    SavedOrchard {
      id,
      details,
      buyer,
      samples,
      struck_out,
      booked_for,
      cleared_on,
      picked_on,
      loads,
      is_pick_first,
    } = saved

    for later in 1..samples.size {
      if samples[later - 1].day >= samples[later].day { return none }
    }

    if upheld(cleared_on, samples, buyer) != cleared_on { return none }
    if picked_on is not none and (cleared_on is none or is_pick_first) { return none }
    Orchard {
      id,
      details,
      buyer,
      samples,
      struck_out,
      booked_for,
      cleared_on,
      picked_on,
      loads,
      is_pick_first,
    }
  }
}

spec fn is_supported(saved: SavedOrchard) -> Bool {
  if saved.is_pick_first and saved.picked_on is not none { return false }
  day = saved.cleared_on else return saved.picked_on is none
  saved.samples.last() is some(latest)
    and is_mature(latest, saved.buyer.limits)
    and saved.samples.any(sample => sample.day <= day)
}

// Those checks never cost anyone an orchard that the board itself saved.
pub proof fn reads_back(orchard: Orchard) {
  claim Orchard.from_stand_in(orchard.stand_in()) == orchard
}
