// What can be done to one orchard. `Board.apply` does it, and change_spec.stet says how.
import ./buyer { BuyerId }
import ./load { LoadId }
import ./orchard { Details, Orchard }
import ./sample { Day, Sample }
import ./tonnes { Tonnage }

pub data Description { details: Details, buyer_id: BuyerId }

pub fn description_of(orchard: Orchard) -> Description {
  Description { details: orchard.details, buyer_id: orchard.buyer.id }
}

// Something that's done to one orchard. An edit gives what it `replaces`, as the officer saw it,
// since another tab may have changed that while their form was open.
pub type Change =
  | describe(description: Description, replaces: Description)
  | book(Day?)
  | set_pick_first(Bool)
  | save_sample(sample: Sample, replaces: Sample?)
  | remove_sample(Day)
  | clear
  | withdraw_clearance
  | record_load(id: LoadId, day: Day, tonnes: Tonnage)
  | remove_load(LoadId)
  | pick
  | unpick
  | remove_wrong_entries
