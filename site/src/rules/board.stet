// All of a packhouse's orchards and buyers.
import json { Json }
import ./buyer { Buyer, BuyerId }
import ./orchard { Details, Orchard, OrchardId }
import ./refusal { Refusal }
import ./sample { Day, Sample, is_mature }

pub type Board {
  pub readonly buyers: Map<BuyerId, Buyer>,
  pub readonly orchards: Map<OrchardId, Orchard>,
}
  claim every id, buyer in @buyers { buyer.id == id }
  // Until an orchard is picked, it's held to its buyer's limits as they are now.
  claim every id, orchard in @orchards {
    orchard.id == id
      and @buyers.get(orchard.buyer.id) is some(buyer)
      and (orchard.is_picked() or orchard.buyer == buyer)
  }
  // Looser limits, for one, clear nothing by themselves.
  claim every method except [apply] {
    every id: OrchardId {
      if @is_cleared(id) { old @is_cleared(id) }
    }
  }

pub Board is Json

pub fn Board.new() -> Board { Board { buyers: Map(), orchards: Map() } }

// Something that's done to one orchard.
pub type Change =
  | describe(Details, BuyerId)
  | book(Day?)
  | save_sample(sample: Sample, replaces: Day?)
  | remove_sample(Day)
  | clear
  | withdraw_clearance
  | pick
  | unpick

pub fn Board.apply(edit self, id: OrchardId, change: Change, today: Day) {
  // One orchard's fruit never reaches another.
  claim every other: OrchardId {
    other == id or @orchards.get(other) == (old @orchards).get(other)
  }

  claim if fails { identical(self, old self) }
  claim if succeeds and change is :save_sample(sample, _) {
    @orchards.get(id) is some(orchard) and orchard.samples.has(sample)
  }

  claim if change is not :clear and @is_cleared(id) { old @is_cleared(id) }
  claim if change is :clear
      and (old @orchards).get(id) is some(orchard)
      and not orchard.is_picked()
      and orchard.samples.last() is some(latest)
      and is_mature(latest, orchard.buyer.limits)
      and latest.day <= today {
    succeeds and @is_cleared(id)
  }

  var orchard = copy (@orchards.get(id) else fail Refusal.orchard_gone)
  match change {
    :describe(details, buyer_id) => {
      orchard.sell_to(@buyer(buyer_id))
      orchard.describe(details)
    }
    :book(day) => orchard.book(day)
    :save_sample(sample, replaces) => orchard.save_sample(sample, replaces, today)
    :remove_sample(day) => orchard.remove_sample(day)
    :clear => orchard.clear(today)
    :withdraw_clearance => orchard.withdraw_clearance()
    :pick => orchard.pick(today)
    :unpick => orchard.unpick(@buyer(orchard.buyer.id))
  }

  @orchards[id] = orchard
}

fn Board.is_cleared(self, id: OrchardId) -> Bool { @orchards.get(id)?.is_cleared() == true }

fn Board.buyer(self, id: BuyerId) -> Buyer { @buyers.get(id) else fail Refusal.buyer_gone }

// Adding the same id twice adds it once.
pub fn Board.add_orchard(edit self, id: OrchardId, details: Details, buyer_id: BuyerId) {
  if @orchards.has(id) { return }
  @orchards[id] = Orchard(id, details, @buyer(buyer_id))
}

pub fn Board.remove_orchard(edit self, id: OrchardId) {
  @orchards.retain((other, _) => other != id)
}

// Adds a buyer, or changes one. Clearances that fall short of the new limits are withdrawn.
pub fn Board.save_buyer(edit self, buyer: Buyer) {
  claim @buyers.get(buyer.id) == buyer

  @buyers[buyer.id] = buyer
  for _, edit orchard in @orchards {
    if orchard.buyer.id == buyer.id { orchard.sell_to(buyer) }
  }
}

pub fn Board.remove_buyer(edit self, id: BuyerId) {
  if @orchards.any((_, orchard) => orchard.buyer.id == id) { fail Refusal.buyer_in_use }
  @buyers.retain((other, _) => other != id)
}

// The names of the orchards that a change has sent back from being cleared.
pub fn withdrawn_clearances(before: Board, after: Board) -> List<Text> {
  after.orchards.values()
    .filter(now => not now.is_cleared() and before.is_cleared(now.id))
    .map(now => now.details.name)
}

// The harm that the board is there to prevent: sending pickers to fruit that its buyer would
// refuse.
pub proof fn cleared_fruit_is_mature(board: Board, id: OrchardId) {
  claim if board.orchards.get(id) is some(orchard) and orchard.stage() == :cleared {
    board.buyers.get(orchard.buyer.id) is some(buyer)
      and orchard.samples.last() is some(latest)
      and is_mature(latest, buyer.limits)
  }
}
