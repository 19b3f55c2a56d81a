// All of a packhouse's orchards and buyers, and how much it can pack.
import json { Json }
import ./buyer { Buyer, BuyerId }
import ./change { Change, description_of }
import ./change_spec { could_be_cleared, does_no_harm, follows, is_allowed }
import ./orchard {
  Details, Orchard, OrchardId, differ_only_in_buyer_and_clearance, has_sound_days, is_ready,
}
import ./refusal { Refusal }
import ./sample { Day, is_mature }
import ./tonnes { Tonnage }

pub type Board {
  pub readonly buyers: Map<BuyerId, Buyer>,
  pub readonly orchards: Map<OrchardId, Orchard>,
  // What the packhouse can take in a week. With none, there's no limit.
  pub readonly capacity: Tonnage? = none,
}
  claim every id, buyer in @buyers { buyer.id == id }
  // Until an orchard is picked, it's held to its buyer's limits as they are now.
  claim every id, orchard in @orchards {
    orchard.id == id
      and @buyers.get(orchard.buyer.id) is some(buyer)
      and (orchard.is_picked() or orchard.buyer == buyer)
  }
  // Looser limits, for one, clear nothing by themselves.
  claim every method except [apply] {
    every id: OrchardId {
      if @is_cleared(id) { old @is_cleared(id) }
    }
  }
  // A change that isn't about an orchard never loses it. At most, it withdraws a clearance that no
  // longer meets the limits.
  claim every method except [apply, remove_orchard] {
    every id, before in old @orchards {
      @orchards.get(id) is some(after) and is_left_alone(before, after)
    }
  }
  // Whatever is changed, a clearance that lasts keeps its day.
  claim every method {
    every id, before in old @orchards {
      if before.is_cleared() and @is_cleared(id) {
        @orchards.get(id)?.cleared_on == before.cleared_on
      }
    }
  }
  claim every method except [save_buyer, remove_buyer] { identical(@buyers, old @buyers) }
  claim every method except [set_capacity] { @capacity == old @capacity }

spec fn is_left_alone(before: Orchard, after: Orchard) -> Bool {
  differ_only_in_buyer_and_clearance(before, after)
    and after.buyer.id == before.buyer.id
    and after.cleared_on == if is_ready(after) { before.cleared_on } else { none }
    and (not before.is_picked() or after == before)
}

pub Board is Json

pub fn Board.new() -> Board { Board { buyers: Map(), orchards: Map() } }

pub fn Board.apply(edit self, id: OrchardId, change: Change, today: Day) {
  // The recursion is in the library that adds exact fractions.
  claim never panics except ["deep recursion"]

  // One orchard's fruit never reaches another.
  claim every other: OrchardId {
    other == id or @orchards.get(other) == (old @orchards).get(other)
  }

  claim succeeds
    == ((old @orchards).get(id) is some(before) and is_allowed(change, before, @buyers, today))
  claim if fails { identical(self, old self) }
  claim if succeeds and (old @orchards).get(id) is some(before) {
    @orchards.get(id) is some(after) and follows(change, before, after, today)
  }

  claim if (old @orchards).get(id) is some(before) {
    @orchards.get(id) is some(after) and does_no_harm(change, before, after, @buyers, today)
  }

  // Mature fruit is never kept waiting.
  claim if change is :clear
      and (old @orchards).get(id) is some(before)
      and could_be_cleared(before, today) {
    succeeds and @is_cleared(id)
  }

  var orchard = copy (@orchards.get(id) else fail Refusal.orchard_gone)
  match change {
    :describe(description, replaces) => {
      if description_of(orchard) != replaces { fail Refusal.changed_since }
      orchard.sell_to(@buyer(description.buyer_id))
      orchard.describe(description.details)
    }
    :book(day) => orchard.book(day)
    :set_pick_first(is_pick_first) => orchard.set_pick_first(is_pick_first)
    :save_sample(sample, replaces) => {
      if replaces is some(seen) and not orchard.samples.has(seen) { fail Refusal.changed_since }
      prove orchard.samples.filter(other => other.day == replaces?.day and other != sample)
        == if replaces is some(seen) and seen != sample { [seen] } else { [] }
      orchard.save_sample(sample, replaces?.day, today)
    }
    :remove_sample(day) => orchard.remove_sample(day, today)
    :clear => orchard.clear(today)
    :withdraw_clearance => orchard.withdraw_clearance()
    :record_load(load_id, day, tonnes) => orchard.record_load(load_id, day, tonnes, today)
    :remove_load(load_id) => orchard.remove_load(load_id)
    :pick => orchard.pick(today)
    :unpick => orchard.unpick(@buyer(orchard.buyer.id))
    :remove_wrong_entries => orchard.remove_wrong_entries(@buyer(orchard.buyer.id), today)
  }

  @orchards[id] = orchard
}

fn Board.is_cleared(self, id: OrchardId) -> Bool { @orchards.get(id)?.is_cleared() == true }

fn Board.buyer(self, id: BuyerId) -> Buyer { @buyers.get(id) else fail Refusal.buyer_gone }

// Adding the same id twice adds it once.
pub fn Board.add_orchard(edit self, id: OrchardId, details: Details, buyer_id: BuyerId) {
  claim succeeds == ((old @orchards).has(id) or @buyers.has(buyer_id))
  claim every other: OrchardId {
    other == id or @orchards.get(other) == (old @orchards).get(other)
  }

  // A new orchard has no fruit, even if it's a picked one's next crop.
  claim if succeeds and not (old @orchards).has(id) {
    @orchards.get(id) is some(added)
      and added.samples.is_empty()
      and added.struck_out.is_empty()
      and added.loads.is_empty()
      and not added.is_pick_first
      and added.details == details
      and added.buyer.id == buyer_id
  }

  if @orchards.has(id) { return }
  @orchards[id] = Orchard(id, details, @buyer(buyer_id))
}

pub fn Board.remove_orchard(edit self, id: OrchardId) {
  claim not @orchards.has(id)
  claim every other: OrchardId {
    other == id or @orchards.get(other) == (old @orchards).get(other)
  }

  @orchards.retain((other, _) => other != id)
}

// Adds a buyer, or changes the one that it `replaces`. Clearances that fall short of the new limits
// are withdrawn.
pub fn Board.save_buyer(edit self, buyer: Buyer, replaces: Buyer? = none) {
  // Limits are never put back by someone who hasn't seen them change.
  claim succeeds == ((old @buyers).get(buyer.id) == replaces)
  claim if fails { identical(self, old self) } else { @buyers.get(buyer.id) == buyer }
  claim every other: BuyerId {
    other == buyer.id or @buyers.get(other) == (old @buyers).get(other)
  }

  if @buyers.get(buyer.id) != replaces { fail Refusal.changed_since }
  @buyers[buyer.id] = buyer
  for _, edit orchard in @orchards {
    invariant every id, other in @orchards {
      _rest.has(id) or other.is_picked() or @buyers.get(other.buyer.id) == other.buyer
    }

    invariant every _, other in @orchards {
      other.buyer.id == buyer.id or other.is_picked() or @buyers.get(other.buyer.id) == other.buyer
    }

    invariant every id, before in old @orchards {
      @orchards.get(id) is some(after)
        and if _rest.has(id) { after == before } else { is_left_alone(before, after) }
    }

    spec was = orchard
    if orchard.buyer.id == buyer.id { orchard.sell_to(buyer) }
    prove is_left_alone(was, orchard)
  }
}

pub fn Board.remove_buyer(edit self, id: BuyerId) {
  claim fails == any _, orchard in old @orchards { orchard.buyer.id == id }
  claim if succeeds { not @buyers.has(id) }
  claim every other: BuyerId {
    other == id or @buyers.get(other) == (old @buyers).get(other)
  }

  if @orchards.any((_, orchard) => orchard.buyer.id == id) { fail Refusal.buyer_in_use }
  @buyers.retain((other, _) => other != id)
}

pub fn Board.set_capacity(edit self, capacity: Tonnage?) {
  claim @capacity == capacity and identical(@orchards, old @orchards)

  @capacity = capacity
}

// The board without the orchards that are set aside. They aren't lost, since it may be this
// device's clock that's wrong.
pub fn Board.as_of(self, today: Day) -> Board {
  claim identical(result.buyers, @buyers) and result.capacity == @capacity
  claim every id, orchard in result.orchards {
    has_sound_days(orchard, today) and @orchards.get(id) == orchard
  }

  claim every id, orchard in @orchards { result.orchards.has(id) == has_sound_days(orchard, today) }

  var orchards = copy @orchards
  orchards.retain((_, orchard) => not orchard.is_set_aside(today))
  Board { ..self, orchards }
}

// The names of the orchards that a change has sent back from being cleared.
pub fn withdrawn_clearances(before: Board, after: Board) -> List<Text> {
  // The officer hears of every one, and of no other.
  claim every id, now in after.orchards {
    if before.is_cleared(id) and not now.is_cleared() { result.has(now.details.name) }
  }

  claim every name in result {
    any id, now in after.orchards {
      now.details.name == name and before.is_cleared(id) and not now.is_cleared()
    }
  }

  after.orchards.values()
    .filter(now => not now.is_cleared() and before.is_cleared(now.id))
    .map(now => now.details.name)
}

// The harm that the board is there to prevent: sending pickers to fruit that its buyer would
// refuse.
pub proof fn cleared_fruit_is_mature(board: Board, id: OrchardId) {
  claim if board.orchards.get(id) is some(orchard) and orchard.stage() == :cleared {
    board.buyers.get(orchard.buyer.id) is some(buyer)
      and orchard.samples.last() is some(latest)
      and is_mature(latest, buyer.limits)
  }
}

// Nor are they sent on the strength of fruit that can't have been weighed yet.
pub proof fn cleared_fruit_was_weighed(saved: Board, id: OrchardId, today: Day) {
  claim if saved.as_of(today).orchards.get(id) is some(orchard)
      and orchard.cleared_on is some(day) {
    day <= today
      and any sample in orchard.samples { sample.day <= day }
      and every sample in orchard.samples { sample.day <= (orchard.picked_on else today) <= today }
  }
}
