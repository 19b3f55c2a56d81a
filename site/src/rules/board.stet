// All of a packhouse's orchards and buyers, and how much it can pack.
import json { Json }
import ./buyer { Buyer, BuyerId }
import ./load { Capacity, Cargo, Load, LoadId }
import ./orchard {
  Details, Orchard, OrchardId, differ_only_in_buyer_and_clearance, differ_only_in_mark,
  differ_only_in_struck_out, has_sound_days, has_sound_stages, is_ready, is_same_record,
  loses_no_sample, was_ready,
}
import ./refusal { Refusal }
import ./sample { Day, Sample, is_mature }
import ./season { is_latest_by }
import ./struck { StruckSample }

pub type Board {
  pub readonly buyers: Map<BuyerId, Buyer>,
  pub readonly orchards: Map<OrchardId, Orchard>,
  // With none, there's no limit.
  pub readonly capacity: Capacity? = none,
}
  claim every id, buyer in @buyers { buyer.id == id }
  // Until an orchard is picked, it's held to its buyer's limits as they are now.
  claim every id, orchard in @orchards {
    orchard.id == id
      and @buyers.get(orchard.buyer.id) is some(buyer)
      and (orchard.is_picked() or orchard.buyer == buyer)
  }
  // Looser limits, for one, clear nothing by themselves.
  claim every method except [apply] {
    every id: OrchardId {
      if @is_cleared(id) { old @is_cleared(id) }
    }
  }
  // A change that isn't about an orchard never loses it. At most, it withdraws a clearance that no
  // longer meets the limits.
  claim every method except [apply, remove_orchard] {
    every id, before in old @orchards {
      @orchards.get(id) is some(after) and is_left_alone(before, after)
    }
  }
  // Whatever is changed, a clearance that lasts keeps its day.
  claim every method {
    every id, before in old @orchards {
      if before.is_cleared() and @is_cleared(id) {
        @orchards.get(id)?.cleared_on == before.cleared_on
      }
    }
  }
  claim every method except [save_buyer, remove_buyer] { identical(@buyers, old @buyers) }
  claim every method except [set_capacity] { @capacity == old @capacity }

spec fn is_left_alone(before: Orchard, after: Orchard) -> Bool {
  differ_only_in_buyer_and_clearance(before, after)
    and after.buyer.id == before.buyer.id
    and after.cleared_on == if is_ready(after) { before.cleared_on } else { none }
    and (not before.is_picked() or after == before)
}

pub Board is Json

pub fn Board.new() -> Board { Board { buyers: Map(), orchards: Map() } }

pub data Description { details: Details, buyer_id: BuyerId }

pub fn description_of(orchard: Orchard) -> Description {
  Description { details: orchard.details, buyer_id: orchard.buyer.id }
}

// Something that's done to one orchard. An edit gives what it `replaces`, as the officer saw it,
// since another tab may have changed that while their form was open.
pub type Change =
  | describe(description: Description, replaces: Description)
  | book(Day?)
  | set_pick_first(Bool)
  | save_sample(sample: Sample, replaces: Sample?)
  | remove_sample(Day)
  | clear
  | withdraw_clearance
  | record_load(id: LoadId, day: Day, tonnes: Cargo)
  | remove_load(LoadId)
  | pick
  | unpick
  | remove_misdated

pub fn Board.apply(edit self, id: OrchardId, change: Change, today: Day) {
  // The recursion is in the library that adds exact fractions.
  claim never panics except ["deep recursion"]

  // One orchard's fruit never reaches another.
  claim every other: OrchardId {
    other == id or @orchards.get(other) == (old @orchards).get(other)
  }

  claim succeeds
    == ((old @orchards).get(id) is some(before) and is_allowed(change, before, @buyers, today))
  claim if fails { identical(self, old self) }
  claim if succeeds and change is :save_sample(sample, _) {
    @orchards.get(id) is some(orchard) and orchard.samples.has(sample)
  }

  claim if succeeds {
    (old @orchards).get(id) is some(before)
      and @orchards.get(id) is some(after)
      and samples_follow(change, before, after, today)
      and record_follows(change, before, after, today)
      and booking_follows(change, before, after)
      and details_follow(change, before, after)
      and picking_follows(change, before, after, today)
      and mark_follows(change, before, after)
  }

  claim if succeeds and (old @orchards).get(id) is some(before) {
    @orchards.get(id) is some(after) and clearance_follows(change, before, after, today)
  }

  claim if succeeds and (old @orchards).get(id) is some(before) {
    @orchards.get(id) is some(after) and loads_follow(change, before, after, today)
  }

  // No sample is lost without a record.
  claim if (old @orchards).get(id) is some(before) {
    @orchards.get(id) is some(after) and loses_no_sample(before, after)
  }

  // No change dates anything after today, or out of order.
  claim if (old @orchards).get(id) is some(before)
      and (has_sound_days(before, today) or change is :remove_misdated) {
    @orchards.get(id) is some(after) and has_sound_days(after, today)
  }

  claim if change is not :clear and @is_cleared(id) { old @is_cleared(id) }
  claim if change is :clear
      and (old @orchards).get(id) is some(orchard)
      and not orchard.is_picked()
      and orchard.samples.last() is some(latest)
      and is_mature(latest, orchard.buyer.limits)
      and 0 <= today.day_number() - latest.day.day_number() <= 56 {
    succeeds and @is_cleared(id)
  }

  // Pickers are never newly sent on the strength of what may be another crop's fruit.
  claim if (old @orchards).get(id) is some(before)
      and @orchards.get(id) is some(after)
      and after.is_cleared()
      and (not before.is_cleared() or after.samples.last() != before.samples.last()) {
    after.samples.last() is some(latest) and today.day_number() - latest.day.day_number() <= 56
  }

  // A buyer is never sent fruit that they'd refuse, or that nobody had cleared by that day.
  claim if (old @orchards).get(id) is some(before) and @orchards.get(id) is some(after) {
    every load in after.loads {
      before.loads.has(load)
        or (before.stage() == :cleared
          and before.cleared_on is some(cleared_on)
          and cleared_on <= load.day <= today
          and load.sampled_on <= load.day
          and before.samples.any(
            sample => sample.day == load.sampled_on and is_mature(sample, load.buyer.limits)
          )
          and @buyers.get(load.buyer.id) == load.buyer
          and load.average >= load.buyer.limits.average
          and load.weakest >= load.buyer.limits.weakest)
    }
  }

  var orchard = copy (@orchards.get(id) else fail Refusal.orchard_gone)
  match change {
    :describe(description, replaces) => {
      if description_of(orchard) != replaces { fail Refusal.changed_since }
      orchard.sell_to(@buyer(description.buyer_id))
      orchard.describe(description.details)
    }
    :book(day) => orchard.book(day)
    :set_pick_first(is_pick_first) => orchard.set_pick_first(is_pick_first)
    :save_sample(sample, replaces) => {
      if replaces is some(seen) and not orchard.samples.has(seen) { fail Refusal.changed_since }
      prove orchard.samples.filter(other => other.day == replaces?.day and other != sample)
        == if replaces is some(seen) and seen != sample { [seen] } else { [] }
      orchard.save_sample(sample, replaces?.day, today)
    }
    :remove_sample(day) => orchard.remove_sample(day, today)
    :clear => orchard.clear(today)
    :withdraw_clearance => orchard.withdraw_clearance()
    :record_load(load_id, day, tonnes) => orchard.record_load(load_id, day, tonnes, today)
    :remove_load(load_id) => orchard.remove_load(load_id)
    :pick => orchard.pick(today)
    :unpick => orchard.unpick(@buyer(orchard.buyer.id))
    :remove_misdated => orchard.remove_misdated(@buyer(orchard.buyer.id), today)
  }

  @orchards[id] = orchard
}

// A change is refused for these reasons, and no others.
spec fn is_allowed(
  change: Change,
  orchard: Orchard,
  buyers: Map<BuyerId, Buyer>,
  today: Day,
) -> Bool {
  match change {
    :describe(description, replaces) => buyers.has(description.buyer_id)
      and replaces.details == orchard.details
      and replaces.buyer_id == orchard.buyer.id
    :book(_) | :set_pick_first(false) | :unpick | :remove_misdated => true
    _ if orchard.is_picked() => false
    :save_sample(_, some(seen)) if not orchard.samples.has(seen) => false
    :save_sample(sample, replaces) => sample.day <= today
      and orchard.samples.all(other => other.day != sample.day or other.day == replaces?.day)
    :remove_sample(_) | :withdraw_clearance | :remove_load(_) | :set_pick_first(_) => true
    :record_load(_, day, _) =>
      orchard.cleared_on is some(first) and first <= day <= today and was_ready(orchard, day)
    :clear => is_ready(orchard)
      and not orchard.is_stale(today)
      and orchard.samples.all(sample => sample.day <= today)
    :pick => orchard.cleared_on is some(day)
      and day <= today
      and orchard.samples.all(sample => sample.day <= today)
  }
}

// A change does what it says to the samples, and most say nothing about them.
spec fn samples_follow(change: Change, before: Orchard, after: Orchard, today: Day) -> Bool {
  match change {
    :save_sample(sample, replaces) => is_permutation(
      after.samples,
      before.samples.filter(kept => kept.day != replaces?.day) + [sample],
    )
    :remove_sample(day) => after.samples == before.samples.filter(kept => kept.day != day)
    :remove_misdated => after.samples == before.samples.filter(kept => kept.day <= today)
    else => after.samples == before.samples
  }
}

// Just the samples that a change takes away are struck out, as they were, with how and when.
spec fn record_follows(change: Change, before: Orchard, after: Orchard, today: Day) -> Bool {
  added = match change {
    :save_sample(sample, some(seen)) if sample != seen => [
      StruckSample { sample: seen, reason: :corrected, struck_on: today },
    ]
    :remove_sample(day) => as_removed(before.samples.filter(sample => sample.day == day), today)
    :remove_misdated => as_removed(before.samples.filter(sample => sample.day > today), today)
    else => []
  }

  after.struck_out == before.struck_out + added
}

spec fn as_removed(samples: [Sample], today: Day) -> [StruckSample] {
  samples.map(sample => StruckSample { sample, reason: :removed, struck_on: today })
}

// Unless the officer says otherwise, a clearance stays just when the latest sample still passes,
// and is either the same one or not too old, and a sample from its day or earlier is left.
spec fn clearance_follows(change: Change, before: Orchard, after: Orchard, today: Day) -> Bool {
  match (change, before.cleared_on) {
    (:withdraw_clearance, _) => not after.is_cleared()
    (:remove_misdated, some(day)) if day > today => not after.is_cleared()
    // A picking is taken back before any sample goes, so that sample has to meet today's limits.
    (:remove_misdated, _)
      if before.samples.last() is some(latest) and not is_mature(latest, after.buyer.limits) =>
        not after.is_cleared()
    (:clear, none) => after.cleared_on == today
    (_, none) => not after.is_cleared()
    (_, some(day)) => if is_ready(after)
        and after.samples.last() is some(latest)
        and (latest == before.samples.last() or not latest.is_too_old(today))
        and after.samples.any(sample => sample.day <= day) {
      after.cleared_on == day
    } else {
      not after.is_cleared()
    }
  }
}

// A booking is used up only by a new sample that's the latest.
spec fn booking_follows(change: Change, before: Orchard, after: Orchard) -> Bool {
  match change {
    :book(day) => after.booked_for == day
    :save_sample(sample, none) if before.samples.all(other => other.day < sample.day) =>
      after.booked_for is none
    else => after.booked_for == before.booked_for
  }
}

spec fn details_follow(change: Change, before: Orchard, after: Orchard) -> Bool {
  match change {
    :describe(Description { details, buyer_id }, _) =>
      after.details == details and (before.is_picked() or after.buyer.id == buyer_id)
    else => after.details == before.details and after.buyer.id == before.buyer.id
  }
}

spec fn picking_follows(change: Change, before: Orchard, after: Orchard, today: Day) -> Bool {
  match change {
    :pick => before.stage() == :cleared and after.picked_on == today
    :unpick => not after.is_picked()
    :remove_misdated if not has_sound_stages(before, today) => not after.is_picked()
    // A load from after today goes, and the picking stays.
    :remove_misdated if not has_sound_days(before, today) =>
      after.picked_on == before.picked_on and after.buyer == before.buyer
    else => if before.is_picked() { is_same_record(before, after) } else { not after.is_picked() }
  }
}

// A new load has the buyer, and the figures of the sample that was the latest on its day. Other
// changes leave every load alone.
spec fn loads_follow(change: Change, before: Orchard, after: Orchard, today: Day) -> Bool {
  match change {
    :record_load(id, day, tonnes) => any sample in before.samples {
      is_latest_by(sample, before.samples, day)
        and after.loads
          == before.loads + [
            Load {
              id,
              day,
              tonnes,
              buyer: before.buyer,
              sampled_on: sample.day,
              average: sample.average(),
              weakest: sample.weakest(),
            },
          ]
    }
    :remove_load(id) => after.loads == before.loads.filter(load => load.id != id)
    :remove_misdated => after.loads == before.loads.filter(load => load.day <= today)
    else => after.loads == before.loads
  }
}

// Marking changes nothing else, and only the officer or a picking takes a mark off.
spec fn mark_follows(change: Change, before: Orchard, after: Orchard) -> Bool {
  match change {
    :set_pick_first(wanted) => after.is_pick_first == wanted and differ_only_in_mark(before, after)
    :pick => not after.is_pick_first
    else => after.is_pick_first == before.is_pick_first
  }
}

fn Board.is_cleared(self, id: OrchardId) -> Bool { @orchards.get(id)?.is_cleared() == true }

fn Board.buyer(self, id: BuyerId) -> Buyer { @buyers.get(id) else fail Refusal.buyer_gone }

// Adding the same id twice adds it once.
pub fn Board.add_orchard(edit self, id: OrchardId, details: Details, buyer_id: BuyerId) {
  claim succeeds == ((old @orchards).has(id) or @buyers.has(buyer_id))
  claim every other: OrchardId {
    other == id or @orchards.get(other) == (old @orchards).get(other)
  }

  // A new orchard has no fruit, even if it's a picked one's next crop.
  claim if succeeds and not (old @orchards).has(id) {
    @orchards.get(id) is some(added)
      and added.samples.is_empty()
      and added.struck_out.is_empty()
      and added.loads.is_empty()
      and not added.is_pick_first
      and added.details == details
      and added.buyer.id == buyer_id
  }

  if @orchards.has(id) { return }
  @orchards[id] = Orchard(id, details, @buyer(buyer_id))
}

pub fn Board.remove_orchard(edit self, id: OrchardId) {
  claim not @orchards.has(id)
  claim every other: OrchardId {
    other == id or @orchards.get(other) == (old @orchards).get(other)
  }

  @orchards.retain((other, _) => other != id)
}

// Adds a buyer, or changes the one that it `replaces`. Clearances that fall short of the new limits
// are withdrawn.
pub fn Board.save_buyer(edit self, buyer: Buyer, replaces: Buyer? = none) {
  // Limits are never put back by someone who hasn't seen them change.
  claim succeeds == ((old @buyers).get(buyer.id) == replaces)
  claim if fails { identical(self, old self) } else { @buyers.get(buyer.id) == buyer }
  claim every other: BuyerId {
    other == buyer.id or @buyers.get(other) == (old @buyers).get(other)
  }

  if @buyers.get(buyer.id) != replaces { fail Refusal.changed_since }
  @buyers[buyer.id] = buyer
  for _, edit orchard in @orchards {
    invariant every id, other in @orchards {
      _rest.has(id) or other.is_picked() or @buyers.get(other.buyer.id) == other.buyer
    }

    invariant every _, other in @orchards {
      other.buyer.id == buyer.id or other.is_picked() or @buyers.get(other.buyer.id) == other.buyer
    }

    invariant every id, before in old @orchards {
      @orchards.get(id) is some(after)
        and if _rest.has(id) { after == before } else { is_left_alone(before, after) }
    }

    spec was = orchard
    if orchard.buyer.id == buyer.id { orchard.sell_to(buyer) }
    prove is_left_alone(was, orchard)
  }
}

pub fn Board.remove_buyer(edit self, id: BuyerId) {
  claim fails == any _, orchard in old @orchards { orchard.buyer.id == id }
  claim if succeeds { not @buyers.has(id) }
  claim every other: BuyerId {
    other == id or @buyers.get(other) == (old @buyers).get(other)
  }

  if @orchards.any((_, orchard) => orchard.buyer.id == id) { fail Refusal.buyer_in_use }
  @buyers.retain((other, _) => other != id)
}

pub fn Board.set_capacity(edit self, capacity: Capacity?) {
  claim @capacity == capacity and identical(@orchards, old @orchards)

  @capacity = capacity
}

// The board without its misdated orchards. They're only set aside, and not lost, since it may be
// this device's clock that's wrong.
pub fn Board.as_of(self, today: Day) -> Board {
  claim identical(result.buyers, @buyers) and result.capacity == @capacity
  claim every id, orchard in result.orchards {
    has_sound_days(orchard, today) and @orchards.get(id) == orchard
  }

  claim every id, orchard in @orchards { result.orchards.has(id) == has_sound_days(orchard, today) }

  var orchards = copy @orchards
  orchards.retain((_, orchard) => not orchard.is_misdated(today))
  Board { ..self, orchards }
}

// The names of the orchards that a change has sent back from being cleared.
pub fn withdrawn_clearances(before: Board, after: Board) -> List<Text> {
  // The officer hears of every one, and of no other.
  claim every id, now in after.orchards {
    if before.is_cleared(id) and not now.is_cleared() { result.has(now.details.name) }
  }

  claim every name in result {
    any id, now in after.orchards {
      now.details.name == name and before.is_cleared(id) and not now.is_cleared()
    }
  }

  after.orchards.values()
    .filter(now => not now.is_cleared() and before.is_cleared(now.id))
    .map(now => now.details.name)
}

// The harm that the board is there to prevent: sending pickers to fruit that its buyer would
// refuse.
pub proof fn cleared_fruit_is_mature(board: Board, id: OrchardId) {
  claim if board.orchards.get(id) is some(orchard) and orchard.stage() == :cleared {
    board.buyers.get(orchard.buyer.id) is some(buyer)
      and orchard.samples.last() is some(latest)
      and is_mature(latest, buyer.limits)
  }
}

// Nor are they sent on the strength of fruit that can't have been weighed yet.
pub proof fn cleared_fruit_was_weighed(saved: Board, id: OrchardId, today: Day) {
  claim if saved.as_of(today).orchards.get(id) is some(orchard)
      and orchard.cleared_on is some(day) {
    day <= today
      and any sample in orchard.samples { sample.day <= day }
      and every sample in orchard.samples { sample.day <= (orchard.picked_on else today) <= today }
  }
}

// Whatever is struck out, the same changes are allowed, and each leaves the same clearance.
pub proof fn struck_out_changes_no_clearance(
  one: Orchard,
  other: Orchard,
  change: Change,
  buyers: Map<BuyerId, Buyer>,
  after: Orchard,
  other_after: Orchard,
  today: Day,
) {
  require differ_only_in_struck_out(one, other)
  claim one.stage() == other.stage() and one.is_misdated(today) == other.is_misdated(today)
  claim is_allowed(change, one, buyers, today) == is_allowed(change, other, buyers, today)
  claim if after.samples == other_after.samples
      and after.buyer == other_after.buyer
      and clearance_follows(change, one, after, today)
      and clearance_follows(change, other, other_after, today) {
    after.cleared_on == other_after.cleared_on
  }
}
