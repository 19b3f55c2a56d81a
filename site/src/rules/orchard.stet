// An orchard's way from growing to picked. Nothing here knows about forecasts, so none can clear
// it.
part orchard/samples, orchard/loads, orchard/set_aside, orchard/saved_form

import json { Json }
import time { Date }

import ./buyer { Buyer }
import ./fruit { Fruit }
import ./load { Load, LoadId, tonnes_loaded }
import ./refusal { Refusal }
import ./sample { Day, Sample, is_mature }
import ./season { insert_in_order, is_in_order, is_latest_by, latest_by, up_to, without }
import ./struck { Reason, StruckSample, strike_out }
import ./tonnes { Tonnage, Tonnes }

pub type OrchardId = distinct Text

pub data Details { name: Text, grower: Text, place: Text, variety: Text, crop: Tonnage }

pub table Stage | label: Str {
  growing       | "Growing"
  sampled       | "Sampled"
  cleared       | "Cleared"
  picked        | "Picked"
}

// Only this file and its parts can write these fields, and every function in them has to keep the
// claims true.
pub type Orchard {
  pub readonly key id: OrchardId,
  pub readonly details: Details,
  // A picked orchard keeps the limits that it was picked under, so each has its own copy.
  pub readonly buyer: Buyer,
  pub readonly samples: List<Sample> = [],
  // In the order that they were struck out. No rule goes by them.
  pub readonly struck_out: List<StruckSample> = [],
  // The day that the officer chose for the next sample, in place of the board's suggestion.
  pub readonly booked_for: Day? = none,
  pub readonly cleared_on: Day? = none,
  pub readonly picked_on: Day? = none,
  // In the order that they were recorded. They outlast the clearance that they were picked under.
  pub readonly loads: List<Load> = [],
  // The officer's mark for an orchard that can't wait its turn. Only the plan's order goes by it.
  pub readonly is_pick_first: Bool = false,
}
  // The samples are in order, and no two are from the same day.
  claim is_in_order(@samples)
  // A clearance rests on the latest sample alone, and isn't dated before them all.
  claim if @cleared_on is some(day) {
    @samples.last() is some(latest)
      and is_mature(latest, @buyer.limits)
      and @samples.any(sample => sample.day <= day)
  }
  claim if @picked_on is not none { @cleared_on is not none and not @is_pick_first }
  // Nothing clears an orchard as a side effect.
  claim every method except [clear] {
    if @is_cleared() { old @is_cleared() }
  }
  // A clearance keeps the day that the officer gave it, for as long as it lasts.
  claim every method {
    if old @is_cleared() and @is_cleared() { @cleared_on == old @cleared_on }
  }
  // Nor is a clearance lost by accident. It stays for as long as the sample that it rests on is the
  // latest and passes, however old that gets, and there's a sample from its own day or earlier.
  claim every method except [withdraw_clearance, remove_wrong_entries] {
    if old @cleared_on is some(day)
        and is_ready(self)
        and @samples.last() == (old @samples).last()
        and @samples.any(sample => sample.day <= day) {
      @is_cleared()
    }
  }
  // A change that isn't about samples leaves them alone.
  claim every method except [save_sample, remove_sample, set_samples, remove_wrong_entries] {
    @samples == old @samples and @struck_out == old @struck_out
  }
  claim every method { loses_no_sample(old self, self) }
  // No change to samples, buyers or clearances alters or loses a load.
  claim every method except [record_load, remove_load, remove_wrong_entries] {
    @loads == old @loads
  }
  // Nor does it put a mark on or take one off.
  claim every method except [set_pick_first, pick] { @is_pick_first == old @is_pick_first }
  // A picked orchard goes on showing what was picked, and under which limits.
  claim every method except [unpick, remove_wrong_entries] {
    if old @is_picked() { has_same_history(old self, self) }
  }

// It goes by the latest sample, and never by a forecast.
pub spec fn is_ready(orchard: Orchard) -> Bool {
  orchard.samples.last() is some(latest) and is_mature(latest, orchard.buyer.limits)
}

// Each of these four names just the fields that may differ, so a new field is compared in them all.
pub spec fn differ_only_in_struck_out(one: Orchard, other: Orchard) -> Bool {
  other == Orchard { ..one, struck_out: other.struck_out }
}

pub spec fn differ_only_in_mark(one: Orchard, other: Orchard) -> Bool {
  other == Orchard { ..one, is_pick_first: other.is_pick_first }
}

pub spec fn differ_only_in_buyer_and_clearance(one: Orchard, other: Orchard) -> Bool {
  other == Orchard { ..one, buyer: other.buyer, cleared_on: other.cleared_on }
}

pub spec fn has_same_history(one: Orchard, other: Orchard) -> Bool {
  other == Orchard {
    ..one,
    details: other.details,
    booked_for: other.booked_for,
    is_pick_first: other.is_pick_first,
  }
}

pub fn Orchard.new(id: OrchardId, details: Details, buyer: Buyer) -> Orchard {
  Orchard { id, details, buyer }
}

// A picked orchard still has its clearance.
pub fn Orchard.is_cleared(self) -> Bool { @cleared_on is not none }

pub fn Orchard.is_picked(self) -> Bool { @picked_on is not none }

pub fn Orchard.stage(self) -> Stage {
  claim (result == :growing) == @samples.is_empty()
  claim (result == :picked) == @is_picked()
  claim (result is :cleared | :picked) == @is_cleared()

  // Immature fruit is never shown as cleared or picked.
  claim if result is :cleared | :picked {
    @samples.last() is some(latest) and is_mature(latest, @buyer.limits)
  }

  if @is_picked() { return :picked }
  if @is_cleared() { return :cleared }
  if @samples.is_empty() { :growing } else { :sampled }
}

// Whether it has a pass that still counts, so that it's cleared or could be.
pub fn Orchard.has_passed(self, today: Date) -> Bool {
  claim result == (is_ready(self) and not @is_too_old_to_clear(today))

  @samples.last() is some(latest)
    and latest.passes(@buyer.limits)
    and not @is_too_old_to_clear(today)
}

// Whether it's waiting to be cleared, and its latest sample is too old for that.
pub fn Orchard.is_too_old_to_clear(self, today: Date) -> Bool {
  claim result
    == (@cleared_on is none
      and @samples.last() is some(latest)
      and today.day_number() - latest.day.day_number() > 56)

  not @is_cleared() and @samples.last()?.is_too_old(today) == true
}

pub fn Orchard.describe(edit self, details: Details) { @details = details }

pub fn Orchard.book(edit self, day: Day?) { @booked_for = day }

pub fn Orchard.set_pick_first(edit self, is_pick_first: Bool) {
  if is_pick_first and @is_picked() { fail Refusal.nothing_to_pick }
  @is_pick_first = is_pick_first
}

// Holds the orchard to another buyer's limits, or to its own buyer's new ones.
pub fn Orchard.sell_to(edit self, buyer: Buyer) {
  claim if old @is_picked() { identical(self, old self) } else { @buyer == buyer }
  claim @is_cleared()
    == (old @is_cleared() and @samples.last() is some(latest) and is_mature(latest, @buyer.limits))

  if @is_picked() { return }
  @buyer = buyer
  @cleared_on = upheld(@cleared_on, @samples, @buyer)
}

// A clearance lasts only while the latest sample passes, and one from its day or earlier is left.
fn upheld(cleared_on: Day?, samples: [Sample], buyer: Buyer) -> Day? {
  day = try cleared_on
  latest = try samples.last()
  if latest.passes(buyer.limits) and samples.any(sample => sample.day <= day) { day } else { none }
}

pub fn Orchard.clear(edit self, today: Day) {
  // Mature fruit is never kept waiting, either.
  claim succeeds
    == (not old @is_picked()
      and (old @samples).last() is some(latest)
      and is_mature(latest, old @buyer.limits)
      and latest.day <= today
      and not old @is_too_old_to_clear(today))
  claim if fails { identical(self, old self) } else { @stage() == :cleared }

  if @is_picked() { fail Refusal.already_picked }
  latest = @samples.last() else fail Refusal.no_sample
  if @is_too_old_to_clear(today) { fail Refusal.too_old }
  if not latest.passes(@buyer.limits) { fail Refusal.not_passed }
  if latest.day > today { fail Refusal.future_day }
  if not @is_cleared() { @cleared_on = today }
}

// An unusual fruit in the sample that a change has made a clearance rest on.
pub fn doubtful_fruit(before: Orchard, after: Orchard) -> Fruit? {
  // There's none if nobody may pick, if they could already on this sample, or if its fruit is
  // usual.
  claim (result is none)
    == (not after.is_cleared()
      or (before.is_cleared() and before.samples.last() == after.samples.last())
      or (after.samples.last() is some(latest)
        and every fruit in latest.fruits { 10 <= fruit.dry_matter() <= 40 }))
  claim if result is some(fruit) {
    fruit.is_unusual() and after.samples.last() is some(latest) and latest.fruits.has(fruit)
  }

  if not after.is_cleared() { return none }
  if before.is_cleared() and before.samples.last() == after.samples.last() { return none }
  (try after.samples.last()).fruits.first_where(fruit => fruit.is_unusual())
}

pub fn Orchard.withdraw_clearance(edit self) {
  if @is_picked() { fail Refusal.already_picked }
  @cleared_on = none
}

pub fn Orchard.pick(edit self, today: Day) {
  claim succeeds
    == (old @stage() == :cleared
      and old @cleared_on is some(day)
      and day <= today
      and @samples.all(sample => sample.day <= today))

  if @is_picked() { fail Refusal.already_picked }
  cleared_on = @cleared_on else fail Refusal.not_cleared
  if today < cleared_on or @samples.any(sample => sample.day > today) { fail Refusal.picked_early }
  @picked_on = today
  @is_pick_first = false
}

// Takes back a picking that was marked by mistake. The buyer's limits may have changed since.
pub fn Orchard.unpick(edit self, buyer: Buyer) {
  @picked_on = none
  @sell_to(buyer)
}
