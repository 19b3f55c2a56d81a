// An orchard's way from growing to picked. Nothing here knows about forecasts, so none can clear
// it.
import json { Json }
import time { Date }

import ./buyer { Buyer }
import ./fruit { Fruit }
import ./load { Cargo, Load, LoadId, tonnes_loaded }
import ./refusal { Refusal }
import ./sample { Day, Sample, is_mature }
import ./season { insert_in_order, is_in_order, is_latest_by, latest_by, up_to, without }
import ./struck { Reason, StruckSample, strike_out }

pub type OrchardId = distinct Text

pub type Tonnes = Decimal(1)
pub const max_tonnes = 100_000
pub type Crop = Tonnes where 0 < it <= max_tonnes, "The crop must be from 0.1 to 100,000 tonnes."

pub data Details { name: Text, grower: Text, place: Text, variety: Text, crop: Crop }

pub table Stage | label: Str {
  growing       | "Growing"
  sampled       | "Sampled"
  cleared       | "Cleared"
  picked        | "Picked"
}

// Other files can't write these fields, and every function here has to keep the claims true.
pub type Orchard {
  pub readonly key id: OrchardId,
  pub readonly details: Details,
  // A picked orchard keeps the limits that it was picked under, so each has its own copy.
  pub readonly buyer: Buyer,
  pub readonly samples: List<Sample> = [],
  // In the order that they were struck out. No rule goes by them.
  pub readonly struck_out: List<StruckSample> = [],
  // The day that the officer chose for the next sample, in place of the board's suggestion.
  pub readonly booked_for: Day? = none,
  pub readonly cleared_on: Day? = none,
  pub readonly picked_on: Day? = none,
  // In the order that they were recorded. They outlast the clearance that they were picked under.
  pub readonly loads: List<Load> = [],
  // The officer's mark for an orchard that can't wait its turn. Only the plan's order goes by it.
  pub readonly is_pick_first: Bool = false,
}
  // The samples are in order, and no two are from the same day.
  claim is_in_order(@samples)
  // A clearance rests on the latest sample alone, and isn't dated before them all.
  claim if @cleared_on is some(day) {
    @samples.last() is some(latest)
      and is_mature(latest, @buyer.limits)
      and @samples.any(sample => sample.day <= day)
  }
  claim if @picked_on is not none { @cleared_on is not none and not @is_pick_first }
  // Nothing clears an orchard as a side effect.
  claim every method except [clear] {
    if @is_cleared() { old @is_cleared() }
  }
  // A clearance keeps the day that the officer gave it, for as long as it lasts.
  claim every method {
    if old @is_cleared() and @is_cleared() { @cleared_on == old @cleared_on }
  }
  // Nor is a clearance lost by accident. It stays for as long as the sample that it rests on is the
  // latest and passes, however old that gets, and there's a sample from its own day or earlier.
  claim every method except [withdraw_clearance, remove_misdated] {
    if old @cleared_on is some(day)
        and is_ready(self)
        and @samples.last() == (old @samples).last()
        and @samples.any(sample => sample.day <= day) {
      @is_cleared()
    }
  }
  // A change that isn't about samples leaves them alone.
  claim every method except [save_sample, remove_sample, set_samples, remove_misdated] {
    @samples == old @samples and @struck_out == old @struck_out
  }
  claim every method { loses_no_sample(old self, self) }
  // No change to samples, buyers or clearances alters or loses a load.
  claim every method except [record_load, remove_load, remove_misdated] { @loads == old @loads }
  // Nor does it put a mark on or take one off.
  claim every method except [set_pick_first, pick] { @is_pick_first == old @is_pick_first }
  // A picked orchard is a record of what was picked, and under which limits.
  claim every method except [unpick, remove_misdated] {
    if old @is_picked() { is_same_record(old self, self) }
  }

// It goes by the latest sample, and never by a forecast.
pub spec fn is_ready(orchard: Orchard) -> Bool {
  orchard.samples.last() is some(latest) and is_mature(latest, orchard.buyer.limits)
}

// The same, by what had been sampled on that day.
pub spec fn was_ready(orchard: Orchard, day: Day) -> Bool {
  any sample in orchard.samples {
    is_latest_by(sample, orchard.samples, day) and is_mature(sample, orchard.buyer.limits)
  }
}

// Each sample is still there or has just been struck out, and no earlier record has changed.
pub spec fn loses_no_sample(before: Orchard, after: Orchard) -> Bool {
  earlier = before.struck_out.size
  earlier <= after.struck_out.size
    and after.struck_out[..earlier] == before.struck_out
    and every sample in before.samples {
      after.samples.has(sample)
        or after.struck_out[earlier..].any(struck => struck.sample == sample)
    }
}

pub spec fn differ_only_in_struck_out(one: Orchard, other: Orchard) -> Bool {
  one.id == other.id
    and one.details == other.details
    and one.buyer == other.buyer
    and one.samples == other.samples
    and one.booked_for == other.booked_for
    and one.cleared_on == other.cleared_on
    and one.picked_on == other.picked_on
    and one.loads == other.loads
    and one.is_pick_first == other.is_pick_first
}

pub spec fn differ_only_in_mark(one: Orchard, other: Orchard) -> Bool {
  one.id == other.id
    and one.details == other.details
    and one.booked_for == other.booked_for
    and is_same_record(one, other)
}

// Only the details, the booking and the mark may differ.
pub spec fn is_same_record(before: Orchard, after: Orchard) -> Bool {
  after.samples == before.samples
    and after.struck_out == before.struck_out
    and after.buyer == before.buyer
    and after.cleared_on == before.cleared_on
    and after.picked_on == before.picked_on
    and after.loads == before.loads
}

pub fn Orchard.new(id: OrchardId, details: Details, buyer: Buyer) -> Orchard {
  Orchard { id, details, buyer }
}

// A picked orchard still has its clearance.
pub fn Orchard.is_cleared(self) -> Bool { @cleared_on is not none }

pub fn Orchard.is_picked(self) -> Bool { @picked_on is not none }

pub fn Orchard.stage(self) -> Stage {
  claim (result == :growing) == @samples.is_empty()
  claim (result == :picked) == @is_picked()
  claim (result is :cleared | :picked) == @is_cleared()

  // Immature fruit is never shown as cleared or picked.
  claim if result is :cleared | :picked {
    @samples.last() is some(latest) and is_mature(latest, @buyer.limits)
  }

  if @is_picked() { return :picked }
  if @is_cleared() { return :cleared }
  if @samples.is_empty() { :growing } else { :sampled }
}

// Whether it has a pass that still counts, so that it's cleared or could be.
pub fn Orchard.has_passed(self, today: Date) -> Bool {
  claim result == (is_ready(self) and not @is_stale(today))

  @samples.last() is some(latest) and latest.passes(@buyer.limits) and not @is_stale(today)
}

// Whether it's waiting to be cleared, and its latest sample is too old for that.
pub fn Orchard.is_stale(self, today: Date) -> Bool {
  claim result
    == (@cleared_on is none
      and @samples.last() is some(latest)
      and today.day_number() - latest.day.day_number() > 56)

  not @is_cleared() and @samples.last()?.is_too_old(today) == true
}

pub fn Orchard.describe(edit self, details: Details) { @details = details }

pub fn Orchard.book(edit self, day: Day?) { @booked_for = day }

pub fn Orchard.set_pick_first(edit self, is_pick_first: Bool) {
  if is_pick_first and @is_picked() { fail Refusal.nothing_to_pick }
  @is_pick_first = is_pick_first
}

// Adds a sample, or corrects the one from the day that it `replaces`.
pub fn Orchard.save_sample(edit self, sample: Sample, replaces: Day?, today: Day) {
  spec kept = (old @samples).filter(other => other.day != replaces)
  claim succeeds
    == (not old @is_picked() and sample.day <= today and kept.all(other => other.day != sample.day))

  // The fruit is kept just as it was entered, and none joins another day's.
  claim if fails { identical(self, old self) } else { is_permutation(@samples, kept + [sample]) }
  claim if succeeds { @cleared_on == clearance_after(old self, @samples, today) }
  claim if has_sound_days(old self, today) { has_sound_days(self, today) }
  claim if succeeds {
    corrected = (old @samples).filter(other => other.day == replaces and other != sample)
    @struck_out == old @struck_out + strike_out(corrected, :corrected, today)
  }

  if @is_picked() { fail Refusal.already_picked }
  if sample.day > today { fail Refusal.future_day }
  var samples = without(@samples, replaces)
  if samples.any(other => other.day == sample.day) { fail Refusal.day_taken }

  // A booking is for the next visit, so it outlasts a correction or an entry from further back.
  if replaces is none and samples.all(other => other.day < sample.day) { @booked_for = none }
  insert_in_order(edit samples, sample)
  prove every other in @samples {
    samples.has(other) == (other.day != replaces or other == sample)
  }

  prove @samples.filter(other => not samples.has(other))
    == @samples.filter(other => other.day == replaces and other != sample)
  @set_samples(samples, :corrected, today)
}

pub fn Orchard.remove_sample(edit self, day: Day, today: Day) {
  claim fails == old @is_picked()
  claim if succeeds { @cleared_on == clearance_after(old self, @samples, today) }
  claim if has_sound_days(old self, today) { has_sound_days(self, today) }
  claim if succeeds {
    @samples == (old @samples).filter(sample => sample.day != day)
  }

  claim if succeeds {
    removed = (old @samples).filter(sample => sample.day == day)
    @struck_out == old @struck_out + strike_out(removed, :removed, today)
  }

  if @is_picked() { fail Refusal.already_picked }
  @set_samples(without(@samples, day), :removed, today)
}

// Every change to the samples comes through here, and strikes out whichever it leaves behind.
fn Orchard.set_samples(edit self, take samples: List<Sample>, reason: Reason, today: Day) {
  proved require is_in_order(samples) and not @is_picked()
  claim @samples == samples and @cleared_on == clearance_after(old self, samples, today)
  claim @struck_out
    == old @struck_out
      + strike_out((old @samples).filter(sample => not samples.has(sample)), reason, today)

  @struck_out += strike_out(@samples.filter(sample => not samples.has(sample)), reason, today)

  // A clearance moves to another sample only if that one could clear the orchard today.
  if samples.last() is some(latest) and latest != @samples.last() and latest.is_too_old(today) {
    @cleared_on = none
  }

  @cleared_on = upheld(@cleared_on, samples, @buyer)
  @samples = samples
}

spec fn clearance_after(before: Orchard, samples: [Sample], today: Day) -> Day? {
  latest = try samples.last()
  if latest != before.samples.last() and latest.is_too_old(today) { return none }
  day = try before.cleared_on
  if not is_mature(latest, before.buyer.limits) { return none }
  if samples.any(sample => sample.day <= day) { day } else { none }
}

// Holds the orchard to another buyer's limits, or to its own buyer's new ones.
pub fn Orchard.sell_to(edit self, buyer: Buyer) {
  claim if old @is_picked() { identical(self, old self) } else { @buyer == buyer }
  claim @is_cleared()
    == (old @is_cleared() and @samples.last() is some(latest) and is_mature(latest, @buyer.limits))

  if @is_picked() { return }
  @buyer = buyer
  @cleared_on = upheld(@cleared_on, @samples, @buyer)
}

// A clearance lasts only while the latest sample passes, and one from its day or earlier is left.
fn upheld(cleared_on: Day?, samples: [Sample], buyer: Buyer) -> Day? {
  day = try cleared_on
  latest = try samples.last()
  if latest.passes(buyer.limits) and samples.any(sample => sample.day <= day) { day } else { none }
}

pub fn Orchard.clear(edit self, today: Day) {
  // Mature fruit is never kept waiting, either.
  claim succeeds
    == (not old @is_picked()
      and (old @samples).last() is some(latest)
      and is_mature(latest, old @buyer.limits)
      and latest.day <= today
      and not old @is_stale(today))
  claim if fails { identical(self, old self) } else { @stage() == :cleared }

  if @is_picked() { fail Refusal.already_picked }
  latest = @samples.last() else fail Refusal.no_sample
  if @is_stale(today) { fail Refusal.too_old }
  if not latest.passes(@buyer.limits) { fail Refusal.not_passed }
  if latest.day > today { fail Refusal.future_day }
  if not @is_cleared() { @cleared_on = today }
}

// An unusual fruit in the sample that a change has made a clearance rest on.
pub fn doubtful_fruit(before: Orchard, after: Orchard) -> Fruit? {
  // There's none if nobody may pick, if they could already on this sample, or if its fruit is
  // usual.
  claim (result is none)
    == (not after.is_cleared()
      or (before.is_cleared() and before.samples.last() == after.samples.last())
      or (after.samples.last() is some(latest)
        and every fruit in latest.fruits { 10 <= fruit.dry_matter() <= 40 }))
  claim if result is some(fruit) {
    fruit.is_unusual() and after.samples.last() is some(latest) and latest.fruits.has(fruit)
  }

  if not after.is_cleared() { return none }
  if before.is_cleared() and before.samples.last() == after.samples.last() { return none }
  (try after.samples.last()).fruits.first_where(fruit => fruit.is_unusual())
}

pub fn Orchard.withdraw_clearance(edit self) {
  if @is_picked() { fail Refusal.already_picked }
  @cleared_on = none
}

pub fn Orchard.pick(edit self, today: Day) {
  claim succeeds
    == (old @stage() == :cleared
      and old @cleared_on is some(day)
      and day <= today
      and @samples.all(sample => sample.day <= today))

  if @is_picked() { fail Refusal.already_picked }
  cleared_on = @cleared_on else fail Refusal.not_cleared
  if today < cleared_on or @samples.any(sample => sample.day > today) { fail Refusal.picked_early }
  @picked_on = today
  @is_pick_first = false
}

// Takes back a picking that was marked by mistake. The buyer's limits may have changed since.
pub fn Orchard.unpick(edit self, buyer: Buyer) {
  @picked_on = none
  @sell_to(buyer)
}

pub fn Orchard.record_load(edit self, id: LoadId, day: Day, tonnes: Cargo, today: Day) {
  claim succeeds
    == (old @stage() == :cleared
      and old @cleared_on is some(first)
      and first <= day <= today
      and was_ready(old self, day))
  claim if succeeds {
    @loads.last() is some(load)
      and load.average >= @buyer.limits.average
      and load.weakest >= @buyer.limits.weakest
  }

  if @is_picked() { fail Refusal.loads_closed }
  cleared_on = @cleared_on else fail Refusal.not_cleared
  if day < cleared_on { fail Refusal.loaded_early }
  if day > today { fail Refusal.future_load }
  sample = latest_by(@samples, day) else panic("a clearance has a sample from its day or earlier")
  if not sample.passes(@buyer.limits) { fail Refusal.not_passed_then }
  @loads.push(Load {
    id,
    day,
    tonnes,
    buyer: @buyer,
    sampled_on: sample.day,
    average: sample.average(),
    weakest: sample.weakest(),
  })
}

pub fn Orchard.remove_load(edit self, id: LoadId) {
  if @is_picked() { fail Refusal.loads_closed }
  @loads.retain(load => load.id != id)
}

// What's still on the trees. The crop is only an estimate, so the loads may come to more.
pub fn Orchard.tonnes_left(self) -> Tonnes {
  spec loaded = @loads.sum(load => load.tonnes.units)
  claim result.units == if @is_picked() { 0 } else { max(0, @details.crop.units - loaded) }

  if @is_picked() { return 0 }
  max(@details.crop - tonnes_loaded(@loads), 0)
}

// Whether it has a day that can't be right. That comes of a wrong clock, then or now, or of a file
// that was edited by hand.
pub fn Orchard.is_misdated(self, today: Day) -> Bool {
  claim result == not has_sound_days(self, today)

  @samples.any(sample => sample.day > today)
    or (@cleared_on is some(day) and day > today)
    or @is_picking_misdated(today)
    or @loads.any(load => load.day > today)
}

fn Orchard.is_picking_misdated(self, today: Day) -> Bool {
  day = @picked_on else return false
  not (@cleared_on is some(cleared) and cleared <= day <= today)
    or @samples.any(sample => sample.day > day)
}

// A load has no place in the order, since it outlasts its clearance.
pub spec fn has_sound_days(orchard: Orchard, today: Day) -> Bool {
  has_sound_stages(orchard, today) and every load in orchard.loads { load.day <= today }
}

// Its samples and its clearance came before any picking, and none of that is after today.
pub spec fn has_sound_stages(orchard: Orchard, today: Day) -> Bool {
  last_day = orchard.picked_on else today
  last_day <= today
    and (orchard.cleared_on else last_day) <= last_day
    and every sample in orchard.samples { sample.day <= last_day }
}

// Takes back each entry whose day can't be right. As with `unpick`, the limits may have changed.
pub fn Orchard.remove_misdated(edit self, buyer: Buyer, today: Day) {
  claim has_sound_days(self, today)
  claim if has_sound_days(old self, today) { identical(self, old self) }
  claim @samples == (old @samples).filter(sample => sample.day <= today)
  claim @loads == (old @loads).filter(load => load.day <= today)
  claim @struck_out
    == old @struck_out
      + strike_out((old @samples).filter(sample => sample.day > today), :removed, today)

  @loads.retain(load => load.day <= today)
  if @is_picking_misdated(today) { @unpick(buyer) }
  if @cleared_on is some(day) and day > today { @cleared_on = none }
  if @samples.any(sample => sample.day > today) {
    kept = up_to(@samples, today)
    prove every sample in @samples { kept.has(sample) == (sample.day <= today) }
    @set_samples(kept, :removed, today)
  }
}

pub data SavedOrchard {
  id: OrchardId,
  details: Details,
  buyer: Buyer,
  samples: List<Sample>,
  struck_out: List<StruckSample> = [],
  booked_for: Day?,
  cleared_on: Day?,
  picked_on: Day?,
  loads: List<Load> = [],
  is_pick_first: Bool = false,
}

SavedOrchard is Json

// What's saved may have been edited by hand, so its clearance is checked again as it's read.
pub Orchard is StandIn {
  fn stand_in(self) -> SavedOrchard {
    Orchard {
      id,
      details,
      buyer,
      samples,
      struck_out,
      booked_for,
      cleared_on,
      picked_on,
      loads,
      is_pick_first,
    } = self

    SavedOrchard {
      id,
      details,
      buyer,
      samples,
      struck_out,
      booked_for,
      cleared_on,
      picked_on,
      loads,
      is_pick_first,
    }
  }

  fn from_stand_in(take saved: SavedOrchard) -> Orchard? {
    claim if result is some(orchard) { orchard.stand_in() == saved }
    claim if is_in_order(saved.samples) and is_supported(saved) { result is not none }

    SavedOrchard {
      id,
      details,
      buyer,
      samples,
      struck_out,
      booked_for,
      cleared_on,
      picked_on,
      loads,
      is_pick_first,
    } = saved

    for later in 1..samples.size {
      if samples[later - 1].day >= samples[later].day { return none }
    }

    if upheld(cleared_on, samples, buyer) != cleared_on { return none }
    if picked_on is not none and (cleared_on is none or is_pick_first) { return none }
    Orchard {
      id,
      details,
      buyer,
      samples,
      struck_out,
      booked_for,
      cleared_on,
      picked_on,
      loads,
      is_pick_first,
    }
  }
}

spec fn is_supported(saved: SavedOrchard) -> Bool {
  if saved.is_pick_first and saved.picked_on is not none { return false }
  day = saved.cleared_on else return saved.picked_on is none
  saved.samples.last() is some(latest)
    and is_mature(latest, saved.buyer.limits)
    and saved.samples.any(sample => sample.day <= day)
}

// Those checks never cost anyone an orchard that the board itself saved.
pub proof fn reads_back(orchard: Orchard) {
  claim Orchard.from_stand_in(orchard.stand_in()) == orchard
}
