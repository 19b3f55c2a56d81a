// The words of `Board.apply`'s claims: when a change is allowed, what it does, and what it must
// never do. They're written apart from the code, so that one slip can't change both.
import ./buyer { Buyer, BuyerId }
import ./change { Change, Description }
import ./load { Load }
import ./orchard {
  Orchard, differ_only_in_mark, differ_only_in_struck_out, has_same_history, has_sound_days,
  has_sound_stages, is_ready, loses_no_sample, was_ready,
}
import ./sample { Day, Sample, is_mature }
import ./season { is_latest_by }
import ./struck { StruckSample }

// A change is refused for these reasons, and no others.
pub spec fn is_allowed(
  change: Change,
  orchard: Orchard,
  buyers: Map<BuyerId, Buyer>,
  today: Day,
) -> Bool {
  match change {
    :describe(description, replaces) => buyers.has(description.buyer_id)
      and replaces.details == orchard.details
      and replaces.buyer_id == orchard.buyer.id
    :book(_) | :set_pick_first(false) | :unpick | :remove_wrong_entries => true
    _ if orchard.is_picked() => false
    :save_sample(_, some(seen)) if not orchard.samples.has(seen) => false
    :save_sample(sample, replaces) => sample.day <= today
      and orchard.samples.all(other => other.day != sample.day or other.day == replaces?.day)
    :remove_sample(_) | :withdraw_clearance | :remove_load(_) | :set_pick_first(_) => true
    :record_load(_, day, _) =>
      orchard.cleared_on is some(first) and first <= day <= today and was_ready(orchard, day)
    :clear => is_ready(orchard)
      and not orchard.is_too_old_to_clear(today)
      and orchard.samples.all(sample => sample.day <= today)
    :pick => orchard.cleared_on is some(day)
      and day <= today
      and orchard.samples.all(sample => sample.day <= today)
  }
}

// What an accepted change makes of each part of the orchard.
pub spec fn follows(change: Change, before: Orchard, after: Orchard, today: Day) -> Bool {
  samples_follow(change, before, after, today)
    and struck_out_follows(change, before, after, today)
    and clearance_follows(change, before, after, today)
    and booking_follows(change, before, after)
    and details_follow(change, before, after)
    and picking_follows(change, before, after, today)
    and loads_follow(change, before, after, today)
    and mark_follows(change, before, after)
}

// A change does what it says to the samples, and most say nothing about them.
spec fn samples_follow(change: Change, before: Orchard, after: Orchard, today: Day) -> Bool {
  match change {
    :save_sample(sample, replaces) => is_permutation(
      after.samples,
      before.samples.filter(kept => kept.day != replaces?.day) + [sample],
    )
    :remove_sample(day) => after.samples == before.samples.filter(kept => kept.day != day)
    :remove_wrong_entries => after.samples == before.samples.filter(kept => kept.day <= today)
    else => after.samples == before.samples
  }
}

// Just the samples that a change takes away are struck out, as they were, with how and when.
spec fn struck_out_follows(change: Change, before: Orchard, after: Orchard, today: Day) -> Bool {
  added = match change {
    :save_sample(sample, some(seen)) if sample != seen => [
      StruckSample { sample: seen, reason: :corrected, struck_on: today },
    ]
    :remove_sample(day) => as_removed(before.samples.filter(sample => sample.day == day), today)
    :remove_wrong_entries => as_removed(before.samples.filter(sample => sample.day > today), today)
    else => []
  }

  after.struck_out == before.struck_out + added
}

spec fn as_removed(samples: [Sample], today: Day) -> [StruckSample] {
  samples.map(sample => StruckSample { sample, reason: :removed, struck_on: today })
}

// Unless the officer says otherwise, a clearance stays just when the latest sample still passes,
// and is either the same one or not too old, and a sample from its day or earlier is left.
spec fn clearance_follows(change: Change, before: Orchard, after: Orchard, today: Day) -> Bool {
  match (change, before.cleared_on) {
    (:withdraw_clearance, _) => not after.is_cleared()
    (:remove_wrong_entries, some(day)) if day > today => not after.is_cleared()
    // A picking is taken back before any sample goes, so that sample has to meet today's limits.
    (:remove_wrong_entries, _)
      if before.samples.last() is some(latest) and not is_mature(latest, after.buyer.limits) =>
        not after.is_cleared()
    (:clear, none) => after.cleared_on == today
    (_, none) => not after.is_cleared()
    (_, some(day)) => if is_ready(after)
        and after.samples.last() is some(latest)
        and (latest == before.samples.last() or not latest.is_too_old(today))
        and after.samples.any(sample => sample.day <= day) {
      after.cleared_on == day
    } else {
      not after.is_cleared()
    }
  }
}

// A booking is used up only by a new sample that's the latest.
spec fn booking_follows(change: Change, before: Orchard, after: Orchard) -> Bool {
  match change {
    :book(day) => after.booked_for == day
    :save_sample(sample, none) if before.samples.all(other => other.day < sample.day) =>
      after.booked_for is none
    else => after.booked_for == before.booked_for
  }
}

spec fn details_follow(change: Change, before: Orchard, after: Orchard) -> Bool {
  match change {
    :describe(Description { details, buyer_id }, _) =>
      after.details == details and (before.is_picked() or after.buyer.id == buyer_id)
    else => after.details == before.details and after.buyer.id == before.buyer.id
  }
}

spec fn picking_follows(change: Change, before: Orchard, after: Orchard, today: Day) -> Bool {
  match change {
    :pick => before.stage() == :cleared and after.picked_on == today
    :unpick => not after.is_picked()
    :remove_wrong_entries if not has_sound_stages(before, today) => not after.is_picked()
    // A load from after today goes, and the picking stays.
    :remove_wrong_entries if not has_sound_days(before, today) =>
      after.picked_on == before.picked_on and after.buyer == before.buyer
    else => if before.is_picked() { has_same_history(before, after) } else { not after.is_picked() }
  }
}

// A new load has the buyer, and the figures of the sample that was the latest on its day. Other
// changes leave every load alone.
spec fn loads_follow(change: Change, before: Orchard, after: Orchard, today: Day) -> Bool {
  match change {
    :record_load(id, day, tonnes) => any sample in before.samples {
      is_latest_by(sample, before.samples, day)
        and after.loads
          == before.loads + [
            Load {
              id,
              day,
              tonnes,
              buyer: before.buyer,
              sampled_on: sample.day,
              average: sample.average(),
              weakest: sample.weakest(),
            },
          ]
    }
    :remove_load(id) => after.loads == before.loads.filter(load => load.id != id)
    :remove_wrong_entries => after.loads == before.loads.filter(load => load.day <= today)
    else => after.loads == before.loads
  }
}

// Marking changes nothing else, and only the officer or a picking takes a mark off.
spec fn mark_follows(change: Change, before: Orchard, after: Orchard) -> Bool {
  match change {
    :set_pick_first(wanted) => after.is_pick_first == wanted and differ_only_in_mark(before, after)
    :pick => not after.is_pick_first
    else => after.is_pick_first == before.is_pick_first
  }
}

// The rest is worded from the side of those who'd be hurt, and not from the rules above.
pub spec fn does_no_harm(
  change: Change,
  before: Orchard,
  after: Orchard,
  buyers: Map<BuyerId, Buyer>,
  today: Day,
) -> Bool {
  loses_no_sample(before, after)
    and keeps_days_sound(change, before, after, today)
    and clears_only_when_asked(change, before, after)
    and clears_on_no_old_sample(before, after, today)
    and loads_only_cleared_fruit(before, after, buyers, today)
}

// No change dates anything after today, or out of order.
spec fn keeps_days_sound(change: Change, before: Orchard, after: Orchard, today: Day) -> Bool {
  if change is not :remove_wrong_entries and not has_sound_days(before, today) { return true }
  has_sound_days(after, today)
}

spec fn clears_only_when_asked(change: Change, before: Orchard, after: Orchard) -> Bool {
  change is :clear or before.is_cleared() or not after.is_cleared()
}

// Pickers are never newly sent on the strength of what may be another crop's fruit.
spec fn clears_on_no_old_sample(before: Orchard, after: Orchard, today: Day) -> Bool {
  if not after.is_cleared() { return true }
  if before.is_cleared() and after.samples.last() == before.samples.last() { return true }
  after.samples.last() is some(latest) and today.day_number() - latest.day.day_number() <= 56
}

// A buyer is never sent fruit that they'd refuse, or that nobody had cleared by that day.
spec fn loads_only_cleared_fruit(
  before: Orchard,
  after: Orchard,
  buyers: Map<BuyerId, Buyer>,
  today: Day,
) -> Bool {
  every load in after.loads {
    before.loads.has(load)
      or (before.stage() == :cleared
        and before.cleared_on is some(cleared_on)
        and cleared_on <= load.day <= today
        and load.sampled_on <= load.day
        and before.samples.any(
          sample => sample.day == load.sampled_on and is_mature(sample, load.buyer.limits)
        )
        and buyers.get(load.buyer.id) == load.buyer
        and load.average >= load.buyer.limits.average
        and load.weakest >= load.buyer.limits.weakest)
  }
}

// It isn't picked, and its latest sample passes and is from 0 to 56 days old.
pub spec fn could_be_cleared(orchard: Orchard, today: Day) -> Bool {
  not orchard.is_picked()
    and orchard.samples.last() is some(latest)
    and is_mature(latest, orchard.buyer.limits)
    and 0 <= today.day_number() - latest.day.day_number() <= 56
}

// Whatever is struck out, the same changes are allowed, and each leaves the same clearance.
pub proof fn struck_out_changes_no_clearance(
  one: Orchard,
  other: Orchard,
  change: Change,
  buyers: Map<BuyerId, Buyer>,
  after: Orchard,
  other_after: Orchard,
  today: Day,
) {
  require differ_only_in_struck_out(one, other)
  claim one.stage() == other.stage() and one.is_set_aside(today) == other.is_set_aside(today)
  claim is_allowed(change, one, buyers, today) == is_allowed(change, other, buyers, today)
  claim if after.samples == other_after.samples
      and after.buyer == other_after.buyer
      and clearance_follows(change, one, after, today)
      and clearance_follows(change, other, other_after, today) {
    after.cleared_on == other_after.cleared_on
  }
}
