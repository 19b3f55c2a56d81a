// Saving, correcting and removing an orchard's samples, and what that does to its clearance.
part of orchard

// Adds a sample, or corrects the one from the day that it `replaces`.
pub fn Orchard.save_sample(edit self, sample: Sample, replaces: Day?, today: Day) {
  spec kept = (old @samples).filter(other => other.day != replaces)
  claim succeeds
    == (not old @is_picked() and sample.day <= today and kept.all(other => other.day != sample.day))

  // The fruit is kept just as it was entered, and none joins another day's.
  claim if fails { identical(self, old self) } else { is_permutation(@samples, kept + [sample]) }
  claim if succeeds { @cleared_on == clearance_after(old self, @samples, today) }
  claim if has_sound_days(old self, today) { has_sound_days(self, today) }
  claim if succeeds {
    corrected = (old @samples).filter(other => other.day == replaces and other != sample)
    @struck_out == old @struck_out + strike_out(corrected, :corrected, today)
  }

  if @is_picked() { fail Refusal.already_picked }
  if sample.day > today { fail Refusal.future_day }
  var samples = without(@samples, replaces)
  if samples.any(other => other.day == sample.day) { fail Refusal.day_taken }

  // A booking is for the next visit, so it outlasts a correction or an entry from further back.
  if replaces is none and samples.all(other => other.day < sample.day) { @booked_for = none }
  insert_in_order(edit samples, sample)
  prove every other in @samples {
    samples.has(other) == (other.day != replaces or other == sample)
  }

  prove @samples.filter(other => not samples.has(other))
    == @samples.filter(other => other.day == replaces and other != sample)
  @set_samples(samples, :corrected, today)
}

pub fn Orchard.remove_sample(edit self, day: Day, today: Day) {
  claim fails == old @is_picked()
  claim if succeeds { @cleared_on == clearance_after(old self, @samples, today) }
  claim if has_sound_days(old self, today) { has_sound_days(self, today) }
  claim if succeeds {
    @samples == (old @samples).filter(sample => sample.day != day)
  }

  claim if succeeds {
    removed = (old @samples).filter(sample => sample.day == day)
    @struck_out == old @struck_out + strike_out(removed, :removed, today)
  }

  if @is_picked() { fail Refusal.already_picked }
  @set_samples(without(@samples, day), :removed, today)
}

// Every change to the samples comes through here, and strikes out whichever it leaves behind.
fn Orchard.set_samples(edit self, take samples: List<Sample>, reason: Reason, today: Day) {
  proved require is_in_order(samples) and not @is_picked()
  claim @samples == samples and @cleared_on == clearance_after(old self, samples, today)
  claim @struck_out
    == old @struck_out
      + strike_out((old @samples).filter(sample => not samples.has(sample)), reason, today)

  @struck_out += strike_out(@samples.filter(sample => not samples.has(sample)), reason, today)

  // A clearance outlasts a change of latest sample only if that one could clear the orchard today.
  if samples.last() is some(latest) and latest != @samples.last() and latest.is_too_old(today) {
    @cleared_on = none
  }

  @cleared_on = upheld(@cleared_on, samples, @buyer)
  @samples = samples
}

spec fn clearance_after(before: Orchard, samples: [Sample], today: Day) -> Day? {
  latest = try samples.last()
  if latest != before.samples.last() and latest.is_too_old(today) { return none }
  day = try before.cleared_on
  if not is_mature(latest, before.buyer.limits) { return none }
  if samples.any(sample => sample.day <= day) { day } else { none }
}

// Each sample is still there or has just been struck out, and none that was struck out has changed.
pub spec fn loses_no_sample(before: Orchard, after: Orchard) -> Bool {
  earlier = before.struck_out.size
  earlier <= after.struck_out.size
    and after.struck_out[..earlier] == before.struck_out
    and every sample in before.samples {
      after.samples.has(sample)
        or after.struck_out[earlier..].any(struck => struck.sample == sample)
    }
}
