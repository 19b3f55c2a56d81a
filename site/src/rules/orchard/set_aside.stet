// When an orchard is set aside, and how it comes back.
part of orchard

// Whether it has a day that can't be right. That comes of a wrong clock, then or now, or of a file
// that was edited by hand.
pub fn Orchard.is_set_aside(self, today: Day) -> Bool {
  claim result == not has_sound_days(self, today)

  @samples.any(sample => sample.day > today)
    or (@cleared_on is some(day) and day > today)
    or @has_wrong_picking(today)
    or @loads.any(load => load.day > today)
}

fn Orchard.has_wrong_picking(self, today: Day) -> Bool {
  day = @picked_on else return false
  not (@cleared_on is some(cleared) and cleared <= day <= today)
    or @samples.any(sample => sample.day > day)
}

// A load has no place in the order, since it outlasts its clearance.
pub spec fn has_sound_days(orchard: Orchard, today: Day) -> Bool {
  has_sound_stages(orchard, today) and every load in orchard.loads { load.day <= today }
}

// Its samples and its clearance came before any picking, and none of that is after today.
pub spec fn has_sound_stages(orchard: Orchard, today: Day) -> Bool {
  last_day = orchard.picked_on else today
  last_day <= today
    and (orchard.cleared_on else last_day) <= last_day
    and every sample in orchard.samples { sample.day <= last_day }
}

// Takes back each entry whose day can't be right. As with `unpick`, the limits may have changed.
pub fn Orchard.remove_wrong_entries(edit self, buyer: Buyer, today: Day) {
  claim has_sound_days(self, today)
  claim if has_sound_days(old self, today) { identical(self, old self) }
  claim @samples == (old @samples).filter(sample => sample.day <= today)
  claim @loads == (old @loads).filter(load => load.day <= today)
  claim @struck_out
    == old @struck_out
      + strike_out((old @samples).filter(sample => sample.day > today), :removed, today)

  @loads.retain(load => load.day <= today)
  if @has_wrong_picking(today) { @unpick(buyer) }
  if @cleared_on is some(day) and day > today { @cleared_on = none }
  if @samples.any(sample => sample.day > today) {
    kept = up_to(@samples, today)
    prove every sample in @samples { kept.has(sample) == (sample.day <= today) }
    @set_samples(kept, :removed, today)
  }
}
