// An orchard's loads, and what they leave on the trees.
part of orchard

pub fn Orchard.record_load(edit self, id: LoadId, day: Day, tonnes: Tonnage, today: Day) {
  claim succeeds
    == (old @stage() == :cleared
      and old @cleared_on is some(first)
      and first <= day <= today
      and was_ready(old self, day))
  claim if succeeds {
    @loads.last() is some(load)
      and load.average >= @buyer.limits.average
      and load.weakest >= @buyer.limits.weakest
  }

  if @is_picked() { fail Refusal.loads_closed }
  cleared_on = @cleared_on else fail Refusal.not_cleared
  if day < cleared_on { fail Refusal.loaded_early }
  if day > today { fail Refusal.future_load }
  sample = latest_by(@samples, day) else panic("a clearance has a sample from its day or earlier")
  if not sample.passes(@buyer.limits) { fail Refusal.not_passed_then }
  @loads.push(Load {
    id,
    day,
    tonnes,
    buyer: @buyer,
    sampled_on: sample.day,
    average: sample.average(),
    weakest: sample.weakest(),
  })
}

pub fn Orchard.remove_load(edit self, id: LoadId) {
  if @is_picked() { fail Refusal.loads_closed }
  @loads.retain(load => load.id != id)
}

// What's still on the trees. The crop is only an estimate, so the loads may come to more.
pub fn Orchard.tonnes_left(self) -> Tonnes {
  spec loaded = @loads.sum(load => load.tonnes.units)
  claim result.units == if @is_picked() { 0 } else { max(0, @details.crop.units - loaded) }

  if @is_picked() { return 0 }
  max(@details.crop - tonnes_loaded(@loads), 0)
}

// Like `is_ready`, but by what had been sampled on that day.
pub spec fn was_ready(orchard: Orchard, day: Day) -> Bool {
  any sample in orchard.samples {
    is_latest_by(sample, orchard.samples, day) and is_mature(sample, orchard.buyer.limits)
  }
}
