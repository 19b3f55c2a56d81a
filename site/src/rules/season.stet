// An orchard's samples, kept in order with one to a day.
import ./sample { Day, Sample }

pub spec fn is_in_order(samples: [Sample]) -> Bool {
  every later in 0..samples.size {
    every earlier in 0..later { samples[earlier].day < samples[later].day }
  }
}

pub fn without(samples: [Sample], day: Day?) -> List<Sample> {
  proved require is_in_order(samples)
  claim is_in_order(result)

  samples.filter(sample => sample.day != day)
}

pub fn up_to(samples: [Sample], day: Day) -> List<Sample> {
  proved require is_in_order(samples)
  claim is_in_order(result)

  samples.filter(sample => sample.day <= day)
}

// The sample that was the latest on that day.
pub fn latest_by(samples: [Sample], day: Day) -> Sample? {
  proved require is_in_order(samples)
  claim (result is none) == samples.all(sample => sample.day > day)
  claim every sample in samples { (result == sample) == is_latest_by(sample, samples, day) }
  claim if result is some(sample) { samples.has(sample) }

  samples.last_where(sample => sample.day <= day)
}

pub spec fn is_latest_by(sample: Sample, samples: [Sample], day: Day) -> Bool {
  sample.day <= day and not samples.any(other => sample.day < other.day <= day)
}

pub fn insert_in_order(edit samples: List<Sample>, sample: Sample) {
  proved require is_in_order(samples) and samples.all(other => other.day != sample.day)
  claim is_in_order(samples)
  claim is_permutation(samples, old samples + [sample])

  position = samples.find_where(other => other.day > sample.day) else samples.size
  samples.insert(position, sample)
}
