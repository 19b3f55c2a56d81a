// A sample that was removed or corrected, which is kept for a buyer to see.
import json { Json }
import ./sample { Day, Sample }

pub table Reason | label: Str {
  removed        | "Removed"
  corrected      | "Corrected"
}

// `sample` is as it was before the change, and `struck_on` is the day of that change.
pub data StruckSample { sample: Sample, reason: Reason, struck_on: Day }
StruckSample is Json

pub fn strike_out(samples: [Sample], reason: Reason, today: Day) -> List<StruckSample> {
  samples.map(sample => StruckSample { sample, reason, struck_on: today })
}
