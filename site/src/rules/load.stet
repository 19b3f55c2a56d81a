// Fruit that has been picked, and the evidence that it was picked on.
import json { Json }
import ./buyer { Buyer }
import ./fruit { Percent }
import ./sample { Day }
import ./tonnes { Tonnage, Tonnes }

pub type LoadId = distinct Text

// The buyer and the sample's figures are copies, which no later change can reach.
pub data Load {
  key id: LoadId,
  day: Day,
  tonnes: Tonnage,
  buyer: Buyer,
  sampled_on: Day,
  average: Percent,
  weakest: Percent,
}

Load is Json

pub fn tonnes_loaded(loads: [Load]) -> Tonnes {
  claim result.units == loads.sum(load => load.tonnes.units)

  loads.sum(load => load.tonnes)
}
