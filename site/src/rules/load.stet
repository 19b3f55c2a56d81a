// Fruit that has been picked, and the evidence that it was picked on.
import json { Json }
import ./buyer { Buyer }
import ./fruit { Percent }
import ./orchard { Tonnes, max_tonnes }
import ./sample { Day }

pub type LoadId = distinct Text
pub type Cargo = Tonnes where 0 < it <= max_tonnes, "A load must be from 0.1 to 100,000 tonnes."

// What the packhouse can take in a week.
pub type Capacity = Tonnes
  where 0 < it <= max_tonnes, "The capacity must be from 0.1 to 100,000 tonnes."

// The buyer and the sample's figures are copies, which no later change can reach.
pub data Load {
  key id: LoadId,
  day: Day,
  tonnes: Cargo,
  buyer: Buyer,
  sampled_on: Day,
  average: Percent,
  weakest: Percent,
}

Load is Json

pub fn tonnes_loaded(loads: [Load]) -> Tonnes {
  claim result.units == loads.sum(load => load.tonnes.units)

  loads.sum(load => load.tonnes)
}
