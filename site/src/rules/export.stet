// Every dried fruit, or every load, as a row of a spreadsheet.
import csv
import ./orchard { Orchard }
import ./sample { Sample }

pub fn samples_csv(orchards: [Orchard]) -> Text {
  var out = csv.Writer.for_people(',')
  out.write_row([
    "Orchard", "Grower", "Buyer", "Stage", "Sampled", "Fruit", "Fresh g", "Dried g", "Dry matter %",
    "Struck out",
  ])
  for orchard in orchards {
    for sample in orchard.samples { write_sample(edit out, orchard, sample, "") }
    for struck in orchard.struck_out {
      write_sample(edit out, orchard, struck.sample, struck.reason.name)
    }
  }

  out.take_text()
}

fn write_sample(edit out: csv.Writer, orchard: Orchard, sample: Sample, struck_out: Str) {
  for i, fruit in sample.fruits {
    out.write_row([
      orchard.details.name,
      orchard.details.grower,
      orchard.buyer.name,
      orchard.stage().label,
      "{sample.day}",
      "{i + 1}",
      "{fruit.fresh}",
      "{fruit.dried}",
      "{fruit.dry_matter()}",
      struck_out,
    ])
  }
}

// The buyer, the limits and the sample are the load's own, and not the orchard's as they are now.
pub fn loads_csv(orchards: [Orchard]) -> Text {
  var out = csv.Writer.for_people(',')
  out.write_row([
    "Orchard", "Grower", "Picked", "Tonnes", "Buyer", "Least average %", "Least for any fruit %",
    "Fruit in a sample", "Sampled", "Average %", "Weakest fruit %",
  ])
  for orchard in orchards {
    for load in orchard.loads.sorted_by(load => load.day) {
      out.write_row([
        orchard.details.name,
        orchard.details.grower,
        "{load.day}",
        "{load.tonnes}",
        load.buyer.name,
        "{load.buyer.limits.average}",
        "{load.buyer.limits.weakest}",
        "{load.buyer.limits.fruit}",
        "{load.sampled_on}",
        "{load.average}",
        "{load.weakest}",
      ])
    }
  }

  out.take_text()
}
