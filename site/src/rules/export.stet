// Every dried fruit as a row of a spreadsheet.
import csv
import ./orchard { Orchard }

pub fn samples_csv(orchards: [Orchard]) -> Text {
  var out = csv.Writer.for_people(',')
  out.write_row([
    "Orchard", "Grower", "Buyer", "Stage", "Sampled", "Fruit", "Fresh g", "Dried g", "Dry matter %",
  ])
  for orchard in orchards {
    about: List<Text> = [
      orchard.details.name,
      orchard.details.grower,
      orchard.buyer.name,
      orchard.stage().label,
    ]
    for sample in orchard.samples {
      for i, fruit in sample.fruits {
        out.write_row(
          about
            + ["{sample.day}", "{i + 1}", "{fruit.fresh}", "{fruit.dried}", "{fruit.dry_matter()}"]
        )
      }
    }
  }

  out.take_text()
}
