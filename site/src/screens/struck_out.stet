// An orchard's removed samples, and the earlier versions of its corrected ones.
import fields
import time { Date }
import extra/data_table
import ../calendar
import ../rules/fruit { Percent }
import ../rules/struck { Reason, StruckSample }
import ../wording { day_text }

// Two of them can be alike in every way, so a row is known by its position.
data StruckRow {
  position: Int,
  day: Date,
  fruit: Int,
  average: Percent,
  weakest: Percent,
  reason: Reason,
  struck_on: Date,
}

StruckRow is fields.Fields

fn row_for(position: Int, struck: StruckSample) -> StruckRow {
  StruckSample { sample, reason, struck_on } = struck
  StruckRow {
    position,
    day: sample.day,
    fruit: sample.fruits.size,
    average: sample.average(),
    weakest: sample.weakest(),
    reason,
    struck_on,
  }
}

pub view StruckOut(samples: [StruckSample]) {
  live rows = List.filled_by(samples.size, at => row_for(at, samples[at])).reversed()
  live columns = [
    data_table.column("day", "Sampled"),
    data_table.column("fruit", "Fruit", numeric: true),
    data_table.column("average", "Average", numeric: true),
    data_table.column("weakest", "Weakest", numeric: true),
    data_table.column("struck_on", "Change"),
  ]
  live table = data_table.table(@rows, row => "{row.position}", @columns, is_paged: false)

  <section class="panel struck-out">
    <h2>"Struck out"</h2>
    <p class="muted">"These are as they were before they were changed, and count for nothing."</p>
    <data_table.Table table={@table} label="Struck-out samples">
      view cell(row, field) {
        match field {
          "day" => <del>{day_text(row.day, calendar.today)}</del>
          "fruit" => <del>"{row.fruit}"</del>
          "average" => <del>"{row.average}%"</del>
          "weakest" => <del>"{row.weakest}%"</del>
          else => "{row.reason.label} on {day_text(row.struck_on, calendar.today)}"
        }
      }
    </data_table.Table>
  </section>
}
