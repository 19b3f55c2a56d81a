// An orchard's samples: one shown fruit by fruit, and all of them in a table.
import fields
import time { Date }
import extra/data_table
import ../addresses
import ../calendar
import ../changes
import ../parts/avocado { Avocado, ripeness_of }
import ../parts/checklist { Checklist, VerdictBadge }
import ../rules/fruit { Percent }
import ../rules/orchard { Orchard }
import ../rules/sample { Day, Sample, Verdict }
import ../wording { day_text }

pub view Samples(orchard: Orchard) {
  var chosen_day: Date? = none

  latest = orchard.samples.last() else return
  shown = orchard.samples.first_where(sample => sample.day == @chosen_day) else latest

  <SampleDetail orchard={orchard} sample={shown} is_latest={shown.day == latest.day}/>
  <History
    orchard={orchard}
    shown_day={shown.day}
    on.choose={
      @chosen_day = value
      Window.scroll_into_view("sample")
    }
  />
}

view SampleDetail(orchard: Orchard, sample: Sample, is_latest: Bool) {
  limits = orchard.buyer.limits

  <section class="panel" id="sample">
    <header>
      <h2>
        "{if is_latest { "Latest" } else { "Earlier" }} sample, {day_text(sample.day, calendar.today)}"
      </h2>
      <ResultBadge orchard={orchard} verdict={sample.verdict(limits)}/>
      // Each sample has its own buttons, so a second press can't remove the one that's shown next.
      if not orchard.is_picked() {
        <SampleButtons key={sample.day} orchard={orchard} day={sample.day}/>
      }
    </header>
    if not is_latest {
      <p class="muted">"Only the latest sample can clear the orchard."</p>
    }
    <Checklist sample={sample} limits={limits}/>
    <ol class="tray">
      for i, fruit in sample.fruits key i {
        ripeness = ripeness_of(fruit.dry_matter(), limits)
        <li data-ripeness={ripeness}>
          <Avocado ripeness={ripeness}/>
          <strong>"{fruit.dry_matter()}%"</strong>
          <small>"{fruit.dried} of {fruit.fresh} g"</small>
        </li>
      }
    </ol>
  </section>
}

// A pass that's too old to clear the orchard isn't shown as one.
view ResultBadge(orchard: Orchard, verdict: Verdict) {
  if verdict == :passed and orchard.is_too_old_to_clear(calendar.today) {
    <span class="badge warning">"Sample too old"</span>
  } else {
    <VerdictBadge verdict={verdict}/>
  }
}

view SampleButtons(orchard: Orchard, day: Day) {
  <div class="row">
    <a class="button ghost small" href={addresses.correction(orchard.id, day)}>"Correct"</a>
    <button
      class="ghost small"
      on.click={changes.try_change("The sample is removed.", orchard, :remove_sample(day))}
    >
      "Remove"
    </button>
  </div>
}

data HistoryRow { day: Date, fruit: Int, average: Percent, weakest: Percent, verdict: Verdict }
HistoryRow is fields.Fields

view History(orchard: Orchard, shown_day: Date, on.choose: Date) {
  live rows = orchard.samples.map(sample => HistoryRow {
    day: sample.day,
    fruit: sample.fruits.size,
    average: sample.average(),
    weakest: sample.weakest(),
    verdict: sample.verdict(orchard.buyer.limits),
  })

  live columns = [
    data_table.column("day", "Sampled"),
    data_table.column("fruit", "Fruit", numeric: true),
    data_table.column("average", "Average", numeric: true),
    data_table.column("weakest", "Weakest", numeric: true),
    data_table.column("verdict", "Result"),
  ]
  live table =
    data_table.table(@rows, row => "{row.day}", @columns, default_sort: "-day", is_paged: false)

  <section class="panel history">
    <h2>"All samples"</h2>
    <data_table.Table table={@table} label="Samples">
      view cell(row, field) {
        match field {
          "day" => {
            <button
              class="link row-link"
              aria-current={if row.day == shown_day { "true" }}
              on.click={on.choose(row.day)}
            >
              {day_text(row.day, calendar.today)}
            </button>
          }
          "fruit" => "{row.fruit}"
          "average" => "{row.average}%"
          "weakest" => "{row.weakest}%"
          else => <ResultBadge orchard={orchard} verdict={row.verdict}/>
        }
      }
    </data_table.Table>
  </section>
}
