// The form for a sample's weights, which works out the result as they're typed.
import icons { Icon }
import widgets/toasts
import ../calendar
import ../changes
import ../parts/checklist { Checklist, VerdictBadge }
import ../parts/spread { Spread }
import ../rules/buyer { Limits, max_fruit }
import ../rules/orchard { Orchard }
import ../rules/sample { Sample }
import ../rules/sheet { Column, Problem, Row, Sheet }
import ../wording { limits_text }
import ./sheet_row { SheetRow, column_at_fault, field_id }

// `replaces` is the sample that's being corrected, as it was opened. `children` are more buttons.
pub view SheetForm(
  orchard: Orchard,
  sheet: Sheet,
  replaces: Sample?,
  on.change: Sheet,
  on.saved,
  children: view(),
) {
  var is_checked = false
  var problem: Text? = none

  fn change(make_change: fn(edit Sheet)) {
    var changed = copy sheet
    make_change(edit changed)
    @problem = none
    on.change(changed)
  }

  // All the fruit is weighed fresh, and later all of it dried, so Enter goes down a column.
  fn go_down(index: Size, column: Column) {
    if index + 1 < sheet.rows.size { return Window.focus(field_id(index + 1, column)) }
    Window.focus(if column == :fresh { field_id(0, :dried) } else { "save-sample" })
  }

  fn add_row() {
    change(changed => changed.rows.push(Row {}))
    Window.focus(field_id(sheet.rows.size, :fresh))
  }

  fn paste(index: Size, column: Column, cells: [List<Text>]) {
    change(changed => {
      if not changed.paste(index, column, cells) {
        toasts.show(
          "Paste just the fresh and dried columns, for {max_fruit} fruit at most.",
          kind: :error,
        )
      }
    })
  }

  fn save() {
    @is_checked = true
    sample = sheet.to_sample() catch found { return point_out(found) }
    news = "{orchard.details.name}'s sample is saved."
    is_saved = await changes.change_orchard(
      news,
      orchard.id,
      :save_sample(sample, replaces),
    ) catch refusal {
      @problem = refusal.message
      return
    }

    if is_saved { await on.saved() }
  }

  fn point_out(found: Problem) {
    @problem = problem_text(found)
    if found is :unfinished_row(index)
        and column_at_fault(sheet.rows[index].reading()) is some(column) {
      Window.focus(field_id(index, column))
    }
  }

  <form class="sheet" novalidate on.submit={await save()}>
    <section class="panel">
      <label>
        "Day the fruit was taken"
        <input
          type="date"
          max="{calendar.today}"
          value={sheet.day}
          on.change={change(changed => changed.day = value)}
        />
      </label>
      <div class="headings" aria-hidden="true">
        <span>"Fruit"</span><span>"Fresh, g"</span><span>"Dried, g"</span><span>"Dry matter"</span>
      </div>
      <ol>
        for index, row in sheet.rows key index {
          <SheetRow
            index={index}
            row={row}
            limits={orchard.buyer.limits}
            is_checked={@is_checked}
            on.write={change(changed => changed.write(index, value.0, value.1))}
            on.paste={paste(index, value.0, value.1)}
            on.next={go_down(index, value)}
          />
        }
      </ol>
      <button
        type="button"
        class="ghost"
        disabled={sheet.rows.size >= max_fruit}
        on.click={add_row()}
      >
        <Icon name={icons.plus}/>"Add a fruit"
      </button>
    </section>
    <section class="panel result">
      <ResultSoFar sheet={sheet} limits={orchard.buyer.limits}/>
      if @problem is some(message) { <p class="alert danger" role="alert">{message}</p> }
      <div class="row">
        <button class="primary" id="save-sample">"Save sample"</button>
        children()
      </div>
    </section>
  </form>
}

fn problem_text(problem: Problem) -> Text {
  match problem {
    :no_day => "Enter the day that the fruit was taken from the trees."
    :no_fruit => "Enter the weights of at least one fruit."
    :too_much_fruit => "A sample can have {max_fruit} fruit at most."
    :unfinished_row(index) =>
      "Check fruit {index + 1}'s weights. Nothing is saved until every row is finished or empty."
  }
}

view ResultSoFar(sheet: Sheet, limits: Limits) {
  fruits = sheet.fruits()

  if 1 <= fruits.size <= max_fruit {
    sample = Sample { day: calendar.today, fruits }
    <header>
      <h2>"Result so far"</h2>
      // A row that's unfinished could still change the verdict.
      if sheet.rows.count(row => not row.is_blank()) == fruits.size {
        <VerdictBadge verdict={sample.verdict(limits)}/>
      }
    </header>
    <Checklist sample={sample} limits={limits}/>
    <Spread sample={sample} limits={limits}/>
  } else {
    <h2>"Result so far"</h2>
    <p>
      "Weigh a piece of each fruit, dry it until its weight stops falling, and weigh it again. "
      "Leave out the weight of the dish. You can paste both columns from a spreadsheet."
    </p>
    <p>"The buyer asks for {limits_text(limits)}."</p>
  }
}
