// One fruit's line on a weighing sheet.
import extra/data_table/clipboard_text
import ../parts/avocado { Avocado, ripeness_of }
import ../rules/buyer { Limits }
import ../rules/fruit { max_grams }
import ../rules/sheet { Column, Reading, Row }

pub fn field_id(index: Int, column: Column) -> HtmlName { "weight-{column.name}-{index}" }

// The field that has to change before a row can be saved.
pub fn column_at_fault(reading: Reading) -> Column? {
  match reading {
    :missing(column) | :unreadable(column) => column
    :dried_above_fresh => :dried
    :blank | :weighed(_) => none
  }
}

fn complaint(reading: Reading) -> Text {
  match reading {
    :missing(column) => "Enter the {column.name} weight, or empty this row."
    :unreadable(column) =>
      "The {column.name} weight must be from 0.01 to {max_grams} g, with two decimals at most."
    :dried_above_fresh => "The dried weight can't be above the fresh weight."
    :blank | :weighed(_) => ""
  }
}

// A missing weight is normal while the fruit dries, so it's a fault only once `is_checked`.
pub view SheetRow(
  index: Size,
  row: Row,
  limits: Limits,
  is_checked: Bool,
  on.write: (Column, Text),
  on.next: Column,
  on.paste: (Column, List<List<Text>>),
) {
  // One cell is left for the browser to paste.
  fn paste(column: Column, pasted: TextEvent) {
    cells = clipboard_text.read(pasted.text)
    if cells.sum(line => line.size) < 2 { return }
    pasted.prevent_default()
    on.paste((column, cells))
  }

  reading = row.reading()
  fault = if reading is :missing(_) and not is_checked { none } else { column_at_fault(reading) }

  <li>
    <span class="muted">"{index + 1}"</span>
    for column in Column.all {
      <input
        id={field_id(index, column)}
        aria-label="Fruit {index + 1} {column.name}"
        aria-invalid={if fault == column { "true" }}
        inputmode="decimal"
        enterkeyhint="next"
        autocomplete="off"
        value={if column == :fresh { row.fresh } else { row.dried }}
        on.input={on.write((column, value))}
        on.paste={paste(column, event)}
        on.keydown.enter.prevent={on.next(column)}
      />
    }
    <span class="share">
      if reading is :weighed(fruit) {
        <Avocado ripeness={ripeness_of(fruit.dry_matter(), limits)}/>
        <strong>"{fruit.dry_matter()}%"</strong>
      } else {
        <Avocado ripeness={:unknown}/>
      }
    </span>
    if fault is not none { <p class="danger" role="alert">{complaint(reading)}</p> }
    if reading is :weighed(fruit) and fruit.is_unusual() {
      <p class="warning">
        "That's unusual for an avocado. Check the weights, and that it's fully dry."
      </p>
    }
  </li>
}
