// Tonnes and percentages are read in the same way in every form, and in every language.
import test_tabs { BrowserTab, css, open_blank_tab }
import ../helpers {
  backup_of, four_orchards, reach, record_load, set_capacity, store_board, to_pick,
}

with test_tabs

const advice = "one decimal at most, and no thousands separator"

fn open_in(language: Str, address: Str) -> BrowserTab {
  tab = open_blank_tab()
  tab.set_language(language)
  store_board(tab, four_orchards())
  tab.visit(address)
  tab
}

test "a load may have a comma for its point, or a second decimal of 0" {
  set_time_limit(120s)
  tab = open_in(each("en-KE", "de"), "/orchards/brook")
  for typed in ["2.5", "2.50", "2,5", "2,50", "2.00"] { record_load(tab, typed, "2027-03-01") }
  expect tab.texts(css(".loads td:nth-child(2)")) == ["2.0", "2.5", "2.5", "2.5", "2.5"]
}

test "a load with more decimals, or a thousands separator, is refused" {
  set_time_limit(120s)
  tab = open_in(each("en-KE", "de"), "/orchards/brook")
  record_load(tab, each("2,500", "2.55", "2.500", "1,000.5"), "2027-03-01")
  expect tab.count(css("form .alert"), showing: advice) == 1
  expect backup_of(tab) == four_orchards()
}

test "the picking list follows a capacity of 12.50 or 12,5, but not one of 12.55" {
  set_time_limit(120s)
  tab = open_in(each("en-KE", "de"), "/supply")
  (typed, brook) = each(("12.50", "0.5"), ("12,5", "0.5"), ("12.55", "8.0"))
  set_capacity(tab, typed)
  expect to_pick(tab) == ["Acacia 12.0", "Brook {brook}"]
}

// Every field that takes tonnes or a percentage.
table Field | address: Str      | opens_by: List<Text>     | label: Str               | button: Str {
  load      | "/orchards/brook" | ["Record a load"]        | "Load in tonnes"         | "Save load"
  crop      | "/orchards/brook" | ["More", "Edit details"] | "Crop in tonnes"         | "Save orchard"
  capacity  | "/supply"         | []                       | "Weekly capacity, t"     | "Set capacity"
  average   | "/buyers"         | ["Edit Easy"]            | "Least average, %"       | "Save buyer"
  weakest   | "/buyers"         | ["Edit Easy"]            | "Least for any fruit, %" | "Save buyer"
}

fn enter(tab: BrowserTab, field: Field, typed: Str) {
  reach(tab, field.address, field.opens_by)
  tab.type(field.label, typed)
  tab.click(field.button)
}

fn saved_in(tab: BrowserTab, field: Field) -> Text {
  board = backup_of(tab) else panic("the backup can be read")
  brook = board.orchards.get("brook") else panic("Brook is on the board")
  match field {
    :load => "{brook.loads.last()?.tonnes else 0}"
    :crop => "{brook.details.crop}"
    :capacity => "{board.capacity else 0}"
    :average => "{brook.buyer.limits.average}"
    :weakest => "{brook.buyer.limits.weakest}"
  }
}

test "every field takes either mark and either number of decimals, in any language" {
  set_time_limit(240s)
  (field, tab) = (each(Field.all), open_in(each("en-KE", "de"), "/"))
  for (typed, meant) in [
    ("22.1", "22.1"), ("22,2", "22.2"), ("22.30", "22.3"), ("22,40", "22.4"), ("22", "22.0"),
  ] {
    enter(tab, field, typed)
    expect saved_in(tab, field) == meant
  }
}

test "every field refuses more than that, and says what to use" {
  set_time_limit(240s)
  (field, tab) = (each(Field.all), open_in(each("en-KE", "de"), "/"))
  for typed in ["22.55", "22,55", "22.500", "22,500", "0,022.5", "0.022,5", "0 022"] {
    enter(tab, field, typed)
    expect tab.count(css("form .alert"), showing: advice) == 1
  }

  expect backup_of(tab) == four_orchards()
}

test "every field keeps its range, and says what that is" {
  set_time_limit(120s)
  (field, tab) = (each(Field.all), open_in("en-KE", "/"))
  (typed, range) = if field is :average | :weakest {
    ("100,1", "from 0 to 100%")
  } else {
    ("100000,1", "from 0.1 to 100,000 tonnes")
  }

  enter(tab, field, typed)
  expect tab.has_text(css("form .alert"), range)
  expect backup_of(tab) == four_orchards()
}
