// What a sheet that has been started means for an orchard's visit and its picking, on every screen.
import test_tabs { BrowserTab, css, open_blank_tab }
import time { Date }
import ./helpers {
  backup_of, columns, four_orchards, open_board, open_small_board, reach, record_load, ridge_with,
  store_board, store_sheets, to_pick, type_dried,
}
import ./rules/board { Board }
import ./rules/change { Change }
import ./rules/sheet { Row }
import ./rules/values { even_sample, march }

with test_tabs

type Plan = suggested | booked | first_visit

// Ridge's next visit is on this day of March.
fn board_with_visit(plan: Plan, day: Int) -> Board {
  var board = match plan {
    :suggested => ridge_with([even_sample(day - 14, 20)])
    :booked => ridge_with([even_sample(-8, 20)])
    :first_visit => ridge_with([])
  }

  if plan != :suggested { board.apply("ridge", :book(march(day)), march(1)) }
  board
}

// What's on the last row of a sheet.
table Typed  | fresh: Str | dried: Str | has_weight: Bool {
  space      | " "        | ""         | false
  only_fresh | "100"      | ""         | true
  only_dried | ""         | "18"       | true
  both       | "100"      | "18"       | true
}

fn open_with_sheet(board: Board, sheet: Sheet) -> BrowserTab {
  tab = open_blank_tab()
  store_board(tab, board)
  store_sheets(tab, [("ridge", sheet)])
  tab.visit("/")
  tab
}

fn says_due(tab: BrowserTab) -> Bool {
  ["overdue", "Sample today"].any(words => tab.screen().contains(words))
}

test "every screen sends the officer out just when a visit has come and no weight is typed" {
  set_time_limit(240s)
  (plan, day, typed) = (each(Plan.all), each(0, 1, 2), each(Typed.all))
  rows: List<Row> = [Row {}, Row { fresh: typed.fresh, dried: typed.dried }]
  tab = open_with_sheet(board_with_visit(plan, day), Sheet { day: march(0), rows })
  is_due = day <= 1 and not typed.has_weight

  expect says_due(tab) == is_due
  expect tab.texts(css(".summary dd"))[2] == if is_due { "1 sample" } else { "0 samples" }
  expect tab.is_visible("Sample tomorrow") == (day == 2)
  tab.click("Ridge")
  expect says_due(tab) == is_due
  expect tab.is_visible("Sample tomorrow") == (day == 2)
  tab.click("Supply")
  expect not says_due(tab)
  tab.click("Sampling")
  expect says_due(tab) == is_due
  expect tab.count(css(".due .stop")) == if is_due { 1 } else { 0 }
  expect tab.count(css(".drying .stop")) == if typed.has_weight { 1 } else { 0 }
  expect tab.count(css(".unbooked")) == 0

  // The calendar starts on the 1st.
  expect tab.count(css(".calendar .call")) == if day == 2 or (day == 1 and is_due) { 1 } else { 0 }
}

test "Being dried has each unpicked orchard that has a sheet, and no booking for one that has passed" {
  tab = open_small_board()
  for id in ["new", "ready", "clear", "done"] {
    tab.visit("/orchards/{id}/weigh")
    tab.type("Fruit 1 fresh", "100")
  }

  tab.click("Sampling")
  expect tab.texts(css(".drying h3")) == ["New", "Ready", "Clear"]
  expect tab.texts(css(".drying button")) == ["Book a day"]
  expect tab.texts(css(".due h3")) == ["Patchy"]
  expect tab.count(css(".unbooked")) == 0
}

test "a sheet is listed whatever is in its day's field" {
  (day, words) = each(
    ("", "The sheet has no day yet"),
    ("0001-01-01", "Fruit taken 1 Jan 0001"),
    ("9999-12-31", "Fruit taken 31 Dec 9999"),
  )
  sheet = Sheet { day: Date.parse(day), rows: [Row { fresh: "100" }] }
  tab = open_with_sheet(ridge_with([]), sheet)
  tab.click("Sampling")
  expect tab.texts(css(".drying p")) == ["{words} · Wanjiru, Kandara"]
  tab.click("Ridge")
  expect tab.texts(css(".visit :is(strong, p)")) == ["A sample is being dried", "{words}."]
}

const warning = "A sample is being dried, and may fail"

// Whether an orchard's screen has the warning, and whether its slip does.
fn warnings(tab: BrowserTab, id: Str) -> (Bool, Bool) {
  tab.visit("/orchards/{id}")
  on_screen = tab.has_text(css(".prospects"), warning)
  tab.click("Picking slip")
  (on_screen, tab.has_text(css(".slip"), warning))
}

test "pickers are warned of a cleared orchard's unsaved sample, until its sheet is discarded" {
  set_time_limit(120s)
  tab = open_board(four_orchards(), "/orchards/acacia/weigh")
  if each(true, false) { type_dried(tab, ["18", "18", "18"]) } else { type_dried(tab, [""]) }
  tab.click("Finish later")
  expect warnings(tab, "acacia") == (true, true)
  expect warnings(tab, "brook") == (false, false)
  expect to_pick(tab) == ["Acacia {warning} 12.0", "Brook 8.0"]

  tab.visit("/orchards/acacia")
  record_load(tab, "1.0", "2027-03-01")
  expect tab.is_visible("1.0 t picked, 11.0 t left")
  loaded = backup_of(tab)
  tab.visit("/orchards/acacia")
  tab.click("Mark as picked: Acacia")
  expect tab.is_visible("Mark Acacia as picked while a sample is being dried?")
  tab.click("Cancel")
  expect backup_of(tab) == loaded

  tab.visit("/orchards/acacia/weigh")
  tab.click("Discard sheet")
  tab.click("Discard")
  expect warnings(tab, "acacia") == (false, false)
  expect to_pick(tab) == ["Acacia 11.0", "Brook 8.0"]
}

// Everything that sends pickers to an orchard.
table Order    | address: Str      | opens_by: List<Text> | part: Str {
  screen       | "/orchards/ridge" | []                   | "main"
  slip         | "/orchards/ridge" | ["Picking slip"]     | ".slip"
  picking_list | "/supply"         | ["Picking list"]     | ".picking-list tbody"
}

fn open_ridge_after(changes: [Change], typed: Typed) -> BrowserTab {
  var board = ridge_with([even_sample(-2, 24)])
  for change in changes { board.apply("ridge", change, march(1)) }
  rows: List<Row> = [Row {}, Row { fresh: typed.fresh, dried: typed.dried }]
  open_with_sheet(board, Sheet { day: march(1), rows })
}

test "whatever sends pickers out has the warning just when a weight is typed, on paper too" {
  set_time_limit(240s)
  (order, typed) = (each(Order.all), each(Typed.all))
  tab = open_ridge_after([:clear], typed)
  reach(tab, order.address, order.opens_by)
  for is_printing in [false, true] {
    tab.set_printing(is_printing)
    expect tab.has_text(css(order.part), warning) == typed.has_weight
  }
}

test "marking an orchard as picked asks first just when a weight is typed, and keeps the sheet" {
  set_time_limit(120s)
  typed = each(Typed.all)
  tab = open_ridge_after([:clear], typed)
  tab.click("Mark as picked: Ridge")
  expect tab.count(css("dialog")) == if typed.has_weight { 1 } else { 0 }
  if typed.has_weight { tab.click("Mark without waiting") }
  expect columns(tab)[3] == "Ridge"
  expect tab.stored(:unsent, "sheets")?.contains("ridge") == true
}

test "an orchard that isn't cleared, or has been picked, has no warning" {
  changes: List<Change> = if each(false, true) { [:clear, :pick] } else { [] }
  tab = open_ridge_after(changes, :both)
  tab.click("Ridge")
  expect not tab.has_text(css("main"), warning)
}
