import test_tabs { BrowserTab, css, open_tab, wait }
import ../helpers {
  backup_of, easy_terms, four_orchards, four_with_loads, load_rows, open_board, record_load, weigh,
}
import ../rules/tonnes { Tonnage }
import ../rules/values { march }

with test_tabs

fn progress(tab: BrowserTab) -> Text { tab.texts(css(".loads > header > p")).join("") }

const acacias_load = "Fri 26 Feb | 4.0 | {easy_terms} | Wed 24 Feb | 24.0% | 24.0%"

test "loads are listed latest first, with what has been picked and what's left" {
  tab = open_board(four_orchards(), "/orchards/brook")
  expect progress(tab) == "None yet"
  record_load(tab, "5", "2027-03-01")
  record_load(tab, "2", "2027-02-28")
  tab.reload()
  expect progress(tab) == "7.0 t picked, 8.0 t left"
  expect load_rows(tab) == [
    "Mon 1 Mar | 5.0 | {easy_terms} | Fri 26 Feb | 24.0% | 24.0%",
    "Sun 28 Feb | 2.0 | {easy_terms} | Fri 26 Feb | 24.0% | 24.0%",
  ]
}

test "a load needs a weight in range, and a day from the clearance to today" {
  set_time_limit(180s)
  (tonnes, day, message) = each(
    ("1", "2027-02-26", "can't be dated before the orchard's clearance"),
    ("1", "2027-03-02", "can't be dated after today"),
    ("1", "", "Enter the day"),
    ("1", "0027-03-01", "Enter the day"),
    ("0", "2027-03-01", "from 0.1 to 100,000 tonnes"),
    ("0.15", "2027-03-01", "one decimal at most"),
    ("100000.1", "2027-03-01", "from 0.1 to 100,000 tonnes"),
    ("", "2027-03-01", "from 0.1 to 100,000 tonnes"),
  )
  tab = open_board(four_orchards(), "/orchards/brook")
  record_load(tab, tonnes, day)
  expect tab.has_text(css("form .alert"), message)
  expect backup_of(tab) == four_orchards()
}

test "an orchard that isn't cleared can't be given a load, even on a form that was open" {
  tab = open_board(four_orchards(), "/orchards/cedar")
  expect not tab.is_visible("Record a load")
  tab.visit("/orchards/brook")
  tab.click("Record a load")
  other = open_tab("/orchards/brook")
  other.click("More")
  other.click("Withdraw clearance")
  tab.show()
  expect not tab.is_visible("Save load")
}

test "a load shows what it was picked on, after the sample and the limits have changed" {
  tab = open_board(four_orchards(), "/orchards/acacia")
  record_load(tab, "4", "2027-02-26")
  weigh(tab, "Acacia", "22")
  expect tab.texts(css(".stepper [aria-current]")) == ["Sampled"]
  tab.click(css(".history button", text: "Wed 24 Feb"))
  tab.click(css("#sample button", text: "Remove"))
  tab.click("Buyers")
  tab.click("Edit Easy")
  tab.type("Buyer's name", "Exporter")
  tab.type("Least average, %", "23.5")
  tab.click("Save buyer")
  tab.visit("/orchards/acacia")
  expect tab.texts(css(".history .row-link")) == ["Mon 1 Mar"]
  expect load_rows(tab) == [acacias_load]
}

test "a load outlasts its clearance and a later one, and comes back with Undo once it's removed" {
  tab = open_board(four_with_loads("acacia", [(-2, 4)]), "/orchards/acacia")
  weigh(tab, "Acacia", "25")
  tab.click("More")
  tab.click("Withdraw clearance")
  wait(1s)
  tab.click("Clear for picking: Acacia")
  tab.reload()
  expect tab.texts(css(".prospects h2")) == ["Cleared Mon 1 Mar"]
  expect progress(tab) == "4.0 t picked, 8.0 t left"
  tab.click("Remove the load of 4.0 t on Fri 26 Feb")
  expect progress(tab) == "None yet"
  tab.click("Undo")
  expect load_rows(tab) == [acacias_load]
}

test "a double click on Remove takes just one of two loads that are alike" {
  tab = open_board(four_with_loads("acacia", [(1, 4), (1, 4)]), "/orchards/acacia")
  tab.double_click(css(".loads tbody tr:first-child button"))
  expect progress(tab) == "4.0 t picked, 8.0 t left"
}

test "a picked orchard's loads can't change, and its next crop starts with none" {
  var board = four_with_loads("acacia", [(-2, 4)])
  board.apply("acacia", :pick, march(1))
  tab = open_board(board, "/orchards/acacia")
  expect progress(tab) == "4.0 t picked, 0.0 t left"
  expect load_rows(tab) == [acacias_load]
  expect tab.count(css(".loads :is(td, header) button")) == 0
  tab.click("More")
  tab.click("Start its next crop")
  expect tab.count(css(".loads")) == 0
}

test "two tabs that each record a load keep both" {
  tab = open_board(four_orchards(), "/orchards/brook")
  tab.click("Record a load")
  tab.type("Load in tonnes", "2")
  record_load(open_tab("/orchards/brook"), "5", "2027-03-01")
  tab.click("Save load")
  expect progress(tab) == "7.0 t picked, 8.0 t left"
}

test "an orchard's older loads are on further pages" {
  board = four_with_loads("acacia", [(-2, 4)] + List.filled(25, (1, Tonnage(0.1))))
  tab = open_board(board, "/orchards/acacia")
  expect progress(tab) == "6.5 t picked, 5.5 t left"
  tab.click("Next page")
  expect load_rows(tab) == [acacias_load]
}
