import test_tabs { BrowserTab, css, open_tab, wait }
import ../helpers { backup_of, choose_backup, open_board, ridge_with, set_day, weigh }
import ../rules/values { even_sample, march, sample_on }

with test_tabs

// Ridge passed on 19 February, and failed on the 28th.
fn open_pass_and_failure() -> BrowserTab {
  open_board(ridge_with([even_sample(-9, 24), even_sample(0, 19)]), "/orchards/ridge")
}

fn struck_rows(tab: BrowserTab) -> List<Text> {
  tab.texts(css(".struck-out td")).chunks(5).map(cells => cells.join(" | "))
}

test "a removed failure stays in view, but neither stops a clearance nor takes up its day" {
  tab = open_pass_and_failure()
  expect tab.count(css(".struck-out")) == 0
  tab.click("Remove")
  expect struck_rows(tab) == ["Sun 28 Feb | 3 | 19.0% | 19.0% | Removed on Mon 1 Mar"]
  expect tab.texts(css(".struck-out del")) == ["Sun 28 Feb", "3", "19.0%", "19.0%"]
  expect tab.texts(css(".history .row-link")) == ["Fri 19 Feb"]
  expect tab.count(css(".trend .fruit")) == 3
  tab.click("Clear for picking: Ridge")
  expect tab.texts(css(".prospects h2")) == ["Cleared Mon 1 Mar"]
  wait(1s)
  weigh(tab, "Ridge", "25", day: "2027-02-28")
  expect tab.texts(css(".history .row-link")) == ["Sun 28 Feb", "Fri 19 Feb"]
  expect struck_rows(tab).size == 1
}

test "a buyer sees a removal on the slip and the spreadsheet, before a backup and after it" {
  tab = open_pass_and_failure()
  tab.click("Remove")
  tab.click("Clear for picking: Ridge")
  tab.click("Records")
  if each(false, true) {
    tab.click("Download a backup")
    tab.click("Empty the board")
    tab.click("Remove them all")
    tab.click("Records")
    choose_backup(tab, tab.downloads()[0].text())
    tab.click("Replace the board")
    tab.click("Records")
  }

  tab.click("Download the samples")
  spreadsheet = tab.downloads().last() else panic("it was just downloaded")
  expect spreadsheet.text().lines()[1..] == [
    "Ridge,Wanjiru,Easy,Cleared,2027-02-19,1,100.00,24.00,24.0,",
    "Ridge,Wanjiru,Easy,Cleared,2027-02-19,2,100.00,24.00,24.0,",
    "Ridge,Wanjiru,Easy,Cleared,2027-02-19,3,100.00,24.00,24.0,",
    "Ridge,Wanjiru,Easy,Cleared,2027-02-28,1,100.00,19.00,19.0,removed",
    "Ridge,Wanjiru,Easy,Cleared,2027-02-28,2,100.00,19.00,19.0,removed",
    "Ridge,Wanjiru,Easy,Cleared,2027-02-28,3,100.00,19.00,19.0,removed",
  ]
  tab.visit("/orchards/ridge")
  expect struck_rows(tab) == ["Sun 28 Feb | 3 | 19.0% | 19.0% | Removed on Mon 1 Mar"]
  tab.click("Picking slip")
  expect tab.has_text(css(".slip"), "1 sample was struck out.")
}

test "a correction strikes out the earlier version, unless it changes nothing" {
  tab = open_pass_and_failure()
  tab.click("Fri 19 Feb")
  tab.click("Correct")
  set_day(tab, "2027-03-01")
  tab.click("Save sample")
  expect tab.texts(css(".history .row-link")) == ["Mon 1 Mar", "Sun 28 Feb"]
  expect struck_rows(tab) == ["Fri 19 Feb | 3 | 24.0% | 24.0% | Corrected on Mon 1 Mar"]
  tab.click("Correct")
  tab.click("Save sample")
  expect tab.texts(css("#sample h2")) == ["Latest sample, Mon 1 Mar"]
  expect struck_rows(tab).size == 1
}

test "a removal that leaves only an old sample withdraws the clearance, and Undo takes it all back" {
  var board = ridge_with([even_sample(-89, 24), even_sample(-1, 24)])
  board.apply("ridge", :clear, march(0))
  tab = open_board(board, "/orchards/ridge")
  tab.click("Remove")
  expect tab.is_visible("The sample is removed. No longer cleared: Ridge.")
  expect tab.texts(css(".prospects h2")) == ["Sample too old"]
  expect struck_rows(tab).size == 1
  tab.click("Undo")
  expect tab.texts(css(".prospects h2")) == ["Cleared Sun 28 Feb"]
  expect struck_rows(tab) == []
  expect backup_of(tab) == board
}

test "an orchard with only struck-out samples is growing, and lists the latest change first" {
  var board = ridge_with([])
  (first, second) = (sample_on(-3, [18, 21, 24]), sample_on(-3, [20, 24]))
  for _ in 0..2 {
    board.apply("ridge", :save_sample(first, none), march(-1))
    board.apply("ridge", :save_sample(second, first), march(-1))
    board.apply("ridge", :remove_sample(march(-3)), march(0))
  }

  tab = open_board(board, "/orchards/ridge")
  expect tab.texts(css(".stepper [aria-current]")) == ["Growing"]
  removed = "Thu 25 Feb | 2 | 22.0% | 20.0% | Removed on Sun 28 Feb"
  corrected = "Thu 25 Feb | 3 | 21.0% | 18.0% | Corrected on Sat 27 Feb"
  expect struck_rows(tab) == [removed, corrected, removed, corrected]
  tab.resize(360, 740)
  expect not tab.overflows_horizontally(css("html"))
}

test "two tabs that each change a sample leave both struck out" {
  tab = open_pass_and_failure()
  other = open_tab("/orchards/ridge/samples/2027-02-19")
  other.type("Fruit 1 dried", "21")
  tab.click("Remove")
  other.click("Save sample")
  tab.click("Undo")
  expect struck_rows(tab) == [
    "Fri 19 Feb | 3 | 24.0% | 24.0% | Corrected on Mon 1 Mar",
    "Sun 28 Feb | 3 | 19.0% | 19.0% | Removed on Mon 1 Mar",
  ]
}
