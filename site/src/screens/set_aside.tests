import clock { FakeClock }
import json
import test_tabs { css, open_blank_tab, wait }
import time { Date }
import ../helpers {
  backup_of, choose_backup, columns, four_with_loads, open_board, open_small_board, small_board,
  store_board_json,
}
import ../rules/board { Board }
import ../rules/values { march, sample_on }

with test_tabs

// Rising, with its two earlier samples, passed and was cleared on this day.
fn board_cleared_on(day: Int) -> Board {
  var board = small_board()
  board.apply("rising", :save_sample(sample_on(day, [24, 25, 26]), none), march(day))
  board.apply("rising", :clear, march(day))
  board
}

test "an orchard that was cleared in the future is on no screen but Records" {
  tab = open_board(board_cleared_on(31))
  expect columns(tab) == ["New", "Ready Patchy", "Clear", "Done"]
  expect tab.texts(css(".summary dd"))[0] == "16.0 t"
  expect tab.has_text(css(".notice"), "1 orchard is set aside")
  tab.click("Supply")
  expect tab.texts(css(".weeks .total")) == ["20.0 t", "8.0 t"]
  tab.visit("/orchards/rising")
  expect tab.is_visible("That orchard isn't on the board")
  tab.click("See which")
  expect tab.texts(css(".set-aside small")) == ["Sampled Wed 31 Mar, cleared Wed 31 Mar"]
  tab.click("Download the samples")
  spreadsheet = tab.downloads()[0].text()
  expect spreadsheet.contains("Patchy") and not spreadsheet.contains("Rising")
}

test "a backup from the future is held to the same rule" {
  tab = open_small_board("/records")
  expect tab.count(css(".notice, .set-aside")) == 0
  choose_backup(tab, json.encode(board_cleared_on(31)))
  tab.click("Replace the board")
  expect columns(tab) == ["New", "Ready Patchy", "Clear", "Done"]
  expect tab.has_text(css(".notice"), "1 orchard is set aside")
}

test "a slow clock loses nothing, through a change to the board or a backup" {
  tab = open_board(board_cleared_on(2))
  tab.click("Clear for picking: Ready")
  expect columns(tab) == ["New", "Patchy", "Clear Ready", "Done"]
  expect backup_of(tab)?.orchards.size == 6
  tab.click("Board")
  wait(24h)
  expect columns(tab) == ["New", "Patchy", "Clear Ready Rising", "Done"]
  expect tab.count(css(".notice")) == 0
}

test "removing the wrong entries asks first, and keeps the earlier samples" {
  tab = open_board(board_cleared_on(31), "/records")
  tab.click("Remove wrong entries: Rising")
  tab.click("Cancel")
  tab.click("Remove wrong entries: Rising")
  tab.click("Remove them")
  expect tab.is_visible("Rising is back on the board. No longer cleared: Rising.")

  // It's as if that sample had been removed today.
  var expected = board_cleared_on(31)
  expected.apply("rising", :remove_sample(march(31)), march(1))
  expect backup_of(tab) == expected
  expect expected.orchards.get("rising")?.samples == small_board().orchards.get("rising")?.samples
  tab.visit("/orchards/rising")
  expect tab.texts(css(".struck-out td"))
    == ["Wed 31 Mar", "3", "25.0%", "24.0%", "Removed on Mon 1 Mar"]
}

test "an orchard that was picked before its sample is set aside too" {
  tab = open_blank_tab()
  board = json.encode(small_board()).replace("2027-02-21", "2027-02-18")
  store_board_json(tab, board)
  tab.visit("/")
  expect columns(tab) == ["New", "Ready Patchy Rising", "Clear", ""]
  tab.click("See which")
  expect tab.texts(css(".set-aside small"))
    == ["Sampled Fri 19 Feb, cleared Sat 20 Feb, picked Thu 18 Feb"]
}

test "a load from after today sets its orchard aside, and is the only entry that's removed" {
  is_picked = each(false, true)
  var board = four_with_loads("brook", [(1, 2), (2, 3)])
  var expected = four_with_loads("brook", [(1, 2)])
  if is_picked {
    board.apply("brook", :pick, march(1))
    expected.apply("brook", :pick, march(1))
  }

  tab = open_small_board("/records")
  choose_backup(tab, json.encode(board))
  tab.click("Replace the board")
  expect columns(tab) == ["", "Cedar Dale", "Acacia", ""]
  tab.click("See which")
  expect tab.has_text(css(".set-aside small"), "cleared Sat 27 Feb, last load Tue 2 Mar")
  tab.click("Remove wrong entries: Brook")
  tab.click("Remove them")
  expect backup_of(tab) == expected
  tab.visit("/orchards/brook")
  expect tab.texts(css(".stepper [aria-current]")) == [if is_picked { "Picked" } else { "Cleared" }]
  expect tab.is_visible(
    if is_picked { "2.0 t picked, 0.0 t left" } else { "2.0 t picked, 13.0 t left" }
  )
}

test "a buyer's count and warning include their orchards that are set aside" {
  tab = open_board(board_cleared_on(31), "/buyers")
  expect tab.texts(css(".buyers .muted")) == ["5 orchards", "1 orchard"]
  tab.click("Edit Usual")
  tab.type("Least average, %", "25.1")
  expect tab.texts(css(".alert")) == ["These limits withdraw the clearance of Rising and Clear."]
}

test "a phone whose clock has gone back to 1970 says so" with Clock = FakeClock { ms: 60_000 } {
  tab = open_small_board()
  expect tab.has_text(css("main"), "This device's date is 1 Jan 1970")
}

type AnyYear = Int where 1970 <= it <= 3100

fn backup_at(day: Date) -> Board? {
  with Clock = FakeClock { ms: day.start_of_day().ms() + 60_000 } {
    tab = open_small_board()
    expect tab.count(css("h1")) == 1
    backup_of(tab)
  }
}

test "the page opens and gives a backup in any year" (year: AnyYear) {
  set_time_limit(240s)
  expect backup_at(Date { year, month: 1, day: 1 }) == small_board()
}

test "the page opens and gives a backup at each end of the years that a sample may have" {
  year = each(1999, 2000, 2001, 2998, 2999, 3000)
  day = each(Date { year, month: 1, day: 1 }, Date { year, month: 12, day: 31 })
  expect backup_at(day) == small_board()
}
