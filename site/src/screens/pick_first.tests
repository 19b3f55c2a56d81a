import test_tabs { BrowserTab, css, open_tab }
import ../helpers {
  backup_of, choose_backup, columns, four_orchards, on_card, open_board, reach, record_load,
  set_capacity, weigh,
}
import ../rules/buyer { Buyer }
import ../rules/values { details_of, easy_buyer }

with test_tabs

fn choose(tab: BrowserTab, id: Str, item: Str) { reach(tab, "/orchards/{id}", ["More", item]) }

fn mark(tab: BrowserTab, id: Str) { choose(tab, id, "Mark to pick first") }

fn is_marked(tab: BrowserTab) -> Bool { tab.texts(css("hgroup .pick-first")) == ["Pick first"] }

// The names on the cards that have the badge.
fn marked_cards(tab: BrowserTab) -> List<Text> {
  tab.click("Board")
  tab.texts(css(".orchard:has(.pick-first) h3"))
}

// The orchards of each week that has any, with their tonnes. A star stands for the badge.
fn weeks(tab: BrowserTab) -> List<Text> {
  tab.click("Supply")
  List.filled_by(tab.count(css(".week-lists details")), at => {
    week = ".week-lists details:nth-child({at + 1})"
    tab.click(css("{week} summary"))
    lots = tab.texts(css("{week} li")).join(", ").replace(" Pick first", "*")
    lots.replace(" Cleared", "").replace(" Passed, not yet cleared", "").replace(" Forecast", "")
  })
}

const unmarked_weeks: List<Text> = [
  "Acacia 12.0 t, Brook 8.0 t",
  "Brook 7.0 t, Cedar 6.0 t, Dale 7.0 t",
  "Dale 1.0 t",
]

const weeks_with_brook_marked: List<Text> = [
  "Brook* 15.0 t, Acacia 5.0 t",
  "Acacia 7.0 t, Cedar 6.0 t, Dale 7.0 t",
  "Dale 1.0 t",
]

test "a mark is on the orchard's screen and its card, until it's taken off" {
  tab = open_board(four_orchards())
  mark(tab, "brook")
  tab.reload()
  expect is_marked(tab) and marked_cards(tab) == ["Brook"]
  choose(tab, "brook", "Don't pick first")
  expect not is_marked(tab) and backup_of(tab) == four_orchards()
}

test "two tabs that each mark an orchard keep both marks" {
  tab = open_board(four_orchards(), "/orchards/brook")
  tab.click("More")
  mark(open_tab("/"), "dale")
  tab.click("Mark to pick first")
  expect marked_cards(tab) == ["Dale", "Brook"]
}

test "a picked orchard has no mark, and only Undo brings it back" {
  tab = open_board(four_orchards())
  mark(tab, "brook")
  tab.reload()
  tab.click("Mark as picked: Brook")
  tab.click("Mark it anyway")
  expect not is_marked(tab)
  way = each("Undo", "Mark as not picked", "Start its next crop")
  if way != "Undo" {
    tab.click("More")
    expect not tab.is_visible("Mark to pick first")
  }

  tab.click(way)
  expect tab.texts(css(".stepper [aria-current]")) != ["Picked"]
  expect is_marked(tab) == (way == "Undo")
}

test "the example has no marks" { expect marked_cards(open_tab("/")).is_empty() }

test "a marked orchard takes its room first, until that's undone or the mark is taken off" {
  tab = open_board(four_orchards())
  mark(tab, "brook")
  expect weeks(tab) == weeks_with_brook_marked
  if each(true, false) { tab.click("Undo") } else { choose(tab, "brook", "Don't pick first") }
  tab.click("Board")
  expect weeks(tab) == unmarked_weeks
}

test "the rest of a marked orchard is first next week too, and two marks keep their usual order" {
  tab = open_board(four_orchards(), "/supply")
  set_capacity(tab, "10")
  mark(tab, "brook")
  expect weeks(tab)[..3]
    == ["Brook* 10.0 t", "Brook* 5.0 t, Acacia 5.0 t", "Acacia 7.0 t, Cedar 3.0 t"]
  mark(tab, "acacia")
  expect weeks(tab)[..2] == ["Acacia* 10.0 t", "Acacia* 2.0 t, Brook* 8.0 t"]
}

test "a marked orchard keeps its turn after a load, and a later sample" {
  tab = open_board(four_orchards())
  mark(tab, "acacia")
  record_load(tab, "4", "2027-02-26")
  weigh(tab, "Acacia", "25")
  expect tab.texts(css(".prospects h2")) == ["Cleared Thu 25 Feb"] and is_marked(tab)
  expect weeks(tab) == ["Acacia* 8.0 t, Brook 12.0 t", "Brook 3.0 t, Cedar 6.0 t, Dale 8.0 t"]
}

test "a marked forecast goes ahead of a pass, but not before its first possible week" {
  var board = four_orchards()
  board.remove_orchard("acacia")
  board.remove_orchard("brook")
  board.set_capacity(4)
  tab = open_board(board)
  mark(tab, "dale")
  expect weeks(tab) == ["Cedar 4.0 t", "Dale* 4.0 t", "Dale* 4.0 t", "Cedar 2.0 t"]
  expect tab.texts(css(".week-lists summary")).last() == "Week of 22 Mar: 2.0 t to pick"
  tab.click("Board")
  expect on_card(tab, "dale", "li") == ["Forecast ready Mon 8 Mar", "Sample Mon 8 Mar"]
  expect tab.texts(css(".summary dd"))[3] == "8.0 t"
}

test "a marked orchard takes no room from cleared fruit until it's cleared, and its screen says so" {
  tab = open_board(four_orchards())
  mark(tab, "cedar")
  expect tab.has_text(css("hgroup"), "Until it's cleared, cleared fruit still gets room before it.")
  expect weeks(tab)
    == ["Acacia 12.0 t, Brook 8.0 t", "Cedar* 6.0 t, Brook 7.0 t, Dale 7.0 t", "Dale 1.0 t"]
  tab.visit("/orchards/cedar")
  tab.click("Clear for picking: Cedar")
  expect not tab.has_text(css("hgroup"), "Until it's cleared")
  expect weeks(tab)[0] == "Cedar* 6.0 t, Acacia 12.0 t, Brook 2.0 t"
}

test "a mark gives no week to an orchard that has no forecast" {
  var board = four_orchards()
  board.add_orchard("elm", details_of("Elm", 5), easy_buyer.id)
  tab = open_board(board)
  mark(tab, "elm")
  expect marked_cards(tab) == ["Elm"] and columns(tab)[0] == "Elm"
  expect weeks(tab) == unmarked_weeks
  expect tab.texts(css(".unknown :is(h2, a)")) == ["No forecast: 5.0 t", "Elm"]
}

test "a marked orchard with nothing left is in no week, and its load takes up room" {
  tab = open_board(four_orchards())
  mark(tab, "brook")
  record_load(tab, "15", "2027-03-01")
  expect is_marked(tab)
  expect weeks(tab) == ["Acacia 5.0 t", "Acacia 7.0 t, Cedar 6.0 t, Dale 7.0 t", "Dale 1.0 t"]
  expect tab.texts(css(".by-week tbody tr:first-child td")).join(" ") == "1 Mar 15.0 5.0 – – 20.0"
}

test "a mark outlasts a sale to another buyer, and each buyer's part follows the plan" {
  var board = four_orchards()
  board.save_buyer(Buyer { ..easy_buyer, id: "second", name: "Second" })
  tab = open_board(board)
  mark(tab, "brook")
  choose(tab, "brook", "Edit details")
  tab.type("Buyer", "Second")
  tab.click("Save orchard")
  expect is_marked(tab)
  tab.click("Supply")
  for (buyer, total) in [("Second", "15.0 t"), ("Easy", "5.0 t")] {
    tab.type("Buyer", buyer)
    expect tab.texts(css("[data-week='0'] .total")) == [total]
  }
}

test "a mark comes back with a backup, after the board has been emptied" {
  tab = open_board(four_orchards())
  mark(tab, "brook")
  _ = backup_of(tab)
  tab.click("Empty the board")
  tab.click("Remove them all")
  tab.click("Records")
  choose_backup(tab, tab.downloads()[0].text())
  tab.click("Replace the board")
  expect marked_cards(tab) == ["Brook"] and weeks(tab) == weeks_with_brook_marked
}
