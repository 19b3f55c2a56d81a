import test_tabs { BrowserTab, css, open_tab }
import ../helpers {
  backup_of, choose_backup, columns, four_orchards, four_with_loads, many_small_orchards,
  open_board, open_small_board, ridge_with, set_capacity, small_board,
}
import ../rules/board { Board }
import ../rules/buyer { Buyer }
import ../rules/change { Description, description_of }
import ../rules/fruit { Percent }
import ../rules/orchard { Details }
import ../rules/values { easy_buyer, even_sample, march }

with test_tabs

fn week(tab: BrowserTab, number: Int) -> Text {
  tab.texts(css(".by-week tbody tr:nth-child({number}) td")).join(" | ")
}

test "each week keeps cleared fruit apart from forecasts, and leaves out what's been picked" {
  tab = open_small_board("/supply")
  expect week(tab, 1) == "1 Mar | – | 16.0 | 4.0 | – | 20.0"
  expect week(tab, 2) == "8 Mar | – | – | – | 10.0 | 10.0"
  expect week(tab, 8) == "19 Apr | – | – | – | – | –"
  expect tab.texts(css(".unknown h2")) == ["No forecast: 1.0 t"]
}

test "the chart stacks each week's orchards in proportion, with the cleared ones at the bottom" {
  tab = open_small_board("/supply")
  expect tab.texts(css(".weeks .total")) == ["20.0 t", "10.0 t"]
  expect tab.texts(css("[data-week='0'] .lot")) == ["Clear", "Ready"]
  tallest = tab.bounding_box(css("[data-week='0'] .pile")).height
  for (label, share) in [("Clear, 16.0 t: Cleared", 0.8), ("Patchy, 8.0 t: Forecast", 0.4)] {
    expect (tab.bounding_box(label).height / tallest - share).abs() < 0.01
  }
}

test "the supply can be shown for one buyer" {
  tab = open_small_board("/supply")
  tab.type("Buyer", "Strict")
  expect tab.texts(css(".weeks .total")) == ["8.0 t"]
  expect week(tab, 2) == "8 Mar | – | – | – | 8.0 | 8.0"
  expect tab.count(css(".unknown")) == 0
}

test "an orchard that's more than eight weeks off is listed apart" {
  var board = small_board()
  board.apply("rising", :book(march(57)), march(1))
  tab = open_board(board, "/supply")
  expect tab.texts(css(".later h2")) == ["More than eight weeks off: 2.0 t"]
  expect tab.texts(css(".weeks .total")) == ["20.0 t", "8.0 t"]
}

test "a failed sample that's too old keeps its visit, but gives no forecast on any screen" {
  tab = open_board(ridge_with([even_sample(-89, 20)]), "/supply")
  expect tab.texts(css(".unknown h2")) == ["No forecast: 10.0 t"]
  expect week(tab, 1) == "1 Mar | – | – | – | – | –"
  tab.click("Ridge")
  expect tab.texts(css(".prospects :is(h2, strong)"))
    == ["Sample too old", "Sample 76 days overdue"]
  expect tab.count(css(".trend :is(.forecast, .key-forecast)")) == 0
  tab.click("Board")
  expect tab.texts(css(".orchard li")) == ["Sample too old", "Sample 76 days overdue"]
}

// What the chart has in a week, from the bottom up.
fn stack(tab: BrowserTab, index: Int) -> List<Text> {
  lots = "[data-week='{index}'] .lot"
  List.filled_by(tab.count(css(lots)), at => {
    tab.attribute(css("{lots}:nth-child({at + 1})"), "aria-label") else panic("each has a label")
  })
}

const passed = "Passed, not yet cleared"

test "each week takes what fits, and the rest of a split orchard takes its turn in the next" {
  tab = open_board(four_orchards(), "/supply")
  expect stack(tab, 0) == ["Acacia, 12.0 t: Cleared", "Brook, 8.0 t: Cleared"]
  expect stack(tab, 1)
    == ["Brook, 7.0 t: Cleared", "Cedar, 6.0 t: {passed}", "Dale, 7.0 t: Forecast"]
  expect stack(tab, 2) == ["Dale, 1.0 t: Forecast"]
  expect week(tab, 2) == "8 Mar | – | 7.0 | 6.0 | 7.0 | 20.0"
  expect tab.count(css(".no-room, .excess")) == 0
  set_capacity(tab, "")
  expect week(tab, 1) == "1 Mar | – | 27.0 | 6.0 | – | 33.0"
  expect week(tab, 2) == "8 Mar | – | – | – | 8.0 | 8.0"
}

test "what's still waiting after the eighth week is listed, and isn't in the board's forecast" {
  tab = open_board(four_orchards(), "/supply")
  set_capacity(tab, "4")
  expect stack(tab, 6) == ["Brook, 3.0 t: Cleared", "Cedar, 1.0 t: {passed}"]
  expect stack(tab, 7) == ["Cedar, 4.0 t: {passed}"]
  expect tab.texts(css(".no-room :is(h2, li)")) == [
    "No room in eight weeks: 9.0 t",
    "Cedar Meets the limits 1.0 t",
    "Dale Forecast ready Mon 8 Mar 8.0 t",
  ]
  tab.click("Board")
  expect tab.texts(css(".summary dd"))[3] == "0.0 t"
}

test "this week's loads take up its room, before a backup and after it" {
  set_time_limit(120s)
  tab = open_board(four_with_loads("brook", [(0, 2), (1, 5)]))
  if each(false, true) {
    _ = backup_of(tab)
    tab.click("Empty the board")
    tab.click("Remove them all")
    tab.click("Records")
    choose_backup(tab, tab.downloads()[0].text())
    tab.click("Replace the board")
  }

  expect tab.texts(css(".summary dd"))[0] == "20.0 t"
  expect tab.is_visible("7.0 t picked, 8.0 t left")
  tab.click("Supply")
  expect week(tab, 1) == "1 Mar | 5.0 | 15.0 | – | – | 20.0"
  expect stack(tab, 0) == ["Picked, 5.0 t", "Acacia, 12.0 t: Cleared", "Brook, 3.0 t: Cleared"]
  expect stack(tab, 1)
    == ["Brook, 5.0 t: Cleared", "Cedar, 6.0 t: {passed}", "Dale, 8.0 t: Forecast"]
  tab.click("Records")
  tab.click("Download the loads")
  expect tab.downloads().last()?.text().lines().size == 3
}

test "loads that exceed the capacity are pointed out, whether or not their orchard is picked" {
  tab = open_board(four_with_loads("acacia", [(1, 14), (1, 9)]))
  expect columns(tab)[2] == "Acacia Brook" and tab.is_visible("23.0 t picked, 0.0 t left")
  if each(false, true) { tab.click("Mark as picked: Acacia") }
  tab.click("Supply")
  expect tab.has_text(css(".excess"), "This week is 3.0 t over the capacity")
  expect week(tab, 1) == "1 Mar | 23.0 | – | – | – | 23.0"
  expect stack(tab, 1) == ["Brook, 15.0 t: Cleared", "Cedar, 5.0 t: {passed}"]
  expect stack(tab, 2) == ["Cedar, 1.0 t: {passed}", "Dale, 8.0 t: Forecast"]
  set_capacity(tab, "23")
  expect tab.count(css(".excess")) == 0
}

// Acacia has had a load of 4 t on 26 February, and then today's sample.
fn open_resampled(share: Percent) -> BrowserTab {
  var board = four_with_loads("acacia", [(-2, 4)])
  board.apply("acacia", :save_sample(even_sample(1, share), none), march(1))
  open_board(board, "/supply")
}

test "what's left of an orchard that has lost its clearance is planned as a forecast" {
  tab = open_resampled(22)
  expect stack(tab, 0) == ["Brook, 15.0 t: Cleared", "Cedar, 5.0 t: {passed}"]
  expect stack(tab, 1) == ["Cedar, 1.0 t: {passed}", "Dale, 8.0 t: Forecast"]
  expect stack(tab, 2) == ["Acacia, 8.0 t: Forecast"]
}

test "a cleared orchard that passes again keeps its turn" {
  tab = open_resampled(25)
  expect stack(tab, 0) == ["Acacia, 8.0 t: Cleared", "Brook, 12.0 t: Cleared"]
  expect stack(tab, 1)
    == ["Brook, 3.0 t: Cleared", "Cedar, 6.0 t: {passed}", "Dale, 8.0 t: Forecast"]
}

fn open_with_brook_resold(take board: Board) -> BrowserTab {
  board.save_buyer(Buyer { ..easy_buyer, id: "second", name: "Second" })
  brook = description_of(board.orchards.get("brook") else panic("it's one of the four"))
  board.apply("brook", :describe(Description { ..brook, buyer_id: "second" }, brook), march(1))
  tab = open_board(board, "/supply")
  tab.type("Buyer", "Second")
  tab
}

test "a buyer is shown their part of the same plan" {
  tab = open_with_brook_resold(four_orchards())
  expect tab.texts(css(".weeks .total")) == ["8.0 t", "7.0 t"]
  set_capacity(tab, "3")
  expect tab.texts(css(".no-room h2")) == ["No room in eight weeks: 3.0 t"]
}

test "a load stays with the buyer that it was recorded for, and takes room from them all" {
  tab = open_with_brook_resold(four_with_loads("brook", [(1, 5)]))
  expect week(tab, 1) == "1 Mar | – | 3.0 | – | – | 3.0"
  tab.type("Buyer", "Easy")
  expect week(tab, 1) == "1 Mar | 5.0 | 12.0 | – | – | 17.0"
}

test "an orchard with no forecast is listed with what's left of it" {
  var board = four_with_loads("acacia", [(-2, 4)])
  board.apply("acacia", :remove_sample(march(-4)), march(1))
  expect open_board(board, "/supply").texts(css(".unknown h2")) == ["No forecast: 8.0 t"]
}

test "the chart marks the capacity to the fruit's scale, unless that would flatten the fruit" {
  set_time_limit(120s)
  tab = open_board(four_with_loads("acacia", [(1, 25)]), "/supply")
  pile = css("[data-week='0'] .pile")
  mark = css("[data-week='0'] .capacity-mark")

  // With room for it all, this week has 46 t.
  (capacity, marked_at, picked) = each(("20", 0.8, 1.0), ("50", 1.0, 0.5))
  set_capacity(tab, capacity)
  area = tab.bounding_box(pile)
  expect ((area.y + area.height - tab.bounding_box(mark).y) / area.height - marked_at).abs() < 0.02
  expect (tab.bounding_box(css(".lot.picked")).height / area.height - picked).abs() < 0.01
  expect tab.texts(css(".key span")).last() == "Capacity, {capacity}.0 t"
  set_capacity(tab, "100000")
  expect tab.count(mark) == 0 and tab.is_visible("Capacity, 100000.0 t, is above the chart")
  expect tab.bounding_box(css(".lot.picked")).height / area.height > 0.5
}

test "small orchards are drawn together, and a large one beside them keeps its name" {
  set_time_limit(120s)
  var board = many_small_orchards()
  plot = description_of(board.orchards.get("plot 7") else panic("it's one of the 150"))
  large = Description { ..plot, details: Details { ..plot.details, crop: 10 } }
  board.apply("plot 7", :describe(large, plot), march(1))
  board.set_capacity(60)
  tab = open_board(board, "/supply")
  expect stack(tab, 0)
    == ["Plot 7, 10.0 t: Cleared", "99 orchards, 39.6 t: Cleared", "26 orchards, 10.4 t: {passed}"]
  expect stack(tab, 1) == ["24 orchards, 9.6 t: {passed}"]
}

test "each week's orchards are listed in the plan's order, however small they are" {
  set_time_limit(120s)
  var board = many_small_orchards()
  board.set_capacity(59)
  tab = open_board(board, "/supply")
  expect tab.texts(css(".week-lists summary"))
    == ["This week: 59.0 t to pick", "Week of 8 Mar: 1.0 t to pick"]
  tab.click(css("summary", text: "Week of 8 Mar: 1.0 t to pick"))
  expect tab.texts(css(".week-lists [open] li"))
    == ["Plot 147 {passed} 0.2 t", "Plot 148 {passed} 0.4 t", "Plot 149 {passed} 0.4 t"]
}

test "the example has a capacity that fills this week, and a load" {
  tab = open_tab("/supply")
  expect tab.value("Weekly capacity, t") == "25.0"
  expect week(tab, 1) == "1 Mar | 4.0 | 9.5 | 8.5 | 3.0 | 25.0"
}
