import test_tabs { BrowserTab, css }
import ../helpers { open_board, open_small_board, ridge_with, small_board }
import ../rules/helpers as values { even_sample, march }

with test_tabs

fn week(tab: BrowserTab, number: Int) -> Text {
  tab.texts(css(".by-week tbody tr:nth-child({number}) td")).join(" | ")
}

test "each week keeps cleared fruit apart from forecasts, and leaves out what's been picked" {
  tab = open_small_board("/supply")
  expect week(tab, 1) == "1 Mar | 16.0 | 4.0 | – | 20.0"
  expect week(tab, 2) == "8 Mar | – | – | 10.0 | 10.0"
  expect week(tab, 8) == "19 Apr | – | – | – | –"
  expect tab.texts(css(".unknown h2")) == ["No forecast: 1.0 t"]
}

test "the chart stacks each week's orchards in proportion, with the cleared ones at the bottom" {
  tab = open_small_board("/supply")
  expect tab.texts(css(".weeks .total")) == ["20.0 t", "10.0 t"]
  expect tab.texts(css("[data-week='0'] .lot")) == ["Clear", "Ready"]
  tallest = tab.bounding_box(css("[data-week='0'] .pile")).height
  for (label, share) in [("Clear, 16.0 t: Cleared", 0.8), ("Patchy, 8.0 t: Forecast", 0.4)] {
    expect (tab.bounding_box(label).height / tallest - share).abs() < 0.01
  }
}

test "the supply can be shown for one buyer" {
  tab = open_small_board("/supply")
  tab.type("Buyer", "Strict")
  expect tab.texts(css(".weeks .total")) == ["8.0 t"]
  expect week(tab, 2) == "8 Mar | – | – | 8.0 | 8.0"
  expect tab.count(css(".unknown")) == 0
}

test "an orchard that's more than eight weeks off is listed apart" {
  var board = small_board()
  board.apply("rising", :book(march(57)), march(1))
  tab = open_board(board, "/supply")
  expect tab.texts(css(".later h2")) == ["More than eight weeks off: 2.0 t"]
  expect tab.texts(css(".weeks .total")) == ["20.0 t", "8.0 t"]
}

test "a failed sample that's too old keeps its visit, but gives no forecast on any screen" {
  tab = open_board(ridge_with([even_sample(-89, 20)]), "/supply")
  expect tab.texts(css(".unknown h2")) == ["No forecast: 10.0 t"]
  expect week(tab, 1) == "1 Mar | – | – | – | –"
  tab.click("Ridge")
  expect tab.texts(css(".prospects :is(h2, strong)"))
    == ["Sample too old", "Sample 76 days overdue"]
  expect tab.count(css(".trend :is(.forecast, .key-forecast)")) == 0
  tab.click("Board")
  expect tab.texts(css(".orchard li")) == ["Sample too old", "Sample 76 days overdue"]
}
