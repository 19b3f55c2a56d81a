import test_tabs { BrowserTab, css, open_tab, wait }
import ../helpers {
  four_orchards, four_with_loads, many_small_orchards, open_board, open_small_board, set_capacity,
}
import ../rules/values { march }

with test_tabs

// Its date, its rows and its total.
fn picking_list(tab: BrowserTab) -> List<Text> {
  tab.texts(css(".picking-list hgroup p"))
    + tab.texts(css(".picking-list td")).chunks(5).map(cells => cells.join(" | "))
    + tab.texts(css(".picking-list .total"))
}

const today = "1 March 2027 · All buyers"
const usual = "Wanjiru | Kandara | Usual"
const easy = "Wanjiru | Kandara | Easy"

test "the list has this week's share of the cleared fruit in the plan's order, and no other fruit" {
  (capacity, brook, total) = each(("20", "8.0", "20.0"), ("", "15.0", "27.0"))
  tab = open_board(four_orchards(), "/supply")
  set_capacity(tab, capacity)
  tab.click("Picking list")
  expect picking_list(tab)
    == [today, "Acacia | {easy} | 12.0", "Brook | {easy} | {brook}", "Total: {total} t"]
}

test "a marked orchard heads the list and says so, but only if it's cleared" {
  var board = four_orchards()
  board.apply("brook", :set_pick_first(true), march(1))
  board.apply("cedar", :set_pick_first(each(false, true)), march(1))
  tab = open_board(board, "/supply")
  tab.click("Picking list")
  tab.set_printing(true)
  expect picking_list(tab)
    == [today, "Brook Pick first | {easy} | 15.0", "Acacia | {easy} | 5.0", "Total: 20.0 t"]
}

test "a week that's already full has an empty list, and the next starts afresh" {
  tab = open_board(four_with_loads("acacia", [(1, 14), (1, 9)]), "/supply")
  tab.click("Picking list")
  expect picking_list(tab) == [today, "Total: 0.0 t"]
  expect tab.is_visible("No cleared fruit is planned for this week.")
  tab.close()
  wait(24h * 7)
  later = open_tab("/supply")
  later.click("Picking list")
  expect picking_list(later)
    == ["8 March 2027 · All buyers", "Brook | {easy} | 15.0", "Total: 15.0 t"]
}

test "the list is the whole packhouse's, whichever buyer is chosen" {
  tab = open_small_board("/supply")
  tab.type("Buyer", "Strict")
  tab.click("Picking list")
  expect picking_list(tab) == [today, "Clear | {usual} | 16.0", "Total: 16.0 t"]
}

test "an open list loses an orchard when another tab withdraws its clearance" {
  tab = open_board(four_orchards(), "/supply")
  tab.click("Picking list")
  other = open_tab("/orchards/acacia")
  other.click("More")
  other.click("Withdraw clearance")
  tab.show()
  expect picking_list(tab) == [today, "Brook | {easy} | 15.0", "Total: 15.0 t"]
}

test "a long list has every row on paper, and the screen behind it takes no room" {
  set_time_limit(120s)
  tab = open_board(many_small_orchards(), "/supply")
  tab.click("Picking list")
  tab.set_printing(true)
  expect picking_list(tab)[1..]
    == List.filled_by(100, number => "Plot {number} | {usual} | 0.4") + ["Total: 40.0 t"]
  expect tab.bounding_box(css("main")).height <= tab.bounding_box(css(".picking-list")).height
}
