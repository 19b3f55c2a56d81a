import test_tabs { css, open_tab }
import ../helpers { four_with_loads, open_board, open_small_board, small_board }
import ../rules/values { march, sample_on }

with test_tabs

test "a slip has the clearance, and the weights behind it" {
  tab = open_small_board("/orchards/clear")
  tab.click("Picking slip")
  expect tab.texts(css(".slip .facts dd"))
    == ["Usual", "16.0 t", "24 February 2027", "25 February 2027"]
  expect tab.texts(css(".slip .figure")) == ["25.0%", "24.0%", "3"]
  expect tab.texts(css(".slip li"))[0] == "24.0% from 24.00 of 100.00 g"
  expect not tab.has_text(css(".slip"), "struck out")
}

test "once an orchard has a load, its card and its slip say what's picked and left" {
  tab = open_board(four_with_loads("brook", [(0, 2), (1, 5)]))
  expect tab.texts(css("[data-orchard=brook] li"))
    == ["Cleared Sat 27 Feb", "7.0 t picked, 8.0 t left"]
  tab.click("Brook")
  tab.click("Picking slip")
  expect tab.texts(css(".slip .facts :is(dt, dd)"))[2..8]
    == ["Estimated crop", "15.0 t", "Picked so far", "7.0 t", "Left to pick", "8.0 t"]
}

test "a slip counts corrected and removed samples together" {
  var board = small_board()
  (first, second) = (sample_on(-9, [20]), sample_on(-9, [21]))
  board.apply("clear", :save_sample(first, none), march(1))
  board.apply("clear", :save_sample(second, first), march(1))
  board.apply("clear", :remove_sample(march(-9)), march(1))
  tab = open_board(board, "/orchards/clear")
  tab.click("Picking slip")
  expect tab.has_text(css(".slip"), "2 samples were struck out.")
}

test "a slip has the latest sample's fruit, and no other day's" {
  var board = small_board()
  board.apply("rising", :save_sample(sample_on(0, [23, 24, 25]), none), march(1))
  board.apply("rising", :clear, march(1))
  tab = open_board(board, "/orchards/rising")
  tab.click("Picking slip")
  expect tab.texts(css(".slip .facts dd"))[2..] == ["28 February 2027", "1 March 2027"]
  expect tab.texts(css(".slip li strong")) == ["23.0%", "24.0%", "25.0%"]
}

test "there's no slip before a clearance, or after the picking" {
  for id in ["new", "rising", "ready", "done"] {
    expect not open_small_board("/orchards/{id}").is_visible("Picking slip")
  }
}

test "an open slip goes when another tab withdraws its clearance" {
  tab = open_small_board("/orchards/clear")
  tab.click("Picking slip")
  other = open_tab("/orchards/clear")
  other.click("More")
  other.click("Withdraw clearance")
  tab.show()
  expect tab.count(css(".slip")) == 0
}

test "the screen behind a slip takes no room on paper, where it would print as blank sheets" {
  tab = open_small_board("/orchards/clear")
  tab.set_printing(true)
  expect tab.is_visible("All samples")
  tab.set_printing(false)
  tab.click("Picking slip")
  tab.set_printing(true)
  expect tab.bounding_box(css("main")).height <= tab.bounding_box(css(".slip")).height
}
