// The officer checks each weight against the scale, so none may be cut off.
import test_tabs { BrowserTab, css, open_blank_tab }
import ../helpers { four_orchards, open_board, ridge_with, store_board, type_weights }
import ../rules/buyer { max_fruit }
import ../rules/fruit { Fruit }
import ../rules/sample { Sample }
import ../rules/values { march }

with test_tabs

fn shows_in_full(tab: BrowserTab) -> Bool {
  not tab.overflows_horizontally(css("html, .sheet li, .sheet li > *"))
}

test "weights and shares show in full at 320 px, as they're typed and when they're corrected" {
  set_time_limit(120s)
  tab = open_board(four_orchards(), "/orchards/cedar/weigh")
  tab.resize(320, 640)
  type_weights(tab, [("21.55", "5.25"), ("245.67", "55.12"), ("4999.99", "1234.56")])
  if each(false, true) {
    tab.click("Save sample")
    tab.click("Correct")
  }

  expect tab.texts(css(".share strong")) == ["24.3%", "22.4%", "24.6%"]
  expect shows_in_full(tab)
}

test "the widest weights, shares and row numbers show in full at every width from 320 px" {
  set_time_limit(240s)
  widest = Fruit { fresh: 4888.88, dried: 4888.88 }
  board = ridge_with([Sample { day: march(1), fruits: List.filled(max_fruit, widest) }])
  tab = open_blank_tab()

  // A touch screen's fields have larger text.
  if each(false, true) { tab.add_touch_screen() }
  store_board(tab, board)
  tab.visit("/orchards/ridge/samples/2027-03-01")
  expect tab.texts(css(".share strong")) == List.filled(max_fruit, "100.0%")
  for width in 320..=1000 by 10 {
    tab.resize(width, 640)
    expect (width, shows_in_full(tab)) == (width, true)
  }
}
