// The officer checks each weight against the scale, so none may be cut off.
import test_tabs { BrowserTab, css }
import ../helpers { four_orchards, open_board, type_weights }

with test_tabs

fn shows_in_full(tab: BrowserTab) -> Bool {
  not tab.overflows_horizontally(css("html, .sheet li, .sheet li > *"))
}

test "weights and shares show in full at 320 px, as they're typed and when they're corrected" {
  set_time_limit(120s)
  tab = open_board(four_orchards(), "/orchards/cedar/weigh")
  tab.resize(320, 640)
  type_weights(tab, [("21.55", "5.25"), ("245.67", "55.12"), ("4999.99", "1234.56")])
  if each(false, true) {
    tab.click("Save sample")
    tab.click("Correct")
  }

  expect tab.texts(css(".share strong")) == ["24.3%", "22.4%", "24.6%"]
  expect shows_in_full(tab)
}
