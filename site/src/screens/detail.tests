import test_tabs { browser_only, css }
import ../helpers { open_small_board }

with test_tabs

test "a card leads to its orchard's latest sample, fruit by fruit" {
  tab = open_small_board()
  tab.click("Patchy")
  expect tab.texts(css("hgroup p")) == ["Wanjiru, Kandara · Hass · 8.0 t for Strict"]
  expect tab.texts(css("#sample .badge")) == ["Weakest fruit too low"]
  expect tab.texts(css(".checklist dd"))
    == ["25.0%", "Meets 25.0%", "20.0%", "Needs 22.0%", "3", "Meets 3"]
  expect tab.texts(css(".tray strong")) == ["20.0%", "27.0%", "28.0%"]
  expect tab.texts(css(".tray li[data-ripeness=weak] small")) == ["20.00 of 100.00 g"]
}

test "the table has every sample, newest first, and opens an earlier one" {
  tab = open_small_board("/orchards/rising")
  expect tab.texts(css(".history td")) == [
    "Fri 26 Feb", "3", "21.4%", "20.4%", "Average too low",
    "Fri 12 Feb", "3", "20.0%", "19.0%", "Average too low",
  ]
  expect tab.texts(css("#sample h2")) == ["Latest sample, Fri 26 Feb"]
  tab.click("Fri 12 Feb")
  expect tab.texts(css("#sample h2")) == ["Earlier sample, Fri 12 Feb"]
  expect tab.texts(css(".tray strong")) == ["19.0%", "20.0%", "21.0%"]
}

test "a double click on Clear doesn't mark the orchard as picked too" {
  tab = open_small_board("/orchards/ready")

  browser_only()
  tab.double_click("Clear for picking: Ready")
  expect tab.texts(css(".stepper [aria-current]")) == ["Cleared"]
}

test "a picking and then a clearance can be taken back" {
  tab = open_small_board("/orchards/done")
  tab.click("More")
  tab.click("Mark as not picked")
  expect tab.texts(css(".stepper [aria-current]")) == ["Cleared"]
  tab.click("More")
  tab.click("Withdraw clearance")
  expect tab.texts(css(".stepper [aria-current]")) == ["Sampled"]
}

test "an address for an orchard that has gone says so" {
  expect open_small_board("/orchards/felled").is_visible("That orchard isn't on the board")
}
