import test_tabs { BrowserTab, css, open_tab, wait }
import ../helpers { open_small_board }

with test_tabs

test "a card leads to its orchard's latest sample, fruit by fruit" {
  tab = open_small_board()
  tab.click("Patchy")
  expect tab.texts(css("hgroup p")) == ["Wanjiru, Kandara · Hass · 8.0 t for Strict"]
  expect tab.texts(css("#sample .badge")) == ["Weakest fruit too low"]
  expect tab.texts(css(".checklist dd"))
    == ["25.0%", "Meets 25.0%", "20.0%", "Needs 22.0%", "3", "Meets 3"]
  expect tab.texts(css(".tray strong")) == ["20.0%", "27.0%", "28.0%"]
  expect tab.texts(css(".tray li[data-ripeness=weak] small")) == ["20.00 of 100.00 g"]
}

test "the table has every sample, newest first, and opens an earlier one" {
  tab = open_small_board("/orchards/rising")
  expect tab.texts(css(".history td")) == [
    "Fri 26 Feb", "3", "21.4%", "20.4%", "Average too low",
    "Fri 12 Feb", "3", "20.0%", "19.0%", "Average too low",
  ]
  expect tab.texts(css("#sample h2")) == ["Latest sample, Fri 26 Feb"]
  tab.click("Fri 12 Feb")
  expect tab.texts(css("#sample h2")) == ["Earlier sample, Fri 12 Feb"]
  expect tab.texts(css(".tray strong")) == ["19.0%", "20.0%", "21.0%"]
}

test "a double click on Clear doesn't mark the orchard as picked too" {
  tab = open_small_board("/orchards/ready")

  tab.double_click("Clear for picking: Ready")
  expect tab.texts(css(".stepper [aria-current]")) == ["Cleared"]
}

test "a picking and then a clearance can be taken back" {
  tab = open_small_board("/orchards/done")
  tab.click("More")
  tab.click("Mark as not picked")
  expect tab.texts(css(".stepper [aria-current]")) == ["Cleared"]
  tab.click("More")
  tab.click("Withdraw clearance")
  expect tab.texts(css(".stepper [aria-current]")) == ["Sampled"]
}

test "an address for an orchard that has gone says so" {
  expect open_small_board("/orchards/felled").is_visible("That orchard isn't on the board")
}

fn ends_of(tab: BrowserTab, line: Str) -> List<Text> {
  ["x1", "y1", "x2", "y2"].map(name => tab.attribute(css(line), name) else "")
}

test "the chart draws the samples, the limits and the forecast to one scale" {
  tab = open_small_board("/orchards/rising")

  // It covers the 38 days from 8 February, and 18% to 24%.
  expect ends_of(tab, ".measured .average") == ["10.5%", "66.7%", "47.4%", "43.3%"]
  expect ends_of(tab, ".measured .weakest") == ["10.5%", "83.3%", "47.4%", "60%"]
  expect ends_of(tab, ".forecast .average") == ["47.4%", "43.3%", "89.5%", "16.7%"]
  expect ends_of(tab, ".forecast .weakest") == ["47.4%", "60%", "89.5%", "33.3%"]
  expect ends_of(tab, ".limit.average line") == ["0", "16.7%", "100%", "16.7%"]
  expect ends_of(tab, ".limit.weakest line") == ["0", "50%", "100%", "50%"]
  expect ends_of(tab, ".today") == ["55.3%", "0", "55.3%", "100%"]
  expect tab.count(css(".trend .fruit")) == 6
  expect tab.count(css(".trend .fruit[cx='47.4%'][cy='26.7%']")) == 1
  expect tab.texts(css(".trend .reading")) == ["20.0", "21.4"]
  expect tab.texts(css(".trend .day")) == ["15 Feb", "1 Mar", "15 Mar", "Today"]
}

test "a forecast says whether its rate was measured or assumed" {
  tab = open_small_board("/orchards/rising")
  expect tab.has_text(
    css(".prospects"),
    "rising by 0.70 points a week. At that rate it meets both limits on Sun 14 Mar.",
  )
  tab.visit("/orchards/patchy")
  expect tab.has_text(css(".prospects"), "a rise of 0.50 points a week is assumed")
}

test "a forecast that has come due clears nothing" {
  tab = open_small_board("/orchards/rising")
  tab.close()
  wait(24h * 30)
  later = open_tab("/orchards/rising")
  expect later.texts(css(".prospects h2")) == ["May be ready by now"]
  expect later.texts(css(".stepper [aria-current]")) == ["Sampled"]
  expect not later.is_visible("Clear for picking: Rising")
}

test "a double click on Remove doesn't remove the sample before it too" {
  tab = open_small_board("/orchards/rising")
  tab.double_click("Remove")
  expect tab.texts(css(".history .row-link")) == ["Fri 12 Feb"]
}
