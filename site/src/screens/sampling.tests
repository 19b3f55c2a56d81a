import test_tabs { BrowserTab, css, wait }
import ../helpers { on_card, open_board, open_small_board, ridge_with, type_weights }
import ../rules/values { even_sample }

with test_tabs

fn calls_on(tab: BrowserTab, day: Str) -> List<Text> { tab.texts(css("[data-day='{day}'] .call")) }

fn book(tab: BrowserTab, button: Str, day: Str) {
  tab.click(button)
  tab.type("Day", day)
  tab.click("Book")
}

test "only orchards that haven't passed are scheduled" {
  tab = open_small_board("/sampling")
  expect tab.texts(css(".due .stop p")) == ["Sample 2 days overdue · Wanjiru, Kandara"]
  expect tab.texts(css(".due h3")) == ["Patchy"]
  expect tab.texts(css(".unbooked h3")) == ["New"]
  expect tab.texts(css(".calendar .call")) == ["Rising"]
  expect calls_on(tab, "2027-03-14") == ["Rising"]
}

test "a booking goes on the calendar's last day, or further ahead" {
  tab = open_small_board("/sampling")
  book(tab, "Book a day: New", "2027-04-04")
  book(tab, "Change day: Patchy", "2027-04-05")
  expect calls_on(tab, "2027-04-04") == ["New"]
  expect tab.texts(css(".calendar .booked")) == ["New"]
  expect tab.texts(css(".later h3")) == ["Patchy"]
  expect tab.is_visible("No samples are due today.")
  expect tab.count(css(".unbooked")) == 0
}

test "a booking can be for today but not the past, and removing it restores the suggestion" {
  tab = open_small_board("/orchards/rising")
  book(tab, "Change day: Rising", "2027-02-28")
  expect tab.is_visible("Choose Mon 1 Mar or later.")
  tab.type("Day", "2027-03-01")
  tab.click("Book")
  expect tab.texts(css(".visit strong")) == ["Sample today"]
  tab.click("Sampling")
  expect tab.texts(css(".due h3")) == ["Patchy", "Rising"]
  tab.click("Change day: Rising")
  tab.click("Remove booking")
  expect calls_on(tab, "2027-03-14") == ["Rising"]
}

test "the calendar starts on Monday in the middle of the week too" {
  tab = open_small_board("/sampling")
  wait(48h)
  tab.reload()
  expect tab.texts(css(".calendar .past .wide-only")) == ["1 Mar", "2 Mar"]
  expect tab.attribute(css(".calendar [aria-current]"), "data-day") == "2027-03-03"
}

test "an orchard that was sampled today can't be booked again until tomorrow" {
  tab = open_small_board("/orchards/new/weigh")
  type_weights(tab, [("20", "4")])
  tab.click("Save sample")
  book(tab, "Change day: New", "2027-03-01")
  expect tab.is_visible("Choose Tue 2 Mar or later.")
}

test "fruit that's drying overnight isn't overdue, until its sheet is discarded" {
  tab = open_board(ridge_with([even_sample(-13, 20)]))
  expect on_card(tab, "ridge", ".warning") == ["Sample today"]
  tab.click("Weigh a sample: Ridge")
  type_weights(tab, [("100", ""), ("100", ""), ("100", "")])
  wait(24h)
  tab.click("Board")
  expect on_card(tab, "ridge", "li") == ["Forecast ready Mon 29 Mar", "A sample is being dried"]
  tab.click("Sampling")
  expect tab.is_visible("No samples are due today.")
  expect tab.texts(css(".drying :is(h2, h3, p)"))
    == ["Being dried", "Ridge", "Fruit taken Mon 1 Mar · Wanjiru, Kandara"]

  tab.click("Finish weighing: Ridge")
  tab.click("Discard sheet")
  tab.click("Discard")
  expect tab.texts(css(".visit strong")) == ["Sample 1 day overdue"]
  tab.click("Sampling")
  expect tab.texts(css(".due .stop p")) == ["Sample 1 day overdue · Wanjiru, Kandara"]
  expect tab.count(css(".drying")) == 0
}
