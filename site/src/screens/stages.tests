import test_tabs { css, open_blank_tab, open_tab, wait }
import ../helpers { columns, on_card, open_board, open_small_board, small_board }
import ../rules/board { Board }
import ../rules/fruit { Percent }
import ../rules/orchard { OrchardId }
import ../rules/values { details_of, march, sample_on, usual_buyer }

with test_tabs

test "each orchard is in its stage's column, with the most pressing first" {
  tab = open_small_board()
  expect columns(tab) == ["New", "Ready Patchy Rising", "Clear", "Done"]
  expect tab.texts(css(".stages > section > header span"))
    == ["1 · 1.0 t", "3 · 14.0 t", "1 · 16.0 t", "1 · 32.0 t"]
}

test "a card has the latest sample's figures, and marks those that fall short" {
  tab = open_small_board()
  expect on_card(tab, "rising", "dd") == ["21.4%", "20.4%", "3"]
  expect on_card(tab, "patchy", "dd") == ["25.0%", "20.0%", "3"]
  expect on_card(tab, "patchy", ".short dt") == ["Weakest"]
  expect on_card(tab, "ready", ".short dt") == []
}

test "a card says where its orchard stands, and when to sample it" {
  tab = open_small_board()
  expect on_card(tab, "new", "li") == ["Not sampled yet"]
  expect on_card(tab, "rising", "li") == ["Forecast ready Sun 14 Mar", "Sample Sun 14 Mar"]
  expect on_card(tab, "patchy", "li") == ["Forecast ready Sat 13 Mar", "Sample 2 days overdue"]
  expect on_card(tab, "ready", "li") == ["Meets the limits"]
  expect on_card(tab, "clear", "li") == ["Cleared Thu 25 Feb"]
  expect on_card(tab, "done", "li") == ["Picked Sun 21 Feb"]
}

test "a card's dots sit where their fruit do against the limits" {
  tab = open_small_board()

  // The scale runs from 17.5 to 26.5 over 228 units, starting at 6.
  dot = "[data-orchard=rising] circle"
  expect tab.attribute(css("{dot}[data-ripeness=weak]"), "cx") == "79"
  expect tab.count(css("{dot}[data-ripeness=fair]")) == 2
  expect tab.attribute(css("[data-orchard=rising] .spread line:first-of-type"), "x1") == "94"
}

test "a board that's left open moves on at midnight" {
  tab = open_small_board()
  wait(24h)
  expect on_card(tab, "patchy", ".warning") == ["Sample 3 days overdue"]
}

test "a first visit shows an example with orchards at every stage" {
  expect columns(open_tab("/")).all(names => not names.is_empty())
}

test "the summary counts what's cleared, ready, due and forecast" {
  tab = open_small_board()
  expect tab.texts(css(".summary dd")) == ["16.0 t", "1 orchard", "1 sample", "10.0 t"]
  tab.click("Clear for picking: Ready")
  expect tab.texts(css(".summary dd")) == ["20.0 t", "0 orchards", "1 sample", "10.0 t"]
}

test "a search narrows the columns to the orchards that have every word" {
  tab = open_small_board()
  tab.type("Search", "kandara STRICT")
  expect columns(tab) == ["", "Patchy", "", ""]
  expect tab.count(css(".nothing", text: "None here matches.")) == 3
}

test "the summary counts a sample that's due today, and stops at the fourth Sunday" {
  var board = small_board()
  board.apply("new", :book(march(1)), march(1))
  board.apply("rising", :book(march(28)), march(1))
  board.apply("patchy", :book(march(29)), march(1))
  expect open_board(board).texts(css(".summary dd"))[2..] == ["1 sample", "2.0 t"]
}

test "today is the day in Kenya, while it's still yesterday in UTC" {
  tab = open_blank_tab()
  wait(13h)
  tab.set_time_zone("Africa/Nairobi")
  tab.visit("/")
  expect tab.texts(css(".shell > header .muted")) == ["Tue 2 Mar"]
}

test "a board of 300 orchards loads, adds up and takes a change" {
  set_time_limit(120s)
  var board = Board()
  board.save_buyer(usual_buyer)
  for number in 0..300 {
    id = OrchardId("{number}")
    board.add_orchard(id, details_of("Plot {number}", crop: 2), usual_buyer.id)

    // A third have passed. The others gain 0.1 a day, and are ready on 14 March.
    latest: Percent = if number % 3 == 0 { 23 } else { 21.4 }
    for sample in [
      sample_on(-16, List.filled(10, Percent(20))),
      sample_on(-2, List.filled(10, latest)),
    ] {
      board.apply(id, :save_sample(sample, none), march(1))
    }
  }

  tab = open_board(board)
  tab.click("Clear for picking: Plot 297")
  expect tab.texts(css(".summary dd")) == ["2.0 t", "99 orchards", "0 samples", "400.0 t"]
}
