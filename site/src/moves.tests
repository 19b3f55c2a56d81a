import test_tabs { BrowserTab, css, open_tab, wait }
import ./helpers {
  backup_of, columns, four_orchards, four_with_loads, on_card, open_before_midnight, open_board,
  open_small_board, ridge_with, type_weights, weigh,
}
import ./rules/board { Board }
import ./rules/values { even_sample, march, sample_on }

with test_tabs

const at_first: List<Text> = ["New", "Ready Patchy Rising", "Clear", "Done"]

fn drag(tab: BrowserTab, id: Str, stage: Str) {
  tab.resize(1400, 1200)
  tab.drag(css("[data-orchard={id}] .crop"), css("section[data-stage={stage}] .cards"))
  wait(1s)
}

test "an orchard that has passed is cleared and then picked, and a reload keeps that" {
  tab = open_small_board()
  expect not tab.is_visible("Clear for picking: Rising")
  tab.click("Clear for picking: Ready")
  expect columns(tab) == ["New", "Patchy Rising", "Clear Ready", "Done"]
  tab.click("Mark as picked: Ready")
  tab.reload()
  expect columns(tab) == ["New", "Patchy Rising", "Clear", "Ready Done"]
}

test "Undo takes a move back" {
  tab = open_small_board()
  tab.click("Mark as picked: Clear")
  tab.click("Undo")
  expect columns(tab) == at_first
}

test "Undo doesn't erase what another tab has done since" {
  tab = open_small_board()
  other = open_tab("/")
  tab.click("Mark as picked: Clear")
  other.click("Clear for picking: Ready")
  tab.click("Undo")
  expect tab.is_visible("That can't be undone, as the board has changed since.")
  expect columns(tab) == ["New", "Patchy Rising", "Ready", "Clear Done"]
}

test "a card can't be dragged past the rules" {
  tab = open_small_board()
  drag(tab, "rising", "cleared")
  expect tab.is_visible(
    "Its latest sample doesn't meet the buyer's limits, so it can't be cleared."
  )
  drag(tab, "ready", "picked")
  expect tab.is_visible("An orchard has to be cleared before it's picked.")
  drag(tab, "ready", "growing")
  expect tab.is_visible("Ready has samples, so it can't go back to Growing.")
  expect columns(tab) == at_first
}

test "a card is dragged forward, and back again" {
  tab = open_small_board()
  drag(tab, "ready", "cleared")
  drag(tab, "clear", "sampled")
  expect tab.is_visible("Clearance withdrawn. No longer cleared: Clear.")
  drag(tab, "done", "cleared")
  expect columns(tab) == ["New", "Clear Patchy Rising", "Done Ready", ""]
}

test "a sample that's 56 days old clears an orchard, which stays cleared and can be picked" {
  tab = open_board(ridge_with([even_sample(-55, 24)]))
  tab.click("Clear for picking: Ridge")
  wait(24h)
  tab.reload()
  expect on_card(tab, "ridge", "li") == ["Cleared Mon 1 Mar"]
  expect tab.texts(css(".summary dd")) == ["10.0 t", "0 orchards", "0 samples", "0.0 t"]
  tab.click("Ridge")
  expect tab.texts(css("main .badge")) == ["Meets the limits", "Meets the limits"]
  tab.click("Mark as picked: Ridge")
  expect tab.texts(css(".prospects h2")) == ["Picked Tue 2 Mar"]
}

test "a pass that isn't used by its 56th day is too old on the next, and is due again" {
  tab = open_board(ridge_with([even_sample(-55, 24)]))
  expect on_card(tab, "ridge", ".success") == ["Meets the limits"]
  wait(24h)
  expect on_card(tab, "ridge", "li") == ["Sample too old", "Sample today"]
  expect on_card(tab, "ridge", ".success") == []
  expect tab.texts(css(".summary dd")) == ["0.0 t", "0 orchards", "1 sample", "0.0 t"]
}

test "a pass that's too old can't be dragged to Cleared, and is no supply until a new sample" {
  tab = open_board(ridge_with([even_sample(-56, 24)]))
  expect on_card(tab, "ridge", "li") == ["Sample too old", "Sample today"]
  drag(tab, "ridge", "cleared")
  expect tab.has_text(css(".toasts"), "Its latest sample is more than 56 days old")
  expect columns(tab) == ["", "Ridge", "", ""]
  tab.click("Supply")
  expect tab.texts(css(".unknown :is(h2, small)")) == ["No forecast: 10.0 t", "Sample too old"]
  tab.click("Ridge")
  expect tab.texts(css(".prospects :is(h2, strong)")) == ["Sample too old", "Sample today"]
  expect tab.texts(css("main .badge")) == ["Sample too old", "Sample too old"]
  expect not tab.is_visible("Clear for picking: Ridge")
  weigh(tab, "Ridge", "24")
  tab.click("Clear for picking: Ridge")
  expect tab.texts(css(".prospects h2")) == ["Cleared Mon 1 Mar"]
}

test "a question that's left open past a sample's last day doesn't clear the orchard" {
  tab = open_before_midnight(ridge_with([sample_on(-55, [24, 24, 41])]))
  tab.click("Clear for picking: Ridge")
  wait(40s)
  tab.fire_event("Clear anyway", "click")
  expect tab.has_text(css(".toasts"), "Its latest sample is more than 56 days old")
  expect columns(tab) == ["", "Ridge", "", ""]
}

// Ridge has one row of today's sheet filled in.
fn open_while_drying(board: Board) -> BrowserTab {
  tab = open_board(board, "/orchards/ridge/weigh")
  type_weights(tab, [("100", "18")])
  tab.visit("/")
  tab
}

type MovedBy = card | own_screen | dragging

test "clearing asks first while a sample is being dried, and keeps the sheet either way" {
  set_time_limit(120s)
  (way, agrees) = (each(MovedBy.all), each(false, true))
  board = ridge_with([even_sample(-2, 24)])
  tab = open_while_drying(board)
  if way == :own_screen { tab.click("Ridge") }
  if way == :dragging {
    drag(tab, "ridge", "cleared")
  } else {
    tab.click("Clear for picking: Ridge")
  }

  expect tab.has_text(css("dialog"), "Fruit taken Mon 1 Mar.")
  tab.click(if agrees { "Clear without waiting" } else { "Cancel" })
  if way == :own_screen { tab.click("Board") }
  expect columns(tab) == if agrees { ["", "", "Ridge", ""] } else { ["", "Ridge", "", ""] }
  expect (backup_of(tab) == board) == not agrees
  tab.visit("/orchards/ridge/weigh")
  expect (tab.value("Fruit 1 fresh"), tab.value("Fruit 1 dried")) == ("100", "18")
}

test "a sheet and an unusual reading are each asked about" {
  agrees = each(false, true)
  tab = open_while_drying(ridge_with([sample_on(-2, [24, 24, 41])]))
  tab.click("Clear for picking: Ridge")
  tab.click("Clear without waiting")
  wait(1s)
  tab.click(if agrees { "Clear anyway" } else { "Cancel" })
  expect columns(tab)[2] == if agrees { "Ridge" } else { "" }
}

test "nothing is asked about a clearance that would be refused, or a sheet with no weight" {
  tab = open_while_drying(ridge_with([even_sample(-56, 24)]))
  drag(tab, "ridge", "cleared")
  expect tab.count(css("dialog")) == 0
  expect tab.has_text(css(".toasts"), "more than 56 days old")
  tab.click("Finish weighing: Ridge")
  type_weights(tab, [("100", "24"), ("100", "24"), ("100", "24")])
  tab.click("Save sample")
  tab.click("Weigh a sample: Ridge")
  type_weights(tab, [("1", "")])
  type_weights(tab, [("", "")])
  tab.click("Board")
  tab.click("Clear for picking: Ridge")
  expect columns(tab)[2] == "Ridge"
}

test "with a capacity, marking an orchard that has no loads as picked asks first" {
  set_time_limit(120s)
  (way, agrees) = (each(MovedBy.all), each(false, true))
  tab = open_board(four_orchards(), if way == :own_screen { "/orchards/brook" } else { "/" })
  if way == :dragging { drag(tab, "brook", "picked") } else { tab.click("Mark as picked: Brook") }
  expect tab.is_visible("Mark Brook as picked with no loads?")
  tab.click(if agrees { "Mark it anyway" } else { "Cancel" })
  var expected = four_orchards()
  if agrees { expected.apply("brook", :pick, march(1)) }
  expect backup_of(tab) == expected
}

test "nothing is asked before a picking if the orchard has a load, or there's no capacity" {
  var unlimited = four_orchards()
  unlimited.set_capacity(none)
  tab = open_board(each(four_with_loads("brook", [(0, 0.1)]), unlimited))
  tab.click("Mark as picked: Brook")
  expect columns(tab)[3] == "Brook"
}

test "a sheet and a lack of loads are each asked about before a picking" {
  agrees = each(false, true)
  tab = open_board(four_orchards(), "/orchards/brook/weigh")
  type_weights(tab, [("100", "18")])
  tab.click("Board")
  tab.click("Mark as picked: Brook")
  tab.click("Mark without waiting")
  wait(1s)
  tab.click(if agrees { "Mark it anyway" } else { "Cancel" })
  expect columns(tab)[3] == if agrees { "Brook" } else { "" }
}
