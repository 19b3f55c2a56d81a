import test_tabs { BrowserTab, css, open_tab, wait }
import ./helpers { columns, open_small_board }

with test_tabs

const at_first: List<Text> = ["New", "Ready Patchy Rising", "Clear", "Done"]

fn drag(tab: BrowserTab, id: Str, stage: Str) {
  tab.resize(1400, 1200)
  tab.drag(css("[data-orchard={id}] .crop"), css("section[data-stage={stage}] .cards"))
  wait(1s)
}

test "an orchard that has passed is cleared and then picked, and a reload keeps that" {
  tab = open_small_board()
  expect not tab.is_visible("Clear for picking: Rising")
  tab.click("Clear for picking: Ready")
  expect columns(tab) == ["New", "Patchy Rising", "Clear Ready", "Done"]
  tab.click("Mark as picked: Ready")
  tab.reload()
  expect columns(tab) == ["New", "Patchy Rising", "Clear", "Ready Done"]
}

test "Undo takes a move back" {
  tab = open_small_board()
  tab.click("Mark as picked: Clear")
  tab.click("Undo")
  expect columns(tab) == at_first
}

test "Undo doesn't erase what another tab has done since" {
  tab = open_small_board()
  other = open_tab("/")
  tab.click("Mark as picked: Clear")
  other.click("Clear for picking: Ready")
  tab.click("Undo")
  expect tab.is_visible("That can't be undone, as the board has changed since.")
  expect columns(tab) == ["New", "Patchy Rising", "Ready", "Clear Done"]
}

test "a card can't be dragged past the rules" {
  tab = open_small_board()
  drag(tab, "rising", "cleared")
  expect tab.is_visible(
    "Its latest sample doesn't meet the buyer's limits, so it can't be cleared."
  )
  drag(tab, "ready", "picked")
  expect tab.is_visible("An orchard has to be cleared before it's picked.")
  drag(tab, "ready", "growing")
  expect tab.is_visible("Ready has samples, so it can't go back to Growing.")
  expect columns(tab) == at_first
}

test "a card is dragged forward, and back again" {
  tab = open_small_board()
  drag(tab, "ready", "cleared")
  drag(tab, "clear", "sampled")
  expect tab.is_visible("Clearance withdrawn. No longer cleared: Clear.")
  drag(tab, "done", "cleared")
  expect columns(tab) == ["New", "Clear Patchy Rising", "Done Ready", ""]
}
