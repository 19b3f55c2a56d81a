import test_tabs { BrowserTab, css, open_tab }
import ../helpers { backup_of, four_orchards, open_board }

with test_tabs

fn choose(tab: BrowserTab, id: Str, item: Str) {
  tab.visit("/orchards/{id}")
  tab.click("More")
  tab.click(item)
}

fn mark(tab: BrowserTab, id: Str) { choose(tab, id, "Mark to pick first") }

fn is_marked(tab: BrowserTab) -> Bool { tab.texts(css("hgroup .pick-first")) == ["Pick first"] }

// The names on the cards that have the badge.
fn marked_cards(tab: BrowserTab) -> List<Text> {
  tab.click("Board")
  tab.texts(css(".orchard:has(.pick-first) h3"))
}

test "a mark is on the orchard's screen and its card, until it's taken off" {
  tab = open_board(four_orchards())
  mark(tab, "brook")
  tab.reload()
  expect is_marked(tab) and marked_cards(tab) == ["Brook"]
  choose(tab, "brook", "Don't pick first")
  expect not is_marked(tab) and backup_of(tab) == four_orchards()
}

test "two tabs that each mark an orchard keep both marks" {
  tab = open_board(four_orchards(), "/orchards/brook")
  tab.click("More")
  mark(open_tab("/"), "dale")
  tab.click("Mark to pick first")
  expect marked_cards(tab) == ["Dale", "Brook"]
}

test "a picked orchard has no mark, and only Undo brings it back" {
  tab = open_board(four_orchards())
  mark(tab, "brook")
  tab.reload()
  tab.click("Mark as picked: Brook")
  tab.click("Mark it anyway")
  expect not is_marked(tab)
  way = each("Undo", "Mark as not picked", "Start its next crop")
  if way != "Undo" {
    tab.click("More")
    expect not tab.is_visible("Mark to pick first")
  }

  tab.click(way)
  expect tab.texts(css(".stepper [aria-current]")) != ["Picked"]
  expect is_marked(tab) == (way == "Undo")
}

test "the example has no marks" { expect marked_cards(open_tab("/")).is_empty() }
