import test_tabs { css, wait }
import ../helpers { backup_of, columns, four_with_loads, open_board, open_small_board, small_board }
import ../rules/values { details_of, march }

with test_tabs

test "a new orchard starts out growing, under the chosen buyer's limits" {
  tab = open_small_board()
  tab.click("Add an orchard")
  tab.type("Orchard name", " Hilltop ")
  tab.type("Crop in tonnes", "2.5")
  tab.type("Buyer", "Strict")
  tab.click("Save orchard")
  expect columns(tab)[0] == "New Hilltop"
  tab.click("Hilltop")
  expect tab.texts(css("hgroup p")) == ["Hass · 2.5 t for Strict"]
  expect tab.has_text(
    css(".prospects"),
    "at least 3 fruit that average 25.0%, with none under 22.0%",
  )
}

test "an orchard needs a name and a crop, and Cancel adds nothing" {
  tab = open_small_board()
  tab.click("Add an orchard")
  tab.click("Save orchard")
  expect tab.is_visible("Give the orchard a name.")
  tab.type("Orchard name", "Hilltop")
  for crop in ["", "0", "-1", "lots"] {
    tab.type("Crop in tonnes", crop)
    tab.click("Save orchard")
    expect tab.is_visible("Save orchard")
  }

  tab.click("Cancel")
  expect columns(tab)[0] == "New"
}

test "editing an orchard's variety changes nothing else" {
  tab = open_small_board("/orchards/patchy")
  tab.click("More")
  tab.click("Edit details")
  tab.type("Variety", "Fuerte")
  tab.click("Save orchard")
  var expected = small_board()
  fuerte = Details { ..details_of("Patchy", crop: 8), variety: "Fuerte" }
  hass = Description { details: details_of("Patchy", crop: 8), buyer_id: "strict" }
  expected.apply("patchy", :describe(Description { ..hass, details: fuerte }, hass), march(1))
  expect backup_of(tab) == expected
}

test "selling to a stricter buyer withdraws a clearance that falls short" {
  tab = open_small_board("/orchards/ready")
  tab.click("Clear for picking: Ready")
  wait(1s)
  tab.click("More")
  tab.click("Edit details")
  tab.type("Buyer", "Strict")
  tab.click("Save orchard")
  expect tab.is_visible("Ready is saved. No longer cleared: Ready.")
  expect tab.texts(css("#sample .badge")) == ["Average too low"]
}

test "a removed orchard comes back with Undo" {
  tab = open_small_board("/orchards/rising")
  tab.click("More")
  tab.click("Remove orchard")
  tab.click("Remove it")
  expect columns(tab)[1] == "Ready Patchy"
  tab.click("Undo")
  expect columns(tab)[1] == "Ready Patchy Rising"
}

test "removing an orchard asks first if it has a sample, struck out or not" {
  var board = small_board()
  if each(false, true) { board.apply("ready", :remove_sample(march(0)), march(1)) }
  tab = open_board(board, "/orchards/ready")
  tab.click("More")
  tab.click("Remove orchard")
  expect tab.is_visible("Remove Ready?")
  tab.click("Cancel")
  expect tab.address() == "/orchards/ready"
  expect backup_of(tab) == board
}

test "the question before removing an orchard says if loads would go with it" {
  (id, has_loads) = each(("brook", true), ("acacia", false))
  tab = open_board(four_with_loads("brook", [(1, 2)]), "/orchards/{id}")
  tab.click("More")
  tab.click("Remove orchard")
  expect tab.has_text(css("dialog"), "So does every load") == has_loads
}

test "the next crop starts with no samples, and the picked one is kept" {
  tab = open_small_board("/orchards/done")
  tab.click("More")
  tab.click("Start its next crop")
  expect tab.texts(css(".prospects h2")) == ["Not sampled yet"]
  tab.click("Board")
  expect columns(tab) == ["New Done", "Ready Patchy Rising", "Clear", "Done"]
}
