import test_tabs { css, open_tab }
import ../helpers { columns, open_small_board }

with test_tabs

test "each buyer's limits and orchards are listed" {
  tab = open_small_board("/buyers")
  expect tab.texts(css(".buyers dd")) == ["23.0%", "21.0%", "3", "25.0%", "22.0%", "3"]
  expect tab.texts(css(".buyers .muted")) == ["5 orchards", "1 orchard"]
}

test "raising a limit warns of what it withdraws, and spares what's been picked" {
  tab = open_small_board("/buyers")
  tab.click("Edit Usual")
  tab.type("Least average, %", "25")
  expect tab.count(css(".alert")) == 0
  tab.type("Least average, %", "25.1")
  expect tab.texts(css(".alert")) == ["These limits withdraw the clearance of Clear."]
  tab.click("Save buyer")
  tab.click("Board")
  expect columns(tab)[2..] == ["", "Done"]
}

test "renaming a buyer leaves their limits as they were" {
  tab = open_small_board("/buyers")
  tab.click("Edit Strict")
  tab.type("Buyer's name", "Stern")
  tab.click("Save buyer")
  expect tab.texts(css(".buyers h2")) == ["Usual", "Stern"]
  expect tab.texts(css(".buyers dd"))[3..] == ["25.0%", "22.0%", "3"]
}

test "a buyer needs a name, and limits that make sense" {
  tab = open_small_board("/buyers")
  tab.click("Add a buyer")
  tab.click("Save buyer")
  expect tab.is_visible("Give the buyer a name.")
  tab.type("Buyer's name", "Third")
  for (weakest, message) in [
    ("23.1", "can't be above"), ("0", "pass any fruit"), ("", "all three"),
  ] {
    tab.type("Least for any fruit, %", weakest)
    tab.click("Save buyer")
    expect tab.has_text(css(".alert"), message)
  }

  tab.type("Least for any fruit, %", "20.5")
  tab.click("Save buyer")
  expect tab.texts(css(".buyers dd"))[6..] == ["23.0%", "20.5%", "10"]
  tab.click("Remove Third")
  expect tab.texts(css(".buyers h2")) == ["Usual", "Strict"]
}

test "a buyer who has orchards isn't removed" {
  tab = open_small_board("/buyers")
  tab.click("Remove Strict")
  expect tab.is_visible("A buyer can't be removed while they have orchards on the board.")
  expect tab.texts(css(".buyers h2")) == ["Usual", "Strict"]
}

test "a form that was left open doesn't put back limits that another tab has raised" {
  tab = open_small_board("/buyers")
  tab.click("Edit Usual")
  other = open_tab("/buyers")
  other.click("Edit Usual")
  other.type("Least average, %", "26")
  other.click("Save buyer")
  tab.type("Buyer's name", "Exporter")
  tab.click("Save buyer")
  expect other.texts(css(".buyers dd"))[0] == "26.0%"
}
