// What has to hold for every way that the page has of changing the board.
import json
import test_tabs { BrowserTab, css, wait }
import ./helpers { backup_of, choose_backup, open_board, small_board, type_weights }
import ./rules/buyer { Buyer }
import ./rules/helpers as values { usual_buyer }

with test_tabs

table Edit       | address: Str                          | opens_by: Str     | button: Str {
  add_orchard    | "/"                                   | "Add an orchard"  | "Save orchard"
  edit_orchard   | "/orchards/new"                       | "More"            | "Save orchard"
  remove_orchard | "/orchards/new"                       | "More"            | "Remove orchard"
  next_crop      | "/orchards/done"                      | "More"            | "Start its next crop"
  save_sample    | "/orchards/new/weigh"                 | ""                | "Save sample"
  correct_sample | "/orchards/rising/samples/2027-02-26" | ""                | "Save sample"
  remove_sample  | "/orchards/rising"                    | ""                | "Remove"
  book           | "/sampling"                           | "Book a day: New" | "Book"
  clear          | "/"                                   | ""                | "Clear for picking: Ready"
  withdraw       | "/orchards/clear"                     | "More"            | "Withdraw clearance"
  pick           | "/"                                   | ""                | "Mark as picked: Clear"
  unpick         | "/orchards/done"                      | "More"            | "Mark as not picked"
  add_buyer      | "/buyers"                             | "Add a buyer"     | "Save buyer"
  edit_buyer     | "/buyers"                             | "Edit Usual"      | "Save buyer"
  remove_buyer   | "/buyers"                             | ""                | "Remove Spare"
  empty          | "/records"                            | "Empty the board" | "Remove them all"
  restore        | "/records"                            | ""                | "Replace the board"
}

fn starting_board() -> Board {
  var start = small_board()
  start.save_buyer(Buyer { ..usual_buyer, id: "spare", name: "Spare" })
  start
}

// Fills in New's sheet, and then does all of an edit but to press its button.
fn open_and_begin(way: Edit) -> BrowserTab {
  tab = open_board(starting_board(), "/orchards/new/weigh")
  type_weights(tab, [("20", "4"), ("20", "5")])
  tab.visit(way.address)
  if way.opens_by != "" { tab.click(way.opens_by) }
  if way == :edit_orchard { tab.click("Edit details") }
  match way {
    :add_orchard | :edit_orchard => {
      tab.type("Orchard name", "Hilltop")
      tab.type("Crop in tonnes", "3")
    }
    :correct_sample => tab.type("Fruit 1 dried", "20")
    :add_buyer | :edit_buyer => tab.type("Buyer's name", "Exporter")
    :restore => choose_backup(tab, json.encode(Board()))
    else => {}
  }

  tab
}

fn is_as_it_started(tab: BrowserTab) -> Bool {
  tab.visit("/orchards/new/weigh")
  tab.texts(css(".share strong")) == ["20.0%", "25.0%"] and backup_of(tab) == starting_board()
}

test "Undo leaves the board and the sheets as they were before any change" {
  set_time_limit(120s)
  way = each(Edit.all)
  tab = open_and_begin(way)
  tab.click(way.button)
  wait(1s)
  tab.click("Undo")
  expect is_as_it_started(tab)
}

test "a double click makes just one change" {
  set_time_limit(120s)
  way = each(Edit.all)
  tab = open_and_begin(way)
  tab.double_click(way.button)
  wait(1s)
  expect tab.count("Undo") == 1
}
