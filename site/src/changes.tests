// What has to hold for every way that the page has of changing a board that's in use.
import json
import test_tabs { BrowserTab, css, open_tab, wait }
import ./helpers {
  backup_of, choose_backup, on_card, open_across_midnight, open_board, reach, small_board,
  type_weights,
}
import ./rules/buyer { Buyer }
import ./rules/fruit { Percent }
import ./rules/values { details_of, march, sample_on, usual_buyer }

with test_tabs

table Edit       | address: Str                          | opens_by: List<Text>            | button: Str {
  add_orchard    | "/"                                   | ["Add an orchard"]              | "Save orchard"
  edit_orchard   | "/orchards/new"                       | ["More", "Edit details"]        | "Save orchard"
  remove_orchard | "/orchards/new"                       | ["More"]                        | "Remove orchard"
  remove_sampled | "/orchards/rising"                    | ["More", "Remove orchard"]      | "Remove it"
  next_crop      | "/orchards/done"                      | ["More"]                        | "Start its next crop"
  save_sample    | "/orchards/new/weigh"                 | []                              | "Save sample"
  correct_sample | "/orchards/rising/samples/2027-02-26" | []                              | "Save sample"
  remove_sample  | "/orchards/rising"                    | []                              | "Remove"
  book           | "/sampling"                           | ["Book a day: New"]             | "Book"
  remove_booking | "/orchards/patchy"                    | ["Change day: Patchy"]          | "Remove booking"
  mark           | "/orchards/new"                       | ["More"]                        | "Mark to pick first"
  unmark         | "/orchards/clear"                     | ["More"]                        | "Don't pick first"
  clear          | "/"                                   | []                              | "Clear for picking: Ready"
  withdraw       | "/orchards/clear"                     | ["More"]                        | "Withdraw clearance"
  record_load    | "/orchards/clear"                     | ["Record a load"]               | "Save load"
  remove_load    | "/orchards/clear"                     | []                              | "Remove the load of 2.0 t on Sun 28 Feb"
  pick           | "/"                                   | []                              | "Mark as picked: Clear"
  unpick         | "/orchards/done"                      | ["More"]                        | "Mark as not picked"
  set_capacity   | "/supply"                             | []                              | "Set capacity"
  add_buyer      | "/buyers"                             | ["Add a buyer"]                 | "Save buyer"
  edit_buyer     | "/buyers"                             | ["Edit Usual"]                  | "Save buyer"
  remove_buyer   | "/buyers"                             | []                              | "Remove Spare"
  wrong_entries  | "/records"                            | ["Remove wrong entries: Ahead"] | "Remove them"
  empty          | "/records"                            | ["Empty the board"]             | "Remove them all"
  restore        | "/records"                            | []                              | "Replace the board"
}

fn starting_board() -> Board {
  var start = small_board()
  start.save_buyer(Buyer { ..usual_buyer, id: "spare", name: "Spare" })
  start.apply("patchy", :book(march(9)), march(1))
  start.apply("clear", :record_load("first", march(0), 2), march(1))
  start.apply("clear", :set_pick_first(true), march(1))
  start.add_orchard("ahead", details_of("Ahead"), usual_buyer.id)
  start.apply("ahead", :save_sample(sample_on(31, [20]), none), march(31))
  start
}

// Fills in New's sheet, and then does all of an edit but to press its button.
fn open_and_begin(way: Edit) -> BrowserTab {
  tab = open_board(starting_board(), "/orchards/new/weigh")
  type_weights(tab, [("20", "4"), ("20", "5")])
  reach(tab, way.address, way.opens_by)
  match way {
    :add_orchard | :edit_orchard => {
      tab.type("Orchard name", "Hilltop")
      tab.type("Crop in tonnes", "3")
    }
    :correct_sample => tab.type("Fruit 1 dried", "20")
    :record_load => tab.type("Load in tonnes", "3")
    :set_capacity => tab.type("Weekly capacity, t", "30")
    :add_buyer | :edit_buyer => tab.type("Buyer's name", "Exporter")
    :restore => choose_backup(tab, json.encode(Board()))
    else => {}
  }

  tab
}

fn is_as_it_started(tab: BrowserTab) -> Bool {
  tab.visit("/orchards/new/weigh")
  tab.texts(css(".share strong")) == ["20.0%", "25.0%"] and backup_of(tab) == starting_board()
}

test "Undo leaves the board and the sheets as they were before any change" {
  set_time_limit(240s)
  way = each(Edit.all)
  tab = open_and_begin(way)
  tab.click(way.button)
  wait(1s)
  tab.click("Undo")
  expect is_as_it_started(tab)
}

test "a double click makes just one change" {
  set_time_limit(240s)
  way = each(Edit.all)
  tab = open_and_begin(way)
  tab.double_click(way.button)
  wait(1s)
  expect tab.count("Undo") == 1
}

// The ways in which a clearance comes to rest on a sample.
type Basis = cleared | later_sample | corrected | latest_removed | latest_backdated

// Has New's clearance rest on fruit of 30%, 30% and `share`, unless the page asks first.
fn rest_clearance_on(share: Percent, basis: Basis) -> (BrowserTab, Board) {
  var start = small_board()
  (older, newer) = (sample_on(-7, [30, 30, share]), sample_on(-1, [24, 25, 26]))
  start.apply("new", :save_sample(older, none), march(1))
  if basis != :cleared {
    start.apply("new", :save_sample(newer, none), march(1))
    start.apply("new", :clear, march(1))
  }

  tab = open_board(start, "/orchards/new")
  match basis {
    :cleared => tab.click("Clear for picking: New")
    :latest_removed => tab.click("Remove")
    :later_sample | :corrected => {
      tab.click(if basis == :corrected { "Correct" } else { "Weigh a sample: New" })
      type_weights(tab, [("100", "30"), ("100", "30"), ("100", "{share}")])
      tab.click("Save sample")
    }
    :latest_backdated => {
      tab.click("Correct")
      tab.type("Day the fruit was taken", "2027-02-01")
      tab.click("Save sample")
    }
  }

  (tab, start)
}

test "a clearance comes to rest on an unusual fruit only if the officer agrees" {
  set_time_limit(240s)
  basis = each(Basis.all)
  (tab, start) = rest_clearance_on(40.1, basis)
  expect tab.count(css("dialog")) == 1
  if each(true, false) {
    tab.click(if basis == :cleared { "Clear anyway" } else { "Keep it cleared" })
    expect tab.texts(css(".stepper [aria-current]")) == ["Cleared"]
    expect tab.texts(css(".tray strong")) == ["30.0%", "30.0%", "40.1%"]
  } else {
    tab.click("Cancel")
    expect backup_of(open_tab("/")) == start
  }
}

test "a clearance comes to rest on usual fruit with no question" {
  set_time_limit(240s)
  (tab, _) = rest_clearance_on(40, each(Basis.all))
  expect tab.texts(css(".stepper [aria-current]")) == ["Cleared"]
  expect tab.texts(css(".tray strong")) == ["30.0%", "30.0%", "40.0%"]
}

// Each field of each form that edits what's already on the board.
table Field    | form: Edit      | label: Str               | typed: Str {
  buyer_name   | :edit_buyer     | "Buyer's name"           | "Elsewhere"
  average      | :edit_buyer     | "Least average, %"       | "26"
  weakest      | :edit_buyer     | "Least for any fruit, %" | "22"
  fruit        | :edit_buyer     | "Fruit in a sample"      | "4"
  orchard_name | :edit_orchard   | "Orchard name"           | "Elsewhere"
  grower       | :edit_orchard   | "Grower"                 | "Kamau"
  buyer        | :edit_orchard   | "Buyer"                  | "Strict"
  fresh        | :correct_sample | "Fruit 2 fresh"          | "120"
  dried        | :correct_sample | "Fruit 3 dried"          | "18"
}

test "no form saves over what another tab has changed since it was opened" {
  set_time_limit(240s)
  field = each(Field.all)
  tab = open_and_begin(field.form)
  other = open_tab("/")
  reach(other, field.form.address, field.form.opens_by)
  other.type(field.label, field.typed)
  other.click(field.form.button)
  theirs = backup_of(other)
  expect theirs != starting_board()
  tab.click(field.form.button)
  expect backup_of(other) == theirs
  expect tab.has_text(css("form .alert.danger"), "has been changed since you opened it")
}

test "a form is saved if the other tab changed something else" {
  set_time_limit(240s)
  form = each(Edit.edit_buyer, :edit_orchard, :correct_sample)
  tab = open_and_begin(form)
  other = open_tab("/")
  for id in ["new", "rising"] {
    other.visit("/orchards/{id}/weigh")
    type_weights(other, [("20", "4"), ("20", "5")])
    other.click("Save sample")
  }

  tab.click(form.button)
  expect tab.has_text(css(".toasts"), "is saved.")
}

type Dated = sheet | sample | clearance | load | picking | booking

// A press that isn't by a pointer or a key is what a screen reader makes.
type Press = by_pointer | by_key | by_screen_reader

fn press(tab: BrowserTab, target: Str, how: Press) {
  match how {
    :by_pointer => tab.click(target)
    :by_key => tab.press_in(target, "enter")
    :by_screen_reader => tab.fire_event(target, "click")
  }
}

test "whatever is dated gets the day on which it's done, however lately that began" {
  set_time_limit(240s)
  (dated, how) = (each(Dated.all), each(Press.all))
  tab = open_across_midnight(match dated {
    :booking => "/sampling"
    :load => "/orchards/clear"
    else => "/"
  })

  match dated {
    :sheet | :sample => press(tab, "Weigh a sample: New", how)
    :clearance => press(tab, "Clear for picking: Ready", how)
    :load => press(tab, "Record a load", how)
    :picking => press(tab, "Mark as picked: Clear", how)
    :booking => press(tab, "Book a day: New", how)
  }

  match dated {
    :sheet => expect tab.value("Day the fruit was taken") == "2027-03-02"
    :sample => {
      type_weights(tab, [("20", "4")])
      tab.click("Save sample")
      expect tab.texts(css("#sample h2")) == ["Latest sample, Tue 2 Mar"]
    }
    :clearance => expect on_card(tab, "ready", "li") == ["Cleared Tue 2 Mar"]
    :load => expect tab.value("Day it was picked") == "2027-03-02"
    :picking => expect on_card(tab, "clear", "li") == ["Picked Tue 2 Mar"]
    :booking => expect tab.value("Day") == "2027-03-02"
  }
}
