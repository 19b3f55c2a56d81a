import json
import test_tabs { css, open_blank_tab, open_tab }
import ../helpers {
  backup_of, choose_backup, columns, four_orchards, open_board, open_small_board, small_board,
  store_board_json, type_weights,
}
import ../rules/buyer { Buyer, Limits }
import ../rules/values { march, sample_on, usual_buyer }

with test_tabs

test "a backup carries the board to another browser" {
  tab = open_small_board("/records")
  expect not tab.is_visible("Download what was saved")
  tab.click("Download a backup")
  expect tab.downloads()[0].name == "avocado-board-2027-03-01.json"
  phone = open_tab("/records", browser: "phone")
  choose_backup(phone, tab.downloads()[0].text())
  expect phone.has_text(css("dialog"), "The backup has 6 orchards.")
  phone.click("Replace the board")
  expect columns(phone) == ["New", "Ready Patchy Rising", "Clear", "Done"]
  expect not phone.is_visible("Start my own board")
}

// What the release before "Pick first" wrote for `four_orchards`.
const backup_before_marks: List<Text> = [
  `{"buyers":{"easy":{"id":"easy","name":"Easy","limits":{"average":23.0,"weakest":20.0,"fruit":3}}},`,
  `"orchards":{"dale":{"id":"dale",`,
  `"details":{"name":"Dale","grower":"Wanjiru","place":"Kandara","variety":"Hass","crop":8.0},`,
  `"buyer":{"id":"easy","name":"Easy","limits":{"average":23.0,"weakest":20.0,"fruit":3}},`,
  `"samples":[{"day":"2027-02-22",`,
  `"fruits":[{"fresh":100.00,"dried":22.00},{"fresh":100.00,"dried":22.00},{"fresh":100.00,"dried":22.00}]}],`,
  `"struck_out":[],"loads":[]},`,
  `"cedar":{"id":"cedar",`,
  `"details":{"name":"Cedar","grower":"Wanjiru","place":"Kandara","variety":"Hass","crop":6.0},`,
  `"buyer":{"id":"easy","name":"Easy","limits":{"average":23.0,"weakest":20.0,"fruit":3}},`,
  `"samples":[{"day":"2027-02-20",`,
  `"fruits":[{"fresh":100.00,"dried":24.00},{"fresh":100.00,"dried":24.00},{"fresh":100.00,"dried":24.00}]}],`,
  `"struck_out":[],"loads":[]},`,
  `"brook":{"id":"brook",`,
  `"details":{"name":"Brook","grower":"Wanjiru","place":"Kandara","variety":"Hass","crop":15.0},`,
  `"buyer":{"id":"easy","name":"Easy","limits":{"average":23.0,"weakest":20.0,"fruit":3}},`,
  `"samples":[{"day":"2027-02-26",`,
  `"fruits":[{"fresh":100.00,"dried":24.00},{"fresh":100.00,"dried":24.00},{"fresh":100.00,"dried":24.00}]}],`,
  `"struck_out":[],"cleared_on":"2027-02-27","loads":[]},`,
  `"acacia":{"id":"acacia",`,
  `"details":{"name":"Acacia","grower":"Wanjiru","place":"Kandara","variety":"Hass","crop":12.0},`,
  `"buyer":{"id":"easy","name":"Easy","limits":{"average":23.0,"weakest":20.0,"fruit":3}},`,
  `"samples":[{"day":"2027-02-24",`,
  `"fruits":[{"fresh":100.00,"dried":24.00},{"fresh":100.00,"dried":24.00},{"fresh":100.00,"dried":24.00}]}],`,
  `"struck_out":[],"cleared_on":"2027-02-25","loads":[]}},`,
  `"capacity":20.0}`,
]

test "a board from before marks has none, whether it's restored or was left in the browser" {
  earlier = backup_before_marks.join("")
  tab = open_blank_tab()
  if each(true, false) {
    tab.visit("/records")
    choose_backup(tab, earlier)
    tab.click("Replace the board")
  } else {
    store_board_json(tab, earlier)
  }

  expect backup_of(tab) == four_orchards()
}

test "a backup leaves out unfinished sheets, and Records says so" {
  tab = open_small_board("/orchards/new/weigh")
  type_weights(tab, [("123.45", "")])
  tab.click("Records")
  expect tab.has_text(css("main"), "It leaves out unfinished sheets.")
  tab.click("Download a backup")
  expect tab.downloads()[0].text() == json.encode(small_board())
}

test "a backup can't bring in a clearance that its weights don't support" {
  forged = json.encode(small_board()).replace(`"dried":24.00`, `"dried":14.00`)
  for contents in [forged, "", "\{}"] {
    tab = open_small_board("/records")
    choose_backup(tab, contents)
    expect tab.has_text(css(".toasts"), "That file isn't a backup")
    expect tab.count(css("dialog")) == 0
    tab.close()
  }
}

test "a saved clearance isn't read if its weights, or its buyer's limits, no longer support it" {
  sound = json.encode(small_board())
  buyer = `"usual":{"id":"usual","name":"Usual","limits":{"average":`
  (from, to) = each((`"dried":24.00`, `"dried":14.00`), ("{buyer}23.0", "{buyer}26.0"))
  tab = open_blank_tab()
  store_board_json(tab, sound.replace(from, to))
  tab.visit("/")
  expect tab.has_text(css(".notice"), "Your saved board can't be read")
}

test "the board is neither replaced nor emptied if the officer cancels" {
  tab = open_small_board("/records")
  choose_backup(tab, json.encode(Board()))
  tab.click("Cancel")
  tab.click("Empty the board")
  tab.click("Cancel")
  expect backup_of(tab) == small_board()
}

test "the spreadsheet has a row for each fruit" {
  tab = open_small_board("/records")
  tab.click("Download the samples")
  lines = tab.downloads()[0].text().lines()
  expect lines.size == 19
  expect lines[4] == "Rising,Wanjiru,Usual,Sampled,2027-02-26,1,100.00,20.40,20.4,"
  expect lines[18] == "Done,Wanjiru,Usual,Picked,2027-02-19,3,100.00,26.00,26.0,"
}

test "the spreadsheet has an orchard's struck-out fruit after its other fruit" {
  var board = small_board()
  board.apply("rising", :save_sample(sample_on(-16, [20]), sample_on(-16, [19, 20, 21])), march(1))
  tab = open_board(board, "/records")
  tab.click("Download the samples")
  lines = tab.downloads()[0].text().lines()
  expect lines[0].ends_with(",Dry matter %,Struck out")
  expect lines[4..9] == [
    "Rising,Wanjiru,Usual,Sampled,2027-02-26,3,100.00,22.40,22.4,",
    "Rising,Wanjiru,Usual,Sampled,2027-02-12,1,100.00,19.00,19.0,corrected",
    "Rising,Wanjiru,Usual,Sampled,2027-02-12,2,100.00,20.00,20.0,corrected",
    "Rising,Wanjiru,Usual,Sampled,2027-02-12,3,100.00,21.00,21.0,corrected",
    "Ready,Wanjiru,Usual,Sampled,2027-02-28,1,100.00,22.00,22.0,",
  ]
}

test "the loads' spreadsheet has each load as it was recorded, picked orchards' too" {
  var board = small_board()
  board.apply("done", :unpick, march(1))
  board.apply("done", :record_load("a", march(-7), 30.5), march(1))
  board.apply("done", :pick, march(1))
  board.apply("clear", :record_load("b", march(1), 5), march(1))
  stricter = Buyer {
    ..usual_buyer,
    name: "Renamed",
    limits: Limits { average: 24.5, weakest: 22, fruit: 2 },
  }

  board.save_buyer(stricter, replaces: usual_buyer)
  board.apply("clear", :record_load("c", march(0), 2), march(1))
  board.apply("clear", :remove_sample(march(-4)), march(1))
  tab = open_board(board, "/records")
  tab.click("Download the loads")
  expect tab.downloads()[0].name == "avocado-loads-2027-03-01.csv"
  lines = tab.downloads()[0].text().lines()
  expect lines[0].ends_with(
    "Orchard,Grower,Picked,Tonnes,Buyer,Least average %,Least for any fruit %,Fruit in a sample,Sampled,Average %,Weakest fruit %"
  )
  expect lines[1..] == [
    "Clear,Wanjiru,2027-02-28,2.0,Renamed,24.5,22.0,2,2027-02-24,25.0,24.0",
    "Clear,Wanjiru,2027-03-01,5.0,Usual,23.0,21.0,3,2027-02-24,25.0,24.0",
    "Done,Wanjiru,2027-02-21,30.5,Usual,23.0,21.0,3,2027-02-19,25.0,24.0",
  ]
}

test "someone leaves the example, and takes their own orchard from nothing to picked" {
  tab = open_tab("/")
  tab.click("Start my own board")
  tab.click("Remove them all")
  tab.click("Add a buyer")
  tab.type("Buyer's name", "Exporter")
  tab.type("Fruit in a sample", "2")
  tab.click("Save buyer")
  tab.click("Add the first orchard")
  tab.type("Orchard name", "Home")
  tab.type("Crop in tonnes", "3")
  tab.click("Save orchard")
  tab.click("Weigh a sample: Home")
  type_weights(tab, [("30", "7"), ("30", "6.8")])
  tab.click("Save sample")
  tab.click("Clear for picking: Home")
  tab.visit("/")
  tab.click("Mark as picked: Home")
  expect columns(tab) == ["", "", "", "Home"]
}

test "an empty board has something to say on each screen, and offers the example" {
  tab = open_small_board("/records")
  tab.click("Empty the board")
  tab.click("Remove them all")
  for (screen, words) in [
    ("Sampling", "No samples are due"),
    ("Supply", "Nothing is expected"),
    ("Buyers", "Add a buyer to set"),
  ] {
    tab.click(screen)
    expect tab.has_text(css("main"), words)
  }

  tab.click("Board")
  tab.click("Show the example")
  expect tab.is_visible("Start my own board")
}

test "a saved board that can't be read is reported, and can be downloaded" {
  tab = open_blank_tab()
  tab.store(:local, "board", "half a board")
  tab.visit("/")
  tab.click("Download what was saved")
  expect tab.downloads()[0].text() == "half a board"
}

test "when the board can't be stored, the page says so and keeps the sheet" {
  tab = open_small_board("/orchards/new/weigh")
  type_weights(tab, [("20", "5")])
  tab.set_storage_full(true)
  tab.click("Save sample")
  expect tab.has_text(css(".notice"), "This browser couldn't save your changes")
  expect tab.texts(css(".tray strong")) == ["25.0%"]
  tab.set_storage_full(false)
  tab.visit("/orchards/new/weigh")
  expect tab.value("Fruit 1 dried") == "5"
}

test "a board that can't be read can still be downloaded after a click on the example" {
  tab = open_blank_tab()
  tab.store(:local, "board", "half a board")
  tab.visit("/")
  tab.click("Clear for picking: Kandara Ridge")
  tab.click("Records")
  expect tab.is_visible("Download what was saved")
}

type Overwrite = change | undo | empty | restore

test "whatever is saved over a board that can't be read, Records has it to the letter" {
  tab = open_blank_tab()
  tab.store(:local, "board", "half a board")
  tab.visit("/")
  way = each(Overwrite.all)
  match way {
    :change | :undo => {
      tab.click("Clear for picking: Kandara Ridge")
      if way == :undo { tab.click("Undo") }
    }
    :empty => {
      tab.click("Records")
      tab.click("Empty the board")
      tab.click("Remove them all")
    }
    :restore => {
      tab.click("Records")
      choose_backup(tab, json.encode(small_board()))
      tab.click("Replace the board")
    }
  }

  tab.visit("/records")
  expect tab.is_visible("Download what was saved")
  tab.click("Download what was saved")
  expect tab.downloads()[0].text() == "half a board"
}
