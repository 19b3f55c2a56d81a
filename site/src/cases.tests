// Whole walks through the page, each of which crosses several screens or forms.
import json
import test_tabs { BrowserTab, css, open_tab, wait }
import ./helpers {
  columns, easy_terms, four_orchards, load_rows, open_board, reach, record_load, to_pick,
  type_dried, type_weights,
}
import ./rules/board { Board }
import ./rules/values { even_sample, march }

with test_tabs

test "README's example runs as shown" {
  set_time_limit(120s)
  tab = open_tab("/")
  tab.click("Weigh a sample: Tetu Highlands")
  type_weights(tab, List.filled_by(10, at => ("20", if at < 9 { "4.8" } else { "4.2" })))
  tab.click("Save sample")
  expect tab.texts(css("#sample .figure")) == ["23.7%", "21.0%", "10"]
  tab.click("Clear for picking: Tetu Highlands")
  expect to_pick(tab) == ["Maragua River 6.0", "Chania Bend 3.5", "Tetu Highlands 7.5"]
  expect tab.texts(css(".picking-list .total")) == ["Total: 17.0 t"]
}

fn alerts(tab: BrowserTab) -> List<Text> { tab.texts(css("form .alert")) }

test "an orchard's form keeps its message until it's saved again" {
  tab = open_board(four_orchards())
  tab.click("Add an orchard")
  tab.type("Orchard name", "Elm")
  tab.click("Save orchard")
  message = "Estimate the crop, which the supply forecast needs."
  expect alerts(tab) == [message]
  tab.type("Crop in tonnes", "3")
  expect alerts(tab) == [message]
}

test "a buyer's form has no message until it's saved, and then follows the typing" {
  tab = open_board(four_orchards(), "/buyers")
  tab.click("Edit Easy")
  tab.type("Least average, %", "23.55")
  expect alerts(tab) == []
  tab.click("Save buyer")
  expect alerts(tab)
    == ["Enter each percentage as a number. Use one decimal at most, and no thousands separator."]
  tab.type("Least average, %", "101")
  expect alerts(tab) == ["A share must be from 0 to 100%."]
  tab.type("Least average, %", "24.1")
  expect alerts(tab) == ["These limits withdraw the clearance of Brook and Acacia."]
}

table Form | address: Str      | opens_by: Str      | stays_open: Bool {
  orchard  | "/"               | "Add an orchard"   | true
  buyer    | "/buyers"         | "Add a buyer"      | true
  load     | "/orchards/brook" | "Record a load"    | true
  booking  | "/orchards/dale"  | "Change day: Dale" | false
}

test "Escape closes every form, and a click outside closes only a booking" {
  set_time_limit(120s)
  (form, is_escape) = (each(Form.all), each(true, false))
  tab = open_board(four_orchards(), form.address)
  tab.click(form.opens_by)
  expect tab.count(css("dialog")) == 1
  if is_escape {
    tab.press("escape")
  } else {
    tab.point_at(css("dialog"), -20.0, -20.0)
    tab.pointer_down()
    tab.pointer_up()
  }

  expect tab.count(css("dialog")) == if form.stays_open and not is_escape { 1 } else { 0 }
}

test "a weight and a load are each read by their own rule" {
  set_time_limit(120s)
  tab = open_board(four_orchards(), "/orchards/cedar/weigh")
  type_dried(tab, ["21.500", "21,500", "٢١"])
  expect tab.texts(css(".share strong")) == ["21.5%"]
  refused = "The dried weight must be from 0.01 to 5000 g, with two decimals at most."
  expect tab.texts(css(".sheet li:not(:first-child) .danger")) == [refused, refused]

  tab.visit("/orchards/brook")
  (tonnes, day) = each(("21.500", "2027-03-01"), ("2.55", ""))
  record_load(tab, tonnes, day)
  expect alerts(tab)
    == ["Enter the load as a number. Use one decimal at most, and no thousands separator."]
}

test "a mark that's put on behind a question refuses its answer, unless it's undone first" {
  set_time_limit(120s)
  is_undone = each(false, true)
  marker = open_board(four_orchards(), "/orchards/cedar/weigh")
  type_dried(marker, ["", "", ""])
  asker = open_tab("/")
  asker.click("Clear for picking: Cedar")
  reach(marker, "/orchards/cedar", ["More", "Mark to pick first"])
  if is_undone { marker.click("Undo") }
  asker.click("Clear without waiting")
  expect columns(asker)[2] == if is_undone { "Acacia Brook Cedar" } else { "Acacia Brook" }
  expect asker.screen().contains("This orchard has changed since you were asked") == not is_undone
}

test "a sheet that changes behind the second of two questions refuses its answer" {
  set_time_limit(120s)
  asker = open_board(four_orchards(), "/orchards/brook/weigh")
  type_dried(asker, [""])
  asker.click("Board")
  asker.click("Mark as picked: Brook")
  expect asker.is_visible("Mark Brook as picked while a sample is being dried?")
  asker.click("Mark without waiting")
  wait(1s)
  expect asker.is_visible("Mark Brook as picked with no loads?")
  open_tab("/orchards/brook/weigh").type("Fruit 1 dried", "24")
  asker.click("Mark it anyway")
  expect columns(asker)[2] == "Acacia Brook"
  expect asker.has_text(css(".toasts"), "Its sheet has changed since you were asked")
}

test "a picking is dated the day that its question is accepted" {
  tab = open_board(four_orchards(), "/orchards/brook")
  tab.click("Mark as picked: Brook")
  wait(24h)
  tab.click("Mark it anyway")
  expect tab.texts(css(".prospects h2")) == ["Picked Tue 2 Mar"]
}

test "a backdated load rests on the sample of its day with no question, however old that is" {
  var board = four_orchards()
  board.apply("acacia", :remove_sample(march(-4)), march(1))
  board.apply("acacia", :save_sample(even_sample(-89, 24), none), march(-89))
  board.apply("acacia", :clear, march(-88))
  board.apply("acacia", :save_sample(even_sample(0, 25), none), march(0))
  tab = open_board(board, "/orchards/acacia")
  record_load(tab, "2.0", "2027-02-27")
  expect tab.count(css("dialog")) == 0
  expect load_rows(tab) == ["Sat 27 Feb | 2.0 | {easy_terms} | 1 Dec 2026 | 24.0% | 24.0%"]
  expect to_pick(tab) == ["Acacia 10.0", "Brook 10.0"]
}

test "removing wrong entries takes back a picking that's before a sample, and keeps the rest" {
  var board = four_orchards()
  board.apply("acacia", :save_sample(even_sample(-1, 25), none), march(1))
  board.apply("acacia", :pick, march(1))
  edited = json.encode(board).replace(`"picked_on":"2027-03-01"`, `"picked_on":"2027-02-26"`)
  tab = open_board(json.decode<Board>(edited))
  expect tab.has_text(css(".notice"), "1 orchard is set aside")
  expect to_pick(tab) == ["Brook 15.0"]
  tab.visit("/records")
  tab.click("Remove wrong entries: Acacia")
  tab.click("Remove them")
  tab.visit("/orchards/acacia")
  expect tab.texts(css(".prospects h2")) == ["Cleared Thu 25 Feb"]
  expect tab.texts(css("#sample .figure"))[0] == "25.0%"
  expect to_pick(tab) == ["Acacia 12.0", "Brook 8.0"]
}
