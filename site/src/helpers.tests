// Boards whose figures are easy to work out by hand, and the steps that page tests share. Tests run
// on Monday 1 March 2027.
import json
import test_tabs { BrowserTab, css, open_blank_tab, wait }
import ./rules/board { Board }
import ./rules/buyer { Buyer }
import ./rules/load { LoadId }
import ./rules/orchard { OrchardId }
import ./rules/sample { Sample }
import ./rules/sheet { Sheet }
import ./rules/tonnes { Tonnage }
import ./rules/values {
  details_of, easy_buyer, even_sample, march, sample_on, strict_buyer, usual_buyer,
}

fn add(edit board: Board, name: Str, crop: Tonnage, samples: [Sample], buyer: Buyer = usual_buyer) {
  id = OrchardId(name.lower_ascii())
  board.add_orchard(id, details_of(name, crop), buyer.id)
  for sample in samples { board.apply(id, :save_sample(sample, none), march(1)) }
}

// The usual buyer asks for an average of 23% and a weakest fruit of 21%, on three fruit.
pub fn small_board() -> Board {
  var board = Board()
  for buyer in [usual_buyer, strict_buyer] { board.save_buyer(buyer) }
  add(edit board, "New", 1, [])

  // It gains 0.1 a day and has 1.6 to go, so it's ready on 14 March.
  add(edit board, "Rising", 2, [sample_on(-16, [19, 20, 21]), sample_on(-2, [20.4, 21.4, 22.4])])
  add(edit board, "Ready", 4, [sample_on(0, [22, 23, 25.5])])

  // It has no trend, so it's due after two weeks, and has 2 points to gain at 0.5 a week.
  add(edit board, "Patchy", 8, [sample_on(-15, [20, 27, 28])], buyer: strict_buyer)
  add(edit board, "Clear", 16, [sample_on(-4, [24, 25, 26])])
  board.apply("clear", :clear, march(-3))
  add(edit board, "Done", 32, [sample_on(-9, [24, 25, 26])])
  board.apply("done", :clear, march(-8))
  board.apply("done", :pick, march(-7))
  board
}

// A board with just Ridge, which has 10 t for the easy buyer.
pub fn ridge_with(samples: [Sample]) -> Board {
  var board = Board()
  board.save_buyer(easy_buyer)
  add(edit board, "Ridge", 10, samples, buyer: easy_buyer)
  board
}

// They're for the easy buyer, and are added in the opposite order to the plan's. Dale is forecast
// for 8 March, Cedar has passed, and Brook was cleared on 27 February, two days after Acacia. The
// capacity is 20 t.
pub fn four_orchards() -> Board {
  var board = Board()
  board.save_buyer(easy_buyer)
  add(edit board, "Dale", 8, [even_sample(-6, 22)], buyer: easy_buyer)
  add(edit board, "Cedar", 6, [even_sample(-8, 24)], buyer: easy_buyer)
  add(edit board, "Brook", 15, [even_sample(-2, 24)], buyer: easy_buyer)
  board.apply("brook", :clear, march(-1))
  add(edit board, "Acacia", 12, [even_sample(-4, 24)], buyer: easy_buyer)
  board.apply("acacia", :clear, march(-3))
  board.set_capacity(20)
  board
}

// Those orchards, after one of them has had loads on these days of March.
pub fn four_with_loads(id: OrchardId, loads: [(Int, Tonnage)]) -> Board {
  var board = four_orchards()
  for at, (day, tonnes) in loads {
    board.apply(id, :record_load(LoadId("{at}"), march(day), tonnes), march(day))
  }

  board
}

// Plots 0 to 149 have 0.4 t each. The first hundred are cleared, and the rest have passed.
pub fn many_small_orchards() -> Board {
  var board = Board()
  board.save_buyer(usual_buyer)
  for number in 0..150 {
    add(edit board, "Plot {number}", 0.4, [even_sample(0, 24)])
    if number < 100 { board.apply(OrchardId("plot {number}"), :clear, march(1)) }
  }

  board
}

// What the page keeps in storage, for a board's JSON and for some sheets.
pub fn board_text(encoded: Str) -> Text { `{"board":` + encoded + "}" }

pub fn sheets_text(sheets: [(Str, Sheet)]) -> Text {
  `{"sheets":{` + sheets.map(((id, sheet)) => "\"{id}\":{json.encode(sheet)}").join(",") + "}}"
}

// A blank tab can't write to :unsent, so the board is left for the page to move there. That's done
// only once in a browser.
pub fn store_board_json(tab: BrowserTab, encoded: Str) {
  tab.store(:local, "board", board_text(encoded))
}

pub fn store_board(tab: BrowserTab, board: Board) { store_board_json(tab, json.encode(board)) }

pub fn store_sheets(tab: BrowserTab, sheets: [(Str, Sheet)]) {
  tab.store(:local, "sheets", sheets_text(sheets))
}

pub fn open_board(board: Board, address: Str = "/") -> BrowserTab {
  tab = open_blank_tab()
  store_board(tab, board)
  tab.visit(address)
  tab
}

pub fn open_small_board(address: Str = "/") -> BrowserTab { open_board(small_board(), address) }

// Opens the board thirty seconds before 1 March ends.
pub fn open_before_midnight(board: Board, address: Str = "/") -> BrowserTab {
  tab = open_blank_tab()
  wait(march(2).start_of_day() - 30s - Clock.now())
  store_board(tab, board)
  tab.visit(address)
  expect tab.texts(css(".shell > header .muted")) == ["Mon 1 Mar"]
  tab
}

// Returns ten seconds into the 2nd.
pub fn open_across_midnight(address: Str = "/") -> BrowserTab {
  tab = open_before_midnight(small_board(), address)
  wait(40s)
  tab
}

// Goes to the address, and presses each button in turn.
pub fn reach(tab: BrowserTab, address: Str, buttons: [Text]) {
  tab.visit(address)
  for button in buttons { tab.click(button) }
}

// The names in each column of the board.
pub fn columns(tab: BrowserTab) -> List<Text> {
  ["growing", "sampled", "cleared", "picked"].map(stage => {
    tab.texts(css("section[data-stage={stage}] h3")).join(" ")
  })
}

pub fn on_card(tab: BrowserTab, id: Str, part: Str) -> List<Text> {
  tab.texts(css("[data-orchard={id}] {part}"))
}

pub fn type_weights(tab: BrowserTab, rows: [(Str, Str)]) {
  for i, (fresh, dried) in rows {
    tab.type("Fruit {i + 1} fresh", fresh)
    tab.type("Fruit {i + 1} dried", dried)
  }
}

// Each fruit weighs 100 g fresh, so its dried weight is its share.
pub fn type_dried(tab: BrowserTab, weights: [Str]) {
  type_weights(tab, weights.map(dried => ("100", dried)))
}

// The field takes its day once the focus has left it.
pub fn set_day(tab: BrowserTab, day: Str) {
  tab.type("Day the fruit was taken", day)
  tab.focus("Save sample")
}

// Saves a sample of three fruit that are alike. With no `day`, the sheet keeps its own.
pub fn weigh(tab: BrowserTab, name: Str, dried: Str, day: Str? = none) {
  tab.click("Weigh a sample: {name}")
  type_dried(tab, [dried, dried, dried])
  if day is some(taken_on) { set_day(tab, taken_on) }
  tab.click("Save sample")
}

pub fn record_load(tab: BrowserTab, tonnes: Str, day: Str) {
  tab.click("Record a load")
  tab.type("Load in tonnes", tonnes)
  tab.type("Day it was picked", day)
  tab.click("Save load")
  wait(1s)
}

// How a load's row gives the easy buyer.
pub const easy_terms = "Easy | 23.0% average, 20.0% weakest, 3 fruit"

pub fn load_rows(tab: BrowserTab) -> List<Text> {
  tab.texts(css(".loads td")).chunks(8).map(cells => cells[..7].join(" | "))
}

// Each orchard's name and tonnes. It leaves the tab on the picking list.
pub fn to_pick(tab: BrowserTab) -> List<Text> {
  tab.visit("/supply")
  tab.click("Picking list")
  tab.texts(css(".picking-list td")).chunks(5).map(cells => "{cells[0]} {cells[4]}")
}

pub fn set_capacity(tab: BrowserTab, tonnes: Str) {
  tab.type("Weekly capacity, t", tonnes)
  tab.click("Set capacity")
}

pub fn choose_backup(tab: BrowserTab, contents: Str) {
  tab.add_file("backup.json", "application/json", contents.bytes)
  tab.type(css("input[type=file]"), "backup.json")
}

// Takes a backup, which leaves the tab on Records.
pub fn backup_of(tab: BrowserTab) -> Board? {
  tab.visit("/records")
  tab.click("Download a backup")
  json.try_decode<Board>((try tab.downloads().last()).text())
}
