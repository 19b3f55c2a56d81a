// An answer counts only for the orchard, the limits and the sheet that it was given about.
import json
import test_tabs { BrowserTab, css, open_blank_tab, open_tab, wait }
import ./helpers {
  board_text, columns, four_orchards, open_board, reach, sheets_text, store_board, store_sheets,
  type_dried,
}
import ./rules/board { Board }
import ./rules/buyer { Buyer, Limits }
import ./rules/change { Change }
import ./rules/sheet { Sheet, sheet_of }
import ./rules/values { easy_buyer, even_sample, march, sample_on }

with test_tabs

fn dried_weights(tab: BrowserTab) -> List<Text> {
  [1, 2, 3].map(fruit => tab.value("Fruit {fruit} dried"))
}

// The first tab has three fresh weights on Cedar's sheet, and the second is asking about them.
fn ask_to_clear_cedar() -> (BrowserTab, BrowserTab) {
  weigher = open_board(four_orchards(), "/orchards/cedar/weigh")
  type_dried(weigher, ["", "", ""])
  asker = open_tab("/")
  asker.click("Clear for picking: Cedar")
  (weigher, asker)
}

test "an orchard isn't cleared on a sample that was saved while the question was open" {
  (weigher, asker) = ask_to_clear_cedar()
  type_dried(weigher, ["21", "21", "52"])
  weigher.click("Save sample")
  asker.click("Clear without waiting")
  expect columns(asker)[2] == "Acacia Brook"
  expect asker.has_text(css(".toasts"), "has changed since you were asked")
  wait(1s)
  asker.click("Clear for picking: Cedar")
  expect asker.has_text(css("dialog"), "One fruit shows 52.0% dry matter.")
}

test "it's still cleared if that sample was another orchard's" {
  (weigher, asker) = ask_to_clear_cedar()
  weigher.visit("/orchards/dale/weigh")
  type_dried(weigher, ["21", "21", "52"])
  weigher.click("Save sample")
  asker.click("Clear without waiting")
  expect columns(asker)[2] == "Acacia Brook Cedar"
}

test "a weight that's corrected while the question is open isn't saved as it was, or lost" {
  asker = open_board(four_orchards(), "/orchards/acacia/weigh")
  type_dried(asker, ["21", "21", "52"])
  asker.click("Save sample")
  other = open_tab("/orchards/acacia/weigh")
  other.type("Fruit 3 dried", "22")
  asker.click("Keep it cleared")
  expect asker.has_text(css(".result .alert"), "sheet has changed since you were asked")
  for tab in [asker, other] { expect dried_weights(tab) == ["21", "21", "22"] }
  other.visit("/orchards/acacia")
  expect other.texts(css("#sample h2")) == ["Latest sample, Wed 24 Feb"]
  wait(1s)
  asker.click("Save sample")
  expect asker.is_visible("Acacia's sample is saved. No longer cleared: Acacia.")
  expect asker.texts(css("#sample .figure")) == ["21.3%", "21.0%", "3"]
}

// Every question that the page asks about an orchard. Each is asked about Cedar.
table Question  | address: Str            | asked_by: List<Text>            | accept: Str {
  clear_drying  | "/"                     | ["Clear for picking: Cedar"]    | "Clear without waiting"
  clear_unusual | "/"                     | ["Clear for picking: Cedar"]    | "Clear anyway"
  keep_cleared  | "/orchards/cedar/weigh" | ["Save sample"]                 | "Keep it cleared"
  pick_drying   | "/"                     | ["Mark as picked: Cedar"]       | "Mark without waiting"
  pick_no_loads | "/"                     | ["Mark as picked: Cedar"]       | "Mark it anyway"
  discard       | "/orchards/cedar/weigh" | ["Discard sheet"]               | "Discard"
  remove        | "/orchards/cedar"       | ["More", "Remove orchard"]      | "Remove it"
  wrong_entries | "/records"              | ["Remove wrong entries: Cedar"] | "Remove them"
}

fn board_for(question: Question) -> Board {
  var board = four_orchards()
  changes: List<Change> = match question {
    :clear_drying | :discard | :remove => []
    :clear_unusual => [:save_sample(sample_on(0, [21, 21, 52]), none)]
    :keep_cleared | :pick_no_loads => [:clear]
    :pick_drying => [:clear, :record_load("first", march(1), 1)]
    :wrong_entries => [:save_sample(even_sample(2, 24), none)]
  }

  for change in changes {
    board.apply("cedar", change, march(if question == :wrong_entries { 2 } else { 1 }))
  }

  board
}

fn sheet_ending(dried: Str) -> Sheet {
  var sheet = sheet_of(sample_on(1, [21, 21, 52]))
  sheet.write(2, :dried, dried)
  sheet
}

fn sheets_for(question: Question) -> List<(Str, Sheet)> {
  if question is :clear_drying | :pick_drying | :keep_cleared | :discard {
    [("cedar", sheet_ending("52"))]
  } else {
    []
  }
}

fn open_question(question: Question) -> BrowserTab {
  tab = open_blank_tab()
  store_board(tab, board_for(question))
  store_sheets(tab, sheets_for(question))
  reach(tab, question.address, question.asked_by)
  tab
}

fn all_that_is_saved(tab: BrowserTab) -> List<Text?> {
  ["board", "sheets"].map(key => tab.stored(:unsent, key))
}

// What another tab may do meanwhile. None of it would have the change refused.
type Meanwhile = sample | limits | sheet | elsewhere

test "accepting any question does nothing just if its orchard, limits or sheet has changed" {
  set_time_limit(240s)

  // A tab that's frozen doesn't hear what another has saved.
  (question, meanwhile, is_heard) = (each(Question.all), each(Meanwhile.all), each(true, false))
  tab = open_question(question)
  var board = board_for(question), sheets = sheets_for(question)
  match meanwhile {
    :sample => board.apply("cedar", :save_sample(even_sample(-20, 20), none), march(1))
    :limits => {
      limits = Limits { ..easy_buyer.limits, average: 23.1 }
      board.save_buyer(Buyer { ..easy_buyer, limits }, replaces: easy_buyer)
    }
    :sheet => sheets = [("cedar", sheet_ending("22"))]
    :elsewhere => {
      board.apply("dale", :save_sample(even_sample(1, 24), none), march(1))
      board.save_buyer(Buyer { ..easy_buyer, name: "Exporter" }, replaces: easy_buyer)
      sheets.push(("brook", sheet_ending("22")))
    }
  }

  tab.store(:unsent, "board", board_text(json.encode(board)), is_heard: is_heard)
  tab.store(:unsent, "sheets", sheets_text(sheets), is_heard: is_heard)
  saved = all_that_is_saved(tab)
  tab.click(question.accept)
  is_refused = meanwhile != :elsewhere
  expect (all_that_is_saved(tab) == saved) == is_refused
  expect tab.screen().contains("changed since you were asked") == is_refused
}

test "an answer still counts when the board and the sheets can't be stored" {
  tab = open_board(four_orchards(), "/orchards/cedar/weigh")
  tab.set_storage_full(true)
  type_dried(tab, ["24", "24", "24"])
  tab.click("Save sample")
  tab.click("Clear for picking: Cedar")
  tab.click("Clear without waiting")
  expect tab.texts(css(".prospects h2, #sample h2"))
    == ["Cleared Mon 1 Mar", "Latest sample, Mon 1 Mar"]
}

test "the answer is explained even if the button that asked has gone" {
  (weigher, asker) = ask_to_clear_cedar()
  type_dried(weigher, ["18", "18", "18"])
  weigher.click("Save sample")
  expect not asker.is_visible("Clear for picking: Cedar")
  asker.click("Clear without waiting")
  expect asker.has_text(css(".toasts"), "has changed since you were asked")
}
