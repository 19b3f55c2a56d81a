import test_tabs { BrowserTab, open_blank_tab }
import ./helpers { backup_of, columns, small_board, store_board }
import ./rules/board { Board }

with test_tabs

fn with_earlier_saves() -> BrowserTab {
  tab = open_blank_tab()
  store_board(tab, small_board())
  sheet = `{"day":"2027-03-01","rows":[{"fresh":"21.5","dried":""}]}`
  tab.store(:local, "sheets", `{"sheets":{"new":` + sheet + "}}")
  tab
}

test "what an earlier release saved is moved, or left where it is if there's no room" {
  is_full = each(false, true)
  tab = with_earlier_saves()
  tab.set_storage_full(is_full)
  tab.visit("/orchards/new/weigh")
  expect tab.value("Fruit 1 fresh") == "21.5"
  expect backup_of(tab) == small_board()
  expect tab.stored_keys(if is_full { :local } else { :unsent }) == ["board", "sheets"]
  expect tab.stored_keys(if is_full { :unsent } else { :local }) == []
}

test "a tab that still has the earlier release can't write over the board once it has moved" {
  tab = with_earlier_saves()
  tab.visit("/")
  store_board(tab, Board())
  tab.reload()
  expect columns(tab) == ["New", "Ready Patchy Rising", "Clear", "Done"]
}
