// A clearance keeps its day through later samples. Acacia's is from 25 February.
import json
import test_tabs { BrowserTab, css, wait }
import ../helpers {
  backup_of, choose_backup, four_orchards, open_board, record_load, to_pick, type_dried,
}

with test_tabs

fn weigh(tab: BrowserTab, dried: Str, day: Str) {
  tab.visit("/orchards/acacia/weigh")
  tab.type("Day the fruit was taken", day)
  type_dried(tab, [dried, dried, dried])
  tab.click("Save sample")
}

fn open_after_spot_check() -> BrowserTab {
  tab = open_board(four_orchards())
  weigh(tab, "25", "2027-03-01")
  tab
}

fn standing(tab: BrowserTab) -> List<Text> {
  tab.visit("/orchards/acacia")
  tab.texts(css(".prospects h2"))
}

type Afterward = reloaded | restored | removed | backdated

test "a later sample leaves the clearance's day and the picking list, whatever becomes of it" {
  set_time_limit(120s)
  tab = open_after_spot_check()
  match each(Afterward.all) {
    :reloaded => tab.reload()
    :restored => {
      choose_backup(tab, json.encode(backup_of(tab) else panic("the backup can be read")))
      tab.click("Replace the board")
    }
    :removed => tab.click("Remove")
    :backdated => {
      tab.click("Correct")
      tab.type("Day the fruit was taken", "2027-02-26")
      tab.click("Save sample")
    }
  }

  expect standing(tab) == ["Cleared Thu 25 Feb"]
  expect tab.count(css(".notice")) == 0
  expect to_pick(tab) == ["Acacia 12.0", "Brook 8.0"]
}

test "the slip gives the latest sample's day, and the clearance's" {
  tab = open_after_spot_check()
  tab.click("Picking slip")
  expect tab.texts(css(".slip .facts :is(dt, dd)"))[4..]
    == ["Latest sample", "1 March 2027", "Cleared", "25 February 2027"]
}

// Each load's day, and its sample's day and average.
fn loads(tab: BrowserTab) -> List<Text> {
  tab.texts(css(".loads td")).chunks(8).map(cells => "{cells[0]} | {cells[4]} | {cells[5]}")
}

test "a load keeps the latest sample from its own day or earlier" {
  set_time_limit(120s)
  tab = open_after_spot_check()
  record_load(tab, "4.0", "2027-02-28")
  record_load(tab, "1.0", "2027-03-01")
  expect loads(tab) == ["Mon 1 Mar | Mon 1 Mar | 25.0%", "Sun 28 Feb | Wed 24 Feb | 24.0%"]
  record_load(tab, "1.0", "2027-02-24")
  expect tab.has_text(css("form .alert"), "can't be dated before the orchard's clearance")
  expect to_pick(tab) == ["Acacia 7.0", "Brook 12.0"]
}

test "no load rests on a failed sample, and a clearance goes with the last sample before it" {
  set_time_limit(120s)
  tab = open_after_spot_check()
  weigh(tab, "18", "2027-02-27")
  expect standing(tab) == ["Cleared Thu 25 Feb"]
  record_load(tab, "1.0", "2027-02-28")
  expect tab.has_text(css("form .alert"), "doesn't meet the buyer's limits")
  tab.type("Day it was picked", "2027-02-26")
  tab.click("Save load")
  wait(1s)
  tab.click(css(".history button", text: "Wed 24 Feb"))
  tab.click(css("#sample button", text: "Remove"))
  expect tab.is_visible("The sample is removed. No longer cleared: Acacia.")
  expect loads(tab) == ["Fri 26 Feb | Wed 24 Feb | 24.0%"]
  expect to_pick(tab) == ["Brook 15.0"]
  tab.visit("/")
  tab.click("Clear for picking: Acacia")
  expect standing(tab) == ["Cleared Mon 1 Mar"]
}
