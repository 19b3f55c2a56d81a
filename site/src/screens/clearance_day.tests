// A clearance keeps its day through later samples. Acacia's is from 25 February.
import json
import test_tabs { BrowserTab, css, wait }
import ../helpers {
  backup_of, choose_backup, easy_terms, four_orchards, load_rows, open_board, record_load, to_pick,
  weigh,
}

with test_tabs

fn open_after_spot_check() -> BrowserTab {
  tab = open_board(four_orchards(), "/orchards/acacia")
  weigh(tab, "Acacia", "25")
  tab
}

fn standing(tab: BrowserTab) -> List<Text> {
  tab.visit("/orchards/acacia")
  tab.texts(css(".prospects h2"))
}

type Afterward = reloaded | restored | removed | backdated

test "a later sample leaves the clearance's day and the picking list, whatever becomes of it" {
  set_time_limit(120s)
  tab = open_after_spot_check()
  match each(Afterward.all) {
    :reloaded => tab.reload()
    :restored => {
      choose_backup(tab, json.encode(backup_of(tab) else panic("the backup can be read")))
      tab.click("Replace the board")
    }
    :removed => tab.click("Remove")
    :backdated => {
      tab.click("Correct")
      tab.type("Day the fruit was taken", "2027-02-26")
      tab.click("Save sample")
    }
  }

  expect standing(tab) == ["Cleared Thu 25 Feb"]
  expect tab.count(css(".notice")) == 0
  expect to_pick(tab) == ["Acacia 12.0", "Brook 8.0"]
}

test "the slip gives the latest sample's day, and the clearance's" {
  tab = open_after_spot_check()
  tab.click("Picking slip")
  expect tab.texts(css(".slip .facts :is(dt, dd)"))[4..]
    == ["Latest sample", "1 March 2027", "Cleared", "25 February 2027"]
}

test "a load keeps the latest sample from its own day or earlier" {
  set_time_limit(120s)
  tab = open_after_spot_check()
  record_load(tab, "4.0", "2027-02-28")
  record_load(tab, "1.0", "2027-03-01")
  expect load_rows(tab) == [
    "Mon 1 Mar | 1.0 | {easy_terms} | Mon 1 Mar | 25.0% | 25.0%",
    "Sun 28 Feb | 4.0 | {easy_terms} | Wed 24 Feb | 24.0% | 24.0%",
  ]
  record_load(tab, "1.0", "2027-02-24")
  expect tab.has_text(css("form .alert"), "can't be dated before the orchard's clearance")
  expect to_pick(tab) == ["Acacia 7.0", "Brook 12.0"]
}

test "no load rests on a failed sample, and a clearance goes with the last sample before it" {
  set_time_limit(120s)
  tab = open_after_spot_check()
  weigh(tab, "Acacia", "18", day: "2027-02-27")
  expect standing(tab) == ["Cleared Thu 25 Feb"]
  record_load(tab, "1.0", "2027-02-28")
  expect tab.has_text(css("form .alert"), "doesn't meet the buyer's limits")
  tab.type("Day it was picked", "2027-02-26")
  tab.click("Save load")
  wait(1s)
  tab.click(css(".history button", text: "Wed 24 Feb"))
  tab.click(css("#sample button", text: "Remove"))
  expect tab.is_visible("The sample is removed. No longer cleared: Acacia.")
  expect load_rows(tab) == ["Fri 26 Feb | 1.0 | {easy_terms} | Wed 24 Feb | 24.0% | 24.0%"]
  expect to_pick(tab) == ["Brook 15.0"]
  tab.visit("/")
  tab.click("Clear for picking: Acacia")
  expect standing(tab) == ["Cleared Mon 1 Mar"]
}
