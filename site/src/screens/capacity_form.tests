import test_tabs { css, open_tab }
import ../helpers { backup_of, choose_backup, four_orchards, open_board, set_capacity }

with test_tabs

const field = "Weekly capacity, t"

test "the capacity is from 0.1 to 100,000 t, or empty for no limit" {
  (typed, saved) = each(("0.1", "0.1"), ("100000", "100000.0"), ("", ""), (" ", ""))
  tab = open_board(four_orchards(), "/supply")
  expect tab.value(field) == "20.0"
  set_capacity(tab, typed)
  tab.reload()
  expect tab.value(field) == saved
}

test "what isn't a capacity is refused, and isn't taken to mean no limit" {
  set_time_limit(180s)
  tab = open_board(four_orchards(), "/supply")
  (range, spelling) = ("must be from 0.1 to 100,000 tonnes", "one decimal at most")
  (typed, message) =
    each(("0", range), ("-1", range), ("0.05", spelling), ("100000.1", range), ("lots", spelling))
  set_capacity(tab, typed)
  expect tab.attribute(field, "aria-invalid") == "true"
  expect tab.has_text(css(".capacity .alert"), message)
  expect backup_of(open_tab("/")) == four_orchards()
}

test "the field follows Undo, and another tab" {
  tab = open_board(four_orchards(), "/supply")
  other = open_tab("/supply")
  set_capacity(tab, "4")
  expect other.value(field) == "4.0"
  tab.click("Undo")
  expect (tab.value(field), other.value(field)) == ("20.0", "20.0")
}

test "a backup from before there were loads restores with none, and with no capacity" {
  buyer = `{"id":"usual","name":"Usual","limits":{"average":23.0,"weakest":20.0,"fruit":1}}`
  backup = """
    \{"buyers":\{"usual":{buyer}},"orchards":\{"ridge":\{"id":"ridge","buyer":{buyer},
    "details":\{"name":"Ridge","grower":"","place":"","variety":"Hass","crop":30.0},
    "samples":[\{"day":"2027-02-25","fruits":[\{"fresh":100.00,"dried":24.00}]}],
    "struck_out":[],"cleared_on":"2027-02-26"}}}
    """
  tab = open_board(four_orchards(), "/records")
  choose_backup(tab, backup)
  tab.click("Replace the board")
  expect tab.texts(css(".orchard li")) == ["Cleared Fri 26 Feb"]
  tab.click("Supply")
  expect tab.value(field) == ""
  expect tab.texts(css(".weeks .total")) == ["30.0 t"]
}
