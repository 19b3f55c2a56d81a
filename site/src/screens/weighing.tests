import test_tabs { css, open_tab, role, wait }
import ../helpers {
  columns, on_card, open_across_midnight, open_board, open_small_board, set_day, small_board,
  type_weights,
}
import ../rules/buyer { Buyer, Limits }
import ../rules/values { march, sample_on, usual_buyer }

with test_tabs

const mature: [(Str, Str); 3] = [("20", "4.6"), ("30", "7"), ("10", "2.6")]

test "weights give shares as they're typed, and a passing sample waits to be cleared" {
  tab = open_small_board()
  tab.click("Weigh a sample: New")
  type_weights(tab, mature)
  expect tab.texts(css(".share strong")) == ["23.0%", "23.3%", "26.0%"]
  expect tab.texts(css(".checklist .figure")) == ["24.1%", "23.0%", "3"]
  tab.click("Save sample")
  expect tab.address() == "/orchards/new"
  expect tab.texts(css("#sample h2")) == ["Latest sample, Mon 1 Mar"]
  expect tab.texts(css(".stepper [aria-current]")) == ["Sampled"]
  tab.click("Weigh a sample: New")
  expect tab.value("Fruit 1 fresh") == ""
}

test "a dried weight above the fresh one is pointed out, and nothing is saved" {
  tab = open_small_board("/orchards/new/weigh")
  type_weights(tab, [("20", "4.6"), ("20", "46")])
  expect tab.is_visible("The dried weight can't be above the fresh weight.")
  expect tab.count(css(".result .badge")) == 0
  tab.click("Save sample")
  expect tab.is_focused("Fruit 2 dried")
  tab.visit("/")
  expect columns(tab)[0] == "New"
}

test "fresh weights wait overnight for the dried ones, and keep their day" {
  tab = open_small_board("/orchards/new/weigh")
  type_weights(tab, [("20", ""), ("20", "")])
  expect tab.count(role(:alert)) == 0
  tab.click("Save sample")
  expect tab.is_visible("Enter the dried weight, or empty this row.")
  tab.close()
  wait(24h)
  later = open_tab("/")
  expect on_card(later, "new", "li") == ["Not sampled yet", "A sample is being dried"]
  later.click("Finish weighing: New")
  expect later.has_text(css(".alert"), "This sheet is for fruit taken on Mon 1 Mar.")
  later.type("Fruit 1 dried", "5")
  later.type("Fruit 2 dried", "5")
  later.click("Save sample")
  expect later.texts(css("#sample h2")) == ["Latest sample, Mon 1 Mar"]
  expect later.texts(css(".prospects h2")) == ["Too few fruit to clear"]
}

test "one orchard's sheet doesn't show in another's, and can be discarded" {
  tab = open_small_board("/orchards/new/weigh")
  type_weights(tab, mature)
  tab.visit("/orchards/rising/weigh")
  expect tab.value("Fruit 1 fresh") == ""
  tab.visit("/orchards/new/weigh")
  tab.click("Discard sheet")
  tab.click("Discard")
  expect tab.is_visible("Weigh a sample: New")
}

test "a sheet outlasts another's being discarded, and a change of mind" {
  tab = open_small_board()
  for id in ["new", "rising"] {
    tab.visit("/orchards/{id}/weigh")
    type_weights(tab, mature)
  }

  tab.click("Discard sheet")
  tab.click("Discard")
  tab.visit("/orchards/new/weigh")
  tab.click("Discard sheet")
  tab.click("Cancel")
  expect tab.value("Fruit 3 dried") == "2.6"
}

test "a sample needs some fruit, and a day that's free and not in the future" {
  tab = open_small_board("/orchards/rising/weigh")
  tab.click("Save sample")
  expect tab.is_visible("Enter the weights of at least one fruit.")
  type_weights(tab, mature)
  for (day, message) in [
    ("2027-03-02", "can't be dated after today"),
    ("2027-02-26", "already has a sample from that day"),
    ("", "Enter the day"),
  ] {
    set_day(tab, day)
    tab.click("Save sample")
    expect tab.has_text(css(".result .alert"), message)
  }
}

test "Enter goes down the column, and a fruit can be added" {
  tab = open_small_board("/orchards/new/weigh")
  tab.press_in("Fruit 1 fresh", "enter")
  expect tab.is_focused("Fruit 2 fresh")
  tab.click("Add a fruit")
  expect tab.is_focused("Fruit 4 fresh")
  tab.press("enter")
  expect tab.is_focused("Fruit 1 dried")
}

test "a correction that fails withdraws the clearance, and says so" {
  tab = open_small_board("/orchards/clear")
  tab.click("Correct")
  expect tab.value("Fruit 1 dried") == "24.00"
  tab.type("Fruit 1 dried", "20.99")
  set_day(tab, "2027-02-23")
  tab.click("Save sample")
  expect tab.is_visible("Clear's sample is saved. No longer cleared: Clear.")
  expect tab.texts(css(".history td"))
    == ["Tue 23 Feb", "3", "23.9%", "20.9%", "Weakest fruit too low"]
}

test "removing an orchard's only sample takes it back to growing, until that's undone" {
  tab = open_small_board("/orchards/clear")
  tab.click("Remove")
  expect tab.texts(css(".stepper [aria-current]")) == ["Growing"]
  tab.click("Undo")
  expect tab.texts(css(".stepper [aria-current]")) == ["Cleared"]
}

test "Remove takes the sample that's shown, and an earlier one's going leaves the clearance" {
  var board = small_board()
  board.apply("clear", :save_sample(sample_on(-11, [20, 21, 22]), none), march(1))
  tab = open_board(board, "/orchards/clear")
  tab.click("Wed 17 Feb")
  tab.click("Remove")
  expect tab.is_visible("The sample is removed.")
  expect tab.texts(css(".history td")) == ["Wed 24 Feb", "3", "25.0%", "24.0%", "Meets the limits"]
  expect tab.texts(css(".prospects h2")) == ["Cleared Thu 25 Feb"]
}

test "a picked orchard takes no more samples" {
  tab = open_small_board("/orchards/done/weigh")
  type_weights(tab, mature)
  tab.click("Save sample")
  expect tab.has_text(css(".result .alert"), "This orchard has been picked")
}

test "columns pasted from a spreadsheet fill the sheet, which grows to fit" {
  tab = open_small_board("/orchards/new/weigh")
  tab.paste("Fruit 2 fresh", "20\t4\r\n20\t5\r\n20\t6\r\n")
  expect tab.texts(css(".share strong")) == ["20.0%", "25.0%", "30.0%"]
  expect tab.value("Fruit 4 dried") == "6"
  tab.paste("Fruit 2 dried", "4.2\n4.4")
  expect tab.texts(css(".share strong")) == ["21.0%", "22.0%", "30.0%"]
}

test "a paste that's too wide or too long changes nothing" {
  tab = open_small_board("/orchards/new/weigh")
  for block in ["1\t20\t4\n2\t20\t5", "20\t5\n".repeat(101)] {
    tab.paste("Fruit 1 fresh", block)
    expect tab.value("Fruit 1 fresh") == ""
  }

  expect tab.has_text(css(".toasts"), "Paste just the fresh and dried columns")
}

test "a pass that rests on an unusual reading is questioned before it's cleared" {
  tab = open_small_board("/orchards/new/weigh")
  type_weights(tab, [("20", "4.2"), ("20", "4.2"), ("20", "14.2")])
  expect tab.count(css(".sheet p.warning")) == 1
  tab.click("Save sample")
  tab.click("Clear for picking: New")
  expect tab.has_text(css("dialog"), "One fruit shows 71.0% dry matter.")
  tab.click("Cancel")
  expect tab.texts(css(".stepper [aria-current]")) == ["Sampled"]
  tab.click("Clear for picking: New")
  tab.click("Clear anyway")
  expect tab.texts(css(".stepper [aria-current]")) == ["Cleared"]
}

test "an unusually low reading is questioned too, and only in the latest sample" {
  var board = small_board()
  lenient = Buyer { ..usual_buyer, limits: Limits { average: 23, weakest: 5, fruit: 3 } }
  board.save_buyer(lenient, replaces: usual_buyer)
  board.apply("rising", :save_sample(sample_on(1, [32, 9.9, 32]), none), march(1))
  board.apply("ready", :save_sample(sample_on(-7, [22, 23, 71]), none), march(1))
  tab = open_board(board)
  tab.click("Clear for picking: Rising")
  expect tab.has_text(css("dialog"), "One fruit shows 9.9% dry matter.")
  tab.click("Cancel")
  tab.click("Clear for picking: Ready")
  expect columns(tab)[2] == "Clear Ready"
}

test "a clearance doesn't come to rest on a later sample's unusual reading without asking" {
  tab = open_small_board("/orchards/clear/weigh")

  // With 4.2 for the last, as was meant, this sample would withdraw the clearance.
  type_weights(tab, [("20", "4.2"), ("20", "4.2"), ("20", "14.2")])
  tab.click("Save sample")
  expect tab.count(css("dialog")) == 1
  tab.click("Cancel")
  tab.type("Fruit 3 dried", "4.2")
  tab.click("Save sample")
  expect tab.is_visible("Clear's sample is saved. No longer cleared: Clear.")
}

test "a day can be typed a digit at a time, though it's no date in between" {
  tab = open_small_board("/orchards/new/weigh")

  // Only a real browser has layout, or a date field that's in parts.
  expect tab.bounding_box("Day the fruit was taken").width > 0.0
  tab.focus("Day the fruit was taken")
  for digit in ["0", "2", "0", "9"] { tab.press(digit) }
  tab.type("Fruit 1 fresh", "20")
  tab.reload()
  expect tab.value("Day the fruit was taken") == "2027-02-09"
}

test "a sheet that was left blank doesn't date a later sample" {
  tab = open_small_board("/orchards/new/weigh")
  tab.type("Fruit 1 fresh", "2")
  tab.type("Fruit 1 fresh", "")
  tab.close()
  wait(24h * 7)
  expect open_tab("/orchards/new/weigh").value("Day the fruit was taken") == "2027-03-08"
}

test "two tabs share a sheet, so it can't be saved twice" {
  tab = open_small_board("/orchards/new/weigh")
  other = open_tab("/orchards/new/weigh")
  type_weights(other, mature)
  tab.click("Save sample")
  other.click("Save sample")
  expect other.is_visible("Enter the weights of at least one fruit.")
  expect tab.count(css(".tray li")) == 3
}

test "a fruit that's exactly on a limit is drawn as meeting it" {
  tab = open_small_board("/orchards/new/weigh")
  type_weights(tab, [("100", "20.99"), ("100", "21"), ("100", "23")])
  for i, ripeness in ["weak", "fair", "mature"] {
    expect tab.attribute(css(".sheet li:nth-child({i + 1}) .avocado"), "data-ripeness") == ripeness
  }
}

test "Undo puts a saved sample's weights back on its sheet" {
  tab = open_small_board("/orchards/new/weigh")
  type_weights(tab, mature)
  set_day(tab, "2027-02-27")
  tab.click("Save sample")
  tab.click("Undo")
  expect tab.texts(css(".stepper [aria-current]")) == ["Growing"]
  tab.visit("/orchards/new/weigh")
  expect tab.texts(css(".share strong")) == ["23.0%", "23.3%", "26.0%"]
  expect tab.value("Day the fruit was taken") == "2027-02-27"
}

test "Undo doesn't write over a sheet that has been started since" {
  tab = open_small_board("/orchards/new/weigh")
  type_weights(tab, mature)
  tab.click("Save sample")
  tab.click("Weigh a sample: New")
  tab.type("Fruit 1 fresh", "25")
  tab.click("Undo")
  expect tab.is_visible("That can't be undone, as a new sheet has been started since.")
  expect tab.value("Fruit 1 fresh") == "25"
  tab.visit("/orchards/new")
  expect tab.count(css(".tray li")) == 3
}

test "Undo works when the sheet was kept because the board couldn't be stored" {
  tab = open_small_board("/orchards/new/weigh")
  type_weights(tab, mature)
  tab.set_storage_full(true)
  tab.click("Save sample")
  tab.click("Undo")
  expect tab.texts(css(".stepper [aria-current]")) == ["Growing"]
  expect tab.is_visible("Finish weighing: New")
}

test "a sheet that's begun just after the date has changed has the new day" {
  tab = open_across_midnight()
  tab.click("Weigh a sample: New")
  expect tab.value("Day the fruit was taken") == "2027-03-02"
}
