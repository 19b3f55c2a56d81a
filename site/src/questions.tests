// An answer counts only for the orchard, the limits and the sheet that it was given about.
import test_tabs { BrowserTab, css, open_tab, wait }
import ./helpers { columns, four_orchards, open_board, type_dried, type_weights }

with test_tabs

fn dried_weights(tab: BrowserTab) -> List<Text> {
  [1, 2, 3].map(fruit => tab.value("Fruit {fruit} dried"))
}

// The first tab has three fresh weights on Cedar's sheet, and the second is asking about them.
fn ask_to_clear_cedar() -> (BrowserTab, BrowserTab) {
  weigher = open_board(four_orchards(), "/orchards/cedar/weigh")
  type_dried(weigher, ["", "", ""])
  asker = open_tab("/")
  asker.click("Clear for picking: Cedar")
  (weigher, asker)
}

test "an orchard isn't cleared on a sample that was saved while the question was open" {
  (weigher, asker) = ask_to_clear_cedar()
  type_dried(weigher, ["21", "21", "52"])
  weigher.click("Save sample")
  asker.click("Clear without waiting")
  expect columns(asker)[2] == "Acacia Brook"
  expect asker.has_text(css(".toasts"), "has changed since you were asked")
  wait(1s)
  asker.click("Clear for picking: Cedar")
  expect asker.has_text(css("dialog"), "One fruit shows 52.0% dry matter.")
}

test "it's still cleared if that sample was another orchard's" {
  (weigher, asker) = ask_to_clear_cedar()
  weigher.visit("/orchards/dale/weigh")
  type_dried(weigher, ["21", "21", "52"])
  weigher.click("Save sample")
  asker.click("Clear without waiting")
  expect columns(asker)[2] == "Acacia Brook Cedar"
}

test "a weight that's corrected while the question is open isn't saved as it was, or lost" {
  asker = open_board(four_orchards(), "/orchards/acacia/weigh")
  type_dried(asker, ["21", "21", "52"])
  asker.click("Save sample")
  other = open_tab("/orchards/acacia/weigh")
  other.type("Fruit 3 dried", "22")
  asker.click("Keep it cleared")
  expect asker.has_text(css(".result .alert"), "sheet has changed since you were asked")
  for tab in [asker, other] { expect dried_weights(tab) == ["21", "21", "22"] }
  other.visit("/orchards/acacia")
  expect other.texts(css("#sample h2")) == ["Latest sample, Wed 24 Feb"]
  wait(1s)
  asker.click("Save sample")
  expect asker.is_visible("Acacia's sample is saved. No longer cleared: Acacia.")
  expect asker.texts(css("#sample .figure")) == ["21.3%", "21.0%", "3"]
}
