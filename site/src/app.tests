import test_tabs { css, open_tab }

with test_tabs

const addresses: List<Text> = [
  "/", "/sampling", "/supply", "/buyers", "/records", "/orchards/gatanga", "/orchards/maragua",
  "/orchards/gatanga/weigh",
]

test "every screen fits a phone" {
  set_time_limit(120s)
  tab = open_tab("/")
  tab.resize(360, 740)
  for address in addresses {
    tab.visit(address)
    expect not tab.overflows_horizontally(css("html"))
  }
}

test "clicking and typing at random breaks nothing" {
  set_time_limit(180s)
  for address in addresses { open_tab(address, browser: address).run_random_steps(15) }
}
