import ../values { even_sample, march, orchard_with, usual_buyer }

test "a load's own sample has to meet the limits as they are now" {
  var orchard = cleared_orchard()
  orchard.save_sample(even_sample(12, 27), none, march(12))
  orchard.sell_to(with_raised_limits)
  expect orchard.record_load("a", march(11), 1, march(12)) fails :not_passed_then
  expect orchard.record_load("a", march(12), 1, march(12)) succeeds
}

test "a load needs a clearance, and a day from that to today" {
  var passed = orchard_with([even_sample(1, 24)]), orchard = cleared_orchard()
  expect passed.record_load("a", march(1), 1, march(1)) fails :not_cleared
  expect orchard.record_load("a", march(8), 1, march(10)) fails :loaded_early
  expect orchard.record_load("a", march(11), 1, march(10)) fails :future_load
  expect orchard.record_load("a", march(9), 1, march(10)) succeeds
  expect orchard.record_load("b", march(10), 1, march(10)) succeeds
  orchard.pick(march(10))
  expect orchard.record_load("c", march(10), 1, march(10)) fails :loads_closed
  expect orchard.remove_load("a") fails :loads_closed
}

test "what's left is the crop less the loads, never below zero, and nothing once it's picked" {
  var orchard = cleared_orchard()
  orchard.record_load("a", march(9), 2.6, march(9))
  expect orchard.tonnes_left() == 2.4
  orchard.record_load("b", march(9), 2.6, march(9))
  expect orchard.tonnes_left() == 0 and orchard.stage() == :cleared
  orchard.remove_load("a")
  orchard.pick(march(9))
  expect orchard.tonnes_left() == 0
  orchard.unpick(usual_buyer)
  expect orchard.tonnes_left() == 2.4
}

test "a load keeps its buyer and its sample's figures, whatever becomes of them" {
  var orchard = cleared_orchard()
  orchard.record_load("a", march(9), 2, march(10))
  orchard.save_sample(even_sample(10, 25), none, march(10))
  orchard.sell_to(with_raised_limits)
  for day in [1, 8, 10] { orchard.remove_sample(march(day), march(10)) }
  expect orchard.loads == [
    Load {
      id: "a",
      day: march(9),
      tonnes: 2,
      buyer: usual_buyer,
      sampled_on: march(8),
      average: 24,
      weakest: 23,
    },
  ]
}
