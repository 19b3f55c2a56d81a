import json
import ./buyer { Limits }
import ./values { even_sample, march, orchard_with, sample_on, usual_buyer }

const with_raised_limits = Buyer {
  ..usual_buyer,
  limits: Limits { average: 26, weakest: 24, fruit: 3 },
}

fn cleared_orchard() -> Orchard {
  var orchard = orchard_with([sample_on(1, [20, 21, 22]), sample_on(8, [23, 24, 25])])
  orchard.clear(march(9)) catch _ { panic("its latest sample passes") }
  orchard
}

test "an orchard goes through the four stages in order" {
  var orchard = orchard_with([])
  expect orchard.stage() == :growing
  expect orchard.clear(march(1)) fails :no_sample
  orchard.save_sample(sample_on(1, [23, 24, 25]), none, march(1))
  expect orchard.stage() == :sampled
  expect orchard.pick(march(1)) fails :not_cleared
  orchard.clear(march(2))
  expect orchard.stage() == :cleared
  orchard.pick(march(3))
  expect orchard.stage() == :picked
  expect orchard.remove_sample(march(1), march(3)) fails :already_picked
  expect orchard.withdraw_clearance() fails :already_picked
}

test "two small samples from different days don't add up to a pass" {
  var orchard = orchard_with([sample_on(1, [30, 30]), sample_on(2, [30, 30])])
  expect orchard.clear(march(2)) fails :not_passed
}

test "an earlier pass doesn't outweigh a later failure, whichever was entered first" {
  var orchard = orchard_with([sample_on(8, [20, 21, 22]), sample_on(1, [23, 24, 25])])
  expect orchard.clear(march(9)) fails :not_passed
}

test "a sample can't be from the future, or share its day" {
  var orchard = orchard_with([sample_on(5, [23, 24, 25])])
  expect orchard.save_sample(sample_on(6, [25]), none, march(5)) fails :future_day
  expect orchard.save_sample(sample_on(5, [25]), none, march(5)) fails :day_taken
  expect orchard.clear(march(4)) fails :future_day
}

test "a later sample leaves a clearance as it was if it passes, and withdraws it if not" {
  var orchard = cleared_orchard()
  orchard.save_sample(sample_on(12, [24, 25, 26]), none, march(13))
  expect orchard.cleared_on == march(9)
  orchard.save_sample(sample_on(13, [20, 25, 26]), none, march(13))
  expect orchard.stage() == :sampled
  orchard.remove_sample(march(13), march(13))
  expect orchard.stage() == :sampled
}

test "correcting or removing the passing sample withdraws the clearance" {
  var corrected = cleared_orchard(), removed = cleared_orchard()
  corrected.save_sample(sample_on(8, [22, 22, 22]), march(8), march(9))
  removed.remove_sample(march(8), march(9))
  expect corrected.stage() == :sampled and corrected.samples.size == 2
  expect removed.stage() == :sampled
}

test "a clearance stays when an older sample is removed or corrected" {
  var removed = cleared_orchard(), corrected = cleared_orchard()
  removed.remove_sample(march(1), march(20))
  corrected.save_sample(sample_on(2, [15, 15, 15]), march(1), march(20))
  expect removed.cleared_on == march(9) and corrected.cleared_on == march(9)
}

test "a clearance stays when its sample is removed, if the one before passes too" {
  var orchard = orchard_with([sample_on(1, [23, 24, 25]), sample_on(8, [24, 25, 26])])
  orchard.clear(march(9))
  orchard.remove_sample(march(8), march(9))
  expect orchard.cleared_on == march(9)
}

test "a clearance goes once no sample from its day or earlier is left" {
  (day, is_kept) = each((9, true), (10, false))
  var orchard = orchard_with([even_sample(8, 24)])
  orchard.clear(march(9))
  orchard.save_sample(even_sample(day, 24), march(8), march(10))
  expect orchard.cleared_on == if is_kept { march(9) } else { none }
}

test "a sample clears an orchard for 56 days, and after that its age is the reason given" {
  var passed = orchard_with([even_sample(1, 24)]), failed = orchard_with([even_sample(1, 20)])
  expect passed.clear(march(58)) fails :too_old
  expect passed.clear(march(401)) fails :too_old
  expect failed.clear(march(58)) fails :too_old
  expect passed.clear(march(57)) succeeds
}

test "a clearance on a sample that has grown old outlasts all that leaves that sample the latest" {
  var orchard = cleared_orchard()
  today = march(400)
  orchard.clear(today)
  orchard.save_sample(even_sample(2, 19), none, today)
  orchard.save_sample(even_sample(3, 18), march(2), today)
  orchard.remove_sample(march(1), today)
  orchard.save_sample(sample_on(8, [23, 24, 25]), march(8), today)
  orchard.sell_to(Buyer { ..usual_buyer, id: "other" })
  orchard.pick(today)
  orchard.unpick(usual_buyer)
  expect orchard.cleared_on == march(9)
  orchard.withdraw_clearance()
  expect orchard.clear(today) fails :too_old
}

type NewLatest = saved | corrected | backdated | uncovered

test "a clearance stays if its new latest sample is 56 days old, but not if it's 57" {
  (way, age) = (each(NewLatest.all), each(56, 57))
  var orchard = orchard_with([even_sample(1, 24), even_sample(8, 24)])
  orchard.clear(march(8))
  match way {
    :saved => orchard.save_sample(even_sample(9, 24), none, march(9 + age))
    :corrected => orchard.save_sample(even_sample(8, 25), march(8), march(8 + age))
    :backdated => orchard.save_sample(even_sample(7, 24), march(8), march(7 + age))
    :uncovered => orchard.remove_sample(march(8), march(1 + age))
  }

  expect orchard.is_cleared() == (age == 56)
}

test "each version that's corrected or removed is struck out, but not one that's saved as it was" {
  var orchard = orchard_with([even_sample(1, 19), even_sample(8, 20)])
  orchard.save_sample(even_sample(1, 19), march(1), march(9))
  orchard.remove_sample(march(2), march(9))
  expect orchard.struck_out.is_empty()
  orchard.save_sample(even_sample(8, 21), march(8), march(10))
  orchard.save_sample(even_sample(7, 21), march(8), march(11))
  orchard.remove_sample(march(7), march(12))
  orchard.save_sample(even_sample(7, 22), none, march(13))
  expect orchard.samples == [even_sample(1, 19), even_sample(7, 22)]
  expect orchard.struck_out == [
    StruckSample { sample: even_sample(8, 20), reason: :corrected, struck_on: march(10) },
    StruckSample { sample: even_sample(8, 21), reason: :corrected, struck_on: march(11) },
    StruckSample { sample: even_sample(7, 21), reason: :removed, struck_on: march(12) },
  ]
}

test "stricter limits leave a picked orchard alone, until the picking is taken back" {
  var orchard = cleared_orchard()
  orchard.pick(march(10))
  orchard.sell_to(with_raised_limits)
  expect orchard.buyer == usual_buyer
  orchard.unpick(with_raised_limits)
  expect orchard.stage() == :sampled
}

test "only a new latest sample uses up a booking" {
  var orchard = orchard_with([sample_on(5, [20])])
  orchard.book(march(20))
  orchard.save_sample(sample_on(1, [19]), none, march(10))
  orchard.save_sample(sample_on(5, [21]), march(5), march(10))
  expect orchard.booked_for == march(20)
  orchard.save_sample(sample_on(10, [21]), none, march(10))
  expect orchard.booked_for is none
}

test "a picking can't be dated before its clearance, as it would be if the clock were put back" {
  var orchard = cleared_orchard()
  expect orchard.pick(march(8)) fails :picked_early
  expect orchard.pick(march(9)) succeeds
}

test "nor can it be dated before the latest sample" {
  var orchard = cleared_orchard()
  orchard.save_sample(even_sample(12, 25), none, march(12))
  expect orchard.pick(march(11)) fails :picked_early
  expect orchard.pick(march(12)) succeeds
}

// Its samples are from the 1st, which fails, and the 8th.
fn saved_with(cleared_on: Int?, picked_on: Int?) -> Orchard? {
  json.try_decode<Orchard>(json.encode(SavedOrchard {
    ..cleared_orchard().stand_in(),
    cleared_on: cleared_on.map(day => march(day)),
    picked_on: picked_on.map(day => march(day)),
  }))
}
