import ./load { LoadId }
import ./orchard
import ./tonnes { Tonnage }
import ./values { even_sample, march, orchard_with }

fn names(lots: [Lot]) -> Text {
  lots.map(lot => "{lot.orchard.details.name} {lot.tonnes}").join(", ")
}

fn cleared(name: Str, crop: Tonnage, sampled_on: Int, cleared_on: Int) -> Orchard {
  var orchard = orchard_with([even_sample(sampled_on, 24)], name: name, crop: crop)
  orchard.clear(march(cleared_on)) catch _ { panic("its sample passes") }
  orchard
}

test "cleared fruit goes by its clearance, and a tie goes to the orchard that was added first" {
  brook = cleared("Brook", 15, -2, -1)
  older = plan_for([brook, cleared("Acacia", 12, -4, -3)], 20, march(1))
  expect older.weeks[..3].map(names) == ["Acacia 12.0, Brook 8.0", "Brook 7.0", ""]
  tied = plan_for([brook, cleared("Acacia", 12, -4, -1)], 20, march(1))
  expect tied.weeks[..3].map(names) == ["Brook 15.0, Acacia 5.0", "Acacia 7.0", ""]
}

test "forecasts whose days have passed are tied, however long ago each was" {
  recent = orchard_with([even_sample(-14, 22)], name: "Recent")
  early = orchard_with([even_sample(-30, 22)], name: "Early")
  expect names(plan_for([recent, early], 6, march(1)).weeks[0]) == "Recent 5.0, Early 1.0"
}

test "a week's loads run from its Monday to its Sunday, and an excess isn't carried on" {
  var done = cleared("Done", 5, -4, -3)
  for day in [0, 1, 7] { done.record_load(LoadId("{day}"), march(day), 12, march(7)) }
  done.pick(march(7))
  plan = plan_for([done, cleared("Brook", 25, -2, -1)], 20, march(7))
  expect plan.picked.map(load => load.day) == [march(1), march(7)]
  expect plan.weeks[..3].map(names) == ["", "Brook 20.0", "Brook 5.0"]
}

test "an orchard with nothing left is in no week or list" {
  var orchard = cleared("Brook", 5, -2, -1)
  orchard.record_load("all", march(0), 5, march(1))
  match each("cleared", "later", "unsampled") {
    "later" => orchard.save_sample(even_sample(0, 10), none, march(1))
    "unsampled" => orchard.remove_sample(march(-2), march(1))
    else => {}
  }

  plan = plan_for([orchard], 20, march(1))
  expect plan.weeks.all(week => week.is_empty()) and plan.no_room.is_empty()
  expect plan.later.is_empty() and plan.unknown.is_empty()
}

test "marked fruit that isn't cleared waits for all the cleared fruit, and for no other" {
  var orchards: List<Orchard> = [
    orchard_with([even_sample(-2, 24)], name: "Passed"),
    orchard_with([even_sample(-14, 22)], name: "Forecast"),
    orchard_with([even_sample(0, 24)], name: "Recent"),
    cleared("Brook", 15, -2, -1),
  ]
  for marked in [1, 2] { orchards[marked].set_pick_first(true) }
  expect plan_for(orchards, 12, march(1)).weeks[..3].map(names)
    == ["Brook 12.0", "Brook 3.0, Recent 5.0, Forecast 4.0", "Forecast 1.0, Passed 5.0"]
}

// A model of README's plan, which hands out a tenth of a tonne at a time. Days are counted as
// `march` does, and are few so that there are ties. Each orchard has one sample.
type Tenths = Int where 1 <= it <= 30
type FewDays = Int where 0 <= it <= 3
type Weekday = Int where 1 <= it <= 7
type Loads = List<(FewDays, Tenths)> where it.size <= 3
type Standing = cleared | picked | passed | near | distant | beyond | unsampled

data Farm {
  crop: Tenths,
  standing: Standing,
  sampled_ago: FewDays,
  cleared_ago: FewDays,
  loads: Loads,
  is_marked: Bool,
}

type Farms = List<Farm> where it.size <= 12

fn sample_day(farm: Farm, today: Int) -> Int { today - 9 - 2 * farm.sampled_ago }

fn clearance_day(farm: Farm, today: Int) -> Int { today - 3 - farm.cleared_ago }

fn orchard_for(farm: Farm, name: Str, today: Int) -> Orchard {
  sampled_on = sample_day(farm, today)
  var orchard = cleared(name, Tonnes.units(farm.crop), sampled_on, clearance_day(farm, today))
  for (ago, tenths) in farm.loads {
    orchard.record_load("load", march(today - ago), Tonnes.units(tenths), march(today))
  }

  orchard.set_pick_first(farm.is_marked)
  (day, now) = (march(sampled_on), march(today))
  match farm.standing {
    :cleared => {}
    :picked => orchard.pick(now)
    :passed => orchard.withdraw_clearance()
    :near => orchard.save_sample(even_sample(sampled_on, 22.1), day, now)
    :distant => orchard.save_sample(even_sample(sampled_on, 18.5), day, now)
    :beyond => orchard.save_sample(even_sample(sampled_on, 15), day, now)
    :unsampled => orchard.remove_sample(day, now)
  }

  orchard
}

// At the assumed rate, 0.9 points take 13 days, 4.5 take 63 and 8 take 112.
fn model_day(farm: Farm, today: Int) -> Int? {
  match farm.standing {
    :cleared | :picked | :passed => today
    :near => max(today, sample_day(farm, today) + 13)
    :distant => sample_day(farm, today) + 63
    :beyond => sample_day(farm, today) + 112
    :unsampled => none
  }
}

fn model_rank(farm: Farm, today: Int) -> (Int, Int) {
  match farm.standing {
    :cleared => (1, clearance_day(farm, today))
    :passed => (2, sample_day(farm, today))
    else => (3, model_day(farm, today) else 0)
  }
}

fn model_order(farm: Farm, today: Int) -> (Int, (Int, Int)) {
  (if farm.is_marked { 1 } else { 2 }, model_rank(farm, today))
}

// Each list has an orchard's number for each tenth: eight weeks, no room, later and no forecast.
fn model(farms: [Farm], capacity: Int?, today: Int) -> List<List<Int>> {
  var left = farms.map(farm => {
    if farm.standing == :picked { 0 } else { max(0, farm.crop - farm.loads.sum(load => load.1)) }
  })

  loaded =
    farms.sum(farm => farm.loads.sum(((ago, tenths)) => if ago < today { tenths } else { 0 }))
  var lists = List.filled(11, List<Int>())
  for week in 0..9 {
    sunday = 7 * min(week + 1, 8)
    while week == 8
        or lists[week].size + (if week == 0 { loaded } else { 0 }) < (capacity else 999999) {
      var next: Int? = none
      var is_cleared_waiting = false
      for at, farm in farms {
        if farm.standing == :cleared and left[at] > 0 { is_cleared_waiting = true }
      }

      for at, farm in farms {
        if is_cleared_waiting and farm.standing != :cleared { continue }
        if left[at] == 0 or (model_day(farm, today) else 999) > sunday { continue }
        if next is some(best) and model_order(farms[best], today) <= model_order(farm, today) {
          continue
        }

        next = at
      }

      at = next else break
      left[at] -= 1
      lists[week].push(at)
    }
  }

  for at, farm in farms {
    lists[if farm.standing == :unsampled { 10 } else { 9 }].append(List.filled(left[at], at))
  }

  lists
}

fn by_tenths(orchard: Orchard, tonnes: Tonnes) -> List<Int> {
  List.filled(tonnes.units, orchard.details.name.to_int() else panic("it's named by its number"))
}

test "the plan agrees with a plain model" (farms: Farms, capacity: Tenths?, today: Weekday) {
  var orchards = List<Orchard>()
  for at, farm in farms { orchards.push(orchard_for(farm, "{at}", today)) }
  plan = plan_for(orchards, capacity.map(tenths => Tonnage(Tonnes.units(tenths))), march(today))
  planned = (plan.weeks + [plan.no_room]).map(
    lots => lots.flat_map(lot => by_tenths(lot.orchard, lot.tonnes))
  )
  left_out = [plan.later, plan.unknown].map(
    listed => listed.flat_map(orchard => by_tenths(orchard, orchard.tonnes_left()))
  )
  expect planned + left_out == model(farms, capacity, today)
}
