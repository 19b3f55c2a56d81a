// A made-up packhouse in mid-season, so that a first visit has something to explore. It's built by
// the same rules as a real board, with its days counted from today.
import random
import ./rules/board { Board }
import ./rules/buyer { Buyer, Limits }
import ./rules/days { days_after }
import ./rules/fruit { Fruit, Grams, Percent }
import ./rules/orchard { Details, OrchardId }
import ./rules/sample { Day, Sample, Today }
import ./rules/tonnes { Tonnage }

const europe = Buyer {
  id: "europe",
  name: "Maasvlakte Fruit",
  limits: Limits { average: 23, weakest: 21, fruit: 10 },
}

const gulf = Buyer {
  id: "gulf",
  name: "Gulf Harvest",
  limits: Limits { average: 24, weakest: 21.5, fruit: 10 },
}

const local = Buyer {
  id: "local",
  name: "Soko Fuerte",
  limits: Limits { average: 21, weakest: 19, fruit: 8 },
}

table Farm   | title: Str          | grower: Str      | place: Str  | variety: Str | crop: Tonnage | buyer: Buyer {
  tetu       | "Tetu Highlands"    | "Mercy Wairimu"  | "Nyeri"     | "Hass"       | 7.5           | europe
  timau      | "Timau Road"        | "Peter Mwiti"    | "Meru"      | "Hass"       | 11            | gulf
  nandi      | "Nandi Hills"       | "Faith Chebet"   | "Nandi"     | "Hass"       | 4             | europe
  kandara    | "Kandara Ridge"     | "Grace Wanjiku"  | "Kandara"   | "Hass"       | 8.5           | europe
  gatanga    | "Gatanga Valley"    | "Joseph Kamau"   | "Gatanga"   | "Hass"       | 12            | europe
  kigumo     | "Kigumo Terraces"   | "Esther Njeri"   | "Kigumo"    | "Hass"       | 6             | europe
  embu       | "Runyenjes Farm"    | "David Njiru"    | "Embu"      | "Hass"       | 9.5           | gulf
  kisii      | "Ogembo Growers"    | "Alice Moraa"    | "Kisii"     | "Fuerte"     | 5             | local
  gatundu    | "Gatundu Upper"     | "Samuel Kariuki" | "Kiambu"    | "Hass"       | 14            | gulf
  mukurweini | "Mukurweini Slopes" | "Daniel Maina"   | "Nyeri"     | "Hass"       | 16            | europe
  kerugoya   | "Kerugoya Co-op"    | "Jane Muthoni"   | "Kirinyaga" | "Hass"       | 13            | europe
  maragua    | "Maragua River"     | "Lucy Wambui"    | "Maragua"   | "Hass"       | 10            | europe
  thika      | "Chania Bend"       | "John Mutua"     | "Thika"     | "Fuerte"     | 3.5           | local
  makuyu     | "Makuyu Estate"     | "Ruth Nyambura"  | "Makuyu"    | "Hass"       | 15            | gulf
}

// Each sample's age in days, and roughly its average.
fn history(farm: Farm) -> List<(Int, Percent)> {
  match farm {
    :tetu | :timau | :nandi => []
    :kandara => [(29, 20.9), (15, 22.2), (1, 23.7)]
    :gatanga => [(44, 19.4), (30, 20.5), (16, 21.7)]
    :kigumo => [(31, 21.2), (17, 22.2), (3, 23.3)]
    :embu => [(34, 19.9), (20, 21.3), (6, 22.3)]
    :kisii => [(4, 18.3)]
    :gatundu => [(37, 18.4), (23, 19.7), (9, 20.8)]
    :mukurweini => [(30, 19.8), (16, 21.1), (2, 22.1)]
    :kerugoya => [(26, 19.3), (12, 20.3)]
    :maragua => [(31, 21.3), (17, 22.6), (3, 24.2)]
    :thika => [(19, 20.3), (5, 21.9)]
    :makuyu => [(38, 22.1), (24, 23.4), (10, 24.9)]
  }
}

// How far each fruit is from its sample's average, in tenths of a point.
const scatter: List<Int> = [3, -9, 12, -4, 0, -13, 7, 4, -6, 6]

fn made_up_sample(farm: Farm, day: Day, average: Percent) -> Sample {
  var rng = random.new(u64(average.units)), fruits = List<Fruit>()
  for offset in scatter[..farm.buyer.limits.fruit] {
    // Kigumo has a late flowering, so its average passes while its weakest fruit doesn't.
    spread = if farm == :kigumo { 2 } else { 1 }
    share = average.units + offset * spread + rng.below(5) - 2
    fresh = 1800 + rng.below(600)
    fruits.push(Fruit {
      fresh: Grams.units(fresh),
      dried: Grams.units((fresh * share).ceil_div(1000)),
    })
  }

  Sample { day, fruits }
}

fn add_farm(edit board: Board, farm: Farm, today: Today) {
  id = OrchardId(farm.name)
  details = Details {
    name: farm.title,
    grower: farm.grower,
    place: farm.place,
    variety: farm.variety,
    crop: farm.crop,
  }

  board.add_orchard(id, details, farm.buyer.id)
  for (age, average) in history(farm) {
    sample = made_up_sample(farm, days_after(today, -age), average)
    board.apply(id, :save_sample(sample, none), today)
  }

  match farm {
    :tetu => board.apply(id, :book(today), today)
    :timau => board.apply(id, :book(days_after(today, 9)), today)
    :maragua | :thika => board.apply(id, :clear, days_after(today, -2))
    :makuyu => {
      board.apply(id, :clear, days_after(today, -9))
      board.apply(id, :pick, days_after(today, -6))
    }
    else => {}
  }
}

pub fn example_board(today: Today) -> Board {
  var board = Board()
  {
    for buyer in [europe, gulf, local] { board.save_buyer(buyer) }
    for farm in Farm.all { add_farm(edit board, farm, today) }
    board.set_capacity(25)
    board.apply("maragua", :record_load("first", today, 4), today)
  } catch _ {
    panic("the example breaks a rule")
  }

  board
}
