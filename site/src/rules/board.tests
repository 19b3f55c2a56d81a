import ./buyer { Limits }
import ./change { Description }
import ./fruit { Percent }
import ./load { LoadId }
import ./tonnes { Tonnage }
import ./values { details_of, march, sample_on, usual_buyer, usual_limits }

const other_buyer = Buyer { id: "other", name: "Other", limits: usual_limits }

fn two_orchards() -> Board {
  var board = Board()
  for buyer in [usual_buyer, other_buyer] { board.save_buyer(buyer) }
  board.add_orchard("ridge", details_of("Ridge"), usual_buyer.id)
  board.add_orchard("river", details_of("River"), other_buyer.id)
  board
}

fn stages(board: Board) -> List<Str> { board.orchards.map((_, orchard) => orchard.stage().name) }

test "two orchards' small samples from one day don't add up to a pass" {
  var board = two_orchards()
  for id in board.orchards.keys() {
    board.apply(id, :save_sample(sample_on(1, [30, 30]), none), march(1))
  }

  expect board.apply("ridge", :clear, march(1)) fails :not_passed
}

test "new limits withdraw only that buyer's clearances, and looser ones clear nothing" {
  var board = two_orchards()
  for id in board.orchards.keys() {
    board.apply(id, :save_sample(sample_on(1, [23, 24, 25]), none), march(1))
    board.apply(id, :clear, march(1))
  }

  stricter = Buyer { ..usual_buyer, limits: Limits { ..usual_limits, average: 24.1 } }
  board.save_buyer(stricter, replaces: usual_buyer)
  expect stages(board) == ["sampled", "cleared"]
  board.save_buyer(usual_buyer, replaces: stricter)
  expect stages(board) == ["sampled", "cleared"]
}

test "a buyer can go only once their orchards have" {
  var board = two_orchards()
  expect board.remove_buyer(usual_buyer.id) fails :buyer_in_use
  board.remove_orchard("ridge")
  board.remove_buyer(usual_buyer.id)
  expect board.buyers.values() == [other_buyer]
  expect board.apply("ridge", :clear, march(1)) fails :orchard_gone
  river = Description { details: details_of("River"), buyer_id: other_buyer.id }
  resold = Description { ..river, buyer_id: usual_buyer.id }
  expect board.apply("river", :describe(resold, river), march(1)) fails :buyer_gone
}

test "editing an orchard, and taking back its picking, keep every one of its samples" {
  var board = two_orchards()
  samples = [sample_on(1, [19, 20, 21]), sample_on(8, [20, 21, 22]), sample_on(15, [23, 24, 25])]
  for sample in samples { board.apply("ridge", :save_sample(sample, none), march(15)) }
  fuerte = Details { ..details_of("Ridge"), variety: "Fuerte" }
  ridge = Description { details: details_of("Ridge"), buyer_id: usual_buyer.id }
  changes: List<Change> = [
    :describe(Description { details: fuerte, buyer_id: other_buyer.id }, ridge),
    :book(march(20)),
    :clear,
    :pick,
    :unpick,
    :withdraw_clearance,
  ]
  for change in changes {
    board.apply("ridge", change, march(15))
    expect board.orchards.get("ridge")?.samples == samples
  }
}

test "adding an orchard a second time doesn't start it afresh" {
  var board = two_orchards()
  board.apply("ridge", :save_sample(sample_on(1, [23, 24, 25]), none), march(1))
  board.add_orchard("ridge", details_of("Ridge"), usual_buyer.id)
  expect stages(board) == ["sampled", "growing"]
}

test "an orchard is set aside until the day of its last entry, and the others stay" {
  var board = two_orchards()
  board.apply("ridge", :save_sample(sample_on(30, [23, 24, 25]), none), march(30))
  board.apply("ridge", :clear, march(31))
  for today in [1, 29, 30] { expect stages(board.as_of(march(today))) == ["growing"] }
  expect board.as_of(march(31)) == board
}

fn marked(board: Board) -> List<Text> {
  board.orchards.values()
    .filter(orchard => orchard.is_pick_first)
    .map(orchard => orchard.details.name)
}

test "a mark lasts through loads, and changes to samples, buyers and clearances" {
  var board = two_orchards()
  ridge = Description { details: details_of("Ridge"), buyer_id: usual_buyer.id }
  changes: List<Change> = [
    :set_pick_first(true),
    :save_sample(sample_on(1, [23, 24, 25]), none),
    :clear,
    :record_load("all", march(8), 5),
    :withdraw_clearance,
    :save_sample(sample_on(8, [19, 20, 21]), none),
    :remove_sample(march(8)),
    :describe(Description { ..ridge, buyer_id: other_buyer.id }, ridge),
    :clear,
  ]
  for change in changes {
    board.apply("ridge", change, march(8))
    expect marked(board) == ["Ridge"]
  }

  stricter = Buyer { ..other_buyer, limits: Limits { ..usual_limits, average: 24.1 } }
  board.save_buyer(stricter, replaces: other_buyer)
  expect stages(board) == ["sampled", "growing"] and marked(board) == ["Ridge"]
}

test "picking takes a mark off for good, and a picked orchard can't be given or read with one" {
  var board = two_orchards()
  changes: List<Change> = [
    :save_sample(sample_on(1, [23, 24, 25]), none),
    :clear,
    :set_pick_first(true),
    :pick,
  ]
  for change in changes { board.apply("ridge", change, march(1)) }
  expect board.apply("ridge", :set_pick_first(true), march(1)) fails :nothing_to_pick
  forged = json.encode(board).replace(`"is_pick_first":false`, `"is_pick_first":true`)
  expect json.try_decode<Board>(forged) is none
  board.apply("ridge", :unpick, march(1))
  expect marked(board).is_empty()
}

test "a saved crop, load or capacity is read just if it's from 0.1 to 100,000 t" {
  var board = two_orchards()
  changes: List<Change> = [
    :save_sample(sample_on(1, [23, 24, 25]), none),
    :clear,
    :record_load("first", march(1), 5),
  ]
  for change in changes { board.apply("ridge", change, march(1)) }
  board.set_capacity(5)
  field = each("crop", "tonnes", "capacity")
  (amount, is_read) = each(("0.0", false), ("0.1", true), ("100000.0", true), ("100000.1", false))
  saved = json.encode(board).replace("\"{field}\":5.0", "\"{field}\":{amount}")
  expect saved.contains("\"{field}\":{amount}")
  expect json.try_decode<Board>(saved).map(found => json.encode(found))
    == if is_read { some(saved) } else { none }
}

// Few days and shares near the limits, so that steps often meet.
type FewDays = Int where 1 <= it <= 3
type NearLimit = Percent where 20 <= it <= 27

type Step =
  | sample(FewDays, NearLimit, NearLimit, NearLimit)
  | remove(FewDays)
  | limit(NearLimit)
  | clear
  | load(FewDays, Tonnage)
  | unload(FewDays)
  | mark(Bool)
  | pick
  | unpick

fn take_step(edit board: Board, step: Step) {
  change: Change = match step {
    :sample(day, a, b, c) => {
      replaces = board.orchards.get("ridge")?.samples.first_where(other => other.day == march(day))
      :save_sample(sample_on(day, [a, b, c]), replaces)
    }
    :remove(day) => :remove_sample(march(day))
    :limit(average) => {
      buyer = Buyer { ..usual_buyer, limits: Limits { average, weakest: 20, fruit: 3 } }
      replaces = copy board.buyers.get(buyer.id)
      return board.save_buyer(buyer, replaces)
    }
    :clear => :clear
    :load(day, tonnes) => :record_load(LoadId("{day}"), march(day), tonnes)
    :unload(day) => :remove_load(LoadId("{day}"))
    :mark(is_pick_first) => :set_pick_first(is_pick_first)
    :pick => :pick
    :unpick => :unpick
  }

  board.apply("ridge", change, march(3))
}

test "whatever is done to a board, it reads back as it was saved" (steps: List<Step>) {
  var board = two_orchards()
  for step in steps {
    take_step(edit board, step) catch _ { continue }
    expect json.try_decode<Board>(json.encode(board)) == board
  }
}
