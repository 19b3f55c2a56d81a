// The board as it's saved in this browser.
import json { Json }
import locale
import storage
import widgets/dialog
import widgets/toasts
import ./calendar
import ./drafts
import ./example { example_board }
import ./keeping
import ./rules/board { Board, Change, withdrawn_clearances }
import ./rules/orchard { Orchard, OrchardId, doubtful_fruit }
import ./rules/plan { plan_for }
import ./rules/refusal { Refusal }
import ./rules/sample { Sample, Today }
import ./rules/sheet { sheet_of }
import ./rules/subject { Subject }
import ./wording { taken_text }

data Saved { board: Board, is_example: Bool = false }
Saved is Json

fn example_for(day: Today) -> Saved { Saved { board: example_board(day), is_example: true } }

const key = "board"

var area = keeping.area_for(key)
live store = storage.slot(key, example_for(calendar.today), area: @area, shows_notice: false)

// Screens show `board`, which has nothing that's dated after today.
pub live whole_board = @store.value.board
pub live board = @whole_board.as_of(calendar.today)

pub live misdated =
  @whole_board.orchards.values().filter(orchard => orchard.is_misdated(calendar.today))

pub live buyers = @board.buyers.values()
pub live orchards = @board.orchards.values()
pub live plan = plan_for(@orchards, @board.capacity, calendar.today)
pub live is_example = @store.value.is_example
pub live is_unreadable = @store.is_unreadable
pub live has_save_failed = @store.has_failed

pub fn saved_text() -> Text { Storage.get(@area, key) else "" }

// The slot puts text that it can't read here, before it saves over it.
pub fn unread_text() -> Text? { Storage.get(@area, "{key}.unread") }

// A new sample uses up its orchard's sheet, which Undo has to give back.
data Weighed { id: OrchardId, sample: Sample }

// Every change comes through here, so each can be undone and says what it withdrew.
fn commit<E>(news: Str, make_change: pure fn(edit Saved) fails E, weighed: Weighed? = none)
    fails E {
  (before, after) = @store.change(saved => {
    earlier = copy saved
    make_change(edit saved)
    (earlier, copy saved)
  })

  if after != before { announce(news, before, after, weighed) }
}

pub fn change_board<E>(news: Str, make_change: pure fn(edit Board) fails E) fails E {
  commit(news, saved => make_change(edit saved.board))
}

pub fn replace_board(news: Str, other: Board) {
  commit(news, saved => saved = Saved { board: other })
}

pub fn load_example() {
  example = example_for(calendar.today)
  commit("The example is loaded.", saved => saved = copy example)
}

// Asks a question about an orchard. A yes is refused if the orchard, its buyer's limits or its
// sheet has changed meanwhile, so the caller has to act on it at once.
pub fn ask_about(
  id: OrchardId,
  question: Str,
  detail: Str = "",
  accept: Str = "OK",
  is_destructive: Bool = false,
) -> Bool fails Refusal {
  claim if succeeds and result { Subject.check_unchanged returned _ }

  asked = Subject(@whole_board, drafts.sheets, id)
  if not await dialog.confirm(
    question,
    detail: detail,
    accept: accept,
    is_destructive: is_destructive,
  ) {
    return false
  }

  // A tab that was frozen may not have heard of the change.
  @store.read_again()
  drafts.read_again()
  asked.check_unchanged(Subject(@whole_board, drafts.sheets, id))
  true
}

// Returns false if the officer was asked first, and declined.
pub fn change_orchard(news: Str, id: OrchardId, change: Change) -> ignorable Bool fails Refusal {
  calendar.check_the_date()
  if not await is_agreed(id, change) { return false }

  // A question may have stayed open past midnight, and a sample is then a day older.
  calendar.check_the_date()
  day = calendar.today
  weighed = if change is :save_sample(sample, none) { Weighed { id, sample } } else { none }
  commit(news, saved => saved.board.apply(id, change, day), weighed: weighed)
  true
}

// The change is tried first, so that nothing is asked about one that would be refused.
fn is_agreed(id: OrchardId, change: Change) -> Bool fails Refusal {
  before = @whole_board.orchards.get(id) else fail Refusal.orchard_gone
  var changed = copy @whole_board
  changed.apply(id, change, calendar.today)
  after = changed.orchards.get(id) else panic("a change keeps its orchard")
  await agrees_despite_sheet(before, after)
    and await agrees_despite_reading(before, after)
    and await agrees_despite_no_loads(before, after)
}

// Fruit that's picked with no load takes up no room, so the week would be filled a second time.
fn agrees_despite_no_loads(before: Orchard, after: Orchard) -> Bool {
  if before.is_picked() or not after.is_picked() { return true }
  if @whole_board.capacity is none or not after.loads.is_empty() { return true }
  await ask_about(
    after.id,
    "Mark {after.details.name} as picked with no loads?",
    detail: "This records no load, so none of its fruit will count against the capacity. To have it count, record its loads first.",
    accept: "Mark it anyway",
  )
}

fn agrees_despite_sheet(before: Orchard, after: Orchard) -> Bool {
  if not drafts.is_started(after.id) { return true }
  (question, accept) = match (before.stage(), after.stage()) {
    (:sampled, :cleared) => ("Clear it", "Clear without waiting")
    (:cleared, :picked) => ("Mark {after.details.name} as picked", "Mark without waiting")
    else => return true
  }

  await ask_about(
    after.id,
    "{question} while a sample is being dried?",
    detail: "{taken_text(drafts.sheet_for(after.id)?.day, calendar.today)}. That sample counts for nothing until it's saved, and it may fail.",
    accept: accept,
  )
}

// A clearance follows the latest sample, so clearing isn't the only way to rest one on a slip.
fn agrees_despite_reading(before: Orchard, after: Orchard) -> Bool {
  fruit = doubtful_fruit(before, after) else return true
  (question, accept) = if before.is_cleared() {
    ("Keep it cleared on an unusual reading?", "Keep it cleared")
  } else {
    ("Clear it on an unusual reading?", "Clear anyway")
  }

  await ask_about(
    after.id,
    question,
    detail: "One fruit shows {fruit.dry_matter()}% dry matter. If that's a slip, or it wasn't fully dry, the average is wrong too.",
    accept: accept,
  )
}

action announce(news: Text, before: Saved, after: Saved, weighed: Weighed?) {
  overlap if running

  withdrawn = withdrawn_clearances(before.board, after.board)
  wants_undo = if withdrawn.is_empty() {
    await toasts.show_with_button(news, "Undo", kind: :success)
  } else {
    warning = "{news} No longer cleared: {locale.list(withdrawn)}."
    await toasts.show_with_button(warning, "Undo", kind: :warning, duration: 20s)
  }

  if wants_undo { undo(before, after, weighed) }
}

// Going back past a later change would erase that too, and it may be another tab's.
fn undo(before: Saved, after: Saved, weighed: Weighed?) {
  if weighed is some(Weighed { id, sample }) and drafts.has_other_weights(id, sample) {
    return toasts.show("That can't be undone, as a new sheet has been started since.", kind: :error)
  }

  is_undone = @store.change(saved => {
    if saved != after { return false }
    saved = copy before
    true
  })

  if not is_undone {
    return toasts.show("That can't be undone, as the board has changed since.", kind: :error)
  }

  if weighed is some(Weighed { id, sample }) { drafts.keep(id, sheet_of(sample)) }
}
