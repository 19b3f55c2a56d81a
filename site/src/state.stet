// The board as it's saved in this browser.
import json { Json }
import storage
import widgets/dialog
import ./calendar
import ./drafts
import ./example { example_board }
import ./keeping
import ./rules/board { Board, Change }
import ./rules/orchard { Orchard, OrchardId, doubtful_fruit }
import ./rules/plan { plan_for }
import ./rules/refusal { Refusal }
import ./rules/sample { Today }
import ./rules/subject { Subject }
import ./wording { taken_text }

pub data Saved { board: Board, is_example: Bool = false }
Saved is Json

pub fn example_for(day: Today) -> Saved { Saved { board: example_board(day), is_example: true } }

const key = "board"

var area = keeping.area_for(key)
live store = storage.slot(key, example_for(calendar.today), area: @area, shows_notice: false)

// Screens show `board`, which has nothing that's dated after today.
pub live whole_board = @store.value.board
pub live board = @whole_board.as_of(calendar.today)

pub live misdated =
  @whole_board.orchards.values().filter(orchard => orchard.is_misdated(calendar.today))

pub live buyers = @board.buyers.values()
pub live orchards = @board.orchards.values()
pub live plan = plan_for(@orchards, @board.capacity, calendar.today)
pub live is_example = @store.value.is_example
pub live is_unreadable = @store.is_unreadable
pub live has_save_failed = @store.has_failed

pub fn saved_text() -> Text { Storage.get(@area, key) else "" }

// The slot puts text that it can't read here, before it saves over it.
pub fn unread_text() -> Text? { Storage.get(@area, "{key}.unread") }

// Only undo.stet calls this, as a claim in app.stet ensures.
pub fn change<R: Owned, E>(make_change: pure fn(edit Saved) -> R fails E) -> R fails E {
  @store.change(make_change)
}

// Asks a question about an orchard. A yes is refused if the orchard, its buyer's limits or its
// sheet has changed meanwhile, so the caller has to act on it at once.
pub fn ask_about(
  id: OrchardId,
  question: Str,
  detail: Str = "",
  accept: Str = "OK",
  is_destructive: Bool = false,
) -> Bool fails Refusal {
  claim if succeeds and result { Subject.check_unchanged returned _ }

  asked = Subject(@whole_board, drafts.sheets, id)
  if not await dialog.confirm(
    question,
    detail: detail,
    accept: accept,
    is_destructive: is_destructive,
  ) {
    return false
  }

  // A tab that was frozen may not have heard of the change.
  @store.read_again()
  drafts.read_again()
  asked.check_unchanged(Subject(@whole_board, drafts.sheets, id))
  true
}

// The change is tried first, so that nothing is asked about one that would be refused.
pub fn is_agreed(id: OrchardId, change: Change) -> Bool fails Refusal {
  before = @whole_board.orchards.get(id) else fail Refusal.orchard_gone
  var changed = copy @whole_board
  changed.apply(id, change, calendar.today)
  after = changed.orchards.get(id) else panic("a change keeps its orchard")
  await agrees_despite_sheet(before, after)
    and await agrees_despite_reading(before, after)
    and await agrees_despite_no_loads(before, after)
}

// Fruit that's picked with no load takes up no room, so the week would be filled a second time.
fn agrees_despite_no_loads(before: Orchard, after: Orchard) -> Bool {
  if before.is_picked() or not after.is_picked() { return true }
  if @whole_board.capacity is none or not after.loads.is_empty() { return true }
  await ask_about(
    after.id,
    "Mark {after.details.name} as picked with no loads?",
    detail: "This records no load, so none of its fruit will count against the capacity. To have it count, record its loads first.",
    accept: "Mark it anyway",
  )
}

fn agrees_despite_sheet(before: Orchard, after: Orchard) -> Bool {
  if not drafts.is_started(after.id) { return true }
  (question, accept) = match (before.stage(), after.stage()) {
    (:sampled, :cleared) => ("Clear it", "Clear without waiting")
    (:cleared, :picked) => ("Mark {after.details.name} as picked", "Mark without waiting")
    else => return true
  }

  await ask_about(
    after.id,
    "{question} while a sample is being dried?",
    detail: "{taken_text(drafts.sheet_for(after.id)?.day, calendar.today)}. That sample counts for nothing until it's saved, and it may fail.",
    accept: accept,
  )
}

// A clearance follows the latest sample, so clearing isn't the only way to rest one on a slip.
fn agrees_despite_reading(before: Orchard, after: Orchard) -> Bool {
  fruit = doubtful_fruit(before, after) else return true
  (question, accept) = if before.is_cleared() {
    ("Keep it cleared on an unusual reading?", "Keep it cleared")
  } else {
    ("Clear it on an unusual reading?", "Clear anyway")
  }

  await ask_about(
    after.id,
    question,
    detail: "One fruit shows {fruit.dry_matter()}% dry matter. If that's a slip, or it wasn't fully dry, the average is wrong too.",
    accept: accept,
  )
}
