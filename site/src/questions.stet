// Every question that the officer is asked, and when. Each `agrees_…` function returns true if they
// accept, or if there was no need to ask.
import router
import widgets/dialog
import ./calendar
import ./drafts
import ./rules/board { Board }
import ./rules/change { Change }
import ./rules/orchard { Orchard, OrchardId, doubtful_fruit }
import ./rules/refusal { Refusal }
import ./rules/subject { Subject }
import ./state
import ./wording { taken_text }

// The change is tried first, so that nothing is asked about one that would be refused.
pub fn agrees_to_change(id: OrchardId, change: Change) -> Bool fails Refusal {
  before = state.whole_board.orchards.get(id) else fail Refusal.orchard_gone
  var changed = copy state.whole_board
  changed.apply(id, change, calendar.today)
  after = changed.orchards.get(id) else panic("a change keeps its orchard")
  await agrees_despite_sheet(before, after)
    and await agrees_despite_reading(before, after)
    and await agrees_despite_no_loads(before, after)
}

fn agrees_despite_sheet(before: Orchard, after: Orchard) -> Bool {
  if not drafts.is_started(after.id) { return true }
  (question, accept) = match (before.stage(), after.stage()) {
    (:sampled, :cleared) => ("Clear it", "Clear without waiting")
    (:cleared, :picked) => ("Mark {after.details.name} as picked", "Mark without waiting")
    else => return true
  }

  await ask_about(
    after.id,
    "{question} while a sample is being dried?",
    detail: "{taken_text(drafts.sheet_for(after.id)?.day, calendar.today)}. That sample counts for nothing until it's saved, and it may fail.",
    accept: accept,
  )
}

// A clearance rests on the latest sample, so clearing isn't the only way to rest one on a slip.
fn agrees_despite_reading(before: Orchard, after: Orchard) -> Bool {
  fruit = doubtful_fruit(before, after) else return true
  (question, accept) = if before.is_cleared() {
    ("Keep it cleared on an unusual reading?", "Keep it cleared")
  } else {
    ("Clear it on an unusual reading?", "Clear anyway")
  }

  await ask_about(
    after.id,
    question,
    detail: "One fruit shows {fruit.dry_matter()}% dry matter. If that's a slip, or it wasn't fully dry, the average is wrong too.",
    accept: accept,
  )
}

// Fruit that's picked with no load takes up no room, so the week would be filled a second time.
fn agrees_despite_no_loads(before: Orchard, after: Orchard) -> Bool {
  if before.is_picked() or not after.is_picked() { return true }
  if state.whole_board.capacity is none or not after.loads.is_empty() { return true }
  await ask_about(
    after.id,
    "Mark {after.details.name} as picked with no loads?",
    detail: "This records no load, so none of its fruit will count against the capacity. To have it count, record its loads first.",
    accept: "Mark it anyway",
  )
}

pub fn agrees_to_remove(orchard: Orchard) -> Bool {
  has_loads = not orchard.loads.is_empty()
  if orchard.samples.is_empty() and orchard.struck_out.is_empty() and not has_loads { return true }
  loads_too = if has_loads { " So does every load, and Supply no longer counts them." } else { "" }
  await ask_about(
    orchard.id,
    "Remove {orchard.details.name}?",
    detail: "All of its samples go with it, including any that are struck out.{loads_too}",
    accept: "Remove it",
    is_destructive: true,
  )
}

pub fn agrees_to_remove_wrong_entries(orchard: Orchard) -> Bool {
  await ask_about(
    orchard.id,
    "Remove {orchard.details.name}'s wrong entries?",
    detail: "That's any sample, clearance, load or picking that's dated after today, and a picking that's dated before its clearance or a sample. A sample stays on record, struck out. Enter them again if they did happen.",
    accept: "Remove them",
    is_destructive: true,
  )
}

pub fn agrees_to_discard_sheet(id: OrchardId) -> Bool {
  await ask_about(id, "Discard these weights?", accept: "Discard", is_destructive: true)
}

// Asks a question about an orchard. A yes is refused if the orchard, its buyer's limits or its
// sheet has changed meanwhile, so the caller has to act on it at once.
fn ask_about(
  id: OrchardId,
  question: Str,
  detail: Str = "",
  accept: Str = "OK",
  is_destructive: Bool = false,
) -> Bool fails Refusal {
  claim if succeeds and result { Subject.check_unchanged returned _ }

  asked = Subject(state.whole_board, drafts.sheets, id)
  if not await dialog.confirm(
    question,
    detail: detail,
    accept: accept,
    is_destructive: is_destructive,
  ) {
    return false
  }

  // A tab that was frozen may not have heard of the change.
  state.read_again()
  drafts.read_again()
  asked.check_unchanged(Subject(state.whole_board, drafts.sheets, id))
  true
}

// The questions from here on aren't checked against an orchard.

pub fn agrees_to_empty() -> Bool {
  await dialog.confirm(
    "Start with an empty board?",
    detail: "Every orchard, sample, load and buyer here is removed, including any that you've added.",
    accept: "Remove them all",
    is_destructive: true,
  )
}

// This draws its own question. FileButton replaces its field once a file is chosen, and
// dialog.confirm takes that to mean that the page has moved on.
pub view RestoreQuestion(backup: Board, on.accept, on.close) {
  <dialog.AlertDialog class="confirm" aria-label="Restore this backup?" on.close={on.close()}>
    <h2>"Restore this backup?"</h2>
    <p>
      "The backup has {backup.orchards.size.with_noun("orchard", "orchards")}. It takes the place of all that's here."
    </p>
    <div class="confirm-buttons">
      <button on.click={on.close()}>"Cancel"</button>
      <button class="danger" on.click={on.accept()}>"Replace the board"</button>
    </div>
  </dialog.AlertDialog>
}

// The browser asks this one, for as long as the caller waits here.
pub fn ask_before_leaving_correction() {
  await router.ask_before_leaving("Leave without saving your corrections?")
}
