// Saves a change, announces it, and takes it back if the officer presses Undo.
import locale
import widgets/toasts
import ./drafts
import ./rules/board { withdrawn_clearances }
import ./rules/orchard { OrchardId }
import ./rules/sample { Sample }
import ./rules/sheet { sheet_of }
import ./state { Saved }

// A new sample uses up its orchard's sheet, which Undo has to give back.
pub data Weighed { id: OrchardId, sample: Sample }

// Every change comes through here, so each can be undone and says what it withdrew.
pub fn commit<E>(news: Str, make_change: pure fn(edit Saved) fails E, weighed: Weighed? = none)
    fails E {
  (before, after) = state.change(saved => {
    earlier = copy saved
    make_change(edit saved)
    (earlier, copy saved)
  })

  if after != before { announce(news, before, after, weighed) }
}

action announce(news: Text, before: Saved, after: Saved, weighed: Weighed?) {
  overlap if running

  withdrawn = withdrawn_clearances(before.board, after.board)
  wants_undo = if withdrawn.is_empty() {
    await toasts.show_with_button(news, "Undo", kind: :success)
  } else {
    warning = "{news} No longer cleared: {locale.list(withdrawn)}."
    await toasts.show_with_button(warning, "Undo", kind: :warning, duration: 20s)
  }

  if wants_undo { take_back(before, after, weighed) }
}

// Going back past a later change would erase that too, and it may be another tab's.
fn take_back(before: Saved, after: Saved, weighed: Weighed?) {
  if weighed is some(Weighed { id, sample }) and drafts.has_other_weights(id, sample) {
    return toasts.show("That can't be undone, as a new sheet has been started since.", kind: :error)
  }

  is_undone = state.change(saved => {
    if saved != after { return false }
    saved = copy before
    true
  })

  if not is_undone {
    return toasts.show("That can't be undone, as the board has changed since.", kind: :error)
  }

  if weighed is some(Weighed { id, sample }) { drafts.keep(id, sheet_of(sample)) }
}
