// The ways in which a screen changes the board.
import page
import router
import widgets/toasts
import ./calendar
import ./questions
import ./rules/board { Board }
import ./rules/buyer { BuyerId }
import ./rules/change { Change }
import ./rules/orchard { Details, Orchard, OrchardId }
import ./rules/refusal { Refusal }
import ./state { Saved }
import ./undo { Weighed, commit }

pub fn change_board<E>(news: Str, make_change: pure fn(edit Board) fails E) fails E {
  commit(news, saved => make_change(edit saved.board))
}

pub fn replace_board(news: Str, other: Board) {
  commit(news, saved => saved = Saved { board: other })
}

pub fn load_example() {
  example = state.example_for(calendar.today)
  commit("The example is loaded.", saved => saved = copy example)
}

pub action start_empty() {
  skip if running

  if await questions.agrees_to_empty() {
    replace_board("The board is empty.", Board())
    router.push("/")
  }
}

pub fn add_orchard(details: Details, buyer_id: BuyerId) -> OrchardId {
  id = OrchardId(page.uuid())
  change_board("{details.name} is added.", board => board.add_orchard(id, details, buyer_id))
  id
}

// Returns false if the officer was asked first, and declined.
pub fn change_orchard(news: Str, id: OrchardId, change: Change) -> ignorable Bool fails Refusal {
  calendar.check_the_date()
  if not await questions.agrees_to_change(id, change) { return false }

  // A question may have stayed open past midnight, and a sample is then a day older.
  calendar.check_the_date()
  day = calendar.today
  weighed = if change is :save_sample(sample, none) { Weighed { id, sample } } else { none }
  commit(news, saved => saved.board.apply(id, change, day), weighed: weighed)
  true
}

pub action try_change(news: Text, orchard: Orchard, change: Change) {
  overlap if running

  await explaining_refusal(() => await change_orchard(news, orchard.id, change))
}

// A refusal ends the steps, and is shown as a toast. A form shows its own, beside its fields.
pub fn explaining_refusal(steps: fn() fails Refusal) {
  await steps() catch refusal { toasts.show(refusal.message, kind: :error) }
}
