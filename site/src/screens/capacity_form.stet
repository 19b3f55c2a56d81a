// The field that sets how much the packhouse can take in a week.
import ../rules/load { Capacity }
import ../state
import ../wording { tonnes_text }

pub view CapacityForm() {
  var typed: Capacity? = state.board.capacity

  // Undo or another tab may change it while this is on show.
  task follow_the_board {
    restart on state.board.capacity

    @typed = state.board.capacity
  }

  fn submit() {
    capacity = @typed
    news = match capacity {
      some(limit) => "The capacity is {tonnes_text(limit)} a week."
      none => "The capacity is removed, so there's no limit."
    }

    state.change_board(news, board => board.set_capacity(capacity))
  }

  // The form isn't sent while its field has text that isn't a capacity, so that can't empty it.
  <form class="capacity" on.submit={submit()}>
    <label>
      "Weekly capacity, t"
      <input inputmode="decimal" placeholder="No limit" value={edit @typed}/>
    </label>
    <button>"Set capacity"</button>
    <p class="muted">"From 0.1 to 100,000 t, or empty for no limit."</p>
  </form>
}
