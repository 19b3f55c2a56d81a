// The field that sets how much the packhouse can take in a week.
import ../changes
import ../rules/figure { read_tonnes }
import ../rules/tonnes { Tonnage }
import ../state
import ../wording { mistake_text, tonnes_text }

fn saved_capacity() -> Text { state.board.capacity.map(limit => "{limit}") else "" }

pub view CapacityForm() {
  var typed = saved_capacity()
  var problem: Text? = none

  // Undo or another tab may change it while this is on show.
  task follow_the_board {
    restart on state.board.capacity

    @typed = saved_capacity()
    @problem = none
  }

  fn refuse(reason: Str) { @problem = reason }

  fn submit() {
    @problem = none
    capacity: Tonnage? = read_tonnes(@typed) catch mistake {
      if mistake != :blank { return refuse(mistake_text(:capacity, mistake)) }
      none
    }

    news = match capacity {
      some(limit) => "The capacity is {tonnes_text(limit)} a week."
      none => "The capacity is removed, so there's no limit."
    }

    changes.change_board(news, board => board.set_capacity(capacity))
  }

  <form class="capacity" on.submit={submit()}>
    <label>
      "Weekly capacity, t"
      <input
        inputmode="decimal"
        placeholder="No limit"
        aria-invalid={if @problem is not none { "true" }}
        value={edit @typed}
      />
    </label>
    <button>"Set capacity"</button>
    <p class="muted">"From 0.1 to 100,000 t, or empty for no limit."</p>
    if @problem is some(message) { <p class="alert danger" role="alert">{message}</p> }
  </form>
}
