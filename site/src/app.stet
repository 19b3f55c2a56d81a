// The frame round every screen.
import calls { CallError }
import icons { Icon }
import router
import widgets/dialog
import widgets/toasts
import ./parts/avocado { Avocado }
import ./screens/buyers
import ./screens/detail
import ./screens/sampling
import ./screens/stages
import ./screens/weighing
import ./state
import ./wording { day_text }

pub view Layout(children: view()) {
  live section = router.segments().first() else ""

  <div class="shell">
    <header>
      <a class="brand" href="/"><Avocado/>"Clearance Board"</a>
      <nav>
        <a href="/" aria-current={if @section is "" | "orchards" { "page" }}>
          <Icon name={icons.square_kanban}/>"Board"
        </a>
        <a href="/sampling" aria-current={if @section == "sampling" { "page" }}>
          <Icon name={icons.calendar_days}/>"Sampling"
        </a>
        <a href="/buyers" aria-current={if @section == "buyers" { "page" }}>
          <Icon name={icons.handshake}/>"Buyers"
        </a>
      </nav>
      <div class="row">
        <span class="muted wide-only">{day_text(state.today, state.today)}</span>
      </div>
    </header>
    <main class="flow">children()</main>
    <dialog.ConfirmDialog/>
    <toasts.ToastList/>
  </div>
}

view NotFound(error: CallError) at else in Layout {
  <title>"Not found"</title>
  <div class="empty">
    <h1>{error.message}</h1>
    <a class="button" href="/">"Back to the board"</a>
  </div>
}
