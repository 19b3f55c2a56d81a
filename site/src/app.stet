// The frame round every screen.
import calls { CallError }
import icons { Icon }
import router
import site
import widgets/dialog
import widgets/toasts
import widgets/tooltips
import ./calendar
import ./parts/avocado { Avocado }
import ./questions
import ./screens/buyers
import ./screens/detail
import ./screens/notices { Notices }
import ./screens/records
import ./screens/sampling
import ./screens/stages
import ./screens/supply
import ./screens/weighing
import ./screens/wrong_clock { WrongClock }
import ./state
import ./undo
import ./wording { day_text }

// There's often no signal in an orchard, so the page keeps a copy of itself.
const config = site.Config { offline: site.Offline { files: ["avocado.svg"] } }

// A question that's added later can't skip the check that its orchard is still as it was. Emptying
// the board isn't about any one orchard.
claim never uses dialog.confirm except [questions.ask_about, questions.agrees_to_empty]

// Nor can a change that's added later skip its notice and its Undo.
claim never uses state.change except [undo.commit]

pub view Layout(children: view()) {
  live section = router.segments().first() else ""

  <div class="shell">
    <header>
      <a class="brand" href="/"><Avocado/>"Clearance Board"</a>
      <nav>
        <a href="/" aria-current={current(@section is "" | "orchards")}>
          <Icon name={icons.square_kanban}/>"Board"
        </a>
        <a href="/sampling" aria-current={current(@section == "sampling")}>
          <Icon name={icons.calendar_days}/>"Sampling"
        </a>
        <a href="/supply" aria-current={current(@section == "supply")}>
          <Icon name={icons.chart_column}/>"Supply"
        </a>
        <a href="/buyers" aria-current={current(@section == "buyers")}>
          <Icon name={icons.handshake}/>"Buyers"
        </a>
        <a href="/records" aria-current={current(@section == "records")}>
          <Icon name={icons.archive}/>"Records"
        </a>
      </nav>
      <div class="row">
        <span class="muted wide-only">{day_text(calendar.device_date, calendar.device_date)}</span>
      </div>
    </header>
    <main class="flow">
      if calendar.is_clock_wrong {
        <WrongClock/>
      } else {
        <Notices/>
        children()
      }
    </main>
    <dialog.ConfirmDialog/>
    <tooltips.Tooltips/>
    <toasts.ToastList/>
  </div>
}

fn current(is_current: Bool) -> Literal? {
  if is_current { "page" } else { none }
}

view NotFound(error: CallError) at else in Layout {
  <title>"Not found"</title>
  <div class="empty">
    <h1>{error.message}</h1>
    <a class="button" href="/">"Back to the board"</a>
  </div>
}
