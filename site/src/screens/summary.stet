// The figures at the top of the board.
import ../calendar
import ../drafts
import ../rules/agenda { calls_for, in_stage }
import ../rules/availability { certainty_of }
import ../rules/lot { that_are, tonnes_of }
import ../rules/supply { tonnes_left_in }
import ../state
import ../wording { tonnes_text }

const weeks_summed = 4

pub view Summary() {
  live cleared = tonnes_left_in(in_stage(state.orchards, :cleared, calendar.today))
  live passed = state.orchards.count(orchard => certainty_of(orchard, calendar.today) == :passed)
  live due = calls_for(state.orchards, drafts.sheets, calendar.today)
    .count(call => call.visit.day <= calendar.today)
  live forecast = state.plan.weeks[..weeks_summed].sum(week => tonnes_of(that_are(:forecast, week)))

  <dl class="summary">
    <div><dt>"Cleared to pick"</dt><dd>{tonnes_text(@cleared)}</dd></div>
    <div><dt>"Ready to clear"</dt><dd>{@passed.with_noun("orchard", "orchards")}</dd></div>
    <div>
      <dt><a href="/sampling">"Due now"</a></dt><dd>{@due.with_noun("sample", "samples")}</dd>
    </div>
    <div>
      <dt><a href="/supply">"Forecast, {weeks_summed} weeks"</a></dt>
      <dd>{tonnes_text(@forecast)}</dd>
    </div>
  </dl>
}
