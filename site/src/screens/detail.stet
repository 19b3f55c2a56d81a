// One orchard, with all that's known about it.
import ../app { Layout }
import ../calendar
import ../parts/next_step { NextStep, WeighLink }
import ../parts/no_such_orchard { NoSuchOrchard }
import ../parts/pick_first { PickFirst }
import ../parts/trend_chart { TrendChart }
import ../rules/orchard { Orchard, OrchardId, Stage }
import ../state
import ../wording { grower_and_place, joined, tonnes_text }
import ./loads { Loads }
import ./orchard_menu { OrchardMenu }
import ./prospects { Prospects }
import ./samples { Samples }
import ./slip { SlipButton }
import ./struck_out { StruckOut }

view OrchardScreen(id: Text) at "/orchards/{id}" in Layout {
  if state.board.orchards.get(OrchardId(id)) is some(orchard) {
    <title>{orchard.details.name}</title>
    <Heading orchard={orchard}/>
    <Progress stage={orchard.stage()}/>
    <Prospects orchard={orchard}/>
    <Loads orchard={orchard}/>
    if not orchard.samples.is_empty() {
      <div class="evidence">
        <section class="panel">
          <h2>"Dry matter"</h2>
          <TrendChart orchard={orchard}/>
        </section>
        <Samples orchard={orchard}/>
      </div>
    }
    if not orchard.struck_out.is_empty() { <StruckOut samples={orchard.struck_out}/> }
  } else {
    <NoSuchOrchard/>
  }
}

view Heading(orchard: Orchard) {
  details = orchard.details

  <header>
    <hgroup>
      <h1>{details.name}</h1>
      <p>
        {joined(
          [
            grower_and_place(orchard),
            details.variety,
            "{tonnes_text(details.crop)} for {orchard.buyer.name}",
          ],
          " · ",
        )}
      </p>
      if orchard.is_pick_first {
        <p>
          <PickFirst/>
          if not orchard.is_cleared() {
            " Until it's cleared, cleared fruit still gets room before it."
          }
        </p>
      }
    </hgroup>
    <div class="row">
      if orchard.has_passed(calendar.today) and not orchard.is_picked() {
        <WeighLink orchard={orchard}/>
      }
      <NextStep orchard={orchard}/>
      if orchard.stage() == :cleared { <SlipButton orchard={orchard}/> }
      <OrchardMenu orchard={orchard}/>
    </div>
  </header>
}

view Progress(stage: Stage) {
  <ol class="stepper" aria-label="Stage">
    for step in Stage.all {
      <li
        data-stage={step}
        class.reached={Int(step) <= Int(stage)}
        aria-current={if step == stage { "step" }}
      >
        {step.label}
      </li>
    }
  </ol>
}
