// The first screen: a column of orchards for each stage.
import ../app { Layout }
import ../rules/agenda { in_stage }
import ../rules/orchard { Stage }
import ../state
import ../wording { tonnes_text }
import ./card { Card }

table empty_text(stage: Stage) -> Str {
  :growing => "Orchards wait here for their first sample."
  :sampled => "Orchards stay here until a sample passes and you clear them."
  :cleared => "Nothing is cleared for picking."
  :picked  => "Nothing has been picked yet."
}

view StagesScreen() at "/" in Layout {
  live columns = Stage.all.map(stage => in_stage(state.orchards, stage))

  <title>"Avocado picking clearance"</title>
  <header>
    <hgroup>
      <h1>"Picking clearance"</h1>
      <p>"An orchard is cleared by its dried fruit, never by a forecast."</p>
    </hgroup>
  </header>
  <div class="stages">
    for index, stage in Stage.all key stage {
      orchards = @columns[index]
      <section data-stage={stage}>
        <header>
          <h2>{stage.label}</h2>
          <span>
            "{orchards.size} · {tonnes_text(orchards.sum(orchard => orchard.details.crop))}"
          </span>
        </header>
        if orchards.is_empty() { <p class="nothing">{empty_text(stage)}</p> }
        for orchard in orchards { <Card orchard={orchard}/> }
      </section>
    }
  </div>
}
