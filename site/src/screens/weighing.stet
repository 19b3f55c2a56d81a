// The screens for weighing a new sample, and for correcting one that's been saved.
import router
import time { Date }
import ../addresses
import ../app { Layout }
import ../calendar
import ../changes { explaining_refusal }
import ../drafts
import ../parts/no_such_orchard { NoSuchOrchard }
import ../questions
import ../rules/orchard { Orchard, OrchardId }
import ../rules/sample { Sample }
import ../rules/sheet { blank_sheet, sheet_of }
import ../state
import ../wording { day_text }
import ./sheet_form { SheetForm }

view WeighingScreen(id: Text) at "/orchards/{id}/weigh" in Layout {
  match state.board.orchards.get(OrchardId(id)) {
    none => <NoSuchOrchard/>
    some(orchard) => <NewSample key={orchard.id} orchard={orchard}/>
  }
}

view NewSample(orchard: Orchard) {
  live sheet =
    drafts.sheet_for(orchard.id) else blank_sheet(calendar.today, orchard.buyer.limits.fruit)

  // A sheet that was left with no weights would bring back an old day for new fruit.
  task forget_blank_sheet {
    if drafts.sheet_for(orchard.id)?.is_blank() == true { drafts.discard(orchard.id) }
  }

  fn finish() {
    // If the board couldn't be stored, the sheet is the only copy that a reload would leave.
    if not state.has_save_failed { drafts.discard(orchard.id) }
    router.replace(addresses.orchard(orchard.id))
  }

  action ask_to_discard() {
    skip if running

    await explaining_refusal(() => {
      if not await questions.agrees_to_discard_sheet(orchard.id) { return }
      drafts.discard(orchard.id)
      router.replace(addresses.orchard(orchard.id))
    })
  }

  <Heading title="Weigh a sample" orchard={orchard}>
    "Weights are kept as you type, so you can come back once the fruit has dried."
  </Heading>
  if @sheet.day is some(day) and day < calendar.today {
    <p class="alert">
      "This sheet is for fruit taken on {day_text(day, calendar.today)}. Fruit from another day needs a sample of its own."
    </p>
  }
  <SheetForm
    orchard={orchard}
    sheet={@sheet}
    replaces={none}
    on.change={drafts.keep(orchard.id, value)}
    on.saved={finish()}
  >
    <a class="button" href={addresses.orchard(orchard.id)}>"Finish later"</a>
    if drafts.is_started(orchard.id) {
      <button type="button" class="ghost" on.click={ask_to_discard()}>"Discard sheet"</button>
    }
  </SheetForm>
}

view CorrectionScreen(id: Text, day: Date) at "/orchards/{id}/samples/{day}" in Layout {
  match state.board.orchards.get(OrchardId(id)) {
    none => <NoSuchOrchard/>
    some(orchard) => {
      if orchard.samples.first_where(sample => sample.day == day) is some(sample) {
        <Correction key={sample.day} orchard={orchard} sample={sample}/>
      } else {
        <Heading title="There's no such sample" orchard={orchard}>
          "It may have been removed."
        </Heading>
      }
    }
  }
}

view Correction(orchard: Orchard, sample: Sample) {
  var original = copy sample
  var sheet = sheet_of(sample)

  task guard_changes {
    run while @sheet != sheet_of(@original)

    await questions.ask_before_leaving_correction()
  }

  <Heading title="Correct a sample" orchard={orchard}>
    "Add only fruit that was taken on the same day."
  </Heading>
  <SheetForm
    orchard={orchard}
    sheet={@sheet}
    replaces={@original}
    on.change={@sheet = value}
    on.saved={router.replace(addresses.orchard(orchard.id))}
  >
    <button type="button" on.click={router.replace(addresses.orchard(orchard.id))}>"Cancel"</button>
  </SheetForm>
}

view Heading(title: Str, orchard: Orchard, children: view()) {
  <title>"{title}: {orchard.details.name}"</title>
  <header>
    <hgroup>
      <h1>{title}</h1>
      <p><a href={addresses.orchard(orchard.id)}>{orchard.details.name}</a>" · " children()</p>
    </hgroup>
  </header>
}
