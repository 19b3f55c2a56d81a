// One orchard on the board.
import icons { Icon }
import ../addresses
import ../calendar
import ../drafts
import ../parts/next_step { NextStep }
import ../parts/pick_first { PickFirst }
import ../parts/spread { Spread }
import ../rules/agenda { visit_to_make }
import ../rules/orchard { Orchard }
import ../wording { grower_and_place, picked_and_left_text, standing_text, tonnes_text, visit_text }

pub view Card(orchard: Orchard) {
  <article class="orchard" data-orchard="{orchard.id}">
    <header>
      <h3><a href={addresses.orchard(orchard.id)} draggable="false">{orchard.details.name}</a></h3>
      <p class="muted">{grower_and_place(orchard)}</p>
      <span class="crop">{tonnes_text(orchard.details.crop)}</span>
    </header>
    if orchard.is_pick_first { <p><PickFirst/></p> }
    <LatestSample orchard={orchard}/>
    <ul class="facts">
      <li class.success={orchard.has_passed(calendar.today)}>
        <Icon
          name={if orchard.has_passed(calendar.today) { icons.circle_check } else { icons.sprout }}
        />
        {standing_text(orchard, calendar.today)}
      </li>
      if not orchard.loads.is_empty() {
        <li><Icon name={icons.truck}/>{picked_and_left_text(orchard)}</li>
      }
      if visit_to_make(orchard, drafts.sheets, calendar.today) is some(visit) {
        <li class.warning={visit.day <= calendar.today}>
          <Icon name={icons.calendar}/>
          {visit_text(visit, calendar.today)}
        </li>
      }
      if drafts.is_started(orchard.id) and not orchard.is_picked() {
        <li><Icon name={icons.hourglass}/>"A sample is being dried"</li>
      }
    </ul>
    <NextStep orchard={orchard}/>
  </article>
}

view LatestSample(orchard: Orchard) {
  sample = orchard.samples.last() else return
  checks = sample.checks(orchard.buyer.limits)

  <dl class="figures">
    <div class.short={not checks.meets_average}>
      <dt>"Average"</dt><dd>"{sample.average()}%"</dd>
    </div>
    <div class.short={not checks.meets_weakest}>
      <dt>"Weakest"</dt><dd>"{sample.weakest()}%"</dd>
    </div>
    <div class.short={not checks.has_enough_fruit}>
      <dt>"Fruit"</dt><dd>"{sample.fruits.size}"</dd>
    </div>
  </dl>
  <Spread sample={sample} limits={orchard.buyer.limits}/>
}
