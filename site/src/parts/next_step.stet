// The button for what an orchard needs next.
import icons { Icon }
import ../addresses
import ../calendar
import ../drafts
import ../moves { move_to }
import ../rules/orchard { Orchard }

pub view NextStep(orchard: Orchard) {
  name = orchard.details.name

  match orchard.stage() {
    :sampled if orchard.has_passed(calendar.today) => {
      <button
        class="primary"
        aria-label="Clear for picking: {name}"
        on.click={move_to(orchard, :cleared)}
      >
        <Icon name={icons.check}/>"Clear for picking"
      </button>
    }
    :cleared => {
      <button aria-label="Mark as picked: {name}" on.click={move_to(orchard, :picked)}>
        <Icon name={icons.truck}/>"Mark as picked"
      </button>
    }
    :growing | :sampled => <WeighLink orchard={orchard}/>
    :picked => {}
  }
}

pub view WeighLink(orchard: Orchard) {
  label = if drafts.is_started(orchard.id) { "Finish weighing" } else { "Weigh a sample" }

  <a
    class="button"
    href={addresses.weighing(orchard.id)}
    aria-label="{label}: {orchard.details.name}"
    draggable="false"
  >
    <Icon name={icons.scale}/>{label}
  </a>
}
