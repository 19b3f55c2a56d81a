// The badge for an orchard that can't wait its turn.
import icons { Icon }

pub view PickFirst() {
  <span class="badge warning pick-first"><Icon name={icons.flag}/>"Pick first"</span>
}
