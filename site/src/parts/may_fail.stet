// The warning for pickers that a cleared orchard has a newer sample, which isn't saved yet.
import ../drafts
import ../rules/orchard { OrchardId }

pub view MayFail(id: OrchardId) {
  if drafts.is_started(id) {
    <strong class="may-fail warning">"A sample is being dried, and may fail"</strong>
  }
}
