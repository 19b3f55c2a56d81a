// What the officer has to know about the saved board, whichever screen they're on.
import ../changes
import ../parts/downloads { download }
import ../state

pub view Notices() {
  if state.is_unreadable {
    <div class="notice problem" role="alert">
      <p>
        "Your saved board can't be read, so this is the example. Keep a copy of it before you change anything."
      </p>
      <button class="small" on.click={download(state.saved_text(), "unreadable", "txt")}>
        "Download what was saved"
      </button>
    </div>
  } else if state.is_example {
    <div class="notice">
      <p>"This is an example, with made-up orchards and buyers. Try anything."</p>
      <button class="small" on.click={changes.start_empty()}>"Start my own board"</button>
    </div>
  }
  if not state.set_aside.is_empty() {
    <div class="notice problem" role="alert">
      <p>
        "{state.set_aside.size.with_noun("orchard is", "orchards are")} set aside, with entries that are dated after today or out of order. Check this device's date."
      </p>
      <a class="button small" href="/records">"See which"</a>
    </div>
  }
  if state.has_save_failed {
    <div class="notice problem" role="alert">
      <p>"This browser couldn't save your changes, and they'll go when the tab closes."</p>
      <a class="button small" href="/records">"Make a backup"</a>
    </div>
  }
}
