// Getting the board out of this browser, and back into it.
import icons { Icon }
import json
import router
import uploads
import widgets/toasts
import ../app { Layout }
import ../changes
import ../parts/downloads { BackupButton, download }
import ../questions { RestoreQuestion }
import ../rules/board { Board }
import ../rules/export { loads_csv, samples_csv }
import ../state
import ./set_aside { SetAside }

view RecordsScreen() at "/records" in Layout {
  <title>"Records"</title>
  <header>
    <hgroup>
      <h1>"Records"</h1>
      <p>"The board is kept only in this browser, so download a backup now and then."</p>
    </hgroup>
  </header>
  <SetAside/>
  <div class="tiles">
    <section class="panel">
      <h2>"Backup"</h2>
      <p>
        "One file with every buyer, orchard, saved sample and load, and the capacity. Use it to move to another device, too. "
        "It leaves out unfinished sheets."
      </p>
      <div class="row">
        <BackupButton/>
        <RestoreButton/>
      </div>
    </section>
    <section class="panel">
      <h2>"Spreadsheets"</h2>
      <p>
        "A row for each dried fruit, with its weights and dry matter, for a buyer or an auditor. "
        "Or a row for each load, with the limits and the sample that it was picked on."
      </p>
      <div class="row">
        <button on.click={download(samples_csv(state.orchards), "samples", "csv")}>
          <Icon name={icons.sheet}/>"Download the samples"
        </button>
        <button on.click={download(loads_csv(state.orchards), "loads", "csv")}>
          <Icon name={icons.truck}/>"Download the loads"
        </button>
      </div>
    </section>
    <section class="panel">
      <h2>"Start again"</h2>
      <p>"Removes every orchard and buyer from this browser."</p>
      <div class="row"><button on.click={changes.start_empty()}>"Empty the board"</button></div>
    </section>
    if not state.is_unreadable { <UnreadBoard/> }
  </div>
}

view UnreadBoard() {
  var unread = state.unread_text()

  if @unread is some(text) {
    <section class="panel">
      <h2>"Damaged board"</h2>
      <p>"An earlier board couldn't be read. It's kept as it was, in case it can be mended."</p>
      <div class="row">
        <button on.click={download(text, "unreadable", "txt")}>"Download what was saved"</button>
      </div>
    </section>
  }
}

view RestoreButton() {
  var backup: Board? = none

  action open(file: File) {
    queue if running

    @backup = json.try_decode<Board>(await Files.read_text(file) else "")
    if @backup is none {
      toasts.show(
        "That file isn't a backup, or it breaks the board's rules. Nothing has changed.",
        kind: :error,
      )
    }
  }

  fn restore() {
    changes.replace_board("The backup is restored.", @backup.take() else return)
    router.push("/")
  }

  <uploads.FileButton accept=".json" multiple={false} on.files={for file in value { open(file) }}>
    "Restore"
  </uploads.FileButton>
  if @backup is some(board) {
    <RestoreQuestion backup={board} on.accept={restore()} on.close={@backup = none}/>
  }
}
