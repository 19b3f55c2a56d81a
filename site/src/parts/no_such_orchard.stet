// What's shown at the address of an orchard that has gone, or is set aside.

pub view NoSuchOrchard() {
  <title>"Not found"</title>
  <div class="empty">
    <h1>"That orchard isn't on the board"</h1>
    <a class="button" href="/">"Back to the board"</a>
  </div>
}
