// What an empty board shows in place of its columns.
import ../changes
import ../parts/avocado { Avocado }
import ../state
import ./buyer_form { BuyerForm }

pub view Welcome(on.add_orchard) {
  var is_adding_buyer = false

  <div class="welcome">
    <div class="fruit"><Avocado ripeness={:weak}/><Avocado ripeness={:fair}/><Avocado/></div>
    if state.buyers.is_empty() {
      <h2>"Begin with a buyer"</h2>
      <p>"Their limits decide when an orchard's fruit is mature enough to pick."</p>
      <div class="row">
        <button class="primary" on.click={@is_adding_buyer = true}>"Add a buyer"</button>
        <button class="ghost" on.click={changes.load_example()}>"Show the example"</button>
      </div>
    } else {
      <h2>"Now add an orchard"</h2>
      <p>"Then weigh a sample of its fruit, fresh and dried, to see how far it has to go."</p>
      <button class="primary" on.click={on.add_orchard()}>"Add the first orchard"</button>
    }
  </div>
  if @is_adding_buyer {
    <BuyerForm key={0} editing={none} on.close={@is_adding_buyer = false}/>
  }
}
