// The buyers, and the limits that each one sets.
import icons { Icon }
import ../app { Layout }
import ../changes { explaining_refusal }
import ../rules/buyer { Buyer }
import ../state
import ./buyer_form { BuyerForm }

view BuyersScreen() at "/buyers" in Layout {
  var is_adding = false

  <title>"Buyers"</title>
  <header>
    <hgroup>
      <h1>"Buyers"</h1>
      <p>"An orchard's latest sample has to meet all three of its buyer's limits."</p>
    </hgroup>
    <button class="primary" on.click={@is_adding = true}>
      <Icon name={icons.plus}/>"Add a buyer"
    </button>
  </header>
  if state.buyers.is_empty() {
    <p class="empty">"Add a buyer to set the limits that samples are checked against."</p>
  }
  <div class="buyers tiles">
    for buyer in state.buyers { <BuyerCard buyer={buyer}/> }
  </div>
  if @is_adding {
    <BuyerForm key={0} editing={none} on.close={@is_adding = false}/>
  }
}

view BuyerCard(buyer: Buyer) {
  var is_editing = false

  live orchards = state.whole_board.orchards.count((_, orchard) => orchard.buyer.id == buyer.id)

  fn remove() {
    id = copy buyer.id
    explaining_refusal(() => {
      changes.change_board("{buyer.name} is removed.", board => board.remove_buyer(id))
    })
  }

  <section class="panel">
    <header>
      <h2>{buyer.name}</h2>
      <span class="muted">{@orchards.with_noun("orchard", "orchards")}</span>
    </header>
    <dl>
      <div><dt>"Least average"</dt><dd>"{buyer.limits.average}%"</dd></div>
      <div><dt>"Least for any fruit"</dt><dd>"{buyer.limits.weakest}%"</dd></div>
      <div><dt>"Fruit in a sample"</dt><dd>"{buyer.limits.fruit}"</dd></div>
    </dl>
    <div class="row">
      <button aria-label="Edit {buyer.name}" on.click={@is_editing = true}>"Edit"</button>
      <button class="ghost" aria-label="Remove {buyer.name}" on.click={remove()}>"Remove"</button>
    </div>
  </section>
  if @is_editing {
    <BuyerForm key={buyer.id} editing={buyer} on.close={@is_editing = false}/>
  }
}
