// Taking a substitution off the bill. A picker who undoes one takes its packages out of the bag
// themselves. One that a shopper declines is in the bag until a picker confirms that it's out, and
// its row is kept after that, to bar its product.
import error
import json { Json }
import sql { Row }
import time { Date }
import server/db { Tx }
import server/http
import server/row_ids { Id }
import server/verbs { Verbs }
import ./access { Declines, OrderParty, Picker, Products, Shopper }

pub fn add_routes(edit router: http.Router<Text>) {
  router.change("DELETE /substitutions/:id", take_out)
}

// The shopper may decline a substitution. The picker may undo one, or confirm that a declined one
// is out of the bag.
fn take_out(party: OrderParty, edit tx: Tx, id: Int) {
  // A shopper takes nothing off the bill without the picker being told.
  claim before access.remove_substitution(_, removed) {
    party.who() is :picker(_) or record(id: removed) returned _
  }

  match party.who() {
    :shopper(shopper) => record(shopper, edit tx, id)
    :picker(picker) => if confirm(picker, edit tx, id) { return }
  }

  tx.must_change(access.remove_substitution(party, id))
}

data NewDecline is Row {
  id: Int,
  item_id: Int,
  product_id: Int,
  quantity: Int,
  printed_date: Date?,
}

// Fails with 404 unless that's one of the shopper's substitutions.
fn record(shopper: Shopper, edit tx: Tx, id: Int) {
  declined = error.found(tx.find<NewDecline>(access.substitutions(shopper.party()), id))
  tx.insert(access.own_declines(shopper), declined)
}

// Returns false unless that was declined, and was still to be taken out.
fn confirm(picker: Picker, edit tx: Tx, id: Int) -> Bool {
  tx.execute_and_count(access.confirm_decline(picker, id)) > 0
}

// ## Reading

// `id` is the one that the substitution had.
pub data DeclineView {
  id: Id<Declines>,
  product_id: Id<Products>,
  name: Text,
  quantity: Int,
  printed_date: Date?,
}

pub DeclineView is Json { writes_null = true }
pub DeclineView is Row

pub data Decline { item_id: Int, view: DeclineView }
pub Decline is Row

// Returns them by id.
pub fn to_take_out(party: OrderParty, edit tx: Tx, order_id: Int) -> List<Decline> {
  tx.all<Decline>("""
    select decline.*, product.name
    from {access.declines(party)} join {access.items(party)} on order_item.id = decline.item_id
      join {access.products()} on product.id = decline.product_id
    where order_item.order_id = {order_id} and not decline.is_taken_out order by decline.id
    """)
}

// Returns the id of every product that was ever declined for this item.
pub fn barred_products(picker: Picker, edit tx: Tx, item_id: Int) -> Set<Int> {
  rows = access.declines(picker.party())
  Set.of(tx.all<Int>("select distinct product_id from {rows} where item_id = {item_id}"))
}
