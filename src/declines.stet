// The substitutions that a shopper has declined. Each is off the bill, but its packages are in the
// bag until a picker confirms that they're out. Its row is kept after that, to bar its product.
import error
import json { Json }
import sql { Row }
import time { Date }
import server/db { Tx }
import server/row_ids { Id }
import ./access { Declines, OrderParty, Picker, Products, Shopper }

// `id` is the one that the substitution had.
pub data DeclineView {
  id: Id<Declines>,
  product_id: Id<Products>,
  name: Text,
  quantity: Int,
  printed_date: Date?,
}

pub DeclineView is Json { writes_null = true }
pub DeclineView is Row

pub data Decline { item_id: Int, view: DeclineView }
pub Decline is Row

// Returns them by id.
pub fn to_take_out(party: OrderParty, edit tx: Tx, order_id: Int) -> List<Decline> {
  tx.all<Decline>("""
    select decline.*, product.name
    from {access.declines(party)} join {access.items(party)} on order_item.id = decline.item_id
      join {access.products()} on product.id = decline.product_id
    where order_item.order_id = {order_id} and not decline.is_taken_out order by decline.id
    """)
}

// Returns the id of every product that was ever declined for this item.
pub fn barred_products(picker: Picker, edit tx: Tx, item_id: Int) -> Set<Int> {
  rows = access.declines(picker.party())
  Set.of(tx.all<Int>("select distinct product_id from {rows} where item_id = {item_id}"))
}

data NewDecline is Row {
  id: Int,
  item_id: Int,
  product_id: Int,
  quantity: Int,
  printed_date: Date?,
}

// Fails with 404 unless that's one of the shopper's substitutions.
pub fn record(shopper: Shopper, edit tx: Tx, id: Int) {
  declined = error.found(tx.find<NewDecline>(access.substitutions(shopper.party()), id))
  tx.insert(access.own_declines(shopper), declined)
}

// Returns false unless that was declined, and was still to be taken out.
pub fn confirm(picker: Picker, edit tx: Tx, id: Int) -> Bool {
  tx.execute_and_count(access.mark_taken_out(picker, id)) > 0
}
