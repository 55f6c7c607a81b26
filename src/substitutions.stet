// What the picker put in the bag in place of a missing package, and the last check of it.
import error
import json { Json }
import time { Date }
import server/db { Tx }
import server/http { Created }
import server/row
import server/verbs { Verbs }
import ./access { OrderParty, Picker }
import ./billing { Quantity }
import ./calendar
import ./offers
import ./orders { Item, Order, OrderView, Status, Substitution, SubstitutionView }
import ./periods
import ./products { Product }
import ./restrictions
import ./screening

pub fn add_routes(edit router: http.Router<Text>) {
  router.change("POST /items/:id/substitutions", substitute)
  router.change("DELETE /substitutions/:id", take_out)
  router.change("POST /orders/:id/finish", finish)
}

// Finishing an order screens them all in one request.
const max_substitutions_per_order = 2_000

// Packages with different dates are recorded separately.
data Choice is Json { product_id: Int, quantity: Quantity, printed_date: Date? = none }

// An offer may be stale by now, so the product is screened again in the same transaction.
fn substitute(picker: Picker, edit tx: Tx, id: Int, choice: Choice) -> Created<SubstitutionView> {
  claim before save(_, _, _, saved, _, _) { refusal(product: saved) returned none }

  missing = offers.find_missing(picker, edit tx, id)
  product = tx.find<Product>(offers.candidates(picker, missing), choice.product_id)
    else fail error.conflict("That product can't replace this one.", code: "not_a_replacement")

  today = calendar.today()
  if refusal(edit tx, product, missing.avoided, today, choice.printed_date) is some(reason) {
    fail reason.error()
  }

  if count_in_order(picker, edit tx, missing.item.order_id) >= max_substitutions_per_order {
    fail error.conflict("That order has too many substitutions.", code: "too_many_substitutions")
  }

  Created(save(picker, edit tx, missing.item, product, choice, today).view(missing.item))
}

fn count_in_order(picker: Picker, edit tx: Tx, order_id: Int) -> Int {
  row.required(tx.one<Int>("""
    select count(*) from {access.substitutions(picker.party())}
    where item_id in (
      select order_item.id from {access.items(picker.party())} where order_item.order_id = {order_id})
    """))
}

fn save(
  picker: Picker,
  edit tx: Tx,
  item: Item,
  product: Product,
  choice: Choice,
  today: Date,
) -> Substitution {
  row.required(tx.execute_one<Substitution>("""
    insert into {access.substitutions_for_picker(picker)}
      (item_id, product_id, quantity, price_cents, printed_date, picked_on)
    values (
      {item.id}, {product.id}, {choice.quantity}, {product.details.value.price_cents},
      {choice.printed_date}, {today})
    returning *
    """))
}

type Refusal = not_suitable | date_needed | date_not_safe

fn Refusal.error(self) -> error.Error {
  match self {
    :not_suitable =>
      error.conflict("No package of it is known to be suitable.", code: "not_suitable")
    :date_needed =>
      error.conflict("Send the date that's printed on the package.", code: "date_needed")
    :date_not_safe => error.conflict("That isn't one of the safe dates.", code: "date_not_safe")
  }
}

// Returns why a package that's picked on this day may not go in the bag, or none if it may.
fn refusal(
  edit tx: Tx,
  product: Product,
  avoided: Set<Text>,
  day: Date,
  printed: Date?,
) -> Refusal? {
  claim if succeeds and result is none { screening.Clearance.accepts returned true }

  history = periods.history(edit tx, product)
  clearance = screening.screen(history, avoided, day.day_number()) else return :not_suitable
  if clearance.accepts(printed.map(date => date.day_number())) { return none }
  if printed is none { :date_needed } else { :date_not_safe }
}

// The picker may undo a substitution, and the shopper may decline it.
fn take_out(party: OrderParty, edit tx: Tx, id: Int) {
  tx.must_change(access.remove_substitution(party, id))
}

// A recipe may have been corrected since a substitute was picked, or the shopper may avoid more. So
// each is screened again, against what could have been on the shelf on the day that it was picked.
fn finish(picker: Picker, edit tx: Tx, id: Int) -> OrderView {
  order = error.found(tx.find<Order>(access.orders(picker.party()), id))
  if order.status is :open {
    avoided = restrictions.ruled_out(picker, edit tx, order.shopper_id)
    for picked in orders.substitutions_in(picker.party(), edit tx, order) {
      product = products.find(edit tx, picked.product_id.value)
      if refusal(edit tx, product, avoided, picked.picked_on, picked.printed_date) is not none {
        fail error.conflict("Take out substitution {picked.id} first.", code: "no_longer_suitable")
      }
    }

    tx.must_change(
      "update {access.orders_to_pick(picker)} set status = {Status.finished} where id = {id}"
    )
  }

  orders.show_order(picker.party(), edit tx, id)
}
