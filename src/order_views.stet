// An order as a reply shows it, with its bill. billing.stet has the arithmetic.
import json { Json }
import sql { Row }
import server/db { Tx }
import server/http
import server/row_ids { Id }
import server/verbs { Verbs }
import ./access { OrderParty, Products }
import ./billing { Line, Substitute }
import ./declines { Decline, DeclineView }
import ./orders { Item, Order, Status }
import ./products { Unit }
import ./substitutions { Substitution, SubstitutionView }

pub fn add_routes(edit router: http.Router<Text>) { router.query("GET /orders/:id", show_order) }

data NamedItem is Row { item: Item, name: Text }

pub data ItemView is Json {
  id: Int,
  product_id: Id<Products>,
  name: Text,
  size: Int,
  unit: Unit,
  quantity: Int,
  price_cents: Int,
  missing: Int,
  substitutions: List<SubstitutionView>,
  to_take_out: List<DeclineView>,
  credit_cents: Int,
  total_cents: Int,
}

pub data OrderView {
  id: Int,
  status: Status,
  min_days_left: Int,
  items: List<ItemView>,
  as_ordered_cents: Int,
  total_cents: Int,
}

pub OrderView is Json

pub fn show_order(party: OrderParty, edit tx: Tx, id: Int) -> OrderView {
  claim if succeeds { 0 <= result.total_cents <= result.as_ordered_cents }
  claim if succeeds {
    result.total_cents == result.items.sum(shown => shown.total_cents)
  }

  claim if succeeds {
    result.as_ordered_cents == result.items.sum(shown => shown.quantity * shown.price_cents)
  }

  claim if succeeds {
    any orders.find_order(_, _, asked) returned order {
      asked == id and result.min_days_left == order.min_days_left
    }
  }

  // Each item is billed by the rows that were read for this order.
  claim if succeeds {
    any orders.find_order(_, _, asked) returned order {
      asked == id and any items_in(_, _, items_of) returned named {
        items_of == order and any substitutions.in_order(_, _, bag_of) returned bag {
          bag_of == order and result.items.size == named.size and every at in 0..named.size {
            is_billed(result.items[at], order, named[at].item, bag)
          }
        }
      }
    }
  }

  order = orders.find_order(party, edit tx, id)
  named = items_in(party, edit tx, order)
  bag = substitutions.in_order(party, edit tx, order)
  declined = declines.to_take_out(party, edit tx, order.id)

  var lines = List<Line>(), items = List<ItemView>()
  for at, each_named in named {
    invariant items.size == at
      and every done in 0..at { is_billed(items[done], order, named[done].item, bag) }

    invariant items.sum(shown => shown.total_cents) == lines.sum(line => billing.owed(line))
    invariant items.sum(shown => shown.quantity * shown.price_cents)
      == lines.sum(line => line.ordered * line.terms.price)

    (shown, line) = bill_item(order, each_named, bag, declined)
    items.push(shown)
    lines.push(line)
  }

  bill = billing.bill(lines)
  OrderView {
    id,
    status: order.status,
    min_days_left: order.min_days_left,
    items,
    as_ordered_cents: bill.as_ordered,
    total_cents: bill.to_pay,
  }
}

fn items_in(party: OrderParty, edit tx: Tx, order: Order) -> List<NamedItem> {
  tx.all<NamedItem>("""
    select order_item.*, product.name
    from {access.items(party)} join {access.products()} on product.id = order_item.product_id
    where order_item.order_id = {order.id} order by order_item.id
    """)
}

// `bag` and `declined` are those of the item's whole order.
fn bill_item(
  order: Order,
  named: NamedItem,
  bag: [Substitution],
  declined: [Decline],
) -> (ItemView, Line) {
  claim is_billed(result.0, order, named.item, bag)
  claim result.0.total_cents == billing.owed(result.1)
  claim result.0.quantity == result.1.ordered and result.0.price_cents == result.1.terms.price

  NamedItem { item, name } = named
  own = bag.filter(each => each.item_id == item.id)
  line = Line {
    ordered: item.quantity,
    terms: item.terms(order),
    substitutes: own.map(each => {
      Substitute { quantity: each.quantity, size: each.size, price: each.price_cents }
    }),
  }

  shown = ItemView {
    id: item.id,
    product_id: item.product_id,
    name,
    size: item.size,
    unit: item.unit,
    quantity: item.quantity,
    price_cents: item.price_cents,
    missing: item.missing,
    substitutions: own.map(each => each.view(line.terms)),
    to_take_out: declined.filter(each => each.item_id == item.id).map(each => each.view),
    credit_cents: line.credit(),
    total_cents: line.total(),
  }

  (shown, line)
}

// The shopper pays for what was found and for the item's own substitutes, and never more than for
// what they ordered.
spec fn is_billed(shown: ItemView, order: Order, item: Item, bag: [Substitution]) -> Bool {
  own = bag.filter(each => each.item_id == item.id)
  terms = item.terms(order)
  charges = own.sum(each => each.quantity * billing.due(terms, each.size, each.price_cents))
  shown.quantity == item.quantity
    and shown.price_cents == item.price_cents
    and shown.size == item.size
    and shown.unit == item.unit
    and shown.missing == item.missing
    and shown.substitutions.size == own.size
    and (every at in 0..own.size {
      substitutions.is_listed(shown.substitutions[at], own[at], terms)
    })
    and shown.credit_cents == max(charges - item.missing * item.price_cents, 0)
    and shown.total_cents
      == (item.quantity - item.missing) * item.price_cents + charges - shown.credit_cents
    and shown.total_cents <= item.quantity * item.price_cents
}
