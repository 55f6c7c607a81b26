// Orders and their items, and placing one.
import error
import json { Json }
import sql { Row }
import server/db { Page, Tx }
import server/http { Created }
import server/owned
import server/row
import server/row_ids { Id }
import server/verbs { Verbs }
import ./access { OrderParty, Products, Shopper }
import ./billing { Amount, Cents, Missing, Quantity, Terms }
import ./order_views { OrderView }
import ./products { Product, Unit }

pub fn add_routes(edit router: http.Router<Text>) {
  router.change("POST /orders", place_order)
  router.read("GET /orders", list_orders)
}

const max_open_orders_per_shopper = 100

pub type Status = open | finished
pub Status is Json
pub Status is Row

// A package's days left are its printed date less the store's day when it's picked.
pub type MinDaysLeft = Int where 0 <= it <= 365

pub data Order {
  id: Int,
  shopper_id: Int,
  status: Status,
  min_days_left: MinDaysLeft = 0,
  was_finished_by_amount: Bool = false,
}

pub Order is Json {
  skip min_days_left
  skip was_finished_by_amount
}

pub Order is Row

// `price_cents`, `size` and `unit` are for one package, and are fixed when the order is placed.
pub data Item {
  id: Int,
  order_id: Int,
  product_id: Id<Products>,
  quantity: Quantity,
  price_cents: Cents,
  size: Amount,
  unit: Unit,
  missing: Missing,
}

pub Item is Row

pub fn Item.terms(self, order: Order) -> Terms {
  claim (result.pricing is :by_package)
    == (order.status is :finished and not order.was_finished_by_amount)
  claim result.size == @size and result.price == @price_cents and result.missing == @missing

  is_by_amount = order.status is :open or order.was_finished_by_amount
  Terms {
    pricing: if is_by_amount { :by_amount } else { :by_package },
    size: @size,
    price: @price_cents,
    missing: @missing,
  }
}

// ## Reading

pub fn find_order(party: OrderParty, edit tx: Tx, id: Int) -> Order {
  error.found(tx.find<Order>(access.orders(party), id))
}

pub fn find_item(party: OrderParty, edit tx: Tx, id: Int) -> Item {
  error.found(tx.find<Item>(access.items(party), id))
}

data Filter is http.Query { status: Status? = none }

fn list_orders(party: OrderParty, filter: Filter, paging: owned.Wanted<100>) -> Page<Order> {
  var rows = access.orders(party)
  if filter.status is some(status) { rows = rows.where("status = {status}") }
  db.page<Order>(rows, "id", paging.page())
}

// ## Placing an order

data NewItem is Json { product_id: Int, quantity: Quantity }
type NewItems = List<NewItem> where 1 <= it.size <= 500
data NewOrder is Json { items: NewItems, min_days_left: MinDaysLeft = 0 }

data PricedItem is Row {
  order_id: Int,
  product_id: Int,
  quantity: Int,
  price_cents: Int,
  size: Int,
  unit: Unit,
}

fn place_order(shopper: Shopper, edit tx: Tx, new: NewOrder) -> Created<OrderView> {
  orders = access.own_orders(shopper)
  open = row.required(tx.one<Int>("select count(*) from {orders} where status = {Status.open}"))
  if open >= max_open_orders_per_shopper {
    fail error.conflict("You have too many open orders.", code: "too_many_orders")
  }

  ids = new.items.map(item => item.product_id)
  if Set.of(ids).size < ids.size {
    fail error.with_field(error.bad_request("List each product only once."), "items")
  }

  for_sale =
    tx.all<Product>("select * from {access.products()} where id = any({ids}) and is_for_sale")
  catalog = Map.of(for_sale, product => (product.id.value, product.details.value))
  order_id = row.required(tx.execute_one<Int>("""
    insert into {orders} (shopper_id, status, min_days_left)
    values ({shopper.id}, {Status.open}, {new.min_days_left}) returning id
    """))

  var priced = List<PricedItem>()
  for at, item in new.items {
    details = catalog.get(item.product_id) else {
      refusal = error.bad_request("That product isn't for sale.", code: "not_for_sale")
      fail error.with_field(refusal, "items[{at}].product_id")
    }

    priced.push(PricedItem {
      order_id,
      product_id: item.product_id,
      quantity: item.quantity,
      price_cents: details.price_cents,
      size: details.size,
      unit: details.unit,
    })
  }

  _ = tx.insert_all(access.own_items(shopper), priced)
  Created(order_views.show_order(shopper.party(), edit tx, order_id))
}
