// What the database itself refuses, whichever route might send it.
import keys { KeyChecks }
import sql
import server/db
import server/scenarios
import server/test_db
import ../main { with_server }
import ../scenes {
  Flour, add_product, add_steady_product, add_user, store_with_missing_item, store_without_flour,
  store_without_granola,
}
import ./upgrades { with_old_orders }

with scenarios
with Keys, KeyChecks = scenes.server_keys()

// Whether the database refuses a write that no route sends.
pub fn is_refused(write: sql.Statement) -> Bool {
  with db.Pool = db.new_pool(), db.Db = test_db.of_scene() {
    db.transaction(tx => tx.execute(write)) catch _ { return true }
  }

  false
}

test "no statement can alter a substitute, or what was ordered" {
  with_server(() => {
    store = store_with_missing_item()
    _ = store.substitute(add_steady_product(store.staff, "Plain", "oats"))
    before = store.shown_order().body
    expect is_refused("update substitution set product_id = 1")
    expect is_refused("update substitution set printed_date = '2027-03-02'")
    expect is_refused("update order_item set price_cents = 401")
    expect is_refused("update order_item set size = 501")
    expect is_refused("update order_item set unit = 'ml'")
    expect is_refused("update order_item set quantity = 4")
    expect is_refused("update order_item set product_id = 2")
    expect is_refused("update grocery_order set shopper_id = 1")
    expect is_refused("update grocery_order set min_days_left = 1")
    expect not is_refused("update order_item set missing = 2")
    expect store.shown_order().body == before
  })
}

fn insert_packages(quantity: Int, size: Int) -> sql.Statement {
  """
    insert into substitution (item_id, product_id, quantity, size, price_cents, picked_on)
    values (1, 2, {quantity}, {size}, 400, '2027-03-01')
    """
}

test "no statement can leave an item with substitutes that don't fit" {
  with_server(() => {
    store = store_without_flour(bags: 2)
    expect store.substitute(Flour.b.id()).status() == 201
    expect is_refused(insert_packages(8, 1)) and is_refused(insert_packages(2, 1_000))
    expect is_refused(insert_packages(4, 500))
    expect not is_refused(insert_packages(3, 500))
    expect is_refused("update order_item set missing = 1")
  })
}

fn insert_dated(days_left: Int) -> sql.Statement {
  """
    insert into substitution (item_id, product_id, quantity, size, price_cents, printed_date, picked_on)
    values (1, 1, 1, 500, 400, date '2027-03-01' + {days_left}::int, '2027-03-01')
    """
}

test "no statement can record a date with too few days left" {
  with_server(() => {
    store = store_without_granola(10)
    _ = store.with_next_order(1, 1, 20)
    expect is_refused(insert_dated(9))
    expect not is_refused(insert_dated(10))
  })
}

test "no statement can reopen a finished order, or change its items" {
  with_server(() => {
    store = store_with_missing_item()
    _ = add_product(store.staff, "Other")
    before = store.finish().body
    expect is_refused("update grocery_order set status = 'open'")
    expect is_refused("delete from order_item")
    expect is_refused("""
      insert into substitution (item_id, product_id, quantity, size, price_cents, picked_on)
      values (1, 2, 1, 500, 400, '2027-03-01')
      """)
    expect is_refused("""
      insert into order_item (order_id, product_id, quantity, size, unit, price_cents)
      values (1, 2, 1, 500, 'g', 400)
      """)
    expect store.shown_order().body == before
  })
}

test "no statement can finish an order with a declined package, or leave one in a finished order" {
  with_server(() => {
    store = store_with_missing_item()
    taken = store.substitute(add_steady_product(store.staff, "Plain", "oats")).int_at("id")
    expect store.decline(taken).status() == 204
    finish: sql.Statement =
      "update grocery_order set status = 'finished', was_finished_by_amount = true"
    expect is_refused(finish)
    expect store.take_out(taken).status() == 204 and not is_refused(finish)

    expect is_refused("update decline set is_taken_out = false")
    expect is_refused("insert into decline (id, item_id, product_id, quantity) values (9, 1, 2, 1)")
  })
}

test "no statement can finish an order by the old charges, or reprice one that was" {
  with_old_orders(() => {
    expect is_refused("update grocery_order set was_finished_by_amount = true where id = 1")
    expect is_refused("update grocery_order set status = 'finished' where id = 2")
    expect add_user("pat", "picker").post("/orders/2/finish", "").status() == 200
    expect is_refused("update grocery_order set was_finished_by_amount = false where id = 2")
  })
}
