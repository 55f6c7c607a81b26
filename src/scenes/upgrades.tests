// The server starts on a database that an older build left.
import keys { KeyChecks }
import sql
import server/scenarios
import server/test_db
import ../main { with_upgrade }
import ../scenes {
  Store, add_cataloger, add_user, admin, avoid, remove_substitution, report_missing,
}

with scenarios
with Keys, KeyChecks = scenes.server_keys()

test "an older database's open periods end on their own product's last day" {
  old_rows: Sql = """
    insert into product
      (name, category, size, unit, price_cents, is_for_sale, longest_shelf_life_days, last_made_on)
    values ('Gone', 'c', 1, 'g', 1, true, 30, '2027-02-20'), ('Going', 'c', 1, 'g', 1, true, 30, null);
    insert into production_period (product_id, made_from, made_through, shelf_life_days)
    values (1, '2026-01-01', '2026-12-31', 30), (1, '2027-01-01', null, 30), (2, '2027-01-01', null, 30)
    """

  with_upgrade(:end_open_periods, old_rows, () => {
    rows = test_db.rows("select made_through from production_period order by id")
    expect rows.map(row => row[0] else "open") == ["2026-12-31", "2027-02-20", "open"]
  })
}

// Before sizes were kept, two orders each had 40 g in place of 1,000 g. The first was finished.
pub fn with_old_orders(scene: fn()) {
  old_rows: Sql = """
    insert into product (name, category, size, unit, price_cents, is_for_sale, longest_shelf_life_days)
    values ('Flour', 'c', 1000, 'g', 800, true, 30), ('E', 'c', 40, 'g', 790, true, 30);
    insert into grocery_order (shopper_id, status) values (1, 'open'), (1, 'open');
    insert into order_item (order_id, product_id, quantity, price_cents, missing)
    values (1, 1, 1, 800, 1), (2, 1, 1, 800, 1);
    insert into substitution (item_id, product_id, quantity, price_cents, picked_on)
    values (1, 2, 1, 790, '2027-02-28'), (2, 2, 1, 790, '2027-02-28');
    insert into ingredient (name) values ('wheat');
    insert into production_period (product_id, made_from, shelf_life_days, ingredients)
    values (2, '2026-01-01', 30, array['wheat']);
    set constraints all immediate;
    update grocery_order set status = 'finished' where id = 1
    """

  with_upgrade(:add_item_size, old_rows, scene)
}

test "an older database's orders take their sizes and units from the catalog, once" {
  with_old_orders(() => {
    (staff, picker) = (add_user("cat", "catalog"), add_user("pat", "picker"))
    for id in 1..=2 {
      expect staff.patch("/products/{id}", `{"size":7,"unit":"ml"}`).status() == 200
    }

    for id in 1..=2 {
      shown = picker.get("/orders/{id}")
      expect shown.int_at("items.0.size") == 1_000 and shown.text_at("items.0.unit") == "g"
      expect shown.int_at("items.0.substitutions.0.size") == 40
    }

    expect remove_substitution(picker, 1).text_at("error") == "That order is finished."
    expect report_missing(picker, 1, 1).text_at("error") == "That order is finished."
  })
}

test "an older database's finished orders keep their bills, and its open ones go by amount" {
  with_old_orders(() => {
    picker = add_user("pat", "picker")
    for (id, cents) in [(1, 790), (2, 32)] {
      path = "/orders/{id}"
      for shown in [picker.get(path), picker.post("{path}/finish", ""), picker.get(path)] {
        expect shown.int_at("items.0.substitutions.0.charge_cents") == cents
        expect shown.int_at("items.0.credit_cents") == 0
        expect shown.int_at("items.0.total_cents") == cents and shown.int_at("total_cents") == cents
      }
    }

    expect picker.get("/orders").json_at("items.1") == `{"id":2,"shopper_id":1,"status":"finished"}`
  })
}

test "an older database's orders ask for no days left, whether they're open or finished" {
  with_old_orders(() => {
    picker = add_user("pat", "picker")
    for id in 1..=2 {
      expect picker.get("/orders/{id}").int_at("min_days_left") == 0
    }
  })
}

test "an older database's orders have nothing to take out" {
  with_old_orders(() => {
    picker = add_user("pat", "picker")
    for id in 1..=2 {
      expect picker.get("/orders/{id}").json_at("items.0.to_take_out") == "[]"
    }
  })
}

test "an open order from before days left has the offers that it had" {
  old_rows: Sql = """
    insert into account (name, role) values ('ann', 'shopper');
    insert into product
      (id, name, category, size, unit, price_cents, is_for_sale, longest_shelf_life_days)
    values (99, 'Granola', 'granola', 500, 'g', 400, true, 30);
    insert into grocery_order (shopper_id, status) values (2, 'open');
    insert into order_item (order_id, product_id, quantity, price_cents, size, unit, missing)
    values (1, 99, 1, 400, 500, 'g', 1)
    """

  with_upgrade(:add_min_days_left, old_rows, () => {
    (staff, picker) = (add_cataloger(), add_user("pat", "picker"))
    shopper = scenes.with_token("ann", admin().post("/accounts/2/token", "").text_at("token"))
    scenes.add_granolas(staff)
    expect avoid(shopper, ["milk"]).status() == 204

    store = Store { staff, shopper, picker, original: 99, order: 1, item: 1 }
    expect store.shown_order().int_at("min_days_left") == 0
    expect store.offers().int_at("min_days_left") == 0
    expect store.offered_days() == ["A 0-30", "B 0-3", "C 20-30 check", "D 0-9 check"]
  })
}
