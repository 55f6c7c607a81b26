// These tests run the real server. scenes.tests has their helpers.
import keys { KeyChecks }
import sql
import server/db { Schema }
import server/scenarios { Reply, checkpoint, day, move_clock }
import server/test_db
import ./scenes {
  Store, add_changed_product, add_fresh_product, add_ingredient, add_period, add_product,
  add_steady_product, add_user, answer, avoid, correct_first_period, place_order, race,
  remove_substitution, report_missing, set_contents, set_for_sale, store_with_missing_item,
  store_with_missing_pack,
}
import ./scenes/database_rules { is_refused }

with scenarios
with Keys, KeyChecks = scenes.server_keys()

// That zone is six hours behind UTC in early March, so a scene begins at 03:00 there.
const store_zone: Str = "STORE_TIME_ZONE=America/Chicago"

pub fn with_server(scene: fn()) {
  test_db.run(main, database.Migrations.steps, settings: [store_zone], scene)
}

// The database begins with rows that no route would add today.
pub fn with_stored_rows(rows: Sql, scene: fn()) {
  test_db.run(main, database.Migrations.steps, settings: [store_zone], inserts: [rows], scene)
}

// A migration in database.stet, and how many come before it. New ones go at the end, so that never
// changes.
pub table Migration | steps_before: Int {
  end_open_periods  | 20
  add_item_size     | 22
  add_min_days_left | 29
}

// The database has these rows, and has run only the migrations before `next`. The server runs the
// rest as it starts.
pub fn with_upgrade(next: Migration, rows: Sql, scene: fn()) {
  steps = database.Migrations.steps[..next.steps_before]
  test_db.run(main, steps, settings: [store_zone], inserts: [rows], scene)
}

// ## Finishing an order

test "a finished order doesn't change" {
  with_server(() => {
    store = store_with_missing_item()
    cheap = add_steady_product(store.staff, "Cheap", "oats", cents: 150)
    taken = store.substitute(cheap).int_at("id")
    finished = store.finish()
    expect finished.text_at("status") == "finished" and finished.int_at("total_cents") == 550

    expect answer(store.substitute(cheap)) == "409 finished"
    expect answer(report_missing(store.picker, store.item, 1)) == "409"
    expect answer(store.decline(taken)) == "409"
    expect store.finish().body == finished.body
    expect store.picker.get("/orders?status=open").int_at("items.size") == 0
  })
}

test "a finished order's items get no offers, whatever its shopper avoids by now" {
  with_server(() => {
    store = store_with_missing_item()
    nutty = add_steady_product(store.staff, "Nutty", "peanuts")
    expect store.finish().status() == 200
    _ = avoid(store.shopper, [each("milk", "peanuts")])
    for reply in [store.offers(), store.substitute(nutty)] {
      expect answer(reply) == "409 finished" and reply.text_at("error") == "That order is finished."
    }
  })
}

test "an order can't be finished with a substitute that has since been ruled out" {
  with_server(() => {
    store = store_with_missing_item()
    taken = store.substitute(add_steady_product(store.staff, "Nutty", "peanuts")).int_at("id")
    _ = avoid(store.shopper, ["peanuts"])
    expect store.refusal_to_finish(taken) == "409 no_longer_suitable"
    expect store.take_out(taken).status() == 204
    expect store.finish().int_at("total_cents") == 400
  })
}

test "a corrected recipe counts against a package that was picked on its last day" {
  with_server(() => {
    store = store_with_missing_item()
    plain = add_steady_product(store.staff, "Plain", "oats")
    expect store.substitute(plain).status() == 201

    move_clock(day)
    _ = add_period(store.staff, plain, "2027-01-30", "2027-01-30", "milk")
    expect store.offers().json_at("offers.0.needs_date_check") == "false"
    expect answer(store.finish()) == "409 no_longer_suitable"
  })
}

test "packages of one product are each checked again for their own day" {
  with_server(() => {
    store = store_with_missing_item()
    plain = add_steady_product(store.staff, "Plain", "oats")
    expect store.substitute(plain).status() == 201

    move_clock(day)
    later = store.substitute(plain).int_at("id")
    _ = add_period(store.staff, plain, "2027-03-02", none, "milk")
    expect store.refusal_to_finish(later) == "409 no_longer_suitable"
  })
}

test "a package whose date was read is checked again, by that date" {
  with_server(() => {
    store = store_with_missing_item()
    changed = add_changed_product(store.staff, "Changed")
    old_recipe = store.staff.get("/products/{changed}/periods").int_at("items.0.id")
    early = store.substitute(changed, printed: "2027-03-13").int_at("id")
    expect store.substitute(changed, printed: "2027-03-14").status() == 201

    // The old recipe was made for one more day, so its packages are dated through March 13.
    _ = store.staff.patch("/periods/{old_recipe}", `{"made_through":"2027-02-11"}`)
    expect store.refusal_to_finish(early) == "409 no_longer_suitable"
    _ = store.take_out(early)
    expect store.finish().text_at("status") == "finished"
  })
}

test "every substitute is checked again, wherever it is in the order" {
  with_server(() => {
    store = store_with_missing_item()
    (plain, nutty) = (
      add_steady_product(store.staff, "Plain", "oats"),
      add_steady_product(store.staff, "Nutty", "peanuts"),
    )

    order =
      place_order(store.shopper, [(store.original, 2), (add_product(store.staff, "Other"), 2)])
    nutty_at = each(0..4)
    taken = List.filled_by(4, at => {
      item = order.int_at("items.{at / 2}.id")
      _ = report_missing(store.picker, item, 2)
      Store { ..copy store, item }.substitute(if at == nutty_at { nutty } else { plain })
        .int_at("id")
    })

    _ = avoid(store.shopper, ["peanuts"])
    expect Store { ..store, order: order.int_at("id") }.refusal_to_finish(taken[nutty_at])
      == "409 no_longer_suitable"
  })
}

test "an order can't be finished with a substitute that's past its date" {
  with_server(() => {
    store = store_with_missing_item()
    taken = if each(true, false) {
      store.substitute(add_fresh_product(store.staff, "Dated"), printed: "2027-03-01").int_at("id")
    } else {
      store.substitute(add_fresh_product(store.staff, "Undated", shelf_life_days: 0)).int_at("id")
    }

    move_clock(day)
    expect store.refusal_to_finish(taken) == "409 expired"
    expect store.take_out(taken).status() == 204
    expect store.finish().int_at("total_cents") == 400  // That's the one package that was found.
  })
}

test "a substitute is good through its last date, in the store's time zone" {
  with_server(() => {
    store = store_with_missing_item()
    fresh = add_fresh_product(store.staff, "Fresh")
    (taken, days_left) = if each(true, false) {
      (store.substitute(fresh, printed: "2027-03-02").int_at("id"), 1)
    } else {
      (store.substitute(fresh).int_at("id"), 5)
    }

    move_clock(day * days_left + 20h)  // It's 23:00 in the store, and the next day in UTC.
    if each(true, false) {
      expect store.finish().int_at("total_cents") == 800
    } else {
      move_clock(1h)
      expect store.refusal_to_finish(taken) == "409 expired"
    }
  })
}

test "a package whose date wasn't read expires by the shelf life that's now recorded" {
  with_server(() => {
    store = store_with_missing_item()
    fresh = add_fresh_product(store.staff, "Fresh")
    taken = store.substitute(fresh).int_at("id")

    move_clock(day * 3)
    correct_first_period(store.staff, fresh, `{"shelf_life_days":2}`)
    expect store.refusal_to_finish(taken) == "409 expired"

    move_clock(day * 4)
    correct_first_period(store.staff, fresh, `{"shelf_life_days":7}`)
    expect store.finish().status() == 200
  })
}

test "a package whose date wasn't read passes until the last of its ranges of safe dates ends" {
  with_server(() => {
    store = store_with_missing_item()
    fresh = add_fresh_product(store.staff, "Fresh")
    _ = add_period(store.staff, fresh, "2027-03-01", "2027-03-01", "oats", 20)
    expect store.offers().int_at("offers.0.safe_dates.size") == 2
    expect store.substitute(fresh).status() == 201

    move_clock(day * 10)  // This day lies between the two.
    expect store.finish().status() == 200
  })
}

test "a recipe that began after a package was picked doesn't count against it" {
  with_server(() => {
    store = store_with_missing_item()
    fresh = add_fresh_product(store.staff, "Fresh")
    correct_first_period(store.staff, fresh, `{"made_through":"2027-03-01"}`)
    expect add_period(store.staff, fresh, "2027-03-02", none, "milk", 5).status() == 201
    expect store.substitute(fresh).status() == 201

    move_clock(day)
    expect store.finish().status() == 200
  })
}

test "packages of one product, picked on one day, each expire on their own date" {
  with_server(() => {
    store = store_with_missing_item()
    fresh = add_fresh_product(store.staff, "Fresh")
    expect store.substitute(fresh, printed: "2027-03-02").status() == 201
    older = store.substitute(fresh, printed: "2027-03-01").int_at("id")

    move_clock(day)
    expect store.refusal_to_finish(older) == "409 expired"
  })
}

test "an order can't be finished while a substitute is off sale, though its original may be" {
  with_server(() => {
    store = store_with_missing_item()
    fresh = add_fresh_product(store.staff, "Fresh")
    taken = store.substitute(fresh).int_at("id")
    set_for_sale(store.staff, fresh, false)
    expect store.refusal_to_finish(taken) == "409 not_for_sale"

    set_for_sale(store.staff, fresh, true)
    set_for_sale(store.staff, store.original, false)
    expect store.finish().int_at("total_cents") == 800
  })
}

test "the substitution with the lowest id is named first, whatever is wrong with the others" {
  with_server(() => {
    store = store_with_missing_item()
    (one, two) = (add_fresh_product(store.staff, "One"), add_fresh_product(store.staff, "Two"))
    first = store.substitute(one, printed: "2027-03-01").int_at("id")
    second = store.substitute(two, printed: "2027-03-04").int_at("id")
    set_for_sale(store.staff, two, false)

    move_clock(day)
    expect store.refusal_to_finish(first) == "409 expired"
    expect store.take_out(first).status() == 204
    expect store.refusal_to_finish(second) == "409 not_for_sale"
  })
}

test "a substitute that fails in several ways is unsuitable first, then off sale, then expired" {
  with_server(() => {
    store = store_with_missing_item()
    fresh = add_fresh_product(store.staff, "Fresh")
    taken = store.substitute(fresh, printed: "2027-03-01").int_at("id")
    set_for_sale(store.staff, fresh, false)

    move_clock(day)
    expect store.refusal_to_finish(taken) == "409 not_for_sale"
    correct_first_period(store.staff, fresh, `{"ingredients":["oats","milk"]}`)
    expect store.refusal_to_finish(taken) == "409 no_longer_suitable"
  })
}

test "finishing an order again checks nothing" {
  with_server(() => {
    store = store_with_missing_item()
    fresh = add_fresh_product(store.staff, "Fresh")
    expect store.substitute(fresh, printed: "2027-03-02").status() == 201

    move_clock(day)
    finished = store.finish()
    expect finished.int_at("items.0.substitutions.0.charge_cents") == 400
    set_for_sale(store.staff, fresh, false)

    move_clock(day)
    again = store.finish()
    expect again.status() == 200 and again.body == finished.body
  })
}

test "a retry of a finish that was refused is checked afresh" {
  with_server(() => {
    store = store_with_missing_item()
    fresh = add_fresh_product(store.staff, "Fresh")
    taken = store.substitute(fresh).int_at("id")
    keyed = Store { ..copy store, picker: store.picker.with_header("idempotency-key", "k") }
    set_for_sale(store.staff, fresh, false)
    expect keyed.refusal_to_finish(taken) == "409 not_for_sale"
    set_for_sale(store.staff, fresh, true)
    expect keyed.finish().status() == 200
  })
}

// If the order is still open after `rule_out`, it must stay so. Returns the finish's reply.
fn finish_during(store: Store, rule_out: fn()) -> Reply {
  (finished, shown) = race(
    () => store.finish(),
    () => {
      rule_out()
      store.shown_order()
    },
  )

  outcome = (finished.status(), shown.text_at("status"))
  expect outcome == (200, "finished") or outcome == (409, "open")
  finished
}

// `rule_out` is given the product in the bag.
fn race_the_finish(rule_out: fn(Store, Int)) {
  store = store_with_missing_item()
  fresh = add_fresh_product(store.staff, "Fresh")
  expect store.substitute(fresh).status() == 201

  move_clock(day)
  _ = finish_during(store, () => rule_out(store, fresh))
}

test "an order that's still open after a recall isn't finished by a request that raced it" {
  with_server(() => race_the_finish((store, product) => set_for_sale(store.staff, product, false)))
}

test "an order that's still open after a period changes isn't finished by a request that raced it" {
  set_time_limit(5m)
  with_server(() => {
    method = each("PATCH", "POST", "DELETE")
    race_the_finish((store, product) => {
      path = "/periods/2"  // The first is the original's.
      match method {
        "PATCH" => expect store.staff.patch(path, `{"shelf_life_days":0}`).status() == 200
        "POST" =>
          expect add_period(store.staff, product, "2027-03-01", none, "milk").status() == 201
        else => expect store.staff.delete("{path}?correction=true").status() == 204
      }
    })
  })
}

test "a restriction that's added while the order is open counts for a finish that's under way" {
  with_server(() => {
    // It has to reach each of the shopper's open orders, and not just the first.
    store = store_with_missing_pack().with_next_order(1, 1)
    _ = avoid(store.shopper, [])
    expect store.substitute(add_steady_product(store.staff, "Wheyish", "whey")).status() == 201
    reply = finish_during(store, () => { expect avoid(store.shopper, ["milk"]).status() == 204 })
    expect answer(reply) is "200" | "409 no_longer_suitable"
  })
}

test "a link that's added while the order is open counts for a finish that's under way" {
  with_server(() => {
    store = store_with_missing_pack()
    _ = add_ingredient(store.staff, "soy")
    _ = avoid(store.shopper, ["soy"])
    expect store.substitute(add_steady_product(store.staff, "Wheyish", "whey")).status() == 201
    whey = store.staff.get("/ingredients?search=whey").int_at("items.0.id")
    reply = finish_during(store, () => {
      expect set_contents(store.staff, whey, ["milk", "soy"]).status() == 200
    })

    expect answer(reply) is "200" | "409 no_longer_suitable"
  })
}

// The recipe has "0", which contains "1", which contains "2", which the shopper avoids. One of
// those four steps is only made during the finish, either directly or through an ingredient that's
// new.
test "whichever step from a package to a restriction is made last, a racing finish counts it" {
  set_time_limit(5m)
  with_server(() => {
    store = store_with_missing_pack()
    ids = List.filled_by(3, at => add_ingredient(store.staff, "{at}").int_at("id"))
    product = add_steady_product(store.staff, "Plain", "oats")
    expect store.substitute(product).status() == 201

    (last, is_direct) = (each(0..4), each(true, false))
    for step in 0..4 {
      if step != last { join(store, product, ids, step, is_direct: true) }
    }

    _ = finish_during(store, () => join(store, product, ids, last, is_direct))
  })
}

fn join(store: Store, product: Int, ids: [Int], step: Int, is_direct: Bool) {
  if step == 3 {
    if not is_direct {
      expect add_ingredient(store.staff, "new").status() == 201
      expect set_contents(store.staff, ids[2], ["new"]).status() == 200
    }

    expect avoid(store.shopper, [if is_direct { "2" } else { "new" }]).status() == 204
    return
  }

  if not is_direct {
    expect add_ingredient(store.staff, "new", ["{step}"]).status() == 201
  }

  name: Text = if is_direct { "{step}" } else { "new" }
  if step == 0 {
    expect add_period(store.staff, product, "2026-01-01", none, name).status() == 201
  } else {
    expect set_contents(store.staff, ids[step - 1], [name]).status() == 200
  }
}

test "finishing takes no more statements for more substitutions of the same products" {
  with_server(() => {
    store = store_with_missing_item()
    alike = ["One", "Two"].map(name => add_changed_product(store.staff, name))
    statements = [2, 16].map(count => {
      picking = store.with_next_order(count, count)
      for at in 0..count {
        expect picking.substitute(alike[at % 2], printed: "2027-03-{13 + at}").status() == 201
      }

      before = checkpoint().requests
      expect picking.finish().status() == 200
      checkpoint().requests - before
    })

    expect 0 < statements[1] <= statements[0]
  })
}

test "a substitution that races the finish is either on its bill or refused" {
  with_server(() => {
    store = store_with_missing_item()
    plain = add_steady_product(store.staff, "Plain", "oats")
    (finished, added) = race(() => store.finish(), () => store.substitute(plain))

    (billed, status) = (finished.int_at("total_cents"), added.status())
    expect (billed, status) == (800, 201) or (billed, status) == (400, 409)
    expect store.shown_order().int_at("total_cents") == billed
  })
}

// ## Declining

test "a declined substitute leaves the bill at once, and holds the order until it's taken out" {
  with_server(() => {
    store = store_with_missing_pack()
    _ = avoid(store.shopper, [])
    c = add_steady_product(store.staff, "C", "oats,whey")
    (printed, as_shown) = each<(Str?, Str)>((none, "null"), ("2027-03-20", `"2027-03-20"`))
    taken = store.substitute(c, printed: printed).int_at("id")
    _ = avoid(store.shopper, ["milk"])
    expect store.refusal_to_finish(taken) == "409 no_longer_suitable"

    expect store.decline(taken).status() == 204
    shown = store.shown_order()
    expect shown.json_at("items.0.substitutions") == "[]" and store.credit_and_total() == (0, 0)
    expect shown.json_at("items.0.to_take_out")
      == `[{"id":1,"product_id":2,"name":"C","quantity":1,"printed_date":` + as_shown + "}]"
    expect store.decline(taken).status() == 404
    expect remove_substitution(add_user("bo", "shopper"), taken).status() == 404
    expect store.refusal_to_finish(taken) == "409 declined"

    expect store.take_out(taken).status() == 204 and store.to_take_out().is_empty()
    expect store.take_out(taken).status() == 404 and store.decline(taken).status() == 404
    expect store.finish().int_at("total_cents") == 0
  })
}

test "a declined product is barred for that item, and a picker's own undo bars nothing" {
  with_server(() => {
    store = store_with_missing_pack()
    (d, e) =
      (add_steady_product(store.staff, "D", "oats"), add_steady_product(store.staff, "E", "oats"))
    expect store.take_out(store.substitute(d).int_at("id")).status() == 204
    expect store.to_take_out().is_empty() and store.offered_names() == ["D", "E"]

    declined = store.substitute(d).int_at("id")
    expect store.decline(declined).status() == 204
    expect store.offered_names() == ["E"] and store.offers().int_at("short") == 500
    expect answer(store.substitute(d)) == "409 declined"
    expect store.substitute(e).status() == 201

    expect store.take_out(declined).status() == 204
    expect answer(store.substitute(d)) == "409 declined"
    expect store.finish().int_at("total_cents") == 400
    expect store.with_next_order(1, 1).offered_names() == ["D", "E"]
  })
}

test "declined comes next after not_a_replacement" {
  with_server(() => {
    store = store_with_missing_pack()
    nutty = add_steady_product(store.staff, "Nutty", "peanuts")
    expect store.decline(store.substitute(nutty).int_at("id")).status() == 204
    _ = avoid(store.shopper, ["peanuts"])
    expect answer(store.substitute(nutty)) == "409 declined"
    set_for_sale(store.staff, nutty, false)
    expect answer(store.substitute(nutty)) == "409 not_a_replacement"
  })
}

test "a decline leaves the product's other substitutions, and the order's other items" {
  with_server(() => {
    other = store_with_missing_item()
    plain = add_steady_product(other.staff, "Plain", "oats")
    order =
      place_order(other.shopper, [(other.original, 2), (add_product(other.staff, "Other"), 1)])
    store = Store { ..other, order: order.int_at("id"), item: order.int_at("items.0.id") }
    second = Store { ..copy store, item: order.int_at("items.1.id") }
    _ = report_missing(store.picker, store.item, 2)
    _ = report_missing(store.picker, second.item, 1)

    taken = List.filled_by(2, _ => store.substitute(plain).int_at("id"))
    expect store.decline(taken[0]).status() == 204
    expect store.shown_order().json_at("items.1.to_take_out") == "[]"
    expect second.offered_names() == ["Plain"] and second.substitute(plain).status() == 201
    expect store.take_out(taken[0]).status() == 204
    expect store.finish().int_at("total_cents") == 800
  })
}

test "finishing names the lowest declined id first, even if the item has since been found" {
  with_server(() => {
    store = store_with_missing_item(ordered: 3, missing: 3)
    taken = ["peanuts", "oats", "oats"].map(recipe => {
      store.substitute(add_steady_product(store.staff, recipe, recipe)).int_at("id")
    })

    _ = avoid(store.shopper, ["peanuts"])
    expect store.decline(taken[2]).status() == 204 and store.decline(taken[1]).status() == 204
    expect store.to_take_out() == [taken[1], taken[2]]
    expect store.refusal_to_finish(taken[1]) == "409 declined"

    expect store.take_out(taken[0]).status() == 204 and store.take_out(taken[1]).status() == 204
    expect report_missing(store.picker, store.item, 0).status() == 204
    expect store.refusal_to_finish(taken[2]) == "409 declined"
  })
}

test "a decline that races the finish either stops it or is refused" {
  with_server(() => {
    store = store_with_missing_pack()
    taken = store.substitute(add_steady_product(store.staff, "Plain", "oats")).int_at("id")
    (finished, declined) = race(() => store.finish(), () => store.decline(taken))

    (_, total) = store.credit_and_total()
    outcome = (finished.status(), declined.status(), total, store.to_take_out().size)
    expect outcome == (200, 409, 400, 0) or outcome == (409, 204, 0, 1)
  })
}

test "a decline that races the picker's undo leaves nothing to take out" {
  with_server(() => {
    store = store_with_missing_pack()
    taken = store.substitute(add_steady_product(store.staff, "Plain", "oats")).int_at("id")
    (undone, declined) = race(() => store.take_out(taken), () => store.decline(taken))

    expect undone.status() == 204 and store.to_take_out().is_empty()
    outcome = (declined.status(), store.offered_names().size)
    expect outcome == (204, 0) or outcome == (404, 1)
  })
}

test "a declined substitution counts toward its order's limit until it's taken out" {
  with_server(() => {
    store = store_with_missing_item()
    (one, two) = (add_fresh_product(store.staff, "One"), add_fresh_product(store.staff, "Two"))
    expect not is_refused("""
      insert into decline (id, item_id, product_id, quantity)
      select id, 1, 1, 1 from generate_series(1001, 2999) id
      """)

    last = store.substitute(one).int_at("id")
    expect store.decline(last).status() == 204
    expect answer(store.substitute(two)) == "409 too_many_substitutions"
    expect store.with_next_order(1, 1).substitute(two).status() == 201
    expect store.take_out(last).status() == 204 and store.substitute(two).status() == 201
  })
}
