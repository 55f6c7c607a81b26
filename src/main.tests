// These tests run the real server. scenes.tests has their helpers.
import keys { KeyChecks }
import sql
import tasks
import server/db { Schema }
import server/scenarios { Reply, checkpoint, day, move_clock }
import server/test_db
import ./scenes {
  Flour, Granola, Store, add_cataloger, add_changed_product, add_fresh_product, add_ingredient,
  add_people, add_period, add_product, add_steady_product, add_user, answer, avoid,
  correct_first_period, place_order, race, remove_substitution, report_missing, set_contents,
  set_for_sale, store_with_missing_item, store_with_missing_pack, store_without_flour,
  store_without_granola,
}
import ./scenes/database_rules { is_refused }

with scenarios
with Keys, KeyChecks = scenes.server_keys()

// That zone is six hours behind UTC in early March, so a scene begins at 03:00 there.
const store_zone: Str = "STORE_TIME_ZONE=America/Chicago"

pub fn with_server(scene: fn()) {
  test_db.run(main, database.Migrations.steps, settings: [store_zone], scene)
}

// The database begins with rows that no route would add today.
pub fn with_stored_rows(rows: Sql, scene: fn()) {
  test_db.run(main, database.Migrations.steps, settings: [store_zone], inserts: [rows], scene)
}

// A migration in database.stet, and how many come before it. New ones go at the end, so that never
// changes.
pub table Migration | steps_before: Int {
  end_open_periods  | 20
  add_item_size     | 22
  add_min_days_left | 29
}

// The database has these rows, and has run only the migrations before `next`. The server runs the
// rest as it starts.
pub fn with_upgrade(next: Migration, rows: Sql, scene: fn()) {
  steps = database.Migrations.steps[..next.steps_before]
  test_db.run(main, steps, settings: [store_zone], inserts: [rows], scene)
}

// ## Substitutions

test "where versions differ, only a package with a safe date goes in the bag" {
  with_server(() => {
    store = store_with_missing_item()
    changed = add_changed_product(store.staff, "Changed")
    expect answer(store.substitute(changed)) == "409 date_needed"
    for printed in ["2027-02-28", "2027-03-12", "2027-04-01", "9999-12-31"] {
      expect answer(store.substitute(changed, printed: printed)) == "409 date_not_safe"
    }

    expect store.substitute(changed, printed: "2027-03-13").status() == 201
    expect store.shown_order().int_at("items.0.substitutions.size") == 1
    expect store.shown_order().text_at("items.0.substitutions.0.printed_date") == "2027-03-13"
  })
}

test "an offer is checked again when it's taken" {
  with_server(() => {
    store = store_with_missing_item()
    nutty = add_steady_product(store.staff, "Nutty", "peanuts")
    expect store.offered_names() == ["Nutty"]
    _ = avoid(store.shopper, ["peanuts"])
    expect answer(store.substitute(nutty, printed: "2027-03-20")) == "409 not_suitable"
    expect answer(store.substitute(store.original)) == "409 not_a_replacement"
  })
}

test "the shopper pays the lower price, whatever happens to prices later" {
  with_server(() => {
    store = store_with_missing_item()
    dear = add_steady_product(store.staff, "Dear", "oats", cents: 401)
    cheap = add_steady_product(store.staff, "Cheap", "oats", cents: 150)
    _ = store.staff.patch("/products/{store.original}", `{"price_cents":900}`)
    expect store.substitute(dear).int_at("charge_cents") == 400
    taken = store.substitute(cheap).int_at("id")
    _ = store.staff.patch("/products/{cheap}", `{"price_cents":900}`)
    expect store.shown_order().int_at("total_cents") == 950

    expect remove_substitution(add_user("bo", "shopper"), taken).status() == 404
    expect store.decline(taken).status() == 204
    expect store.shown_order().int_at("total_cents") == 800
  })
}

test "no more packages of the same size are taken than are missing" {
  with_server(() => {
    store = store_with_missing_item()
    plain = add_steady_product(store.staff, "Plain", "oats")
    expect answer(store.substitute(plain, 3)) == "409 too_much"
    expect store.substitute(plain, 2).status() == 201
    expect answer(store.substitute(plain, 1)) == "409 too_much"
    expect answer(report_missing(store.picker, store.item, 1)) == "409 too_much"
    expect store.shown_order().int_at("total_cents") == 1_200
  })
}

test "when pickers replace the same packages at once, the shopper pays for them once" {
  with_server(() => {
    store = store_with_missing_item()
    plain = add_steady_product(store.staff, "Plain", "oats")
    stores = [copy store, Store { ..copy store, picker: add_user("kim", "picker") }]
    statuses = tasks.map_index(4, at => stores[at % 2].substitute(plain).status())
    expect statuses.sorted() == [201, 201, 409, 409]
    expect store.shown_order().int_at("total_cents") == 1_200
  })
}

test "a package isn't both found after all and replaced" {
  with_server(() => {
    store = store_with_missing_item()
    (plain, kim) = (add_steady_product(store.staff, "Plain", "oats"), add_user("kim", "picker"))
    (found, replaced) =
      race(() => report_missing(kim, store.item, 0), () => store.substitute(plain, 2))

    billed = store.shown_order().int_at("items.0.substitutions.size")
    outcome = (found.status(), replaced.status(), billed)
    expect outcome == (204, 409, 0) or outcome == (409, 201, 1)
    expect store.shown_order().int_at("total_cents") == 1_200
  })
}

test "a retry doesn't substitute twice, even if a reply is lost" {
  with_server(() => {
    store = store_with_missing_item()
    plain = add_steady_product(store.staff, "Plain", "oats")
    keyed = Store { ..copy store, picker: store.picker.with_header("idempotency-key", "k") }
    _ = simulate(only: [:lost_reply], () => keyed.substitute(plain))
    expect keyed.substitute(plain).status() == 201
    expect store.shown_order().int_at("items.0.substitutions.size") == 1
  })
}

test "a retry isn't told that a substitute is recorded, once it has been taken out" {
  with_server(() => {
    store = store_with_missing_item()
    plain = add_steady_product(store.staff, "Plain", "oats")
    keyed = Store { ..copy store, picker: store.picker.with_header("idempotency-key", "k") }
    taken = keyed.substitute(plain).int_at("id")
    expect keyed.substitute(plain).int_at("id") == taken
    expect store.decline(taken).status() == 204

    expect answer(keyed.substitute(plain)) == "409 already_done"
    expect store.shown_order().int_at("items.0.substitutions.size") == 0
  })
}

// ## Amounts

test "an order keeps its sizes and units, whatever happens to the catalog" {
  with_server(() => {
    store = store_without_flour()
    expect store.substitute(Flour.b.id()).text_at("name") == "B"
    _ = store.staff.patch("/products/{store.original}", `{"size":2000,"unit":"ml"}`)
    _ = store.staff.patch("/products/{Flour.b.id()}", `{"size":250}`)
    _ = store.staff.patch("/products/{Flour.c.id()}", `{"unit":"ml"}`)
    expect store.offered_names() == ["B", "D", "E", "A", "F"]
    expect store.offers().text_at("offers.0.unit") == "g"
    expect answer(store.substitute(Flour.c.id())) == "409 not_a_replacement"

    shown = store.shown_order()
    expect shown.int_at("items.0.size") == 1_000 and shown.text_at("items.0.unit") == "g"
    expect shown.text_at("items.0.substitutions.0.name") == "B"
    expect shown.int_at("items.0.substitutions.0.size") == 500

    finished = store.finish()
    expect finished.int_at("total_cents") == 380
    for product in [store.original, Flour.b.id()] {
      change = `{"size":7,"unit":"count","price_cents":1}`
      expect store.staff.patch("/products/{product}", change).status() == 200
    }

    expect store.shown_order().body == finished.body
  })
}

test "a small package is charged for its share of the original's price" {
  with_server(() => {
    store = store_without_flour()
    expect store.substitute(Flour.e.id()).int_at("charge_cents") == 32
    expect store.credit_and_total() == (0, 32)
    expect store.finish().int_at("total_cents") == 32
    expect store.shown_order().int_at("items.0.substitutions.0.charge_cents") == 32
  })
}

test "a large package's charge follows the missing count" {
  with_server(() => {
    people = add_people()
    store = people.with_order(add_steady_product(people.staff, "Pack", "oats", 500, 399), 3, 2)
    large = add_steady_product(store.staff, "Large", "oats", 750, 900)
    expect store.substitute(large).int_at("charge_cents") == 598
    expect store.credit_and_total() == (0, 997)

    expect report_missing(store.picker, store.item, 1).status() == 204
    expect store.shown_order().int_at("items.0.substitutions.0.charge_cents") == 399
    expect store.credit_and_total() == (0, 1_197)
    expect answer(report_missing(store.picker, store.item, 0)) == "409 too_much"
    expect store.credit_and_total() == (0, 1_197)
  })
}

test "two half bags replace a bag, and no package may be spare" {
  with_server(() => {
    store = store_without_flour()
    expect store.substitute(Flour.b.id()).status() == 201
    expect answer(store.substitute(Flour.a.id())) == "409 too_much"
    expect store.substitute(Flour.b.id()).status() == 201
    expect answer(store.substitute(Flour.b.id())) == "409 too_much"
    expect store.credit_and_total() == (0, 760)
  })
}

test "three packages cost no more than the one that they replace, and five are too many" {
  with_server(() => {
    store = store_without_flour()
    taken = store.substitute(Flour.d.id(), 3)
    expect taken.status() == 201 and taken.int_at("charge_cents") == 320
    expect store.credit_and_total() == (160, 800)
    expect store.shown_order().int_at("total_cents") == 800

    expect store.take_out(taken.int_at("id")).status() == 204
    expect answer(store.substitute(Flour.e.id(), 5)) == "409 too_much"
    expect store.substitute(Flour.e.id(), 4).status() == 201
    expect store.credit_and_total() == (0, 128)
  })
}

test "the missing count can be lowered only as far as the substitutes fit" {
  with_server(() => {
    store = store_without_flour(bags: 2)
    taken = List.filled_by(2, _ => store.substitute(Flour.b.id(), 2).int_at("id"))
    expect store.credit_and_total() == (0, 1_520)
    expect answer(report_missing(store.picker, store.item, 1)) == "409 too_much"

    expect store.take_out(taken[each(0, 1)]).status() == 204
    expect report_missing(store.picker, store.item, 1).status() == 204
    expect store.credit_and_total() == (0, 1_560)
  })
}

test "each package's date is checked, and the other refusals come before too_much" {
  with_server(() => {
    store = store_without_flour()
    b = Flour.b.id()
    correct_first_period(store.staff, b, `{"made_through":"2027-01-31"}`)
    _ = add_period(store.staff, b, "2027-02-01", none, "milk")
    _ = avoid(store.shopper, ["milk"])

    first = store.substitute(b, printed: "2027-03-01").int_at("id")
    expect answer(store.substitute(b)) == "409 date_needed"
    expect store.substitute(b, printed: "2027-03-02").status() == 201
    expect answer(store.substitute(b)) == "409 date_needed"
    expect answer(store.substitute(b, printed: "2027-03-03")) == "409 date_not_safe"
    expect answer(store.substitute(b, printed: "2027-03-02")) == "409 too_much"

    move_clock(day)
    expect store.refusal_to_finish(first) == "409 expired"
    expect store.take_out(first).status() == 204
    expect store.finish().int_at("total_cents") == 380
    expect report_missing(store.picker, store.item, 0).body == `{"error":"That order is finished."}`
  })
}

test "substitutes fit by the sizes that were kept, and not by the catalog's" {
  with_server(() => {
    store = store_without_flour()
    expect store.substitute(Flour.b.id(), 2).status() == 201
    _ = store.staff.patch("/products/{store.original}", `{"size":2000}`)
    _ = store.staff.patch("/products/{Flour.b.id()}", `{"size":250}`)
    expect answer(store.substitute(Flour.b.id())) == "409 too_much"

    shown = store.shown_order()
    expect shown.int_at("items.0.size") == 1_000 and shown.text_at("items.0.unit") == "g"
    expect shown.text_at("items.0.substitutions.0.name") == "B"
    expect shown.int_at("items.0.substitutions.0.size") == 500
    expect store.finish().int_at("total_cents") == 760
  })
}

test "the offers follow what's still short" {
  with_server(() => {
    store = store_without_flour()
    expect store.offers().int_at("short") == 1_000
    expect store.offered_names() == ["B", "A", "C", "D", "E", "F"]
    expect store.offered("quantity") == [2, 1, 1, 3, 4, 1]
    expect store.offered("charge_cents") == [380, 800, 792, 320, 32, 800]

    expect store.substitute(Flour.b.id()).status() == 201
    expect store.offers().int_at("short") == 500
    expect store.offered_names() == ["B", "D", "E", "C", "A", "F"]
    expect store.offered("quantity") == [1, 1, 3, 1, 0, 0]

    expect store.substitute(Flour.b.id()).status() == 201
    expect store.offers().int_at("short") == 0
    expect store.offered_names() == ["A", "C", "B", "D", "E", "F"]
    expect store.offered("quantity") == [0, 0, 0, 0, 0, 0]
  })
}

test "an offer's quantity can be recorded, and makes the item that much less short" {
  with_server(() => {
    store = store_without_flour()
    if each(true, false) { expect store.substitute(Flour.b.id()).status() == 201 }
    short = store.offers().int_at("short")
    (ids, sizes) = (store.offered("product_id"), store.offered("size"))
    for at, quantity in store.offered("quantity") {
      if quantity == 0 {
        expect answer(store.substitute(ids[at])) == "409 too_much"
        continue
      }

      taken = store.substitute(ids[at], quantity).int_at("id")
      expect store.offers().int_at("short") == max(short - quantity * sizes[at], 0)
      expect store.take_out(taken).status() == 204
    }
  })
}

test "when pickers add packages at once that don't fit together, one is told that it's too much" {
  with_server(() => {
    store = store_without_flour()
    kims = Store { ..copy store, picker: add_user("kim", "picker") }
    (whole, half) = race(() => store.substitute(Flour.a.id()), () => kims.substitute(Flour.b.id()))

    outcome = (answer(whole), answer(half), store.credit_and_total())
    expect outcome == ("201", "409 too_much", (0, 800))
      or outcome == ("409 too_much", "201", (0, 380))
  })
}

test "when the missing count is lowered as more is added, one of the two is too much" {
  with_server(() => {
    (store, kim) = (store_without_flour(bags: 2), add_user("kim", "picker"))
    (lowered, added) =
      race(() => report_missing(kim, store.item, 1), () => store.substitute(Flour.b.id(), 3))

    (_, total) = store.credit_and_total()
    outcome = (answer(lowered), answer(added), total)
    expect outcome == ("204", "409 too_much", 800) or outcome == ("409 too_much", "201", 1_140)
  })
}

// ## Days left

test "an order's bill shows the days left that it asked for, or 0" {
  with_server(() => {
    store = store_with_missing_item()
    expect store.shown_order().int_at("min_days_left") == 0
    for days in [0, 3, 365] {
      placed = place_order(store.shopper, [(store.original, 1)], days)
      expect placed.status() == 201
      path = "/orders/{placed.int_at("id")}"
      for bill in [placed, store.shopper.get(path), store.picker.post("{path}/finish", "")] {
        expect bill.int_at("min_days_left") == days
      }
    }
  })
}

test "the days left have to be a whole number from 0 to 365" {
  with_server(() => {
    (staff, ann) = (add_cataloger(), add_user("ann", "shopper"))
    expect add_product(staff, "Crunch") == 1
    for days in ["-1", "366", "1.5", `"3"`, "null", "true", "[3]", "99999999999999999999"] {
      body = `{"items":[{"product_id":1,"quantity":1}],"min_days_left":` + days + "}"
      reply = ann.post("/orders", body)
      expect reply.status() == 400 and reply.text_at("field") == "min_days_left"
    }

    expect ann.get("/orders").int_at("items.size") == 0
  })
}

test "an order that asks for no days left is offered every safe date" {
  with_server(() => {
    store = store_without_granola(each(none, some(0)))
    expect store.offers().int_at("min_days_left") == 0
    expect store.offered_days() == ["A 0-30", "B 0-3", "C 20-30 check", "D 0-9 check"]
  })
}

test "safe dates begin at the days left, and short dates alone need no date check" {
  with_server(() => {
    store = store_without_granola(3)
    expect store.offers().int_at("min_days_left") == 3
    expect store.offered_days() == ["A 3-30", "B 3-3", "C 20-30 check", "D 3-9 check"]
    expect store.substitute(Granola.b.id()).status() == 201
  })
}

test "a product with no date left isn't offered, to the order that asked" {
  with_server(() => {
    store = store_without_granola(10)
    longest = store.with_next_order(1, 1, 365)
    any_date = store.with_next_order(1, 1)
    expect store.offered_days() == ["A 10-30", "C 20-30 check"]
    expect longest.offers().json_at("offers") == "[]"
    expect any_date.offered_names() == ["A", "B", "C", "D"]
  })
}

test "days left cut into one range of safe dates, and drop those before it" {
  with_server(() => {
    (days, shown) = each((6, "6-6 17-30"), (7, "17-30"), (18, "18-30"), (30, "30-30"))
    store = store_with_missing_item(ordered: 1, missing: 1, min_days_left: days)
    twice = add_product(store.staff, "Twice")
    _ = add_period(store.staff, twice, "2026-01-01", "2027-02-05", "oats")
    _ = add_period(store.staff, twice, "2027-02-06", "2027-02-15", "oats,whey")
    _ = add_period(store.staff, twice, "2027-02-16", none, "oats")
    expect store.offered_days() == ["Twice {shown} check"]
  })
}

// A picker who read no date could take one of those packages.
test "an unsuitable package calls for a date check, even if it has too few days left" {
  with_server(() => {
    store = store_without_granola(20)
    c = Granola.c.id()
    if each(true, false) { correct_first_period(store.staff, c, `{"ingredients":null}`) }
    expect store.offered_days() == ["A 20-30", "C 20-30 check"]
    expect answer(store.substitute(c)) == "409 date_needed"
    expect store.substitute(c, printed: "2027-03-21").status() == 201
  })
}

test "too_soon comes after the refusals about ingredients, and changes nothing" {
  with_server(() => {
    store = store_without_granola(10)
    before = store.shown_order()
    expect answer(store.pick(:b)) == "409 too_soon"
    expect answer(store.pick(:d, 9)) == "409 too_soon"
    expect answer(store.pick(:c, 9)) == "409 date_not_safe"
    expect answer(store.pick(:a, -1)) == "409 date_not_safe"
    expect answer(store.pick(:c)) == "409 date_needed"
    expect answer(store.pick(:d)) == "409 date_needed"

    correct_first_period(store.staff, Granola.b.id(), `{"ingredients":["milk"]}`)
    expect answer(store.pick(:b)) == "409 not_suitable"
    expect before.int_at("items.0.substitutions.size") == 0
    expect store.shown_order().body == before.body
  })
}

test "a date with just the days left is recorded, and too_soon comes before too_much" {
  with_server(() => {
    store = store_without_granola(10)
    expect answer(store.pick(:a, 9)) == "409 too_soon"
    expect answer(store.pick(:a, 10)) == "201"
    expect answer(store.pick(:a, 9)) == "409 too_soon"
    expect answer(store.pick(:a, 10)) == "409 too_much"
  })
}

test "days left are counted from the store's day of picking, and not from the order's" {
  with_server(() => {
    store = store_without_granola(10)
    move_clock(20h)  // It's 23:00 in the store, and the next day in UTC.
    expect store.offered_days() == ["A 10-30", "C 20-30 check"]
    expect answer(store.pick(:a, 10)) == "201"

    move_clock(1h)
    expect store.offered_days() == ["A 11-31", "C 20-31 check"]
    expect answer(store.pick(:a, 10)) == "409 too_soon"
  })
}

test "finishing doesn't count the days left again" {
  with_server(() => {
    (days, granola, dated) = each<(Int, Granola, Int?)>((10, :a, 10), (3, :b, none))
    store = store_without_granola(days)
    expect answer(store.pick(granola, dated)) == "201"

    move_clock(day * each(1, days))
    finished = store.finish()
    expect finished.status() == 200 and finished.int_at("total_cents") == 400
  })
}

test "a package whose date wasn't read is finished, even if it can't have had the days left" {
  with_server(() => {
    store = store_without_granola(10)
    expect answer(store.pick(:a)) == "201"
    correct_first_period(store.staff, Granola.a.id(), `{"shelf_life_days":3}`)
    expect store.finish().status() == 200
  })
}

// ## Finishing an order

test "a finished order doesn't change" {
  with_server(() => {
    store = store_with_missing_item()
    cheap = add_steady_product(store.staff, "Cheap", "oats", cents: 150)
    taken = store.substitute(cheap).int_at("id")
    finished = store.finish()
    expect finished.text_at("status") == "finished" and finished.int_at("total_cents") == 550

    expect answer(store.substitute(cheap)) == "409 finished"
    expect answer(report_missing(store.picker, store.item, 1)) == "409"
    expect answer(store.decline(taken)) == "409"
    expect store.finish().body == finished.body
    expect store.picker.get("/orders?status=open").int_at("items.size") == 0
  })
}

test "a finished order's items get no offers, whatever its shopper avoids by now" {
  with_server(() => {
    store = store_with_missing_item()
    nutty = add_steady_product(store.staff, "Nutty", "peanuts")
    expect store.finish().status() == 200
    _ = avoid(store.shopper, [each("milk", "peanuts")])
    for reply in [store.offers(), store.substitute(nutty)] {
      expect answer(reply) == "409 finished" and reply.text_at("error") == "That order is finished."
    }
  })
}

test "an order can't be finished with a substitute that has since been ruled out" {
  with_server(() => {
    store = store_with_missing_item()
    taken = store.substitute(add_steady_product(store.staff, "Nutty", "peanuts")).int_at("id")
    _ = avoid(store.shopper, ["peanuts"])
    expect store.refusal_to_finish(taken) == "409 no_longer_suitable"
    expect store.take_out(taken).status() == 204
    expect store.finish().int_at("total_cents") == 400
  })
}

test "a corrected recipe counts against a package that was picked on its last day" {
  with_server(() => {
    store = store_with_missing_item()
    plain = add_steady_product(store.staff, "Plain", "oats")
    expect store.substitute(plain).status() == 201

    move_clock(day)
    _ = add_period(store.staff, plain, "2027-01-30", "2027-01-30", "milk")
    expect store.offers().json_at("offers.0.needs_date_check") == "false"
    expect answer(store.finish()) == "409 no_longer_suitable"
  })
}

test "packages of one product are each checked again for their own day" {
  with_server(() => {
    store = store_with_missing_item()
    plain = add_steady_product(store.staff, "Plain", "oats")
    expect store.substitute(plain).status() == 201

    move_clock(day)
    later = store.substitute(plain).int_at("id")
    _ = add_period(store.staff, plain, "2027-03-02", none, "milk")
    expect store.refusal_to_finish(later) == "409 no_longer_suitable"
  })
}

test "a package whose date was read is checked again, by that date" {
  with_server(() => {
    store = store_with_missing_item()
    changed = add_changed_product(store.staff, "Changed")
    old_recipe = store.staff.get("/products/{changed}/periods").int_at("items.0.id")
    early = store.substitute(changed, printed: "2027-03-13").int_at("id")
    expect store.substitute(changed, printed: "2027-03-14").status() == 201

    // The old recipe was made for one more day, so its packages are dated through March 13.
    _ = store.staff.patch("/periods/{old_recipe}", `{"made_through":"2027-02-11"}`)
    expect store.refusal_to_finish(early) == "409 no_longer_suitable"
    _ = store.take_out(early)
    expect store.finish().text_at("status") == "finished"
  })
}

test "every substitute is checked again, wherever it is in the order" {
  with_server(() => {
    store = store_with_missing_item()
    (plain, nutty) = (
      add_steady_product(store.staff, "Plain", "oats"),
      add_steady_product(store.staff, "Nutty", "peanuts"),
    )

    order =
      place_order(store.shopper, [(store.original, 2), (add_product(store.staff, "Other"), 2)])
    nutty_at = each(0..4)
    taken = List.filled_by(4, at => {
      item = order.int_at("items.{at / 2}.id")
      _ = report_missing(store.picker, item, 2)
      Store { ..copy store, item }.substitute(if at == nutty_at { nutty } else { plain })
        .int_at("id")
    })

    _ = avoid(store.shopper, ["peanuts"])
    expect Store { ..store, order: order.int_at("id") }.refusal_to_finish(taken[nutty_at])
      == "409 no_longer_suitable"
  })
}

test "an order can't be finished with a substitute that's past its date" {
  with_server(() => {
    store = store_with_missing_item()
    taken = if each(true, false) {
      store.substitute(add_fresh_product(store.staff, "Dated"), printed: "2027-03-01").int_at("id")
    } else {
      store.substitute(add_fresh_product(store.staff, "Undated", shelf_life_days: 0)).int_at("id")
    }

    move_clock(day)
    expect store.refusal_to_finish(taken) == "409 expired"
    expect store.take_out(taken).status() == 204
    expect store.finish().int_at("total_cents") == 400  // That's the one package that was found.
  })
}

test "a substitute is good through its last date, in the store's time zone" {
  with_server(() => {
    store = store_with_missing_item()
    fresh = add_fresh_product(store.staff, "Fresh")
    (taken, days_left) = if each(true, false) {
      (store.substitute(fresh, printed: "2027-03-02").int_at("id"), 1)
    } else {
      (store.substitute(fresh).int_at("id"), 5)
    }

    move_clock(day * days_left + 20h)  // It's 23:00 in the store, and the next day in UTC.
    if each(true, false) {
      expect store.finish().int_at("total_cents") == 800
    } else {
      move_clock(1h)
      expect store.refusal_to_finish(taken) == "409 expired"
    }
  })
}

test "a package whose date wasn't read expires by the shelf life that's now recorded" {
  with_server(() => {
    store = store_with_missing_item()
    fresh = add_fresh_product(store.staff, "Fresh")
    taken = store.substitute(fresh).int_at("id")

    move_clock(day * 3)
    correct_first_period(store.staff, fresh, `{"shelf_life_days":2}`)
    expect store.refusal_to_finish(taken) == "409 expired"

    move_clock(day * 4)
    correct_first_period(store.staff, fresh, `{"shelf_life_days":7}`)
    expect store.finish().status() == 200
  })
}

test "a package whose date wasn't read passes until the last of its ranges of safe dates ends" {
  with_server(() => {
    store = store_with_missing_item()
    fresh = add_fresh_product(store.staff, "Fresh")
    _ = add_period(store.staff, fresh, "2027-03-01", "2027-03-01", "oats", 20)
    expect store.offers().int_at("offers.0.safe_dates.size") == 2
    expect store.substitute(fresh).status() == 201

    move_clock(day * 10)  // This day lies between the two.
    expect store.finish().status() == 200
  })
}

test "a recipe that began after a package was picked doesn't count against it" {
  with_server(() => {
    store = store_with_missing_item()
    fresh = add_fresh_product(store.staff, "Fresh")
    correct_first_period(store.staff, fresh, `{"made_through":"2027-03-01"}`)
    expect add_period(store.staff, fresh, "2027-03-02", none, "milk", 5).status() == 201
    expect store.substitute(fresh).status() == 201

    move_clock(day)
    expect store.finish().status() == 200
  })
}

test "packages of one product, picked on one day, each expire on their own date" {
  with_server(() => {
    store = store_with_missing_item()
    fresh = add_fresh_product(store.staff, "Fresh")
    expect store.substitute(fresh, printed: "2027-03-02").status() == 201
    older = store.substitute(fresh, printed: "2027-03-01").int_at("id")

    move_clock(day)
    expect store.refusal_to_finish(older) == "409 expired"
  })
}

test "an order can't be finished while a substitute is off sale, though its original may be" {
  with_server(() => {
    store = store_with_missing_item()
    fresh = add_fresh_product(store.staff, "Fresh")
    taken = store.substitute(fresh).int_at("id")
    set_for_sale(store.staff, fresh, false)
    expect store.refusal_to_finish(taken) == "409 not_for_sale"

    set_for_sale(store.staff, fresh, true)
    set_for_sale(store.staff, store.original, false)
    expect store.finish().int_at("total_cents") == 800
  })
}

test "the substitution with the lowest id is named first, whatever is wrong with the others" {
  with_server(() => {
    store = store_with_missing_item()
    (one, two) = (add_fresh_product(store.staff, "One"), add_fresh_product(store.staff, "Two"))
    first = store.substitute(one, printed: "2027-03-01").int_at("id")
    second = store.substitute(two, printed: "2027-03-04").int_at("id")
    set_for_sale(store.staff, two, false)

    move_clock(day)
    expect store.refusal_to_finish(first) == "409 expired"
    expect store.take_out(first).status() == 204
    expect store.refusal_to_finish(second) == "409 not_for_sale"
  })
}

test "a substitute that fails in several ways is unsuitable first, then off sale, then expired" {
  with_server(() => {
    store = store_with_missing_item()
    fresh = add_fresh_product(store.staff, "Fresh")
    taken = store.substitute(fresh, printed: "2027-03-01").int_at("id")
    set_for_sale(store.staff, fresh, false)

    move_clock(day)
    expect store.refusal_to_finish(taken) == "409 not_for_sale"
    correct_first_period(store.staff, fresh, `{"ingredients":["oats","milk"]}`)
    expect store.refusal_to_finish(taken) == "409 no_longer_suitable"
  })
}

test "finishing an order again checks nothing" {
  with_server(() => {
    store = store_with_missing_item()
    fresh = add_fresh_product(store.staff, "Fresh")
    expect store.substitute(fresh, printed: "2027-03-02").status() == 201

    move_clock(day)
    finished = store.finish()
    expect finished.int_at("items.0.substitutions.0.charge_cents") == 400
    set_for_sale(store.staff, fresh, false)

    move_clock(day)
    again = store.finish()
    expect again.status() == 200 and again.body == finished.body
  })
}

test "a retry of a finish that was refused is checked afresh" {
  with_server(() => {
    store = store_with_missing_item()
    fresh = add_fresh_product(store.staff, "Fresh")
    taken = store.substitute(fresh).int_at("id")
    keyed = Store { ..copy store, picker: store.picker.with_header("idempotency-key", "k") }
    set_for_sale(store.staff, fresh, false)
    expect keyed.refusal_to_finish(taken) == "409 not_for_sale"
    set_for_sale(store.staff, fresh, true)
    expect keyed.finish().status() == 200
  })
}

// If the order is still open after `rule_out`, it must stay so. Returns the finish's reply.
fn finish_during(store: Store, rule_out: fn()) -> Reply {
  (finished, shown) = race(
    () => store.finish(),
    () => {
      rule_out()
      store.shown_order()
    },
  )

  outcome = (finished.status(), shown.text_at("status"))
  expect outcome == (200, "finished") or outcome == (409, "open")
  finished
}

// `rule_out` is given the product in the bag.
fn race_the_finish(rule_out: fn(Store, Int)) {
  store = store_with_missing_item()
  fresh = add_fresh_product(store.staff, "Fresh")
  expect store.substitute(fresh).status() == 201

  move_clock(day)
  _ = finish_during(store, () => rule_out(store, fresh))
}

test "an order that's still open after a recall isn't finished by a request that raced it" {
  with_server(() => race_the_finish((store, product) => set_for_sale(store.staff, product, false)))
}

test "an order that's still open after a period changes isn't finished by a request that raced it" {
  set_time_limit(5m)
  with_server(() => {
    method = each("PATCH", "POST", "DELETE")
    race_the_finish((store, product) => {
      path = "/periods/2"  // The first is the original's.
      match method {
        "PATCH" => expect store.staff.patch(path, `{"shelf_life_days":0}`).status() == 200
        "POST" =>
          expect add_period(store.staff, product, "2027-03-01", none, "milk").status() == 201
        else => expect store.staff.delete("{path}?correction=true").status() == 204
      }
    })
  })
}

test "a restriction that's added while the order is open counts for a finish that's under way" {
  with_server(() => {
    // It has to reach each of the shopper's open orders, and not just the first.
    store = store_with_missing_pack().with_next_order(1, 1)
    _ = avoid(store.shopper, [])
    expect store.substitute(add_steady_product(store.staff, "Wheyish", "whey")).status() == 201
    reply = finish_during(store, () => { expect avoid(store.shopper, ["milk"]).status() == 204 })
    expect answer(reply) is "200" | "409 no_longer_suitable"
  })
}

test "a link that's added while the order is open counts for a finish that's under way" {
  with_server(() => {
    store = store_with_missing_pack()
    _ = add_ingredient(store.staff, "soy")
    _ = avoid(store.shopper, ["soy"])
    expect store.substitute(add_steady_product(store.staff, "Wheyish", "whey")).status() == 201
    whey = store.staff.get("/ingredients?search=whey").int_at("items.0.id")
    reply = finish_during(store, () => {
      expect set_contents(store.staff, whey, ["milk", "soy"]).status() == 200
    })

    expect answer(reply) is "200" | "409 no_longer_suitable"
  })
}

// The recipe has "0", which contains "1", which contains "2", which the shopper avoids. One of
// those four steps is only made during the finish, either directly or through an ingredient that's
// new.
test "whichever step from a package to a restriction is made last, a racing finish counts it" {
  set_time_limit(5m)
  with_server(() => {
    store = store_with_missing_pack()
    ids = List.filled_by(3, at => add_ingredient(store.staff, "{at}").int_at("id"))
    product = add_steady_product(store.staff, "Plain", "oats")
    expect store.substitute(product).status() == 201

    (last, is_direct) = (each(0..4), each(true, false))
    for step in 0..4 {
      if step != last { join(store, product, ids, step, is_direct: true) }
    }

    _ = finish_during(store, () => join(store, product, ids, last, is_direct))
  })
}

fn join(store: Store, product: Int, ids: [Int], step: Int, is_direct: Bool) {
  if step == 3 {
    if not is_direct {
      expect add_ingredient(store.staff, "new").status() == 201
      expect set_contents(store.staff, ids[2], ["new"]).status() == 200
    }

    expect avoid(store.shopper, [if is_direct { "2" } else { "new" }]).status() == 204
    return
  }

  if not is_direct {
    expect add_ingredient(store.staff, "new", ["{step}"]).status() == 201
  }

  name: Text = if is_direct { "{step}" } else { "new" }
  if step == 0 {
    expect add_period(store.staff, product, "2026-01-01", none, name).status() == 201
  } else {
    expect set_contents(store.staff, ids[step - 1], [name]).status() == 200
  }
}

test "finishing takes no more statements for more substitutions of the same products" {
  with_server(() => {
    store = store_with_missing_item()
    alike = ["One", "Two"].map(name => add_changed_product(store.staff, name))
    statements = [2, 16].map(count => {
      picking = store.with_next_order(count, count)
      for at in 0..count {
        expect picking.substitute(alike[at % 2], printed: "2027-03-{13 + at}").status() == 201
      }

      before = checkpoint().requests
      expect picking.finish().status() == 200
      checkpoint().requests - before
    })

    expect 0 < statements[1] <= statements[0]
  })
}

test "a substitution that races the finish is either on its bill or refused" {
  with_server(() => {
    store = store_with_missing_item()
    plain = add_steady_product(store.staff, "Plain", "oats")
    (finished, added) = race(() => store.finish(), () => store.substitute(plain))

    (billed, status) = (finished.int_at("total_cents"), added.status())
    expect (billed, status) == (800, 201) or (billed, status) == (400, 409)
    expect store.shown_order().int_at("total_cents") == billed
  })
}

// ## Declining

test "a declined substitute leaves the bill at once, and holds the order until it's taken out" {
  with_server(() => {
    store = store_with_missing_pack()
    _ = avoid(store.shopper, [])
    c = add_steady_product(store.staff, "C", "oats,whey")
    (printed, as_shown) = each<(Str?, Str)>((none, "null"), ("2027-03-20", `"2027-03-20"`))
    taken = store.substitute(c, printed: printed).int_at("id")
    _ = avoid(store.shopper, ["milk"])
    expect store.refusal_to_finish(taken) == "409 no_longer_suitable"

    expect store.decline(taken).status() == 204
    shown = store.shown_order()
    expect shown.json_at("items.0.substitutions") == "[]" and store.credit_and_total() == (0, 0)
    expect shown.json_at("items.0.to_take_out")
      == `[{"id":1,"product_id":2,"name":"C","quantity":1,"printed_date":` + as_shown + "}]"
    expect store.decline(taken).status() == 404
    expect remove_substitution(add_user("bo", "shopper"), taken).status() == 404
    expect store.refusal_to_finish(taken) == "409 declined"

    expect store.take_out(taken).status() == 204 and store.to_take_out().is_empty()
    expect store.take_out(taken).status() == 404 and store.decline(taken).status() == 404
    expect store.finish().int_at("total_cents") == 0
  })
}

test "a declined product is barred for that item, and a picker's own undo bars nothing" {
  with_server(() => {
    store = store_with_missing_pack()
    (d, e) =
      (add_steady_product(store.staff, "D", "oats"), add_steady_product(store.staff, "E", "oats"))
    expect store.take_out(store.substitute(d).int_at("id")).status() == 204
    expect store.to_take_out().is_empty() and store.offered_names() == ["D", "E"]

    declined = store.substitute(d).int_at("id")
    expect store.decline(declined).status() == 204
    expect store.offered_names() == ["E"] and store.offers().int_at("short") == 500
    expect answer(store.substitute(d)) == "409 declined"
    expect store.substitute(e).status() == 201

    expect store.take_out(declined).status() == 204
    expect answer(store.substitute(d)) == "409 declined"
    expect store.finish().int_at("total_cents") == 400
    expect store.with_next_order(1, 1).offered_names() == ["D", "E"]
  })
}

test "declined comes next after not_a_replacement" {
  with_server(() => {
    store = store_with_missing_pack()
    nutty = add_steady_product(store.staff, "Nutty", "peanuts")
    expect store.decline(store.substitute(nutty).int_at("id")).status() == 204
    _ = avoid(store.shopper, ["peanuts"])
    expect answer(store.substitute(nutty)) == "409 declined"
    set_for_sale(store.staff, nutty, false)
    expect answer(store.substitute(nutty)) == "409 not_a_replacement"
  })
}

test "a decline leaves the product's other substitutions, and the order's other items" {
  with_server(() => {
    other = store_with_missing_item()
    plain = add_steady_product(other.staff, "Plain", "oats")
    order =
      place_order(other.shopper, [(other.original, 2), (add_product(other.staff, "Other"), 1)])
    store = Store { ..other, order: order.int_at("id"), item: order.int_at("items.0.id") }
    second = Store { ..copy store, item: order.int_at("items.1.id") }
    _ = report_missing(store.picker, store.item, 2)
    _ = report_missing(store.picker, second.item, 1)

    taken = List.filled_by(2, _ => store.substitute(plain).int_at("id"))
    expect store.decline(taken[0]).status() == 204
    expect store.shown_order().json_at("items.1.to_take_out") == "[]"
    expect second.offered_names() == ["Plain"] and second.substitute(plain).status() == 201
    expect store.take_out(taken[0]).status() == 204
    expect store.finish().int_at("total_cents") == 800
  })
}

test "finishing names the lowest declined id first, even if the item has since been found" {
  with_server(() => {
    store = store_with_missing_item(ordered: 3, missing: 3)
    taken = ["peanuts", "oats", "oats"].map(recipe => {
      store.substitute(add_steady_product(store.staff, recipe, recipe)).int_at("id")
    })

    _ = avoid(store.shopper, ["peanuts"])
    expect store.decline(taken[2]).status() == 204 and store.decline(taken[1]).status() == 204
    expect store.to_take_out() == [taken[1], taken[2]]
    expect store.refusal_to_finish(taken[1]) == "409 declined"

    expect store.take_out(taken[0]).status() == 204 and store.take_out(taken[1]).status() == 204
    expect report_missing(store.picker, store.item, 0).status() == 204
    expect store.refusal_to_finish(taken[2]) == "409 declined"
  })
}

test "a decline that races the finish either stops it or is refused" {
  with_server(() => {
    store = store_with_missing_pack()
    taken = store.substitute(add_steady_product(store.staff, "Plain", "oats")).int_at("id")
    (finished, declined) = race(() => store.finish(), () => store.decline(taken))

    (_, total) = store.credit_and_total()
    outcome = (finished.status(), declined.status(), total, store.to_take_out().size)
    expect outcome == (200, 409, 400, 0) or outcome == (409, 204, 0, 1)
  })
}

test "a decline that races the picker's undo leaves nothing to take out" {
  with_server(() => {
    store = store_with_missing_pack()
    taken = store.substitute(add_steady_product(store.staff, "Plain", "oats")).int_at("id")
    (undone, declined) = race(() => store.take_out(taken), () => store.decline(taken))

    expect undone.status() == 204 and store.to_take_out().is_empty()
    outcome = (declined.status(), store.offered_names().size)
    expect outcome == (204, 0) or outcome == (404, 1)
  })
}

test "a declined substitution counts toward its order's limit until it's taken out" {
  with_server(() => {
    store = store_with_missing_item()
    (one, two) = (add_fresh_product(store.staff, "One"), add_fresh_product(store.staff, "Two"))
    expect not is_refused("""
      insert into decline (id, item_id, product_id, quantity)
      select id, 1, 1, 1 from generate_series(1001, 2999) id
      """)

    last = store.substitute(one).int_at("id")
    expect store.decline(last).status() == 204
    expect answer(store.substitute(two)) == "409 too_many_substitutions"
    expect store.with_next_order(1, 1).substitute(two).status() == 201
    expect store.take_out(last).status() == 204 and store.substitute(two).status() == 201
  })
}
