// Orders that ask for substitutes with some days left.
import keys { KeyChecks }
import server/scenarios { day, move_clock }
import ../main { with_server }
import ../scenes {
  Granola, add_cataloger, add_period, add_product, add_user, answer, correct_first_period,
  place_order, store_with_missing_item, store_without_granola,
}

with scenarios
with Keys, KeyChecks = scenes.server_keys()

test "an order's bill shows the days left that it asked for, or 0" {
  with_server(() => {
    store = store_with_missing_item()
    expect store.shown_order().int_at("min_days_left") == 0
    for days in [0, 3, 365] {
      placed = place_order(store.shopper, [(store.original, 1)], days)
      expect placed.status() == 201
      path = "/orders/{placed.int_at("id")}"
      for bill in [placed, store.shopper.get(path), store.picker.post("{path}/finish", "")] {
        expect bill.int_at("min_days_left") == days
      }
    }
  })
}

test "the days left have to be a whole number from 0 to 365" {
  with_server(() => {
    (staff, ann) = (add_cataloger(), add_user("ann", "shopper"))
    expect add_product(staff, "Crunch") == 1
    for days in ["-1", "366", "1.5", `"3"`, "null", "true", "[3]", "99999999999999999999"] {
      body = `{"items":[{"product_id":1,"quantity":1}],"min_days_left":` + days + "}"
      reply = ann.post("/orders", body)
      expect reply.status() == 400 and reply.text_at("field") == "min_days_left"
    }

    expect ann.get("/orders").int_at("items.size") == 0
  })
}

test "an order that asks for no days left is offered every safe date" {
  with_server(() => {
    store = store_without_granola(each(none, some(0)))
    expect store.offers().int_at("min_days_left") == 0
    expect store.offered_days() == ["A 0-30", "B 0-3", "C 20-30 check", "D 0-9 check"]
  })
}

test "safe dates begin at the days left, and short dates alone need no date check" {
  with_server(() => {
    store = store_without_granola(3)
    expect store.offers().int_at("min_days_left") == 3
    expect store.offered_days() == ["A 3-30", "B 3-3", "C 20-30 check", "D 3-9 check"]
    expect store.substitute(Granola.b.id()).status() == 201
  })
}

test "a product with no date left isn't offered, to the order that asked" {
  with_server(() => {
    store = store_without_granola(10)
    longest = store.with_next_order(1, 1, 365)
    any_date = store.with_next_order(1, 1)
    expect store.offered_days() == ["A 10-30", "C 20-30 check"]
    expect longest.offers().json_at("offers") == "[]"
    expect any_date.offered_names() == ["A", "B", "C", "D"]
  })
}

test "days left cut into one range of safe dates, and drop those before it" {
  with_server(() => {
    (days, shown) = each((6, "6-6 17-30"), (7, "17-30"), (18, "18-30"), (30, "30-30"))
    store = store_with_missing_item(ordered: 1, missing: 1, min_days_left: days)
    twice = add_product(store.staff, "Twice")
    _ = add_period(store.staff, twice, "2026-01-01", "2027-02-05", "oats")
    _ = add_period(store.staff, twice, "2027-02-06", "2027-02-15", "oats,whey")
    _ = add_period(store.staff, twice, "2027-02-16", none, "oats")
    expect store.offered_days() == ["Twice {shown} check"]
  })
}

// A picker who read no date could take one of those packages.
test "an unsuitable package calls for a date check, even if it has too few days left" {
  with_server(() => {
    store = store_without_granola(20)
    c = Granola.c.id()
    if each(true, false) { correct_first_period(store.staff, c, `{"ingredients":null}`) }
    expect store.offered_days() == ["A 20-30", "C 20-30 check"]
    expect answer(store.substitute(c)) == "409 date_needed"
    expect store.substitute(c, printed: "2027-03-21").status() == 201
  })
}

test "too_soon comes after the refusals about ingredients, and changes nothing" {
  with_server(() => {
    store = store_without_granola(10)
    before = store.shown_order()
    expect answer(store.pick(:b)) == "409 too_soon"
    expect answer(store.pick(:d, 9)) == "409 too_soon"
    expect answer(store.pick(:c, 9)) == "409 date_not_safe"
    expect answer(store.pick(:a, -1)) == "409 date_not_safe"
    expect answer(store.pick(:c)) == "409 date_needed"
    expect answer(store.pick(:d)) == "409 date_needed"

    correct_first_period(store.staff, Granola.b.id(), `{"ingredients":["milk"]}`)
    expect answer(store.pick(:b)) == "409 not_suitable"
    expect before.int_at("items.0.substitutions.size") == 0
    expect store.shown_order().body == before.body
  })
}

test "a date with just the days left is recorded, and too_soon comes before too_much" {
  with_server(() => {
    store = store_without_granola(10)
    expect answer(store.pick(:a, 9)) == "409 too_soon"
    expect answer(store.pick(:a, 10)) == "201"
    expect answer(store.pick(:a, 9)) == "409 too_soon"
    expect answer(store.pick(:a, 10)) == "409 too_much"
  })
}

test "days left are counted from the store's day of picking, and not from the order's" {
  with_server(() => {
    store = store_without_granola(10)
    move_clock(20h)  // It's 23:00 in the store, and the next day in UTC.
    expect store.offered_days() == ["A 10-30", "C 20-30 check"]
    expect answer(store.pick(:a, 10)) == "201"

    move_clock(1h)
    expect store.offered_days() == ["A 11-31", "C 20-31 check"]
    expect answer(store.pick(:a, 10)) == "409 too_soon"
  })
}

test "finishing doesn't count the days left again" {
  with_server(() => {
    (days, granola, dated) = each<(Int, Granola, Int?)>((10, :a, 10), (3, :b, none))
    store = store_without_granola(days)
    expect answer(store.pick(granola, dated)) == "201"

    move_clock(day * each(1, days))
    finished = store.finish()
    expect finished.status() == 200 and finished.int_at("total_cents") == 400
  })
}

test "a package whose date wasn't read is finished, even if it can't have had the days left" {
  with_server(() => {
    store = store_without_granola(10)
    expect answer(store.pick(:a)) == "201"
    correct_first_period(store.staff, Granola.a.id(), `{"shelf_life_days":3}`)
    expect store.finish().status() == 200
  })
}
