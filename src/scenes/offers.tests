// Which replacements a picker is offered, and with which dates.
import keys { KeyChecks }
import server/scenarios { day, move_clock }
import ../main { with_server }
import ../scenes {
  add_changed_product, add_period, add_product, add_steady_product, add_user, answer, avoid,
  place_order, report_missing, store_with_missing_item, store_with_missing_pack,
}

with scenarios
with Keys, KeyChecks = scenes.server_keys()

test "the picker is told which dates to look for, until the old version is out of date" {
  with_server(() => {
    store = store_with_missing_item()
    _ = add_changed_product(store.staff, "Changed")
    expect store.offers().json_at("offers.0.needs_date_check") == "true"
    expect store.offers().json_at("offers.0.safe_dates")
      == `[{"from":"2027-03-13","through":"2027-03-31"}]`

    move_clock(day * 11 + 20h)  // It's 23:00 on March 12 in the store.
    expect store.offers().json_at("offers.0.needs_date_check") == "true"
    move_clock(1h)
    expect store.offers().json_at("offers.0.needs_date_check") == "false"
  })
}

test "the dates of a bad recipe that lies between two good ones aren't shown, or accepted" {
  with_server(() => {
    store = store_with_missing_item()
    twice = add_product(store.staff, "Changed twice")
    _ = add_period(store.staff, twice, "2026-01-01", "2027-02-05", "oats")
    _ = add_period(store.staff, twice, "2027-02-06", "2027-02-15", "oats,whey")
    _ = add_period(store.staff, twice, "2027-02-16", none, "oats")
    expect store.offers().json_at("offers.0.safe_dates")
      == `[{"from":"2027-03-01","through":"2027-03-07"},{"from":"2027-03-18","through":"2027-03-31"}]`

    for printed in ["2027-03-08", "2027-03-17"] {
      expect answer(store.substitute(twice, printed: printed)) == "409 date_not_safe"
    }

    for printed in ["2027-03-07", "2027-03-18"] {
      expect store.substitute(twice, printed: printed).status() == 201
    }
  })
}

test "each version has its own shelf life, and unrecorded days have the longest" {
  with_server(() => {
    store = store_with_missing_item()
    crunch = add_product(store.staff, "Crunch")
    old_recipe =
      add_period(store.staff, crunch, "2026-01-01", "2027-02-04", "whey", 26).int_at("id")
    _ = add_period(store.staff, crunch, "2027-02-05", none, "oats", 10)
    expect store.offers().json_at("offers.0.safe_dates")
      == `[{"from":"2027-03-03","through":"2027-03-11"}]`

    _ = store.staff.delete("/periods/{old_recipe}?correction=true")
    expect store.offers().json_at("offers.0.safe_dates")
      == `[{"from":"2027-03-07","through":"2027-03-11"}]`
  })
}

test "a period that was left open ends on its product's last day" {
  with_server(() => {
    store = store_with_missing_item()
    gone = add_steady_product(store.staff, "Gone", "oats")
    expect store.staff.patch("/products/{gone}", `{"last_made_on":"2027-01-30"}`).status() == 200
    expect store.offers().json_at("offers.0.safe_dates")
      == `[{"from":"2027-03-01","through":"2027-03-01"}]`

    move_clock(day)  // Every package of it is now out of date.
    expect store.offered_names().is_empty()
    expect answer(store.substitute(gone)) == "409 not_suitable"
  })
}

test "a recipe that staff record as still being made is refused, if it wouldn't be screened" {
  with_server(() => {
    store = store_with_missing_item()
    back = add_product(store.staff, "Back")
    _ = add_period(store.staff, back, "2026-01-01", "2027-02-14", "oats")
    _ = store.staff.patch("/products/{back}", `{"last_made_on":"2027-02-14"}`)
    expect answer(add_period(store.staff, back, "2027-02-10", none, "milk", 10)) == "409"

    ended = add_period(store.staff, back, "2027-02-10", "2027-02-14", "milk", 10).int_at("id")
    expect answer(store.staff.patch("/periods/{ended}", `{"made_through":null}`)) == "409"
    expect store.offers().json_at("offers.0.needs_date_check") == "false"

    _ = store.staff.patch("/products/{back}", `{"last_made_on":null}`)
    expect store.staff.patch("/periods/{ended}", `{"made_through":null}`).status() == 200
    expect store.offers().json_at("offers.0.safe_dates")
      == `[{"from":"2027-03-12","through":"2027-03-16"}]`
  })
}

test "a product that's made again isn't taken to have its old recipe" {
  with_server(() => {
    store = store_with_missing_item()
    back = add_steady_product(store.staff, "Back", "oats")
    expect store.staff.patch("/products/{back}", `{"last_made_on":"2026-06-30"}`).status() == 200
    restart = each(`{"last_made_on":null}`, `{"last_made_on":"2027-02-28"}`)
    expect store.staff.patch("/products/{back}", restart).status() == 200
    expect store.offered_names().is_empty()
    expect answer(store.substitute(back)) == "409 not_suitable"

    _ = add_period(store.staff, back, "2027-01-01", "2027-02-28", "peanuts")
    _ = store.staff.patch("/products/{back}", `{"last_made_on":"2027-02-28"}`)
    expect store.offered_names() == ["Back"]
  })
}

test "offers go by amount, then cost, then size, and none is charged above the original's rate" {
  with_server(() => {
    store = store_with_missing_item()
    for (name, grams, cents) in [
      ("far", 700, 100),
      ("one", 900, 599),
      ("smaller", 450, 300),
      ("larger", 550, 300),
      ("its twin", 550, 300),
      ("near and cheap", 450, 299),
      ("same size", 500, 401),
    ] {
      _ = add_steady_product(store.staff, name, "oats", grams, cents)
    }

    expect store.offered_names()
      == ["same size", "near and cheap", "one", "larger", "its twin", "smaller", "far"]
    expect store.offered("quantity") == [2, 2, 1, 2, 2, 2, 1]
    expect store.offered("charge_cents") == [400, 299, 599, 300, 300, 300, 100]

    // With nothing left to take, they go by one package's size and price.
    expect store.substitute(store.offered("product_id")[0], 2).status() == 201
    expect store.offered_names()
      == ["same size", "near and cheap", "larger", "its twin", "smaller", "far", "one"]
  })
}

test "each product is judged by its own recipes" {
  with_server(() => {
    store = store_with_missing_item()
    for at in 0..13 {
      _ = add_steady_product(store.staff, "no. {at}", if at % 3 == 2 { "oats" } else { "milk" })
    }

    expect store.offered_names() == ["no. 2", "no. 5", "no. 8", "no. 11"]
  })
}

test "nothing is offered that contains what's avoided, at any depth, or might" {
  with_server(() => {
    store = store_with_missing_item()
    for recipe in ["oats,milk", "whey", "protein blend", "?", "peanuts"] {
      _ = add_steady_product(store.staff, recipe, recipe)
    }

    _ = add_product(store.staff, "no periods")
    _ = avoid(add_user("bo", "shopper"), ["peanuts"])
    expect store.offered_names() == ["peanuts"]

    _ = avoid(store.shopper, [])
    expect store.offered_names() == ["oats,milk", "whey", "protein blend", "peanuts"]

    // Milk and whey now contain each other.
    milk = store.staff.get("/ingredients?search=milk").int_at("items.0.id")
    _ = store.staff.put("/ingredients/{milk}", `{"contains":["whey"]}`)
    _ = avoid(store.shopper, ["whey"])
    expect store.offered_names() == ["peanuts"]
  })
}

test "a replacement is of the same kind, for sale, and not missing itself" {
  with_server(() => {
    store = store_with_missing_item()
    for change in [`{"category":"soap"}`, `{"unit":"ml"}`, `{"is_for_sale":false}`] {
      _ = store.staff.patch("/products/{add_steady_product(store.staff, "unlike", "oats")}", change)
    }

    alike = add_steady_product(store.staff, "alike", "oats")
    order = place_order(store.shopper, [(store.original, 1), (alike, 1)])
    (first, second) = (order.int_at("items.0.id"), order.int_at("items.1.id"))
    expect answer(store.picker.get("/items/{first}/offers")) == "409 not_missing"

    for item in [first, second] { _ = report_missing(store.picker, item, 1) }
    expect store.picker.get("/items/{first}/offers").int_at("offers.size") == 0
    expect store.offered_names() == ["alike"]
  })
}

test "a replacement has the category that the ordered product has now" {
  with_server(() => {
    store = store_with_missing_pack()
    (c, d) =
      (add_steady_product(store.staff, "C", "oats"), add_steady_product(store.staff, "D", "oats"))
    to_cereal = `{"category":"cereal"}`
    expect store.staff.patch("/products/{d}", to_cereal).status() == 200
    expect store.offered_names() == ["C"]

    expect store.staff.patch("/products/{store.original}", to_cereal).status() == 200
    expect store.offered_names() == ["D"]
    expect answer(store.substitute(c)) == "409 not_a_replacement"
    expect store.substitute(d).status() == 201
  })
}
