// What a shopper avoids, and what they order.
import keys { KeyChecks }
import server/scenarios
import ../main { with_server }
import ../scenes {
  People, add_cataloger, add_people, add_product, add_user, answer, avoid, place_order, race,
  report_missing,
}

with scenarios
with Keys, KeyChecks = scenes.server_keys()

// ## Restrictions

test "each shopper has their own list, which a misspelling leaves as it was" {
  with_server(() => {
    _ = add_cataloger()
    (ann, bo) = (add_user("ann", "shopper"), add_user("bo", "shopper"))
    expect avoid(ann, ["Peanuts ", "milk", "MILK"]).status() == 204
    expect avoid(bo, ["oats"]).status() == 204
    expect avoid(ann, ["milk", "penuts"]).text_at("field") == "avoids[1]"
    expect avoid(ann, [" "]).text_at("field") == "avoids[0]"
    expect ann.put("/restrictions", "\{}").status() == 400
    expect avoid(bo, []).status() == 204

    expect ann.get("/restrictions").json_at("avoids") == `["milk","peanuts"]`
    expect bo.get("/restrictions").json_at("avoids") == "[]"
  })
}

test "two lists that are sent at once aren't mixed" {
  with_server(() => {
    _ = add_cataloger()
    ann = add_user("ann", "shopper")
    (one, other) = race(() => avoid(ann, ["milk", "oats"]), () => avoid(ann, ["peanuts", "whey"]))
    expect one.status() == 204 and other.status() == 204
    kept = ann.get("/restrictions").json_at("avoids")
    expect kept == `["milk","oats"]` or kept == `["peanuts","whey"]`
  })
}

// ## Orders

test "an order keeps its prices, and a missing package costs nothing" {
  with_server(() => {
    (staff, ann, pat) = (add_cataloger(), add_user("ann", "shopper"), add_user("pat", "picker"))
    (crunch, flakes) = (add_product(staff, "Crunch"), add_product(staff, "Flakes", cents: 250))
    order = place_order(ann, [(crunch, 3), (flakes, 1)])
    (path, item) = ("/orders/{order.int_at("id")}", order.int_at("items.0.id"))
    expect order.int_at("total_cents") == 1_450

    _ = staff.patch("/products/{crunch}", `{"price_cents":900}`)
    expect report_missing(pat, item, 4).status() == 400
    expect report_missing(ann, item, 2).status() == 403
    expect report_missing(pat, item, 2).status() == 204
    expect ann.get(path).int_at("total_cents") == 650
    expect ann.get(path).int_at("as_ordered_cents") == 1_450

    expect report_missing(pat, item, 0).status() == 204
    expect ann.get(path).int_at("total_cents") == 1_450
  })
}

test "pickers see every order, and a shopper only their own" {
  with_server(() => {
    (staff, ann, bo) = (add_cataloger(), add_user("ann", "shopper"), add_user("bo", "shopper"))
    id = place_order(ann, [(add_product(staff, "Crunch"), 1)]).int_at("id")
    expect add_user("pat", "picker").get("/orders?status=open").int_at("items.0.id") == id
    expect bo.get("/orders").int_at("items.size") == 0
    expect bo.get("/orders/{id}").status() == 404
    expect staff.get("/orders/{id}").status() == 403
  })
}

test "an order that's refused leaves nothing behind" {
  with_server(() => {
    (staff, ann) = (add_cataloger(), add_user("ann", "shopper"))
    (crunch, flakes) = (add_product(staff, "Crunch"), add_product(staff, "Flakes"))
    _ = staff.patch("/products/{flakes}", `{"is_for_sale":false}`)
    expect place_order(ann, [(crunch, 1), (flakes, 1)]).text_at("field") == "items[1].product_id"
    expect place_order(ann, [(crunch, 1), (crunch, 1)]).status() == 400
    expect place_order(ann, [(crunch, 0)]).status() == 400
    expect place_order(ann, []).status() == 400
    expect ann.get("/orders").int_at("items.size") == 0
  })
}

test "each shopper may have 100 open orders, and a finished one doesn't count" {
  with_server(() => {
    People { staff, shopper, picker } = add_people()
    items = [(add_product(staff, "Crunch"), 1)]
    ids = List.filled_by(100, _ => place_order(shopper, items).int_at("id"))
    expect answer(place_order(shopper, items)) == "409 too_many_orders"
    expect place_order(add_user("bo", "shopper"), items).status() == 201

    expect picker.post("/orders/{ids[0]}/finish", "").status() == 200
    expect place_order(shopper, items).status() == 201
    finished = shopper.get("/orders?status=finished")
    expect finished.int_at("items.size") == 1 and finished.int_at("items.0.id") == ids[0]
  })
}
