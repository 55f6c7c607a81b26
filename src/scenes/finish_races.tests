// Changes that are made while an order is being finished.
import keys { KeyChecks }
import server/scenarios { Reply, day, move_clock }
import ../main { with_server }
import ../scenes {
  Store, add_fresh_product, add_ingredient, add_period, add_steady_product, answer, avoid, race,
  set_contents, set_for_sale, store_with_missing_item, store_with_missing_pack,
}

with scenarios
with Keys, KeyChecks = scenes.server_keys()

// If the order is still open after `rule_out`, it must stay so. Returns the finish's reply.
fn finish_during(store: Store, rule_out: fn()) -> Reply {
  (finished, shown) = race(
    () => store.finish(),
    () => {
      rule_out()
      store.shown_order()
    },
  )

  outcome = (finished.status(), shown.text_at("status"))
  expect outcome == (200, "finished") or outcome == (409, "open")
  finished
}

// `rule_out` is given the product in the bag.
fn race_the_finish(rule_out: fn(Store, Int)) {
  store = store_with_missing_item()
  fresh = add_fresh_product(store.staff, "Fresh")
  expect store.substitute(fresh).status() == 201

  move_clock(day)
  _ = finish_during(store, () => rule_out(store, fresh))
}

test "an order that's still open after a recall isn't finished by a request that raced it" {
  with_server(() => race_the_finish((store, product) => set_for_sale(store.staff, product, false)))
}

test "an order that's still open after a period changes isn't finished by a request that raced it" {
  set_time_limit(5m)
  with_server(() => {
    method = each("PATCH", "POST", "DELETE")
    race_the_finish((store, product) => {
      path = "/periods/2"  // The first is the original's.
      match method {
        "PATCH" => expect store.staff.patch(path, `{"shelf_life_days":0}`).status() == 200
        "POST" =>
          expect add_period(store.staff, product, "2027-03-01", none, "milk").status() == 201
        else => expect store.staff.delete("{path}?correction=true").status() == 204
      }
    })
  })
}

test "a restriction that's added while the order is open counts for a finish that's under way" {
  with_server(() => {
    // It has to reach each of the shopper's open orders, and not just the first.
    store = store_with_missing_pack().with_next_order(1, 1)
    _ = avoid(store.shopper, [])
    expect store.substitute(add_steady_product(store.staff, "Wheyish", "whey")).status() == 201
    reply = finish_during(store, () => { expect avoid(store.shopper, ["milk"]).status() == 204 })
    expect answer(reply) is "200" | "409 no_longer_suitable"
  })
}

test "a link that's added while the order is open counts for a finish that's under way" {
  with_server(() => {
    store = store_with_missing_pack()
    _ = add_ingredient(store.staff, "soy")
    _ = avoid(store.shopper, ["soy"])
    expect store.substitute(add_steady_product(store.staff, "Wheyish", "whey")).status() == 201
    whey = store.staff.get("/ingredients?search=whey").int_at("items.0.id")
    reply = finish_during(store, () => {
      expect set_contents(store.staff, whey, ["milk", "soy"]).status() == 200
    })

    expect answer(reply) is "200" | "409 no_longer_suitable"
  })
}

// The recipe has "0", which contains "1", which contains "2", which the shopper avoids. One of
// those four steps is only made during the finish, either directly or through an ingredient that's
// new.
test "whichever step from a package to a restriction is made last, a racing finish counts it" {
  set_time_limit(5m)
  with_server(() => {
    store = store_with_missing_pack()
    ids = List.filled_by(3, at => add_ingredient(store.staff, "{at}").int_at("id"))
    product = add_steady_product(store.staff, "Plain", "oats")
    expect store.substitute(product).status() == 201

    (last, is_direct) = (each(0..4), each(true, false))
    for step in 0..4 {
      if step != last { join(store, product, ids, step, is_direct: true) }
    }

    _ = finish_during(store, () => join(store, product, ids, last, is_direct))
  })
}

fn join(store: Store, product: Int, ids: [Int], step: Int, is_direct: Bool) {
  if step == 3 {
    if not is_direct {
      expect add_ingredient(store.staff, "new").status() == 201
      expect set_contents(store.staff, ids[2], ["new"]).status() == 200
    }

    expect avoid(store.shopper, [if is_direct { "2" } else { "new" }]).status() == 204
    return
  }

  if not is_direct {
    expect add_ingredient(store.staff, "new", ["{step}"]).status() == 201
  }

  name: Text = if is_direct { "{step}" } else { "new" }
  if step == 0 {
    expect add_period(store.staff, product, "2026-01-01", none, name).status() == 201
  } else {
    expect set_contents(store.staff, ids[step - 1], [name]).status() == 200
  }
}

test "a substitution that races the finish is either on its bill or refused" {
  with_server(() => {
    store = store_with_missing_item()
    plain = add_steady_product(store.staff, "Plain", "oats")
    (finished, added) = race(() => store.finish(), () => store.substitute(plain))

    (billed, status) = (finished.int_at("total_cents"), added.status())
    expect (billed, status) == (800, 201) or (billed, status) == (400, 409)
    expect store.shown_order().int_at("total_cents") == billed
  })
}
