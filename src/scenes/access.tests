// Accounts, who may call each route, and what nobody else can learn.
import keys { KeyChecks }
import server/access_test { Customer }
import server/scenarios { anonymous }
import server/two_worlds
import ../main { with_server }
import ../scenes {
  People, add_cataloger, add_changed_product, add_ingredient, add_product, add_steady_product,
  add_user, admin, answer, avoid, place_order, store_with_missing_item,
}

with scenarios
with Keys, KeyChecks = scenes.server_keys()

// ## Accounts

test "the admin adds accounts, and a stranger can't" {
  with_server(() => {
    body = `{"name":"ann","role":"shopper"}`
    expect admin().post("/accounts", body).status() == 201
    expect anonymous().post("/accounts", body).status() == 401
    expect admin().post("/accounts", `{"name":"bo","role":"chef"}`).status() == 400
  })
}

test "only the admin hands out tokens, and a new token ends the last one" {
  with_server(() => {
    ann = add_user("ann", each("shopper", "picker", "catalog"))
    expect ann.post("/accounts/2/token", "").status() == 403
    expect admin().post("/accounts/2/token", "").status() == 201
    expect ann.post("/accounts/2/token", "").status() == 401
    expect admin().post("/accounts/99/token", "").status() == 404
  })
}

// ## Who may do what

test "each job's routes refuse the other roles" {
  with_server(() => {
    store = store_with_missing_item()
    callers = [
      ("admin", admin()),
      ("catalog", store.staff),
      ("picker", store.picker),
      ("shopper", store.shopper),
    ]
    for (method, path, allowed) in [
      ("POST", "/accounts", "admin"),
      ("POST", "/accounts/9/token", "admin"),
      ("POST", "/ingredients", "catalog"),
      ("PUT", "/ingredients/9", "catalog"),
      ("POST", "/products", "catalog"),
      ("PATCH", "/products/9", "catalog"),
      ("POST", "/products/9/periods", "catalog"),
      ("PATCH", "/periods/9", "catalog"),
      ("DELETE", "/periods/9", "catalog"),
      ("GET", "/restrictions", "shopper"),
      ("PUT", "/restrictions", "shopper"),
      ("POST", "/orders", "shopper"),
      ("GET", "/orders", "shopper picker"),
      ("GET", "/orders/9", "shopper picker"),
      ("DELETE", "/substitutions/9", "shopper picker"),
      ("PUT", "/items/9/missing", "picker"),
      ("GET", "/items/9/offers", "picker"),
      ("POST", "/items/9/substitutions", "picker"),
      ("POST", "/orders/9/finish", "picker"),
    ] {
      expect anonymous().call(method, path, "").status() == 401
      for (role, caller) in callers {
        expect (caller.call(method, path, "").status() == 403) == not allowed.contains(role)
      }
    }
  })
}

fn set_up_shopper(name: Str) -> Customer {
  (shopper, staff, picker) = (
    add_user(name, "shopper"),
    add_user("cat of {name}", "catalog"),
    add_user("pat of {name}", "picker"),
  )
  (avoided, harmless) = ("{name} seed", "{name} grain")
  for ingredient in [avoided, harmless] { _ = add_ingredient(staff, ingredient) }
  _ = avoid(shopper, [avoided])
  original = add_steady_product(staff, "Original", harmless)
  other = add_steady_product(staff, "Other", harmless)
  unwanted = add_steady_product(staff, "Unwanted", harmless)

  for _ in 0..2 {
    store = People { staff, shopper, picker }.with_order(original, 3, 3)
    _ = store.decline(store.substitute(unwanted).int_at("id"))
    _ = store.substitute(other)
  }

  _ = shopper.get("/orders?after={shopper.get("/orders?limit=1").text_at("next")}")
  Customer {
    people: [shopper],
    staff: [picker, staff, admin()],
    staff_only: ["/accounts/*", "/periods/*", "/items/*", "POST /orders/:id/finish"],
  }
}

// This finds each route by itself, and fails if one shopper can see or change another's data.
test "each route keeps shoppers apart" {
  set_time_limit(5m)
  access_test.run(with_server, set_up_shopper, [
    // The catalog is everyone's.
    :shared("/ingredients/*"),
    :shared("/products/*"),
    :shared_input("POST /orders", "product_id"),
  ])
}

// ## What's private
// Each scene is run in two worlds that differ in one secret, and outsiders try every route in both.

test "no other shopper, and none of the catalog staff, can tell what a shopper avoids" {
  set_time_limit(5m)
  two_worlds.run(with_server, worlds => {
    store = store_with_missing_item()
    bo = add_user("bo", "shopper")
    _ = store.substitute(add_steady_product(store.staff, "Nutty", "peanuts"))
    _ = worlds.secretly_either(
      owner: store.shopper,
      outsiders: [bo, store.staff],
      () => avoid(store.shopper, ["milk"]),
      () => avoid(store.shopper, ["peanuts", "whey"]),
    )

    _ = avoid(bo, ["milk"])
    _ = place_order(bo, [(store.original, 1)])
    expect store.staff.delete("/periods/2?correction=true").status() == 204  // That's Nutty's.
  })
}

// Ids are counted up, so the two orders have as many items.
test "no other shopper can tell what's in an order" {
  set_time_limit(5m)
  two_worlds.run(with_server, worlds => {
    (staff, ann, bo) = (add_cataloger(), add_user("ann", "shopper"), add_user("bo", "shopper"))
    (crunch, flakes) = (add_product(staff, "Crunch"), add_product(staff, "Flakes", cents: 250))
    _ = worlds.secretly_either(
      owner: ann,
      outsiders: [bo],
      () => place_order(ann, [(crunch, 3)]),
      () => place_order(ann, [(flakes, 1)]),
    )

    _ = place_order(bo, [(crunch, 1)])
  })
}

// A picker has to learn which packages pass, and so can guess at the reason.
test "a picker can't tell apart two restrictions that rule out the same packages" {
  set_time_limit(5m)
  two_worlds.run(with_server, worlds => {
    store = store_with_missing_item()
    changed = add_changed_product(store.staff, "Changed")
    _ = avoid(store.shopper, [])
    expect store.substitute(changed).status() == 201
    _ = worlds.secretly_either(
      owner: store.shopper,
      outsiders: [store.picker],
      () => avoid(store.shopper, ["milk"]),
      () => avoid(store.shopper, ["peanuts", "whey"]),
    )

    expect store.offers().json_at("offers.0.needs_date_check") == "true"
    expect answer(store.substitute(changed)) == "409 date_needed"
    expect answer(store.substitute(changed, printed: "2027-03-12")) == "409 date_not_safe"
    expect answer(store.finish()) == "409 no_longer_suitable"
  })
}
