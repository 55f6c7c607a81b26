// Recording a substitute.
import keys { KeyChecks }
import tasks
import server/scenarios
import ../main { with_server }
import ../scenes {
  Store, add_changed_product, add_steady_product, add_user, answer, avoid, race,
  remove_substitution, report_missing, store_with_missing_item,
}

with scenarios
with Keys, KeyChecks = scenes.server_keys()

test "where versions differ, only a package with a safe date goes in the bag" {
  with_server(() => {
    store = store_with_missing_item()
    changed = add_changed_product(store.staff, "Changed")
    expect answer(store.substitute(changed)) == "409 date_needed"
    for printed in ["2027-02-28", "2027-03-12", "2027-04-01", "9999-12-31"] {
      expect answer(store.substitute(changed, printed: printed)) == "409 date_not_safe"
    }

    expect store.substitute(changed, printed: "2027-03-13").status() == 201
    expect store.shown_order().int_at("items.0.substitutions.size") == 1
    expect store.shown_order().text_at("items.0.substitutions.0.printed_date") == "2027-03-13"
  })
}

test "an offer is checked again when it's taken" {
  with_server(() => {
    store = store_with_missing_item()
    nutty = add_steady_product(store.staff, "Nutty", "peanuts")
    expect store.offered_names() == ["Nutty"]
    _ = avoid(store.shopper, ["peanuts"])
    expect answer(store.substitute(nutty, printed: "2027-03-20")) == "409 not_suitable"
    expect answer(store.substitute(store.original)) == "409 not_a_replacement"
  })
}

test "the shopper pays the lower price, whatever happens to prices later" {
  with_server(() => {
    store = store_with_missing_item()
    dear = add_steady_product(store.staff, "Dear", "oats", cents: 401)
    cheap = add_steady_product(store.staff, "Cheap", "oats", cents: 150)
    _ = store.staff.patch("/products/{store.original}", `{"price_cents":900}`)
    expect store.substitute(dear).int_at("charge_cents") == 400
    taken = store.substitute(cheap).int_at("id")
    _ = store.staff.patch("/products/{cheap}", `{"price_cents":900}`)
    expect store.shown_order().int_at("total_cents") == 950

    expect remove_substitution(add_user("bo", "shopper"), taken).status() == 404
    expect store.decline(taken).status() == 204
    expect store.shown_order().int_at("total_cents") == 800
  })
}

test "no more packages of the same size are taken than are missing" {
  with_server(() => {
    store = store_with_missing_item()
    plain = add_steady_product(store.staff, "Plain", "oats")
    expect answer(store.substitute(plain, 3)) == "409 too_much"
    expect store.substitute(plain, 2).status() == 201
    expect answer(store.substitute(plain, 1)) == "409 too_much"
    expect answer(report_missing(store.picker, store.item, 1)) == "409 too_much"
    expect store.shown_order().int_at("total_cents") == 1_200
  })
}

test "when pickers replace the same packages at once, the shopper pays for them once" {
  with_server(() => {
    store = store_with_missing_item()
    plain = add_steady_product(store.staff, "Plain", "oats")
    stores = [copy store, Store { ..copy store, picker: add_user("kim", "picker") }]
    statuses = tasks.map_index(4, at => stores[at % 2].substitute(plain).status())
    expect statuses.sorted() == [201, 201, 409, 409]
    expect store.shown_order().int_at("total_cents") == 1_200
  })
}

test "a package isn't both found after all and replaced" {
  with_server(() => {
    store = store_with_missing_item()
    (plain, kim) = (add_steady_product(store.staff, "Plain", "oats"), add_user("kim", "picker"))
    (found, replaced) =
      race(() => report_missing(kim, store.item, 0), () => store.substitute(plain, 2))

    billed = store.shown_order().int_at("items.0.substitutions.size")
    outcome = (found.status(), replaced.status(), billed)
    expect outcome == (204, 409, 0) or outcome == (409, 201, 1)
    expect store.shown_order().int_at("total_cents") == 1_200
  })
}

test "a retry doesn't substitute twice, even if a reply is lost" {
  with_server(() => {
    store = store_with_missing_item()
    plain = add_steady_product(store.staff, "Plain", "oats")
    keyed = Store { ..copy store, picker: store.picker.with_header("idempotency-key", "k") }
    _ = simulate(only: [:lost_reply], () => keyed.substitute(plain))
    expect keyed.substitute(plain).status() == 201
    expect store.shown_order().int_at("items.0.substitutions.size") == 1
  })
}

test "a retry isn't told that a substitute is recorded, once it has been taken out" {
  with_server(() => {
    store = store_with_missing_item()
    plain = add_steady_product(store.staff, "Plain", "oats")
    keyed = Store { ..copy store, picker: store.picker.with_header("idempotency-key", "k") }
    taken = keyed.substitute(plain).int_at("id")
    expect keyed.substitute(plain).int_at("id") == taken
    expect store.decline(taken).status() == 204

    expect answer(keyed.substitute(plain)) == "409 already_done"
    expect store.shown_order().int_at("items.0.substitutions.size") == 0
  })
}

test "a retry gets its first reply, though the charge has changed since" {
  with_server(() => {
    store = store_with_missing_item(ordered: 2, missing: 2)
    large = add_steady_product(store.staff, "E", "oats", grams: 750, cents: 900)
    keyed = Store { ..copy store, picker: store.picker.with_header("idempotency-key", "k") }
    first = keyed.substitute(large)
    expect first.status() == 201 and first.int_at("charge_cents") == 600

    expect report_missing(store.picker, store.item, 1).status() == 204
    again = keyed.substitute(large)
    expect again.status() == 201 and again.body == first.body

    shown = store.shown_order()
    expect shown.int_at("items.0.substitutions.size") == 1
    expect shown.int_at("items.0.substitutions.0.charge_cents") == 400
    expect shown.int_at("total_cents") == 800
  })
}
