// Declining a substitute, and taking it out of the bag.
import keys { KeyChecks }
import server/scenarios
import ../main { with_server }
import ../scenes {
  Store, add_fresh_product, add_product, add_steady_product, add_user, answer, avoid, place_order,
  race, remove_substitution, report_missing, set_for_sale, store_with_missing_item,
  store_with_missing_pack,
}
import ./database_rules { is_refused }

with scenarios
with Keys, KeyChecks = scenes.server_keys()

test "a declined substitute leaves the bill at once, and holds the order until it's taken out" {
  with_server(() => {
    store = store_with_missing_pack()
    _ = avoid(store.shopper, [])
    c = add_steady_product(store.staff, "C", "oats,whey")
    (printed, as_shown) = each<(Str?, Str)>((none, "null"), ("2027-03-20", `"2027-03-20"`))
    taken = store.substitute(c, printed: printed).int_at("id")
    _ = avoid(store.shopper, ["milk"])
    expect store.refusal_to_finish(taken) == "409 no_longer_suitable"

    expect store.decline(taken).status() == 204
    shown = store.shown_order()
    expect shown.json_at("items.0.substitutions") == "[]" and store.credit_and_total() == (0, 0)
    expect shown.json_at("items.0.to_take_out")
      == `[{"id":1,"product_id":2,"name":"C","quantity":1,"printed_date":` + as_shown + "}]"
    expect store.decline(taken).status() == 404
    expect remove_substitution(add_user("bo", "shopper"), taken).status() == 404
    expect store.refusal_to_finish(taken) == "409 declined"

    expect store.take_out(taken).status() == 204 and store.to_take_out().is_empty()
    expect store.take_out(taken).status() == 404 and store.decline(taken).status() == 404
    expect store.finish().int_at("total_cents") == 0
  })
}

test "a declined product is barred for that item, and a picker's own undo bars nothing" {
  with_server(() => {
    store = store_with_missing_pack()
    (d, e) =
      (add_steady_product(store.staff, "D", "oats"), add_steady_product(store.staff, "E", "oats"))
    expect store.take_out(store.substitute(d).int_at("id")).status() == 204
    expect store.to_take_out().is_empty() and store.offered_names() == ["D", "E"]

    declined = store.substitute(d).int_at("id")
    expect store.decline(declined).status() == 204
    expect store.offered_names() == ["E"] and store.offers().int_at("short") == 500
    expect answer(store.substitute(d)) == "409 declined"
    expect store.substitute(e).status() == 201

    expect store.take_out(declined).status() == 204
    expect answer(store.substitute(d)) == "409 declined"
    expect store.finish().int_at("total_cents") == 400
    expect store.with_next_order(1, 1).offered_names() == ["D", "E"]
  })
}

test "declined comes next after not_a_replacement" {
  with_server(() => {
    store = store_with_missing_pack()
    nutty = add_steady_product(store.staff, "Nutty", "peanuts")
    expect store.decline(store.substitute(nutty).int_at("id")).status() == 204
    _ = avoid(store.shopper, ["peanuts"])
    expect answer(store.substitute(nutty)) == "409 declined"
    set_for_sale(store.staff, nutty, false)
    expect answer(store.substitute(nutty)) == "409 not_a_replacement"
  })
}

test "a decline leaves the product's other substitutions, and the order's other items" {
  with_server(() => {
    other = store_with_missing_item()
    plain = add_steady_product(other.staff, "Plain", "oats")
    order =
      place_order(other.shopper, [(other.original, 2), (add_product(other.staff, "Other"), 1)])
    store = Store { ..other, order: order.int_at("id"), item: order.int_at("items.0.id") }
    second = Store { ..copy store, item: order.int_at("items.1.id") }
    _ = report_missing(store.picker, store.item, 2)
    _ = report_missing(store.picker, second.item, 1)

    taken = List.filled_by(2, _ => store.substitute(plain).int_at("id"))
    expect store.decline(taken[0]).status() == 204
    expect store.shown_order().json_at("items.1.to_take_out") == "[]"
    expect second.offered_names() == ["Plain"] and second.substitute(plain).status() == 201
    expect store.take_out(taken[0]).status() == 204
    expect store.finish().int_at("total_cents") == 800
  })
}

test "finishing names the lowest declined id first, even if the item has since been found" {
  with_server(() => {
    store = store_with_missing_item(ordered: 3, missing: 3)
    taken = ["peanuts", "oats", "oats"].map(recipe => {
      store.substitute(add_steady_product(store.staff, recipe, recipe)).int_at("id")
    })

    _ = avoid(store.shopper, ["peanuts"])
    expect store.decline(taken[2]).status() == 204 and store.decline(taken[1]).status() == 204
    expect store.to_take_out() == [taken[1], taken[2]]
    expect store.refusal_to_finish(taken[1]) == "409 declined"

    expect store.take_out(taken[0]).status() == 204 and store.take_out(taken[1]).status() == 204
    expect report_missing(store.picker, store.item, 0).status() == 204
    expect store.refusal_to_finish(taken[2]) == "409 declined"
  })
}

test "an order shows its products' current names, in to_take_out and once it's finished" {
  with_server(() => {
    store = store_with_missing_pack()
    (a, b) =
      (add_steady_product(store.staff, "A", "oats"), add_steady_product(store.staff, "B", "oats"))
    declined = store.substitute(a).int_at("id")
    expect store.decline(declined).status() == 204
    expect store.substitute(b).status() == 201
    expect store.staff.patch("/products/{a}", `{"name":"New A"}`).status() == 200
    expect store.shown_order().text_at("items.0.to_take_out.0.name") == "New A"

    expect store.take_out(declined).status() == 204
    finished = store.finish()
    expect finished.status() == 200 and finished.int_at("total_cents") == 400

    expect store.staff.patch("/products/{b}", `{"name":"New B"}`).status() == 200
    expect store.staff.patch("/products/{store.original}", `{"name":"New O"}`).status() == 200
    shown = store.shown_order()
    expect shown.text_at("items.0.name") == "New O"
    expect shown.text_at("items.0.substitutions.0.name") == "New B"
    expect shown.int_at("total_cents") == 400
  })
}

test "a decline that races the finish either stops it or is refused" {
  with_server(() => {
    store = store_with_missing_pack()
    taken = store.substitute(add_steady_product(store.staff, "Plain", "oats")).int_at("id")
    (finished, declined) = race(() => store.finish(), () => store.decline(taken))

    (_, total) = store.credit_and_total()
    outcome = (finished.status(), declined.status(), total, store.to_take_out().size)
    expect outcome == (200, 409, 400, 0) or outcome == (409, 204, 0, 1)
  })
}

test "a decline that races the picker's undo leaves nothing to take out" {
  with_server(() => {
    store = store_with_missing_pack()
    taken = store.substitute(add_steady_product(store.staff, "Plain", "oats")).int_at("id")
    (undone, declined) = race(() => store.take_out(taken), () => store.decline(taken))

    expect undone.status() == 204 and store.to_take_out().is_empty()
    outcome = (declined.status(), store.offered_names().size)
    expect outcome == (204, 0) or outcome == (404, 1)
  })
}

test "a declined substitution counts toward its order's limit until it's taken out" {
  with_server(() => {
    store = store_with_missing_item()
    (one, two) = (add_fresh_product(store.staff, "One"), add_fresh_product(store.staff, "Two"))
    expect not is_refused("""
      insert into decline (id, item_id, product_id, quantity)
      select id, 1, 1, 1 from generate_series(1001, 2999) id
      """)

    last = store.substitute(one).int_at("id")
    expect store.decline(last).status() == 204
    expect answer(store.substitute(two)) == "409 too_many_substitutions"
    expect store.with_next_order(1, 1).substitute(two).status() == 201
    expect store.take_out(last).status() == 204 and store.substitute(two).status() == 201
  })
}
