// Replacing an item with packages of another size, and what those cost.
import keys { KeyChecks }
import server/scenarios { day, move_clock }
import ../main { with_server }
import ../scenes {
  Flour, Store, add_people, add_period, add_steady_product, add_user, answer, avoid,
  correct_first_period, race, report_missing, store_without_flour,
}

with scenarios
with Keys, KeyChecks = scenes.server_keys()

test "an order keeps its sizes and units, whatever happens to the catalog" {
  with_server(() => {
    store = store_without_flour()
    expect store.substitute(Flour.b.id()).text_at("name") == "B"
    _ = store.staff.patch("/products/{store.original}", `{"size":2000,"unit":"ml"}`)
    _ = store.staff.patch("/products/{Flour.b.id()}", `{"size":250}`)
    _ = store.staff.patch("/products/{Flour.c.id()}", `{"unit":"ml"}`)
    expect store.offered_names() == ["B", "D", "E", "A", "F"]
    expect store.offers().text_at("offers.0.unit") == "g"
    expect answer(store.substitute(Flour.c.id())) == "409 not_a_replacement"

    shown = store.shown_order()
    expect shown.int_at("items.0.size") == 1_000 and shown.text_at("items.0.unit") == "g"
    expect shown.text_at("items.0.substitutions.0.name") == "B"
    expect shown.int_at("items.0.substitutions.0.size") == 500

    finished = store.finish()
    expect finished.int_at("total_cents") == 380
    for product in [store.original, Flour.b.id()] {
      change = `{"size":7,"unit":"count","price_cents":1}`
      expect store.staff.patch("/products/{product}", change).status() == 200
    }

    expect store.shown_order().body == finished.body
  })
}

test "a small package is charged for its share of the original's price" {
  with_server(() => {
    store = store_without_flour()
    expect store.substitute(Flour.e.id()).int_at("charge_cents") == 32
    expect store.credit_and_total() == (0, 32)
    expect store.finish().int_at("total_cents") == 32
    expect store.shown_order().int_at("items.0.substitutions.0.charge_cents") == 32
  })
}

test "a large package's charge follows the missing count" {
  with_server(() => {
    people = add_people()
    store = people.with_order(add_steady_product(people.staff, "Pack", "oats", 500, 399), 3, 2)
    large = add_steady_product(store.staff, "Large", "oats", 750, 900)
    expect store.substitute(large).int_at("charge_cents") == 598
    expect store.credit_and_total() == (0, 997)

    expect report_missing(store.picker, store.item, 1).status() == 204
    expect store.shown_order().int_at("items.0.substitutions.0.charge_cents") == 399
    expect store.credit_and_total() == (0, 1_197)
    expect answer(report_missing(store.picker, store.item, 0)) == "409 too_much"
    expect store.credit_and_total() == (0, 1_197)
  })
}

test "two half bags replace a bag, and no package may be spare" {
  with_server(() => {
    store = store_without_flour()
    expect store.substitute(Flour.b.id()).status() == 201
    expect answer(store.substitute(Flour.a.id())) == "409 too_much"
    expect store.substitute(Flour.b.id()).status() == 201
    expect answer(store.substitute(Flour.b.id())) == "409 too_much"
    expect store.credit_and_total() == (0, 760)
  })
}

test "three packages cost no more than the one that they replace, and five are too many" {
  with_server(() => {
    store = store_without_flour()
    taken = store.substitute(Flour.d.id(), 3)
    expect taken.status() == 201 and taken.int_at("charge_cents") == 320
    expect store.credit_and_total() == (160, 800)
    expect store.shown_order().int_at("total_cents") == 800

    expect store.take_out(taken.int_at("id")).status() == 204
    expect answer(store.substitute(Flour.e.id(), 5)) == "409 too_much"
    expect store.substitute(Flour.e.id(), 4).status() == 201
    expect store.credit_and_total() == (0, 128)
  })
}

test "the missing count can be lowered only as far as the substitutes fit" {
  with_server(() => {
    store = store_without_flour(bags: 2)
    taken = List.filled_by(2, _ => store.substitute(Flour.b.id(), 2).int_at("id"))
    expect store.credit_and_total() == (0, 1_520)
    expect answer(report_missing(store.picker, store.item, 1)) == "409 too_much"

    expect store.take_out(taken[each(0, 1)]).status() == 204
    expect report_missing(store.picker, store.item, 1).status() == 204
    expect store.credit_and_total() == (0, 1_560)
  })
}

test "each package's date is checked, and the other refusals come before too_much" {
  with_server(() => {
    store = store_without_flour()
    b = Flour.b.id()
    correct_first_period(store.staff, b, `{"made_through":"2027-01-31"}`)
    _ = add_period(store.staff, b, "2027-02-01", none, "milk")
    _ = avoid(store.shopper, ["milk"])

    first = store.substitute(b, printed: "2027-03-01").int_at("id")
    expect answer(store.substitute(b)) == "409 date_needed"
    expect store.substitute(b, printed: "2027-03-02").status() == 201
    expect answer(store.substitute(b)) == "409 date_needed"
    expect answer(store.substitute(b, printed: "2027-03-03")) == "409 date_not_safe"
    expect answer(store.substitute(b, printed: "2027-03-02")) == "409 too_much"

    move_clock(day)
    expect store.refusal_to_finish(first) == "409 expired"
    expect store.take_out(first).status() == 204
    expect store.finish().int_at("total_cents") == 380
    expect report_missing(store.picker, store.item, 0).body == `{"error":"That order is finished."}`
  })
}

test "substitutes fit by the sizes that were kept, and not by the catalog's" {
  with_server(() => {
    store = store_without_flour()
    expect store.substitute(Flour.b.id(), 2).status() == 201
    _ = store.staff.patch("/products/{store.original}", `{"size":2000}`)
    _ = store.staff.patch("/products/{Flour.b.id()}", `{"size":250}`)
    expect answer(store.substitute(Flour.b.id())) == "409 too_much"

    shown = store.shown_order()
    expect shown.int_at("items.0.size") == 1_000 and shown.text_at("items.0.unit") == "g"
    expect shown.text_at("items.0.substitutions.0.name") == "B"
    expect shown.int_at("items.0.substitutions.0.size") == 500
    expect store.finish().int_at("total_cents") == 760
  })
}

test "the offers follow what's still short" {
  with_server(() => {
    store = store_without_flour()
    expect store.offers().int_at("short") == 1_000
    expect store.offered_names() == ["B", "A", "C", "D", "E", "F"]
    expect store.offered("quantity") == [2, 1, 1, 3, 4, 1]
    expect store.offered("charge_cents") == [380, 800, 792, 320, 32, 800]

    expect store.substitute(Flour.b.id()).status() == 201
    expect store.offers().int_at("short") == 500
    expect store.offered_names() == ["B", "D", "E", "C", "A", "F"]
    expect store.offered("quantity") == [1, 1, 3, 1, 0, 0]

    expect store.substitute(Flour.b.id()).status() == 201
    expect store.offers().int_at("short") == 0
    expect store.offered_names() == ["A", "C", "B", "D", "E", "F"]
    expect store.offered("quantity") == [0, 0, 0, 0, 0, 0]
  })
}

test "an offer's quantity can be recorded, and makes the item that much less short" {
  with_server(() => {
    store = store_without_flour()
    if each(true, false) { expect store.substitute(Flour.b.id()).status() == 201 }
    short = store.offers().int_at("short")
    (ids, sizes) = (store.offered("product_id"), store.offered("size"))
    for at, quantity in store.offered("quantity") {
      if quantity == 0 {
        expect answer(store.substitute(ids[at])) == "409 too_much"
        continue
      }

      taken = store.substitute(ids[at], quantity).int_at("id")
      expect store.offers().int_at("short") == max(short - quantity * sizes[at], 0)
      expect store.take_out(taken).status() == 204
    }
  })
}

test "when pickers add packages at once that don't fit together, one is told that it's too much" {
  with_server(() => {
    store = store_without_flour()
    kims = Store { ..copy store, picker: add_user("kim", "picker") }
    (whole, half) = race(() => store.substitute(Flour.a.id()), () => kims.substitute(Flour.b.id()))

    outcome = (answer(whole), answer(half), store.credit_and_total())
    expect outcome == ("201", "409 too_much", (0, 800))
      or outcome == ("409 too_much", "201", (0, 380))
  })
}

test "when the missing count is lowered as more is added, one of the two is too much" {
  with_server(() => {
    (store, kim) = (store_without_flour(bags: 2), add_user("kim", "picker"))
    (lowered, added) =
      race(() => report_missing(kim, store.item, 1), () => store.substitute(Flour.b.id(), 3))

    (_, total) = store.credit_and_total()
    outcome = (answer(lowered), answer(added), total)
    expect outcome == ("204", "409 too_much", 800) or outcome == ("409 too_much", "201", 1_140)
  })
}
