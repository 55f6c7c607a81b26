// Finishing an order, and the last check of its substitutes.
import keys { KeyChecks }
import server/scenarios { checkpoint, day, move_clock }
import ../main { with_server }
import ../scenes {
  Store, add_changed_product, add_fresh_product, add_period, add_product, add_steady_product,
  answer, avoid, correct_first_period, place_order, report_missing, set_for_sale,
  store_with_missing_item,
}

with scenarios
with Keys, KeyChecks = scenes.server_keys()

test "a finished order doesn't change" {
  with_server(() => {
    store = store_with_missing_item()
    cheap = add_steady_product(store.staff, "Cheap", "oats", cents: 150)
    taken = store.substitute(cheap).int_at("id")
    finished = store.finish()
    expect finished.text_at("status") == "finished" and finished.int_at("total_cents") == 550

    expect answer(store.substitute(cheap)) == "409 finished"
    expect answer(report_missing(store.picker, store.item, 1)) == "409"
    expect answer(store.decline(taken)) == "409"
    expect store.finish().body == finished.body
    expect store.picker.get("/orders?status=open").int_at("items.size") == 0
  })
}

test "a finished order's items get no offers, whatever its shopper avoids by now" {
  with_server(() => {
    store = store_with_missing_item()
    nutty = add_steady_product(store.staff, "Nutty", "peanuts")
    expect store.finish().status() == 200
    _ = avoid(store.shopper, [each("milk", "peanuts")])
    for reply in [store.offers(), store.substitute(nutty)] {
      expect answer(reply) == "409 finished" and reply.text_at("error") == "That order is finished."
    }
  })
}

test "an order can't be finished with a substitute that has since been ruled out" {
  with_server(() => {
    store = store_with_missing_item()
    taken = store.substitute(add_steady_product(store.staff, "Nutty", "peanuts")).int_at("id")
    _ = avoid(store.shopper, ["peanuts"])
    expect store.refusal_to_finish(taken) == "409 no_longer_suitable"
    expect store.take_out(taken).status() == 204
    expect store.finish().int_at("total_cents") == 400
  })
}

test "a corrected recipe counts against a package that was picked on its last day" {
  with_server(() => {
    store = store_with_missing_item()
    plain = add_steady_product(store.staff, "Plain", "oats")
    expect store.substitute(plain).status() == 201

    move_clock(day)
    _ = add_period(store.staff, plain, "2027-01-30", "2027-01-30", "milk")
    expect store.offers().json_at("offers.0.needs_date_check") == "false"
    expect answer(store.finish()) == "409 no_longer_suitable"
  })
}

test "packages of one product are each checked again for their own day" {
  with_server(() => {
    store = store_with_missing_item()
    plain = add_steady_product(store.staff, "Plain", "oats")
    expect store.substitute(plain).status() == 201

    move_clock(day)
    later = store.substitute(plain).int_at("id")
    _ = add_period(store.staff, plain, "2027-03-02", none, "milk")
    expect store.refusal_to_finish(later) == "409 no_longer_suitable"
  })
}

test "a package whose date was read is checked again, by that date" {
  with_server(() => {
    store = store_with_missing_item()
    changed = add_changed_product(store.staff, "Changed")
    old_recipe = store.staff.get("/products/{changed}/periods").int_at("items.0.id")
    early = store.substitute(changed, printed: "2027-03-13").int_at("id")
    expect store.substitute(changed, printed: "2027-03-14").status() == 201

    // The old recipe was made for one more day, so its packages are dated through March 13.
    _ = store.staff.patch("/periods/{old_recipe}", `{"made_through":"2027-02-11"}`)
    expect store.refusal_to_finish(early) == "409 no_longer_suitable"
    _ = store.take_out(early)
    expect store.finish().text_at("status") == "finished"
  })
}

test "every substitute is checked again, wherever it is in the order" {
  with_server(() => {
    store = store_with_missing_item()
    (plain, nutty) = (
      add_steady_product(store.staff, "Plain", "oats"),
      add_steady_product(store.staff, "Nutty", "peanuts"),
    )

    order =
      place_order(store.shopper, [(store.original, 2), (add_product(store.staff, "Other"), 2)])
    nutty_at = each(0..4)
    taken = List.filled_by(4, at => {
      item = order.int_at("items.{at / 2}.id")
      _ = report_missing(store.picker, item, 2)
      Store { ..copy store, item }.substitute(if at == nutty_at { nutty } else { plain })
        .int_at("id")
    })

    _ = avoid(store.shopper, ["peanuts"])
    expect Store { ..store, order: order.int_at("id") }.refusal_to_finish(taken[nutty_at])
      == "409 no_longer_suitable"
  })
}

test "an order can't be finished with a substitute that's past its date" {
  with_server(() => {
    store = store_with_missing_item()
    taken = if each(true, false) {
      store.substitute(add_fresh_product(store.staff, "Dated"), printed: "2027-03-01").int_at("id")
    } else {
      store.substitute(add_fresh_product(store.staff, "Undated", shelf_life_days: 0)).int_at("id")
    }

    move_clock(day)
    expect store.refusal_to_finish(taken) == "409 expired"
    expect store.take_out(taken).status() == 204
    expect store.finish().int_at("total_cents") == 400  // That's the one package that was found.
  })
}

test "a substitute is good through its last date, in the store's time zone" {
  with_server(() => {
    store = store_with_missing_item()
    fresh = add_fresh_product(store.staff, "Fresh")
    (taken, days_left) = if each(true, false) {
      (store.substitute(fresh, printed: "2027-03-02").int_at("id"), 1)
    } else {
      (store.substitute(fresh).int_at("id"), 5)
    }

    move_clock(day * days_left + 20h)  // It's 23:00 in the store, and the next day in UTC.
    if each(true, false) {
      expect store.finish().int_at("total_cents") == 800
    } else {
      move_clock(1h)
      expect store.refusal_to_finish(taken) == "409 expired"
    }
  })
}

test "a package whose date wasn't read expires by the shelf life that's now recorded" {
  with_server(() => {
    store = store_with_missing_item()
    fresh = add_fresh_product(store.staff, "Fresh")
    taken = store.substitute(fresh).int_at("id")

    move_clock(day * 3)
    correct_first_period(store.staff, fresh, `{"shelf_life_days":2}`)
    expect store.refusal_to_finish(taken) == "409 expired"

    move_clock(day * 4)
    correct_first_period(store.staff, fresh, `{"shelf_life_days":7}`)
    expect store.finish().status() == 200
  })
}

test "a package whose date wasn't read passes until the last of its ranges of safe dates ends" {
  with_server(() => {
    store = store_with_missing_item()
    fresh = add_fresh_product(store.staff, "Fresh")
    _ = add_period(store.staff, fresh, "2027-03-01", "2027-03-01", "oats", 20)
    expect store.offers().int_at("offers.0.safe_dates.size") == 2
    expect store.substitute(fresh).status() == 201

    move_clock(day * 10)  // This day lies between the two.
    expect store.finish().status() == 200
  })
}

test "a recipe that began after a package was picked doesn't count against it" {
  with_server(() => {
    store = store_with_missing_item()
    fresh = add_fresh_product(store.staff, "Fresh")
    correct_first_period(store.staff, fresh, `{"made_through":"2027-03-01"}`)
    expect add_period(store.staff, fresh, "2027-03-02", none, "milk", 5).status() == 201
    expect store.substitute(fresh).status() == 201

    move_clock(day)
    expect store.finish().status() == 200
  })
}

test "packages of one product, picked on one day, each expire on their own date" {
  with_server(() => {
    store = store_with_missing_item()
    fresh = add_fresh_product(store.staff, "Fresh")
    expect store.substitute(fresh, printed: "2027-03-02").status() == 201
    older = store.substitute(fresh, printed: "2027-03-01").int_at("id")

    move_clock(day)
    expect store.refusal_to_finish(older) == "409 expired"
  })
}

test "an order can't be finished while a substitute is off sale, though its original may be" {
  with_server(() => {
    store = store_with_missing_item()
    fresh = add_fresh_product(store.staff, "Fresh")
    taken = store.substitute(fresh).int_at("id")
    set_for_sale(store.staff, fresh, false)
    expect store.refusal_to_finish(taken) == "409 not_for_sale"

    set_for_sale(store.staff, fresh, true)
    set_for_sale(store.staff, store.original, false)
    expect store.finish().int_at("total_cents") == 800
  })
}

test "the substitution with the lowest id is named first, whatever is wrong with the others" {
  with_server(() => {
    store = store_with_missing_item()
    (one, two) = (add_fresh_product(store.staff, "One"), add_fresh_product(store.staff, "Two"))
    first = store.substitute(one, printed: "2027-03-01").int_at("id")
    second = store.substitute(two, printed: "2027-03-04").int_at("id")
    set_for_sale(store.staff, two, false)

    move_clock(day)
    expect store.refusal_to_finish(first) == "409 expired"
    expect store.take_out(first).status() == 204
    expect store.refusal_to_finish(second) == "409 not_for_sale"
  })
}

test "a substitute that fails in several ways is unsuitable first, then off sale, then expired" {
  with_server(() => {
    store = store_with_missing_item()
    fresh = add_fresh_product(store.staff, "Fresh")
    taken = store.substitute(fresh, printed: "2027-03-01").int_at("id")
    set_for_sale(store.staff, fresh, false)

    move_clock(day)
    expect store.refusal_to_finish(taken) == "409 not_for_sale"
    correct_first_period(store.staff, fresh, `{"ingredients":["oats","milk"]}`)
    expect store.refusal_to_finish(taken) == "409 no_longer_suitable"
  })
}

test "finishing an order again checks nothing" {
  with_server(() => {
    store = store_with_missing_item()
    fresh = add_fresh_product(store.staff, "Fresh")
    expect store.substitute(fresh, printed: "2027-03-02").status() == 201

    move_clock(day)
    finished = store.finish()
    expect finished.int_at("items.0.substitutions.0.charge_cents") == 400
    set_for_sale(store.staff, fresh, false)

    move_clock(day)
    again = store.finish()
    expect again.status() == 200 and again.body == finished.body
  })
}

test "a retry of a finish that was refused is checked afresh" {
  with_server(() => {
    store = store_with_missing_item()
    fresh = add_fresh_product(store.staff, "Fresh")
    taken = store.substitute(fresh).int_at("id")
    keyed = Store { ..copy store, picker: store.picker.with_header("idempotency-key", "k") }
    set_for_sale(store.staff, fresh, false)
    expect keyed.refusal_to_finish(taken) == "409 not_for_sale"
    set_for_sale(store.staff, fresh, true)
    expect keyed.finish().status() == 200
  })
}

test "finishing takes no more statements for more substitutions of the same products" {
  with_server(() => {
    store = store_with_missing_item()
    alike = ["One", "Two"].map(name => add_changed_product(store.staff, name))
    statements = [2, 16].map(count => {
      picking = store.with_next_order(count, count)
      for at in 0..count {
        expect picking.substitute(alike[at % 2], printed: "2027-03-{13 + at}").status() == 201
      }

      before = checkpoint().requests
      expect picking.finish().status() == 200
      checkpoint().requests - before
    })

    expect 0 < statements[1] <= statements[0]
  })
}
