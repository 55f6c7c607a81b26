// Edits that would erase an ingredient of packages that were already made.
import json
import keys { KeyChecks }
import server/scenarios { move_clock }
import ../main { with_server }
import ../model { date }
import ../scenes {
  add_cataloger, add_ingredient, add_period, add_product, add_steady_product, answer, race,
  set_contents, store_with_missing_pack,
}

with scenarios
with Keys, KeyChecks = scenes.server_keys()

test "a name is dropped from what an ingredient contains only as a correction" {
  with_server(() => {
    store = store_with_missing_pack()
    for name in ["cocoa", "soy"] { _ = add_ingredient(store.staff, name) }
    chips = add_ingredient(store.staff, "chocolate chips", ["cocoa", "milk"]).int_at("id")
    _ = add_steady_product(store.staff, "A", "oats,chocolate chips")
    listed = store.staff.get("/ingredients").body
    for query in ["", "?correction=false", "?correction=", "?correction=on"] {
      refused = set_contents(store.staff, chips, ["cocoa"], query)
      expect answer(refused) == "409 rewrites_history"
      expect refused.contains("new period") and refused.contains("new ingredient")
      expect store.offered_names().is_empty() and store.staff.get("/ingredients").body == listed
    }

    expect set_contents(store.staff, chips, ["soy", " MILK", "cocoa"]).status() == 200
    expect set_contents(store.staff, chips, ["cocoa"], "?correction=true").status() == 200
    expect store.offered_days() == ["A 0-30"]
  })
}

test "a name is dropped from a period only as a correction, and a new recipe is a new period" {
  with_server(() => {
    store = store_with_missing_pack()
    _ = add_ingredient(store.staff, "soy")
    b = add_product(store.staff, "B")
    path = "/periods/{add_period(store.staff, b, "2020-01-01", none, "oats,whey").int_at("id")}"
    listed = store.staff.get("/products/{b}/periods").body
    oats = `{"ingredients":["oats"]}`
    for change in [oats, `{"ingredients":["oats","soy"],"shelf_life_days":9}`] {
      expect answer(store.staff.patch(path, change)) == "409 rewrites_history"
      expect store.offered_names().is_empty()
      expect store.staff.get("/products/{b}/periods").body == listed
    }

    expect store.staff.patch(path, `{"ingredients":["WHEY ","soy","oats"]}`).status() == 200
    expect store.staff.patch(path, `{"made_through":"2027-02-18"}`).status() == 200
    expect add_period(store.staff, b, "2027-02-19", none, "oats").status() == 201
    expect store.offered_days() == ["B 20-30 check"]

    expect store.staff.patch("{path}?correction=true", oats).status() == 200
    expect store.offered_days() == ["B 0-30"]
    for change in [`{"ingredients":null}`, oats] {
      expect store.staff.patch(path, change).status() == 200
    }
  })
}

test "when staff each add a name at once, neither drops the other's" {
  with_server(() => {
    staff = add_cataloger()
    chips = add_ingredient(staff, "chips").int_at("id")
    (milk, peanuts) = race(
      () => set_contents(staff, chips, ["milk"]),
      () => set_contents(staff, chips, ["peanuts"]),
    )

    kept = staff.get("/ingredients?search=chips").json_at("items.0.contains")
    outcome = (answer(milk), answer(peanuts), kept)
    expect outcome == ("200", "409 rewrites_history", `["milk"]`)
      or outcome == ("409 rewrites_history", "200", `["peanuts"]`)
  })
}

test "a period that's still being made is removed only as a correction" {
  with_server(() => {
    store = store_with_missing_pack()
    f = add_steady_product(store.staff, "F", "oats")
    id = add_period(store.staff, f, "{date(-5)}", none, each("whey", "?")).int_at("id")
    expect store.offered_days() == ["F 0-24 check"]
    for query in ["", "?correction=false"] {
      expect answer(store.staff.delete("/periods/{id}{query}")) == "409 rewrites_history"
      expect store.offered_days() == ["F 0-24 check"]
    }

    expect store.staff.delete("/periods/{id}?correction=true").status() == 204
    expect store.offered_days() == ["F 0-30"]
  })
}

test "only the word true allows dropping a name, even one that another ingredient contains" {
  with_server(() => {
    staff = add_cataloger()
    id = add_period(staff, add_product(staff, "F"), "2020-01-01", none, "oats,milk,whey")
      .int_at("id")
    for query in ["", "?correction=TRUE", "?correction=1"] {
      expect answer(staff.patch("/periods/{id}{query}", `{"ingredients":["oats","whey"]}`))
        == "409 rewrites_history"
    }
  })
}

test "a period that hasn't begun is removed only as a correction, and is then not found" {
  with_server(() => {
    staff = add_cataloger()
    f = add_steady_product(staff, "F", "oats,milk,whey")
    path = "/periods/{add_period(staff, f, "{date(5)}", none, "oats").int_at("id")}"
    expect answer(staff.delete(path)) == "409 rewrites_history"
    expect staff.delete("{path}?correction=true").status() == 204
    expect staff.delete(path).status() == 404
  })
}

test "a period is removed freely once it ended more than the longest shelf life ago" {
  with_server(() => {
    store = store_with_missing_pack()
    move_clock(20h)  // It's 23:00 in the store, and the next day in UTC.
    for (name, longest, ended, may_go) in [
      ("G", 365, -101, false),
      ("H", 30, -30, false),
      ("I", 30, -31, true),
    ] {
      id = add_product(store.staff, name)
      change = json.object().put("longest_shelf_life_days", longest).finish()
      expect store.staff.patch("/products/{id}", change).status() == 200
      first = add_period(store.staff, id, "2020-01-01", "{date(ended)}", "oats").int_at("id")
      expect add_period(store.staff, id, "{date(ended + 1)}", none, "oats").status() == 201
      reply = store.staff.delete("/periods/{first}")
      expect answer(reply) == if may_go { "204" } else { "409 rewrites_history" }
    }

    expect store.offered_days() == ["G 0-30", "H 0-30", "I 0-30"]
  })
}

test "too_many_periods says which periods can be removed" {
  with_server(() => {
    staff = add_cataloger()
    crunch = add_product(staff, "Crunch")
    for ago in 1..=100 {
      expect add_period(staff, crunch, "{date(-ago)}", "{date(-ago)}", "oats", 5).int_at("id")
        == ago
    }

    refused = add_period(staff, crunch, "{date(0)}", none, "oats")
    expect answer(refused) == "409 too_many_periods"
    expect refused.contains("ended more than 30 days ago")
    expect answer(staff.delete("/periods/30")) == "409 rewrites_history"
    expect staff.delete("/periods/31").status() == 204
    expect add_period(staff, crunch, "{date(0)}", none, "oats").status() == 201
  })
}
