// Production periods, and the versions that they put on the shelf.
import keys { KeyChecks }
import server/scenarios { move_clock }
import server/test_db
import ../main { with_server }
import ../scenes { add_cataloger, add_period, add_product, add_steady_product, answer, race }

with scenarios
with Keys, KeyChecks = scenes.server_keys()

test "catalog staff record, end and remove production periods" {
  with_server(() => {
    staff = add_cataloger()
    crunch = add_product(staff, "Crunch")
    first = add_period(staff, crunch, "2026-01-01", none, "Oats,whey").int_at("id")
    second = add_period(staff, crunch, "2027-02-11", none, "?").int_at("id")
    expect staff.patch("/periods/{first}", `{"made_through":"2027-02-10"}`).status() == 200

    listed = staff.get("/products/{crunch}/periods")
    expect listed.json_at("items.0.ingredients") == `["oats","whey"]`
    expect listed.text_at("items.0.made_through") == "2027-02-10"
    expect listed.json_at("items.1.ingredients") == "null"

    expect staff.patch("/periods/{first}", `{"ingredients":null}`).json_at("ingredients") == "null"
    expect staff.delete("/periods/{second}?correction=true").status() == 204
    expect staff.delete("/periods/{second}").status() == 404
    expect staff.get("/products/{crunch}/periods").int_at("items.size") == 1
  })
}

test "a period that would mislead the screening is refused" {
  with_server(() => {
    staff = add_cataloger()
    crunch = add_product(staff, "Crunch")
    expect add_period(staff, crunch, "2027-02-02", "2027-02-01", "oats").status() == 400
    expect add_period(staff, crunch, "2027-02-01", none, "peanut").status() == 400
    expect add_period(staff, 99, "2027-02-01", none, "oats").status() == 404

    id = add_period(staff, crunch, "2027-02-01", none, "oats").int_at("id")
    expect staff.patch("/periods/{id}", `{"ingredients":["peanut"]}`).status() == 400
    expect staff.patch("/periods/{id}", `{"ingredients":[]}`).status() == 400
    expect answer(staff.patch("/periods/{id}", `{"shelf_life_days":31}`)) == "409"
    expect answer(staff.patch("/products/{crunch}", `{"longest_shelf_life_days":29}`)) == "409"
  })
}

test "an old version is on sale until its last date ends in the store's time zone" {
  with_server(() => {
    staff = add_cataloger()
    crunch = add_product(staff, "Crunch")
    _ = add_period(staff, crunch, "2026-01-01", "2027-01-30", "oats,whey")
    _ = add_period(staff, crunch, "2027-01-31", none, "oats")

    move_clock(20h)  // It's 23:00 in the store, and already March 2 in UTC.
    late = staff.get("/products/{crunch}/versions")
    expect late.int_at("versions.size") == 2
    expect late.json_at("versions.0.printed_dates")
      == `{"from":"2027-03-01","through":"2027-03-01"}`
    expect late.json_at("versions.1.printed_dates")
      == `{"from":"2027-03-02","through":"2027-03-31"}`

    move_clock(1h)
    next_day = staff.get("/products/{crunch}/versions")
    expect next_day.int_at("versions.size") == 1
    expect next_day.json_at("versions.0.ingredients") == `["oats"]`
  })
}

test "unrecorded days show as an unknown version, between the product's first and last days" {
  with_server(() => {
    staff = add_cataloger()
    crunch = add_product(staff, "Crunch")
    path = "/products/{crunch}"
    _ = add_period(staff, crunch, "2027-02-10", "2027-02-20", "oats")
    expect staff.get("{path}/versions").text_at("versions.1.printed_dates.through") == "2027-03-31"
    expect staff.get("{path}/versions").json_at("versions.1.ingredients") == "null"

    _ = staff.patch(path, `{"last_made_on":"2027-02-20"}`)
    expect staff.get("{path}/versions").text_at("versions.1.printed_dates.through") == "2027-03-11"
    _ = staff.patch(path, `{"first_made_on":"2027-02-10"}`)
    expect staff.get("{path}/versions").int_at("versions.size") == 1
  })
}

test "a product's first and last days can't contradict its periods" {
  with_server(() => {
    staff = add_cataloger()
    crunch = add_product(staff, "Crunch")
    _ = add_period(staff, crunch, "2027-02-10", "2027-02-20", "oats")
    expect answer(staff.patch("/products/{crunch}", `{"first_made_on":"2027-02-11"}`)) == "409"
    expect answer(staff.patch("/products/{crunch}", `{"last_made_on":"2027-02-19"}`)) == "409"
    expect staff.patch("/products/{crunch}", `{"last_made_on":"2027-02-20"}`).status() == 200
    expect answer(add_period(staff, crunch, "2027-02-25", none, "oats")) == "409"

    flakes = add_steady_product(staff, "Flakes", "oats")
    expect answer(staff.patch("/products/{flakes}", `{"last_made_on":"2025-12-31"}`)) == "409"
  })
}

test "a period that's added while its product is being ended isn't left open" {
  with_server(() => {
    staff = add_cataloger()
    crunch = add_product(staff, "Crunch")
    (ended, added) = race(
      () => staff.patch("/products/{crunch}", `{"last_made_on":"2027-02-20"}`),
      () => add_period(staff, crunch, "2027-02-10", none, "oats"),
    )

    ends = test_db.rows("select made_through from production_period").map(row => row[0] else "open")
    outcome = (ended.status(), added.status(), ends.join(" "))
    expect outcome == (200, 201, "2027-02-20") or outcome == (200, 409, "")
  })
}
