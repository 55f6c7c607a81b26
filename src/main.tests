// These tests run the real server. scenes.tests has their helpers.
import server/db { Schema }
import server/scenarios { anonymous }
import server/test_db
import ./scenes { add_user, admin }

with scenarios
with Keys, KeyChecks = scenes.server_keys()

fn with_server(scene: fn()) { test_db.run(main, database.Migrations.steps, scene) }

// ## Accounts

test "the admin adds accounts, and a stranger can't" {
  with_server(() => {
    body = `{"name":"ann","role":"shopper"}`
    expect admin().post("/accounts", body).status() == 201
    expect anonymous().post("/accounts", body).status() == 401
    expect admin().post("/accounts", `{"name":"bo","role":"chef"}`).status() == 400
  })
}

test "only the admin hands out tokens, and a new token ends the last one" {
  with_server(() => {
    ann = add_user("ann", each("shopper", "picker", "catalog"))
    expect ann.post("/accounts/2/token", "").status() == 403
    expect admin().post("/accounts/2/token", "").status() == 201
    expect ann.post("/accounts/2/token", "").status() == 401
    expect admin().post("/accounts/99/token", "").status() == 404
  })
}
