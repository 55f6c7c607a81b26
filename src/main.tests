// Ways to start the real server, for the tests in scenes/ and trial.tests. scenes.tests has their
// other helpers.
import sql
import server/db { Schema }
import server/test_db

// That zone is six hours behind UTC in early March, so a scene begins at 03:00 there.
const store_zone: Str = "STORE_TIME_ZONE=America/Chicago"

pub fn with_server(scene: fn()) {
  test_db.run(main, database.Migrations.steps, settings: [store_zone], scene)
}

// The database begins with rows that no route would add today.
pub fn with_stored_rows(rows: Sql, scene: fn()) {
  test_db.run(main, database.Migrations.steps, settings: [store_zone], inserts: [rows], scene)
}

// A migration in database.stet, and how many come before it. New ones go at the end, so that never
// changes.
pub table Migration | steps_before: Int {
  end_open_periods  | 20
  add_item_size     | 22
  add_min_days_left | 29
}

// The database has these rows, and has run only the migrations before `next`. The server runs the
// rest as it starts.
pub fn with_upgrade(next: Migration, rows: Sql, scene: fn()) {
  steps = database.Migrations.steps[..next.steps_before]
  test_db.run(main, steps, settings: [store_zone], inserts: [rows], scene)
}
