// A grocery substitution service on Postgres. Any number of copies can share the database.
// database.stet has the tables, and access.stet says who may do what. An order is placed in
// orders.stet, and goes on through missing_items.stet, offers.stet, substitutions.stet and
// declines.stet to finishing.stet. NOTES.md lists the rules that must always hold.

import cores
import keys
import settings
import system
import server/config
import server/db { Db, Tx }
import server/http
import ./access { Role }
import ./accounts
import ./calendar
import ./database
import ./declines
import ./finishing
import ./ingredients
import ./missing_items
import ./offers
import ./order_views
import ./orders
import ./periods
import ./products
import ./restrictions
import ./substitutions

// No other route can save a substitute, and so get around the claims on `substitute`.
claim never uses access.substitutions_for_picker except [substitutions.save]
claim never uses substitutions.save except [substitutions.substitute]

// Nor can one finish an order without the last check.
claim never uses access.orders_to_pick except [finishing.save_as_finished]
claim never uses access.own_orders except [orders.place_order]
claim never uses finishing.save_as_finished except [finishing.finish]

// Nor can one take a substitute off the bill without telling the picker.
claim never uses access.remove_substitution except [declines.take_out]

// Nor can a picker's route read a shopper's restrictions, except for an order that's open.
claim never uses access.restrictions_of except [restrictions.ruled_out]

// Nor can one change links, periods or restrictions unseen by a finish that's under way. Read
// finish_locks.stet before you add to these lists.
claim never uses access.editable_parts except [ingredients.change_contents]

claim never uses access.editable_periods except [
  periods.add_period,
  periods.change_period,
  periods.remove_period,
  products.change_product,
]

claim never uses access.own_restrictions except [
  restrictions.show_restrictions,
  restrictions.replace_restrictions,
]

fn add_routes(edit router: http.Router<Text>) {
  accounts.add_routes(edit router)
  ingredients.add_routes(edit router)
  products.add_routes(edit router)
  periods.add_routes(edit router)
  restrictions.add_routes(edit router)
  orders.add_routes(edit router)
  order_views.add_routes(edit router)
  missing_items.add_routes(edit router)
  offers.add_routes(edit router)
  substitutions.add_routes(edit router)
  declines.add_routes(edit router)
  finishing.add_routes(edit router)
  router.health("/healthz", () => true)
}

// HOSTS lists the names that the server answers to, and DATABASE_URL names the database.
fn main() {
  system.private_file_modes()  // so that this machine's other users can't read what it saves
  host = settings.host("HOST") else "127.0.0.1"
  port = settings.port("PORT") else 8080
  admin_token = Keys.get("ADMIN_TOKEN") else fail config.invalid("ADMIN_TOKEN", "it isn't set")
  if not keys.has_min_size(admin_token, 16) {
    fail config.invalid("ADMIN_TOKEN", "it's under 16 bytes, so it could be guessed")
  }

  store_zone = calendar.zone_from_settings()
  http_config = http.Config { max_body: 65_536, staff_role: Int(Role.admin) }

  // Check the settings first, since a migration can't be undone.
  http_config.validate(host)

  // Transactions behave as if they ran one at a time, across all copies of the server. So what a
  // handler has checked is still true when it commits.
  var opened = db.open_from_settings(db.all_serializable())
  opened.migrate<database.Migrations>()

  // Up to four cores serve requests. They share what's created above, and the database's
  // connections. Each has its own copy of anything that's created inside this call.
  cores.each(config.core_count(port), _ => {
    with Db = opened, settings.Given = settings.give(store_zone) {
      http.serve(
        host,
        port,
        http_config,
        request => access.sign_in(request, admin_token),
        http.json_errors,
        add_routes,
      )
    }
  })
}
