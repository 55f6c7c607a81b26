// How a finish notices a change that's made while it runs, and what that asks of other routes.
//
// Being serializable isn't enough. A finish could read the catalog, staff could then be told that
// their recall is saved, and the finish could still commit, counted as having come first.
//
// So once its check has passed, a finish locks a few rows, and any change that could fail that
// check rewrites one of them. Postgres won't lock a row that was rewritten after the transaction
// began, so the finish runs again and sees the change. A change that comes after the locks waits,
// and by then the order is finished. To *touch* a row is to rewrite it as it is, just for this.
//
//     A route that changes           has to call            since a finish locks
//     a product's own row            nothing more           its substitutes' products
//     a product's periods            touch_product          the same
//     what an ingredient contains    touch_ingredients      the ingredients that are ruled out
//     what a shopper avoids          touch_open_orders      its order, by updating it
//
// Touch the rows in the same transaction, before the change itself. main.stet lists the functions
// that may write periods, links and restrictions, so a new one doesn't compile until it's added
// there. If the check comes to read something else that can change, that needs a line above, and a
// race in scenes/finish_races.tests.
//
// Substitutions and declines need nothing. Each write to those reads the order's status, which a
// finish changes, so Postgres sees that conflict by itself.
import server/db { Tx }
import ./access { Cataloger, Picker, Shopper }
import ./orders { Order }

// `ruled_out` is what the check went by. Call this after it, so that a change doesn't have to wait
// for a long check.
pub fn lock_what_was_checked(picker: Picker, edit tx: Tx, order: Order, ruled_out: Set<Text>) {
  _ = tx.all<Int>(access.lock_substitute_products(picker, order.id))
  _ = tx.all<Int>(access.lock_ingredients(picker, ruled_out.keys()))
}

pub fn touch_product(staff: Cataloger, edit tx: Tx, id: Int) {
  tx.must_change("update {access.editable_products(staff)} set name = name where id = {id}")
}

// Pass the names that are newly contained. Only a new link to something that's ruled out can rule
// out more.
pub fn touch_ingredients(staff: Cataloger, edit tx: Tx, names: [Text]) {
  // A finish locks them by id too, so the two can't deadlock.
  rows = access.editable_ingredients(staff)
  ids = tx.all<Int>("select id from {rows} where name = any({names}) order by id for no key update")
  tx.execute("update {rows} set id = id where id = any({ids})")
}

pub fn touch_open_orders(shopper: Shopper, edit tx: Tx) {
  tx.execute(access.touch_open_orders(shopper))
}
