// The ingredients that each shopper avoids.
import json { Json }
import sql { Row }
import server/db { Tx }
import server/http
import server/verbs { Verbs }
import ./access { Picker, Shopper }
import ./finish_locks
import ./ingredients
import ./orders { Order }

pub fn add_routes(edit router: http.Router<Text>) {
  router.read("GET /restrictions", show_restrictions)
  router.change("PUT /restrictions", replace_restrictions)
}

data Restrictions is Json { avoids: ingredients.Names }

fn show_restrictions(shopper: Shopper) -> Restrictions {
  rows = access.own_restrictions(shopper)
  Restrictions { avoids: db.all<ingredients.Name>("select ingredient from {rows}").sorted() }
}

data Avoided is Row { shopper_id: Int, ingredient: Text }

fn replace_restrictions(shopper: Shopper, edit tx: Tx, new: Restrictions) {
  names = ingredients.look_up(edit tx, "avoids", new.avoids)

  finish_locks.touch_open_orders(shopper, edit tx)
  rows = access.own_restrictions(shopper)
  tx.execute("delete from {rows}")
  _ = tx.insert_all(rows, names.map(name => Avoided { shopper_id: shopper.id, ingredient: name }))
}

// Returns what the order's shopper avoids, and every ingredient that contains one of those, at any
// depth.
pub fn ruled_out(picker: Picker, edit tx: Tx, order: Order) -> Set<Text> {
  // A picker can guess them from what passes, and only has reason to while there's picking to do.
  proved require order.status is :open

  Set.of(tx.all<Text>("""
    with recursive ruled_out (name) as (
      select ingredient from {access.restrictions_of(picker, order.shopper_id)}
      union
      select whole from {access.parts()} join ruled_out on part = ruled_out.name)
    select name from ruled_out
    """))
}

// Whether `avoided` is what has been read from the database for this order's shopper.
pub spec fn were_loaded(order: Order, avoided: Set<Text>) -> Bool {
  any ruled_out(_, _, asked) returned names { asked == order and identical(names, avoided) }
}
