// Finishing an order, which checks its substitutes once more and fixes its bill.
import error
import time { Date }
import server/db { Tx }
import server/http
import server/verbs { Verbs }
import ./access { Picker }
import ./calendar
import ./declines
import ./finish_locks
import ./order_views { OrderView }
import ./orders { Order, Status }
import ./periods
import ./products
import ./restrictions
import ./screening { Clearance, may_use, might_be_in_date }
import ./substitutions { Substitution }

pub fn add_routes(edit router: http.Router<Text>) {
  router.change("POST /orders/:id/finish", finish)
}

// A recipe may have been corrected since a substitute was picked, or the shopper may avoid more. So
// each is screened again, against what could have been on the shelf on the day that it was picked.
// It may also have expired or gone off sale while the order waited.
fn finish(picker: Picker, edit tx: Tx, id: Int) -> OrderView {
  // It's the order that was asked for, and it passed by what its own shopper avoids. What it
  // passed by has been locked.
  claim before save_as_finished(_, _, finished) {
    (any orders.find_order(_, _, asked) returned order { asked == id and order == finished })
      and any first_objection(_, _, checked, avoided) returned none {
        checked == finished
          and any finish_locks.lock_what_was_checked(_, _, locked, names) returned _ {
            locked == finished and identical(names, avoided)
          }
      }
  }

  claim before first_objection(_, _, checked, avoided) {
    restrictions.were_loaded(checked, avoided)
  }

  // Nothing that the shopper declined is still in the bag.
  claim before save_as_finished(_, _, finished) {
    any declines.to_take_out(_, _, asked) returned left { asked == finished.id and left.is_empty() }
  }

  claim after first_objection(_, _, passed, _) returned none {
    finish_locks.lock_what_was_checked(order: passed) called
  }

  claim after finish_locks.lock_what_was_checked(_, _, locked, _) returned _ {
    save_as_finished(order: locked) called
  }

  order = orders.find_order(picker.party(), edit tx, id)
  if order.status is :open {
    if declines.to_take_out(picker.party(), edit tx, order.id).first() is some(declined) {
      fail must_come_out(declined.view.id.value, "declined")
    }

    avoided = restrictions.ruled_out(picker, edit tx, order)
    if first_objection(picker, edit tx, order, avoided) is some((taken, reason)) {
      fail must_come_out(taken, "{reason}")
    }

    finish_locks.lock_what_was_checked(picker, edit tx, order, avoided)
    save_as_finished(picker, edit tx, order)
  }

  order_views.show_order(picker.party(), edit tx, id)
}

fn must_come_out(substitution_id: Int, take code: error.Sentence) -> error.Error {
  error.conflict("Take out substitution {substitution_id} first.", code)
}

type Objection = no_longer_suitable | not_for_sale | expired

// A product as it's now recorded. `screened` is for the day that a package of it was picked.
data Standing { is_for_sale: Bool, screened: Clearance? }

// Returns why that package has to come out of the bag, or none if it may stay.
fn Standing.objection(self, printed: Date?, today: Date) -> Objection? {
  clearance = @screened else return :no_longer_suitable
  day = printed.map(date => date.day_number())
  if not clearance.accepts(day) { return :no_longer_suitable }
  if not @is_for_sale { return :not_for_sale }
  if clearance.expires_before(day, today.day_number()) { return :expired }
  none
}

// Returns the id of the first substitution that has to come out, and why, or none if all may stay.
fn first_objection(
  picker: Picker,
  edit tx: Tx,
  order: Order,
  avoided: Set<Text>,
) -> (Int, Objection)? {
  proved require order.status is :open

  // Nothing that's unsuitable, off sale or known to be past its date goes out. And a refusal is
  // always deserved, by the first substitution that deserves one.
  claim if succeeds {
    any substitutions.in_order(_, _, asked) returned bag {
      asked == order and any calendar.today returned today {
        if result is some((id, reason)) {
          any at in 0..bag.size {
            bag[at].id.value == id
              and deserves(bag[at], reason, avoided, today)
              and every earlier in bag[..at] { may_stay(earlier, avoided, today) }
          }
        } else {
          every picked in bag { may_stay(picked, avoided, today) }
        }
      }
    }
  }

  bag = substitutions.in_order(picker.party(), edit tx, order)
  today = calendar.today()

  // A product's recipes can run to megabytes, so it's screened once for each day that it was
  // picked.
  var standings = Map<(Int, Date), Standing>()
  for at, picked in bag {
    invariant every earlier in bag[..at] { may_stay(earlier, avoided, today) }
    invariant every other in bag {
      if standings.get((other.product_id.value, other.picked_on)) is some(standing) {
        is_right_about(standing, other, avoided, today)
      }
    }

    key = (picked.product_id.value, picked.picked_on)
    if not standings.has(key) { standings[key] = find_standing(edit tx, picked, avoided) }
    if standings[key].objection(picked.printed_date, today) is some(reason) {
      return (picked.id.value, reason)
    }
  }

  none
}

fn find_standing(edit tx: Tx, picked: Substitution, avoided: Set<Text>) -> Standing {
  claim if succeeds {
    every alike: Substitution, today: Date {
      if alike.product_id.value == picked.product_id.value and alike.picked_on == picked.picked_on {
        is_right_about(result, alike, avoided, today)
      }
    }
  }

  product = products.find(edit tx, picked.product_id.value)
  history = periods.history(edit tx, product)
  Standing {
    is_for_sale: product.details.value.is_for_sale,
    screened: screening.screen(history, avoided, picked.picked_on.day_number()),
  }
}

spec fn is_right_about(
  standing: Standing,
  picked: Substitution,
  avoided: Set<Text>,
  today: Date,
) -> Bool {
  if standing.objection(picked.printed_date, today) is some(reason) {
    deserves(picked, reason, avoided, today)
  } else {
    may_stay(picked, avoided, today)
  }
}

// Whether a package is suitable, for sale and not known to have expired, by the rows that were
// read.
spec fn may_stay(picked: Substitution, avoided: Set<Text>, today: Date) -> Bool {
  picked_on = picked.picked_on.day_number()
  printed = picked.printed_date.map(date => date.day_number())
  any products.find(_, id) returned product {
    id == picked.product_id.value and any periods.history(_, asked) returned history {
      asked == product
        and may_use(history, avoided, picked_on, printed)
        and product.details.value.is_for_sale
        and might_be_in_date(history, avoided, picked_on, printed, today.day_number())
    }
  }
}

// Whether `reason` names the first of those three that's false.
spec fn deserves(picked: Substitution, reason: Objection, avoided: Set<Text>, today: Date) -> Bool {
  picked_on = picked.picked_on.day_number()
  printed = picked.printed_date.map(date => date.day_number())
  any products.find(_, id) returned product {
    id == picked.product_id.value and any periods.history(_, asked) returned history {
      suits = may_use(history, avoided, picked_on, printed)
      is_for_sale = product.details.value.is_for_sale
      is_fresh = might_be_in_date(history, avoided, picked_on, printed, today.day_number())
      asked == product and match reason {
        :no_longer_suitable => not suits
        :not_for_sale => suits and not is_for_sale
        :expired => suits and is_for_sale and not is_fresh
      }
    }
  }
}

fn save_as_finished(picker: Picker, edit tx: Tx, order: Order) {
  tx.must_change("""
    update {access.orders_to_pick(picker)}
    set status = {Status.finished}, was_finished_by_amount = true where id = {order.id}
    """)
}
