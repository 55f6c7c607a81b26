// What the picker put in the bag in place of a missing package.
import error
import json { Json }
import sql { Row }
import time { Date }
import server/db { Tx }
import server/http { Created }
import server/row
import server/row_ids { Id }
import server/verbs { Verbs }
import ./access { OrderParty, Picker, Products, Substitutions }
import ./amounts { Batch }
import ./billing { Amount, Cents, Quantity, Terms }
import ./calendar
import ./declines
import ./missing_items { MissingItem }
import ./orders { Order }
import ./periods
import ./products { Product }
import ./screening { Clearance, may_use, might_be_in_date }

pub fn add_routes(edit router: http.Router<Text>) {
  router.change("POST /items/:id/substitutions", substitute)
}

// `size` and `price_cents` are the substitute's own when it was picked, and it may be charged less.
// `name` is read from its product.
pub data Substitution {
  id: Id<Substitutions>,
  item_id: Int,
  product_id: Id<Products>,
  name: Text,
  size: Amount,
  quantity: Quantity,
  price_cents: Cents,
  printed_date: Date?,
  picked_on: Date,
}

pub Substitution is Row

// Returns them by id.
pub fn in_order(party: OrderParty, edit tx: Tx, order: Order) -> List<Substitution> {
  tx.all<Substitution>("""
    select substitution.*, product.name
    from {access.substitutions(party)} join {access.items(party)} on order_item.id = substitution.item_id
      join {access.products()} on product.id = substitution.product_id
    where order_item.order_id = {order.id} order by substitution.id
    """)
}

// Its `Id` keeps a retry from being sent this again once it has been taken out.
pub data SubstitutionView {
  id: Id<Substitutions>,
  product_id: Id<Products>,
  name: Text,
  size: Int,
  quantity: Int,
  printed_date: Date?,
  charge_cents: Int,
}

pub SubstitutionView is Json { writes_null = true }

pub fn Substitution.view(self, terms: Terms) -> SubstitutionView {
  claim is_listed(result, self, terms)

  SubstitutionView {
    id: @id,
    product_id: @product_id,
    name: @name,
    size: @size,
    quantity: @quantity,
    printed_date: @printed_date,
    charge_cents: terms.charge(@size, @price_cents),
  }
}

pub spec fn is_listed(shown: SubstitutionView, picked: Substitution, terms: Terms) -> Bool {
  shown.id == picked.id
    and shown.product_id == picked.product_id
    and shown.name == picked.name
    and shown.size == picked.size
    and shown.quantity == picked.quantity
    and shown.printed_date == picked.printed_date
    and shown.charge_cents == billing.due(terms, picked.size, picked.price_cents)
}

// ## Recording one

// Finishing an order screens them all in one request.
const max_substitutions_per_order = 2_000

// Packages with different dates are recorded separately.
data Choice is Json { product_id: Int, quantity: Quantity, printed_date: Date? = none }

// A row that's about to be saved.
data Picked {
  item_id: Int,
  product_id: Int,
  quantity: Quantity,
  size: Amount,
  price_cents: Cents,
  printed_date: Date?,
  picked_on: Date,
}

// An offer may be stale by now, so the product is screened again in the same transaction.
fn substitute(picker: Picker, edit tx: Tx, id: Int, choice: Choice) -> Created<SubstitutionView> {
  // What's saved is what was sent, on the store's day.
  claim before save(_, _, saved) {
    saved.quantity == choice.quantity
      and saved.printed_date == choice.printed_date
      and calendar.today returned saved.picked_on
  }

  // It's the product that was asked for, at its own size and price. It passed for this item's
  // shopper, and it fits with the item's other substitutes.
  claim before save(_, _, saved) {
    any missing_items.find(_, _, item_id) returned missing {
      item_id == id
        and saved.item_id == missing.item.id
        and any find_replacement(_, _, replaced, product_id) returned product {
          identical(replaced, missing)
            and product_id == choice.product_id
            and saved.product_id == product.id.value
            and saved.size == product.details.value.size
            and saved.price_cents == product.details.value.price_cents
            and has_passed(product, missing, saved.picked_on, saved.printed_date)
            and amounts.fit(
              missing.item.size,
              missing.item.missing,
              missing.batches + [Batch { quantity: saved.quantity, size: saved.size }],
            )
        }
    }
  }

  // Nothing that was declined for this item is recorded again.
  claim before save(_, _, saved) {
    any missing_items.find(_, _, item_id) returned missing {
      item_id == id and not missing.barred.has(saved.product_id)
    }
  }

  // No date is recorded with fewer days left than the order asks for.
  claim before save(_, _, saved) {
    any missing_items.find(_, _, item_id) returned missing {
      item_id == id
        and if saved.printed_date is some(printed) {
          printed.day_number() - saved.picked_on.day_number() >= missing.order.min_days_left
        }
    }
  }

  // Only a package that's suitable, and can't have those days left, is refused as too soon.
  claim before Refusal.error(reason) {
    if reason is :too_soon {
      any missing_items.find(_, _, item_id) returned missing {
        item_id == id and any find_replacement(_, _, _, product_id) returned product {
          product_id == choice.product_id and any calendar.today returned today {
            is_too_soon(product, missing, today, choice.printed_date)
          }
        }
      }
    }
  }

  // Only what wouldn't fit is refused as too much, so an offer's quantity never is.
  claim before missing_items.too_much() {
    any missing_items.find(_, _, item_id) returned missing {
      item_id == id and any find_replacement(_, _, _, product_id) returned product {
        batch = Batch { quantity: choice.quantity, size: product.details.value.size }
        product_id == choice.product_id
          and not amounts.fit(missing.item.size, missing.item.missing, missing.batches + [batch])
      }
    }
  }

  claim if succeeds { save.calls.size == 1 }

  missing = missing_items.find(picker, edit tx, id)
  product = find_replacement(picker, edit tx, missing, choice.product_id)
  if missing.barred.has(product.id.value) {
    fail error.conflict("The shopper has declined that product for this item.", code: "declined")
  }

  today = calendar.today()
  screened = screen_product(edit tx, product, missing.avoided, today)
  needed_through = today.day_number() + missing.order.min_days_left
  if refusal(screened, choice.printed_date, needed_through) is some(reason) { fail reason.error() }

  if count_in_order(picker, edit tx, missing.item.order_id) >= max_substitutions_per_order {
    fail error.conflict("That order has too many substitutions.", code: "too_many_substitutions")
  }

  batch = Batch { quantity: choice.quantity, size: product.details.value.size }
  if not missing.gap().has_room_for(batch) { fail missing_items.too_much() }

  picked = Picked {
    item_id: missing.item.id,
    product_id: product.id.value,
    quantity: batch.quantity,
    size: batch.size,
    price_cents: product.details.value.price_cents,
    printed_date: choice.printed_date,
    picked_on: today,
  }

  Created(save(picker, edit tx, picked).view(missing.item.terms(missing.order)))
}

fn find_replacement(picker: Picker, edit tx: Tx, missing: MissingItem, id: Int) -> Product {
  tx.find<Product>(missing_items.replacements(picker, missing), id)
    else fail error.conflict("That product can't replace this one.", code: "not_a_replacement")
}

// A declined one counts until it's taken out.
fn count_in_order(picker: Picker, edit tx: Tx, order_id: Int) -> Int {
  billed = row.required(tx.one<Int>("""
    select count(*) from {access.substitutions(picker.party())}
    where item_id in (
      select order_item.id from {access.items(picker.party())} where order_item.order_id = {order_id})
    """))

  billed + declines.to_take_out(picker.party(), edit tx, order_id).size
}

fn save(picker: Picker, edit tx: Tx, new: Picked) -> Substitution {
  row.required(tx.execute_one<Substitution>("""
    insert into {access.substitutions_for_picker(picker)}
      (item_id, product_id, quantity, size, price_cents, printed_date, picked_on)
    values (
      {new.item_id}, {new.product_id}, {new.quantity}, {new.size}, {new.price_cents},
      {new.printed_date}, {new.picked_on})
    returning *, (
      select product.name from {access.products()} where product.id = substitution.product_id) as name
    """))
}

type Refusal = not_suitable | date_needed | date_not_safe | too_soon

fn Refusal.error(self) -> error.Error {
  match self {
    :not_suitable =>
      error.conflict("No package of it is known to be suitable.", code: "not_suitable")
    :date_needed =>
      error.conflict("Send the date that's printed on the package.", code: "date_needed")
    :date_not_safe => error.conflict("That isn't one of the safe dates.", code: "date_not_safe")
    :too_soon => error.conflict("That has too few days left for this order.", code: "too_soon")
  }
}

// Returns why a package may not go in the bag, or none if it may. It has to keep through the day
// `needed_through`, and is taken to if its date wasn't read and any safe date would.
fn refusal(screened: Clearance?, printed: Date?, needed_through: Int) -> Refusal? {
  clearance = screened else return :not_suitable
  day = printed.map(date => date.day_number())
  if not clearance.accepts(day) {
    return if day is none { :date_needed } else { :date_not_safe }
  }

  if clearance.expires_before(day, needed_through) { return :too_soon }
  none
}

// Screens the packages that could be picked on this day.
fn screen_product(edit tx: Tx, product: Product, avoided: Set<Text>, day: Date) -> Clearance? {
  claim if succeeds {
    any periods.history(_, asked) returned history {
      asked == product and every printed: Date?, needed_through: Int {
        dated = printed.map(date => date.day_number())
        suits = may_use(history, avoided, day.day_number(), dated)
        keeps = might_be_in_date(history, avoided, day.day_number(), dated, needed_through)
        reason = refusal(result, printed, needed_through)
        (reason is none) == (suits and keeps)
          and (reason is some(:too_soon)) == (suits and not keeps)
      }
    }
  }

  screening.screen(periods.history(edit tx, product), avoided, day.day_number())
}

// Whether exactly this product has been screened, and nothing was found against this package.
spec fn has_passed(product: Product, missing: MissingItem, day: Date, printed: Date?) -> Bool {
  any screen_product(_, asked, names, picked_on) returned screened {
    asked == product
      and identical(names, missing.avoided)
      and picked_on == day
      and refusal(screened, printed, day.day_number() + missing.order.min_days_left) is none
  }
}

spec fn is_too_soon(product: Product, missing: MissingItem, day: Date, printed: Date?) -> Bool {
  picked_on = day.day_number()
  dated = printed.map(date => date.day_number())
  any periods.history(_, asked) returned history {
    asked == product
      and may_use(history, missing.avoided, picked_on, dated)
      and not might_be_in_date(
        history,
        missing.avoided,
        picked_on,
        dated,
        picked_on + missing.order.min_days_left,
      )
  }
}
