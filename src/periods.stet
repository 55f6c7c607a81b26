// Production periods: what a product was made from between two dates, and how long it kept.
import error
import format { Flat }
import json { Json }
import sql { Row }
import time { Date }
import server/db { Tx }
import server/http { Created, SignedIn }
import server/row
import server/row_ids { Id }
import server/verbs { Verbs }
import ./access { Cataloger, Periods }
import ./calendar { DateRange }
import ./corrections { Intent }
import ./finish_locks
import ./ingredients
import ./products { Product }
import ./shelf { History, ShelfLife }

pub fn add_routes(edit router: http.Router<Text>) {
  router.query("GET /products/:id/periods", list_periods)
  router.query("GET /products/:id/versions", list_versions)
  router.change("POST /products/:id/periods", add_period)
  router.change("PATCH /periods/:id", change_period)
  router.change("DELETE /periods/:id", remove_period)
}

const max_periods_per_product = 100

// With no `made_through` it's still being made. With no `ingredients`, they're unknown.
data Details {
  made_from: Date,
  made_through: Date? = none,
  shelf_life_days: ShelfLife,
  ingredients: ingredients.Names? = none,
}

Details is Json { writes_null = true }
Details is Row

data Period is Json, Row { id: Id<Periods>, product_id: Int, details: Flat<Details> }
data Listing is Json { items: List<Period> }

fn find(edit tx: Tx, id: Int) -> Period { error.found(tx.find<Period>(access.periods(), id)) }

fn periods_of(edit tx: Tx, product: Product) -> List<Period> {
  tx.all<Period>(
    "select * from {access.periods()} where product_id = {product.id} order by made_from, id"
  )
}

fn list_periods(_: SignedIn<Text>, edit tx: Tx, id: Int) -> Listing {
  product = products.find(edit tx, id)
  Listing { items: periods_of(edit tx, product) }
}

// Returns the details as they're stored, or fails with 400.
fn checked(edit tx: Tx, take details: Details) -> Details {
  if details.made_through is some(last) and last < details.made_from {
    fail error.with_field(error.bad_request("That's before made_from."), "made_through")
  }

  typed = details.ingredients else return details

  // An empty list would meet every restriction, and is far more likely to mean "not filled in".
  if typed.is_empty() {
    refusal = error.bad_request("List at least one, or send null if they're unknown.")
    fail error.with_field(refusal, "ingredients")
  }

  Details { ..details, ingredients: ingredients.look_up(edit tx, "ingredients", typed) }
}

fn add_period(staff: Cataloger, edit tx: Tx, id: Int, given: Details) -> Created<Period> {
  product = products.find(edit tx, id)
  new = checked(edit tx, given)
  periods = access.editable_periods(staff)
  count =
    row.required(tx.one<Int>("select count(*) from {periods} where product_id = {product.id}"))
  if count >= max_periods_per_product {
    days = product.details.value.longest_shelf_life_days
    fail error.conflict(
      "First remove a period that ended more than {days} days ago, which is the product's longest shelf life.",
      code: "too_many_periods",
    )
  }

  finish_locks.touch_product(staff, edit tx, id)
  names = new.ingredients else []  // A statement can't take an optional list.
  Created(row.required(tx.execute_one<Period>("""
    insert into {periods} (product_id, made_from, made_through, shelf_life_days, ingredients)
    values (
      {product.id}, {new.made_from}, {new.made_through}, {new.shelf_life_days},
      nullif({names}::text[], '\{}'))
    returning *
    """)))
}

fn change_period(
  staff: Cataloger,
  edit tx: Tx,
  id: Int,
  intent: Intent,
  patch: http.Patch<Details>,
) -> Period {
  // Only a correction takes a name off a list of known ingredients.
  claim if succeeds and not intent.is_correction() {
    any find(_, asked) returned stored {
      asked == id
        and if stored.details.value.ingredients is some(listed)
            and result.details.value.ingredients is some(kept) {
              every name in listed { kept.has(name) }
            }
    }
  }

  before = find(edit tx, id)
  details = checked(edit tx, patch.applied_to(before.details.value))
  if before.details.value.ingredients is some(listed)
      and details.ingredients is some(kept)
      and ingredients.drops_a_name(listed, kept) {
    intent.require_correction()
  }

  after = Period { ..copy before, details: Flat(details) }
  finish_locks.touch_product(staff, edit tx, before.product_id)
  tx.save(access.editable_periods(staff), before, after)
  after
}

// Its days become unrecorded, unless another period covers them.
fn remove_period(staff: Cataloger, edit tx: Tx, id: Int, intent: Intent) {
  // Only a correction removes the record of a day whose packages could still be in date.
  claim if succeeds and not intent.is_correction() {
    any find(_, asked) returned period {
      asked == id and any products.find(_, product_id) returned product {
        product_id == period.product_id and any calendar.today returned today {
          every made: Int {
            if shelf.is_during(period.details.value.in_days(), made) {
              made + product.details.value.longest_shelf_life_days < today.day_number()
            }
          }
        }
      }
    }
  }

  period = find(edit tx, id)
  longest = products.find(edit tx, period.product_id).details.value.longest_shelf_life_days
  oldest_in_date = calendar.today().day_number() - longest
  is_out_of_date =
    period.details.value.made_through is some(last) and last.day_number() < oldest_in_date
  if not is_out_of_date { intent.require_correction() }

  finish_locks.touch_product(staff, edit tx, period.product_id)
  tx.must_change("delete from {access.editable_periods(staff)} where id = {id}")
}

// ## What's on the shelf

pub fn history(edit tx: Tx, product: Product) -> History {
  claim if succeeds {
    any periods_of(_, asked) returned stored {
      asked == product and describes(result, product, stored)
    }
  }

  details = product.details.value
  History {
    first_made: details.first_made_on.map(date => date.day_number()),
    last_made: details.last_made_on.map(date => date.day_number()),
    longest_shelf_life: details.longest_shelf_life_days,
    periods: periods_of(edit tx, product).map(period => period.details.value.in_days()),
  }
}

fn Details.in_days(self) -> shelf.Period {
  claim is_same_period(result, self)

  shelf.Period {
    made_from: @made_from.day_number(),
    made_through: @made_through.map(date => date.day_number()),
    shelf_life: @shelf_life_days,
    ingredients: @ingredients.map(names => names.map(name => Text(name))),
  }
}

// Whether the history says just what the product's and its periods' rows do.
spec fn describes(history: History, product: Product, stored: [Period]) -> Bool {
  details = product.details.value
  is_same_day(history.first_made, details.first_made_on)
    and is_same_day(history.last_made, details.last_made_on)
    and history.longest_shelf_life == details.longest_shelf_life_days
    and history.periods.size == stored.size
    and every at in 0..stored.size {
      is_same_period(history.periods[at], stored[at].details.value)
    }
}

spec fn is_same_period(period: shelf.Period, stored: Details) -> Bool {
  period.made_from == stored.made_from.day_number()
    and is_same_day(period.made_through, stored.made_through)
    and period.shelf_life == stored.shelf_life_days
    and if stored.ingredients is some(names) {
      period.ingredients is some(same)
        and same.size == names.size
        and every at in 0..names.size { same[at] == names[at] }
    } else {
      period.ingredients is none
    }
}

spec fn is_same_day(day: Int?, date: Date?) -> Bool {
  if date is some(known) {
    day is some(number) and number == known.day_number()
  } else {
    day is none
  }
}

data Version { printed_dates: DateRange, ingredients: List<Text>? }
Version is Json { writes_null = true }

data OnSale is Json { today: Date, versions: List<Version> }

fn list_versions(_: SignedIn<Text>, edit tx: Tx, id: Int) -> OnSale {
  product = products.find(edit tx, id)
  today = calendar.today()
  versions = history(edit tx, product).versions_on_sale(today.day_number()).map(version => {
    Version {
      printed_dates: calendar.date_range(version.printed),
      ingredients: version.ingredients,
    }
  })

  OnSale { today, versions }
}
