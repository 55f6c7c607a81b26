// The replacements that a picker is offered for a missing item. They're worked out afresh on every
// request, from the recipes and restrictions as they then are.
import json { Json }
import time { Date }
import server/db { Tx }
import server/http
import server/verbs { Verbs }
import ./access { Picker }
import ./amounts
import ./billing
import ./calendar
import ./missing_items { MissingItem }
import ./periods
import ./products { Product }
import ./ranking { Offer }
import ./screening { is_safe_date, might_harm }
import ./shelf { History }

pub fn add_routes(edit router: http.Router<Text>) {
  router.query("GET /items/:id/offers", list_offers)
}

data Offers is Json { today: Date, min_days_left: Int, short: Int, offers: List<Offer> }

fn list_offers(picker: Picker, edit tx: Tx, id: Int) -> Offers {
  claim if succeeds { calendar.today returned result.today }

  // The reply is right for this item, its shopper and the candidates that were found.
  claim if succeeds {
    any missing_items.find(_, _, item_id) returned missing {
      item_id == id and any find_candidates(_, _, replaced) returned alike {
        identical(replaced, missing)
          and result.min_days_left == missing.order.min_days_left
          and result.short == amounts.short_by(missing.gap())
          and (every shown in result.offers {
            any product in alike { is_true_of(shown, product, missing, result.today) }
          })
          and (every product in alike {
            has_no_date_left(product, missing, result.today)
              or any shown in result.offers { shown.product_id == product.id.value }
          })
          and ranking.is_best_first(result.offers, result.short, missing.item.size)
      }
    }
  }

  // Nothing that was declined for this item is offered again.
  claim if succeeds {
    any missing_items.find(_, _, item_id) returned missing {
      item_id == id and every shown in result.offers { not missing.barred.has(shown.product_id) }
    }
  }

  // No date is offered with fewer days left than the reply says were asked for.
  claim if succeeds {
    every shown in result.offers { has_days_left(shown, result.today, result.min_days_left) }
  }

  missing = missing_items.find(picker, edit tx, id)
  today = calendar.today()
  alike = find_candidates(picker, edit tx, missing)

  // One product's recipes can run to megabytes. Reading ten at once overran a request's CPU time.
  var suitable = List<Offer>()
  for at, product in alike {
    invariant every offer in suitable {
      any earlier in alike { is_true_of(offer, earlier, missing, today) }
    }

    invariant every earlier in alike[..at] {
      has_no_date_left(earlier, missing, today)
        or any offer in suitable { offer.product_id == earlier.id.value }
    }

    if offer_of(edit tx, product, missing, today) is some(offer) { suitable.push(offer) }
  }

  short = missing.gap().short()
  offers = ranking.rank(suitable, short, missing.item.size)
  Offers { today, min_days_left: missing.order.min_days_left, short, offers }
}

// The candidates are the replacements that weren't declined.
fn find_candidates(picker: Picker, edit tx: Tx, missing: MissingItem) -> List<Product> {
  tx.all<Product>("select * from {missing_items.replacements(picker, missing)} order by id")
    .filter(product => not missing.barred.has(product.id.value))
}

fn offer_of(edit tx: Tx, product: Product, missing: MissingItem, today: Date) -> Offer? {
  claim if succeeds and result is some(offer) { is_true_of(offer, product, missing, today) }
  claim if succeeds and result is none { has_no_date_left(product, missing, today) }

  history = periods.history(edit tx, product)
  screened = try screening.screen(history, missing.avoided, today.day_number())
  clearance = try screened.lasting_through(today.day_number() + missing.order.min_days_left)
  details = product.details.value
  Offer {
    product_id: product.id.value,
    name: details.name,
    size: details.size,
    unit: missing.item.unit,
    price_cents: details.price_cents,
    charge_cents: missing.item.terms(missing.order).charge(details.size, details.price_cents),
    quantity: missing.gap().best_quantity(details.size),
    needs_date_check: clearance.needs_date_check,
    safe_dates: calendar.date_ranges(clearance.safe_dates),
  }
}

// ## What the claims mean

// Whether a printed date is safe for this order's shopper, and has the days left that it asks for.
spec fn will_do(history: History, missing: MissingItem, today: Int, printed: Int) -> Bool {
  is_safe_date(history, missing.avoided, today, printed)
    and printed - today >= missing.order.min_days_left
}

// Whether all that the picker is told is true of this product, by the history that was read for it.
spec fn is_true_of(shown: Offer, product: Product, missing: MissingItem, today: Date) -> Bool {
  details = product.details.value
  terms = missing.item.terms(missing.order)
  day = today.day_number()
  shown.product_id == product.id.value
    and shown.name == details.name
    and shown.size == details.size
    and shown.price_cents == details.price_cents
    and shown.charge_cents == billing.due(terms, details.size, details.price_cents)
    and amounts.is_best_quantity(missing.gap(), details.size, shown.quantity)
    and any periods.history(_, asked) returned history {
      asked == product
        and (any printed: Int { will_do(history, missing, day, printed) })
        and (every printed: Int {
          calendar.includes(shown.safe_dates, printed) == will_do(history, missing, day, printed)
        })
        and shown.needs_date_check
          == any printed: Int { might_harm(history, missing.avoided, day, printed) }
    }
}

spec fn has_no_date_left(product: Product, missing: MissingItem, today: Date) -> Bool {
  any periods.history(_, asked) returned history {
    asked == product
      and every printed: Int { not will_do(history, missing, today.day_number(), printed) }
  }
}

spec fn has_days_left(shown: Offer, today: Date, days: Int) -> Bool {
  every printed: Int {
    if calendar.includes(shown.safe_dates, printed) { printed - today.day_number() >= days }
  }
}
