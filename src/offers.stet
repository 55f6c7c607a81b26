// The replacements that a picker is offered for a missing item. They're worked out afresh on every
// request, from the recipes and restrictions as they then are.
import error
import json { Json }
import sql
import time { Date }
import server/db { Tx }
import server/http
import server/verbs { Verbs }
import ./access { Picker, Products }
import ./billing
import ./calendar { DateRange }
import ./orders { Item, Order }
import ./periods
import ./products { Product, Unit }
import ./ranking { Offer }
import ./restrictions
import ./screening

pub fn add_routes(edit router: http.Router<Text>) {
  router.query("GET /items/:id/offers", list_offers)
}

pub data MissingItem { item: Item, original: Product, avoided: Set<Text> }

// Fails with 409 unless the item has been reported missing.
pub fn find_missing(picker: Picker, edit tx: Tx, id: Int) -> MissingItem {
  claim if succeeds {
    any orders.find_item(_, _, asked) returned item { asked == id and item == result.item }
  }

  claim if succeeds {
    any products.find(_, asked) returned product {
      asked == result.item.product_id.value and product == result.original
    }
  }

  // The restrictions are those of the shopper whose order has this item.
  claim if succeeds {
    any orders.find_order(_, _, asked) returned order {
      asked == result.item.order_id and restrictions.were_loaded(order.shopper_id, result.avoided)
    }
  }

  item = orders.find_item(picker.party(), edit tx, id)
  order = orders.find_order(picker.party(), edit tx, item.order_id)
  if item.missing == 0 {
    fail error.conflict("Report it missing first.", code: "not_missing")
  }

  MissingItem {
    original: products.find(edit tx, item.product_id.value),
    avoided: restrictions.ruled_out(picker, edit tx, order.shopper_id),
    item,
  }
}

// The products of the same kind, leaving out any that this order's picker has found missing.
pub fn candidates(picker: Picker, missing: MissingItem) -> sql.Rows<Products> {
  original = missing.original.details.value
  access.products().where("""
    category = {original.category} and unit = {original.unit} and is_for_sale
    and id not in (
      select order_item.product_id from {access.items(picker.party())}
      where order_item.order_id = {missing.item.order_id} and order_item.missing > 0)
    """)
}

data OfferView is Json {
  product_id: Int,
  name: Text,
  size: Int,
  unit: Unit,
  price_cents: Int,
  charge_cents: Int,
  needs_date_check: Bool,
  safe_dates: List<DateRange>,
}

data Offers is Json { today: Date, offers: List<OfferView> }

fn list_offers(picker: Picker, edit tx: Tx, id: Int) -> Offers {
  missing = find_missing(picker, edit tx, id)
  today = calendar.today()
  alike = tx.all<Product>("select * from {candidates(picker, missing)} order by id")

  // One product's recipes can run to megabytes. Reading ten at once overran a request's CPU time.
  var suitable = List<Offer>()
  for product in alike {
    history = periods.history(edit tx, product)
    clearance = screening.screen(history, missing.avoided, today.day_number()) else continue
    details = product.details.value
    suitable.push(Offer {
      product_id: product.id.value,
      name: details.name,
      size: details.size,
      price: details.price_cents,
      clearance,
    })
  }

  ranked = ranking.rank(suitable, missing.original.details.value.size)
  Offers { today, offers: ranked.map(offer => view(offer, missing)) }
}

fn view(offer: Offer, missing: MissingItem) -> OfferView {
  claim result.needs_date_check == offer.clearance.needs_date_check
  claim result.charge_cents <= missing.item.price_cents

  OfferView {
    product_id: offer.product_id,
    name: offer.name,
    size: offer.size,
    unit: missing.original.details.value.unit,
    price_cents: offer.price,
    charge_cents: billing.substitute_charge(missing.item.price_cents, offer.price),
    needs_date_check: offer.clearance.needs_date_check,
    safe_dates: offer.clearance.safe_dates.map(span => calendar.date_range(span)),
  }
}
