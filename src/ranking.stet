// An offer as the picker sees it, and the order that they come in.
import json { Json }
import ./billing { Amount, Cents }
import ./calendar { DateRange }
import ./products { Unit }

// `quantity` is how many packages to take, and may be 0. The size and the prices are for one.
pub data Offer {
  product_id: Int,
  name: Text,
  size: Amount,
  unit: Unit,
  price_cents: Cents,
  charge_cents: Int,
  quantity: Int,
  needs_date_check: Bool,
  safe_dates: List<DateRange>,
}

pub Offer is Json

// The offer whose packages come nearest to `short` is first, then the cheapest for those packages,
// then the larger package. Those with none to take come last, and are compared by one package
// against `ordered_size`. Other ties keep their order.
pub fn rank(take offers: List<Offer>, short: Int, ordered_size: Amount) -> List<Offer> {
  claim is_permutation(result, old offers)
  claim is_best_first(result, short, ordered_size)

  offers.sort_by(offer => {
    is_last = offer.quantity == 0
    (packages, wanted) = if is_last { (1, ordered_size) } else { (offer.quantity, short) }
    (is_last, (packages * offer.size - wanted).abs(), packages * offer.price_cents, -offer.size)
  })

  offers
}

pub spec fn is_best_first(offers: [Offer], short: Int, ordered_size: Int) -> Bool {
  every at in 1..offers.size { may_precede(offers[at - 1], offers[at], short, ordered_size) }
}

spec fn may_precede(a: Offer, b: Offer, short: Int, ordered_size: Int) -> Bool {
  if a.quantity == 0 or b.quantity == 0 {
    b.quantity == 0 and (a.quantity != 0 or is_no_worse(a, 1, b, 1, ordered_size))
  } else {
    is_no_worse(a, a.quantity, b, b.quantity, short)
  }
}

spec fn is_no_worse(a: Offer, a_count: Int, b: Offer, b_count: Int, wanted: Int) -> Bool {
  a_off = max(a_count * a.size, wanted) - min(a_count * a.size, wanted)
  b_off = max(b_count * b.size, wanted) - min(b_count * b.size, wanted)
  if a_off != b_off {
    a_off < b_off
  } else if a_count * a.price_cents != b_count * b.price_cents {
    a_count * a.price_cents < b_count * b.price_cents
  } else {
    a.size >= b.size
  }
}
