// Puts suitable replacements in order.
import ./billing { Amount, Cents }
import ./screening { Clearance }

// `quantity` is how many packages to take, and may be 0.
pub data Offer {
  product_id: Int,
  name: Text,
  size: Amount,
  price: Cents,
  quantity: Int,
  clearance: Clearance,
}

// The offer whose packages come nearest to `short` is first, then the cheapest for those packages,
// then the larger package. Those with none to take come last, and are compared by one package
// against `ordered_size`. Other ties keep their order.
pub fn rank(take offers: List<Offer>, short: Int, ordered_size: Amount) -> List<Offer> {
  claim is_permutation(result, old offers)
  claim every at in 1..result.size { may_precede(result[at - 1], result[at], short, ordered_size) }

  offers.sort_by(offer => {
    is_last = offer.quantity == 0
    (packages, wanted) = if is_last { (1, ordered_size) } else { (offer.quantity, short) }
    (is_last, (packages * offer.size - wanted).abs(), packages * offer.price, -offer.size)
  })

  offers
}

pub spec fn may_precede(a: Offer, b: Offer, short: Int, ordered_size: Int) -> Bool {
  if a.quantity == 0 or b.quantity == 0 {
    b.quantity == 0 and (a.quantity != 0 or is_no_worse(a, 1, b, 1, ordered_size))
  } else {
    is_no_worse(a, a.quantity, b, b.quantity, short)
  }
}

spec fn is_no_worse(a: Offer, a_count: Int, b: Offer, b_count: Int, wanted: Int) -> Bool {
  a_off = max(a_count * a.size, wanted) - min(a_count * a.size, wanted)
  b_off = max(b_count * b.size, wanted) - min(b_count * b.size, wanted)
  if a_off != b_off {
    a_off < b_off
  } else if a_count * a.price != b_count * b.price {
    a_count * a.price < b_count * b.price
  } else {
    a.size >= b.size
  }
}
