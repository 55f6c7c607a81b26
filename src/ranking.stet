// Puts suitable replacements in order.
import ./billing { Amount, Cents }
import ./screening { Clearance }

// `quantity` is how many packages to take, and may be 0.
pub data Offer {
  product_id: Int,
  name: Text,
  size: Amount,
  price: Cents,
  quantity: Int,
  clearance: Clearance,
}

// The nearest in size comes first, then the cheapest, then the larger. Other ties keep their order.
pub fn rank(take offers: List<Offer>, wanted_size: Amount) -> List<Offer> {
  claim is_permutation(result, old offers)
  claim every at in 1..result.size { may_precede(result[at - 1], result[at], wanted_size) }

  offers.sort_by(offer => ((offer.size - wanted_size).abs(), offer.price, -offer.size))
  offers
}

pub spec fn may_precede(a: Offer, b: Offer, wanted_size: Int) -> Bool {
  a_off = max(a.size, wanted_size) - min(a.size, wanted_size)
  b_off = max(b.size, wanted_size) - min(b.size, wanted_size)
  if a_off != b_off {
    a_off < b_off
  } else if a.price != b.price {
    a.price < b.price
  } else {
    a.size >= b.size
  }
}
