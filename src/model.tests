// A slow model of the whole service, written from SPEC.md and NOTES.md. It makes every package, and
// then looks at each. It imports none of the service's code, and has to stay that way.
import json { Json }
import time { Date }

// A day is counted from the one on which a scene begins.
pub fn date(day: Int) -> Date {
  Date { year: 2027, month: 3, day: 1 }.plus_days(day) else panic("a trial's days are few")
}

pub data Period { id: Int, from: Int, through: Int?, shelf_life: Int, recipe: List<Text>? }

pub data Product {
  id: Int,
  category: Text,
  unit: Text,
  size: Int,
  price: Int,
  is_for_sale: Bool,
  longest_shelf_life: Int,
  first_made: Int?,
  last_made: Int?,
  periods: List<Period>,
}

pub data Pick {
  id: Int,
  product_id: Int,
  quantity: Int,
  size: Int,
  price: Int,
  printed: Int?,
  day: Int,
}

pub data Item {
  id: Int,
  product_id: Int,
  quantity: Int,
  size: Int,
  unit: Text,
  price: Int,
  missing: Int = 0,
  picks: List<Pick> = [],
  unwanted: List<Pick> = [],  // These were declined, and are still in the bag.
  barred: Set<Int> = Set(),   // every product that was ever declined
}

pub data Order {
  id: Int,
  shopper: Int,
  min_days_left: Int,
  items: List<Item>,
  is_finished: Bool = false,
}

pub data Model {
  today: Int = 0,
  contains: Map<Text, List<Text>> = Map(),
  avoids: List<List<Text>> = [[], []],  // for each shopper
  products: List<Product> = [],
  orders: List<Order> = [],
}

pub fn Model.product(self, id: Int) -> Product {
  @products.first_where(product => product.id == id) else panic("no product is removed")
}

pub fn Product.agrees_with_periods(self) -> Bool {
  @periods.all(period => {
    ends = [period.from, period.through else period.from]
    period.shelf_life <= @longest_shelf_life
      and ends.all(day => @may_be_made_on(day))
      and (period.through is not none or @last_made is none)
  })
}

pub fn Product.set_last_made(edit self, day: Int?) {
  @last_made = day
  for edit period in @periods { period.through = period.through else day }
}

// Whether a package from this period would still be in date, if it kept as long as any can.
pub fn Product.still_needs(self, period: Period, today: Int) -> Bool {
  period.through is not some(last) or last + @longest_shelf_life >= today
}

fn Product.may_be_made_on(self, day: Int) -> Bool {
  (@first_made else day) <= day <= (@last_made else day)
}

// Whether an edit leaves out a name that was listed. Unknown ingredients are none.
pub fn drops_a_name(before: List<Text>?, after: List<Text>?) -> Bool {
  before is some(listed) and after is some(kept) and not Set.of(kept).has_all(Set.of(listed))
}

// ## The shelf

data Package { printed: Int, is_fine: Bool }

// Everything that's in these ingredients, including themselves.
fn Model.contents(self, recipe: [Text]) -> Set<Text> {
  var found = Set.of(recipe)
  for _ in 0..@contains.size {
    for whole, parts in @contains {
      if found.has(whole) { found.extend(parts) }
    }
  }

  found
}

fn Model.packages(self, product: Product, shopper: Int, day: Int) -> List<Package> {
  var all = List<Package>()
  for made in day - product.longest_shelf_life..=day {
    going = product.periods.filter(period => period.from <= made <= (period.through else made))
    for period in going {
      is_fine = period.recipe is some(recipe)
        and not @avoids[shopper].any(name => @contents(recipe).has(name))
      all.push(Package { printed: made + period.shelf_life, is_fine })
    }

    if going.is_empty() and product.may_be_made_on(made) {
      for life in 0..=product.longest_shelf_life {
        all.push(Package { printed: made + life, is_fine: false })
      }
    }
  }

  all.filter(package => package.printed >= day)
}

fn safe_days(packages: [Package]) -> List<Int> {
  Set.of(packages.map(package => package.printed))
    .keys()
    .filter(day => packages.all(package => package.is_fine or package.printed != day))
    .sorted()
}

// Returns the code that the server should refuse this package with for its ingredients, or none.
fn Model.refusal(self, shopper: Int, pick: Pick) -> Text? {
  packages = @packages(@product(pick.product_id), shopper, pick.day)
  safe = safe_days(packages)
  if safe.is_empty() { return "not_suitable" }
  if pick.printed is some(day) {
    if not safe.has(day) { return "date_not_safe" }
  } else if packages.any(package => not package.is_fine) {
    return "date_needed"
  }

  none
}

// The packages that count for this order.
fn Model.packages_for(self, order: Order, product: Product, day: Int) -> List<Package> {
  @packages(product, order.shopper, day)
    .filter(package => package.printed - day >= order.min_days_left)
}

// Returns the code that the server should refuse to record this package with, or none.
pub fn Model.refusal_to_record(self, order: Order, pick: Pick) -> Text? {
  if @refusal(order.shopper, pick) is some(code) { return code }
  is_too_soon = if pick.printed is some(day) {
    day - pick.day < order.min_days_left
  } else {
    safe_days(@packages_for(order, @product(pick.product_id), pick.day)).is_empty()
  }

  if is_too_soon { "too_soon" } else { none }
}

// Returns the code that the server should refuse to finish this package's order with, or none.
pub fn Model.refusal_to_finish(self, shopper: Int, pick: Pick) -> Text? {
  if @refusal(shopper, pick) is not none { return "no_longer_suitable" }
  if not @product(pick.product_id).is_for_sale { return "not_for_sale" }

  could_be = @packages(@product(pick.product_id), shopper, pick.day)
    .filter(package => pick.printed is none or pick.printed == package.printed)
  if could_be.all(package => package.printed < @today) { return "expired" }
  none
}

// ## What may go in the bag

// The size of each substitute package, from the smallest.
pub fn Item.sizes(self) -> List<Int> {
  @picks.flat_map(pick => List.filled(pick.quantity, pick.size)).sorted()
}

fn Item.short_with(self, sizes: [Int]) -> Int { max(@size * @missing - sizes.sum(), 0) }

// Whether its substitutes would fit, along with these packages.
pub fn Item.fits(self, more: [Int] = []) -> Bool {
  sizes = (@sizes() + more).sorted()
  sizes.size <= @missing or (sizes.size <= 4 * @missing and @short_with(sizes[1..]) > 0)
}

// Tries every quantity that could fit.
fn Item.quantity_to_take(self, size: Int) -> Int {
  short = @short_with(@sizes())
  var fitting = List<Int>()
  for quantity in 1..=4 * @missing {
    if short > 0 and @fits(List.filled(quantity, size)) { fitting.push(quantity) }
  }

  fitting.min_by(quantity => ((quantity * size - short).abs(), -quantity)) else 0
}

// ## Offers, as a reply has them

pub data Range { from: Date, through: Date }

pub data Offer {
  product_id: Int,
  size: Int,
  unit: Text,
  price_cents: Int,
  charge_cents: Int,
  quantity: Int,
  needs_date_check: Bool,
  safe_dates: List<Range>,
}

pub data Offers { today: Date, min_days_left: Int, short: Int, offers: List<Offer> }
pub Offers is Json

pub fn Model.can_replace(self, order: Order, item: Item, product: Product) -> Bool {
  original = @product(item.product_id)
  product.is_for_sale
    and (product.category, product.unit) == (original.category, item.unit)
    and not order.items.any(other => other.product_id == product.id and other.missing > 0)
}

pub fn Model.offers(self, order: Order, item: Item) -> Offers {
  var offers = List<Offer>()
  for product in @products {
    // Any of these can call for a date check, however few days it has left.
    on_shelf = @packages(product, order.shopper, @today)
    safe = safe_days(@packages_for(order, product, @today))
    if safe.is_empty() or not @can_replace(order, item, product) { continue }
    if item.barred.has(product.id) { continue }

    (firsts, lasts) =
      (safe.filter(day => not safe.has(day - 1)), safe.filter(day => not safe.has(day + 1)))
    offers.push(Offer {
      product_id: product.id,
      size: product.size,
      unit: product.unit,
      price_cents: product.price,
      charge_cents: item.charge(product.size, product.price),
      quantity: item.quantity_to_take(product.size),
      needs_date_check: on_shelf.any(package => not package.is_fine),
      safe_dates: List.filled_by(firsts.size, at => {
        Range { from: date(firsts[at]), through: date(lasts[at]) }
      }),
    })
  }

  short = item.short_with(item.sizes())
  to_take = offers.filter(offer => offer.quantity > 0).sorted_by(offer => {
    off = (offer.quantity * offer.size - short).abs()
    (off, offer.quantity * offer.price_cents, -offer.size, offer.product_id)
  })

  others = offers.filter(offer => offer.quantity == 0).sorted_by(offer => {
    ((offer.size - item.size).abs(), offer.price_cents, -offer.size, offer.product_id)
  })

  Offers {
    today: date(@today),
    min_days_left: order.min_days_left,
    short,
    offers: to_take + others,
  }
}

pub fn Model.all_offers(self) -> List<Offers> {
  @orders
    .filter(order => not order.is_finished)
    .flat_map(order => order.items.map(item => @offers(order, item)))
}

// ## The bill, as a reply has it

pub data Charge {
  id: Int,
  product_id: Int,
  size: Int,
  quantity: Int,
  printed_date: Date?,
  charge_cents: Int,
}

pub data Unwanted { id: Int, product_id: Int, quantity: Int, printed_date: Date? }

pub data Line {
  id: Int,
  product_id: Int,
  size: Int,
  unit: Text,
  quantity: Int,
  price_cents: Int,
  missing: Int,
  substitutions: List<Charge>,
  to_take_out: List<Unwanted> = [],
  credit_cents: Int,
  total_cents: Int,
}

pub data Bill {
  status: Text,
  min_days_left: Int,
  items: List<Line>,
  as_ordered_cents: Int,
  total_cents: Int,
}

pub Bill is Json

// Counts up the cents, for as long as the useful part of this package is worth another.
pub fn Item.charge(self, size: Int, price: Int) -> Int {
  useful = min(size, @missing * @size)
  var cents = 0
  while cents < price and (cents + 1) * @size <= useful * @price { cents += 1 }
  cents
}

// Adds up the packages in the bag, one by one.
fn Item.line(self) -> Line {
  var bag = List.filled(@quantity - @missing, @price), charges = List<Charge>()
  for pick in @picks {
    charge_cents = @charge(pick.size, pick.price)
    bag.grow_by(pick.quantity, charge_cents)
    charges.push(Charge {
      id: pick.id,
      product_id: pick.product_id,
      size: pick.size,
      quantity: pick.quantity,
      printed_date: pick.printed.map(day => date(day)),
      charge_cents,
    })
  }

  total_cents = min(bag.sum(), @quantity * @price)
  Line {
    id: @id,
    product_id: @product_id,
    size: @size,
    unit: @unit,
    quantity: @quantity,
    price_cents: @price,
    missing: @missing,
    substitutions: charges,
    to_take_out: @unwanted.sorted_by(pick => pick.id).map(pick => {
      printed_date = pick.printed.map(day => date(day))
      Unwanted { id: pick.id, product_id: pick.product_id, quantity: pick.quantity, printed_date }
    }),
    credit_cents: bag.sum() - total_cents,
    total_cents,
  }
}

pub fn Order.bill(self) -> Bill {
  lines = @items.map(item => item.line())
  Bill {
    status: if @is_finished { "finished" } else { "open" },
    min_days_left: @min_days_left,
    as_ordered_cents: @items.sum(item => item.quantity * item.price),
    total_cents: lines.sum(line => line.total_cents),
    items: lines,
  }
}
