// Takes drawn steps through the server's routes and through model.tests, and compares the two after
// each. It draws from a seed, because generated records would seldom add up to a product that's
// offered.
import json { Json }
import keys { KeyChecks }
import random
import server/scenarios { Reply, TestClient, day, move_clock }
import ./main { with_server }
import ./model { Item, Model, Order, Period, Pick, Product, date }
import ./scenes {
  add_ingredient, add_user, answer, avoid, place_order, remove_substitution, report_missing,
  set_for_sale,
}

with scenarios
with Keys, KeyChecks = scenes.server_keys()

test "the offers, refusals and bills of any drawn store agree with a plain model's" (seed: u64) {
  set_time_limit(5m)
  with_server(() => { _ = run(seed, 40) })
}

// Some kinds of answer are rare, and this seed was picked because its run meets them all. Any
// change to what's drawn gives it another run. If that agrees with the model and only misses a
// kind, try other seeds, and leave the list whole.
const seed_that_meets_every_kind: u64 = 3

test "the offers, refusals and bills of a long run agree with a plain model's" {
  set_time_limit(5m)
  with_server(() => {
    seen = run(seed_that_meets_every_kind, 1_200)
    expect kinds_of_answer.filter(kind => not seen.has(kind)) == []
  })
}

const kinds_of_answer: List<Text> = [
  "no date check",
  "date check",
  "several ranges",
  "not_a_replacement",
  "not_suitable",
  "date_needed",
  "date_not_safe",
  "dated too_soon",
  "undated too_soon",
  "dearer",
  "no dearer",
  "credit",
  "more packages",
  "too_much",
  "too few missing",
  "none fits",
  "not short",
  "dated no_longer_suitable",
  "undated no_longer_suitable",
  "dated not_for_sale",
  "undated not_for_sale",
  "dated expired",
  "undated expired",
  "dated kept overnight",
  "undated kept overnight",
  "kept with fewer days left",
  "later one taken out",
  "contents allowed",
  "contents refused",
  "contents corrected",
  "recipe allowed",
  "recipe refused",
  "recipe corrected",
  "removal allowed",
  "removal refused",
  "removal corrected",
  "undone",
  "declined",
  "decline confirmed",
  "held by a decline",
]

// ## A run

const names: List<Text> = ["a", "b", "c", "d", "e", "f", "g", "h"]
const sizes: List<Int> = [40, 250, 400, 500, 500, 600, 900]

type Trial {
  rng: random.Rng,
  staff: TestClient,
  picker: TestClient,
  shoppers: List<TestClient>,
  ingredient_ids: List<Int>,
  model: Model = Model {},
  seen: Set<Text> = Set(),
}

// Returns the kinds of answer that came up, so that a test can tell that it wasn't an idle run.
fn run(seed: u64, steps: Int) -> Set<Text> {
  move_clock(19h)  // It's late evening in the store, so UTC's date is the wrong one.
  staff = add_user("cat", "catalog")
  var trial = Trial {
    rng: random.new(seed),
    picker: add_user("pat", "picker"),
    shoppers: [add_user("ann", "shopper"), add_user("bo", "shopper")],
    ingredient_ids: names.map(name => add_ingredient(staff, name).int_at("id")),
    staff,
  }

  for _ in 0..4 { trial.link() }
  for _ in 0..8 { trial.add_product() }
  for shopper in 0..2 {
    trial.restrict(shopper)
    trial.place_order(shopper)
  }

  for _ in 0..steps { trial.step() }
  for order in copy trial.model.orders { trial.compare(order) }
  trial.seen
}

fn Trial.step(edit self) {
  var at = @rng.below(@model.orders.size)
  match @rng.below(10) {
    0 => if @rng.chance(0.5) { @link() } else { @restrict(@rng.below(2)) }
    1 => @change_product()
    2 => @correct_period()
    3 => @pass_days(1)
    else => at = @pick_order()
  }

  @compare(@model.orders[at])
}

fn Trial.pass_days(edit self, days: Int) {
  move_clock(day * days)
  @model.today += days
}

fn Trial.compare(edit self, order: Order) {
  expect json.decode<model.Bill>(@shoppers[order.shopper].get("/orders/{order.id}").body)
    == order.bill()
  if order.bill().items.any(line => line.credit_cents > 0) { @seen.add("credit") }
  for item in order.items.filter(item => item.missing > 0) {
    reply = @picker.get("/items/{item.id}/offers")
    if order.is_finished {
      expect answer(reply) == "409 finished"
      continue
    }

    expected = @model.offers(order, item)
    expect json.decode<model.Offers>(reply.body) == expected
    for offer in expected.offers {
      @seen.add(if offer.needs_date_check { "date check" } else { "no date check" })
      if offer.quantity == 0 {
        @seen.add(if expected.short > 0 { "none fits" } else { "not short" })
      }

      if offer.safe_dates.size > 1 { @seen.add("several ranges") }
    }
  }
}

// ## The catalog and the restrictions

fn Trial.one_of(edit self, choices: [Int]) -> Int { choices[@rng.below(choices.size)] }

fn Trial.some_names(edit self, least: Int, most: Int) -> List<Text> {
  @rng.sample(names, @rng.between(least, most))
}

const as_correction: Str = "?correction=true"

fn Trial.draw_query(edit self) -> Text {
  if @rng.chance(0.5) { return as_correction }
  if @rng.chance(0.5) { "?correction=false" } else { "" }
}

// Expects a refusal if an edit erases something and isn't a correction, and returns whether so.
fn Trial.is_refused(edit self, kind: Str, erases: Bool, query: Str, reply: Reply) -> Bool {
  is_due = erases and query != as_correction
  expect (answer(reply) == "409 rewrites_history") == is_due
  @seen.add("{kind} {if is_due { "refused" } else if erases { "corrected" } else { "allowed" }}")
  is_due
}

fn Trial.link(edit self) {
  (at, parts, query) = (@rng.below(names.size), @some_names(0, 2), @draw_query())
  reply = scenes.set_contents(@staff, @ingredient_ids[at], parts.map(part => part[..]), query)
  erases = model.drops_a_name(@model.contains.get(names[at]), parts)
  if @is_refused("contents", erases, query, reply) { return }
  expect reply.status() == 200
  @model.contains[names[at]] = parts
}

fn Trial.restrict(edit self, shopper: Int) { @set_avoided(shopper, @some_names(0, 2)) }

fn Trial.set_avoided(edit self, shopper: Int, take avoided: List<Text>) {
  @model.avoids[shopper] = avoided
  expect avoid(@shoppers[shopper], @model.avoids[shopper]).status() == 204
}

fn product_body(product: Product) -> Text {
  json.object()
    .put("name", "Drawn")
    .put("category", product.category)
    .put("unit", product.unit)
    .put("size", product.size)
    .put("price_cents", product.price)
    .put("is_for_sale", product.is_for_sale)
    .put("longest_shelf_life_days", product.longest_shelf_life)
    .put("first_made_on", product.first_made.map(made => date(made)))
    .put("last_made_on", product.last_made.map(made => date(made)))
    .finish()
}

fn period_body(period: Period) -> Text {
  json.object()
    .put("made_from", date(period.from))
    .put("made_through", period.through.map(made => date(made)))
    .put("shelf_life_days", period.shelf_life)
    .put("ingredients", period.recipe)
    .finish()
}

fn Trial.draw_period(edit self, from: Int, through: Int?, longest: Int) -> Period {
  shelf_life = if @rng.chance(0.2) { @rng.between(0, longest) } else { longest - @rng.below(3) }
  recipe = if @rng.chance(0.1) { none } else { some(@some_names(1, 2)) }
  Period { id: 0, from, through, shelf_life, recipe }
}

// Its periods mostly follow on, with some overlaps and gaps.
fn Trial.add_product(edit self) {
  var from = @model.today - @rng.between(4, 16)
  var product = Product {
    id: 0,
    category: if @rng.chance(0.1) { "soap" } else { "granola" },
    unit: if @rng.chance(0.1) { "ml" } else { "g" },
    size: @one_of(sizes),
    price: @one_of([0, 399, 400, 400, 401]),
    is_for_sale: true,
    longest_shelf_life: @rng.between(6, 14),
    first_made: if @rng.chance(0.5) { from - @rng.below(2) } else { none },
    last_made: none,
    periods: [],
  }

  product.id = @staff.post("/products", product_body(product)).int_at("id")
  for left in reverse 0..@rng.between(1, 5) {
    last = from + @rng.between(1, 6)
    through = if left == 0 and @rng.chance(0.9) { none } else { some(last) }
    period = @draw_period(from, through, product.longest_shelf_life)
    id = @staff.post("/products/{product.id}/periods", period_body(period)).int_at("id")
    product.periods.push(Period { ..period, id })
    from = last + @one_of([0, 1, 1, 1, 1, 2])
  }

  @model.products.push(product)
}

// Without new products, a long run would soon have nothing left to offer.
fn Trial.restock(edit self) {
  still_made = @model.products.count(product => {
    product.is_for_sale and product.periods.any(period => period.through is none)
  })

  if still_made < 6 { @add_product() }
}

// The change is kept only if the product still agrees with its periods.
fn Trial.settle(edit self, at: Int, take changed: Product, reply: Reply) {
  expect reply.status() == if changed.agrees_with_periods() { 200 } else { 409 }
  if changed.agrees_with_periods() { @model.products[at] = changed }
}

fn Trial.change_product(edit self) {
  at = @rng.below(@model.products.size)
  var product = @model.products[at]
  match @rng.below(6) {
    0 => product.price = @rng.between(300, 500)
    1 => product.is_for_sale = @rng.chance(0.7)
    2 => product.longest_shelf_life = @rng.between(6, 16)
    3 => product.size = @one_of(sizes)
    4 => product.unit = if @rng.chance(0.1) { "ml" } else { "g" }
    else =>
      product.set_last_made(if @rng.chance(0.7) { @model.today - @rng.below(4) } else { none })
  }

  reply = @staff.patch("/products/{product.id}", product_body(product))
  @settle(at, product, reply)
}

fn Trial.correct_period(edit self) {
  at = @rng.below(@model.products.size)
  var product = @model.products[at]
  which = @rng.below(product.periods.size)
  before = product.periods[which]
  if product.periods.size > 1 and @rng.chance(0.3) { return @remove_period(at, which) }

  moved = before.through.map(last => max(before.from, last + @rng.between(-2, 3)))
  through = if @rng.chance(0.2) { none } else { moved }
  period = Period {
    ..@draw_period(before.from, through, product.longest_shelf_life),
    id: before.id,
  }

  query = @draw_query()
  reply = @staff.patch("/periods/{period.id}{query}", period_body(period))
  if @is_refused("recipe", model.drops_a_name(before.recipe, period.recipe), query, reply) {
    return
  }

  product.periods[which] = period
  @settle(at, product, reply)
}

fn Trial.remove_period(edit self, at: Int, which: Int) {
  product = @model.products[at]
  (period, query) = (product.periods[which], @draw_query())
  reply = @staff.delete("/periods/{period.id}{query}")
  if @is_refused("removal", product.still_needs(period, @model.today), query, reply) { return }
  expect reply.status() == 204

  // Only a correction changes what anyone is offered.
  offers = @model.all_offers()
  @model.products[at].periods.remove(which)
  expect query == as_correction or @model.all_offers() == offers
}

// ## Orders

fn Trial.place_order(edit self, shopper: Int) {
  products = @rng.sample(@model.products.filter(product => product.is_for_sale), 2)
  if products.is_empty() { return }
  wanted = products.map(product => (product.id, @rng.between(2, 8)))
  asked = if @rng.chance(0.5) { none } else { some(@rng.between(0, 9)) }
  reply = place_order(@shoppers[shopper], wanted, asked)
  items = List.filled_by(products.size, at => Item {
    id: reply.int_at("items.{at}.id"),
    product_id: products[at].id,
    quantity: wanted[at].1,
    size: products[at].size,
    unit: products[at].unit,
    price: products[at].price,
  })

  @model.orders.push(Order { id: reply.int_at("id"), shopper, min_days_left: asked else 0, items })
}

// Takes a step in one of the orders, usually an open one, and returns that order's place.
fn Trial.pick_order(edit self) -> Int {
  weights = @model.orders.map(order => if order.is_finished { 0.03 } else { 1.0 })
  at = @rng.weighted(weights) else panic("there's always an order")
  var order = @model.orders[at]
  which = @rng.below(order.items.size)
  is_well_along = order.items.sum(item => item.picks.size) >= 4
    or order.items.all(item => item.sizes().size >= max(item.missing, 1))
  match @rng.below(12) {
    0 if @rng.chance(0.3) => @finish(edit order)
    3 | 4 | 5 if is_well_along => @finish(edit order)
    1 => @take_out(edit order, which)
    6 if not order.items[which].picks.is_empty() => @decline(edit order, which)
    2 => @report(edit order, which)
    else => if order.items[which].missing == 0 and @rng.chance(0.9) {
      @report(edit order, which)
    } else {
      @substitute(edit order, which)
    }
  }

  @model.orders[at] = order
  at
}

fn Trial.report(edit self, edit order: Order, which: Int) {
  edit item = order.items[which]
  missing = item.quantity - @rng.below(if item.picks.is_empty() { 3 } else { item.quantity + 1 })
  reply = report_missing(@picker, item.id, missing)
  if order.is_finished {
    expect answer(reply) == "409" and reply.text_at("error") == "That order is finished."
  } else if not Item { ..copy item, missing }.fits() {
    expect answer(reply) == "409 too_much"
    @seen.add("too few missing")
  } else {
    expect reply.status() == 204
    item.missing = missing
  }
}

// The picker usually takes an offer, with a date at or just past an end of one of its ranges. Now
// and then they overlook the days left.
fn Trial.draw_pick(edit self, order: Order, item: Item) -> Pick {
  var product_id = @model.products[@rng.below(@model.products.size)].id
  var printed = @model.today + @rng.between(-1, 14)
  var chance_of_reading = 0.7
  var quantity = @one_of(if @rng.chance(0.1) { [3, 5, 8, 13] } else { [1, 1, 1, 2] })
  heeded = Order {
    ..copy order,
    min_days_left: @one_of([0, order.min_days_left, order.min_days_left]),
  }

  if @rng.chance(0.8) and @rng.choice(@model.offers(heeded, item).offers) is some(offer) {
    range = offer.safe_dates[@rng.below(offer.safe_dates.size)]
    end = if @rng.chance(0.5) { range.from } else { range.through }
    product_id = offer.product_id
    printed = end.day_number() - date(0).day_number() + @one_of([-1, 0, 0, 0, 1])
    if not offer.needs_date_check { chance_of_reading = 0.4 }
    if offer.quantity > 0 and @rng.chance(0.1) { quantity = offer.quantity }
  }

  Pick {
    id: 0,
    product_id,
    quantity,
    size: @model.product(product_id).size,
    price: @model.product(product_id).price,
    printed: if @rng.chance(chance_of_reading) { printed } else { none },
    day: @model.today,
  }
}

fn kind_of(pick: Pick) -> Text {
  if pick.printed is none { "undated" } else { "dated" }
}

fn Trial.substitute(edit self, edit order: Order, which: Int) {
  item = order.items[which]
  pick = @draw_pick(order, item)
  body = json.object()
    .put("product_id", pick.product_id)
    .put("quantity", pick.quantity)
    .put("printed_date", pick.printed.map(printed => date(printed)))
    .finish()
  reply = @picker.post("/items/{item.id}/substitutions", body)
  refusal: Text? = if order.is_finished {
    "finished"
  } else if item.missing == 0 {
    "not_missing"
  } else if not @model.can_replace(order, item, @model.product(pick.product_id)) {
    "not_a_replacement"
  } else if item.barred.has(pick.product_id) {
    "declined"
  } else {
    @model.refusal_to_record(order, pick)
  }

  if refusal is some(code) {
    expect answer(reply) == "409 {code}"
    @seen.add(code)
    if code == "too_soon" { @seen.add("{kind_of(pick)} too_soon") }
  } else if not item.fits(List.filled(pick.quantity, pick.size)) {
    expect answer(reply) == "409 too_much"
    @seen.add("too_much")
  } else {
    charge = item.charge(pick.size, pick.price)
    expect reply.status() == 201 and reply.int_at("charge_cents") == charge
    @seen.add(if pick.price > charge { "dearer" } else { "no dearer" })
    if item.sizes().size + pick.quantity > item.missing { @seen.add("more packages") }
    order.items[which].picks.push(Pick { ..pick, id: reply.int_at("id") })
  }
}

// The picker takes out any package that's in the bag, whether or not it was declined.
fn Trial.take_out(edit self, edit order: Order, which: Int) {
  edit item = order.items[which]
  pick = copy @rng.choice(item.picks + item.unwanted) else return
  reply = remove_substitution(@picker, pick.id)
  expect reply.status() == if order.is_finished { 409 } else { 204 }
  if order.is_finished { return }
  @seen.add(if item.picks.has(pick) { "undone" } else { "decline confirmed" })
  item.picks.retain(other => other != pick)
  item.unwanted.retain(other => other != pick)
}

fn Trial.decline(edit self, edit order: Order, which: Int) {
  edit item = order.items[which]
  at = @rng.below(item.picks.size)
  reply = remove_substitution(@shoppers[order.shopper], item.picks[at].id)
  expect reply.status() == if order.is_finished { 409 } else { 204 }
  if order.is_finished { return }
  item.barred.add(item.picks[at].product_id)
  item.unwanted.push(item.picks.remove(at))
}

// Aims a change at one substitute, since the other steps seldom hit one whose date wasn't read.
fn Trial.upset(edit self, order: Order, pick: Pick) {
  product = @model.product(pick.product_id)
  latest = product.periods.last() else panic("a product keeps one period")
  match @rng.below(4) {
    0 => @set_avoided(order.shopper, latest.recipe else [])
    1 => {
      set_for_sale(@staff, product.id, false)
      for edit other in @model.products {
        if other.id == product.id { other.is_for_sale = false }
      }
    }
    else => {
      last_day = pick.printed else (pick.day + latest.shelf_life)
      if @model.today <= last_day { @pass_days(last_day - @model.today + @rng.below(2)) }
    }
  }
}

fn Trial.heed_refusal(self, edit order: Order, pick: Pick, code: Str) {
  reply = @picker.post("/orders/{order.id}/finish", "")
  expect answer(reply) == "409 {code}"
  expect reply.text_at("error") == "Take out substitution {pick.id} first."
  expect remove_substitution(@picker, pick.id).status() == 204
  for edit item in order.items {
    item.picks.retain(other => other != pick)
    item.unwanted.retain(other => other != pick)
  }
}

// The picker takes out each substitute that's refused, until the order finishes.
fn Trial.finish(edit self, edit order: Order) {
  if not order.is_finished {
    if @rng.chance(0.5) { @restrict(order.shopper) }
    picks = order.items.flat_map(item => item.picks).sorted_by(pick => pick.id)
    wants_undated = @rng.chance(0.6)
    target =
      picks.first_where(pick => (pick.printed is none) == wants_undated) else @rng.choice(picks)
    if target is some(pick) and @rng.chance(0.8) { @upset(order, pick) }

    for pick in order.items.flat_map(item => item.unwanted).sorted_by(pick => pick.id) {
      @heed_refusal(edit order, pick, "declined")
      @seen.add("held by a decline")
    }

    var has_kept_one = false
    for pick in picks {
      kind = kind_of(pick)
      code = @model.refusal_to_finish(order.shopper, pick) else {
        if pick.day < @model.today { @seen.add("{kind} kept overnight") }
        if pick.printed is some(printed) and printed - @model.today < order.min_days_left {
          @seen.add("kept with fewer days left")
        }

        has_kept_one = true
        continue
      }

      @heed_refusal(edit order, pick, code)
      @seen.add("{kind} {code}")
      if has_kept_one { @seen.add("later one taken out") }
    }

    order.is_finished = true
    @restock()
    @place_order(order.shopper)
  }

  expect json.decode<model.Bill>(@picker.post("/orders/{order.id}/finish", "").body) == order.bill()
}
