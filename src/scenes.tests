// Helpers for the tests that run the real server beside an empty database, on a simulated network
// and clock. Each scene begins on 2027-03-01, just after 09:00 UTC.
import json { Json }
import keys { FakeKeys }
import tasks
import server/scenarios { Reply, TestClient, as_user }
import ./model { date }

const admin_token: Str = "the admin's token for tests"

// The test database accepts any client, so its password is empty.
pub fn server_keys() -> FakeKeys {
  FakeKeys.with_keys([("DATABASE_URL", "".bytes), ("ADMIN_TOKEN", admin_token.bytes)])
}

// A reply's status, and its code if it's a refusal that has one, as in "201" or "409 too_much".
pub fn answer(reply: Reply) -> Text {
  if reply.status() >= 400 and json.parse(reply.body).at("code").opt_text() is some(code) {
    return "{reply.status()} {code}"
  }

  "{reply.status()}"
}

// Has two callers act at once, and returns their replies. The test is run again with each of them
// starting first, and with their tasks in many orders.
pub fn race(one: fn() -> Reply, other: fn() -> Reply) -> (Reply, Reply) {
  one_at = each(0, 1)
  replies =
    simulate(only: [], () => tasks.map_index(2, at => if at == one_at { one() } else { other() }))
  (replies[one_at], replies[1 - one_at])
}

pub fn with_token(name: Str, token: Str) -> TestClient {
  as_user(name).with_header("authorization", "Bearer {token}")
}

pub fn admin() -> TestClient { with_token("admin", admin_token) }

pub fn add_user(name: Str, role: Str) -> TestClient {
  id = admin()
    .post("/accounts", json.object().put("name", name).put("role", role).finish())
    .int_at("id")
  with_token(name, admin().post("/accounts/{id}/token", "").text_at("token"))
}

pub fn add_ingredient(staff: TestClient, name: Str, contains: [Str] = []) -> Reply {
  staff.post("/ingredients", json.object().put("name", name).put("contains", contains).finish())
}

// `query` is added to the path.
pub fn set_contents(staff: TestClient, id: Int, contains: [Str], query: Str = "") -> Reply {
  staff.put("/ingredients/{id}{query}", json.object().put("contains", contains).finish())
}

// Adds a kind of granola, which keeps for 30 days at most, and returns its id.
pub fn add_product(staff: TestClient, name: Str, grams: Int = 500, cents: Int = 400) -> Int {
  body = json.object()
    .put("name", name)
    .put("category", "Granola")
    .put("size", grams)
    .put("unit", "g")
    .put("price_cents", cents)
    .put("longest_shelf_life_days", 30)
    .finish()
  staff.post("/products", body).int_at("id")
}

data NewPeriod is Json {
  made_from: Text,
  made_through: Text?,
  shelf_life_days: Int,
  ingredients: List<Text>?,
}

// `recipe` has commas between its ingredients, or is "?" if they're unknown.
pub fn add_period(
  staff: TestClient,
  product: Int,
  from: Str,
  through: Str?,
  recipe: Str,
  shelf_life_days: Int = 30,
) -> Reply {
  names: List<Text> = recipe.split(',').map(name => copy name)
  ingredients = if recipe == "?" { none } else { some(names) }
  period = NewPeriod { made_from: from, made_through: through, shelf_life_days, ingredients }
  staff.post("/products/{product}/periods", json.encode(period))
}

// Returns catalog staff, who have listed a few ingredients.
pub fn add_cataloger() -> TestClient {
  staff = add_user("cat", "catalog")
  for name in ["oats", "milk", "peanuts"] { _ = add_ingredient(staff, name) }
  _ = add_ingredient(staff, "whey", ["milk"])
  _ = add_ingredient(staff, "protein blend", ["whey", "oats"])
  staff
}

pub fn avoid(shopper: TestClient, names: [Str]) -> Reply {
  shopper.put("/restrictions", json.object().put("avoids", names).finish())
}

data NewItem is Json { product_id: Int, quantity: Int }
data NewOrder is Json { items: List<NewItem>, min_days_left: Int? }

// Each item is a product's id and a quantity. A `min_days_left` of none is left out.
pub fn place_order(shopper: TestClient, items: [(Int, Int)], min_days_left: Int? = none) -> Reply {
  listed = items.map(((product_id, quantity)) => NewItem { product_id, quantity })
  shopper.post("/orders", json.encode(NewOrder { items: listed, min_days_left }))
}

pub fn report_missing(picker: TestClient, item: Int, quantity: Int) -> Reply {
  picker.put("/items/{item}/missing", json.object().put("quantity", quantity).finish())
}

// Adds a product that has had one recipe for over a year.
pub fn add_steady_product(
  staff: TestClient,
  name: Str,
  recipe: Str,
  grams: Int = 500,
  cents: Int = 400,
) -> Int {
  id = add_product(staff, name, grams, cents)
  expect add_period(staff, id, "2026-01-01", none, recipe).status() == 201
  id
}

// Adds a product of oats that has always kept for just a few days.
pub fn add_fresh_product(staff: TestClient, name: Str, shelf_life_days: Int = 5) -> Int {
  id = add_product(staff, name)
  expect add_period(staff, id, "2026-01-01", none, "oats", shelf_life_days).status() == 201
  id
}

pub fn correct_first_period(staff: TestClient, product: Int, change: Str) {
  id = staff.get("/products/{product}/periods").int_at("items.0.id")
  expect staff.patch("/periods/{id}?correction=true", change).status() == 200
}

pub fn set_for_sale(staff: TestClient, product: Int, is_for_sale: Bool) {
  body = json.object().put("is_for_sale", is_for_sale).finish()
  expect staff.patch("/products/{product}", body).status() == 200
}

// Adds a product that dropped whey on February 11. Old packages are dated through March 12.
pub fn add_changed_product(staff: TestClient, name: Str, cents: Int = 400) -> Int {
  id = add_product(staff, name, cents: cents)
  expect add_period(staff, id, "2026-01-01", "2027-02-10", "oats,whey").status() == 201
  expect add_period(staff, id, "2027-02-11", none, "oats").status() == 201
  id
}

pub data People { staff: TestClient, shopper: TestClient, picker: TestClient }

// The catalog has only `add_cataloger`'s ingredients so far.
pub fn add_people(avoids: [Str] = []) -> People {
  (staff, shopper, picker) =
    (add_cataloger(), add_user("ann", "shopper"), add_user("pat", "picker"))
  if not avoids.is_empty() { expect avoid(shopper, avoids).status() == 204 }
  People { staff, shopper, picker }
}

// Those people, and an item of the `original` product that's being picked for an order.
pub data Store {
  staff: TestClient,
  shopper: TestClient,
  picker: TestClient,
  original: Int,
  order: Int,
  item: Int,
}

// The shopper orders just this product, and the picker reports some of it missing.
pub fn People.with_order(
  self,
  original: Int,
  ordered: Int,
  missing: Int,
  min_days_left: Int? = none,
) -> Store {
  People { staff, shopper, picker } = self
  order = place_order(shopper, [(original, ordered)], min_days_left)
  item = order.int_at("items.0.id")
  expect report_missing(picker, item, missing).status() == 204
  Store { staff, shopper, picker, original, order: order.int_at("id"), item }
}

// Another order, for the same product.
pub fn Store.with_next_order(
  self,
  ordered: Int,
  missing: Int,
  min_days_left: Int? = none,
) -> Store {
  people = People { staff: @staff, shopper: @shopper, picker: @picker }
  people.with_order(@original, ordered, missing, min_days_left)
}

// A shopper who avoids milk has ordered packages of 500 g at $4, and some are missing.
pub fn store_with_missing_item(
  ordered: Int = 3,
  missing: Int = 2,
  min_days_left: Int? = none,
) -> Store {
  people = add_people(avoids: ["milk"])
  original = add_steady_product(people.staff, "Original", "oats")
  people.with_order(original, ordered, missing, min_days_left)
}

pub fn store_with_missing_pack() -> Store { store_with_missing_item(ordered: 1, missing: 1) }

pub fn Store.offers(self) -> Reply { @picker.get("/items/{@item}/offers") }

pub fn Store.offered_names(self) -> List<Text> {
  reply = @offers()
  List.filled_by(reply.int_at("offers.size"), at => reply.text_at("offers.{at}.name"))
}

// One field of each offer.
pub fn Store.offered(self, field: Str) -> List<Int> {
  reply = @offers()
  List.filled_by(reply.int_at("offers.size"), at => reply.int_at("offers.{at}.{field}"))
}

data Choice is Json { product_id: Int, quantity: Int, printed_date: Text? }

pub fn Store.substitute(self, product_id: Int, quantity: Int = 1, printed: Str? = none) -> Reply {
  choice = Choice { product_id, quantity, printed_date: printed }
  @picker.post("/items/{@item}/substitutions", json.encode(choice))
}

// From a shopper this declines it. From a picker it undoes it, or confirms that it's out.
pub fn remove_substitution(caller: TestClient, id: Int) -> Reply {
  caller.delete("/substitutions/{id}")
}

pub fn Store.decline(self, id: Int) -> Reply { remove_substitution(@shopper, id) }

pub fn Store.take_out(self, id: Int) -> Reply { remove_substitution(@picker, id) }

// The ids that the order's first item lists, as the picker sees it.
pub fn Store.to_take_out(self) -> List<Int> {
  shown = @picker.get("/orders/{@order}")
  List.filled_by(
    shown.int_at("items.0.to_take_out.size"),
    at => shown.int_at("items.0.to_take_out.{at}.id"),
  )
}

pub fn Store.shown_order(self) -> Reply { @shopper.get("/orders/{@order}") }

// The credit and the total of the order's first item.
pub fn Store.credit_and_total(self) -> (Int, Int) {
  shown = @shown_order()
  (shown.int_at("items.0.credit_cents"), shown.int_at("items.0.total_cents"))
}

pub fn Store.finish(self) -> Reply { @picker.post("/orders/{@order}/finish", "") }

// Expects that finishing is refused for this substitution, and changes nothing. Returns its
// `answer`.
pub fn Store.refusal_to_finish(self, substitution: Int) -> Text {
  before = @shown_order()
  reply = @finish()
  expect reply.text_at("error") == "Take out substitution {substitution} first."
  expect before.text_at("status") == "open" and @shown_order().body == before.body
  answer(reply)
}

// ## Flour

pub table Flour | grams: Int | cents: Int {
  a             | 1_000      | 900
  b             | 500        | 380
  c             | 990        | 850
  d             | 400        | 350
  e             | 40         | 790
  f             | 2_000      | 1_500
}

// They're the first products that `store_without_flour` adds.
pub fn Flour.id(self) -> Int { Int(self) + 1 }

// A shopper has ordered bags of 1,000 g at $8, and all are missing.
pub fn store_without_flour(bags: Int = 1) -> Store {
  people = add_people()
  for flour in Flour.all {
    name = flour.name.upper_ascii()
    expect add_steady_product(people.staff, name, "oats", flour.grams, flour.cents) == flour.id()
  }

  people.with_order(add_steady_product(people.staff, "Flour", "oats", 1_000, 800), bags, bags)
}

// ## Granola

// All are 500 g at $4. B keeps for 3 days, and the rest for 30. C dropped whey ten days ago, and D
// gained it twenty days ago.
pub type Granola = a | b | c | d

// They're the first products that `add_granolas` adds.
pub fn Granola.id(self) -> Int { Int(self) + 1 }

pub fn add_granolas(staff: TestClient) {
  expect add_steady_product(staff, "A", "oats") == Granola.a.id()
  expect add_fresh_product(staff, "B", shelf_life_days: 3) == Granola.b.id()
  for (name, before, changed_on, after) in [
    ("C", "oats,whey", -10, "oats"),
    ("D", "oats", -20, "oats,whey"),
  ] {
    id = add_product(staff, name)
    expect add_period(staff, id, "2020-01-01", "{date(changed_on - 1)}", before).status() == 201
    expect add_period(staff, id, "{date(changed_on)}", none, after).status() == 201
  }
}

// A shopper who avoids milk has ordered one pack of another granola, and it's missing.
pub fn store_without_granola(min_days_left: Int?) -> Store {
  people = add_people(avoids: ["milk"])
  add_granolas(people.staff)
  people.with_order(add_steady_product(people.staff, "Granola", "oats"), 1, 1, min_days_left)
}

// Each offer as in "C 20-30 check", with its safe dates counted from the scene's first day.
pub fn Store.offered_days(self) -> List<Text> {
  names = @offered_names()
  offers = json.decode<model.Offers>(@offers().body).offers
  first_day = date(0).day_number()
  List.filled_by(offers.size, at => {
    ranges = offers[at].safe_dates.map(range => {
      "{range.from.day_number() - first_day}-{range.through.day_number() - first_day}"
    })

    "{names[at]} {ranges.join(" ")}{if offers[at].needs_date_check { " check" } else { "" }}"
  })
}

// Records one package, whose date is counted from the scene's first day.
pub fn Store.pick(self, granola: Granola, dated: Int? = none) -> Reply {
  printed = dated.map(days => "{date(days)}")
  @substitute(granola.id(), printed: printed)
}
