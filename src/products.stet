// The products, as catalog staff describe them.
import error
import format { Flat }
import json { Json }
import sql { Row }
import time { Date }
import unicode
import server/db { Page, Tx }
import server/http { Created, SignedIn }
import server/owned
import server/row
import server/row_ids { Id }
import server/verbs { Verbs }
import ./access { Cataloger, Products }
import ./billing { Amount, Cents }
import ./shelf { ShelfLife }
import ./spelling

pub fn add_routes(edit router: http.Router<Text>) {
  router.read("GET /products", list_products)
  router.query("GET /products/:id", show_product)
  router.change("POST /products", add_product)
  router.change("PATCH /products/:id", change_product)
}

pub type Unit = g | ml | count
pub Unit is Json
pub Unit is Row

pub type Label = Text where 1 <= it.char_count() <= 200

// A product can stand in for another of the same `category` and `unit`. The last three fields say
// what could be on the shelf from days that no production period covers.
pub data Details {
  name: Label,
  category: Label,
  size: Amount,
  unit: Unit,
  price_cents: Cents,
  is_for_sale: Bool = true,
  longest_shelf_life_days: ShelfLife,
  first_made_on: Date? = none,
  last_made_on: Date? = none,
}

pub Details is Json { writes_null = true }
pub Details is Row

pub data Product { id: Id<Products>, details: Flat<Details> }
pub Product is Json
pub Product is Row

pub fn find(edit tx: Tx, id: Int) -> Product {
  error.found(tx.find<Product>(access.products(), id))
}

data Filter is http.Query { category: Text? = none }

fn list_products(_: SignedIn<Text>, filter: Filter, paging: owned.Wanted<100>) -> Page<Product> {
  var rows = access.products()
  if filter.category is some(category) {
    rows = rows.where("category = {unicode.name_key(category)}")
  }

  db.page<Product>(rows, "id", paging.page())
}

fn show_product(_: SignedIn<Text>, edit tx: Tx, id: Int) -> Product { find(edit tx, id) }

// Fails with 400 if its last day is before its first.
fn Details.check_days(self) {
  if @first_made_on is some(first) and @last_made_on is some(last) and last < first {
    fail error.with_field(error.bad_request("That's before first_made_on."), "last_made_on")
  }
}

// Returns a category as it's stored, or fails with 400.
fn checked_category(edit tx: Tx, typed: Str) -> Label {
  key = spelling.checked_key("category", typed, category => is_in_use(edit tx, category))
  error.check_field("category", Label.of(key), "is blank or too long")
}

fn is_in_use(edit tx: Tx, category: Str) -> Bool {
  rows = access.products().where("category = {category}")
  tx.one<Text>("select category from {rows} limit 1") is not none
}

fn add_product(staff: Cataloger, edit tx: Tx, given: Details) -> Created<Product> {
  given.check_days()
  new = Details { ..given, category: checked_category(edit tx, given.category) }
  Created(row.required(tx.execute_one<Product>("""
    insert into {access.editable_products(staff)} (
      name, category, size, unit, price_cents, is_for_sale,
      longest_shelf_life_days, first_made_on, last_made_on)
    values (
      {new.name}, {new.category}, {new.size}, {new.unit}, {new.price_cents}, {new.is_for_sale},
      {new.longest_shelf_life_days}, {new.first_made_on}, {new.last_made_on})
    returning *
    """)))
}

fn change_product(staff: Cataloger, edit tx: Tx, id: Int, patch: http.Patch<Details>) -> Product {
  before = find(edit tx, id)
  var details = patch.applied_to(before.details.value)
  details.check_days()

  // Checking a category can take a query, which a recall or a new price has no need to pay for.
  if details.category != before.details.value.category {
    details.category = checked_category(edit tx, details.category)
  }

  after = Product { id: before.id, details: Flat(details) }
  tx.save(access.editable_products(staff), before, after)
  if after.details.value.last_made_on is some(last) { end_open_periods(staff, edit tx, id, last) }
  after
}

// They stay ended if production starts again, since its recipe may be another by then. A period
// that begins after `last` is left for the database's rules to refuse.
fn end_open_periods(staff: Cataloger, edit tx: Tx, product_id: Int, last: Date) {
  tx.execute("""
    update {access.editable_periods(staff)} set made_through = {last}
    where product_id = {product_id} and made_through is null and made_from <= {last}
    """)
}
