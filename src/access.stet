// Who is calling, and which rows they may reach. A statement takes each table from one of these
// functions, so a handler can't forget the rule.

import error
import json { Json }
import keys
import sql { Row }
import server/auth
import server/http { SignedIn, Staff }
import server/row_ids
import server/tables
import server/verbs { NoDatabase }

// ## Callers

// The library knows a role by its number, and its Staff is the last of these.
pub type Role = shopper | picker | catalog | admin
pub Role is Json
pub Role is Row

// The first migration adds this account.
const admin_id: Str = "1"

data TokenOwner is Row { id: Int, role: Role }

// The admin's token is a setting. Every other is stored, as its hash.
pub fn sign_in(request: http.SignInRequest, admin_token: keys.Key) -> auth.SignIn<Text> {
  proof = auth.verify_key("ADMIN_TOKEN", request.bearer(), admin_token) catch e {
    return auth.key_unavailable(e)
  }

  if proof is not none {
    return auth.by_proof_lookup(proof, _ => :found(copy admin_id, Int(Role.admin)))
  }

  auth.by_hash(request.bearer(), hash => {
    owner = Accounts.whole().find_by_token<TokenOwner>("token_hash", hash) else return :unknown
    :found("{owner.id}", Int(owner.role))
  })
}

// Each role has its own job, and none includes another's.
fn require_role(user: SignedIn<Text>, role: Role) {
  if user.role != Int(role) { fail error.forbidden() }
}

pub check Cataloger {}

pub Cataloger is verbs.Caller<Text> {
  checks = ["catalog"]

  fn admit(take by: SignedIn<Text>, _given: (), edit _tx: NoDatabase) -> Cataloger {
    require_role(by, :catalog)
    Cataloger {}
  }
}

pub check Shopper { pub id: Int }

pub Shopper is verbs.Caller<Text> {
  checks = ["shopper"]

  fn admit(take by: SignedIn<Text>, _given: (), edit _tx: NoDatabase) -> Shopper {
    require_role(by, :shopper)
    Shopper { id: account_id(by) }
  }
}

pub check Picker {}

pub Picker is verbs.Caller<Text> {
  checks = ["picker"]

  fn admit(take by: SignedIn<Text>, _given: (), edit _tx: NoDatabase) -> Picker {
    require_role(by, :picker)
    Picker {}
  }
}

// A shopper, who has their own orders, or a picker, who has everyone's and no `shopper_id`.
pub check OrderParty { shopper_id: Int? }

pub OrderParty is verbs.Caller<Text> {
  checks = ["shopper or picker"]

  fn admit(take by: SignedIn<Text>, _given: (), edit _tx: NoDatabase) -> OrderParty {
    if by.role == Int(Role.picker) { return OrderParty { shopper_id: none } }
    require_role(by, :shopper)
    OrderParty { shopper_id: account_id(by) }
  }
}

pub fn Shopper.party(self) -> OrderParty { OrderParty { shopper_id: @id } }

pub fn Picker.party(self) -> OrderParty { OrderParty { shopper_id: none } }

pub type Party = shopper(Shopper) | picker(Picker)

pub fn OrderParty.who(self) -> Party {
  if @shopper_id is some(id) { :shopper(Shopper { id }) } else { :picker(Picker {}) }
}

fn account_id(user: SignedIn<Text>) -> Int {
  user.id.to_int() else panic("sign_in makes each id from a number")
}

// ## Accounts

pub type Accounts {}

Accounts is tables.OfMember {
  name = "account"
  member_column = "id"
}

pub fn accounts_for_admin(admin: Staff<Text>) -> sql.Writable<Accounts, sql.Everyone> {
  Accounts.whole().for_staff(admin)
}

// ## The catalog
// Anyone who's signed in may read it.

pub type Ingredients {}

Ingredients is tables.Shared {
  name = "ingredient"
  fixed = ["name"]
}

pub Ingredients is row_ids.Table {
  Key = Int
  fn column() -> row_ids.Column { Ingredients.whole().ids_in("id") }
}

pub fn ingredients() -> sql.Rows<Ingredients> { Ingredients.rows().read_only() }

pub fn editable_ingredients(_: Cataloger) -> sql.Writable<Ingredients, sql.Everyone> {
  Ingredients.rows()
}

pub type Parts {}
Parts is tables.Shared { name = "ingredient_part" }

pub fn parts() -> sql.Rows<Parts> { Parts.rows().read_only() }

pub fn editable_parts(_: Cataloger) -> sql.Writable<Parts, sql.Everyone> { Parts.rows() }

pub type Products {}
Products is tables.Shared { name = "product" }

pub Products is row_ids.Table {
  Key = Int
  fn column() -> row_ids.Column { Products.whole().ids_in("id") }
}

pub fn products() -> sql.Rows<Products> { Products.rows().read_only() }

pub fn editable_products(_: Cataloger) -> sql.Writable<Products, sql.Everyone> { Products.rows() }

pub type Periods {}

Periods is tables.Shared {
  name = "production_period"
  fixed = ["product_id"]
}

pub Periods is row_ids.Table {
  Key = Int
  fn column() -> row_ids.Column { Periods.whole().ids_in("id") }
}

pub fn periods() -> sql.Rows<Periods> { Periods.rows().read_only() }

pub fn editable_periods(_: Cataloger) -> sql.Writable<Periods, sql.Everyone> { Periods.rows() }

// ## Restrictions

pub type Restrictions {}

Restrictions is tables.Shared {
  name = "restriction"
  fixed = ["shopper_id"]
}

pub fn own_restrictions(shopper: Shopper) -> sql.Writable<Restrictions, sql.Everyone> {
  Restrictions.rows().restrict_to("shopper_id = {shopper.id}")
}

// For screening. No reply shows them to the picker.
pub fn restrictions_of(_: Picker, shopper_id: Int) -> sql.Rows<Restrictions> {
  Restrictions.rows().read_only().where("shopper_id = {shopper_id}")
}

// ## Orders

pub type Orders {}

Orders is tables.Shared {
  name = "grocery_order"
  fixed = ["shopper_id", "min_days_left"]
}

pub fn orders(party: OrderParty) -> sql.Rows<Orders> {
  all = Orders.rows().read_only()
  if party.shopper_id is some(id) { all.where("shopper_id = {id}") } else { all }
}

pub fn own_orders(shopper: Shopper) -> sql.Writable<Orders, sql.Everyone> {
  Orders.rows().restrict_to("shopper_id = {shopper.id}")
}

pub fn orders_to_pick(_: Picker) -> sql.Writable<Orders, sql.Everyone> { Orders.rows() }

pub type Items {}

Items is tables.Shared {
  name = "order_item"
  fixed = ["order_id", "product_id", "quantity", "price_cents", "size", "unit"]
}

pub fn items(party: OrderParty) -> sql.Rows<Items> {
  Items.rows().read_only().where("order_id in (select id from {orders(party)})")
}

pub fn own_items(shopper: Shopper) -> sql.Writable<Items, sql.Everyone> {
  Items.rows().restrict_to("order_id in (select id from {own_orders(shopper)})")
}

pub fn items_to_pick(_: Picker) -> sql.Writable<Items, sql.Everyone> { Items.rows() }

pub type Substitutions {}
Substitutions is tables.Shared { name = "substitution" }

pub Substitutions is row_ids.Table {
  Key = Int
  fn column() -> row_ids.Column { Substitutions.whole().ids_in("id") }
}

fn reachable_substitutions(party: OrderParty) -> sql.Writable<Substitutions, sql.Everyone> {
  Substitutions.rows().where("item_id in (select id from {items(party)})")
}

pub fn substitutions(party: OrderParty) -> sql.Rows<Substitutions> {
  reachable_substitutions(party).read_only()
}

pub fn remove_substitution(party: OrderParty, id: Int) -> sql.Statement {
  "delete from {reachable_substitutions(party)} where id = {id}"
}

pub fn substitutions_for_picker(_: Picker) -> sql.Writable<Substitutions, sql.Everyone> {
  Substitutions.rows()
}

pub type Declines {}
Declines is tables.Shared { name = "decline" }

pub Declines is row_ids.Table {
  Key = Int
  fn column() -> row_ids.Column { Declines.whole().ids_in("id") }
}

pub fn declines(party: OrderParty) -> sql.Rows<Declines> {
  Declines.rows().read_only().where("item_id in (select id from {items(party)})")
}

pub fn own_declines(shopper: Shopper) -> sql.Writable<Declines, sql.Everyone> {
  Declines.rows()
    .restrict_to("not is_taken_out and item_id in (select id from {items(shopper.party())})")
}

pub fn confirm_decline(_: Picker, id: Int) -> sql.Statement {
  "update {Declines.rows()} set is_taken_out = true where id = {id} and not is_taken_out"
}

// ## Statements for finish_locks.stet
// Each takes rows that its caller mustn't change, so only the statement is given out.

pub fn lock_substitute_products(picker: Picker, order_id: Int) -> sql.Statement<Int> {
  in_bag = Products.rows().where("""
    id in (
      select substitution.product_id
      from {substitutions(picker.party())}
        join {items(picker.party())} on order_item.id = substitution.item_id
      where order_item.order_id = {order_id})
    """)
  "select id from {in_bag} order by id for share"
}

pub fn lock_ingredients(_: Picker, names: [Text]) -> sql.Statement<Int> {
  "select id from {Ingredients.rows()} where name = any({names}) order by id for share"
}

pub fn touch_open_orders(shopper: Shopper) -> sql.Statement {
  "update {Orders.rows()} set status = status where shopper_id = {shopper.id} and status = 'open'"
}
