// The one list of ingredients that recipes and restrictions both take their names from, and what
// each contains, as whey contains milk. A name is never changed or removed.
import error
import json { Json }
import sql { Row }
import unicode
import server/db { Page, Tx }
import server/http { Created, SignedIn }
import server/owned
import server/row_ids { Id }
import server/verbs { Verbs }
import ./access { Cataloger, Ingredients }
import ./corrections { Intent }
import ./finish_locks
import ./spelling

pub fn add_routes(edit router: http.Router<Text>) {
  router.read("GET /ingredients", list_ingredients)
  router.change("POST /ingredients", add_ingredient)
  router.change("PUT /ingredients/:id", change_contents)
}

pub type Name = Text where 1 <= it.char_count() <= 100
pub type Names = List<Name> where it.size <= 500

// Returns the names as they're stored, sorted and with no repeats. Fails with 400 if
// one isn't on the list, and names it by its place in the request's `field`.
pub fn look_up(edit tx: Tx, field: Str, typed: Names) -> Names {
  names = typed.map(name => unicode.name_key(name))
  known = tx.all<Name>("select name from {access.ingredients()} where name = any({names})")
  if names.find_where(name => not (Name.of(name) is some(valid) and known.has(valid))) is some(at) {
    refusal =
      error.bad_request("That isn't on the list of ingredients.", code: "unknown_ingredient")
    fail error.with_field(refusal, "{field}[{at}]")
  }

  known.sorted()
}

pub fn drops_a_name(before: [Text], after: [Text]) -> Bool {
  before.any(name => not after.has(name))
}

data Ingredient is Json, Row { id: Id<Ingredients>, name: Text, contains: List<Text> }

fn with_parts() -> sql.Rows<Ingredient> {
  """
    select id, name,
      array(select part from {access.parts()} where whole = ingredient.name order by part) as contains
    from {access.ingredients()}
    """
}

fn find(edit tx: Tx, id: Int) -> Ingredient { error.found(tx.find<Ingredient>(with_parts(), id)) }

data Search is http.Query { search: Text? = none }

fn list_ingredients(
  _: SignedIn<Text>,
  query: Search,
  paging: owned.Wanted<100>,
) -> Page<Ingredient> {
  var rows = with_parts()
  if query.search is some(word) {
    rows = rows.where("name like '%' || {db.escape_like(unicode.name_key(word))} || '%'")
  }

  db.page<Ingredient>(rows, "name", paging.page())
}

// `contains` has no default, so that nobody adds an ingredient without thinking about it.
data NewIngredient is Json { name: Name, contains: Names }

fn add_ingredient(staff: Cataloger, edit tx: Tx, new: NewIngredient) -> Created<Ingredient> {
  key = spelling.checked_key("name", new.name, name => is_listed(edit tx, name))
  name = error.check_field("name", Name.of(key), "is blank or too long")
  id = tx.execute_one<Int>("""
    insert into {access.editable_ingredients(staff)} (name) values ({name})
    on conflict (name) do nothing returning id
    """)
    else fail error.conflict("That ingredient is already on the list.", code: "name_taken")

  Created(change_contents(staff, edit tx, id, Intent {}, Contents { contains: new.contains }))
}

fn is_listed(edit tx: Tx, name: Str) -> Bool {
  tx.one<Text>("select name from {access.ingredients()} where name = {name}") is not none
}

data Contents is Json { contains: Names }
data Part is Row { whole: Text, part: Text }

fn change_contents(
  staff: Cataloger,
  edit tx: Tx,
  id: Int,
  intent: Intent,
  new: Contents,
) -> Ingredient {
  // Only a correction erases a name.
  claim if succeeds and not intent.is_correction() {
    any find(_, asked) returned before {
      asked == id and every name in before.contains { result.contains.has(name) }
    }
  }

  ingredient = find(edit tx, id)
  contains = look_up(edit tx, "contains", new.contains)
  if drops_a_name(ingredient.contains, contains) { intent.require_correction() }

  added = contains.filter(name => not ingredient.contains.has(name))
  finish_locks.touch_ingredients(staff, edit tx, added)
  parts = access.editable_parts(staff)
  tx.execute("delete from {parts} where whole = {ingredient.name}")
  _ = tx.insert_all(parts, contains.map(part => Part { whole: ingredient.name, part }))
  Ingredient { ..ingredient, contains }
}
