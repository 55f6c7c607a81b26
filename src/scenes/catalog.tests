// Ingredients, products, and how their names may be spelled.
import json
import keys { KeyChecks }
import sql
import unicode
import server/scenarios { TestClient }
import ../main { with_server, with_stored_rows }
import ../scenes { add_ingredient, add_period, add_product, add_user, answer, avoid }

with scenarios
with Keys, KeyChecks = scenes.server_keys()

// ## Ingredients

test "an ingredient has one name, however it's typed" {
  with_server(() => {
    staff = add_user("cat", "catalog")
    expect add_ingredient(staff, " Crème Fraîche ").text_at("name") == "crème fraîche"
    expect answer(add_ingredient(staff, "CRÈME FRAÎCHE")) == "409 name_taken"
    expect add_ingredient(staff, "  ").status() == 400
    _ = add_ingredient(staff, "oats")

    ann = add_user("ann", "shopper")
    expect ann.get("/ingredients").int_at("items.size") == 2
    expect ann.get("/ingredients?search=OAT").text_at("items.0.name") == "oats"
    expect add_ingredient(ann, "salt").status() == 403
  })
}

test "an ingredient can't be listed again with a no-break space" {
  with_server(() => {
    staff = add_user("cat", "catalog")
    expect add_ingredient(staff, "tree nuts").status() == 201
    expect add_ingredient(staff, "tree\u{a0}nuts").status() == 400
  })
}

test "an ingredient contains only what's on the list, and that can be corrected" {
  with_server(() => {
    staff = add_user("cat", "catalog")
    _ = add_ingredient(staff, "milk")
    refused = add_ingredient(staff, "whey", ["milk", "mlik"])
    expect refused.status() == 400 and refused.text_at("field") == "contains[1]"

    id = add_ingredient(staff, "whey").int_at("id")
    expect staff.put("/ingredients/{id}", `{"contains":["Milk","milk"]}`).status() == 200
    expect staff.get("/ingredients").json_at("items.1.contains") == `["milk"]`
    expect staff.put("/ingredients/99", `{"contains":[]}`).status() == 404
  })
}

test "a search takes % and _ as they're written, and ignores case and outer spaces" {
  with_server(() => {
    staff = add_user("cat", "catalog")
    for name in ["oats", "milk", "2% milk + iron"] { _ = add_ingredient(staff, name) }
    for word in ["%", " 2% MILK"] {
      found = staff.get("/ingredients?search={word.percent_encode()}")
      expect found.int_at("items.size") == 1 and found.text_at("items.0.name") == "2% milk + iron"
    }

    expect staff.get("/ingredients?search=_").int_at("items.size") == 0
  })
}

// ## Products

test "catalog staff add and change products, and anyone who's signed in reads them" {
  with_server(() => {
    (staff, ann) = (add_user("cat", "catalog"), add_user("ann", "shopper"))
    (crunch, flakes) = (add_product(staff, "Crunch"), add_product(staff, "Flakes"))
    expect staff.patch("/products/{flakes}", `{"category":" CEREAL"}`).status() == 200
    expect staff.patch("/products/{crunch}", `{"price_cents":450}`).status() == 200
    expect ann.patch("/products/{crunch}", `{"price_cents":1}`).status() == 403

    shown = ann.get("/products/{crunch}")
    expect shown.int_at("price_cents") == 450 and shown.text_at("name") == "Crunch"
    cereals = ann.get("/products?category=Cereal")
    expect cereals.int_at("items.size") == 1 and cereals.int_at("items.0.id") == flakes
  })
}

test "a product's details have to make sense" {
  with_server(() => {
    staff = add_user("cat", "catalog")
    path = "/products/{add_product(staff, "Crunch")}"
    for body in [
      `{"price_cents":-1}`,
      `{"size":0}`,
      `{"unit":"cup"}`,
      `{"category":" "}`,
      `{"first_made_on":"2027-02-02","last_made_on":"2027-02-01"}`,
    ] {
      expect staff.patch(path, body).status() == 400
    }
  })
}

// ## Names

test "no space or invisible character makes a twin of an ingredient or a category" {
  with_server(() => {
    staff = add_user("cat", "catalog")
    _ = add_ingredient(staff, "ice cream")
    path = "/products/{add_product(staff, "Vanilla")}"
    for property in ["White_Space", "Default_Ignorable_Code_Point", "Cc"] {
      for range in (unicode.property_ranges(property) else panic("Unicode has it")).chunks(2) {
        odd = Char.of(u32(range[0])) else panic("none of them is a surrogate")
        for typed in ["{odd}ice cream", "ice {odd}cream", "ice{odd}cream"] {
          expect add_ingredient(staff, typed).status() is 400 | 409
          reply = staff.patch(path, json.object().put("category", typed).finish())
          expect reply.status() == 400 or reply.text_at("category") == "ice cream"
        }
      }
    }
  })
}

// Returns the statuses of adding it as an ingredient, and as a new product's category.
fn add_name(staff: TestClient, name: Str) -> (Int, Int) {
  body = json.object()
    .put("name", "Any")
    .put("category", name)
    .put("size", 1)
    .put("unit", "g")
    .put("price_cents", 1)
    .put("longest_shelf_life_days", 1)
    .finish()
  (add_ingredient(staff, name).status(), staff.post("/products", body).status())
}

test "a new name has only letters, their marks, digits, ASCII punctuation and plain spaces" {
  with_server(() => {
    staff = add_user("cat", "catalog")
    path = "/products/{add_product(staff, "Crunch")}"
    for name in [
      "milk\u{2800}",
      "milk\u{fffc}",
      "soy\u{1d159}",
      "cow\u{2019}s milk",
      "half\u{2013}and\u{2013}half",
    ] {
      expect add_name(staff, name) == (400, 400)
      expect staff.patch(path, json.object().put("category", name).finish()).status() == 400
    }

    for name in [
      "cow's milk", "half-and-half", "crème fraîche", "E150d (caramel)", "2% milk + iron", "牛乳",
      "दूध",
    ] {
      expect add_name(staff, name) == (201, 201)
    }
  })
}

test "a name that's already stored with a curly apostrophe can still be used" {
  old_rows: Sql = """
    insert into ingredient (name) values ('baker’s yeast');
    insert into product (name, category, size, unit, price_cents, is_for_sale, longest_shelf_life_days)
    values ('Loaf', 'baker’s yeast', 1, 'g', 1, true, 30)
    """

  with_stored_rows(old_rows, () => {
    (staff, typed) = (add_user("cat", "catalog"), "Baker\u{2019}s Yeast")
    expect add_period(staff, 1, "2027-01-01", none, typed).status() == 201
    expect avoid(add_user("ann", "shopper"), [typed]).status() == 204
    expect add_ingredient(staff, "starter", [typed]).status() == 201
    expect add_name(staff, typed) == (409, 201)

    path = "/products/{add_product(staff, "Roll")}"
    expect staff.patch(path, json.object().put("category", typed).finish()).status() == 200
    expect staff.get("/products?category={typed.percent_encode()}").int_at("items.size") == 3
  })
}

test "a name that's already stored with odd spacing can still be used" {
  old_rows: Sql = """
    insert into ingredient (name) values ('tree  nuts');
    insert into product (name, category, size, unit, price_cents, is_for_sale, longest_shelf_life_days)
    values ('Vanilla', 'ice  cream', 1, 'g', 1, true, 30)
    """

  with_stored_rows(old_rows, () => {
    staff = add_user("cat", "catalog")
    expect staff.patch("/products/1", `{"is_for_sale":false}`).text_at("category") == "ice  cream"
    expect add_period(staff, 1, "2027-01-01", none, "tree  nuts").status() == 201
    expect avoid(add_user("ann", "shopper"), ["tree  nuts"]).status() == 204
  })
}

test "a new name's digits are decimal ones, of any script" {
  with_server(() => {
    staff = add_user("cat", "catalog")
    expect add_name(staff, "vitamin b\u{661}\u{662}") == (201, 201)
    for name in ["½ fat", "vitamin b²"] { expect add_name(staff, name) == (400, 400) }
  })
}

test "an oddly spelled category is stored only for as long as some product has it" {
  old_rows: Sql = """
    insert into product (name, category, size, unit, price_cents, is_for_sale, longest_shelf_life_days)
    values ('Loaf', 'baker’s', 1, 'g', 1, true, 30)
    """

  with_stored_rows(old_rows, () => {
    staff = add_user("cat", "catalog")
    expect staff.patch("/products/1", `{"category":"bread"}`).status() == 200
    expect staff.patch("/products/1", `{"category":"baker’s"}`).status() == 400
    expect add_name(staff, "baker’s") == (400, 400)
  })
}
