// The tables, and the rules that the database itself keeps.
import server/db
import server/idempotency_sql

pub type Migrations {}

// At startup the server runs any of these that it hasn't run before. To change a table, add a step
// at the end, and never edit one that has run.
pub Migrations is db.Schema {
  steps = [
    // Another app has another id, so neither starts on the other's database.
    db.app_id("6d69a77d8aa7fe56"),
    idempotency_sql.create_table,
    db.step(
      "create_account",
      """
        create table account (
          id bigserial primary key,
          name text not null,
          role text not null,
          token_hash bytea unique);
        insert into account (name, role) values ('admin', 'admin')
        """,
    ),
    db.step(
      "create_ingredient",
      """
        create table ingredient (id bigserial primary key, name text not null unique);
        create table ingredient_part (
          whole text not null references ingredient (name),
          part text not null references ingredient (name),
          primary key (whole, part));
        create index ingredient_by_part on ingredient_part (part)
        """,
    ),
    db.step(
      "create_product",
      """
        create table product (
          id bigserial primary key,
          name text not null,
          category text not null,
          size bigint not null check (size > 0),
          unit text not null,
          price_cents bigint not null check (price_cents >= 0),
          is_for_sale boolean not null,
          longest_shelf_life_days integer not null check (longest_shelf_life_days >= 0),
          first_made_on date,
          last_made_on date check (last_made_on >= first_made_on));
        create index product_by_category on product (category, id)
        """,
    ),
  ]
}
